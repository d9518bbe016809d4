import stepper { Image }
import ../src/build { function, statement }
import ./samples { nested, recursive, session_at, stack_of, summary, two_calls }

test "finish leaves one inlined call at a time" {
  var session = session_at(nested(), "inner.c", 20)
  expect summary(session.finish()) == "stepped: outer at outer.c:12"
  expect summary(session.finish()) == "stepped: main at main.c:3"
}

test "the caller's code in the middle of an inlined call doesn't end finish" {
  var session = session_at(nested(), "outer.c", 10)
  expect session.finish().work.planted == [6]
  expect session.stack()[0].address == 6
}

test "finish passes a caller that has no statement left" {
  var session = session_at(nested(), "leaf.c", 30)
  expect summary(session.finish()) == "stepped: outer at outer.c:12"
}

test "finish goes on from the return address to the start of a statement" {
  var session = session_at(two_calls(), "leaf.c", 10)
  stop = session.finish()
  expect summary(stop) == "stepped: main at main.c:2" and stop.work.planted == [1, 3]
  expect session.stop_addresses().is_empty()
}

test "a deeper call that returns to the same address doesn't end finish" {
  var session = session_at(recursive(), "count.c", 10)
  session.add_breakpoint("count.c", 10)
  _ = session.resume()
  session.remove_breakpoint("count.c", 10)
  expect session.stack().size == 3

  expect session.finish().reason == :stepped
  expect stack_of(session) == ["count at count.c:12", "main at main.c:1"]
}

test "finish in the outermost function runs to the program's end" {
  var session = session_at(nested(), "main.c", 1)
  expect session.finish().reason == :ended(:exited(7))
}

test "a return that falls into another function is a tail call, even if that jumps back" {
  image = Image {
    code: [:call(3), :jump(2), :halt, :ret],
    scopes: [
      function("main", [(0, 1), (2, 3)]),
      function("other", [(1, 2)]),
      function("leaf", [(3, 4)]),
    ],
    markers: [statement(2, 2), statement(3, 10)],
  }

  var session = session_at(image, "leaf.c", 10)
  stop = if each(false, true) { session.finish() } else { session.next_line() }
  expect stop.reason == :ended(:exited(0))
}
