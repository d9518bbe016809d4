import stepper { Image, Instruction }
import ../src/build { function, statement }
import ./samples { flat, nested, session_at, stack_of, summary, two_calls }

test "step into visits every statement, and skips a prologue" {
  var session = session_at(nested(), "main.c", 1)
  for line in [2, 10, 11, 20, 30, 31, 12, 3] {
    expect session.step_into().position.line == u32(line)
  }

  expect session.step_into().reason == :ended(:exited(7))
}

test "an inlined call at the start of a line is entered without running anything" {
  var session = session_at(nested(), "main.c", 2)
  expect session.step_into().work.instructions == 0
  expect stack_of(session) == ["outer at outer.c:10 (inlined)", "main at main.c:2"]
}

test "step into goes from the end of one call into the next" {
  var session = session_at(two_calls(), "leaf.c", 11)
  expect summary(session.step_into()) == "stepped: leaf at leaf.c:10"
}

test "a one-line function that calls itself is entered" {
  (call, frames) = each((Instruction.call(0), 2), (:call_register(0), 2), (:tail_call(0), 1))
  var session = session_at(flat([:nop, call, :ret], [statement(0, 1)]), "main.c", 1)
  expect summary(session.step_into()) == "stepped: main at main.c:1"
  expect session.stack().size == frames
}

test "step into passes through code with no markers, to a callback and back" {
  image = Image {
    code: [:set(1, 5), :call(3), :halt, :call_register(1), :ret, :ret],
    scopes: [function("main", [(0, 3)]), function("sort", [(3, 5)]), function("less", [(5, 6)])],
    markers: [statement(0, 1), statement(2, 2), statement(5, 10)],
  }

  var session = session_at(image, "main.c", 1)
  expect session.step_into().reason == :stepped
  expect stack_of(session) == ["less at less.c:10", "sort in sort.c", "main at main.c:1"]
  expect summary(session.step_into()) == "stepped: main at main.c:2"
}
