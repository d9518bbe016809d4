// How steps pass through skipped code.

import stepper { Image, Session, Skip, Stop }
import ../src/build { function, inlined, statement }
import ./samples { Build, callback, recursive, session_at, summary, two_calls }

fn skipping(take image: Image, skips: [Skip]) -> Session {
  var session = Session(image)
  for skip in skips { session.add_skip(skip) }
  session
}

// The function and line where a step ended, and the number of visits so far.
fn ending(session: Session, stop: Stop) -> Text {
  expect stop.reason == :stepped
  "{stop.position.function}:{stop.position.line else 0} after {session.registers()[0]}"
}

fn step_intos(edit session: Session, count: Int) -> List<Text> {
  var ends = List<Text>()
  for _ in 0..count {
    stop = session.step_into()
    ends.push(ending(session, stop))
  }

  ends
}

test "step into goes through a helper to each call of the callback" {
  var session = skipping(callback(each(Build.all)), [:file("lib/")])
  expect step_intos(edit session, 2) == ["main:10 after 0", "visit:20 after 0"]
  expect session.stack().map(frame => ("{frame.position}", frame.is_skipped))
    == [("visit at app.c:20", false), ("each at lib/algo.h:50", true), ("main at app.c:10", false)]
  expect step_intos(edit session, 3) == ["visit:20 after 1", "visit:20 after 2", "main:11 after 3"]
}

test "next line and finish go on through a skipped caller, and over its calls" {
  var session = skipping(callback(each(Build.all)), [:file("lib/")])
  _ = step_intos(edit session, 2)
  stop = if each(true, false) { session.next_line() } else { session.finish() }
  expect ending(session, stop) == "main:11 after 3"
}

test "a breakpoint in skipped code is hit, and that call is then exempt" {
  var session = skipping(callback(each(Build.all)), [:file("lib/")])
  session.add_breakpoint("lib/algo.h", 51)
  expect summary(session.next_line()) == "stepped: main at app.c:10"
  expect summary(session.next_line()) == "breakpoint: each at lib/algo.h:51"
  expect session.registers()[0] == 1

  session.remove_breakpoint("lib/algo.h", 51)
  expect summary(session.next_line()) == "stepped: each at lib/algo.h:50"
  expect session.stack()[0].is_skipped
  expect step_intos(edit session, 2) == ["visit:20 after 1", "visit:20 after 2"]
}

test "a change counts from the next command, in code that was stepped before" {
  skips: List<Skip> = [:function("each"), :file("lib/algo.h"), :function("each")]
  var session = skipping(callback(each(Build.all)), skips)
  expect session.skips() == skips[..2]
  expect step_intos(edit session, 2) == ["main:10 after 0", "visit:20 after 0"]

  session.remove_skip(:function("each"))
  expect step_intos(edit session, 1) == ["visit:20 after 1"]

  session.remove_skip(:file("lib/algo.h"))
  expect step_intos(edit session, 2) == ["each:51 after 2", "each:50 after 2"]
  expect not session.stack().any(frame => frame.is_skipped)

  session.add_skip(:function("visit"))
  expect step_intos(edit session, 1) == ["each:51 after 3"]
}

test "what skipped code calls isn't skipped, and a skipped caller isn't exempt" {
  var session = skipping(callback(each(Build.all)), [:file("app.c")])
  expect summary(session.next_line()) == "stepped: main at app.c:10"
  expect step_intos(edit session, 2) == ["each:50 after 0", "each:51 after 1"]
  expect session.finish().reason == :ended(:exited(3))
}

test "step into goes on to the line's next call, but not to another call of the exempt function" {
  var image = two_calls()
  image.code[2] = :call(6)
  image.code.push(:ret)
  image.scopes.push(function("mine", [(6, 7)]))
  image.markers.push(statement(6, 20))
  var session = session_at(image, "leaf.c", 10)
  session.add_skip(:function("leaf"))
  expect step_intos(edit session, 2) == ["leaf:11 after 0", "mine:20 after 0"]
}

test "only the innermost call of a recursion is exempt" {
  var session = session_at(recursive(), "count.c", 11)
  _ = step_intos(edit session, 2)
  session.add_skip(:function("count"))
  expect step_intos(edit session, 1) == ["count:12 after 0"] and session.stack().size == 3
  expect step_intos(edit session, 1) == ["main:2 after 0"]
}

test "a budget can run out in skipped code, and that call is then exempt" {
  (build, budget) = each((Build.called, 2), (:inlined, 1))
  var session = skipping(callback(build), [:file("lib/")])
  _ = session.next_line()
  expect summary(session.next_line(budget)) == "out_of_budget: each at lib/algo.h:50"
  expect summary(session.next_line()) == "stepped: each at lib/algo.h:51"
}

test "a skipped caller's statement ends an inlined call, even at the callee's own address" {
  // The loop's first instruction starts a statement of each, in this order.
  (callers, callees) = (statement(0, 1, scope: 0), statement(0, 10))
  image = Image {
    code: [:add_constant(0, 0, 1), :nop, :jump(0)],
    scopes: [function("main", [(0, 3)]), inlined("body", [(0, 2)], into: 0, line: 1)],
    markers: each([callers, callees, statement(1, 11)], [callees, callers, statement(1, 11)]),
  }

  var session = session_at(image, "body.c", 11)
  session.add_skip(:function("main"))
  stop = session.next_line(budget: 100)
  if image.markers[0] == callers {
    expect stop.reason == :out_of_budget
  } else {
    expect ending(session, stop) == "body:10 after 1"
    expect session.next_line(budget: 100).reason == :out_of_budget
  }
}

test "the README's example of skips prints what it shows" {
  var session = skipping(callback(each(Build.all)), [:file("lib/")])
  expect "{session.step_into().position}" == "main at app.c:10"
  expect "{session.step_into().position}" == "visit at app.c:20"
  expect "{session.stack().map(frame => frame.is_skipped)}" == "[false, true, false]"
  expect "{session.step_into().position}" == "visit at app.c:20"
  expect "{session.next_line().position}" == "main at app.c:11"
}
