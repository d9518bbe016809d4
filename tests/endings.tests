// Each way that a command can end, in one small recursion that has an inlined call.

import stepper { Capacity, Image, Scope, Session }
import ../src/build { function, inlined, statement }
import ./samples { summary }

// main calls walk(6), which calls itself. After each return, the inlined `tally` counts register 0
// down, and divides by it.
fn tallying() -> Image {
  Image {
    code: [
      :set(1, 6),
      :call(3),
      :halt,
      :jump_if_zero(1, 9),
      :add_constant(1, 1, -1),
      :call(3),
      :add_constant(0, 0, -1),
      :divide(2, 0, 0),
      :ret,
      :ret,
    ],
    scopes: [
      Scope { ..function("main", [(0, 3)]), file: "a.c" },
      Scope { ..function("walk", [(3, 10)]), file: "a.c" },
      Scope { ..inlined("tally", [(6, 8)], into: 1, line: 12), file: "lib/t.h" },
    ],
    markers: [
      statement(0, 1),
      statement(2, 2),
      statement(3, 10),
      statement(4, 12),
      statement(6, 30),
      statement(9, 11),
    ],
  }
}

fn at_bottom() -> Session {
  var session = Session(tallying())
  expect session.run_to_line("a.c", 11).reason == :stepped
  expect functions(session) == List.filled(7, Text("walk")) + ["main"]
  session
}

fn functions(session: Session) -> List<Text> {
  session.stack().map(frame => frame.position.function)
}

test "a budget that runs out in a recursion leaves no stop, and finish goes on from there" {
  var session = at_bottom()
  expect summary(session.next_line(budget: 13)) == "out_of_budget: tally at lib/t.h:30"
  expect session.stack()[0].address == 6 and session.stop_addresses().is_empty()
  expect session.stack().map(frame => "{frame.position}")
    == ["tally at lib/t.h:30", "walk at a.c:12", "walk at a.c:12", "main at a.c:1"]

  stop = session.finish()
  expect summary(stop) == "stepped: main at a.c:2" and stop.work.instructions == 6
  expect session.registers()[0] == -6
}

test "a fault on the way out of a recursion leaves no stop, and a skip then only marks the stack" {
  var session = at_bottom()
  session.registers()[0] = 4
  stop = session.next_line()
  expect summary(stop) == "ended(faulted(divide_by_zero)): tally at lib/t.h:30"
  expect stop.work.instructions == 11 and session.stack()[0].address == 7
  expect session.stop_addresses().is_empty()
  expect functions(session) == ["tally", "walk", "walk", "walk", "main"]

  session.add_skip(:file("lib/"))
  expect session.stack().map(frame => frame.is_skipped) == [true, false, false, false, false]
  again = session.step_into()
  expect summary(again) == summary(stop) and again.work.instructions == 0
}

test "a stack overflow ends next line at the call, and leaves no stop" {
  var session = Session(tallying(), Capacity { call_depth: 3 })
  expect summary(session.next_line()) == "stepped: main at a.c:1"
  stop = session.next_line()
  expect summary(stop) == "ended(faulted(stack_overflow)): walk at a.c:12"
  expect stop.work.instructions == 10 and session.stack()[0].address == 5
  expect session.stop_addresses().is_empty()
  expect functions(session) == ["walk", "walk", "walk", "main"]
}

test "a file stays skipped when its folder's skip is removed before the next command" {
  var session = at_bottom()
  session.add_skip(:file("lib/"))
  session.add_skip(:file("lib/t.h"))
  session.remove_skip(:file("lib/"))
  expect session.skips() == [:file("lib/t.h")]
  stop = session.step_into()
  expect summary(stop) == "stepped: main at a.c:2" and stop.work.instructions == 19
}

test "a copy of a session has its own skips" {
  var session = at_bottom()
  session.add_skip(:function("tally"))
  var other = copy session
  other.remove_skip(:function("tally"))
  unskipped = other.step_into()
  expect summary(unskipped) == "stepped: tally at lib/t.h:30" and unskipped.work.instructions == 1
  skipped = session.step_into()
  expect summary(skipped) == "stepped: main at a.c:2" and skipped.work.instructions == 19
}

test "a breakpoint where finish leaves a recursion is hit, and is the only stop left" {
  var session = at_bottom()
  session.add_breakpoint("a.c", 2)
  stop = session.finish()
  expect summary(stop) == "breakpoint: main at a.c:2" and stop.work.instructions == 19
  expect session.stop_addresses() == [2]
}

test "a refused breakpoint, skip or image prints what was wrong" {
  var session = Session(tallying()), image = tallying(), messages = List<Text>()
  session.add_breakpoint("a.c", 13) catch e { messages.push("{e}") }
  session.add_skip(:file("lib")) catch e { messages.push("{e}") }
  image.code[5] = :call(10)
  _ = Session(image) catch e { messages.push("{e}") }
  expect messages == [
    "no statement starts at a.c:13",
    "lib covers no function or inlined copy",
    "instruction 5 leads outside the code",
  ]
}
