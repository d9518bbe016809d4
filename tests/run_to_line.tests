import stepper { Image, NoStatement, Scope, Session, Stop, Work }
import ../src/build { function, inlined, statement }
import ./samples { Build, callback, flat, nested, recursive, summary }

fn positions(session: Session) -> List<Text> { session.stack().map(frame => "{frame.position}") }

// Runs to a line in a session with no breakpoints, which leaves the machine with no stop.
fn run_to(edit session: Session, file: Str, line: u32) -> Stop {
  stop = session.run_to_line(file, line)
  expect session.stop_addresses().is_empty()
  stop
}

// Lines 6 and 7 of a.c each begin with an inlined copy of a.h:2.
fn two_squares() -> Image {
  Image {
    code: [:set(0, 3), :multiply(0, 0, 0), :multiply(0, 0, 0), :halt],
    scopes: [
      Scope { ..function("main", [(0, 4)]), file: "a.c" },
      Scope { ..inlined("square", [(1, 2)], into: 0, line: 6), file: "a.h" },
      Scope { ..inlined("square", [(2, 3)], into: 0, line: 7), file: "a.h" },
    ],
    markers: [
      statement(0, 5),
      statement(1, 6, scope: 0),
      statement(1, 2),
      statement(2, 7, scope: 0),
      statement(2, 2),
      statement(3, 8),
    ],
  }
}

test "run to line ends at the line's next statement, in any call" {
  var session = Session(callback(each(Build.all)))
  first = run_to(edit session, "app.c", 10)
  expect summary(first) == "stepped: main at app.c:10" and first.work == Work {}

  for visits in 0..2 {
    expect summary(run_to(edit session, "app.c", 20)) == "stepped: visit at app.c:20"
    expect session.registers()[0] == visits
    expect positions(session) == ["visit at app.c:20", "each at lib/algo.h:50", "main at app.c:10"]
  }

  expect summary(run_to(edit session, "app.c", 11)) == "stepped: main at app.c:11"
  expect session.registers()[0] == 3
}

test "a breakpoint on the way ends run to line, and leaves the line clear" {
  var session = Session(callback(each(Build.all)))
  session.add_breakpoint("app.c", 20)
  expect summary(session.run_to_line("lib/algo.h", 51)) == "breakpoint: visit at app.c:20"
  expect session.registers()[0] == 0

  session.remove_breakpoint("app.c", 20)
  expect session.stop_addresses().is_empty()
  expect session.resume().reason == :ended(:exited(3))
}

test "a used-up budget ends run to line, and leaves the line clear" {
  var session = Session(callback(each(Build.all)))
  expect session.run_to_line("app.c", 11, budget: 1).reason == :out_of_budget
  expect session.stack()[0].address == 1 and session.stop_addresses().is_empty()
  expect session.resume().reason == :ended(:exited(3))
}

test "a fault ends run to line, and leaves the line clear" {
  var session = Session(flat([:divide(0, 0, 0), :halt], [statement(1, 2)]))
  expect run_to(edit session, "main.c", 2).reason == :ended(:faulted(:divide_by_zero))
}

test "run to line ends on a line that's skipped, and that call is then exempt" {
  var session = Session(callback(each(Build.all)))
  session.add_skip(:file("lib/"))
  expect summary(run_to(edit session, "lib/algo.h", 51)) == "stepped: each at lib/algo.h:51"
  expect session.registers()[0] == 1 and session.stack()[0].is_skipped
  expect summary(session.next_line()) == "stepped: each at lib/algo.h:50"
  expect session.skips() == [:file("lib/")]
}

test "a line with no statement is refused, before the program's end and after it" {
  var session = Session(callback(each(Build.all)))
  expect session.run_to_line("app.c", 12) fails NoStatement { file: "app.c", line: 12 }
  expect session.run_to_line("algo.h", 50) fails NoStatement { file: "algo.h", line: 50 }
  expect summary(session.next_line()) == "stepped: main at app.c:10"
  expect run_to(edit session, "app.c", 10).reason == :ended(:exited(3))

  again = run_to(edit session, "app.c", 11)
  expect again.reason == :ended(:exited(3)) and again.work == Work {}
  expect session.run_to_line("app.c", 12) fails NoStatement { file: "app.c", line: 12 }
}

test "run to line passes a long loop in one pause" {
  set_time_limit(120s)
  var session = Session(callback(each(Build.all), 10_000_000))
  stop = run_to(edit session, "app.c", 11)
  expect summary(stop) == "stepped: main at app.c:11" and stop.work.pauses == 1
  expect session.registers()[0] == 10_000_000
}

test "run to line ends in each inlined copy, even at the address that it's at" {
  var session = Session(two_squares())
  caller = run_to(edit session, "a.c", 6)
  expect summary(caller) == "stepped: main at a.c:6" and caller.work.instructions == 1

  first = run_to(edit session, "a.h", 2)
  expect first.reason == :stepped and first.work == Work {}
  expect positions(session) == ["square at a.h:2", "main at a.c:6"]

  second = run_to(edit session, "a.h", 2)
  expect second.reason == :stepped and session.registers()[0] == 9
  expect second.work == Work { instructions: 1, pauses: 1, planted: [1, 2] }
  expect positions(session) == ["square at a.h:2", "main at a.c:7"]
  expect run_to(edit session, "a.h", 2).reason == :ended(:exited(81))
}

test "a breakpoint on the line itself is hit, and stays" {
  var session = Session(two_squares())
  session.add_breakpoint("a.h", 2)
  expect summary(session.run_to_line("a.h", 2)) == "breakpoint: square at a.h:2"
  expect session.stop_addresses() == [1, 2]
  expect summary(session.resume()) == "breakpoint: square at a.h:2"
}

test "a breakpoint on a later statement at the line's address is left for the next command" {
  var session = Session(two_squares())
  session.add_breakpoint("a.h", 2)
  expect summary(session.run_to_line("a.c", 6)) == "stepped: main at a.c:6"
  stop = session.resume()
  expect summary(stop) == "breakpoint: square at a.h:2" and stop.work.instructions == 0
}

test "a statement where the budget ran out doesn't count until it's reached again" {
  (build, budget) = each((Build.called, 2), (:inlined, 1))
  var session = Session(callback(build))
  expect summary(session.resume(budget)) == "out_of_budget: each at lib/algo.h:50"
  expect summary(run_to(edit session, "lib/algo.h", 50)) == "stepped: each at lib/algo.h:50"
  expect session.registers()[0] == 1
}

test "run to line ends in a recursion's deeper calls, and then in their callers" {
  var session = Session(recursive()), depths = List<Int>()
  for line in [11, 11, 12, 12, 12] {
    expect run_to(edit session, "count.c", u32(line)).reason == :stepped
    depths.push(session.stack().size)
  }

  expect depths == [2, 3, 5, 4, 3]
}

test "moved code is no statement of its line" {
  var session = Session(nested())
  expect session.run_to_line("leaf.c", 29) fails NoStatement { file: "leaf.c", line: 29 }
  expect summary(run_to(edit session, "main.c", 3)) == "stepped: main at main.c:3"
  expect session.stack()[0].address == 6
}

test "the README's example of run to line prints what it shows" {
  var session = Session(Image {
    code: [:set(1, 7), :multiply(0, 1, 1), :halt],
    scopes: [
      Scope { ..function("main", [(0, 3)]), file: "a.c" },
      Scope { ..inlined("square", [(1, 2)], into: 0, line: 5), file: "a.h" },
    ],
    markers: [statement(0, 5), statement(1, 2), statement(2, 6)],
  })

  expect "{session.run_to_line("a.h", 2).position}" == "square at a.h:2"
  expect "{session.stop_addresses()}" == "[]"
  expect "{session.run_to_line("a.h", 2).reason}" == "ended(exited(49))"
}
