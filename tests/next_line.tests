import stepper { Image, Instruction, Session, Work }
import ../src/build { function, inlined, moved, statement }
import ./samples { flat, nested, recursive, session_at, stack_of, summary, two_calls }

test "next line visits each line once, and passes inlined calls and moved code" {
  var session = Session(nested())
  for line in 1..=3 {
    expect summary(session.next_line()) == "stepped: main at main.c:{line}"
  }

  expect session.next_line().reason == :ended(:exited(7))
}

test "next line steps through an inlined call and out to its caller" {
  var session = session_at(nested(), "outer.c", 10)
  expect summary(session.next_line()) == "stepped: outer at outer.c:11"
  expect summary(session.next_line()) == "stepped: outer at outer.c:12"
  expect summary(session.next_line()) == "stepped: main at main.c:3"
}

test "next line doesn't wander into an inlined call that's interleaved with this one" {
  image = Image {
    code: [:nop, :nop, :nop, :nop, :halt],
    scopes: [
      function("main", [(0, 5)]),
      inlined("left", [(0, 1), (2, 3)], into: 0, line: 1),
      inlined("right", [(1, 2), (3, 4)], into: 0, line: 1),
    ],
    markers: [
      statement(0, 10),
      statement(1, 20),
      statement(2, 11),
      statement(3, 21),
      statement(4, 2),
    ],
  }

  var session = session_at(image, "left.c", 10)
  expect summary(session.next_line()) == "stepped: left at left.c:11"
  expect summary(session.next_line()) == "stepped: main at main.c:2"
}

test "a branch gets a stop at each exit, wherever its blocks were put" {
  image = flat(
    [:jump(2), :halt, :jump_if_zero(1, 4), :jump(1), :nop, :jump(1)],
    [statement(1, 3), statement(2, 1), moved(4, 3), statement(5, 2)],
  )

  var session = session_at(image, "main.c", 1)
  (value, line) = each((0, 2), (1, 3))
  session.registers()[1] = value
  stop = session.next_line()
  expect summary(stop) == "stepped: main at main.c:{line}"
  expect stop.work.planted.sorted() == [1, 5] and session.stop_addresses().is_empty()
}

test "a long loop on one line takes one stop" {
  image = flat(
    [:set(1, 10_000), :add_constant(1, 1, -1), :jump_if_not_zero(1, 1), :halt],
    [statement(0, 1), statement(1, 1), statement(3, 2)],
  )

  var session = session_at(image, "main.c", 1)
  expect session.next_line().work == Work { instructions: 20_001, pauses: 1, planted: [3] }
}

test "a computed jump is run, and then the plan goes on from its target" {
  image = flat(
    [:set(1, 3), :jump_register(1), :halt, :nop, :halt],
    [statement(0, 1), statement(2, 2), statement(4, 3)],
  )

  var session = session_at(image, "main.c", 1)
  stop = session.next_line()
  expect summary(stop) == "stepped: main at main.c:3" and stop.work.planted == [1, 4]
}

test "a recursive call that reaches the next line first doesn't end the step" {
  var session = session_at(recursive(), "count.c", 11)
  expect session.next_line().reason == :stepped
  expect stack_of(session) == ["count at count.c:12", "main at main.c:1"]
}

test "after a return, a second call of the same function is stepped over" {
  var session = session_at(two_calls(), "leaf.c", 11)
  expect summary(session.next_line()) == "stepped: main at main.c:2"
}

test "a tail call is stepped over, even if it comes back to this function" {
  transfer = each(Instruction.tail_call(3), :tail_call(7), :jump(7), :jump_register(1))
  image = Image {
    code: [:nop, :call(3), :halt, :jump_if_not_zero(1, 6), :set(1, 7), transfer, :ret, :jump(3)],
    scopes: [function("main", [(0, 3)]), function("ping", [(3, 7)]), function("pong", [(7, 8)])],
    markers: [
      statement(2, 2),
      statement(3, 10),
      statement(4, 11),
      statement(6, 12),
      statement(7, 20),
    ],
  }

  var session = session_at(image, "ping.c", 11)
  expect summary(session.next_line()) == "stepped: main at main.c:2"
}

test "a breakpoint inside a call ends the step, and is the only stop left" {
  (name, line, address) = each(("outer", 10, 1), ("inner", 20, 4), ("leaf", 30, 9))
  var session = session_at(nested(), "main.c", 2)
  session.add_breakpoint("{name}.c", u32(line))
  expect summary(session.next_line()) == "breakpoint: {name} at {name}.c:{line}"
  expect session.stop_addresses() == [u32(address)]
}

test "a fault ends the step at its instruction, and leaves no stops" {
  image = flat([:nop, :divide(0, 0, 0), :halt], [statement(0, 1), moved(1, 7), statement(2, 2)])
  var session = session_at(image, "main.c", 1)
  stop = session.next_line()
  expect stop.reason == :ended(:faulted(:divide_by_zero)) and stop.position.line == 7
  expect stop.work.planted == [2] and session.stop_addresses().is_empty()
}

test "a line that never ends uses up its budget, and leaves no stops" {
  image = flat([:jump_if_zero(0, 0), :halt], [statement(0, 1), statement(1, 2)])
  var session = session_at(image, "main.c", 1)
  stop = session.next_line(budget: 500)
  expect stop.reason == :out_of_budget and stop.work.instructions == 500
  expect stop.work.planted == [1] and session.stop_addresses().is_empty()
}
