import stepper { Image, NoStatement, Session }
import ../src/build { function, inlined, statement }
import ./samples { nested, session_at, stack_of, summary }

test "the stack has the inlined calls of every frame" {
  session = session_at(nested(), "leaf.c", 30)
  expect stack_of(session) == [
    "leaf at leaf.c:30",
    "inner at inner.c:20 (inlined)",
    "outer at outer.c:11 (inlined)",
    "main at main.c:2",
  ]

  expect session.stack().map(frame => frame.address) == [9, 4, 4, 4]
}

test "two breakpoints at one address are hit in turn" {
  var session = Session(nested())
  session.add_breakpoint("main.c", 2)
  session.add_breakpoint("outer.c", 10)
  expect summary(session.resume()) == "breakpoint: main at main.c:2"
  expect stack_of(session) == ["main at main.c:2"]
  expect summary(session.resume()) == "breakpoint: outer at outer.c:10"
}

test "removing a breakpoint keeps another at its address" {
  var session = Session(nested())
  session.add_breakpoint("main.c", 2)
  session.add_breakpoint("outer.c", 10)
  session.remove_breakpoint("main.c", 2)
  expect summary(session.resume()) == "breakpoint: outer at outer.c:10"

  session.remove_breakpoint("outer.c", 10)
  expect session.stop_addresses().is_empty()
}

test "a breakpoint covers every inlined copy of its line" {
  var session = Session(Image {
    code: [:nop, :nop, :halt],
    scopes: [
      function("main", [(0, 3)]),
      inlined("twice", [(0, 1)], into: 0, line: 1),
      inlined("twice", [(1, 2)], into: 0, line: 2),
    ],
    markers: [statement(0, 9), statement(1, 9), statement(2, 9)],
  })

  session.add_breakpoint("twice.c", 9)
  expect session.stop_addresses() == [0, 1]
}

test "a line with no statement can't have a breakpoint" {
  var session = Session(nested())
  expect session.add_breakpoint("leaf.c", 29) fails NoStatement { file: "leaf.c", line: 29 }
}

test "a program that has ended stays ended" {
  var session = Session(nested())
  expect session.resume().reason == :ended(:exited(7))
  expect session.resume().reason == :ended(:exited(7))
}

test "a run can go on after its budget is used up" {
  var session = Session(nested())
  expect summary(session.resume(budget: 2)) == "out_of_budget: main at main.c:3"
  expect session.resume().reason == :ended(:exited(7))
}

test "registers and memory can be changed between commands" {
  var session = Session(Image {
    code: [:load(0, 1, 0), :halt],
    scopes: [function("main", [(0, 2)])],
    markers: [],
  })

  session.registers()[1] = 5
  session.memory()[5] = 42
  expect session.resume().reason == :ended(:exited(42))
}
