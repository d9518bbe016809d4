// Small programs that several test files step through.

import stepper { Image, Instruction, Marker, Scope, Session, Stop }
import ../src/build { function, inlined, moved, statement }

// main.c:2 calls outer, which calls inner at outer.c:11, which calls leaf at inner.c:20. Only leaf
// has a frame of its own. Part of main.c:3 was moved into the middle of outer.
pub fn nested() -> Image {
  Image {
    code: [:nop, :nop, :nop, :nop, :call(8), :nop, :nop, :halt, :nop, :set(0, 7), :ret],
    scopes: [
      function("main", [(0, 8)]),
      inlined("outer", [(1, 2), (3, 6)], into: 0, line: 2),
      inlined("inner", [(4, 5)], into: 1, line: 11),
      function("leaf", [(8, 11)]),
    ],
    markers: [
      statement(0, 1),
      statement(1, 2, scope: 0),
      statement(1, 10),
      moved(2, 3),
      statement(3, 11),
      statement(4, 20),
      statement(5, 12),
      statement(6, 3),
      moved(8, 29),
      statement(9, 30),
      statement(10, 31),
    ],
  }
}

// main.c:1 calls count(3), which calls itself at count.c:11 until its argument is 0.
pub fn recursive() -> Image {
  Image {
    code: [
      :set(1, 3),
      :call(3),
      :halt,
      :jump_if_zero(1, 6),
      :add_constant(1, 1, -1),
      :call(3),
      :ret,
    ],
    scopes: [function("main", [(0, 3)]), function("count", [(3, 7)])],
    markers: [
      statement(0, 1),
      statement(2, 2),
      statement(3, 10),
      statement(4, 11),
      statement(6, 12),
    ],
  }
}

// main.c:1 calls leaf twice.
pub fn two_calls() -> Image {
  Image {
    code: [:call(4), :call(4), :nop, :halt, :nop, :ret],
    scopes: [function("main", [(0, 4)]), function("leaf", [(4, 6)])],
    markers: [statement(0, 1), statement(3, 2), statement(4, 10), statement(5, 11)],
  }
}

pub type Build = called | inlined

// app.c:10 has lib/algo.h's `each` call app.c's `visit` this many times. Register 0 counts them.
pub fn callback(build: Build, count: i32 = 3) -> Image {
  match build {
    :called => Image {
      code: [
        :set(1, count),
        :call(3),
        :halt,
        :call(7),
        :add_constant(1, 1, -1),
        :jump_if_not_zero(1, 3),
        :ret,
        :add_constant(0, 0, 1),
        :ret,
      ],
      scopes: [
        Scope { ..function("main", [(0, 3)]), file: "app.c" },
        Scope { ..function("each", [(3, 7)]), file: "lib/algo.h" },
        Scope { ..function("visit", [(7, 9)]), file: "app.c" },
      ],
      markers: [
        statement(0, 10),
        statement(2, 11),
        statement(3, 50),
        statement(4, 51),
        statement(7, 20),
      ],
    }
    :inlined => Image {
      code: [
        :set(1, count),
        :nop,
        :add_constant(0, 0, 1),
        :add_constant(1, 1, -1),
        :jump_if_not_zero(1, 1),
        :halt,
      ],
      scopes: [
        Scope { ..function("main", [(0, 6)]), file: "app.c" },
        Scope { ..inlined("each", [(1, 5)], into: 0, line: 10), file: "lib/algo.h" },
        Scope { ..inlined("visit", [(2, 3)], into: 1, line: 50), file: "app.c" },
      ],
      markers: [
        statement(0, 10),
        statement(1, 50),
        statement(2, 20),
        statement(3, 51),
        statement(5, 11),
      ],
    }
  }
}

// A program whose only function is main.
pub fn flat(code: [Instruction], markers: [Marker]) -> Image {
  Image { code, scopes: [function("main", [(0, u32(code.size))])], markers }
}

// Adds a ladder of computed calls, and a return. Each call is an exit for step into, and none is
// made while register 0 is 0. `gap` is the number of idle instructions after each.
pub fn add_ladder(edit code: List<Instruction>, rungs: Int, gap: Int = 0) {
  for _ in 0..rungs {
    code.extend([:jump_if_zero(0, u32(code.size + 2)), :call_register(0)])
    code.grow_by(gap, :nop)
  }

  code.push(:ret)
}

// Runs to a line, and leaves no breakpoint there.
pub fn session_at(take image: Image, file: Str, line: u32) -> Session {
  var session = Session(image)
  session.add_breakpoint(file, line)
  expect session.resume().reason == :breakpoint
  session.remove_breakpoint(file, line)
  session
}

pub fn summary(stop: Stop) -> Text { "{stop.reason}: {stop.position}" }
pub fn stack_of(session: Session) -> List<Text> { session.stack().map(frame => "{frame}") }
