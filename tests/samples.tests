// Small programs that several test files step through.

import stepper { Image, Session, Stop }
import ../src/build { function, inlined, moved, statement }

// main.c:2 calls outer, which calls inner at outer.c:11, which calls leaf at inner.c:20. Only leaf
// has a frame of its own. Part of main.c:3 was moved into the middle of outer.
pub fn nested() -> Image {
  Image {
    code: [:nop, :nop, :nop, :nop, :call(8), :nop, :nop, :halt, :nop, :set(0, 7), :ret],
    scopes: [
      function("main", [(0, 8)]),
      inlined("outer", [(1, 2), (3, 6)], into: 0, line: 2),
      inlined("inner", [(4, 5)], into: 1, line: 11),
      function("leaf", [(8, 11)]),
    ],
    markers: [
      statement(0, 1),
      statement(1, 2, scope: 0),
      statement(1, 10),
      moved(2, 3),
      statement(3, 11),
      statement(4, 20),
      statement(5, 12),
      statement(6, 3),
      moved(8, 29),
      statement(9, 30),
      statement(10, 31),
    ],
  }
}

// Runs to a line, and leaves no breakpoint there.
pub fn session_at(take image: Image, file: Str, line: u32) -> Session {
  var session = Session(image)
  session.add_breakpoint(file, line)
  expect session.resume().reason == :breakpoint
  session.remove_breakpoint(file, line)
  session
}

pub fn summary(stop: Stop) -> Text { "{stop.reason}: {stop.position}" }
pub fn stack_of(session: Session) -> List<Text> { session.stack().map(frame => "{frame}") }
