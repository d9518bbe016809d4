// Steps through this program, as an optimizing compiler might have built it.
//
//    1  inline int square(int x) {
//    2    return x * x;
//    3  }
//    4  int sum_squares(int n) {
//    5    int total = 0;
//    6    do {
//    7      total += square(n);
//    8    } while (--n);
//    9    return total;
//   10  }
//   11  int main() {
//   12    int sum = sum_squares(1000);
//   13    return sum + 1;
//   14  }

import stepper { Address, CallSite, Image, Marker, Range, Scope, Session, Stop }

fn scope(function: Str, start: Address, end: Address, inlined_at: CallSite? = none) -> Scope {
  Scope { function, file: "sum.c", ranges: [Range { start, end }], inlined_at }
}

fn compiled() -> Image {
  Image {
    code: [
      :set(1, 1000),  // 0: main
      :call(4),
      :add_constant(0, 0, 1),
      :ret,
      :set(0, 0),               // 4: sum_squares
      :multiply(2, 1, 1),       // 5: all that's left of square
      :add_constant(1, 1, -1),  // 6: line 8's --n, moved into the middle of line 7
      :add(0, 0, 2),
      :jump_if_not_zero(1, 5),
      :ret,
    ],
    scopes: [
      scope("main", 0, 4),
      scope("sum_squares", 4, 10),
      scope("square", 5, 6, CallSite { scope: 1, line: 7 }),
    ],
    markers: [
      Marker { address: 0, line: 12 },
      Marker { address: 2, line: 13 },
      Marker { address: 4, line: 5 },
      Marker { address: 5, line: 7, scope: 1 },  // Line 7 starts at the same address as square.
      Marker { address: 5, line: 2 },
      Marker { address: 6, line: 8, is_statement: false },
      Marker { address: 7, line: 7, is_statement: false },
      Marker { address: 8, line: 8 },
      Marker { address: 9, line: 9 },
    ],
  }
}

fn show(command: Str, stop: Stop, session: Session) {
  work = stop.work
  ran = work.instructions.with_noun("instruction", "instructions")
  paused = work.pauses.with_noun("pause", "pauses")
  Console.print("{command}: {stop.reason} after {ran} and {paused}, with stops at {work.planted}")
  for frame in session.stack() { Console.print("    {frame}") }
}

fn main() {
  var session = Session(compiled())
  show("next line", session.next_line(), session)
  show("step into", session.step_into(), session)
  for _ in 0..3 { show("next line", session.next_line(), session) }
  show("step into", session.step_into(), session)
  for _ in 0..2 { show("finish", session.finish(), session) }
  show("resume", session.resume(), session)
}
