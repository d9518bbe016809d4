# stepper
Turns next line, step into and finish into the right machine stops, even in reordered and inlined
code. Give it an invented machine's code, its statement markers and the ranges of its functions and
inlined calls. For each step it finds the exits from the current statement, plants a temporary stop
at each, runs the machine at full speed, and removes them again.

Add it to your project with `stet add DIR local/stepper`, where DIR is this folder.

```stet
import local/stepper { CallSite, Image, Marker, Range, Scope, Session }

fn main() {
  var session = Session(Image {
    code: [:set(1, 7), :multiply(0, 1, 1), :halt],
    scopes: [
      Scope { function: "main", file: "a.c", ranges: [Range { start: 0, end: 3 }] },
      Scope {
        function: "square",
        file: "a.h",
        ranges: [Range { start: 1, end: 2 }],
        inlined_at: CallSite { scope: 0, line: 5 },
      },
    ],
    markers: [
      Marker { address: 0, line: 5 },
      Marker { address: 1, line: 2 },
      Marker { address: 2, line: 6 },
    ],
  })

  Console.print("{session.next_line().position}")  // main at a.c:5
  Console.print("{session.step_into().position}")  // square at a.h:2
  Console.print("{session.stack()}")  // [square at a.h:2 (inlined), main at a.c:5]
  Console.print("{session.finish().position}")  // main at a.c:6
  Console.print("{session.resume().reason}")  // ended(exited(49))
}
```

[demo/main.stet](demo/main.stet) steps through an optimized loop, and prints the stops that each step
plants. Build it with `stet build demo/main.stet -o tmp/demo`.

## A session
| Call | What it does |
|-|-|
| `Session(image, capacity)` | Loads a program, or fails with `Invalid`. By default the machine has 65,536 words of memory, and room for 1,048,576 nested calls. |
| `next_line()` | Runs to a statement on another line of the current call, or to any statement of a caller. |
| `step_into()` | Runs to the first statement that isn't on the current line of the current call. |
| `finish()` | Runs out of the current call, inlined or not, to the next statement of a caller. |
| `resume()` | Runs until a breakpoint is hit or the program ends. |
| `add_breakpoint(file, line)`, `remove_breakpoint(file, line)` | Cover each statement on the line, in every inlined copy. They fail with `NoStatement` if it has none. |
| `position()`, `stack()` | Say where the run is. The stack is innermost first, and includes inlined calls. |
| `stop_addresses()` | Lists the stops that are in the machine. |
| `registers()`, `memory()` | Give the machine's state, which you may change in place. |

The four commands return a `Stop`, which has the new `position`, the `work` that it took and a
`reason`: `:stepped`, `:breakpoint`, `:ended(:exited(result))`, `:ended(:faulted(fault))` or
`:out_of_budget`. The last needs a budget of instructions, as in `next_line(budget: 1_000_000)`. Give
one if the program might loop forever. Only `:stepped` and `:breakpoint` promise a statement start.

## The input
[src/instruction.stet](src/instruction.stet) has the instruction set, and
[src/image.stet](src/image.stet) describes the debug information.
- Every instruction has to be in a function. A function's code may be scattered, and it needn't have
  any markers.
- Mark code that was moved away from its statement with `is_statement: false`. It then has the right
  line in a stack, and a step never ends there, which is what keeps stepping from bouncing.
- If a statement begins with an inlined call, give their address two markers: first the caller's,
  with its `scope`, and then the callee's. Next line passes a line that has no marker of its own.

## Speed
[bench/session](bench/session/main.stet) loads a program of 4 million instructions and a million
markers in 0.15 s. It then gives a million commands, and reads the stack after each, in about 3.3 s.
Two thirds of that is the machine running 1.2 billion instructions, and a fifth is the stack, whose
frames each own a copy of their names. The session holds 77 MB. The peak is 131 MB, while the 111 MB
image is being converted, so don't use the image again, or it will be copied.

A step takes time for the code that it searches, whatever the program's size.
[bench/main.stet](bench/main.stet) times the extremes.
- A short step takes about 0.1 µs.
- Stepping over a loop of a billion instructions pauses the machine once, and takes 1.2 s.
- Each computed jump in the code that's being stepped pauses the machine, and so does each recursive
  call that runs into a stop that was planted for its caller. After the first time at an address,
  that takes a few nanoseconds.
- Step into searches the unmarked code that a line can call, at about 7 ms for a million
  instructions. It remembers the result for each function that's called, and never searches code
  again that leads to no statement or computed address.

## What's proved
These hold for every program, whenever a command returns.
- No temporary stop is left, and the breakpoints are as they were, however the command ended.
- After `:stepped` or `:breakpoint`, the machine is at the address of a statement in the loaded
  program's table. The reason is `:breakpoint` exactly when that statement has one.
- When next line ends with `:stepped`, the machine is no more calls deep than it was. If it's just as
  deep, it's in the same scope, or one that the loaded scope tree says encloses it. The same goes for
  finish, starting from the scope that the current one was inlined into. If there's none, finish ends
  fewer calls deep.

## What's only tested
The tests have examples of these, and compare each command with a plain single stepper on random
programs. They also compare every answer, including its `work`, with the untuned package in
[tests/plain](tests/plain/session.tests).
- Loading builds the right statement table and scope tree, and a breakpoint goes on the right
  statements.
- The planted stops cover every exit, and the machine heeds them, so a step never runs past its
  statement or a breakpoint.
- Next line and finish step over a tail call that comes back to the same function, and over the calls
  that a caller makes once the current function has returned.
- Positions and stacks are right, including the callers that are kept between commands.
- The machine computes the same whether or not it's stepped.

Refusing a bad image is tested by examples, and against the untuned package. Indexes and sums are checked at run time.
