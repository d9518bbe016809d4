# stepper
This package is the stepping part of a debugger, for an invented machine. You give it a compiled
program and its debug information. It carries out next line, step into and finish, and tells you the
new source position and the call stack. It gets these right in optimized code, where instructions
have been reordered, and calls have been inlined, meaning copied into their callers.

The simple way to step is to run one instruction at a time, which is called single stepping, and is
slow. This package instead works out each address where the step could end, and plants a temporary
stop there, which makes the machine pause. It then runs the machine at full speed, and removes those
stops when the step is over. Each command is [proved](#whats-proved) to end just where single
stepping would. That it does so quickly is [only tested](#whats-only-tested).

## Stepping through a program
Add the package to your project with `stet add DIR local/stepper`, where DIR is this folder. Then
describe your program as an `Image`, which has three lists.
- `code` has the machine's instructions. An instruction's address is its position in the list.
- `scopes` has each function, and each inlined copy of one, with the ranges of addresses it covers.
- `markers` gives the addresses where statements start, and their lines.

A `Session` is one run of that program. Save this example as main.stet, and run it with
`stet run main.stet`. The comments show what it prints.

```stet
import local/stepper { CallSite, Image, Marker, Range, Scope, Session }

fn main() {
  // Line 5 of a.c calls square(7), which has been inlined.
  image = Image {
    code: [:set(1, 7), :multiply(0, 1, 1), :halt],
    scopes: [
      Scope { function: "main", file: "a.c", ranges: [Range { start: 0, end: 3 }] },
      Scope {
        function: "square",
        file: "a.h",
        ranges: [Range { start: 1, end: 2 }],
        inlined_at: CallSite { scope: 0, line: 5 },
      },
    ],
    markers: [
      Marker { address: 0, line: 5 },
      Marker { address: 1, line: 2 },
      Marker { address: 2, line: 6 },
    ],
  }

  var session = Session(image)
  Console.print("{session.next_line().position}")  // main at a.c:5
  Console.print("{session.step_into().position}")  // square at a.h:2
  Console.print("{session.stack()}")  // [square at a.h:2 (inlined), main at a.c:5]
  Console.print("{session.finish().position}")  // main at a.c:6
  Console.print("{session.resume().reason}")  // ended(exited(49))

  // A new session runs straight to a line. The program only comes to that line once.
  session = Session(image)
  Console.print("{session.run_to_line("a.h", 2).position}")  // square at a.h:2
  Console.print("{session.stop_addresses()}")  // []
  Console.print("{session.run_to_line("a.h", 2).reason}")  // ended(exited(49))
}
```

[demo/main.stet](demo/main.stet) steps through an optimized loop, and prints the stops that each step
plants. Run it from this folder with `stet run demo/main.stet`.

## A session's calls
| Call | What it does |
|-|-|
| `Session(image, capacity)` | Loads a program, or fails with `Invalid`. By default the machine has 65,536 words of memory, and room for 1,048,576 nested calls. |
| `next_line()` | Runs to a statement on another line of the current call, or to any statement of a caller. |
| `step_into()` | Runs to the first statement that isn't on the current line of the current call. |
| `finish()` | Runs out of the current call, inlined or not, to the next statement of a caller. |
| `run_to_line(file, line)` | Runs to the next statement on the line, in any call or inlined copy. It fails with `NoStatement` if the line has none, even after the program's end. |
| `resume()` | Runs until a breakpoint is hit or the program ends. |
| `add_breakpoint(file, line)`, `remove_breakpoint(file, line)` | Cover each statement on the line, in every inlined copy. They fail with `NoStatement` if it has none. |
| `add_skip(skip)`, `remove_skip(skip)`, `skips()` | Change and list the code that steps pass through. Skips are listed in the order added. A change fails with `NothingToSkip` if the skip covers no function or inlined copy. |
| `position()`, `stack()` | Say where the run is. The stack is innermost first, and includes inlined calls. |
| `stop_addresses()` | Lists the addresses where the machine has a stop. Between commands, those are just your breakpoints'. |
| `registers()`, `memory()` | Give the machine's state, which you may change in place. |

Next line, step into, finish, run to line and resume are the five commands. Each returns a `Stop`,
which has the new `position`, the `work` that it took and a `reason`. The work counts the instructions
that were run and the times that the machine paused, and lists the temporary stops that were planted.

| Reason | What it means |
|-|-|
| `:stepped` | The command came to a statement that it was after. |
| `:breakpoint` | It came to a statement that has one of your breakpoints. |
| `:ended(:exited(result))`, `:ended(:faulted(fault))` | The program ended. |
| `:out_of_budget` | It ran as many instructions as you allowed, as in `next_line(budget: 1_000_000)`. |

Give a budget if the program might loop forever, or the command may never return. Only `:stepped` and
`:breakpoint` promise a statement start. The others end a command wherever it is, even inside a call,
and the stack stays readable.

Run to line is what some debuggers call "run to cursor". The statement that you're at doesn't count
until it's reached again. A breakpoint on the way, the budget or the program's end stops it sooner. If
the line has a breakpoint of yours, the reason there is `:breakpoint`, and the breakpoint stays.

[NOTES.md](NOTES.md) has the rules that must always hold, and a few finer points.

## Skipping code
A skip makes steps pass through code that you don't want to see, such as a library. It's
`:function(name)`, `:file(name)`, or a folder, which is a file name that ends in "/". It covers each
function and inlined copy that has exactly that name, is in that file, or is in a file whose name
begins with that folder.

In this program, `main` has `each`, from lib/algo.h, call your `visit` three times. It would print the
same if those two were inlined.

```stet
import local/stepper { Image, Marker, Range, Scope, Session }

fn main() {
  var session = Session(Image {
    code: [
      :set(1, 3),  // main
      :call(3),
      :halt,
      :call(7),  // each
      :add_constant(1, 1, -1),
      :jump_if_not_zero(1, 3),
      :ret,
      :add_constant(0, 0, 1),  // visit
      :ret,
    ],
    scopes: [
      Scope { function: "main", file: "app.c", ranges: [Range { start: 0, end: 3 }] },
      Scope { function: "each", file: "lib/algo.h", ranges: [Range { start: 3, end: 7 }] },
      Scope { function: "visit", file: "app.c", ranges: [Range { start: 7, end: 9 }] },
    ],
    markers: [
      Marker { address: 0, line: 10 },
      Marker { address: 2, line: 11 },
      Marker { address: 3, line: 50 },
      Marker { address: 4, line: 51 },
      Marker { address: 7, line: 20 },
    ],
  })

  session.add_skip(:file("lib/"))
  Console.print("{session.step_into().position}")  // main at app.c:10

  // Step into passes each's statements, and ends in the first call of visit, and then in the second.
  Console.print("{session.step_into().position}")  // visit at app.c:20
  Console.print("{session.stack().map(frame => frame.is_skipped)}")  // [false, true, false]
  Console.print("{session.step_into().position}")  // visit at app.c:20

  // Next line passes the rest of each, including its third call.
  Console.print("{session.next_line().position}")  // main at app.c:11
}
```

Next line, step into and finish end at the first statement that they're after and that isn't skipped.
Next line and finish go on through skipped callers, and step over the calls that those make. What
skipped code calls, or has inlined into it, isn't skipped for that reason, and breakpoints in it are
still hit. The innermost call that a command starts in is exempt for as long as it lasts, so you can
step on from such a breakpoint. Its callers, its callees and other calls of the same function aren't.
Run to line ends on its line even if that's skipped.

A change of skips moves nothing, and counts from the next command, also in code that was stepped
before. A frame's `is_skipped` says whether a skip covers it, exempt or not, and isn't printed.

## Describing a program
[src/instruction.stet](src/instruction.stet) has the instruction set, and
[src/image.stet](src/image.stet) describes the debug information.
- Every instruction has to be in a function. A function's code may be scattered, and it needn't have
  any markers. Give a part that was moved away, such as rarely run code, as one of its ranges. A jump
  to another function counts as a tail call, which ends the call that made it.
- Code has the line of its scope's nearest marker at or before it, even one in another range. So begin
  each range with a marker.
- Mark code that was moved away from its statement with `is_statement: false`. It then has the right
  line in a stack, and a step never ends there, which is what keeps stepping from bouncing.
- If a statement begins with an inlined call, give their address two markers: first the caller's,
  with its `scope`, and then the callee's. Next line passes a line that has no marker of its own.

## Speed and limits
[bench/main.stet](bench/main.stet) and [bench/session](bench/session/main.stet) measure most of these
costs. Build them with `stet build`, since `stet run` doesn't optimize.

| Job | Cost |
|-|-|
| Loading 4 million instructions and a million markers | It takes 0.15 s, and the session holds 77 MB. The peak is 131 MB, with the 111 MB image. If you use the image again, it's copied. |
| Loading a million markers that are inlined 1,000 calls deep | It takes about 0.6 s. |
| A million mixed commands that run 1.2 billion instructions, with the stack read after each | They take about 3.3 s. |
| A short step | It takes about 0.1 µs. A step's planning takes time for the code that it could run, and not for the program's size. |
| Stepping over a loop of a billion instructions | It takes 1.2 s, and one pause. |
| Step into, where the line can call unmarked or skipped code | The first takes about 7 ms for a million such instructions, and later ones reuse that work. One step takes a few passes over the program at most. |
| A step out of a recursion | It takes time and memory for the depth plus the size of the code. A million calls take about 50 ms. |
| Run to line | It takes time for the line's statements, and one pause at most. That's about the same as adding a breakpoint, resuming and removing it. |
| Adding or removing a skip | It takes time for the number of skips, and for a folder, the number of files. The next command takes one pass over the program for all the changes, about 12 ms for 4 million instructions, and step into starts its work again. So 5,000 skips and a step take about 50 ms. |
| Having skips set | They take a byte for each instruction and each function's name, and four for each file. A step's time doesn't grow with their number. |

Some code makes a step pause the machine again and again, for up to about 65 ns each time.
- Each computed jump in the code that's being stepped takes a pause, and step into takes two for each
  computed call. Those are the jumps and calls whose address comes from a register.
- In a recursion, each return takes a pause, and so can each call or turn of a loop that runs into a
  stop that's meant for another call.
- A skipped statement takes a pause if it ends an inlined call that the step could have ended in, once
  for each such call. Otherwise skipped code runs like code with no markers.

An image's instructions, scopes and markers each have to be numbered in 32 bits.

## What's proved
These hold for every image that loads, after any series of commands, whenever one returns.
`stet prove` checks them. The claims are in [src/session.stet](src/session.stet), and their terms are in
[src/promises.stet](src/promises.stet).
- **Each command ends just where single stepping would,** for the same reason. It never passes a
  breakpoint, or a statement that should have ended it. [src/walk.stet](src/walk.stet) is the single
  stepper.
- **Next line and finish end in a call that you were already in,** if they say `:stepped`. That's never
  a call made since, whether it's ordinary, inlined or a tail call. Next line ends at the first
  statement that's on another line of the current call, or in a caller. Finish ends at the first
  that's in a caller.
- **Step into ends at the first statement that's on another line or in another call.** So it stops in
  a recursive call even on the same line.
- **Those three steps pass just the skipped statements.** In the two rules above, "the first" leaves
  out a statement whose own function or inlined copy is skipped, unless it's in the innermost call
  that the step began in. They never say `:stepped` in any other skipped code, and miss no breakpoint.
- **Run to line never passes a statement on its line,** skipped or not, and says `:stepped` nowhere
  else. It fails, with the file and line, exactly when no statement starts there, and then changes
  nothing.
- **No later command stops because of a run to a line.** It leaves no stop of its own, and changes no
  breakpoint or skip.
- **Only the skips that are set count.** One that you've removed has no effect on where a command ends,
  why it ends, or what the stack says.
- **Adding or removing a skip** fails, with its name, exactly when it covers no function or inlined
  copy. Otherwise it puts the skip at the end of the list unless it's there, or takes it out. It
  changes no other skip, no breakpoint and nothing in the machine.
- **`:stepped` and `:breakpoint` are at one of the image's statement markers,** and the position has
  that marker's function, file and line. The reason is `:breakpoint` exactly when that statement has a
  breakpoint.
- **A command keeps to its budget.** It says `:out_of_budget` only once all of that is used.
- **A command says `:ended` only where the program ends in that way.** Later commands report that
  ending again, and run nothing.
- **Stepping doesn't change what the program computes.** The registers, memory and calls are just as if
  the program had run by itself for `work.instructions` instructions.
  [src/state.stet](src/state.stet) says what each instruction does.
- **No temporary stop outlives its step,** however the step ends. Your breakpoints are as they were,
  and `stop_addresses` lists just their addresses.
- **Adding or removing a breakpoint** changes every statement on that line, and no other. It fails
  exactly when the line has none.
- **The stack has every call in progress,** inlined or not, in order, with its function, file and
  address, and whether a skip covers it. A frame that made an inlined call is at that call's line.
  The line of a frame that made an ordinary call is only tested.

The rules count calls and statements in these ways, which may not be how your source reads.
[src/origin.stet](src/origin.stet) has the exact terms.
- A tail call ends the call that made it, which then leaves the stack. A jump, a fall or a return into
  another function is a tail call.
- A function that calls itself by a plain jump stays in one call, so next line can end in its next
  round.
- An inlined call lasts until a caller's statement is reached, even a skipped one. A later run of the
  copy is then a new call. If a loop runs the copy again with no such statement between, that's still
  one call, so next line can end in it, and finish runs the whole loop.
- A command doesn't stop at the statement that you're at until it's reached again. If a budget has just
  run out, that goes for every statement at that address, even with a new breakpoint or a run to its
  line.

## What's only tested
`stet test --scripts` runs the tests, which check these things that no proof covers.
- **Code that's between statements has the right line.** That's the line in a caller's frame,
  the line after `:out_of_budget` or `:ended`, and so the line that a step leaves if it starts there.
  It's compared with an independent single stepper, [tests/model.tests](tests/model.tests), on random
  programs. So is each command, with skips and without, which checks the definitions that the proofs
  rest on.
- **A step pauses seldom.** A random loop of branches and calls takes one pause, however long it runs.
  In random programs, each pause has to have a cause in what the single stepper did. That goes for
  skipped code too, where a loop of ten million turns takes three pauses at most. Run to line takes
  one pause if it runs the machine, and otherwise none.
- **A call's time doesn't grow much faster than its input.**
  [tests/growth.tests](tests/growth.tests) tries large libraries, skipped or not, deep stacks, many
  skips, and many statements at one address or on one line.
  [tests/recursion.tests](tests/recursion.tests) tries steps out of deep recursions, with up to 5,000
  functions or 20,000 call sites. The times above are only measured.
- **An image is refused just if it has a fault, and for one that it has.** That's compared with a plain
  statement of what's valid, on damaged images and on small layouts of scopes. No test reaches
  `:too_large`.
- **`work.pauses` and `work.planted` are right.** Like every other answer, they're compared with a slow,
  plain version of the package, in [tests/plain](tests/plain/session.tests). That remembers nothing
  between commands, so it also shows that a removed skip, or an earlier run to a line, has no effect on
  these two. A step out of a recursion has its own pauses and stops. Those are only compared with
  limits, and with a copy of the session that has forgotten its earlier work.
- **A call to the package returns.** The proofs cover those that do. Indexes, sums, one of the package's
  own counts, and that a return address follows a call in the function being stepped, are checked at
  run time. So a slip there would panic. Nothing proves that a command with a budget comes to an end.
