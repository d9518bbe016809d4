# stepper
Turns next line, step into and finish into the right machine stops, even in reordered and inlined
code. Give it an invented machine's code, its statement markers and the ranges of its functions and
inlined calls. For each step it finds the exits from the current statement, plants a temporary stop
at each, runs the machine at full speed, and removes them again.

Add it to your project with `stet add DIR local/stepper`, where DIR is this folder.

```stet
import local/stepper { CallSite, Image, Marker, Range, Scope, Session }

fn main() {
  var session = Session(Image {
    code: [:set(1, 7), :multiply(0, 1, 1), :halt],
    scopes: [
      Scope { function: "main", file: "a.c", ranges: [Range { start: 0, end: 3 }] },
      Scope {
        function: "square",
        file: "a.h",
        ranges: [Range { start: 1, end: 2 }],
        inlined_at: CallSite { scope: 0, line: 5 },
      },
    ],
    markers: [
      Marker { address: 0, line: 5 },
      Marker { address: 1, line: 2 },
      Marker { address: 2, line: 6 },
    ],
  })

  Console.print("{session.next_line().position}")  // main at a.c:5
  Console.print("{session.step_into().position}")  // square at a.h:2
  Console.print("{session.stack()}")  // [square at a.h:2 (inlined), main at a.c:5]
  Console.print("{session.finish().position}")  // main at a.c:6
  Console.print("{session.resume().reason}")  // ended(exited(49))
}
```

[demo/main.stet](demo/main.stet) steps through an optimized loop, and prints the stops that each step
plants. Build it with `stet build demo/main.stet -o tmp/demo`.

## A session
| Call | What it does |
|-|-|
| `Session(image, capacity)` | Loads a program, or fails with `Invalid`. By default the machine has 65,536 words of memory, and room for 1,048,576 nested calls. |
| `next_line()` | Runs to a statement on another line of the current call, or to any statement of a caller. |
| `step_into()` | Runs to the first statement that isn't on the current line of the current call. |
| `finish()` | Runs out of the current call, inlined or not, to the next statement of a caller. |
| `run_to_line(file, line)` | Runs to the next statement on the line, in any call or inlined copy. It fails with `NoStatement` if the line has none, even after the program's end. |
| `resume()` | Runs until a breakpoint is hit or the program ends. |
| `add_breakpoint(file, line)`, `remove_breakpoint(file, line)` | Cover each statement on the line, in every inlined copy. They fail with `NoStatement` if it has none. |
| `add_skip(skip)`, `remove_skip(skip)`, `skips()` | Change and list the code that steps pass through. A change fails with `NothingToSkip` if the skip covers no function or inlined copy. |
| `position()`, `stack()` | Say where the run is. The stack is innermost first, and includes inlined calls. |
| `stop_addresses()` | Lists the stops that are in the machine. |
| `registers()`, `memory()` | Give the machine's state, which you may change in place. |

The five commands return a `Stop`, which has the new `position`, the `work` that it took and a
`reason`: `:stepped`, `:breakpoint`, `:ended(:exited(result))`, `:ended(:faulted(fault))` or
`:out_of_budget`. The last needs a budget of instructions, as in `next_line(budget: 1_000_000)`. Give
one if the program might loop forever. Only `:stepped` and `:breakpoint` promise a statement start.
The others end a command wherever it is, even inside a call, and the stack stays readable.

## Running to a line
This is "run to cursor". In a new session of the program above:

```stet
Console.print("{session.run_to_line("a.h", 2).position}")  // square at a.h:2
Console.print("{session.stop_addresses()}")  // []
Console.print("{session.run_to_line("a.h", 2).reason}")  // ended(exited(49))
```

The statement that you're at doesn't count until it's reached again. A breakpoint on the way, the
budget or the program's end stops it sooner. If the line has a breakpoint of yours, the reason there
is `:breakpoint`, and the breakpoint stays.

## Skipping code
A skip is `:function(name)`, `:file(name)`, or a folder, which is a file name that ends in "/". It
covers each function and inlined copy that has exactly that name, is in that file, or is in a file
whose name begins with that folder. Say that `main` has `each`, from lib/algo.h, call your `visit`
three times. Whether or not they're inlined:

```stet
session.add_skip(:file("lib/"))
Console.print("{session.step_into().position}")  // main at app.c:10
Console.print("{session.step_into().position}")  // visit at app.c:20, past each's statement
Console.print("{session.stack().map(frame => frame.is_skipped)}")  // [false, true, false]
Console.print("{session.step_into().position}")  // visit at app.c:20, in its second call
Console.print("{session.next_line().position}")  // main at app.c:11, past the rest of each
```

Next line, step into and finish end at the first statement that they're after and that isn't skipped.
Next line and finish go on through skipped callers, and step over the calls that those make. What
skipped code calls, or has inlined into it, isn't skipped for that reason, and breakpoints in it are
still hit. The innermost call that a command starts in is exempt for as long as it lasts, so you can
step on from such a breakpoint. Its callers, its callees and other calls of the same function aren't.
Run to line ends on its line even if that's skipped.

A change of skips moves nothing, and counts from the next command, also in code that was stepped
before. A frame's `is_skipped` says whether a skip covers it, exempt or not, and isn't printed.

## The input
[src/instruction.stet](src/instruction.stet) has the instruction set, and
[src/image.stet](src/image.stet) describes the debug information.
- Every instruction has to be in a function. A function's code may be scattered, and it needn't have
  any markers. Give a cold part as one of its ranges, since a jump to another function is a tail call.
- Code has the line of its scope's nearest marker at or before it, even one in another range. So begin
  each range with a marker.
- Mark code that was moved away from its statement with `is_statement: false`. It then has the right
  line in a stack, and a step never ends there, which is what keeps stepping from bouncing.
- If a statement begins with an inlined call, give their address two markers: first the caller's,
  with its `scope`, and then the callee's. Next line passes a line that has no marker of its own.

## Speed
[bench/session](bench/session/main.stet) loads a program of 4 million instructions and a million
markers in 0.15 s. It then gives a million commands, and reads the stack after each, in about 3.3 s.
Two thirds of that is the machine running 1.2 billion instructions, and a fifth is the stack, whose
frames each own a copy of their names. The session holds 77 MB. The peak is 131 MB, while the 111 MB
image is being converted, so don't use the image again, or it will be copied. Loading slows
down if calls are inlined very deeply: a million markers that are 1,000 calls deep take about 0.6 s.

A step takes time for the code that it searches, whatever the program's size.
[bench/main.stet](bench/main.stet) times the extremes.
- A short step takes about 0.1 µs.
- Stepping over a loop of a billion instructions pauses the machine once, and takes 1.2 s.
- Each computed jump in the code that's being stepped pauses the machine, and so does each recursive
  call that runs into a stop that was planted for its caller. After the first time at an address,
  that takes a few nanoseconds. Step into also pauses twice for each computed call, in about 45 ns.
- Step into searches the unmarked or skipped code that a line can call, at about 7 ms for a million
  instructions. It remembers the result for each function that's called or tail-called. However many
  functions a step calls, their searches take a few passes over the program at most, and their stops
  are planted once.
- When a step returns to a caller, it searches that function as far as its next statements that aren't
  skipped. Next line and finish don't search a caller that they can't end in.
- A step out of a recursion takes time and memory for its depth, counting inlined calls, plus the code
  that it searches. It keeps its search and its stops from one call to the next, however many functions
  and call sites there are. Each return takes about 50 ns, so a million calls take about 50 ms.
- Those kept stops can get in the way, if the program runs the same code again on its way out. The step
  then searches afresh, but not again until it has run as many instructions as it had searched. Until
  then, each such stop pauses the machine every time, for about 65 ns.
- A skipped statement pauses the machine if it ends an inlined call that the step could have ended
  in, once for each such call. Otherwise skipped code runs like unmarked code.
- Run to line searches no code. It plants a stop at each of its line's addresses, so it takes time for
  the line's statements, and pauses once at most. It's about as fast as adding a breakpoint,
  resuming and removing it.
- Adding or removing a skip reads the list of skips, and for a folder, the names of the files. The next
  command takes one pass over the program for all the changes, about 12 ms for 4 million instructions,
  and step into forgets what it had searched. So 5,000 skips and a step take about 50 ms. No step reads
  the list. While any skip is set, they take a byte for each instruction and each function's name, and
  four for each file.

## What's proved
These hold for every image that loads, after any series of commands, whenever one returns. The claims
are in [src/session.stet](src/session.stet), and their terms in [src/promises.stet](src/promises.stet).
- **Each command ends just where single stepping would,** for the same reason. It never passes a
  breakpoint, or a statement that should have ended it. [src/walk.stet](src/walk.stet) is the single
  stepper.
- **Next line and finish end in a call that you were already in,** if they say `:stepped`. That's never
  a call made since, whether it's ordinary, inlined or a tail call. Next line ends at the first
  statement that's on another line of the current call, or in a caller. Finish ends at the first
  that's in a caller.
- **Step into ends at the first statement that's on another line or in another call.** So it stops in
  a recursive call even on the same line.
- **Those three steps pass just the skipped statements.** In the two rules above, "the first" leaves
  out a statement whose own function or inlined copy is skipped, unless it's in the innermost call
  that the step began in. They never say `:stepped` in any other skipped code, and miss no breakpoint.
- **Run to line never passes a statement on its line,** skipped or not, and says `:stepped` nowhere
  else. It fails, with the file and line, exactly when no statement starts there, and then changes
  nothing.
- **No later command stops because of a run to a line.** It leaves no stop of its own, and changes no
  breakpoint or skip.
- **Only the skips that are set count.** One that you've removed has no effect on where a command ends,
  why it ends, or what the stack says.
- **Adding or removing a skip** fails, with its name, exactly when it covers no function or inlined
  copy. Otherwise it puts the skip at the end of the list unless it's there, or takes it out. It
  changes no other skip, no breakpoint and nothing in the machine.
- **`:stepped` and `:breakpoint` are at one of the image's statement markers,** and the position has
  that marker's function, file and line. The reason is `:breakpoint` exactly when that statement has a
  breakpoint.
- **A command keeps to its budget.** It says `:out_of_budget` only once all of that is used.
- **A command says `:ended` only where the program ends in that way.** Later commands report that
  ending again, and run nothing.
- **Stepping doesn't change what the program computes.** The registers, memory and calls are just as if
  the program had run by itself for `work.instructions` instructions.
  [src/state.stet](src/state.stet) says what each instruction does.
- **No temporary stop outlives its step,** however the step ends. Your breakpoints are as they were,
  and `stop_addresses` lists just their addresses.
- **Adding or removing a breakpoint** changes every statement on that line, and no other. It fails
  exactly when the line has none.
- **The stack has every call in progress,** inlined or not, in order, with its function, file and
  address, and whether a skip covers it. A frame that made an inlined call is at that call's line.
  The line of a frame that made an ordinary call is only tested.

The rules count calls and statements in these ways, which may not be how your source reads.
[src/origin.stet](src/origin.stet) has the exact terms.
- A tail call ends the call that made it, which then leaves the stack. A jump, a fall or a return into
  another function is a tail call.
- A function that calls itself by a plain jump stays in one call, so next line can end in its next
  round.
- An inlined call lasts until a caller's statement is reached, even a skipped one. A later run of the
  copy is then a new call. If a loop runs the copy again with no such statement between, that's still
  one call, so next line can end in it, and finish runs the whole loop.
- A command doesn't stop at the statement that you're at until it's reached again. If a budget has just
  run out, that goes for every statement at that address, even with a new breakpoint or a run to its
  line.

## What's only tested
- **The line of code that's between statements:** in a caller's frame, after `:out_of_budget` or
  `:ended`, and so the line that a step leaves if it starts there. It's compared with an independent
  single stepper, [tests/model.tests](tests/model.tests), on random programs. So is each command,
  with skips and without, which checks the definitions that the proofs rest on.
- **That a step pauses seldom.** A drawn loop of branches and calls takes one pause, however long it
  runs. In random programs, the pauses are bounded by their causes, in the single stepper's moves.
  That goes for skipped code too, where a loop of ten million turns takes three pauses at most.
  Run to line takes one pause if it runs the machine, and otherwise none.
- **That a call's time doesn't grow much faster than its input.**
  [tests/growth.tests](tests/growth.tests) tries large libraries, skipped or not, deep stacks, many
  skips, and many statements at one address or on one line.
  [tests/recursion.tests](tests/recursion.tests)
  tries steps out of deep recursions, with up to 5,000 functions or 20,000 call sites. Run to line's
  speed is only measured, by [bench/main.stet](bench/main.stet).
- **Which images are refused, and why.** That's compared with a plain statement of what's valid, on
  damaged images and on small layouts of scopes. No test reaches `:too_large`.
- **`work.pauses` and `work.planted`.** Like every other answer, they're compared with the plain
  version in [tests/plain](tests/plain/session.tests). That remembers nothing between commands, so
  it also shows that a removed skip, or an earlier run to a line, has no effect on these two.
  A step out of a recursion has its own pauses and stops. Those are only compared with limits, and
  with a copy of the session that has forgotten its searches.
- **That a call to the package returns.** The proofs cover those that do. Indexes, sums, one of the
  planner's own counts, and that a return address follows a call in the function being stepped, are
  checked at run time. So a slip there would panic. Nothing proves that a command with a budget comes
  to an end.
