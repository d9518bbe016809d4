# Reviews

## 2027-01-08, at 07dbe3d: no bug found

### What I tried
All of it went through a caller of my own, which added the package as README.md says.
- **Known answers.** I ran random source programs in an interpreter, and compiled each three ways, from
  no inlining to nearly all, with the blocks shuffled. They had loops, recursion, computed jumps and
  calls, three kinds of tail call, inlined calls with no code left, unmarked functions and faults. The
  five commands ran while skips and breakpoints came and went, with stacks up to 1,200 deep. A first
  run differed from the source in 307 of 300,000 commands. With gap 3's shape left out, 750,000
  commands on 57,000 images all had the source's reason, stack, r0 and number of stops.
- **Odd input:** names with spaces and accents, two functions of one name, a file `lib` beside a folder
  `lib/`, empty names, the highest line numbers, and budgets that run out at a statement.
- **Large input:** 120,000 breakpoints in 4 million instructions (0.3 s), calls inlined 20,000 deep,
  and commands after a stack overflow at a million calls.

### Gaps for the owner to decide
README.md or NOTES.md names each of these, so I don't count them as bugs.
1. **One step out of a deep recursion can take minutes.** Its time is the depth times the size of the
   recursive function. `walk` calls itself, and calls `cb` at its deepest. After each return, a branch
   that's never taken leads to more of `walk`. From the statement in `cb`, each step ends in `main`:

   | Depth | Instructions behind the branch | Step into, `walk` skipped | Finish, `walk` unmarked | Next line, `walk` skipped |
   |-|-|-|-|-|
   | 10,000 | 5,000 | 0.7 s | 0.4 s | 1 ms |
   | 100,000 | 5,000 | 6.9 s | 4.4 s | 8 ms |
   | 1,000,000 | 10,000 | 135 s | 82 s | 76 ms |

   The last column runs the same instructions. There are only three for each call, so a budget of a
   few million wouldn't cut the wait short.
2. **A long list of skips is slow to load.** Skipping 5,000 functions one by one, in a program of 4
   million instructions, takes 23 s. The program itself loads in 0.1 s. A debugger that restores a
   saved list, or expands a pattern, would wait that long for each session.
3. **Next line can end in a new call, where the image doesn't show that the call is new.** You've
   accepted both cases, but compilers do produce them.
   - An unmarked loop runs an inlined `visit`, of lines 20 and 21. Next line from 21 ends at 20 in the
     next call. If `visit` isn't inlined, it ends after the loop.
   - `f` begins at line 10, and its line 11 is `return f(n - 1)`. As a `:jump`, next line ends at line
     10 in the new call. As a `:tail_call`, it ends in `main`.
4. **A budget that runs out at a statement's address uses that statement up.** `main` calls `f` once,
   and `f` begins at line 10. `next_line(budget: 1)` over the call is out of budget at f:10. Running to
   line 10 then runs to the program's end, and so does resuming with a new breakpoint there.
5. **A range with no marker gets another range's line, with no warning.** `main` has lines 1 to 3 at
   addresses 0 to 2, and line 1 jumps to an unmarked cold range at 3. A fault there is shown at line 3,
   which never ran.

## 2027-01-08, at 5cd9909: one bug, in speed, and no wrong answer

### Bug: next line out of a deep recursion takes minutes or gigabytes if a large call is inlined
Everything here is marked, and no skip is set. `walk` is `if (n == 0) return 0;` on line 11, and
`return check(walk(n - 1));` on line 12. `check` is large, but returns at its first test.

| Address | Instruction | Scope, and statement's line |
|-|-|-|
| 0 | `:set(1, DEPTH)` | main, 1 |
| 1 | `:call(3)` | main |
| 2 | `:halt` | main, 2 |
| 3 | `:jump_if_zero(1, 7)` | walk, 10 |
| 4 | `:add_constant(1, 1, -1)` | walk, 12 |
| 5 | `:call(3)` | walk |
| 6 | `:jump(8)` | walk |
| 7 | `:ret` | walk, 11 |
| 8 | `:jump_if_zero(0, END)` | check, inlined into walk at line 12 |
| 9 to END - 1 | SIZE of `:nop` | check, which has a statement at each fourth address from 8 |
| END | `:ret` | walk |

**Input.** Load that with the default call depth, run to line 11, and then give `next_line()`.

**Right answer.** It ends at main:2 in well under a second. It runs only three instructions for each
call, and takes that little if `check` is an ordinary call. README.md says that a return searches the
caller "as far as its next statements that aren't skipped", and `check`'s first is one jump away. Its
exception for deep recursion, which is gap 1 above, is for a function "that's skipped or unmarked".

**What it did.** It ends at main:2, but takes time for the depth times the size. Finish is as slow, in
the two rows of 100,000 where I tried it. In the last two rows, each ten of `check`'s instructions
end with a `:tail_call` to an error function, which a branch goes around. None of those is run.

| Depth | Size | `check` inlined | `check` called | `work.planted`, inlined |
|-|-|-|-|-|
| 100,000 | 5,000 | 2.1 s | 4 ms | 100,001 |
| 1,000,000 | 10,000 | 40 s | 38 ms | 1,000,001 |
| 1,000,000 | 30,000 | 118 s | 38 ms | 1,000,001 |
| 100,000 | 10,000, with tail calls | 4.7 s, 384 MB | 4 ms | 100,100,001 |
| 1,000,000 | 10,000, with tail calls | 47 s, 3.8 GB | 38 ms, 15 MB at most | 1,001,000,001 |

It takes a very deep stack to hurt: at a depth of 10,000, those 10,000 instructions take 0.5 s.

### A gap for the owner to decide
6. **Step into is as slow if a small recursive function ends by a tail call to a large skipped one,**
   as in `walk(n - 1); free(p);`. README.md says that code reached by a tail call isn't remembered, so
   I don't count this as a bug. But its bound, the depth times the recursive function's size, doesn't
   hold: `walk` has seven instructions. Make `check` above a skipped function that `walk` tail-calls,
   and step into from line 11. A depth of a million and a size of 10,000 take 39 s, and a depth of
   10,000 and a size of a million take 40 s. With an ordinary call, they take 46 ms and 10 ms.

### What else I tried
All of it went through an optimized build of a caller of my own, and found nothing.
- **Tangled images,** against a single stepper that I wrote in Python from NOTES.md. They had up to 400
  instructions, shuffled markers with up to nine at an address, and scattered, repeated and empty
  ranges. Between commands I changed registers, memory, skips and breakpoints, and went back to copies
  of the session. Values included the ends of 32 and 64 bits, memory could be empty, and call depths
  included 0, 1 and 127 to 129. All 2.2 million commands on 80,000 images agreed, in their reason,
  position, instructions, stack, registers, memory and stops. About 420,000 ended `:stepped`, 70,000
  at a breakpoint and 100,000 at a fault. Most of the rest ran out of budget.
- **Loading:** a million functions, each in its own file (0.4 s), a million shuffled ranges (0.05 s),
  and a million markers that are 20,000 calls deep (2 s).
- **Repeated step into,** on a line that calls 500 functions of one library of a million instructions.
  The 300th such step still takes 18 ms, which is within README.md's "a few passes".
- **A function that ends by calling `abort`,** laid out just before one that its line calls in a loop.
  Next line pauses on each turn, though nothing recurses, but 100 million turns take only 0.4 s.
- **The open question in NOTES.md.** Running to a line that has a breakpoint says `:breakpoint`.
- **The package as it's shipped:** `stet release`, README.md's first two examples, the demo and both
  benchmarks. The answers and times are as README.md gives them.
