# Reviews

## 2027-01-08, at 07dbe3d: no bug found

### What I tried
All of it went through a caller of my own, which added the package as README.md says.
- **Known answers.** I ran random source programs in an interpreter, and compiled each three ways, from
  no inlining to nearly all, with the blocks shuffled. They had loops, recursion, computed jumps and
  calls, three kinds of tail call, inlined calls with no code left, unmarked functions and faults. The
  five commands ran while skips and breakpoints came and went, with stacks up to 1,200 deep. A first
  run differed from the source in 307 of 300,000 commands. With gap 3's shape left out, 750,000
  commands on 57,000 images all had the source's reason, stack, r0 and number of stops.
- **Odd input:** names with spaces and accents, two functions of one name, a file `lib` beside a folder
  `lib/`, empty names, the highest line numbers, and budgets that run out at a statement.
- **Large input:** 120,000 breakpoints in 4 million instructions (0.3 s), calls inlined 20,000 deep,
  and commands after a stack overflow at a million calls.

### Gaps for the owner to decide
README.md or NOTES.md names each of these, so I don't count them as bugs.
1. **One step out of a deep recursion can take minutes.** Its time is the depth times the size of the
   recursive function. `walk` calls itself, and calls `cb` at its deepest. After each return, a branch
   that's never taken leads to more of `walk`. From the statement in `cb`, each step ends in `main`:

   | Depth | Instructions behind the branch | Step into, `walk` skipped | Finish, `walk` unmarked | Next line, `walk` skipped |
   |-|-|-|-|-|
   | 10,000 | 5,000 | 0.7 s | 0.4 s | 1 ms |
   | 100,000 | 5,000 | 6.9 s | 4.4 s | 8 ms |
   | 1,000,000 | 10,000 | 135 s | 82 s | 76 ms |

   The last column runs the same instructions. There are only three for each call, so a budget of a
   few million wouldn't cut the wait short.
2. **A long list of skips is slow to load.** Skipping 5,000 functions one by one, in a program of 4
   million instructions, takes 23 s. The program itself loads in 0.1 s. A debugger that restores a
   saved list, or expands a pattern, would wait that long for each session.
3. **Next line can end in a new call, where the image doesn't show that the call is new.** You've
   accepted both cases, but compilers do produce them.
   - An unmarked loop runs an inlined `visit`, of lines 20 and 21. Next line from 21 ends at 20 in the
     next call. If `visit` isn't inlined, it ends after the loop.
   - `f` begins at line 10, and its line 11 is `return f(n - 1)`. As a `:jump`, next line ends at line
     10 in the new call. As a `:tail_call`, it ends in `main`.
4. **A budget that runs out at a statement's address uses that statement up.** `main` calls `f` once,
   and `f` begins at line 10. `next_line(budget: 1)` over the call is out of budget at f:10. Running to
   line 10 then runs to the program's end, and so does resuming with a new breakpoint there.
5. **A range with no marker gets another range's line, with no warning.** `main` has lines 1 to 3 at
   addresses 0 to 2, and line 1 jumps to an unmarked cold range at 3. A fault there is shown at line 3,
   which never ran.
