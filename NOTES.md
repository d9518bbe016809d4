# Notes

## Rules that must always hold
1. Stepping over a line never leaves me inside a function that it calls, inlined or not, unless I hit
   one of my breakpoints.
2. I'm only ever stopped at the start of a marked statement.
3. When a step or a run to a line ends, however it ends, its temporary stops are gone and my
   breakpoints are still there. No later command stops because of it.
4. A step ends just where single stepping would, however deep it starts and whatever I've skipped. It
   never runs past a breakpoint, or a statement that it's after and that isn't skipped.
5. The stack shows every call that I'm in, inlined or not, each at its own line.
6. Stepping doesn't change what my program computes.
7. Stepping over a long loop or call doesn't stop the machine at each instruction.
8. A step never leaves me in skipped code, except in the call that I started it in, at one of my
   breakpoints, on the line that I asked to run to, or because the budget or the program ended.
9. Once I've removed my skips, each command answers as if I had never had any.
10. Run to line never passes a statement on the line that I named, and says "stepped" nowhere else.
11. A step out of a recursion takes time and memory for its depth plus the size of its code, never for
    the one times the other.
12. Loading a list of skips doesn't cost a pass over the program's instructions for each skip.

## Other rules

### Where a command ends
- A new session is in the entry's function, on no line. Its first next line goes to that function's
  first statement, and a breakpoint there is hit.
- A step that hits a breakpoint or uses up its budget is over. The next starts from where it stopped.
- A later statement at the address that I'm at is still ahead of me, and takes no instruction to reach.
- After a budget runs out in moved code, the next step leaves the moved code's line, as the position
  shows. So next line then passes that line's statement.
- Finish in the outermost function runs until a breakpoint or the program's end.
- If a function's cold part is given as a function of its own, next line there runs on to the caller,
  or in `main` to the program's end.
- Adding a breakpoint that's already set, or removing one that isn't, changes nothing.

### Pauses and planted stops
- Rule 2 is about where a step ends. On its way, a step may pause the machine at a return address, a
  tail call or a computed jump, since nothing else shows where those lead.
- Rule 7 allows a pause on each turn of a loop in two cases: a loop that the step has to follow
  through a computed address, and one that runs into a stop that's meant for another call of the same
  code, as in a recursion.
- A step is in a recursion once it has come back to two calls with the same name. From then on it may
  carry its stops from one call to the next, so its work doesn't list them again for each. If the
  machine runs into one that's of no use, the step drops them all, and searches afresh. It doesn't do
  that again until it has run as many instructions as it had searched.
- If a run to a line runs the machine, its work lists each of the line's addresses as planted, once and
  in order.
