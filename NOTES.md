# Notes

## Open questions
- Does "execution stops only at marked statement starts" cover stops that the caller never sees? It's
  taken to mean where a step ends. On its way, a step may pause the machine at a return address, a
  tail call or a computed jump, since nothing else shows where those lead.
- Where does finish end? A return lands in the middle of the caller's statement, so finish goes on to
  the caller's next statement start, and steps over any calls on the way.
- What if the program exits or faults during a step? No statement start is left to reach, so the step
  ends at that instruction, even inside a call, and says why.
- What if a line never ends? Then neither does the step, unless the caller gave it a budget of
  instructions. A step that uses up its budget ends wherever it is, and says so.
- Does rule 7 allow a pause on each turn of a loop? It's taken to, in two cases: a loop that the step
  has to follow through a computed address, and one that runs into a stop that's meant for another
  call of the same code, as in a recursion. The machine counts most of those without coming out.
- When does an inlined call end? It lasts until a caller's statement is reached. So if a loop runs one
  inlined copy again with no caller's statement between, that counts as the same call: next line goes
  on into the new call, and finish runs the whole loop. A function that calls itself by a plain jump
  is likewise taken to be looping. To tell them apart, the image would have to mark where calls begin.
- Is a jump into another function always a tail call? It's taken to be, and so is a fall or a return
  into one. So if a function's cold part is given as a function of its own, and not as one of its
  ranges, next line there runs on to the caller, or in `main` to the program's end. The alternative is
  to resume the step if the code jumps back, which could end it inside a real tail call.
- Which line does a step leave if the last one ran out of budget in moved code? It's the moved code's
  line, as the position shows, so next line then passes that line's statement. The alternative is to
  remember the last statement that was reached, or to let the caller continue the unfinished step.

## Rules that must always hold
1. Stepping over a line never leaves me inside a function that it calls, inlined or not, unless I hit
   one of my breakpoints.
2. I'm only ever stopped at the start of a marked statement.
3. When a step ends, however it ends, its temporary stops are gone and my breakpoints are still there.
4. A step never runs past the statement or the breakpoint where single stepping would have stopped.
5. The stack shows every call that I'm in, inlined or not, each at its own line.
6. Stepping doesn't change what my program computes.
7. Stepping over a long loop or call doesn't stop the machine at each instruction.

## Other rules
- A new session is in the entry's function, on no line. Its first next line goes to that function's
  first statement, and a breakpoint there is hit.
- Finish in the outermost function runs until a breakpoint or the program's end.
- Once the program has ended, each command reports that ending again, and the stack stays readable.
- A step that hits a breakpoint or uses up its budget is over. The next starts from where it stopped.
- The function that made a tail call is no longer in the stack.
- Adding a breakpoint that's already set, or removing one that isn't, changes nothing.
