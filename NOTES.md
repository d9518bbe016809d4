# Notes

## Open questions
None.

## Rules that must always hold
1. Stepping over a line never leaves me inside a function that it calls, inlined or not, unless I hit
   one of my breakpoints.
2. I'm only ever stopped at the start of a marked statement.
3. When a step ends, however it ends, its temporary stops are gone and my breakpoints are still there.
4. A step never runs past the statement or the breakpoint where single stepping would have stopped.
5. The stack shows every call that I'm in, inlined or not, each at its own line.
6. Stepping doesn't change what my program computes.
7. Stepping over a long loop or call doesn't stop the machine at each instruction.
8. A step never leaves me in skipped code, except in the call that I started it in, at one of my
   breakpoints, on the line that I asked to run to, or because the budget or the program ended.
9. Skipping never makes a step miss a breakpoint, or a statement that it's after and that isn't
   skipped.
10. Once I've removed my skips, each command answers as if I had never had any.
11. Run to line never passes a statement on the line that I named, and says "stepped" nowhere else.
12. Once a run to a line is over, no later command stops because of it.
13. A step out of a recursion takes time and memory for its depth plus the size of its code, never for
    the one times the other.
14. However deep it starts, a step ends just where single stepping would, and leaves no temporary stop.
15. Loading a list of skips doesn't cost a pass over the program's instructions for each skip.

## Other rules
- Rule 2 is about where a step ends. On its way, a step may pause the machine at a return address, a
  tail call or a computed jump, since nothing else shows where those lead.
- A return lands in the middle of the caller's statement, so finish goes on to the caller's next
  statement start, and steps over any calls on the way.
- If the program exits or faults during a step, the step ends at that instruction, even inside a
  call, and says why.
- If a line never ends, neither does the step, unless it was given a budget of instructions. A step
  that uses up its budget ends wherever it is, and says so.
- Rule 7 allows a pause on each turn of a loop in two cases: a loop that the step has to follow
  through a computed address, and one that runs into a stop that's meant for another call of the same
  code, as in a recursion.
- A step is in a recursion once it has come back to two calls with the same name. From then on it may
  keep its stops from one call to the next, so its work doesn't list them again for each. If the
  machine runs into one that's of no use, the step drops them all, and searches afresh. It doesn't do
  that again until it has run as many instructions as it had searched.
- An inlined call lasts until a caller's statement is reached, even a skipped one. A later run of that
  copy is then a new call: step into stops in it, even on the same line, and next line and finish
  don't. If a loop runs the copy again with no caller's statement between, that's the same call: next
  line goes on into it, and finish runs the whole loop. A function that calls itself by a plain jump
  is likewise looping. The owner has settled both.
- Code has the line of its scope's nearest earlier marker, even one in another range. That's settled.
- A jump into another function is a tail call, and so is a fall or a return into one. So if a
  function's cold part is given as a function of its own, next line there runs on to the caller, or in
  `main` to the program's end.
- After a budget runs out in moved code, the next step leaves the moved code's line, as the position
  shows. So next line then passes that line's statement.
- A new session is in the entry's function, on no line. Its first next line goes to that function's
  first statement, and a breakpoint there is hit.
- Finish in the outermost function runs until a breakpoint or the program's end.
- Once the program has ended, each command reports that ending again, and the stack stays readable.
- A step that hits a breakpoint or uses up its budget is over. The next starts from where it stopped.
  A statement where a budget ran out doesn't count until it's reached again. That's settled.
- The function that made a tail call is no longer in the stack.
- Adding a breakpoint that's already set, or removing one that isn't, changes nothing.

### Run to line
- It names a line as a breakpoint does, and ends at the next statement on it that the program reaches,
  in any call or inlined copy, skipped or not.
- The statement that I'm at doesn't count until it's reached again. A later one at the same address
  does, and takes no instruction. If a budget ran out there, all of the address's are behind me.
- If the line has one of my breakpoints, that stays, and the reason is "breakpoint". That's settled.
- If no statement starts on the line, it fails, with the file and line, and changes nothing, even after
  the program's end.
- It pauses the machine once at most, and takes about as long as adding a breakpoint, resuming and
  removing it.
- If it runs the machine, its work lists each of the line's addresses as planted, once and in order.

### Skips
- A skip names exactly a function, a file, or a folder, which is a file name that ends in "/". It
  covers each function and inlined copy that has that name, is in that file, or is in a file whose
  name begins with that folder. Skips are listed in the order added.
- Adding or removing a skip that covers nothing fails, with the name, and changes nothing. Otherwise,
  adding one that's set, or removing one that isn't, changes nothing.
- A change moves nothing, and counts from the next command, also in code that was stepped before.
- A statement is skipped while any skip covers the function or inlined copy that it belongs to. What
  skipped code calls, or has inlined into it, isn't skipped for that reason.
- Next line, step into and finish end at the first statement that they're after and that isn't
  skipped. Next line and finish go on through skipped callers, and step over the calls that those make.
- The innermost call that a command starts in is exempt for as long as that call lasts, however I got
  there. Its callers, its callees and other calls of the same function aren't.
- Each frame of the stack says whether a skip covers it, exempt or not. That isn't printed.
- Passing through skipped code doesn't pause the machine at each statement, or on each turn of a loop,
  apart from the pauses above. It pauses once where a skipped statement ends an inlined call that the
  step could have ended in, as it would at that call's return.
- The first command after any number of changes may take one pass over the program. A step's time
  doesn't grow with the number of skips.
