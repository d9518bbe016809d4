// The rule for which statements end a step.

import /src/image { Line, ScopeId }
import ./machine { Machine }
import ./program { Program, Statement }
import ./scopes { ScopeTree }
import /src/instruction { Address }

// A step belongs to one machine frame, its home, which is `depth` calls deep.
pub data Goal {
  depth: Size,
  // The step may end in this scope, or in one that it was inlined into. If it's none, the step
  // waits for the home frame to return.
  scope: ScopeId?,
  // The step began on this line of `scope`, so the statements there don't end it.
  line_to_leave: Line? = none,
  // If this is true, a statement in any other scope or frame ends the step too.
  enters_calls: Bool = false,
  // This says that `scope` is still the call that the step began in, which no skip applies to.
  is_exempt: Bool = false,
}

// No statement meets this goal, since the outermost frame has no caller.
pub const run_on = Goal { depth: 0, scope: none }

// Which machine frame some code runs in: a step's home frame, or any deeper one.
pub type Level = home | callee

pub fn Goal.level(self, machine: Machine) -> Level {
  if machine.depth() > @depth { :callee } else { :home }
}

pub fn Goal.accepts(self, program: Program, statement: Statement, level: Level) -> Bool {
  is_exempt = @is_exempt and level is :home and statement.scope == @scope
  if program.is_skipped(statement.scope) and not is_exempt { return false }
  if level is :callee { return @enters_calls }
  if statement.scope == @scope { return statement.line != @line_to_leave }
  @enters_calls or @is_left_at(program.tree, statement, level)
}

// Whether this is a caller's statement, which ends the goal's inlined call.
pub fn Goal.is_left_at(self, tree: ScopeTree, statement: Statement, level: Level) -> Bool {
  scope = @scope else return false
  level is :home and statement.scope != scope and tree.encloses(statement.scope, scope)
}

// The goal in this caller, or in the first above it that isn't skipped. Step into keeps the last.
pub fn Goal.in_caller(self, program: Program, depth: Size, scope: ScopeId) -> Goal {
  goal = Goal { depth, scope, enters_calls: @enters_calls }
  if not program.is_skipped(scope) { return goal }
  if program.scopes[scope].inlined_at is some(site) {
    return @in_caller(program, depth, site.scope)
  }

  if @enters_calls { goal } else { Goal { ..goal, scope: none } }
}

// Whether any statement at this level could end the step. If none could, its code isn't searched.
pub fn Goal.may_end_in(self, level: Level) -> Bool {
  @enters_calls or (level is :home and @scope is not none)
}

// The goal once the machine has moved. It changes when the home frame returns, or when a tail call
// or a jump hands that frame to another function. The machine has to pause at once after either.
pub fn Goal.after_move(self, program: Program, machine: Machine, was_tail_call: Bool) -> Goal {
  if machine.depth() < @depth {
    caller = @in_caller(program, machine.depth(), program.place_of_call(machine.pc).scope)

    // A call at the end of a range may return into another function.
    if caller.is_foreign(program.tree, machine.pc) { return Goal { ..caller, scope: none } }
    return caller
  }

  if @level(machine) is :home and (was_tail_call or @is_foreign(program.tree, machine.pc)) {
    return Goal { ..self, scope: none }
  }

  self
}

// Whether the address is outside the function that's being stepped.
pub fn Goal.is_foreign(self, tree: ScopeTree, address: Address) -> Bool {
  @scope is some(scope) and not tree.shares_function(scope, address)
}
