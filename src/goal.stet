// The rule for which statements end a step.

import ./aim { Aim }
import ./image { Line, ScopeId }
import ./machine { Machine, Watch }
import ./op { paused_at_home_flag, paused_in_callee_flag }
import ./program { Program, SourceLine, Statement }
import ./scopes { ScopeTree }
import ./instruction { Address }

// A step belongs to one machine frame, its home, which is `depth` calls deep.
pub data Goal {
  depth: Size,
  // The step may end in this scope, or in one that it was inlined into. If it's none, the step
  // waits for the home frame to return.
  scope: ScopeId?,
  // The step began on this line of `scope`, so the statements there don't end it.
  line_to_leave: Line? = none,
  // If this is true, a statement in any other scope or frame ends the step too.
  enters_calls: Bool = false,
  // This says that `scope` is still the call that the step began in, which no skip applies to.
  is_exempt: Bool = false,
  // A statement on this line ends the step, whatever its scope or frame, and even if it's skipped.
  target: SourceLine? = none,
}

// Resume's goal, to which run to line adds a target. It waits for the outermost frame to return,
// and that has no caller, so no other statement meets it.
pub const run_on = Goal { depth: 0, scope: none }

// Which machine frame some code runs in: a step's home frame, or any deeper one.
pub type Level = home | callee

pub fn Level.paused_flag(self) -> u8 {
  if self is :home { paused_at_home_flag } else { paused_in_callee_flag }
}

pub fn Goal.level(self, machine: Machine) -> Level {
  if machine.depth() > @depth { :callee } else { :home }
}

pub fn Goal.accepts(self, program: Program, statement: Statement, level: Level) -> Bool {
  claim result == @aim().accepts(program, statement, level)

  if @target is some(line) and program.is_on_source_line(statement, line) { return true }

  is_skipped = program.has_skip_on(statement.scope)
  if level is :home and statement.scope == @scope {
    return statement.line != @line_to_leave and (@is_exempt or not is_skipped)
  }

  not is_skipped and (@enters_calls or @is_left_at(program.tree, statement, level))
}

// Whether the statement belongs to a scope that the goal's was inlined into. That ends the inlined
// call, even if the statement is skipped.
pub fn Goal.is_left_at(self, tree: ScopeTree, statement: Statement, level: Level) -> Bool {
  claim result == @aim().is_left_at(tree.scopes, statement, level)

  level is :home
    and @scope is some(scope)
    and statement.scope != scope
    and tree.encloses(statement.scope, scope)
}

// The goal once its call has ended, and the step is in this caller. It leaves out callers that are
// skipped, since the step needn't see them end. Step into always keeps the function, or it would
// search all the code that a tail call there might lead to.
pub fn Goal.in_caller(self, program: Program, depth: Size, caller: ScopeId) -> Goal {
  claim result.aim() == @aim().in_caller(program, depth, caller)

  var scope = program.first_unskipped(caller)
  if scope is none and @enters_calls { scope = program.tree.function(caller) }
  Goal { depth, scope, enters_calls: @enters_calls, target: @target }
}

// Whether any statement at this level could end the step. If none could, its code isn't searched.
// This leaves out the target's, which take no search to find.
pub fn Goal.may_end_in(self, level: Level) -> Bool {
  @enters_calls or (level is :home and @scope is not none)
}

// The level that this one's code is searched at. If the step only waits for its home frame to
// return, that frame has a callee's exits, which are remembered.
pub fn Goal.search_level(self, level: Level) -> Level {
  if @scope is none { :callee } else { level }
}

pub fn Goal.watch(self) -> Watch {
  Watch { depth: @depth, follows_home: @may_end_in(:home), follows_callees: @may_end_in(:callee) }
}

// The goal once the machine has moved. It changes when the home frame returns, or when a tail call
// or a jump hands that frame to another function. The machine has to pause at once after either.
pub fn Goal.after_move(self, program: Program, machine: Machine, was_tail_call: Bool) -> Goal {
  claim result.aim() == @aim().after(program, machine.state(), was_tail_call)

  if machine.depth() < @depth {
    caller = @in_caller(program, machine.depth(), program.place_of_call(machine.pc).scope)

    // A call at the end of a range may return into another function.
    if caller.is_foreign(program, machine.pc) { return Goal { ..caller, scope: none } }
    return caller
  }

  if @level(machine) is :home and (was_tail_call or @is_foreign(program, machine.pc)) {
    return Goal { ..self, scope: none }
  }

  self
}

// Whether the address is outside the function that's being stepped.
pub fn Goal.is_foreign(self, program: Program, address: Address) -> Bool {
  claim result == @aim().is_foreign(program.tree.scopes, address)

  @scope is some(scope) and program.tree.function(scope) != program.function_at(address)
}

pub spec fn Goal.aim(self) -> Aim {
  Aim {
    depth: @depth,
    scope: @scope,
    line_to_leave: @line_to_leave,
    enters_calls: @enters_calls,
    is_exempt: @is_exempt,
    target: @target,
  }
}
