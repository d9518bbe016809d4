// Which statements end a step, by the image's own scopes. This is a Goal in the terms of claims.

import ./goal { Level }
import ./image { Line, Scope }
import ./meaning { function_at, function_of, is_caller_of, is_inside, scope_at }
import ./op { Kind }
import ./program { Program, SourceLine, Statement }
import ./state { State }

pub spec data Aim {
  depth: Int,
  scope: Int?,
  line_to_leave: Line?,
  enters_calls: Bool,
  is_exempt: Bool,
  target: SourceLine? = none,
}

pub spec fn Aim.level(self, state: State) -> Level {
  if state.depth() > @depth { :callee } else { :home }
}

pub spec fn Aim.accepts(self, program: Program, statement: Statement, level: Level) -> Bool {
  if @targets(program, statement) { return true }
  is_exempt = @is_exempt and level is :home and @scope is some(own) and own == statement.scope
  (is_exempt or not program.is_skipped(statement.scope))
    and @is_after(program.tree.scopes, statement, level)
}

pub spec fn Aim.targets(self, program: Program, statement: Statement) -> Bool {
  @target is some(line) and program.is_on_source_line_spec(statement, line)
}

// It waits for the outermost frame to return. That has no caller, so the aim never changes again.
pub spec fn Aim.is_final(self) -> Bool { @depth == 0 and @scope is none }

// This is the aim of resume and of run to line. No statement meets it, unless it has a target.
pub spec fn Aim.is_run_on(self) -> Bool { @is_final() and not @enters_calls }

spec fn Aim.is_after(self, scopes: [Scope], statement: Statement, level: Level) -> Bool {
  if level is :callee { return @enters_calls }
  scope = @scope else return @enters_calls
  if statement.scope == scope { return statement.line != @line_to_leave }
  @enters_calls or is_inside(scopes, scope, statement.scope)
}

pub spec fn Aim.is_left_at(self, scopes: [Scope], statement: Statement, level: Level) -> Bool {
  level is :home and @scope is some(scope) and is_caller_of(scopes, scope, statement.scope)
}

pub spec fn Aim.in_caller(self, program: Program, depth: Int, caller: Int) -> Aim {
  aim = Aim {
    ..self,
    depth,
    scope: program.unskipped_from(caller),
    line_to_leave: none,
    is_exempt: false,
  }

  if aim.scope is not none or not @enters_calls { return aim }
  Aim { ..aim, scope: function_of(program.tree.scopes, caller) }
}

// The aim once it has passed this address's statements, of those from `first` up to `end`.
pub spec fn Aim.past(self, program: Program, state: State, first: Int, end: Int) -> Aim {
  decreases end
  claim result.depth == @depth and result.enters_calls == @enters_calls and result.target == @target
  claim if @scope is none { result == self }

  if end <= max(first, 0) { return self }
  aim = @past(program, state, first, end - 1)
  statement = program.statements.get(end - 1) else return aim
  if statement.address == state.pc
      and aim.is_left_at(program.tree.scopes, statement, aim.level(state)) {
    aim.in_caller(program, @depth, statement.scope)
  } else {
    aim
  }
}

pub spec fn Aim.is_foreign(self, scopes: [Scope], at: Int) -> Bool {
  @scope is some(scope) and function_of(scopes, scope) != function_at(scopes, at)
}

// The aim once an instruction has led to this state.
pub spec fn Aim.after(self, program: Program, state: State, was_tail_call: Bool) -> Aim {
  scopes = program.tree.scopes
  if state.depth() > @depth { return self }
  aim = if state.depth() == @depth {
    self
  } else {
    @in_caller(program, state.depth(), scope_at(scopes, state.pc - 1))
  }

  is_handed_over = (was_tail_call and state.depth() == @depth) or aim.is_foreign(scopes, state.pc)
  if is_handed_over { Aim { ..aim, scope: none } } else { aim }
}

// Whether coming to this address neither ends the step nor changes its aim.
pub spec fn Aim.passes(self, program: Program, at: Int, level: Level) -> Bool {
  not @ends_at(program, at, level)
    and (level is :callee or not @is_foreign(program.tree.scopes, at))
}

// Whether a statement here ends the step, or the inlined call that it's in.
pub spec fn Aim.ends_at(self, program: Program, at: Int, level: Level) -> Bool {
  opaque

  claim if result {
    program.has_statement(at) and (@may_end_in(level) or @has_target_at(program, at))
  }

  any statement in program.statements {
    statement.address == at
      and (@accepts(program, statement, level)
        or @is_left_at(program.tree.scopes, statement, level))
  }
}

pub spec fn Aim.has_target_at(self, program: Program, at: Int) -> Bool {
  opaque
  any statement in program.statements { statement.address == at and @targets(program, statement) }
}

pub spec fn Aim.may_end_in(self, level: Level) -> Bool {
  @enters_calls or (level is :home and @scope is not none)
}

// Whether the step has to see where this instruction leads.
pub spec fn Aim.is_junction(self, kind: Kind, level: Level) -> Bool {
  match kind {
    :jump_register => @may_end_in(level)
    :call_register => @enters_calls
    :tail_call => level is :home and @scope is not none
    else => false
  }
}
