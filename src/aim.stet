// Which statements end a step, by the image's own scopes. This is a Goal in the terms of claims.

import ./goal { Level }
import ./image { Line, Scope }
import ./meaning { function_at, function_of, is_inside, scope_at }
import ./op { Kind }
import ./program { Program, Statement }
import ./state { State }

pub spec data Aim { depth: Int, scope: Int?, skipped_line: Line?, enters_calls: Bool }

pub spec fn Aim.level(self, state: State) -> Level {
  if state.depth() > @depth { :callee } else { :home }
}

pub spec fn Aim.accepts(self, scopes: [Scope], statement: Statement, level: Level) -> Bool {
  if level is :callee { return @enters_calls }
  scope = @scope else return @enters_calls
  if statement.scope == scope { return statement.line != @skipped_line }
  @enters_calls or is_inside(scopes, scope, statement.scope)
}

pub spec fn Aim.is_foreign(self, scopes: [Scope], at: Int) -> Bool {
  @scope is some(scope) and function_of(scopes, scope) != function_at(scopes, at)
}

// The aim once an instruction has led to this state.
pub spec fn Aim.after(self, scopes: [Scope], state: State, was_tail_call: Bool) -> Aim {
  if state.depth() > @depth { return self }
  aim = if state.depth() == @depth {
    self
  } else {
    Aim { ..self, depth: state.depth(), scope: scope_at(scopes, state.pc - 1), skipped_line: none }
  }

  is_handed_over = (was_tail_call and state.depth() == @depth) or aim.is_foreign(scopes, state.pc)
  if is_handed_over { Aim { ..aim, scope: none } } else { aim }
}

// Whether coming to this address neither ends the step nor hands its frame over.
pub spec fn Aim.passes(self, program: Program, at: Int, level: Level) -> Bool {
  not @ends_at(program, at, level)
    and (level is :callee or not @is_foreign(program.tree.scopes, at))
}

pub spec fn Aim.ends_at(self, program: Program, at: Int, level: Level) -> Bool {
  opaque

  claim if result { program.has_statement(at) and @may_end_in(level) }

  any statement in program.statements {
    statement.address == at and @accepts(program.tree.scopes, statement, level)
  }
}

pub spec fn Aim.may_end_in(self, level: Level) -> Bool {
  @enters_calls or (level is :home and @scope is not none)
}

// Whether the step has to see where this instruction leads.
pub spec fn Aim.is_junction(self, kind: Kind, level: Level) -> Bool {
  match kind {
    :jump_register => @may_end_in(level)
    :call_register => @enters_calls
    :tail_call => level is :home and @scope is not none
    else => false
  }
}
