// The calls that a step began in, and whether a statement is in one of them. These are the terms of
// the rules in NOTES.md, and know nothing of goals. They're only for claims.

part proofs/origin

import ./image { Line, Scope }
import ./instruction { Instruction }
import ./meaning { caller_of, function_at, function_of, is_inside, scope_at }
import ./program { Statement }
import ./state { State }
import ./walk { Walk }

// `scope` and `line` are those of the innermost call that counts. If `scope` is none, no call in
// the start's own machine frame does.
pub spec data Origin {
  scopes: List<Scope>,
  code: List<Instruction>,
  start: State,
  scope: Int?,
  line: Line?,
}

// The same, without the innermost call.
pub spec fn Origin.callers(self) -> Origin {
  Origin {
    ..self,
    scope: if @scope is some(scope) { caller_of(@scopes, scope) } else { none },
    line: none,
  }
}

pub spec fn Origin.state(self, count: Int) -> State { @start.after(@code, count) }

// Whether a statement that's reached after `count` instructions is in one of those calls, and not
// in one that has been made since, inlined or not.
pub spec fn Origin.has_call_of(self, statement: Statement, count: Int) -> Bool {
  opaque
  depth = @state(count).depth()
  @scope_in(depth) is some(scope)
    and is_inside(@scopes, scope, statement.scope)
    and @keeps_frame(depth, function_of(@scopes, scope), count)
}

// Whether it's on the same line of the innermost.
pub spec fn Origin.has_line_of(self, statement: Statement, count: Int) -> Bool {
  @has_call_of(statement, count)
    and @state(count).depth() == @start.depth()
    and @scope is some(scope)
    and statement.scope == scope
    and statement.line == @line
}

// The innermost scope that this machine frame was in at the start.
spec fn Origin.scope_in(self, depth: Int) -> Int? {
  if depth == @start.depth() { return @scope }
  scope_at(@scopes, (try @start.returns.get(depth)) - 1)
}

// This machine frame hasn't returned, made a tail call or left its function.
spec fn Origin.keeps_frame(self, depth: Int, function: Int, count: Int) -> Bool {
  decreases count

  state = @state(count)
  state.depth() >= depth
    and (if state.depth() == depth { function_at(@scopes, state.pc) == function })
    and if count > 0 {
      before = @state(count - 1)
      @keeps_frame(depth, function, count - 1)
        and not (before.depth() == depth and before.instruction(@code) is :tail_call(_))
    }
}
