// The calls that a step began in, and whether a statement is in one of them. These are the terms of
// the rules in NOTES.md, and know nothing of goals. They're only for claims.

part proofs/origin

import ./aim { Aim }
import ./image { Line, Scope }
import ./instruction { Instruction }
import ./meaning { caller_of, function_at, function_of, is_caller_of, is_inside, scope_at }
import ./program { Program, Statement }
import ./state { State }
import ./walk { Walk }

// `scope` and `line` are those of the innermost call that counts. If `scope` is none, no call in
// the start's own machine frame does. Earlier commands reached the start's statements that are
// before `first_unpassed`.
pub spec data Origin {
  scopes: List<Scope>,
  statements: List<Statement>,
  code: List<Instruction>,
  start: State,
  first_unpassed: Int,
  scope: Int?,
  line: Line?,
}

// The same, without the innermost call.
pub spec fn Origin.callers(self) -> Origin {
  Origin {
    ..self,
    scope: if @scope is some(scope) { caller_of(@scopes, scope) } else { none },
    line: none,
  }
}

pub spec fn Origin.state(self, count: Int) -> State { @start.after(@code, count) }

// The statement at position `index`, as it's reached after `count` instructions.
pub spec data Arrival { statement: Statement, index: Int, count: Int }

// Whether it's in one of those calls, and not in one that has been made since, inlined or not.
pub spec fn Origin.has_call_of(self, at: Arrival) -> Bool {
  @lasts(@state(at.count).depth(), at.statement.scope, at.count, at.index)
}

// Whether it's in the innermost.
pub spec fn Origin.is_own_call(self, at: Arrival) -> Bool {
  @has_call_of(at) and @is_innermost(@state(at.count).depth(), at.statement.scope)
}

// Whether it's also on the same line.
pub spec fn Origin.has_line_of(self, at: Arrival) -> Bool {
  @is_own_call(at) and at.statement.line == @line
}

spec fn Origin.is_innermost(self, depth: Int, scope: Int) -> Bool {
  depth == @start.depth() and @scope == scope
}

// This scope had a call in this machine frame at the start, and that call hasn't ended.
spec fn Origin.lasts(self, depth: Int, scope: Int, count: Int, index: Int) -> Bool {
  opaque
  @scope_in(depth) is some(inner)
    and is_inside(@scopes, inner, scope)
    and @keeps_frame(depth, function_of(@scopes, inner), count)
    and @keeps_call(depth, scope, count, index)
}

// No statement of this scope's callers has been reached in this machine frame, skipped or not.
spec fn Origin.keeps_call(self, depth: Int, scope: Int, count: Int, index: Int) -> Bool {
  decreases count

  (every earlier in 0..index { not @ends_call(depth, scope, count, earlier) })
    and if count > 0 { @keeps_call(depth, scope, count - 1, @statements.size) }
}

spec fn Origin.ends_call(self, depth: Int, scope: Int, count: Int, index: Int) -> Bool {
  opaque
  @statements.get(index) is some(statement)
    and statement.address == @state(count).pc
    and (count > 0 or index >= @first_unpassed)
    and @state(count).depth() == depth
    and is_caller_of(@scopes, scope, statement.scope)
}

// The innermost scope that this machine frame was in at the start.
spec fn Origin.scope_in(self, depth: Int) -> Int? {
  if depth == @start.depth() { return @scope }
  scope_at(@scopes, (try @start.returns.get(depth)) - 1)
}

// This machine frame hasn't returned, made a tail call or left its function.
spec fn Origin.keeps_frame(self, depth: Int, function: Int, count: Int) -> Bool {
  decreases count

  state = @state(count)
  state.depth() >= depth
    and (if state.depth() == depth { function_at(@scopes, state.pc) == function })
    and if count > 0 {
      before = @state(count - 1)
      @keeps_frame(depth, function, count - 1)
        and not (before.depth() == depth and before.instruction(@code) is :tail_call(_))
    }
}
