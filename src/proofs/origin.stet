// Why a walk's aim accepts just the statements that the rules speak of.

part of origin

// The walk begins in the origin's innermost call, or else at its first that isn't skipped.
pub spec fn starts_from(walk: Walk, origin: Origin) -> Bool {
  aim = walk.first_aim
  starts_at_home(walk)
    and aim.target is none
    and origin.scopes == walk.program.tree.scopes
    and origin.statements == walk.program.statements
    and origin.code == walk.code
    and origin.start == walk.start
    and origin.first_unpassed == walk.first_unpassed
    and origin.line == aim.line_to_leave
    and if aim.is_exempt {
      aim.scope == origin.scope
    } else {
      origin.line is none
        and aim.scope
          == if origin.scope is some(scope) { walk.program.unskipped_from(scope) } else { none }
    }
}

// The rule for next line, step into and finish.
pub spec fn is_wanted(walk: Walk, origin: Origin, at: Arrival) -> Bool {
  (walk.first_aim.enters_calls or origin.has_call_of(at))
    and not origin.has_line_of(at)
    and (not walk.program.is_skipped(at.statement.scope)
      or (walk.first_aim.is_exempt and origin.is_own_call(at)))
}

spec fn starts_at_home(walk: Walk) -> Bool {
  walk.first_aim.depth == walk.start.depth()
    and not walk.first_aim.is_foreign(walk.program.tree.scopes, walk.start.pc)
}

proof fn only_a_return_pops(state: State, code: [Instruction]) {
  spec next = state.next(code)
  claim state.returns.is_prefix_of(next.returns) or state.returns == next.returns + [next.pc]
  claim if state.instruction(code) is :tail_call(_) { next.depth() == state.depth() }
}

// The aim is in the deepest frame that hasn't returned.
proof fn the_aim_has_its_depth(walk: Walk, count: Int) {
  spec (aim, state) = (walk.aim(count), walk.state(count))

  require starts_at_home(walk), count >= 0
  decreases count

  claim 0 <= aim.depth <= min(walk.start.depth(), state.depth())
  claim every depth in 0..aim.depth { state.returns.get(depth) == walk.start.returns.get(depth) }
  claim aim.enters_calls == walk.first_aim.enters_calls

  if count > 0 { the_aim_has_its_depth(walk, count - 1) }
}

proof fn other_frames_go_by_depth(
  walk: Walk,
  origin: Origin,
  count: Int,
  depth: Int,
  function: Int,
) {
  require starts_from(walk, origin), count >= 0
  decreases count
  claim if depth != walk.aim(count).depth {
    origin.keeps_frame(depth, function, count) == (depth < walk.aim(count).depth)
  }

  if count > 0 {
    other_frames_go_by_depth(walk, origin, count - 1, depth, function)
  }
}

proof fn outer_calls_are_kept(
  walk: Walk,
  origin: Origin,
  count: Int,
  index: Int,
  depth: Int,
  scope: Int,
) {
  require starts_from(walk, origin), count >= 0, depth < walk.aim(count).depth
  decreases count
  claim origin.keeps_call(depth, scope, count, index)

  if count > 0 {
    outer_calls_are_kept(walk, origin, count - 1, origin.statements.size, depth, scope)
  }
}

proof fn callers_are_in_line(scopes: [Scope], inner: Int, a: Int, b: Int) {
  require is_inside(scopes, inner, a)
  decreases inner
  claim if is_inside(scopes, a, b) { is_inside(scopes, inner, b) }
  claim if is_inside(scopes, inner, b) { is_inside(scopes, a, b) or is_inside(scopes, b, a) }

  if inner != a and caller_of(scopes, inner) is some(caller) {
    callers_are_in_line(scopes, caller, a, b)
  }
}

proof fn no_unskipped_caller_is_missed(program: Program, inner: Int, outer: Int) {
  require is_inside(program.tree.scopes, inner, outer), not program.is_skipped(outer)
  decreases inner
  claim program.unskipped_from(inner) is some(found)
    and is_inside(program.tree.scopes, found, outer)

  if inner != outer and caller_of(program.tree.scopes, inner) is some(caller) {
    no_unskipped_caller_is_missed(program, caller, outer)
  }
}

proof fn callers_are_kept_too(
  origin: Origin,
  depth: Int,
  inner: Int,
  outer: Int,
  count: Int,
  index: Int,
) {
  require origin.keeps_call(depth, inner, count, index), is_inside(origin.scopes, inner, outer)
  decreases count
  claim origin.keeps_call(depth, outer, count, index)

  prove every earlier in 0..index { not origin.ends_call(depth, outer, count, earlier) } by {
    if origin.statements.get(earlier) is some(statement) {
      callers_are_in_line(origin.scopes, inner, outer, statement.scope)
    }
  }

  if count > 0 {
    callers_are_kept_too(origin, depth, inner, outer, count - 1, origin.statements.size)
  }
}

proof fn callers_last_too(
  origin: Origin,
  depth: Int,
  inner: Int,
  outer: Int,
  count: Int,
  index: Int,
) {
  require origin.lasts(depth, inner, count, index), is_inside(origin.scopes, inner, outer)
  claim origin.lasts(depth, outer, count, index)

  callers_are_kept_too(origin, depth, inner, outer, count, index)
  if origin.scope_in(depth) is some(first) {
    callers_are_in_line(origin.scopes, first, inner, outer)
  }
}

// The aim's call has lasted. So has `scope`'s, if the step could end there, only if it's that call
// or one of its callers.
spec fn is_in_step(
  walk: Walk,
  origin: Origin,
  aim: Aim,
  count: Int,
  index: Int,
  scope: Int,
) -> Bool {
  is_exempt = walk.first_aim.is_exempt
  may_end =
    not walk.program.is_skipped(scope) or (is_exempt and origin.is_innermost(aim.depth, scope))
  is_wanted = may_end and origin.lasts(aim.depth, scope, count, index)
  own = aim.scope else return not is_wanted
  origin.lasts(aim.depth, own, count, index)
    and (if is_wanted { is_inside(origin.scopes, own, scope) })
    and aim.is_exempt == (is_exempt and origin.is_innermost(aim.depth, own))
    and aim.line_to_leave == if aim.is_exempt { origin.line } else { none }
}

proof fn a_statement_ends_calls(origin: Origin, depth: Int, scope: Int, count: Int, index: Int) {
  require index >= 0
  claim origin.lasts(depth, scope, count, index + 1)
    == (origin.lasts(depth, scope, count, index)
      and not origin.ends_call(depth, scope, count, index))
}

proof fn passing_keeps_in_step(walk: Walk, origin: Origin, count: Int, index: Int, scope: Int) {
  spec (aim, next) = (walk.aim_at(count, index), walk.aim_at(count, index + 1))

  require starts_from(walk, origin), count >= 0, 0 <= index < origin.statements.size
  require is_in_step(walk, origin, aim, count, index, scope)

  claim is_in_step(walk, origin, next, count, index + 1, scope)

  the_aim_has_its_depth(walk, count)
  a_statement_ends_calls(origin, aim.depth, scope, count, index)
  spec caller = origin.statements[index].scope
  if aim.scope is some(own) {
    a_statement_ends_calls(origin, aim.depth, own, count, index)
    if origin.ends_call(aim.depth, own, count, index) {
      prove next == aim.in_caller(walk.program, aim.depth, caller)
      callers_are_in_line(origin.scopes, own, caller, scope)
      if is_inside(origin.scopes, caller, scope) and not walk.program.is_skipped(scope) {
        no_unskipped_caller_is_missed(walk.program, caller, scope)
      }

      if next.scope is some(outer) {
        callers_are_in_line(origin.scopes, own, caller, outer)
        callers_last_too(origin, aim.depth, own, outer, count, index)
      }
    }
  }
}

proof fn moving_keeps_in_step(walk: Walk, origin: Origin, count: Int, scope: Int) {
  spec (aim, next) = (walk.aim_at(count, origin.statements.size), walk.aim(count + 1))

  require starts_from(walk, origin), count >= 0
  require is_in_step(walk, origin, aim, count, origin.statements.size, scope)

  claim is_in_step(walk, origin, next, count + 1, 0, scope)

  the_aim_has_its_depth(walk, count)
  the_aim_has_its_depth(walk, count + 1)
  only_a_return_pops(walk.state(count), walk.code)
  if next.depth < aim.depth {
    spec caller = scope_at(origin.scopes, walk.state(count + 1).pc - 1)
    prove origin.scope_in(next.depth) == caller
    other_frames_go_by_depth(walk, origin, count, next.depth, function_of(origin.scopes, caller))
    if is_inside(origin.scopes, caller, scope) and not walk.program.is_skipped(scope) {
      no_unskipped_caller_is_missed(walk.program, caller, scope)
    }

    if next.scope is some(own) {
      outer_calls_are_kept(walk, origin, count, origin.statements.size, next.depth, own)
    }
  }
}

proof fn the_aim_has_its_scope(walk: Walk, origin: Origin, count: Int, index: Int, scope: Int) {
  spec size = origin.statements.size

  require starts_from(walk, origin), count >= 0, 0 <= index <= size
  decreases count * (size + 1) + index

  claim is_in_step(walk, origin, walk.aim_at(count, index), count, index, scope)

  if index > 0 {
    the_aim_has_its_scope(walk, origin, count, index - 1, scope)
    passing_keeps_in_step(walk, origin, count, index - 1, scope)
  } else if count > 0 {
    the_aim_has_its_scope(walk, origin, count - 1, size, scope)
    moving_keeps_in_step(walk, origin, count - 1, scope)
  } else if origin.scope is some(first)
      and is_inside(origin.scopes, first, scope)
      and not walk.program.is_skipped(scope) {
    no_unskipped_caller_is_missed(walk.program, first, scope)
  }
}

proof fn the_aim_follows_the_rules(walk: Walk, origin: Origin, at: Arrival) {
  spec (aim, state) = (walk.aim_at(at.count, at.index), walk.state(at.count))

  require starts_from(walk, origin), at.count >= 0, 0 <= at.index <= origin.statements.size

  claim aim.accepts(walk.program, at.statement, aim.level(state)) == is_wanted(walk, origin, at)

  the_aim_has_its_depth(walk, at.count)
  the_aim_has_its_scope(walk, origin, at.count, at.index, at.statement.scope)
  if origin.scope_in(state.depth()) is some(scope) {
    other_frames_go_by_depth(
      walk,
      origin,
      at.count,
      state.depth(),
      function_of(origin.scopes, scope),
    )
  }

  if aim.scope is some(own) and is_inside(origin.scopes, own, at.statement.scope) {
    callers_last_too(origin, aim.depth, own, at.statement.scope, at.count, at.index)
  }
}

pub proof fn stops_follow_the_rules(walk: Walk, origin: Origin) {
  claim every count: Int {
    every index, statement in walk.program.statements {
      if starts_from(walk, origin)
          and count >= 0
          and statement.address == walk.state(count).pc
          and index >= walk.unpassed(count) {
        walk.may_stop_at(count, index)
          == (walk.has_breakpoint.get(index) == true
            or is_wanted(walk, origin, Arrival { statement, index, count }))
      }
    }
  } by {
    the_aim_follows_the_rules(walk, origin, Arrival { statement, index, count })
  }
}
