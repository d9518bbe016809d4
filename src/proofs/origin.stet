// Why a walk's aim accepts just the statements that the rules speak of.

part of origin

pub spec fn origin_of(walk: Walk) -> Origin {
  Origin {
    scopes: walk.program.tree.scopes,
    code: walk.code,
    start: walk.start,
    scope: walk.first_aim.scope,
    line: walk.first_aim.skipped_line,
  }
}

pub spec fn starts_at_home(walk: Walk) -> Bool {
  walk.first_aim.depth == walk.start.depth()
    and not walk.first_aim.is_foreign(walk.program.tree.scopes, walk.start.pc)
}

proof fn only_a_return_pops(state: State, code: [Instruction]) {
  spec next = state.next(code)
  claim state.returns.is_prefix_of(next.returns) or state.returns == next.returns + [next.pc]
  claim if state.instruction(code) is :tail_call(_) { next.depth() == state.depth() }
}

// The aim is in the deepest frame that hasn't returned.
proof fn the_aim_has_its_depth(walk: Walk, count: Int) {
  spec (aim, state) = (walk.aim(count), walk.state(count))

  require starts_at_home(walk), count >= 0
  decreases count

  claim 0 <= aim.depth <= min(walk.start.depth(), state.depth())
  claim every depth in 0..aim.depth { state.returns.get(depth) == walk.start.returns.get(depth) }
  claim aim.enters_calls == walk.first_aim.enters_calls
  claim aim.skipped_line
    == if aim.depth == walk.start.depth() { walk.first_aim.skipped_line } else { none }

  if count > 0 { the_aim_has_its_depth(walk, count - 1) }
}

proof fn other_frames_go_by_depth(walk: Walk, count: Int, depth: Int, function: Int) {
  require starts_at_home(walk), count >= 0
  decreases count
  claim if depth != walk.aim(count).depth {
    origin_of(walk).keeps_frame(depth, function, count) == (depth < walk.aim(count).depth)
  }

  if count > 0 { other_frames_go_by_depth(walk, count - 1, depth, function) }
}

proof fn the_aim_has_its_scope(walk: Walk, count: Int) {
  spec (aim, origin) = (walk.aim(count), origin_of(walk))

  require starts_at_home(walk), count >= 0
  decreases count

  claim if origin.scope_in(aim.depth) is some(scope)
      and origin.keeps_frame(aim.depth, function_of(origin.scopes, scope), count) {
    aim.scope == scope
  } else {
    aim.scope is none
  }

  if count > 0 {
    the_aim_has_its_depth(walk, count - 1)
    the_aim_has_its_scope(walk, count - 1)
    only_a_return_pops(walk.state(count - 1), walk.code)
    if origin.scope_in(aim.depth) is some(scope) {
      other_frames_go_by_depth(walk, count - 1, aim.depth, function_of(origin.scopes, scope))
    }
  }
}

proof fn the_aim_follows_the_rules(walk: Walk, count: Int, statement: Statement) {
  spec (aim, origin) = (walk.aim(count), origin_of(walk))

  require starts_at_home(walk), count >= 0

  claim aim.accepts(origin.scopes, statement, aim.level(walk.state(count)))
    == ((walk.first_aim.enters_calls or origin.has_call_of(statement, count))
      and not origin.has_line_of(statement, count))

  the_aim_has_its_depth(walk, count)
  the_aim_has_its_scope(walk, count)
  spec depth = walk.state(count).depth()
  if origin.scope_in(depth) is some(scope) {
    other_frames_go_by_depth(walk, count, depth, function_of(origin.scopes, scope))
  }
}

pub proof fn stops_follow_the_rules(walk: Walk) {
  spec origin = origin_of(walk)
  claim every count: Int {
    every index, statement in walk.program.statements {
      if starts_at_home(walk)
          and count >= 0
          and statement.address == walk.state(count).pc
          and index >= walk.unpassed(count) {
        walk.may_stop_at(count, index)
          == (walk.has_breakpoint.get(index) == true
            or ((walk.first_aim.enters_calls or origin.has_call_of(statement, count))
              and not origin.has_line_of(statement, count)))
      }
    }
  } by {
    the_aim_follows_the_rules(walk, count, statement)
  }
}
