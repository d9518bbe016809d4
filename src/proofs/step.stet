// Why the machine, under a complete plan, passes no address where the step should pause.

part of step

// The home frame hasn't returned, and each deeper one returns to code that's planned for.
spec fn covers_stack(plan: Plan, state: State) -> Bool {
  opaque
  home = plan.aim.depth
  0 <= home <= state.depth()
    and state.returns.get(home - 1) == plan.return_address
    and every depth in home..state.depth() {
      expects(plan, state.returns[depth], if depth == home { :home } else { :callee })
    }
}

spec fn expects(plan: Plan, at: Int, level: Level) -> Bool {
  opaque
  if level is :callee or plan.aim.scope is none {
    return (level is :callee or plan.guards_return())
      and if plan.aim.enters_calls { is_expected(plan.code, at, :callee) }
  }

  is_expected(plan.code, at, :home)
    and (plan.code.has(at, temporary_flag) or not plan.aim.is_foreign(plan.program.tree.scopes, at))
}

spec fn is_at_junction(plan: Plan, state: State) -> Bool {
  plan.aim.is_junction(plan.code.setup().kind(state.pc), plan.aim.level(state))
}

spec fn may_go_on(plan: Plan, state: State) -> Bool {
  opaque
  covers_stack(plan, state) and plan.may_leave(state.pc, plan.aim.level(state))
}

proof fn more_stops_cover_it_too(plan: Plan, code: Code, state: State) {
  require covers_stack(plan, state), code.adds_to_plan(plan.code)
  claim covers_stack(plan.on(code), state)
}

// Of the deeper frames, only the first returns to code that a dropped plan had to find.
proof fn a_fresh_plan_covers_it(before: Plan, code: Code, state: State) {
  spec plan = before.on(code)

  require covers_stack(before, state), code.has_setup_of(before.code)
  require if before.aim.enters_calls { keeps_callee_stops(code, before.code) }
  require if state.returns.get(plan.aim.depth) is some(address) {
    plan.may_leave(address - 1, :home) and code.setup().kind(address - 1).falls_through()
  }

  claim covers_stack(plan, state)
}

proof fn moves_by_its_kind(setup: Setup, state: State) {
  spec (kind, next) = (setup.kind(state.pc), state.next(setup.instructions))

  require state.ending(setup.instructions) is none

  claim match kind {
    :ret => state.returns == next.returns + [next.pc]
    :call | :call_register => next.returns == state.returns + [state.pc + 1]
    else => next.returns == state.returns
  }

  claim match kind {
    :ret | :call_register | :jump_register => true
    :call => next.pc == setup.target(state.pc)
    else => (kind.falls_through() and next.pc == state.pc + 1)
      or (kind.jumps() and next.pc == setup.target(state.pc))
  }
}

proof fn a_move_is_expected(plan: Plan, state: State) {
  spec next = state.next(plan.code.instructions)

  require may_go_on(plan, state), state.ending(plan.code.instructions) is none

  claim if next.depth() < plan.aim.depth {
    plan.code.has(next.pc, temporary_flag)
  } else {
    covers_stack(plan, next)
      and (is_at_junction(plan, state) or expects(plan, next.pc, plan.aim.level(next)))
  }

  moves_by_its_kind(plan.code.setup(), state)
}

proof fn exits_lie_ahead(setup: Setup, at: Int, exit: Int) {
  claim if setup.is_exit_in_callee(at) { setup.leads_to(at, at) }
  claim if not setup.is_exit_in_callee(at) {
    (if setup.kind(at).falls_through() and setup.leads_to(at + 1, exit) {
      setup.leads_to(at, exit)
    })
      and if setup.kind(at).has_target() and setup.leads_to(setup.target(at), exit) {
        setup.leads_to(at, exit)
      }
  }

  prove every distance: Distance {
    if setup.leads_within(at, exit, max(distance.instructions, 0) + 1) { setup.leads_to(at, exit) }
  }
}

proof fn no_stop_means_no_exit(plan: Plan, at: Int, level: Level) {
  spec setup = plan.code.setup()

  require plan.is_complete(), has_flags_for(plan.program, setup), has_skips_of(plan.program, setup)
  require expects(plan, at, level), plan.guards_target(), not plan.code.stops_at(at)

  claim plan.is_quiet(at, level) and plan.may_leave(at, level)
  claim not plan.aim.is_junction(setup.kind(at), level)

  if level is :home and plan.aim.scope is not none {
    if plan.code.has(at, found_flag) { prove plan.is_complete_at(at) }
  } else if plan.aim.enters_calls {
    prove every exit: Int {
      if (setup.kind(at).falls_through() and setup.leads_to(at + 1, exit))
          or (setup.kind(at).has_target() and setup.leads_to(setup.target(at), exit)) {
        setup.leads_to(at, exit)
      }
    } by {
      exits_lie_ahead(setup, at, exit)
    }
  }
}

// Either it's no junction, or it jumps to a pause that the step has gone on from.
spec fn has_known_outcome(plan: Plan, state: State) -> Bool {
  next = state.next(plan.code.instructions)
  not is_at_junction(plan, state)
    or (plan.code.setup().kind(state.pc) is :jump_register
      and plan.code.has(next.pc, plan.aim.level(state).paused_flag())
      and not plan.code.setup().is_computed(next.pc))
}

spec fn is_trip_under(trip: Trip, plan: Plan) -> Bool {
  identical(trip.code, plan.code)
    and plan.is_complete()
    and has_flags_for(plan.program, plan.code.setup())
    and has_skips_of(plan.program, plan.code.setup())
    and trip.watch.depth == plan.aim.depth
    and trip.watch.follows_home == plan.aim.may_end_in(:home)
    and trip.watch.follows_callees == plan.aim.enters_calls
}

proof fn what_is_passed_is_quiet(plan: Plan, trip: Trip, state: State) {
  spec next = state.next(plan.code.instructions)

  require is_trip_under(trip, plan), plan.heeds_tail_calls()
  require may_go_on(plan, state), has_known_outcome(plan, state)
  require state.ending(plan.code.instructions) is none, trip.may_leave(next, 1)

  claim may_go_on(plan, next) and has_known_outcome(plan, next)
  claim next.depth() >= plan.aim.depth and plan.is_quiet(next.pc, plan.aim.level(next))

  a_move_is_expected(plan, state)
  if plan.code.stops_at(next.pc) or is_at_junction(plan, state) {
    prove plan.is_complete_at(next.pc)
  } else {
    no_stop_means_no_exit(plan, next.pc, plan.aim.level(next))
  }
}

// The walk keeps pace with the trip, and goes on wherever that does.
proof fn the_walk_goes_on(walk: Walk, done: Int, plan: Plan, trip: Trip, count: Int) {
  spec state = trip.start.after(walk.code, count)

  require is_trip_under(trip, plan), is_walk_of(walk, plan.program, plan.code)
  require walk.leaves(done, trip.start, plan.aim), may_go_on(plan, trip.start)
  require trip.leads_to(state, count), trip.may_leave(state, count)
  require count == 0 or (plan.heeds_tail_calls() and not is_at_junction(plan, trip.start))
  decreases count

  claim walk.leaves(done + count, state, plan.aim)
  claim may_go_on(plan, state) and (count == 0 or has_known_outcome(plan, state))

  if count > 0 {
    spec before = trip.start.after(walk.code, count - 1)
    the_walk_goes_on(walk, done, plan, trip, count - 1)
    what_is_passed_is_quiet(plan, trip, before)
    quiet_means_no_stop(walk, done + count, plan)
  }
}

proof fn the_walk_moves(walk: Walk, count: Int, setup: Setup) {
  spec state = walk.state(count)
  spec next = state.next(walk.code)

  require count >= 0, walk.gets_to(count), walk.goes_on(count), state.ending(walk.code) is none
  require setup.instructions == walk.code

  claim walk.is_at(
    count + 1,
    next,
    walk.aim_at(count, walk.program.statements.size)
      .after(walk.program, next, setup.kind(state.pc) is :tail_call),
  )
}

proof fn quiet_means_no_stop(walk: Walk, count: Int, plan: Plan) {
  require is_walk_of(walk, plan.program, plan.code), walk.aim(count) == plan.aim
  require plan.is_quiet(walk.state(count).pc, plan.aim.level(walk.state(count)))
  claim walk.goes_on(count) and walk.aim_at(count, walk.program.statements.size) == plan.aim

  prove every index in 0..walk.program.statements.size + 1 { walk.aim_at(count, index) == plan.aim }
}

// An aim only moves outward, within its function. So if it's the same, no statement changed it.
proof fn the_aim_moves_outward(aim: Aim, program: Program, state: State, first: Int, end: Int) {
  spec (scopes, after) = (program.tree.scopes, aim.past(program, state, first, end))

  decreases end

  claim if after == aim {
    every index, statement in program.statements {
      if first <= index < end and statement.address == state.pc {
        aim.past(program, state, first, index) == aim
          and not aim.is_left_at(scopes, statement, aim.level(state))
      }
    }
  } else {
    aim.level(state) is :home
      and aim.scope is some(scope)
      and if after.scope is some(outer) {
        outer < scope and function_of(scopes, outer) == function_of(scopes, scope)
      }
  }

  if end > 0 { the_aim_moves_outward(aim, program, state, first, end - 1) }
}

pub proof fn passing_keeps_it_ready(walk: Walk, count: Int, plan: Plan) {
  spec (state, aim) = (walk.state(count), walk.aim_at(count, walk.program.statements.size))
  spec scopes = walk.program.tree.scopes

  require is_walk_of(walk, plan.program, plan.code),
    walk.aim(count) == plan.aim,
    walk.goes_on(count)
  require plan.aim.level(state) is :callee or not plan.aim.is_foreign(scopes, state.pc)

  claim if aim == plan.aim {
    count <= 0 or plan.is_quiet(state.pc, aim.level(state))
  } else {
    aim.level(state) is :home and not aim.is_foreign(scopes, state.pc)
  }

  the_aim_moves_outward(
    plan.aim,
    walk.program,
    state,
    walk.unpassed(count),
    walk.program.statements.size,
  )
}

proof fn the_walk_arrives(walk: Walk, done: Int, plan: Plan, trip: Trip, count: Int, state: State) {
  spec is_tail_call =
    is_at_junction(plan, trip.start) and plan.code.setup().kind(trip.start.pc) is :tail_call

  require is_trip_under(trip, plan), is_walk_of(walk, plan.program, plan.code)
  require walk.leaves(done, trip.start, plan.aim), may_go_on(plan, trip.start)
  require trip.leads_to(state, count), count >= 1
  require count == 1 or (plan.heeds_tail_calls() and not is_at_junction(plan, trip.start))

  claim walk.is_at(done + count, state, plan.aim.after(plan.program, state, is_tail_call))
  claim if state.depth() >= plan.aim.depth { covers_stack(plan, state) }

  the_walk_goes_on(walk, done, plan, trip, count - 1)
  the_walk_moves(walk, done + count - 1, plan.code.setup())
  a_move_is_expected(plan, trip.start.after(walk.code, count - 1))
}
