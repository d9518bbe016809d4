// What a search has done at each turn.

part of planner

spec fn has_goal_flag(code: Code, at: Int) -> Bool {
  code.has(at, found_flag)
    or code.has(at, paused_at_home_flag)
    or code.has(at, paused_in_callee_flag)
}

spec fn is_found_by(queue: [Visit], start: Int, at: Int) -> Bool {
  any turn, visit in queue {
    turn >= start and visit is :home(address) | :foreign(address) and address == at
  }
}

spec fn is_pause_in(queue: [Visit], start: Int, at: Int) -> Bool {
  any turn, visit in queue { turn >= start and visit is :pause(address) and address == at }
}

// Each of the goal's flags has a visit from this turn on, or else is carried.
spec fn Planner.has_listed_from(self, start: Int, code: Code) -> Bool {
  every at: Int {
    (if code.has(at, found_flag) { is_found_by(@queue, start, at) or @carried.has(at) })
      and if code.has(at, paused_at_home_flag) or code.has(at, paused_in_callee_flag) {
        is_pause_in(@queue, start, at)
      }
  }
}

// An address that was no exit for the last goal is none for this one, unless it has been planted.
proof fn the_search_still_holds(before: Plan, plan: Plan, carried: Carried) {
  spec (program, code) = (plan.program, plan.code)

  require before.is_complete(), before.aim.line_to_leave is none, identical(before.program, program)
  require plan.aim.enters_calls == before.aim.enters_calls, plan.aim.target == before.aim.target
  require code.has_setup_of(before.code), code.keeps(before.code, temporary_flag)
  require code.differs_only_in(before.code, temporary_flag | pause_flags), plan.guards_return()
  require code.lacks(paused_at_home_flag), code.lacks(paused_in_callee_flag)
  require carried.is_sound(program, code), carried.watches(program, plan.aim)
  require every at: Int {
    if code.has(at, found_flag) { carried.has(at) }
  }

  claim plan.is_complete()

  prove every at: Int { plan.is_complete_at(at) } by {
    if code.has(at, found_flag) and not code.has(at, temporary_flag) {
      prove before.is_searched(at)
      prove not plan.aim.ends_at(program, at, :home)
    }
  }
}

// A search only adds stops and visits, and each address that it finds gets a visit.
spec fn Planner.extends(self, code: Code, before: Planner, old_code: Code) -> Bool {
  code.has_setup_of(old_code)
    and code.differs_only_in(old_code, temporary_flag | found_flag | callee_seen_flag)
    and code.keeps(old_code, temporary_flag)
    and code.keeps(old_code, found_flag)
    and code.keeps(old_code, callee_seen_flag)
    and (if before.knows(old_code) { @knows(code) })
    and before.queue.is_prefix_of(@queue)
    and identical(@carried, before.carried)
    and (every at: Int {
      if code.has(at, callee_seen_flag) and not old_code.has(at, callee_seen_flag) {
        has_no_exit(code.setup(), at) or is_queued(@queue, before.queue.size, at)
      }
    })
    and every at: Int {
      if code.has(at, found_flag) and not old_code.has(at, found_flag) {
        any turn in before.queue.size..@queue.size {
          @queue[turn] is :home(address) | :foreign(address) and address == at
        }
      }
    }
}

// From `start` on, no home visit is to another function, and only step into visits callees.
spec fn are_own(queue: [Visit], start: Int, program: Program, aim: Aim) -> Bool {
  every turn, visit in queue {
    (if turn >= start and visit is :home(at) {
      aim.scope is not none and not aim.is_foreign(program.tree.scopes, at)
    }) and if turn >= start and visit is :callee(_) { aim.enters_calls }
  }
}

spec fn has_only_replays(queue: [Visit], start: Int) -> Bool {
  every turn, visit in queue { turn < start or visit is :replay(_) }
}

spec fn has_found(queue: [Visit], first: Int, code: Code, at: Int, level: Level) -> Bool {
  if level is :home { return code.has(at, found_flag) }
  code.has(at, callee_seen_flag) or is_queued(queue, first, at)
}

spec fn is_queued(queue: [Visit], first: Int, at: Int) -> Bool {
  any turn, visit in queue {
    turn >= first and visit is :callee(address) and address == at
  }
}

spec fn has_stops_after_flags(code: Code) -> Bool {
  every at: Int {
    if code.has(at, callee_seen_flag) { has_stops_after(code, at) }
  }
}

proof fn dead_ends_have_no_exits(code: Code) {
  require has_sound_dead_ends(code)
  claim every at: Int {
    if code.has(at, callee_seen_flag) { has_no_exit(code.setup(), at) }
  } by {
    flagged_code_has_no_exit(code, at)
  }
}

// The callee's address is no exit, and the search has found whatever comes after it.
spec fn has_passed(queue: [Visit], first: Int, code: Code, aim: Aim, at: Int) -> Bool {
  aim.enters_calls
    and not code.setup().is_exit_in_callee(at)
    and has_followed(queue, first, code, aim, at, :callee)
}

spec fn is_closed(queue: [Visit], first: Int, code: Code, aim: Aim) -> Bool {
  every at: Int {
    if has_found(queue, first, code, at, :callee) {
      has_stops_after(code, at) or has_passed(queue, first, code, aim, at)
    }
  }
}

proof fn exits_are_in_code(setup: Setup, at: Int, exit: Int, distance: Int) {
  decreases distance
  claim if setup.leads_within(at, exit, distance) { setup.is_exit_in_callee(exit) }

  if distance > 0 {
    exits_are_in_code(setup, at + 1, exit, distance - 1)
    exits_are_in_code(setup, setup.target(at), exit, distance - 1)
  }
}

proof fn paths_lead_to_exits(setup: Setup) {
  claim every at: Int, exit: Int {
    if setup.leads_to(at, exit) { setup.is_exit_in_callee(exit) }
  }

  prove every at: Int, exit: Int, distance: Distance {
    if setup.leads_within(at, exit, distance.instructions) { setup.is_exit_in_callee(exit) }
  } by {
    exits_are_in_code(setup, at, exit, distance.instructions)
  }
}

proof fn paths_end_at_stops(
  queue: [Visit],
  first: Int,
  code: Code,
  aim: Aim,
  at: Int,
  exit: Int,
  distance: Distance,
) {
  require is_closed(queue, first, code, aim), distance.instructions >= 0
  decreases distance.instructions
  claim if has_found(queue, first, code, at, :callee)
      and code.setup().leads_within(at, exit, distance.instructions) {
    code.has(exit, temporary_flag)
  }

  if has_found(queue, first, code, at, :callee)
      and code.setup().leads_within(at, exit, distance.instructions) {
    exits_are_in_code(code.setup(), at, exit, distance.instructions)
  }

  if distance.instructions > 0 {
    spec rest = Distance { instructions: distance.instructions - 1 }
    paths_end_at_stops(queue, first, code, aim, at + 1, exit, rest)
    paths_end_at_stops(queue, first, code, aim, code.setup().target(at), exit, rest)
  }
}

proof fn callees_are_covered(queue: [Visit], first: Int, code: Code, aim: Aim) {
  require is_closed(queue, first, code, aim)
  claim every at: Int {
    if has_found(queue, first, code, at, :callee) { has_stops_after(code, at) }
  }

  prove every at: Int, exit: Int, distance: Distance {
    if has_found(queue, first, code, at, :callee)
        and distance.instructions >= 0
        and code.setup().leads_within(at, exit, distance.instructions) {
      code.has(exit, temporary_flag)
    }
  } by {
    paths_end_at_stops(queue, first, code, aim, at, exit, distance)
  }
}

spec fn has_no_exit(setup: Setup, at: Int) -> Bool {
  opaque
  every exit: Int { not setup.leads_to(at, exit) }
}

spec fn has_followed(
  queue: [Visit],
  first: Int,
  code: Code,
  aim: Aim,
  at: Int,
  level: Level,
) -> Bool {
  (kind, target) = (code.setup().kind(at), code.setup().target(at))
  (if kind.falls_through() { has_found(queue, first, code, at + 1, level) })
    and (if kind is :call and aim.enters_calls { has_found(queue, first, code, target, :callee) })
    and if kind.jumps() and not aim.is_junction(kind, level) {
      has_found(queue, first, code, target, level)
    }
}

// Where this address leads into another function, there's a stop, or a visit that will plant one.
spec fn has_guarded_borders(
  queue: [Visit],
  first: Int,
  code: Code,
  program: Program,
  aim: Aim,
  at: Int,
) -> Bool {
  (kind, target) = (code.setup().kind(at), code.setup().target(at))
  (if kind.falls_through() { has_guarded_border(queue, first, code, program, aim, at + 1) })
    and if kind.jumps() and kind is not :tail_call {
      has_guarded_border(queue, first, code, program, aim, target)
    }
}

spec fn has_guarded_border(
  queue: [Visit],
  first: Int,
  code: Code,
  program: Program,
  aim: Aim,
  at: Int,
) -> Bool {
  not aim.is_foreign(program.tree.scopes, at)
    or code.has(at, temporary_flag)
    or any turn, visit in queue {
      turn >= first and visit is :foreign(address) and address == at
    }
}

spec fn is_no_exit(program: Program, setup: Setup, aim: Aim, at: Int, may_return: Bool) -> Bool {
  aim.passes(program, at, :home)
    and aim.scope is not none
    and not aim.is_junction(setup.kind(at), :home)
    and (may_return or setup.kind(at) is not :ret)
}

spec fn Planner.has_done_at_home(
  self,
  visit: Visit,
  first: Int,
  program: Program,
  code: Code,
  aim: Aim,
  may_return: Bool,
) -> Bool {
  match visit {
    :home(at) => code.has(at, temporary_flag)
      or (is_no_exit(program, code.setup(), aim, at, may_return)
        and has_followed(@queue, first, code, aim, at, :home)
        and has_guarded_borders(@queue, first, code, program, aim, at))
    :foreign(at) => code.has(at, temporary_flag)
    else => true
  }
}

spec fn Planner.has_done_in_callee(self, start: Int, first: Int, code: Code, aim: Aim) -> Bool {
  has_passed(@queue, first, code, aim, start) or every at: Int {
    if code.setup().leads_to(start, at) { code.has(at, temporary_flag) or @callees.has_given(at) }
  }
}

// Each exit that this plan was given is planted, or some replay has yet to come to it.
spec fn Planner.owes_given_exits(self, code: Code) -> Bool {
  every at: Int {
    if @callees.has_given(at) {
      code.has(at, temporary_flag)
        or any replay in @replays { is_among(@callees.exits, replay.next, replay.end, at) }
    }
  }
}

// Each replay that isn't over has a turn to come, apart from the one that's taking its turn.
spec fn Planner.has_queued_replays(self, next: Int, current: Int) -> Bool {
  every id, replay in @replays {
    id == current
      or replay.next >= replay.end
      or any turn, visit in @queue { turn >= next and visit is :replay(queued) and queued == id }
  }
}
