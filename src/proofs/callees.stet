// Why a search that has run out of addresses has found every exit.

part of callees

pub spec fn is_among(exits: [Exit], first: Int, end: Int, at: Int) -> Bool {
  any index, exit in exits { first <= index < end and exit.address == at }
}

// The search has flagged whatever comes after this address, which is no exit.
spec fn is_passed(code: Code, at: Int) -> Bool {
  setup = code.setup()
  not setup.is_exit_in_callee(at)
    and (if setup.kind(at).falls_through() { code.has(at + 1, callee_seen_flag) })
    and if setup.kind(at).has_target() { code.has(setup.target(at), callee_seen_flag) }
}

spec fn is_visited(code: Code, exits: [Exit], first: Int, at: Int) -> Bool {
  is_passed(code, at)
    or (code.setup().is_exit_in_callee(at) and is_among(exits, first, exits.size, at))
}

spec fn is_closed(code: Code, exits: [Exit], first: Int) -> Bool {
  every at: Int {
    if code.has(at, callee_seen_flag) { is_visited(code, exits, first, at) }
  }
}

// The queue has just the addresses that this search has flagged.
spec fn has_flagged(code: Code, before: Code, queue: [Exit]) -> Bool {
  code.has_setup_of(before)
    and code.differs_only_in(before, callee_seen_flag)
    and (every each in queue { not before.has(each.address, callee_seen_flag) })
    and every at: Int {
      code.has(at, callee_seen_flag)
        == (before.has(at, callee_seen_flag) or is_among(queue, 0, queue.size, at))
    }
}

proof fn paths_stay_flagged(
  code: Code,
  exits: [Exit],
  first: Int,
  at: Int,
  exit: Int,
  distance: Int,
) {
  require is_closed(code, exits, first)
  decreases distance
  claim if code.has(at, callee_seen_flag) and code.setup().leads_within(at, exit, distance) {
    is_among(exits, first, exits.size, exit)
  }

  if distance > 0 {
    paths_stay_flagged(code, exits, first, at + 1, exit, distance - 1)
    paths_stay_flagged(code, exits, first, code.setup().target(at), exit, distance - 1)
  }
}

proof fn all_exits_are_found(code: Code, exits: [Exit], first: Int, at: Int) {
  require is_closed(code, exits, first), code.has(at, callee_seen_flag)
  claim every exit: Int {
    if code.setup().leads_to(at, exit) { is_among(exits, first, exits.size, exit) }
  }

  prove every exit: Int, distance: Distance {
    if code.setup().leads_within(at, exit, distance.instructions) {
      is_among(exits, first, exits.size, exit)
    }
  } by {
    paths_stay_flagged(code, exits, first, at, exit, distance.instructions)
  }
}

pub proof fn flagged_code_has_no_exit(code: Code, at: Int) {
  require has_sound_dead_ends(code), code.has(at, callee_seen_flag)
  claim every exit: Int { not code.setup().leads_to(at, exit) }

  all_exits_are_found(code, [], 0, at)
}

pub proof fn other_flags_keep_dead_ends(a: Code, b: Code) {
  about has_sound_dead_ends(a), has_sound_dead_ends(b)
  claim if a.has_setup_of(b)
      and (every at: Int { a.has(at, callee_seen_flag) == b.has(at, callee_seen_flag) }) {
    has_sound_dead_ends(a) == has_sound_dead_ends(b)
  }
}
