// Searches the code for a goal's exits.
//
// It follows the control flow from the machine's address, so the order of the code doesn't matter.
// Each path ends at the first statement that meets the goal or changes it, or at a junction, which
// is an instruction that has to be run before the rest can be planned.

part of planner

// The search is breadth first, so stops are planted nearest first. A callee's exits are known
// already, and a replay plants each at the turn when the search would have come to it. Once
// the step has spent too much on those, callees are searched like the home frame.
// `foreign` is in another function, and `pause` is only there to have its flag cleared.
type Visit = home(Address) | foreign(Address) | callee(Address) | replay(u32) | pause(Address)

// Plants the exits, and says whether the home frame may return. The start only counts as an exit
// if a loop leads back to it.
fn Planner.search(
  edit self,
  program: Program,
  goal: Goal,
  start: Address,
  level: Level,
  edit code: Code,
) -> Bool {
  proved require @knows(code) and has_flags_for(program, code.setup()) and goal.may_end_in(level)
  proved require level is :callee
    or (goal.scope is not none and not goal.aim().is_foreign(program.tree.scopes, start))
  proved require @covers_callees(code)
  claim @extends(code, old self, old code) and @knows(code) and has_stops_after_flags(code)
  claim @covers_callees(code) and is_followed(code, goal.aim(), start, level)
  claim if level is :home { has_guarded_borders([], 0, code, program, goal.aim(), start) }
  claim if level is :home and code.setup().kind(start) is :ret { result }
  claim every at: Int {
    if code.has(at, found_flag)
        and not (old code).has(at, found_flag)
        and not code.has(at, temporary_flag) {
      is_no_exit(program, code.setup(), goal.aim(), at, result)
        and is_followed(code, goal.aim(), at, :home)
        and has_guarded_borders([], 0, code, program, goal.aim(), at)
    }
  }

  proof if not @callees.is_spent { dead_ends_have_no_exits(code) }
  @replays.clear()
  @callees.start_search(code.ops.size)

  var next = @queue.size
  var replaying = 0
  var may_return = @follow(program, edit code, goal, start, level)
  while @queue.size - next > replaying {
    invariant @extends(code, old self, old code)
      and @knows(code)
      and old @queue.size <= next <= @queue.size
    invariant has_followed(@queue, old @queue.size, code, goal.aim(), start, level)
    invariant if level is :home {
      has_guarded_borders(@queue, old @queue.size, code, program, goal.aim(), start)
    }

    invariant are_own(@queue, old @queue.size, program, goal.aim())
    invariant @owes_given_exits(code) and @has_queued_replays(next, -1)
    invariant every turn in old @queue.size..next {
      @has_done_at_home(@queue[turn], old @queue.size, program, code, goal.aim(), may_return)
    }

    invariant every turn in old @queue.size..next {
      if @queue[turn] is :callee(at) { @has_done_in_callee(at, old @queue.size, code, goal.aim()) }
    }

    visit = @queue[next]
    next += 1
    match visit {
      :home(address) if is_plain(code, address) =>
        @find(program, edit code, goal, address + 1, :home, false)
      :foreign(address) => code.plant(address)
      :pause(_) => {}
      :home(address) if is_exit(program, code, goal, address) => code.plant(address)
      :home(address) => may_return |= @follow(program, edit code, goal, address, :home)
      :callee(address) if code.is_exit_in_callee(address) => code.plant(address)
      :callee(address) if @callees.is_spent =>
        _ = @follow(program, edit code, goal, address, :callee)
      :callee(address) => replaying += Int(@start_replay(address, edit code))
      :replay(id) => replaying -= Int(not @replay(id, edit code))
    }
  }

  if replaying > 0 { @finish_replays(next, edit code) }
  proof callees_are_covered(@queue, old @queue.size, code, goal.aim())
  may_return
}

// Finds what can come after this address, and says whether it returns from the home frame. A
// callee's return needs nothing, since the code after its call has been found already.
inline fn Planner.follow(
  edit self,
  program: Program,
  edit code: Code,
  goal: Goal,
  address: Address,
  level: Level,
) -> Bool {
  proved require has_flags_for(program, code.setup()) and @knows(code) and goal.may_end_in(level)
  proved require level is :callee
    or (goal.scope is not none and not goal.aim().is_foreign(program.tree.scopes, address))
  claim @extends(code, old self, old code) and are_own(@queue, old @queue.size, program, goal.aim())
  claim has_followed(@queue, old @queue.size, code, goal.aim(), address, level)
  claim if level is :home {
    has_guarded_borders(@queue, old @queue.size, code, program, goal.aim(), address)
  }

  claim result == (level is :home and code.setup().kind(address) is :ret)

  op = code.op(address)
  kind = op.kind()
  if kind.falls_through() {
    may_leave = code.op(address + 1).has(border_flag)
    @find(program, edit code, goal, address + 1, level, may_leave)
  }

  if kind is :call {
    if goal.may_end_in(:callee) { @find(program, edit code, goal, op.target(), :callee, false) }
  } else if kind.jumps() and not is_junction(kind, goal, level) {
    @find(program, edit code, goal, op.target(), level, true)
  }

  kind is :ret and level is :home
}

inline fn Planner.find(
  edit self,
  program: Program,
  edit code: Code,
  goal: Goal,
  address: Address,
  level: Level,
  may_leave: Bool,
) {
  proved require @knows(code) and goal.may_end_in(level)
  proved require level is :callee or goal.scope is not none
  proved require level is :callee
    or may_leave
    or not goal.aim().is_foreign(program.tree.scopes, address)
  claim @extends(code, old self, old code) and are_own(@queue, old @queue.size, program, goal.aim())
  claim has_found(@queue, old @queue.size, code, address, level)
  claim if level is :home {
    has_guarded_border(@queue, old @queue.size, code, program, goal.aim(), address)
  }

  op = code.op(address)
  if level is :callee {
    if op.has(callee_seen_flag) { return }
    if @callees.is_spent { @callees.mark_searched(edit code, address) }
    @queue.push(:callee(address))
  } else {
    // An earlier goal may have found it in its own function, and given it no stop.
    is_foreign = may_leave and goal.is_foreign(program, address)
    if op.has(found_flag) and (op.has(temporary_flag) or not is_foreign) { return }
    code.mark(address, found_flag)
    @found_count += 1
    @queue.push(if is_foreign { :foreign(address) } else { :home(address) })
  }
}

// Most instructions are no exit, and only lead to the next one, in the same function.
inline fn is_plain(code: Code, address: Address) -> Bool {
  op = code.op(address)
  op.kind().only_computes()
    and not op.has(statement_flag)
    and not code.op(address + 1).has(border_flag)
}

fn is_exit(program: Program, code: Code, goal: Goal, address: Address) -> Bool {
  proved require has_flags_for(program, code.setup())
  claim result
    or not (goal.aim().ends_at(program, address, :home)
      or goal.aim().is_junction(code.setup().kind(address), :home))

  op = code.op(address)
  heeds = op.has(statement_flag) and program.any_statement(address, index => {
    statement = program.statements[index]
    goal.accepts(program, statement, :home) or goal.is_left_at(program.tree, statement, :home)
  })

  heeds or is_junction(op.kind(), goal, :home)
}

fn is_junction(kind: Kind, goal: Goal, level: Level) -> Bool {
  match kind {
    :jump_register => true
    :call_register => goal.may_end_in(:callee)
    // Its target can't show that the home frame was handed over, as a function may call itself.
    :tail_call => level is :home and goal.scope is not none
    else => false
  }
}
