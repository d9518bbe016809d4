// Finds the exits from the current statement, and plants a temporary stop at each.
//
// It follows the control flow from the machine's address, so the order of the code doesn't matter.
// Each path ends at the first statement that meets the goal or changes it, or at a junction, which
// is an instruction that has to be run before the rest can be planned.

part proofs/planner

import ./aim { Aim }
import ./callees { Callees, Exit, flagged_code_has_no_exit, has_sound_dead_ends, is_among }
import ./carried { Carried }
import ./code { Code }
import ./flags { has_flags_for }
import ./goal { Goal, Level }
import ./instruction { Address }
import ./machine { Machine }
import ./op {
  Kind, border_flag, found_flag, no_exit_flag, paused_at_home_flag, paused_in_callee_flag,
  statement_flag, temporary_flag, goal_flags, pause_flags,
}
import ./plan { Plan, has_stops_after, is_followed, keeps_callee_stops, stays_complete }
import ./program { Program, SourceLine }
import ./setup { Distance, Setup }

// The search is breadth first, so stops are planted nearest first. A callee's exits are known
// already, and a replay plants each at the turn when the search would have come to it. Once
// the step has spent too much on those, callees are searched like the home frame.
// `foreign` is in another function, and `pause` is only there to have its flag cleared.
type Visit = home(Address) | foreign(Address) | callee(Address) | replay(u32) | pause(Address)

// The exits from `next` up to `end` are still to plant, and the replay has gone this distance.
data Replay { next: Size, end: Size, distance: u32 = 0 }

// What has been searched for the current goal, and in a recursion for earlier ones. It's kept
// between pauses and reused between steps, so a step takes time for the code that it searches,
// once, and not for the size of the program.
pub type Planner {
  queue: List<Visit> = [],  // This keeps the visits that are done, to have their flags cleared.
  replays: List<Replay> = [],
  callees: Callees = Callees(),
  carried: Carried = Carried(),
  // This counts the home frames' addresses, including those that are carried.
  found_count: Int = 0,
}

pub fn Planner.new() -> Planner {
  claim result.is_idle()

  Planner {}
}

// What it would take to make the plan again. That leaves out callees, which are remembered.
pub fn Planner.cost(self) -> Int { @found_count + @carried.scope_count() }

// Removes the temporary stops, and forgets the search that planted them.
pub fn Planner.clear(edit self, edit code: Code) {
  claim code.differs_only_in_plan(old code) and @is_idle()
  claim if (old self).has_listed_flags(old code) { code.has_no_plan() }
  claim if (old self).knows(old code) { @knows(code) }

  @forget_goal(edit code)
  @callees.end_step(edit code)
  code.remove_temporary()
}

// The same when step into has a new goal. A callee's exits are exits for each of its goals, so they
// keep their stops, and aren't planted again for each call that returns.
pub fn Planner.clear_home(edit self, edit code: Code) {
  proved require @knows(code) and @has_listed_flags(code) and @covers_callees(code)
  claim code.differs_only_in_plan(old code) and code.has_no_goal()
  claim @knows(code) and @covers_callees(code) and @carries_nothing()
  claim keeps_callee_stops(code, old code)

  @forget_goal(edit code)
  code.keep_only_exits()
  proof paths_lead_to_exits(code.setup())
}

inline fn Planner.forget_goal(edit self, edit code: Code) {
  claim code.has_setup_of(old code) and code.differs_only_in(old code, goal_flags)
  claim if (old self).has_listed_flags(old code) { code.has_no_goal() }
  claim @carries_nothing() and @callees.has_given_nothing()
  claim @callees.is_spent == old @callees.is_spent
  claim if (old self).knows(old code) { @knows(code) }

  for done, visit in @queue {
    invariant if (old self).has_listed_flags(old code) {
      every at: Int {
        if has_goal_flag(code, at) {
          is_found_by(@queue, done, at) or is_pause_in(@queue, done, at) or @carried.has(at)
        }
      }
    }

    if visit is :home(address) | :foreign(address) | :pause(address) {
      code.unmark(address, goal_flags)
    }
  }

  @queue.clear()
  @carried.forget(edit code)
  @callees.end_plan()
  @found_count = 0
}

// Keeps the search and its stops for a new goal, and adds the stops that they lack for that.
pub fn Planner.carry(
  edit self,
  program: Program,
  machine: Machine,
  goal: Goal,
  edit code: Code,
  before: ProofOnly<Plan>,
) {
  proved require identical(before.program, program) and identical(before.code, code)
  proved require @stands_for(before) and before.aim.skipped_line is none
  proved require goal.enters_calls == before.aim.enters_calls and goal.target == before.aim.target
  claim @stands_for(plan_for(program, machine, goal, code)) and code.differs_only_in_plan(old code)
  claim code.lacks(paused_at_home_flag)

  for done, visit in @queue {
    invariant code.has_setup_of(old code) and code.keeps(old code, temporary_flag)
    invariant code.differs_only_in(old code, temporary_flag | pause_flags)
    invariant @carried.is_sound(program, code) and @has_listed_from(done, code)

    match visit {
      :home(address) | :foreign(address) => @carried.add(program, address, edit code)
      :pause(address) => code.unmark(address, pause_flags)
      :callee(_) | :replay(_) => {}
    }
  }

  @queue.clear()
  @carried.watch(program, goal, edit code)
  plant_return(machine, goal, edit code)
  proof the_search_still_holds(before, plan_for(program, machine, goal, code), @carried)
}

// How far the machine may go on the stops that are planted.
pub type Move = one_instruction | to_next_stop

// Adds the stops that the machine needs in order to go on from where it is. If `may_pass_here`, the
// machine passes this address by itself from now on, at this level, even if it has a stop.
pub fn Planner.plan(
  edit self,
  program: Program,
  machine: Machine,
  goal: Goal,
  may_pass_here: Bool,
  edit code: Code,
) -> Move {
  spec before = plan_for(program, machine, goal, old code)
  spec here = goal.level(machine)
  proved require @stands_for(before) and before.heeds_tail_calls()
  proved require here is :callee or not goal.aim().is_foreign(program.tree.scopes, machine.pc)
  proved require if may_pass_here { before.is_quiet(machine.pc, here) }
  claim @stands_for(before.on(code)) and code.adds_to_plan(old code)
  claim before.on(code).may_leave(machine.pc, here)
  claim before.on(code).heeds_tail_calls()
    or (result is :one_instruction and code.setup().kind(machine.pc) is :tail_call)
  claim (result is :one_instruction) == goal.aim().is_junction(code.setup().kind(machine.pc), here)

  level = goal.level(machine)
  op = code.op(machine.pc)
  prove before.is_complete_at(machine.pc)
  if not op.has(level.paused_flag()) {
    @plant_exits(program, machine, goal, machine.pc, level, edit code)
    if may_pass_here {
      @note_pause(machine.pc, level, edit code, proof_only(before.on(code)))
    }
  }

  if must_see_move(machine, goal, code) { :one_instruction } else { :to_next_stop }
}

// Whether the step has to see where the machine's next instruction leads.
pub inline fn must_see_move(machine: Machine, goal: Goal, code: Code) -> Bool {
  level = goal.level(machine)
  goal.may_end_in(level) and is_junction(code.op(machine.pc).kind(), goal, level)
}

// Plans for the home frame, while the machine is in a call that it has made.
pub fn Planner.plan_after_call(
  edit self,
  program: Program,
  machine: Machine,
  goal: Goal,
  edit code: Code,
) {
  spec before = plan_for(program, machine, goal, old code)
  proved require @stands_for(before)
  claim @stands_for(before.on(code)) and code.adds_to_plan(old code)
  claim code.differs_only_in(old code, temporary_flag | found_flag | no_exit_flag)
  claim machine.state().returns.get(goal.depth) is some(address)
    and before.on(code).may_leave(address - 1, :home)
    and code.setup().kind(address - 1).falls_through()

  call = machine.returns[goal.depth] - 1
  if goal.is_foreign(program, call) or not code.op(call).kind().falls_through() {
    panic("the home frame made a call from the function that's being stepped")
  }

  @plant_exits(program, machine, goal, call, :home, edit code)
}

inline fn Planner.plant_exits(
  edit self,
  program: Program,
  machine: Machine,
  goal: Goal,
  start: Address,
  level: Level,
  edit code: Code,
) {
  spec before = plan_for(program, machine, goal, old code)
  proved require @stands_for(before)
  proved require level is :callee or not goal.aim().is_foreign(program.tree.scopes, start)
  claim @stands_for(before.on(code)) and code.adds_to_plan(old code)
  claim code.differs_only_in(old code, temporary_flag | found_flag | no_exit_flag)
  claim before.on(code).may_leave(start, level)

  var may_return = level is :home and goal.scope is none
  if goal.may_end_in(level) {
    may_return |= @search(program, goal, start, goal.search_level(level), edit code)
  }

  if may_return { plant_return(machine, goal, edit code) }
  if goal.target is some(line) { plant_line(program, line, edit code) }
  prove before.on(code).guards_target()
  proof stays_complete(before, code)
}

inline fn plant_return(machine: Machine, goal: Goal, edit code: Code) {
  if goal.depth > 0 { code.plant(machine.returns[goal.depth - 1]) }
}

// Plants a stop at each of the line's statements, whether or not the machine can get there.
fn plant_line(program: Program, line: SourceLine, edit code: Code) {
  claim code.adds_stops_to(old code)
  claim every statement in program.statements {
    if program.has_on(line, statement) { code.has(statement.address, temporary_flag) }
  }

  statements = program.statements_on(line)
  for at, index in reverse statements {
    invariant every done in at..statements.size {
      code.has(program.statements[statements[done]].address, temporary_flag)
    }

    code.plant(program.statements[index].address)
  }
}

// Lets the machine pass this address from now on, at this level.
inline fn Planner.note_pause(
  edit self,
  address: Address,
  level: Level,
  edit code: Code,
  before: ProofOnly<Plan>,
) {
  proved require identical(code, before.code) and @stands_for(before)
  proved require before.is_quiet(address, level) and before.may_leave(address, level)
  claim @stands_for(before.on(code))
  claim code.adds(old code, address, level.paused_flag()) and code.has_setup_of(old code)

  code.mark(address, level.paused_flag())
  @queue.push(:pause(address))
  proof stays_complete(before, code)
}

// Plants the exits, and says whether the home frame may return. The start only counts as an exit
// if a loop leads back to it.
fn Planner.search(
  edit self,
  program: Program,
  goal: Goal,
  start: Address,
  level: Level,
  edit code: Code,
) -> Bool {
  proved require @knows(code) and has_flags_for(program, code.setup()) and goal.may_end_in(level)
  proved require level is :callee
    or (goal.scope is not none and not goal.aim().is_foreign(program.tree.scopes, start))
  proved require @covers_callees(code)
  claim @extends(code, old self, old code) and @knows(code) and has_stops_after_flags(code)
  claim @covers_callees(code) and is_followed(code, goal.aim(), start, level)
  claim if level is :home { has_guarded_borders([], 0, code, program, goal.aim(), start) }
  claim if level is :home and code.setup().kind(start) is :ret { result }
  claim every at: Int {
    if code.has(at, found_flag)
        and not (old code).has(at, found_flag)
        and not code.has(at, temporary_flag) {
      is_no_exit(program, code.setup(), goal.aim(), at, result)
        and is_followed(code, goal.aim(), at, :home)
        and has_guarded_borders([], 0, code, program, goal.aim(), at)
    }
  }

  proof if not @callees.is_spent { dead_ends_have_no_exits(code) }
  @replays.clear()
  @callees.start_search(code.ops.size)

  var next = @queue.size
  var replaying = 0
  var may_return = @follow(program, edit code, goal, start, level)
  while @queue.size - next > replaying {
    invariant @extends(code, old self, old code)
      and @knows(code)
      and old @queue.size <= next <= @queue.size
    invariant has_followed(@queue, old @queue.size, code, goal.aim(), start, level)
    invariant if level is :home {
      has_guarded_borders(@queue, old @queue.size, code, program, goal.aim(), start)
    }

    invariant are_own(@queue, old @queue.size, program, goal.aim())
    invariant @owes_given_exits(code) and @has_queued_replays(next, -1)
    invariant every turn in old @queue.size..next {
      @has_done_at_home(@queue[turn], old @queue.size, program, code, goal.aim(), may_return)
    }

    invariant every turn in old @queue.size..next {
      if @queue[turn] is :callee(at) { @has_done_in_callee(at, old @queue.size, code, goal.aim()) }
    }

    visit = @queue[next]
    next += 1
    match visit {
      :home(address) if is_plain(code, address) =>
        @find(program, edit code, goal, address + 1, :home, false)
      :foreign(address) => code.plant(address)
      :pause(_) => {}
      :home(address) if is_exit(program, code, goal, address) => code.plant(address)
      :home(address) => may_return |= @follow(program, edit code, goal, address, :home)
      :callee(address) if code.is_exit_in_callee(address) => code.plant(address)
      :callee(address) if @callees.is_spent =>
        _ = @follow(program, edit code, goal, address, :callee)
      :callee(address) => replaying += Int(@start_replay(address, edit code))
      :replay(id) => replaying -= Int(not @replay(id, edit code))
    }
  }

  if replaying > 0 { @finish_replays(next, edit code) }
  proof callees_are_covered(@queue, old @queue.size, code, goal.aim())
  may_return
}

// Finds what can come after this address, and says whether it returns from the home frame. A
// callee's return needs nothing, since the code after its call has been found already.
inline fn Planner.follow(
  edit self,
  program: Program,
  edit code: Code,
  goal: Goal,
  address: Address,
  level: Level,
) -> Bool {
  proved require has_flags_for(program, code.setup()) and @knows(code) and goal.may_end_in(level)
  proved require level is :callee
    or (goal.scope is not none and not goal.aim().is_foreign(program.tree.scopes, address))
  claim @extends(code, old self, old code) and are_own(@queue, old @queue.size, program, goal.aim())
  claim has_followed(@queue, old @queue.size, code, goal.aim(), address, level)
  claim if level is :home {
    has_guarded_borders(@queue, old @queue.size, code, program, goal.aim(), address)
  }

  claim result == (level is :home and code.setup().kind(address) is :ret)

  op = code.op(address)
  kind = op.kind()
  if kind.falls_through() {
    may_leave = code.op(address + 1).has(border_flag)
    @find(program, edit code, goal, address + 1, level, may_leave)
  }

  if kind is :call {
    if goal.may_end_in(:callee) { @find(program, edit code, goal, op.target(), :callee, false) }
  } else if kind.jumps() and not is_junction(kind, goal, level) {
    @find(program, edit code, goal, op.target(), level, true)
  }

  kind is :ret and level is :home
}

inline fn Planner.find(
  edit self,
  program: Program,
  edit code: Code,
  goal: Goal,
  address: Address,
  level: Level,
  may_leave: Bool,
) {
  proved require @knows(code) and goal.may_end_in(level)
  proved require level is :callee or goal.scope is not none
  proved require level is :callee
    or may_leave
    or not goal.aim().is_foreign(program.tree.scopes, address)
  claim @extends(code, old self, old code) and are_own(@queue, old @queue.size, program, goal.aim())
  claim has_found(@queue, old @queue.size, code, address, level)
  claim if level is :home {
    has_guarded_border(@queue, old @queue.size, code, program, goal.aim(), address)
  }

  op = code.op(address)
  if level is :callee {
    if op.has(no_exit_flag) { return }
    if @callees.is_spent { code.mark(address, no_exit_flag) }
    @queue.push(:callee(address))
  } else {
    // An earlier goal may have found it in its own function, and given it no stop.
    is_foreign = may_leave and goal.is_foreign(program, address)
    if op.has(found_flag) and (op.has(temporary_flag) or not is_foreign) { return }
    code.mark(address, found_flag)
    @found_count += 1
    @queue.push(if is_foreign { :foreign(address) } else { :home(address) })
  }
}

// Begins to plant the exits that a callee leads to, and says whether that needs another turn.
inline fn Planner.start_replay(edit self, start: Address, edit code: Code) -> Bool {
  proved require @knows(code) and not @callees.is_spent and @owes_given_exits(code)
  claim @extends(code, old self, old code) and has_only_replays(@queue, old @queue.size)
  claim @owes_given_exits(code)
  claim every at: Int {
    if (old self).callees.has_given(at) or code.setup().leads_to(start, at) {
      @callees.has_given(at)
    }
  }

  claim every next in 0..old @queue.size + 1 {
    if (old self).has_queued_replays(next, -1) { @has_queued_replays(next, -1) }
  }

  (first, end) = @callees.exits_from(edit code, start)
  proof dead_ends_have_no_exits(code)
  @replays.push(Replay { next: first, end })
  @replay(u32(@replays.size - 1), edit code)
}

// Takes a replay's turn, and says whether it needs another.
fn Planner.replay(edit self, id: u32, edit code: Code) -> Bool {
  proved require @owes_given_exits(code)
  claim @extends(code, old self, old code) and has_only_replays(@queue, old @queue.size)
  claim @owes_given_exits(code)
  claim every next in 0..old @queue.size + 1 {
    if (old self).has_queued_replays(next, id) { @has_queued_replays(next, -1) }
  }

  edit replay = @replays[id]
  while replay.next < replay.end and @callees.exits[replay.next].distance == replay.distance {
    code.plant(@callees.exits[replay.next].address)
    replay.next += 1
  }

  if replay.next == replay.end { return false }
  replay.distance += 1
  @queue.push(:replay(id))
  true
}

// Once the queue has only replays, a sort gives the order that taking turns would.
fn Planner.finish_replays(self, next: Size, edit code: Code) {
  claim code.adds_stops_to(old code) and has_only_replays(@queue, next)
  claim if @has_queued_replays(next, -1) and @owes_given_exits(old code) {
    every at: Int {
      if @callees.has_given(at) { code.has(at, temporary_flag) }
    }
  }

  var rest = List<Exit>()
  for done, visit in @queue[next..] {
    invariant every turn in next..next + done {
      @queue[turn] is :replay(id) and @replays.get(id) is some(each) and every at: Int {
        if is_among(@callees.exits, each.next, each.end, at) { is_among(rest, 0, rest.size, at) }
      }
    }

    :replay(id) = visit else panic("only replays are left")
    replay = @replays[id]
    for exit in @callees.exits[replay.next..replay.end] {
      rest.push(Exit { ..exit, distance: exit.distance - replay.distance })
    }
  }

  if @queue.size - next > 1 { rest.sort_by(exit => exit.distance) }
  for done, exit in rest {
    invariant code.adds_stops_to(old code)
      and every each in rest[..done] { code.has(each.address, temporary_flag) }

    code.plant(exit.address)
  }
}

// Most instructions are no exit, and only lead to the next one, in the same function.
inline fn is_plain(code: Code, address: Address) -> Bool {
  op = code.op(address)
  op.kind().only_computes()
    and not op.has(statement_flag)
    and not code.op(address + 1).has(border_flag)
}

fn is_exit(program: Program, code: Code, goal: Goal, address: Address) -> Bool {
  proved require has_flags_for(program, code.setup())
  claim result
    or not (goal.aim().ends_at(program, address, :home)
      or goal.aim().is_junction(code.setup().kind(address), :home))

  op = code.op(address)
  heeds = op.has(statement_flag) and program.any_statement(address, index => {
    statement = program.statements[index]
    goal.accepts(program, statement, :home) or goal.is_left_at(program.tree, statement, :home)
  })

  heeds or is_junction(op.kind(), goal, :home)
}

fn is_junction(kind: Kind, goal: Goal, level: Level) -> Bool {
  match kind {
    :jump_register => true
    :call_register => goal.may_end_in(:callee)
    // Its target can't show that the home frame was handed over, as a function may call itself.
    :tail_call => level is :home and goal.scope is not none
    else => false
  }
}

// `clear` will find each flag that lasts as long as the goal.
pub spec fn Planner.has_listed_flags(self, code: Code) -> Bool {
  opaque

  claim if code.has_no_goal() { result }

  @has_listed_from(0, code)
}

// What it remembers of callees, from one step to the next, is true of this code.
pub spec fn Planner.knows(self, code: Code) -> Bool { @callees.is_true_of(code) }

// Nothing says that a stop is planted.
pub spec fn Planner.is_idle(self) -> Bool {
  not @callees.is_spent and @callees.has_given_nothing() and @carries_nothing()
}

pub spec fn Planner.carries_nothing(self) -> Bool { @carried.is_empty() }

pub spec fn Planner.covers_callees(self, code: Code) -> Bool {
  (if @callees.is_spent { has_stops_after_flags(code) }) and every at: Int {
    if @callees.has_given(at) { code.has(at, temporary_flag) }
  }
}

pub spec fn plan_for(program: Program, machine: Machine, goal: Goal, code: Code) -> Plan {
  Plan {
    program,
    code,
    aim: goal.aim(),
    return_address: machine.state().returns.get(goal.depth - 1),
  }
}

// The plan covers every exit, and this planner can add to it or clear it.
pub spec fn Planner.stands_for(self, plan: Plan) -> Bool {
  plan.is_complete()
    and @knows(plan.code)
    and @covers_callees(plan.code)
    and @has_listed_flags(plan.code)
    and @carried.is_sound(plan.program, plan.code)
    and has_flags_for(plan.program, plan.code.setup())
}
