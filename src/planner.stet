// Finds the exits from the current statement, and plants a temporary stop at each.
//
// This file says which stops a goal needs. planner/search finds them in the code, planner/replay
// plants those that are remembered for a callee, and planner/retire drops or carries a plan once
// its goal is over.

part planner/search, planner/replay, planner/retire, proofs/planner

import ./aim { Aim }
import ./callees { Callees, Exit, flagged_code_has_no_exit, has_sound_dead_ends, is_among }
import ./carried { Carried }
import ./code { Code }
import ./flags { has_flags_for }
import ./goal { Goal, Level }
import ./instruction { Address }
import ./line_stops { plant_line }
import ./machine { Machine }
import ./op {
  Kind, border_flag, callee_seen_flag, found_flag, paused_at_home_flag, paused_in_callee_flag,
  statement_flag, temporary_flag, goal_flags, pause_flags,
}
import ./plan { Plan, has_stops_after, is_followed, keeps_callee_stops, stays_complete }
import ./program { Program }
import ./setup { Distance, Setup }

// What has been searched for the current goal, and what's carried from earlier ones. It's kept
// between pauses and reused between steps, so a step takes time for the code that it searches,
// once, and not for the size of the program.
pub type Planner {
  queue: List<Visit> = [],  // This keeps the visits that are done, to have their flags cleared.
  replays: List<Replay> = [],
  callees: Callees = Callees(),
  carried: Carried = Carried(),
  // This counts the home frames' addresses, including those that are carried.
  found_count: Int = 0,
}

pub fn Planner.new() -> Planner {
  claim result.is_idle()

  Planner {}
}

// How far the machine may go on the stops that are planted.
pub type Move = one_instruction | to_next_stop

// Adds the stops that the machine needs in order to go on from where it is. If `may_pass_here`, the
// machine passes this address by itself from now on, at this level, even if it has a stop.
pub fn Planner.plan(
  edit self,
  program: Program,
  machine: Machine,
  goal: Goal,
  may_pass_here: Bool,
  edit code: Code,
) -> Move {
  spec before = plan_for(program, machine, goal, old code)
  spec here = goal.level(machine)
  proved require @stands_for(before) and before.heeds_tail_calls()
  proved require here is :callee or not goal.aim().is_foreign(program.tree.scopes, machine.pc)
  proved require if may_pass_here { before.is_quiet(machine.pc, here) }
  claim @stands_for(before.on(code)) and code.adds_to_plan(old code)
  claim before.on(code).may_leave(machine.pc, here)
  claim before.on(code).heeds_tail_calls()
    or (result is :one_instruction and code.setup().kind(machine.pc) is :tail_call)
  claim (result is :one_instruction) == goal.aim().is_junction(code.setup().kind(machine.pc), here)

  level = goal.level(machine)
  op = code.op(machine.pc)
  prove before.is_complete_at(machine.pc)
  if not op.has(level.paused_flag()) {
    @plant_exits(program, machine, goal, machine.pc, level, edit code)
    if may_pass_here {
      @note_pause(machine.pc, level, edit code, proof_only(before.on(code)))
    }
  }

  if must_see_move(machine, goal, code) { :one_instruction } else { :to_next_stop }
}

// Whether the step has to see where the machine's next instruction leads.
pub inline fn must_see_move(machine: Machine, goal: Goal, code: Code) -> Bool {
  level = goal.level(machine)
  goal.may_end_in(level) and is_junction(code.op(machine.pc).kind(), goal, level)
}

// Plans for the home frame, while the machine is in a call that it has made.
pub fn Planner.plan_after_call(
  edit self,
  program: Program,
  machine: Machine,
  goal: Goal,
  edit code: Code,
) {
  spec before = plan_for(program, machine, goal, old code)
  proved require @stands_for(before)
  claim @stands_for(before.on(code)) and code.adds_to_plan(old code)
  claim code.differs_only_in(old code, temporary_flag | found_flag | callee_seen_flag)
  claim machine.state().returns.get(goal.depth) is some(address)
    and before.on(code).may_leave(address - 1, :home)
    and code.setup().kind(address - 1).falls_through()

  call = machine.returns[goal.depth] - 1
  if goal.is_foreign(program, call) or not code.op(call).kind().falls_through() {
    panic("the home frame made a call from the function that's being stepped")
  }

  @plant_exits(program, machine, goal, call, :home, edit code)
}

inline fn Planner.plant_exits(
  edit self,
  program: Program,
  machine: Machine,
  goal: Goal,
  start: Address,
  level: Level,
  edit code: Code,
) {
  spec before = plan_for(program, machine, goal, old code)
  proved require @stands_for(before)
  proved require level is :callee or not goal.aim().is_foreign(program.tree.scopes, start)
  claim @stands_for(before.on(code)) and code.adds_to_plan(old code)
  claim code.differs_only_in(old code, temporary_flag | found_flag | callee_seen_flag)
  claim before.on(code).may_leave(start, level)

  var may_return = level is :home and goal.scope is none
  if goal.may_end_in(level) {
    may_return |= @search(program, goal, start, goal.search_level(level), edit code)
  }

  if may_return { plant_return(machine, goal, edit code) }
  if goal.target is some(line) { plant_line(program, line, edit code) }
  prove before.on(code).guards_target()
  proof stays_complete(before, code)
}

inline fn plant_return(machine: Machine, goal: Goal, edit code: Code) {
  if goal.depth > 0 { code.plant(machine.returns[goal.depth - 1]) }
}

// Lets the machine pass this address from now on, at this level.
inline fn Planner.note_pause(
  edit self,
  address: Address,
  level: Level,
  edit code: Code,
  before: ProofOnly<Plan>,
) {
  proved require identical(code, before.code) and @stands_for(before)
  proved require before.is_quiet(address, level) and before.may_leave(address, level)
  claim @stands_for(before.on(code))
  claim code.adds(old code, address, level.paused_flag()) and code.has_setup_of(old code)

  code.mark(address, level.paused_flag())
  @queue.push(:pause(address))
  proof stays_complete(before, code)
}

// `forget_search` will find each flag that lasts as long as the goal.
pub spec fn Planner.has_listed_flags(self, code: Code) -> Bool {
  opaque

  claim if code.has_no_goal() { result }

  @has_listed_from(0, code)
}

// What it remembers of callees, from one step to the next, is true of this code.
pub spec fn Planner.knows(self, code: Code) -> Bool { @callees.is_true_of(code) }

// Nothing says that a stop is planted.
pub spec fn Planner.is_idle(self) -> Bool {
  not @callees.is_spent and @callees.has_given_nothing() and @carries_nothing()
}

pub spec fn Planner.carries_nothing(self) -> Bool { @carried.is_empty() }

pub spec fn Planner.covers_callees(self, code: Code) -> Bool {
  (if @callees.is_spent { has_stops_after_flags(code) }) and every at: Int {
    if @callees.has_given(at) { code.has(at, temporary_flag) }
  }
}

pub spec fn plan_for(program: Program, machine: Machine, goal: Goal, code: Code) -> Plan {
  Plan {
    program,
    code,
    aim: goal.aim(),
    return_address: machine.state().returns.get(goal.depth - 1),
  }
}

// The plan covers every exit, and this planner can add to it or drop it.
pub spec fn Planner.stands_for(self, plan: Plan) -> Bool {
  plan.is_complete()
    and @knows(plan.code)
    and @covers_callees(plan.code)
    and @has_listed_flags(plan.code)
    and @carried.is_sound(plan.program, plan.code)
    and has_flags_for(plan.program, plan.code.setup())
}
