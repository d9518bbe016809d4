// Takes a step from one pause of the machine to the next. recursion.stet decides what becomes of
// its plan on the way.

part proofs/step

import ./aim { Aim }
import ./code { Code }
import ./flags { has_breakpoint_flags, has_flags_for, has_skips_of }
import ./goal { Goal, Level }
import ./instruction { Address }
import ./machine { Ending, Machine, Run }
import ./meaning { function_of }
import ./op { breakpoint_flag, found_flag, paused_at_home_flag, temporary_flag }
import ./plan { Plan, is_expected, keeps_callee_stops }
import ./planner { Planner, plan_for }
import ./program { Program }
import ./recursion { Cause, Recursion }
import ./setup { Distance, Setup }
import ./state { State }
import ./trip { Trip }
import ./walk { Walk }

// What a command did to the machine.
pub data Work {
  instructions: Int = 0,
  pauses: Int = 0,  // This counts the times that the machine stopped, including the last.
  planted: List<Address> = [],  // These temporary stops have all been removed again.
}

// `has_paused` says that the machine came to where it is with this same goal.
pub type Step {
  pub readonly goal: Goal,
  pub readonly budget: Int,
  pub readonly has_paused: Bool = false,
  recursion: Recursion = Recursion(),
}

pub fn Step.new(goal: Goal, budget: Int) -> Step { Step { goal, budget } }

// Plans, and runs to the next pause. The step has to have passed the statements where it is.
pub inline fn Step.advance(
  edit self,
  program: Program,
  edit machine: Machine,
  edit code: Code,
  edit planner: Planner,
  edit work: Work,
  walk: ProofOnly<Walk>,
) -> Ending? {
  proved require is_walk_of(walk, program, code) and @is_ready(program, machine, code, planner)
  proved require walk.leaves(work.instructions, machine.state(), @goal.aim())
  proved require work.instructions < @budget
  proved require if @has_paused {
    plan_for(program, machine, @goal, code).is_quiet(machine.pc, @goal.level(machine))
  }

  claim planner.knows(code)
    and planner.has_listed_flags(code)
    and code.differs_only_in_plan(old code)
  claim if result is some(ending) {
    walk.leaves(work.instructions, machine.state(), @goal.aim())
      and walk.ends_with(work.instructions, ending)
      and work.instructions < @budget
  } else {
    walk.is_at(work.instructions, machine.state(), @goal.aim())
      and @is_ready(program, machine, code, planner)
      and old work.instructions < work.instructions <= @budget
  }

  var may_pass_here = false
  if @has_paused {
    response = @recursion.response_to_pause(machine, @goal, code, work.instructions)
    if response is :plan_afresh {
      @plan_afresh(program, machine, edit code, edit planner, edit work)
    }

    may_pass_here = response is not :pause_again
  }

  spec before = plan_for(program, machine, @goal, code)
  move = planner.plan(program, machine, @goal, may_pass_here, edit code)
  proof more_stops_cover_it_too(before, code, machine.state())

  is_tail_call = move is :one_instruction and code.op(machine.pc).kind() is :tail_call
  limit = if move is :one_instruction { 1 } else { @budget - work.instructions }
  run = run_planned(
    edit machine,
    code,
    limit,
    @goal,
    proof_only(before.on(code)),
    walk,
    proof_only(work.instructions),
  )
  work.instructions += run.instructions
  work.pauses += run.pauses
  if run.ending is some(ending) { return ending }

  next_goal = @goal.after_move(program, machine, is_tail_call)
  prove if is_tail_call { next_goal != @goal }
  prove if next_goal == @goal { @is_ready(program, machine, code, planner) }
  prove next_goal == @goal or next_goal.depth == machine.depth()
  @has_paused = true
  @set_goal(
    program,
    machine,
    next_goal,
    edit code,
    edit planner,
    edit work,
    proof_only(before.on(code)),
  )
  none
}

// If the goal is a new one, this drops what was planned for the old, or carries it on.
pub inline fn Step.set_goal(
  edit self,
  program: Program,
  machine: Machine,
  goal: Goal,
  edit code: Code,
  edit planner: Planner,
  edit work: Work,
  before: ProofOnly<Plan>,
) {
  proved require identical(before.program, program) and identical(before.code, code)
  proved require before.aim == @goal.aim() and planner.stands_for(before)
  proved require goal.enters_calls == @goal.enters_calls and goal.target == @goal.target
  claim @goal == goal and @budget == old @budget and work.instructions == old work.instructions
  claim code.differs_only_in_plan(old code)
  claim if goal == old @goal {
    identical(self, old self) and identical(code, old code) and identical(planner, old planner)
  } else {
    planner.stands_for(plan_for(program, machine, goal, code))
      and code.lacks(paused_at_home_flag)
      and not @has_paused
  }

  if goal == @goal { return }

  match @recursion.record_new_goal(program.tree, @goal, goal) {
    :carry => planner.carry(program, machine, goal, edit code, before)
    :drop => @drop_plan(:new_goal, edit code, edit planner, edit work)
  }

  (@goal, @has_paused) = (goal, false)
}

// Drops a carried plan that's in the way. If the machine is in a call, the home frame's part of the
// new plan is made here, since no pause will come before that call returns.
inline fn Step.plan_afresh(
  edit self,
  program: Program,
  machine: Machine,
  edit code: Code,
  edit planner: Planner,
  edit work: Work,
) {
  spec before = plan_for(program, machine, old @goal, old code)
  proved require @is_ready(program, machine, code, planner)
  claim @is_ready(program, machine, code, planner) and code.differs_only_in_plan(old code)
  claim @goal == old @goal and @budget == old @budget and work.instructions == old work.instructions

  @recursion.record_fresh_plan(work.instructions, planner.cost())
  @drop_plan(:in_the_way, edit code, edit planner, edit work)
  if @goal.level(machine) is :callee { planner.plan_after_call(program, machine, @goal, edit code) }
  proof a_fresh_plan_covers_it(before, code, machine.state())
}

// Lists the plan's stops in the work, and removes them. Step into leaves its callees' exits planted
// until it ends.
pub inline fn Step.drop_plan(
  edit self,
  cause: Cause,
  edit code: Code,
  edit planner: Planner,
  edit work: Work,
) {
  proved require planner.knows(code) and planner.has_listed_flags(code)
  proved require cause is :end_of_step or planner.covers_callees(code)
  claim @goal == old @goal and @budget == old @budget and work.instructions == old work.instructions
  claim code.differs_only_in_plan(old code) and code.has_no_goal()
  claim planner.knows(code) and planner.covers_callees(code) and planner.carries_nothing()
  claim if cause is :end_of_step {
    code.has_no_plan() and planner.is_idle()
  } else {
    if @goal.enters_calls { keeps_callee_stops(code, old code) }
  }

  @recursion.list_stops(cause, code.planted, edit work.planted)
  if @goal.enters_calls and cause is not :end_of_step {
    planner.drop_all_but_callee_exits(edit code)
  } else {
    planner.drop_all(edit code)
  }
}

inline fn run_planned(
  edit machine: Machine,
  code: Code,
  limit: Int,
  goal: Goal,
  plan: ProofOnly<Plan>,
  walk: ProofOnly<Walk>,
  done: ProofOnly<Int>,
) -> Run {
  spec start = (old machine).state()
  spec is_tail_call = is_at_junction(plan, start) and code.setup().kind(start.pc) is :tail_call
  proved require identical(code, plan.code) and plan.aim == goal.aim() and plan.is_complete()
  proved require is_walk_of(walk, plan.program, code) and may_go_on(plan, start)
  proved require walk.leaves(done, start, plan.aim)
  proved require limit == 1 or (plan.heeds_tail_calls() and not is_at_junction(plan, start))
  claim if result.ending is some(ending) {
    walk.leaves(done + result.instructions, machine.state(), plan.aim)
      and walk.ends_with(done + result.instructions, ending)
      and result.instructions < limit
  } else {
    spec aim = plan.aim.after(plan.program, machine.state(), is_tail_call)
    walk.is_at(done + result.instructions, machine.state(), aim)
      and 1 <= result.instructions <= limit
      and (if is_tail_call { machine.depth() == start.depth() })
      and if machine.depth() >= goal.depth { covers_stack(plan, machine.state()) }
  }

  spec trip = Trip { code, watch: goal.watch(), start, limit }
  run = machine.run(code, limit, goal.watch())
  proof if run.ending is none {
    moves_by_its_kind(code.setup(), start)
    the_walk_arrives(walk, done, plan, trip, run.instructions, machine.state())
  } else {
    the_walk_goes_on(walk, done, plan, trip, run.instructions)
  }

  run
}

// What's planned so far holds good from where the machine is.
pub spec fn Step.is_ready(
  self,
  program: Program,
  machine: Machine,
  code: Code,
  planner: Planner,
) -> Bool {
  plan = plan_for(program, machine, @goal, code)
  planner.stands_for(plan)
    and plan.heeds_tail_calls()
    and covers_stack(plan, machine.state())
    and (@goal.level(machine) is :callee
      or not plan.aim.is_foreign(program.tree.scopes, machine.pc))
}

// The walk is through this program, and the code has its statements and breakpoints.
pub spec fn is_walk_of(walk: Walk, program: Program, code: Code) -> Bool {
  identical(walk.program, program)
    and walk.code == code.instructions
    and has_flags_for(program, code.setup())
    and has_skips_of(program, code.setup())
    and has_breakpoint_flags(program, walk.has_breakpoint, code)
}
