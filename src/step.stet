// Takes a step from one pause of the machine to the next.

part proofs/step

import ./code { Code }
import ./flags { has_flags_for }
import ./goal { Goal, Level }
import ./instruction { Address }
import ./machine { Ending, Machine }
import ./op { found_flag, temporary_flag }
import ./plan { Plan, is_expected }
import ./planner { Planner, plan_for }
import ./program { Program }
import ./setup { Distance, Setup }
import ./state { State }
import ./trip { Trip }

// What a command did to the machine.
pub data Work {
  instructions: Int = 0,
  pauses: Int = 0,  // This counts the times that the machine stopped, including the last.
  planted: List<Address> = [],  // These temporary stops have all been removed again.
}

// `has_paused` says that the machine came to where it is with this same goal.
pub type Step { pub readonly goal: Goal, budget: Int, has_paused: Bool = false }

pub fn Step.new(goal: Goal, budget: Int) -> Step { Step { goal, budget } }

// Plans, and runs to the next pause. The step has to have passed the statements where it is.
pub inline fn Step.advance(
  edit self,
  program: Program,
  edit machine: Machine,
  edit code: Code,
  edit planner: Planner,
  edit work: Work,
) -> Ending? {
  proved require planner.knows(code) and planner.has_listed_flags(code)
  claim planner.knows(code)
    and planner.has_listed_flags(code)
    and code.differs_only_in_plan(old code)
  claim @goal.is_within(old @goal)

  move = planner.plan(program, machine, @goal, @has_paused, edit code)
  is_tail_call = move is :one_instruction and code.op(machine.pc).kind() is :tail_call
  limit = if move is :one_instruction { 1 } else { @budget - work.instructions }
  run = machine.run(code, limit, @goal.watch())
  work.instructions += run.instructions
  work.pauses += run.pauses
  if run.ending is some(ending) { return ending }

  next_goal = @goal.after_move(program, machine, is_tail_call)
  @has_paused = next_goal == @goal
  if not @has_paused { drop_plan(edit planner, edit code, edit work) }
  @goal = next_goal
  none
}

pub fn drop_plan(edit planner: Planner, edit code: Code, edit work: Work) {
  work.planted.extend(code.planted)
  planner.clear(edit code)
}
