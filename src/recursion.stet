// The rules for when a step carries its plan, when it drops it, and which stops its work lists.
//
// - A new goal usually drops the plan. On the way out of a recursion, that would have the same code
//   searched again for each call, so there the plan is carried on to the new goal.
// - A carried plan is dropped if its stops get in the way, since they would hold up each turn of a
//   loop. The step pays for that by running an instruction for each address of the old plan, and
//   until it has, it puts up with such stops.
// - The step's end drops any plan.
// - A plan's stops are listed when it's dropped.

import ./code { Code }
import ./goal { Goal }
import ./image { ScopeId }
import ./instruction { Address }
import ./machine { Machine }
import ./names { NameId }
import ./planner { must_see_move }
import ./scopes { ScopeTree }

// Once a recursion is found, the plan either has earlier goals' stops, or has just replaced one
// that had.
type Stage = not_found | carrying | planned_afresh

pub type Recursion {
  stage: Stage = :not_found,
  // These name the functions that the step has returned to, and the inlined calls that it has left.
  // Each is another call in the stack that it began with, so a repeat shows a recursion.
  names: Set<NameId> = Set(),
  // At this count of instructions, the step will have paid for the last plan that was in the way.
  paid_at: Int = 0,
  listed: Set<Address> = Set(),  // These are the stops of all the plans that were in the way.
}

pub fn Recursion.new() -> Recursion { Recursion {} }

// What becomes of a goal's plan when the step has a new one.
pub type Fate = carry | drop

// Records a change of goal, and decides the old plan's fate.
pub inline fn Recursion.record_new_goal(
  edit self,
  tree: ScopeTree,
  before: Goal,
  after: Goal,
) -> Fate {
  // The search for a goal that leaves a line has passed statements that the later goals are after.
  if before.line_to_leave is not none { return :drop }
  if @stage is :not_found {
    call = call_met(tree, before, after) else return :drop
    if @names.add(tree.name(call)) { return :drop }
  }

  @stage = :carrying
  :carry
}

// The inlined call that this change of goal leaves, or else the function that it returns to.
fn call_met(tree: ScopeTree, before: Goal, after: Goal) -> ScopeId? {
  scope = try after.scope
  if after.depth == before.depth and before.scope is some(left) {
    left
  } else {
    tree.function(scope)
  }
}

// What a step does about a pause that didn't change its goal. It has the machine pass the address
// by itself from now on, or lets it pause there again, or replaces the plan and then has it pass.
pub type Response = pass_from_now_on | pause_again | plan_afresh

// The pause may be for an earlier goal's stop, unless the machine would have paused without one.
pub inline fn Recursion.response_to_pause(
  self,
  machine: Machine,
  goal: Goal,
  code: Code,
  instructions: Int,
) -> Response {
  is_in_the_way =
    @stage is :carrying and code.has_stop(machine.pc) and not must_see_move(machine, goal, code)
  if not is_in_the_way { return :pass_from_now_on }
  if instructions < @paid_at { :pause_again } else { :plan_afresh }
}

// `cost` is what it would take to make the dropped plan again.
pub fn Recursion.record_fresh_plan(edit self, instructions: Int, cost: Int) {
  (@stage, @paid_at) = (:planned_afresh, instructions + cost)
}

// Why a plan is dropped.
pub type Cause = new_goal | in_the_way | end_of_step

// Adds a dropped plan's stops to the work's. Those of a plan that was in the way often come back,
// so each is left out if an earlier such plan had it too.
pub inline fn Recursion.list_stops(
  edit self,
  cause: Cause,
  stops: [Address],
  edit planted: List<Address>,
) {
  if cause is :in_the_way {
    for address in stops {
      if @listed.add(address) { planted.push(address) }
    }
  } else {
    planted.extend(stops)
  }
}
