// Drops a plan, or carries it on to a new goal. recursion.stet decides which.
//
// A plan is its stops, and the flags that its search and its pauses left in the code.
// - `drop_all` removes every stop and flag.
// - `drop_all_but_callee_exits` does too, but leaves the stops that any callee needs.
// - `carry` removes no stop, and only the pauses' flags.

part of planner

// What it would take to make the plan again. That leaves out callees, which are remembered.
pub fn Planner.cost(self) -> Int { @found_count + @carried.scope_count() }

// Leaves nothing of the plan, or of what the step has spent on callees.
pub fn Planner.drop_all(edit self, edit code: Code) {
  claim code.differs_only_in_plan(old code) and @is_idle()
  claim if (old self).has_listed_flags(old code) { code.has_no_plan() }
  claim if (old self).knows(old code) { @knows(code) }

  @forget_search(edit code)
  @callees.end_step(edit code)
  code.remove_temporary()
}

// This is for a step into that goes on. A callee's exits are exits for each of its goals, so they
// keep their stops, and aren't planted again for each call that returns.
pub fn Planner.drop_all_but_callee_exits(edit self, edit code: Code) {
  proved require @knows(code) and @has_listed_flags(code) and @covers_callees(code)
  claim code.differs_only_in_plan(old code) and code.has_no_goal()
  claim @knows(code) and @covers_callees(code) and @carries_nothing()
  claim keeps_callee_stops(code, old code)

  @forget_search(edit code)
  code.keep_only_exits()
  proof paths_lead_to_exits(code.setup())
}

// Carries the search and its stops on to a new goal, and adds the stops that they lack for that.
pub fn Planner.carry(
  edit self,
  program: Program,
  machine: Machine,
  goal: Goal,
  edit code: Code,
  before: ProofOnly<Plan>,
) {
  proved require identical(before.program, program) and identical(before.code, code)
  proved require @stands_for(before) and before.aim.line_to_leave is none
  proved require goal.enters_calls == before.aim.enters_calls and goal.target == before.aim.target
  claim @stands_for(plan_for(program, machine, goal, code)) and code.differs_only_in_plan(old code)
  claim code.lacks(paused_at_home_flag)

  for done, visit in @queue {
    invariant code.has_setup_of(old code) and code.keeps(old code, temporary_flag)
    invariant code.differs_only_in(old code, temporary_flag | pause_flags)
    invariant @carried.is_sound(program, code) and @has_listed_from(done, code)

    match visit {
      :home(address) | :foreign(address) => @carried.add(program, address, edit code)
      :pause(address) => code.unmark(address, pause_flags)
      :callee(_) | :replay(_) => {}
    }
  }

  @queue.clear()
  @carried.watch(program, goal, edit code)
  plant_return(machine, goal, edit code)
  proof the_search_still_holds(before, plan_for(program, machine, goal, code), @carried)
}

// Clears the flags, and touches no stop. Both ways to drop a plan begin with this.
inline fn Planner.forget_search(edit self, edit code: Code) {
  claim code.has_setup_of(old code) and code.differs_only_in(old code, goal_flags)
  claim if (old self).has_listed_flags(old code) { code.has_no_goal() }
  claim @carries_nothing() and @callees.has_given_nothing()
  claim @callees.is_spent == old @callees.is_spent
  claim if (old self).knows(old code) { @knows(code) }

  for done, visit in @queue {
    invariant if (old self).has_listed_flags(old code) {
      every at: Int {
        if has_goal_flag(code, at) {
          is_found_by(@queue, done, at) or is_pause_in(@queue, done, at) or @carried.has(at)
        }
      }
    }

    if visit is :home(address) | :foreign(address) | :pause(address) {
      code.unmark(address, goal_flags)
    }
  }

  @queue.clear()
  @carried.forget(edit code)
  @callees.end_plan()
  @found_count = 0
}
