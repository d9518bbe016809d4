// What a search has done at each turn.

part of planner

spec fn has_goal_flag(code: Code, at: Int) -> Bool {
  code.has(at, found_flag)
    or code.has(at, paused_at_home_flag)
    or code.has(at, paused_in_callee_flag)
}

spec fn is_listed(queue: [Visit], start: Int, at: Int) -> Bool {
  any turn, visit in queue {
    turn >= start
      and visit is :home(address) | :foreign(address) | :pause(address)
      and address == at
  }
}

// A search only adds stops and visits, and each address that it finds gets a visit.
spec fn Planner.extends(self, code: Code, before: Planner, old_code: Code) -> Bool {
  code.has_setup_of(old_code)
    and code.differs_only_in(old_code, temporary_flag | found_flag | no_exit_flag)
    and code.keeps(old_code, temporary_flag)
    and code.keeps(old_code, found_flag)
    and (if before.knows(old_code) { @knows(code) })
    and before.queue.is_prefix_of(@queue)
    and every at: Int {
      if code.has(at, found_flag) and not old_code.has(at, found_flag) {
        any turn in before.queue.size..@queue.size {
          @queue[turn] is :home(address) | :foreign(address) and address == at
        }
      }
    }
}
