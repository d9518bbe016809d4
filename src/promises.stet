// The terms that Session's claims are written in.

part of session

// What every command promises, however it ends.
spec fn Session.ended_cleanly(self, before: Session, stop: Stop) -> Bool {
  @code.has_no_plan()
    and @keeps_program_and_breakpoints_of(before)
    and @has_grounds_for(stop.reason)
    and @is_at(stop.position)
    and @has_heeded_breakpoints(before, stop)
}

// The code's table of skipped addresses, and its dead ends, may have been brought up to date.
spec fn Session.keeps_program_and_breakpoints_of(self, before: Session) -> Bool {
  identical(@program, before.program)
    and @has_breakpoint == before.has_breakpoint
    and @code.differs_only_in(before.code, callee_seen_flag)
}

// A step or a breakpoint leaves the machine at a statement's start, and a breakpoint was asked for.
spec fn Session.has_grounds_for(self, reason: Reason) -> Bool {
  if reason is :out_of_budget | :ended(_) { return true }
  @progress is :at_statement(index)
    and @program.statements.get(index)?.address == @machine.pc
    and @has_breakpoint.get(index) == (reason is :breakpoint)
    and any marker in @program.markers {
      marker.is_statement
        and statement_of(marker, @program.tree.scopes) == @program.statements[index]
    }
}

spec fn Session.is_at_start_of(self, image: Image, capacity: Capacity) -> Bool {
  @code.instructions == image.code
    and @program.tree.scopes == image.scopes
    and @program.markers == image.markers
    and keeps_order_of(@program.statements, image.markers, image.scopes)
    and @machine.pc == image.entry
    and @machine.depth() == 0
    and @machine.state().call_depth == capacity.call_depth
    and @machine.memory.size == capacity.memory_words
    and (every word in @machine.registers + @machine.memory { word == 0 })
    and @progress is :not_started
    and not @has_breakpoint.has(true)
    and @program.skips.list.is_empty()
}

spec fn Session.has_statement_on(self, file: Str, line: Line) -> Bool {
  any index in 0..@program.statements.size { @program.is_on_named_line(index, file, line) }
}

// Each statement on the line now has a breakpoint, or doesn't, and nothing else has changed.
spec fn Session.has_changed_line(
  self,
  before: Session,
  file: Str,
  line: Line,
  is_set: Bool,
) -> Bool {
  identical(@program, before.program)
    and identical(@machine, before.machine)
    and @progress == before.progress
    and @code.differs_only_in(before.code, breakpoint_flag)
    and every index, was_set in before.has_breakpoint {
      @has_breakpoint.get(index)
        == if @program.is_on_named_line(index, file, line) { is_set } else { was_set }
    }
}

spec fn Session.has_code_under(self, skip: Skip) -> Bool {
  any scope in @program.tree.scopes { skip.covers(scope) }
}

// The list now has the skip, or doesn't, and nothing else has changed.
spec fn Session.has_changed_skip(self, before: Session, skip: Skip, is_set: Bool) -> Bool {
  (skips, earlier) = (@program.skips.list, before.program.skips.list)
  if not @has_code_under(skip) or earlier.has(skip) == is_set { return identical(self, before) }
  is_changed_list(skips, earlier, skip, is_set)
    and @program.differs_only_in_skips(before.program)
    and identical(@machine, before.machine)
    and @progress == before.progress
    and @has_breakpoint == before.has_breakpoint
    and identical(@code, before.code)
}

spec fn Session.is_skipped(self, at: Arrival) -> Bool { @program.is_skipped(at.statement.scope) }

// A step only says `:stepped` in skipped code if it's in the frame and the scope where it began.
spec fn Session.has_kept_out_of_skips(self, before: Session, stop: Stop) -> Bool {
  if stop.reason is :stepped and @program.is_skipped(@scope()) {
    @machine.depth() == before.machine.depth() and @scope() == before.scope()
  }
}

// The command ended just where single stepping would have, with the machine in the same state.
spec fn Session.has_single_stepped(
  self,
  before: Session,
  aim: Aim,
  budget: Int,
  stop: Stop,
) -> Bool {
  count = stop.work.instructions
  @has_reason(stop.reason)
    and if before.progress is :ended(_) {
      count == 0 and @progress == before.progress and @machine.state() == before.machine.state()
    } else {
      @is_at_end_of(before.walk(aim), budget, count)
    }
}

spec fn Session.is_at_end_of(self, walk: Walk, budget: Int, count: Int) -> Bool {
  0 <= count <= budget
    and walk.gets_to(count)
    and @machine.state() == walk.state(count)
    and match @progress {
      :at_statement(index) => walk.stops_at(count, index)
      :mid_statement => walk.goes_on(count) and count == budget
      :ended(ending) => walk.ends_with(count, ending) and count < budget
      :not_started => false
    }
}

spec fn Session.has_reason(self, reason: Reason) -> Bool {
  match reason {
    :stepped => @progress is :at_statement(index) and @has_breakpoint.get(index) == false
    :breakpoint => @progress is :at_statement(index) and @has_breakpoint.get(index) == true
    :out_of_budget => @progress is :mid_statement
    :ended(ending) => @progress is :ended(same) and same == ending
  }
}

// The command passed no statement that it was after, and if it says `:stepped`, it's at one.
spec fn Session.is_at_first(
  self,
  before: Session,
  stop: Stop,
  is_wanted: fn(Arrival) -> Bool,
) -> Bool {
  last = stop.work.instructions
  (if stop.reason is :stepped {
    @progress is :at_statement(index)
      and is_wanted(Arrival { statement: @program.statements[index], index, count: last })
  })
    and every count in 0..last + 1 {
      every index, statement in @program.statements {
        if @has_passed(before, last, count, index) {
          not is_wanted(Arrival { statement, index, count })
        }
      }
    }
}

spec fn Session.has_heeded_breakpoints(self, before: Session, stop: Stop) -> Bool {
  last = stop.work.instructions
  every count in 0..last + 1 {
    every index, is_set in @has_breakpoint {
      not (is_set and @has_passed(before, last, count, index))
    }
  }
}

// Whether the command came to this statement after `count` instructions, and didn't stop at it.
// It ran `last` instructions in all.
spec fn Session.has_passed(self, before: Session, last: Int, count: Int, index: Int) -> Bool {
  @program.statements.get(index) is some(statement)
    and statement.address == before.machine.state().after(before.code.instructions, count).pc
    and (count > 0 or index >= before.passed())
    and (count < last or if @progress is :at_statement(current) { index < current })
}

spec fn Session.origin(self) -> Origin {
  Origin {
    scopes: @program.tree.scopes,
    statements: @program.statements,
    code: @code.instructions,
    start: @machine.state(),
    first_unpassed: @passed(),
    scope: @scope(),
    line: @line(),
  }
}

spec fn Session.walk(self, aim: Aim) -> Walk {
  Walk {
    program: @program,
    code: @code.instructions,
    has_breakpoint: @has_breakpoint,
    start: @machine.state(),
    first_aim: aim,
    first_unpassed: @passed(),
  }
}

spec fn Session.aim_past_line(self, enters_calls: Bool) -> Aim {
  Aim {
    depth: @machine.depth(),
    scope: @scope(),
    line_to_leave: @line(),
    enters_calls,
    is_exempt: true,
  }
}

spec fn Session.aim_at_caller(self) -> Aim {
  caller = caller_of(@program.tree.scopes, @scope())
  scope = if caller is some(id) { @program.unskipped_from(id) } else { none }
  Aim { depth: @machine.depth(), scope, line_to_leave: none, enters_calls: false, is_exempt: false }
}

spec fn Session.aim_at_line(self, file: Str, line: Line) -> Aim {
  Aim { ..run_on.aim(), target: @program.find_line(file, line) }
}

spec fn Session.is_at(self, position: Position) -> Bool {
  @program.tree.scopes.get(@scope()) is some(scope)
    and position.function == scope.function
    and position.file == scope.file
    and position.line == @line()
}

spec fn Session.scope(self) -> Int {
  match @progress {
    :not_started => function_at(@program.tree.scopes, @machine.pc)
    :at_statement(index) => @program.statements[index].scope
    :mid_statement | :ended(_) => scope_at(@program.tree.scopes, @machine.pc)
  }
}

spec fn Session.line(self) -> Line? {
  match @progress {
    :not_started => none
    :at_statement(index) => @program.statements[index].line
    :mid_statement | :ended(_) => @program.layout.line_at(@machine.pc)
  }
}

// Any statement at the machine's address that's before this position has been reached already.
spec fn Session.passed(self) -> Int {
  match @progress {
    :not_started => 0
    :at_statement(index) => index + 1
    :mid_statement | :ended(_) => @program.statements.size
  }
}

// From `start` on, the address's statements begin at `first`, if it has any.
spec fn is_first(program: Program, address: Int, start: Int, first: Int?) -> Bool {
  (if first is some(index) { start <= index <= program.statements.size })
    and every index, statement in program.statements {
      if index >= start and statement.address == address {
        first is some(found)
          and 0 <= found <= index
          and program.statements[found].address == address
      }
    }
}

spec fn Session.may_begin(self, goal: Goal) -> Bool {
  goal.aim().is_run_on()
    or (goal.depth == @machine.depth()
      and not goal.aim().is_foreign(@program.tree.scopes, @machine.pc))
}
