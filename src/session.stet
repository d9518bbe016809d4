// One run of a program under the debugger.

import ./aim { Aim }
import ./callers { Callers }
import ./code { Code }
import ./flags { has_breakpoint_flags, has_flags_for, mark_borders, mark_statements }
import ./goal { Goal, run_on }
import ./image { Image, Invalid, Line, ScopeId }
import ./instruction { Address }
import ./layout { Place }
import ./machine { Capacity, Ending, Machine }
import ./meaning { caller_of, function_at, is_inside, scope_at }
import ./op { breakpoint_flag, statement_flag }
import ./planner { Planner }
import ./program { Frame, Position, Program, keeps_order_of }
import ./scopes { index_scopes }
import ./step { Step, Work, drop_plan, is_walk_of }
import ./walk { Walk }

// The most instructions that one command may run.
pub type Budget = Int where it >= 1

const unlimited: Budget = Int.max_value()

pub type Reason = stepped | breakpoint | out_of_budget | ended(Ending)

// Why and where a command ended.
pub data Stop { reason: Reason, position: Position, work: Work }

pub data NoStatement { file: Text, line: Line }

NoStatement is Shown {
  fn text(self) -> Text { "no statement starts at {@file}:{@line}" }
}

// Several statements can start at one address, so the address alone doesn't say where a run is.
type Progress = not_started | at_statement(Size) | mid_statement | ended(Ending)

pub type Session {
  program: Program,
  machine: Machine,
  code: Code,
  planner: Planner,
  callers: Callers = Callers(),
  has_breakpoint: List<Bool>,  // This has an item for each statement.
  progress: Progress = :not_started,
}
  claim has_flags_for(@program, @code.setup())
  claim has_breakpoint_flags(@program, @has_breakpoint, @code)
  // Nothing that a step plants or flags outlives it.
  claim @code.has_no_plan()
  claim @planner.knows(@code)
  claim if @progress is :at_statement(index) {
    @program.statement_at(@machine.pc, index) is not none
  }

// Checks and loads a program. Nothing runs until the first command.
pub fn Session.new(take image: Image, capacity: Capacity = Capacity {}) -> Session fails Invalid {
  claim if succeeds { result.is_at_start_of(image) }

  Image { code: instructions, scopes, markers, entry } = take image
  size = instructions.size
  if max(size, max(scopes.size, markers.size)) > u32.max_value() { fail :too_large }
  if entry >= size { fail :entry_outside_code }

  // Each part of the image is freed before the next is converted, and the scopes free the most. But
  // a fault in the code is the one to report.
  (tree, spans) = index_scopes(take scopes) catch invalid {
    _ = Code(take instructions)
    fail invalid
  }

  var code = Code(take instructions)
  mark_borders(edit code, tree, spans)
  program = Program(tree, spans, markers, size)
  mark_statements(edit code, program)
  prove code.lacks(breakpoint_flag)
  Session {
    machine: Machine(entry, capacity),
    code,
    planner: Planner(),
    has_breakpoint: List.filled(program.statements.size, false),
    program,
  }
}

// Runs to a statement on another line of the current function, or to any statement of a caller.
pub fn Session.next_line(edit self, budget: Budget = unlimited) -> Stop {
  claim @ended_cleanly(old self, result)
  claim if result.reason is :stepped {
    @is_no_deeper_than(old @machine.depth(), (old self).place().scope)
  }

  claim @has_single_stepped(old self, (old self).aim_past_line(false), budget, result)

  @step(@leave_line(), budget)
}

// Runs to the first statement that isn't on the current line of the current call.
pub fn Session.step_into(edit self, budget: Budget = unlimited) -> Stop {
  claim @ended_cleanly(old self, result)
  claim @has_single_stepped(old self, (old self).aim_past_line(true), budget, result)

  @step(Goal { ..@leave_line(), enters_calls: true }, budget)
}

// Runs out of the current call, inlined or not, to the next statement of a caller.
pub fn Session.finish(edit self, budget: Budget = unlimited) -> Stop {
  claim @ended_cleanly(old self, result)
  claim if result.reason is :stepped {
    @is_no_deeper_than(old @machine.depth(), (old self).inlined_into())
  }

  claim @has_single_stepped(old self, (old self).aim_at_caller(), budget, result)

  @step(Goal { depth: @machine.depth(), scope: @inlined_into() }, budget)
}

// Runs until a breakpoint is hit or the program ends.
pub fn Session.resume(edit self, budget: Budget = unlimited) -> Stop {
  claim @ended_cleanly(old self, result)
  claim result.reason is not :stepped
  claim @has_single_stepped(old self, run_on.aim(), budget, result)

  @step(run_on, budget)
}

// Stops at every statement on this line, in every inlined copy of it.
pub fn Session.add_breakpoint(edit self, file: Str, line: Line) fails NoStatement {
  claim succeeds == @has_statement_on(file, line)
  claim @has_changed_line(old self, file, line, true)

  @set_breakpoint(file, line, true)
}

pub fn Session.remove_breakpoint(edit self, file: Str, line: Line) fails NoStatement {
  claim succeeds == @has_statement_on(file, line)
  claim @has_changed_line(old self, file, line, false)

  @set_breakpoint(file, line, false)
}

pub fn Session.position(self) -> Position { @program.position(@place()) }

// The calls in progress, innermost first, including the inlined ones.
pub fn Session.stack(self) -> List<Frame> {
  var frames = List<Frame>()
  frames.reserve_exact(max(@callers.size(), @machine.depth()) + 4)  // Most stacks fit in this.
  @program.add_frames(@place(), edit frames)
  @callers.add_frames(@program, @machine.returns, edit frames)
  frames
}

// The addresses that have a stop of any kind, in order.
pub fn Session.stop_addresses(self) -> List<Address> {
  var addresses = List<Address>()
  for address in 0..@code.ops.size {
    if @code.has_stop(u32(address)) { addresses.push(u32(address)) }
  }

  addresses
}

// The machine's registers and memory, which may be changed between commands.
pub fn Session.registers(self) -> edit [Int] { @machine.registers[..] }
pub fn Session.memory(self) -> edit [Int] { @machine.memory[..] }

fn Session.place(self) -> Place {
  claim result.scope == @scope() and result.line == @line()

  address = @machine.pc
  match @progress {
    :not_started => Place { address, scope: @program.function_at(address), line: none }
    :at_statement(index) => @program.statements[index].place()
    :mid_statement | :ended(_) => @program.layout.place_of(address)
  }
}

fn Session.inlined_into(self) -> ScopeId? { @program.tree.inlined_at(@place().scope)?.scope }

fn Session.set_breakpoint(edit self, file: Str, line: Line, is_set: Bool) fails NoStatement {
  claim succeeds == @has_statement_on(file, line)
  claim @has_changed_line(old self, file, line, is_set)

  statements = @program.statements_on(file, line)
  if statements.is_empty() { fail NoStatement { file, line } }
  for done, index in statements {
    invariant @code.differs_only_in(old @code, breakpoint_flag) and @code.has_setup_of(old @code)
    invariant has_breakpoint_flags(@program, @has_breakpoint, @code)
    invariant every each in statements[..done] { @has_breakpoint.get(each) == is_set }
    invariant every each, was_set in old @has_breakpoint {
      @program.is_on(each, file, line) or @has_breakpoint.get(each) == was_set
    }

    @has_breakpoint[index] = is_set

    // Another line's breakpoint may share the address.
    address = @program.statements[index].address
    @code.set_breakpoint(address, @program.any_statement(address, each => @has_breakpoint[each]))
  }
}

fn Session.leave_line(self) -> Goal {
  place = @place()
  Goal { depth: @machine.depth(), scope: place.scope, skipped_line: place.line }
}

fn Session.step(edit self, goal: Goal, budget: Budget) -> Stop {
  proved require @may_begin(goal)
  claim @ended_cleanly(old self, result)
    and @has_single_stepped(old self, goal.aim(), budget, result)
  claim if result.reason is :stepped and not goal.enters_calls {
    @is_no_deeper_than(goal.depth, goal.scope)
  }

  var work = Work {}
  if @progress is not :ended(_) { @run(goal, budget, edit work) }
  @callers.update(@program, @machine.returns)
  Stop { reason: @reason(), position: @position(), work }
}

fn Session.run(edit self, goal: Goal, budget: Budget, edit work: Work) {
  spec walk = (old self).walk(goal.aim())
  proved require work.instructions == 0 and @may_begin(goal)
  claim @keeps_setup_of(old self) and @is_at_end_of(walk, budget, work.instructions)
  claim if @has_reason(:stepped) and not goal.enters_calls {
    @is_no_deeper_than(goal.depth, goal.scope)
  }

  var step = Step(goal, budget), first = @first_unpassed(), progress = Progress.mid_statement
  loop {
    invariant @code.differs_only_in_plan(old @code) and is_walk_of(walk, @program, @code)
    invariant step.goal.is_within(goal)
    invariant step.is_ready(@program, @machine, @code, @planner)
    invariant step.budget == budget and (work.instructions > 0 or step == Step(step.goal, budget))
    invariant walk.is_at(work.instructions, @machine.state(), step.goal.aim())
    invariant work.instructions <= budget and progress is :mid_statement
    invariant is_first(@program, @machine.pc, walk.unpassed(work.instructions), first)

    stop = statement_to_stop_at(
      @program,
      @has_breakpoint,
      @machine,
      step.goal,
      first,
      proof_only(walk),
      proof_only(work.instructions),
    )
    if stop is some(index) {
      progress = :at_statement(index)
      break
    }

    if work.instructions >= budget { break }

    outcome =
      step.advance(@program, edit @machine, edit @code, edit @planner, edit work, proof_only(walk))
    if outcome is some(ending) {
      progress = :ended(ending)
      break
    }

    first = first_at(@program, @code, @machine.pc)
  }

  drop_plan(edit @planner, edit @code, edit work)
  @progress = progress
}

fn Session.reason(self) -> Reason {
  match @progress {
    :at_statement(index) => if @has_breakpoint[index] { :breakpoint } else { :stepped }
    :ended(ending) => :ended(ending)
    :not_started | :mid_statement => :out_of_budget
  }
}

// The position of the first statement at the address, if it has any.
fn first_at(program: Program, code: Code, address: Address) -> Size? {
  proved require has_flags_for(program, code.setup())
  claim is_first(program, address, 0, result)

  if code.op(address).has(statement_flag) { program.first_statement(address) } else { none }
}

// The same at the machine's address, leaving out those that earlier commands reached.
fn Session.first_unpassed(self) -> Size? {
  claim is_first(@program, @machine.pc, @passed(), result)

  match @progress {
    :not_started => first_at(@program, @code, @machine.pc)
    :at_statement(index) => index + 1
    :mid_statement | :ended(_) => none
  }
}

// Goes through the statements at the machine's address, until one is a reason to stop.
fn statement_to_stop_at(
  program: Program,
  has_breakpoint: [Bool],
  machine: Machine,
  goal: Goal,
  first: Size?,
  walk: ProofOnly<Walk>,
  count: ProofOnly<Int>,
) -> Size? {
  proved require identical(walk.program, program) and walk.has_breakpoint == has_breakpoint
  proved require walk.is_at(count, machine.state(), goal.aim())
  proved require is_first(program, machine.pc, walk.unpassed(count), first)
  claim if result is some(found) { walk.stops_at(count, found) } else { walk.goes_on(count) }

  level = goal.level(machine)
  var index = try first
  while program.statement_at(machine.pc, index) is some(statement) {
    invariant first is some(start) and start <= index
    invariant every earlier in 0..index { not walk.may_stop_at(count, earlier) }

    if has_breakpoint[index] or goal.accepts(program.tree, statement, level) { return index }
    index += 1
  }

  none
}

// The claims above are written in these terms.

// What every command promises, however it ends.
spec fn Session.ended_cleanly(self, before: Session, stop: Stop) -> Bool {
  @code.has_no_plan() and @keeps_setup_of(before) and @has_grounds_for(stop.reason)
}

spec fn Session.keeps_setup_of(self, before: Session) -> Bool {
  identical(@program, before.program)
    and @has_breakpoint == before.has_breakpoint
    and @code.has_setup_of(before.code)
}

// A step or a breakpoint leaves the machine at a statement's start, and a breakpoint was asked for.
spec fn Session.has_grounds_for(self, reason: Reason) -> Bool {
  if reason is :out_of_budget | :ended(_) { return true }
  @progress is :at_statement(index)
    and @program.statements.get(index)?.address == @machine.pc
    and @has_breakpoint.get(index) == (reason is :breakpoint)
}

// The run is in a shallower machine frame, or else in this scope or one that it was inlined into.
spec fn Session.is_no_deeper_than(self, depth: Int, scope: ScopeId?) -> Bool {
  if @machine.depth() != depth { return @machine.depth() < depth }
  scope is some(limit) and is_inside(@program.tree.scopes, limit, @scope())
}

spec fn Session.is_at_start_of(self, image: Image) -> Bool {
  @code.instructions == image.code
    and @program.tree.scopes == image.scopes
    and @program.markers == image.markers
    and keeps_order_of(@program.statements, image.markers, image.scopes)
    and @machine.pc == image.entry
    and @machine.depth() == 0
    and @progress is :not_started
    and not @has_breakpoint.has(true)
}

spec fn Session.has_statement_on(self, file: Str, line: Line) -> Bool {
  any index in 0..@program.statements.size { @program.is_on(index, file, line) }
}

// Each statement on the line now has a breakpoint, or doesn't, and nothing else has changed.
spec fn Session.has_changed_line(
  self,
  before: Session,
  file: Str,
  line: Line,
  is_set: Bool,
) -> Bool {
  identical(@program, before.program)
    and identical(@machine, before.machine)
    and @progress == before.progress
    and @code.differs_only_in(before.code, breakpoint_flag)
    and every index, was_set in before.has_breakpoint {
      @has_breakpoint.get(index) == if @program.is_on(index, file, line) { is_set } else { was_set }
    }
}

// The command ended just where single stepping would have, with the machine in the same state.
spec fn Session.has_single_stepped(
  self,
  before: Session,
  aim: Aim,
  budget: Int,
  stop: Stop,
) -> Bool {
  count = stop.work.instructions
  @has_reason(stop.reason)
    and if before.progress is :ended(_) {
      count == 0 and @progress == before.progress and @machine.state() == before.machine.state()
    } else {
      @is_at_end_of(before.walk(aim), budget, count)
    }
}

spec fn Session.is_at_end_of(self, walk: Walk, budget: Int, count: Int) -> Bool {
  0 <= count <= budget
    and walk.gets_to(count)
    and @machine.state() == walk.state(count)
    and match @progress {
      :at_statement(index) => walk.stops_at(count, index)
      :mid_statement => walk.goes_on(count) and count == budget
      :ended(ending) => walk.ends_with(count, ending) and count < budget
      :not_started => false
    }
}

spec fn Session.has_reason(self, reason: Reason) -> Bool {
  match reason {
    :stepped => @progress is :at_statement(index) and @has_breakpoint.get(index) == false
    :breakpoint => @progress is :at_statement(index) and @has_breakpoint.get(index) == true
    :out_of_budget => @progress is :mid_statement
    :ended(ending) => @progress is :ended(same) and same == ending
  }
}

spec fn Session.walk(self, aim: Aim) -> Walk {
  Walk {
    program: @program,
    code: @code.instructions,
    has_breakpoint: @has_breakpoint,
    start: @machine.state(),
    first_aim: aim,
    first_unpassed: @passed(),
  }
}

spec fn Session.aim_past_line(self, enters_calls: Bool) -> Aim {
  Aim { depth: @machine.depth(), scope: @scope(), skipped_line: @line(), enters_calls }
}

spec fn Session.aim_at_caller(self) -> Aim {
  scope = caller_of(@program.tree.scopes, @scope())
  Aim { depth: @machine.depth(), scope, skipped_line: none, enters_calls: false }
}

spec fn Session.scope(self) -> Int {
  match @progress {
    :not_started => function_at(@program.tree.scopes, @machine.pc)
    :at_statement(index) => @program.statements[index].scope
    :mid_statement | :ended(_) => scope_at(@program.tree.scopes, @machine.pc)
  }
}

// Away from a statement's start, it's only tested that the layout has the right line.
spec fn Session.line(self) -> Line? {
  match @progress {
    :not_started => none
    :at_statement(index) => @program.statements[index].line
    :mid_statement | :ended(_) => @program.layout.place_of(@machine.pc).line
  }
}

// Any statement at the machine's address that's before this position has been reached already.
spec fn Session.passed(self) -> Int {
  match @progress {
    :not_started => 0
    :at_statement(index) => index + 1
    :mid_statement | :ended(_) => @program.statements.size
  }
}

// From `start` on, the address's statements begin at `first`, if it has any.
spec fn is_first(program: Program, address: Int, start: Int, first: Int?) -> Bool {
  (if first is some(index) { index >= start }) and every index, statement in program.statements {
    if index >= start and statement.address == address {
      first is some(found) and 0 <= found <= index and program.statements[found].address == address
    }
  }
}

spec fn Session.may_begin(self, goal: Goal) -> Bool {
  goal == run_on
    or (goal.depth == @machine.depth()
      and not goal.aim().is_foreign(@program.tree.scopes, @machine.pc))
}
