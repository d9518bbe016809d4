// One run of a program under the debugger.

import ./callers { Callers }
import ./code { Code }
import ./flags { has_breakpoint_flags, has_flags_for, mark_borders, mark_statements }
import ./goal { Goal, run_on }
import ./image { Image, Invalid, Line, ScopeId }
import ./instruction { Address }
import ./layout { Place }
import ./machine { Capacity, Ending, Machine }
import ./op { breakpoint_flag, statement_flag }
import ./planner { Planner }
import ./program { Frame, Position, Program, keeps_order_of }
import ./scopes { index_scopes }
import ./step { Step, Work, drop_plan }

// The most instructions that one command may run.
pub type Budget = Int where it >= 1

const unlimited: Budget = Int.max_value()

pub type Reason = stepped | breakpoint | out_of_budget | ended(Ending)

// Why and where a command ended.
pub data Stop { reason: Reason, position: Position, work: Work }

pub data NoStatement { file: Text, line: Line }

NoStatement is Shown {
  fn text(self) -> Text { "no statement starts at {@file}:{@line}" }
}

// Several statements can start at one address, so the address alone doesn't say where a run is.
type Progress = not_started | at_statement(Size) | mid_statement | ended(Ending)

pub type Session {
  program: Program,
  machine: Machine,
  code: Code,
  planner: Planner,
  callers: Callers = Callers(),
  has_breakpoint: List<Bool>,  // This has an item for each statement.
  progress: Progress = :not_started,
}
  claim has_flags_for(@program, @code.setup())
  claim has_breakpoint_flags(@program, @has_breakpoint, @code)
  // Nothing that a step plants or flags outlives it.
  claim @code.has_no_plan()
  claim @planner.knows(@code)
  claim if @progress is :at_statement(index) {
    @program.statement_at(@machine.pc, index) is not none
  }

// Checks and loads a program. Nothing runs until the first command.
pub fn Session.new(take image: Image, capacity: Capacity = Capacity {}) -> Session fails Invalid {
  claim if succeeds { result.is_at_start_of(image) }

  Image { code: instructions, scopes, markers, entry } = take image
  size = instructions.size
  if max(size, max(scopes.size, markers.size)) > u32.max_value() { fail :too_large }
  if entry >= size { fail :entry_outside_code }

  // Each part of the image is freed before the next is converted, and the scopes free the most. But
  // a fault in the code is the one to report.
  (tree, spans) = index_scopes(take scopes) catch invalid {
    _ = Code(take instructions)
    fail invalid
  }

  var code = Code(take instructions)
  mark_borders(edit code, tree, spans)
  program = Program(tree, spans, markers, size)
  mark_statements(edit code, program)
  prove code.lacks(breakpoint_flag)
  Session {
    machine: Machine(entry, capacity),
    code,
    planner: Planner(),
    has_breakpoint: List.filled(program.statements.size, false),
    program,
  }
}

// Runs to a statement on another line of the current function, or to any statement of a caller.
pub fn Session.next_line(edit self, budget: Budget = unlimited) -> Stop {
  claim @ended_cleanly(old self, result)
  claim if result.reason is :stepped {
    @is_no_deeper_than(old @machine.depth(), (old self).place().scope)
  }

  @step(@leave_line(), budget)
}

// Runs to the first statement that isn't on the current line of the current call.
pub fn Session.step_into(edit self, budget: Budget = unlimited) -> Stop {
  claim @ended_cleanly(old self, result)

  @step(Goal { ..@leave_line(), enters_calls: true }, budget)
}

// Runs out of the current call, inlined or not, to the next statement of a caller.
pub fn Session.finish(edit self, budget: Budget = unlimited) -> Stop {
  claim @ended_cleanly(old self, result)
  claim if result.reason is :stepped {
    @is_no_deeper_than(old @machine.depth(), (old self).inlined_into())
  }

  @step(Goal { depth: @machine.depth(), scope: @inlined_into() }, budget)
}

// Runs until a breakpoint is hit or the program ends.
pub fn Session.resume(edit self, budget: Budget = unlimited) -> Stop {
  claim @ended_cleanly(old self, result)
  claim result.reason is not :stepped

  @step(run_on, budget)
}

// Stops at every statement on this line, in every inlined copy of it.
pub fn Session.add_breakpoint(edit self, file: Str, line: Line) fails NoStatement {
  claim succeeds == @has_statement_on(file, line)
  claim @has_changed_line(old self, file, line, true)

  @set_breakpoint(file, line, true)
}

pub fn Session.remove_breakpoint(edit self, file: Str, line: Line) fails NoStatement {
  claim succeeds == @has_statement_on(file, line)
  claim @has_changed_line(old self, file, line, false)

  @set_breakpoint(file, line, false)
}

pub fn Session.position(self) -> Position { @program.position(@place()) }

// The calls in progress, innermost first, including the inlined ones.
pub fn Session.stack(self) -> List<Frame> {
  var frames = List<Frame>()
  frames.reserve_exact(max(@callers.size(), @machine.depth()) + 4)  // Most stacks fit in this.
  @program.add_frames(@place(), edit frames)
  @callers.add_frames(@program, @machine.returns, edit frames)
  frames
}

// The addresses that have a stop of any kind, in order.
pub fn Session.stop_addresses(self) -> List<Address> {
  var addresses = List<Address>()
  for address in 0..@code.ops.size {
    if @code.has_stop(u32(address)) { addresses.push(u32(address)) }
  }

  addresses
}

// The machine's registers and memory, which may be changed between commands.
pub fn Session.registers(self) -> edit [Int] { @machine.registers[..] }
pub fn Session.memory(self) -> edit [Int] { @machine.memory[..] }

fn Session.place(self) -> Place {
  address = @machine.pc
  match @progress {
    :not_started => Place { address, scope: @program.function_at(address), line: none }
    :at_statement(index) => @program.statements[index].place()
    :mid_statement | :ended(_) => @program.layout.place_of(address)
  }
}

fn Session.inlined_into(self) -> ScopeId? { @program.tree.inlined_at(@place().scope)?.scope }

fn Session.set_breakpoint(edit self, file: Str, line: Line, is_set: Bool) fails NoStatement {
  claim succeeds == @has_statement_on(file, line)
  claim @has_changed_line(old self, file, line, is_set)

  statements = @program.statements_on(file, line)
  if statements.is_empty() { fail NoStatement { file, line } }
  for done, index in statements {
    invariant @code.differs_only_in(old @code, breakpoint_flag) and @code.has_setup_of(old @code)
    invariant has_breakpoint_flags(@program, @has_breakpoint, @code)
    invariant every each in statements[..done] { @has_breakpoint.get(each) == is_set }
    invariant every each, was_set in old @has_breakpoint {
      @program.is_on(each, file, line) or @has_breakpoint.get(each) == was_set
    }

    @has_breakpoint[index] = is_set

    // Another line's breakpoint may share the address.
    address = @program.statements[index].address
    @code.set_breakpoint(address, @program.any_statement(address, each => @has_breakpoint[each]))
  }
}

fn Session.leave_line(self) -> Goal {
  place = @place()
  Goal { depth: @machine.depth(), scope: place.scope, skipped_line: place.line }
}

fn Session.step(edit self, goal: Goal, budget: Budget) -> Stop {
  var work = Work {}
  reason = @run(goal, budget, edit work)
  @callers.update(@program, @machine.returns)
  Stop { reason, position: @position(), work }
}

fn Session.run(edit self, goal: Goal, budget: Budget, edit work: Work) -> Reason {
  claim @keeps_setup_of(old self) and @has_grounds_for(result)
  claim if result is :stepped and not goal.enters_calls {
    @is_no_deeper_than(goal.depth, goal.scope)
  }

  if @progress is :ended(ending) { return :ended(ending) }

  var step = Step(goal, budget), first = @first_unpassed()
  var progress = Progress.mid_statement
  loop {
    invariant @code.has_setup_of(old @code)
      and @planner.has_listed_flags(@code)
      and @planner.knows(@code)
    invariant has_breakpoint_flags(@program, @has_breakpoint, @code)
    invariant step.goal.is_within(goal) and progress is :mid_statement

    if statement_to_stop_at(@program, @has_breakpoint, @machine, step.goal, first) is some(index) {
      progress = :at_statement(index)
      break
    }

    if work.instructions >= budget { break }

    if step.advance(@program, edit @machine, edit @code, edit @planner, edit work) is some(ending) {
      progress = :ended(ending)
      break
    }

    first = first_at(@program, @code, @machine.pc)
  }

  drop_plan(edit @planner, edit @code, edit work)
  @progress = progress
  match progress {
    :at_statement(index) => if @has_breakpoint[index] { :breakpoint } else { :stepped }
    :ended(ending) => :ended(ending)
    :not_started | :mid_statement => :out_of_budget
  }
}

// The position of the first statement at the address, if it has any.
fn first_at(program: Program, code: Code, address: Address) -> Size? {
  if code.ops[address].has(statement_flag) { program.first_statement(address) } else { none }
}

// The same at the machine's address, leaving out those that earlier commands reached.
fn Session.first_unpassed(self) -> Size? {
  match @progress {
    :not_started => first_at(@program, @code, @machine.pc)
    :at_statement(index) => index + 1
    :mid_statement | :ended(_) => none
  }
}

// Goes through the statements at the machine's address, until one is a reason to stop.
fn statement_to_stop_at(
  program: Program,
  has_breakpoint: [Bool],
  machine: Machine,
  goal: Goal,
  first: Size?,
) -> Size? {
  level = goal.level(machine)
  var index = try first
  while program.statement_at(machine.pc, index) is some(statement) {
    if has_breakpoint[index] or goal.accepts(program.tree, statement, level) { return index }
    index += 1
  }

  none
}

// The claims above are written in these terms.

// What every command promises, however it ends.
spec fn Session.ended_cleanly(self, before: Session, stop: Stop) -> Bool {
  @code.has_no_plan() and @keeps_setup_of(before) and @has_grounds_for(stop.reason)
}

spec fn Session.keeps_setup_of(self, before: Session) -> Bool {
  identical(@program, before.program)
    and @has_breakpoint == before.has_breakpoint
    and @code.has_setup_of(before.code)
}

// A step or a breakpoint leaves the machine at a statement's start, and a breakpoint was asked for.
spec fn Session.has_grounds_for(self, reason: Reason) -> Bool {
  if reason is :out_of_budget | :ended(_) { return true }
  @progress is :at_statement(index)
    and @program.statements.get(index)?.address == @machine.pc
    and @has_breakpoint.get(index) == (reason is :breakpoint)
}

// The run is in a shallower machine frame, or else in this scope or one that it was inlined into.
spec fn Session.is_no_deeper_than(self, depth: Int, scope: ScopeId?) -> Bool {
  if @machine.depth() != depth { return @machine.depth() < depth }
  current = @place().scope
  scope is some(limit) and (current == limit or @program.tree.encloses(current, limit))
}

spec fn Session.is_at_start_of(self, image: Image) -> Bool {
  @code.instructions == image.code
    and @program.tree.scopes == image.scopes
    and @program.markers == image.markers
    and keeps_order_of(@program.statements, image.markers, image.scopes)
    and @machine.pc == image.entry
    and @machine.depth() == 0
    and @progress is :not_started
    and not @has_breakpoint.has(true)
}

spec fn Session.has_statement_on(self, file: Str, line: Line) -> Bool {
  any index in 0..@program.statements.size { @program.is_on(index, file, line) }
}

// Each statement on the line now has a breakpoint, or doesn't, and nothing else has changed.
spec fn Session.has_changed_line(
  self,
  before: Session,
  file: Str,
  line: Line,
  is_set: Bool,
) -> Bool {
  identical(@program, before.program)
    and identical(@machine, before.machine)
    and @progress == before.progress
    and @code.differs_only_in(before.code, breakpoint_flag)
    and every index, was_set in before.has_breakpoint {
      @has_breakpoint.get(index) == if @program.is_on(index, file, line) { is_set } else { was_set }
    }
}
