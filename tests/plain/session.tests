// This folder is a plain version of the package, for the tests to compare it with. It has the same
// commands and skips, and plans its steps, but remembers nothing from one command to the next and
// never carries a plan. So it's slow, and is a check on all that makes the package fast.

import stepper { Budget, Capacity, Ending, Frame, NoStatement, Position, Reason, Skip, Stop, Work }
import ./goal { Goal, run_on }
import /src/image { Image, Invalid, Line, ScopeId }
import /src/instruction { Address }
import ./machine { Machine }
import ./planner { Planner }
import ./program { Place, Program }
import ./stops { Stops }

const unlimited: Budget = Int.max_value()

// Several statements can start at one address, so the address alone doesn't say where a run is.
type Progress = not_started | at_statement(Size) | mid_statement | ended(Ending)

pub type Session {
  program: Program,
  machine: Machine,
  stops: Stops,
  planner: Planner,
  has_breakpoint: List<Bool>,  // This has an item for each statement.
  progress: Progress = :not_started,
  // The latest command returned to these functions, or left these inlined calls.
  calls_met: List<Text> = [],
}

// Checks and loads a program. Nothing runs until the first command.
pub fn Session.new(take image: Image, capacity: Capacity = Capacity {}) -> Session fails Invalid {
  program = Program(image)
  Session {
    machine: Machine(program.entry, capacity),
    stops: Stops(program.code.size),
    planner: Planner(program.code.size),
    has_breakpoint: List.filled(program.statements.size, false),
    program,
  }
}

// Runs to a statement on another line of the current function, or to any statement of a caller.
pub fn Session.next_line(edit self, budget: Budget = unlimited) -> Stop {
  @step(@leave_line(), budget)
}

// Runs to the first statement that isn't on the current line of the current call.
pub fn Session.step_into(edit self, budget: Budget = unlimited) -> Stop {
  @step(Goal { ..@leave_line(), enters_calls: true }, budget)
}

// Runs out of the current call, inlined or not, to the next statement of a caller.
pub fn Session.finish(edit self, budget: Budget = unlimited) -> Stop {
  goal = Goal { depth: @machine.depth(), scope: none }
  caller = @inlined_into() else return @step(goal, budget)
  @step(goal.in_caller(@program, goal.depth, caller), budget)
}

// Runs to the next statement on this line, by the three calls that the step replaces.
pub fn Session.run_to_line(edit self, file: Str, line: Line, budget: Budget) -> Stop
    fails NoStatement {
  statements = @program.statements_on(file, line)
  was_set = statements.any(index => @has_breakpoint[index])
  @add_breakpoint(file, line)
  var stop = @resume(budget)
  if not was_set { @remove_breakpoint(file, line) }

  if @progress is :at_statement(index) and not @has_breakpoint[index] { stop.reason = :stepped }
  if stop.work.pauses > 0 {
    stop.work.planted = statements.map(index => @program.statements[index].address)
    stop.work.planted.dedup()
  }

  stop
}

// Runs until a breakpoint is hit or the program ends.
pub fn Session.resume(edit self, budget: Budget = unlimited) -> Stop { @step(run_on, budget) }

// Stops at every statement on this line, in every inlined copy of it.
pub fn Session.add_breakpoint(edit self, file: Str, line: Line) fails NoStatement {
  @set_breakpoint(file, line, true)
}

pub fn Session.remove_breakpoint(edit self, file: Str, line: Line) fails NoStatement {
  @set_breakpoint(file, line, false)
}

// Nothing is kept from one command to the next, so a change needs no more than this.
pub fn Session.skips(self) -> edit List<Skip> { @program.skips }

// Whether the latest command came back to two calls with the same name.
pub fn Session.has_met_recursion(self) -> Bool { Set.of(@calls_met).size < @calls_met.size }

pub fn Session.position(self) -> Position { @program.position(@place()) }

// The calls in progress, innermost first, including the inlined ones.
pub fn Session.stack(self) -> List<Frame> {
  var frames = List<Frame>()
  @program.add_frames(@place(), edit frames)
  for return_address in reverse @machine.returns {
    @program.add_frames(@program.place_of_call(return_address), edit frames)
  }

  frames
}

// The addresses that have a stop of any kind, in order.
pub fn Session.stop_addresses(self) -> List<Address> {
  var addresses = List<Address>()
  for address in 0..@program.code.size {
    if @stops.has(u32(address)) { addresses.push(u32(address)) }
  }

  addresses
}

// The machine's registers and memory, which may be changed between commands.
pub fn Session.registers(self) -> edit [Int] { @machine.registers[..] }
pub fn Session.memory(self) -> edit [Int] { @machine.memory[..] }

fn Session.place(self) -> Place {
  address = @machine.pc
  match @progress {
    :not_started => Place { address, scope: @program.tree.function_at(address), line: none }
    :at_statement(index) => @program.statements[index].place()
    :mid_statement | :ended(_) => @program.place_of(address)
  }
}

fn Session.inlined_into(self) -> ScopeId? { @program.scopes[@place().scope].inlined_at?.scope }

fn Session.set_breakpoint(edit self, file: Str, line: Line, is_set: Bool) fails NoStatement {
  statements = @program.statements_on(file, line)
  if statements.is_empty() { fail NoStatement { file, line } }
  for index in statements {
    @has_breakpoint[index] = is_set

    // Another line's breakpoint may share the address.
    address = @program.statements[index].address
    (start, end) = @program.statements_at(address)
    @stops.set_breakpoint(address, @has_breakpoint[start..end].has(true))
  }
}

fn Session.leave_line(self) -> Goal {
  place = @place()
  Goal { depth: @machine.depth(), scope: place.scope, line_to_leave: place.line, is_exempt: true }
}

fn Session.step(edit self, goal: Goal, budget: Budget) -> Stop {
  var work = Work {}
  @calls_met.clear()
  reason = @run(goal, budget, edit work)
  @drop_plan(edit work)
  Stop { reason, position: @position(), work }
}

fn Session.run(edit self, first_goal: Goal, budget: Budget, edit work: Work) -> Reason {
  if @progress is :ended(ending) { return :ended(ending) }

  var goal = first_goal, first = @first_unpassed()
  loop {
    if @pass_statements(edit goal, first, edit work) is some(reason) { return reason }
    if work.instructions >= budget { return :out_of_budget }

    move = @planner.plan(@program, @machine, goal, edit @stops)
    is_tail_call = move is :one_instruction and @program.code[@machine.pc] is :tail_call(_)
    limit = if move is :one_instruction { 1 } else { budget - work.instructions }
    run = @machine.run(@program.code, @stops, limit)
    work.instructions += run.instructions
    work.pauses += 1
    if run.ending is some(ending) {
      @progress = :ended(ending)
      return :ended(ending)
    }

    @change_goal(edit goal, goal.after_move(@program, @machine, is_tail_call), edit work)
    first = @program.statements_at(@machine.pc).0
  }
}

fn Session.change_goal(edit self, edit goal: Goal, next_goal: Goal, edit work: Work) {
  if next_goal != goal and goal.line_to_leave is none and next_goal.scope is some(scope) {
    var call = scope
    while @program.scopes[call].inlined_at is some(site) { call = site.scope }
    if next_goal.depth == goal.depth and goal.scope is some(left) { call = left }
    @calls_met.push(@program.scopes[call].function)
  }

  if next_goal != goal and goal.enters_calls {
    work.planted.extend(@stops.planted)
    @planner.drop_all_but_callee_exits(@program, goal, edit @stops)
  } else if next_goal != goal {
    @drop_plan(edit work)
  }

  goal = next_goal
}

fn Session.drop_plan(edit self, edit work: Work) {
  work.planted.extend(@stops.planted)
  @planner.drop_all(edit @stops)
}

// The first statement at the machine's address that earlier commands didn't reach.
fn Session.first_unpassed(self) -> Size {
  (start, end) = @program.statements_at(@machine.pc)
  match @progress {
    :not_started => start
    :at_statement(index) => index + 1
    :mid_statement | :ended(_) => end
  }
}

// Goes through the statements at the machine's address, until one is a reason to stop.
fn Session.pass_statements(edit self, edit goal: Goal, first: Size, edit work: Work) -> Reason? {
  require first >= @program.statements_at(@machine.pc).0

  level = goal.level(@machine)
  for index in first..@program.statements_at(@machine.pc).1 {
    @progress = :at_statement(index)
    if @has_breakpoint[index] { return :breakpoint }
    statement = @program.statements[index]
    if goal.accepts(@program, statement, level) { return :stepped }
    if goal.is_left_at(@program.tree, statement, level) {
      @change_goal(edit goal, goal.in_caller(@program, goal.depth, statement.scope), edit work)
    }
  }

  @progress = :mid_statement
  none
}
