// One run of a program under the debugger.

import ./image { Image, Invalid, Line }
import ./instruction { Address }
import ./machine { Capacity, Ending, Machine }
import ./program { Frame, Place, Position, Program }
import ./stops { Stops }

// The most instructions that one command may run.
pub type Budget = Int where it >= 1

const unlimited: Budget = Int.max_value()

pub type Reason = breakpoint | out_of_budget | ended(Ending)

// Why and where a command ended.
pub data Stop { reason: Reason, position: Position }

pub data NoStatement { file: Text, line: Line }

NoStatement is Shown {
  fn text(self) -> Text { "no statement starts at {@file}:{@line}" }
}

// Several statements can start at one address, so the address alone doesn't say where a run is.
type Progress = not_started | at_statement(Size) | mid_statement | ended(Ending)

pub type Session {
  program: Program,
  machine: Machine,
  stops: Stops,
  has_breakpoint: List<Bool>,  // This has an item for each statement.
  progress: Progress = :not_started,
}

// Checks and loads a program. Nothing runs until the first command.
pub fn Session.new(take image: Image, capacity: Capacity = Capacity {}) -> Session fails Invalid {
  program = Program(image)
  Session {
    machine: Machine(program.entry, capacity),
    stops: Stops(program.code.size),
    has_breakpoint: List.filled(program.statements.size, false),
    program,
  }
}

// Runs until a breakpoint is hit or the program ends.
pub fn Session.resume(edit self, budget: Budget = unlimited) -> Stop {
  reason = @run(budget)
  Stop { reason, position: @position() }
}

// Stops at every statement on this line, in every inlined copy of it.
pub fn Session.add_breakpoint(edit self, file: Str, line: Line) fails NoStatement {
  @set_breakpoint(file, line, true)
}

pub fn Session.remove_breakpoint(edit self, file: Str, line: Line) fails NoStatement {
  @set_breakpoint(file, line, false)
}

pub fn Session.position(self) -> Position { @program.position(@place()) }

// The calls in progress, innermost first, including the inlined ones.
pub fn Session.stack(self) -> List<Frame> {
  var frames = List<Frame>()
  @program.add_frames(@place(), edit frames)
  for return_address in reverse @machine.returns {
    @program.add_frames(@program.place_of_call(return_address), edit frames)
  }

  frames
}

// The addresses that have a stop of any kind, in order.
pub fn Session.stop_addresses(self) -> List<Address> {
  var addresses = List<Address>()
  for address in 0..@program.code.size {
    if @stops.has(u32(address)) { addresses.push(u32(address)) }
  }

  addresses
}

// The machine's registers and memory, which may be changed between commands.
pub fn Session.registers(self) -> edit [Int] { @machine.registers[..] }
pub fn Session.memory(self) -> edit [Int] { @machine.memory[..] }

fn Session.place(self) -> Place {
  if @progress is :at_statement(index) { return @program.statements[index].place() }
  @program.place_of(@machine.pc)
}

fn Session.set_breakpoint(edit self, file: Str, line: Line, is_set: Bool) fails NoStatement {
  statements = @program.statements_on(file, line)
  if statements.is_empty() { fail NoStatement { file, line } }
  for index in statements {
    @has_breakpoint[index] = is_set

    // Another line's breakpoint may share the address.
    address = @program.statements[index].address
    (start, end) = @program.statements_at(address)
    @stops.set_breakpoint(address, @has_breakpoint[start..end].has(true))
  }
}

fn Session.run(edit self, budget: Budget) -> Reason {
  if @progress is :ended(ending) { return :ended(ending) }
  if @pass_statements(@first_unpassed()) is some(reason) { return reason }

  var instructions = 0
  while instructions < budget {
    run = @machine.run(@program.code, @stops, budget - instructions)
    instructions += run.instructions
    if run.ending is some(ending) {
      @progress = :ended(ending)
      return :ended(ending)
    }

    if @pass_statements(@program.statements_at(@machine.pc).0) is some(reason) { return reason }
  }

  :out_of_budget
}

// The first statement at the machine's address that earlier commands didn't reach.
fn Session.first_unpassed(self) -> Size {
  (start, end) = @program.statements_at(@machine.pc)
  match @progress {
    :not_started => start
    :at_statement(index) => index + 1
    :mid_statement | :ended(_) => end
  }
}

// Goes through the statements at the machine's address, until one is a reason to stop.
fn Session.pass_statements(edit self, first: Size) -> Reason? {
  for index in first..@program.statements_at(@machine.pc).1 {
    @progress = :at_statement(index)
    if @has_breakpoint[index] { return :breakpoint }
  }

  @progress = :mid_statement
  none
}
