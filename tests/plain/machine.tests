// Runs the invented machine at full speed until it comes to a stop. It knows nothing of source
// code.
import stepper { Capacity, Ending }
import /src/instruction { Address, Instruction, register_count }
import ./stops { Stops }

// Return addresses have a stack of their own, so a program can't damage what a debugger unwinds.
pub type Machine {
  pub readonly pc: Address,
  pub readonly returns: List<Address>,
  pub registers: [Int; register_count],
  pub memory: List<Int>,
  call_depth: Size,
}

// The count leaves out an instruction that ended the program.
pub data Run { instructions: Int, ending: Ending? }

pub fn Machine.new(entry: Address, capacity: Capacity) -> Machine {
  Machine {
    pc: entry,
    returns: [],
    registers: [0; register_count],
    memory: List.filled(capacity.memory_words, 0),
    call_depth: capacity.call_depth,
  }
}

// The number of calls that haven't returned.
pub fn Machine.depth(self) -> Size { @returns.size }

// Runs up to `limit` instructions, or until it arrives at a stop. A stop where it starts doesn't
// hold it. If the program ends, `pc` stays on the instruction that ended it.
pub fn Machine.run(edit self, code: [Instruction], stops: Stops, limit: Int) -> Run {
  require limit >= 0

  var pc = @pc, instructions = 0
  while instructions < limit {
    pc = @execute(code, pc) catch ending {
      @pc = pc
      return Run { instructions, ending }
    }

    instructions += 1
    if stops.has(pc) { break }
  }

  @pc = pc
  Run { instructions, ending: none }
}

// Returns the address to run next. An instruction that ends the program changes nothing.
inline fn Machine.execute(edit self, code: [Instruction], pc: Address) -> Address fails Ending {
  match code[pc] {
    :nop => {}
    :set(to, value) => @registers[to] = value
    :add(to, a, b) => @registers[to] = @registers[a] +% @registers[b]
    :add_constant(to, a, value) => @registers[to] = @registers[a] +% Int(value)
    :subtract(to, a, b) => @registers[to] = @registers[a] -% @registers[b]
    :multiply(to, a, b) => @registers[to] = @registers[a] *% @registers[b]
    :divide(to, a, b) => @registers[to] = divide(@registers[a], @registers[b])
    :less(to, a, b) => @registers[to] = Int(@registers[a] < @registers[b])
    :load(to, base, offset) => @registers[to] = @memory[@word_at(@registers[base], offset)]
    :store(from, base, offset) => @memory[@word_at(@registers[base], offset)] = @registers[from]
    :jump(target) | :tail_call(target) => return target
    :jump_if_zero(a, target) => if @registers[a] == 0 { return target }
    :jump_if_not_zero(a, target) => if @registers[a] != 0 { return target }
    :jump_register(a) => return address_in(code, @registers[a])
    :call(target) => return @call(target, pc)
    :call_register(a) => return @call(address_in(code, @registers[a]), pc)
    :ret => return @returns.pop() else fail :exited(@registers[0])
    :halt => fail :exited(@registers[0])
  }

  pc + 1
}

fn Machine.call(edit self, target: Address, pc: Address) -> Address fails Ending {
  if @returns.size >= @call_depth { fail :faulted(:stack_overflow) }
  @returns.push(pc + 1)
  target
}

fn Machine.word_at(self, base: Int, offset: i32) -> Size fails Ending {
  word = base +% Int(offset)
  if not 0 <= word < @memory.size { fail :faulted(:outside_memory) }
  word
}

fn address_in(code: [Instruction], value: Int) -> Address fails Ending {
  if u32.of(value) is some(address) and address < code.size { return address }
  fail :faulted(:outside_code)
}

fn divide(dividend: Int, divisor: Int) -> Int fails Ending {
  match divisor {
    0 => fail :faulted(:divide_by_zero)
    -1 => 0 -% dividend  // The lowest number has no opposite, and wraps to itself.
    else => dividend / divisor
  }
}
