// What the instructions do, one at a time. This is only for claims, and shares no code with the
// machine that it describes.

import ./instruction { Instruction, Register }
import ./machine { Ending }

pub spec data State {
  pc: Int,
  returns: List<Int>,
  registers: List<Int>,
  memory: List<Int>,
  call_depth: Int,
}

pub spec fn State.depth(self) -> Int { @returns.size }

pub spec fn State.instruction(self, code: [Instruction]) -> Instruction {
  code.get(@pc) else Instruction.halt
}

// The state once this many more instructions have run.
pub spec fn State.after(self, code: [Instruction], count: Int) -> State {
  if count <= 0 { self } else { @after(code, count - 1).next(code) }
}

// How the next instruction ends the program, if it does.
pub spec fn State.ending(self, code: [Instruction]) -> Ending? {
  opaque
  match @instruction(code) {
    :halt => :exited(@value(0))
    :ret if @depth() == 0 => :exited(@value(0))
    :divide(_, _, b) if @value(b) == 0 => :faulted(:divide_by_zero)
    :load(_, base, offset) | :store(_, base, offset)
      if not 0 <= @word(base, offset) < @memory.size => :faulted(:outside_memory)
    :jump_register(a) | :call_register(a) if not 0 <= @value(a) < code.size =>
      :faulted(:outside_code)
    :call(_) | :call_register(_) if @depth() >= @call_depth => :faulted(:stack_overflow)
    else => none
  }
}

// The state after the next instruction, unless that ends the program.
pub spec fn State.next(self, code: [Instruction]) -> State {
  opaque
  on = State { ..self, pc: @pc + 1 }
  match @instruction(code) {
    :nop | :halt => on
    :set(to, value) => on.setting(to, value)
    :add(to, a, b) => on.setting(to, @value(a) +% @value(b))
    :add_constant(to, a, value) => on.setting(to, @value(a) +% Int(value))
    :subtract(to, a, b) => on.setting(to, @value(a) -% @value(b))
    :multiply(to, a, b) => on.setting(to, @value(a) *% @value(b))
    :divide(to, a, b) => if @value(b) == 0 {
      on
    } else {
      on.setting(to, Int.wrap(@value(a) / @value(b)))
    }
    :less(to, a, b) => on.setting(to, if @value(a) < @value(b) { 1 } else { 0 })
    :load(to, base, offset) => on.setting(to, Int.wrap(@memory.get(@word(base, offset)) else 0))
    :store(from, base, offset) => on.storing(@word(base, offset), @value(from))
    :jump(to) | :tail_call(to) => State { ..self, pc: to }
    :jump_if_zero(a, to) => if @value(a) == 0 { State { ..self, pc: to } } else { on }
    :jump_if_not_zero(a, to) => if @value(a) != 0 { State { ..self, pc: to } } else { on }
    :jump_register(a) => State { ..self, pc: @value(a) }
    :call(to) => State { ..self, pc: to, returns: @returns + [on.pc] }
    :call_register(a) => State { ..self, pc: @value(a), returns: @returns + [on.pc] }
    :ret if @depth() == 0 => on
    :ret => State { ..self, pc: @returns[@depth() - 1], returns: @returns[..@depth() - 1] }
  }
}

pub spec fn State.value(self, register: Register) -> Int {
  Int.wrap(@registers.get(register) else 0)
}

spec fn State.word(self, base: Register, offset: i32) -> Int { @value(base) +% Int(offset) }

spec fn State.setting(self, register: Register, value: Int) -> State {
  if register >= @registers.size { return self }
  State { ..self, registers: @registers.with_item_at(register, value) }
}

spec fn State.storing(self, word: Int, value: Int) -> State {
  if not 0 <= word < @memory.size { return self }
  State { ..self, memory: @memory.with_item_at(word, value) }
}
