import ./code { Code }
import ./instruction { Instruction }

const small = Capacity { memory_words: 4, call_depth: 3 }

fn ending_of(code: [Instruction]) -> Ending? {
  var machine = Machine(0, small)
  machine.run(Code(code), 100).ending
}

fn result_of(instruction: Instruction, a: Int, b: Int) -> Ending? {
  var machine = Machine(0, small)
  machine.registers[1] = a
  machine.registers[2] = b
  machine.run(Code([instruction, :halt]), 100).ending
}

test "arithmetic wraps, and only division by zero faults" {
  lowest = Int.min_value()
  expect result_of(:add(0, 1, 2), Int.max_value(), 1) == :exited(lowest)
  expect result_of(:add_constant(0, 1, -3), 1, 0) == :exited(-2)
  expect result_of(:subtract(0, 1, 2), 3, 5) == :exited(-2)
  expect result_of(:multiply(0, 1, 2), lowest, 2) == :exited(0)
  expect result_of(:less(0, 1, 2), -1, 0) == :exited(1)
  expect result_of(:less(0, 1, 2), 4, 4) == :exited(0)
  expect result_of(:divide(0, 1, 2), -7, 2) == :exited(-3)
  expect result_of(:divide(0, 1, 2), lowest, -1) == :exited(lowest)
  expect result_of(:divide(0, 1, 2), 1, 0) == :faulted(:divide_by_zero)
}

test "memory keeps what's stored, and ends where its capacity says" {
  expect ending_of([:set(1, 9), :store(1, 2, 3), :load(0, 1, -6), :halt]) == :exited(9)
  expect ending_of([:load(0, 0, 4), :halt]) == :faulted(:outside_memory)
  expect ending_of([:store(0, 0, -1), :halt]) == :faulted(:outside_memory)
}

test "a call returns to its caller, even through a tail call" {
  expect ending_of([:call(2), :ret, :tail_call(3), :set(0, 7), :ret]) == :exited(7)
  expect ending_of([:call(0), :halt]) == :faulted(:stack_overflow)
  expect ending_of([:tail_call(0)]) is none
}

test "a computed address has to be in the code" {
  transfer = each(Instruction.jump_register(0), Instruction.call_register(0))
  expect ending_of([:set(0, 2), transfer, :halt]) == :exited(2)
  expect ending_of([:set(0, each(-1, 3)), transfer, :halt]) == :faulted(:outside_code)
}

test "the machine stops before a planted instruction, and can go on from there" {
  var code = Code([:set(0, 2), :add_constant(0, 0, -1), :jump_if_not_zero(0, 1), :halt])
  var machine = Machine(0, small)
  code.plant(1)
  expect machine.run(code, 100) == Run { instructions: 1, pauses: 1, ending: none }
  expect machine.run(code, 100) == Run { instructions: 2, pauses: 1, ending: none }
  expect machine.pc == 1 and machine.registers[0] == 1
  expect machine.run(code, 100) == Run { instructions: 2, pauses: 1, ending: :exited(0) }
  expect machine.pc == 3
}
