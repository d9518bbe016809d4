// The invented machine's instruction set.

pub const register_count = 16

// The position of an instruction in the code.
pub type Address = u32
pub type Register = u8 where it < register_count

// An instruction that writes a register names it first. Arithmetic wraps at 64 bits.
pub type Instruction =
  | nop
  | set(Register, i32)
  | add(Register, Register, Register)
  | add_constant(Register, Register, i32)
  | subtract(Register, Register, Register)
  | multiply(Register, Register, Register)
  | divide(Register, Register, Register)  // This rounds toward 0.
  | less(Register, Register, Register)  // This writes 1 or 0.
  | load(Register, Register, i32)  // The memory address is the second register plus the constant.
  | store(Register, Register, i32)  // This stores the first register, where `load` would read it.
  | jump(Address)
  | jump_if_zero(Register, Address)
  | jump_if_not_zero(Register, Address)
  | jump_register(Register)
  | call(Address)
  | call_register(Register)
  | tail_call(Address)  // The callee takes over the current frame.
  | ret                 // In the outermost frame, this halts.
  | halt                // The program's result is in register 0.

// The address that's written in the instruction, if there is one.
pub fn Instruction.target(self) -> Address? {
  match self {
    :jump(target) | :call(target) | :tail_call(target) => target
    :jump_if_zero(_, target) | :jump_if_not_zero(_, target) => target
    else => none
  }
}

// Whether this frame may go on to the following instruction, at once or when a call returns.
pub fn Instruction.falls_through(self) -> Bool {
  self is not :jump(_) | :jump_register(_) | :tail_call(_) | :ret | :halt
}
