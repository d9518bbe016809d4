// The invented machine's instruction set.

pub const register_count = 16

// The position of an instruction in the code.
pub type Address = u32
pub type Register = u8 where it < register_count

// An instruction that writes a register names it first. Arithmetic wraps at 64 bits.
pub type Instruction =
  | nop
  | set(Register, i32)
  | add(Register, Register, Register)
  | add_constant(Register, Register, i32)
  | subtract(Register, Register, Register)
  | multiply(Register, Register, Register)
  | divide(Register, Register, Register)  // This rounds toward 0.
  | less(Register, Register, Register)  // This writes 1 or 0.
  | load(Register, Register, i32)  // The memory address is the second register plus the constant.
  | store(Register, Register, i32)  // This stores the first register, where `load` would read it.
  | jump(Address)
  | jump_if_zero(Register, Address)
  | jump_if_not_zero(Register, Address)
  | jump_register(Register)
  | call(Address)
  | call_register(Register)
  | tail_call(Address)  // The callee takes over the current frame.
  | ret                 // In the outermost frame, this halts.
  | halt                // The program's result is in register 0.
