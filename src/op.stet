// An instruction in the form that the machine runs: eight bytes, with room for a debugger's flags.

import ./instruction { Address, Instruction, Register, register_count }

// The first eight only compute, and the first thirteen are common enough to be fused.
pub type Kind =
  | set
  | add
  | add_constant
  | subtract
  | multiply
  | less
  | load
  | store
  | jump
  | jump_if_zero
  | jump_if_not_zero
  | call
  | ret
  | jump_register
  | call_register
  | tail_call
  | divide
  | halt

// Which of the machine's routines runs an op. There's one for each Kind, and then one for each pair
// of an op that only computes and a common one after it. Adding `stop_bit` to any of them makes the
// machine stop there instead.
pub type Handler = u8
pub const stop_bit: Handler = 128

const kind_count = 18
const first_kinds = 8
const second_kinds = 13

// The kind of the first op that each handler runs, and of the second if there is one.
const firsts = first_of_each_handler()

fn first_of_each_handler() -> [Kind; 256] {
  var kinds = [Kind.halt; 256]
  for handler in 0..256 { kinds[handler] = kinds_of(handler % 128).0 }
  kinds
}

pub inline fn kinds_of(handler: Int) -> (Kind, Kind?) {
  require 0 <= handler < stop_bit
  claim never panics

  if handler < kind_count { return (Kind.all[handler], none) }
  pair = handler - kind_count
  (Kind.all[pair / second_kinds], Kind.all[pair % second_kinds])
}

pub fn handler_for(first: Kind, second: Kind) -> Handler {
  claim result < stop_bit and kinds_of(result).0 == first
  claim if kinds_of(result).1 is some(kind) {
    kind == second and first.only_computes() and second is not :halt
  }

  if Int(first) >= first_kinds or Int(second) >= second_kinds { return u8(Int(first)) }
  u8(kind_count + Int(first) * second_kinds + Int(second))
}

// Both registers are named as the instruction's first two are, and `value` is its last operand.
pub data Op { handler: Handler, flags: u8 = 0, first: Register, second: Register, value: i32 }

pub const temporary_flag: u8 = 1
pub const breakpoint_flag: u8 = 2
pub const statement_flag: u8 = 4    // A statement starts here.
pub const callee_seen_flag: u8 = 8  // A search of callees needn't come here. See callees.stet.
pub const border_flag: u8 = 128     // A function's range starts here.
pub const setup_flags: u8 = statement_flag | border_flag

// These last as long as a step's goal does, though a recursion carries the first on to the next.
pub const found_flag: u8 = 16             // The search of the home frame has come here.
pub const paused_at_home_flag: u8 = 32    // The step went on from a pause here, in its home frame.
pub const paused_in_callee_flag: u8 = 64  // It did so in a deeper frame.
pub const pause_flags: u8 = paused_at_home_flag | paused_in_callee_flag
pub const goal_flags: u8 = found_flag | pause_flags

pub type Flag = u8 where it is 1 | 2 | 4 | 8 | 16 | 32 | 64 | 128

pub fn Op.new(instruction: Instruction) -> Op {
  claim result.encodes(instruction) and result.partner() is none
  claim result.flags == 0 and not result.is_stop()

  match instruction {
    :nop => op(:add_constant, 0, 0, 0)
    :set(to, value) => op(:set, to, 0, value)
    :add(to, a, b) => op(:add, to, a, b)
    :add_constant(to, a, value) => op(:add_constant, to, a, value)
    :subtract(to, a, b) => op(:subtract, to, a, b)
    :multiply(to, a, b) => op(:multiply, to, a, b)
    :divide(to, a, b) => op(:divide, to, a, b)
    :less(to, a, b) => op(:less, to, a, b)
    :load(to, base, offset) => op(:load, to, base, offset)
    :store(from, base, offset) => op(:store, from, base, offset)
    :jump(target) => op(:jump, 0, 0, i32.wrap(target))
    :jump_if_zero(a, target) => op(:jump_if_zero, a, 0, i32.wrap(target))
    :jump_if_not_zero(a, target) => op(:jump_if_not_zero, a, 0, i32.wrap(target))
    :jump_register(a) => op(:jump_register, a, 0, 0)
    :call(target) => op(:call, 0, 0, i32.wrap(target))
    :call_register(a) => op(:call_register, a, 0, 0)
    :tail_call(target) => op(:tail_call, 0, 0, i32.wrap(target))
    :ret => op(:ret, 0, 0, 0)
    :halt => op(:halt, 0, 0, 0)
  }
}

fn op(kind: Kind, first: Register, second: Register, value: i32) -> Op {
  Op { handler: u8(Int(kind)), first, second, value }
}

pub fn Op.kind(self) -> Kind {
  claim result == kinds_of(@handler % stop_bit).0

  firsts[@handler]
}

pub fn Op.is_computed(self) -> Bool { @kind() is :jump_register | :call_register }
pub fn Op.is_stop(self) -> Bool { @handler >= stop_bit }
pub fn Op.has(self, flags: u8) -> Bool { @flags & flags != 0 }

pub fn Op.set_stop(edit self, is_stop: Bool) {
  claim @has_same_work(old self) and @partner() == (old self).partner() and @is_stop() == is_stop

  @handler = if is_stop { @handler | stop_bit } else { @handler & ~stop_bit }
}

// Has this op's handler run the next op too, if there's one for the pair. None runs a halt.
pub fn Op.pair_with(edit self, next: Kind) {
  claim @has_same_work(old self) and @is_stop() == (old self).is_stop()
  claim if @partner() is some(kind) {
    kind == next and @kind().only_computes() and next is not :halt
  }

  handler = handler_for(@kind(), next)
  @handler = (@handler & stop_bit) | handler
}

// These read `value` as what it was encoded from.
pub fn Op.third(self) -> Register { u8.wrap(@value) & u8(register_count - 1) }
pub fn Op.target(self) -> Address { u32.wrap(@value) }

// Whether this frame may go on to the following instruction, at once or when a call returns.
pub fn Kind.falls_through(self) -> Bool {
  self is not :jump | :jump_register | :tail_call | :ret | :halt
}

pub fn Kind.only_computes(self) -> Bool { Int(self) < first_kinds }
pub fn Kind.has_target(self) -> Bool { @jumps() or self is :call }

// Whether it may go to its target, without making a new frame.
pub fn Kind.jumps(self) -> Bool {
  self is :jump | :jump_if_zero | :jump_if_not_zero | :tail_call
}

// The kind of the following op, if this one's handler runs that too.
pub spec fn Op.partner(self) -> Kind? { kinds_of(@handler % stop_bit).1 }

// Whether this stands for the instruction. No flag or stop has a say in that.
pub spec fn Op.encodes(self, instruction: Instruction) -> Bool {
  is_encoding(instruction, @kind(), @first, @second, @value)
}

pub spec fn is_encoding(
  instruction: Instruction,
  kind: Kind,
  a: Register,
  b: Register,
  value: i32,
) -> Bool {
  opaque
  match instruction {
    :nop => kind is :add_constant and a == b and value == 0
    :set(x, y) => kind is :set and a == x and value == y
    :add(x, y, z) => kind is :add and a == x and b == y and value == z
    :add_constant(x, y, z) => kind is :add_constant and a == x and b == y and value == z
    :subtract(x, y, z) => kind is :subtract and a == x and b == y and value == z
    :multiply(x, y, z) => kind is :multiply and a == x and b == y and value == z
    :divide(x, y, z) => kind is :divide and a == x and b == y and value == z
    :less(x, y, z) => kind is :less and a == x and b == y and value == z
    :load(x, y, z) => kind is :load and a == x and b == y and value == z
    :store(x, y, z) => kind is :store and a == x and b == y and value == z
    :jump(to) => kind is :jump and u32.wrap(value) == to
    :jump_if_zero(x, to) => kind is :jump_if_zero and a == x and u32.wrap(value) == to
    :jump_if_not_zero(x, to) => kind is :jump_if_not_zero and a == x and u32.wrap(value) == to
    :jump_register(x) => kind is :jump_register and a == x
    :call(to) => kind is :call and u32.wrap(value) == to
    :call_register(x) => kind is :call_register and a == x
    :tail_call(to) => kind is :tail_call and u32.wrap(value) == to
    :ret => kind is :ret
    :halt => kind is :halt
  }
}

pub spec fn Op.has_same_work(self, other: Op) -> Bool {
  self == Op { ..other, handler: @handler } and @kind() == other.kind()
}
