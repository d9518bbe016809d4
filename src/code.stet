// The machine's code, with its stops patched in, so that running it takes no test for them. The
// user's breakpoints and a step's temporary stops have separate flags, so that removing one kind
// never removes the other.
import ./image { Invalid }
import ./instruction { Address, Instruction }
import ./op { Kind, Op, breakpoint_flag, handler_for, stop_bit, temporary_flag }

// `planted` lists the temporary stops, so that removing them doesn't take a pass over the code.
pub type Code { pub readonly ops: List<Op>, pub readonly planted: List<Address> = [] }
  claim every address in @planted { address < @ops.size }
  claim every address: Address {
    if address < @ops.size and @ops[address].has(temporary_flag) { @planted.has(address) }
  }
  claim every op in @ops { op.is_stop() == op.has(temporary_flag | breakpoint_flag) }

// Makes sure that only a computed address can lead outside the code.
pub fn Code.new(take instructions: List<Instruction>) -> Code fails Invalid {
  var ops = instructions.map(instruction => Op(instruction))
  if ops.last() is some(last) and last.kind().falls_through() { fail :runs_past_end }

  size = ops.size
  for at in 0..size {
    op = ops[at]
    kind = op.kind()
    if (op.target() >= size) & kind.has_target() { fail :target_outside_code(at) }
    if at + 1 < size { ops[at].handler = handler_for(kind, ops[at + 1].kind()) }
  }

  Code { ops }
}

pub fn Code.has_stop(self, address: Address) -> Bool { @ops[address].is_stop() }

pub fn Code.set_breakpoint(edit self, address: Address, is_set: Bool) {
  edit op = @ops[address]
  op.flags = if is_set { op.flags | breakpoint_flag } else { op.flags & ~breakpoint_flag }
  patch(edit @ops, address)
}

// Plants a temporary stop, unless there's one there already.
pub fn Code.plant(edit self, address: Address) {
  claim @has_stop(address) and @has_same_breakpoints(old self)

  if @ops[address].has(temporary_flag) { return }
  @ops[address].flags |= temporary_flag
  patch(edit @ops, address)
  @planted.push(address)
}

pub fn Code.remove_temporary(edit self) {
  claim @has_only_breakpoints() and @has_same_breakpoints(old self)

  for address in @planted {
    @ops[address].flags &= ~temporary_flag
    patch(edit @ops, address)
  }

  @planted.clear()
}

// Flags that have nothing to do with stops.
pub type Marks = u8 where it & (temporary_flag | breakpoint_flag) == 0

pub inline fn Code.mark(edit self, address: Address, marks: Marks) {
  claim @has_same_breakpoints(old self)

  @ops[address].flags |= marks
}

pub inline fn Code.unmark(edit self, address: Address, marks: Marks) {
  claim @has_same_breakpoints(old self)

  @ops[address].flags &= ~marks
}

// Makes an op's handler agree with its flags. The op before a stop has to run alone.
fn patch(edit ops: [Op], address: Address) {
  edit op = ops[address]
  is_stop = op.has(temporary_flag | breakpoint_flag)
  op.handler = if is_stop { op.handler | stop_bit } else { op.handler & ~stop_bit }
  second = if is_stop { Kind.halt } else { op.kind() }
  if address == 0 { return }
  edit before = ops[address - 1]
  before.handler = (before.handler & stop_bit) | handler_for(before.kind(), second)
}

pub spec fn Code.has_only_breakpoints(self) -> Bool {
  every address: Address {
    if address < @ops.size { not @ops[address].has(temporary_flag) }
  }
}

pub spec fn Code.has_same_breakpoints(self, other: Code) -> Bool {
  @ops.size == other.ops.size and every at, op in @ops {
    op.has(breakpoint_flag) == other.ops[at].has(breakpoint_flag)
  }
}
