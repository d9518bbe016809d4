// The machine's code, with its stops patched in, so that running it takes no test for them. The
// user's breakpoints and a step's temporary stops have separate flags, so that removing one kind
// never removes the other.
import ./image { Invalid }
import ./instruction { Address, Instruction }
import ./op {
  Flag, Kind, Op, border_flag, breakpoint_flag, found_flag, paused_at_home_flag,
  paused_in_callee_flag, setup_flags, statement_flag, temporary_flag,
}
import ./setup { Setup }

// Each temporary stop is in one of two lists, so that removing them doesn't take a pass over the
// code. `planted` has the current plan's, including any that it carries from earlier goals.
// `callee_exits` has those that step into left in place when it dropped a plan, which its work has
// listed already.
pub type Code {
  pub readonly ops: List<Op>,
  pub readonly planted: List<Address> = [],
  callee_exits: List<Address> = [],
  // This says of each address whether all of its statements are skipped. It's empty if no skip is
  // set.
  pub readonly skipped: List<Bool> = [],
  pub readonly instructions: ProofOnly<List<Instruction>>,
}
  claim @ops.size == @instructions.size <= u32.max_value()
  claim every at, op in @ops { op.encodes(@instructions[at]) }
  claim has_sound_pairs(@ops)
  claim every address in @planted { address < @ops.size }
  claim every at, op in @ops {
    if op.has(temporary_flag) {
      (any address in @planted { address == at }) or any address in @callee_exits { address == at }
    }
  }
  claim has_sound_stops(@ops)

// Makes sure that only a computed address can lead outside the code.
pub fn Code.new(take instructions: List<Instruction>) -> Code fails Invalid {
  require instructions.size <= u32.max_value()
  claim if succeeds {
    result.instructions == instructions and every flag: Flag { result.lacks(flag) }
  }

  claim if succeeds { result.skipped.is_empty() }

  spec given = instructions
  var ops = instructions.map(instruction => Op(instruction))
  if ops.last() is some(last) and last.kind().falls_through() { fail :runs_past_end }

  size = ops.size
  for at in 0..size {
    invariant has_sound_pairs(ops) and every each in ops { not each.is_stop() }

    op = ops[at]
    kind = op.kind()
    if (op.target() >= size) & kind.has_target() { fail :target_outside_code(at) }
    if at + 1 < size { ops[at].pair_with(ops[at + 1].kind()) }
  }

  Code { ops, instructions: proof_only(given) }
}

pub inline fn Code.op(self, address: Address) -> Op {
  claim address < @instructions.size and result.kind() == @setup().kind(address)
  claim if result.kind().has_target() { result.target() == @setup().target(address) }
  claim every flag: Flag { result.has(flag) == @has(address, flag) }

  @ops[address]
}

pub fn Code.has_stop(self, address: Address) -> Bool { @ops[address].is_stop() }

// Whether step into has to stop here in a deeper frame.
pub inline fn Code.is_exit_in_callee(self, address: Address) -> Bool {
  claim result == @setup().is_exit_in_callee(address)

  op = @op(address)
  op.is_computed() or (op.has(statement_flag) and @skipped.get(address) != true)
}

pub fn Code.set_skipped(edit self, take skipped: List<Bool>) {
  claim @differs_only_in(old self, 0) and @setup() == Setup { ..(old self).setup(), skipped }

  @skipped = skipped
}

pub fn Code.set_breakpoint(edit self, address: Address, is_set: Bool) {
  claim @differs_only_in(old self, breakpoint_flag) and @has_setup_of(old self)
  claim every at: Int {
    @has(at, breakpoint_flag)
      == if at == address { is_set } else { (old self).has(at, breakpoint_flag) }
  }

  edit op = @ops[address]
  op.flags = if is_set { op.flags | breakpoint_flag } else { op.flags & ~breakpoint_flag }
  patch(edit @ops, address)
}

// Plants a temporary stop, unless there's one there already.
pub fn Code.plant(edit self, address: Address) {
  claim @adds(old self, address, temporary_flag) and @has_setup_of(old self)

  if @ops[address].has(temporary_flag) { return }
  @ops[address].flags |= temporary_flag
  patch(edit @ops, address)
  @planted.push(address)
}

pub fn Code.remove_temporary(edit self) {
  claim @lacks(temporary_flag) and @differs_only_in(old self, temporary_flag)
  claim @has_setup_of(old self)

  unplant(edit @ops, @planted)
  unplant(edit @ops, @callee_exits)
  @planted.clear()
  @callee_exits.clear()
}

// Removes the temporary stops, apart from those that are exits in any callee.
pub fn Code.keep_only_exits(edit self) {
  claim @differs_only_in(old self, temporary_flag) and @has_setup_of(old self)
  claim every at: Int {
    if (old self).has(at, temporary_flag) and @setup().is_exit_in_callee(at) {
      @has(at, temporary_flag)
    }
  }

  @callee_exits.extend(@planted.filter(address => @is_exit_in_callee(address)))
  others = @planted.filter(address => not @is_exit_in_callee(address))
  unplant(edit @ops, others)
  prove every at, op in @ops { op.flags & setup_flags == (old @ops)[at].flags & setup_flags }
  @planted.clear()
}

inline fn unplant(edit ops: [Op], addresses: [Address]) {
  proved require has_sound_pairs(ops) and has_sound_stops(ops)
  claim has_sound_pairs(ops) and has_sound_stops(ops) and are_unplanted(ops, old ops, addresses)

  for address in addresses {
    invariant has_sound_pairs(ops) and has_sound_stops(ops)

    ops[address].flags &= ~temporary_flag
    patch(edit ops, address)
  }
}

// Flags that have nothing to do with stops.
pub type Marks = u8 where it & (temporary_flag | breakpoint_flag) == 0

pub inline fn Code.mark(edit self, address: Address, marks: Marks) {
  claim @adds(old self, address, marks)
  claim if marks & setup_flags == 0 { @has_setup_of(old self) }

  @ops[address].flags |= marks
}

pub inline fn Code.unmark(edit self, address: Address, marks: Marks) {
  claim if marks & setup_flags == 0 { @has_setup_of(old self) }
  claim every at: Int, flag: Flag {
    @has(at, flag) == ((old self).has(at, flag) and (at != address or flag & marks == 0))
  }

  @ops[address].flags &= ~marks
}

pub fn Code.unmark_all(edit self, marks: Marks) {
  claim if marks & setup_flags == 0 { @has_setup_of(old self) }
  claim every at: Int, flag: Flag {
    @has(at, flag) == ((old self).has(at, flag) and flag & marks == 0)
  }

  for done, edit op in @ops {
    invariant every at, each in @ops {
      spec was = (old @ops)[at]
      each == if at < done { Op { ..was, flags: was.flags & ~marks } } else { was }
    }

    op.flags &= ~marks
  }
}

// Makes an op's handler agree with its flags. The op before a stop has to run alone.
fn patch(edit ops: [Op], address: Address) {
  claim if has_sound_pairs(old ops) { has_sound_pairs(ops) }
  claim every at, op in ops {
    spec was = (old ops)[at]
    op.has_same_work(was)
      and op.is_stop()
        == if at == address { op.has(temporary_flag | breakpoint_flag) } else { was.is_stop() }
  }

  edit op = ops[address]
  is_stop = op.has(temporary_flag | breakpoint_flag)
  op.set_stop(is_stop)
  second = if is_stop { Kind.halt } else { op.kind() }
  if address > 0 { ops[address - 1].pair_with(second) }
}

pub spec fn Code.has(self, at: Int, flag: u8) -> Bool {
  opaque

  claim if result { 0 <= at < @ops.size }

  0 <= at < @ops.size and @ops[at].has(flag)
}

// The instructions are the same, and so are all flags but these.
pub spec fn Code.differs_only_in(self, other: Code, flags: u8) -> Bool {
  @instructions == other.instructions and every at: Int, flag: Flag {
    if flag & flags == 0 { @has(at, flag) == other.has(at, flag) }
  }
}

// All that's new is that the address has these flags.
pub spec fn Code.adds(self, before: Code, address: Address, flags: u8) -> Bool {
  @instructions == before.instructions and every at: Int, flag: Flag {
    @has(at, flag) == (before.has(at, flag) or (at == address and flag & flags != 0))
  }
}

pub spec fn Code.adds_stops_to(self, before: Code) -> Bool {
  @has_setup_of(before)
    and @differs_only_in(before, temporary_flag)
    and @keeps(before, temporary_flag)
}

pub spec fn Code.differs_only_in_plan(self, other: Code) -> Bool {
  @has_setup_of(other)
    and every at: Int { @has(at, breakpoint_flag) == other.has(at, breakpoint_flag) }
}

pub spec fn Code.adds_to_plan(self, before: Code) -> Bool {
  @differs_only_in_plan(before) and @keeps(before, temporary_flag) and @keeps(before, found_flag)
}

pub spec fn Code.keeps(self, before: Code, flag: Flag) -> Bool {
  every at: Int {
    if before.has(at, flag) { @has(at, flag) }
  }
}

pub spec fn Code.stops_at(self, at: Int) -> Bool {
  claim result == (0 <= at < @ops.size and @ops[at].is_stop())

  @has(at, temporary_flag) or @has(at, breakpoint_flag)
}

pub spec fn Code.lacks(self, flag: Flag) -> Bool {
  every at: Int { not @has(at, flag) }
}

pub spec fn Code.has_no_plan(self) -> Bool { @lacks(temporary_flag) and @has_no_goal() }

pub spec fn Code.has_no_goal(self) -> Bool {
  @lacks(found_flag) and @lacks(paused_at_home_flag) and @lacks(paused_in_callee_flag)
}

pub spec fn Code.setup(self) -> Setup {
  opaque

  claim result.instructions == @instructions and result.skipped == @skipped

  Setup {
    instructions: @instructions,
    flags: @ops.map(op => op.flags & setup_flags),
    skipped: @skipped,
  }
}

pub spec fn Code.has_setup_of(self, other: Code) -> Bool { @setup() == other.setup() }

// These two say the same, so that a proof can start from either side.
pub proof fn code_has_the_flags(code: Code, at: Int, flag: u8) {
  about code.setup().has(at, flag)
  claim if flag == statement_flag or flag == border_flag {
    code.has(at, flag) == code.setup().has(at, flag)
  }
}

pub proof fn setup_has_the_flags(code: Code, at: Int, flag: u8) {
  about code.has(at, flag)
  claim if flag == statement_flag or flag == border_flag {
    code.has(at, flag) == code.setup().has(at, flag)
  }
}

spec fn has_sound_stops(ops: [Op]) -> Bool {
  every op in ops { op.is_stop() == op.has(temporary_flag | breakpoint_flag) }
}

// All that's changed is that these addresses have no temporary stop.
spec fn are_unplanted(ops: [Op], before: [Op], addresses: [Address]) -> Bool {
  ops.size == before.size and every at, op in ops {
    was = before[at]
    is_listed = any address in addresses { address == at }
    op.has_same_work(Op { ..was, flags: op.flags })
      and op.flags == if is_listed { was.flags & ~temporary_flag } else { was.flags }
  }
}

// A handler only runs the next op too if it has that op's kind right, and that's no stop.
pub spec fn has_sound_pairs(ops: [Op]) -> Bool {
  every at, op in ops {
    if op.partner() is some(kind) {
      op.kind().only_computes()
        and at + 1 < ops.size
        and ops[at + 1].kind() == kind
        and not ops[at + 1].is_stop()
    }
  }
}
