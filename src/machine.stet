// Runs the invented machine at full speed until it comes to a stop. It knows nothing of source
// code.
import ./code { Code }
import ./dispatch { Cursor, dispatch }
import ./instruction { Address, Instruction, register_count }
import ./op { Handler, Kind, Op, kinds_of, paused_at_home_flag, paused_in_callee_flag, stop_bit }
import ./state { State }
import ./trip { Trip }

// How much memory the machine has, and how many calls its return stack holds.
pub data Capacity { memory_words: Size = 1 << 16, call_depth: Size = 1 << 20 }

pub type Fault = divide_by_zero | outside_memory | outside_code | stack_overflow
pub type Ending = exited(Int) | faulted(Fault)

// Return addresses have a stack of their own, so a program can't damage what a debugger unwinds.
pub type Machine {
  pub readonly pc: Address,
  pub readonly returns: List<Address>,
  pub registers: [Int; register_count],
  pub memory: List<Int>,
  call_depth: Size,
}

// The instructions leave out one that ended the program, and the pauses include the last.
pub data Run { instructions: Int, pauses: Int, ending: Ending? }

// A step's home frame is `depth` calls deep. The Bools say whether it pauses after a computed
// address too, in that frame and in deeper ones.
pub data Watch { depth: Size = 0, follows_home: Bool = false, follows_callees: Bool = false }

pub fn Machine.new(entry: Address, capacity: Capacity) -> Machine {
  Machine {
    pc: entry,
    returns: [],
    registers: [0; register_count],
    memory: List.filled(capacity.memory_words, 0),
    call_depth: capacity.call_depth,
  }
}

// The number of calls that haven't returned.
pub fn Machine.depth(self) -> Size { @returns.size }

// Runs up to `limit` instructions, or until it arrives at a stop. A stop where it starts doesn't
// hold it. Nor does one that's flagged as a pause that the step went on from, since it would only
// go on again. If the program ends, `pc` stays on the instruction that ended it.
pub fn Machine.run(edit self, code: Code, limit: Int, watch: Watch = Watch {}) -> Run {
  spec trip = Trip { code, watch, start: (old self).state(), limit }
  require limit >= 1
  claim trip.leads_to(@state(), result.instructions) and result.instructions <= limit
  claim if result.ending is some(ending) {
    result.instructions < limit
      and @state().ending(code.instructions) == ending
      and trip.may_leave(@state(), result.instructions)
  } else {
    result.instructions >= 1 and (result.instructions == limit or code.stops_at(@pc))
  }

  // With the memory in a local, its address and size stay in the processor's registers.
  var memory = @memory.take(), at = Cursor { pc: @pc, fuel: limit }, ending: Ending? = none
  @interpret(code.ops, watch, edit memory, edit at, proof_only(trip)) catch e { ending = e }
  @memory = memory
  @pc = u32(at.pc)
  Run { instructions: limit - at.fuel, pauses: at.pauses, ending }
}

inline fn Machine.interpret(
  edit self,
  ops: [Op],
  watch: Watch,
  edit memory: [Int],
  edit at: Cursor,
  trip: ProofOnly<Trip>,
) fails Ending {
  proved require ops == trip.code.ops and watch == trip.watch and @may_run(trip, at, memory)
  claim if fails ending { @has_ended(trip, at, memory, ending) }
  claim if succeeds {
    @is_on(trip, at, memory)
      and at.fuel < trip.limit
      and (at.fuel == 0 or trip.code.stops_at(at.pc))
  }

  loop {
    // Single stepping would have come here too, and no stop here should hold the machine.
    invariant @may_run(trip, at, memory)

    // This op runs alone, since it may be a stop, or have the last of the fuel.
    @execute(ops[at.pc].kind(), ops, edit memory, edit at, trip)
    dispatch(ops, edit at, (handler, edit now) => {
      invariant @is_on(trip, at, memory) and at.fuel < trip.limit

      @run_handler(handler, ops, edit memory, edit now, trip)
    })

    if at.fuel == 0 { return }
    if ops[at.pc].is_stop() and not @pass_stop(ops, watch, edit at, trip, proof_only(memory)) {
      return
    }
  }
}

inline fn Machine.run_handler(
  edit self,
  handler: Handler,
  ops: [Op],
  edit memory: [Int],
  edit at: Cursor,
  trip: ProofOnly<Trip>,
) fails Ending {
  proved require ops == trip.code.ops and @is_on(trip, at, memory) and at.fuel >= 2
  proved require at.pc < ops.size and handler == ops[at.pc].handler < stop_bit
  claim if fails ending { @has_ended(trip, at, memory, ending) }
  claim if succeeds { @is_on(trip, at, memory) and at.fuel < old at.fuel }

  (first, second) = kinds_of(handler)
  @execute(first, ops, edit memory, edit at, trip)
  if second is some(kind) { @execute(kind, ops, edit memory, edit at, trip) }
}

// Counts the pauses at this stop and says to go on, if the step is known to go on from them.
inline fn Machine.pass_stop(
  self,
  ops: [Op],
  watch: Watch,
  edit at: Cursor,
  trip: ProofOnly<Trip>,
  memory: ProofOnly<List<Int>>,
) -> Bool {
  proved require ops == trip.code.ops and watch == trip.watch
  proved require @is_on(trip, at, memory) and at.fuel >= 1
  claim if result { @may_run(trip, at, memory) } else { at == old at }

  op = ops[at.pc]
  is_home = @depth() == watch.depth
  paused = if is_home { paused_at_home_flag } else { paused_in_callee_flag }
  if @depth() < watch.depth or not op.has(paused) { return false }

  follows = if is_home { watch.follows_home } else { watch.follows_callees }
  if not follows or not op.is_computed() {
    at.pauses += 1
    return true
  }

  // A computed jump pauses again at its target.
  target = @registers[op.first]
  if op.kind() is not :jump_register or at.fuel < 2 { return false }
  next = ops.get(target) else return false
  if not next.has(paused) or next.is_computed() { return false }
  at.pc = target
  at.fuel -= 1
  at.pauses += 2
  true
}

inline fn Machine.execute(
  edit self,
  kind: Kind,
  ops: [Op],
  edit memory: [Int],
  edit at: Cursor,
  trip: ProofOnly<Trip>,
) fails Ending {
  proved require ops == trip.code.ops and @may_run(trip, at, memory)
  proved require at.pc < ops.size and kind == ops[at.pc].kind()
  claim if fails ending { @has_ended(trip, at, memory, ending) }
  claim if succeeds { @is_on(trip, at, memory) and at.fuel == old at.fuel - 1 }
  claim if succeeds and kind.only_computes() { at.pc == old at.pc + 1 }

  at.pc = @apply(kind, ops, at.pc, edit memory, proof_only(trip.code.instructions))
  at.fuel -= 1
}

// Returns the address to run next. An instruction that ends the program changes nothing.
inline fn Machine.apply(
  edit self,
  kind: Kind,
  ops: [Op],
  pc: Size,
  edit memory: [Int],
  code: ProofOnly<List<Instruction>>,
) -> Size fails Ending {
  spec before = (old self).state_at(pc, old memory)
  proved require pc < ops.size and ops.size == code.size <= u32.max_value()
  proved require kind == ops[pc].kind() and ops[pc].encodes(code[pc])
  claim if succeeds {
    before.ending(code) is none and @state_at(result, memory) == before.next(code)
  }

  claim if fails ending {
    before.ending(code) == ending and @state_at(pc, memory) == before
  }

  claim if succeeds and kind.only_computes() { result == pc + 1 }

  op = ops[pc]
  (to, a) = (op.first, op.second)
  match kind {
    :set => @registers[to] = op.value
    :add => @registers[to] = @registers[a] +% @registers[op.third()]
    :add_constant => @registers[to] = @registers[a] +% Int(op.value)
    :subtract => @registers[to] = @registers[a] -% @registers[op.third()]
    :multiply => @registers[to] = @registers[a] *% @registers[op.third()]
    :divide => @registers[to] = divide(@registers[a], @registers[op.third()])
    :less => @registers[to] = Int(@registers[a] < @registers[op.third()])
    :load => @registers[to] = memory[word_at(memory, @registers[a], op.value)]
    :store => memory[word_at(memory, @registers[a], op.value)] = @registers[op.first]
    :jump | :tail_call => return jump_to(ops, op.target())
    :jump_if_zero => if @registers[op.first] == 0 { return jump_to(ops, op.target()) }
    :jump_if_not_zero => if @registers[op.first] != 0 { return jump_to(ops, op.target()) }
    :jump_register => return address_in(ops, @registers[op.first])
    :call => return @call(jump_to(ops, op.target()), pc)
    :call_register => return @call(address_in(ops, @registers[op.first]), pc)
    :ret => return @returns.pop() else fail :exited(@registers[0])
    :halt => fail :exited(@registers[0])
  }

  pc + 1
}

// Besides fetching the code ahead, this keeps a conditional jump from being compiled without a
// branch, which would have every later op wait for its condition.
inline fn jump_to(ops: [Op], target: Address) -> Address {
  ops.prefetch(Int(target) + 8)
  ops.prefetch(Int(target) + 16)
  target
}

fn Machine.call(edit self, target: Address, pc: Size) -> Address fails Ending {
  if @returns.size >= @call_depth { fail :faulted(:stack_overflow) }
  @returns.push(u32(pc + 1))
  target
}

fn word_at(memory: [Int], base: Int, offset: i32) -> Size fails Ending {
  word = base +% Int(offset)
  if not 0 <= word < memory.size { fail :faulted(:outside_memory) }
  word
}

fn address_in(ops: [Op], value: Int) -> Address fails Ending {
  if u32.of(value) is some(address) and address < ops.size { return address }
  fail :faulted(:outside_code)
}

fn divide(dividend: Int, divisor: Int) -> Int fails Ending {
  match divisor {
    0 => fail :faulted(:divide_by_zero)
    -1 => 0 -% dividend  // The lowest number has no opposite, and wraps to itself.
    else => dividend / divisor
  }
}

pub spec fn Machine.state(self) -> State { @state_at(@pc, @memory) }

spec fn Machine.state_at(self, pc: Int, memory: [Int]) -> State {
  State { pc, returns: @returns, registers: @registers, memory, call_depth: @call_depth }
}

spec fn Machine.is_on(self, trip: Trip, at: Cursor, memory: [Int]) -> Bool {
  0 <= at.fuel <= trip.limit and trip.leads_to(@state_at(at.pc, memory), trip.limit - at.fuel)
}

spec fn Machine.may_run(self, trip: Trip, at: Cursor, memory: [Int]) -> Bool {
  @is_on(trip, at, memory)
    and at.fuel >= 1
    and trip.may_leave(@state_at(at.pc, memory), trip.limit - at.fuel)
}

spec fn Machine.has_ended(self, trip: Trip, at: Cursor, memory: [Int], ending: Ending) -> Bool {
  @may_run(trip, at, memory) and @state_at(at.pc, memory).ending(trip.code.instructions) == ending
}
