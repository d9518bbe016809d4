// Finds the exits from the current statement, and plants a temporary stop at each.
//
// It follows the control flow from the machine's address, so the order of the code doesn't matter.
// Each path ends at the first statement that meets the goal, or at a junction, which is an
// instruction that has to be run before the rest can be planned.

part proofs/planner

import ./callees { Callees, Exit, has_sound_dead_ends, is_exit_in_callee }
import ./code { Code }
import ./goal { Goal, Level }
import ./instruction { Address }
import ./machine { Machine }
import ./op {
  Kind, border_flag, found_flag, no_exit_flag, paused_at_home_flag, paused_in_callee_flag,
  statement_flag, temporary_flag, goal_flags,
}
import ./program { Program }

// The search is breadth first, so stops are planted nearest first. A callee's exits are known
// already, and a replay plants each at the turn when the search would have come to it.
// `foreign` is in another function, and `pause` is only there to have its flag cleared.
type Visit = home(Address) | foreign(Address) | callee(Address) | replay(u32) | pause(Address)

// The exits from `next` up to `end` are still to plant, and the replay has gone this distance.
data Replay { next: Size, end: Size, distance: u32 = 0 }

// What has been searched for the current goal. It's kept between pauses and reused between steps,
// so a step takes time for the code that it searches, once, and not for the size of the program.
pub type Planner {
  queue: List<Visit> = [],  // This keeps the visits that are done, to have their flags cleared.
  replays: List<Replay> = [],
  callees: Callees = Callees(),
}

pub fn Planner.new() -> Planner { Planner {} }

// Removes the temporary stops, and forgets the search that planted them.
pub fn Planner.clear(edit self, edit code: Code) {
  claim code.has_setup_of(old code) and code.differs_only_in(old code, temporary_flag | goal_flags)
  claim if (old self).has_listed_flags(old code) { code.has_no_plan() }
  claim if (old self).knows(old code) { @knows(code) }

  for done, visit in @queue {
    invariant code.has_setup_of(old code) and code.differs_only_in(old code, goal_flags)
    invariant if (old self).has_listed_flags(old code) {
      every at: Int {
        if has_goal_flag(code, at) { is_listed(@queue, done, at) }
      }
    }

    if visit is :home(address) | :foreign(address) | :pause(address) {
      code.unmark(address, goal_flags)
    }
  }

  @queue.clear()
  code.remove_temporary()
}

// How far the machine may go on the stops that are planted.
pub type Move = one_instruction | to_next_stop

// Adds the stops that the machine needs in order to go on from where it is. `has_paused` says that
// it came here with this same goal, and has been through all of the address's statements.
pub fn Planner.plan(
  edit self,
  program: Program,
  machine: Machine,
  goal: Goal,
  has_paused: Bool,
  edit code: Code,
) -> Move {
  proved require @knows(code)
  claim @knows(code)
  claim if (old self).has_listed_flags(old code) { @has_listed_flags(code) }
  claim code.differs_only_in_plan(old code)

  level = goal.level(machine)
  op = code.ops[machine.pc]
  if not op.has(level.paused_flag()) {
    if has_paused {
      code.mark(machine.pc, level.paused_flag())
      @queue.push(:pause(machine.pc))
    }

    may_return = if goal.may_end_in(level) {
      @search(program, goal, machine.pc, level, edit code)
    } else {
      level is :home
    }

    if may_return { plant_return(machine, goal, edit code) }
  }

  if goal.may_end_in(level) and is_junction(op.kind(), goal, level) {
    :one_instruction
  } else {
    :to_next_stop
  }
}

// Plants the exits, and says whether the home frame may return. The start only counts as an exit
// if a loop leads back to it.
fn Planner.search(
  edit self,
  program: Program,
  goal: Goal,
  start: Address,
  level: Level,
  edit code: Code,
) -> Bool {
  proved require @knows(code)
  claim @extends(code, old self, old code) and @knows(code)

  @replays.clear()
  @callees.start_search(code.ops.size)

  var next = @queue.size
  var replaying = 0
  var may_return = @follow(program, edit code, goal, start, level)
  while @queue.size - next > replaying {
    invariant @extends(code, old self, old code) and @knows(code)

    visit = @queue[next]
    next += 1
    match visit {
      :home(address) if is_plain(code, address) =>
        @find(program, edit code, goal, address + 1, :home, false)
      :foreign(address) => code.plant(address)
      :pause(_) => {}
      :home(address) if is_exit(program, code, goal, address) => code.plant(address)
      :home(address) => may_return |= @follow(program, edit code, goal, address, :home)
      :callee(address) if is_exit_in_callee(code.ops[address]) => code.plant(address)
      :callee(address) => {
        (first, end) = @callees.exits_from(edit code, address)
        @replays.push(Replay { next: first, end })
        replaying += Int(@replay(u32(@replays.size - 1), edit code))
      }
      :replay(id) => replaying -= Int(not @replay(id, edit code))
    }
  }

  if replaying > 0 { @finish_replays(next, edit code) }
  may_return
}

// Finds what can come after this address, and says whether it returns from the home frame. A
// callee's return needs nothing, since the code after its call has been found already.
inline fn Planner.follow(
  edit self,
  program: Program,
  edit code: Code,
  goal: Goal,
  address: Address,
  level: Level,
) -> Bool {
  claim @extends(code, old self, old code)

  op = code.ops[address]
  kind = op.kind()
  if kind.falls_through() {
    may_leave = code.ops[address + 1].has(border_flag)
    @find(program, edit code, goal, address + 1, level, may_leave)
  }

  if kind is :call {
    if goal.may_end_in(:callee) { @find(program, edit code, goal, op.target(), :callee, false) }
  } else if kind.jumps() and not is_junction(kind, goal, level) {
    @find(program, edit code, goal, op.target(), level, true)
  }

  kind is :ret and level is :home
}

inline fn Planner.find(
  edit self,
  program: Program,
  edit code: Code,
  goal: Goal,
  address: Address,
  level: Level,
  may_leave: Bool,
) {
  claim @extends(code, old self, old code)

  op = code.ops[address]
  if level is :callee {
    if not op.has(no_exit_flag) { @queue.push(:callee(address)) }
  } else if not op.has(found_flag) {
    code.mark(address, found_flag)
    is_foreign = may_leave and goal.is_foreign(program, address)
    @queue.push(if is_foreign { :foreign(address) } else { :home(address) })
  }
}

// Takes a replay's turn, and says whether it needs another.
fn Planner.replay(edit self, id: u32, edit code: Code) -> Bool {
  claim @extends(code, old self, old code)

  edit replay = @replays[id]
  while replay.next < replay.end and @callees.exits[replay.next].distance == replay.distance {
    invariant code.adds_stops_to(old code)

    code.plant(@callees.exits[replay.next].address)
    replay.next += 1
  }

  if replay.next == replay.end { return false }
  replay.distance += 1
  @queue.push(:replay(id))
  true
}

// Once the queue has only replays, a sort gives the order that taking turns would.
fn Planner.finish_replays(self, next: Size, edit code: Code) {
  claim code.adds_stops_to(old code)

  var rest = List<Exit>()
  for visit in @queue[next..] {
    :replay(id) = visit else panic("only replays are left")
    replay = @replays[id]
    for exit in @callees.exits[replay.next..replay.end] {
      rest.push(Exit { ..exit, distance: exit.distance - replay.distance })
    }
  }

  if @queue.size - next > 1 { rest.sort_by(exit => exit.distance) }
  for exit in rest { code.plant(exit.address) }
}

fn plant_return(machine: Machine, goal: Goal, edit code: Code) {
  if goal.depth > 0 { code.plant(machine.returns[goal.depth - 1]) }
}

// Most instructions are no exit, and only lead to the next one, in the same function.
inline fn is_plain(code: Code, address: Address) -> Bool {
  op = code.ops[address]
  op.kind().only_computes()
    and not op.has(statement_flag)
    and not code.ops[address + 1].has(border_flag)
}

fn is_exit(program: Program, code: Code, goal: Goal, address: Address) -> Bool {
  op = code.ops[address]
  accepts = op.has(statement_flag)
    and program.any_statement(
      address,
      index => goal.accepts(program.tree, program.statements[index], :home),
    )
  accepts or is_junction(op.kind(), goal, :home)
}

fn is_junction(kind: Kind, goal: Goal, level: Level) -> Bool {
  match kind {
    :jump_register => true
    :call_register => goal.may_end_in(:callee)
    // Its target can't show that the home frame was handed over, as a function may call itself.
    :tail_call => level is :home and goal.scope is not none
    else => false
  }
}

// `clear` will find each flag that lasts as long as the goal.
pub spec fn Planner.has_listed_flags(self, code: Code) -> Bool {
  opaque

  claim if code.has_no_plan() { result }

  every at: Int {
    if has_goal_flag(code, at) { is_listed(@queue, 0, at) }
  }
}

// What it remembers of callees, from one step to the next, is true of this code.
pub spec fn Planner.knows(self, code: Code) -> Bool {
  @callees.is_sound(code.setup()) and has_sound_dead_ends(code)
}
