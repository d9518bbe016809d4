// Remembers where step into has to stop in the code that a line calls, or tail-calls.
//
// In a deeper frame, every computed address and every statement that isn't skipped is an exit,
// whatever line the step began on. So a library that's skipped or has no markers is searched once,
// and not by each step that could enter it.
//
// Callees that share code each have it searched, though, and one step may have thousands of them.
// So a step that has spent a pass over the program here gets no more, and the planner searches the
// rest of its callees together.
//
// `callee_seen_flag` tells any search of callees to leave an address out. An op has no bit to
// spare, so it serves for three reasons, which last for different times. Only this module sets or
// clears it.
// - The running `exits_from` has been there. That lasts from `visit` to `unmark_visited`.
// - It's a dead end, which leads to no exit. A search that finds none leaves its visits marked, and
//   that lasts from command to command, until `forget_dead_ends`.
// - The step is spent, and the planner has searched there and planted the exits. That lasts from
//   `mark_searched` to `end_step`, which can't tell these from the dead ends, and so forgets both.

part proofs/callees

import ./code { Code }
import ./instruction { Address }
import ./op { callee_seen_flag }
import ./setup { Distance, Setup }

// The distance is the fewest instructions that lead to it.
pub data Exit { address: Address, distance: u32 }

// A start and an end in `exits`, and the last plan that was given them.
data Known { first: Size, end: Size, plan: Int }

pub type Callees {
  pub readonly exits: List<Exit> = [],
  known: Map<Address, Known> = Map(),
  plan: Int = 0,
  queue: List<Exit> = [],
  effort: Int = 0,  // This counts the addresses that the step has searched, and its replays' turns.
  pub readonly is_spent: Bool = false,
}
  claim @queue.is_empty()
  claim every _, known in @known {
    known.first <= known.end <= @exits.size and known.plan <= @plan
  }

pub fn Callees.new() -> Callees { Callees {} }

// The start and end, in `exits`, of those that an address leads to, nearest first. A plan only
// gets them once. If there are none, all the code that it leads to is left as a dead end.
pub fn Callees.exits_from(edit self, edit code: Code, start: Address) -> (Size, Size) {
  claim code.has_setup_of(old code) and code.differs_only_in(old code, callee_seen_flag)
  claim code.keeps(old code, callee_seen_flag)
  proved require @is_sound(code.setup()) and has_sound_dead_ends(code)
  claim @is_sound(code.setup()) and has_sound_dead_ends(code)
  claim (old @exits).is_prefix_of(@exits) and result.0 <= result.1 <= @exits.size
  claim every at: Int {
    if code.setup().leads_to(start, at) { @has_given(at) }
  }

  claim every at: Int {
    @has_given(at) == ((old self).has_given(at) or is_among(@exits, result.0, result.1, at))
  }

  if edit @known.get(start) is some(known) {
    Known { first, end, plan } = known
    if plan == @plan { return (end, end) }
    known.plan = @plan
    @spend(end - first + @exits[end - 1].distance, code)
    return (first, end)
  }

  first = @exits.size
  var next = 0
  visit(edit @queue, edit code, start, 0)
  while next < @queue.size {
    invariant has_flagged(code, old code, @queue) and code.has(start, callee_seen_flag)
    invariant every turn in 0..next {
      @queue.get(turn) is some(each) and is_visited(code, @exits, first, each.address)
    }

    Exit { address, distance } = @queue[next]
    next += 1
    op = code.op(address)
    if code.is_exit_in_callee(address) {
      @exits.push(Exit { address, distance })
      continue
    }

    // A return needs nothing, since the code after its call is searched anyway.
    kind = op.kind()
    if kind.falls_through() { visit(edit @queue, edit code, address + 1, distance + 1) }
    if kind.has_target() { visit(edit @queue, edit code, op.target(), distance + 1) }
  }

  proof all_exits_are_found(code, @exits, first, start)
  if @exits.size > first {
    unmark_visited(@queue, edit code, proof_only(old code))
    @known[start] = Known { first, end: @exits.size, plan: @plan }
  }

  searched = @queue.size
  @queue.clear()
  @spend(searched, code)
  (first, @exits.size)
}

inline fn Callees.spend(edit self, effort: Int, code: Code) {
  @effort += effort
  @is_spent = @effort > code.ops.size
}

// Keeps the planner from searching this address twice in a step that's spent.
pub inline fn Callees.mark_searched(self, edit code: Code, address: Address) {
  proved require @is_spent

  code.mark(address, callee_seen_flag)
}

// If the planner searched callees itself, it flagged code whose exits only this step has planted.
pub fn Callees.end_step(edit self, edit code: Code) {
  claim code.has_setup_of(old code) and code.differs_only_in(old code, callee_seen_flag)
  claim not @is_spent and if (old self).is_true_of(old code) { @is_true_of(code) }
  claim if (old self).has_given_nothing() { @has_given_nothing() }

  if @is_spent { forget_dead_ends(edit code) }
  (@effort, @is_spent) = (0, false)
}

// This takes a pass over the code.
pub fn forget_dead_ends(edit code: Code) { code.unmark_all(callee_seen_flag) }

// Queues an address, unless it's a dead end or this search has visited it.
fn visit(edit queue: List<Exit>, edit code: Code, address: Address, distance: u32) {
  if code.op(address).has(callee_seen_flag) { return }
  code.mark(address, callee_seen_flag)
  queue.push(Exit { address, distance })
}

fn unmark_visited(queue: [Exit], edit code: Code, before: ProofOnly<Code>) {
  proved require has_flagged(code, before, queue)
  claim code.has_setup_of(before) and code.differs_only_in(before, 0)

  for done, each in queue {
    invariant code.has_setup_of(before) and code.differs_only_in(before, callee_seen_flag)
    invariant code.keeps(before, callee_seen_flag)
    invariant every at: Int {
      if code.has(at, callee_seen_flag) {
        before.has(at, callee_seen_flag) or is_among(queue, done, queue.size, at)
      }
    }

    code.unmark(each.address, callee_seen_flag)
  }
}

// Each plan is given an exit once, however many searches and goals it lasts for.
pub fn Callees.end_plan(edit self) {
  claim @has_given_nothing() and @is_spent == old @is_spent
  claim every setup: Setup {
    if (old self).is_sound(setup) { @is_sound(setup) }
  }

  @plan += 1
}

// This forgets the exits if they've come to take more memory than the code. They're found
// again as they're needed.
pub fn Callees.start_search(edit self, code_size: Size) {
  claim every at: Int {
    if @has_given(at) { (old self).has_given(at) }
  }

  claim every setup: Setup {
    if (old self).is_sound(setup) { @is_sound(setup) }
  }

  if @exits.size <= code_size { return }
  @exits.clear()
  @known.clear()
}

pub spec fn Callees.is_true_of(self, code: Code) -> Bool {
  @is_sound(code.setup()) and (@is_spent or has_sound_dead_ends(code))
}

// What's remembered for a start has every exit that it leads to.
pub spec fn Callees.is_sound(self, setup: Setup) -> Bool {
  opaque
  every start, known in @known {
    every at: Int {
      if setup.leads_to(start, at) { is_among(@exits, known.first, known.end, at) }
    }
  }
}

// Whether the current plan has been given an exit at this address.
pub spec fn Callees.has_given(self, at: Int) -> Bool {
  opaque
  any _, known in @known {
    known.plan == @plan and is_among(@exits, known.first, known.end, at)
  }
}

pub spec fn Callees.has_given_nothing(self) -> Bool {
  every at: Int { not @has_given(at) }
}

// The flag only stands for dead ends: code that has it is no exit, and only leads to more such
// code.
pub spec fn has_sound_dead_ends(code: Code) -> Bool {
  opaque
  every at: Int {
    if code.has(at, callee_seen_flag) { is_passed(code, at) }
  }
}
