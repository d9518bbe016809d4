// Remembers where step into has to stop in the code that a line calls, or tail-calls.
//
// In a deeper frame, every computed address and every statement that isn't skipped is an exit,
// whatever line the step began on. So a library that's skipped or has no markers is searched once,
// and not by each step that could enter it.
//
// Callees that share code each have it searched, though, and one step may have thousands of them.
// So a step that has spent a pass over the program here gets no more, and the planner searches the
// rest of its callees together.

part proofs/callees

import ./code { Code }
import ./instruction { Address }
import ./op { no_exit_flag }
import ./setup { Distance, Setup }

// The distance is the fewest instructions that lead to it.
pub data Exit { address: Address, distance: u32 }

// A start and an end in `exits`, and the last plan that was given them.
data Known { first: Size, end: Size, plan: Int }

pub type Callees {
  pub readonly exits: List<Exit> = [],
  known: Map<Address, Known> = Map(),
  plan: Int = 0,
  queue: List<Exit> = [],
  effort: Int = 0,  // This counts the addresses that the step has searched, and its replays' turns.
  pub readonly is_spent: Bool = false,
}
  claim @queue.is_empty()
  claim every _, known in @known {
    known.first <= known.end <= @exits.size and known.plan <= @plan
  }

pub fn Callees.new() -> Callees { Callees {} }

// The start and end, in `exits`, of those that an address leads to, nearest first. A plan only
// gets them once. If there are none, all the code that it leads to gets `no_exit_flag`.
pub fn Callees.exits_from(edit self, edit code: Code, start: Address) -> (Size, Size) {
  claim code.has_setup_of(old code) and code.differs_only_in(old code, no_exit_flag)
  claim code.keeps(old code, no_exit_flag)
  proved require @is_sound(code.setup()) and has_sound_dead_ends(code)
  claim @is_sound(code.setup()) and has_sound_dead_ends(code)
  claim (old @exits).is_prefix_of(@exits) and result.0 <= result.1 <= @exits.size
  claim every at: Int {
    if code.setup().leads_to(start, at) { @has_given(at) }
  }

  claim every at: Int {
    @has_given(at) == ((old self).has_given(at) or is_among(@exits, result.0, result.1, at))
  }

  if edit @known.get(start) is some(known) {
    Known { first, end, plan } = known
    if plan == @plan { return (end, end) }
    known.plan = @plan
    @spend(end - first + @exits[end - 1].distance, code)
    return (first, end)
  }

  first = @exits.size
  var next = 0
  find(edit @queue, edit code, start, 0)
  while next < @queue.size {
    invariant has_flagged(code, old code, @queue) and code.has(start, no_exit_flag)
    invariant every turn in 0..next {
      @queue.get(turn) is some(each) and is_visited(code, @exits, first, each.address)
    }

    Exit { address, distance } = @queue[next]
    next += 1
    op = code.op(address)
    if code.is_exit_in_callee(address) {
      @exits.push(Exit { address, distance })
      continue
    }

    // A return needs nothing, since the code after its call is searched anyway.
    kind = op.kind()
    if kind.falls_through() { find(edit @queue, edit code, address + 1, distance + 1) }
    if kind.has_target() { find(edit @queue, edit code, op.target(), distance + 1) }
  }

  proof all_exits_are_found(code, @exits, first, start)
  if @exits.size > first {
    unflag(@queue, edit code, proof_only(old code))
    @known[start] = Known { first, end: @exits.size, plan: @plan }
  }

  searched = @queue.size
  @queue.clear()
  @spend(searched, code)
  (first, @exits.size)
}

inline fn Callees.spend(edit self, effort: Int, code: Code) {
  @effort += effort
  @is_spent = @effort > code.ops.size
}

// If the planner searched callees itself, it flagged code whose exits only this step has planted.
pub fn Callees.end_step(edit self, edit code: Code) {
  claim code.has_setup_of(old code) and code.differs_only_in(old code, no_exit_flag)
  claim not @is_spent and if (old self).is_true_of(old code) { @is_true_of(code) }
  claim if (old self).has_given_nothing() { @has_given_nothing() }

  if @is_spent { code.unmark_all(no_exit_flag) }
  (@effort, @is_spent) = (0, false)
}

// The flag also keeps this search from visiting an address twice.
fn find(edit queue: List<Exit>, edit code: Code, address: Address, distance: u32) {
  if code.op(address).has(no_exit_flag) { return }
  code.mark(address, no_exit_flag)
  queue.push(Exit { address, distance })
}

fn unflag(queue: [Exit], edit code: Code, before: ProofOnly<Code>) {
  proved require has_flagged(code, before, queue)
  claim code.has_setup_of(before) and code.differs_only_in(before, 0)

  for done, each in queue {
    invariant code.has_setup_of(before) and code.differs_only_in(before, no_exit_flag)
    invariant code.keeps(before, no_exit_flag)
    invariant every at: Int {
      if code.has(at, no_exit_flag) {
        before.has(at, no_exit_flag) or is_among(queue, done, queue.size, at)
      }
    }

    code.unmark(each.address, no_exit_flag)
  }
}

// Each plan is given an exit once, however many searches and goals it lasts for.
pub fn Callees.end_plan(edit self) {
  claim @has_given_nothing() and @is_spent == old @is_spent
  claim every setup: Setup {
    if (old self).is_sound(setup) { @is_sound(setup) }
  }

  @plan += 1
}

// This forgets the exits if they've come to take more memory than the code. They're found
// again as they're needed.
pub fn Callees.start_search(edit self, code_size: Size) {
  claim every at: Int {
    if @has_given(at) { (old self).has_given(at) }
  }

  claim every setup: Setup {
    if (old self).is_sound(setup) { @is_sound(setup) }
  }

  if @exits.size <= code_size { return }
  @exits.clear()
  @known.clear()
}

pub spec fn Callees.is_true_of(self, code: Code) -> Bool {
  @is_sound(code.setup()) and (@is_spent or has_sound_dead_ends(code))
}

// What's remembered for a start has every exit that it leads to.
pub spec fn Callees.is_sound(self, setup: Setup) -> Bool {
  opaque
  every start, known in @known {
    every at: Int {
      if setup.leads_to(start, at) { is_among(@exits, known.first, known.end, at) }
    }
  }
}

// Whether the current plan has been given an exit at this address.
pub spec fn Callees.has_given(self, at: Int) -> Bool {
  opaque
  any _, known in @known {
    known.plan == @plan and is_among(@exits, known.first, known.end, at)
  }
}

pub spec fn Callees.has_given_nothing(self) -> Bool {
  every at: Int { not @has_given(at) }
}

// Code that has `no_exit_flag` has no exit, and only leads to more such code.
pub spec fn has_sound_dead_ends(code: Code) -> Bool {
  opaque
  every at: Int {
    if code.has(at, no_exit_flag) { is_passed(code, at) }
  }
}
