// Remembers where step into has to stop in the code that a line calls.
//
// In a deeper frame, every statement and computed address is an exit, whatever line the step began
// on. So a library with no markers is searched once, and not by each step that could enter it.

import ./code { Code }
import ./instruction { Address }
import ./op { Op, no_exit_flag, statement_flag }

// The distance is the fewest instructions that lead to it.
pub data Exit { address: Address, distance: u32 }

// A start and an end in `exits`, and the last search that was given them.
data Known { first: Size, end: Size, search: Int }

pub type Callees {
  pub readonly exits: List<Exit> = [],
  known: Map<Address, Known> = Map(),
  search: Int = 0,
  queue: List<Exit> = [],
}

pub fn Callees.new() -> Callees { Callees {} }

pub fn is_exit_in_callee(op: Op) -> Bool { op.has(statement_flag) or op.is_computed() }

// The start and end, in `exits`, of those that an address leads to, nearest first. A search only
// gets them once. If there are none, all the code that it leads to gets `no_exit_flag`.
pub fn Callees.exits_from(edit self, edit code: Code, start: Address) -> (Size, Size) {
  claim code.has_setup_of(old code) and code.differs_only_in(old code, no_exit_flag)

  if edit @known.get(start) is some(known) {
    is_repeat = replace(edit known.search, @search) == @search
    return (if is_repeat { known.end } else { known.first }, known.end)
  }

  first = @exits.size
  var next = 0
  @find(edit code, start, 0)
  while next < @queue.size {
    Exit { address, distance } = @queue[next]
    next += 1
    op = code.ops[address]
    if is_exit_in_callee(op) {
      @exits.push(Exit { address, distance })
      continue
    }

    // A return needs nothing, since the code after its call is searched anyway.
    kind = op.kind()
    if kind.falls_through() { @find(edit code, address + 1, distance + 1) }
    if kind.has_target() { @find(edit code, op.target(), distance + 1) }
  }

  if @exits.size > first {
    for each in @queue { code.unmark(each.address, no_exit_flag) }
    @known[start] = Known { first, end: @exits.size, search: @search }
  }

  @queue.clear()
  (first, @exits.size)
}

// The flag also keeps this search from visiting an address twice.
fn Callees.find(edit self, edit code: Code, address: Address, distance: u32) {
  if code.ops[address].has(no_exit_flag) { return }
  code.mark(address, no_exit_flag)
  @queue.push(Exit { address, distance })
}

// This also forgets the exits if they've come to take more memory than the code. They're found
// again as they're needed.
pub fn Callees.start_search(edit self, code_size: Size) {
  @search += 1
  if @exits.size <= code_size { return }
  @exits.clear()
  @known.clear()
}
