// Finds the exits from the current statement, and plants a temporary stop at each.
//
// It follows the control flow from the machine's address, so the order of the code doesn't matter.
// Each path ends at the first statement that meets the goal, or at a junction, which is an
// instruction that has to be run before the rest can be planned.

import ./goal { Goal }
import ./instruction { Address, Instruction }
import ./machine { Machine }
import ./program { Program }
import ./stops { Stops }

// What has been searched for the current goal. It's kept between pauses and reused between steps,
// so a step takes time for the code that it searches, once, and not for the size of the program.
pub type Planner {
  is_found: List<Bool>,  // This has an item for each address.
  found: List<Address> = [],
}

pub fn Planner.new(code_size: Size) -> Planner {
  Planner { is_found: List.filled(code_size, false) }
}

// Removes the temporary stops, and forgets the search that planted them.
pub fn Planner.clear(edit self, edit stops: Stops) {
  for address in @found { @is_found[address] = false }
  @found.clear()
  stops.remove_temporary()
}

// How far the machine may go on the stops that are planted.
pub type Move = one_instruction | to_next_stop

// Adds the stops that the machine needs in order to go on from where it is.
pub fn Planner.plan(
  edit self,
  program: Program,
  machine: Machine,
  goal: Goal,
  edit stops: Stops,
) -> Move {
  if goal.level(machine) is :callee { return :to_next_stop }

  may_return = goal.scope is none or @search(program, goal, machine.pc, edit stops)
  if may_return and goal.depth > 0 { stops.plant(machine.returns[goal.depth - 1]) }
  if is_junction(program.code[machine.pc]) { :one_instruction } else { :to_next_stop }
}

// Plants a stop at each new exit after `start`, and says whether a new path returns from the home
// frame. `start` only counts as an exit if a loop leads back to it.
fn Planner.search(
  edit self,
  program: Program,
  goal: Goal,
  start: Address,
  edit stops: Stops,
) -> Bool {
  var next = @found.size, may_return = program.code[start] is :ret
  @find_successors(program.code[start], start)
  while next < @found.size {
    address = @found[next]
    next += 1
    if is_exit(program, goal, address) {
      stops.plant(address)
    } else {
      may_return |= program.code[address] is :ret
      @find_successors(program.code[address], address)
    }
  }

  may_return
}

fn Planner.find_successors(edit self, instruction: Instruction, address: Address) {
  if instruction.falls_through() { @find(address + 1) }
  target = instruction.target() else return
  if instruction is not :call(_) | :tail_call(_) { @find(target) }
}

fn Planner.find(edit self, address: Address) {
  if @is_found[address] { return }
  @is_found[address] = true
  @found.push(address)
}

fn is_exit(program: Program, goal: Goal, address: Address) -> Bool {
  (start, end) = program.statements_at(address)
  program.statements[start..end].any(statement => goal.accepts(program.tree, statement, :home))
    or is_junction(program.code[address])
    or goal.is_foreign(program.tree, address)
}

// A tail call is one because its target can't show that it was made: a function may call itself.
fn is_junction(instruction: Instruction) -> Bool {
  instruction is :jump_register(_) | :tail_call(_)
}
