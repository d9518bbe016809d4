// Finds the exits from the current statement, and plants a temporary stop at each.
//
// It follows the control flow from the machine's address, so the order of the code doesn't matter.
// Each path ends at the first statement that meets the goal, or at a junction, which is an
// instruction that has to be run before the rest can be planned.

import ./goal { Goal, Level }
import /src/instruction { Address, Instruction }
import ./machine { Machine }
import ./program { Program }
import ./stops { Stops }

// A recursive function's code runs at both levels, and has different exits at each.
data Point { address: Address, level: Level }

fn Point.index(self) -> Size { 2 * Int(@address) + Int(@level is :callee) }

// What has been searched for the current goal. It's kept between pauses and reused between steps,
// so a step takes time for the code that it searches, once, and not for the size of the program.
pub type Planner {
  is_found: List<Bool>,  // This has an item for each Point.
  found: List<Point> = [],
  kept: List<Point> = [],  // These were found in callees, for the step's earlier goals.
}

pub fn Planner.new(code_size: Size) -> Planner {
  Planner { is_found: List.filled(2 * code_size, false) }
}

// Removes the temporary stops, and forgets the search that planted them.
pub fn Planner.drop_all(edit self, edit stops: Stops) {
  for point in @found + @kept { @is_found[point.index()] = false }
  @found.clear()
  @kept.clear()
  stops.remove_temporary()
}

// The same when step into has a new goal, except for what holds good in any callee.
pub fn Planner.drop_all_but_callee_exits(
  edit self,
  program: Program,
  goal: Goal,
  edit stops: Stops,
) {
  for point in @found {
    if point.level is :callee { @kept.push(point) } else { @is_found[point.index()] = false }
  }

  @found.clear()
  stops.keep_only(address => is_exit(program, goal, Point { address, level: :callee }))
}

// How far the machine may go on the stops that are planted.
pub type Move = one_instruction | to_next_stop

// Adds the stops that the machine needs in order to go on from where it is.
pub fn Planner.plan(
  edit self,
  program: Program,
  machine: Machine,
  goal: Goal,
  edit stops: Stops,
) -> Move {
  // A home frame that the step only waits for has a callee's exits, and its return.
  is_waiting = goal.level(machine) is :home and goal.scope is none
  start = Point {
    address: machine.pc,
    level: if is_waiting { :callee } else { goal.level(machine) },
  }

  if not goal.may_end_in(start.level) {
    if is_waiting { plant_return(machine, goal, edit stops) }
    return :to_next_stop
  }

  // The start only counts as an exit if a loop leads back to it.
  var next = @found.size, may_return = @follow(program, goal, start) or is_waiting
  while next < @found.size {
    point = @found[next]
    next += 1
    if is_exit(program, goal, point) {
      stops.plant(point.address)
    } else {
      may_return |= @follow(program, goal, point)
    }
  }

  if may_return { plant_return(machine, goal, edit stops) }
  if is_junction(program, goal, start) { :one_instruction } else { :to_next_stop }
}

// Finds the points that can come after this one, and says whether it returns from the home frame.
// A callee's return needs nothing, since the code after its call has been found already.
fn Planner.follow(edit self, program: Program, goal: Goal, point: Point) -> Bool {
  instruction = program.code[point.address]
  if instruction.falls_through() { @find(Point { ..point, address: point.address + 1 }) }
  if instruction is :call(address) {
    if goal.may_end_in(:callee) { @find(Point { address, level: :callee }) }
  } else if instruction.target() is some(address) and not is_junction(program, goal, point) {
    @find(Point { ..point, address })
  }

  instruction is :ret and point.level is :home
}

fn Planner.find(edit self, point: Point) {
  if @is_found[point.index()] { return }
  @is_found[point.index()] = true
  @found.push(point)
}

fn plant_return(machine: Machine, goal: Goal, edit stops: Stops) {
  if goal.depth > 0 { stops.plant(machine.returns[goal.depth - 1]) }
}

fn is_exit(program: Program, goal: Goal, point: Point) -> Bool {
  (start, end) = program.statements_at(point.address)
  program.statements[start..end].any(
    each => goal.accepts(program, each, point.level)
      or goal.is_left_at(program.tree, each, point.level)
  )
    or is_junction(program, goal, point)
    or (point.level is :home and goal.is_foreign(program.tree, point.address))
}

fn is_junction(program: Program, goal: Goal, point: Point) -> Bool {
  match program.code[point.address] {
    :jump_register(_) => true
    :call_register(_) => goal.may_end_in(:callee)
    // Its target can't show that the home frame was handed over, as a function may call itself.
    :tail_call(_) => point.level is :home and goal.scope is not none
    else => false
  }
}
