// Steps out of drawn recursions, which go through any number of functions and call sites, and have
// much code after each call that they could run, and don't.

import random { Rng }
import stepper { Capacity, Image, Instruction, Range, Scope, Session }
import ../src/build { function, inlined, statement }
import ./commands { run, toggle_skip }
import ./model { Command, Model, call_depth, memory_words }
import ./programs { pick }
import ./samples { summary }

// Where the large part of a recursive function is, which each of its call sites goes on to.
type Place = own | inlined | called | tail_called | jumped_to

// `sites` and `size` are for each function.
data Shape { depth: Int, functions: Int, sites: Int, size: Int, place: Place }

const steps: List<Command> = [:next_line, :step_into, :finish]

// A run takes about a second. It would take many minutes for the depth times the size, or for the
// call sites times the size.
test "a step out of a recursion takes time and stops for its depth plus its size" {
  (place, (functions, sites)) = (each(Place.all), each((1, 1), (3, 2), (1, 20_000), (5000, 1)))
  var rng = random.new(Int(place) + functions + sites)
  shape = Shape { depth: 200_000, functions, sites, size: 300_000 / functions, place }
  image = recursion(shape, edit rng)
  var start = Session(image)
  if image.scopes.any(scope => scope.function == "each") { start.add_skip(:function("each")) }
  if rng.chance(0.5) { start.add_skip(:function("check")) }
  expect start.run_to_line("bottom.c", 1).reason == :stepped

  var other = copy start
  instructions = other.run_to_line("main.c", 2).work.instructions
  for command in steps {
    var session = copy start
    stop = run(edit session, command, Int.max_value())
    expect summary(stop) == "stepped: main at main.c:2" and stop.work.instructions == instructions
    expect stop.work.planted.size <= shape.depth + image.code.size
    expect session.stop_addresses().is_empty()
  }
}

test "however deep it starts, it ends where single stepping does" (seed: u32) { compare(seed) }

test "so it does in the same 3,000 recursions in every run" {
  set_time_limit(120s)
  for seed in 0..3000 { compare(seed) }
}

fn compare(seed: Int) {
  var rng = random.new(seed)
  shape = Shape {
    depth: call_depth - 2,
    functions: 1 + rng.below(3),
    sites: 1 + rng.below(4),
    size: rng.below(30),
    place: pick(Place.all, edit rng),
  }

  image = recursion(shape, edit rng)
  var session = Session(image, Capacity { memory_words, call_depth }), model = Model(image)
  for name in Set.of(image.scopes.map(scope => scope.function)) {
    if rng.chance(if name == "each" { 0.9 } else { 0.3 }) {
      toggle_skip(edit session, edit model, :function(name))
    }
  }

  expect session.run_to_line("bottom.c", 1).reason == model.run_to_line("bottom.c", 1, 1000)

  // After this many returns, the code that was left out begins to run.
  for register in [returns_left, choice] {
    session.registers()[register] = if register == choice { rng.below(2) } else { rng.below(12) }
    model.registers[register] = session.registers()[register]
  }

  for _ in 0..4 {
    (command, before) = (pick(steps, edit rng), model.instructions)
    var fresh = with_nothing_remembered(session)
    stop = run(edit session, command, 300)
    expect (seed, stop) == (seed, run(edit fresh, command, 300))
    expect (seed, stop.reason) == (seed, model.run(command, 300))
    expect (seed, stop.work.instructions) == (seed, model.instructions - before)
    expect session.stack() == model.stack() and session.stop_addresses().is_empty()
  }
}

// A change of skips makes a session forget what it has searched.
fn with_nothing_remembered(take session: Session) -> Session {
  session.add_skip(:file("main.c"))
  session.remove_skip(:file("main.c"))
  session
}

// The registers that a recursion uses. `returns_left` starts at 0, and so never counts down to it.
const returns_left: u8 = 0
const calls_left: u8 = 1
const choice: u8 = 2
const scratch: u8 = 3

const bottom: u32 = 3
const leaf: u32 = 4

// The call sites call each other in a ring, in a drawn order, and the deepest calls `bottom`.
fn recursion(shape: Shape, edit rng: Rng) -> Image {
  var image = Image {
    code: [:set(calls_left, i32(shape.depth)), :nop, :halt, :ret, :ret],
    scopes: [function("main", [(0, bottom)]), function("bottom", [(bottom, leaf)])],
    markers: [statement(0, 1), statement(2, 2), statement(bottom, 1)],
  }

  image.scopes.push(function("check", [(leaf, leaf + 1)]))

  // Functions that don't hold their large part all share one.
  library = here(image)
  if shape.place is not :own | :inlined {
    add_large_part(edit image, shape.functions * shape.size, u32(image.scopes.size), edit rng)
    image.scopes.push(function("check", [(library, here(image))]))
  }

  var sites = List<u32>()
  for index in 0..shape.functions {
    (start, id) = (here(image), u32(image.scopes.size))
    image.scopes.push(function("walk{index}", []))
    match shape.place {
      :own | :inlined => add_large_part(edit image, shape.size, id, edit rng)
      :called => image.code.extend([:call(library), :ret])
      :tail_called => image.code.push(:tail_call(library))
      :jumped_to => image.code.push(:jump(library))
    }

    if shape.place is :inlined {
      image.scopes.push(inlined("check", [(start, here(image))], into: id, line: 1))
    }

    for _ in 0..shape.sites { sites.push(add_site(edit image, id, start, edit rng)) }
    image.scopes[id].ranges.push(Range { start, end: here(image) })
  }

  rng.shuffle(edit sites)
  image.code[1] = :call(sites[0])
  for index, site in sites {
    image.code[site + 4] = :call(sites[(index + 1) % sites.size])

    // What a site leaves out may go on to another's, in any function, so that their searches meet.
    if rng.chance(0.7) { image.code[site + 11] = :jump(pick(sites, edit rng) + 11) }
  }

  image
}

fn here(image: Image) -> u32 { u32(image.code.size) }

// Adds a call site that goes on to `next`, and returns its address. Its fifth instruction is left
// for the call. It may be in an inlined call, which may be in an inlined `each`.
fn add_site(edit image: Image, owner: u32, next: u32, edit rng: Rng) -> u32 {
  start = here(image)
  image.code.extend([:add_constant(calls_left, calls_left, -1)])
  image.code.extend([:jump_if_not_zero(calls_left, start + 4), :call(bottom), :jump(start + 5)])
  image.code.extend([:nop, :add_constant(returns_left, returns_left, -1)])
  image.code.extend(match rng.below(6) {
    0 => [:set(scratch, i32(start + 8)), :jump_register(scratch), :nop]
    1 => [:set(scratch, i32(leaf)), :call_register(scratch), :nop]
    2 => [
      :set(scratch, 3),
      :add_constant(scratch, scratch, -1),
      :jump_if_not_zero(scratch, start + 7),
    ]
    else => [:nop, :nop, :nop]
  })

  image.code.extend([
    :jump_if_not_zero(returns_left, start + 12),
    :jump_if_zero(choice, start + 12),
  ])
  image.code.extend([:nop, :jump(next)])
  if rng.chance(0.6) { image.markers.push(statement(start + 11, 10)) }

  var scope = owner
  if rng.chance(0.3) {
    image.scopes.push(inlined("each", [(start, start + 13)], into: scope, line: 2))
    scope = u32(image.scopes.size - 1)
    image.markers.push(statement(start + 12, 11))
  }

  if rng.chance(0.7) {
    name = "visit{start}"
    image.scopes.push(inlined(name, [(start, start + 12)], into: scope, line: 3))
  }

  start
}

// It returns at once until `returns_left` is 0. The rest has each kind of exit, behind branches.
fn add_large_part(edit image: Image, size: Int, owner: u32, edit rng: Rng) {
  start = here(image)
  image.code.extend([:jump_if_zero(returns_left, start + 2), :ret])
  while image.code.size < start + size {
    at = here(image)
    image.code.push(
      if rng.chance(0.5) {
        :jump_if_zero(choice, at + 2)
      } else {
        :jump_if_not_zero(choice, at + 2)
      }
    )

    image.code.push(match rng.below(12) {
      0 => :tail_call(leaf)
      1 => :jump(leaf)
      2 => :call(leaf)
      3 => :call_register(scratch)
      4 => :jump_register(scratch)
      else => :nop
    })

    if rng.chance(0.5) { image.markers.push(statement(at + 1, 20)) }
    if rng.chance(0.1) { image.markers.push(statement(at + 1, 21, scope: owner)) }
  }

  image.code.push(:ret)
}
