// Draws recursions that go through any number of functions and call sites, and have much code after
// each call that they could run, and don't.

import random { Rng }
import stepper { Image, Range }
import ../src/build { function, inlined, statement }
import ./programs { pick }

// Where the large part of a recursive function is, which each of its call sites goes on to.
pub type Place = own | inlined | called | tail_called | jumped_to

// `sites` and `size` are for each function.
pub data Shape { depth: Int, functions: Int, sites: Int, size: Int, place: Place }

// The registers that a recursion uses. `returns_left` starts at 0, and so never counts down to it.
pub const returns_left: u8 = 0
const calls_left: u8 = 1
pub const choice: u8 = 2
const scratch: u8 = 3

const main_call: u32 = 1
const bottom: u32 = 3
const leaf: u32 = 4

// The call sites call each other in a ring, in a drawn order, and the deepest calls `bottom`.
pub fn drawn_recursion(shape: Shape, edit rng: Rng) -> Image {
  var image = Image {
    code: [:set(calls_left, i32(shape.depth)), :nop, :halt, :ret, :ret],
    scopes: [function("main", [(0, bottom)]), function("bottom", [(bottom, leaf)])],
    markers: [statement(0, 1), statement(2, 2), statement(bottom, 1)],
  }

  image.scopes.push(function("check", [(leaf, leaf + 1)]))

  // Functions that don't hold their large part all share one.
  library = here(image)
  if shape.place is not :own | :inlined {
    add_large_part(edit image, shape.functions * shape.size, u32(image.scopes.size), edit rng)
    image.scopes.push(function("check", [(library, here(image))]))
  }

  var sites = List<Site>()
  for index in 0..shape.functions {
    (start, id) = (here(image), u32(image.scopes.size))
    image.scopes.push(function("walk{index}", []))
    match shape.place {
      :own | :inlined => add_large_part(edit image, shape.size, id, edit rng)
      :called => image.code.extend([:call(library), :ret])
      :tail_called => image.code.push(:tail_call(library))
      :jumped_to => image.code.push(:jump(library))
    }

    if shape.place is :inlined {
      image.scopes.push(inlined("check", [(start, here(image))], into: id, line: 1))
    }

    for _ in 0..shape.sites { sites.push(add_site(edit image, id, start, edit rng)) }
    image.scopes[id].ranges.push(Range { start, end: here(image) })
  }

  rng.shuffle(edit sites)
  image.code[main_call] = :call(sites[0].entry)
  for index, site in sites {
    image.code[site.call] = :call(sites[(index + 1) % sites.size].entry)

    // What a site leaves out may go on to another's, in any function, so that their searches meet.
    if rng.chance(0.7) {
      image.code[site.left_out] = :jump(pick(sites, edit rng).left_out)
    }
  }

  image
}

fn here(image: Image) -> u32 { u32(image.code.size) }

// The addresses in a call site. `call` and `left_out` each have a `:nop`, to be replaced once all
// the sites are known. A branch goes around `left_out` until `returns_left` is 0.
data Site { entry: u32, call: u32, left_out: u32 }

// Adds a call site that goes on to `next`. It may be in an inlined call, which may be in an inlined
// `each`.
fn add_site(edit image: Image, owner: u32, next: u32, edit rng: Rng) -> Site {
  entry = here(image)
  call = add_call(edit image)
  add_detour(edit image, edit rng)
  left_out = add_left_out(edit image)
  last = here(image)
  image.code.push(:jump(next))
  if rng.chance(0.6) { image.markers.push(statement(left_out, 10)) }

  var scope = owner
  if rng.chance(0.3) {
    image.scopes.push(inlined("each", [(entry, here(image))], into: scope, line: 2))
    scope = u32(image.scopes.size - 1)
    image.markers.push(statement(last, 11))
  }

  if rng.chance(0.7) {
    image.scopes.push(inlined("visit{entry}", [(entry, last)], into: scope, line: 3))
  }

  Site { entry, call, left_out }
}

// Adds room for the recursive call, and gives its address. The deepest calls `bottom` instead.
fn add_call(edit image: Image) -> u32 {
  image.code.push(:add_constant(calls_left, calls_left, -1))
  call = here(image) + 3
  image.code.extend([:jump_if_not_zero(calls_left, call), :call(bottom), :jump(call + 1), :nop])
  image.code.push(:add_constant(returns_left, returns_left, -1))
  call
}

// Adds a computed jump, a computed call, a short loop or nothing, which runs after each return.
fn add_detour(edit image: Image, edit rng: Rng) {
  (second, third) = (here(image) + 1, here(image) + 2)
  image.code.extend(match rng.below(6) {
    0 => [:set(scratch, i32(third)), :jump_register(scratch), :nop]
    1 => [:set(scratch, i32(leaf)), :call_register(scratch), :nop]
    2 => [:set(scratch, 3), :add_constant(scratch, scratch, -1), :jump_if_not_zero(scratch, second)]
    else => [:nop, :nop, :nop]
  })
}

// Adds an instruction that only runs if `returns_left` is 0 and `choice` isn't, and gives its
// address.
fn add_left_out(edit image: Image) -> u32 {
  left_out = here(image) + 2
  after = left_out + 1
  image.code.extend([:jump_if_not_zero(returns_left, after), :jump_if_zero(choice, after), :nop])
  left_out
}

// It returns at once until `returns_left` is 0. The rest has each kind of exit, behind branches.
fn add_large_part(edit image: Image, size: Int, owner: u32, edit rng: Rng) {
  start = here(image)
  image.code.extend([:jump_if_zero(returns_left, start + 2), :ret])
  while image.code.size < start + size {
    at = here(image)
    image.code.push(
      if rng.chance(0.5) {
        :jump_if_zero(choice, at + 2)
      } else {
        :jump_if_not_zero(choice, at + 2)
      }
    )

    image.code.push(match rng.below(12) {
      0 => :tail_call(leaf)
      1 => :jump(leaf)
      2 => :call(leaf)
      3 => :call_register(scratch)
      4 => :jump_register(scratch)
      else => :nop
    })

    if rng.chance(0.5) { image.markers.push(statement(at + 1, 20)) }
    if rng.chance(0.1) { image.markers.push(statement(at + 1, 21, scope: owner)) }
  }

  image.code.push(:ret)
}
