// Random programs, far more tangled than a compiler's.

import random { Rng }
import stepper { Image, Instruction, Marker, Range, Scope, Skip }
import ../src/build { function, inlined }

// There are few names and lines, so that different scopes and statements often share one.
pub const names: List<Text> = ["a", "b"]
pub const line_count = 3

pub fn pick<T: Copy>(items: [T], edit rng: Rng) -> T { items[rng.below(items.size)] }

pub fn random_image(edit rng: Rng, marker_chance: F64 = 0.4) -> Image {
  // `functions` has the machine function of each scope, and `owners` has that of each address.
  var scopes = List<Scope>(), functions = List<Int>(), owners = List<Int>()
  for id in 0..1 + rng.below(7) {
    name = pick(names, edit rng)
    if id == 0 or rng.chance(0.4) {
      scopes.push(function(name, []))
      functions.push(id)
    } else {
      caller = rng.below(id)
      scopes.push(inlined(name, [], into: u32(caller), line: u32(rng.below(line_count))))
      functions.push(functions[caller])
    }
  }

  for _ in 0..2 + rng.below(10) {
    id = rng.below(scopes.size)
    start = u32(owners.size)
    owners.grow_by(1 + rng.below(6), functions[id])
    add_range(edit scopes, id, Range { start, end: u32(owners.size) })
  }

  var code = List<Instruction>(), markers = List<Marker>()
  for address, owner in owners {
    code.push(random_instruction(owners, owner, edit rng))
    while rng.chance(marker_chance) {
      markers.push(Marker {
        address: u32(address),
        line: u32(rng.below(line_count)),
        is_statement: rng.chance(0.8),
        scope: if rng.chance(0.3) { pick_position(functions, owner, edit rng) } else { none },
      })
    }
  }

  code[code.size - 1] = :jump(0)
  rng.shuffle(edit markers)
  Image { code, scopes, markers, entry: u32(rng.below(owners.size)) }
}

// Gives the scopes more names, and moves some into folders, so that skips can tell them apart.
pub fn with_libraries(take image: Image, edit rng: Rng) -> Image {
  for edit scope in image.scopes {
    scope.function += "{rng.below(3)}"
    scope.file = pick(["", "", "lib/", "lib/sub/"], edit rng) + scope.file
  }

  image
}

// It covers at least one scope.
pub fn random_skip(image: Image, edit rng: Rng) -> Skip {
  scope = pick(image.scopes, edit rng)
  match rng.below(4) {
    0 => :file(scope.file)
    1 if scope.file.find_last('/') is some(end) => :file(scope.file[..end + 1])
    else => :function(scope.function)
  }
}

fn add_range(edit scopes: [Scope], id: Int, range: Range) {
  scopes[id].ranges.push(range)
  if scopes[id].inlined_at is some(site) { add_range(edit scopes, site.scope, range) }
}

// Registers 0 and 1 decide branches, and register 2 holds a computed address.
fn random_instruction(owners: [Int], owner: Int, edit rng: Rng) -> Instruction {
  anywhere = u32(rng.below(owners.size))
  nearby = if rng.chance(0.9) { pick_position(owners, owner, edit rng) } else { anywhere }
  (a, b) = (u8(rng.below(2)), u8(rng.below(2)))
  small = i32(rng.below(3) - 1)
  match rng.below(26) {
    0..=1 => :set(a, small)
    2..=4 => :add_constant(a, b, small)
    5..=6 => :less(a, b, a)
    7..=8 => :set(2, i32(nearby))
    9 => :jump(nearby)
    10..=12 => :jump_if_zero(a, nearby)
    13..=15 => :jump_if_not_zero(a, nearby)
    16 => :jump_register(2)
    17..=19 => :call(anywhere)
    20 => :call_register(2)
    21 => :tail_call(anywhere)
    22..=24 => :ret
    else => {
      rare: List<Instruction> = [
        :nop,
        :halt,
        :add(a, b, 2),
        :subtract(2, a, b),
        :multiply(a, b, 2),
        :divide(a, 2, b),
        :load(a, b, small),
        :store(2, b, small),
      ]

      pick(rare, edit rng)
    }
  }
}

// One of the positions that hold this value.
fn pick_position(values: [Int], value: Int, edit rng: Rng) -> u32 {
  u32(pick(List.filled_by(values.size, at => at).filter(at => values[at] == value), edit rng))
}

// Makes one change, which may or may not leave the image valid.
pub fn damage(edit image: Image, edit rng: Rng) {
  address = u32(rng.below(image.code.size + 3))
  id = u32(rng.below(image.scopes.size + 1))
  range = Range { start: address, end: u32(max(0, address + rng.below(6) - 1)) }
  edit scope = image.scopes[rng.below(image.scopes.size)]
  match rng.below(8) {
    0 => image.code[rng.below(image.code.size)] = :call(address)
    1 => image.entry = address
    2..=3 => scope.ranges.push(range)
    4 => _ = scope.ranges.pop()
    5 => if edit scope.inlined_at is some(site) { site.scope = id }
    6 => if edit image.markers.get(rng.below(9)) is some(marker) { marker.address = address }
    else => if edit image.markers.get(rng.below(9)) is some(marker) { marker.scope = id }
  }
}
