// Compares what's refused with a plain statement of what a valid image is.

import random { Rng }
import stepper { Capacity, Image, Instruction, Invalid, Session }
import ../src/build { function, inlined }
import ./programs { damage, pick, random_image }

test "an image is refused just if it has a fault, and for one that it has" (seed: u32) {
  _ = check(damaged_image(seed))
}

test "3,000 fixed images are refused just for their faults, and have each kind or none" {
  set_time_limit(120s)
  var outcomes = Set<Text>()
  for seed in 0..3000 {
    outcome = if check(damaged_image(seed)) is some(reason) { "{reason}" } else { "valid" }
    _ = outcomes.add(outcome.words().filter(word => word.to_int() is none).join(" "))
  }

  expect outcomes.size == 10  // No test has the memory for `:too_large`.
}

test "each way to lay two scopes over a function is refused just if it has a fault" {
  set_time_limit(120s)
  var ranges = List<(u32, u32)>()
  for start in 0..=3 {
    for end in start..=3 { ranges.push((u32(start), u32(end))) }
  }

  // A caller of 3 stands for none.
  (main_end, callers) = (each(u32(2), u32(3)), [each(0..4), each(0..4)])
  for first in ranges {
    for second in ranges {
      var image = Image {
        code: [:nop, :nop, :halt],
        scopes: [function("main", [(0, main_end)])],
        markers: [],
      }

      for index, range in [first, second] {
        into = u32(callers[index])
        scope = if into == 3 { function("f", [range]) } else { inlined("f", [range], into, 1) }
        image.scopes.push(scope)
      }

      _ = check(image)
    }
  }
}

fn check(image: Image) -> Invalid? {
  faults = faults_of(image)
  _ = Session(image, Capacity { memory_words: 0 }) catch reason {
    expect faults.has(reason)
    return reason
  }

  expect faults == []
  none
}

fn damaged_image(seed: Int) -> Image {
  var rng = random.new(seed)
  var image = random_image(edit rng)
  for _ in 0..rng.below(3) { damage(edit image, edit rng) }
  if rng.chance(0.3) { damage_end(edit image.code, edit rng) }
  image
}

// Has one of the last two instructions lead to the end of the code, or just past it.
fn damage_end(edit code: [Instruction], edit rng: Rng) {
  target = pick([u32(code.size - 1), u32(code.size), u32.max_value()], edit rng)
  choices: List<Instruction> = [
    :nop,
    :ret,
    :halt,
    :jump_register(0),
    :call_register(0),
    :jump(target),
    :jump_if_zero(0, target),
    :jump_if_not_zero(0, target),
    :call(target),
    :tail_call(target),
  ]

  code[code.size - 1 - rng.below(2)] = pick(choices, edit rng)
}

// All that's wrong with an image. This goes by src/image.stet's comments, and calls none of the
// package's code.
fn faults_of(image: Image) -> List<Invalid> {
  faults_in_code(image) + faults_in_scopes(image) + faults_in_markers(image)
}

fn faults_in_code(image: Image) -> List<Invalid> {
  var faults = List<Invalid>()
  if image.entry >= image.code.size { faults.push(:entry_outside_code) }
  if image.code.last() is some(last)
      and last is not :jump(_) | :jump_register(_) | :tail_call(_) | :ret | :halt {
    faults.push(:runs_past_end)
  }

  for at, instruction in image.code {
    target = match instruction {
      :jump(to) | :call(to) | :tail_call(to) | :jump_if_zero(_, to) | :jump_if_not_zero(_, to) => to
      else => continue
    }

    if target >= image.code.size { faults.push(:target_outside_code(at)) }
  }

  faults
}

fn faults_in_scopes(image: Image) -> List<Invalid> {
  var faults = List<Invalid>()
  for id, scope in image.scopes {
    if scope.inlined_at is some(site) and site.scope >= id { faults.push(:caller_not_earlier(id)) }
    if not scope.ranges.all(range => range.start <= range.end <= image.code.size) {
      faults.push(:bad_range(id))
    }
  }

  // An address's scopes are one function, and then calls that are each inlined into the one before.
  for address in 0..image.code.size {
    var outer: u32? = none
    for id in scopes_at(image, address) {
      if image.scopes[id].inlined_at?.scope != outer { faults.push(:misplaced_scope(id)) }
      outer = id
    }

    if outer is none { faults.push(:code_outside_functions(address)) }
  }

  faults
}

fn faults_in_markers(image: Image) -> List<Invalid> {
  var faults = List<Invalid>()
  for at, marker in image.markers {
    if marker.address >= image.code.size { faults.push(:marker_outside_code(at)) }

    var outermost = marker.scope else continue
    while image.scopes.get(outermost)?.inlined_at is some(site) and site.scope < outermost {
      outermost = site.scope
    }

    if not scopes_at(image, marker.address).has(outermost) {
      faults.push(:marker_outside_function(at))
    }
  }

  faults
}

fn scopes_at(image: Image, address: Int) -> List<u32> {
  List
    .filled_by(image.scopes.size, id => u32(id))
    .filter(id => image.scopes[id].ranges.any(range => range.start <= address < range.end))
}
