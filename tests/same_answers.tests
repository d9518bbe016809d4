// Compares every answer with the plain version's, down to the order of the stops that were planted.
// A step out of a recursion may have other pauses and stops.

import random { Rng }
import stepper { Capacity, Image, Instruction, Invalid, Marker, NoStatement, Session, Skip, Stop }
import ../bench/session/workload { Shape, generate }
import ../src/build { function, statement }
import ./commands { agrees }
import ./model { Command }
import ./plain/session as plain
import ./programs { damage, line_count, names, pick, random_image, random_skip, with_libraries }
import ./samples { add_ladder, flat, recursive }

type Pair { fast: Session, plain: plain.Session }

fn Pair.new(image: Image, capacity: Capacity) -> Pair {
  Pair { fast: Session(image, capacity), plain: plain.Session(image, capacity) }
}

// Gives both a random command, and returns false once the program has ended.
fn Pair.step(edit self, budget: Int, edit rng: Rng) -> Bool {
  command = Command.all[rng.weighted([5.0, 5.0, 1.5, 0.5]) else panic("the weights aren't 0")]
  (stop, expected) = match command {
    :next_line => (@fast.next_line(budget), @plain.next_line(budget))
    :step_into => (@fast.step_into(budget), @plain.step_into(budget))
    :finish => (@fast.finish(budget), @plain.finish(budget))
    :resume => (@fast.resume(budget), @plain.resume(budget))
  }

  @compare(stop, expected)
}

// The same for run to line.
fn Pair.run_to_line(edit self, file: Str, line: u32, budget: Int) -> Bool {
  expected = @plain.run_to_line(file, line, budget) catch _ {
    expect @fast.run_to_line(file, line, budget) fails NoStatement { .. }
    return true
  }

  stop = @fast.run_to_line(file, line, budget)
  @compare(stop, expected)
}

fn Pair.compare(self, stop: Stop, expected: Stop) -> Bool {
  expect agrees(stop, @plain, expected)
  expect @fast.stack() == @plain.stack() and @fast.position() == @plain.position()
  expect @fast.registers() == @plain.registers()
  stop.reason is not :ended(_)
}

fn Pair.set_breakpoint(edit self, file: Str, line: u32, is_set: Bool) {
  var refusals = 0
  if is_set {
    @fast.add_breakpoint(file, line) catch _ { refusals += 1 }
    @plain.add_breakpoint(file, line) catch _ { refusals -= 1 }
  } else {
    @fast.remove_breakpoint(file, line) catch _ { refusals += 1 }
    @plain.remove_breakpoint(file, line) catch _ { refusals -= 1 }
  }

  expect refusals == 0
}

fn Pair.toggle_skip(edit self, skip: Skip) {
  if @plain.skips().find(skip) is some(index) {
    _ = @plain.skips().remove(index)
    @fast.remove_skip(skip)
  } else {
    @plain.skips().push(skip)
    @fast.add_skip(skip)
  }
}

// From here on, the plain version has no trace of them.
fn Pair.remove_skips(edit self) {
  while @fast.skips().first() is some(skip) { @toggle_skip(copy skip) }
}

fn Pair.expect_same_state(self) {
  expect @fast.memory() == @plain.memory() and @fast.stop_addresses() == @plain.stop_addresses()
}

test "the plain version gives the same answers in random programs" (seed: u32) {
  compare_random(seed)
}

test "the plain version gives the same answers in 600 fixed programs" {
  set_time_limit(120s)
  for seed in 0..600 { compare_random(seed) }
}

fn compare_random(seed: Int) {
  var rng = random.new(seed)
  capacity = Capacity { memory_words: rng.below(5), call_depth: pick([0, 3, 40, 200], edit rng) }
  marker_chance = pick([0.1, 0.4], edit rng)
  var pair = Pair(random_image(edit rng, marker_chance), capacity)
  for _ in 0..30 {
    if rng.chance(0.2) {
      pair.set_breakpoint("{pick(names, edit rng)}.c", u32(rng.below(line_count)), rng.chance(0.4))
    }

    is_running = pair.step(1 + rng.below(pick([3, 40, 3000], edit rng)), edit rng)
    pair.expect_same_state()
    if not is_running { return }
  }
}

test "the plain version gives the same answers while skips come and go" (seed: u32) {
  compare_skipping(seed)
}

test "the plain version gives the same answers in 600 fixed programs with skips" {
  set_time_limit(120s)
  for seed in 0..600 { compare_skipping(seed) }
}

test "run to line answers as its three calls would, and adds no work to later commands" {
  set_time_limit(120s)
  for seed in 0..600 { compare_skipping(seed, runs_to_lines: true) }
}

fn compare_skipping(seed: Int, runs_to_lines: Bool = false) {
  var rng = random.new(seed)
  image = with_libraries(random_image(edit rng), edit rng)
  var pair = Pair(image, Capacity { memory_words: 4, call_depth: 40 })
  for _ in 0..30 {
    if rng.chance(0.15) { pair.remove_skips() }
    while rng.chance(0.3) { pair.toggle_skip(random_skip(image, edit rng)) }
    budget = 1 + rng.below(pick([3, 40, 300], edit rng))
    is_running = if runs_to_lines and rng.chance(0.4) {
      file = pick(image.scopes, edit rng).file
      pair.set_breakpoint(file, u32(rng.below(line_count)), rng.chance(0.3))
      pair.run_to_line(file, u32(rng.below(line_count)), budget)
    } else {
      pair.step(budget, edit rng)
    }

    pair.expect_same_state()
    if not is_running { return }
  }
}

test "the plain version gives the same answers in a small copy of the timed session" {
  set_time_limit(120s)
  callback_chance = each(0.0, 0.2)
  shape = Shape { functions: 500, lines_per_heavy_line: 40, heavy_instructions: 3000 }
  workload = generate(Shape { ..shape, callback_chance }, 1)
  var pair = Pair(workload.image, Capacity {}), rng = random.new(1)
  pair.fast.memory().copy_from(workload.memory)
  pair.plain.memory().copy_from(workload.memory)
  for count in 0..3000 {
    (file, line) = workload.breakpoints[count / 100]
    if count % 50 == 0 { pair.set_breakpoint(file, line, count % 100 == 0) }
    expect pair.step(if rng.chance(0.1) { 1 + rng.below(2000) } else { 20_000 }, edit rng)
  }

  pair.expect_same_state()
}

test "the plain version gives the same answers in a small timed session with many skips" {
  set_time_limit(120s)
  shape = Shape { functions: 500, lines_per_heavy_line: 40, heavy_instructions: 3000 }
  workload = generate(Shape { ..shape, callback_chance: 0.2 }, 1)
  var pair = Pair(workload.image, Capacity {}), rng = random.new(1)
  pair.fast.memory().copy_from(workload.memory)
  pair.plain.memory().copy_from(workload.memory)
  for count in 0..2000 {
    if count % 500 == 400 { pair.remove_skips() }
    if count % 500 < 400 and count % 10 == 0 {
      frame = pick(pair.fast.stack(), edit rng)
      pair.toggle_skip(:function(frame.position.function))
      pair.toggle_skip(random_skip(workload.image, edit rng))
    }

    expect pair.step(2000, edit rng)
  }

  pair.expect_same_state()
}

// Register 3 holds an address in the code, register 0 is 0, and memory has four words.
const each_kind: List<Instruction> = [
  :nop,
  :set(1, -7),
  :add(1, 2, 15),
  :add_constant(2, 1, -3),
  :subtract(15, 1, 2),
  :multiply(2, 15, 1),
  :divide(1, 15, 2),
  :less(2, 1, 15),
  :load(1, 2, -1),
  :load(1, 2, 9),
  :store(15, 2, 0),
  :store(15, 0, -1),
  :jump(6),
  :jump_if_zero(0, 6),
  :jump_if_zero(2, 6),
  :jump_if_not_zero(0, 6),
  :jump_if_not_zero(1, 6),
  :jump_register(3),
  :call(6),
  :call_register(3),
  :tail_call(6),
  :ret,
  :halt,
]

test "each pair of instructions runs the same, with or without a stop or a budget inside it" {
  set_time_limit(120s)
  for first in each_kind {
    for second in each_kind {
      code: List<Instruction> = [:call(2), :halt, first, second, :nop, :halt, :set(0, 5), :ret]
      for (line, budget) in [(0, 2), (0, 3), (0, 9), (2, 9), (3, 9)] {
        var pair =
          Pair(flat(code, [statement(2, 2), statement(3, 3)]), Capacity { memory_words: 4 })
        for (register, value) in [(1, 11), (2, 2), (3, 6), (15, 40)] {
          pair.fast.registers()[register] = value
          pair.plain.registers()[register] = value
        }

        pair.set_breakpoint("main.c", u32(line), true)
        for _ in 0..2 { expect pair.fast.resume(budget) == pair.plain.resume(budget) }
        expect pair.fast.registers() == pair.plain.registers()
        pair.expect_same_state()
      }
    }
  }
}

test "lines that each reach much of a library give the same answers" {
  // Each line enters a ladder of computed calls twice, and leaves it without making any. Together
  // they have more exits than the planner keeps.
  var code = List<Instruction>(), markers = List<Marker>()
  for line in 0..40 {
    markers.push(statement(u32(code.size), u32(line)))
    code.extend([:call(u32(81 + 3 * line)), :call(u32(81 + 3 * (line * 7 % 40)))])
  }

  code.push(:jump(0))
  add_ladder(edit code, rungs: 40, gap: 1)

  var pair = Pair(flat(code, markers), Capacity { memory_words: 0 })
  for _ in 0..90 { expect pair.fast.step_into() == pair.plain.step_into() }
}

test "a stack is the same when it's deeper than the part that's kept" {
  var image = recursive()
  image.code[0] = :set(1, 150)
  var pair = Pair(image, Capacity { memory_words: 0 })
  for _ in 0..460 {
    expect pair.fast.step_into() == pair.plain.step_into()
    expect pair.fast.stack() == pair.plain.stack()
  }
}

test "a call that returns into another function gives the same answers" {
  // The first return stays in main's frame, but the second, to the same address, hands it over.
  image = Image {
    code: [:jump_if_not_zero(1, 1), :call(5), :jump_if_zero(0, 0), :jump(6), :nop, :ret, :halt],
    scopes: [
      function("main", [(0, 2), (6, 7)]),
      function("other", [(2, 5)]),
      function("leaf", [(5, 6)]),
    ],
    markers: [statement(5, 10), statement(6, 2)],
  }

  var pair = Pair(image, Capacity { memory_words: 0 })
  expect pair.fast.step_into() == pair.plain.step_into()
  expect pair.fast.finish(budget: 30) == pair.plain.finish(budget: 30)
}

test "a damaged image is refused for the same reason" {
  set_time_limit(120s)
  for seed in 0..1000 {
    var rng = random.new(seed)
    var image = random_image(edit rng)
    for _ in 0..1 + rng.below(3) { damage(edit image, edit rng) }

    var reason: Invalid? = none, expected: Invalid? = none
    _ = Session(image, Capacity { memory_words: 0 }) catch e { reason = e }
    _ = plain.Session(image, Capacity { memory_words: 0 }) catch e { expected = e }
    expect (seed, reason) == (seed, expected)
  }
}
