// Compares the package with the model, on programs far more tangled than a compiler's.

import random { Rng }
import stepper { Capacity, NoStatement, Reason, Session, Stop }
import ./commands { run, toggle_skip }
import ./model { Command, Model, call_depth, memory_words }
import ./programs { line_count, names, pick, random_image, random_skip, with_libraries }

test "every command ends where single stepping does" (seed: u32) { compare(seed) }

test "commands end where single stepping does, in 1,500 fixed programs" {
  set_time_limit(120s)
  for seed in 0..1500 { compare(seed) }
}

test "commands end where single stepping does while skips come and go" (seed: u32) {
  compare(seed, has_skips: true)
}

test "commands end where single stepping does, in 3,000 fixed programs with skips" {
  set_time_limit(120s)
  for seed in 0..3000 { compare(seed, has_skips: true) }
}

test "run to line and later commands end where single stepping does" (seed: u32) {
  compare(seed, has_skips: each(false, true), runs_to_lines: true)
}

test "run to line and later commands end where single stepping does, in 2,000 fixed programs" {
  set_time_limit(120s)
  for seed in 0..2000 { compare(seed, has_skips: seed % 2 == 0, runs_to_lines: true) }
}

fn compare(seed: Int, has_skips: Bool = false, runs_to_lines: Bool = false) {
  var rng = random.new(seed)
  var image = random_image(edit rng)
  if has_skips { image = with_libraries(image, edit rng) }
  var session = Session(image, Capacity { memory_words, call_depth }), model = Model(image)
  var instructions = 0
  for _ in 0..30 {
    if rng.chance(0.1) { toggle_breakpoint(edit session, edit model, edit rng) }
    while has_skips and rng.chance(0.3) {
      toggle_skip(edit session, edit model, random_skip(image, edit rng))
    }

    command = Command.all[rng.weighted([5.0, 6.0, 2.0, 0.5]) else panic("the weights aren't 0")]
    budget = if rng.chance(0.2) { 1 + rng.below(3) } else { 40 }
    (stop, reason) = if runs_to_lines and rng.chance(0.4) {
      (file, line) = (pick(image.scopes, edit rng).file, u32(rng.below(line_count)))
      run_to_line(edit session, edit model, file, line, budget) else continue
    } else {
      (run(edit session, command, budget), model.run(command, budget))
    }

    instructions += stop.work.instructions

    expect (seed, stop.reason) == (seed, reason)
    expect (seed, instructions) == (seed, model.instructions)
    expect session.stack() == model.stack() and stop.position == model.stack()[0].position
    expect session.registers() == model.registers[..] and session.memory() == model.memory[..]
    expect session.stop_addresses() == model.breakpoint_addresses()
    if stop.reason is :ended(_) { return }
  }
}

// Gives the session's answer and the model's, or none if both refuse the line.
fn run_to_line(
  edit session: Session,
  edit model: Model,
  file: Str,
  line: u32,
  budget: Int,
) -> (Stop, Reason)? {
  reason = model.run_to_line(file, line, budget) else {
    expect session.run_to_line(file, line, budget) fails NoStatement { .. }
    expect session.stack() == model.stack()
    return none
  }

  stop = session.run_to_line(file, line, budget)
  has_run = stop.work.instructions > 0 or reason is :ended(_)
  expect stop.work.pauses == Int(has_run)
  expect stop.work.planted == if has_run { model.addresses_on([(file, line)]) } else { [] }
  (stop, reason)
}

fn toggle_breakpoint(edit session: Session, edit model: Model, edit rng: Rng) {
  file = "{pick(names, edit rng)}.c"
  line = u32(rng.below(line_count))
  if model.breakpoints.find((file, line)) is some(index) {
    _ = model.breakpoints.remove(index)
    session.remove_breakpoint(file, line) catch _ {}
  } else {
    model.breakpoints.push((file, line))
    session.add_breakpoint(file, line) catch _ {}  // The model never reaches such a line either.
  }
}
