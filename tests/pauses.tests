// Rule 7: the number of pauses doesn't grow with the number of instructions.

import random { Rng }
import stepper { Capacity, Image, Instruction, Range, Scope, Session }
import ../src/build { function, inlined, moved, statement }
import ./commands { run, toggle_skip }
import ./model { Command, Model, Move, call_depth, memory_words }
import ./programs { pick, random_image, random_skip, with_libraries }
import ./samples { Build, callback, session_at, summary }

test "a line that loops over branches and calls takes one pause, however long" (seed: u32) {
  var rng = random.new(seed)
  turns = pick([1, 2, 500], edit rng)
  var session = session_at(looping_line(turns, edit rng), "worker.c", 1)
  var other = copy session

  stop = session.next_line()
  expect summary(stop) == "stepped: worker at worker.c:2"
  expect stop.work.pauses == 1 and stop.work.instructions > 2 * turns

  // Finish also pauses at the return address.
  finished = other.finish()
  expect summary(finished) == "stepped: main at main.c:2" and finished.work.pauses == 2
}

// main calls worker, whose first line is a loop with a random body. That may call leaf, which has
// statements, a loop, a computed jump and a tail call of its own.
fn looping_line(turns: Int, edit rng: Rng) -> Image {
  (leaf, worker) = (u32(3), u32(10))
  var code: List<Instruction> = [:call(worker), :nop, :halt]
  code.extend([:set(4, 3), :add_constant(4, 4, -1), :jump_if_not_zero(4, leaf + 1)])
  code.extend([:set(4, i32(leaf + 5)), :jump_register(4), :tail_call(leaf + 6), :ret])
  code.push(:set(1, i32(turns)))

  var markers = List.filled_by(7, offset => statement(leaf + u32(offset), u32(offset)))
  markers.extend([statement(2, 2), statement(worker, 1)])
  var helper = inlined("helper", [], into: 2, line: 1)
  for _ in 0..rng.below(12) {
    at = u32(code.size)
    pieces: List<[Instruction; 2]> = [
      [:add(2, 2, 1), :less(3, 2, 1)],
      [:jump_if_zero(3, at + 2), :set(3, 0)],
      [:nop, :call(leaf)],
      [:set(4, i32(leaf)), :call_register(4)],
    ]

    code.extend(pick(pieces, edit rng))
    match rng.below(4) {
      0 => markers.push(statement(at, 1))
      1 => markers.push(moved(at, 2))
      2 => {
        helper.ranges.push(Range { start: at, end: at + 2 })
        markers.extend([statement(at, 2), statement(at + 1, 3)])
      }
      else => {}
    }
  }

  code.extend([:add_constant(1, 1, -1), :jump_if_not_zero(1, worker + 1), :ret])
  end = u32(code.size)
  markers.push(statement(end - 1, 2))
  Image {
    code,
    scopes: [
      function("main", [(0, leaf)]),
      function("leaf", [(leaf, worker)]),
      function("worker", [(worker, end)]),
      helper,
    ],
    markers,
  }
}

test "step into passes a skipped loop in one pause" {
  set_time_limit(120s)
  var session = Session(callback(each(Build.all), 10_000_000))
  session.add_skip(:file("lib/"))
  session.add_skip(:function("visit"))
  expect summary(session.step_into()) == "stepped: main at app.c:10"

  stop = session.step_into()
  expect summary(stop) == "stepped: main at app.c:11" and stop.work.pauses == 1
  expect session.registers()[0] == 10_000_000 and session.stop_addresses().is_empty()
}

test "a step out of a callback doesn't pause on each turn of its skipped caller's loop" {
  set_time_limit(120s)
  (build, command) = (each(Build.all), each(Command.next_line, :finish, :step_into))
  var session = Session(callback(build, 10_000_000))
  session.add_skip(:file("lib/"))
  _ = session.step_into()
  expect summary(session.step_into()) == "stepped: visit at app.c:20"
  if command is :step_into { session.add_skip(:function("visit")) }

  stop = run(edit session, command, Int.max_value())
  expect summary(stop) == "stepped: main at app.c:11" and stop.work.pauses <= 3
  expect session.registers()[0] == 10_000_000 and session.stop_addresses().is_empty()
}

test "skipped calls that are inlined into each other don't each take a pause to leave" {
  // Each helper has one statement, after its call of the next. The innermost calls back.
  depth = u32(100)
  var scopes: List<Scope> = [function("main", [(0, depth + 2)])]
  markers = List.filled_by(depth + 2, at => statement(u32(at), u32(at)))
  for id in 1..=depth {
    scopes.push(inlined("helper", [(0, depth + 2 - id)], id - 1, 1))
  }

  scopes.push(inlined("callback", [(0, 1)], depth, 1))
  code = List.filled(depth + 1, Instruction.nop) + [:halt]
  var session = session_at(Image { code, scopes, markers }, "callback.c", 0)
  session.add_skip(:function("helper"))

  stop = run(edit session, each(Command.next_line, :finish, :step_into), 1000)
  expect summary(stop) == "stepped: main at main.c:101" and stop.work.pauses <= 2
}

test "next line and finish don't follow a skipped caller's computed jumps" {
  image = Image {
    code: [
      :call(2),
      :halt,
      :set(1, 1000),
      :call(9),
      :set(2, 6),
      :jump_register(2),
      :add_constant(1, 1, -1),
      :jump_if_not_zero(1, 3),
      :ret,
      :ret,
    ],
    scopes: [function("main", [(0, 2)]), function("run", [(2, 9)]), function("hook", [(9, 10)])],
    markers: [statement(1, 2), statement(3, 10), statement(6, 11), statement(9, 20)],
  }

  var session = session_at(image, "hook.c", 20)
  session.add_skip(:function("run"))
  stop = run(edit session, each(Command.next_line, :finish), 100_000)

  // It pauses at the two returns, and the second is at main's statement.
  expect summary(stop) == "stepped: main at main.c:2" and stop.work.pauses == 2
}

test "in a tangled program, each pause has a cause" (seed: u32) { check_pauses(seed) }

test "each pause has a cause, in 1,000 fixed programs" {
  set_time_limit(120s)
  for seed in 0..1000 { check_pauses(seed) }
}

test "each pause has a cause while skips come and go" (seed: u32) {
  check_pauses(seed, has_skips: true)
}

test "each pause has a cause, in 1,000 fixed programs with skips" {
  set_time_limit(120s)
  for seed in 0..1000 { check_pauses(seed, has_skips: true) }
}

fn check_pauses(seed: Int, has_skips: Bool = false) {
  var rng = random.new(seed)
  var image = random_image(edit rng, marker_chance: if has_skips { 0.4 } else { 0.2 })
  if has_skips { image = with_libraries(image, edit rng) }
  var session = Session(image, Capacity { memory_words, call_depth }), model = Model(image)
  for _ in 0..10 {
    if has_skips {
      toggle_skip(edit session, edit model, random_skip(image, edit rng))
    }

    // A skipped statement may cause one pause for each inlined call that the step could end in.
    var ends = 0
    for at, frame in model.stack() {
      ends += Int(has_skips and frame.is_inlined and (at == 0 or not frame.is_skipped))
    }

    command = pick(Command.all, edit rng)
    callers = model.stack().map(frame => Int(frame.address))
    _ = model.run(command, 60)
    pauses = run(edit session, command, 60).work.pauses
    expect (seed, pauses) <= (seed, ends + most_pauses(image, model, command, callers))
  }
}

// A step may pause where it ends, where a frame that it began with returns or is handed over, on
// both sides of a junction, and where a recursion runs into a stop that's meant for another frame.
// `began_at` has the addresses in its first stack.
fn most_pauses(image: Image, model: Model, command: Command, began_at: [Int]) -> Int {
  if command is :resume { return 1 }
  functions = began_at.map(address => model.function_at(address))
  var pauses = 1, home = model.moves.first()?.depth_before else 0, is_handed_over = false
  for Move { from, to, depth_before, depth_after } in model.moves {
    was_stepped = depth_before == home and not is_handed_over
    before = (home, is_handed_over)
    if depth_after < home { (home, is_handed_over) = (depth_after, false) }
    if depth_after == home {
      previous = if image.code[from] is :ret { to - 1 } else { from }
      is_handed_over |= image.code[from] is :tail_call(_)
      is_handed_over |= model.function_at(to) != model.function_at(previous)
    }

    is_stepped = depth_after == home and not is_handed_over
    var is_statement = false, is_unskipped = false
    for index, marker in image.markers {
      if not marker.is_statement or marker.address != to { continue }
      is_statement = true
      is_unskipped |= not model.is_skipped(model.marker_scope(index))
    }

    is_exit = is_statement or is_junction(image.code[to], command, true)
    is_recursive = functions.has(model.function_at(to))
    has_cause = (home, is_handed_over) != before
      or is_junction(image.code[from], command, was_stepped)
      or is_junction(image.code[to], command, is_stepped)
      or (command is :step_into and is_unskipped)  // Its own line may have a stop for a recursion.
      or (began_at.has(to - 1) and image.code[to - 1] is :call(_) | :call_register(_))
      or (not is_stepped and ((is_recursive and is_exit) or is_jumped_into(image, model, to)))
    pauses += Int(has_cause)
  }

  pauses
}

// Whether a step has to see where this leads. `is_stepped` is false in a call that it passes.
fn is_junction(instruction: Instruction, command: Command, is_stepped: Bool) -> Bool {
  match instruction {
    :jump_register(_) => is_stepped or command is :step_into
    :call_register(_) => command is :step_into
    :tail_call(_) => is_stepped
    else => false
  }
}

// Whether another function may jump or fall to this address.
fn is_jumped_into(image: Image, model: Model, address: Int) -> Bool {
  for from, instruction in image.code {
    leads_here = from + 1 == address
      or (instruction is :jump(to) | :jump_if_zero(_, to) | :jump_if_not_zero(_, to)
        and to == address)
    if leads_here and model.function_at(from) != model.function_at(address) { return true }
  }

  false
}
