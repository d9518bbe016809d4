// Steps out of a deep recursion. Each takes about a second at most here, and would take many times
// the limit of 30 s if it searched the recursive code again at each return.

import random
import stepper { Capacity, Image, Session, Stop }
import ./commands { run, toggle_skip }
import ./drawn_recursions { Place, Shape, choice, drawn_recursion, returns_left }
import ./model { Command, Model, call_depth, memory_words }
import ./programs { pick }
import ./recursive_programs {
  Entry, loop_after_recursion, loop_at_each_return, marked_callback, repeated_recursion,
  unmarked_callback, walking, walking_past_tail_calls, walking_to_tail_call, walking_with_twin,
}
import ./samples { session_at, summary }

const depths = [100_000, 1_000_000]
const steps: List<Command> = [:next_line, :step_into, :finish]

fn at_deepest(take image: Image) -> Session {
  for edit scope in image.scopes { scope.file = "a.c" }
  var session = Session(image)
  expect session.run_to_line("a.c", 11).reason == :stepped
  session
}

fn get_out(edit session: Session, command: Command) -> Stop {
  depth = session.stack().size - 2
  stop = run(edit session, command, Int.max_value())
  expect summary(stop) == "stepped: main at a.c:2" and stop.work.instructions == 4 * depth + 1
  expect stop.work.pauses <= 2 * depth + 1  // That's one for each return, and each tail call.
  expect session.registers()[0] == -depth and session.stop_addresses().is_empty()
  stop
}

test "next line and finish get out of a recursion past a large inlined call" {
  var session = at_deepest(walking(each(depths)))
  _ = get_out(edit session, each(Command.next_line, :finish))
}

test "next line ends partway out of a recursion, in the first call that reaches a statement" {
  var session = at_deepest(walking(100_000))
  session.registers()[0] = 40_000
  stop = session.next_line()
  expect summary(stop) == "stepped: walk at a.c:13" and stop.work.instructions == 170_000
  expect session.stack().map(frame => frame.position.function)
    == List.filled(60_001, Text("walk")) + ["main"]
  expect session.stop_addresses().is_empty()
}

test "next line and finish get out of two functions that call each other" {
  var session = at_deepest(walking_with_twin(each(depths)))
  _ = get_out(edit session, each(Command.next_line, :finish))
}

test "tail calls that never run aren't planted again at each return" {
  var session = at_deepest(walking_past_tail_calls(each(depths)))
  expect get_out(edit session, :next_line).work.planted.size < 1_000_000
}

test "step into gets out of a large skipped function, or stops at a breakpoint in it" {
  var session = at_deepest(walking(each(depths)))
  session.add_skip(:function("walk"))
  session.add_skip(:function("check"))
  var other = copy session
  _ = get_out(edit session, :step_into)

  other.registers()[0] = 40_000
  other.add_breakpoint("a.c", 31)
  stop = other.step_into()
  expect summary(stop) == "breakpoint: check at a.c:31" and stop.work.instructions == 160_000
  expect other.stack()[0].address == 10
}

test "next line, step into and finish get out of a large unmarked recursive function" {
  var image = walking(each(depths))
  image.markers.retain(marker => marker.line is 1 | 2 | 11)
  var session = at_deepest(image)
  _ = get_out(edit session, each(steps))
}

test "step into gets out through a tail call to a large skipped function" {
  var session = at_deepest(walking_to_tail_call(each(depths)))
  session.add_skip(:function("check"))
  _ = get_out(edit session, :step_into)
}

test "step into doesn't plant a library's stops again for each call that returns" {
  rungs = 100
  var session = session_at(unmarked_callback(depth: 100_000, rungs: rungs), "callback.c", 10)
  stop = session.step_into()
  expect summary(stop) == "stepped: main at main.c:2"

  // It needs a stop for each computed call, and for each address that it returns to. The
  // recursion's own is planted once more before that's noticed.
  expect stop.work.planted.size == rungs + 4
}

test "a step out of a deep skipped recursion doesn't search a library at each return" {
  depth = 100_000
  image = marked_callback(depth, each(Entry.all), library_size: 500_000)
  var session = session_at(image, "callback.c", 11)
  session.add_skip(:function("walk"))
  session.add_skip(:function("library"))
  stop = if each(true, false) { session.step_into() } else { session.next_line() }
  expect summary(stop) == "stepped: main at main.c:2" and stop.work.pauses == depth + 2
}

test "a recursion's carried stops don't hold up a loop that runs after it" {
  (depth, unused) = each((5, 0), (100_000, 10_000), (5, 10_000))
  var session = at_deepest(loop_after_recursion(depth, 10_000_000, unused))
  stop = run(edit session, each(Command.next_line, :finish), Int.max_value())
  expect summary(stop) == "stepped: main at a.c:2" and session.registers()[2] == 0

  // It pauses at each return, once in the loop, and at the end.
  expect stop.work.pauses == depth + 3 and session.stop_addresses().is_empty()
}

test "a recursion's carried stops don't hold up a long loop that each of its calls runs" {
  depth = 200
  var session = at_deepest(loop_at_each_return(depth, 10_000, 10_000))
  stop = run(edit session, each(Command.next_line, :finish), Int.max_value())

  // Each level has two returns and a pause in the loop. A stop that comes back isn't listed again.
  expect summary(stop) == "stepped: main at a.c:2" and stop.work.pauses <= 3 * depth + 1
  expect stop.work.planted.size < 20_000
}

test "short loops that run into carried stops don't cause a fresh search for each call" {
  var session = at_deepest(loop_at_each_return(200_000, 2, 100_000))
  stop = run(edit session, each(Command.next_line, :finish), Int.max_value())
  expect summary(stop) == "stepped: main at a.c:2" and stop.work.planted.size < 200_000
}

test "step into takes no time for the rest of the program, when each call may go on to a library" {
  image = repeated_recursion(depth: 200, entry: each(Entry.all), rungs: 5000, unused: 1_000_000)
  var session = at_deepest(image)
  for _ in 0..3000 {
    expect summary(session.step_into()) == "stepped: main at a.c:2"
    expect session.run_to_line("a.c", 11).reason == :stepped
  }
}

// A run takes about a second. It would take many minutes for the depth times the size, or for the
// call sites times the size.
test "a step out of a recursion takes time and stops for its depth plus its size" {
  (place, (functions, sites)) = (each(Place.all), each((1, 1), (3, 2), (1, 20_000), (5000, 1)))
  var rng = random.new(Int(place) + functions + sites)
  shape = Shape { depth: 200_000, functions, sites, size: 300_000 / functions, place }
  image = drawn_recursion(shape, edit rng)
  var start = Session(image)
  if image.scopes.any(scope => scope.function == "each") { start.add_skip(:function("each")) }
  if rng.chance(0.5) { start.add_skip(:function("check")) }
  expect start.run_to_line("bottom.c", 1).reason == :stepped

  var other = copy start
  instructions = other.run_to_line("main.c", 2).work.instructions
  for command in steps {
    var session = copy start
    stop = run(edit session, command, Int.max_value())
    expect summary(stop) == "stepped: main at main.c:2" and stop.work.instructions == instructions
    expect stop.work.planted.size <= shape.depth + image.code.size
    expect session.stop_addresses().is_empty()
  }
}

test "a step out of a recursion ends where single stepping does" (seed: u32) {
  compare_with_model(seed)
}

test "a step out of a recursion ends where single stepping does, in 3,000 fixed programs" {
  set_time_limit(120s)
  for seed in 0..3000 { compare_with_model(seed) }
}

fn compare_with_model(seed: Int) {
  var rng = random.new(seed)
  shape = Shape {
    depth: call_depth - 2,
    functions: 1 + rng.below(3),
    sites: 1 + rng.below(4),
    size: rng.below(30),
    place: pick(Place.all, edit rng),
  }

  image = drawn_recursion(shape, edit rng)
  var session = Session(image, Capacity { memory_words, call_depth }), model = Model(image)
  for name in Set.of(image.scopes.map(scope => scope.function)) {
    if rng.chance(if name == "each" { 0.9 } else { 0.3 }) {
      toggle_skip(edit session, edit model, :function(name))
    }
  }

  expect session.run_to_line("bottom.c", 1).reason == model.run_to_line("bottom.c", 1, 1000)

  // After this many returns, the code that was left out begins to run.
  for register in [returns_left, choice] {
    session.registers()[register] = if register == choice { rng.below(2) } else { rng.below(12) }
    model.registers[register] = session.registers()[register]
  }

  for _ in 0..4 {
    (command, before) = (pick(steps, edit rng), model.instructions)
    var fresh = with_nothing_remembered(session)
    stop = run(edit session, command, 300)
    expect (seed, stop) == (seed, run(edit fresh, command, 300))
    expect (seed, stop.reason) == (seed, model.run(command, 300))
    expect (seed, stop.work.instructions) == (seed, model.instructions - before)
    expect session.stack() == model.stack() and session.stop_addresses().is_empty()
  }
}

// A change of skips makes a session forget what it has searched.
fn with_nothing_remembered(take session: Session) -> Session {
  session.add_skip(:file("main.c"))
  session.remove_skip(:file("main.c"))
  session
}
