// Times the package on large programs, including the shapes that suit it least.

import stepper { CallSite, Image, Instruction, Marker, Range, Scope, Session, Stop }

fn scope(name: Str, start: Int, end: Int) -> Scope {
  Scope { function: name, file: "bench.c", ranges: [Range { start: u32(start), end: u32(end) }] }
}

fn statement(address: Int, line: Int) -> Marker {
  Marker { address: u32(address), line: u32(line) }
}

// Each line has a branch and an inlined call.
fn many_lines(count: Size) -> Image {
  var image = Image { code: [], scopes: [scope("main", 0, 4 * count + 1)], markers: [] }
  for line in 1..=count {
    at = image.code.size
    image.code.extend([:jump_if_not_zero(0, u32(at + 3)), :add_constant(1, 1, 1), :nop, :nop])
    image.markers.extend([statement(at, line), statement(at + 1, count + 1)])
    site = CallSite { scope: 0, line: u32(line) }
    image.scopes.push(Scope { ..scope("tick", at + 1, at + 3), inlined_at: site })
  }

  image.code.push(:halt)
  image
}

fn one_line_loop(count: i32) -> Image {
  Image {
    code: [:set(1, count), :add_constant(1, 1, -1), :jump_if_not_zero(1, 1), :halt],
    scopes: [scope("main", 0, 4)],
    markers: [statement(0, 1), statement(3, 2)],
  }
}

// Every deeper call runs into the stop that was planted for the outermost one.
fn recursion(depth: i32) -> Image {
  Image {
    code: [:set(1, depth), :jump_if_zero(1, 4), :add_constant(1, 1, -1), :call(1), :ret],
    scopes: [scope("count", 0, 5)],
    markers: [statement(2, 1), statement(4, 2)],
  }
}

// Each return leads to a large inlined call, which returns at its first test.
fn large_recursion(depth: i32, size: Size) -> Image {
  var code: List<Instruction> = [:set(1, depth), :call(3), :halt]
  code.extend([:jump_if_zero(1, 7), :add_constant(1, 1, -1), :call(3), :jump(8), :ret])
  code.push(:jump_if_zero(0, u32(size + 9)))
  code.grow_by(size, :nop)
  code.push(:ret)

  check = Scope { ..scope("check", 8, size + 9), inlined_at: CallSite { scope: 1, line: 12 } }
  var markers: List<Marker> = [statement(2, 2), statement(7, 11)]
  for at in 8..size + 9 by 4 { markers.push(statement(at, 30)) }
  Image { code, scopes: [scope("main", 0, 3), scope("walk", 3, code.size), check], markers }
}

// The machine pauses before and after each computed jump.
fn computed_jumps(count: i32) -> Image {
  Image {
    code: [
      :set(1, count),
      :set(2, 3),
      :jump_register(2),
      :add_constant(1, 1, -1),
      :jump_if_not_zero(1, 1),
      :halt,
    ],
    scopes: [scope("main", 0, 6)],
    markers: [statement(0, 1), statement(5, 2)],
  }
}

// The first step into has to search all of the library, since it might call something that has
// markers.
fn unmarked_library(size: Size) -> Image {
  var code: List<Instruction> = [:call(2), :halt]
  code.grow_by(size, :nop)
  code.push(:ret)
  scopes = [scope("main", 0, 2), scope("library", 2, code.size)]
  Image { code, scopes, markers: [statement(0, 1), statement(1, 2)] }
}

// One line calls the same function many times, and its first statement is a long way in.
fn many_calls(count: Size) -> Image {
  var code = List.filled(count, Instruction.call(u32(count + 1)))
  code.push(:halt)
  code.grow_by(count, :nop)
  code.push(:halt)
  scopes = [scope("main", 0, count + 1), scope("far", count + 1, code.size)]
  Image { code, scopes, markers: [statement(0, 1), statement(code.size - 1, 2)] }
}

// This is what run to line replaces.
fn resume_to(edit session: Session, line: u32) -> Stop {
  session.add_breakpoint("bench.c", line) catch e { panic("{e}") }
  stop = session.resume()
  session.remove_breakpoint("bench.c", line) catch e { panic("{e}") }
  stop
}

// Goes to this line, over and over, in both ways.
fn measure_line(title: Str, image: Image, line: u32) {
  measure("three calls, {title}", image, (edit run) => resume_to(edit run, line))
  measure("run to line, {title}", image, (edit run) => {
    run.run_to_line("bench.c", line) catch e { panic("{e}") }
  })
}

fn measure_way_out(depth: i32) {
  var session = Session(large_recursion(depth, 10_000))
  _ = session.run_to_line("bench.c", 11)
  start = Clock.monotonic()
  pauses = session.next_line().work.pauses
  Console.print("next line, out of {depth} large calls: {Clock.monotonic() - start}")
  Console.print("  {pauses} pauses")
}

// Skips this many of the program's inlined calls, one by one, and takes a step.
fn measure_skips(count: Size) {
  var image = many_lines(1_000_000)
  for id in 1..=count { image.scopes[id].function = "tick{id}" }
  var session = Session(image)
  start = Clock.monotonic()
  for id in 1..=count { session.add_skip(:function("tick{id}")) }
  _ = session.step_into()
  Console.print("{count.with_noun("skip", "skips")} and a step: {Clock.monotonic() - start}")
}

// Repeats a command until the program ends.
fn measure(title: Str, take image: Image, command: fn(edit Session) -> Stop) {
  start = Clock.monotonic()
  var session = Session(image), steps = 0, instructions = 0, pauses = 0
  loaded = Clock.monotonic()
  loop {
    stop = command(edit session)
    steps += 1
    instructions += stop.work.instructions
    pauses += stop.work.pauses
    if stop.reason is :ended(_) { break }
  }

  Console.print("{title}: loaded in {loaded - start}, stepped in {Clock.monotonic() - loaded}")
  Console.print("  {steps} steps, {instructions} instructions, {pauses} pauses")
}

fn main() {
  measure("next line, a million lines", many_lines(1_000_000), (edit run) => run.next_line())
  measure("step into, a million lines", many_lines(1_000_000), (edit run) => run.step_into())
  measure("next line, a long loop", one_line_loop(500_000_000), (edit run) => run.next_line())
  measure("next line, deep recursion", recursion(1_000_000), (edit run) => run.next_line())
  measure("next line, computed jumps", computed_jumps(10_000_000), (edit run) => run.next_line())
  measure("step into, many calls", many_calls(10_000), (edit run) => run.step_into())
  measure("step into, no markers", unmarked_library(1_000_000), (edit run) => run.step_into())
  measure_line("a long loop", one_line_loop(500_000_000), 2)
  measure_line("a million short runs", recursion(1_000_000), 1)
  measure_line("many inlined copies", many_lines(5000), 5001)
  for depth in [100_000, 1_000_000] { measure_way_out(i32(depth)) }
  for count in [1, 5000] { measure_skips(count) }
}
