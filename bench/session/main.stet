// Times a long scripted debugging session of a large optimized program.
//
// The optional arguments are the number of sessions, of commands in each, and of functions, the
// percent of library functions that have a computed call, and the lines for each heavy one. The
// digest covers every answer, so two builds have to print the same.

import random
import stepper { Session, Stop }
import ./workload { Shape, generate, outer_file }

const breakpoints_at_once = 50

data Totals {
  digest: Int = 0,
  instructions: Int = 0,
  pauses: Int = 0,
  heavy_commands: Int = 0,
  frames: Int = 0,
  deepest: Int = 0,
}

fn Totals.mix(edit self, value: Int) { @digest = @digest *% 1_000_003 +% value }

fn Totals.add_stop(edit self, stop: Stop) {
  @instructions += stop.work.instructions
  @pauses += stop.work.pauses
  @heavy_commands += Int(stop.work.instructions >= 100_000)
  @mix(stop.work.instructions + stop.work.pauses + Int(stop.reason is :breakpoint))
  @mix(stop.position.function.size + (stop.position.line else 0))
  for address in stop.work.planted { @mix(address) }
}

fn Totals.add_stack(edit self, session: Session) {
  stack = session.stack()
  for frame in stack {
    position = frame.position
    @mix(position.function.size + position.file.size + (position.line else 0) + frame.address)
  }

  @frames += stack.size
  @deepest = max(@deepest, stack.size)
}

fn debug(edit session: Session, lines: [(Text, u32)], commands: Int) -> Totals {
  var rng = random.new(2), totals = Totals {}, is_outer = true, added = 0
  for count in 0..commands {
    while added < breakpoints_at_once or added * commands < count * lines.size {
      if added >= breakpoints_at_once {
        (file, line) = lines[added - breakpoints_at_once]
        session.remove_breakpoint(file, line)
      }

      session.add_breakpoint(lines[added].0, lines[added].1)
      added += 1
    }

    // Stepping over a line of an outer function would run thousands of tasks.
    stop = match rng.below(100) {
      _ if is_outer => session.step_into()
      0..=59 => session.next_line()
      60..=89 => session.step_into()
      90..=98 => session.finish()
      else => session.resume()
    }

    is_outer = stop.position.file == outer_file
    totals.add_stop(stop)
    totals.add_stack(session)
  }

  totals
}

fn argument(at: Size, usual: Int) -> Int {
  arguments = Env.args()
  if at >= arguments.size { return usual }
  arguments[at].to_int() else panic("each argument is a number")
}

fn main() {
  shape = Shape {
    functions: argument(2, 40_000),
    callback_chance: F64(argument(3, 0)) / 100.0,
    lines_per_heavy_line: argument(4, 1000),
  }

  for seed in 0..argument(0, 1) {
    start = Clock.monotonic()
    var workload = generate(shape, seed)
    Log.line("{workload.image.code.size} instructions, {workload.image.scopes.size} scopes")
    Log.line("{workload.image.markers.size} markers")

    generated = Clock.monotonic()
    var session = Session(take workload.image)
    session.memory().copy_from(workload.memory)
    loaded = Clock.monotonic()
    Console.print("{debug(edit session, workload.breakpoints, argument(1, 1_000_000))}")
    Log.line("generated in {generated - start}, loaded in {loaded - generated}")
    Log.line("debugged in {Clock.monotonic() - loaded}")
  }
}
