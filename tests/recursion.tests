// Steps out of a deep recursion. Each takes about a second at most here, and would take many times
// the limit of 30 s if it searched the recursive code again at each return.

import stepper { Image, Instruction, Session, Stop }
import ../src/build { function, inlined, statement }
import ./commands { run }
import ./model { Command }
import ./samples { summary }

const depths = [100_000, 1_000_000]

// main calls walk(depth), which is `if (n == 0) return 0;` on line 11, and
// `return check(walk(n - 1));` on line 12. `check` is inlined. It's large, but counts register 0
// down, and goes no further unless that makes it 0.
fn walking(depth: Int) -> Image {
  var image = Image {
    code: [:set(1, i32(depth)), :call(3), :halt],
    scopes: [function("main", [(0, 3)])],
    markers: [statement(0, 1), statement(2, 2)],
  }

  add_walk(edit image, "walk", callee: 3)
  image
}

fn add_walk(edit image: Image, name: Str, callee: u32) {
  (at, id) = (u32(image.code.size), u32(image.scopes.size))
  image.code.extend([:jump_if_zero(1, at + 4), :add_constant(1, 1, -1), :call(callee)])
  image.code.extend([:jump(at + 5), :ret, :add_constant(0, 0, -1)])
  image.code.push(:jump_if_not_zero(0, at + 10_008))
  image.code.grow_by(10_001, :nop)
  image.code.push(:ret)

  image.scopes.push(function(name, [(at, at + 10_009)]))
  image.scopes.push(inlined("check", [(at + 5, at + 10_007)], into: id, line: 12))
  image.markers.extend([statement(at, 10), statement(at + 1, 12), statement(at + 4, 11)])
  image.markers.extend([statement(at + 5, 30), statement(at + 10_007, 13)])
  for offset in 7..10_007 by 4 { image.markers.push(statement(at + u32(offset), 31)) }
}

fn at_deepest(take image: Image) -> Session {
  for edit scope in image.scopes { scope.file = "a.c" }
  var session = Session(image)
  expect session.run_to_line("a.c", 11).reason == :stepped
  session
}

fn get_out(edit session: Session, command: Command) -> Stop {
  depth = session.stack().size - 2
  stop = run(edit session, command, Int.max_value())
  expect summary(stop) == "stepped: main at a.c:2" and stop.work.instructions == 4 * depth + 1
  expect stop.work.pauses <= 2 * depth + 1  // That's one for each return, and each tail call.
  expect session.registers()[0] == -depth and session.stop_addresses().is_empty()
  stop
}

test "next line and finish get out past a large inlined call" {
  var session = at_deepest(walking(each(depths)))
  _ = get_out(edit session, each(Command.next_line, :finish))
}

test "next line ends partway out, in the first call that reaches a statement" {
  var session = at_deepest(walking(100_000))
  session.registers()[0] = 40_000
  stop = session.next_line()
  expect summary(stop) == "stepped: walk at a.c:13" and stop.work.instructions == 170_000
  expect session.stack().map(frame => frame.position.function)
    == List.filled(60_001, Text("walk")) + ["main"]
  expect session.stop_addresses().is_empty()
}

test "they get out of two functions that call each other" {
  var image = walking(each(depths))
  add_walk(edit image, "twin", callee: 3)
  image.code[5] = :call(10_012)
  var session = at_deepest(image)
  _ = get_out(edit session, each(Command.next_line, :finish))
}

test "tail calls that never run aren't planted again at each return" {
  var image = walking(each(depths))
  for at in 18..10_010 by 10 {
    image.code[at] = :jump_if_zero(2, u32(at + 2))
    image.code[at + 1] = :tail_call(10_012)
  }

  image.code.push(:halt)
  image.scopes.push(function("fail", [(10_012, 10_013)]))
  var session = at_deepest(image)
  expect get_out(edit session, :next_line).work.planted.size < 1_000_000
}

test "step into gets out of a large skipped function, or stops at a breakpoint in it" {
  var session = at_deepest(walking(each(depths)))
  session.add_skip(:function("walk"))
  session.add_skip(:function("check"))
  var other = copy session
  _ = get_out(edit session, :step_into)

  other.registers()[0] = 40_000
  other.add_breakpoint("a.c", 31)
  stop = other.step_into()
  expect summary(stop) == "breakpoint: check at a.c:31" and stop.work.instructions == 160_000
  expect other.stack()[0].address == 10
}

test "all three steps get out of a large unmarked function" {
  var image = walking(each(depths))
  image.markers.retain(marker => marker.line is 1 | 2 | 11)
  var session = at_deepest(image)
  _ = get_out(edit session, each(Command.next_line, :step_into, :finish))
}

test "step into gets out through a tail call to a large skipped function" {
  var image = walking(each(depths))
  image.code[6] = :tail_call(8)
  image.scopes[1] = function("walk", [(3, 8)])
  image.scopes[2] = function("check", [(8, 10_012)])
  var session = at_deepest(image)
  session.add_skip(:function("check"))
  _ = get_out(edit session, :step_into)
}

// main's line calls walk twice. The first call recurses, and returns at once from each level. The
// second goes on to a loop, which the first could have ended in.
fn loop_after_recursion(depth: Int, turns: i32, unused: Int) -> Image {
  var code: List<Instruction> = [:set(1, i32(depth)), :call(5), :set(2, turns), :call(8), :halt]
  code.extend([:jump_if_zero(1, 12), :add_constant(1, 1, -1), :call(5), :jump_if_zero(2, 13)])
  code.extend([:add_constant(2, 2, -1), :jump_if_not_zero(2, 9), :ret, :ret])
  code.extend([:jump_if_not_zero(0, 15), :ret])
  code.grow_by(unused, :nop)
  code.push(:ret)
  scopes = [function("main", [(0, 5)]), function("walk", [(5, u32(code.size))])]
  Image { code, scopes, markers: [statement(4, 2), statement(9, 12), statement(12, 11)] }
}

test "the stops that were kept for a recursion don't hold up a loop that runs after it" {
  (depth, unused) = each((5, 0), (100_000, 10_000), (5, 10_000))
  var session = at_deepest(loop_after_recursion(depth, 10_000_000, unused))
  stop = run(edit session, each(Command.next_line, :finish), Int.max_value())
  expect summary(stop) == "stepped: main at a.c:2" and session.registers()[2] == 0

  // It pauses at each return, once in the loop, and at the end.
  expect stop.work.pauses == depth + 3 and session.stop_addresses().is_empty()
}

// walk and twin call each other. After that, twin calls a loop that walk could have ended in.
fn loop_at_each_return(depth: Int, turns: i32, unused: Int) -> Image {
  var code: List<Instruction> = [:set(1, i32(depth)), :call(7), :halt]
  code.extend([:call(7), :set(2, turns), :call(10), :ret])
  code.extend([:jump_if_zero(1, 14), :add_constant(1, 1, -1), :call(3), :jump_if_zero(2, 15)])
  code.extend([:add_constant(2, 2, -1), :jump_if_not_zero(2, 11), :ret, :ret])
  code.extend([:jump_if_not_zero(0, 17), :ret])
  for _ in 0..unused / 2 {
    code.extend([:jump_if_zero(0, u32(code.size + 2)), :tail_call(3)])
  }

  code.push(:ret)

  scopes = [
    function("main", [(0, 3)]),
    function("twin", [(3, 7)]),
    function("walk", [(7, u32(code.size))]),
  ]

  Image { code, scopes, markers: [statement(2, 2), statement(11, 12), statement(14, 11)] }
}

test "nor do they hold up a long loop that each of its calls runs" {
  depth = 200
  var session = at_deepest(loop_at_each_return(depth, 10_000, 10_000))
  stop = run(edit session, each(Command.next_line, :finish), Int.max_value())

  // Each level has two returns and a pause in the loop. A stop that comes back isn't listed again.
  expect summary(stop) == "stepped: main at a.c:2" and stop.work.pauses <= 3 * depth + 1
  expect stop.work.planted.size < 20_000
}

test "short loops that run into them don't have the function searched again for each call" {
  var session = at_deepest(loop_at_each_return(200_000, 2, 100_000))
  stop = run(edit session, each(Command.next_line, :finish), Int.max_value())
  expect summary(stop) == "stepped: main at a.c:2" and stop.work.planted.size < 200_000
}

test "step into takes no time for the rest of the program, when each call may go on to a library" {
  // main's loop calls a recursion. After each return, that calls a ladder of computed calls.
  (depth, exits, unused) = (200, 5000, 1_000_000)
  var code: List<Instruction> = [:set(1, i32(depth)), :call(3), :jump(0)]
  code.extend([:jump_if_zero(1, 8), :add_constant(1, 1, -1), :call(3)])
  code.extend([each(Instruction.call(9), :tail_call(9)), :ret, :ret])
  code.extend([:jump_if_not_zero(0, 11), :ret])
  for _ in 0..exits {
    code.extend([:jump_if_zero(0, u32(code.size + 2)), :call_register(0)])
  }

  code.push(:ret)
  code.grow_by(unused, :halt)
  scopes = [
    function("main", [(0, 3)]),
    function("walk", [(3, 9)]),
    function("library", [(9, u32(code.size))]),
  ]

  var session = at_deepest(Image { code, scopes, markers: [statement(2, 2), statement(8, 11)] })
  for _ in 0..3000 {
    expect summary(session.step_into()) == "stepped: main at a.c:2"
    expect session.run_to_line("a.c", 11).reason == :stepped
  }
}
