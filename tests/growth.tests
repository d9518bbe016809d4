// A call's work mustn't grow much faster than its input. Each run here takes about a second at
// most, and would take many times the limit of 30 s if the work were quadratic. Steps out of a
// recursion are in recursion.tests.

import random { Rng }
import stepper { Image, Instruction, Scope, Session, Skip }
import ../src/build { function, inlined, statement }
import ./commands { agrees }
import ./plain/session as plain
import ./programs { pick }
import ./samples { flat, session_at, summary }

test "step into doesn't search a library again for each function that the line calls" {
  // Each function returns at once, but might go on to code that ends in a computed call.
  (count, shared_size) = (20_000, 500_000)
  (library, shared) = (u32(count + 1), u32(3 * count + 1))
  var code = List.filled_by(count, index => Instruction.call(library + u32(2 * index)))
  code.push(:halt)
  for _ in 0..count { code.extend([:jump_if_not_zero(0, shared), :ret]) }
  code.grow_by(shared_size, :nop)
  code.extend([:call_register(1), :ret])

  scopes = [function("main", [(0, library)]), function("library", [(library, u32(code.size))])]
  markers = [statement(0, 1), statement(library - 1, 2)]
  var session = session_at(Image { code, scopes, markers }, "main.c", 1)
  expect summary(session.step_into()) == "stepped: main at main.c:2"
}

// Where the code that uses the library is, as seen from the line that's stepped. `its_callers`
// is a deep stack, whose calls each use the library once the deeper ones have returned.
type User = the_line | its_callee | its_caller | its_callers

// How that code gets to each of the library's functions.
type Way = call | computed_call | call_after_computed_jump

test "step into takes time for a library's size, however it's entered" {
  (user, ways) = (each(User.all), each([Way.call; 3], [Way.computed_call; 3], Way.all))
  var rng = random.new(3 * Int(user) + Int(ways[1]))
  image = tangled_library(user, ways, edit rng)
  var session = Session(image), reference = plain.Session(image)

  // The program loops, so the later steps have what the earlier ones remembered.
  for line in [1, 2, 1, 2] {
    stop = session.step_into()
    expect stop.work.planted.size <= image.code.size
    expected = reference.step_into()
    expect stop.position.line == u32(line) and agrees(stop, reference, expected)
    expect Set.of(stop.work.planted) == Set.of(expected.work.planted)
  }
}

const function_count = 20_000
const function_size = 8

// A loop of two lines. On its way from the first to the second, it runs each library function.
fn tangled_library(user: User, ways: [Way], edit rng: Rng) -> Image {
  (leaf, start) = (u32(3), u32(4))
  end = start + 5 * function_count
  library = end + 1
  var code: List<Instruction> = match user {
    :the_line => [:jump(start), :jump(0), :halt, :ret]
    :its_callee | :its_callers => [:call(start), :jump(0), :halt, :ret]
    :its_caller => [:call(leaf), :jump(start), :jump(0), :ret]
  }

  for index in 0..function_count {
    code.push(if user is :its_callers { :call(u32(code.size + 5)) } else { :nop })
    (at, target) = (code.size, library + u32(index * function_size))
    code.extend(match pick(ways, edit rng) {
      :call => [:nop, :nop, :call(target)]
      :computed_call => [:nop, :set(1, i32(target)), :call_register(1)]
      :call_after_computed_jump => [:set(1, i32(at + 2)), :jump_register(1), :call(target)]
    })

    code.push(if user is :its_callers { :ret } else { :nop })
  }

  is_called = user is :its_callee | :its_callers
  second = if user is :its_caller { u32(2) } else { u32(1) }
  code.push(if is_called { :ret } else { :jump(second) })
  for _ in 0..function_count { add_library_function(edit code, library, edit rng) }

  border = if is_called { start } else { library }
  first = match user {
    :the_line | :its_callee => u32(0)
    :its_caller => leaf
    :its_callers => end
  }

  Image {
    code,
    scopes: [
      function("main", [(0, leaf), (start, border)]),
      function("leaf", [(leaf, start)]),
      function("library", [(border, u32(code.size))]),
    ],
    markers: [statement(first, 1), statement(second, 2)],
  }
}

// It returns at once. The rest is for cases that never come up, and leads to other functions.
fn add_library_function(edit code: List<Instruction>, library: u32, edit rng: Rng) {
  code.extend([:jump_if_not_zero(0, u32(code.size + 2)), :ret])
  for _ in 3..function_size {
    other = library + u32(rng.below(function_count) * function_size)
    code.push(match rng.below(40) {
      0 => :call_register(1)
      1 => :jump_register(1)
      2..=3 => :tail_call(other)
      4..=9 => :jump_if_zero(1, other)
      10..=34 => :call(other)
      else => :nop
    })
  }

  code.push(:ret)
}

test "step into doesn't search a skipped library again for each step, or read the skips" {
  // The loop's line calls the library, which has a statement at each address. It returns at once,
  // but might go on through all of its functions, which are skipped one by one.
  (count, size) = (500, 1000)
  var code: List<Instruction> = [:call(2), :jump(0), :jump_if_not_zero(0, 4), :ret]
  var scopes: List<Scope> = [function("main", [(0, 2)]), function("entry", [(2, 4)])]
  for index in 0..count {
    scopes.push(function("helper{index}", [(u32(code.size), u32(code.size + size))]))
    code.grow_by(size, :nop)
  }

  code[code.size - 1] = :ret
  markers = List.filled_by(code.size, at => statement(u32(at), u32(at)))
  var session = Session(Image { code, scopes, markers })
  for scope in scopes[1..] { session.add_skip(:function(scope.function)) }
  for step in 0..200_000 {
    stop = session.step_into()
    expect stop.position.line == u32(step % 2) and stop.work.pauses <= 1
  }
}

test "a breakpoint is added quickly on a line whose statements share one address" {
  // An unrolled loop of inlined calls has these, if the calls have no code left.
  var session = Session(flat([:halt], List.filled(400_000, statement(0, 1))))
  session.add_breakpoint("main.c", 1)
  expect session.stop_addresses() == [0]
}

type Order = one_line | two_blocks | in_turn | line_each

test "no call is slow when statements share an address, whatever their lines" {
  (count, order, addresses) = (200_000, each(Order.all), each(1, 3))
  markers = List.filled_by(count, index => {
    line = match order {
      :one_line => 0
      :two_blocks => 2 * index / count
      :in_turn => index % 2
      :line_each => index
    }

    statement(u32(index % addresses), u32(line))
  })

  var session = Session(flat([:nop, :nop, :halt], markers))
  (first, last) = (markers[0].line, markers[count - 1].line)
  for (line, other) in [(first, last), (last, first)] {
    session.add_breakpoint("main.c", line)
    session.add_breakpoint("main.c", other)
    session.remove_breakpoint("main.c", other)
    left = markers.filter(marker => marker.line == line and line != other)
    expect Set.of(session.stop_addresses()) == Set.of(left.map(marker => marker.address))

    session.remove_breakpoint("main.c", line)
    expect session.stop_addresses().is_empty()
  }

  var stop = session.next_line()
  while stop.reason is :stepped { stop = session.next_line() }
  expect stop.reason == :ended(:exited(0))
}

test "run to line takes no time for the program's other lines" {
  count = 200_000
  markers = List.filled_by(count, at => statement(u32(at), u32(at)))
  var session = Session(flat(List.filled(count, Instruction.nop) + [:halt], markers))
  for marker in markers {
    expect session.run_to_line("main.c", marker.line).position.line == marker.line
  }
}

test "run to line is quick on a line with many statements, whether or not they share addresses" {
  (count, addresses) = (400_000, each(1, 3, 400_000))
  markers = List.filled_by(count, index => statement(u32(1 + index % addresses), 1))
  var session = Session(flat(List.filled(addresses, Instruction.nop) + [:halt], markers))
  stop = session.run_to_line("main.c", 1)
  expect summary(stop) == "stepped: main at main.c:1" and stop.work.planted.size == addresses
  expect session.stop_addresses().is_empty()
}

// main calls the first of 5,000 functions in lib.c, which each have 800 instructions.
fn large_library() -> Image {
  var image = Image {
    code: [:call(2), :halt],
    scopes: [Scope { ..function("main", [(0, 2)]), file: "a.c" }],
    markers: [statement(0, 1), statement(1, 2)],
  }

  for index in 0..5000 {
    start = u32(image.code.size)
    image.code.grow_by(799, :nop)
    image.code.push(:ret)
    image.scopes.push(Scope { ..function("f{index}", [(start, start + 800)]), file: "lib.c" })
    image.markers.push(statement(start, 10))
  }

  image
}

test "5,000 skips are quickly added to a large program, and removed again" {
  skips = List.filled_by(5000, index => Skip.function("f{index}"))
  var session = Session(large_library())
  for skip in skips { session.add_skip(skip) }
  expect session.skips() == skips

  if each(true, false) {
    expect summary(session.step_into()) == "stepped: main at a.c:1"
    stop = session.step_into()
    expect summary(stop) == "stepped: main at a.c:2" and stop.work.instructions == 801
  } else {
    for skip in skips { session.remove_skip(skip) }
    expect session.skips().is_empty()
    expect summary(session.step_into()) == "stepped: main at a.c:1"
    expect summary(session.step_into()) == "stepped: f0 at lib.c:10"
  }
}

type SkipKind = function | file | folder

test "a list of skips takes no pass over the code or the scopes for each, whatever it names" {
  // main calls each function in turn. Each has its own file and folder, and many inlined calls.
  (count, copies, kind) = (4000, 100, each(SkipKind.all))
  var rng = random.new(Int(kind))
  var code = List.filled_by(count, index => Instruction.call(u32(count + 1 + index * (copies + 1))))
  code.push(:halt)
  var scopes: List<Scope> = [function("main", [(0, u32(code.size))])]
  for index in 0..count {
    (start, id, file) = (u32(code.size), u32(scopes.size), "lib/{index}/f.c")
    code.grow_by(copies, :nop)
    code.push(:ret)
    scopes.push(Scope { ..function("f{index}", [(start, u32(code.size))]), file })
    for at in start..start + u32(copies) {
      scopes.push(Scope { ..inlined("f{index}", [(at, at + 1)], into: id, line: 1), file })
    }
  }

  markers = List.filled_by(code.size - count, at => statement(u32(count + at), 1))
  var session = Session(Image { code, scopes, markers })
  var skips = List.filled_by(count, index => match kind {
    :function => Skip.function("f{index}")
    :file => :file("lib/{index}/f.c")
    :folder => :file("lib/{index}/")
  })

  // They're all added, and then most are removed, with the stack read after each change.
  kept = Set.of(skips[..1 + rng.below(100)])
  for is_adding in [true, false] {
    rng.shuffle(edit skips)
    for skip in skips {
      if is_adding {
        session.add_skip(skip)
      } else if not kept.has(skip) {
        session.remove_skip(skip)
      }

      expect not session.stack()[0].is_skipped
    }
  }

  expect Set.of(session.skips()) == kept and session.step_into().position.function == "f{kept.size}"
}
