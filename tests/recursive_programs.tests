// Deep recursions that are written out by hand. In each, main calls `walk` with the depth in
// register 1, and main's line 2 comes after that call.

import stepper { Image, Instruction, Marker }
import ../src/build { function, inlined, statement }
import ./samples { add_ladder }

fn here(code: [Instruction]) -> u32 { u32(code.size) }

const main_size: u32 = 3

fn main_code(depth: Int, walk: u32) -> List<Instruction> {
  [:set(1, i32(depth)), :call(walk), :halt]
}

const descent_size: u32 = 3

// Adds the start of a recursive function. It counts register 1 down, calls `callee`, and then runs
// `after_call`. The deepest call goes straight to whatever is added next.
fn add_descent(edit code: List<Instruction>, callee: u32, after_call: [Instruction]) {
  bottom = here(code) + descent_size + u32(after_call.size)
  code.extend([:jump_if_zero(1, bottom), :add_constant(1, 1, -1), :call(callee)])
  code.extend(after_call)
}

const walk_size: u32 = 10_009
const check_offset: u32 = descent_size + 2

// `walk` is `if (n == 0) return 0;` on line 11, and `return check(walk(n - 1));` on line 12.
// `check` is inlined. It's large, but counts register 0 down, and goes no further unless that makes
// it 0.
pub fn walking(depth: Int, callee: u32 = main_size) -> Image {
  var image = Image {
    code: main_code(depth, walk: main_size),
    scopes: [function("main", [(0, main_size)])],
    markers: [statement(0, 1), statement(2, 2)],
  }

  add_walk(edit image, "walk", callee)
  image
}

fn add_walk(edit image: Image, name: Str, callee: u32) {
  (start, id) = (here(image.code), u32(image.scopes.size))
  (check, last) = (start + check_offset, start + walk_size - 1)
  add_descent(edit image.code, callee, [:jump(check)])
  bottom = here(image.code)
  image.code.extend([:ret, :add_constant(0, 0, -1), :jump_if_not_zero(0, last)])
  (check_rest, check_end) = (here(image.code), last - 1)
  image.code.grow_to(last, :nop)
  image.code.push(:ret)

  image.scopes.push(function(name, [(start, here(image.code))]))
  image.scopes.push(inlined("check", [(check, check_end)], into: id, line: 12))
  image.markers.extend([statement(start, 10), statement(start + 1, 12), statement(bottom, 11)])
  image.markers.extend([statement(check, 30), statement(check_end, 13)])
  for at in check_rest..check_end by 4 { image.markers.push(statement(at, 31)) }
}

// `walk` and a copy of it call each other.
pub fn walking_with_twin(depth: Int) -> Image {
  var image = walking(depth, callee: main_size + walk_size)
  add_walk(edit image, "twin", callee: main_size)
  image
}

// Each ten of `check`'s instructions have a tail call, which a branch goes around.
pub fn walking_past_tail_calls(depth: Int) -> Image {
  var image = walking(depth)
  (check, failure) = (image.scopes[2].ranges[0], here(image.code))
  for at in check.start + 10..check.end by 10 {
    image.code[at] = :jump_if_zero(2, at + 2)
    image.code[at + 1] = :tail_call(failure)
  }

  image.code.push(:halt)
  image.scopes.push(function("fail", [(failure, here(image.code))]))
  image
}

// `check` is a function of its own, which `walk` tail-calls.
pub fn walking_to_tail_call(depth: Int) -> Image {
  var image = walking(depth)
  (after_call, check) = (main_size + descent_size, main_size + check_offset)
  image.code[after_call] = :tail_call(check)
  image.scopes[1] = function("walk", [(main_size, check)])
  image.scopes[2] = function("check", [(check, here(image.code))])
  image
}

// How `walk` goes on to a library.
pub type Entry = call | tail_call

fn Entry.instruction(self, library: u32) -> Instruction {
  if self is :call { :call(library) } else { :tail_call(library) }
}

// `walk` calls back at its deepest. After each return it might go on to the library, which is to be
// added next. This also gives the addresses of the callback and the library.
fn calling_back(depth: Int, entry: Entry) -> (List<Instruction>, u32, u32) {
  (walk_return, callback, library) = (u32(8), u32(11), u32(12))
  var code = main_code(depth, walk: main_size)
  add_descent(edit code, main_size, [
    :jump_if_zero(0, walk_return),
    entry.instruction(library),
    :ret,
  ])
  code.extend([:call(callback), :ret, :ret])
  (code, callback, library)
}

// The library is a ladder. Neither it nor the recursion has markers, and the callback is on
// line 10.
pub fn unmarked_callback(depth: Int, rungs: Int) -> Image {
  var (code, callback, library) = calling_back(depth, :call)
  add_ladder(edit code, rungs)
  scopes = [
    function("main", [(0, main_size)]),
    function("callback", [(callback, library)]),
    function("library", [(main_size, callback), (library, here(code))]),
  ]

  Image { code, scopes, markers: [statement(2, 2), statement(callback, 10)] }
}

// Each address is a line, with the same number, so the callback is on line 11.
pub fn marked_callback(depth: Int, entry: Entry, library_size: Int) -> Image {
  var (code, callback, library) = calling_back(depth, entry)
  code.grow_by(library_size, :nop)
  code.push(:ret)
  scopes = [
    function("main", [(0, main_size)]),
    function("walk", [(main_size, callback)]),
    function("callback", [(callback, library)]),
    function("library", [(library, here(code))]),
  ]

  Image { code, scopes, markers: List.filled_by(code.size, at => statement(u32(at), u32(at))) }
}

// main is a loop, and `walk`'s deepest call is on line 11. After each return, `walk` enters a
// library that returns at once, but might go on to a ladder. The program ends with code that
// nothing reaches.
pub fn repeated_recursion(depth: Int, entry: Entry, rungs: Int, unused: Int) -> Image {
  (bottom, library) = (u32(8), u32(9))
  var code: List<Instruction> = [:set(1, i32(depth)), :call(main_size), :jump(0)]
  add_descent(edit code, main_size, [entry.instruction(library), :ret])
  code.push(:ret)
  add_early_return(edit code)
  add_ladder(edit code, rungs)
  code.grow_by(unused, :halt)
  scopes = [
    function("main", [(0, main_size)]),
    function("walk", [(main_size, library)]),
    function("library", [(library, here(code))]),
  ]

  Image { code, scopes, markers: [statement(2, 2), statement(bottom, 11)] }
}

// A search goes on to whatever is added next, but the program doesn't, since register 0 is 0.
fn add_early_return(edit code: List<Instruction>) {
  code.extend([:jump_if_not_zero(0, here(code) + 2), :ret])
}

// Adds a `walk` whose deepest call is on line 11, and gives its markers. After its call, it loops
// on line 12 as many times as register 2 says. If that's 0, it might go on to whatever is added
// next.
fn add_looping_walk(edit code: List<Instruction>, callee: u32) -> List<Marker> {
  turn = here(code) + descent_size + 1
  bottom = turn + 3
  add_descent(edit code, callee, [
    :jump_if_zero(2, bottom + 1),
    :add_constant(2, 2, -1),
    :jump_if_not_zero(2, turn),
    :ret,
  ])
  code.push(:ret)
  add_early_return(edit code)
  [statement(turn, 12), statement(bottom, 11)]
}

// main's line calls walk twice. The first call recurses, and returns at once from each level. The
// second goes on to a loop, which the first could have ended in.
pub fn loop_after_recursion(depth: Int, turns: i32, unused: Int) -> Image {
  walk = u32(5)
  var code: List<Instruction> = [:set(1, i32(depth)), :call(walk)]
  code.extend([:set(2, turns), :call(walk + descent_size), :halt])
  markers = add_looping_walk(edit code, callee: walk)
  code.grow_by(unused, :nop)
  code.push(:ret)
  scopes = [function("main", [(0, walk)]), function("walk", [(walk, here(code))])]
  Image { code, scopes, markers: [statement(walk - 1, 2)] + markers }
}

// walk and twin call each other. After that, twin calls a loop that walk could have ended in.
pub fn loop_at_each_return(depth: Int, turns: i32, unused: Int) -> Image {
  (twin, walk) = (main_size, main_size + 4)
  var code = main_code(depth, walk)
  code.extend([:call(walk), :set(2, turns), :call(walk + descent_size), :ret])
  markers = add_looping_walk(edit code, callee: twin)
  for _ in 0..unused / 2 {
    code.extend([:jump_if_zero(0, here(code) + 2), :tail_call(twin)])
  }

  code.push(:ret)

  scopes = [
    function("main", [(0, twin)]),
    function("twin", [(twin, walk)]),
    function("walk", [(walk, here(code))]),
  ]

  Image { code, scopes, markers: [statement(2, 2)] + markers }
}
