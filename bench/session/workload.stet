// Makes up a large optimized program, of the shape that a long debugging session is timed on.
//
// The outer functions form a chain, which runs each task in turn, forever, from 10 to 25 calls
// deep. A task is a tree of a dozen functions, which are scattered through the code. Then come a
// library with no markers, and all the cold blocks.

import random { Rng }
import stepper { CallSite, Image, Instruction, Marker, Range, Register, Scope }

pub data Workload {
  image: Image,
  memory: List<Int>,
  breakpoints: List<(Text, u32)>,  // These lines all have statements.
}

pub data Shape {
  functions: Size = 40_000,
  lines_per_heavy_line: Size = 1000,
  heavy_instructions: Size = 300_000,
  // This is how often a library function has a computed call, which step into has to stop at.
  callback_chance: F64 = 0.0,
}

pub const outer_file = "main.c"
const outer_count = 25
const first_runner = 9  // This outer function, and each after it, runs a share of the tasks.
const task_size = 12

// Registers 0 to 7 hold data.
const zero: Register = 8
const counter: Register = 9
const pointer: Register = 10
const condition: Register = 11
const target: Register = 12
const task: Register = 13
const levels: Register = 14

// The layout of memory. Only the scratch words are written.
const constants = 0
const flags = 1024
const scratch = 2048
const opcodes = 3072
const next_opcode = 3200
const tasks = 4096
const array = 16_384

// A block that will be put at the end of the code, with the branch that leads to it.
data ColdBlock { branch: Int, scope: u32, line: u32 }

type Builder {
  shape: Shape,
  rng: Rng,
  image: Image = Image { code: [], scopes: [], markers: [] },
  starts: List<Int>,             // This has each function's address.
  calls: List<(Int, Int)> = [],  // Each is an address, and the function that it calls.
  children: List<Int> = [],      // The current function has yet to call these.
  recursive: List<Int> = [],     // These calls each need a recursive function.
  cold: List<ColdBlock> = [],
}

pub fn generate(shape: Shape, seed: Int) -> Workload {
  var builder = Builder { shape, rng: random.new(seed), starts: List.filled(shape.functions, 0) }
  builder.image.code.reserve(104 * shape.functions)
  builder.image.scopes.reserve(9 * shape.functions)
  builder.image.markers.reserve(26 * shape.functions)

  builder.add_outer_functions()
  builder.add_tasks()
  builder.add_recursive_functions()
  for id in builder.library()..shape.functions { builder.add_library_function(id) }
  builder.add_cold_blocks()
  for (at, id) in builder.calls { builder.image.code[at] = :call(u32(builder.starts[id])) }

  memory = builder.memory()
  breakpoints = builder.breakpoints()
  Workload { image: take builder.image, memory, breakpoints }
}

// The number of the library's first function.
fn Builder.library(self) -> Int { @shape.functions - @shape.functions / 10 }
fn Builder.task_count(self) -> Int { (@library() - outer_count) / task_size }
fn Builder.here(self) -> u32 { u32(@image.code.size) }
fn Builder.emit(edit self, instructions: [Instruction]) { @image.code.extend(instructions) }

fn Builder.mark(edit self, line: u32, scope: u32? = none, is_statement: Bool = true) {
  @image.markers.push(Marker { address: @here(), line, is_statement, scope })
}

fn Builder.open(edit self, take function: Text, take file: Text, site: CallSite? = none) -> u32 {
  ranges: List<Range> = [Range { start: @here(), end: @here() }]
  @image.scopes.push(Scope { function, file, ranges, inlined_at: site })
  u32(@image.scopes.size - 1)
}

fn Builder.close(edit self, scope: u32) { @image.scopes[scope].ranges[0].end = @here() }

// Twenty functions share a file. Returns the scope and its first line.
fn Builder.open_function(edit self, id: Int) -> (u32, u32) {
  @starts[id] = @here()
  (@open("{verb(id)}_item_{id}", "src/part{id / 400}/unit{id / 20}.c"), u32(1 + id % 20 * 50))
}

fn verb(id: Int) -> Str {
  ["get", "parse", "update", "initialize", "find_next_unused"][id % 5]
}

fn Builder.call(edit self, id: Int) {
  @calls.push((@here(), id))
  @emit([:nop])
}

fn Builder.data_register(edit self) -> Register { u8(@rng.below(8)) }

fn Builder.compute(edit self, count: Int) {
  for _ in 0..count {
    (to, a, b) = (@data_register(), @data_register(), @data_register())
    word = i32(@rng.below(1024))
    @emit([
      match @rng.below(16) {
        0 => :set(to, word)
        1..=3 => :add(to, a, b)
        4..=6 => :add_constant(to, a, word)
        7 => :subtract(to, a, b)
        8..=9 => :multiply(to, a, b)
        10..=13 => :load(to, zero, constants + word)
        else => :store(a, zero, scratch + word)
      },
    ])
  }
}

fn Builder.add_outer_functions(edit self) {
  share = @task_count() / (outer_count - first_runner)
  for id in 0..outer_count {
    start = @here()
    @starts[id] = start
    scope = @open("run_stage_{id}", outer_file)
    line = u32(1 + 10 * id)
    @mark(line)
    if id < first_runner {
      @emit([:set(task, 0)])
    } else {
      @emit([:load(target, task, tasks), :call_register(target)])
      @mark(line + 1)
      end = i32(share * (id + 1 - first_runner))
      @emit([:add_constant(task, task, 1), :add_constant(condition, task, -end)])
      @emit([:jump_if_not_zero(condition, start)])
    }

    if id + 1 < outer_count { @call(id + 1) }
    @emit([if id == first_runner - 1 { :jump(start) } else { :ret }])
    @close(scope)
  }
}

fn Builder.add_tasks(edit self) {
  var children = List.filled(@library(), List<Int>())
  for id in outer_count..outer_count + task_size * @task_count() {
    earlier = (id - outer_count) % task_size
    if earlier > 0 { children[id - 1 - @rng.below(min(earlier, 2))].push(id) }
  }

  var order = List.filled_by(task_size * @task_count(), at => outer_count + at)
  @rng.shuffle(edit order)
  for id in order {
    (scope, first) = @open_function(id)
    @children = children[id]
    var line = first
    lines = u32(5 + @rng.below(8))
    while line < first + lines or not @children.is_empty() {
      @add_line(scope, line, 0)
      line += 1
    }

    @mark(line)
    @emit([:ret])
    @close(scope)
  }
}

// `nesting` counts the inlined calls that the line is in.
// allow(may-not-terminate): it only goes deeper while `nesting` is below 6.
fn Builder.add_line(edit self, scope: u32, line: u32, nesting: Int) {
  @mark(line, scope)
  if nesting == 0 and @rng.below(@shape.lines_per_heavy_line) == 0 {
    return @add_heavy_line(scope, line)
  }

  if nesting < 6 and @rng.chance(if nesting == 0 { 0.47 } else { 0.33 }) {
    @compute(@rng.below(2))
    return @add_inlined_call(CallSite { scope, line }, nesting + 1)
  }

  @compute(1 + @rng.below(7))
  if @rng.chance(0.36) {
    @mark(line + 1, is_statement: false)
    @compute(1)
  }

  if @rng.chance(0.2) and @children.pop() is some(child) { return @call(child) }
  match @rng.below(20) {
    0..=8 => {
      // A few of the library's functions get most of the calls.
      @compute(1)
      @call(@library() + @rng.below(1 + @rng.below(@shape.functions - @library())))
    }
    9..=11 => {
      @emit([:less(condition, @data_register(), @data_register())])
      @emit([:jump_if_zero(condition, @here() + 3)])
      @compute(3)
    }
    12..=14 => @add_loop(3 + @rng.below(6), 2)
    15 => {
      @emit([:load(condition, zero, i32(flags + @rng.below(1024))), :nop])
      @cold.push(ColdBlock { branch: @here() - 1, scope, line })
      @compute(1)
    }
    else => @compute(2)
  }
}

// Each function in a header is inlined about a hundred times.
fn Builder.add_inlined_call(edit self, site: CallSite, nesting: Int) {
  id = @rng.below(1 + @shape.functions / 13)
  scope = @open("{verb(id)}_field_{id}", "include/unit{id / 16}.h", site)
  for line in 0..1 + id % 2 { @add_line(scope, u32(1 + id % 16 * 10 + line), nesting) }
  @close(scope)
}

fn Builder.add_loop(edit self, passes: Int, size: Int) {
  @emit([:set(counter, i32(passes))])
  start = @here()
  @compute(size)
  @emit([:add_constant(counter, counter, -1), :jump_if_not_zero(counter, start)])
}

fn Builder.add_heavy_line(edit self, scope: u32, line: u32) {
  instructions = @shape.heavy_instructions * (50 + @rng.below(100)) / 100
  match @rng.below(3) {
    0 => @add_array_loop(instructions)
    1 => {
      @emit([:set(levels, i32((instructions / 20).bit_width() - 1)), :nop])
      @recursive.push(@here() - 1)
    }
    else => @add_switch_loop(CallSite { scope, line }, instructions / 13)
  }
}

fn Builder.add_array_loop(edit self, instructions: Int) {
  size = 2 + @rng.below(7)
  @emit([:set(pointer, 0), :set(counter, i32(min(instructions / (size + 4), 48_000)))])
  start = @here()
  @emit([:load(@data_register(), pointer, array)])
  @compute(size)
  @emit([:add_constant(pointer, pointer, 1), :less(condition, pointer, counter)])
  @emit([:jump_if_not_zero(condition, start)])
}

// An inlined interpreter, which goes round a list of opcodes in memory.
fn Builder.add_switch_loop(edit self, site: CallSite, passes: Int) {
  id = @image.scopes.size
  scope = @open("interpret_{id}", "include/interpret{id}.h", site)
  @mark(1)
  @emit([:set(counter, i32(1 + passes)), :set(pointer, 0)])
  start = @here()
  (cases, end) = (start + 4, start + 4 + 8 * 6)
  @mark(2)
  @emit([:load(target, pointer, opcodes), :load(pointer, pointer, next_opcode)])
  @emit([:add_constant(target, target, i32(cases)), :jump_register(target)])
  for case in 0..8 {
    @mark(u32(3 + case))
    @compute(5)
    @emit([:jump(end)])
  }

  @mark(11)
  @emit([:add_constant(counter, counter, -1), :jump_if_not_zero(counter, start)])
  @close(scope)
}

// Each calls itself twice, as a walk of a tree does.
fn Builder.add_recursive_functions(edit self) {
  for at in copy @recursive {
    start = @here()
    @image.code[at] = :call(start)
    scope = @open("walk_{at}", "src/walk{at}.c")
    @mark(1)
    @compute(2)
    @emit([:jump_if_zero(levels, start + 13)])
    @mark(2)
    @emit([:add_constant(levels, levels, -1)])
    for line in 3..=4 {
      @mark(u32(line))
      @compute(3)
      @emit([:call(start)])
    }

    @mark(5)
    @emit([:add_constant(levels, levels, 1)])
    @mark(6)
    @emit([:ret])
    @close(scope)
  }
}

// It runs about thirty instructions. The rest handle cases that never come up, and call others.
fn Builder.add_library_function(edit self, id: Int) {
  (scope, _) = @open_function(id)
  for _ in 0..3 {
    @compute(4 + @rng.below(9))
    @emit([:jump_if_zero(zero, @here() + 25)])
    @compute(23)
    later = @shape.functions - 1 - id
    if @rng.chance(@shape.callback_chance / 3.0) {
      @emit([:call_register(target)])
    } else if later > 0 {
      @call(id + 1 + @rng.below(later))
    } else {
      @emit([:nop])
    }
  }

  @emit([:ret])
  @close(scope)
}

fn Builder.add_cold_blocks(edit self) {
  for block in copy @cold {
    start = @here()
    @image.code[block.branch] = :jump_if_not_zero(condition, start)
    @mark(block.line, is_statement: false)
    @compute(3)
    @emit([:jump(u32(block.branch + 1))])

    var scope: u32? = block.scope
    while scope is some(id) {
      @image.scopes[id].ranges.push(Range { start, end: @here() })
      scope = @image.scopes[id].inlined_at?.scope
    }
  }
}

fn Builder.memory(edit self) -> List<Int> {
  var memory = List.filled_by(1 << 16, _ => Int.wrap(@rng.next()))
  for at in 0..1024 { memory[flags + at] = Int(@rng.chance(0.05)) }
  for at in 0..128 {
    memory[opcodes + at] = 6 * @rng.below(8)
    memory[next_opcode + at] = (at + 1) % 128
  }

  for at in 0..@task_count() { memory[tasks + at] = @starts[outer_count + at * task_size] }
  memory
}

fn Builder.breakpoints(edit self) -> List<(Text, u32)> {
  var lines = List<(Text, u32)>()
  while lines.size < 2000 {
    marker = @image.markers[@rng.below(@image.markers.size)]
    if marker.scope is some(scope) { lines.push((@image.scopes[scope].file, marker.line)) }
  }

  lines
}
