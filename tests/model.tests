// A plain debugger that single steps. It plans nothing, plants nothing and calls none of the
// package's code. It numbers each call as it's made, so it knows which frames a step began with.

import stepper { Ending, Frame, Image, Position, Reason, Skip }

pub const memory_words = 4
pub const call_depth = 12

pub type Command = next_line | step_into | finish | resume

// One machine frame. In a caller, the address is that of its call.
data Call { number: Int, address: Int }

// One instruction that was run. Depths count the calls that haven't returned.
pub data Move { from: Int, to: Int, depth_before: Int, depth_after: Int }

pub type Model {
  image: Image,
  calls: List<Call>,
  calls_made: Int = 0,
  pub breakpoints: List<(Text, u32)> = [],
  pub skips: List<Skip> = [],
  pub registers: [Int; 16] = [0; 16],
  pub memory: [Int; memory_words] = [0; memory_words],
  pub instructions: Int = 0,
  pub moves: List<Move> = [],  // These are the latest command's.
  is_started: Bool = false,
  waiting: List<Int> = [],  // These are the statement markers still to pass at this address.
  marker: Int? = none,
  ending: Ending? = none,
}

pub fn Model.new(take image: Image) -> Model {
  Model { calls: [Call { number: 0, address: image.entry }], image }
}

// Any statement on the `target` line ends the command too.
pub fn Model.run(edit self, command: Command, budget: Int, target: (Text, u32)? = none) -> Reason {
  @moves.clear()
  if @ending is some(ending) { return :ended(ending) }
  before = @frames()
  var has_ended = List.filled(before.size, false)
  if not @is_started { @waiting = @statement_markers() }
  @is_started = true

  deadline = @instructions + budget
  loop {
    while not @waiting.is_empty() {
      @marker = @waiting.remove(0)
      now = @frames()[0]
      file = @image.scopes[now.scope].file
      if @breakpoints.any(each => each.0 == file and each.1 == now.line) { return :breakpoint }
      if target is some(named) and named.0 == file and named.1 == now.line { return :stepped }

      // A caller's statement ends the calls that it made, and a later run of one is a new call.
      same = before.find_where(
        frame => frame.call.number == now.call.number and frame.scope == now.scope
      )
      call = if same is some(index) and not has_ended[index] { same } else { none }
      for inner in 0..(call else 0) { has_ended[inner] = true }

      is_same_line = call == 0 and now.line == before[0].line
      may_stop = call == 0 or not @is_skipped(now.scope)
      if may_stop and is_after(command, call, is_same_line) { return :stepped }
    }

    @marker = none
    if @instructions == deadline { return :out_of_budget }
    (from, depth_before) = (@top().address, @calls.size - 1)
    @execute() catch ending {
      @ending = ending
      return :ended(ending)
    }

    @instructions += 1
    @moves.push(Move { from, to: @top().address, depth_before, depth_after: @calls.size - 1 })
    @waiting = @statement_markers()
  }
}

// This is none if no statement starts on the line.
pub fn Model.run_to_line(edit self, file: Str, line: u32, budget: Int) -> Reason? {
  target: (Text, u32) = (file, line)
  if @addresses_on([target]).is_empty() { none } else { @run(:resume, budget, target) }
}

data SourceFrame { call: Call, scope: Int, line: u32? }

// `call` is the position of the statement's call in the command's first stack, if it's there.
fn is_after(command: Command, call: Int?, is_same_line: Bool) -> Bool {
  match command {
    :next_line => call is not none and not is_same_line
    :step_into => not is_same_line
    :finish => call is some(index) and index > 0
    :resume => false
  }
}

pub fn Model.is_skipped(self, id: Int) -> Bool {
  scope = @image.scopes[id]
  @skips.any(skip => match skip {
    :function(name) => scope.function == name
    :file(name) => scope.file == name or (name.ends_with("/") and scope.file.starts_with(name))
  })
}

pub fn Model.stack(self) -> List<Frame> {
  @frames().map(frame => {
    scope = @image.scopes[frame.scope]
    position = Position { function: scope.function, file: scope.file, line: frame.line }
    Frame {
      position,
      address: u32(frame.call.address),
      is_inlined: scope.inlined_at is not none,
      is_skipped: @is_skipped(frame.scope),
    }
  })
}

fn Model.frames(self) -> List<SourceFrame> {
  var frames = List<SourceFrame>()
  for call in reverse @calls {
    var scope = @scope_at(call.address), line = @line_at(call.address)
    if frames.is_empty() and @marker is some(index) {
      scope = @marker_scope(index)
      line = @image.markers[index].line
    }

    frames.push(SourceFrame { call, scope, line })
    while @image.scopes[scope].inlined_at is some(site) {
      scope = site.scope
      frames.push(SourceFrame { call, scope, line: site.line })
    }
  }

  if @is_started { frames } else { [SourceFrame { ..frames[frames.size - 1], line: none }] }
}

fn Model.scope_at(self, address: Int) -> Int {
  @image.scopes.find_last_where(
    scope => scope.ranges.any(range => range.start <= address < range.end)
  ) else panic("every address is in a function")
}

pub fn Model.marker_scope(self, index: Int) -> Int {
  marker = @image.markers[index]
  if marker.scope is some(scope) { scope } else { @scope_at(marker.address) }
}

fn Model.line_at(self, address: Int) -> u32? {
  scope = @scope_at(address)
  for earlier in reverse 0..address + 1 {
    for index, marker in reverse @image.markers {
      if marker.address == earlier and @marker_scope(index) == scope { return marker.line }
    }
  }

  none
}

fn Model.statement_markers(self) -> List<Int> {
  var found = List<Int>()
  for index, marker in @image.markers {
    if marker.is_statement and marker.address == @top().address { found.push(index) }
  }

  found
}

pub fn Model.breakpoint_addresses(self) -> List<u32> { @addresses_on(@breakpoints) }

pub fn Model.addresses_on(self, lines: [(Text, u32)]) -> List<u32> {
  var addresses = List<u32>()
  for index, marker in @image.markers {
    line = (@image.scopes[@marker_scope(index)].file, marker.line)
    if marker.is_statement and lines.has(line) { addresses.push_unique(marker.address) }
  }

  addresses.sorted()
}

fn Model.top(self) -> edit Call { @calls[@calls.size - 1] }

fn Model.execute(edit self) fails Ending {
  values = @registers
  var next = @top().address + 1
  match @image.code[@top().address] {
    :nop => {}
    :set(to, value) => @registers[to] = value
    :add(to, a, b) => @registers[to] = values[a] +% values[b]
    :add_constant(to, a, value) => @registers[to] = values[a] +% Int(value)
    :subtract(to, a, b) => @registers[to] = values[a] -% values[b]
    :multiply(to, a, b) => @registers[to] = values[a] *% values[b]
    :divide(_, _, b) if values[b] == 0 => fail :faulted(:divide_by_zero)
    :divide(to, a, b) => @registers[to] = Int.wrap(i128(values[a]) / values[b])
    :less(to, a, b) => @registers[to] = if values[a] < values[b] { 1 } else { 0 }
    :load(to, base, offset) => @registers[to] = @memory[word(values[base], offset)]
    :store(from, base, offset) => @memory[word(values[base], offset)] = values[from]
    :jump(target) => next = target
    :jump_if_zero(a, target) => if values[a] == 0 { next = target }
    :jump_if_not_zero(a, target) => if values[a] != 0 { next = target }
    :jump_register(a) => next = @checked(values[a])
    :call(target) => return @call(target)
    :call_register(a) => return @call(@checked(values[a]))
    :tail_call(target) => return @tail_call(target)
    :ret if @calls.size > 1 => {
      _ = @calls.pop()
      next = @top().address + 1
    }
    :ret | :halt => fail :exited(values[0])
  }

  if @function_at(next) != @function_at(@top().address) { return @tail_call(next) }
  @top().address = next
}

pub fn Model.function_at(self, address: Int) -> Int {
  var scope = @scope_at(address)
  while @image.scopes[scope].inlined_at is some(site) { scope = site.scope }
  scope
}

fn Model.call(edit self, address: Int) fails Ending {
  if @calls.size > call_depth { fail :faulted(:stack_overflow) }
  @calls_made += 1
  @calls.push(Call { number: @calls_made, address })
}

fn Model.tail_call(edit self, address: Int) {
  @calls_made += 1
  @top() = Call { number: @calls_made, address }
}

fn Model.checked(self, address: Int) -> Int fails Ending {
  if not 0 <= address < @image.code.size { fail :faulted(:outside_code) }
  address
}

fn word(base: Int, offset: i32) -> Int fails Ending {
  if not 0 <= i128(base) + offset < memory_words { fail :faulted(:outside_memory) }
  base + offset
}
