// One run of a program under the debugger.

part promises, proofs/session

import ./aim { Aim }
import ./callees { forget_dead_ends }
import ./callers { Callers }
import ./code { Code }
import ./flags {
  has_breakpoint_flags, has_flags_for, has_skips_of, is_breakpoint_at, mark_borders, mark_skipped,
  mark_statements,
}
import ./goal { Goal, run_on }
import ./image { Image, Invalid, Line, ScopeId }
import ./instruction { Address }
import ./layout { Place }
import ./machine { Capacity, Ending, Machine }
import ./meaning { caller_of, function_at, scope_at }
import ./op { breakpoint_flag, callee_seen_flag, statement_flag }
import ./origin { Arrival, Origin, is_wanted, starts_from, stops_follow_the_rules }
import ./planner { Planner, plan_for }
import ./program { Frame, Position, Program, SourceLine, Statement, keeps_order_of, statement_of }
import ./scopes { index_scopes }
import ./skips { NothingToSkip, Skip, is_changed_list }
import ./step { Step, Work, is_walk_of, passing_keeps_it_ready }
import ./walk { Walk, running_on_wants_only_a_target, other_addresses_keep_the_aim }

// The most instructions that one command may run.
pub type Budget = Int where it >= 1

const unlimited: Budget = Int.max_value()

pub type Reason = stepped | breakpoint | out_of_budget | ended(Ending)

// Why and where a command ended.
pub data Stop { reason: Reason, position: Position, work: Work }

pub data NoStatement { file: Text, line: Line }

NoStatement is Shown {
  fn text(self) -> Text { "no statement starts at {@file}:{@line}" }
}

// Several statements can start at one address, so the address alone doesn't say where a run is.
type Progress = not_started | at_statement(Size) | mid_statement | ended(Ending)

pub type Session {
  program: Program,
  machine: Machine,
  code: Code,
  planner: Planner,
  callers: Callers = Callers(),
  has_breakpoint: List<Bool>,  // This has an item for each statement.
  progress: Progress = :not_started,
  // The code and the planner still go by earlier skips, until the next command.
  has_new_skips: Bool = false,
}
  claim has_flags_for(@program, @code.setup())
  claim @has_new_skips or has_skips_of(@program, @code.setup())
  claim has_breakpoint_flags(@program, @has_breakpoint, @code)
  // Nothing that a step plants or flags outlives it.
  claim @code.has_no_plan() and @planner.is_idle()
  claim @planner.knows(@code) and @callers.is_for(@program, @machine.returns)
  claim if @progress is :at_statement(index) {
    @program.statement_at(@machine.pc, index) is not none
  }

// Checks and loads a program. Nothing runs until the first command.
pub fn Session.new(take image: Image, capacity: Capacity = Capacity {}) -> Session fails Invalid {
  claim if succeeds { result.is_at_start_of(image, capacity) }

  Image { code: instructions, scopes, markers, entry } = take image
  size = instructions.size
  if max(size, max(scopes.size, markers.size)) > u32.max_value() { fail :too_large }
  if entry >= size { fail :entry_outside_code }

  // Each part of the image is freed before the next is converted, and the scopes free the most. But
  // a fault in the code is the one to report.
  (tree, spans) = index_scopes(take scopes) catch invalid {
    _ = Code(take instructions)
    fail invalid
  }

  var code = Code(take instructions)
  mark_borders(edit code, tree, spans)
  program = Program(tree, spans, markers, size)
  mark_statements(edit code, program)
  prove code.lacks(breakpoint_flag)
  Session {
    machine: Machine(entry, capacity),
    code,
    planner: Planner(),
    has_breakpoint: List.filled(program.statements.size, false),
    program,
  }
}

// Runs to a statement on another line of the current function, or to any statement of a caller.
// This step and the next two pass skipped statements, unless they're in the current call.
pub fn Session.next_line(edit self, budget: Budget = unlimited) -> Stop {
  spec origin = (old self).origin()
  claim @ended_cleanly(old self, result)
  claim @has_single_stepped(old self, (old self).aim_past_line(false), budget, result)
  claim @is_at_first(
    old self,
    result,
    at => origin.has_call_of(at)
      and not origin.has_line_of(at)
      and (not @is_skipped(at) or origin.is_own_call(at)),
  )
  claim @has_kept_out_of_skips(old self, result)

  @step(@leave_line(), budget, proof_only(origin))
}

// Runs to the first statement that isn't on the current line of the current call.
pub fn Session.step_into(edit self, budget: Budget = unlimited) -> Stop {
  spec origin = (old self).origin()
  claim @ended_cleanly(old self, result)
  claim @has_single_stepped(old self, (old self).aim_past_line(true), budget, result)
  claim @is_at_first(
    old self,
    result,
    at => not origin.has_line_of(at) and (not @is_skipped(at) or origin.is_own_call(at)),
  )
  claim @has_kept_out_of_skips(old self, result)

  @step(Goal { ..@leave_line(), enters_calls: true }, budget, proof_only(origin))
}

// Runs out of the current call, inlined or not, to the next statement of a caller.
pub fn Session.finish(edit self, budget: Budget = unlimited) -> Stop {
  spec callers = (old self).origin().callers()
  claim @ended_cleanly(old self, result)
  claim @has_single_stepped(old self, (old self).aim_at_caller(), budget, result)
  claim @is_at_first(old self, result, at => callers.has_call_of(at) and not @is_skipped(at))

  @step(Goal { depth: @machine.depth(), scope: @unskipped_caller() }, budget, proof_only(callers))
}

// Runs to the next statement on this line, in any call or inlined copy, skipped or not.
pub fn Session.run_to_line(edit self, file: Str, line: Line, budget: Budget = unlimited) -> Stop
    fails NoStatement {
  claim succeeds == (old self).has_statement_on(file, line)
  claim if fails error {
    error.file == file and error.line == line and identical(self, old self)
  }

  claim if succeeds { @ended_cleanly(old self, result) }
  claim if succeeds {
    @has_single_stepped(old self, (old self).aim_at_line(file, line), budget, result)
  }

  claim if succeeds {
    @is_at_first(old self, result, at => @program.is_on_named_line(at.index, file, line))
  }

  (target, _) = @look_up(file, line)
  @step(Goal { ..run_on, target }, budget, proof_only(@origin()))
}

// Runs until a breakpoint is hit or the program ends.
pub fn Session.resume(edit self, budget: Budget = unlimited) -> Stop {
  claim @ended_cleanly(old self, result)
  claim @has_single_stepped(old self, run_on.aim(), budget, result)
  claim result.reason is not :stepped

  @step(run_on, budget, proof_only(@origin()))
}

// Stops at every statement on this line, in every inlined copy of it.
pub fn Session.add_breakpoint(edit self, file: Str, line: Line) fails NoStatement {
  claim succeeds == @has_statement_on(file, line)
  claim @has_changed_line(old self, file, line, true)

  @set_breakpoint(file, line, true)
}

pub fn Session.remove_breakpoint(edit self, file: Str, line: Line) fails NoStatement {
  claim succeeds == @has_statement_on(file, line)
  claim @has_changed_line(old self, file, line, false)

  @set_breakpoint(file, line, false)
}

// Has steps pass through the code that this covers, from the next command on.
pub fn Session.add_skip(edit self, skip: Skip) fails NothingToSkip {
  claim succeeds == @has_code_under(skip) and if fails error { error.name == skip.name() }
  claim @has_changed_skip(old self, skip, true)

  @set_skip(skip, true)
}

pub fn Session.remove_skip(edit self, skip: Skip) fails NothingToSkip {
  claim succeeds == @has_code_under(skip) and if fails error { error.name == skip.name() }
  claim @has_changed_skip(old self, skip, false)

  @set_skip(skip, false)
}

// The skips that are set, in the order added.
pub fn Session.skips(self) -> [Skip] { @program.skips.list }

pub fn Session.position(self) -> Position {
  claim @is_at(result)

  @program.position(@place())
}

// The calls in progress, innermost first, including the inlined ones.
pub fn Session.stack(self) -> List<Frame> {
  claim result
    == @program.frames_of(@machine.pc, @scope(), @line())
      + @program.frames_of_calls(@machine.returns)

  var frames = List<Frame>()
  frames.reserve_exact(max(@callers.size(), @machine.depth()) + 4)  // Most stacks fit in this.
  @program.add_frames(@place(), edit frames)
  @callers.add_frames(@program, @machine.returns, edit frames)
  frames
}

// The addresses that have a stop of any kind, in order.
pub fn Session.stop_addresses(self) -> List<Address> {
  claim every at: Address {
    result.has(at) == is_breakpoint_at(@program, @has_breakpoint, at)
  }

  var addresses = List<Address>()
  for address in 0..@code.ops.size {
    invariant every at: Address { addresses.has(at) == (at < address and @code.stops_at(at)) }

    if @code.has_stop(u32(address)) { addresses.push(u32(address)) }
  }

  addresses
}

// The machine's registers and memory, which may be changed between commands.
pub fn Session.registers(self) -> edit [Int] { @machine.registers[..] }
pub fn Session.memory(self) -> edit [Int] { @machine.memory[..] }

fn Session.place(self) -> Place {
  claim result.address == @machine.pc and result.scope == @scope() and result.line == @line()

  address = @machine.pc
  match @progress {
    :not_started => Place { address, scope: @program.function_at(address), line: none }
    :at_statement(index) => @program.statements[index].place()
    :mid_statement | :ended(_) => @program.layout.place_of(address)
  }
}

// This is in the same machine frame.
fn Session.unskipped_caller(self) -> ScopeId? {
  site = try @program.tree.inlined_at(@place().scope)
  @program.first_unskipped(site.scope)
}

// The line that a user named, and the positions of its statements.
fn Session.look_up(self, file: Str, line: Line) -> (SourceLine, List<Size>) fails NoStatement {
  claim succeeds == @has_statement_on(file, line)

  found = @program.find_line(file, line) else fail NoStatement { file, line }
  statements = @program.statements_on(found)
  if statements.is_empty() { fail NoStatement { file, line } }
  (found, statements)
}

fn Session.set_breakpoint(edit self, file: Str, line: Line, is_set: Bool) fails NoStatement {
  claim succeeds == @has_statement_on(file, line)
  claim @has_changed_line(old self, file, line, is_set)

  (_, statements) = @look_up(file, line)
  for index in statements {
    invariant every each, was_set in old @has_breakpoint {
      @program.is_on_named_line(each, file, line) or @has_breakpoint.get(each) == was_set
    }

    @has_breakpoint[index] = is_set
  }

  // Each address is looked at once, since any number of statements, of any line, may share it.
  var addresses = statements.map(index => @program.statements[index].address)
  addresses.dedup()
  prove every each, statement in @program.statements {
    @has_breakpoint[each] == (old @has_breakpoint)[each] or addresses.has(statement.address)
  }

  for done, address in addresses {
    invariant every at: Int {
      @code.has(at, breakpoint_flag) == is_breakpoint_at(@program, @has_breakpoint, at)
        or any later in done..addresses.size { addresses[later] == at }
    }

    @code.set_breakpoint(address, @program.any_statement(address, each => @has_breakpoint[each]))
  }
}

fn Session.set_skip(edit self, skip: Skip, is_set: Bool) fails NothingToSkip {
  claim succeeds == @has_code_under(skip) and if fails error { error.name == skip.name() }
  claim @has_changed_skip(old self, skip, is_set)

  if not @program.set_skip(skip, is_set) { return }
  @callers = Callers()
  @has_new_skips = true
}

// This takes a pass over the program, so it's done once for any number of changes.
fn Session.apply_skips(edit self) {
  claim @keeps_program_and_breakpoints_of(old self) and not @has_new_skips
  claim identical(@machine, old @machine) and @progress == old @progress

  mark_skipped(edit @code, @program)

  // What's remembered from earlier commands went by the old skips.
  forget_dead_ends(edit @code)
  @planner = Planner()
  @has_new_skips = false
}

fn Session.leave_line(self) -> Goal {
  place = @place()
  Goal { depth: @machine.depth(), scope: place.scope, line_to_leave: place.line, is_exempt: true }
}

fn Session.step(edit self, goal: Goal, budget: Budget, origin: ProofOnly<Origin>) -> Stop {
  proved require @may_begin(goal)
  claim @ended_cleanly(old self, result)
    and @has_single_stepped(old self, goal.aim(), budget, result)
  claim if starts_from((old self).walk(goal.aim()), origin) {
    @is_at_first(old self, result, at => is_wanted((old self).walk(goal.aim()), origin, at))
  }

  claim if goal.aim().is_run_on() {
    @is_at_first(old self, result, at => goal.aim().targets(@program, at.statement))
  }

  proof stops_follow_the_rules(@walk(goal.aim()), origin)
  proof running_on_wants_only_a_target(@walk(goal.aim()))
  if @has_new_skips { @apply_skips() }
  var work = Work {}
  if @progress is not :ended(_) { @run(goal, budget, edit work) }
  proof passed_statements_are_no_stops(self, old self, goal.aim(), budget, work.instructions)
  Stop { reason: @reason(), position: @position(), work }
}

fn Session.run(edit self, goal: Goal, budget: Budget, edit work: Work) {
  spec walk = (old self).walk(goal.aim())
  proved require work.instructions == 0 and @may_begin(goal) and not @has_new_skips
  claim @keeps_program_and_breakpoints_of(old self)
    and @is_at_end_of(walk, budget, work.instructions)

  var step = Step(goal, budget), first = @first_unpassed(), progress = Progress.mid_statement
  loop {
    invariant @code.differs_only_in_plan(old @code) and is_walk_of(walk, @program, @code)
    invariant work.instructions > 0 or not step.has_paused

    // The stops that are planted so far still hold good.
    invariant step.is_ready(@program, @machine, @code, @planner)

    // Single stepping would have come here too, with the same goal.
    invariant walk.is_at(work.instructions, @machine.state(), step.goal.aim())

    var next_goal = copy step.goal
    stop = statement_to_stop_at(
      @program,
      @has_breakpoint,
      @machine,
      edit next_goal,
      first,
      proof_only(walk),
      proof_only(work.instructions),
    )
    if stop is some(index) {
      progress = :at_statement(index)
      break
    }

    if work.instructions >= budget { break }

    spec plan = plan_for(@program, @machine, step.goal, @code)
    proof passing_keeps_it_ready(walk, work.instructions, plan)
    step.set_goal(
      @program,
      @machine,
      next_goal,
      edit @code,
      edit @planner,
      edit work,
      proof_only(plan),
    )
    outcome =
      step.advance(@program, edit @machine, edit @code, edit @planner, edit work, proof_only(walk))
    if outcome is some(ending) {
      progress = :ended(ending)
      break
    }

    first = first_at(@program, @code, @machine.pc)
  }

  step.drop_plan(:end_of_step, edit @code, edit @planner, edit work)
  @callers.update(@program, @machine.returns)
  @progress = progress
}

fn Session.reason(self) -> Reason {
  match @progress {
    :at_statement(index) => if @has_breakpoint[index] { :breakpoint } else { :stepped }
    :ended(ending) => :ended(ending)
    :not_started | :mid_statement => :out_of_budget
  }
}

// The position of the first statement at the address, if it has any.
fn first_at(program: Program, code: Code, address: Address) -> Size? {
  proved require has_flags_for(program, code.setup())
  claim is_first(program, address, 0, result)

  if code.op(address).has(statement_flag) { program.first_statement(address) } else { none }
}

// The same at the machine's address, leaving out those that earlier commands reached.
fn Session.first_unpassed(self) -> Size? {
  claim is_first(@program, @machine.pc, @passed(), result)

  match @progress {
    :not_started => first_at(@program, @code, @machine.pc)
    :at_statement(index) => index + 1
    :mid_statement | :ended(_) => none
  }
}

// Goes through the statements at the machine's address, until one is a reason to stop. A skipped
// one that ends an inlined call changes the goal.
fn statement_to_stop_at(
  program: Program,
  has_breakpoint: [Bool],
  machine: Machine,
  edit goal: Goal,
  first: Size?,
  walk: ProofOnly<Walk>,
  count: ProofOnly<Int>,
) -> Size? {
  proved require identical(walk.program, program) and walk.has_breakpoint == has_breakpoint
  proved require walk.is_at(count, machine.state(), goal.aim())
  proved require is_first(program, machine.pc, walk.unpassed(count), first)
  claim if result is some(found) {
    walk.stops_at(count, found)
  } else {
    walk.leaves(count, machine.state(), goal.aim())
  }

  level = goal.level(machine)
  proof other_addresses_keep_the_aim(walk, count, 0, first else program.statements.size)
  var index = try first
  while program.statement_at(machine.pc, index) is some(statement) {
    invariant first is some(start) and start <= index <= program.statements.size
    invariant every earlier in 0..index { not walk.may_stop_at(count, earlier) }
    invariant goal.aim() == walk.aim_at(count, index)

    if has_breakpoint[index] or goal.accepts(program, statement, level) { return index }
    if goal.is_left_at(program.tree, statement, level) {
      goal = goal.in_caller(program, goal.depth, statement.scope)
    }

    index += 1
  }

  proof other_addresses_keep_the_aim(walk, count, index, program.statements.size)
  none
}
