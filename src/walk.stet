// A debugger that single steps. It plans nothing and plants nothing, and each command is proved to
// end where it does.

import ./aim { Aim }
import ./instruction { Instruction }
import ./machine { Ending }
import ./program { Program }
import ./state { State }

// At the start, earlier commands have already reached the statements before `first_unpassed`.
pub spec data Walk {
  program: Program,
  code: List<Instruction>,
  has_breakpoint: List<Bool>,
  start: State,
  first_aim: Aim,
  first_unpassed: Int,
}

// Each `count` is a number of instructions from the start.
pub spec fn Walk.state(self, count: Int) -> State { @start.after(@code, count) }

// This is as it comes to the address, before any of the statements there.
pub spec fn Walk.aim(self, count: Int) -> Aim {
  claim if @first_aim.is_final() { result == @first_aim }
  claim result.target == @first_aim.target

  if count <= 0 { return @first_aim }
  @aim(count - 1)
    .past(@program, @state(count - 1), @unpassed(count - 1), @program.statements.size)
    .after(@program, @state(count), @is_at_tail_call(count - 1))
}

// The same once it has passed the statements before this position.
pub spec fn Walk.aim_at(self, count: Int, index: Int) -> Aim {
  @aim(count).past(@program, @state(count), @unpassed(count), index)
}

pub spec fn Walk.is_at_tail_call(self, count: Int) -> Bool {
  @state(count).instruction(@code) is :tail_call(_)
}

pub spec fn Walk.unpassed(self, count: Int) -> Int {
  if count > 0 { 0 } else { @first_unpassed }
}

// Whether it's then at this statement, which has a breakpoint or meets the aim.
pub spec fn Walk.may_stop_at(self, count: Int, index: Int) -> Bool {
  opaque

  claim if result { 0 <= index < @program.statements.size }

  (state, aim) = (@state(count), @aim_at(count, index))
  statement = @program.statements.get(index) else return false
  statement.address == state.pc
    and index >= @unpassed(count)
    and (@has_breakpoint.get(index) == true or aim.accepts(@program, statement, aim.level(state)))
}

pub spec fn Walk.stops_at(self, count: Int, index: Int) -> Bool {
  @may_stop_at(count, index) and every earlier in 0..index { not @may_stop_at(count, earlier) }
}

pub spec fn Walk.goes_on(self, count: Int) -> Bool {
  opaque
  every index in 0..@program.statements.size { not @may_stop_at(count, index) }
}

// Nothing stops it sooner, and the program doesn't end.
pub spec fn Walk.gets_to(self, count: Int) -> Bool {
  opaque

  claim if count <= 0 { result }

  every done in 0..count { @goes_on(done) and @state(done).ending(@code) is none }
}

pub spec fn Walk.ends_with(self, count: Int, ending: Ending) -> Bool {
  @goes_on(count) and @state(count).ending(@code) == ending
}

pub spec fn Walk.is_at(self, count: Int, state: State, aim: Aim) -> Bool {
  count >= 0 and @gets_to(count) and @state(count) == state and @aim(count) == aim
}

// It has passed all of the address's statements, and that has left it with this aim.
pub spec fn Walk.leaves(self, count: Int, state: State, aim: Aim) -> Bool {
  count >= 0
    and @gets_to(count)
    and @goes_on(count)
    and @state(count) == state
    and @aim_at(count, @program.statements.size) == aim
}

pub proof fn other_addresses_keep_the_aim(walk: Walk, count: Int, start: Int, end: Int) {
  require every index, statement in walk.program.statements {
    if max(start, walk.unpassed(count)) <= index < end { statement.address != walk.state(count).pc }
  }

  decreases max(start, end) - start

  claim walk.aim_at(count, end) == walk.aim_at(count, start) or start > end

  if end > start { other_addresses_keep_the_aim(walk, count, start, end - 1) }
}

pub proof fn running_on_wants_only_a_target(walk: Walk) {
  claim every count: Int {
    every index, statement in walk.program.statements {
      if walk.first_aim.is_run_on()
          and statement.address == walk.state(count).pc
          and index >= walk.unpassed(count) {
        walk.may_stop_at(count, index)
          == (walk.has_breakpoint.get(index) == true
            or walk.first_aim.targets(walk.program, statement))
      }
    }
  }
}
