// What it means for the planted stops to cover every exit. This is only for claims.

import ./aim { Aim }
import ./code { Code }
import ./goal { Level }
import ./meaning { function_at }
import ./op {
  Kind, breakpoint_flag, found_flag, paused_at_home_flag, paused_in_callee_flag, temporary_flag,
}
import ./program { Program }

// `return_address` is the home frame's, unless that's the outermost.
pub spec data Plan { program: Program, code: Code, aim: Aim, return_address: Int? }

// Each address that was found has a stop, or else is no exit and only leads to others that were
// found. The same goes for each pause that the machine may pass.
pub spec fn Plan.is_complete(self) -> Bool {
  opaque

  claim if @code.has_no_goal() { result }

  every at: Int { @is_complete_at(at) }
}

pub spec fn Plan.is_complete_at(self, at: Int) -> Bool {
  opaque
  (if @code.has(at, found_flag) and not @code.has(at, temporary_flag) { @is_searched(at) })
    and (if @code.has(at, paused_at_home_flag) {
      @may_pass(at, :home) and not @code.has(at, breakpoint_flag)
    })
    and if @code.has(at, paused_in_callee_flag) {
      @may_pass(at, :callee) and not @code.has(at, breakpoint_flag)
    }
}

// This is no exit, and what comes after it is planned for. It may be in an earlier goal's function.
pub spec fn Plan.is_searched(self, at: Int) -> Bool {
  kind = @code.setup().kind(at)
  not @aim.ends_at(@program, at, :home)
    and is_straight(kind, @aim)
    and is_followed(@code, @aim, at, :home)
    and @guards_borders(at)
    and if kind is :ret { @guards_return() }
}

// It's a junction for none of the step's goals.
spec fn is_straight(kind: Kind, aim: Aim) -> Bool {
  kind is not :jump_register | :tail_call and not (kind is :call_register and aim.enters_calls)
}

// The machine can't be left to pass a tail call that would change the goal.
pub spec fn Plan.heeds_tail_calls(self) -> Bool {
  @aim.scope is none or every at: Int {
    if @code.has(at, paused_at_home_flag) { @code.setup().kind(at) is not :tail_call }
  }
}

pub spec fn Plan.may_pass(self, at: Int, level: Level) -> Bool {
  @aim.passes(@program, at, level) and @may_leave(at, level)
}

// Whatever comes after this address is planned for, apart from where a junction leads.
pub spec fn Plan.may_leave(self, at: Int, level: Level) -> Bool {
  if not @guards_target() { return false }
  if level is :callee or @aim.scope is none {
    return (level is :callee or @guards_return())
      and if @aim.enters_calls { is_followed(@code, @aim, at, :callee) }
  }

  not @aim.is_foreign(@program.tree.scopes, at)
    and is_followed(@code, @aim, at, :home)
    and @guards_borders(at)
    and if @code.setup().kind(at) is :ret { @guards_return() }
}

// A fall or a jump from this address into another function has a stop.
pub spec fn Plan.guards_borders(self, at: Int) -> Bool {
  kind = @code.setup().kind(at)
  (if kind.falls_through() { @guards_border(at, at + 1) })
    and if kind.jumps() and kind is not :tail_call { @guards_border(at, @code.setup().target(at)) }
}

spec fn Plan.guards_border(self, from: Int, to: Int) -> Bool {
  scopes = @program.tree.scopes
  @code.has(to, temporary_flag) or function_at(scopes, to) == function_at(scopes, from)
}

pub spec fn Plan.guards_return(self) -> Bool {
  if @return_address is some(address) { @code.has(address, temporary_flag) }
}

pub spec fn Plan.guards_target(self) -> Bool {
  every at: Int {
    if @aim.has_target_at(@program, at) { @code.has(at, temporary_flag) }
  }
}

pub spec fn is_followed(code: Code, aim: Aim, at: Int, level: Level) -> Bool {
  (kind, target) = (code.setup().kind(at), code.setup().target(at))
  (if kind.falls_through() { is_expected(code, at + 1, level) })
    and (if kind is :call and aim.enters_calls { is_expected(code, target, :callee) })
    and if kind.jumps() and not aim.is_junction(kind, level) { is_expected(code, target, level) }
}

// The machine may come to this address, at this level.
pub spec fn is_expected(code: Code, at: Int, level: Level) -> Bool {
  if level is :home { code.has(at, found_flag) } else { has_stops_after(code, at) }
}

pub spec fn has_stops_after(code: Code, start: Int) -> Bool {
  every exit: Int {
    if code.setup().leads_to(start, exit) { code.has(exit, temporary_flag) }
  }
}

pub spec fn keeps_callee_stops(code: Code, before: Code) -> Bool {
  every at: Int {
    if has_stops_after(before, at) { has_stops_after(code, at) }
  }
}

// Coming to this address is no reason to stop.
pub spec fn Plan.is_quiet(self, at: Int, level: Level) -> Bool {
  @aim.passes(@program, at, level) and not @code.has(at, breakpoint_flag)
}

pub spec fn Plan.on(self, code: Code) -> Plan { Plan { ..self, code } }

// A plan stays complete if stops are only added, and all that's newly flagged is planned for.
pub proof fn stays_complete(before: Plan, code: Code) {
  spec plan = before.on(code)

  require before.is_complete(), code.adds_to_plan(before.code)
  require every at: Int {
    if code.has(at, found_flag)
        and not before.code.has(at, found_flag)
        and not code.has(at, temporary_flag) {
      plan.is_searched(at)
    }
  }

  require every at: Int, level: Level {
    if code.has(at, level.paused_flag()) and not before.code.has(at, level.paused_flag()) {
      before.is_quiet(at, level) and before.may_leave(at, level)
    }
  }

  claim plan.is_complete()

  prove every at: Int { plan.is_complete_at(at) } by {
    prove before.is_complete_at(at)
    prove if before.may_leave(at, :home) { plan.may_leave(at, :home) }
  }
}
