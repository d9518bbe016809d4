// The part of the code that no plan or breakpoint changes, and where its control flow leads. The
// instructions and flags are fixed when it's loaded, and `skipped` is made again at the first
// command after a change of skips. This is only for claims.

import ./instruction { Instruction }
import ./op { Kind, statement_flag }

pub spec data Setup { instructions: List<Instruction>, flags: List<u8>, skipped: List<Bool> }

pub spec fn Setup.has(self, at: Int, flag: u8) -> Bool {
  opaque

  claim if result { 0 <= at < @flags.size }

  @flags.get(at) is some(flags) and flags & flag != 0
}

pub spec fn Setup.is_skipped(self, at: Int) -> Bool {
  opaque
  @skipped.get(at) == true
}

pub spec fn Setup.kind(self, at: Int) -> Kind {
  opaque

  claim result is :halt or 0 <= at < @instructions.size

  match @instructions.get(at) else Instruction.halt {
    :set(_, _) => :set
    :add(_, _, _) => :add
    :nop | :add_constant(_, _, _) => :add_constant
    :subtract(_, _, _) => :subtract
    :multiply(_, _, _) => :multiply
    :divide(_, _, _) => :divide
    :less(_, _, _) => :less
    :load(_, _, _) => :load
    :store(_, _, _) => :store
    :jump(_) => :jump
    :jump_if_zero(_, _) => :jump_if_zero
    :jump_if_not_zero(_, _) => :jump_if_not_zero
    :jump_register(_) => :jump_register
    :call(_) => :call
    :call_register(_) => :call_register
    :tail_call(_) => :tail_call
    :ret => :ret
    :halt => :halt
  }
}

pub spec fn Setup.target(self, at: Int) -> Int {
  opaque
  (@instructions.get(at) else Instruction.halt).target() else 0
}

pub spec fn Setup.is_computed(self, at: Int) -> Bool {
  @kind(at) is :jump_register | :call_register
}

pub spec fn Setup.is_exit_in_callee(self, at: Int) -> Bool {
  (@has(at, statement_flag) and not @is_skipped(at)) or @is_computed(at)
}

pub spec data Distance { instructions: Int }

// Whether a callee can go from `start` to this exit, and pass no other.
pub spec fn Setup.leads_to(self, start: Int, exit: Int) -> Bool {
  opaque
  any distance: Distance {
    distance.instructions >= 0 and @leads_within(start, exit, distance.instructions)
  }
}

pub spec fn Setup.leads_within(self, start: Int, exit: Int, distance: Int) -> Bool {
  decreases distance

  if @is_exit_in_callee(start) { return start == exit }
  if distance <= 0 { return false }
  (@kind(start).falls_through() and @leads_within(start + 1, exit, distance - 1))
    or (@kind(start).has_target() and @leads_within(@target(start), exit, distance - 1))
}
