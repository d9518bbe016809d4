// The part of a plan that a step found for its earlier goals, on its way out of a recursion.
//
// Where code leads doesn't depend on the goal, so that isn't searched again. Only which statements
// are exits does. One that a search passed waits here until a goal is inside its scope.

import ./aim { Aim }
import ./code { Code }
import ./flags { has_flags_for }
import ./goal { Goal }
import ./image { Scope, ScopeId }
import ./instruction { Address }
import ./meaning { caller_of, is_inside }
import ./op { Flag, goal_flags, statement_flag, temporary_flag }
import ./program { Program }

pub type Carried {
  found: List<Address> = [],
  // The goals have been in these scopes, or in calls that were inlined into them.
  watched: Set<ScopeId> = Set(),
  // The other scopes have statements at these addresses, which were found and given no stop.
  passed: Map<ScopeId, List<Address>> = Map(),
}

pub fn Carried.new() -> Carried { Carried {} }

pub fn Carried.scope_count(self) -> Size { @watched.size }

// Takes over an address that the search has found.
pub fn Carried.add(edit self, program: Program, address: Address, edit code: Code) {
  proved require @is_sound(program, code) and has_flags_for(program, code.setup())
  claim @is_sound(program, code) and code.adds_stops_to(old code)
  claim every at: Int { @has(at) == ((old self).has(at) or at == address) }

  @found.push(address)
  op = code.op(address)
  if op.has(temporary_flag) or not op.has(statement_flag) { return }

  var index = program.first_statement(address)
  while program.statement_at(address, index) is some(statement) {
    invariant @watched == old @watched and identical(code, old code)
    invariant every scope: ScopeId, at: Int {
      if (old self).waits(scope, at) { @waits(scope, at) }
    }

    invariant every earlier, each in program.statements {
      if earlier < index and each.address == address { @waits(each.scope, address) }
    }

    if @watched.has(statement.scope) {
      code.plant(address)
      return
    }

    @passed.get_or_insert(statement.scope, []).push(address)
    index += 1
  }
}

// Plants the statements that were passed in the goal's scope, and in those that it's inlined into.
pub fn Carried.watch(edit self, program: Program, goal: Goal, edit code: Code) {
  proved require @is_sound(program, code)
  claim @is_sound(program, code) and code.adds_stops_to(old code) and @watches(program, goal.aim())
  claim every at: Int { @has(at) == (old self).has(at) }

  // Step into may have a skipped function for its scope, and passes that one's statements.
  own = goal.scope else return
  is_passed = program.has_skip_on(own) and not goal.is_exempt
  var next = if is_passed { program.tree.inlined_at(own)?.scope } else { own }
  spec first = next
  while next is some(scope) and not @watched.has(scope) {
    invariant code.adds_stops_to(old code) and @holds_found(program, code)
    invariant @has_callers_of_watched(program.tree.scopes, next)
    invariant first == next or (first is some(id) and @watched.has(id))

    if @passed.get(scope) is some(addresses) { plant_all(addresses, edit code) }
    @watched.add(scope)
    next = program.tree.inlined_at(scope)?.scope
  }

  proof if first is some(id) { all_callers_are_watched(self, program.tree.scopes, id) }
}

fn plant_all(addresses: [Address], edit code: Code) {
  claim code.adds_stops_to(old code)
  claim every address in addresses { code.has(address, temporary_flag) }

  for address in addresses { code.plant(address) }
}

pub inline fn Carried.forget(edit self, edit code: Code) {
  claim @is_empty() and code.has_setup_of(old code) and code.differs_only_in(old code, goal_flags)
  claim every at: Int, flag: Flag {
    if code.has(at, flag) {
      (old code).has(at, flag) and (flag & goal_flags == 0 or not (old self).has(at))
    }
  }

  if @found.is_empty() and @watched.is_empty() { return }
  for done, address in @found {
    invariant every at: Int, flag: Flag {
      if code.has(at, flag) {
        (old code).has(at, flag)
          and (flag & goal_flags == 0 or every turn in 0..done { @found[turn] != at })
      }
    }

    code.unmark(address, goal_flags)
  }

  self = Carried()
}

pub spec fn Carried.is_empty(self) -> Bool { @found.is_empty() and @watched.is_empty() }

pub spec fn Carried.has(self, at: Int) -> Bool {
  any address in @found { address == at }
}

pub spec fn Carried.is_sound(self, program: Program, code: Code) -> Bool {
  @holds_found(program, code) and @has_callers_of_watched(program.tree.scopes, none)
}

// No statement that's an exit because of this aim's scope is still waiting.
pub spec fn Carried.watches(self, program: Program, aim: Aim) -> Bool {
  every id: ScopeId {
    if aim.scope is some(own)
        and is_inside(program.tree.scopes, own, id)
        and (id != own or aim.is_exempt or not program.is_skipped(own)) {
      @watched.has(id)
    }
  }
}

// Each address that was found has a stop, or else all of its statements are waiting.
spec fn Carried.holds_found(self, program: Program, code: Code) -> Bool {
  every statement in program.statements {
    if @has(statement.address) and not code.has(statement.address, temporary_flag) {
      @waits(statement.scope, statement.address)
    }
  }
}

spec fn Carried.waits(self, scope: ScopeId, at: Int) -> Bool {
  not @watched.has(scope)
    and @passed.get(scope) is some(addresses)
    and any address in addresses { address == at }
}

// The caller of a scope that's watched is watched too, unless it's the next to be.
spec fn Carried.has_callers_of_watched(self, scopes: [Scope], next: ScopeId?) -> Bool {
  every id: ScopeId {
    if @watched.has(id) and caller_of(scopes, id) is some(caller) {
      @watched.has(caller) or caller == next
    }
  }
}

proof fn all_callers_are_watched(carried: Carried, scopes: [Scope], inner: ScopeId) {
  require carried.has_callers_of_watched(scopes, none), carried.watched.has(inner)
  decreases inner
  claim every outer: ScopeId {
    if is_inside(scopes, inner, outer) { carried.watched.has(outer) }
  }

  if caller_of(scopes, inner) is some(caller) { all_callers_are_watched(carried, scopes, caller) }
}
