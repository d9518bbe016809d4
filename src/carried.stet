// The part of a plan that a step found for its earlier goals, on its way out of a recursion.
//
// Where code leads doesn't depend on the goal, so that isn't searched again. Only which statements
// are exits does. One that a search passed waits here until a goal is inside its scope.

import ./code { Code }
import ./image { ScopeId }
import ./instruction { Address }
import ./op { goal_flags, statement_flag, temporary_flag }
import ./program { Program }
import ./scopes { ScopeTree }

pub type Carried {
  found: List<Address> = [],
  // The goals have been in these scopes, or in calls that were inlined into them.
  watched: Set<ScopeId> = Set(),
  // The other scopes have statements at these addresses, which were found and given no stop.
  passed: Map<ScopeId, List<Address>> = Map(),
}

pub fn Carried.new() -> Carried { Carried {} }

pub fn Carried.scope_count(self) -> Size { @watched.size }

// Takes over an address that the search has found.
pub fn Carried.add(edit self, program: Program, address: Address, edit code: Code) {
  @found.push(address)
  op = code.op(address)
  if op.has(temporary_flag) or not op.has(statement_flag) { return }

  var index = program.first_statement(address)
  while program.statement_at(address, index) is some(statement) {
    if @watched.has(statement.scope) {
      code.plant(address)
      return
    }

    @passed.get_or_insert(statement.scope, []).push(address)
    index += 1
  }
}

// Plants the statements that were passed in this scope, and in those that it was inlined into.
pub fn Carried.watch(edit self, tree: ScopeTree, innermost: ScopeId?, edit code: Code) {
  var next = innermost
  while next is some(scope) and not @watched.has(scope) {
    @watched.add(scope)
    if @passed.get(scope) is some(addresses) {
      for address in addresses { code.plant(address) }
    }

    next = tree.inlined_at(scope)?.scope
  }
}

pub inline fn Carried.forget(edit self, edit code: Code) {
  if @found.is_empty() and @watched.is_empty() { return }
  for address in @found { code.unmark(address, goal_flags) }
  self = Carried()
}
