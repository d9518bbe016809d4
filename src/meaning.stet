// What an image's debug information means. This is only for claims, and uses none of the indexes.

import ./image { Range, Scope, ScopeId }

// The scope that this one was inlined into.
pub spec fn caller_of(scopes: [Scope], id: Int) -> ScopeId? {
  opaque

  claim if result is some(caller) { caller < id < scopes.size }

  if scopes.get(id)?.inlined_at is some(site) and site.scope < id { site.scope } else { none }
}

// Whether `inner` is `outer`, or was inlined into it through any number of calls.
pub spec fn is_inside(scopes: [Scope], inner: Int, outer: Int) -> Bool {
  decreases inner
  claim if result { outer <= inner }

  inner == outer or (caller_of(scopes, inner) is some(caller) and is_inside(scopes, caller, outer))
}

pub spec fn is_caller_of(scopes: [Scope], inner: Int, outer: Int) -> Bool {
  inner != outer and is_inside(scopes, inner, outer)
}

// The machine function that holds this scope.
pub spec fn function_of(scopes: [Scope], id: Int) -> Int {
  decreases id
  claim caller_of(scopes, result) is none and is_inside(scopes, id, result)

  if caller_of(scopes, id) is some(caller) { function_of(scopes, caller) } else { id }
}

pub spec fn covers(scope: Scope, address: Int) -> Bool {
  any range in scope.ranges { range.has(address) }
}

// The innermost scope is the last that covers the address, since each comes after its caller.
pub spec fn scope_at(scopes: [Scope], address: Int) -> Int {
  opaque

  claim 0 <= result <= scopes.size

  scopes.find_last_where(scope => covers(scope, address)) else 0
}

pub spec fn function_at(scopes: [Scope], address: Int) -> Int {
  function_of(scopes, scope_at(scopes, address))
}

pub proof fn callers_share_a_function(scopes: [Scope], inner: Int, outer: Int) {
  about is_inside(scopes, inner, outer)

  decreases inner

  claim if is_inside(scopes, inner, outer) {
    function_of(scopes, inner) == function_of(scopes, outer)
  }

  if caller_of(scopes, inner) is some(caller) { callers_share_a_function(scopes, caller, outer) }
}
