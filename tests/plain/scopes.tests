// The tree of functions and inlined calls, indexed so that each question takes constant time.

import /src/image { Invalid, Scope, ScopeId }
import /src/instruction { Address }

// Scopes are ranked in preorder, so the `size` ranks from `rank` on are a scope and all inside it.
type Node { function: ScopeId, rank: u32, size: u32 }

pub type ScopeTree { nodes: List<Node>, innermost: List<ScopeId> }

pub fn ScopeTree.new(scopes: [Scope], code_size: Size) -> ScopeTree fails Invalid {
  for at, scope in scopes {
    if scope.inlined_at is some(site) and site.scope >= at { fail :caller_not_earlier(at) }
  }

  ScopeTree { nodes: ranked(scopes), innermost: innermost_scopes(scopes, code_size) }
}

pub fn ScopeTree.size(self) -> Size { @nodes.size }

// The innermost scope whose ranges include the address.
pub fn ScopeTree.at(self, address: Address) -> ScopeId { @innermost[address] }

// The machine function whose ranges include the address.
pub fn ScopeTree.function_at(self, address: Address) -> ScopeId { @nodes[@at(address)].function }

// Whether the address is in the machine function that holds this scope.
pub fn ScopeTree.shares_function(self, scope: ScopeId, address: Address) -> Bool {
  @nodes[scope].function == @function_at(address)
}

// Whether `inner` is `outer`, or was inlined into it through any number of calls.
pub fn ScopeTree.encloses(self, outer: ScopeId, inner: ScopeId) -> Bool {
  node = @nodes[outer]
  node.rank <= @nodes[inner].rank < Int(node.rank) + node.size
}

fn ranked(scopes: [Scope]) -> List<Node> {
  var sizes = List.filled(scopes.size, u32(1))
  for at, scope in reverse scopes {
    if scope.inlined_at is some(site) { sizes[site.scope] += sizes[at] }
  }

  // Each scope hands out the ranks after its own to the calls that were inlined into it.
  var nodes = List<Node>(), next_ranks = List<u32>(), next_function_rank: u32 = 0
  for at, scope in scopes {
    size = sizes[at]
    if scope.inlined_at is some(site) {
      nodes.push(Node { function: nodes[site.scope].function, rank: next_ranks[site.scope], size })
      next_ranks[site.scope] += size
    } else {
      nodes.push(Node { function: u32(at), rank: next_function_rank, size })
      next_function_rank += size
    }

    next_ranks.push(nodes[at].rank + 1)
  }

  nodes
}

// A scope may only take addresses from its caller, and a function only ones that nobody has. Any
// other overlap would give an address two different stacks.
fn innermost_scopes(scopes: [Scope], code_size: Size) -> List<ScopeId> fails Invalid {
  var owners = List<ScopeId?>.filled(code_size, none)
  for at, scope in scopes {
    id = u32(at)
    caller = scope.inlined_at?.scope
    for range in scope.ranges {
      if not range.start <= range.end <= code_size { fail :bad_range(at) }
      for edit owner in owners[range.start..range.end] {
        if owner != caller and owner != id { fail :misplaced_scope(at) }
        owner = id
      }
    }
  }

  var innermost = List<ScopeId>()
  for address, owner in owners {
    innermost.push(owner else fail :code_outside_functions(address))
  }

  innermost
}
