// The tree of functions and inlined calls, indexed so that each question takes constant time.

import ./image { CallSite, Invalid, Line, Scope, ScopeId }
import ./instruction { Address }
import ./names { NameId, Names }

// Scopes are ranked in preorder, so the `size` ranks from `rank` on are a scope and all inside it.
type Node {
  function: ScopeId,
  caller: ScopeId,  // A function that wasn't inlined has its own id here.
  call_line: Line,
  name: NameId,
  file: NameId,
  rank: u32 = 0,
  size: u32 = 1,
}

pub type ScopeTree {
  nodes: List<Node>,
  innermost: List<ScopeId>,
  names: Names,
  pub readonly files: Names,
}

pub fn ScopeTree.new(scopes: [Scope], code_size: Size) -> ScopeTree fails Invalid {
  var nodes = List<Node>(), names = Names(), files = Names()
  nodes.reserve_exact(scopes.size)
  for at, scope in scopes {
    id = u32(at)
    (name, file) = (names.add(scope.function), files.add(scope.file))
    if scope.inlined_at is some(site) {
      if site.scope >= at { fail :caller_not_earlier(at) }
      function = nodes[site.scope].function
      nodes.push(Node { function, caller: site.scope, call_line: site.line, name, file })
    } else {
      nodes.push(Node { function: id, caller: id, call_line: 0, name, file })
    }
  }

  rank(edit nodes)
  ScopeTree { nodes, innermost: innermost_scopes(scopes, code_size), names, files }
}

pub fn ScopeTree.name(self, scope: ScopeId) -> Str { @names.text(@nodes[scope].name) }
pub fn ScopeTree.file(self, scope: ScopeId) -> NameId { @nodes[scope].file }

pub fn ScopeTree.inlined_at(self, scope: ScopeId) -> CallSite? {
  node = @nodes[scope]
  if node.caller == scope { none } else { CallSite { scope: node.caller, line: node.call_line } }
}

pub fn ScopeTree.size(self) -> Size { @nodes.size }

// The innermost scope whose ranges include the address.
pub fn ScopeTree.at(self, address: Address) -> ScopeId { @innermost[address] }

// The machine function whose ranges include the address.
pub fn ScopeTree.function_at(self, address: Address) -> ScopeId { @nodes[@at(address)].function }

// Whether the address is in the machine function that holds this scope.
pub fn ScopeTree.shares_function(self, scope: ScopeId, address: Address) -> Bool {
  @nodes[scope].function == @function_at(address)
}

// Whether `inner` is `outer`, or was inlined into it through any number of calls.
pub fn ScopeTree.encloses(self, outer: ScopeId, inner: ScopeId) -> Bool {
  node = @nodes[outer]
  node.rank <= @nodes[inner].rank < Int(node.rank) + node.size
}

fn rank(edit nodes: [Node]) {
  // Each scope first gets its distance from its caller's rank, and then has that rank added.
  var next_function_rank: u32 = 0
  for at in reverse 0..nodes.size {
    Node { caller, size, .. } = nodes[at]
    if caller == at {
      nodes[at].rank = next_function_rank
      next_function_rank += size
    } else {
      nodes[at].rank = nodes[caller].size
      nodes[caller].size += size
    }
  }

  for at in 0..nodes.size {
    caller = nodes[at].caller
    if caller != at { nodes[at].rank += nodes[caller].rank }
  }
}

// A scope may only take addresses from its caller, and a function only ones that nobody has. Any
// other overlap would give an address two different stacks.
fn innermost_scopes(scopes: [Scope], code_size: Size) -> List<ScopeId> fails Invalid {
  var owners = List<ScopeId?>.filled(code_size, none)
  for at, scope in scopes {
    id = u32(at)
    caller = scope.inlined_at?.scope
    for range in scope.ranges {
      if not range.start <= range.end <= code_size { fail :bad_range(at) }
      for edit owner in owners[range.start..range.end] {
        if owner != caller and owner != id { fail :misplaced_scope(at) }
        owner = id
      }
    }
  }

  var innermost = List<ScopeId>()
  for address, owner in owners {
    innermost.push(owner else fail :code_outside_functions(address))
  }

  innermost
}
