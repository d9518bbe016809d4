// The tree of functions and inlined calls, indexed so that each question takes constant time.

import ./image { CallSite, Invalid, Line, Range, Scope, ScopeId }
import ./names { NameId, Names }

// Scopes are ranked in preorder, so the `size` ranks from `rank` on are a scope and all inside it.
type Node {
  function: ScopeId,
  caller: ScopeId,  // A function that wasn't inlined has its own id here.
  call_line: Line,
  name: NameId,
  file: NameId,
  rank: u32 = 0,
  size: u32 = 1,
}

// One of a scope's ranges, not yet checked.
pub data Span { range: Range, scope: ScopeId }

pub type ScopeTree { nodes: List<Node>, pub readonly names: Names, pub readonly files: Names }

// Also gives all the ranges, in the order of their scopes.
pub fn index_scopes(take scopes: List<Scope>) -> (ScopeTree, List<Span>) fails Invalid {
  var nodes = List<Node>(), spans = List<Span>(), names = Names(), files = Names()
  nodes.reserve_exact(scopes.size)
  spans.reserve_exact(scopes.sum(scope => scope.ranges.size))
  for scope in take scopes {
    id = u32(nodes.size)
    (name, file) = (names.add(scope.function), files.add(scope.file))
    if scope.inlined_at is some(site) {
      if site.scope >= id { fail :caller_not_earlier(id) }
      function = nodes[site.scope].function
      nodes.push(Node { function, caller: site.scope, call_line: site.line, name, file })
    } else {
      nodes.push(Node { function: id, caller: id, call_line: 0, name, file })
    }

    for range in scope.ranges { spans.push(Span { range, scope: id }) }
  }

  rank(edit nodes)
  (ScopeTree { nodes, names, files }, spans)
}

pub fn ScopeTree.name(self, scope: ScopeId) -> NameId { @nodes[scope].name }
pub fn ScopeTree.file(self, scope: ScopeId) -> NameId { @nodes[scope].file }

pub fn ScopeTree.inlined_at(self, scope: ScopeId) -> CallSite? {
  node = @nodes[scope]
  if node.caller == scope { none } else { CallSite { scope: node.caller, line: node.call_line } }
}

pub fn ScopeTree.size(self) -> Size { @nodes.size }

// The machine function that holds this scope.
pub fn ScopeTree.function(self, scope: ScopeId) -> ScopeId { @nodes[scope].function }

// Whether `inner` is `outer`, or was inlined into it through any number of calls.
pub fn ScopeTree.encloses(self, outer: ScopeId, inner: ScopeId) -> Bool {
  if outer > inner { return false }  // This often saves reading a node.
  node = @nodes[outer]
  node.rank <= @nodes[inner].rank < Int(node.rank) + node.size
}

fn rank(edit nodes: [Node]) {
  // Each scope first gets its distance from its caller's rank, and then has that rank added.
  var next_function_rank: u32 = 0
  for at in reverse 0..nodes.size {
    Node { caller, size, .. } = nodes[at]
    if caller == at {
      nodes[at].rank = next_function_rank
      next_function_rank += size
    } else {
      nodes[at].rank = nodes[caller].size
      nodes[caller].size += size
    }
  }

  for at in 0..nodes.size {
    caller = nodes[at].caller
    if caller != at { nodes[at].rank += nodes[caller].rank }
  }
}
