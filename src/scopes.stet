// The tree of functions and inlined calls, indexed so that each question takes constant time.

part proofs/scopes

import ./image { CallSite, Invalid, Line, Range, Scope, ScopeId }
import ./meaning { caller_of, function_at, function_of, is_inside }
import ./names { NameId, Names }

// Scopes are ranked in preorder, so the `size` ranks from `rank` on are a scope and all inside it.
type Node {
  function: ScopeId,
  caller: ScopeId,  // A function that wasn't inlined has its own id here.
  call_line: Line,
  name: NameId,
  file: NameId,
  rank: u32 = 0,
  size: u32 = 1,
}

// One of a scope's ranges, not yet checked.
pub data Span { range: Range, scope: ScopeId }

pub type ScopeTree {
  nodes: List<Node>,
  pub readonly names: Names,
  pub readonly files: Names,
  pub readonly scopes: ProofOnly<List<Scope>>,
}
  claim @nodes.size == @scopes.size and is_ranked(@nodes)
  claim every id, node in @nodes { node.describes(@scopes, id) }
  claim every id, node in @nodes { @names.texts.get(node.name) == @scopes[id].function }
  claim every id, node in @nodes { @files.texts.get(node.file) == @scopes[id].file }
  claim uses_all_names(@nodes, @names, @files)

// Also gives all the ranges, in the order of their scopes.
pub fn index_scopes(take scopes: List<Scope>) -> (ScopeTree, List<Span>) fails Invalid {
  claim if succeeds {
    result.0.scopes == scopes and are_spans_of(scopes, scopes.size, result.1)
  }

  spec given = scopes
  var nodes = List<Node>(), spans = List<Span>(), names = Names(), files = Names()
  nodes.reserve_exact(scopes.size)
  spans.reserve_exact(scopes.sum(scope => scope.ranges.size))
  for done, scope in take scopes {
    invariant nodes.size == done and are_spans_of(given, done, spans)
    invariant every at, node in nodes { node.describes(given, at) and node.size == 1 }
    invariant uses_all_names(nodes, names, files)

    id = u32(nodes.size)
    (name, file) = (names.add(scope.function), files.add(scope.file))
    if scope.inlined_at is some(site) {
      if site.scope >= id { fail :caller_not_earlier(id) }
      function = nodes[site.scope].function
      nodes.push(Node { function, caller: site.scope, call_line: site.line, name, file })
    } else {
      nodes.push(Node { function: id, caller: id, call_line: 0, name, file })
    }

    spec earlier = spans
    for count, range in scope.ranges {
      invariant spans.size == earlier.size + count and earlier.is_prefix_of(spans)
      invariant every at in earlier.size..spans.size {
        spans[at] == Span { range: scope.ranges[at - earlier.size], scope: id }
      }

      spans.push(Span { range, scope: id })
    }
  }

  rank(edit nodes)
  (ScopeTree { nodes, names, files, scopes: proof_only(given) }, spans)
}

pub fn ScopeTree.name(self, scope: ScopeId) -> NameId {
  claim scope < @scopes.size and @names.texts.get(result) == @scopes[scope].function

  @nodes[scope].name
}

pub fn ScopeTree.file(self, scope: ScopeId) -> NameId {
  claim scope < @scopes.size and @files.texts.get(result) == @scopes[scope].file

  @nodes[scope].file
}

pub fn ScopeTree.inlined_at(self, scope: ScopeId) -> CallSite? {
  claim scope < @scopes.size and result == @scopes[scope].inlined_at
  claim result?.scope == caller_of(@scopes, scope)

  node = @nodes[scope]
  if node.caller == scope { none } else { CallSite { scope: node.caller, line: node.call_line } }
}

pub fn ScopeTree.size(self) -> Size { @nodes.size }

// The machine function that holds this scope.
pub fn ScopeTree.function(self, scope: ScopeId) -> ScopeId {
  claim result == function_of(@scopes, scope)

  @nodes[scope].function
}

// Whether `inner` is `outer`, or was inlined into it through any number of calls.
pub fn ScopeTree.encloses(self, outer: ScopeId, inner: ScopeId) -> Bool {
  claim result == is_inside(@scopes, inner, outer)

  if outer > inner { return false }  // This often saves reading a node.
  proof if inner < @nodes.size {
    inner_ranks_are_within(self, inner, outer)
    other_ranks_are_apart(self, inner, outer)
  }

  node = @nodes[outer]
  node.rank <= @nodes[inner].rank < Int(node.rank) + node.size
}

fn rank(edit nodes: [Node]) {
  proved require every id, node in nodes { node.caller <= id and node.size == 1 }
  claim is_ranked(nodes) and have_same_facts(nodes, old nodes)

  // Each scope first gets its distance from its caller's rank, and then has that rank added.
  var next_function_rank: u32 = 0
  for at in reverse 0..nodes.size {
    invariant have_same_facts(nodes, old nodes) and has_distances(nodes, at)
    invariant every node in nodes { node.size >= 1 }
    invariant every id in at..nodes.size {
      if nodes[id].caller == id { nodes[id].end() <= next_function_rank }
    }

    Node { caller, size, .. } = nodes[at]
    if caller == at {
      nodes[at].rank = next_function_rank
      next_function_rank += size
    } else {
      nodes[at].rank = nodes[caller].size
      nodes[caller].size += size
    }
  }

  spec distances = nodes
  for at in 0..nodes.size {
    invariant every id, node in nodes {
      spec base = if id < at and node.caller < id { nodes[node.caller].rank } else { 0 }
      node == Node { ..distances[id], rank: node.rank } and node.rank == distances[id].rank + base
    }

    caller = nodes[at].caller
    if caller != at { nodes[at].rank += nodes[caller].rank }
  }
}

// The spans are the ranges of the first `count` scopes, in order.
pub spec fn are_spans_of(scopes: [Scope], count: Int, spans: [Span]) -> Bool {
  require count <= scopes.size

  are_in_order(spans)
    and (every span in spans {
      span.scope < count and scopes[span.scope].ranges.has(span.range)
    })
    and every id in 0..count {
      every range in scopes[id].ranges {
        any span in spans { span.scope == id and span.range == range }
      }
    }
}

pub spec fn are_in_order(spans: [Span]) -> Bool {
  every b in 0..spans.size {
    every a in 0..b { spans[a].scope <= spans[b].scope }
  }
}

// Whether a function's range starts at the address.
pub spec fn is_border(scopes: [Scope], spans: [Span], address: Int) -> Bool {
  any span in spans {
    span.range.start == address and function_of(scopes, span.scope) == span.scope
  }
}

// Falling to the next instruction only leads into another function at a border.
pub spec fn has_borders(scopes: [Scope], spans: [Span], code_size: Int) -> Bool {
  every address in 1..code_size {
    function_at(scopes, address) == function_at(scopes, address - 1)
      or is_border(scopes, spans, address)
  }
}
