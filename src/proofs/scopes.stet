// Why comparing ranks says whether one scope is inside another.

part of scopes

spec fn Node.end(self) -> Int { @rank + @size }

spec fn Node.describes(self, scopes: [Scope], id: Int) -> Bool {
  0 <= id < scopes.size
    and @caller == (caller_of(scopes, id) else id)
    and @function == function_of(scopes, id)
    and if scopes[id].inlined_at is some(site) { site.scope < id and @call_line == site.line }
}

spec fn uses_all_names(nodes: [Node], names: Names, files: Names) -> Bool {
  (every id, _ in names.texts {
    any node in nodes { node.name == id }
  })
    and every id, _ in files.texts {
      any node in nodes { node.file == id }
    }
}

spec fn have_same_facts(nodes: [Node], before: [Node]) -> Bool {
  nodes.size == before.size and every id, node in nodes {
    node == Node { ..before[id], rank: node.rank, size: node.size }
  }
}

// Functions count as each other's siblings.
spec fn are_siblings(nodes: [Node], a: Int, b: Int) -> Bool {
  require 0 <= a < nodes.size, 0 <= b < nodes.size

  if nodes[a].caller == a { return nodes[b].caller == b }
  nodes[b].caller != b and nodes[a].caller == nodes[b].caller
}

// From `start` on, each rank is a distance from the caller's. It fits there, before earlier
// siblings.
spec fn has_distances(nodes: [Node], start: Int) -> Bool {
  require start >= 0

  (every id in start..nodes.size {
    spec caller = nodes[id].caller
    if caller < id {
      nodes[id].rank >= 1 and nodes[id].end() <= nodes[caller].size
    }
  })
    and every b in start..nodes.size {
      every a in start..b {
        if are_siblings(nodes, a, b) { nodes[b].end() <= nodes[a].rank }
      }
    }
}

// Each scope's ranks are within its caller's, and apart from its siblings'.
spec fn is_ranked(nodes: [Node]) -> Bool {
  (every id, node in nodes {
    node.size >= 1
      and if node.caller < id {
        nodes[node.caller].rank < node.rank and node.end() <= nodes[node.caller].end()
      }
  })
    and every b in 0..nodes.size {
      every a in 0..b {
        if are_siblings(nodes, a, b) { nodes[b].end() <= nodes[a].rank }
      }
    }
}

proof fn inner_ranks_are_within(tree: ScopeTree, inner: Int, outer: Int) {
  require 0 <= inner < tree.nodes.size, 0 <= outer < tree.nodes.size
  decreases inner
  claim if is_inside(tree.scopes, inner, outer) and inner != outer {
    tree.nodes[outer].rank < tree.nodes[inner].rank
      and tree.nodes[inner].end() <= tree.nodes[outer].end()
  }

  if caller_of(tree.scopes, inner) is some(caller) { inner_ranks_are_within(tree, caller, outer) }
}

proof fn other_ranks_are_apart(tree: ScopeTree, a: Int, b: Int) {
  require 0 <= a < tree.nodes.size, 0 <= b < tree.nodes.size
  decreases a + b
  claim is_inside(tree.scopes, a, b)
    or is_inside(tree.scopes, b, a)
    or tree.nodes[a].end() <= tree.nodes[b].rank
    or tree.nodes[b].end() <= tree.nodes[a].rank

  if caller_of(tree.scopes, a) is some(caller) { other_ranks_are_apart(tree, caller, b) }
  if caller_of(tree.scopes, b) is some(caller) { other_ranks_are_apart(tree, a, caller) }
}
