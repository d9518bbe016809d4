import ./build { function, inlined }

test "ranges may be scattered, unsorted, repeated or empty" {
  scopes = [
    function("main", [(6, 8), (0, 4), (1, 2), (5, 5)]),
    function("other", [(4, 6)]),
    inlined("outer", [(1, 3), (7, 8)], into: 0, line: 1),
    inlined("inner", [(2, 3)], into: 2, line: 1),
  ]

  tree = ScopeTree(scopes, 8)
  expect List.filled_by(8, address => tree.at(u32(address))) == [0, 2, 3, 0, 1, 1, 0, 2]
  expect tree.shares_function(3, 6) and not tree.shares_function(3, 5)
}

test "a scope encloses just those whose callers lead to it" (picks: List<u8?>) {
  var scopes: List<Scope> = [function("f", [])]
  for pick in picks {
    scopes.push(match pick {
      some(number) => inlined("f", [], into: u32(number % scopes.size), line: 1)
      none => function("f", [])
    })
  }

  tree = ScopeTree(scopes, 0)
  for inner in 0..scopes.size {
    var chain: List<Int> = [inner]
    while scopes[chain[chain.size - 1]].inlined_at is some(site) { chain.push(site.scope) }
    for outer in 0..scopes.size {
      expect tree.encloses(u32(outer), u32(inner)) == chain.has(outer)
    }
  }
}

test "scopes that don't form a tree over the code are refused" {
  whole = function("main", [(0, 4)])
  first = inlined("first", [(0, 2)], into: 0, line: 1)
  expect ScopeTree([whole], 3) fails :bad_range(0)
  expect ScopeTree([function("main", [(2, 1)])], 4) fails :bad_range(0)
  expect ScopeTree([whole], 5) fails :code_outside_functions(4)
  expect ScopeTree([first, whole], 4) fails :caller_not_earlier(0)
  expect ScopeTree([whole, function("other", [(3, 4)])], 4) fails :misplaced_scope(1)

  straddler = inlined("second", [(1, 3)], into: each(0, 1), line: 1)
  expect ScopeTree([whole, first, straddler], 4) fails :misplaced_scope(2)
}
