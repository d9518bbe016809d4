import ./build { function, inlined }

test "a scope encloses just those whose callers lead to it" (picks: List<u8?>) {
  var scopes: List<Scope> = [function("f", [])]
  for pick in picks {
    scopes.push(match pick {
      some(number) => inlined("f", [], into: u32(number % scopes.size), line: 1)
      none => function("f", [])
    })
  }

  (tree, _) = index_scopes(scopes)
  for inner in 0..scopes.size {
    var chain: List<Int> = [inner]
    while scopes[chain[chain.size - 1]].inlined_at is some(site) { chain.push(site.scope) }
    for outer in 0..scopes.size {
      expect tree.encloses(u32(outer), u32(inner)) == chain.has(outer)
    }
  }
}
