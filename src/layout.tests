import ./build { function, inlined }
import ./image { Scope }
import ./scopes { index_scopes }

fn layout_of(scopes: [Scope], code_size: Size) -> Layout {
  (tree, spans) = index_scopes(scopes)
  Layout(tree, spans, [], code_size)
}

test "ranges may be scattered, unsorted, repeated or empty" {
  scopes = [
    function("main", [(6, 8), (0, 4), (1, 2), (5, 5)]),
    function("other", [(4, 6)]),
    inlined("outer", [(1, 3), (7, 8)], into: 0, line: 1),
    inlined("inner", [(2, 3)], into: 2, line: 1),
  ]

  layout = layout_of(scopes, 8)
  expect List.filled_by(8, address => layout.scope_at(u32(address))) == [0, 2, 3, 0, 1, 1, 0, 2]

  (tree, _) = index_scopes(scopes)
  expect tree.function(3) == layout.scope_at(6) and tree.function(3) != layout.scope_at(5)
}

test "scopes that don't form a tree over the code are refused" {
  whole = function("main", [(0, 4)])
  first = inlined("first", [(0, 2)], into: 0, line: 1)
  expect layout_of([whole], 3) fails :bad_range(0)
  expect layout_of([function("main", [(2, 1)])], 4) fails :bad_range(0)
  expect layout_of([whole], 5) fails :code_outside_functions(4)
  expect layout_of([first, whole], 4) fails :caller_not_earlier(0)
  expect layout_of([whole, function("other", [(3, 4)])], 4) fails :misplaced_scope(1)

  straddler = inlined("second", [(1, 3)], into: each(0, 1), line: 1)
  expect layout_of([whole, first, straddler], 4) fails :misplaced_scope(2)
}
