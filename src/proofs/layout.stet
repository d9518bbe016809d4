// Why counting cuts finds an address's innermost scope.

part of layout

spec fn is_cut(blocks: [Block], address: Int) -> Bool {
  address >= 0
    and blocks.get(address / block_size) is some(block)
    and has_bit32(block.cuts, address % block_size)
}

spec fn cuts_up_to(cuts: u32, offset: Int) -> Int {
  opaque

  require 0 <= offset < block_size

  (cuts & (u32.max_value() >> (block_size - 1 - offset))).count_ones()
}

spec fn row_at(blocks: [Block], address: Int) -> Int {
  opaque
  if not 0 <= address < blocks.size * block_size { return -1 }
  block = blocks[address / block_size]
  block.rows_before + cuts_up_to(block.cuts, address % block_size) - 1
}

spec fn is_counted(blocks: [Block], end: Int) -> Bool {
  require end <= blocks.size

  every at in 0..end {
    blocks[at].rows_before == if at == 0 { 0 } else { blocks[at - 1].rows_after() }
  }
}

spec fn Block.rows_after(self) -> Int { @rows_before + @cuts.count_ones() }

// Rows are in order, and a new one starts at each cut.
spec fn has_rows_at_cuts(blocks: [Block]) -> Bool {
  every b in 0..blocks.size * block_size {
    every a in 0..b {
      row_at(blocks, a) + Int(is_cut(blocks, b)) <= row_at(blocks, b)
    }
  }
}

proof fn one_more_bit(cuts: u32, offset: Int) {
  require 0 <= offset < block_size
  claim cuts_up_to(cuts, offset)
    == Int(has_bit32(cuts, offset))
      + if offset == 0 { 0 } else { cuts_up_to(cuts, offset - 1) } by bits
  claim cuts_up_to(cuts, block_size - 1) == cuts.count_ones()
}

proof fn a_cut_starts_a_row(blocks: [Block], address: Int) {
  require is_counted(blocks, blocks.size), 0 <= address < blocks.size * block_size
  claim row_at(blocks, address) == row_at(blocks, address - 1) + Int(is_cut(blocks, address))

  one_more_bit(blocks[address / block_size].cuts, address % block_size)
  if address > 0 { one_more_bit(blocks[(address - 1) / block_size].cuts, 0) }
}

proof fn rows_rise(blocks: [Block], a: Int, b: Int) {
  require is_counted(blocks, blocks.size), 0 <= a < b < blocks.size * block_size
  decreases b
  claim row_at(blocks, a) + Int(is_cut(blocks, b)) <= row_at(blocks, b)

  a_cut_starts_a_row(blocks, b)
  if a < b - 1 { rows_rise(blocks, a, b - 1) }
}

// The scope that has the address once this many spans have been filled in.
spec fn owner(spans: [Span], count: Int, address: Int) -> ScopeId {
  decreases count

  if not 0 < count <= spans.size { return no_scope }
  span = spans[count - 1]
  if span.range.has(address) { span.scope } else { owner(spans, count - 1, address) }
}

// Each of the first spans took its addresses from its caller.
spec fn are_nested(scopes: [Scope], spans: [Span], count: Int) -> Bool {
  require count <= spans.size

  every at in 0..count {
    spec span = spans[at]
    every address: Int {
      if span.range.has(address) {
        spec found = owner(spans, at, address)
        found == span.scope or found == (caller_of(scopes, span.scope) else no_scope)
      }
    }
  }
}

proof fn owner_is_last(spans: [Span], count: Int, address: Int) {
  require 0 <= count <= spans.size, are_in_order(spans)
  decreases count
  claim every at in 0..count {
    if spans[at].range.has(address) { spans[at].scope <= owner(spans, count, address) }
  }

  claim owner(spans, count, address) == no_scope or any at in 0..count {
    spans[at].range.has(address) and spans[at].scope == owner(spans, count, address)
  }

  if count > 0 { owner_is_last(spans, count - 1, address) }
}

proof fn owner_is_innermost(scopes: [Scope], spans: [Span], address: Int) {
  require are_spans_of(scopes, scopes.size, spans), owner(spans, spans.size, address) != no_scope
  claim owner(spans, spans.size, address) == scope_at(scopes, address)

  owner_is_last(spans, spans.size, address)
}

proof fn functions_change_at_borders(scopes: [Scope], spans: [Span], count: Int, address: Int) {
  spec here = owner(spans, count, address)
  spec before = owner(spans, count, address - 1)

  require 0 <= count <= spans.size, are_nested(scopes, spans, spans.size)
  require every span in spans { span.scope != no_scope }, scopes.size <= no_scope
  decreases count

  claim here == no_scope
    or is_border(scopes, spans, address)
    or (before != no_scope and function_of(scopes, before) == function_of(scopes, here))

  if count > 0 {
    functions_change_at_borders(scopes, spans, count - 1, address)
  }
}

spec fn are_cut(blocks: [Block], range: Range, code_size: Int) -> Bool {
  is_cut(blocks, min(range.start, code_size)) and is_cut(blocks, min(range.end, code_size))
}
