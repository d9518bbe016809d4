// Maps each address to its innermost scope and line, in constant time.
//
// The code is cut into rows wherever a range or a marker starts, and a bit for each address marks
// the cuts. Counting the bits up to an address gives its row.

part proofs/layout

import ./image { Invalid, Line, Marker, Range, Scope, ScopeId }
import ./instruction { Address }
import ./meaning { caller_of, covers, function_at, function_of, scope_at }
import ./scopes { ScopeTree, Span, are_in_order, are_spans_of, has_borders, is_border }

// Where one machine frame is in the source.
pub data Place { address: Address, scope: ScopeId, line: Line? }

const block_size = 32

// Each mask has a bit for each of the block's addresses.
data Block { cuts: u32 = 0, has_line: u32 = 0, rows_before: u32 = 0 }
data Row { scope: ScopeId, line: Line = 0 }

// No image has so many scopes.
const no_scope: ScopeId = u32.max_value()

pub type Layout {
  blocks: List<Block>,
  rows: List<Row>,
  pub readonly scopes: ProofOnly<List<Scope>>,
}
  claim every address: Address {
    if @rows.get(row_at(@blocks, address)) is some(row) { row.scope == scope_at(@scopes, address) }
  }

// No address has a line until `fill_lines`. Markers that are outside the code are left out.
pub fn Layout.new(tree: ScopeTree, spans: [Span], markers: [Marker], code_size: Size) -> Layout
    fails Invalid {
  proved require tree.scopes.size <= no_scope and are_spans_of(tree.scopes, tree.scopes.size, spans)
  claim if succeeds {
    result.scopes == tree.scopes and has_borders(tree.scopes, spans, code_size)
  }

  var blocks = List.filled(code_size / block_size + 1, Block {})
  for span in spans {
    cut(edit blocks, min(span.range.start, code_size))
    cut(edit blocks, min(span.range.end, code_size))
  }

  for marker in markers { cut(edit blocks, min(marker.address, code_size)) }
  cut(edit blocks, 0)
  cut(edit blocks, code_size)

  count_rows(edit blocks)

  // The last cut only ends the code.
  var rows = List.filled(row_of(blocks, code_size), Row { scope: no_scope })
  fill_scopes(blocks, edit rows, tree, spans, code_size)
  prove every address in 0..code_size {
    owner(spans, spans.size, address) == scope_at(tree.scopes, address)
  } by {
    owner_is_innermost(tree.scopes, spans, address)
  }

  prove every address in 1..code_size {
    function_at(tree.scopes, address) == function_at(tree.scopes, address - 1)
      or is_border(tree.scopes, spans, address)
  } by {
    functions_change_at_borders(tree.scopes, spans, spans.size, address)
  }

  Layout { blocks, rows, scopes: proof_only(tree.scopes) }
}

fn bit_of(address: Size) -> u32 { u32(1) << (address % block_size) }

fn cut(edit blocks: [Block], address: Size) {
  claim every at: Int {
    is_cut(blocks, at) == (is_cut(old blocks, at) or at == address)
  }

  blocks[address / block_size].cuts |= bit_of(address)
}

fn count_rows(edit blocks: [Block]) {
  claim has_rows_at_cuts(blocks) and every at: Int { is_cut(blocks, at) == is_cut(old blocks, at) }
  claim if is_cut(blocks, 0) { row_at(blocks, 0) == 0 }

  var count = 0
  for edit block in blocks {
    block.rows_before = u32(count)
    count += block.cuts.count_ones()
  }

  prove every b in 0..blocks.size * block_size {
    every a in 0..b {
      row_at(blocks, a) + Int(is_cut(blocks, b)) <= row_at(blocks, b)
    }
  } by {
    rows_rise(blocks, a, b)
  }
}

inline fn row_of(blocks: [Block], address: Size) -> Size {
  claim result == row_at(blocks, address)

  block = blocks[address / block_size]
  up_to_address = u32.max_value() >> (block_size - 1 - address % block_size)
  Int(block.rows_before) + (block.cuts & up_to_address).count_ones() - 1
}

// A scope may only take addresses from its caller, and a function only ones that nobody has. Any
// other overlap would give an address two different stacks.
fn fill_scopes(blocks: [Block], edit rows: [Row], tree: ScopeTree, spans: [Span], code_size: Size)
    fails Invalid {
  proved require has_rows_at_cuts(blocks) and is_cut(blocks, code_size)
  proved require row_at(blocks, 0) == 0 and row_at(blocks, code_size) == rows.size
  proved require every span in spans { are_cut(blocks, span.range, code_size) }
  proved require every row in rows { row.scope == no_scope }
  claim if succeeds { are_nested(tree.scopes, spans, spans.size) }
  claim if succeeds {
    every address in 0..code_size {
      spec scope = owner(spans, spans.size, address)
      rows.get(row_at(blocks, address))?.scope == scope and scope != no_scope
    }
  }

  for done, Span { range, scope } in spans {
    invariant every address in 0..code_size {
      rows.get(row_at(blocks, address))?.scope == owner(spans, done, address)
    }

    if not range.start <= range.end <= code_size { fail :bad_range(scope) }
    caller = tree.inlined_at(scope)?.scope else no_scope
    (start, end) = (row_of(blocks, range.start), row_of(blocks, range.end))
    prove every address in 0..code_size {
      range.has(address) == (start <= row_at(blocks, address) < end)
    }

    spec before = rows
    for count, edit row in rows[start..end] {
      invariant every at, each in rows {
        if start <= at < start + count {
          each.scope == scope and (before[at].scope == scope or before[at].scope == caller)
        } else {
          each == before[at]
        }
      }

      if row.scope != caller and row.scope != scope { fail :misplaced_scope(scope) }
      row.scope = scope
    }
  }

  if rows.all(row => row.scope != no_scope) { return }
  for address in 0..code_size {
    if rows[row_of(blocks, address)].scope == no_scope { fail :code_outside_functions(address) }
  }
}

// Gives each row the line of its scope's latest marker. The markers have to be in order.
pub fn Layout.fill_lines(edit self, markers: [Marker], scope_count: Size) {
  claim @scopes == old @scopes

  var latest = List<Line?>.filled(scope_count, none), next = 0, index = 0
  for number, edit block in @blocks {
    // The row that runs on from the last block covers this one, up to its first cut.
    var cuts = block.cuts
    has_line = index > 0 and latest[@rows[index - 1].scope] is not none
    block.has_line = if has_line { u32.max_value() } else { 0 }
    while cuts != 0 and index < @rows.size {
      offset = cuts.trailing_zeros()
      cuts &= cuts - 1
      edit row = @rows[index]
      while markers.get(next) is some(marker) and marker.address == number * block_size + offset {
        latest[marker.scope else row.scope] = marker.line
        next += 1
      }

      line = latest[row.scope]
      rest = u32.max_value() <<% offset
      block.has_line = if line is none { block.has_line & ~rest } else { block.has_line | rest }
      row.line = line else 0
      index += 1
    }
  }
}

// The innermost scope whose ranges include the address.
pub fn Layout.scope_at(self, address: Address) -> ScopeId {
  claim result == scope_at(@scopes, address)

  @rows[row_of(@blocks, address)].scope
}

pub inline fn Layout.place_of(self, address: Address) -> Place {
  claim result.address == address and result.scope == scope_at(@scopes, address)
  claim result.line == @line_at(address)

  row = @rows[row_of(@blocks, address)]
  has_line = @blocks[address / block_size].has_line & bit_of(address) != 0
  Place { address, scope: row.scope, line: if has_line { row.line } else { none } }
}

// It's only tested that `fill_lines` puts the right line here.
pub spec fn Layout.line_at(self, address: Address) -> Line? {
  opaque
  block = try @blocks.get(address / block_size)
  row = try @rows.get(row_at(@blocks, address))
  if has_bit32(block.has_line, address % block_size) { row.line } else { none }
}
