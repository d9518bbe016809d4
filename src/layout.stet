// Maps each address to its innermost scope and line, in constant time.
//
// The code is cut into rows wherever a range or a marker starts, and a bit for each address marks
// the cuts. Counting the bits up to an address gives its row.

import ./image { Invalid, Line, Marker, ScopeId }
import ./instruction { Address }
import ./scopes { ScopeTree, Span }

// Where one machine frame is in the source.
pub data Place { address: Address, scope: ScopeId, line: Line? }

const block_size = 32

// Each mask has a bit for each of the block's addresses.
data Block { cuts: u32 = 0, has_line: u32 = 0, rows_before: u32 = 0 }
data Row { scope: ScopeId, line: Line = 0 }

// No image has so many scopes.
const no_scope: ScopeId = u32.max_value()

pub type Layout { blocks: List<Block>, rows: List<Row> }

// No address has a line until `fill_lines`. Markers that are outside the code are left out.
pub fn Layout.new(tree: ScopeTree, spans: [Span], markers: [Marker], code_size: Size) -> Layout
    fails Invalid {
  var blocks = List.filled(code_size / block_size + 1, Block {})
  for span in spans {
    cut(edit blocks, min(span.range.start, code_size))
    cut(edit blocks, min(span.range.end, code_size))
  }

  for marker in markers { cut(edit blocks, min(marker.address, code_size)) }
  cut(edit blocks, 0)
  cut(edit blocks, code_size)

  var count = 0
  for edit block in blocks {
    block.rows_before = u32(count)
    count += block.cuts.count_ones()
  }

  // The last cut only ends the code.
  var layout = Layout { blocks, rows: List.filled(count - 1, Row { scope: no_scope }) }
  layout.fill_scopes(tree, spans, code_size)
  layout
}

fn bit_of(address: Size) -> u32 { u32(1) << (address % block_size) }
fn cut(edit blocks: [Block], address: Size) { blocks[address / block_size].cuts |= bit_of(address) }

inline fn Layout.row_of(self, address: Size) -> Size {
  block = @blocks[address / block_size]
  up_to_address = u32.max_value() >> (block_size - 1 - address % block_size)
  Int(block.rows_before) + (block.cuts & up_to_address).count_ones() - 1
}

// A scope may only take addresses from its caller, and a function only ones that nobody has. Any
// other overlap would give an address two different stacks.
fn Layout.fill_scopes(edit self, tree: ScopeTree, spans: [Span], code_size: Size) fails Invalid {
  for Span { range, scope } in spans {
    if not range.start <= range.end <= code_size { fail :bad_range(scope) }
    caller = tree.inlined_at(scope)?.scope else no_scope
    (start, end) = (@row_of(range.start), @row_of(range.end))
    for edit row in @rows[start..end] {
      if row.scope != caller and row.scope != scope { fail :misplaced_scope(scope) }
      row.scope = scope
    }
  }

  if @rows.all(row => row.scope != no_scope) { return }
  for address in 0..code_size {
    if @scope_at(u32(address)) == no_scope { fail :code_outside_functions(address) }
  }
}

// Gives each row the line of its scope's latest marker. The markers have to be in order.
pub fn Layout.fill_lines(edit self, markers: [Marker], scope_count: Size) {
  var latest = List<Line?>.filled(scope_count, none), next = 0, index = 0
  for number, edit block in @blocks {
    // The row that runs on from the last block covers this one, up to its first cut.
    var cuts = block.cuts
    has_line = index > 0 and latest[@rows[index - 1].scope] is not none
    block.has_line = if has_line { u32.max_value() } else { 0 }
    while cuts != 0 and index < @rows.size {
      offset = cuts.trailing_zeros()
      cuts &= cuts - 1
      edit row = @rows[index]
      while markers.get(next) is some(marker) and marker.address == number * block_size + offset {
        latest[marker.scope else row.scope] = marker.line
        next += 1
      }

      line = latest[row.scope]
      rest = u32.max_value() <<% offset
      block.has_line = if line is none { block.has_line & ~rest } else { block.has_line | rest }
      row.line = line else 0
      index += 1
    }
  }
}

// The innermost scope whose ranges include the address.
pub fn Layout.scope_at(self, address: Address) -> ScopeId { @rows[@row_of(address)].scope }

pub inline fn Layout.place_of(self, address: Address) -> Place {
  row = @rows[@row_of(address)]
  has_line = @blocks[address / block_size].has_line & bit_of(address) != 0
  Place { address, scope: row.scope, line: if has_line { row.line } else { none } }
}
