// A checked Image's debug information, indexed by address.

import ./image { Invalid, Line, Marker, ScopeId }
import ./instruction { Address }
import ./layout { Layout, Place }
import ./line_index { LineIndex }
import ./names { NameId }
import ./scopes { ScopeTree, Span, are_spans_of, has_borders }

pub data Statement { address: Address, scope: ScopeId, line: Line }

// The line is none if no marker covers the code.
pub data Position { function: Text, file: Text, line: Line? }

Position is Shown {
  fn text(self) -> Text {
    if @line is some(line) { "{@function} at {@file}:{line}" } else { "{@function} in {@file}" }
  }
}

// In a caller's frame, the address is that of the call. An inlined call shares its caller's.
pub data Frame { position: Position, address: Address, is_inlined: Bool }

Frame is Shown {
  fn text(self) -> Text {
    if @is_inlined { "{@position} (inlined)" } else { "{@position}" }
  }
}

// A frame whose names haven't been copied.
pub data NumberedFrame {
  function: NameId,
  file: NameId,
  line: Line?,
  address: Address,
  is_inlined: Bool,
}

const block_size = 32

// The masks have a bit for each address that has at least one, two and three statements.
data Block { statements_before: u32 = 0, masks: [u32; 3] = [0; 3] }

pub type Program {
  pub readonly tree: ScopeTree,
  pub readonly layout: Layout,
  pub readonly statements: List<Statement>,  // These are in order of address.
  blocks: List<Block>,
  by_line: LineIndex,
}

pub fn Program.new(
  take tree: ScopeTree,
  take spans: List<Span>,
  take markers: List<Marker>,
  code_size: Size,
) -> Program fails Invalid {
  proved require tree.scopes.size <= u32.max_value()
  proved require are_spans_of(tree.scopes, tree.scopes.size, spans)
  claim if succeeds {
    result.tree.scopes == tree.scopes and has_borders(tree.scopes, spans, code_size)
  }

  var layout = Layout(tree, spans, markers, code_size)
  _ = take spans
  check_markers(markers, tree, layout, code_size)
  if not markers.is_sorted_by(marker => marker.address) {
    markers.sort_by_int(marker => marker.address)
  }

  layout.fill_lines(markers, tree.size())
  statements = statements_of(markers, layout)
  _ = take markers
  var by_line = LineIndex(statements.size)
  for statement in statements { by_line.push(tree.file(statement.scope), statement.line) }
  Program { blocks: blocks_of(statements, code_size), tree, layout, statements, by_line }
}

// A marker needn't be inside its scope's ranges, since a whole inlined call can be optimized away.
fn check_markers(markers: [Marker], tree: ScopeTree, layout: Layout, code_size: Size)
    fails Invalid {
  for at, marker in markers {
    if marker.address >= code_size { fail :marker_outside_code(at) }
    scope = marker.scope else continue
    function = tree.function(layout.scope_at(marker.address))
    if scope >= tree.size() or tree.function(scope) != function {
      fail :marker_outside_function(at)
    }
  }
}

fn statements_of(markers: [Marker], layout: Layout) -> List<Statement> {
  var statements = List<Statement>()
  statements.reserve_exact(markers.count(marker => marker.is_statement))
  for Marker { address, line, is_statement, scope } in markers {
    if not is_statement { continue }
    statements.push(Statement { address, scope: scope else layout.scope_at(address), line })
  }

  statements
}

fn blocks_of(statements: [Statement], code_size: Size) -> List<Block> {
  var blocks = List.filled(code_size / block_size + 1, Block {})
  for index, statement in reverse statements {
    edit block = blocks[statement.address / block_size]
    bit = u32(1) << (statement.address % block_size)
    block.statements_before = u32(index)
    block.masks[2] |= block.masks[1] & bit
    block.masks[1] |= block.masks[0] & bit
    block.masks[0] |= bit
  }

  blocks
}

// The position, in `statements`, of the first that begins at this address. There has to be one.
pub inline fn Program.first_statement(self, address: Address) -> Size {
  block = @blocks[address / block_size]
  earlier = (u32(1) << (address % block_size)) - 1
  index = block.statements_before + block.masks.sum(mask => (mask & earlier).count_ones())
  if @statements[index].address == address { return index }

  // An earlier address has more statements than the masks can count.
  index + @statements[index..].partition_point(statement => statement.address < address)
}

// The statement at this position, if it begins at this address.
pub fn Program.statement_at(self, address: Address, index: Size) -> Statement? {
  statement = try @statements.get(index)
  if statement.address == address { statement } else { none }
}

// Whether the position of any statement at this address passes the test. It has to have one.
pub fn Program.any_statement(self, address: Address, test: fn(Size) -> Bool) -> Bool {
  var index = @first_statement(address)
  while @statement_at(address, index) is not none {
    if test(index) { return true }
    index += 1
  }

  false
}

// The machine function whose ranges include the address.
pub fn Program.function_at(self, address: Address) -> ScopeId {
  @tree.function(@layout.scope_at(address))
}

// The positions, in `statements`, of those on this line.
pub fn Program.statements_on(self, file: Str, line: Line) -> List<Size> {
  id = @tree.files.find(file) else return []
  @by_line.candidates(id, line).filter(index => {
    statement = @statements[index]
    statement.line == line and @tree.file(statement.scope) == id
  })
}

pub fn Statement.place(self) -> Place { Place { address: @address, scope: @scope, line: @line } }

// A return address itself may already belong to the next line, or be past an inlined call's end.
pub fn Program.place_of_call(self, return_address: Address) -> Place {
  @layout.place_of(return_address - 1)
}

pub fn Program.position(self, place: Place) -> Position {
  Position {
    function: @tree.names.text(@tree.name(place.scope)),
    file: @tree.files.text(@tree.file(place.scope)),
    line: place.line,
  }
}

// Visits the source frames that share one machine frame, innermost first.
pub inline fn Program.each_frame(self, innermost: Place, visit: fn(NumberedFrame)) {
  var place = innermost
  loop {
    Place { address, scope, line } = place
    call_site = @tree.inlined_at(scope)
    (function, file) = (@tree.name(scope), @tree.file(scope))
    visit(NumberedFrame { function, file, line, address, is_inlined: call_site is not none })
    site = call_site else return
    place = Place { address, scope: site.scope, line: site.line }
  }
}

pub inline fn Program.named(self, frame: NumberedFrame) -> Frame {
  NumberedFrame { function, file, line, address, is_inlined } = frame
  position = Position { function: @tree.names.text(function), file: @tree.files.text(file), line }
  Frame { position, address, is_inlined }
}

pub fn Program.add_frames(self, innermost: Place, edit frames: List<Frame>) {
  @each_frame(innermost, frame => frames.push(@named(frame)))
}
