// A checked Image's debug information, indexed by address, and which of its scopes are skipped.

part proofs/program

import ./image { Invalid, Line, Marker, Scope, ScopeId }
import ./instruction { Address }
import ./layout { Layout, Place }
import ./line_index { LineIndex }
import ./meaning { caller_of, function_at, function_of, is_inside, scope_at }
import ./names { NameId }
import ./scopes { ScopeTree, Span, are_spans_of, has_borders }
import ./skips { NothingToSkip, Skip, Skips }

pub data Statement { address: Address, scope: ScopeId, line: Line }

// A line of one file, which it gives by its number and not by its name.
pub data SourceLine { file: NameId, number: Line }

// The line is none if no marker covers the code.
pub data Position { function: Text, file: Text, line: Line? }

Position is Shown {
  fn text(self) -> Text {
    if @line is some(line) { "{@function} at {@file}:{line}" } else { "{@function} in {@file}" }
  }
}

// In a caller's frame, the address is that of the call. An inlined call shares its caller's.
// `is_skipped` says that a skip covers the frame, even if a step may still end in it.
pub data Frame { position: Position, address: Address, is_inlined: Bool, is_skipped: Bool = false }

Frame is Shown {
  fn text(self) -> Text {
    if @is_inlined { "{@position} (inlined)" } else { "{@position}" }
  }
}

// A frame whose names haven't been copied.
pub data NumberedFrame {
  function: NameId,
  file: NameId,
  line: Line?,
  address: Address,
  is_inlined: Bool,
  is_skipped: Bool,
}

const block_size = 32

// The masks have a bit for each address that has at least one, two and three statements.
data Block { statements_before: u32 = 0, masks: [u32; 3] = [0; 3] }

pub type Program {
  pub readonly tree: ScopeTree,
  pub readonly layout: Layout,
  pub readonly statements: List<Statement>,
  blocks: List<Block>,
  by_line: LineIndex,
  pub readonly skips: Skips,
  pub readonly markers: ProofOnly<List<Marker>>,
}
  claim is_table_of(@statements, @markers, @tree.scopes)
  claim @layout.scopes == @tree.scopes and is_in_order(@statements)
  claim every index, statement in @statements { guess(@blocks, statement.address) <= index }
  claim every statement in @statements { statement.is_in_own_function(@tree.scopes) }
  claim has_keys_of(@by_line, @statements, @tree)
  claim @skips.is_for(@tree)

pub fn Program.new(
  take tree: ScopeTree,
  take spans: List<Span>,
  take markers: List<Marker>,
  code_size: Size,
) -> Program fails Invalid {
  proved require tree.scopes.size <= u32.max_value()
  proved require are_spans_of(tree.scopes, tree.scopes.size, spans)
  claim if succeeds {
    result.tree.scopes == tree.scopes and has_borders(tree.scopes, spans, code_size)
  }

  claim if succeeds {
    result.markers == markers and keeps_order_of(result.statements, markers, tree.scopes)
  }

  claim if succeeds { result.skips.list.is_empty() }

  spec given = markers
  var layout = Layout(tree, spans, markers, code_size)
  _ = take spans
  check_markers(markers, tree, layout, code_size)
  if not markers.is_sorted_by(marker => marker.address) {
    markers.sort_by_int(marker => marker.address)
  }

  proof if markers == given {
    keeps_ties_by_indexes(markers, given, range_list(0, given.size), is_earlier)
  }

  prove keeps_ties(markers, given, is_earlier)
  layout.fill_lines(markers, tree.size())
  statements = statements_of(markers, layout)
  prove is_table_of(statements, given, tree.scopes)
    and keeps_order_of(statements, given, tree.scopes)
  _ = take markers
  var by_line = LineIndex(statements.size)
  for statement in statements { by_line.push(tree.file(statement.scope), statement.line) }

  Program {
    blocks: blocks_of(statements, code_size),
    skips: Skips(tree),
    tree,
    layout,
    statements,
    by_line,
    markers: proof_only(given),
  }
}

// A marker needn't be inside its scope's ranges, since a whole inlined call can be optimized away.
fn check_markers(markers: [Marker], tree: ScopeTree, layout: Layout, code_size: Size)
    fails Invalid {
  proved require layout.scopes == tree.scopes and tree.scopes.size <= u32.max_value()
  claim if succeeds {
    every marker in markers {
      statement_of(marker, tree.scopes).is_in_own_function(tree.scopes)
    }
  }

  for at, marker in markers {
    if marker.address >= code_size { fail :marker_outside_code(at) }
    scope = marker.scope else continue
    function = tree.function(layout.scope_at(marker.address))
    if scope >= tree.size() or tree.function(scope) != function {
      fail :marker_outside_function(at)
    }
  }
}

fn statements_of(markers: [Marker], layout: Layout) -> List<Statement> {
  claim result == marked(markers, layout.scopes)
  claim if markers.sorted(is_earlier) { is_in_order(result) }

  var statements = List<Statement>()
  statements.reserve_exact(markers.count(marker => marker.is_statement))
  for done, Marker { address, line, is_statement, scope } in markers {
    invariant statements == marked(markers[..done], layout.scopes)

    if not is_statement { continue }
    statements.push(Statement { address, scope: scope else layout.scope_at(address), line })
  }

  statements
}

fn blocks_of(statements: [Statement], code_size: Size) -> List<Block> {
  proved require is_in_order(statements)
  claim every index, statement in statements { guess(result, statement.address) <= index }

  var blocks = List.filled(code_size / block_size + 1, Block {})
  for index, statement in reverse statements {
    invariant every block in blocks { are_nested(block.masks) }
    invariant every later in index..statements.size {
      guess(blocks, statements[later].address) <= later
    }

    invariant if statements.get(index) is some(next) {
      blocks.get(next.address / block_size) is some(block) and block.statements_before == index
    }

    invariant every number, block in blocks {
      every offset in 0..block_size {
        if index == statements.size or number * block_size + offset <= statements[index].address {
          counted(block.masks, offset) == 0
        }
      }
    }

    edit block = blocks[statement.address / block_size]
    block.statements_before = u32(index)
    count_statement(edit block.masks, statement.address % block_size)
  }

  blocks
}

inline fn count_statement(edit masks: [u32; 3], at: u32) {
  proved require at < block_size and are_nested(masks)
  claim are_nested(masks)
  claim every offset in 0..block_size {
    counted(old masks, offset)
      <= counted(masks, offset)
      <= counted(old masks, offset) + Int(at < offset)
  }

  bit = u32(1) << at
  spec before = masks
  masks[2] |= masks[1] & bit
  masks[1] |= masks[0] & bit
  masks[0] |= bit
  prove every offset in 0..block_size {
    counted(before, offset) <= counted(masks, offset) <= counted(before, offset) + Int(at < offset)
  } by {
    one_more_bit(before[0], bit, at, offset)
    one_more_bit(before[1], before[0] & bit, at, offset)
    one_more_bit(before[2], before[1] & bit, at, offset)
  }
}

// The position, in `statements`, of the first that begins at this address. There has to be one.
pub inline fn Program.first_statement(self, address: Address) -> Size {
  claim every index, statement in @statements {
    if statement.address == address { result <= index and @statements[result].address == address }
  }

  block = @blocks[address / block_size]
  earlier = (u32(1) << (address % block_size)) - 1
  index = block.statements_before + block.masks.sum(mask => (mask & earlier).count_ones())

  // This is never past the first, and is the first unless the masks ran out.
  prove index == guess(@blocks, address)
  if @statements[index].address == address { return index }

  // An earlier address has more statements than the masks can count.
  index + @statements[index..].partition_point(statement => statement.address < address)
}

// The statement at this position, if it begins at this address.
pub fn Program.statement_at(self, address: Address, index: Size) -> Statement? {
  statement = try @statements.get(index)
  if statement.address == address { statement } else { none }
}

// Whether the position of any statement at this address passes the test. It has to have one.
pub fn Program.any_statement(self, address: Address, test: fn(Size) -> Bool) -> Bool {
  claim result
    == any index, statement in @statements { statement.address == address and test(index) }

  var index = @first_statement(address)
  while @statement_at(address, index) is not none {
    if test(index) { return true }
    index += 1
  }

  false
}

// The machine function whose ranges include the address.
pub fn Program.function_at(self, address: Address) -> ScopeId {
  @tree.function(@layout.scope_at(address))
}

// This is none if the program has no such file.
pub fn Program.find_line(self, file: Str, line: Line) -> SourceLine? {
  claim every index, statement in @statements {
    @is_on_named_line(index, file, line)
      == (result is some(found) and @is_on_source_line_spec(statement, found))
  }

  SourceLine { file: try @tree.files.find(file), number: line }
}

pub fn Program.is_on_source_line(self, statement: Statement, line: SourceLine) -> Bool {
  claim result == @is_on_source_line_spec(statement, line)

  statement.line == line.number and @tree.file(statement.scope) == line.file
}

// The positions, in `statements`, of those on this line, latest first.
pub fn Program.statements_on(self, line: SourceLine) -> List<Size> {
  claim every index in result {
    @statements.get(index) is some(found) and @is_on_source_line_spec(found, line)
  }

  claim every index, statement in @statements {
    if @is_on_source_line_spec(statement, line) {
      any found in result { found == index }
    }
  }

  @by_line.candidates(line.file, line.number)
    .filter(index => @is_on_source_line(@statements[index], line))
}

// Adds or removes a skip, and says whether that changed anything.
pub fn Program.set_skip(edit self, skip: Skip, is_set: Bool) -> Bool fails NothingToSkip {
  claim @differs_only_in_skips(old self)

  @skips.set(@tree, skip, is_set)
}

// Whether any skip covers this scope itself.
pub inline fn Program.has_skip_on(self, scope: ScopeId) -> Bool {
  claim result == @is_skipped(scope)

  @skips.covers(@tree, scope)
}

// The innermost of this scope and those that it was inlined into that isn't skipped.
pub fn Program.first_unskipped(self, innermost: ScopeId) -> ScopeId? {
  claim result == @unskipped_from(innermost)

  var scope = innermost
  while @has_skip_on(scope) { scope = (try @tree.inlined_at(scope)).scope }

  scope
}

pub fn Statement.place(self) -> Place { Place { address: @address, scope: @scope, line: @line } }

// A return address itself may already belong to the next line, or be past an inlined call's end.
pub fn Program.place_of_call(self, return_address: Address) -> Place {
  claim @frames_from(result) == @frames_of_call(return_address)

  @layout.place_of(return_address - 1)
}

pub fn Program.position(self, place: Place) -> Position {
  Position {
    function: @tree.names.text(@tree.name(place.scope)),
    file: @tree.files.text(@tree.file(place.scope)),
    line: place.line,
  }
}

// The source frame at this place, and the place that it was inlined at.
pub inline fn Program.frame_at(self, place: Place) -> (NumberedFrame, Place?) {
  claim @frames_from(place) == [@with_names(result.0)] + @frames_from(result.1)

  Place { address, scope, line } = place
  call_site = @tree.inlined_at(scope)
  (function, file) = (@tree.name(scope), @tree.file(scope))
  (is_inlined, is_skipped) = (call_site is not none, @has_skip_on(scope))
  frame = NumberedFrame { function, file, line, address, is_inlined, is_skipped }
  (frame, call_site.map(site => Place { address, scope: site.scope, line: site.line }))
}

pub inline fn Program.named(self, frame: NumberedFrame) -> Frame {
  claim result == @with_names(frame)

  NumberedFrame { function, file, line, address, is_inlined, is_skipped } = frame
  position = Position { function: @tree.names.text(function), file: @tree.files.text(file), line }
  Frame { position, address, is_inlined, is_skipped }
}

// Adds the source frames that share one machine frame, innermost first.
pub fn Program.add_frames(self, innermost: Place, edit frames: List<Frame>) {
  claim frames == old frames + @frames_from(innermost)

  var next: Place? = innermost
  while next is some(place) {
    invariant frames + @frames_from(next) == old frames + @frames_from(innermost)

    (frame, caller) = @frame_at(place)
    frames.push(@named(frame))
    next = caller
  }
}

// This scope's frame, and then those of the scopes that it was inlined into, each at its call.
pub spec fn Program.frames_of(self, address: Address, id: Int, line: Line?) -> [Frame] {
  decreases id

  scope = @tree.scopes.get(id) else return []
  position = Position { function: scope.function, file: scope.file, line }
  frame = Frame { position, address, is_inlined: false, is_skipped: @is_skipped(id) }
  if scope.inlined_at is some(site) and site.scope < id {
    [Frame { ..frame, is_inlined: true }] + @frames_of(address, site.scope, site.line)
  } else {
    [frame]
  }
}

pub spec fn Program.frames_from(self, place: Place?) -> [Frame] {
  if place is some(at) { @frames_of(at.address, at.scope, at.line) } else { [] }
}

pub spec fn Program.frames_of_call(self, return_address: Address) -> [Frame] {
  opaque
  call = return_address -% 1
  @frames_of(call, scope_at(@tree.scopes, call), @layout.line_at(call))
}

// These are innermost first.
pub spec fn Program.frames_of_calls(self, returns: [Address]) -> [Frame] {
  last = returns.last() else return []
  @frames_of_call(last) + @frames_of_calls(returns[..returns.size - 1])
}

pub spec fn Program.with_names(self, frame: NumberedFrame) -> Frame {
  opaque
  NumberedFrame { line, address, is_inlined, is_skipped, .. } = frame
  function = @tree.names.texts.get(frame.function) else ""
  file = @tree.files.texts.get(frame.file) else ""
  Frame { position: Position { function, file, line }, address, is_inlined, is_skipped }
}

pub spec fn Program.is_skipped(self, id: Int) -> Bool {
  skips.is_skipped(@skips.list, @tree.scopes, id)
}

pub spec fn Program.differs_only_in_skips(self, other: Program) -> Bool {
  identical(self, Program { ..other, skips: @skips })
}

pub spec fn Program.unskipped_from(self, id: Int) -> Int? {
  decreases id
  claim if result is some(found) {
    is_inside(@tree.scopes, id, found)
      and function_of(@tree.scopes, found) == function_of(@tree.scopes, id)
  }

  if not @is_skipped(id) { return id }
  @unskipped_from(try caller_of(@tree.scopes, id))
}

pub spec fn is_in_order(statements: [Statement]) -> Bool {
  every b in 0..statements.size {
    every a in 0..b { statements[a].address <= statements[b].address }
  }
}

// The table has just the markers that are statements.
pub spec fn is_table_of(statements: [Statement], markers: [Marker], scopes: [Scope]) -> Bool {
  opaque
  (every statement in statements {
    any marker in markers {
      marker.is_statement and statement == statement_of(marker, scopes)
    }
  })
    and every marker in markers {
      if marker.is_statement { statements.has(statement_of(marker, scopes)) }
    }
}

// Each is there once, and those at one address are in the order given.
pub spec fn keeps_order_of(statements: [Statement], markers: [Marker], scopes: [Scope]) -> Bool {
  opaque
  any sorted: List<Marker> {
    keeps_ties(sorted, markers, is_earlier) and statements == marked(sorted, scopes)
  }
}

pub spec fn is_earlier(a: Marker, b: Marker) -> Bool { a.address < b.address }

pub spec fn marked(markers: [Marker], scopes: [Scope]) -> [Statement] {
  markers.filter(marker => marker.is_statement).map(marker => statement_of(marker, scopes))
}

pub spec fn statement_of(marker: Marker, scopes: [Scope]) -> Statement {
  Marker { address, line, scope, .. } = marker
  Statement { address, line, scope: scope else u32.wrap(scope_at(scopes, address)) }
}

pub spec fn Program.has_statement(self, address: Int) -> Bool {
  opaque

  claim if result { 0 <= address <= u32.max_value() }

  any statement in @statements { statement.address == address }
}

// Whether the statement at this position is on the line that a user named. The session's claims are
// in these terms, and `find_line` ties them to a SourceLine.
pub spec fn Program.is_on_named_line(self, index: Int, file: Str, line: Line) -> Bool {
  opaque

  claim if result { 0 <= index < @statements.size }

  @statements.get(index) is some(statement)
    and statement.line == line
    and @tree.scopes.get(statement.scope) is some(scope)
    and scope.file == file
}

// What `is_on_source_line` has to answer, by the image's own scopes and not by the tree's index.
pub spec fn Program.is_on_source_line_spec(self, statement: Statement, line: SourceLine) -> Bool {
  opaque
  statement.line == line.number
    and @tree.scopes.get(statement.scope) is some(scope)
    and @tree.files.texts.get(line.file) == scope.file
}

pub spec fn Statement.is_in_own_function(self, scopes: [Scope]) -> Bool {
  function_of(scopes, @scope) == function_at(scopes, @address)
}
