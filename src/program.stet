// A checked Image's debug information, indexed by address.

import ./image { Invalid, Line, Marker, Scope, ScopeId }
import ./instruction { Address, Instruction }
import ./line_index { LineIndex }
import ./scopes { ScopeTree }

pub data Statement { address: Address, scope: ScopeId, line: Line }

// The line is none if no marker covers the code.
pub data Position { function: Text, file: Text, line: Line? }

Position is Shown {
  fn text(self) -> Text {
    if @line is some(line) { "{@function} at {@file}:{line}" } else { "{@function} in {@file}" }
  }
}

// In a caller's frame, the address is that of the call. An inlined call shares its caller's.
pub data Frame { position: Position, address: Address, is_inlined: Bool }

Frame is Shown {
  fn text(self) -> Text {
    if @is_inlined { "{@position} (inlined)" } else { "{@position}" }
  }
}

pub type Program {
  pub readonly tree: ScopeTree,
  pub readonly statements: List<Statement> = [],  // These are in order of address.
  statements_before: List<u32> = [],  // This has a count for each address, and one for the end.
  lines: List<Line?> = [],  // This is each address's line in its innermost scope.
  by_line: LineIndex,
}
  claim every end in 1..@statements_before.size {
    every index in Int(@statements_before[end - 1])..Int(@statements_before[end]) {
      index < @statements.size and @statements[index].address == end - 1
    }
  }

// The code is only checked. A session keeps its own form of it.
pub fn Program.new(
  code: [Instruction],
  entry: Address,
  take scopes: List<Scope>,
  take markers: List<Marker>,
) -> Program fails Invalid {
  if max(code.size, max(scopes.size, markers.size)) > u32.max_value() { fail :too_large }
  check_code(code, entry)
  tree = ScopeTree(scopes, code.size)
  _ = take scopes
  check_markers(markers, tree, code.size)

  var program = Program { tree, by_line: LineIndex(markers.size) }
  program.index_markers(markers, code.size)
  program
}

// Makes sure that only a computed address can lead outside the code.
fn check_code(code: [Instruction], entry: Address) fails Invalid {
  if entry >= code.size { fail :entry_outside_code }
  if code[code.size - 1].falls_through() { fail :runs_past_end }
  for at, instruction in code {
    if instruction.target() is some(target) and target >= code.size {
      fail :target_outside_code(at)
    }
  }
}

// A marker needn't be inside its scope's ranges, since a whole inlined call can be optimized away.
fn check_markers(markers: [Marker], tree: ScopeTree, code_size: Size) fails Invalid {
  for at, marker in markers {
    if marker.address >= code_size { fail :marker_outside_code(at) }
    scope = marker.scope else continue
    if scope >= tree.size() or not tree.shares_function(scope, marker.address) {
      fail :marker_outside_function(at)
    }
  }
}

fn Program.index_markers(edit self, take unsorted: List<Marker>, code_size: Size) {
  require @statements.is_empty(), @statements_before.is_empty()

  var markers = unsorted
  markers.sort_by_int(marker => marker.address)

  var latest_lines = List<Line?>.filled(@tree.size(), none), next = 0
  @statements_before.push(0)
  for address in 0..code_size {
    innermost = @tree.at(u32(address))
    while markers.get(next) is some(marker) and marker.address == address {
      scope = marker.scope else innermost
      latest_lines[scope] = marker.line
      if marker.is_statement {
        @statements.push(Statement { address: marker.address, scope, line: marker.line })
        @by_line.push(@tree.file(scope), marker.line)
      }

      next += 1
    }

    @lines.push(latest_lines[innermost])
    @statements_before.push(u32(@statements.size))
  }
}

// The start and end, in `statements`, of those that begin at this address.
pub fn Program.statements_at(self, address: Address) -> (Size, Size) {
  claim every index in result.0..result.1 {
    index < @statements.size and @statements[index].address == address
  }

  (@statements_before[address], @statements_before[Int(address) + 1])
}

// Whether this is the position of one of the statements that `statements_at` gives.
pub spec fn Program.lists_statement(self, address: Address, index: Int) -> Bool {
  address + 1 < @statements_before.size
    and @statements_before[address] <= index < @statements_before[address + 1]
}

// The positions, in `statements`, of those on this line.
pub fn Program.statements_on(self, file: Str, line: Line) -> List<Size> {
  id = @tree.files.find(file) else return []
  @by_line.candidates(id, line).filter(index => {
    statement = @statements[index]
    statement.line == line and @tree.file(statement.scope) == id
  })
}

// Where one machine frame is in the source.
pub data Place { address: Address, scope: ScopeId, line: Line? }

pub fn Statement.place(self) -> Place { Place { address: @address, scope: @scope, line: @line } }

pub fn Program.place_of(self, address: Address) -> Place {
  Place { address, scope: @tree.at(address), line: @lines[address] }
}

// A return address itself may already belong to the next line, or be past an inlined call's end.
pub fn Program.place_of_call(self, return_address: Address) -> Place {
  @place_of(return_address - 1)
}

pub fn Program.position(self, place: Place) -> Position {
  file = @tree.files.text(@tree.file(place.scope))
  Position { function: @tree.name(place.scope), file, line: place.line }
}

// Adds the source frames that share one machine frame, innermost first.
pub fn Program.add_frames(self, innermost: Place, edit frames: List<Frame>) {
  var place = innermost
  loop {
    call_site = @tree.inlined_at(place.scope)
    is_inlined = call_site is not none
    frames.push(Frame { position: @position(place), address: place.address, is_inlined })
    site = call_site else return
    place = Place { ..place, scope: site.scope, line: site.line }
  }
}
