// A checked Image, indexed by address.

import stepper { Frame, Position, Skip }
import /src/image { Image, Invalid, Line, Marker, Scope, ScopeId }
import /src/instruction { Address, Instruction }
import ./scopes { ScopeTree }

pub data Statement { address: Address, scope: ScopeId, line: Line }

pub type Program {
  pub readonly code: List<Instruction>,
  pub readonly entry: Address,
  pub readonly scopes: List<Scope>,
  pub readonly tree: ScopeTree,
  pub readonly statements: List<Statement> = [],  // These are in order of address.
  statements_before: List<u32> = [],  // This has a count for each address, and one for the end.
  lines: List<Line?> = [],  // This is each address's line in its innermost scope.
  pub skips: List<Skip> = [],
}

pub fn Program.new(take image: Image) -> Program fails Invalid {
  Image { code, scopes, markers, entry } = take image
  if max(code.size, max(scopes.size, markers.size)) > u32.max_value() { fail :too_large }
  check_code(code, entry)
  tree = ScopeTree(scopes, code.size)
  check_markers(markers, tree, code.size)

  var program = Program { code, entry, scopes, tree }
  program.index_markers(markers)
  program
}

// Makes sure that only a computed address can lead outside the code.
fn check_code(code: [Instruction], entry: Address) fails Invalid {
  if entry >= code.size { fail :entry_outside_code }
  if code[code.size - 1].falls_through() { fail :runs_past_end }
  for at, instruction in code {
    if instruction.target() is some(target) and target >= code.size {
      fail :target_outside_code(at)
    }
  }
}

// A marker needn't be inside its scope's ranges, since a whole inlined call can be optimized away.
fn check_markers(markers: [Marker], tree: ScopeTree, code_size: Size) fails Invalid {
  for at, marker in markers {
    if marker.address >= code_size { fail :marker_outside_code(at) }
    scope = marker.scope else continue
    if scope >= tree.size() or not tree.shares_function(scope, marker.address) {
      fail :marker_outside_function(at)
    }
  }
}

fn Program.index_markers(edit self, take unsorted: List<Marker>) {
  require @statements.is_empty(), @statements_before.is_empty()

  var markers = unsorted
  markers.sort_by_int(marker => marker.address)

  var latest_lines = List<Line?>.filled(@scopes.size, none), next = 0
  @statements_before.push(0)
  for address in 0..@code.size {
    innermost = @tree.at(u32(address))
    while markers.get(next) is some(marker) and marker.address == address {
      scope = marker.scope else innermost
      latest_lines[scope] = marker.line
      if marker.is_statement {
        @statements.push(Statement { address: marker.address, scope, line: marker.line })
      }

      next += 1
    }

    @lines.push(latest_lines[innermost])
    @statements_before.push(u32(@statements.size))
  }
}

// The start and end, in `statements`, of those that begin at this address.
pub fn Program.statements_at(self, address: Address) -> (Size, Size) {
  (@statements_before[address], @statements_before[Int(address) + 1])
}

// The positions, in `statements`, of those on this line.
pub fn Program.statements_on(self, file: Str, line: Line) -> List<Size> {
  var found = List<Size>()
  for index, statement in @statements {
    if statement.line == line and @scopes[statement.scope].file == file { found.push(index) }
  }

  found
}

pub fn Program.is_skipped(self, id: ScopeId) -> Bool {
  scope = @scopes[id]
  @skips.any(skip => match skip {
    :function(name) => scope.function == name
    :file(name) if name.ends_with("/") => scope.file.starts_with(name)
    :file(name) => scope.file == name
  })
}

// Where one machine frame is in the source.
pub data Place { address: Address, scope: ScopeId, line: Line? }

pub fn Statement.place(self) -> Place { Place { address: @address, scope: @scope, line: @line } }

pub fn Program.place_of(self, address: Address) -> Place {
  Place { address, scope: @tree.at(address), line: @lines[address] }
}

// A return address itself may already belong to the next line, or be past an inlined call's end.
pub fn Program.place_of_call(self, return_address: Address) -> Place {
  @place_of(return_address - 1)
}

pub fn Program.position(self, place: Place) -> Position {
  scope = @scopes[place.scope]
  Position { function: scope.function, file: scope.file, line: place.line }
}

// Adds the source frames that share one machine frame, innermost first.
pub fn Program.add_frames(self, innermost: Place, edit frames: List<Frame>) {
  var place = innermost
  loop {
    call_site = @scopes[place.scope].inlined_at
    (is_inlined, is_skipped) = (call_site is not none, @is_skipped(place.scope))
    frames.push(Frame {
      position: @position(place),
      address: place.address,
      is_inlined,
      is_skipped,
    })

    site = call_site else return
    place = Place { ..place, scope: site.scope, line: site.line }
  }
}
