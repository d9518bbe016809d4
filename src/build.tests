// Short ways to write debug information in tests.

import ./image { CallSite, Line, Marker, Range, Scope, ScopeId }
import ./instruction { Address }

pub fn function(name: Str, ranges: [(Address, Address)]) -> Scope {
  Scope {
    function: name,
    file: "{name}.c",
    ranges: ranges.map(((start, end)) => Range { start, end }),
  }
}

pub fn inlined(name: Str, ranges: [(Address, Address)], into: ScopeId, line: Line) -> Scope {
  Scope { ..function(name, ranges), inlined_at: CallSite { scope: into, line } }
}

pub fn statement(address: Address, line: Line, scope: ScopeId? = none) -> Marker {
  Marker { address, line, scope }
}

pub fn moved(address: Address, line: Line) -> Marker {
  Marker { address, line, is_statement: false }
}
