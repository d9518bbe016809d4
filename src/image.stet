// What a compiler hands over: code and debug information, not yet checked.

import ./instruction { Address, Instruction }

pub type Line = u32

// A position in an Image's `scopes`.
pub type ScopeId = u32

// The addresses from `start` up to, but not including, `end`.
pub data Range { start: Address, end: Address }

pub spec fn Range.has(self, address: Int) -> Bool { @start <= address < @end }

pub data CallSite { scope: ScopeId, line: Line }

// A function, or one inlined copy of a function. Its ranges may be scattered and in any order, and
// include those of the calls that were inlined into it.
pub data Scope { function: Text, file: Text, ranges: List<Range>, inlined_at: CallSite? = none }

// Says that a scope's code belongs to `line`, from `address` until that scope's next marker.
pub data Marker {
  address: Address,
  line: Line,
  // This is false for code that was moved away from the start of its statement.
  is_statement: Bool = true,
  // This defaults to the innermost scope at the address. Give it for a statement that has no
  // instruction of its own there, such as one that begins with an inlined call.
  scope: ScopeId? = none,
}

// A scope comes after the one that it was inlined into. Markers may be in any order, except that
// those at one address are passed in the order given.
pub data Image {
  code: List<Instruction>,
  scopes: List<Scope>,
  markers: List<Marker>,
  entry: Address = 0,
}

// Why an Image was refused. Each number is the position of the instruction, scope or marker.
pub type Invalid =
  | too_large
  | entry_outside_code
  | runs_past_end
  | target_outside_code(Size)
  | code_outside_functions(Size)
  | bad_range(Size)
  | caller_not_earlier(Size)
  | misplaced_scope(Size)
  | marker_outside_code(Size)
  | marker_outside_function(Size)

Invalid is Shown {
  fn text(self) -> Text {
    match self {
      :too_large => "the instructions, scopes or markers can't be numbered in 32 bits"
      :entry_outside_code => "the entry is outside the code"
      :runs_past_end => "the last instruction would run past the end of the code"
      :target_outside_code(at) => "instruction {at} leads outside the code"
      :code_outside_functions(at) => "instruction {at} is in no function"
      :bad_range(at) => "scope {at} has a range that's backwards or outside the code"
      :caller_not_earlier(at) => "scope {at} doesn't come after the scope that it's inlined into"
      :misplaced_scope(at) => "scope {at} overlaps another, or reaches outside its caller"
      :marker_outside_code(at) => "marker {at} is outside the code"
      :marker_outside_function(at) => "marker {at} names no scope of the function at its address"
    }
  }
}
