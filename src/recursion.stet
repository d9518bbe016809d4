// Notices that a step is on its way out of a recursion.

import ./goal { Goal }
import ./names { NameId }
import ./scopes { ScopeTree }

// The names are those of the functions that the step has returned to, and of the inlined calls that
// it has left. Each is another call in the stack that it began with.
pub type Recursion { names: Set<NameId> = Set(), is_found: Bool = false }

pub fn Recursion.new() -> Recursion { Recursion {} }

// Notes a change of goal, and says whether any name has come up twice so far.
pub fn Recursion.is_found_by(edit self, tree: ScopeTree, before: Goal, after: Goal) -> Bool {
  if not @is_found and after.scope is some(scope) {
    call = if after.depth == before.depth and before.scope is some(left) {
      left
    } else {
      tree.function(scope)
    }

    @is_found = not @names.add(tree.name(call))
  }

  @is_found
}
