// The code that steps pass through.

import ./image { Scope, ScopeId }
import ./scopes { ScopeTree }

// A file's name that ends in "/" is a folder, and stands for each file whose name begins with it.
pub type Skip = function(Text) | file(Text)

pub data NothingToSkip { name: Text }

NothingToSkip is Shown {
  fn text(self) -> Text { "{@name} covers no function or inlined copy" }
}

pub type Skips {
  pub readonly list: List<Skip> = [],
  // This says how many skips cover each scope, so that no step has to read the list. It's empty
  // while the list is.
  counts: List<u32> = [],
}

pub fn Skips.new() -> Skips { Skips {} }

pub fn Skips.covers(self, scope: ScopeId) -> Bool {
  @counts.get(scope) is some(count) and count > 0
}

// Adds or removes a skip, and says whether that changed anything.
pub fn Skips.set(edit self, tree: ScopeTree, skip: Skip, is_set: Bool) -> Bool fails NothingToSkip {
  covered = scopes_under(skip, tree)
  if not covered.has(true) { fail NothingToSkip { name: skip.name() } }
  position = @list.find(skip)
  if is_set == (position is not none) { return false }

  if position is some(index) { _ = @list.remove(index) } else { @list.push(skip) }
  @counts.grow_to(tree.size(), 0)
  for id, is_covered in covered {
    if is_covered {
      @counts[id] = if is_set { @counts[id] + 1 } else { @counts[id] - 1 }
    }
  }

  if @list.is_empty() { @counts = [] }
  true
}

fn Skip.name(self) -> Str {
  match self {
    :function(name) | :file(name) => name
  }
}

// Whether the skip covers each scope.
fn scopes_under(skip: Skip, tree: ScopeTree) -> List<Bool> {
  List.filled_by(tree.size(), id => match skip {
    :function(name) => tree.names.text(tree.name(u32(id))) == name
    :file(name) => {
      file = tree.files.text(tree.file(u32(id)))
      if name.ends_with("/") { file.starts_with(name) } else { file == name }
    }
  })
}
