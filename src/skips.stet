// The code that steps pass through.

import ./image { Scope, ScopeId }
import ./scopes { ScopeTree }

// A file's name that ends in "/" is a folder, and stands for each file whose name begins with it.
pub type Skip = function(Text) | file(Text)

pub data NothingToSkip { name: Text }

NothingToSkip is Shown {
  fn text(self) -> Text { "{@name} covers no function or inlined copy" }
}

pub type Skips {
  pub readonly list: List<Skip> = [],
  // This says how many skips cover each scope, so that no step has to read the list. It's empty
  // while the list is.
  counts: List<u32> = [],
  pub readonly scopes: ProofOnly<List<Scope>>,
}
  claim @counts.size <= @scopes.size
  claim every id, scope in @scopes { (@counts.get(id) else 0) == count_over(@list, scope) }
  claim every later, skip in @list { not @list[..later].has(skip) }

pub fn Skips.new(tree: ScopeTree) -> Skips { Skips { scopes: tree.scopes } }

pub fn Skips.covers(self, scope: ScopeId) -> Bool {
  claim result == is_skipped(@list, @scopes, scope)

  @counts.get(scope) is some(count) and count > 0
}

// Adds or removes a skip, and says whether that changed anything.
pub fn Skips.set(edit self, tree: ScopeTree, skip: Skip, is_set: Bool) -> Bool fails NothingToSkip {
  proved require tree.scopes == @scopes
  claim succeeds == any scope in @scopes { skip.covers(scope) }
  claim if fails error { error.name == skip.name() }
  claim @scopes == old @scopes
  claim if succeeds and result {
    is_changed_list(@list, old @list, skip, is_set)
  } else {
    identical(self, old self)
  }

  claim if succeeds { result == (is_set != (old @list).has(skip)) }

  covered = scopes_under(skip, tree)
  if not covered.has(true) { fail NothingToSkip { name: skip.name() } }
  position = @list.find(skip)
  if is_set == (position is not none) { return false }

  if position is some(index) { _ = @list.remove(index) } else { @list.push(skip) }
  @counts.grow_to(tree.size(), 0)
  for id, is_covered in covered {
    invariant @counts.size == @scopes.size and every at, scope in @scopes {
      @counts[at] == count_over(if at < id { @list } else { old @list }, scope)
    }

    if is_covered {
      @counts[id] = if is_set { @counts[id] + 1 } else { @counts[id] - 1 }
    }
  }

  if @list.is_empty() { @counts = [] }
  true
}

pub fn Skip.name(self) -> Str {
  match self {
    :function(name) | :file(name) => name
  }
}

// Whether the skip covers each scope.
fn scopes_under(skip: Skip, tree: ScopeTree) -> List<Bool> {
  claim result.size == tree.scopes.size
  claim every id, scope in tree.scopes { result[id] == skip.covers(scope) }

  List.filled_by(tree.size(), id => match skip {
    :function(name) => tree.names.text(tree.name(u32(id))) == name
    :file(name) => {
      file = tree.files.text(tree.file(u32(id)))
      if name.ends_with("/") { file.starts_with(name) } else { file == name }
    }
  })
}

pub spec fn Skip.covers(self, scope: Scope) -> Bool {
  opaque
  match self {
    :function(name) => scope.function == name
    :file(name) => scope.file == name or (name.ends_with("/") and scope.file.starts_with(name))
  }
}

// Whether any skip covers this scope itself. Its callers have no say.
pub spec fn is_skipped(skips: [Skip], scopes: [Scope], id: Int) -> Bool {
  opaque
  scopes.get(id) is some(scope) and any skip in skips { skip.covers(scope) }
}

// The skip was added at the end, or taken out, and the others are in the same order.
pub spec fn is_changed_list(skips: [Skip], before: [Skip], skip: Skip, is_set: Bool) -> Bool {
  if is_set { return skips == before + [skip] }
  not skips.has(skip)
    and any at, each in before { each == skip and skips == before[..at] + before[at + 1..] }
}

spec fn count_over(skips: [Skip], scope: Scope) -> Int { skips.count(skip => skip.covers(scope)) }
