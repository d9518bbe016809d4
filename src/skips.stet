// The code that steps pass through.

import ./image { Scope, ScopeId }
import ./scopes { ScopeTree }

// A file's name that ends in "/" is a folder, and stands for each file whose name begins with it.
pub type Skip = function(Text) | file(Text)

pub data NothingToSkip { name: Text }

NothingToSkip is Shown {
  fn text(self) -> Text { "{@name} covers no function or inlined copy" }
}

// No step has to read the list, and no change has to visit the scopes, since it's indexed by the
// numbers of the tree's names. The indexes are empty while the list is.
pub type Skips {
  pub readonly list: List<Skip> = [],
  has_function: List<Bool> = [],
  file_counts: List<u32> = [],  // This says how many skips cover each file.
  pub readonly functions: ProofOnly<List<Text>>,
  pub readonly files: ProofOnly<List<Text>>,
}
  claim @has_function.size <= @functions.size and @file_counts.size <= @files.size
  claim every id, function in @functions {
    (@has_function.get(id) == true) == any skip in @list { skip.covers_function(function) }
  }
  claim every id, file in @files { (@file_counts.get(id) else 0) == count_over(@list, file) }
  claim every later, skip in @list { not @list[..later].has(skip) }

pub fn Skips.new(tree: ScopeTree) -> Skips {
  Skips { functions: proof_only(tree.names.texts), files: proof_only(tree.files.texts) }
}

pub inline fn Skips.covers(self, tree: ScopeTree, scope: ScopeId) -> Bool {
  proved require @is_for(tree)
  claim result == is_skipped(@list, tree.scopes, scope)

  if @list.is_empty() { return false }
  @has_function.get(tree.name(scope)) == true
    or (@file_counts.get(tree.file(scope)) is some(count) and count > 0)
}

// Adds or removes a skip, and says whether that changed anything.
pub fn Skips.set(edit self, tree: ScopeTree, skip: Skip, is_set: Bool) -> Bool fails NothingToSkip {
  proved require @is_for(tree)
  claim succeeds == any scope in tree.scopes { skip.covers(scope) }
  claim if fails error { error.name == skip.name() }
  claim @is_for(tree)
  claim if succeeds and result {
    is_changed_list(@list, old @list, skip, is_set)
  } else {
    identical(self, old self)
  }

  claim if succeeds { result == (is_set != (old @list).has(skip)) }

  first = first_under(skip, tree) else fail NothingToSkip { name: skip.name() }
  position = @list.find(skip)
  if is_set == (position is not none) { return false }

  if position is some(index) { _ = @list.remove(index) } else { @list.push(skip) }
  match skip {
    :function(_) => {
      @has_function.grow_to(tree.names.texts.size, false)
      @has_function[first] = is_set
    }
    :file(name) => {
      @file_counts.grow_to(tree.files.texts.size, 0)

      // A file's name only stands for itself, and not for longer names that begin with it.
      end = if is_folder(name) { tree.files.texts.size } else { first + 1 }
      for id in first..end {
        invariant @file_counts.size == @files.size and every at, file in @files {
          @file_counts[at] == count_over(if at < id { @list } else { old @list }, file)
        }

        if tree.files.texts[id].starts_with(name) {
          @file_counts[id] = if is_set { @file_counts[id] + 1 } else { @file_counts[id] - 1 }
        }
      }
    }
  }

  if @list.is_empty() { (@has_function, @file_counts) = ([], []) }
  true
}

pub fn Skip.name(self) -> Str {
  match self {
    :function(name) | :file(name) => name
  }
}

// The number of the first function's or file's name that the skip covers.
fn first_under(skip: Skip, tree: ScopeTree) -> Size? {
  claim (result is not none) == any scope in tree.scopes { skip.covers(scope) }

  match skip {
    :function(name) => Size(try tree.names.find(name))
    :file(name) if is_folder(name) => tree.files.texts.find_where(file => file.starts_with(name))
    :file(name) => Size(try tree.files.find(name))
  }
}

fn is_folder(name: Str) -> Bool { name.ends_with("/") }

pub spec fn Skips.is_for(self, tree: ScopeTree) -> Bool {
  @functions == tree.names.texts and @files == tree.files.texts
}

pub spec fn Skip.covers(self, scope: Scope) -> Bool {
  opaque
  match self {
    :function(name) => scope.function == name
    :file(name) => scope.file == name or (name.ends_with("/") and scope.file.starts_with(name))
  }
}

// Whether any skip covers this scope itself. Its callers have no say.
pub spec fn is_skipped(skips: [Skip], scopes: [Scope], id: Int) -> Bool {
  opaque
  scopes.get(id) is some(scope) and any skip in skips { skip.covers(scope) }
}

// The skip was added at the end, or taken out, and the others are in the same order.
pub spec fn is_changed_list(skips: [Skip], before: [Skip], skip: Skip, is_set: Bool) -> Bool {
  if is_set { return skips == before + [skip] }
  not skips.has(skip)
    and any at, each in before { each == skip and skips == before[..at] + before[at + 1..] }
}

spec fn Skip.covers_function(self, function: Text) -> Bool {
  self is :function(name) and function == name
}

spec fn Skip.covers_file(self, file: Text) -> Bool {
  self is :file(name) and (file == name or (name.ends_with("/") and file.starts_with(name)))
}

spec fn count_over(skips: [Skip], file: Text) -> Int { skips.count(skip => skip.covers_file(file)) }
