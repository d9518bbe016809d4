// Finds the statements on a line without a pass over them all. It's a hash table of chains, and
// keeps no keys, since the statements have those.

import ./image { Line }
import ./names { NameId }

// A link is a statement's position plus 1, or 0 at the end of a chain.
pub type LineIndex { heads: List<u32>, links: List<u32> }

// It works with any number of statements, and is sized for this many.
pub fn LineIndex.new(count: Size) -> LineIndex {
  var links = List<u32>()
  links.reserve_exact(count)
  LineIndex { heads: List.filled(1 + count / 8, 0), links }
}

// Adds the next statement.
pub fn LineIndex.push(edit self, file: NameId, line: Line) {
  chain = @chain(file, line)
  @links.push(@heads[chain])
  @heads[chain] = u32(@links.size)
}

// The positions of all the statements on this line, and usually of a few others.
pub fn LineIndex.candidates(self, file: NameId, line: Line) -> List<Size> {
  var found = List<Size>(), link = @heads[@chain(file, line)]
  while link > 0 {
    found.push(link - 1)
    link = @links[link - 1]
  }

  found
}

fn LineIndex.chain(self, file: NameId, line: Line) -> Size {
  hash = ((u64(file) << 32) | line) *% 0x9e37_79b9_7f4a_7c15
  Int(hash.mul_high(u64(@heads.size)))
}
