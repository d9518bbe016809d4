// Finds the statements on a line without a pass over them all. It's a hash table of chains, and
// keeps no keys, since the statements have those.

import ./image { Line }
import ./names { NameId }

// A link is a statement's position plus 1, or 0 at the end of a chain.
pub type LineIndex {
  heads: List<u32>,
  links: List<u32>,
  pub readonly keys: ProofOnly<List<(NameId, Line)>> = proof_only([]),
}
  claim @keys.size == @links.size
  // Each link leads backward, and skips no statement of its chain.
  claim every head in @heads { head <= @links.size }
  claim every at, link in @links { link <= at }
  claim every at, key in @keys {
    @heads.get(chain_of(key, @heads.size)) is some(head) and head > at
  }
  claim every at, link in @links {
    every skipped in link..at {
      chain_of(@keys[skipped], @heads.size) != chain_of(@keys[at], @heads.size)
    }
  }
  // Nor does it lead out of its chain.
  claim every chain, head in @heads { head == 0 or chain_of(@keys[head - 1], @heads.size) == chain }
  claim every at, link in @links {
    link == 0 or chain_of(@keys[link - 1], @heads.size) == chain_of(@keys[at], @heads.size)
  }

// It works with any number of statements, and is sized for this many.
pub fn LineIndex.new(count: Size) -> LineIndex {
  claim result.keys.size == 0

  var links = List<u32>()
  links.reserve_exact(count)
  LineIndex { heads: List.filled(1 + count / 8, 0), links }
}

// Adds the next statement.
pub fn LineIndex.push(edit self, file: NameId, line: Line) {
  claim @keys == old @keys + [(file, line)]

  chain = chain_of((file, line), @heads.size)
  @links.push(@heads[chain])
  @heads[chain] = u32(@links.size)
  @keys = proof_only(@keys + [(file, line)])
}

// The positions of all the statements on this line, and usually of a few others.
pub fn LineIndex.candidates(self, file: NameId, line: Line) -> List<Size> {
  claim every at, key in @keys {
    if key == (file, line) {
      any found in result { found == at }
    }
  }

  var found = List<Size>(), link = @heads[chain_of((file, line), @heads.size)]
  while link > 0 {
    invariant link == 0
      or chain_of(@keys[link - 1], @heads.size) == chain_of((file, line), @heads.size)
    invariant every at in link..@keys.size {
      if @keys[at] == (file, line) {
        any each in found { each == at }
      }
    }

    found.push(link - 1)
    link = @links[link - 1]
  }

  found
}

fn chain_of(key: (NameId, Line), count: Size) -> Int {
  (file, line) = key
  hash = ((u64(file) << 32) | line) *% 0x9e37_79b9_7f4a_7c15
  Int(hash.mul_high(u64(count)))
}
