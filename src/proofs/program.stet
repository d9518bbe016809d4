// Why counting a block's bits never skips an address's first statement.

part of program

spec fn ones_below(mask: u32, offset: Int) -> Int {
  require 0 <= offset < block_size

  (mask & ((u32(1) << offset) - 1)).count_ones()
}

// The statements at the block's earlier addresses, counting at most three at each.
spec fn counted(masks: [u32; 3], offset: Int) -> Int {
  opaque

  require 0 <= offset < block_size
  claim if masks == [0, 0, 0] { result == 0 }

  ones_below(masks[0], offset) + ones_below(masks[1], offset) + ones_below(masks[2], offset)
}

spec fn are_nested(masks: [u32; 3]) -> Bool {
  masks[2] & ~masks[1] == 0 and masks[1] & ~masks[0] == 0
}

spec fn guess(blocks: [Block], address: Address) -> Int {
  block = blocks.get(address / block_size) else return 0
  block.statements_before + counted(block.masks, address % block_size)
}

proof fn one_more_bit(mask: u32, added: u32, at: Int, offset: Int) {
  require 0 <= at < block_size, 0 <= offset < block_size, added == 0 or added == u32(1) << at
  claim ones_below(mask | added, offset)
    == ones_below(mask, offset) + Int(at < offset and added & ~mask != 0) by bits
}

spec fn has_keys_of(by_line: LineIndex, statements: [Statement], tree: ScopeTree) -> Bool {
  by_line.keys.size == statements.size and every index, statement in statements {
    spec (file, line) = by_line.keys[index]
    line == statement.line
      and statement.scope < tree.scopes.size
      and tree.files.texts.get(file) == tree.scopes[statement.scope].file
  }
}
