fn ends(block: Block) -> (u64, u64) { (block.first.low, block.last.low) }

test "a block starts at a multiple of its size" (address: u16, free_bits: u8) {
  size = u64(1) << (free_bits % 17)
  first = address - address % size
  expect ends(Block.around(U128 { low: address }, free_bits % 17)) == (first, first + size - 1)
}

test "the halves and the span of blocks of every size" {
  free_bits = each(1..=128)
  block = Block.around(each(u128.zero, u128.max_value), free_bits)
  expect block.free_bits() == free_bits
  expect block.lower() == Block.around(block.first, free_bits - 1)
  expect block.upper() == Block.around(block.last, free_bits - 1)
  expect Block.around(block.first, 0).span(Block.around(block.last, 0)) == block
}

test "neighbors may only meet in a much larger block" {
  seven = Block.around(U128 { low: 7 }, 0)
  expect ends(seven.span(Block.around(U128 { low: 8 }, 1))) == (0, 15)
}
