import u128 { U128 }

fn Trie.has_no_idle_node(self) -> Bool {
  :node(node) = self else return true
  (node.value is not none or node.lower is :node(_) and node.upper is :node(_))
    and node.lower.has_no_idle_node()
    and node.upper.has_no_idle_node()
}

test "every node holds an entry or joins two others" (steps: List<(Bool, u8, u8)>) {
  var trie = Trie<Int>.empty
  for (is_insert, address, free_bits) in steps {
    block = Block.around(U128 { low: address % 16 }, free_bits % 5)
    _ = if is_insert { trie.insert(block, 0) } else { trie.remove(block) }
    expect trie.has_no_idle_node()
  }
}
