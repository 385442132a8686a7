import ./carving

fn Trie.has_no_idle_node(self) -> Bool {
  :node(node) = self else return true
  (node.value is not none or node.lower is :node(_) and node.upper is :node(_))
    and node.lower.has_no_idle_node()
    and node.upper.has_no_idle_node()
}

type Action = insert | remove | carve

test "every node holds an entry or joins two others" (actions: List<(Action, u8, u8)>) {
  var trie = Trie<Int>.empty
  for (action, address, free_bits) in actions {
    block = Block.around(U128 { low: address % 16 }, free_bits % 5)
    match action {
      :insert => _ = trie.insert(block, 0)
      :remove => _ = trie.remove(block)
      :carve => _ = carving.carve(edit trie, Block.around(u128.zero, 8), none, block)
    }

    expect trie.has_no_idle_node()
  }
}
