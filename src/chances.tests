test "learning a leaf is learning each bit on the way to it" (tree: Tree, leaf: Leaf) {
  var fast = copy tree, plain = copy tree, node: Int = leaf
  learn(edit fast, leaf)
  while node > 1 {
    plain[node / 2] = if node % 2 == 0 {
      after_zero(tree[node / 2])
    } else {
      after_one(tree[node / 2])
    }

    node /= 2
  }

  expect fast == plain
}

test "only the chances on the way to a guess are swapped, and swapping again undoes it" {
  var tree: Tree = [1; 16], guessed = Guessed { zero: [2; 16], one: [3; 16] }
  swap_guessed(edit tree, edit guessed, 0b1_0110)
  expect tree == [1, 2, 3, 1, 1, 3, 1, 1, 1, 1, 1, 2, 1, 1, 1, 1]
  swap_guessed(edit tree, edit guessed, 0b1_0110)
  expect tree == [1; 16] and guessed == Guessed { zero: [2; 16], one: [3; 16] }
}
