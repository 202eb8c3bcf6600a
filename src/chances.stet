// The chances that the range coder learns as it goes.
//
// A number of up to four bits is coded by a walk down a tree, with a chance at each node. The root
// is node 1, and the children of node n are 2n and 2n + 1. A tree fills one vector, so every chance
// on a walk is updated at once.

pub const chance_bits = 12
const certain = 1 << chance_bits
const learning_shift = 4  // Blocks are short, so each choice moves its chance a 16th of the way.

// The chance that a bit is 0, in 4,096ths.
pub type Chance = u16 where 0 < it < certain
pub const even: Chance = certain / 2

pub inline fn after_zero(chance: Chance) -> Chance {
  chance + ((certain - chance) >> learning_shift)
}

pub inline fn after_one(chance: Chance) -> Chance { chance - (chance >> learning_shift) }

pub spec fn after(chance: Chance, bit: Bool) -> Chance {
  if bit { after_one(chance) } else { after_zero(chance) }
}

pub type Tree = [Chance; 16]
pub const even_tree: Tree = [even; 16]

// How many bits a tree is used for.
pub type Depth = Int where 1 <= it <= 4

// Where a walk ends, which is a 1 followed by the number's bits.
pub type Leaf = Int where 0 <= it < 32

// A mask for each node, which is all ones if a walk leaves that node by a 0, or by a 1.
type Turns { zero: [u16; 16] = [0; 16], one: [u16; 16] = [0; 16] }

const turns_to = all_turns()

fn all_turns() -> [Turns; 32] {
  var all = [Turns {}; 32]
  for leaf in 2..32 {
    var turns = all[leaf / 2]
    if leaf % 2 == 0 { turns.zero[leaf / 2] = 0xffff } else { turns.one[leaf / 2] = 0xffff }
    all[leaf] = turns
  }

  all
}

// Applies `after_zero` or `after_one` to each chance on the way to a leaf.
pub inline fn learn(edit tree: Tree, leaf: Leaf) {
  for node in 0..16 {
    chance = tree[node]
    rise = ((certain - chance) >> learning_shift) & turns_to[leaf].zero[node]
    fall = (chance >> learning_shift) & turns_to[leaf].one[node]
    tree[node] = chance + rise - fall
  }
}

pub spec fn learned(tree: Tree, leaf: Leaf) -> Tree {
  opaque
  var changed = tree
  learn(edit changed, leaf)
  changed
}

// Chances to use for as long as a number agrees with a guess, by the guess's next bit.
pub data Guessed { zero: Tree = even_tree, one: Tree = even_tree }

pub spec fn swapped(tree: Tree, guessed: Guessed, guess: Leaf) -> (Tree, Guessed) {
  opaque
  var new_tree = tree, new_guessed = guessed
  swap_guessed(edit new_tree, edit new_guessed, guess)
  (new_tree, new_guessed)
}

// Swaps the tree's chances on the way to `guess` with the guessed ones. A second call undoes it.
pub inline fn swap_guessed(edit tree: Tree, edit guessed: Guessed, guess: Leaf) {
  var plain = even_tree, zero = even_tree, one = even_tree
  for node in 0..16 { plain[node] = tree[node] }
  for node in 0..16 { zero[node] = guessed.zero[node] }
  for node in 0..16 { one[node] = guessed.one[node] }

  turns = turns_to[guess]
  for node in 0..16 {
    unless_zero = if turns.one[node] != 0 { one[node] } else { plain[node] }
    tree[node] = if turns.zero[node] != 0 { zero[node] } else { unless_zero }
  }

  for node in 0..16 {
    guessed.zero[node] = if turns.zero[node] != 0 { plain[node] } else { zero[node] }
  }

  for node in 0..16 {
    guessed.one[node] = if turns.one[node] != 0 { plain[node] } else { one[node] }
  }
}
