// Draws random trees, for the tests that compare the package with the model.
import random
import ./model { Tree }

// A quarter of the lists are empty, and the values are few enough that they often tie.
pub fn random_tree(edit rng: random.Rng, depth: Int) -> Tree {
  if depth == 0 { return :value(rng.below(20)) }
  :list(List.filled_by(rng.below(4), _ => random_tree(edit rng, depth - 1)))
}

// The lists at one depth have up to 70 items, which is well past where a sort changes its method.
// The lists above those are short, but never empty.
fn long_tree(edit rng: random.Rng, depth: Int, long_depth: Int) -> Tree {
  if long_depth < 0 { return random_tree(edit rng, depth) }
  size = if long_depth == 0 { rng.below(71) } else { 1 + rng.below(2) }
  :list(List.filled_by(size, _ => long_tree(edit rng, depth - 1, long_depth - 1)))
}

// Returns a few trees of each depth from 0 to 5, each with its depth. Up to depth 3, there's also
// one with long lists at each level.
pub fn samples(seed: u64) -> List<(Tree, Int)> {
  var rng = random.new(seed)
  var trees = List.filled_by(18, number => (random_tree(edit rng, number % 6), number % 6))
  for depth in 1..=3 {
    for long_depth in 0..depth { trees.push((long_tree(edit rng, depth, long_depth), depth)) }
  }

  trees
}

// Returns a tree of the given depth with new values. It follows another's lists as far as they go,
// except that about one in `odds` gets a random list in its place.
pub fn lookalike(tree: Tree, edit rng: random.Rng, depth: Int, odds: Int) -> Tree {
  if depth == 0 or tree is :value(_) or rng.below(odds) == 0 { return random_tree(edit rng, depth) }
  :list(tree.items().map(item => lookalike(item, edit rng, depth - 1, odds)))
}

// Returns a key for each item at a depth. Those in one tree are all alike, or few, or mostly
// differ.
pub fn random_keys(tree: Tree, edit rng: random.Rng, depth: Int) -> Tree {
  count = [1, 2, 4, 100][rng.below(4)]
  tree.changed_at(depth, _ => :value(rng.below(count)))
}
