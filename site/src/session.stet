// What the page knows about the trees.
import ./rules/tree { Tree }

pub var front = Tree.grow(new_seed())

fn new_seed() -> Int { Random.below(1_000_000_000) }
