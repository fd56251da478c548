import logfs { Volume }
import random
import logfs/memory { Memory }
import ./helpers/drawing { counting_from, random_batch, random_file_step, random_step }
import ./helpers/steps { attempt, attempt_batch }
import ./model { Step, Tree }
import ./survey { Watchful, survey }

with Memory = memory.new(128)

fn check_stores(edit tree: Tree, step: Step) {
  expect (with Memory = Watchful {} { attempt(step) }) == tree.attempt(step)
  expect survey().tree == tree
}

test "a change never stores where a committed log or data lies" (seed: u32) {
  var rng = random.new(seed), tree = Tree {}
  logfs.format()
  for _ in 0..3 {
    with Volume = logfs.mount() {
      for _ in 0..30 { check_stores(edit tree, random_step(edit rng, tree)) }
    }
  }
}

// Steps that are spread over a tree seldom give one file a long log, and then save it.
test "in the long life of one file, no change stores where a committed log or data lies" (
  seed: u32,
) {
  var rng = random.new(seed), tree = Tree {}
  logfs.format()
  for _ in 0..3 {
    with Volume = logfs.mount() {
      for _ in 0..40 { check_stores(edit tree, random_file_step(edit rng, "/f")) }
    }
  }
}

test "as directories' logs grow and are compacted, no change stores over what's committed" {
  var tree = Tree {}
  name = "n".repeat(each(1, 255))
  logfs.format()
  with Volume = logfs.mount() {
    check_stores(edit tree, :make_directory("/d"))
    for n in 0..70 {
      check_stores(edit tree, :create("/{name}", counting_from(n, 10)))
      check_stores(edit tree, :rename("/{name}", "/d/{name}"))
    }
  }
}

// A step that cuts a file mustn't let a later one store over the bytes that it cut off.
test "a batch never stores over what's committed, whatever its steps have dropped" (seed: u32) {
  var rng = random.new(seed), tree = Tree {}
  logfs.format()
  with Volume = logfs.mount() {
    for _ in 0..20 {
      steps = if rng.chance(0.3) {
        random_batch(edit rng, tree, 8)
      } else {
        List.filled_by(rng.between(1, 5), _ => random_file_step(edit rng, "/a"))
      }

      expect (with Memory = Watchful {} { attempt_batch(steps) }) == tree.attempt_batch(steps)
      expect survey().tree == tree
    }
  }
}
