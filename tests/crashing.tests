import logfs { Volume }
import random
import logfs/crashes { History, Unflushed }
import logfs/memory { Memory }
import ./model { Step, Tree }
import ./steps { attempt, current_tree, random_step, recover }

// Takes a step on both file systems, and cuts the power after each of its stores and flushes.
pub fn check_every_crash(edit tree: Tree, step: Step) {
  before = tree
  History.forget()
  expect attempt(step) == tree.attempt(step)
  expect current_tree() == tree

  for at in 0..History.steps() {
    for unflushed in [Unflushed.lost, :kept, :torn(at)] {
      found = recover(History.image_after(at, unflushed)).tree
      expect found == before or found == tree
    }
  }

  // Once the call has returned, its change is safe, and the volume knows just which pages are free.
  found = recover(History.image_after(History.steps(), :lost))
  expect found.tree == tree and found.free_pages == logfs.free_pages()
}

test "after a crash, each operation is wholly there or wholly absent" (seed: u32) {
  var rng = random.new(seed), tree = Tree {}
  with Memory, History = crashes.new(48) {
    logfs.format()
    with Volume = logfs.mount() {
      for _ in 0..16 { check_every_crash(edit tree, random_step(edit rng, tree)) }
    }
  }
}

// Each mount starts on what the last crash left, with half-written entries past the ends of logs.
test "a volume agrees with the model through crash after crash" (seed: u32) {
  var rng = random.new(seed), tree = Tree {}
  var image = with Memory = memory.new(160) {
    logfs.format()
    memory.image()
  }

  for _ in 0..6 {
    with Memory, History = crashes.from_image(image) else panic("an image is whole pages") {
      with Volume = logfs.mount() {
        for _ in 0..25 {
          step = random_step(edit rng, tree)
          expect attempt(step) == tree.attempt(step)
        }

        before = tree
        step = random_step(edit rng, tree)
        History.forget()
        expect attempt(step) == tree.attempt(step)
        image = History.image_after(rng.below(History.steps() + 1), :torn(seed))
        found = recover(image).tree
        expect found == before or found == tree
        tree = copy found
      }
    }
  }
}

// This looks at the names directly, without the model. The renames cross several pages of each log.
test "after a crash, a renamed file has exactly one of its two names" {
  there = each("/a", "/b", "") + "/" + "t".repeat(255)
  here = "/a/" + "h".repeat(255)
  with Memory, History = crashes.new(32) {
    logfs.format()
    with Volume = logfs.mount() {
      for path in ["/a", "/b"] { logfs.make_directory(path) }
      logfs.create(here, "the only copy")
      for n in 0..36 {
        History.forget()
        if n % 2 == 0 { logfs.rename(here, there) } else { logfs.rename(there, here) }
        for at in 0..=History.steps() {
          for unflushed in [Unflushed.lost, :kept, :torn(n), :torn(-n - 1)] {
            tree = recover(History.image_after(at, unflushed)).tree
            expect tree.items.has(here) != tree.items.has(there)
            expect tree.contents(if tree.items.has(here) { here } else { there })
              == "the only copy".bytes
          }
        }
      }
    }
  }
}
