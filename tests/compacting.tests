import logfs { Volume }
import random
import logfs/crashes { History }
import logfs/memory { Memory, page_size }
import ./helpers/recovery { check_every_crash, check_mount }
import ./helpers/steps { attempt, current_tree }
import ./model { Step, Tree }

test "endless changes to the same few things fit in a small memory" {
  with Memory = memory.new(20) {
    logfs.format()
    with Volume = logfs.mount() {
      logfs.make_directory("/d")
      for n in 0..3000 {
        logfs.save("/count", "{n}")
        logfs.create("/new", "{n}")
        logfs.rename("/new", "/d/latest")
      }

      expect logfs.load("/count") == "2999".bytes and logfs.load("/d/latest") == "2999".bytes
    }
  }
}

test "a crash is safe in a change that sets off compaction" {
  name = "n".repeat(255)
  var tree = Tree {}
  with Memory, History = crashes.new(24) {
    logfs.format()
    with Volume = logfs.mount() {
      check_every_crash(edit tree, :make_directory("/d"))
      for n in 0..20 {
        check_every_crash(edit tree, :save("/{name}", List.filled(900, u8(n))))
        check_every_crash(edit tree, :rename("/{name}", "/d/{name}"))
        check_every_crash(edit tree, :save("/f", List.filled(900, u8(n))))
      }

      // Without compaction, the three logs would have grown by more than this leaves.
      expect logfs.free_pages() >= 7
    }
  }
}

// Random steps seldom pile up enough patches on one block to have them merged.
test "many small writes to a few blocks agree with the model" (seed: u32) {
  var rng = random.new(seed), tree = Tree {}
  with Memory = memory.new(48) {
    logfs.format()
    with Volume = logfs.mount() {
      for n in 0..1000 {
        bytes = rng.bytes(1 + rng.below(24))
        step: Step = if n == 0 {
          :create("/f", [])
        } else if n % 200 == 0 {
          :resize("/f", rng.below(3 * page_size))
        } else {
          :write("/f", rng.below(3 * page_size), bytes)
        }

        expect attempt(step) == tree.attempt(step)
        if n % 20 == 0 { expect current_tree() == tree }
      }

      expect current_tree() == tree
      check_mount()
    }
  }
}
