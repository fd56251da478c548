import logfs { Volume }
import random
import logfs/crashes { History, Unflushed }
import logfs/memory { Memory, page_size }
import ./helpers/drawing { counting_from, largest_packed, random_step }
import ./helpers/recovery { check_every_crash, recover }
import ./helpers/steps { attempt }
import ./model { Step, Tree }

test "after a crash, each operation is wholly there or wholly absent" (seed: u32) {
  var rng = random.new(seed), tree = Tree {}
  with Memory, History = crashes.new(72) {
    logfs.format()
    with Volume = logfs.mount() {
      for _ in 0..16 { check_every_crash(edit tree, random_step(edit rng, tree)) }
    }
  }
}

fn check_every_crash_of(steps: [Step]) {
  var tree = Tree {}
  with Memory, History = crashes.new(32) {
    logfs.format()
    with Volume = logfs.mount() {
      for step in steps { check_every_crash(edit tree, step) }
    }
  }
}

// The second write takes the log to another page, and the old contents are still in the first.
test "a crash is safe in a save over a log that has outgrown its home page" {
  check_every_crash_of([
    :create("/f", counting_from(0, 3000)),
    :write("/f", 5000, counting_from(1, 900)),
    :write("/f", 6000, counting_from(2, 900)),
    :save("/f", counting_from(3, each(0, 100, 2000, page_size + 100))),
  ])
}

// The old log decides how much room the new one has, and so whether the new file is packed.
test "a crash is safe in a save on either side of the limit of packing" {
  old_size = each(100, 3936, largest_packed, largest_packed + 1)
  new_size = each(100, 6 * page_size, 6 * page_size + 1, largest_packed, largest_packed + 1)
  check_every_crash_of([
    :create("/f", counting_from(0, old_size)),
    :save("/f", counting_from(1, new_size)),
    :append("/f", counting_from(2, 10)),
  ])
}

// Each mount starts on what the last crash left, with half-written entries past the ends of logs.
test "a volume agrees with the model through crash after crash" (seed: u32) {
  var rng = random.new(seed), tree = Tree {}
  var image = with Memory = memory.new(184) {
    logfs.format()
    memory.image()
  }

  for _ in 0..6 {
    with Memory, History = crashes.from_image(image) else panic("an image is whole pages") {
      with Volume = logfs.mount() {
        for _ in 0..25 {
          step = random_step(edit rng, tree)
          expect attempt(step) == tree.attempt(step)
        }

        before = tree
        step = random_step(edit rng, tree)
        History.forget()
        expect attempt(step) == tree.attempt(step)
        image = History.image_after(rng.below(History.steps() + 1), :torn(seed))
        found = recover(image).tree
        expect found == before or found == tree
        tree = copy found
      }
    }
  }
}

// This looks at the names directly, without the model. The renames cross several pages of each log.
test "after a crash, a renamed file has exactly one of its two names" {
  there = each("/a", "/b", "") + "/" + "t".repeat(255)
  here = "/a/" + "h".repeat(255)
  with Memory, History = crashes.new(32) {
    logfs.format()
    with Volume = logfs.mount() {
      for path in ["/a", "/b"] { logfs.make_directory(path) }
      logfs.create(here, "the only copy")
      for n in 0..36 {
        History.forget()
        if n % 2 == 0 { logfs.rename(here, there) } else { logfs.rename(there, here) }
        for at in 0..=History.steps() {
          for unflushed in [Unflushed.lost, :kept, :torn(n), :torn(-n - 1)] {
            tree = recover(History.image_after(at, unflushed)).tree
            expect tree.items.has(here) != tree.items.has(there)
            expect tree.contents(if tree.items.has(here) { here } else { there })
              == "the only copy".bytes
          }
        }
      }
    }
  }
}
