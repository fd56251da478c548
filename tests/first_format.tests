import logfs { Volume }
import random
import logfs/memory { Memory }
import ./helpers/drawing { random_batch, random_step }
import ./helpers/recovery { check_mount }
import ./helpers/samples { image_of }
import ./helpers/steps { attempt, attempt_batch, current_tree }
import ./model { Item, Tree }

// What the first version of logfs left in 48 pages, when the power failed in a rename between
// directories. Each line that isn't all zeros is there, after its number in two bytes.
const lines: [u8] = embed "first_format.lines"

fn old_image() -> List<u8> { image_of(lines, 48) }

fn old_tree() -> Tree {
  var tree = Tree {}
  for path in ["/a", "/a/été", "/b"] { tree.items[path] = :directory }
  files: List<(Text, Text)> = [
    ("/a/empty", ""),
    ("/a/small", "small"),
    ("/a/page", "p".repeat(1500)),
    ("/a/tail", "t".repeat(4100)),
    ("/a/saved", "4".repeat(900)),
    ("/a/patched", "xxxxxpatch" + "x".repeat(1090)),
    ("/a/holes", "\0".repeat(9000) + "end"),
    ("/b/renamed", "8"),
    ("/a/été/moved", "moved"),
  ]

  for (path, contents) in files { tree.items[path] = Item.file(contents.bytes) }
  tree
}

test "what the first version wrote still opens, and can be changed" (seed: u32) {
  var rng = random.new(seed), tree = old_tree()
  with Memory = memory.from_image(old_image()) else panic("an image is whole pages") {
    with Volume = logfs.mount() {
      expect current_tree() == tree and logfs.free_pages() == 21
      for _ in 0..30 {
        step = random_step(edit rng, tree)
        problem = attempt(step)
        if problem != :no_space { expect problem == tree.attempt(step) }
      }

      for _ in 0..10 {
        steps = random_batch(edit rng, tree, 6)
        refusal = attempt_batch(steps)
        if refusal?.problem != :no_space { expect refusal == tree.attempt_batch(steps) }
      }

      expect current_tree() == tree
      check_mount()
    }
  }
}
