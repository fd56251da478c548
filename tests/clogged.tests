import logfs { Volume }
import logfs/memory { Memory, page_size }
import ./helpers/recovery { Recovery, check_mount, recovery_now }
import ./helpers/samples { image_of }
import ./helpers/steps { attempt }
import ./model { Step, Tree }

// What a version that kept no room left in 160 pages, none of them free. It made /a and /b, and
// then overwrote records in /sparse until it was refused.
const lines: [u8] = embed "clogged.lines"
const old_writes = 264

fn write(n: Int) -> Step {
  :write("/sparse", n % 150 * page_size + 1, concat([[u8(1 + n / 150)], [u8(0); 1023]]))
}

fn old_tree() -> Tree {
  var tree = Tree {}
  for (path, pages) in [("/a", 10), ("/b", 50), ("/sparse", 0)] {
    expect tree.attempt(:create(path, List.filled(pages * page_size, 0))) is none
  }

  for n in 0..old_writes { expect tree.attempt(write(n)) is none }
  tree
}

fn check(tree: Tree, free_pages: Size) {
  expect recovery_now() == Recovery { tree, free_pages }
  check_mount()
}

// Reclaiming /sparse takes 44 pages beyond the eight that were always kept.
test "memory that an earlier version clogged mounts, and recovers once there's room to keep" {
  var tree = old_tree()
  with Memory = memory.from_image(image_of(lines, 160)) else panic("an image is whole pages") {
    with Volume = logfs.mount() {
      check(tree, free_pages: 0)
      expect attempt(write(old_writes)) == :no_space
      expect attempt(:remove("/a")) == tree.attempt(:remove("/a"))
      check(tree, free_pages: 0)
      expect logfs.create("/new") fails :no_space

      expect attempt(:remove("/b")) == tree.attempt(:remove("/b"))
      check(tree, free_pages: 11 + 51 - 44)
      for n in old_writes..old_writes + 300 { expect attempt(write(n)) == tree.attempt(write(n)) }
      check(tree, logfs.free_pages())
    }
  }
}

test "the file that clogged an earlier version's memory can be removed, cut or replaced" {
  var tree = old_tree()
  step = each(
    Step.remove("/sparse"),
    :remove_tree("/sparse"),
    :resize("/sparse", 0),
    :save("/sparse", []),
  )
  with Memory = memory.from_image(image_of(lines, 160)) else panic("an image is whole pages") {
    with Volume = logfs.mount() {
      expect attempt(step) == tree.attempt(step)
      check(tree, logfs.free_pages())
    }
  }
}
