import logfs { Volume }
import random
import logfs/memory { Memory, page_size }
import ./helpers/recovery { check_mount }
import ./helpers/samples { long_path }
import ./helpers/steps { attempt_batch }
import ./model { Step }
import ./survey { survey }

with Memory = memory.new(2000)

// The pages that are neither used nor said to be free, beyond the eight that are always kept.
fn kept() -> Int {
  check_mount()
  Memory.page_count(0) - survey().pages.size - logfs.free_pages() - 8
}

test "little is kept for a large file or a large directory, and nothing for small ones" {
  logfs.format()
  with Volume = logfs.mount() {
    file = logfs.create("/f", List.filled(1500 * page_size, u8(1)))
    expect kept() == 0
    file.append(List.filled(400 * page_size, u8(1)))
    expect kept() == 2
    file.resize(0)
    for n in 0..1900 {
      logfs.create("/{n}")
      if n == 750 { expect kept() == 0 }
    }

    expect kept() == 12
  }
}

test "a file whose bytes are all in its log has room kept for a copy, until they're gone" {
  logfs.format()
  with Volume = logfs.mount() {
    file = logfs.create("/f")
    for n in 0..300 { file.write(n * page_size + 1, [u8(1); 1024]) }
    expect kept() == 103 - 8

    // These blocks would now get a page each.
    for n in 0..300 { file.write(n * page_size + 2000, "more") }
    expect kept() == 300 + 2 - 8

    match each(0..4) {
      0 => logfs.remove("/f")
      1 => logfs.save("/f", "small")
      2 => file.resize(page_size)
      else => {
        logfs.create("/g")
        logfs.rename("/g", "/f")
      }
    }

    expect kept() == 0
  }
}

test "what's kept for the nodes in a tree is freed with it" {
  logfs.format()
  with Volume = logfs.mount() {
    free = logfs.free_pages()
    for path in ["/t", "/t/d"] { logfs.make_directory(path) }
    for n in 0..300 { logfs.create("/t/d/{n.zero_pad(255)}") }
    file = logfs.create("/t/d/f")
    for n in 0..300 { file.write(n * page_size + 1, [u8(1); 1024]) }
    expect kept() == (27 - 8) + (103 - 8)

    if each(false, true) { logfs.batch([:remove_tree("/t")]) } else { logfs.remove_tree("/t") }
    expect kept() == 0 and logfs.free_pages() == free
  }
}

// No one step of these needs any more to be kept.
test "a batch has as much kept as its steps would, or is refused" {
  are_names = each(true, false)
  steps = List.filled_by(300, n => if are_names {
    Step.create("/{n.zero_pad(255)}", [])
  } else {
    Step.write("/f", n * page_size + 1, List.filled(1024, 1))
  })

  // A page holds 15 of the names, or 3 of the writes. The root already has one short name.
  (used, needed) = if are_names { (300 + 20, 27 - 8) } else { (99, 103 - 8) }
  spare = each(-1, 0)
  with Memory = memory.new(11 + used + needed + spare) {
    logfs.format()
    with Volume = logfs.mount() {
      logfs.create("/f")
      is_done = attempt_batch(steps) is none
      expect is_done == (spare == 0) and kept() == if is_done { needed } else { 0 }
    }
  }
}

// Each way of growing meets the last page at some size of memory.
fn check_growth(seed: u32) {
  var rng = random.new(seed)
  with Memory = memory.new(rng.between(30, 150)) {
    logfs.format()
    with Volume = logfs.mount() {
      logfs.make_directory("/d")
      file = logfs.create("/f")
      way = rng.below(4)
      for n in 0..400 {
        long_path = "/d/{n.zero_pad(255)}"
        {
          match way {
            0 => _ = logfs.create(long_path)
            1 => {
              logfs.save("/new", [])
              logfs.rename("/new", long_path)
            }
            2 => file.write(n * page_size + 1, rng.bytes(1024))
            else => file.write(rng.below(150 * page_size), rng.bytes(rng.between(1, 1500)))
          }
        } catch :no_space {}
      }

      // If the reserve were short, a mount would keep the page that's freed now.
      before = kept()
      logfs.remove(if way < 2 { "/f" } else { "/d" })
      expect kept() == before
    }
  }
}

test "however a node grows into the last pages, what it needs is kept" (seed: u32) {
  check_growth(seed)
}

test "what a node needs is kept, even if a removal's own entry takes the page that it frees" {
  check_growth(65_791)
}
