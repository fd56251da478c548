// Steady use of a nearly full memory, for longer than the tests can afford, and on real threads.

import cores
import logfs { Volume }
import random
import logfs/memory { Memory, page_size }
import ./checks { check }

// Saves 200,000 files, and drops the oldest whenever a save is refused.
fn cache(saves_per_mount: Int) {
  var oldest = 1_000_000, next = oldest
  logfs.format()
  for _ in 0..200_000 / saves_per_mount {
    with Volume = logfs.mount() {
      end = next + saves_per_mount
      while next < end {
        logfs.save("/n{next}", [u8(1); 200]) catch :no_space {
          check(next - oldest >= 1900, "the cache doesn't shrink")
          logfs.remove("/n{oldest}")
          oldest += 1
          continue
        }

        next += 1
      }
    }
  }
}

// Each thread overwrites its own files, which together are near README.md's limit.
fn overwrite(files: Int, blocks: Size) {
  logfs.format()
  (contents, free) = with Volume = logfs.mount() {
    (cores.map([0, 1, 2, 3], thread => overwrite_own(thread, files, blocks)), logfs.free_pages())
  }

  with Volume = logfs.mount() {
    check(logfs.free_pages() == free, "a mount finds as much room")
    for thread, own in contents {
      for n, expected in own {
        check(logfs.load("/{thread}-{n}") == expected, "no write is lost")
      }
    }
  }
}

fn overwrite_own(thread: Int, files: Int, blocks: Size) -> List<List<u8>> {
  var rng = random.new(thread), contents = List.filled(files, List<u8>())
  for n in 0..files { logfs.create("/{thread}-{n}") }
  for round in 0..100_000 {
    n = rng.below(files)
    if rng.below(20 * blocks) == 0 {
      if rng.chance(0.5) { logfs.remove("/{thread}-{n}") }
      logfs.save("/{thread}-{n}", [])
      contents[n].clear()
    }

    bytes = List.filled(rng.between(1, 1100), u8.wrap(round))
    at = rng.below(blocks * page_size - bytes.size)
    logfs.open("/{thread}-{n}").write(at, bytes)
    contents[n].grow_to(at + bytes.size, 0)
    contents[n][at..at + bytes.size].copy_from(bytes)
  }

  contents
}

fn main() {
  with Memory = memory.new(2000) {
    for saves_per_mount in [200_000, 10_000] { cache(saves_per_mount) }
    for (files, blocks) in [(1, 470), (10, 46), (114, 3)] { overwrite(files, blocks) }
  }
}
