// The removal of trees at sizes that the tests can't afford, by single calls and by a batch.

import logfs { Volume }
import logfs/memory { Memory, PageCount }
import ./checks { check, check_mount_finds, describe }

// Makes a chain of directories, each named d, at /d. The renames are inside that, since in the root
// they would leave its log with more pages.
fn make_chain(depth: Size) {
  for path in ["/d", "/d/d"] { logfs.make_directory(path) }
  for _ in 2..depth {
    logfs.make_directory("/d/top")
    logfs.rename("/d/d", "/d/top/d")
    logfs.rename("/d/top", "/d/d")
  }
}

// Removes a wide tree and a deep one by single calls, and then again by a batch.
fn remove_trees(directories: Size, files_in_each: Size, depth: Size) {
  empty = logfs.free_pages()
  for is_batch in [false, true] {
    logfs.make_directory("/t")
    for d in 0..directories {
      logfs.make_directory("/t/{d}")
      for n in 0..files_in_each { logfs.create("/t/{d}/{n}", [u8(1); 200]) }
    }

    make_chain(depth)
    start = Clock.monotonic()
    if is_batch {
      logfs.batch([:remove_tree("/t"), :remove_tree("/d")])
    } else {
      for path in ["/t", "/d"] { logfs.remove_tree(path) }
    }

    check(Clock.monotonic() - start < 10s, "removing both takes under ten seconds")
    check(logfs.list("/").is_empty() and logfs.free_pages() == empty, "every page is free")
  }
}

table Job  | pages: PageCount | directories: Size | files_in_each: Size | depth: Size {
  removals | 30_000           | 100               | 200                 | 3000
  extremes | 320_000          | 1                 | 200_000             | 100_000
}

fn main() {
  for job in Job.all {
    with Memory = memory.new(job.pages) {
      logfs.format()
      with Volume = logfs.mount() {
        start = Clock.monotonic()
        remove_trees(job.directories, job.files_in_each, job.depth)
        Console.print("{job}: {(Clock.monotonic() - start).ms()} ms")
        check_mount_finds(describe())
      }
    }
  }
}
