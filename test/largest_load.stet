// Loads the largest files that are allowed, which the tests can't afford.

import logfs { Volume }
import logfs/memory { Memory, PageCount, page_size }
import ./checks { check }

fn check_limit(page_count: PageCount, limit: Size) {
  with Memory = memory.new(page_count) {
    logfs.format()
    with Volume = logfs.mount() {
      file = logfs.create("/sparse")
      file.write(limit - 1, "!")
      contents = logfs.load("/sparse")
      check(contents.size == limit and contents.last() == '!', "the file is loaded whole")

      file.append("?")
      _ = logfs.load("/sparse") catch :too_large { return }
      panic("one more byte is too many")
    }
  }
}

fn main() {
  check_limit(64, 1 << 30)
  check_limit(270_000, 270_000 * page_size)
}
