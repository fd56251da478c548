// Volumes and open files that outlive what the memory held when they were made.

import logfs { Volume }
import logfs/memory { Memory, page_size }

const page_count = 100

with Memory = memory.new(page_count)

fn restore(image: [u8]) {
  for page in 0..page_count {
    Memory.store(page, 0, image.chunk(page, page_size))
    Memory.flush(page, 0, page_size)
  }
}

fn wipe() { restore(List.filled(page_count * page_size, u8(0))) }

test "a volume from before a restore is shut out by the mount after it" {
  logfs.format()
  with Volume = logfs.mount() { logfs.save("/keep", "kept") }
  backup = memory.image()
  with Volume = logfs.mount() {
    restore(backup)
    with Volume = logfs.mount() { logfs.save("/new", "new") }
    before = memory.image()
    expect logfs.save("/stale", "stale") fails :needs_mount
    expect logfs.load("/keep") fails :needs_mount
    expect memory.image() == before
  }

  with Volume = logfs.mount() { expect logfs.list("/") == ["keep", "new"] }
}

test "so is one from before the memory was zeroed and formatted" {
  logfs.format()
  with Volume = logfs.mount() {
    wipe()
    logfs.format()
    with Volume = logfs.mount() { logfs.save("/new", "new") }
    expect logfs.save("/stale", "stale") fails :needs_mount
  }

  with Volume = logfs.mount() { expect logfs.list("/") == ["new"] }
}
