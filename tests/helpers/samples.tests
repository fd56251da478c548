// Files, batches and memories that several tests start from.

import clock { FakeRandom }
import logfs { Volume }
import logfs/memory { Memory, PageCount, line_size, page_size }
import ../model { Step }

// Formats the memory, with records in /data and their index in /index.
pub fn set_up_records() {
  logfs.format()
  with Volume = logfs.mount() {
    logfs.create("/data", "aaaa")
    logfs.create("/index", "4")
  }
}

pub fn add_record() -> List<Step> {
  [:check_size("/data", 4), :append("/data", "bb".bytes), :save("/index", "6".bytes)]
}

pub fn one_of_each() -> List<Step> {
  [
    :make_directory("/d"),
    :create("/d/x", "hello".bytes),
    :write("/d/x", 0, "J".bytes),
    :resize("/d/x", 7),
    :rename("/d", "/e"),
    :append("/e/x", "!".bytes),
    :rename("/data", "/e/y"),
    :remove("/index"),
    :create("/index", "new".bytes),
  ]
}

// The file has five pages of data, and five of patches beside its home.
pub fn wasteful_file(path: Str) -> List<Step> {
  [Step.create(path, List.filled(5 * 4096, 1))]
    + List.filled_by(18, n => Step.write(path, n * 1024, List.filled(1024, 2)))
}

pub fn pages_of_ones(count: Size) -> List<u8> { List.filled(count * page_size, 1) }

// The smallest memory that has this count within its limit.
pub fn pages_for(count: Int) -> PageCount { PageCount(((count + 16) * 100).ceil_div(98)) }

pub fn long_path(n: Int) -> Text { "/{"n".repeat(254)}{n.hex(1)}" }

// Returns memory with no free page, in which the root's log is about to need one.
pub fn full_image() -> List<u8> {
  with Memory = memory.new(36), Random = FakeRandom.new() {
    logfs.format()
    with Volume = logfs.mount() {
      logfs.make_directory("/filler")
      for n in 0..14 { logfs.create(long_path(n)) }
      while logfs.free_pages() > 0 { logfs.create("/filler/{logfs.free_pages()}") }
    }

    memory.image()
  }
}

pub fn image_of(stored: [u8], page_count: Size) -> List<u8> {
  var image = List.filled(page_count * page_size, u8(0))
  for line in stored.chunks(2 + line_size) {
    image.chunk(line.load_le16(0), line_size).copy_from(line[2..])
  }

  image
}
