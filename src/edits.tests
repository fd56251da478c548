import random
import ../memory { Memory }
import ./packing { Packed }

with Memory = memory.new(4)

// A file whose blocks are in pages 1 to 3.
fn original_of(contents: [u8]) -> Original {
  require contents.size <= 3 * page_size

  for n, block in contents.chunks(page_size) { Memory.store(n + 1, 0, block) }
  Original {
    home: 0,
    file: :packed(Packed {
      size: u16(contents.size),
      log_start: 16,
      page_count: u8(contents.size.ceil_div(page_size)),
      pages: [1, 2, 3, 0, 0, 0],
    }),
  }
}

fn Edits.contents(self) -> List<u8> {
  var contents = List.filled(@size, u8('?'))
  @read(0, edit contents)
  contents
}

test "edits read as the same changes to a plain list would" (seed: u32) {
  var rng = random.new(seed)
  var expected = rng.bytes(rng.below(3 * page_size))
  var edits = Edits.of(original_of(expected))
  for _ in 0..20 {
    offset = max(rng.below(4) * page_size + [0, 1, -1, 9, 2000][rng.below(5)], 0)
    match rng.below(5) {
      0 => {
        edits.resize(offset)
        expected.truncate(offset)
        expected.grow_to(offset, 0)
      }
      1 => edits.cut_between_blocks()
      else => {
        bytes = rng.bytes([1, 8, 100, page_size, 5000][rng.below(5)])
        edits.write(offset, bytes)
        expected.grow_to(offset + bytes.size, 0)
        expected[offset..offset + bytes.size].copy_from(bytes)
      }
    }

    expect edits.contents() == expected
    if edits.whole(1 << 20) is some(whole) { expect whole == expected }
  }
}

test "bytes that were cut off don't come back, and holes count as zeros" {
  var edits = Edits.of(original_of("abcdef"))
  edits.resize(2)
  edits.write(4, "x")
  expect edits.has(0, "ab\0\0x") and edits.has(5, "") and edits.kept == 2
  expect not edits.has(4, "x\0") and not edits.has(6, "") and not edits.has(2, "cd")
  edits.cut_between_blocks()
  expect edits.whole(5) == "ab\0\0x".bytes and edits.whole(4) is none
}

test "a write of nothing, or a resize that's taken back, changes nothing unless it cut the file" {
  var edits = Edits.of(original_of("abc"))
  edits.write(9, "")
  for size in [1 << 56, 3] { edits.resize(size) }
  expect edits.is_unchanged()
  for size in [2, 3] { edits.resize(size) }
  expect not edits.is_unchanged()
}
