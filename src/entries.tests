test is_name {
  "notes.txt"     => true
  "..."           => true
  "é".repeat(127) => true
  "é".repeat(128) => false
  ""              => false
  "."             => false
  ".."            => false
  "a/b"           => false
}

fn expect_round_trip(entry: Entry) {
  var bytes = List<u8>()
  entry.encode(edit bytes)
  expect bytes.size == entry.size() and bytes.size % header_size == 0
  expect decode(bytes) == entry
  expect decode(bytes[..bytes.size - 1]) is none
}

type NameSize = u8 where it > 0

test "names read back as they were written" (link: Link, letters: NameSize) {
  name = "n".repeat(letters)
  expect_round_trip(:link(name, link))
  expect_round_trip(:unlink(name))
}

test "a file's entries read back as they were written" {
  offset = each(0, page_size, max_file_size - page_size)
  expect_round_trip(:block(offset, 0xffff_ffff, each(u16(1), page_size)))
  expect_round_trip(:patch(offset + 3, List.filled(each(1, 16, 17, 1024, 4064), u8(9))))
  expect_round_trip(:resize(offset + page_size))
}

test "an entry that reaches outside its block is damaged" {
  var bytes = List<u8>()
  Entry.patch(page_size - 2, "ab").encode(edit bytes)
  bytes.store_le64(8, each(u64(page_size - 1), max_file_size, 1 << 63))
  expect decode(bytes) is none
}

expect decode([u8(0); 16]) is none
