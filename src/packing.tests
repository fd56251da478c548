import ../memory
import ../tests/helpers/drawing { largest_packed }
import ./logs { Run }
import ./nodes

const home: Page = 1
const unused = Span { start: first_entry_at, end: first_entry_at }

with Memory = memory.new(10)

test "a small file is all in its home page, and so is the end of a larger one" {
  expect plan(each(0, 1, 2048, 3936), unused)?.page_count == 0
  expect plan(page_size + 3000, unused)?.page_count == 1
  expect plan(3937, unused)?.page_count == 1
  expect plan(max_pages * page_size + 3000, unused)?.page_count == max_pages
  expect plan(max_pages * page_size + 4000, unused) is none
}

// The crash tests aim at this limit.
test "the largest packed file is as large as the tests take it to be" {
  expect plan(largest_packed, unused) is not none and plan(largest_packed + 1, unused) is none
}

test "a file that's saved over and over stays packed" (sizes: List<u16>) {
  var used = unused
  for size in sizes {
    packed = plan(size % (max_pages * page_size + 1), used) else panic("there's room")
    expect used.start == used.end or packed.span().end <= used.start or packed.log_start >= used.end
    used = packed.span()
  }
}

// The index is the plain version, which reads any log.
test "a packed file's log means the same to an index" (size: u16, skip: u8) {
  contents = List.filled_by(size % (7 * page_size), n => u8(n % 251))
  var packed = plan(contents.size, Span { start: 16, end: 16 + u16(skip) * 16 }) else return
  for n in 0..packed.page_count { packed.pages[n] = 9 - Page(n) }
  packed.each_block((offset, page, length) => {
    Memory.store(page, 0, contents[offset..offset + length])
  })

  var log = List<u8>()
  packed.encode(contents, edit log)
  Memory.store(home, packed.log_start, log)
  expect decode(packed.span(), log.first_items(head_size)) == packed

  run = Run { page: home, at: packed.log_start, bytes: log }
  indexed = nodes.index_runs(home, [run]) else panic("the log is sound")
  expect nodes.unpack(home, packed) == indexed
  from = contents.size * skip / 256
  var fast = List.filled(contents.size - from, u8(0)), plain = copy fast
  packed.read(home, from, edit fast)
  indexed.index.read(from, edit plain)
  expect fast == contents[from..] and plain == fast and indexed.index.size == contents.size
}

test "a log that isn't packed isn't taken for a packed one" {
  logs: List<List<Entry>> = [
    [:patch(1, "a")],
    [:patch(0, "a"), :patch(1, "b")],
    [:block(0, 2, 5), :patch(5, "a")],
    [:block(0, 2, 5), :block(page_size, 3, 5)],
    [:block(page_size, 2, 5)],
    [:resize(0)],
    List.filled_by(max_pages + 1, n => Entry.block(n * page_size, 2, page_size)),
  ]

  var log = List<u8>()
  for entry in logs[each(0..7)] { entry.encode(edit log) }
  expect decode(Span { start: 16, end: u16(16 + log.size) }, log.first_items(head_size)) is none
}
