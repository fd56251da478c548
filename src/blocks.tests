import random
import ../memory

with Memory = memory.new(4)

// Returns a file of "aaaaaaaa" in page 1, with "bbbb" and then "cc" patched over it from page 2.
fn patched_file() -> FileIndex {
  Memory.store(1, 0, "aaaaaaaaXX")
  Memory.store(2, 16, "bbbbcc")
  var index = FileIndex {}, freed = List<Page>()
  index.set_block(0, 1, 8, edit freed)
  expect index.add_patch(0, Patch { start: 2, end: 6, page: 2, at: 16 })
  expect index.add_patch(0, Patch { start: 5, end: 7, page: 2, at: 20 })
  index
}

fn FileIndex.text(self, offset: Size, size: Size) -> Text {
  var bytes = List.filled(size, u8('?'))
  @read(offset, edit bytes)
  bytes.replace([0], "_").utf8_lossy()
}

test "newer patches lie over older ones" {
  index = patched_file()
  expect index.size == 8 and index.text(0, 10) == "aabbbcca__"
  expect index.text(3, 3) == "bbc"
  expect index.text(page_size - 1, 2) == "__"
}

test "bytes that were cut off don't come back when the file grows" {
  var index = patched_file(), freed = List<Page>()
  index.resize(4, edit freed)
  index.resize(10, edit freed)
  expect index.text(0, 10) == "aabb______" and freed.is_empty()
}

test "a page is freed when it's replaced or cut off, and not when it's extended" {
  var index = FileIndex {}, freed = List<Page>()
  offset = each(page_size, 1 << 50)
  index.set_block(offset, 1, 8, edit freed)
  index.set_block(offset, 1, 9, edit freed)
  index.set_block(offset, 2, 9, edit freed)
  expect freed == [1]
  index.resize(0, edit freed)
  expect freed == [1, 2] and index.log_bytes() == 0
}

test "a patch that's covered by a newer one is dead" {
  var index = patched_file()
  expect index.log_bytes() == 16 + 32 + 32 + 16
  expect index.add_patch(0, Patch { start: 2, end: 7, page: 2, at: 16 })
  expect index.log_bytes() == 16 + 32 + 16
}

test "small writes go in the log, appends in the block's page, and the rest in a new page" {
  var index = FileIndex {}, freed = List<Page>()
  expect index.placement(0, 0, max_patch_size) == :in_log
  expect index.placement(0, 0, max_patch_size + 1) == :new_page(max_patch_size + 1)
  index.set_block(0, 1, 2000, edit freed)
  expect index.placement(0, 2000, 4000) == :after_end_of(1)
  for n in 0..max_patches {
    expect index.placement(0, n, n + 1) == :in_log
    expect index.add_patch(0, Patch { start: u16(n), end: u16(n + 1), page: 2, at: 16 })
  }

  expect index.placement(0, 100, 101) == :new_page(2000)
}

test "blocks are found whether or not they were written in order" (numbers: List<u8>, cut: u8) {
  var index = FileIndex {}, freed = List<Page>(), model = Map<Int, Page>()
  for step, number in numbers {
    if step == numbers.size / 2 {
      index.resize(Int(cut % 6) * page_size, edit freed)
      model.retain((n, _) => n < cut % 6)
    }

    index.set_block(Int(number % 6) * page_size, Page(step), 1, edit freed)
    model[number % 6] = Page(step)
    for n in 0..6 { expect index.block(n * page_size)?.page == model.get(n) }
    expect freed.size + model.size == step + 1 and index.log_bytes() == 16 * (model.size + 1)
  }
}

test "what folding would give is kept up to date, and is known before each write" (seed: u32) {
  var rng = random.new(seed), index = FileIndex {}, freed = List<Page>()
  for _ in 0..100 {
    (offset, size) = (rng.below(8 * page_size), rng.between(1, [40, 1024, 5000][rng.below(3)]))
    if rng.chance(0.1) {
      need = index.folded.need()
      index.resize(offset, edit freed)
      expect index.folded.need() <= need
    } else {
      expected = index.folded_after(index.folded, offset, size)
      before = copy index
      each_part(offset, size, (block, start, end) => match before.placement(block, start, end) {
        :in_log =>
          _ = index.add_patch(block, Patch { start: u16(start), end: u16(end), page: 2, at: 0 })
        :after_end_of(page) => index.set_block(block, page, u16(end), edit freed)
        :new_page(length) => index.set_block(block, 1, u16(length), edit freed)
      })

      expect index.folded == expected
    }

    all = (index.leading + index.scattered.values()).map(block => block.folded())
    expect index.folded.new_pages == all.sum(folded => folded.new_pages)
    expect index.folded.log_bytes == header_size + all.sum(folded => folded.log_bytes)
  }
}
