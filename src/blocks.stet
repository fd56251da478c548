// A file's index, which says where in memory each of its bytes is. It's rebuilt from the log.

import ../memory { Memory, page_size }
import ./entries { Entry, Page, header_size, stored_size }

// Larger writes get a page of their own, so that compacting a log doesn't copy them.
pub const max_patch_size = 1024

// A read has to look at each of its block's patches, so after this many they're merged into a page.
// Merging flushes 64 lines, which adds two to the average write.
pub const max_patches = 32

// A block that isn't here is all zeros.
pub type FileIndex {
  pub readonly size: Size = 0,

  // The blocks from the start of the file, as far as they were written in order.
  leading: List<Block> = [],

  scattered: Map<Int, Block> = Map(),  // The rest, by their offsets.
  block_log_bytes: Int = 0,            // The total of the blocks' `log_bytes`.
}

pub fn FileIndex.new() -> FileIndex {
  claim every page: Int {
    every at: Int { not result.ends_by(page, at) }
  }

  FileIndex {}
}

// The first `length` bytes of `page` and then zeros, with the patches laid over them, oldest first.
// If `length` is 0, there's no page.
type Block { page: Page = 0, length: u16 = 0, patches: List<Patch> = [] }

// Bytes `start` to `end` of a block, which are stored in the log, at `at` in `page`.
pub data Patch { start: u16, end: u16, page: Page, at: u16 }

fn Patch.size(self) -> Int { Int(@end) - @start }

fn FileIndex.block(self, offset: Size) -> edit Block? {
  n = offset / page_size
  if n < @leading.size { return @leading[n] }
  if @scattered.is_empty() { none } else { @scattered.get(offset) }
}

fn FileIndex.block_or_new(edit self, offset: Size) -> edit Block {
  n = offset / page_size
  if n == @leading.size and @scattered.is_empty() {
    if n == 0 { @leading.reserve_exact(1) }  // Most files have only the one.
    @leading.push(Block {})
  }

  if n < @leading.size { @leading[n] } else { @scattered.get_or_insert(offset, Block {}) }
}

inline fn FileIndex.each_block<E>(self, visit: fn(Size, Block) fails E) fails E {
  for n, block in @leading { visit(n * page_size, block) }
  for offset, block in @scattered { visit(offset, block) }
}

// The size of the entries that still describe this block.
fn Block.log_bytes(self) -> Int {
  Int(@length > 0) * header_size + @patches.sum(patch => stored_size(patch.size()))
}

// The size of the shortest log that describes the file.
pub fn FileIndex.log_bytes(self) -> Int { @block_log_bytes + Int(@size > 0) * header_size }

// Calls `visit` with the entries of that log.
pub fn FileIndex.each_live_entry<E>(self, visit: fn(Entry) fails E) fails E {
  var buffer = [u8(0); page_size]
  @each_block((offset, block) => {
    if block.length > 0 { visit(:block(offset, block.page, block.length)) }
    for patch in block.patches {
      Memory.load(patch.page, patch.at, edit buffer[..patch.size()])
      visit(:patch(offset + patch.start, buffer[..patch.size()]))
    }
  })

  if @size > 0 { visit(:resize(@size)) }
}

// The next three methods apply an entry, and add the data pages that it frees to `freed`.

pub fn FileIndex.set_block(
  edit self,
  offset: Size,
  page: Page,
  length: u16,
  edit freed: List<Page>,
) {
  old_block = replace(edit @block_or_new(offset), Block { page, length })
  if old_block.length > 0 and old_block.page != page { freed.push(old_block.page) }
  @block_log_bytes += header_size - old_block.log_bytes()
  @size = max(@size, offset + length)
}

// Returns false if the block has too many patches, which only a damaged log can cause.
pub fn FileIndex.add_patch(edit self, offset: Size, patch: Patch) -> Bool {
  @size = max(@size, offset + patch.end)
  edit block = @block_or_new(offset)
  var kept = 0, growth = stored_size(patch.size())
  for n in 0..block.patches.size {
    older = block.patches[n]
    if older.start < patch.start or older.end > patch.end {
      block.patches[kept] = older
      kept += 1
    } else {
      growth -= stored_size(older.size())
    }
  }

  block.patches.truncate(kept)
  block.patches.push(patch)
  @block_log_bytes += growth
  kept < max_patches
}

pub fn FileIndex.resize(edit self, size: Size, edit freed: List<Page>) {
  for offset in @offsets_from(size / page_size * page_size) {
    edit block = @block(offset) else panic("the offsets are blocks'")
    before = block.log_bytes()
    kept = u16(max(size - offset, 0))
    if block.length > 0 and kept == 0 { freed.push(block.page) }
    block.length = min(block.length, kept)
    block.patches.retain(patch => patch.start < kept)
    for edit patch in block.patches { patch.end = min(patch.end, kept) }
    after = block.log_bytes()
    @block_log_bytes += after - before
    if after == 0 { @scattered.swap_remove(offset) }
  }

  @leading.truncate(size.ceil_div(page_size))
  @size = size
}

// The offsets of the blocks from `first` on. It searches the range or the Map, whichever is
// smaller, so neither trimming a large file nor emptying a sparse one is slow.
fn FileIndex.offsets_from(self, first: Size) -> List<Int> {
  var offsets = List<Int>()
  for offset in first..@leading.size * page_size by page_size { offsets.push(offset) }
  if (@size - first) / page_size > @scattered.size {
    for offset, _ in @scattered {
      if offset >= first { offsets.push(offset) }
    }
  } else {
    for offset in first..@size by page_size {
      if @scattered.has(offset) { offsets.push(offset) }
    }
  }

  offsets
}

// Whether cutting the file to `size` would free a page.
pub fn FileIndex.has_page_from(self, size: Size) -> Bool {
  @offsets_from(size / page_size * page_size)
    .any(offset => offset >= size and @block(offset) is some(block) and block.length > 0)
}

pub fn FileIndex.add_data_pages(self, edit pages: List<Page>) {
  @each_block((_, block) => if block.length > 0 { pages.push(block.page) })
}

// Calls `visit` with each part of a range that lies in one block. It gets the block's offset, and
// where the part starts and ends in that block.
pub inline fn each_part<E>(offset: Size, size: Size, visit: fn(Size, Int, Int) fails E) fails E {
  if size == 0 { return }
  for block in offset / page_size * page_size..offset + size by page_size {
    visit(block, max(offset - block, 0), min(offset + size - block, page_size))
  }
}

// Fills `into` with the bytes from `offset` on. Those past the end of the file are zeros.
pub fn FileIndex.read(self, offset: Size, edit into: [u8]) {
  each_part(offset, into.size, (block_offset, start, end) => {
    edit part = into[block_offset + start - offset..block_offset + end - offset]
    if @block(block_offset) is some(block) { block.read(start, edit part) } else { part.fill(0) }
  })
}

fn Block.read(self, start: Int, edit into: [u8]) {
  in_page = (@length - start).clamp(0, into.size)
  if in_page > 0 { Memory.load(@page, start, edit into[..in_page]) }
  into[in_page..].fill(0)
  for patch in @patches {
    from = max(start, patch.start)
    to = min(start + into.size, patch.end)
    if from < to {
      Memory.load(patch.page, patch.at + (from - patch.start), edit into[from - start..to - start])
    }
  }
}

// Where new bytes for a block can go without touching any that the file still uses.
pub type Placement =
  | in_log
  | after_end_of(Page)  // They continue the block's page, whose rest is unused.
  | new_page(Int)       // This many bytes of the block, old and new, go in another page.

// Whether `page` is a block's, and that only uses the bytes before `at`.
pub spec fn FileIndex.ends_by(self, page: Int, at: Int) -> Bool {
  any offset: Size {
    @block(offset) is some(block) and block.page == page and 0 < block.length <= at
  }
}

pub fn FileIndex.placement(self, offset: Size, start: Int, end: Int) -> Placement {
  claim if result is :after_end_of(page) { @ends_by(page, start) }

  if @block(offset) is some(block) { return block.placement(start, end) }

  // A file that's growing into another block will probably go on, and later appends can then
  // continue the page. The first block is left to the log, so that a small file takes one page.
  if start == 0 and offset > 0 and offset == @size { return :new_page(end) }
  Block {}.placement(start, end)
}

fn Block.placement(self, start: Int, end: Int) -> Placement {
  require 0 <= start < end <= page_size

  // A write never lands on bytes of the old version, and a new page leaves none of them out.
  claim if result is :after_end_of(page) { page == @page and start >= @length > 0 }
  claim if result is :new_page(length) {
    length >= end and length >= @length and every patch in @patches { length >= patch.end }
  }

  if @length > 0 and start == @length and @patches.is_empty() { return :after_end_of(@page) }
  var length = max(end, @length), patched = end - start
  for patch in @patches {
    length = max(length, patch.end)
    patched += patch.size()
  }

  if end - start <= max_patch_size and @patches.size < max_patches and patched <= page_size {
    :in_log
  } else {
    :new_page(length)
  }
}
