// A file's index, which says where in memory each of its bytes is. It's rebuilt from the log.

part proofs/blocks

import ../memory { Memory, is_from, loads_match, page_size }
import ./entries { Page, header_size, stored_size }
import ./folding { Folded }
import ./logs { Span }

// Larger writes get a page of their own, so that compacting a log doesn't copy them.
pub const max_patch_size = 1024

// A read has to look at each of its block's patches, so after this many they're merged into a page.
// Merging flushes 64 lines, which adds two to the average write.
pub const max_patches = 32

// A block that isn't here is all zeros.
pub type FileIndex {
  pub readonly size: Size = 0,

  // The blocks from the start of the file, as far as they were written in order.
  leading: List<Block> = [],

  scattered: Map<Int, Block> = Map(),  // The rest, by their offsets.
  block_log_bytes: Int = 0,            // The total of the blocks' `log_bytes`.

  // The total of the blocks' `folded`, and an entry for the file's size.
  pub readonly folded: Folded = Folded { log_bytes: header_size },
}

pub fn FileIndex.new() -> FileIndex {
  claim result.is_sound()
    and result.size == 0
    and every position: Size { result.source(position) is none }
  claim every page: Int {
    every at: Int { not result.ends_by(page, at) }
  }

  FileIndex {}
}

// The first `length` bytes of `page` and then zeros, with the patches laid over them, oldest first.
// If `length` is 0, there's no page.
type Block { page: Page = 0, length: u16 = 0, patches: List<Patch> = [] }

// Bytes `start` to `end` of a block, which are stored in the log, at `at` in `page`.
pub data Patch { start: u16, end: u16, page: Page, at: u16 }

pub fn Patch.size(self) -> Int { Int(@end) - @start }

// An index means this: the address in memory of each byte of the file, or none for a zero.
pub spec fn FileIndex.source(self, position: Int) -> Int? {
  @block_at(position / page_size * page_size).source(position % page_size)
}

spec fn Block.source(self, at: Int) -> Int? { patched(@patches, at) else @in_page(at) }

spec fn Block.in_page(self, at: Int) -> Int? {
  if at < @length { @page * page_size + at } else { none }
}

// The newest patch that covers a byte has it.
spec fn patched(patches: [Patch], at: Int) -> Int? {
  claim (result is none) == every patch in patches { not (patch.start <= at < patch.end) }

  patch = patches.last() else return none
  if patch.start <= at < patch.end { return patch.page * page_size + patch.at + at - patch.start }
  patched(patches[..patches.size - 1], at)
}

spec fn FileIndex.block_at(self, offset: Int) -> Block {
  if 0 <= offset < @leading.size * page_size { return @leading[offset / page_size] }
  @scattered.get(offset) else Block {}
}

// Each block is kept in one place, and nothing lies past the end of its block or of the file.
pub spec fn FileIndex.is_sound(self) -> Bool {
  (@leading.size - 1) * page_size < @size
    and (every n, block in @leading { block.fits(@size - n * page_size) })
    and every offset, block in @scattered {
      offset % page_size == 0
        and @leading.size * page_size <= offset < @size
        and block.fits(@size - offset)
    }
}

spec fn Block.fits(self, room: Int) -> Bool {
  @length <= min(room, page_size)
    and every patch in @patches { patch.start < patch.end <= min(room, page_size) }
}

// How many blocks have this page.
pub spec fn FileIndex.uses(self, page: Page) -> Int {
  @leading.count(block => block.has_page(page))
    + @scattered.values().count(block => block.has_page(page))
}

spec fn Block.has_page(self, page: Page) -> Bool { @length > 0 and @page == page }

// What an entry of a file's log says, with a patch's bytes left where they're stored.
pub type Piece = block(Size, Page, u16) | patch(Size, Patch) | resize(Size)

// Where a byte is after this piece, given where it was before.
pub spec fn Piece.source(self, position: Int, before: Int?) -> Int? {
  match self {
    :block(offset, page, length) => if not (offset <= position < offset + page_size) {
      before
    } else if position < offset + length {
      page * page_size + position - offset
    } else {
      none
    }
    :patch(offset, patch) => if offset + patch.start <= position < offset + patch.end {
      patch.page * page_size + patch.at + position - offset - patch.start
    } else {
      before
    }
    :resize(size) => if position < size { before } else { none }
  }
}

pub spec fn Piece.file_size(self, before: Int) -> Int {
  match self {
    :block(offset, _, length) => max(before, offset + length)
    :patch(offset, patch) => max(before, offset + patch.end)
    :resize(size) => size
  }
}

pub spec fn Piece.is_sound(self) -> Bool {
  match self {
    :block(offset, _, length) => offset % page_size == 0 and 0 < length <= page_size
    :patch(offset, patch) => offset % page_size == 0 and patch.start < patch.end <= page_size
    :resize(_) => true
  }
}

// Whether this index is `before` with just the change that `piece` describes.
pub spec fn FileIndex.follows(self, before: FileIndex, piece: Piece) -> Bool {
  @is_sound() and @size == piece.file_size(before.size) and every position: Size {
    @source(position) == piece.source(position, before.source(position))
  }
}

// The same, for several pieces in turn.
pub spec fn FileIndex.follows_all(self, before: FileIndex, pieces: [Piece]) -> Bool {
  @is_sound() and @size == size_after(pieces, before.size) and every position: Size {
    @source(position) == source_after(pieces, position, before.source(position))
  }
}

pub spec fn source_after(pieces: [Piece], position: Int, first: Int?) -> Int? {
  piece = pieces.last() else return first
  piece.source(position, source_after(pieces[..pieces.size - 1], position, first))
}

pub spec fn size_after(pieces: [Piece], first: Int) -> Int {
  piece = pieces.last() else return first
  piece.file_size(size_after(pieces[..pieces.size - 1], first))
}

fn FileIndex.block(self, offset: Size) -> edit Block? {
  n = offset / page_size
  if n < @leading.size { return @leading[n] }
  if @scattered.is_empty() { none } else { @scattered.get(offset) }
}

fn FileIndex.block_or_new(edit self, offset: Size) -> edit Block {
  n = offset / page_size
  if n == @leading.size and @scattered.is_empty() {
    if n == 0 { @leading.reserve_exact(1) }  // Most files have only the one.
    @leading.push(Block {})
  }

  if n < @leading.size { @leading[n] } else { @scattered.get_or_insert(offset, Block {}) }
}

// The size of the entries that still describe this block.
fn Block.log_bytes(self) -> Int {
  claim (result == 0) == (@length == 0 and @patches.is_empty())

  Int(@length > 0) * header_size + @patches.sum(patch => stored_size(patch.size()))
}

inline fn Block.folded(self) -> Folded {
  if @length > 0 { Folded.of_paged_block() } else { Folded.of_patches(@log_bytes()) }
}

// The size of the shortest log that describes the file.
pub fn FileIndex.log_bytes(self) -> Int { @block_log_bytes + Int(@size > 0) * header_size }

// What that log says.
pub fn FileIndex.live_pieces(self) -> List<Piece> {
  // Replaying them gives a file of the same size, with the same bytes.
  claim if @is_sound() {
    @follows_all(FileIndex(), result) and every piece in result { piece.is_sound() }
  }

  var pieces = List<Piece>()
  pieces.reserve(@leading.size + @scattered.size + 1)
  for n, block in @leading {
    invariant if @is_sound() {
      are_within(pieces, @size) and every position: Size {
        source_after(pieces, position, none)
          == if position < n * page_size { @source(position) } else { none }
      }
    }

    block.add_pieces(n * page_size, edit pieces)
  }

  for offset, block in @scattered {
    invariant if @is_sound() {
      are_within(pieces, @size) and every position: Size {
        source_after(pieces, position, none)
          == if _rest.has(position / page_size * page_size) { none } else { @source(position) }
      }
    }

    block.add_pieces(offset, edit pieces)
  }

  if @size > 0 { pieces.push(:resize(@size)) }
  pieces
}

spec fn are_within(pieces: [Piece], size: Int) -> Bool {
  (size > 0 or pieces.is_empty()) and every piece in pieces { piece.is_sound() }
}

inline fn Block.add_pieces(self, offset: Size, edit pieces: List<Piece>) {
  claim if @fits(page_size)
      and offset % page_size == 0
      and (every piece in old pieces { piece.is_sound() }) {
    every piece in pieces { piece.is_sound() }
  }

  claim if @fits(page_size) {
    every position: Size {
      before = source_after(old pieces, position, none)
      after = source_after(pieces, position, none)
      if offset <= position < offset + page_size {
        before is not none or after == @source(position - offset)
      } else {
        after == before
      }
    }
  }

  if @length > 0 { pieces.push(:block(offset, @page, @length)) }
  for n, patch in @patches {
    invariant if @fits(page_size) {
      every position: Size {
        before = source_after(old pieces, position, none)
        after = source_after(pieces, position, none)
        at = position - offset
        if 0 <= at < page_size {
          before is not none or after == (patched(@patches[..n], at) else @in_page(at))
        } else {
          after == before
        }
      }
    }

    pieces.push(:patch(offset, patch))
  }
}

// The next three methods apply an entry, and add the data pages that it frees to `freed`.

pub fn FileIndex.set_block(
  edit self,
  offset: Size,
  page: Page,
  length: u16,
  edit freed: List<Page>,
) {
  spec piece = Piece.block(offset, page, length)
  claim if (old self).is_sound() and piece.is_sound() { @follows(old self, piece) }

  // The block's old page is freed, unless it's the one that's being continued.
  claim if (old self).is_sound() and piece.is_sound() {
    every other: Page {
      is_new = other == page and not (old self).block_at(offset).has_page(page)
      @uses(other) + freed.count_of(other)
        == (old self).uses(other) + (old freed).count_of(other) + Int(is_new)
    }
  }

  old_block = replace(edit @block_or_new(offset), Block { page, length })
  if old_block.length > 0 and old_block.page != page { freed.push(old_block.page) }
  @block_log_bytes += header_size - old_block.log_bytes()
  @folded.update(old_block.folded(), Folded.of_paged_block())
  @size = max(@size, offset + length)
}

// Returns false if the block has too many patches, which only a damaged log can cause.
pub fn FileIndex.add_patch(edit self, offset: Size, patch: Patch) -> Bool {
  spec piece = Piece.patch(offset, patch)
  claim if (old self).is_sound() and piece.is_sound() { @follows(old self, piece) }
  claim every page: Page { @uses(page) == (old self).uses(page) }

  @size = max(@size, offset + patch.end)
  edit block = @block_or_new(offset)
  folded_before = block.folded()
  growth = block.add_patch(patch)
  has_room = block.patches.size <= max_patches
  if block.length == 0 { @folded.update(folded_before, block.folded()) }
  @block_log_bytes += growth
  has_room
}

// Drops the patches that the new one covers. Returns how much `log_bytes` grows.
inline fn Block.add_patch(edit self, patch: Patch) -> Int {
  claim @page == old @page and @length == old @length
  claim every room: Int {
    if (old self).fits(room) and patch.start < patch.end <= min(room, page_size) { @fits(room) }
  }

  claim every at in 0..page_size { patched(@patches, at) == patched(old @patches + [patch], at) }

  var kept = 0, growth = stored_size(patch.size())
  for n in 0..@patches.size {
    invariant kept <= n
      and @patches.size == old @patches.size
      and @patches[n..] == old @patches[n..]
    invariant @patches[..kept]
      == old @patches[..n].filter(older => older.start < patch.start or older.end > patch.end)

    older = @patches[n]
    if older.start < patch.start or older.end > patch.end {
      @patches[kept] = older
      kept += 1
    } else {
      growth -= stored_size(older.size())
    }
  }

  @patches.truncate(kept)
  @patches.push(patch)
  prove every at in 0..page_size {
    patched(@patches, at) == patched(old @patches + [patch], at)
  } by {
    covered_patches_are_dead(old @patches, patch, at)
  }

  growth
}

pub fn FileIndex.resize(edit self, size: Size, edit freed: List<Page>) {
  claim if (old self).is_sound() { @follows(old self, :resize(size)) }
  claim if (old self).is_sound() {
    every page: Page {
      @uses(page) + freed.count_of(page) == (old self).uses(page) + (old freed).count_of(page)
    }
  }

  offsets = @offsets_from(size / page_size * page_size)
  for n, offset in offsets {
    invariant if (old self).is_sound() {
      every page: Page {
        @uses(page) + freed.count_of(page) == (old self).uses(page) + (old freed).count_of(page)
      }
    }

    invariant if (old self).is_sound() { @is_sound() }
    invariant if (old self).is_sound() {
      every other, _ in @scattered {
        (old @scattered).has(other) and (other < size or not offsets[..n].has(other))
      }
    }

    invariant if (old self).is_sound() {
      every other in offsets[..n] { @block_at(other).fits(max(size - other, 0)) }
    }

    invariant if (old self).is_sound() {
      every position in 0..size { @source(position) == (old self).source(position) }
    }

    edit block = @block(offset) else panic("the offsets are blocks'")
    (before, folded_before) = (block.log_bytes(), block.folded())
    kept = u16(max(size - offset, 0))
    if block.length > 0 and kept == 0 { freed.push(block.page) }
    block.cut(kept)
    after = block.log_bytes()
    @folded.update(folded_before, block.folded())
    @block_log_bytes += after - before
    if after == 0 { @scattered.swap_remove(offset) }
  }

  prove if (old self).is_sound() {
    every block in @leading[min(size.ceil_div(page_size), @leading.size)..] { block.length == 0 }
  }

  @leading.truncate(size.ceil_div(page_size))
  @size = size
}

inline fn Block.cut(edit self, kept: u16) {
  claim @page == old @page and @length == min(old @length, kept)
  claim every room: Int {
    if (old self).fits(room) { @fits(min(room, kept)) }
  }

  claim every at in 0..kept { patched(@patches, at) == patched(old @patches, at) }

  @length = min(@length, kept)
  @patches.retain(patch => patch.start < kept)
  for edit patch in @patches { patch.end = min(patch.end, kept) }
  prove @patches == cut_patches(old @patches, kept)
  prove every at in 0..kept { patched(@patches, at) == patched(old @patches, at) } by {
    cutting_keeps_the_rest(old @patches, kept, at)
  }
}

// The offsets of the blocks from `first` on. It searches the range or the Map, whichever is
// smaller, so neither trimming a large file nor emptying a sparse one is slow.
pub fn FileIndex.offsets_from(self, first: Size) -> List<Int> {
  claim if @is_sound() and first % page_size == 0 {
    (every offset in result { offset >= first and offset % page_size == 0 })
      and (every n in first / page_size..@leading.size { result.has(n * page_size) })
      and every offset, _ in @scattered { offset < first or result.has(offset) }
  }

  var offsets = List<Int>()
  for offset in first..@leading.size * page_size by page_size { offsets.push(offset) }

  prove if first % page_size == 0 {
    every n in first / page_size..@leading.size { offsets[n - first / page_size] == n * page_size }
  }

  if (@size - first) / page_size > @scattered.size {
    for offset, _ in @scattered {
      if offset >= first { offsets.push(offset) }
    }
  } else {
    for offset in first..@size by page_size {
      invariant every other, _ in @scattered {
        if first <= other < offset and (other - first) % page_size == 0 { offsets.has(other) }
      }

      if @scattered.has(offset) { offsets.push(offset) }
    }
  }

  offsets
}

// Whether cutting the file to `size` would free a page.
pub fn FileIndex.has_page_from(self, size: Size) -> Bool {
  @offsets_from(size / page_size * page_size)
    .any(offset => offset >= size and @block(offset) is some(block) and block.length > 0)
}

pub fn FileIndex.add_data_pages(self, edit pages: List<Page>) {
  claim every page: Page {
    pages.count_of(page) == (old pages).count_of(page) + @uses(page)
  }

  for block in @leading {
    if block.length > 0 { pages.push(block.page) }
  }

  for _, block in @scattered {
    if block.length > 0 { pages.push(block.page) }
  }
}

// Calls `visit` with each part of a range that lies in one block. It gets the block's offset, and
// where the part starts and ends in that block.
pub inline fn each_part<E>(offset: Size, size: Size, visit: fn(Size, Int, Int) fails E) fails E {
  if size == 0 { return }
  for block in offset / page_size * page_size..offset + size by page_size {
    visit(block, max(offset - block, 0), min(offset + size - block, page_size))
  }
}

// Fills `into` with the bytes from `offset` on. Those past the end of the file are zeros.
pub fn FileIndex.read(self, offset: Size, edit into: [u8]) {
  claim every image: List<u8> {
    if loads_match(image) {
      every n, byte in into { is_from(image, @source(offset + n), byte) }
    }
  }

  var done = 0
  while done < into.size {
    invariant every image: List<u8> {
      if loads_match(image) {
        every n in 0..done { is_from(image, @source(offset + n), into[n]) }
      }
    }

    start = (offset + done) % page_size
    end = min(done + page_size - start, into.size)
    edit part = into[done..end]
    if @block(offset + done - start) is some(block) {
      block.read(start, edit part)
    } else {
      part.fill(0)
    }

    done = end
  }
}

fn Block.read(self, start: Int, edit into: [u8]) {
  claim every image: List<u8> {
    if loads_match(image) {
      every n, byte in into { is_from(image, @source(start + n), byte) }
    }
  }

  in_page = (@length - start).clamp(0, into.size)
  if in_page > 0 { Memory.load(@page, start, edit into[..in_page]) }
  into[in_page..].fill(0)
  for done, patch in @patches {
    invariant every image: List<u8> {
      if loads_match(image) {
        every n, byte in into {
          is_from(image, patched(@patches[..done], start + n) else @in_page(start + n), byte)
        }
      }
    }

    from = max(start, patch.start)
    to = min(start + into.size, patch.end)
    if from < to {
      Memory.load(patch.page, patch.at + (from - patch.start), edit into[from - start..to - start])
    }
  }
}

// Where new bytes for a block can go without touching any that the file still uses.
pub type Placement =
  | in_log
  | after_end_of(Page)  // They continue the block's page, whose rest is unused.
  | new_page(Int)       // This many bytes of the block, old and new, go in another page.

// Whether `page` is a block's, and that only uses the bytes before `at`.
pub spec fn FileIndex.ends_by(self, page: Int, at: Int) -> Bool {
  any offset: Size {
    @block(offset) is some(block) and block.page == page and 0 < block.length <= at
  }
}

pub fn FileIndex.placement(self, offset: Size, start: Int, end: Int) -> Placement {
  claim if result is :after_end_of(page) { @ends_by(page, start) }

  if @block(offset) is some(block) { return block.placement(start, end) }

  // A file that's growing into another block will probably go on, and later appends can then
  // continue the page. The first block is left to the log, so that a small file takes one page.
  if start == 0 and offset > 0 and offset == @size { return :new_page(end) }
  Block {}.placement(start, end)
}

fn Block.placement(self, start: Int, end: Int) -> Placement {
  require 0 <= start < end <= page_size

  // A write never lands on bytes of the old version, and a new page leaves none of them out.
  claim if result is :after_end_of(page) { page == @page and start >= @length > 0 }
  claim if result is :new_page(length) {
    length >= end and length >= @length and every patch in @patches { length >= patch.end }
  }

  if @length > 0 and start == @length and @patches.is_empty() { return :after_end_of(@page) }
  var length = max(end, @length), patched = end - start
  for patch in @patches {
    length = max(length, patch.end)
    patched += patch.size()
  }

  if end - start <= max_patch_size and @patches.size < max_patches and patched <= page_size {
    :in_log
  } else {
    :new_page(length)
  }
}

// What `before` becomes once these bytes have been written where `placement` says.
pub inline fn FileIndex.folded_after(self, before: Folded, offset: Size, size: Size) -> Folded {
  var folded = before
  each_part(offset, size, (block, start, end) => {
    if @block(block) is some(found) {
      if found.length > 0 { return }
      folded.update(found.folded(), found.folded_after(start, end, @placement(block, start, end)))
    } else {
      folded.update(Folded {}, Block {}.folded_after(start, end, @placement(block, start, end)))
    }
  })

  folded
}

// For a block that has no page yet.
fn Block.folded_after(self, start: Int, end: Int, placement: Placement) -> Folded {
  if placement != :in_log { return Folded.of_paged_block() }
  var log_bytes = stored_size(end - start)
  for older in @patches {
    if older.start < start or older.end > end { log_bytes += stored_size(older.size()) }
  }

  Folded.of_patches(log_bytes)
}

// How a block's patches go into `page`, or a new one if that's none. The page has the block's first
// `length` bytes once these `parts` of it have been stored.
pub data Fold { page: Page?, length: u16, parts: List<Span> }

// Whether `page` is a block's, and no read gets these bytes from it. They're past the part that the
// block uses, or else under a patch.
pub spec fn FileIndex.hides(self, page: Int, start: Int, end: Int) -> Bool {
  any offset: Size {
    @block(offset) is some(block)
      and block.page == page
      and block.length > 0
      and (start >= block.length
        or any patch in block.patches { patch.start <= start and end <= patch.end })
  }
}

// Returns none if the block is to stay as it is.
pub fn FileIndex.plan_fold(self, offset: Size) -> Fold? {
  claim if result is some(fold) and fold.page is some(page) {
    every part in fold.parts { @hides(page, part.start, part.end) }
  }

  block = try @block(offset)
  if block.patches.is_empty() or (block.length == 0 and block.folded().new_pages == 0) {
    return none
  }

  var length = block.length, parts = List<Span>()
  for patch in block.patches {
    length = max(length, patch.end)
    if patch.start < block.length { parts.push(Span { start: patch.start, end: patch.end }) }
  }

  if length > block.length { parts.push(Span { start: block.length, end: length }) }
  Fold { page: if block.length > 0 { block.page } else { none }, length, parts }
}
