// What a batch's steps have made of one file, kept in ordinary memory until they've all been tried.
// It never copies the file's index, so a step takes no longer in a large file than in a small one.

import sorted { SortedMap }
import ../memory { page_size }
import ./blocks { each_part }
import ./entries { Page }
import ./nodes { FileNode }

// A file as it's committed.
pub data Original { home: Page, file: FileNode }

// The first `kept` bytes of the original and then zeros, with the parts laid over them.
pub type Edits {
  pub readonly original: Original? = none,
  pub readonly kept: Size = 0,
  pub readonly size: Size = 0,

  // A block has at most one part, so it's stored by one write however many steps changed it.
  pub readonly parts: SortedMap<Int, Part> = SortedMap(),
}

// A block's bytes, from `start` in that block on.
pub data Part { start: Size, bytes: List<u8> }

pub fn Part.end(self) -> Int { @start + @bytes.size }

// A new file, which is empty.
pub fn Edits.new() -> Edits { Edits {} }

pub fn Edits.of(take original: Original) -> Edits {
  size = original.file.size()
  Edits { original, kept: size, size }
}

// Whether some of the original has been cut off.
pub fn Edits.is_cut(self) -> Bool { @original is some(original) and @kept < original.file.size() }

pub fn Edits.is_unchanged(self) -> Bool { not @is_cut() and @size == @kept and @parts.is_empty() }

// Fills `into` with the bytes from `offset` on. Those past the end of the file are zeros.
pub fn Edits.read(self, offset: Size, edit into: [u8]) {
  each_part(offset, into.size, (block, start, end) => {
    @read_block(block, start, edit into[block + start - offset..block + end - offset])
  })
}

fn Edits.read_block(self, block: Size, start: Int, edit into: [u8]) {
  kept = (@kept - block - start).clamp(0, into.size)
  if kept > 0 and @original is some(Original { home, file }) {
    file.read(home, block + start, edit into[..kept])
  }

  into[kept..].fill(0)
  part = @parts.get(block) else return
  (from, to) = (max(start, part.start), min(start + into.size, part.end()))
  if from < to {
    into[from - start..to - start].copy_from(part.bytes[from - part.start..to - part.start])
  }
}

// Whether the file has these bytes at `offset`.
pub fn Edits.has(self, offset: Size, bytes: [u8]) -> Bool {
  if bytes.size > @size - offset { return false }
  var found = List.filled(bytes.size, u8(0))
  @read(offset, edit found)
  found == bytes
}

pub fn Edits.write(edit self, offset: Size, bytes: [u8]) {
  each_part(offset, bytes.size, (block, start, end) => {
    @write_block(block, start, bytes[block + start - offset..block + end - offset])
  })
}

// The block's part grows to cover these bytes too, and any that lie between.
fn Edits.write_block(edit self, block: Size, start: Size, bytes: [u8]) {
  var from = start, to = start + bytes.size
  if @parts.get(block) is some(part) { (from, to) = (min(from, part.start), max(to, part.end())) }
  var merged = List.filled(to - from, u8(0))
  if merged.size > bytes.size { @read_block(block, from, edit merged) }
  merged[start - from..start - from + bytes.size].copy_from(bytes)
  _ = @parts.put(block, Part { start: from, bytes: merged })
  @size = max(@size, block + to)
}

pub fn Edits.resize(edit self, size: Size) {
  while @parts.last() is some(last) and last.key + last.value.start >= size {
    _ = @parts.pop_last()
  }

  block = size / page_size * page_size
  if edit @parts.get(block) is some(part) { part.bytes.truncate(size - block - part.start) }
  (@kept, @size) = (min(@kept, size), size)
}

// The original's index would bring back bytes that were cut off, if a part were merged with its
// block. So this moves a cut in a block that has a part to that block's start.
pub fn Edits.cut_between_blocks(edit self) {
  block = @kept / page_size * page_size
  if not @is_cut() or @kept == block or not @parts.has(block) { return }
  var head = List.filled(@kept - block, u8(0))
  @read_block(block, 0, edit head)
  @write_block(block, 0, head)
  @kept = block
}

// The file's contents, if it's no larger than `limit` and every byte is in a part.
pub fn Edits.whole(self, limit: Size) -> List<u8>? {
  if @size > limit or @kept > 0 { return none }
  var contents = List<u8>()
  for (_, part) in @parts.pairs() { contents.extend(part.bytes) }
  if contents.size == @size { contents } else { none }
}
