// What a batch's steps have made of one file, kept in ordinary memory until they've all been tried.
// It never copies the file's index, so a step takes no longer in a large file than in a small one.

import sorted { SortedMap }
import ../memory { page_size }
import ./entries { Page }
import ./nodes { FileNode }

// A file as it's committed.
pub data Original { home: Page, file: FileNode }

// The first `kept` bytes of the original and then zeros, with the parts laid over them.
pub type Edits {
  pub readonly original: Original? = none,
  pub readonly kept: Size = 0,
  pub readonly size: Size = 0,

  // A block has at most one part, so it's stored by one write however many steps changed it.
  pub readonly parts: SortedMap<Int, Part> = SortedMap(),
}

// A block's bytes, from `start` in that block on.
pub data Part { start: Size, bytes: List<u8> }

pub fn Part.end(self) -> Int { @start + @bytes.size }

// Edits mean this: each byte of the file, if the original's are `base`.
spec fn Edits.byte(self, base: [u8], position: Int) -> u8 {
  at = position % page_size
  if @parts.get(position - at) is some(part) and part.start <= at < part.start + part.bytes.size {
    return part.bytes[at - part.start]
  }

  if position < @kept { base.get(position) else 0 } else { 0 }
}

// Whether every read of the original so far gave what `base` has there.
spec fn reads_match(base: [u8]) -> Bool {
  every FileNode.read(_, _, offset, into) returned _ { appears_at(base, into, offset) }
}

// Nothing lies past the end of its block or of the file.
spec fn Edits.is_sound(self) -> Bool {
  @parts.is_valid()
    and @kept <= @size
    and (@kept == 0 or @original is not none)
    and every block: Int {
      if @parts.get(block) is some(part) {
        block >= 0
          and block % page_size == 0
          and part.start + part.bytes.size <= min(page_size, @size - block)
      }
    }
}

// A new file, which is empty.
pub fn Edits.new() -> Edits {
  claim result.is_sound() and result.size == 0

  Edits {}
}

pub fn Edits.of(take original: Original) -> Edits {
  claim result.is_sound() and result.size == (old original).file.size()
  claim every base: List<u8> {
    every position in 0..min(result.size, base.size) {
      result.byte(base, position) == base[position]
    }
  }

  size = original.file.size()
  Edits { original, kept: size, size }
}

// Whether some of the original has been cut off.
pub fn Edits.is_cut(self) -> Bool { @original is some(original) and @kept < original.file.size() }

pub fn Edits.is_unchanged(self) -> Bool { not @is_cut() and @size == @kept and @parts.is_empty() }

// Fills `into` with the bytes from `offset` on. Those past the end of the file are zeros.
pub fn Edits.read(self, offset: Size, edit into: [u8]) {
  claim every base: List<u8> {
    if @is_sound() and reads_match(base) {
      every n, byte in into { byte == @byte(base, offset + n) }
    }
  }

  var done = 0
  while done < into.size {
    invariant every base: List<u8> {
      if @is_sound() and reads_match(base) {
        every n in 0..done { into[n] == @byte(base, offset + n) }
      }
    }

    start = (offset + done) % page_size
    end = min(done + page_size - start, into.size)
    @read_block(offset + done - start, start, edit into[done..end])
    done = end
  }
}

fn Edits.read_block(self, block: Size, start: Size, edit into: [u8]) {
  require block % page_size == 0, start + into.size <= page_size
  claim every base: List<u8> {
    if @is_sound() and reads_match(base) {
      every n, byte in into { byte == @byte(base, block + start + n) }
    }
  }

  kept = (@kept - block - start).clamp(0, into.size)
  if kept > 0 and @original is some(Original { home, file }) {
    file.read(home, block + start, edit into[..kept])
  }

  into[kept..].fill(0)
  part = @parts.get(block) else return
  (from, to) = (max(start, part.start), min(start + into.size, part.end()))
  if from < to {
    into[from - start..to - start].copy_from(part.bytes[from - part.start..to - part.start])
  }
}

// Whether the file has these bytes at `offset`.
pub fn Edits.has(self, offset: Size, bytes: [u8]) -> Bool {
  claim every base: List<u8> {
    if @is_sound() and reads_match(base) {
      result
        == (offset + bytes.size <= @size
          and every n, byte in bytes { byte == @byte(base, offset + n) })
    }
  }

  if bytes.size > @size - offset { return false }
  var found = List.filled(bytes.size, u8(0))
  @read(offset, edit found)
  found == bytes
}

// Whether this is `before` with `bytes` written at `offset`, and nothing else changed.
spec fn Edits.has_written(self, before: Edits, base: [u8], offset: Int, bytes: [u8]) -> Bool {
  every position: Size {
    @byte(base, position) == (bytes.get(position - offset) else before.byte(base, position))
  }
}

pub fn Edits.write(edit self, offset: Size, bytes: [u8]) {
  claim if (old self).is_sound() {
    @is_sound()
      and @size == if bytes.is_empty() { old @size } else { max(old @size, offset + bytes.size) }
  }

  claim every base: List<u8> {
    if (old self).is_sound() and reads_match(base) { @has_written(old self, base, offset, bytes) }
  }

  var done = 0
  while done < bytes.size {
    invariant if (old self).is_sound() {
      @is_sound() and @size == if done == 0 { old @size } else { max(old @size, offset + done) }
    }

    // So far, just the bytes that are done have been written.
    invariant every base: List<u8> {
      if (old self).is_sound() and reads_match(base) {
        @has_written(old self, base, offset, bytes[..done])
      }
    }

    start = (offset + done) % page_size
    end = min(done + page_size - start, bytes.size)
    @write_block(offset + done - start, start, bytes[done..end])
    done = end
  }
}

// The block's part grows to cover these bytes too, and any that lie between.
fn Edits.write_block(edit self, block: Size, start: Size, bytes: [u8]) {
  require block % page_size == 0, start + bytes.size <= page_size
  claim if (old self).is_sound() {
    @is_sound() and @size == max(old @size, block + start + bytes.size)
  }

  claim every base: List<u8> {
    if (old self).is_sound() and reads_match(base) {
      @has_written(old self, base, block + start, bytes)
    }
  }

  var from = start, to = start + bytes.size
  if @parts.get(block) is some(part) { (from, to) = (min(from, part.start), max(to, part.end())) }
  var merged = List.filled(to - from, u8(0))
  if merged.size > bytes.size { @read_block(block, from, edit merged) }
  merged[start - from..start - from + bytes.size].copy_from(bytes)
  _ = @parts.put(block, Part { start: from, bytes: merged })
  @size = max(@size, block + to)
}

pub fn Edits.resize(edit self, size: Size) {
  claim @size == size and if (old self).is_sound() { @is_sound() }
  claim every base: List<u8>, position: Size {
    if (old self).is_sound() {
      @byte(base, position) == if position < size { (old self).byte(base, position) } else { 0 }
    }
  }

  while @parts.last() is some(last) and last.key + last.value.start >= size {
    invariant if (old self).is_sound() { @is_sound() }
    invariant every base: List<u8> {
      if (old self).is_sound() {
        every position in 0..size { @byte(base, position) == (old self).byte(base, position) }
      }
    }

    _ = @parts.pop_last()
  }

  block = size / page_size * page_size
  if edit @parts.get(block) is some(part) { part.bytes.truncate(size - block - part.start) }
  (@kept, @size) = (min(@kept, size), size)
}

// The original's index would bring back bytes that were cut off, if a part were merged with its
// block. So this moves a cut in a block that has a part to that block's start.
pub fn Edits.cut_between_blocks(edit self) {
  claim if (old self).is_sound() { @is_sound() and @size == old @size }
  claim every base: List<u8>, position: Size {
    if (old self).is_sound() and reads_match(base) {
      @byte(base, position) == (old self).byte(base, position)
    }
  }

  block = @kept / page_size * page_size
  if not @is_cut() or @kept == block or not @parts.has(block) { return }
  var head = List.filled(@kept - block, u8(0))
  @read_block(block, 0, edit head)
  @write_block(block, 0, head)
  @kept = block
}

// The file's contents, if it's no larger than `limit` and every byte is in a part.
pub fn Edits.whole(self, limit: Size) -> List<u8>? {
  if @size > limit or @kept > 0 { return none }
  var contents = List<u8>()
  for (_, part) in @parts.pairs() { contents.extend(part.bytes) }
  if contents.size == @size { contents } else { none }
}
