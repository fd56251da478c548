// A small file that's written whole is packed. Its log is all in its home page, and has an entry
// for each block in order. If there's room, a last block that isn't full is in the log itself.
// That takes only a few numbers to describe, so such a file needs no index.
//
// Saving it again writes a whole new log beside the old one, and the marker swaps them.

import ../memory { Memory, is_from, line_size, loads_match, page_size }
import ./entries { Entry, Header, Page, has_header, header_size, stored_size }
import ./logs { Span, first_entry_at }

pub const max_pages = 6

// The bytes are in the first `page_count` pages, and any that are left are in the log.
pub data Packed { size: u16, log_start: u16, page_count: u8, pages: [Page; max_pages] }

// Every block but the last is full and has a page, and the log lies inside the home page.
pub spec fn Packed.is_sound(self) -> Bool {
  @page_count <= max_pages
    and @size / page_size <= @page_count <= @block_count()
    and first_entry_at <= @log_start
    and @log_start % header_size == 0
    and @log_end() <= page_size
}

pub spec fn Packed.block_count(self) -> Int { (@size + page_size - 1) / page_size }

// Where the log ends, worked out from the entries that it has.
pub spec fn Packed.log_end(self) -> Int {
  in_log = @size - @page_count * page_size
  @log_start + 16 * @page_count + if in_log > 0 { 16 + (in_log + 15) / 16 * 16 } else { 0 }
}

// The header of the log's entry for block `n`.
spec fn Packed.header(self, n: Int) -> Header {
  length = u16.wrap(min(@size - n * page_size, page_size))
  number = u64.wrap(n * page_size)
  if 0 <= n < min(@page_count, max_pages) {
    Header { tag: entries.block_tag, length, page: @pages[n], number }
  } else {
    Header { tag: entries.patch_tag, length, page: 0, number }
  }
}

// Whether the log has an entry for each block in order, from `at` on in `bytes`.
pub spec fn Packed.has_headers(self, bytes: [u8], at: Int) -> Bool {
  every n in 0..@block_count() { has_header(bytes, at + n * header_size, @header(n)) }
}

// Whether those entries are followed by the rest of `contents`, which has no page.
pub spec fn Packed.has_log(self, bytes: [u8], at: Int, contents: [u8]) -> Bool {
  paged = @page_count * page_size
  @has_headers(bytes, at)
    and (paged >= contents.size
      or appears_at(bytes, contents[paged..], at + (@page_count + 1) * header_size))
}

// The log of a packed file that has none of its bytes there is never longer than this.
const max_short_log = max_pages * header_size

// Lays out a file of `size` bytes with its log clear of `used`, or returns none if it won't fit.
// The caller has to fill in the pages.
pub fn plan(size: Size, used: Span) -> Packed? {
  claim if result is some(packed) {
    packed.size == size
      and packed.is_sound()
      and packed.pages == [0; max_pages]
      and (used.start >= used.end or packed.log_end() <= used.start or packed.log_start >= used.end)
  }

  claim if used.start >= used.end and result is some(packed) { packed.log_start == first_entry_at }

  // A file of up to six pages is always packed if it's new, or if the old log left room.
  claim if size <= 6 * page_size and (used.start >= used.end or leaves_room(used)) {
    result is not none
  }

  if place(size, size / page_size, used) is some(packed) and leaves_room(packed.span()) {
    return packed
  }

  place(size, size.ceil_div(page_size), used)
}

fn place(size: Size, page_count: Size, used: Span) -> Packed? {
  require size / page_size <= page_count

  if page_count > max_pages { return none }
  log_size = log_size_for(size, page_count)
  start = if used.start >= used.end or first_entry_at + log_size <= used.start {
    first_entry_at
  } else {
    max(Int(used.end), first_entry_at).round_up(line_size)
  }

  if start + log_size > page_size { return none }
  Packed {
    size: u16(size),
    log_start: u16(start),
    page_count: u8(page_count),
    pages: [0; max_pages],
  }
}

// Whether the next save could be packed too, whatever its size.
fn leaves_room(span: Span) -> Bool {
  span.start >= first_entry_at + max_short_log
    or Int(span.end).round_up(line_size) + max_short_log <= page_size
}

fn log_size_for(size: Size, page_count: Size) -> Int {
  in_log = size - page_count * page_size
  page_count * header_size + if in_log > 0 { stored_size(in_log) } else { 0 }
}

// The part of the home page that the log takes.
pub fn Packed.span(self) -> Span {
  claim result.start == @log_start and result.end == @log_end()

  Span { start: @log_start, end: u16(@log_start + log_size_for(@size, @page_count)) }
}

pub fn Packed.data_pages(self) -> [Page] { @pages[..@page_count] }

// How many of the bytes are in the pages.
pub fn Packed.paged_size(self) -> Size { min(Int(@size), Int(@page_count) * page_size) }

// Where the rest are in the home page.
pub fn Packed.rest_at(self) -> Int { Int(@log_start) + (Int(@page_count) + 1) * header_size }

// Calls `visit` with the offset, page and length of each block that has a page.
pub inline fn Packed.each_block(self, visit: fn(Size, Page, u16)) {
  for n, page in @data_pages() {
    visit(n * page_size, page, u16(min(@size - n * page_size, page_size)))
  }
}

// Adds the file's whole log to `out`.
pub fn Packed.encode(self, contents: [u8], edit out: List<u8>) {
  require contents.size == @size
  proved require @is_sound()
  spec at = old out.size
  claim out.starts_with(old out) and out.size - at == @log_end() - @log_start
  claim @has_log(out, at, contents)

  spec var done = 0
  @each_block((offset, page, length) => {
    invariant out.starts_with(old out) and out.size == at + done * header_size
    invariant every n in 0..done { has_header(out, at + n * header_size, @header(n)) }

    Entry.block(offset, page, length).encode(edit out)
    spec done += 1
  })

  if @paged_size() < @size {
    Entry.patch(@paged_size(), contents[@paged_size()..]).encode(edit out)
  }
}

// As much of a log as `decode` needs.
pub const head_size = (max_pages + 1) * header_size

// Whether `head` begins this file's log, which takes `span`.
pub spec fn Packed.is_written_at(self, span: Span, head: [u8]) -> Bool {
  @is_sound()
    and span.start == @log_start
    and span.end == @log_end()
    and @has_headers(head, 0)
    and every n in @page_count..max_pages { @pages[n] == 0 }
}

// Reads a log that takes `span` of its home page, and begins with `head`. Returns none unless it's
// a sound log of a packed file.
pub fn decode(span: Span, head: [u8]) -> Packed? {
  claim every written: Packed {
    if written.is_written_at(span, head) { result == written }
  }

  claim if result is some(packed) {
    packed.log_start == span.start and packed.log_end() == span.end
  }

  claim if result is some(packed)
      and first_entry_at <= span.start
      and span.start % header_size == 0
      and span.end <= page_size {
    packed.is_sound()
  }

  var packed = Packed { size: 0, log_start: span.start, page_count: 0, pages: [0; max_pages] }
  while packed.span().end < span.end {
    invariant every n in packed.page_count..max_pages { packed.pages[n] == 0 }
    invariant every written: Packed {
      if written.is_written_at(span, head) {
        packed.page_count <= written.page_count
          and (every n in 0..packed.page_count { packed.pages[n] == written.pages[n] })
          and (packed.size == min(packed.page_count * page_size, written.size)
            or (packed.size == written.size and packed.page_count == written.page_count))
      }
    }

    at = Int(packed.page_count) * header_size
    if packed.size != Int(packed.page_count) * page_size { return none }
    header = try entries.decode_header(try head.slice(at, at + header_size))
    if header.number != packed.size or not (1 <= header.length <= page_size) { return none }
    if header.is_block() and packed.page_count < max_pages {
      packed.pages[packed.page_count] = header.page
      packed.page_count += 1
    } else if not header.is_patch() {
      return none
    }

    packed.size += header.length
  }

  if packed.span() == span { packed } else { none }
}

// The address in memory of one of the file's bytes, or none if that's past its end.
pub spec fn Packed.source(self, home: Page, position: Int) -> Int? {
  if not (0 <= position < @size) { return none }
  n = position / page_size
  if n < min(@page_count, max_pages) { return @pages[n] * page_size + position % page_size }
  home * page_size + @log_start + (@page_count + 1) * header_size + position % page_size
}

// Fills `into` with the bytes from `offset` on.
pub fn Packed.read(self, home: Page, offset: Size, edit into: [u8]) {
  require into.is_empty() or offset + into.size <= @size
  claim every image: List<u8> {
    if @is_sound() and loads_match(image) {
      every n, byte in into { is_from(image, @source(home, offset + n), byte) }
    }
  }

  var done = 0
  while done < into.size {
    (block, start) = ((offset + done) / page_size, (offset + done) % page_size)
    end = min(done + page_size - start, into.size)
    if block < @page_count {
      Memory.load(@pages[block], start, edit into[done..end])
    } else {
      Memory.load(home, @rest_at() + start, edit into[done..end])
    }

    done = end
  }
}
