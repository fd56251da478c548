// A log is a chain of pages that begins at its owner's home page. The first word of that page is
// the end marker, and nothing past the marker counts. Every other page begins with this header:
//
//     byte 0                           8       12                  16
//          where the page before ends  home    place in the chain
//
// The links point backward, so the marker alone says what the log is. Storing that one word can add
// any number of entries and pages, or swap the whole chain for another. A word that names the home
// page also says where the entries start there, so a new log can lie beside the old one.

import ../memory { Memory, page_size, word_size }
import ./entries { Entry, Page, header_size }

pub const first_entry_at = 16

// Stores bytes and waits until they're safe. All of the file system's writes go through here.
pub fn persist(page: Page, at: Int, bytes: [u8]) {
  require not bytes.is_empty()
  claim Memory.store(page, at, bytes) returned _ and Memory.store.calls.size == 1
  claim after Memory.store(stored_page, stored_at, stored) returned _ {
    Memory.flush(stored_page, stored_at, stored.size) returned _
  }

  Memory.store(page, at, bytes)
  Memory.flush(page, at, bytes.size)
}

// One word, so that it changes whole.
pub fn persist_word(page: Page, at: Int, word: u64) {
  require at % word_size == 0

  var bytes = [u8(0); word_size]
  bytes.store_le64(0, word)
  persist(page, at, bytes)
}

pub fn load_word(page: Page, at: Int) -> u64 {
  var bytes = [u8(0); word_size]
  Memory.load(page, at, edit bytes)
  bytes.load_le64(0)
}

// Loads a word that commits something. If its writer was stopped without a power failure, it may
// not have been flushed, and what's built on it mustn't outlast it.
pub fn load_settled_word(page: Page, at: Int) -> u64 {
  Memory.flush(page, at, word_size)
  load_word(page, at)
}

// Where a page's entries end. In a home page, they start `skipped` bytes after `first_entry_at`.
pub data Position { page: Page, at: u16, skipped: u16 = 0 }

pub fn Position.word(self) -> u64 { (u64(@page) << 32) | (u64(@skipped) << 16) | u64(@at) }

pub fn Position.of_word(word: u64) -> Position {
  claim result.word() == word

  Position { page: u32(word >> 32), at: u16.wrap(word), skipped: u16.wrap(word >> 16) }
}

// The part of a page that a log's entries take.
pub data Span { start: u16, end: u16 }

pub spec fn Span.has(self, at: Int) -> Bool { @start <= at < @end }

pub const empty_span = Span { start: first_entry_at, end: first_entry_at }

pub fn Position.of_span(page: Page, span: Span) -> Position {
  Position { page, at: span.end, skipped: span.start - first_entry_at }
}

// Returns none if no entries could lie there.
pub fn Position.span(self) -> Span? {
  start = first_entry_at + Int(@skipped)
  if start > @at or @at > page_size or (@at | @skipped) % header_size != 0 { return none }
  Span { start: u16(start), end: @at }
}

// A marker names the span that it was made from.
pub proof fn marker_reads_back(home: Page, span: Span) {
  require first_entry_at <= span.start <= span.end <= page_size
  require span.start % header_size == 0, span.end % header_size == 0

  claim Position.of_word(Position.of_span(home, span).word()).page == home
  claim Position.of_word(Position.of_span(home, span).word()).span() == span
}

// This is the commit.
pub fn set_marker(home: Page, end: Position) {
  claim persist(home, 0, end.word().le_bytes()) returned _ and persist.calls.size == 1

  persist_word(home, 0, end.word())
}

// Entries that lie together in one page. If `at` is 0, `bytes` begin with the page's header.
pub data Run { page: Page, at: Int, bytes: List<u8> }

pub fn Run.entry_bytes(self) -> [u8] { @bytes[max(first_entry_at - @at, 0)..] }

// What's known of a log without reading it. `pages` leaves out the home page.
pub type Log {
  pub readonly home: Page,
  pub readonly end: Position,
  pub readonly home_span: Span,
  pub readonly pages: List<Page> = [],
  pub readonly entry_bytes: Int = 0,
  shortfalls: u8 = 0,  // How often compacting it has run out of room partway.
}
  claim @home_span.end - @home_span.start <= @entry_bytes and @home_span.start <= @home_span.end
  claim if @end.page == @home { @end.at == @home_span.end }

pub fn Log.empty(home: Page) -> Log { Log.in_home(home, empty_span) }

pub fn Log.in_home(home: Page, span: Span) -> Log {
  require span.start <= span.end
  claim result.home == home and result.home_span == span and result.pages.is_empty()

  Log {
    home,
    end: Position.of_span(home, span),
    home_span: span,
    entry_bytes: span.end - span.start,
  }
}

// A run begins a page or goes on from the log's end. The first may lie anywhere in the home page.
fn Log.is_continued_by(self, run: Run) -> Bool {
  if run.at == 0 {
    return run.page != @home and run.bytes.size >= first_entry_at
  }

  run.page == @end.page and run.at >= first_entry_at and (run.at == @end.at or @entry_bytes == 0)
}

// Takes note of a run that has been committed.
pub fn Log.extend(edit self, run: Run) {
  require @is_continued_by(run)

  // However many pages the log goes on to, all that it has in its home page stays in the span.
  claim every at: Int {
    if (old @home_span).has(at) { @home_span.has(at) }
  }

  claim if run.page == @home {
    every at in run.at..run.at + run.bytes.size { @home_span.has(at) }
  }

  claim @home == old @home
  claim @end.page == run.page and @end.at == run.at + run.bytes.size
  claim @pages == if run.at == 0 { old @pages + [run.page] } else { old @pages }

  end = u16(run.at + run.bytes.size)
  if run.at == 0 {
    @pages.push(run.page)
    @end = Position { page: run.page, at: end }
  } else if run.page == @home {
    @home_span = Span { start: if @entry_bytes == 0 { u16(run.at) } else { @home_span.start }, end }
    @end = Position.of_span(@home, @home_span)
  } else {
    @end.at = end
  }

  @entry_bytes += end - max(run.at, first_entry_at)
}

// Entries that are to follow a log's end. Most drafts have only the `last` run, and one with no
// entries has nothing in that either.
pub type Draft {
  pub readonly home: Page,
  pub readonly end: Position,
  pub readonly earlier: List<Run> = [],
  pub readonly last: Run,
  pub readonly chain_size: Int,
  room: Int,  // What's left of the last page.
}

// Whether each run goes on from `end`, or begins one of the `fresh` pages. The draft then disturbs
// nothing that a log ending at `end` has committed. Its own end is that of its last run.
pub spec fn Draft.lies_after(self, end: Position, fresh: [Page]) -> Bool {
  (every run in @earlier { run.lies_after(end, fresh) })
    and @last.lies_after(end, fresh)
    and @end.page == @last.page
    and @end.at == @last.at + @last.bytes.size
}

// Whether all that the draft would store is in the `fresh` pages.
pub spec fn Draft.lies_in(self, fresh: [Page]) -> Bool {
  (every run in @earlier { fresh.has(run.page) })
    and (fresh.has(@last.page) or (@last.bytes.is_empty() and @room == 0))
}

spec fn Run.lies_after(self, end: Position, fresh: [Page]) -> Bool {
  (@page == end.page and @at == end.at) or (@at == 0 and fresh.has(@page))
}

// What it takes to add to a log.
pub type Tail { pub readonly home: Page, pub readonly end: Position, chain_size: Int }

pub fn Log.tail(self) -> Tail { Tail { home: @home, end: @end, chain_size: @pages.size } }

pub fn Log.draft(self) -> Draft { @tail().draft() }

pub inline fn Tail.draft(self) -> Draft {
  last = Run { page: @end.page, at: @end.at, bytes: [] }
  Draft { home: @home, end: @end, last, chain_size: @chain_size, room: page_size - Int(@end.at) }
}

pub spec fn Draft.runs(self) -> [Run] {
  if @last.bytes.is_empty() { @earlier } else { @earlier + [@last] }
}

pub inline fn Draft.each_run(self, visit: fn(Run)) {
  for run in @earlier { visit(run) }
  if not @last.bytes.is_empty() { visit(@last) }
}

// A draft of a whole new log. It leaves the home page empty, since the old log may be using that.
pub fn Draft.replacing(home: Page) -> Draft { Draft { ..Log.empty(home).draft(), room: 0 } }

// A draft of a whole new log that's `bytes` in `span` of the home page.
pub fn Draft.in_home(home: Page, span: Span, take bytes: List<u8>) -> Draft {
  require bytes.size == span.end - span.start
  claim result.home == home and result.end == Position.of_span(home, span)
  claim result.earlier.is_empty() and result.last == Run { page: home, at: span.start, bytes }

  var draft = Log.in_home(home, span).draft()
  draft.last = Run { page: home, at: span.start, bytes }
  draft
}

// A compacted log needs at least `fewest` pages, beside its home. An entry can't be split between
// pages, so it may need up to twice that, and it takes a copy of the log to find out. So each
// shortfall adds a sixteenth to the `margin`, which has to be free too before the next try.
pub data Room { fewest: Size, margin: Size }

pub fn Log.room_to_compact(self, live_bytes: Int) -> Room {
  fewest = live_bytes.ceil_div(page_size - first_entry_at)
  Room { fewest, margin: fewest * @shortfalls / 16 }
}

pub fn Log.note_shortfall(edit self) { @shortfalls = min(@shortfalls + 1, 15) }

// Adds an entry, with a page from `new_page` if it doesn't fit in the last one.
pub inline fn Draft.add<E>(edit self, entry: Entry, new_page: fn() -> Page fails E) fails E {
  @make_room(entry.size(), new_page)
  entry.encode(edit @last.bytes)
}

// Does the same for link entries that are already encoded.
pub fn Draft.add_links<E>(edit self, stored: [u8], new_page: fn() -> Page fails E) fails E {
  var at = 0
  while at < stored.size {
    size = entries.stored_size(entries.stored_name(stored[at..]).size)
    @make_room(size, new_page)
    @last.bytes.extend(stored[at..at + size])
    at += size
  }
}

inline fn Draft.make_room<E>(edit self, size: Int, new_page: fn() -> Page fails E) fails E {
  if size > @room { @begin_page(new_page()) }

  // This is enough for a second entry, as a rule.
  if @last.bytes.is_empty() { @last.bytes.reserve(size + 96) }
  @end.at += u16(size)
  @room -= size
}

fn Draft.begin_page(edit self, page: Page) {
  @chain_size += 1
  var header = List<u8>()
  header.put_le64(@end.word())
  header.put_le32(@home)
  header.put_le32(u32(@chain_size))
  full = replace(edit @last, Run { page, at: 0, bytes: header })
  if not full.bytes.is_empty() { @earlier.push(full) }
  @end = Position { page, at: first_entry_at }
  @room = page_size - first_entry_at
}

pub spec fn Draft.has_run(self, page: Int, at: Int, bytes: [u8]) -> Bool {
  (any run in @earlier { run.page == page and run.at == at and run.bytes == bytes })
    or (@last.page == page and @last.at == at and @last.bytes == bytes)
}

// Makes the entries safe. They still don't count until the marker is moved to `end`.
pub fn Draft.stage(self) {
  claim every persist(page, at, bytes) returned _ { @has_run(page, at, bytes) }
  claim every run in @earlier { persist(run.page, run.at, run.bytes) returned _ }
  claim @last.bytes.is_empty() or persist(@last.page, @last.at, @last.bytes) returned _

  for run in @earlier { persist(run.page, run.at, run.bytes) }
  if not @last.bytes.is_empty() { persist(@last.page, @last.at, @last.bytes) }
}

// Returns what a log has committed, oldest first, or none if its chain is damaged. Each page names
// its owner and its place, so a chain that loops or strays into another is refused at once. The
// marker has to be settled already.
pub fn read(home: Page, page_count: Int) -> List<Run>? {
  var runs = List<Run>(), end = Position.of_word(load_word(home, 0)), place: Int? = none
  while end.page != home {
    if end.page >= page_count or end.skipped != 0 { return none }
    run = read_run(end.page, 0, try end.span()?.end)
    found = Int(run.bytes.load_le32(12))
    if run.bytes.load_le32(8) != home or (place is not none and place != found) { return none }
    place = found - 1
    end = Position.of_word(run.bytes.load_le64(0))
    runs.push(run)
  }

  if place is not none and place != 0 { return none }
  span = try end.span()
  runs.push(read_run(home, span.start, span.end))
  runs.reverse()
  runs
}

fn read_run(page: Page, start: Int, end: Int) -> Run {
  var bytes = List.filled(end - start, u8(0))
  Memory.load(page, start, edit bytes)
  Run { page, at: start, bytes }
}
