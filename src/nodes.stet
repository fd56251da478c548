// A node is a file or a directory: its log, and the index of what that log describes. An index only
// changes by `replay`, both after a commit and at startup, so the two can't come to differ.

part proofs/nodes

import ../memory { page_size }
import ./blocks { FileIndex, Patch, Piece }
import ./entries { Entry, Link, Page, link_after }
import ./folding { Folded }
import ./logs { Draft, Log, Position, Room, Run, Span, first_entry_at }
import ./names { DirectoryNames, Names }
import ./packing { Packed }

pub type Node = vacant | file(FileNode) | directory(Directory)

// A file's holder reads its index outside the shard's lock, so that's Frozen. A directory is only
// used under the lock.
pub type FileNode = packed(Packed) | indexed(Frozen<IndexedFile>)

pub data IndexedFile { log: Log, index: FileIndex }
pub data Directory { names: DirectoryNames, log: Box<Log> }

pub fn FileNode.size(self) -> Size {
  match self {
    :packed(packed) => packed.size
    :indexed(file) => file.index.size
  }
}

// Whether this byte of the home page is part of the log.
pub spec fn FileNode.has_log_at(self, at: Int) -> Bool {
  match self {
    :packed(packed) => packed.log_start <= at < packed.log_end()
    :indexed(file) => file.log.home_span.has(at)
  }
}

pub spec fn FileNode.log_end(self, home: Page) -> Position {
  match self {
    :packed(packed) => Position.of_span(home, packed.span())
    :indexed(file) => file.log.end
  }
}

// The part of the home page that the log uses.
pub fn FileNode.home_span(self) -> Span {
  claim every at: Int { result.has(at) == @has_log_at(at) }

  match self {
    :packed(packed) => packed.span()
    :indexed(file) => file.log.home_span
  }
}

// Fills `into` with the bytes from `offset` on, all of which are in the file.
pub fn FileNode.read(self, home: Page, offset: Size, edit into: [u8]) {
  match self {
    :packed(packed) => packed.read(home, offset, edit into)
    :indexed(file) => file.index.read(offset, edit into)
  }
}

pub fn FileNode.with_index(take self, home: Page) -> Frozen<IndexedFile> {
  match take self {
    :packed(packed) => Frozen.of(unpack(home, packed))
    :indexed(file) => file
  }
}

// Gives a packed file the index that its log would.
pub fn unpack(home: Page, packed: Packed) -> IndexedFile {
  claim result.log.home == home and result.log.home_span == packed.span()
  claim if packed.is_sound() {
    result.index.is_sound() and result.index.size == packed.size and every position: Size {
      result.index.source(position) == packed.source(home, position)
    }
  }

  var index = FileIndex(), freed = List<Page>()
  spec var done = 0
  packed.each_block((offset, page, length) => {
    invariant if packed.is_sound() {
      index.is_sound()
        and index.size == min(done * page_size, packed.size)
        and every position: Size {
          index.source(position)
            == if position < done * page_size { packed.source(home, position) } else { none }
        }
    }

    index.set_block(offset, page, length, edit freed)
    spec done += 1
  })

  if packed.paged_size() < packed.size {
    end = u16(packed.size - packed.paged_size())
    _ = index.add_patch(packed.paged_size(), Patch {
      start: 0,
      end,
      page: home,
      at: u16(packed.rest_at()),
    })
  }

  IndexedFile { log: Log.in_home(home, packed.span()), index }
}

// Whether `run` is the whole log that `Packed.encode` gives for these contents.
pub spec fn is_packed_run(packed: Packed, contents: [u8], run: Run) -> Bool {
  packed.is_sound()
    and contents.size == packed.size
    and run.at == packed.log_start
    and run.at + run.bytes.size == packed.log_end()
    and packed.has_log(run.bytes, 0, contents)
}

// Replaying a packed file's log finds each byte where the layout has it.
pub proof fn packed_log_means_its_layout(packed: Packed, contents: [u8], run: Run, position: Size) {
  require is_packed_run(packed, contents, run)
  claim blocks.size_after(pieces_of(run), 0) == packed.size
  claim blocks.source_after(pieces_of(run), position, none) == packed.source(run.page, position)

  packed_run_decodes(packed, contents, run, packed.block_count())
  packed_pieces_mean(packed, run.page, packed.block_count(), position)
}

fn IndexedFile.empty(home: Page) -> IndexedFile {
  IndexedFile { log: Log.empty(home), index: FileIndex() }
}

// Builds a file's index from its whole log, or returns none if that's damaged.
pub fn index_runs(home: Page, runs: [Run]) -> IndexedFile? {
  claim if result is some(file) {
    file.index.follows_all(FileIndex(), runs.flat_map(pieces_of))
  }

  var file = IndexedFile.empty(home), freed = List<Page>()
  for n, run in runs {
    invariant file.index.follows_all(FileIndex(), runs[..n].flat_map(pieces_of))

    spec before = file.index
    if not file.replay(run, edit freed) { return none }
    proof blocks.following_joins(
      FileIndex(),
      before,
      file.index,
      runs[..n].flat_map(pieces_of),
      pieces_of(run),
    )
  }

  file
}

// Rebuilds a node from its whole log, or returns none if that's damaged.
pub fn from_runs(link: Link, runs: [Run]) -> Node? {
  claim if result is some(node) {
    match link.kind {
      :file => node is :file(:indexed(file))
        and file.index.follows_all(FileIndex(), runs.flat_map(pieces_of))
      :directory => node is :directory(directory)
        and directory.names.is_sound()
        and every name: List<u8> {
          directory.names.meaning(name) == link_after_runs(runs, name, none)
        }
    }
  }

  if link.kind == :directory {
    var directory = Directory { log: Box.of(Log.empty(link.home)), names: Names() }
    for run in runs {
      if not (has_sound_names(run) and directory.replay(run)) { return none }
    }

    return :directory(directory)
  }

  :file(:indexed(Frozen.of(try index_runs(link.home, runs))))
}

// The node whose whole log is `draft`.
pub fn from_draft(link: Link, draft: Draft) -> Node {
  var node = from_runs(link, []) else panic("an empty log is sound"), freed = List<Page>()
  node.apply(draft, edit freed)
  node
}

// Replays runs that this volume has just written, and adds the data pages that they free to
// `freed`.
pub fn Node.apply(edit self, draft: Draft, edit freed: List<Page>) {
  claim (old self).leads_to(self, draft.runs())
  claim if old self is :file(:packed(packed)) and unpack(draft.home, packed) returns unpacked {
    Node.file(:indexed(Frozen.of(unpacked))).leads_to(self, draft.runs())
  }

  if self is :file(:packed(packed)) {
    self = :file(:indexed(Frozen.of(unpack(draft.home, packed))))
  }

  spec first = self
  spec var done: [Run] = []
  draft.each_run(run => {
    invariant done.is_prefix_of(draft.runs())
    invariant first.leads_to(self, done)

    spec previous = self
    @replay(run, edit freed)
    proof leading_joins(first, previous, self, done, run)
    spec done = done + [run]
  })
}

inline fn Node.replay(edit self, run: Run, edit freed: List<Page>) {
  claim (old self).leads_to(self, [run])

  is_sound = match edit self {
    :file(:indexed(frozen)) => frozen.edit_value(file => file.replay(run, edit freed))
    :directory(directory) => directory.replay(run)
    :vacant | :file(:packed(_)) => false
  }

  if not is_sound { panic("a change only writes sound entries") }
}

// Whether `later` has the index that these runs make of this node's.
pub spec fn Node.leads_to(self, later: Node, runs: [Run]) -> Bool {
  match self {
    :file(:indexed(before)) if before.index.is_sound() => later is :file(:indexed(after))
      and after.index.follows_all(before.index, runs.flat_map(pieces_of))
    :directory(before) if before.names.is_sound() => later is :directory(after)
      and after.names.is_sound()
      and every name: List<u8> {
        after.names.meaning(name) == link_after_runs(runs, name, before.names.meaning(name))
      }
    else => true
  }
}

spec fn stored_entries(run: Run) -> [u8] {
  run.bytes[min(max(first_entry_at - run.at, 0), run.bytes.size)..]
}

spec fn link_after_runs(runs: [Run], name: [u8], first: Link?) -> Link? {
  run = runs.last() else return first
  link_after(stored_entries(run), name, link_after_runs(runs[..runs.size - 1], name, first))
}

pub fn Node.as_directory(self) -> edit Directory {
  :directory(directory) = edit self else panic("the caller checked the link's kind")
  directory
}

pub fn Directory.folded(self) -> Folded { Folded { log_bytes: @names.live_bytes() } }

fn Node.folded(self) -> Folded {
  match self {
    :vacant | :file(:packed(_)) => Folded {}
    :file(:indexed(file)) => file.index.folded
    :directory(directory) => directory.folded()
  }
}

inline fn Node.log(self) -> read Log? {
  match self {
    :vacant | :file(:packed(_)) => none
    :file(:indexed(file)) => file.log
    :directory(directory) => directory.log.value
  }
}

// The pages that are `kept` for reclaiming a node. Its `waste` is no fewer than that would free, or
// else 0 if it isn't worth it.
pub data Upkeep { kept: Size = 0, waste: Size = 0 }

// Most logs are all in their home pages, and the reserve is always enough for those.
pub inline fn Node.upkeep(self) -> Upkeep {
  pages = @log()?.pages.size else 0
  if pages == 0 { return Upkeep {} }
  folded = @folded()
  if not folded.is_worth_it(pages) { return Upkeep { kept: folded.kept() } }

  // A compaction that's under way may have taken as many pages again.
  Upkeep { kept: folded.kept(), waste: if @is_mostly_dead() { 2 * pages } else { pages } }
}

// A short log is reclaimed in two steps. The first leaves its home empty, and the next moves it
// there.
pub data Plan { need: Size, moves_home: Bool }

pub fn Node.plan_reclaiming(self) -> Plan? {
  // A new log is never written over the old one.
  claim if result is some(plan) and plan.moves_home {
    @log() is some(log) and every at: Int { not log.home_span.has(at) }
  }

  if @upkeep().waste == 0 { return none }
  span = try @log()?.home_span
  Plan { need: @folded().need(), moves_home: span.start == span.end and @folded().fits_in_home() }
}

// Compacting such a log copies less than it drops, so on average a change pays for at most one more
// copy of its entry. A log of a page or less has no page to give back.
pub fn Node.is_mostly_dead(self) -> Bool {
  match self {
    :vacant | :file(:packed(_)) => false
    :file(:indexed(file)) => file.log.entry_bytes > max(page_size, 2 * file.index.log_bytes())
    :directory(directory) =>
      directory.log.entry_bytes > max(page_size, 2 * directory.names.live_bytes())
  }
}

pub fn Node.room_to_compact(self) -> Room {
  match self {
    :vacant | :file(:packed(_)) => Room { fewest: 0, margin: 0 }
    :file(:indexed(file)) => file.log.room_to_compact(file.index.log_bytes())
    :directory(directory) => directory.log.room_to_compact(directory.names.live_bytes())
  }
}

pub fn Node.note_shortfall(edit self) {
  match edit self {
    :vacant | :file(:packed(_)) => panic("only a log that's mostly dead is compacted")
    :file(:indexed(frozen)) => frozen.edit_value(file => file.log.note_shortfall())
    :directory(directory) => directory.log.note_shortfall()
  }
}

// How often the node has this page, for its log or its data. Its home isn't counted.
pub spec fn Node.uses(self, page: Page) -> Int {
  claim result >= 0

  match self {
    :vacant => 0
    :file(:packed(packed)) =>
      packed.pages[..min(packed.page_count, packing.max_pages)].count_of(page)
    :file(:indexed(file)) => file.log.pages.count_of(page) + file.index.uses(page)
    :directory(directory) => directory.log.pages.count_of(page)
  }
}

// The same, for its log alone.
pub spec fn Node.log_uses(self, page: Page) -> Int {
  match self {
    :vacant | :file(:packed(_)) => 0
    :file(:indexed(file)) => file.log.pages.count_of(page)
    :directory(directory) => directory.log.pages.count_of(page)
  }
}

// Adds the pages that the node's log has, apart from its home.
pub fn Node.add_log_pages(self, edit pages: List<Page>) {
  match self {
    :vacant | :file(:packed(_)) => {}
    :file(:indexed(file)) => pages.extend(file.log.pages)
    :directory(directory) => pages.extend(directory.log.pages)
  }
}

// Adds all the pages that the node uses, apart from its home.
pub fn Node.add_pages(self, edit pages: List<Page>) {
  claim every page: Page {
    pages.count_of(page) == (old pages).count_of(page) + @uses(page)
  }

  @add_log_pages(edit pages)
  if self is :file(:packed(packed)) { pages.extend(packed.data_pages()) }
  if self is :file(:indexed(file)) { file.index.add_data_pages(edit pages) }
}

// Takes note of a new log that has the same names.
pub fn Directory.swap_log(edit self, draft: Draft, edit freed: List<Page>) {
  claim identical(@names, old @names)
  claim freed == old freed + old @log.pages

  freed.extend(@log.pages)
  @log.value = Log.empty(draft.home)
  draft.each_run(run => @log.extend(run))
}

// What a file's entry says, if it's stored at `at` in `page`.
spec fn piece_of(entry: Entry, page: Page, at: Int) -> Piece? {
  match entry {
    :block(offset, data_page, length) => :block(offset, data_page, length)
    :resize(size) => :resize(size)
    :patch(offset, bytes) => :patch(offset / page_size * page_size, Patch {
      start: u16(offset % page_size),
      end: u16.wrap(offset % page_size + bytes.size),
      page,
      at: u16.wrap(at + 16),
    })
    :link(_, _) | :unlink(_) => none
  }
}

// What a run's entries say, from the one at `at` in its page on.
spec fn pieces_from(run: Run, at: Int) -> [Piece] {
  decreases run.at + run.bytes.size - at

  if not (run.at <= at < run.at + run.bytes.size) { return [] }
  entry = entries.decode(run.bytes[at - run.at..]) else return []
  piece = piece_of(entry, run.page, at) else return []
  [piece] + pieces_from(run, at + entry.size())
}

pub spec fn pieces_of(run: Run) -> [Piece] { pieces_from(run, max(run.at, first_entry_at)) }

// Applies a committed run, and returns false if it's damaged.
fn IndexedFile.replay(edit self, run: Run, edit freed: List<Page>) -> Bool {
  claim if result and (old @index).is_sound() { @index.follows_all(old @index, pieces_of(run)) }

  var at = max(run.at, first_entry_at)
  spec var done: [Piece] = []
  while at < run.at + run.bytes.size {
    invariant done + pieces_from(run, at) == pieces_of(run)
    invariant if (old @index).is_sound() { @index.follows_all(old @index, done) }

    entry = entries.decode(run.bytes[at - run.at..]) else return false
    if not apply_to_file(edit @index, entry, run.page, at, edit freed) { return false }
    spec done = done + [piece_of(entry, run.page, at) else :resize(0)]
    at += entry.size()
  }

  @log.extend(run)
  true
}

// Whether each of a run's entries is sound, and a directory's.
fn has_sound_names(run: Run) -> Bool {
  var rest = run.entry_bytes()
  while not rest.is_empty() {
    entry = entries.decode(rest) else return false
    if entry is not (:link(_, _) | :unlink(_)) { return false }
    rest = rest[entry.size()..]
  }

  true
}

// Whether each name means what the run's last entry for it says, or else what it did `before`.
pub spec fn Directory.follows(self, before: Directory, run: Run) -> Bool {
  @names.is_sound() and every name: List<u8> {
    @names.meaning(name) == link_after(stored_entries(run), name, before.names.meaning(name))
  }
}

// Applies a committed run that has sound names. Returns false if it unlinks one that isn't there.
fn Directory.replay(edit self, run: Run) -> Bool {
  claim if result and (old @names).is_sound() { @follows(old self, run) }

  var rest = run.entry_bytes()
  while not rest.is_empty() {
    invariant if (old @names).is_sound() {
      @names.is_sound() and every name: List<u8> {
        link_after(rest, name, @names.meaning(name))
          == link_after(stored_entries(run), name, (old @names).meaning(name))
      }
    }

    name = entries.stored_name(rest)
    size = entries.stored_size(name.size)
    if entries.is_link(rest) {
      @names.put(name, entries.stored_link(rest))
    } else if not @names.remove(name) {
      return false
    }

    rest = rest[size..]
  }

  @log.extend(run)
  true
}

// The entry itself is stored at `at` in `page`.
inline fn apply_to_file(
  edit index: FileIndex,
  entry: Entry,
  page: Page,
  at: Int,
  edit freed: List<Page>,
) -> Bool {
  claim if result and entry.is_valid() and (old index).is_sound() {
    piece_of(entry, page, at) is some(piece) and index.follows(old index, piece)
  }

  claim if result { piece_of(entry, page, at) is not none }

  match entry {
    :block(offset, data_page, length) => index.set_block(offset, data_page, length, edit freed)
    :resize(size) => index.resize(size, edit freed)
    :patch(offset, bytes) => {
      start = offset % page_size
      patch = Patch {
        start: u16(start),
        end: u16(start + bytes.size),
        page,
        at: u16(at + entries.header_size),
      }

      return index.add_patch(offset - start, patch)
    }
    :link(_, _) | :unlink(_) => return false
  }

  true
}
