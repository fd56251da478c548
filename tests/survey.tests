// A plain reader of the format, written from the comments in src/logs.stet, src/entries.stet and
// src/journal.stet. It calls nothing of the real one's, so it can say which bytes and pages a
// change has to leave alone.

import logfs/memory { Memory, page_size }
import ./model { Tree }

// Bytes `start` to `end` of a page.
pub data Extent { page: Int, start: Int, end: Int }

// What the committed logs describe, and where that lies. A page is listed once for each use of it.
pub data Survey {
  tree: Tree = Tree {},
  homes: List<Int> = [],
  pages: List<Int> = [0],
  extents: List<Extent> = [],
}

data PlainEntry { tag: u8, length: Int, page: Int, number: Int, payload: List<u8> }

fn bytes_of(extent: Extent) -> List<u8> {
  var bytes = List.filled(extent.end - extent.start, u8(0))
  Memory.load(extent.page, extent.start, edit bytes)
  bytes
}

fn word_at(page: Int, at: Int) -> u64 {
  bytes_of(Extent { page, start: at, end: at + 8 }).load_le64(0)
}

// Where the journal's moves are, if it's set.
fn journal_extents() -> List<Extent> {
  if word_at(0, 64) == 1 { return [Extent { page: 0, start: 72, end: 104 }] }
  var extents = List<Extent>(), page = if word_at(0, 64) == 2 { Int(word_at(0, 72)) } else { 0 }
  while page != 0 {
    extents.push(Extent { page, start: 16, end: 16 + 16 * min(Int(word_at(page, 0)), 255) })
    page = Int(word_at(page, 8))
  }

  extents
}

// While the journal is set, it overrides some markers.
fn marker_of(home: Int) -> u64 {
  for Extent { page, start, end } in journal_extents() {
    for at in start..end by 16 {
      if word_at(page, at) == u64(home) { return word_at(page, at + 8) }
    }
  }

  word_at(home, 0)
}

pub fn survey() -> Survey {
  var found = Survey {}, directories: List<(Text, Int)> = [("", 1)]
  while directories.pop() is some((path, home)) {
    var names = Map<Text, PlainEntry>()
    for entry in found.read_log(home) {
      name = copy entry.payload.utf8_lossy()
      if entry.tag == 3 { names.swap_remove(name) } else { names[name] = entry }
    }

    for name, entry in names {
      if entry.tag == 1 {
        found.tree.items["{path}/{name}"] = :file(found.read_file(entry.page))
      } else {
        found.tree.items["{path}/{name}"] = :directory
        directories.push(("{path}/{name}", entry.page))
      }
    }
  }

  found
}

fn Survey.read_log(edit self, home: Int) -> List<PlainEntry> {
  @homes.push(home)
  var log = List<u8>(), end = marker_of(home)
  loop {
    page = Int(end >> 32)
    extent = Extent { page, start: 16 + Int(u16.wrap(end >> 16)), end: Int(u16.wrap(end)) }
    log = bytes_of(extent) + log
    @pages.push(page)
    @extents.push(extent)
    if page == home { break }
    @extents.push(Extent { page, start: 0, end: 16 })
    end = word_at(page, 0)
  }

  var entries = List<PlainEntry>(), at = 0
  while at < log.size {
    (tag, length) = (log[at], Int(log.load_le16(at + 2)))
    payload = copy log[at + 16..at + 16 + if tag == 4 { 0 } else { length }]
    (page, number) = (Int(log.load_le32(at + 4)), Int.wrap(log.load_le64(at + 8)))
    at += 16 + payload.size.round_up(16)
    entries.push(PlainEntry { tag, length, page, number, payload })
  }

  entries
}

// A dead entry's page may hold anything by now, but later entries cover or cut off all of its
// bytes.
fn Survey.read_file(edit self, home: Int) -> List<u8> {
  var contents = List<u8>(), blocks = Map<Int, Extent>()
  for PlainEntry { tag, length, page, number, payload } in @read_log(home) {
    if tag == 6 {
      contents.truncate(number)
      contents.grow_to(number, 0)
      blocks.retain((offset, _) => offset < number)
      for offset, edit block in blocks { block.end = min(block.end, number - offset) }
      continue
    }

    contents.grow_to(number + length, 0)
    if tag == 4 {
      blocks[number] = Extent { page, start: 0, end: length }
      contents[number..min(number + page_size, contents.size)].fill(0)
      contents[number..number + length].copy_from(bytes_of(blocks[number]))
    } else {
      contents[number..number + length].copy_from(payload)
    }
  }

  for _, block in blocks {
    @pages.push(block.page)
    @extents.push(block)
  }

  contents
}

// Memory that checks each store against what's committed just then. That finds a harmful store at
// once, whether or not a crash after it would happen to show.
pub data Watchful {}

pub Watchful is Memory {
  forward page_count, load, flush

  fn store(self, page: Int, at: Int, bytes: [u8]) {
    found = survey()
    end = at + bytes.size
    expect not found.extents.any(
      used => used.page == page and max(at, used.start) < min(end, used.end)
    )

    // A marker changes alone, and a journal that's set can only be cleared.
    if found.homes.has(page) and at < 16 { expect (at, end) == (0, 8) }
    if page == 0 {
      expect 64 <= at and end <= if word_at(0, 64) != 0 { 72 } else { 104 }
    } else {
      expect not journal_extents().any(list => list.page == page)
    }

    Memory.store(page, at, bytes)
  }
}
