// A node is a file or a directory: its log, and the index of what that log describes. The index
// only changes by `replay`, both after a commit and at startup, so the two can't come to differ.

import ../memory { page_size }
import ./blocks { FileIndex, Patch }
import ./entries { Entry, Link, Page, stored_size }
import ./logs { Draft, Log, Run, first_entry_at }
import ./names { Names }

pub type Node { pub readonly link: Link, pub readonly log: Log, content: Content }

type Content = file(FileIndex) | directory(Names)

pub fn Node.empty(link: Link) -> Node {
  content: Content = match link.kind {
    :file => :file(FileIndex())
    :directory => :directory(Names())
  }

  Node { link, log: Log.empty(link.home), content }
}

// Rebuilds a node from its whole log, or returns none if that's damaged.
pub fn from_runs(link: Link, runs: [Run]) -> Node? {
  var node = Node.empty(link), freed = List<Page>()
  for run in runs {
    if not node.replay(run, edit freed) { return none }
    freed.clear()
  }

  node
}

// The node whose whole log is `draft`.
pub fn from_draft(link: Link, draft: Draft) -> Node {
  from_runs(link, draft.runs) else panic("a change only writes sound entries")
}

// Replays runs that this volume has just written.
pub fn Node.apply(edit self, runs: [Run], edit freed: List<Page>) {
  for run in runs {
    if not @replay(run, edit freed) { panic("a change only writes sound entries") }
  }
}

pub fn Node.file(self) -> read FileIndex {
  :file(index) = @content else panic("the caller checked the link's kind")
  index
}

pub fn Node.names(self) -> read Names {
  :directory(names) = @content else panic("the caller checked the link's kind")
  names
}

// The size of the shortest log that describes the node.
pub fn Node.live_bytes(self) -> Int {
  match @content {
    :file(index) => index.log_bytes()
    :directory(names) => names.live_bytes
  }
}

// Calls `visit` with the entries of that log.
pub fn Node.each_live_entry(self, visit: fn(Entry)) {
  match @content {
    :file(index) => index.each_live_entry(visit)
    :directory(names) => names.each_record((_, record) => {
      visit(entries.decode(record) else panic("a record is a sound entry"))
    })
  }
}

// Compacting such a log copies less than it drops, so on average a change pays for at most one more
// copy of its entry. A log of a page or less has no page to give back.
pub fn Node.is_mostly_dead(self) -> Bool { @log.entry_bytes > max(page_size, 2 * @live_bytes()) }

// Adds the pages that the node uses, apart from its home.
pub fn Node.add_pages(self, edit pages: List<Page>) {
  pages.extend(@log.pages)
  if @content is :file(index) { index.add_data_pages(edit pages) }
}

// Applies a committed run, and adds the data pages that it frees to `freed`. Returns false if the
// run is damaged.
fn Node.replay(edit self, run: Run, edit freed: List<Page>) -> Bool {
  var at = max(run.at, first_entry_at)
  while at < run.at + run.bytes.size {
    entry = entries.decode(run.bytes[at - run.at..]) else return false
    fits = match edit @content {
      :file(index) => apply_to_file(edit index, entry, run.page, at, edit freed)
      :directory(names) => apply_to_directory(edit names, entry)
    }

    if not fits { return false }
    at += entry.size()
  }

  @log.extend(run)
  true
}

// The entry itself is stored at `at` in `page`.
fn apply_to_file(
  edit index: FileIndex,
  entry: Entry,
  page: Page,
  at: Int,
  edit freed: List<Page>,
) -> Bool {
  match entry {
    :block(offset, data_page, length) => index.set_block(offset, data_page, length, edit freed)
    :resize(size) => index.resize(size, edit freed)
    :patch(offset, bytes) => {
      start = offset % page_size
      patch = Patch {
        start: u16(start),
        end: u16(start + bytes.size),
        page,
        at: u16(at + entries.header_size),
      }

      return index.add_patch(offset - start, patch)
    }
    :link(_, _) | :unlink(_) => return false
  }

  true
}

fn apply_to_directory(edit names: Names, entry: Entry) -> Bool {
  match entry {
    :link(name, link) => names.put(name, link)
    :unlink(name) => return names.remove(name)
    :block(_, _, _) | :patch(_, _) | :resize(_) => return false
  }

  true
}
