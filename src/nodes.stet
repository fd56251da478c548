// A node is a file or a directory: its log, and the index of what that log describes. The index
// only changes by `replay`, both after a commit and at startup, so the two can't come to differ.

import ../memory { page_size }
import ./blocks { FileIndex, Patch }
import ./entries { Entry, Link, Page }
import ./logs { Draft, Log, Run, first_entry_at }
import ./names { Names }

// A file's holder reads its index outside the shard's lock, so that's Frozen. A directory is only
// used under the lock.
pub type Node = vacant | indexed(Frozen<IndexedFile>) | directory(Box<Directory>)

pub type IndexedFile { pub readonly log: Log, pub readonly index: FileIndex }
pub type Directory { pub names: Names, pub readonly log: Log }

// Rebuilds a node from its whole log, or returns none if that's damaged.
pub fn from_runs(link: Link, runs: [Run]) -> Node? {
  log = Log.empty(link.home)
  var node: Node = match link.kind {
    :file => :indexed(Frozen.of(IndexedFile { log, index: FileIndex() }))
    :directory => :directory(Box.of(Directory { log, names: Names() }))
  }

  var freed = List<Page>()
  if node.replay(runs, edit freed) { node } else { none }
}

// The node whose whole log is `draft`.
pub fn from_draft(link: Link, draft: Draft) -> Node {
  from_runs(link, draft.runs) else panic("a change only writes sound entries")
}

// Replays runs that this volume has just written.
pub fn Node.apply(edit self, runs: [Run], edit freed: List<Page>) {
  if not @replay(runs, edit freed) { panic("a change only writes sound entries") }
}

pub fn Node.as_directory(self) -> edit Directory {
  :directory(directory) = edit self else panic("the caller checked the link's kind")
  directory
}

// Compacting such a log copies less than it drops, so on average a change pays for at most one more
// copy of its entry. A log of a page or less has no page to give back.
pub fn Node.is_mostly_dead(self) -> Bool {
  match self {
    :vacant => false
    :indexed(file) => file.log.entry_bytes > max(page_size, 2 * file.index.log_bytes())
    :directory(directory) =>
      directory.log.entry_bytes > max(page_size, 2 * directory.names.live_bytes)
  }
}

// Adds the pages that the node's log has, apart from its home.
pub fn Node.add_log_pages(self, edit pages: List<Page>) {
  match self {
    :vacant => {}
    :indexed(file) => pages.extend(file.log.pages)
    :directory(directory) => pages.extend(directory.log.pages)
  }
}

// Adds all the pages that the node uses, apart from its home.
pub fn Node.add_pages(self, edit pages: List<Page>) {
  @add_log_pages(edit pages)
  if self is :indexed(file) { file.index.add_data_pages(edit pages) }
}

// Takes note of a new log that has the same names.
pub fn Directory.swap_log(edit self, draft: Draft, edit freed: List<Page>) {
  freed.extend(@log.pages)
  @log = Log.empty(draft.home)
  for run in draft.runs { @log.extend(run) }
}

// Applies committed runs, and adds the data pages that they free to `freed`. Returns false if one
// is damaged.
fn Node.replay(edit self, runs: [Run], edit freed: List<Page>) -> Bool {
  match edit self {
    :vacant => false
    :indexed(frozen) => frozen.edit_value(file => {
      each_entry(edit file.log, runs, (entry, page, at) => {
        apply_to_file(edit file.index, entry, page, at, edit freed)
      })
    })
    :directory(directory) => each_entry(edit directory.log, runs, (entry, _, _) => {
      apply_to_directory(edit directory.names, entry)
    })
  }
}

// Adds runs to a log, and calls `apply` with each entry and the page and place where it's stored.
inline fn each_entry(edit log: Log, runs: [Run], apply: fn(Entry, Page, Int) -> Bool) -> Bool {
  for run in runs {
    var at = max(run.at, first_entry_at)
    while at < run.at + run.bytes.size {
      entry = entries.decode(run.bytes[at - run.at..]) else return false
      if not apply(entry, run.page, at) { return false }
      at += entry.size()
    }

    log.extend(run)
  }

  true
}

// The entry itself is stored at `at` in `page`.
fn apply_to_file(
  edit index: FileIndex,
  entry: Entry,
  page: Page,
  at: Int,
  edit freed: List<Page>,
) -> Bool {
  match entry {
    :block(offset, data_page, length) => index.set_block(offset, data_page, length, edit freed)
    :resize(size) => index.resize(size, edit freed)
    :patch(offset, bytes) => {
      start = offset % page_size
      patch = Patch {
        start: u16(start),
        end: u16(start + bytes.size),
        page,
        at: u16(at + entries.header_size),
      }

      return index.add_patch(offset - start, patch)
    }
    :link(_, _) | :unlink(_) => return false
  }

  true
}

fn apply_to_directory(edit names: Names, entry: Entry) -> Bool {
  match entry {
    :link(name, link) => names.put(name, link)
    :unlink(name) => return names.remove(name)
    :block(_, _, _) | :patch(_, _) | :resize(_) => return false
  }

  true
}
