// Formatting, and recovery. There's no unmount, so every mount is a recovery from a crash.
//
// Page 0 begins with the three words below, and then the journal. Page 1 is the root directory's
// home. Any other page is in use only if the root's log leads to it.

part of logfs

const magic_at = 0
const page_count_at = 8
const next_serial_at = 16

const magic: u64 = 0x3176_7366_676f_6c00  // "\0logfsv1"
const root = Link { home: 1, serial: 0, kind: :directory }

// Each mount takes this many serials, so that making a file doesn't have to save a counter.
const serials_per_mount: u64 = 1 << 40

// Replaces whatever the memory holds with an empty file system. It mustn't be mounted.
pub fn format() fails Problem uses Memory {
  page_count = Memory.page_count(0)
  if page_count < 2 + reserved_pages { fail :no_space }

  // A crash in between leaves memory that isn't formatted, and never a mixture.
  persist_word(0, magic_at, 0)
  persist_word(0, page_count_at, u64(page_count))
  persist_word(0, next_serial_at, root.serial + 1)
  journal.clear()
  logs.set_marker(root.home, logs.Log.empty(root.home).end)
  persist_word(0, magic_at, magic)
}

pub type ThreadCount = Int where it >= 1

// Rebuilds the indexes from the logs, for `with Volume = logfs.mount() { … }`. Only one volume may
// be mounted on a memory at a time.
//
// The work is split among `threads`, or by default among all the cores. Only main's own task can
// start threads, so anywhere else the shares are done in turn.
pub fn mount(threads: ThreadCount? = none) -> List<Shard> fails Problem uses Memory, tasks {
  page_count = Memory.page_count(0)
  if page_count == 0 or load_word(0, magic_at) != magic { fail :not_formatted }
  if load_word(0, page_count_at) != u64(page_count) { fail :damaged }
  if not journal.recover(page_count) { fail :damaged }

  next_serial = load_word(0, next_serial_at)
  var shards = List.filled_by(shard_count, _ => Shard { next_serial, released: tasks.Notify.new() })
  var is_used = List.filled(page_count, false)
  is_used[0] = true
  shards[0].install(0, Frozen.of(Node.empty(journal_link)))
  recover_tree(edit shards, edit is_used, threads else cores.count())
  for page in reverse 0..page_count {
    if not is_used[page] { shards[page % shard_count].free.push(Page(page)) }
  }

  persist_word(0, next_serial_at, next_serial +% serials_per_mount)
  shards
}

// Recovers the tree a level at a time, since a directory's log names the logs below it. The threads
// only read, and a node comes from its own log alone, so it doesn't matter which thread gets which.
fn recover_tree(edit shards: [Shard], edit is_used: [Bool], threads: ThreadCount) fails Problem {
  page_count = is_used.size
  var level: List<Link> = [root]
  while not level.is_empty() {
    // Marking a home before its log is read means that no log is read twice, even in a cycle.
    for link in level { mark_used(edit is_used, link.home) }
    shares = level.chunks(level.size.ceil_div(threads)).list()
    results = cores.map(shares, share => recover_nodes(share, page_count))

    level = []
    for found in take results {
      for page in found.pages { mark_used(edit is_used, page) }
      for (home, node) in take found.nodes { shards[home % shard_count].install(home, node) }
      level.extend(found.children)
    }
  }
}

fn mark_used(edit is_used: [Bool], page: Page) fails Problem {
  if page >= is_used.size or is_used[page] { fail :damaged }
  is_used[page] = true
}

// Some nodes, with their pages other than their homes, and all that their directories name.
type Recovered {
  nodes: List<(Page, Frozen<Node>)> = [],
  pages: List<Page> = [],
  children: List<Link> = [],
}

fn recover_nodes(links: [Link], page_count: Int) -> Recovered fails Problem {
  var found = Recovered {}
  for link in links {
    node = nodes.recover(link, page_count) else fail :damaged
    node.add_pages(edit found.pages)
    if link.kind == :directory {
      for _, child in node.directory().names { found.children.push(child) }
    }

    found.nodes.push((link.home, Frozen.of(node)))
  }

  found
}
