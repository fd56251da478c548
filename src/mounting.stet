// Formatting, and recovery. There's no unmount, so every mount is a recovery from a crash.
//
// Page 0 begins with the three words below, and then the journal. Page 1 is the root directory's
// home. Any other page is in use only if the root's log leads to it.

part of logfs

const magic_at = 0
const page_count_at = 8
const next_serial_at = 16

const magic: u64 = 0x3176_7366_676f_6c00  // "\0logfsv1"
const root = Link { home: 1, serial: 0, kind: :directory }

// Each mount takes this many serials, so that making a file doesn't have to save a counter.
const serials_per_mount: u64 = 1 << 40

// Replaces whatever the memory holds with an empty file system. It mustn't be mounted.
pub fn format() fails Problem uses Memory {
  claim never uses Memory.store except [persist]

  page_count = Memory.page_count(0)
  if page_count < 2 + reserved_pages { fail :no_space }

  // A crash in between leaves memory that isn't formatted, and never a mixture. The next serial is
  // left as it is, so that an old File can't reach a new one.
  persist_word(0, magic_at, 0)
  persist_word(0, page_count_at, u64(page_count))
  journal.clear()
  logs.set_marker(root.home, logs.Log.empty(root.home).end)
  persist_word(0, magic_at, magic)
}

pub type ThreadCount = Int where it >= 1

// Rebuilds the indexes from the logs, for `with Volume = logfs.mount() { … }`. Only one volume may
// be mounted on a memory at a time.
//
// The indexes are built on at most `threads` threads, or by default on all the cores.
pub fn mount(threads: ThreadCount? = none) -> List<Shard> fails Problem uses Memory, tasks {
  claim never uses Memory.store except [persist]

  page_count = Memory.page_count(0)
  if page_count == 0 or load_word(0, magic_at) != magic { fail :not_formatted }
  if load_word(0, page_count_at) != u64(page_count) { fail :damaged }
  if not journal.recover(page_count) { fail :damaged }

  next_serial = load_word(0, next_serial_at)
  var shards =
    List.filled_by(all_shard_count, _ => Shard { next_serial, released: tasks.Notify.new() })
  for edit shard in shards[..shard_count] {
    shard.slots.reserve_exact(min(page_count / shard_count, 4096))
  }

  var is_used = List.filled(page_count, false)
  is_used[0] = true
  for link in [journal_link, shortage_link, tree_link] {
    shards[shard_of(link)].install(0, link, :lock)
  }

  recover_tree(edit shards, edit is_used, threads)
  var reserved = 0
  for page in reverse 0..page_count {
    if is_used[page] { continue }
    shard = if reserved < reserved_pages { reserve_shard } else { page % shard_count }
    reserved += Int(shard == reserve_shard)
    shards[shard].pool.free.push(Page(page))
  }

  persist_word(0, next_serial_at, next_serial +% serials_per_mount)
  shards
}

// Logs are read this many at a time, so that their copies stay small and in the cache.
const batch_size = 2048

// Recovers the tree a level at a time, since a directory's log names the logs below it.
fn recover_tree(edit shards: [Shard], edit is_used: [Bool], threads: ThreadCount?) fails Problem {
  var level: List<Link> = [root]
  while not level.is_empty() {
    for batch in replace(edit level, []).chunks(batch_size) {
      // Marking a home before its log is read means that no log is read twice, even in a cycle.
      for link in batch { mark_used(edit is_used, link.home) }
      var copies = List<(Link, List<Run>)>()
      for links in batch.chunks(128) {
        each_head(links, (link, packed) => if packed is some(found) {
          for page in found.data_pages() { mark_used(edit is_used, page) }
          shards[shard_of(link)].install(0, link, :file(:packed(found)))
        } else {
          copies.push((link, logs.read(link.home, is_used.size) else fail Problem.damaged))
        })
      }

      for found in take rebuild_all(copies, threads) {
        for page in found.pages { mark_used(edit is_used, page) }
        for (link, node) in take found.nodes { shards[shard_of(link)].install(0, link, node) }
        level.extend(found.children)
      }
    }
  }
}

// Calls `visit` with each node, and its layout if it's a packed file. Every log is in another page,
// so this is mostly waiting for memory. Loops that do nothing but load can wait for several at
// once.
inline fn each_head(links: [Link], visit: fn(Link, Packed?) fails Problem) fails Problem {
  markers = links.map(link => logs.load_settled_word(link.home, 0))
  var heads = List.filled(links.size * packing.head_size, u8(0))
  for n, link in links {
    span = packable_span(link, markers[n]) else continue
    length = min(Int(span.end - span.start), packing.head_size)
    Memory.load(link.home, span.start, edit heads.chunk(n, packing.head_size)[..length])
  }

  for n, link in links {
    head = heads.chunk(n, packing.head_size)
    visit(
      link,
      if packable_span(link, markers[n]) is some(span) { packing.decode(span, head) } else { none },
    )
  }
}

// Where a file's log is, if it's all in the home page.
fn packable_span(link: Link, marker: u64) -> Span? {
  end = logs.Position.of_word(marker)
  if link.kind == :file and end.page == link.home { end.span() } else { none }
}

// This is pure, and its results come in order, so the number of threads can't matter.
fn rebuild_all(copies: [(Link, List<Run>)], threads: ThreadCount?) -> List<Recovered>
    fails Problem {
  share_size = if threads is some(count) { copies.size.ceil_div(count) } else { copies.size / 64 }
  parallel.map(copies.chunks(max(share_size, 1)).list(), rebuild)
}

fn mark_used(edit is_used: [Bool], page: Page) fails Problem {
  if page >= is_used.size or is_used[page] { fail :damaged }
  is_used[page] = true
}

// Some nodes, with their pages other than their homes, and all that their directories name.
type Recovered { nodes: List<(Link, Node)> = [], pages: List<Page> = [], children: List<Link> = [] }

fn rebuild(share: [(Link, List<Run>)]) -> Recovered fails Problem {
  var found = Recovered {}
  for (link, runs) in share {
    node = nodes.from_runs(link, runs) else fail :damaged
    node.add_pages(edit found.pages)
    if node is :directory(directory) {
      directory.names.each((_, child) => found.children.push(child))
    }

    found.nodes.push((link, node))
  }

  found
}
