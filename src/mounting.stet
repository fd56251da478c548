// Formatting, and recovery. There's no unmount, so every mount is a recovery from a crash.
//
// Page 0 begins with the two words below, and its second line is the journal. Earlier versions
// count serials in its third word. Page 1 is the root directory's home. Any other page is in use
// only if the root's log leads to it.

part of logfs

const magic_at = 0
const page_count_at = 8

const magic: u64 = 0x3176_7366_676f_6c00  // "\0logfsv1"
const root = Link { home: 1, serial: 0, kind: :directory }

// Each mount leaves its volume's stamp in the word after the root's marker, and a format spoils
// that. In page 0, every call that reads it would contend with the journal.
const stamp_at = 8

// A call that uses the memory starts with this, since a replaced volume may be wrong about
// anything.
inline fn check_stamp() fails Problem {
  if load_word(root.home, stamp_at) != Volume.stamp(paths_shard) { fail :needs_mount }
}

// A mount draws its stamp and its first serial. If it counted them in the memory, a restore would
// take the count back, and an earlier volume or file would get a double.
fn random_word() -> u64 { Random.bytes(8).load_le64(0) }

// A format makes no volume, so it needs no stamp of its own. It only has to shut out the volume
// whose stamp is there now, and any other word does that.
fn spoiled_stamp() -> u64 { load_word(root.home, stamp_at) +% 1 }

// Replaces whatever the memory holds with an empty file system, and shuts out any volume on it.
// No call may be under way on that.
pub fn format() fails Problem uses Memory {
  claim never uses Memory.store except [persist]

  page_count = Memory.page_count(0)
  if page_count < 2 + reserved_pages { fail :no_space }

  // A crash in between leaves memory that isn't formatted, and never a mixture.
  persist_word(0, magic_at, 0)
  persist_word(0, page_count_at, u64(page_count))
  journal.clear()
  persist(root.home, 0, concat([
    Log.empty(root.home).end.word().le_bytes(),
    spoiled_stamp().le_bytes(),
  ]))
  persist_word(0, magic_at, magic)
}

pub type ThreadCount = Int where it >= 1

// How many owners a page has: the header, a node whose home it is, a log, a block or a pool.
spec fn owner_count(shards: [Shard], page: Page) -> Int {
  Int(page == 0) + Int(is_home_in(shards, page)) + uses_in(shards, page) + free_in(shards, page)
}

spec fn is_home_in(shards: [Shard], page: Page) -> Bool {
  shards.get(shard_of(page))?.contents is some(:nodes(nodes))
    and nodes.slots.get(slot_number(page))?.node is some(:file(_) | :directory(_))
}

spec fn uses_in(shards: [Shard], page: Page) -> Int { shards.sum(shard => shard.uses(page)) }

spec fn Shard.uses(self, page: Page) -> Int {
  if @contents is :nodes(nodes) { nodes.uses(page) } else { 0 }
}

spec fn free_in(shards: [Shard], page: Page) -> Int { shards.sum(shard => shard.times_free(page)) }

spec fn Shard.times_free(self, page: Page) -> Int {
  match @contents {
    :nodes(nodes) => nodes.pool.count_of(page)
    :reserve(reserve) => reserve.free.count_of(page)
    :paths(_) | :lock(_) => 0
  }
}

// Rebuilds the indexes from the logs, for `with Volume = logfs.mount() { … }`. That shuts out any
// earlier volume on the same memory. No call may be under way on that.
//
// The indexes are built on at most `threads` threads, or by default on all the cores.
pub fn mount(threads: ThreadCount? = none) -> List<Shard> fails Problem uses Memory, Random, tasks {
  claim never uses Memory.store except [persist]

  // Whatever the memory holds, no page comes out of a mount with two owners.
  claim if succeeds {
    every page: Page { owner_count(result, page) <= 1 }
  }

  page_count = Memory.page_count(0)
  if page_count == 0 or load_word(0, magic_at) != magic { fail :not_formatted }
  if page_count <= root.home or load_word(0, page_count_at) != u64(page_count) { fail :damaged }
  if not journal.recover(page_count) { fail :damaged }

  (stamp, next_serial) = (random_word(), random_word())
  var shards = List.filled_by(all_shard_count, number => Shard.empty(number, stamp, next_serial))
  for edit shard in shards[..shard_count] {
    shard.contents.as_nodes().slots.reserve_exact(min(page_count / shard_count, 4096))
  }

  var is_used = List.filled(page_count, false)
  is_used[0] = true
  prove every shard in shards { shard.is_bare() }
  prove every page: Page { owner_count(shards, page) == Int(page == 0) } by {
    bare_shards_own_nothing(shards, page)
  }

  recover_tree(edit shards, edit is_used, threads)
  kept = reserved_pages + shards[..shard_count].sum(shard => shard.contents.as_nodes().kept_count())
  var reserved = 0
  for page in reverse 0..page_count {
    invariant every other: Page {
      owner_count(shards, other) <= Int(is_marked(is_used, other) or other >= page)
    }

    if is_used[page] { continue }
    if reserved < kept {
      shards[reserve_shard].contents.as_reserve().free.push(Page(page))
      reserved += 1
    } else {
      shards[shard_of(page)].contents.as_nodes().pool.free.push(Page(page))
    }
  }

  shards[reserve_shard].contents.as_reserve().kept_count = kept
  for edit shard in shards[..shard_count] { shard.contents.as_nodes().is_in_debt = reserved < kept }

  // A format that was stopped may not have flushed its last word.
  Memory.flush(0, magic_at, memory.word_size)
  persist_word(root.home, stamp_at, stamp)
  shards
}

// Logs are read this many at a time, so that their copies stay small and in the cache.
const logs_per_group = 2048

// Recovers the tree a level at a time, since a directory's log names the logs below it.
fn recover_tree(edit shards: [Shard], edit is_used: [Bool], threads: ThreadCount?) fails Problem {
  proved require are_accounted_for(shards, is_used, [], [])
  claim if succeeds { are_accounted_for(shards, is_used, [], []) }

  var level: List<Link> = [root]
  while not level.is_empty() {
    // Between levels, every page that has an owner has just one, and is marked.
    invariant are_accounted_for(shards, is_used, [], [])

    for group in replace(edit level, []).chunks(logs_per_group) {
      // The same goes between groups.
      invariant are_accounted_for(shards, is_used, [], [])

      // Marking a home before its log is read means that no log is read twice, even in a cycle.
      for n, link in group {
        invariant are_accounted_for(shards, is_used, group[..n], [])

        mark_used(edit is_used, link.home)
      }

      var copies = List<(Link, List<Run>)>()
      for links in group.chunks(128) {
        // Within a group, its homes are marked before their nodes are installed.
        invariant are_accounted_for(shards, is_used, group, [])
          and every (link, _) in copies { group.has(link) }

        prove every link in links { group.has(link) }
        each_head(links, (link, packed) => {
          invariant are_accounted_for(shards, is_used, group, [])
            and every (other, _) in copies { group.has(other) }

          if packed is some(found) {
            mark_all_used(edit is_used, found.data_pages())
            adopt(edit shards, link, :file(:packed(found)))
          } else {
            copies.push((link, logs.read(link.home, is_used.size) else fail Problem.damaged))
          }
        })
      }

      rebuilt = rebuild_all(copies, threads)
      prove every found in rebuilt { found.is_from(group) }
      for found in take rebuilt {
        invariant are_accounted_for(shards, is_used, group, [])

        mark_all_used(edit is_used, found.pages)
        spec nodes_found = found.nodes
        for n, (link, node) in take found.nodes {
          invariant are_accounted_for(shards, is_used, group, nodes_found[n..])

          adopt(edit shards, link, node)
        }

        level.extend(found.children)
      }
    }
  }
}

inline fn adopt(edit shards: [Shard], link: Link, take node: Node) {
  claim every page: Page {
    uses_in(shards, page) <= uses_in(old shards, page) + node.uses(page)
  }

  claim every page: Page { free_in(shards, page) == free_in(old shards, page) }
  claim every page: Page {
    if is_home_in(shards, page) { page == link.home or is_home_in(old shards, page) }
  }

  shards[shard_of(link.home)].contents.as_nodes().install(link, node)
}

// Calls `visit` with each node, and its layout if it's a packed file. Every log is in another page,
// so this is mostly waiting for memory. Loops that do nothing but load can wait for several at
// once.
inline fn each_head(links: [Link], visit: fn(Link, Packed?) fails Problem) fails Problem {
  markers = links.map(link => logs.load_settled_word(link.home, 0))
  var heads = List.filled(links.size * packing.head_size, u8(0))
  for n, link in links {
    span = packable_span(link, markers[n]) else continue
    length = min(Int(span.end - span.start), packing.head_size)
    Memory.load(link.home, span.start, edit heads.chunk(n, packing.head_size)[..length])
  }

  for n, link in links {
    head = heads.chunk(n, packing.head_size)
    visit(
      link,
      if packable_span(link, markers[n]) is some(span) { packing.decode(span, head) } else { none },
    )
  }
}

// Where a file's log is, if it's all in the home page.
fn packable_span(link: Link, marker: u64) -> Span? {
  end = logs.Position.of_word(marker)
  if link.kind == :file and end.page == link.home { end.span() } else { none }
}

// This is pure, and its results come in order, so the number of threads can't matter.
fn rebuild_all(copies: [(Link, List<Run>)], threads: ThreadCount?) -> List<Recovered>
    fails Problem {
  claim if succeeds {
    every found in result { found.is_from(copies.map(((link, _)) => link)) }
  }

  share_size = if threads is some(count) { copies.size.ceil_div(count) } else { copies.size / 64 }
  parallel.map(copies.chunks(max(share_size, 1)).list(), rebuild)
}

fn mark_used(edit is_used: [Bool], page: Page) fails Problem {
  claim if succeeds {
    every other: Page {
      Int(is_marked(is_used, other)) == Int(is_marked(old is_used, other)) + Int(other == page)
    }
  }

  if page >= is_used.size or is_used[page] { fail :damaged }
  is_used[page] = true
}

inline fn mark_all_used(edit is_used: [Bool], pages: [Page]) fails Problem {
  claim if succeeds {
    every page: Page {
      Int(is_marked(is_used, page)) == Int(is_marked(old is_used, page)) + pages.count_of(page)
    }
  }

  for page in pages { mark_used(edit is_used, page) }
}

// Some nodes, with their pages other than their homes, and all that their directories name.
type Recovered { nodes: List<(Link, Node)> = [], pages: List<Page> = [], children: List<Link> = [] }

fn rebuild(share: [(Link, List<Run>)]) -> Recovered fails Problem {
  claim if succeeds { result.is_from(share.map(((link, _)) => link)) }

  var found = Recovered {}
  for (link, runs) in share {
    node = nodes.from_runs(link, runs) else fail :damaged
    node.add_pages(edit found.pages)
    if node is :directory(directory) {
      directory.names.each((_, child) => found.children.push(child))
    }

    found.nodes.push((link, node))
  }

  found
}
