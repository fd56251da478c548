// What a mounted volume keeps in ordinary memory: its nodes and its free pages. They're split among
// shards, each with a lock that's only held for a moment, and never while `Memory` is in use.

part of logfs

const shard_count = 64

// A mounted file system, which `mount` provides. Each operation's first argument picks the shard.
// For a node, that's its home page.
pub port Volume {
  internal free_count(shard: Int) readonly -> Size

  // Takes `count` pages, unless that would leave fewer than `keep`.
  internal take_pages(shard: Int, count: Size, keep: Size) -> List<Page>?
  internal give_pages(shard: Int, pages: [Page])

  internal install(home: Int, take node: Frozen<Node>)
}

pub locked type Shard {
  slots: Map<Page, Slot> = Map(),
  free: List<Page> = [],
  next_serial: u64,
  padding: [u8; 128] = [0; 128],  // Keeps neighboring shards' locks out of one cache line.
}

type Slot { node: Frozen<Node> }

pub Shard is Volume {
  fn free_count(self, _shard: Int) -> Size { @free.size }

  fn take_pages(edit self, _shard: Int, count: Size, keep: Size) -> List<Page>? {
    if @free.size - count < keep { return none }
    @free.split_off(@free.size - count)
  }

  fn give_pages(edit self, _shard: Int, pages: [Page]) { @free.extend(pages) }

  fn install(edit self, home: Int, take node: Frozen<Node>) { @slots[Page(home)] = Slot { node } }
}
