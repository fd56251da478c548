// What a mounted volume keeps in ordinary memory: its nodes and its free pages. They're split among
// shards, each with a lock that's only held for a moment, and never while `Memory` is in use.

part of logfs

const shard_count = 64

// A mounted file system, which `mount` provides. Each operation's first argument picks the shard.
// For a node, that's its home page.
pub port Volume {
  internal free_count(shard: Int) readonly -> Size

  // Takes `count` pages, unless that would leave fewer than `keep`.
  internal take_pages(shard: Int, count: Size, keep: Size) -> List<Page>?
  internal give_pages(shard: Int, pages: [Page])

  internal new_serial(home: Int) -> u64
  internal install(home: Int, take node: Frozen<Node>)

  internal lookup(home: Int, directory: Link, name: Str) readonly -> Lookup

  // Puts off lookups in a held directory until it's released.
  internal hide(home: Int)

  internal try_hold(home: Int, link: Link, purpose: Purpose) -> Attempt
  internal release(home: Int)

  // Updates a held node's index with what its log has committed, and releases it. Returns the node
  // if its log is now mostly dead.
  internal apply(home: Int, runs: [Run]) -> Link?

  // Swaps a held node for its compacted version, frees the old log's pages, and releases it.
  internal swap(home: Int, take compacted: Frozen<Node>)

  // Forgets a held node that has lost its name, and frees its pages.
  internal discard(home: Int)

  // Refuses every hold and lookup from now on.
  internal abandon(shard: Int)
}

pub locked type Shard {
  slots: Map<Page, Slot> = Map(),
  free: List<Page> = [],
  next_serial: u64,
  released: tasks.Notify,
  is_abandoned: Bool = false,
  padding: [u8; 128] = [0; 128],  // Keeps neighboring shards' locks out of one cache line.
}

// A node is held by one thread that changes it, or by any number that read it.
type Purpose = reading | changing

type Slot {
  node: Frozen<Node>,
  holders: Size = 0,
  purpose: Purpose = :reading,
  has_waiters: Bool = false,
  is_hidden: Bool = false,
}

// Careful: drop a held node before `apply`, or that has to copy its whole index.
type Attempt = held(Frozen<Node>) | busy(tasks.Notify) | refused(Problem)

type Lookup = found(Link) | missing | hidden(tasks.Notify) | abandoned

// Returns none if the node has been removed, even if another now has its home.
fn slot_of(slots: Map<Page, Slot>, link: Link) -> edit Slot? {
  edit slot = try slots.get(link.home)
  if slot.node.link == link { slot } else { none }
}

// New readers don't join the old ones once somebody is waiting, or a change might never get its
// turn.
fn Slot.admits(self, purpose: Purpose) -> Bool {
  claim if result and @holders > 0 { purpose == :reading and @purpose == :reading }

  @holders == 0 or (purpose == :reading and @purpose == :reading and not @has_waiters)
}

fn Slot.release(edit self, released: tasks.Notify) {
  @holders -= 1
  @is_hidden = false
  if @holders == 0 and replace(edit @has_waiters, false) { released.wake_all() }
}

pub Shard is Volume {
  fn free_count(self, _shard: Int) -> Size { @free.size }

  fn take_pages(edit self, _shard: Int, count: Size, keep: Size) -> List<Page>? {
    if @free.size - count < keep { return none }
    @free.split_off(@free.size - count)
  }

  fn give_pages(edit self, _shard: Int, pages: [Page]) { @free.extend(pages) }

  fn new_serial(edit self, _home: Int) -> u64 { replace(edit @next_serial, @next_serial +% 1) }

  fn install(edit self, home: Int, take node: Frozen<Node>) { @slots[Page(home)] = Slot { node } }

  fn lookup(self, _home: Int, directory: Link, name: Str) -> Lookup {
    if @is_abandoned { return :abandoned }
    slot = slot_of(@slots, directory) else return :missing
    if slot.is_hidden { return :hidden(@released) }
    :found(slot.node.names().get(name) else return :missing)
  }

  fn hide(edit self, home: Int) {
    edit slot = @slots[Page(home)]
    slot.is_hidden = true
    slot.has_waiters = true  // A lookup only reads, so it can't say so itself.
  }

  fn try_hold(edit self, _home: Int, link: Link, purpose: Purpose) -> Attempt {
    if @is_abandoned { return :refused(:needs_mount) }
    edit slot = slot_of(edit @slots, link) else return :refused(:missing)
    if not slot.admits(purpose) {
      slot.has_waiters = true
      return :busy(@released)
    }

    slot.holders += 1
    slot.purpose = purpose
    :held(slot.node)
  }

  fn release(edit self, home: Int) uses tasks { @slots[Page(home)].release(@released) }

  fn apply(edit self, home: Int, runs: [Run]) -> Link? uses tasks {
    edit slot = @slots[Page(home)]
    slot.node.edit_value(node => node.apply(runs, edit @free))
    slot.release(@released)
    if slot.node.is_mostly_dead() { slot.node.link } else { none }
  }

  fn swap(edit self, home: Int, take compacted: Frozen<Node>) uses tasks {
    edit slot = @slots[Page(home)]
    @free.extend(slot.node.log.pages)
    slot.node = compacted
    slot.release(@released)
  }

  fn discard(edit self, home: Int) uses tasks {
    var slot = @slots.swap_remove(Page(home)) else panic("the node is held")
    slot.node.add_pages(edit @free)
    @free.push(Page(home))
    slot.release(@released)
  }

  fn abandon(edit self, _shard: Int) uses tasks {
    @is_abandoned = true
    @released.wake_all()
  }
}
