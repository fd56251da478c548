// One shard's share of the nodes, each in the slot that its home picks, and of the free pages. A
// change frees pages as it updates a node, so having both here saves it a second call.

part of logfs

// The padding keeps fields that often change out of the cache lines of those that are only read.
type NodeTable {
  slots: List<Slot> = [],

  // An earlier version may have left too little free to fill the reserve. Until that's whole, it
  // gets every page that's freed.
  is_in_debt: Bool = false,

  padding: [u8; 128] = [0; 128],
  pool: Pool = Pool {},
  next_serial: u64,
  wasted: Int = 0,
  wasteful: Set<Page> = Set(),
  hidden_names: Map<Page, Set<Text>> = Map(),  // For directories that are only hidden in part.
  moved_in: Map<Page, Int> = Map(),            // For directories that a batch has moved.
}

// A node is held by one thread that changes it, or by any number that read it.
type Purpose = reading | changing

type Slot {
  serial: u64 = 0,
  holders: u32 = 0,
  purpose: Purpose = :reading,
  is_hidden: Bool = false,
  renames: u8 = 0,
  node: Node = :vacant,
}

// New readers don't join the old ones ahead of somebody who's waiting, or the node might never be
// released.
fn Slot.admits(self, purpose: Purpose, is_first: Bool) -> Bool {
  claim if result and @holders > 0 { purpose == :reading and @purpose == :reading }
  claim if @holders == 0 { result }

  @holders == 0 or (purpose == :reading and @purpose == :reading and is_first)
}

fn Slot.let_go(edit self) {
  @holders -= 1
  @is_hidden = false
}

fn slot_number(home: Page) -> Int { home / shard_count }

// The slot of a node that's known to be there.
fn NodeTable.at(self, home: Page) -> edit Slot { @slots[slot_number(home)] }

// Returns none if the node has been removed, even if another now has its home.
fn NodeTable.find(self, link: Link) -> edit Slot? {
  edit slot = try @slots.get(slot_number(link.home))
  is_directory = slot.node is :directory(_)
  if slot.node is not :vacant
      and slot.serial == link.serial
      and is_directory == (link.kind == :directory) {
    slot
  } else {
    none
  }
}

// `look` only looks at `name`, or else at all of them.
inline fn NodeTable.look_in<T: Owned>(
  self,
  directory: Link,
  name: Str?,
  look: fn(Directory) -> T,
) -> Attempt<T> {
  slot = @find(directory) else return :refused(:missing)
  if slot.is_hidden and not @spares(directory.home, name) { return :busy }
  :done(look(slot.node.as_directory()))
}

fn NodeTable.spares(self, home: Page, name: Str?) -> Bool {
  name is some(wanted) and @hidden_names.get(home) is some(hidden) and not hidden.has(wanted)
}

fn NodeTable.hide_names(edit self, home: Page, take names: Set<Text>) {
  @at(home).is_hidden = true
  @hidden_names[home] = names
}

fn NodeTable.has_moved(self, directory: Link, since: Int) -> Bool {
  @find(directory) is none or (@moved_in.get(directory.home) is some(version) and version > since)
}

fn NodeTable.new_serial(edit self) -> u64 { replace(edit @next_serial, @next_serial +% 1) }

fn NodeTable.wasteful_nodes(self, includes_held: Bool) -> List<Link> {
  @wasteful.filter_map(home => {
    slot = @at(home)
    if slot.holders > 0 and not includes_held { return none }
    kind: Kind = if slot.node is :directory(_) { :directory } else { :file }
    Link { home, serial: slot.serial, kind }
  })
}

// How many pages the reserve has to keep for these nodes.
fn NodeTable.kept_count(self) -> Int { @slots.sum(slot => slot.node.upkeep().kept) }

inline fn NodeTable.note_waste(edit self, home: Page, before: Size, after: Size) {
  if after == before { return }
  if before == 0 { @wasteful.add(home) }
  if after == 0 { @wasteful.swap_remove(home) }
  if after > before { @wasted += after - before }
}

// How often its nodes have this page, for their logs or their data.
spec fn NodeTable.uses(self, page: Page) -> Int { @slots.sum(slot => slot.node.uses(page)) }

fn NodeTable.install(edit self, link: Link, take node: Node) {
  spec place = slot_number(link.home)
  claim every page: Page { @uses(page) <= (old self).uses(page) + node.uses(page) }
  claim identical(@pool, old @pool) and identical(@slots[place].node, node)
  claim every n, slot in @slots {
    n == place
      or if n < old @slots.size { identical(slot, old @slots[n]) } else { slot.node is :vacant }
  }

  while @slots.size <= slot_number(link.home) {
    invariant every page: Page { @uses(page) == (old self).uses(page) }

    @slots.push(Slot {})
  }

  @note_waste(link.home, 0, node.upkeep().waste)
  @at(link.home) = Slot { serial: link.serial, renames: link.renames, node }
}

// How often a page is free here, or in the node at `home`, or on its way back to another shard.
spec fn NodeTable.count_of(self, page: Page, home: Page, surplus: Surplus) -> Int {
  @pool.count_of(page)
    + surplus.pages.count_of(page)
    + (@slots.get(slot_number(home))?.node.uses(page) else 0)
}

// Has `update` change a held node and free its pages, and then lets go of it.
inline fn NodeTable.finish(
  edit self,
  home: Page,
  edit surplus: Surplus,
  update: fn(edit Node, edit List<Page>),
) {
  edit slot = @slots[slot_number(home)]
  (first_freed, before) = (@pool.free.size, slot.node.upkeep())
  update(edit slot.node, edit @pool.free)
  after = slot.node.upkeep()
  slot.let_go()
  if @is_in_debt { surplus.is_in_debt = true }
  @pool.sort_out(shard_of(home), first_freed, edit surplus)
  surplus.kept += after.kept - before.kept
  surplus.recovered += max(before.waste - after.waste, 0)
  @note_waste(home, before.waste, after.waste)
}

// The next four do the work of the `Volume` operations with the same names.

inline fn NodeTable.apply(edit self, draft: Draft, edit surplus: Surplus) -> Bool {
  if @at(draft.home).is_hidden { @hidden_names.swap_remove(draft.home) }
  @finish(draft.home, edit surplus, (node, freed) => node.apply(draft, edit freed))
  @at(draft.home).node.is_mostly_dead()
}

inline fn NodeTable.swap(edit self, draft: Draft, take file: Node?, edit surplus: Surplus) {
  // Only the old log's pages are freed, and never a file's data.
  claim every page: Page {
    @pool.count_of(page) + surplus.pages.count_of(page)
      == (old @pool).count_of(page)
        + (old surplus.pages).count_of(page)
        + (old @slots[slot_number(draft.home)].node).log_uses(page)
  }

  var compacted = file
  @finish(draft.home, edit surplus, (node, freed) => if compacted.take() is some(new) {
    node.add_log_pages(edit freed)
    node = new
  } else {
    node.as_directory().swap_log(draft, edit freed)
  })
}

inline fn NodeTable.replace(edit self, home: Page, packed: Packed, edit surplus: Surplus) {
  claim every page: Page {
    @count_of(page, home, surplus)
      == (old self).count_of(page, home, old surplus) + Node.file(:packed(packed)).uses(page)
  }

  @finish(home, edit surplus, (node, freed) => {
    node.add_pages(edit freed)
    node = :file(:packed(packed))
  })
}

inline fn NodeTable.discard(edit self, home: Page, edit surplus: Surplus) {
  claim @slots[slot_number(home)].node is :vacant
  claim every page: Page {
    @count_of(page, home, surplus)
      == (old self).count_of(page, home, old surplus) + Int(page == home)
  }

  if not @moved_in.is_empty() { @moved_in.swap_remove(home) }
  @finish(home, edit surplus, (node, freed) => {
    replace(edit node, :vacant).add_pages(edit freed)
    freed.push(home)
  })
}
