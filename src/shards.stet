// What a mounted volume keeps in ordinary memory: its nodes and its free pages. They're split among
// shards, each with a lock that's only held for a moment, and never while `Memory` is in use.

part of logfs

// The shards that hold nodes and pages. They match the simulated memory's banks, so a small file's
// pages are usually all behind one of its locks.
const shard_count = memory.bank_count

// After those, the reserve, the known paths and each lock have a shard of their own.
const reserve_shard = shard_count
const paths_shard = reserve_shard + 1
const first_lock_shard = paths_shard + 1
const all_shard_count = first_lock_shard + Lock.all.size

// The shard that has a page while it's free, and the node whose home it is. A number that isn't a
// page's is dealt out in the same way.
fn shard_of(page: Int) -> Int { page % shard_count }

// Where a node is among its shard's slots.
fn slot_number(home: Page) -> Int { home / shard_count }

// The padding keeps fields that often change out of the cache lines of those that are only read.
pub locked type Shard {
  slots: List<Slot> = [],
  queues: Queues = Queues {},
  stamp: u64,
  is_abandoned: Bool = false,
  paths: KnownPaths = KnownPaths {},

  // An earlier version may have left too little free to fill the reserve. Until that's whole, it
  // gets every page that's freed.
  is_in_debt: Bool = false,

  padding: [u8; 128] = [0; 128],
  is_locked: Bool = false,  // Only a lock's shard uses this.
  pool: Pool = Pool {},
  next_serial: u64,
  wasted: Int = 0,
  wasteful: Set<Page> = Set(),
  hidden_names: Map<Page, Set<Text>> = Map(),  // For directories that are only hidden in part.
  moved_in: Map<Page, Int> = Map(),            // For directories that a batch has moved.

  // Only the reserve uses these. It should have `kept_count` pages, including those that are lent.
  lent_count: Size = 0,
  kept_count: Size = 0,
  recovered: Int = 0,
  more_padding: [u8; 128] = [0; 128],
}

// A node is held by one thread that changes it, or by any number that read it.
type Purpose = reading | changing

type Slot {
  serial: u64 = 0,
  holders: u32 = 0,
  purpose: Purpose = :reading,
  is_hidden: Bool = false,
  renames: u8 = 0,
  node: Node = :vacant,
}

// With more new names than this, whoever lists a directory sorts them, so that its shard isn't
// locked for long.
const max_sorted_size = 16_384

// Returns none if the node has been removed, even if another now has its home.
fn slot_of(slots: [Slot], link: Link) -> edit Slot? {
  edit slot = try slots.get(slot_number(link.home))
  is_directory = slot.node is :directory(_)
  if slot.node is not :vacant
      and slot.serial == link.serial
      and is_directory == (link.kind == :directory) {
    slot
  } else {
    none
  }
}

// New readers don't join the old ones ahead of somebody who's waiting, or the node might never be
// released.
fn Slot.admits(self, purpose: Purpose, is_first: Bool) -> Bool {
  claim if result and @holders > 0 { purpose == :reading and @purpose == :reading }
  claim if @holders == 0 { result }

  @holders == 0 or (purpose == :reading and @purpose == :reading and is_first)
}

inline fn Shard.let_go(edit self, home: Page) {
  edit slot = @slots[slot_number(home)]
  slot.holders -= 1
  slot.is_hidden = false
  if slot.holders == 0 { @queues.wake(:node(home)) }
}

// `look` only looks at `name`, or else at all of them.
inline fn Shard.look_in<T: Owned>(
  self,
  directory: Link,
  name: Str?,
  look: fn(Directory) -> T,
) -> Attempt<T> {
  if @is_abandoned { return :refused(:needs_mount) }
  slot = slot_of(@slots, directory) else return :refused(:missing)
  if slot.is_hidden and not @spares(directory.home, name) { return :busy }
  :done(look(slot.node.as_directory()))
}

fn Shard.spares(self, home: Page, name: Str?) -> Bool {
  name is some(wanted) and @hidden_names.get(home) is some(hidden) and not hidden.has(wanted)
}

inline fn Shard.admit<T: Owned>(
  edit self,
  link: Link,
  purpose: Purpose,
  ticket: Ticket?,
  look: fn(Slot) -> T,
) -> Attempt<T> {
  // Nobody is let in ahead of a waiter whose turn is due.
  claim if result is :done(_) { @queues.has_none_due_before(:node(link.home), ticket) }

  if @is_abandoned { return :refused(:needs_mount) }
  is_kept = @queues.is_kept_from(:node(link.home), ticket)
  is_first = @queues.is_first(:node(link.home), ticket)
  edit slot = slot_of(edit @slots, link) else return :refused(:missing)
  if is_kept or not slot.admits(purpose, is_first) { return :busy }
  slot.holders += 1
  slot.purpose = purpose
  :done(look(slot))
}

// How often a page is free here, or in the node at `home`, or on its way back to another shard.
spec fn Shard.count_of(self, page: Page, home: Page, surplus: Surplus) -> Int {
  @pool.count_of(page)
    + surplus.pages.count_of(page)
    + (@slots.get(slot_number(home))?.node.uses(page) else 0)
}

inline fn Shard.finish(
  edit self,
  home: Page,
  edit surplus: Surplus,
  update: fn(edit Node, edit List<Page>),
) {
  edit slot = @slots[slot_number(home)]
  (first_freed, before) = (@pool.free.size, slot.node.upkeep())
  update(edit slot.node, edit @pool.free)
  after = slot.node.upkeep()
  if @is_in_debt { surplus.is_in_debt = true }
  @pool.sort_out(shard_of(home), first_freed, edit surplus)
  @let_go(home)
  surplus.kept += after.kept - before.kept
  surplus.recovered += max(before.waste - after.waste, 0)
  @note_waste(home, before.waste, after.waste)
}

inline fn Shard.note_waste(edit self, home: Page, before: Size, after: Size) {
  if after == before { return }
  if before == 0 { @wasteful.add(home) }
  if after == 0 { @wasteful.swap_remove(home) }
  if after > before { @wasted += after - before }
}

pub Shard is Volume {
  fn stamp(self, _shard: Int) -> u64 { @stamp }

  fn free_count(self, _shard: Int) -> Size { @pool.size() }

  fn take_pages(edit self, _shard: Int, is_overwrite: Bool, edit into: [Page]) -> Size {
    @pool.take_pages(is_overwrite, edit into)
  }

  fn give_pages(edit self, _shard: Int, pages: [Page]) { @pool.free.extend(pages) }

  fn try_borrow(edit self, _shard: Int, count: Size, ticket: Ticket?) -> Attempt<List<Page>> {
    if @is_abandoned { return :refused(:needs_mount) }
    if count > @pool.free.size + @lent_count { return :refused(:no_space) }
    if count > @pool.free.size or @queues.is_kept_from(:reserve, ticket) { return :busy }
    @lent_count += count
    :done(@pool.free.split_off(@pool.free.size - count))
  }

  fn keep(edit self, _shard: Int, pages: [Page]) {
    @pool.free.extend(pages)
    @kept_count += pages.size
  }

  fn repay(edit self, _shard: Int, edit surplus: Surplus) -> Bool uses tasks {
    claim every page: Page {
      @pool.count_of(page) + surplus.pages.count_of(page)
        == (old @pool).count_of(page) + (old surplus.pages).count_of(page)
    }

    @lent_count -= surplus.owed
    @kept_count += surplus.kept
    due = @kept_count - @lent_count
    @pool.free.append(surplus.pages.take())
    surplus.pages = @pool.free.split_off(due.clamp(0, @pool.free.size))
    @queues.wake(:reserve)
    @pool.free.size >= due
  }

  fn end_debt(edit self, _shard: Int) { @is_in_debt = false }

  fn wasted(self, _shard: Int) -> Int { @wasted }

  fn try_recovered(self, _shard: Int) -> Attempt<Int> {
    if @is_abandoned { :refused(:needs_mount) } else { :done(@recovered) }
  }

  fn note_recovered(edit self, _shard: Int, count: Size) { @recovered += count }

  fn wasteful_nodes(self, _shard: Int, includes_held: Bool) -> List<Link> {
    @wasteful.filter_map(home => {
      slot = @slots[slot_number(home)]
      if slot.holders > 0 and not includes_held { return none }
      kind: Kind = if slot.node is :directory(_) { :directory } else { :file }
      Link { home, serial: slot.serial, kind }
    })
  }

  fn plan_reclaiming(self, _shard: Int, home: Page) -> Plan? {
    @slots[slot_number(home)].node.plan_reclaiming()
  }

  fn new_serial(edit self, _shard: Int) -> u64 { replace(edit @next_serial, @next_serial +% 1) }

  fn install(edit self, _shard: Int, link: Link, take node: Node) {
    spec place = slot_number(link.home)
    claim every page: Page { @uses(page) <= (old self).uses(page) + node.uses(page) }
    claim identical(@pool, old @pool) and identical(@slots[place].node, node)
    claim every n, slot in @slots {
      n == place
        or if n < old @slots.size { identical(slot, old @slots[n]) } else { slot.node is :vacant }
    }

    while @slots.size <= slot_number(link.home) {
      invariant every page: Page { @uses(page) == (old self).uses(page) }

      @slots.push(Slot {})
    }

    @note_waste(link.home, 0, node.upkeep().waste)
    @slots[slot_number(link.home)] = Slot { serial: link.serial, renames: link.renames, node }
  }

  fn recall(self, _shard: Int, path: Str) -> Recall { @paths.recall(path) }

  fn remember(edit self, _shard: Int, path: Str, directory: Link, version: Int) {
    @paths.remember(path, directory, version)
  }

  fn forget_paths(edit self, _shard: Int, is_batch: Bool) { @paths.forget(is_batch) }

  fn batch_version(self, _shard: Int) -> Int { @paths.batch_version }

  fn note_move(edit self, _shard: Int, home: Page, version: Int) { @moved_in[home] = version }

  fn has_moved(self, _shard: Int, directory: Link, since: Int) -> Bool {
    slot_of(@slots, directory) is none
      or (@moved_in.get(directory.home) is some(version) and version > since)
  }

  fn try_lookup(self, _shard: Int, directory: Link, name: Str) -> Attempt<Link?> {
    attempt = @look_in(directory, name, found => found.names.get(name))
    if attempt is :refused(:missing) { :done(none) } else { attempt }
  }

  fn try_list(self, _shard: Int, directory: Link, may_sort: Bool) -> Attempt<Listing> {
    @look_in(directory, none, found => if found.names.is_sorted() {
      Listing.sorted(found.names.list())
    } else if not may_sort or found.names.unlisted_count() > max_sorted_size {
      :unsorted(found.names.list())
    } else {
      :needs_sort
    })
  }

  fn try_place(self, _shard: Int, directory: Link, name: Str) -> Attempt<Int> {
    attempt = @look_in(directory, name, found => {
      (found.names.get(name), shard_for_child(found.log.end, name))
    })

    match attempt {
      :done((none, shard)) => :done(shard)
      :done(_) => :refused(:exists)
      :busy => :busy
      :refused(problem) => :refused(problem)
    }
  }

  fn sort(edit self, _shard: Int, directory: Link) {
    if edit slot_of(edit @slots, directory) is some(slot) { slot.node.as_directory().names.sort() }
  }

  fn hide(edit self, _shard: Int, home: Page) { @slots[slot_number(home)].is_hidden = true }

  fn hide_names(edit self, _shard: Int, home: Page, take names: Set<Text>) {
    @slots[slot_number(home)].is_hidden = true
    @hidden_names[home] = names
  }

  fn try_hold(edit self, _shard: Int, link: Link, ticket: Ticket?) -> Attempt<()> {
    @admit(link, :changing, ticket, _ => ())
  }

  fn try_hold_file(
    edit self,
    _shard: Int,
    link: Link,
    purpose: Purpose,
    ticket: Ticket?,
  ) -> Attempt<HeldFile> {
    @admit(link, purpose, ticket, slot => {
      :file(file) = slot.node else panic("the caller checked the link's kind")
      HeldFile { file, has_name: slot.renames == link.renames and link.renames < many_renames }
    })
  }

  fn try_hold_directory(
    edit self,
    _shard: Int,
    link: Link,
    name: Str,
    other_name: Str,
    ticket: Ticket?,
  ) -> Attempt<View> {
    @admit(link, :changing, ticket, slot => {
      directory = slot.node.as_directory()
      View {
        tail: directory.log.tail(),
        name_count: directory.names.size(),
        folded: directory.folded(),
        found: directory.names.get(name),
        other_found: if other_name.is_empty() { none } else { directory.names.get(other_name) },
      }
    })
  }

  fn release(edit self, _shard: Int, home: Page) uses tasks { @let_go(home) }

  fn try_count_rename(edit self, _shard: Int, link: Link, ticket: Ticket?) -> Attempt<()> {
    if @is_abandoned { return :refused(:needs_mount) }
    is_kept = @queues.is_kept_from(:node(link.home), ticket)
    edit slot = slot_of(edit @slots, link) else return :refused(:missing)
    if slot.holders > 0 or is_kept { return :busy }
    slot.renames = link.renames
    :done(())
  }

  fn count_rename(edit self, _shard: Int, link: Link) {
    @slots[slot_number(link.home)].renames = link.renames
  }

  fn join_queue(edit self, _shard: Int, wanted: Wanted, ticket: Ticket, role: Role) {
    @queues.join(wanted, ticket, role)
  }

  fn leave_queue(edit self, _shard: Int, wanted: Wanted, ticket: Ticket) uses tasks {
    @queues.leave(wanted, ticket)
  }

  fn insist(edit self, _shard: Int, wanted: Wanted, ticket: Ticket) {
    @queues.insist(wanted, ticket)
  }

  fn try_lock(edit self, _shard: Int, lock: Lock, ticket: Ticket?) -> Attempt<()> {
    // A lock has one holder, and nobody gets it ahead of a waiter whose turn is due.
    claim if result is :done(_) {
      @is_locked and not old @is_locked and @queues.has_none_due_before(:lock(lock), ticket)
    }

    if @is_abandoned { return :refused(:needs_mount) }
    if @is_locked or @queues.is_kept_from(:lock(lock), ticket) { return :busy }
    @is_locked = true
    :done(())
  }

  fn unlock(edit self, _shard: Int, lock: Lock) uses tasks {
    if not replace(edit @is_locked, false) { panic("only its holder releases a lock") }
    @queues.wake(:lock(lock))
  }

  fn try_pass(self, _shard: Int, lock: Lock, ticket: Ticket?) -> Attempt<()> {
    if @is_abandoned { return :refused(:needs_mount) }
    if @queues.is_kept_from(:lock(lock), ticket) { :busy } else { :done(()) }
  }

  fn children(self, _shard: Int, home: Page) -> List<Link> {
    @slots[slot_number(home)].node.as_directory().names.links()
  }

  fn live_entries(self, _shard: Int, home: Page) -> List<u8> {
    @slots[slot_number(home)].node.as_directory().names.live_entries()
  }

  fn is_mostly_dead(self, _shard: Int, home: Page) -> Bool {
    @slots[slot_number(home)].node.is_mostly_dead()
  }

  fn room_to_compact(self, _shard: Int, home: Page) -> Room {
    @slots[slot_number(home)].node.room_to_compact()
  }

  fn note_shortfall(edit self, _shard: Int, home: Page) {
    @slots[slot_number(home)].node.note_shortfall()
  }

  fn apply(edit self, _shard: Int, draft: Draft, edit surplus: Surplus) -> Bool uses tasks {
    if @slots[slot_number(draft.home)].is_hidden { @hidden_names.swap_remove(draft.home) }
    @finish(draft.home, edit surplus, (node, freed) => node.apply(draft, edit freed))
    @slots[slot_number(draft.home)].node.is_mostly_dead()
  }

  fn swap(edit self, _shard: Int, draft: Draft, take file: Node?, edit surplus: Surplus)
      uses tasks {
    // Only the old log's pages are freed, and never a file's data.
    claim every page: Page {
      @pool.count_of(page) + surplus.pages.count_of(page)
        == (old @pool).count_of(page)
          + (old surplus.pages).count_of(page)
          + (old @slots[slot_number(draft.home)].node).log_uses(page)
    }

    var compacted = file
    @finish(draft.home, edit surplus, (node, freed) => if compacted.take() is some(new) {
      node.add_log_pages(edit freed)
      node = new
    } else {
      node.as_directory().swap_log(draft, edit freed)
    })
  }

  fn replace(edit self, _shard: Int, home: Page, packed: Packed, edit surplus: Surplus) uses tasks {
    claim every page: Page {
      @count_of(page, home, surplus)
        == (old self).count_of(page, home, old surplus) + Node.file(:packed(packed)).uses(page)
    }

    @finish(home, edit surplus, (node, freed) => {
      node.add_pages(edit freed)
      node = :file(:packed(packed))
    })
  }

  fn discard(edit self, _shard: Int, home: Page, edit surplus: Surplus) uses tasks {
    claim @slots[slot_number(home)].node is :vacant
    claim every page: Page {
      @count_of(page, home, surplus)
        == (old self).count_of(page, home, old surplus) + Int(page == home)
    }

    if not @moved_in.is_empty() { @moved_in.swap_remove(home) }
    @finish(home, edit surplus, (node, freed) => {
      replace(edit node, :vacant).add_pages(edit freed)
      freed.push(home)
    })
  }

  fn abandon(edit self, _shard: Int) uses tasks {
    @is_abandoned = true
    @queues.wake_all()
  }
}
