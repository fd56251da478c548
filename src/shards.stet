// What a mounted volume keeps in ordinary memory is split among shards. One thread at a time can
// change a shard, which only takes a moment, and `Memory` is never in use meanwhile.
//
// A shard passes each operation on to its contents. All that it does itself is to refuse calls once
// the volume is abandoned, and to mind the queues of those who wait for what it has.

part of logfs

// The first shards have the nodes and the free pages. They match the simulated memory's banks, so a
// small file's pages are usually all in one of those.
const shard_count = memory.bank_count

// After those, the reserve, the known paths and each lock have a shard of their own.
const reserve_shard = shard_count
const paths_shard = reserve_shard + 1
const first_lock_shard = paths_shard + 1
const all_shard_count = first_lock_shard + Lock.all.size

// The shard that has a page while it's free, and the node whose home it is. A number that isn't a
// page's is dealt out in the same way.
fn shard_of(page: Int) -> Int { page % shard_count }

// The padding keeps the next shard's fields out of this one's cache lines.
pub locked type Shard {
  stamp: u64,
  is_abandoned: Bool = false,
  queues: Queues = Queues {},
  contents: Contents,
  padding: [u8; 128] = [0; 128],
}

type Contents = nodes(NodeTable) | reserve(Reserve) | paths(KnownPaths) | lock(LockState)

// The shard with this number, before any node or page has been put in it.
inline fn Shard.empty(number: Int, stamp: u64, next_serial: u64) -> Shard {
  if number < shard_count {
    Shard { stamp, contents: :nodes(NodeTable { next_serial }) }
  } else if number == reserve_shard {
    Shard { stamp, contents: :reserve(Reserve {}) }
  } else if number == paths_shard {
    Shard { stamp, contents: :paths(KnownPaths {}) }
  } else {
    Shard { stamp, contents: :lock(:free) }
  }
}

inline fn Contents.as_nodes(self) -> edit NodeTable {
  :nodes(nodes) = edit self else panic("the caller picked a shard of nodes")
  nodes
}

inline fn Contents.as_reserve(self) -> edit Reserve {
  :reserve(reserve) = edit self else panic("the caller picked the reserve's shard")
  reserve
}

inline fn Contents.as_paths(self) -> edit KnownPaths {
  :paths(paths) = edit self else panic("the caller picked the paths' shard")
  paths
}

inline fn Shard.look_in<T: Owned>(
  self,
  directory: Link,
  name: Str?,
  look: fn(Directory) -> T,
) -> Attempt<T> {
  if @is_abandoned {
    :refused(:needs_mount)
  } else {
    @contents.as_nodes().look_in(directory, name, look)
  }
}

inline fn Shard.admit<T: Owned>(
  edit self,
  link: Link,
  purpose: Purpose,
  ticket: Ticket?,
  look: fn(Slot) -> T,
) -> Attempt<T> {
  // Nobody is let in ahead of a waiter whose turn is due.
  claim if result is :done(_) { @queues.has_none_due_before(:node(link.home), ticket) }

  if @is_abandoned { return :refused(:needs_mount) }
  is_kept = @queues.is_kept_from(:node(link.home), ticket)
  is_first = @queues.is_first(:node(link.home), ticket)
  edit slot = @contents.as_nodes().find(link) else return :refused(:missing)
  if is_kept or not slot.admits(purpose, is_first) { return :busy }
  slot.holders += 1
  slot.purpose = purpose
  :done(look(slot))
}

// With more new names than this, whoever lists a directory sorts them, so that its shard isn't kept
// from others for long.
const max_sorted_size = 16_384

pub Shard is Volume {
  // ---- Any shard ----

  fn stamp(self, _shard: Int) -> u64 { @stamp }

  fn abandon(edit self, _shard: Int) uses tasks {
    @is_abandoned = true
    @queues.wake_all()
  }

  fn join_queue(edit self, _shard: Int, awaited: Awaited, ticket: Ticket, role: Role) {
    @queues.join(awaited, ticket, role)
  }

  fn leave_queue(edit self, _shard: Int, awaited: Awaited, ticket: Ticket) uses tasks {
    @queues.leave(awaited, ticket)
  }

  fn insist(edit self, _shard: Int, awaited: Awaited, ticket: Ticket) {
    @queues.insist(awaited, ticket)
  }

  // ---- A lock's shard ----

  fn try_lock(edit self, _shard: Int, lock: Lock, ticket: Ticket?) -> Attempt<()> {
    // A lock has one holder, and nobody gets it ahead of a waiter whose turn is due.
    claim if result is :done(_) {
      old @contents is :lock(:free)
        and @contents is :lock(:held)
        and @queues.has_none_due_before(:lock(lock), ticket)
    }

    if @is_abandoned { return :refused(:needs_mount) }
    :lock(state) = @contents else panic("the caller picked a lock's shard")
    if state == :held or @queues.is_kept_from(:lock(lock), ticket) { return :busy }
    @contents = :lock(:held)
    :done(())
  }

  fn unlock(edit self, _shard: Int, lock: Lock) uses tasks {
    if @contents is not :lock(:held) { panic("only its holder releases a lock") }
    @contents = :lock(:free)
    @queues.wake(:lock(lock))
  }

  fn try_pass(self, _shard: Int, lock: Lock, ticket: Ticket?) -> Attempt<()> {
    if @is_abandoned { return :refused(:needs_mount) }
    if @queues.is_kept_from(:lock(lock), ticket) { :busy } else { :done(()) }
  }

  // ---- The known paths' shard ----

  fn recall(self, _shard: Int, path: Str) -> Recall { @contents.as_paths().recall(path) }

  fn remember(edit self, _shard: Int, path: Str, directory: Link, version: Int) {
    @contents.as_paths().remember(path, directory, version)
  }

  fn forget_paths(edit self, _shard: Int, is_batch: Bool) { @contents.as_paths().forget(is_batch) }

  fn batch_version(self, _shard: Int) -> Int { @contents.as_paths().batch_version }

  // ---- The reserve's shard ----

  fn try_borrow(edit self, _shard: Int, count: Size, ticket: Ticket?) -> Attempt<List<Page>> {
    if @is_abandoned { return :refused(:needs_mount) }
    is_kept = @queues.is_kept_from(:reserve, ticket)
    @contents.as_reserve().try_lend(count, is_kept)
  }

  fn keep(edit self, _shard: Int, pages: [Page]) { @contents.as_reserve().keep(pages) }

  fn repay(edit self, _shard: Int, edit surplus: Surplus) -> Bool uses tasks {
    claim Reserve.repay returned result and Reserve.repay.calls.size == 1

    is_whole = @contents.as_reserve().repay(edit surplus)
    @queues.wake(:reserve)
    is_whole
  }

  fn try_recovered(self, _shard: Int) -> Attempt<Int> {
    if @is_abandoned { :refused(:needs_mount) } else { :done(@contents.as_reserve().recovered) }
  }

  fn note_recovered(edit self, _shard: Int, count: Size) {
    @contents.as_reserve().recovered += count
  }

  // ---- A shard of nodes: its free pages ----

  fn free_count(self, _shard: Int) -> Size { @contents.as_nodes().pool.size() }

  fn take_pages(edit self, _shard: Int, is_overwrite: Bool, edit into: [Page]) -> Size {
    @contents.as_nodes().pool.take_pages(is_overwrite, edit into)
  }

  fn give_pages(edit self, _shard: Int, pages: [Page]) {
    @contents.as_nodes().pool.free.extend(pages)
  }

  fn end_debt(edit self, _shard: Int) { @contents.as_nodes().is_in_debt = false }

  fn wasted(self, _shard: Int) -> Int { @contents.as_nodes().wasted }

  fn wasteful_nodes(self, _shard: Int, includes_held: Bool) -> List<Link> {
    @contents.as_nodes().wasteful_nodes(includes_held)
  }

  // ---- A shard of nodes: those that the caller doesn't hold ----

  fn new_serial(edit self, _shard: Int) -> u64 { @contents.as_nodes().new_serial() }

  fn install(edit self, _shard: Int, link: Link, take node: Node) {
    claim NodeTable.install(_, link, node) returned _ and NodeTable.install.calls.size == 1

    @contents.as_nodes().install(link, node)
  }

  fn has_moved(self, _shard: Int, directory: Link, since: Int) -> Bool {
    @contents.as_nodes().has_moved(directory, since)
  }

  fn try_lookup(self, _shard: Int, directory: Link, name: Str) -> Attempt<Link?> {
    attempt = @look_in(directory, name, found => found.names.get(name))
    if attempt is :refused(:missing) { :done(none) } else { attempt }
  }

  fn try_list(self, _shard: Int, directory: Link, may_sort: Bool) -> Attempt<Listing> {
    @look_in(directory, none, found => if found.names.is_sorted() {
      Listing.sorted(found.names.list())
    } else if not may_sort or found.names.unlisted_count() > max_sorted_size {
      :unsorted(found.names.list())
    } else {
      :needs_sort
    })
  }

  fn try_place(self, _shard: Int, directory: Link, name: Str) -> Attempt<Int> {
    attempt = @look_in(directory, name, found => {
      (found.names.get(name), shard_for_child(found.log.end, name))
    })

    match attempt {
      :done((none, shard)) => :done(shard)
      :done(_) => :refused(:exists)
      :busy => :busy
      :refused(problem) => :refused(problem)
    }
  }

  fn sort(edit self, _shard: Int, directory: Link) {
    if edit @contents.as_nodes().find(directory) is some(slot) {
      slot.node.as_directory().names.sort()
    }
  }

  fn try_count_rename(edit self, _shard: Int, link: Link, ticket: Ticket?) -> Attempt<()> {
    if @is_abandoned { return :refused(:needs_mount) }
    is_kept = @queues.is_kept_from(:node(link.home), ticket)
    edit slot = @contents.as_nodes().find(link) else return :refused(:missing)
    if slot.holders > 0 or is_kept { return :busy }
    slot.renames = link.renames
    :done(())
  }

  fn try_hold(edit self, _shard: Int, link: Link, ticket: Ticket?) -> Attempt<()> {
    @admit(link, :changing, ticket, _ => ())
  }

  fn try_hold_file(
    edit self,
    _shard: Int,
    link: Link,
    purpose: Purpose,
    ticket: Ticket?,
  ) -> Attempt<HeldFile> {
    @admit(link, purpose, ticket, slot => {
      :file(file) = slot.node else panic("the caller checked the link's kind")
      HeldFile { file, has_name: slot.renames == link.renames and link.renames < many_renames }
    })
  }

  fn try_hold_directory(
    edit self,
    _shard: Int,
    link: Link,
    name: Str,
    other_name: Str,
    ticket: Ticket?,
  ) -> Attempt<View> {
    @admit(link, :changing, ticket, slot => {
      directory = slot.node.as_directory()
      View {
        tail: directory.log.tail(),
        name_count: directory.names.size(),
        folded: directory.folded(),
        found: directory.names.get(name),
        other_found: if other_name.is_empty() { none } else { directory.names.get(other_name) },
      }
    })
  }

  // ---- A shard of nodes: those that the caller holds ----

  fn release(edit self, _shard: Int, home: Page) uses tasks {
    edit slot = @contents.as_nodes().at(home)
    slot.let_go()
    if slot.holders == 0 { @queues.wake(:node(home)) }
  }

  fn hide(edit self, _shard: Int, home: Page) { @contents.as_nodes().at(home).is_hidden = true }

  fn hide_names(edit self, _shard: Int, home: Page, take names: Set<Text>) {
    @contents.as_nodes().hide_names(home, names)
  }

  fn note_move(edit self, _shard: Int, home: Page, version: Int) {
    @contents.as_nodes().moved_in[home] = version
  }

  fn count_rename(edit self, _shard: Int, link: Link) {
    @contents.as_nodes().at(link.home).renames = link.renames
  }

  fn children(self, _shard: Int, home: Page) -> List<Link> {
    @contents.as_nodes().at(home).node.as_directory().names.links()
  }

  fn live_entries(self, _shard: Int, home: Page) -> List<u8> {
    @contents.as_nodes().at(home).node.as_directory().names.live_entries()
  }

  fn is_mostly_dead(self, _shard: Int, home: Page) -> Bool {
    @contents.as_nodes().at(home).node.is_mostly_dead()
  }

  fn room_to_compact(self, _shard: Int, home: Page) -> Room {
    @contents.as_nodes().at(home).node.room_to_compact()
  }

  fn plan_reclaiming(self, _shard: Int, home: Page) -> Plan? {
    @contents.as_nodes().at(home).node.plan_reclaiming()
  }

  fn note_shortfall(edit self, _shard: Int, home: Page) {
    @contents.as_nodes().at(home).node.note_shortfall()
  }

  fn apply(edit self, _shard: Int, draft: Draft, edit surplus: Surplus) -> Bool uses tasks {
    is_mostly_dead = @contents.as_nodes().apply(draft, edit surplus)
    @queues.wake(:node(draft.home))
    is_mostly_dead
  }

  fn swap(edit self, _shard: Int, draft: Draft, take file: Node?, edit surplus: Surplus)
      uses tasks {
    claim NodeTable.swap(draft: draft) returned _ and NodeTable.swap.calls.size == 1

    @contents.as_nodes().swap(draft, file, edit surplus)
    @queues.wake(:node(draft.home))
  }

  fn replace(edit self, _shard: Int, home: Page, packed: Packed, edit surplus: Surplus) uses tasks {
    claim NodeTable.replace(_, home, packed, _) returned _ and NodeTable.replace.calls.size == 1

    @contents.as_nodes().replace(home, packed, edit surplus)
    @queues.wake(:node(home))
  }

  fn discard(edit self, _shard: Int, home: Page, edit surplus: Surplus) uses tasks {
    claim NodeTable.discard(home: home) returned _ and NodeTable.discard.calls.size == 1

    @contents.as_nodes().discard(home, edit surplus)
    @queues.wake(:node(home))
  }
}
