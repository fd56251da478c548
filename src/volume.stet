// What a call can ask of a mounted volume. shards.stet provides it.
//
// With several threads, a call of a shard costs about as much as copying a kilobyte. So each
// operation here does all that its caller needs from that shard.

part of logfs

// A mounted file system, which `mount` provides. Each operation's first argument picks the shard.
pub port Volume {
  // ---- Any shard ----

  internal stamp(shard: Int) readonly -> u64

  // Refuses every hold and lookup from now on.
  internal abandon(shard: Int)

  internal join_queue(shard: Int, awaited: Awaited, ticket: Ticket, role: Role)
  internal leave_queue(shard: Int, awaited: Awaited, ticket: Ticket)

  // Has what's awaited kept for a waiter that has woken, unless others are ahead of it. Whatever
  // takes a ticket below is busy while it's kept for another.
  internal insist(shard: Int, awaited: Awaited, ticket: Ticket)

  // ---- A lock's shard ----

  internal try_lock(shard: Int, lock: Lock, ticket: Ticket?) -> Attempt<()>
  internal unlock(shard: Int, lock: Lock)

  // Is only busy while the lock is kept for another.
  internal try_pass(shard: Int, lock: Lock, ticket: Ticket?) readonly -> Attempt<()>

  // ---- The known paths' shard ----

  internal recall(shard: Int, path: Str) readonly -> Recall
  internal remember(shard: Int, path: Str, directory: Link, version: Int)
  internal forget_paths(shard: Int, is_batch: Bool)
  internal batch_version(shard: Int) readonly -> Int

  // ---- The reserve's shard ----

  // Is busy while pages that are wanted are lent.
  internal try_borrow(shard: Int, count: Size, ticket: Ticket?) -> Attempt<List<Page>>
  internal keep(shard: Int, pages: [Page])

  // Moves pages between the reserve and `surplus`. Returns whether it then has all that it should.
  internal repay(shard: Int, edit surplus: Surplus) -> Bool

  // The count of all waste that's gone, once its pages are free. It only goes up.
  internal try_recovered(shard: Int) readonly -> Attempt<Int>
  internal note_recovered(shard: Int, count: Size)

  // ---- A shard of nodes: its free pages ----

  internal free_count(shard: Int) readonly -> Size

  // Fills as much of `into` as it can with free pages, and returns how many that was.
  internal take_pages(shard: Int, is_overwrite: Bool, edit into: [Page]) -> Size
  internal give_pages(shard: Int, pages: [Page])
  internal end_debt(shard: Int)

  // The count of all waste that its nodes have had. It only goes up.
  internal wasted(shard: Int) readonly -> Int

  // The nodes that are worth reclaiming.
  internal wasteful_nodes(shard: Int, includes_held: Bool) readonly -> List<Link>

  // ---- A shard of nodes: those that the caller doesn't hold ----

  internal new_serial(shard: Int) -> u64
  internal install(shard: Int, link: Link, take node: Node)

  // Whether a batch has moved the directory since that version of the paths, or it's gone.
  internal has_moved(shard: Int, directory: Link, since: Int) readonly -> Bool

  // These three see what's committed. They're only busy while a rename or a batch is shown.
  internal try_lookup(shard: Int, directory: Link, name: Str) readonly -> Attempt<Link?>
  internal try_list(shard: Int, directory: Link, may_sort: Bool) readonly -> Attempt<Listing>

  // Picks a shard for a new node, unless its name is taken.
  internal try_place(shard: Int, directory: Link, name: Str) readonly -> Attempt<Int>

  internal sort(shard: Int, directory: Link)

  // Gives a file the count of renames in `link`, at a moment when nobody holds it.
  internal try_count_rename(shard: Int, link: Link, ticket: Ticket?) -> Attempt<()>

  internal try_hold(shard: Int, link: Link, ticket: Ticket?) -> Attempt<()>

  internal try_hold_file(
    shard: Int,
    link: Link,
    purpose: Purpose,
    ticket: Ticket?,
  ) -> Attempt<HeldFile>

  internal try_hold_directory(
    shard: Int,
    link: Link,
    name: Str,
    other_name: Str,
    ticket: Ticket?,
  ) -> Attempt<View>

  // ---- A shard of nodes: those that the caller holds ----

  internal release(shard: Int, home: Page)

  // Puts off lookups in a directory until it's released.
  internal hide(shard: Int, home: Page)

  // Does the same until it's changed, but lets other names be looked up. A batch can take long to
  // show, and a save to a file that it doesn't touch mustn't wait for that.
  internal hide_names(shard: Int, home: Page, take names: Set<Text>)

  // A batch notes the paths' version on each directory that it moves.
  internal note_move(shard: Int, home: Page, version: Int)

  // Gives a file the count of renames in `link`.
  internal count_rename(shard: Int, link: Link)

  // What a directory's names mean, in no order.
  internal children(shard: Int, home: Page) readonly -> List<Link>

  // The entries of the shortest log that describes a directory.
  internal live_entries(shard: Int, home: Page) readonly -> List<u8>

  internal is_mostly_dead(shard: Int, home: Page) readonly -> Bool
  internal room_to_compact(shard: Int, home: Page) readonly -> Room
  internal plan_reclaiming(shard: Int, home: Page) readonly -> Plan?

  // Notes that compacting a node's log ran out of room partway.
  internal note_shortfall(shard: Int, home: Page)

  // The next four each release the node, and free pages. They may leave some that belong elsewhere
  // in `surplus`, for the caller to give back.

  // Updates the index with what the log has committed. Returns whether the log is now mostly dead.
  internal apply(shard: Int, draft: Draft, edit surplus: Surplus) -> Bool

  // Gives the node its compacted log. A file also needs a new index, since that points into its
  // log.
  internal swap(shard: Int, draft: Draft, take file: Node?, edit surplus: Surplus)

  // Gives a file its new contents.
  internal replace(shard: Int, home: Page, packed: Packed, edit surplus: Surplus)

  // Forgets a node that has lost its name.
  internal discard(shard: Int, home: Page, edit surplus: Surplus)
}

type Attempt<T> = done(T) | busy | refused(Problem)

// What a directory's holder needs to know: where its log ends, and what two names mean in it.
type View { tail: Tail, name_count: Size, folded: Folded, found: Link?, other_found: Link? }

// `has_name` is true if the file is sure to have the name that its link came from.
type HeldFile { file: FileNode, has_name: Bool }

type Listing = sorted(List<Text>) | unsorted(List<Text>) | needs_sort
