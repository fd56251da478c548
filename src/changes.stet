// Every change takes the same steps. It holds the nodes that it's about, and writes only to memory
// that nothing uses. It then commits with one word, and only after that do other threads see it or
// get the pages that it frees. So nobody ever acts on something that a crash could take back.

part of logfs

// Waits for a turn at a node. No other thread can change it until it's released.
inline fn hold(link: Link) fails Problem {
  wait_for(:node(link.home), ticket => Volume.try_hold(shard_of(link.home), link, ticket))
}

// Careful: drop the result before `Volume.apply`, or that has to copy the file's whole index.
inline fn hold_file(link: Link, purpose: Purpose) -> HeldFile fails Problem {
  wait_for(
    :node(link.home),
    ticket => Volume.try_hold_file(shard_of(link.home), link, purpose, ticket),
  )
}

inline fn hold_directory(link: Link, name: Str, other_name: Str) -> View fails Problem {
  wait_for(
    :node(link.home),
    ticket => Volume.try_hold_directory(shard_of(link.home), link, name, other_name, ticket),
  )
}

fn release(link: Link) { Volume.release(shard_of(link.home), link.home) }

// What a name means in a directory. This sees only what's committed, and doesn't wait for the
// directory's holder, apart from the moment in which a rename or a batch is shown.
inline fn lookup(directory: Link, name: Str) -> Link? fails Problem {
  wait_to_look(
    :node(directory.home),
    () => Volume.try_lookup(shard_of(directory.home), directory, name),
  )
}

// Calls `look` while no thread can change the file, or reuse its pages.
inline fn inspect<R: Owned, E>(link: Link, look: fn(HeldFile) -> R fails Problem | E) -> R
    fails Problem | E {
  file = hold_file(link, :reading)
  _reading = Holding { link }
  look_and_drop(file, look)
}

// The index has to go before its hold does, or the next change would have to copy it.
inline fn look_and_drop<R: Owned, E>(take file: HeldFile, look: fn(HeldFile) -> R fails E) -> R
    fails E {
  look(file)
}

// Releases a node when it's dropped, even if its task is stopped.
unique type Holding { link: Link } cleanup release(link)

// A panic or a limit can stop a task between any two steps of a change, and the indexes may then be
// behind the logs. So that counts as a crash, and other threads are told so and not left waiting.
unique type UnderWay {} cleanup abandon_volume()

fn abandon_volume() {
  for shard in 0..all_shard_count { Volume.abandon(shard) }
}

// What a change's drafts do to their logs. The last two swap a whole log for another.
type Effect = extend | compact(Node?) | replace(Packed)

// A draft for a node that was there before. If it's `packed`, it replaces the whole log.
type Update { link: Link, draft: Draft, packed: Packed? = none }

// A single call uses all of this. A batch has lists of its own for its nodes and its drafts, and
// only uses the pages here and the journal's lock.
type Change {
  // At most two directories, or one file, apart from what's `removed`.
  held: [Link; 2] = [root; 2],
  held_count: Size = 0,
  has_tree: Bool = false,
  has_journal: Bool = false,

  drafts: [Draft; 2] = [Log.empty(0).draft(), Log.empty(0).draft()],
  draft_count: Size = 0,

  set_aside: List<Page> = [],  // It takes these pages first, and any that are left go back.
  taken: List<Page> = [],      // These go back if the change fails.
  leftovers: List<Page> = [],  // Reclaiming borrowed these and didn't need them, so they go back.
  wanted: Size = 0,            // If it finds no room, this many free pages would get it further.

  created: (Link, Node)? = none,
  effect: Effect = :extend,

  // The nodes that go, which are held too. Each comes after its directory, so no name is left that
  // leads to a node that's gone, which `load` and `save` would keep trying.
  removed: List<Link> = [],

  unnames_a_directory: Bool = false,
  frees_a_page: Bool = false,  // If so, it may take one from the reserve.
  owed_pages: Size = 0,
  kept_pages: Size = 0,  // It has added these to the reserve, ahead of its commit.
}

// Runs a single call's change, or a batch. `attempt` has to commit or abort what it plans.
inline fn carry_out<R: Owned, E>(attempt: fn(edit Change) -> R fails Problem | E) -> R
    fails Problem | E {
  under_way = UnderWay {}
  result = with_room(attempt) catch failure {
    under_way.cancel_cleanup()
    fail failure
  }

  under_way.cancel_cleanup()
  result
}

// Has `prepare` describe a change, and commits that unless it fails. If it finds no room and some
// can be reclaimed, `prepare` is called again.
inline fn transact<R: Owned, E>(prepare: fn(edit Change) -> R fails Problem | E) -> R
    fails Problem | E {
  claim never uses Memory.store except [persist]

  // Each of these has claims that say where it stores.
  claim never uses persist except [
    Change.write,
    Change.fill_pages,
    Change.start_file,
    Change.fold,
    start_log,
    Change.make_safe,
  ]

  // And each of these has one that says where its drafts lie.
  claim never uses Change.submit except [
    Change.append,
    Change.move,
    Change.write_to,
    Change.replace_contents,
    Change.write_log,
  ]

  // Only a commit changes an index or frees a node's pages. The others give back what they took.
  claim never uses Volume.install except [Change.commit]
  claim never uses Volume.apply except [Change.commit]
  claim never uses Volume.swap except [Change.commit]
  claim never uses Volume.replace except [Change.commit]
  claim never uses Volume.discard except [Change.commit]
  claim never uses Volume.give_pages except [Change.commit, Change.abort, allocate]
  claim never uses Volume.repay except [Change.commit, Change.abort]

  carry_out(change => {
    result = prepare(edit change) catch failure {
      change.abort()
      fail failure
    }

    for mostly_dead in change.commit() {
      if mostly_dead is some(link) { compact_if_possible(link) }
    }

    result
  })
}

fn Change.note_held(edit self, link: Link) {
  @held[@held_count] = link
  @held_count += 1
}

inline fn Change.hold(edit self, link: Link) fails Problem {
  hold(link)
  @note_held(link)
}

inline fn Change.hold_file(edit self, link: Link) -> HeldFile fails Problem {
  file = hold_file(link, :changing)
  @note_held(link)
  file
}

inline fn Change.hold_directory(edit self, link: Link, name: Str = "", other_name: Str = "") -> View
    fails Problem {
  view = hold_directory(link, name, other_name)
  @note_held(link)
  view
}

fn Change.lock_tree(edit self) fails Problem {
  take_lock(:tree)
  @has_tree = true
}

fn Change.lock_journal(edit self) fails Problem {
  take_lock(:journal)
  @has_journal = true
}

inline fn Change.release_locks(self) {
  if @has_tree { release_lock(:tree) }
  if @has_journal { release_lock(:journal) }
}

// Returns none rather than wait for long.
fn Change.hold_directory_soon(edit self, link: Link, name: Str) -> View? fails Problem {
  view = try try_awhile(() => Volume.try_hold_directory(shard_of(link.home), link, name, "", none))
  @note_held(link)
  view
}

// Adds `count` pages to the end of `taken`, and returns where they start there.
inline fn Change.take_pages(edit self, near: Int, count: Size, is_overwrite: Bool = false) -> Size
    fails Problem {
  claim @taken.starts_with(old @taken)
  claim if succeeds { result == old @taken.size and @taken.size == result + count }
  claim if fails { @taken == old @taken }
  claim if succeeds {
    (any allocate(_, _, pages, _) returned _ { @taken[result..] == pages })
      or any borrow_pages(_) returned pages { @taken[result..] == pages }
  }

  start = @taken.size
  @taken.reserve(max(count, 8))
  for _ in 0..count { @taken.push(0) }
  allocate(near, is_overwrite, edit @taken[start..], edit @set_aside) catch problem {
    @taken.truncate(start)
    @note_shortage(count)
    if problem != :no_space or not @frees_a_page or count != 1 { fail problem }
    @taken.extend(borrow_pages(1))
    (@frees_a_page, @owed_pages) = (false, 1)
  }

  start
}

fn Change.note_shortage(edit self, count: Size) { @wanted = @taken.size + @kept_pages + count }

inline fn Change.take_page(edit self, near: Int) -> Page fails Problem {
  at = @take_pages(near, 1)
  @taken[at]
}

// A node may only grow once the reserve has what it would then take to reclaim it.
inline fn Change.keep_room(edit self, home: Page, before: Folded, after: Folded) fails Problem {
  if after.kept() <= before.kept() { return }
  var pages = List.filled(after.kept() - before.kept(), Page(0))
  allocate(home + after.kept() / run_size, false, edit pages, edit @set_aside) catch problem {
    @note_shortage(pages.size)
    fail problem
  }

  Volume.keep(reserve_shard, pages)
  @kept_pages += pages.size
}

inline fn Change.keep_room_for_name(edit self, directory: View, name: Str) fails Problem {
  after = Folded { log_bytes: directory.folded.log_bytes + entries.stored_size(name.size) }
  @keep_room(directory.tail.home, directory.folded, after)
}

inline fn Change.add(edit self, edit draft: Draft, entry: Entry) fails Problem {
  claim @taken.starts_with(old @taken) and draft.home == old draft.home
  claim every end: Position {
    if succeeds and (old draft).lies_after(end, old @taken) { draft.lies_after(end, @taken) }
  }

  claim if succeeds {
    entries.has_entry(draft.last.bytes, draft.last.bytes.size - entry.size(), entry)
  }

  near = Int(draft.home) + draft.chain_size / run_size
  draft.add(entry, () => @take_page(near))
}

// Plans to add an entry to the log of a node that's held.
inline fn Change.append(edit self, tail: Tail, entry: Entry) fails Problem {
  claim before Change.submit(change, draft) {
    draft.home == tail.home and draft.lies_after(tail.end, change.taken)
  }

  var draft = tail.draft()
  @add(edit draft, entry)
  @submit(draft)
}

// Plans to commit a draft.
inline fn Change.submit(edit self, take draft: Draft) {
  @drafts[@draft_count] = draft
  @draft_count += 1
}

// Plans to do away with a node whose name the change takes. Its directory has to be held already.
fn Change.remove(edit self, link: Link) fails Problem {
  claim if succeeds {
    @removed == [link] and (link.kind == :file or @unnames_a_directory)
  }

  claim if succeeds and link.kind == :directory {
    any hold_directory(held, _, _) returned view { held == link and view.name_count == 0 }
  }

  if link.kind == :file {
    hold(link)
  } else if hold_directory(link, "", "").name_count > 0 {
    release(link)
    fail :not_empty
  }

  @removed = [link]
  if link.kind == :directory { @unnames_a_directory = true }
}

spec fn are_held(links: [Link]) -> Bool {
  every link in links { hold(link) returned _ }
}

// Whether `links` has all that the volume found in `parent`.
spec fn has_children_of(links: [Link], parent: Link) -> Bool {
  parent.kind == :file
    or any Volume.children(_, home) returned children {
      home == parent.home and every child in children { links.has(child) }
    }
}

spec fn was_found(link: Link) -> Bool {
  any Volume.children(_, _) returned children { children.has(link) }
}

// Plans to do away with a node and all under it. The change has to have the tree's lock.
fn Change.remove_tree(edit self, top: Link) fails Problem {
  claim if succeeds {
    @removed.has(top) and (top.kind == :file or @unnames_a_directory)
  }

  claim if succeeds { are_held(@removed) }

  // Nothing under the top is left out, and nothing else is taken.
  claim if succeeds {
    every link in @removed { has_children_of(@removed, link) }
  }

  claim if succeeds {
    every link in @removed { link == top or was_found(link) }
  }

  claim before Volume.children(_, home) {
    any hold(link) returned _ { link.home == home and (link == top or was_found(link)) }
  }

  hold(top)
  @removed = [top]
  if top.kind == :directory { @unnames_a_directory = true }

  var next = 0
  while next < @removed.size {
    invariant 0 <= next <= @removed.size and @removed.has(top) and are_held(@removed)
    invariant every listed in @removed { listed == top or was_found(listed) }

    // The list is also the queue: those before `next` have been looked in.
    invariant every done in @removed[..next] { has_children_of(@removed, done) }

    link = @removed[next]
    next += 1
    if link.kind == :file { continue }
    for child in Volume.children(shard_of(link.home), link.home) {
      hold(child)
      @removed.push(child)
    }
  }
}

fn Change.abort(self) {
  settle(Surplus { pages: @taken + @set_aside + @leftovers, owed: @owed_pages, kept: -@kept_pages })
  for link in @removed { release(link) }
  for link in @held[..@held_count] { release(link) }
  @release_locks()
}

// What a change that has committed has to settle, apart from the pages that it frees.
inline fn Change.surplus(edit self) -> Surplus {
  var pages = @set_aside.take()
  if not @leftovers.is_empty() { pages.append(@leftovers.take()) }
  Surplus { pages, owed: @owed_pages, kept: -@kept_pages }
}

// Returns the nodes whose logs are now mostly dead.
fn Change.commit(edit self) -> [Link?; 2] {
  // No other thread sees the change, or gets a page that it frees, until it would survive a crash.
  claim before Volume.install { Change.make_safe returned _ }
  claim before Volume.apply { Change.make_safe returned _ }
  claim before Volume.swap { Change.make_safe returned _ }
  claim before Volume.replace { Change.make_safe returned _ }
  claim before Volume.discard { Change.make_safe returned _ }

  // Every node that's removed is freed, and no other.
  claim every link in old @removed { Volume.discard(home: link.home) returned _ }
  claim before Volume.discard(_, home, _) {
    any link in old @removed { link.home == home }
  }

  @make_safe()
  var surplus = @surplus()
  mostly_dead = @publish(edit surplus)
  for link in @removed { Volume.discard(shard_of(link.home), link.home, edit surplus) }
  for link in @held[..@held_count] {
    if not @drafts[..@draft_count].any(draft => draft.home == link.home) { release(link) }
  }

  @release_locks()
  settle(surplus)
  mostly_dead
}

fn Change.make_safe(self) {
  // It stores the drafts' runs, their logs' markers and the journal, and nothing else.
  claim before persist(page, at, bytes) {
    journal.is_in_journal(page, at, bytes.size) or any draft in @drafts[..@draft_count] {
      draft.has_run(page, at, bytes) or (page == draft.home and at == 0 and bytes.size == 8)
    }
  }

  // Nothing is committed until the entries for every log are safe.
  claim before logs.set_marker(_, _) {
    every draft in @drafts[..@draft_count] { Draft.stage(draft) returned _ }
  }

  claim before journal.commit(_, _) {
    every draft in @drafts[..@draft_count] { Draft.stage(draft) returned _ }
  }

  // Two logs only ever move together, through the journal.
  claim before logs.set_marker(_, _) { @draft_count == 1 or journal.set returned _ }

  claim every draft in @drafts[..@draft_count] { logs.set_marker(draft.home, draft.end) returned _ }

  for draft in @drafts[..@draft_count] { draft.stage() }
  match @drafts[..@draft_count] {
    [] => {}
    [only] => logs.set_marker(only.home, only.end)
    [first, second] => journal.commit([
      Move { home: first.home, end: first.end },
      Move { home: second.home, end: second.end },
    ])
    else => panic("no change adds to more than two logs")
  }
}

// Shows the change to other threads, and releases the nodes whose logs it changed.
inline fn Change.publish(edit self, edit surplus: Surplus) -> [Link?; 2] {
  // Before a directory loses its name, the parent is hidden and then all paths are forgotten.
  claim before Volume.apply {
    not old @unnames_a_directory or Volume.forget_paths(paths_shard) returned _
  }

  claim before Volume.forget_paths {
    every draft in (old self).drafts[..old @draft_count] {
      Volume.hide(shard_of(draft.home), draft.home) returned _
    }
  }

  if @created.take() is some((link, node)) {
    surplus.kept += node.upkeep().kept
    Volume.install(shard_of(link.home), link, node)
  }

  // With the old name hidden, no thread can follow a path through it and have that remembered.
  if @unnames_a_directory {
    for draft in @drafts[..@draft_count] { Volume.hide(shard_of(draft.home), draft.home) }
    Volume.forget_paths(paths_shard, is_batch: false)
  }

  match @drafts[..@draft_count] {
    [only] => {
      shard = shard_of(only.home)
      match replace(edit @effect, :extend) {
        :extend => return [@apply(only, edit surplus), none]
        :compact(file) => Volume.swap(shard, only, file, edit surplus)
        :replace(packed) => Volume.replace(shard, only.home, packed, edit surplus)
      }

      [none, none]
    }
    [first, second] => {
      // With the second hidden, other threads never see both of a renamed file's names, or neither.
      Volume.hide(shard_of(second.home), second.home)
      [@apply(first, edit surplus), @apply(second, edit surplus)]
    }
    else => [none, none]
  }
}

// Returns the draft's node if its log is now mostly dead.
fn Change.apply(self, draft: Draft, edit surplus: Surplus) -> Link? {
  if not Volume.apply(shard_of(draft.home), draft, edit surplus) { return none }
  @held[..@held_count].first_where(link => link.home == draft.home)
}
