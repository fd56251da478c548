// A batch is a change to any number of nodes. Once its steps have been rehearsed, it drafts what
// they left of each node, and commits all of those drafts through the journal.

part of logfs

// Why a batch was refused. `step` counts from 0, and is none for `:no_space`, `:needs_mount` and
// `:canceled`.
pub data Refusal { problem: Problem, step: Size? }

Refusal is Shown {
  fn text(self) -> Text {
    if @step is some(step) { "step {step}: {@problem.message}" } else { @problem.message }
  }
}

// Takes the steps in order, as one change. If any is refused, nothing has changed.
pub fn batch(steps: [Step]) fails Refusal uses Memory, Volume, tasks {
  var reached = 0
  run_batch(steps, edit reached) catch problem {
    has_step = problem is not (:no_space | :needs_mount | :canceled)
    fail Refusal { problem, step: if has_step { reached } else { none } }
  }
}

// What a batch has planned. Its pages and the journal's lock are in the `Change` that it's lent.
type Batch {
  overlay: Overlay = Overlay {},
  updates: List<Update> = [],
  journal_pages: List<Page> = [],

  created: List<(Link, Node)> = [],
  changed_names: List<(Link, Set<Text>)> = [],  // For each directory in `updates`.
  removed: List<Link> = [],
  renamed: List<Link> = [],  // These are files, with their new counts of renames.
  moved: List<Link> = [],    // And these are directories that have new names.
  unnames_a_directory: Bool = false,
}

// This is to a batch what `transact` is to a single call.
fn run_batch(steps: [Step], edit reached: Int) fails Problem {
  claim never uses Memory.store except [persist]

  // Each of these has claims that say where it stores, or where its drafts lie.
  claim never uses persist except [
    Change.write,
    Change.fill_pages,
    Change.start_file,
    Change.fold,
    start_log,
    Change.make_safe,
    Batch.make_safe,
  ]

  claim never uses Change.submit except [Change.write_log]
  claim never uses Batch.submit except [Batch.plan_file, Batch.plan_directory]

  // Only a commit changes an index or frees a node's pages. A `Change` here reclaims or compacts.
  claim never uses Volume.install except [Batch.commit, Change.commit]
  claim never uses Volume.apply except [Batch.commit, Change.commit]
  claim never uses Volume.replace except [Batch.commit, Change.commit]
  claim never uses Volume.discard except [Batch.commit, Change.commit]

  // A batch is committed once if it succeeds, and never if it's refused.
  claim before Batch.commit { last Batch.prepare returned _ }
  claim Batch.commit.calls.size == Int(succeeds)

  check_stamp()
  if steps.any(step => step is :rename(_, _) | :remove(_) | :remove_tree(_)) { wait_to_unname() }
  carry_out(change => {
    var work = Batch {}
    work.prepare(edit change, steps, edit reached) catch problem {
      change.abort()
      work.overlay.release()
      fail problem
    }

    for link in work.commit(edit change) { compact_if_possible(link) }
  })
}

fn Batch.prepare(edit self, edit change: Change, steps: [Step], edit reached: Int) fails Problem {
  // The steps are taken in order, and nothing is stored unless none is refused.
  claim before Overlay.take_step(_, step) {
    steps.get(Overlay.take_step.calls.size) == step and Overlay.take_step never failed
  }

  claim before Batch.plan {
    Overlay.take_step.calls.size == steps.size and Overlay.take_step never failed
  }

  claim never uses Memory.store except [Batch.plan]
  claim if succeeds { Batch.plan returned _ }
  claim if Overlay.take_step failed { reached == Overlay.take_step.calls.size - 1 }

  @overlay.begin()
  for n, step in steps {
    reached = n
    @overlay.take_step(step)
  }

  @plan(edit change)
}

fn Batch.plan(edit self, edit change: Change) fails Problem {
  // Only the journal's holder may use it.
  claim if succeeds and @updates.size >= 2 { take_lock(:journal) returned _ }

  items = @overlay.items.take()
  fewest = items.sum(item => item.fewest_pages())
  if is_plainly_short(fewest - change.set_aside.size) {
    change.note_shortage(fewest)
    fail :no_space
  }

  // A directory's entries have its children's links, so the new nodes get their homes first.
  var links = List<Link?>()
  for item in items { links.push(change.link_for(item)) }
  is_new = items.map(item => item.link is none)

  for id, item in take items {
    link = links[id] else continue
    if item.is_removed {
      @removed.push(link)
      continue
    }

    match take item.body {
      :file(edits) => @plan_file(edit change, link, edits)
      :directory(folder) => @plan_directory(edit change, link, folder, links, is_new)
    }
  }

  if @updates.size < 2 { return }
  for _ in 0..journal.pages_for(@updates.size) {
    @journal_pages.push(change.take_page(@updates[0].link.home))
  }

  change.lock_journal()
}

// A new node takes a home, and a block that's written whole takes a page.
fn Item.fewest_pages(self) -> Size {
  if @is_removed { return 0 }
  :file(edits) = @body else return Int(@link is none)
  var count = Int(@link is none)
  for (_, part) in edits.parts.pairs() { count += Int(part.bytes.size == page_size) }
  count
}

// The link that an item's new name would have. It's none if the batch made it and removed it.
fn Change.link_for(edit self, item: Item) -> Link? fails Problem {
  link = item.link else {
    return if item.is_removed { none } else { @new_link(item.shard, item.kind()) }
  }

  if link.kind == :file { link.renamed() } else { link }
}

// No larger file is packed.
const max_whole_size = (packing.max_pages + 1) * page_size

fn Batch.plan_file(edit self, edit change: Change, link: Link, take rehearsed: Edits)
    fails Problem {
  claim before Batch.submit(_, update) {
    (any Change.draft_contents(_, drafted, _, _) returned made {
      drafted == link and identical(update, made)
    }) or any Change.edit_file(_, _, _) returned draft { identical(update.draft, draft) }
  }

  var edits = rehearsed
  edits.cut_between_blocks()
  whole = edits.whole(max_whole_size)
  original = edits.original else {
    node = if whole is some(contents) {
      change.start_file(link, contents)
    } else {
      start_log(link, change.draft_edits(Log.empty(link.home).tail(), FileIndex(), edits))
    }

    return @created.push((link, node))
  }

  if edits.is_unchanged() { return }
  if whole is some(contents) {
    @submit(change.draft_contents(link, original.file, contents))
  } else {
    draft = change.edit_file((copy original.file).with_index(link.home), edits)
    @submit(Update { link, draft })
  }
}

fn Change.edit_file(edit self, file: IndexedFile, edits: Edits) -> Draft fails Problem {
  claim every persist(page, at, _) returned _ { @taken.has(page) or file.index.ends_by(page, at) }
  claim if succeeds {
    result.home == file.log.home and result.lies_after(file.log.end, @taken)
  }

  @draft_edits(file.log.tail(), file.index, edits)
}

// Stores a file's parts, and returns the entries that turn `index` into the edited file.
fn Change.draft_edits(edit self, tail: Tail, index: FileIndex, edits: Edits) -> Draft
    fails Problem {
  claim every persist(page, at, _) returned _ { @taken.has(page) or index.ends_by(page, at) }
  claim if succeeds {
    result.home == tail.home and result.lies_after(tail.end, @taken)
  }

  var draft = tail.draft(), folded = index.folded, size = edits.kept
  if edits.is_cut() { @add(edit draft, :resize(edits.kept)) }
  nothing = FileIndex()
  for (block, part) in edits.parts.pairs() {
    under = if block < edits.kept { index } else { nothing }
    folded = @write(edit draft, under, block + part.start, part.bytes, folded)
    size = max(size, block + part.end())
  }

  if size < edits.size { @add(edit draft, :resize(edits.size)) }
  draft
}

fn Batch.plan_directory(
  edit self,
  edit change: Change,
  link: Link,
  folder: Folder,
  links: [Link?],
  is_new: [Bool],
) fails Problem {
  claim every Batch.submit(_, update) returned _ {
    folder.view is some(view)
      and update.draft.home == view.tail.home
      and update.draft.lies_after(view.tail.end, change.taken)
  }

  before = folder.view?.folded else Folded {}
  var draft = (folder.view?.tail else Log.empty(link.home).tail()).draft(), after = before
  changed = folder.names.filter((_, naming) => naming.now != naming.before)
  for name, naming in changed {
    invariant if folder.view is some(view) {
      draft.home == view.tail.home and draft.lies_after(view.tail.end, change.taken)
    }

    if naming.before is some(id) {
      if links[id]?.kind == :directory { @unnames_a_directory = true }
      after.log_bytes -= entries.stored_size(name.size)
    }

    if naming.now is some(id) {
      child = links[id] else panic("a node with a name has a link")
      if child.renames > 0 { @renamed.push(child) }
      if child.kind == :directory and not is_new[id] { @moved.push(child) }
      change.add(edit draft, :link(name, child))
      after.log_bytes += entries.stored_size(name.size)
    } else {
      change.add(edit draft, :unlink(name))
    }
  }

  change.keep_room(link.home, before, after)
  if folder.view is none {
    @created.push((link, start_log(link, draft)))
  } else if not changed.is_empty() {
    @changed_names.push((link, Set.of(changed.keys())))
    @submit(Update { link, draft })
  }
}

// Plans to commit a draft.
inline fn Batch.submit(edit self, take update: Update) { @updates.push(update) }

// Returns the nodes whose logs are now mostly dead.
fn Batch.commit(edit self, edit change: Change) -> List<Link> {
  // No other thread sees the batch, or gets a page that it frees, until it would survive a crash.
  claim before Batch.publish { Batch.make_safe returned _ }
  claim before Volume.discard { Batch.publish returned _ }
  claim before Volume.release { Batch.make_safe returned _ }
  claim before Volume.unlock { Batch.make_safe returned _ }
  claim before settle { Batch.make_safe returned _ }

  @make_safe()
  change.release_locks()
  var surplus = change.surplus()
  surplus.pages.append(@journal_pages.take())
  mostly_dead = @publish(edit surplus)
  for link in @removed { Volume.discard(shard_of(link.home), link.home, edit surplus) }

  released = Set.of(@updates.map(update => update.link.home) + @removed.map(link => link.home))
  @overlay.held.retain(link => not released.has(link.home))
  @overlay.release()
  settle(surplus)
  mostly_dead
}

fn Batch.make_safe(self) {
  // It stores the drafts' runs, their logs' markers and the journal, and nothing else.
  claim before persist(page, at, bytes) {
    journal.is_in_journal(page, at, bytes.size)
      or @journal_pages.has(page)
      or any update in @updates {
        update.draft.has_run(page, at, bytes)
          or (page == update.draft.home and at == 0 and bytes.size == 8)
      }
  }

  // Nothing is committed until the entries for every log are safe, and then all go together.
  claim before logs.set_marker(_, _) {
    every update in @updates { Draft.stage(update.draft) returned _ }
  }

  claim before journal.commit(moves, _) {
    moves.size == @updates.size and every n, update in @updates {
      Draft.stage(update.draft) returned _
        and moves[n] == Move { home: update.draft.home, end: update.draft.end }
    }
  }

  claim before logs.set_marker(_, _) { @updates.size == 1 or journal.set returned _ }
  claim journal.commit.calls.size <= 1
  claim every update in @updates {
    logs.set_marker(update.draft.home, update.draft.end) returned _
  }

  for update in @updates { update.draft.stage() }
  moves = @updates.map(update => Move { home: update.draft.home, end: update.draft.end })
  match moves {
    [] => {}
    [only] => logs.set_marker(only.home, only.end)
    else => journal.commit(moves, @journal_pages)
  }
}

spec fn are_hidden(changed_names: [(Link, Set<Text>)]) -> Bool {
  every (link, _) in changed_names { Volume.hide_names(home: link.home) returned _ }
}

spec fn are_directories_hidden(links: [Link]) -> Bool {
  every link in links {
    link.kind == :file or Volume.hide(home: link.home) returned _
  }
}

spec fn Batch.has_told_of_directories(self) -> Bool {
  not @unnames_a_directory
    or (Volume.forget_paths(paths_shard, true) returned _
      and every link in @moved { Volume.note_move(home: link.home) returned _ })
}

// Shows the batch to other threads, and releases the nodes whose logs it changed. Its files are
// held and its names are hidden until each is shown, so nobody sees something new and then
// something old.
fn Batch.publish(edit self, edit surplus: Surplus) -> List<Link> {
  // Before any node is shown, the changed names are hidden. Then paths are forgotten, and the
  // directories' moves are noted.
  claim before Volume.forget_paths { are_hidden(old @changed_names) }
  claim before Volume.apply {
    are_hidden(old @changed_names) and (old self).has_told_of_directories()
  }

  claim before Volume.replace {
    are_hidden(old @changed_names) and (old self).has_told_of_directories()
  }

  // Nor can anybody still look in a directory that the batch removes.
  claim before Volume.apply { are_directories_hidden(old @removed) }
  claim before Volume.replace { are_directories_hidden(old @removed) }

  for (link, node) in @created.take() {
    surplus.kept += node.upkeep().kept
    Volume.install(shard_of(link.home), link, node)
  }

  for link in @renamed { Volume.count_rename(shard_of(link.home), link) }
  for (link, names) in @changed_names.take() {
    Volume.hide_names(shard_of(link.home), link.home, names)
  }

  // A removed directory keeps its old names until it's discarded, even for what was moved out.
  for link in @removed {
    if link.kind == :directory { Volume.hide(shard_of(link.home), link.home) }
  }

  if @unnames_a_directory {
    Volume.forget_paths(paths_shard, is_batch: true)
    version = Volume.batch_version(paths_shard)
    for link in @moved { Volume.note_move(shard_of(link.home), link.home, version) }
  }

  var mostly_dead = List<Link>()
  for Update { link, draft, packed } in @updates {
    if packed is some(layout) {
      Volume.replace(shard_of(link.home), link.home, layout, edit surplus)
    } else if Volume.apply(shard_of(link.home), draft, edit surplus) {
      mostly_dead.push(link)
    }
  }

  mostly_dead
}
