// Every change takes the same steps. It holds the nodes that it's about, and writes only to memory
// that nothing uses. It then commits with one word, and only after that do other threads see it or
// get the pages that it frees. So nobody ever acts on something that a crash could take back.

part of logfs

// Waits for a turn at a node. No other thread can change it until it's released.
fn hold(link: Link, purpose: Purpose) -> Frozen<Node> fails Problem {
  match Volume.try_hold(link.home, link, purpose) {
    :held(node) => node
    :refused(problem) => fail problem
    :busy(released) => wait_to_hold(link, purpose, released)
  }
}

fn wait_to_hold(link: Link, purpose: Purpose, released: tasks.Notify) -> Frozen<Node>
    fails Problem {
  outcome = released.wait_for_item(() => match Volume.try_hold(link.home, link, purpose) {
    :held(node) => node
    :refused(problem) => fail problem
    :busy(_) => none
  })

  :ok(node) = outcome else fail :canceled
  node
}

// What a name means in a directory. This sees only what's committed, and doesn't wait for the
// directory's holder, apart from the moment in which a rename is shown.
fn lookup(directory: Link, name: Str) -> Link? fails Problem {
  loop {
    match Volume.lookup(directory.home, directory, name) {
      :found(link) => return link
      :missing => return none
      :abandoned => fail :needs_mount
      :hidden(released) => {
        is_shown = released.wait_until(
          () => Volume.lookup(directory.home, directory, name) is not :hidden(_)
        )
        if not is_shown { fail :canceled }
      }
    }
  }
}

// Calls `look` while no thread can change the node, or reuse its pages.
fn inspect<R: Owned>(link: Link, look: fn(Node) -> R fails Problem) -> R fails Problem {
  node = hold(link, :reading)
  _reading = Holding { home: link.home }
  look_and_drop(node, look)
}

// The node has to go before its hold does, or the next change would have to copy its index.
fn look_and_drop<R: Owned>(take node: Frozen<Node>, look: fn(Node) -> R fails Problem) -> R
    fails Problem {
  look(node)
}

// Releases a node when it's dropped, even if its task is stopped.
unique type Holding { home: Page } cleanup Volume.release(home)

// A panic or a limit can stop a task between any two steps of a change, and the indexes may then be
// behind the logs. So that counts as a crash, and other threads are told so and not left waiting.
unique type UnderWay {} cleanup abandon_volume()

fn abandon_volume() {
  for shard in 0..shard_count { Volume.abandon(shard) }
}

type Change {
  held: List<Page> = [],
  taken: List<Page> = [],  // These go back if the change fails.
  drafts: List<Draft> = [],
  created: Frozen<Node>? = none,
  compacted: Frozen<Node>? = none,
  removed: Page? = none,
  frees_a_page: Bool = false,  // If so, it may take one from the reserve.
}

// Has `prepare` describe a change, and commits that unless it fails.
fn transact<R: Owned>(prepare: fn(edit Change) -> R fails Problem) -> R fails Problem {
  claim never uses Memory.store except [persist]

  under_way = UnderWay {}
  var change = Change {}
  result = prepare(edit change) catch problem {
    change.abort()
    under_way.cancel_cleanup()
    fail problem
  }

  for mostly_dead in change.commit() {
    if mostly_dead is some(link) { compact_if_possible(link) }
  }

  under_way.cancel_cleanup()
  result
}

fn Change.hold(edit self, link: Link) -> Frozen<Node> fails Problem {
  node = hold(link, :changing)
  @held.push(link.home)
  node
}

fn Change.take_pages(edit self, shard: Int, count: Size) -> List<Page> fails Problem {
  pages = allocate(shard, count, if @frees_a_page { 0 } else { reserved_pages })
  @taken.extend(pages)
  pages
}

fn Change.add(edit self, edit draft: Draft, entry: Entry) fails Problem {
  home = draft.home
  draft.add(entry, () => @take_pages(home, 1)[0])
}

// Plans to add entries to the log of a node that's held.
fn Change.append(edit self, node: Node, entries: [Entry]) fails Problem {
  var draft = node.log.draft()
  for entry in entries { @add(edit draft, entry) }
  @submit(draft)
}

fn Change.submit(edit self, take draft: Draft) {
  if not draft.runs.is_empty() { @drafts.push(draft) }
}

// Plans to do away with a node whose name the change takes. Its directory has to be held already.
fn Change.remove(edit self, link: Link) fails Problem {
  node = @hold(link)
  if link.kind == :directory and node.names().size > 0 { fail :not_empty }
  @removed = link.home
}

fn Change.abort(take self) {
  if @taken.first() is some(page) { Volume.give_pages(page, @taken) }
  for home in @held { Volume.release(home) }
}

// Returns the nodes whose logs are now mostly dead.
fn Change.commit(take self) -> [Link?; 2] {
  // No other thread sees the change, or gets a page that it frees, until it would survive a crash.
  claim before Volume.install(_, _) { Change.make_safe returned _ }
  claim before Volume.apply(_, _) { Change.make_safe returned _ }
  claim before Volume.swap(_, _) { Change.make_safe returned _ }
  claim before Volume.discard(_) { Change.make_safe returned _ }

  @make_safe()
  mostly_dead = @publish()
  for home in @held {
    if home == @removed {
      Volume.discard(home)
    } else if not @drafts.any(draft => draft.home == home) {
      Volume.release(home)
    }
  }

  mostly_dead
}

fn Change.make_safe(self) {
  // Nothing is committed until the entries for every log are safe.
  claim before logs.set_marker(_, _) {
    every draft in @drafts { Draft.stage(draft) returned _ }
  }

  claim before journal.commit(_, _) {
    every draft in @drafts { Draft.stage(draft) returned _ }
  }

  claim every draft in @drafts { logs.set_marker(draft.home, draft.end) returned _ }

  for draft in @drafts { draft.stage() }
  match @drafts {
    [] => {}
    [only] => logs.set_marker(only.home, only.end)
    [first, second] => journal.commit(
      Move { home: first.home, end: first.end },
      Move { home: second.home, end: second.end },
    )
    else => panic("no change adds to more than two logs")
  }
}

// Shows the change to other threads, and releases the nodes whose logs it changed.
fn Change.publish(edit self) -> [Link?; 2] {
  if @created.take() is some(node) { Volume.install(node.link.home, node) }
  if @compacted.take() is some(node) {
    Volume.swap(node.link.home, node)
    return [none, none]
  }

  match @drafts {
    [only] => [Volume.apply(only.home, only.runs), none]

    [first, second] => {
      // With the second hidden, other threads never see both of a renamed file's names, or neither.
      Volume.hide(second.home)
      [Volume.apply(first.home, first.runs), Volume.apply(second.home, second.runs)]
    }
    else => [none, none]
  }
}
