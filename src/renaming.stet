// Renaming, which is the only single call that can involve two logs.

part of logfs

// Gives a file or a directory another name. A file replaces any file that has the new name, and a
// directory replaces an empty directory.
pub fn rename(from: Str, to: Str) fails Problem uses Memory, Volume, tasks {
  check_stamp()
  (source, target) = (split_path(from), split_path(to))
  wait_to_unname()
  in_directory(source.directory, from_lead => if target.directory == source.directory {
    rename_within(from_lead, source.name, from_lead, target.name)
  } else {
    try_in_directory(target.directory, to_lead => {
      rename_between(source, from_lead, target, to_lead)
    }) catch Restart(_) {
      // The target's path is always followed again, and the source's only if that's stale.
      from_lead.confirm()
      fail Restart.from_directory
    }
  }) catch problem {
    // A bad name in either path comes ahead of any other problem.
    check_path(target.directory)
    fail problem
  }
}

fn rename_between(source: Split, from: Lead, target: Split, to: Lead) fails Problem | Restart {
  if to.directory == from.directory {
    rename_within(from, source.name, to, target.name)
  } else if not try_quick_rename(from, source.name, to, target.name) {
    rename_holding_tree(source, target)
  }
}

// Both paths led to the same directory.
fn rename_within(from: Lead, from_name: Str, to: Lead, to_name: Str) fails Problem | Restart {
  transact(change => {
    (source, target) = change.hold_one_end(from.directory, from_name, to_name)
    from.confirm()
    if to.path != from.path { to.confirm() }
    change.move(source, from_name, target, to_name)
  })
}

// Returns false if a directory is to change its parent, or if the source stays busy.
fn try_quick_rename(from: Lead, from_name: Str, to: Lead, to_name: Str) -> Bool
    fails Problem | Restart {
  transact(change => {
    target = change.hold_directory(to.directory, to_name)
    source = change.hold_directory_soon(from.directory, from_name) else return false
    if source.found?.kind == :directory { return false }
    from.confirm()
    to.confirm()
    change.move(source, from_name, target, to_name)
    true
  })
}

// Holding the tree keeps other directories from changing their parents, so the routes stay true.
fn rename_holding_tree(from: Split, to: Split) fails Problem {
  transact(change => {
    change.lock_tree()
    (from_route, to_route) = (route_to(from.directory), route_to(to.directory))
    (source, target) = change.hold_ends(from_route, from.name, to_route, to.name)
    if source.found is some(moved) {
      if to_route.has(moved) { fail :into_itself }

      // This comes before `move`, which would wait for a directory above one that we hold.
      is_above = target.found is some(replaced) and from_route.has(replaced)
      if is_above and moved.kind == :directory { fail :not_empty }
    }

    change.move(source, from.name, target, to.name)
  })
}

// Plans to move a name between two held directories, which may be the same.
fn Change.move(edit self, source: View, from_name: Str, target: View, to_name: Str) fails Problem {
  claim before Change.submit(change, draft) {
    any tail in [source.tail, target.tail] {
      draft.home == tail.home and draft.lies_after(tail.end, change.taken)
    }
  }

  claim before Change.submit(change, _) {
    source.found?.kind != :directory or change.unnames_a_directory
  }

  // The old name goes in the same change in which the new one comes, and that's the same node's.
  claim if succeeds and target.found != source.found {
    source.found is some(node)
      and (any Change.add(_, draft, entry) returned _ {
        draft.home == source.tail.home and entry == Entry.unlink(from_name)
      })
      and (any Change.add(_, draft, entry) returned _ {
        draft.home == target.tail.home
          and entry is :link(name, link)
          and name == to_name
          and link == Link { ..node, renames: link.renames }
      })
      and @draft_count
        == old @draft_count + if source.tail.home == target.tail.home { 1 } else { 2 }
  }

  // Only the journal's holder may use it.
  claim if succeeds and @draft_count == old @draft_count + 2 {
    take_lock(:journal) returned _ or Volume.try_lock(_, :journal, _) returned :done(_)
  }

  moved = source.found else fail :missing
  if target.found is some(replaced) {
    if replaced == moved { return }
    check_same_kind(moved.kind, replaced.kind)
    @remove(replaced)
  } else {
    @keep_room_for_name(target, to_name)
  }

  var link = moved
  if link.kind == :file {
    // From here on, `save` and `load` check the file's name once they hold it.
    link = moved.renamed()
    wait_for(:node(link.home), ticket => Volume.try_count_rename(shard_of(link.home), link, ticket))
  } else {
    @unnames_a_directory = true
  }

  if source.tail.home == target.tail.home {
    var draft = source.tail.draft()
    @add(edit draft, :unlink(from_name))
    @add(edit draft, :link(to_name, link))
    @submit(draft)
  } else {
    @append(source.tail, :unlink(from_name))
    @append(target.tail, :link(to_name, link))
    @lock_journal_for_rename()
  }
}

// A batch can keep the journal for long, and a save to the file that a rename replaces mustn't wait
// for that. So the file is let go meanwhile. It keeps its name, since its directory is held.
fn Change.lock_journal_for_rename(edit self) fails Problem {
  replaced = @removed.first_where(link => link.kind == :file) else return @lock_journal()
  if try_awhile(() => Volume.try_lock(Lock.journal.shard(), :journal, none)) is not none {
    @has_journal = true
    return
  }

  @removed.clear()
  release(replaced)
  @lock_journal()
  @remove(replaced)
}

fn check_same_kind(moved: Kind, replaced: Kind) fails Problem {
  if replaced == moved { return }
  fail if moved == :file { Problem.is_a_directory } else { Problem.not_a_directory }
}

// Holds the directory at the end of each route.
fn Change.hold_ends(
  edit self,
  from_route: [Link],
  from_name: Str,
  to_route: [Link],
  to_name: Str,
) -> (View, View) fails Problem {
  from = from_route[from_route.size - 1]
  to = to_route[to_route.size - 1]
  if from == to {
    @hold_one_end(from, from_name, to_name)
  } else if to_route.has(from) {
    source = @hold_directory(from, from_name)
    (source, @hold_directory(to, to_name))
  } else {
    target = @hold_directory(to, to_name)
    (@hold_directory(from, from_name), target)
  }
}

// Holds a directory that's both the source and the target.
fn Change.hold_one_end(edit self, link: Link, from_name: Str, to_name: Str) -> (View, View)
    fails Problem {
  view = @hold_directory(link, from_name, to_name)
  (view, View { ..view, found: view.other_found })
}
