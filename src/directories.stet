// The operations on directories.

part of logfs

// Makes an empty directory. Its parent has to exist.
pub fn make_directory(path: Str) fails Problem uses Memory, Volume, tasks {
  // The parent only commits the name of a directory whose own log is safe.
  claim before Change.append(_, _, entry) {
    entry is :link(_, link) and start_log(link, _) returned _
  }

  claim if succeeds { Change.append returned _ }
  claim before start_log(link, _) {
    any Change.take_page(_, _) returned page { page == link.home }
  }

  check_stamp()
  Split { directory, name } = split_path(path)
  _ = in_directory(directory, lead => {
    create_node(lead, name, :directory, (_, link) => start_log(link, Log.empty(link.home).draft()))
  })
}

// Removes a file or an empty directory. This works even when the memory is full.
pub fn remove(path: Str) fails Problem uses Memory, Volume, tasks {
  check_stamp()
  Split { directory, name } = split_path(path)
  wait_to_unname()
  in_directory(directory, lead => transact(change => {
    parent = change.hold_directory(lead.directory, name)
    lead.confirm()
    change.remove(parent.found else fail :missing)
    change.frees_a_page = true
    change.append(parent.tail, :unlink(name))
  }))
}

// Removes a file, or a directory with everything under it. This works even when the memory is full.
//
// Only the top's name is removed from a log. Nothing leads to the rest after that, so it's free.
pub fn remove_tree(path: Str) fails Problem uses Memory, Volume, tasks {
  // What it appends takes a name from a directory, and the tree is what that meant.
  claim before Change.append(_, tail, entry) {
    entry is :unlink(name)
      and any Change.hold_directory(_, _, held_name, _) returned view {
        held_name == name
          and view.tail == tail
          and view.found is some(top)
          and last Change.remove_tree(_, top) returned _
      }
  }

  claim if succeeds { Change.append returned _ }

  check_stamp()
  Split { directory, name } = split_path(path)
  wait_to_unname()
  in_directory(directory, lead => transact(change => {
    // It will wait for directories while it has others that aren't above them.
    change.lock_tree()
    parent = change.hold_directory(lead.directory, name)
    lead.confirm()
    change.remove_tree(parent.found else fail :missing)
    change.frees_a_page = true
    change.append(parent.tail, :unlink(name))
  }))
}

// The names in a directory, sorted by their bytes.
pub fn list(path: Str) -> List<Text> fails Problem uses Volume, tasks {
  in_directory(path, lead => {
    names = names_in(lead.directory)
    lead.confirm()
    names
  })
}

fn names_in(link: Link) -> List<Text> fails Problem {
  var is_first_try = true
  loop {
    match wait_to_look(
      :node(link.home),
      () => Volume.try_list(shard_of(link.home), link, is_first_try),
    ) {
      :sorted(names) => return names
      :unsorted(names) => return names.sorted()
      :needs_sort => Volume.sort(shard_of(link.home), link)
    }

    // Other threads may keep changing the names, so the second try takes them as they are.
    is_first_try = false
  }
}

// Whether `path` is a file or a directory, or none if there's nothing there.
pub fn kind_of(path: Str) -> Kind? fails Problem uses Volume, tasks {
  if is_root(path) { return :directory }
  lookup_path(path)?.kind catch :missing { none }
}

// Makes a node, whose log `fill` writes. That needs no journal, since nothing leads to the new log
// until the directory commits its name. The directory isn't held until then.
inline fn create_node(
  lead: Lead,
  name: Str,
  kind: Kind,
  fill: fn(edit Change, Link) -> Node fails Problem,
) -> Link fails Problem | Restart {
  home = lead.directory.home
  shard = wait_to_look(:node(home), () => Volume.try_place(shard_of(home), lead.directory, name))
  transact(change => {
    link = change.new_link(shard, kind)
    change.created = (link, fill(edit change, link))

    parent = change.hold_directory(lead.directory, name)
    lead.confirm()
    if parent.found is not none { fail Problem.exists }
    change.keep_room_for_name(parent, name)
    change.append(parent.tail, :link(name, link))
    link
  })
}

// Takes a home for a new node.
inline fn Change.new_link(edit self, shard: Int, kind: Kind) -> Link fails Problem {
  home = @take_page(shard)
  Link { home, serial: Volume.new_serial(shard_of(home)), kind }
}

// Writes the whole log of a new node.
fn start_log(link: Link, draft: Draft) -> Node {
  claim every persist(page, at, bytes) returned _ {
    page == link.home or draft.has_run(page, at, bytes)
  }

  claim Draft.stage(draft) returned _ and logs.set_marker(link.home, draft.end) returned _

  draft.stage()
  logs.set_marker(link.home, draft.end)
  nodes.from_draft(link, draft)
}

// Scatters new nodes over the shards, and so over the locks. The log's end makes even a name that's
// used over and over go to a new shard each time.
fn shard_for_child(log_end: Position, name: Str) -> Int {
  mixed = (log_end.word() ^ u64(names.hash_of(name))) *% 0x9e37_79b9_7f4a_7c15
  shard_of(Int(mixed >> 40))
}
