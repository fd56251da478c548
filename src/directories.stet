// The operations on directories.

part of logfs

// Makes an empty directory. Its parent has to exist.
pub fn make_directory(path: Str) fails Problem uses Memory, Volume, tasks {
  _ = create_node(path, :directory, (change, link) => change.start_log(link, (_, _) => {}))
}

// Removes a file or an empty directory. This works even when the memory is full.
pub fn remove(path: Str) fails Problem uses Memory, Volume, tasks {
  Split { directory, name } = split_path(path)
  parent_link = find_directory(directory)
  transact(change => {
    parent = change.hold_directory(parent_link, name)
    change.remove(parent.found else fail :missing)
    change.frees_a_page = true
    change.append(parent.tail, [:unlink(name)])
  })
}

// The names in a directory, sorted by their bytes.
pub fn list(path: Str) -> List<Text> fails Problem uses Volume, tasks {
  link = find_directory(path)

  // This only goes round a third time if another thread has just added a name.
  loop {
    match wait_for(link, () => Volume.try_list(shard_of(link), link)) {
      :sorted(names) => return names
      :unsorted(names) => return names.sorted()
      :needs_sort => Volume.sort(shard_of(link), link)
    }
  }
}

// Whether `path` is a file or a directory, or none if there's nothing there.
pub fn kind_of(path: Str) -> Kind? fails Problem uses Volume, tasks {
  if is_root(path) { return :directory }
  Split { directory, name } = split_path(path)
  parent = find_directory(directory) catch :missing { return none }
  lookup(parent, name)?.kind
}

// Makes a node, whose log `fill` writes. That needs no journal, since nothing leads to the new log
// until the directory commits its name.
fn create_node(path: Str, kind: Kind, fill: fn(edit Change, Link) -> Node fails Problem) -> Link
    fails Problem {
  Split { directory, name } = split_path(path)
  parent_link = find_directory(directory)
  transact(change => {
    parent = change.hold_directory(parent_link, name)
    if parent.found is not none { fail :exists }

    home = change.take_page(shard_for_child(parent_link, parent.name_count))
    link = Link { home, serial: Volume.new_serial(home % shard_count), kind }
    change.append(parent.tail, [:link(name, link)])
    change.created = (link, fill(edit change, link))
    link
  })
}

// Writes the log of a new node, whose first entries `fill` may add.
fn Change.start_log(edit self, link: Link, fill: fn(edit Change, edit Draft) fails Problem) -> Node
    fails Problem {
  var draft = logs.Log.empty(link.home).draft()
  fill(edit self, edit draft)
  draft.stage()
  logs.set_marker(link.home, draft.end)
  nodes.from_draft(link, draft)
}

// Deals a directory's children out among the shards, and so among the locks. The factor gives
// neighboring directories starts that are far apart. The root's shard is skipped, since every path
// begins there.
fn shard_for_child(parent: Link, name_count: Size) -> Int {
  turn = Int(parent.home) * 25 + name_count
  root.home + 1 + turn % (shard_count - 1)
}
