// Renaming, which is the only change that can involve two logs.
//
// Nodes are always held in this order, so that no threads wait for each other in a circle: the
// journal, then a directory before anything under it, and then files. Only the journal's holder may
// hold two directories of which neither is under the other.

part of logfs

// Gives a file or a directory another name. A file replaces any file that has the new name, and a
// directory replaces an empty directory.
pub fn rename(from: Str, to: Str) fails Problem uses Memory, Volume, tasks {
  Split { directory: from_path, name: from_name } = split_path(from)
  Split { directory: to_path, name: to_name } = split_path(to)
  check_path(from_path)
  check_path(to_path)
  transact(change => {
    // Holding the journal also keeps other directories from moving, so the routes stay true.
    if from_path != to_path { change.hold(journal_link) }
    from_route = route_to(from_path)
    to_route = if from_path == to_path { copy from_route } else { route_to(to_path) }
    (source, target) = change.hold_ends(from_route, from_name, to_route, to_name)

    moved = source.found else fail :missing
    if to_route.has(moved) { fail :into_itself }
    if target.found is some(replaced) {
      if replaced == moved { return }
      if replaced.kind != moved.kind {
        fail if moved.kind == :file { Problem.is_a_directory } else { Problem.not_a_directory }
      }

      // This comes before `remove`, which would wait for a directory above one that we hold.
      if from_route.has(replaced) { fail :not_empty }
      change.remove(replaced)
    }

    // `save` and `load` rely on a file keeping its name while they hold it.
    if moved.kind == :file { change.hold(moved) } else { change.unnames_a_directory = true }

    if source.tail.home == target.tail.home {
      change.append(source.tail, [:unlink(from_name), :link(to_name, moved)])
    } else {
      change.append(source.tail, [:unlink(from_name)])
      change.append(target.tail, [:link(to_name, moved)])
    }
  })
}

// The directories from the root to `path`, including both.
fn route_to(path: Str) -> List<Link> fails Problem {
  var route: List<Link> = [root]
  _ = follow(path, link => route.push(link))
  route
}

// Holds the directory at the end of each route.
fn Change.hold_ends(
  edit self,
  from_route: [Link],
  from_name: Str,
  to_route: [Link],
  to_name: Str,
) -> (View, View) fails Problem {
  from = from_route[from_route.size - 1]
  to = to_route[to_route.size - 1]
  if from == to {
    view = @hold_directory(from, from_name, to_name)
    (view, View { ..view, found: view.other_found })
  } else if to_route.has(from) {
    source = @hold_directory(from, from_name)
    (source, @hold_directory(to, to_name))
  } else {
    target = @hold_directory(to, to_name)
    (@hold_directory(from, from_name), target)
  }
}
