// Renaming, which is the only change that can involve two logs.
//
// Nodes are always held in this order, so that no threads wait for each other in a circle: the
// journal, then a directory before anything under it, and then files. Only the journal's holder may
// hold two directories of which neither is under the other.

part of logfs

// The journal is held as if it were a node whose home is page 0.
const journal_link = Link { home: 0, serial: 0, kind: :file }

// Gives a file or a directory another name. A file replaces any file that has the new name, and a
// directory replaces an empty directory.
pub fn rename(from: Str, to: Str) fails Problem uses Memory, Volume, tasks {
  (from_path, from_name) = split_path(from)
  (to_path, to_name) = split_path(to)
  transact(change => {
    // Holding the journal also keeps other directories from moving, so the routes stay true.
    if from_path != to_path { _ = change.hold(journal_link) }
    from_route = route_to(from_path)
    to_route = if from_path == to_path { copy from_route } else { route_to(to_path) }
    (source, target) = change.hold_ends(from_route, to_route)

    moved = source.names().get(from_name) else fail :missing
    if to_route.has(moved) { fail :into_itself }
    if target.names().get(to_name) is some(replaced) {
      if replaced == moved { return }
      if replaced.kind != moved.kind {
        fail if moved.kind == :file { Problem.is_a_directory } else { Problem.not_a_directory }
      }

      // This comes before `remove`, which would wait for a directory above one that we hold.
      if from_route.has(replaced) { fail :not_empty }
      change.remove(replaced)
    }

    // `save` and `load` rely on a file keeping its name while they hold it.
    if moved.kind == :file { _ = change.hold(moved) }

    if source.link == target.link {
      change.append(source, [:unlink(from_name), :link(to_name, moved)])
    } else {
      change.append(source, [:unlink(from_name)])
      change.append(target, [:link(to_name, moved)])
    }
  })
}

// The directories from the root to `path`, including both.
fn route_to(path: Str) -> List<Link> fails Problem {
  var route: List<Link> = [root]
  for name in path.split('/') {
    if name.is_empty() { continue }
    above = route[route.size - 1]
    link = lookup(above, name) else fail :missing
    if link.kind != :directory { fail :not_a_directory }
    route.push(link)
  }

  route
}

// Holds the directory at the end of each route.
fn Change.hold_ends(edit self, from_route: [Link], to_route: [Link]) -> (Frozen<Node>, Frozen<Node>)
    fails Problem {
  from = from_route[from_route.size - 1]
  to = to_route[to_route.size - 1]
  if to_route.has(from) {
    source = @hold(from)
    (source, if to == from { source } else { @hold(to) })
  } else {
    target = @hold(to)
    (@hold(from), target)
  }
}
