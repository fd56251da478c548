// Following paths. Every thread would pass through the same few directories at the top of the tree,
// so the volume remembers which directory each path led to, in a shard that's seldom changed.

part of logfs

// When there are more paths than this, or they're longer in all, they're forgotten.
const max_path_count = 1 << 16
const max_path_bytes = 8 << 20

// `version` counts the times that a directory has lost its name. `batch_version` is the last of
// those that a batch brought about.
type KnownPaths { links: Names<239> = Names(), version: Int = 0, batch_version: Int = 0 }
  claim @links.is_sound()

type Recall = known(Link, Int) | unknown(Int)

fn KnownPaths.recall(self, path: Str) -> Recall {
  claim result
    == if @links.meaning(path) is some(link) { :known(link, @version) } else { :unknown(@version) }

  if @links.get(path) is some(link) { :known(link, @version) } else { :unknown(@version) }
}

// `version` is from before the path was followed. If it has changed, the link may be out of date.
fn KnownPaths.remember(edit self, path: Str, link: Link, version: Int) {
  // A path is only ever recalled as what it was found to be, since paths were last forgotten.
  claim @version == old @version
  claim every other: List<u8> {
    @links.meaning(other) is none
      or @links.meaning(other) == (old @links).meaning(other)
      or (other == path.bytes and @links.meaning(other) == link and version == @version)
  }

  claim if version == @version { @links.meaning(path) == link }

  if version != @version { return }
  if @links.size() >= max_path_count or @links.live_bytes() > max_path_bytes { @links = Names() }
  @links.put(path, link)
}

fn KnownPaths.forget(edit self, is_batch: Bool) {
  claim @version > old @version and every path: List<u8> { @links.meaning(path) is none }
  claim @batch_version == if is_batch { @version } else { old @batch_version }

  @links = Names()
  @version += 1
  if is_batch { @batch_version = @version }
}

// A path, divided into its directory's path and its last name. Only the name has been checked.
data Split { directory: Str, name: Str }

// The root has no last name, so it's refused.
inline fn split_path(path: Str) -> Split fails Problem {
  // The search below starts at the end, and the rest will be needed next.
  for at in 0..min(path.size, 256) by 64 { path.bytes.prefetch(at) }
  var end = path.size
  while end > 0 and path[end - 1] == '/' { end -= 1 }
  slash = path.bytes[..end].find_last('/') else -1
  name = path[slash + 1..end]
  if not entries.is_name_without_slash(name) { fail :bad_path }
  Split { directory: path[..max(slash, 0)], name }
}

fn is_root(path: Str) -> Bool { path.bytes.all(byte => byte == '/') }

fn check_path(path: Str) fails Problem {
  if not path.split('/').all(name => name.is_empty() or is_name(name)) { fail :bad_path }
}

// Where a path led. `version` is from before it was followed.
type Lead { path: Str, directory: Link, version: Int }

// Whether a batch may have moved or removed one of these very directories since `version`.
fn is_disturbed(route: [Link], version: Int) -> Bool {
  Volume.batch_version(paths_shard) > version
    and route.any(link => Volume.has_moved(shard_of(link.home), link, version))
}

inline fn Lead.is_stale(self) -> Bool fails Problem {
  not @path.is_empty() and Volume.batch_version(paths_shard) > @version and not @still_holds()
}

// It isn't enough that the path leads to the same directory, which may have been away meanwhile.
fn Lead.still_holds(self) -> Bool fails Problem {
  route = route_to(@path) catch problem {
    if problem is :missing | :not_a_directory { return false }
    fail problem
  }

  route.last() == @directory and not is_disturbed(route, @version)
}

// A call that followed its path before a batch, and got to its node afterward, would see part of
// the batch. So it calls this once it has its answer, or holds what it will use.
inline fn Lead.confirm(self) fails Problem {
  if @is_stale() { fail :changed }
}

// Checks a path, and finds the directory that it leads to, without holding anything.
inline fn find_directory(path: Str) -> Lead fails Problem {
  var setbacks = Setbacks {}
  loop {
    if try_find_directory(path) is some(lead) { return lead }
    setbacks.add()
  }
}

// Returns none if it was refused by way of a directory that a batch has moved or removed.
inline fn try_find_directory(path: Str) -> Lead? fails Problem {
  // What's remembered is what this path led to, with the version from before it was followed.
  claim before follow(_, _) { Volume.recall(paths_shard, path) returned :unknown(_) }
  claim before Volume.remember(shard, remembered, link, version) {
    shard == paths_shard
      and remembered == path
      and follow(path: path) returned link
      and follow.calls.size == 1
      and Volume.recall.calls.size == 1
      and Volume.recall returned :unknown(version)
  }

  if path.is_empty() { return Lead { path, directory: root, version: 0 } }
  match Volume.recall(paths_shard, path) {
    :known(directory, version) => Lead { path, directory, version }
    :unknown(version) => {
      var route = List<Link>()
      directory = follow(path, link => route.push(link)) catch problem {
        if is_disturbed(route, version) { return none }
        fail problem
      }

      Volume.remember(paths_shard, path, directory, version)
      Lead { path, directory, version }
    }
  }
}

// Calls `act` with the directory that `path` leads to, and again if a batch has moved or removed
// one on the way. A rename may also replace the directory before `act` gets to it. The path was
// then never missing, so `act` gets another try in the new one.
inline fn in_directory<R: Owned>(path: Str, act: fn(Lead) -> R fails Problem) -> R fails Problem {
  var tried: Link? = none, setbacks = Setbacks {}
  loop {
    lead = find_directory(path)
    if lead.directory == tried { fail :missing }
    return act(lead) catch problem {
      was_moved = problem == :changed or lead.is_stale()
      if problem != :missing and not was_moved { fail problem }
      tried = if was_moved { none } else { lead.directory }
      setbacks.add()
      continue
    }
  }
}

// What a path's last name means.
inline fn lookup_path(path: Str) -> Link? fails Problem {
  Split { directory, name } = split_path(path)
  in_directory(directory, lead => {
    found = lookup(lead.directory, name)
    lead.confirm()
    found
  })
}

// Checks a path, and follows it one name at a time. Calls `visit` with each directory after the
// root, and returns the last.
fn follow(path: Str, visit: fn(Link)) -> Link fails Problem {
  check_path(path)
  var link = root
  for name in path.split('/') {
    if name.is_empty() { continue }
    link = lookup(link, name) else fail :missing
    if link.kind != :directory { fail :not_a_directory }
    visit(link)
  }

  link
}
