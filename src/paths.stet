// Following paths. Every thread would pass through the same few directories at the top of the tree,
// so the volume remembers which directory each path led to, in a shard that's seldom changed.

part of logfs

// When there are more paths than this, or they're longer in all, they're forgotten.
const max_path_count = 1 << 16
const max_path_bytes = 8 << 20

// `version` counts the times that a directory has lost its name. `batch_version` is the last of
// those that a batch brought about.
type KnownPaths { links: Names<239> = Names(), version: Int = 0, batch_version: Int = 0 }
  claim @links.is_sound()

type Recall = known(Link, Int) | unknown(Int)

fn KnownPaths.recall(self, path: Str) -> Recall {
  claim result
    == if @links.meaning(path) is some(link) { :known(link, @version) } else { :unknown(@version) }

  if @links.get(path) is some(link) { :known(link, @version) } else { :unknown(@version) }
}

// `version` is from before the path was followed. If it has changed, the link may be out of date.
fn KnownPaths.remember(edit self, path: Str, link: Link, version: Int) {
  // A path is only ever recalled as what it was found to be, since paths were last forgotten.
  claim @version == old @version
  claim every other: List<u8> {
    @links.meaning(other) is none
      or @links.meaning(other) == (old @links).meaning(other)
      or (other == path.bytes and @links.meaning(other) == link and version == @version)
  }

  claim if version == @version { @links.meaning(path) == link }

  if version != @version { return }
  if @links.size() >= max_path_count or @links.live_bytes() > max_path_bytes { @links = Names() }
  @links.put(path, link)
}

fn KnownPaths.forget(edit self, is_batch: Bool) {
  claim @version > old @version and every path: List<u8> { @links.meaning(path) is none }
  claim @batch_version == if is_batch { @version } else { old @batch_version }

  @links = Names()
  @version += 1
  if is_batch { @batch_version = @version }
}

// A path, divided into its directory's path and its last name. Only the name has been checked.
data Split { directory: Str, name: Str }

// The root has no last name, so it's refused.
inline fn split_path(path: Str) -> Split fails Problem {
  // The search below starts at the end, and the rest will be needed next.
  for at in 0..min(path.size, 256) by 64 { path.bytes.prefetch(at) }
  var end = path.size
  while end > 0 and path[end - 1] == '/' { end -= 1 }
  slash = path.bytes[..end].find_last('/') else -1
  name = path[slash + 1..end]
  if not entries.is_name_without_slash(name) { fail :bad_path }
  Split { directory: path[..max(slash, 0)], name }
}

fn is_root(path: Str) -> Bool { path.bytes.all(byte => byte == '/') }

fn check_path(path: Str) fails Problem {
  if not path.split('/').all(name => name.is_empty() or is_name(name)) { fail :bad_path }
}

// Where a path led. `version` is from before it was followed.
type Lead { path: Str, directory: Link, version: Int }

// Whether a batch has moved or removed a directory on the path since it was followed. It isn't
// enough that the path leads to the same directory, which may have been away meanwhile.
inline fn Lead.is_stale(self) -> Bool fails Problem {
  if @path.is_empty() or Volume.batch_version(paths_shard) <= @version { return false }
  route = route_to(@path) catch :missing | :not_a_directory { return true }
  route.last() != @directory or has_batch_moved_any(route, since: @version)
}

// A directory that's gone counts as moved.
fn has_batch_moved_any(route: [Link], since: Int) -> Bool {
  Volume.batch_version(paths_shard) > since
    and route.any(link => Volume.has_moved(shard_of(link.home), link, since))
}

// Checks a path, and finds the directory that it leads to, without holding anything. A refusal
// doesn't stand if it came by way of a directory that a batch has moved or removed.
inline fn find_directory(path: Str) -> Lead fails Problem | Restart {
  // What's remembered is what this path led to, with the version from before it was followed.
  claim before follow(_, _) { Volume.recall(paths_shard, path) returned :unknown(_) }
  claim before Volume.remember(shard, remembered, link, version) {
    shard == paths_shard
      and remembered == path
      and follow(path: path) returned link
      and follow.calls.size == 1
      and Volume.recall.calls.size == 1
      and Volume.recall returned :unknown(version)
  }

  if path.is_empty() { return Lead { path, directory: root, version: 0 } }
  match Volume.recall(paths_shard, path) {
    :known(directory, version) => Lead { path, directory, version }
    :unknown(version) => {
      var route = List<Link>()
      directory = follow(path, link => route.push(link)) catch problem {
        if has_batch_moved_any(route, since: version) { fail Restart.from_root }
        fail problem
      }

      Volume.remember(paths_shard, path, directory, version)
      Lead { path, directory, version }
    }
  }
}

// What a path's last name means.
inline fn lookup_path(path: Str) -> Link? fails Problem {
  Split { directory, name } = split_path(path)
  in_directory(directory, lead => {
    found = lookup(lead.directory, name)
    lead.confirm()
    found
  })
}

// Checks a path, and follows it one name at a time. Calls `visit` with each directory after the
// root, and returns the last.
fn follow(path: Str, visit: fn(Link)) -> Link fails Problem {
  check_path(path)
  var link = root
  for name in path.split('/') {
    if name.is_empty() { continue }
    link = lookup(link, name) else fail :missing
    if link.kind != :directory { fail :not_a_directory }
    visit(link)
  }

  link
}

// The directories from the root to `path`, including both.
fn route_to(path: Str) -> List<Link> fails Problem {
  var route: List<Link> = [root]
  _ = follow(path, link => route.push(link))
  route
}
