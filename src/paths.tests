test "the known paths don't grow without end" {
  (count, size) = each((300, 60_000), (max_path_count + 5, 6))
  var paths = KnownPaths {}
  for n in 0..count { paths.remember("{n}".pad_start(size), root, 0) }
  expect paths.links.size() < count and paths.links.live_bytes() < max_path_bytes + 2 * size
  expect paths.recall("{count - 1}".pad_start(size)) == :known(root, 0)
}

test "a path is only stale once a batch has moved or removed one of its own directories" {
  with Memory = memory.new(20) {
    format()
    with Volume = mount() {
      for path in ["/a", "/a/live", "/a/live/b", "/a/lively", "/live"] { make_directory(path) }
      (lead, beside) = (find_directory("/a//live/b"), find_directory("/a/lively"))
      batch([:rename("/live", "/a/live/b/a")])
      expect not lead.is_stale()

      match each(0..3) {
        0 => batch([:rename("/a/live", "/live")])
        1 => batch([
          :remove_tree("/a/live"),
          :make_directory("/a/live"),
          :make_directory("/a/live/b"),
        ])
        else => {
          batch([:rename("/a/live", "/live")])
          batch([:rename("/live", "/a/live")])
          expect not find_directory("/a/live/b").is_stale()
        }
      }

      expect lead.is_stale() and not beside.is_stale()
    }
  }
}
