// Holding a node, and waiting for one that's held.

test "a file that's being changed holds up only those who want that file" {
  with Memory = memory.new(20) {
    format()
    with Volume = mount() {
      busy = create("/busy", "old")
      create("/other")
      hold(busy.link)

      save("/other", "saved")
      create("/third")
      expect list("/") == ["busy", "other", "third"]
      expect tasks.limit_waits(1s, () => save("/busy", "new")) fails :canceled
      expect tasks.limit_waits(1s, () => rename("/busy", "/moved")) fails :canceled

      release(busy.link)
      rename("/busy", "/moved")
      expect load("/moved") == "old".bytes
    }
  }
}

test "readers share a file with each other, but not with a change, which they don't starve" {
  with Memory = memory.new(20) {
    format()
    with Volume = mount() {
      link = create("/f").link
      expect Volume.try_hold_file(shard_of(link.home), link, :reading, none) is :done(_)
      expect Volume.try_hold_file(shard_of(link.home), link, :reading, none) is :done(_)
      expect Volume.try_hold_file(shard_of(link.home), link, :changing, none) is :busy
      _waiter = join_queue(:node(link.home), :holder)
      expect Volume.try_hold_file(shard_of(link.home), link, :reading, none) is :busy
      for _ in 0..2 { release(link) }
      expect Volume.try_hold_file(shard_of(link.home), link, :changing, none) is :done(_)
      expect Volume.try_hold_file(shard_of(link.home), link, :reading, none) is :busy
    }
  }
}

// A node, or else the journal, is held for longer than anyone would spin.
test "calls that have gone to sleep are woken when their nodes are released" {
  with Memory = memory.new(20) {
    format()
    with Volume = mount() {
      for path in ["/a", "/b"] { make_directory(path) }
      file = create("/a/f", "old")
      node: Link? =
        each(some(find_directory("/a").directory), find_directory("/b").directory, file.link, none)
      if node is some(held) {
        hold(held)
        if held.kind == :directory { Volume.hide(shard_of(held.home), held.home) }
      } else {
        take_lock(:journal)
      }

      tasks.each_index(5, n => match n {
        0 => rename("/a/f", "/b/f")
        1 => _ = file.append("er")
        2 => _ = (kind_of("/a/f"), list("/b"))
        3 => _ = create("/b/g")
        else => {
          _ = tasks.sleep(1s)
          if node is some(held) { release(held) } else { release_lock(:journal) }
        }
      })

      expect list("/a").is_empty() and load("/b/f") == "older".bytes
    }
  }
}
