import logfs { Volume }
import sim
import tasks
import logfs/crashes { History }
import logfs/memory { Memory }
import ./helpers/recovery { check_power_failure }
import ./helpers/stops { StopsAt }

with Memory = memory.new(20)

// Memory that panics when a file is read, or when a marker is flushed.
type Failing {}

Failing is Memory {
  forward page_count, store

  fn load(self, page: Int, at: Int, edit into: [u8]) {
    if page > 1 { panic("stopped") }
    Memory.load(page, at, edit into)
  }

  fn flush(self, page: Int, at: Int, size: Int) {
    if at == 0 { panic("stopped") }
    Memory.flush(page, at, size)
  }
}

test "a change that's stopped as it commits counts as a crash" {
  sim.allow_panics(1)
  logfs.format()
  with Volume = logfs.mount() {
    logfs.create("/f", "old")
    expect tasks.isolated(() => with Memory = Failing {} {
      logfs.save("/f", "new")
    }) fails tasks.StopReport(_)

    expect logfs.load("/f") fails :needs_mount
    expect logfs.create("/g") fails :needs_mount
  }

  with Volume = logfs.mount() { expect logfs.load("/f") == "new".bytes }
}

// There are enough files to have one in every shard.
test "after a stop, no call trusts the volume, wherever its node is" {
  sim.allow_panics(1)
  with Memory = memory.new(600) {
    logfs.format()
    with Volume = logfs.mount() {
      files = List.filled_by(580, n => logfs.create("/{n}"))
      expect tasks.isolated(() => with Memory = Failing {} {
        logfs.save("/0", "new")
      }) fails tasks.StopReport(_)

      for file in files { expect file.size() fails :needs_mount }
      expect logfs.kind_of("/1") fails :needs_mount
      expect logfs.list("/") fails :needs_mount
      expect logfs.remove("/1") fails :needs_mount
      expect logfs.rename("/1", "/one") fails :needs_mount
      expect logfs.free_pages() fails :needs_mount
    }
  }
}

test "a read that's stopped does no harm" {
  sim.allow_panics(1)
  logfs.format()
  with Volume = logfs.mount() {
    logfs.create("/f", "old")
    expect tasks.isolated(() => with Memory = Failing {} {
      logfs.load("/f")
    }) fails tasks.StopReport(_)

    logfs.save("/f", "new")
    expect logfs.load("/f") == "new".bytes
  }
}

// The stopped change's last store is still visible, though a power failure could take it back.
test "what a mount shows after a stop would survive a power failure" {
  sim.allow_panics(1)
  step = each(0..9) * 2 + 1
  with Memory, History = crashes.new(20) {
    logfs.format()
    with Volume = logfs.mount() {
      logfs.make_directory("/d")
      logfs.create("/f", "old")
      History.forget()
      expect tasks.isolated(() => with Memory = StopsAt { step } {
        logfs.save("/f", "new")
        logfs.rename("/f", "/d/f")
      }) fails tasks.StopReport(_)
    }

    with Volume = logfs.mount() {
      check_power_failure()
      logfs.create("/d/later")
      check_power_failure()
    }
  }
}

// The format's last store is the magic number, and that's still unflushed.
test "a volume that's mounted after a stopped format survives a power failure" {
  sim.allow_panics(1)
  with Memory, History = crashes.new(20) {
    expect tasks.isolated(() => with Memory = StopsAt { step: 9 } {
      logfs.format()
    }) fails tasks.StopReport(_)

    with Volume = logfs.mount() {
      logfs.create("/f", "kept")
      check_power_failure()
    }
  }
}
