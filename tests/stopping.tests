import logfs { Volume }
import sim
import tasks
import logfs/memory { Memory }

with Memory = memory.new(20)

// Memory that panics when it's read, or when a marker is flushed.
type Failing {}

Failing is Memory {
  forward page_count, store

  fn load(self, _page: Int, _at: Int, edit _into: [u8]) { panic("stopped") }

  fn flush(self, page: Int, at: Int, size: Int) {
    if at == 0 { panic("stopped") }
    Memory.flush(page, at, size)
  }
}

test "a change that's stopped as it commits counts as a crash" {
  sim.allow_panics(1)
  logfs.format()
  with Volume = logfs.mount() {
    logfs.create("/f", "old")
    expect tasks.isolated(() => with Memory = Failing {} {
      logfs.save("/f", "new")
    }) fails tasks.StopReport(_)

    expect logfs.load("/f") fails :needs_mount
    expect logfs.create("/g") fails :needs_mount
  }

  with Volume = logfs.mount() { expect logfs.load("/f") == "new".bytes }
}

test "a read that's stopped does no harm" {
  sim.allow_panics(1)
  logfs.format()
  with Volume = logfs.mount() {
    logfs.create("/f", "old")
    expect tasks.isolated(() => with Memory = Failing {} {
      logfs.load("/f")
    }) fails tasks.StopReport(_)

    logfs.save("/f", "new")
    expect logfs.load("/f") == "new".bytes
  }
}
