import logfs { Volume }
import logfs/crashes { History }
import logfs/memory { Memory }
import ./helpers/recovery { Recovery, recover }
import ./model { Tree }

test "only formatted memory can be mounted" {
  with Memory = memory.new(each(0, 1, 20)) { expect logfs.mount() fails :not_formatted }
  with Memory = memory.new(9) { expect logfs.format() fails :no_space }
  with Memory = memory.new(20) {
    logfs.format()
    with Volume = logfs.mount() { expect logfs.free_pages() == 10 }
  }
}

test "a crash while formatting leaves the old file system, the new one or none" {
  with Memory, History = crashes.new(20) {
    logfs.format()
    with Volume = logfs.mount() { logfs.create("/old") }
    before = memory.image()
    History.forget()
    logfs.format()
    for step in 0..=History.steps() {
      image = History.image_after(step, each(crashes.Unflushed.lost, :kept))
      with Memory = memory.from_image(image) else panic("whole pages") {
        with Volume = (logfs.mount() catch :not_formatted { continue }) {
          expect logfs.list("/") == if image == before { ["old"] } else { [] }
        }
      }
    }

    with Volume = logfs.mount() { expect logfs.list("/").is_empty() }
  }
}

test "a format leaves nothing of a rename that a crash interrupted" {
  with Memory, History = crashes.new(20) {
    logfs.format()
    with Volume = logfs.mount() {
      logfs.make_directory("/d")
      logfs.create("/f")
      History.forget()
      logfs.rename("/f", "/d/f")
    }

    for at in 0..=History.steps() {
      with Memory = memory.from_image(History.image_after(at, :kept)) else panic("whole pages") {
        logfs.format()
        expect recover(memory.image()) == Recovery { tree: Tree {}, free_pages: 10 }
      }
    }
  }
}
