// Publishes a draft by renaming it, and shows what a power failure would leave at each step.

import logfs { Volume }
import logfs/crashes { History }
import logfs/memory { Memory }

fn show_recovery(step: Int, image: [u8]) {
  with Memory = memory.from_image(image) else panic("an image is whole pages") {
    with Volume = logfs.mount() {
      for directory in ["/drafts", "/posts"] {
        for name in logfs.list(directory) {
          path = "{directory}/{name}"
          Console.print(
            "crash after step {step.zero_pad(2)}: {path} says {logfs.load(path).utf8_lossy()}"
          )
        }
      }
    }
  }
}

fn main() {
  with Memory, History = crashes.new(64) {
    logfs.format()
    with Volume = logfs.mount() {
      logfs.make_directory("/drafts")
      logfs.make_directory("/posts")
      logfs.save("/drafts/today", "Helo")

      History.forget()
      logfs.save("/drafts/today", "Hello, world")
      logfs.rename("/drafts/today", "/posts/today")
    }

    for step in 0..=History.steps() { show_recovery(step, History.image_after(step, :torn(step))) }
  }
}
