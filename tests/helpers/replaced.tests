// Checks on a volume that a later mount has replaced.

import logfs { Refusal }
import random { Rng }
import logfs/memory { Memory }
import ../model { Tree }
import ./drawing { random_batch, random_step }
import ./steps { attempt, attempt_batch }

// Memory that may only be read.
pub data Untouched {}

pub Untouched is Memory {
  forward page_count, load, flush

  fn store(self, _page: Int, _at: Int, _bytes: [u8]) { panic("a replaced volume stored something") }
}

// Every kind of change and read, whether or not the volume knows of the path.
pub fn check_shut_out(edit rng: Rng, tree: Tree) {
  for _ in 0..30 {
    step = random_step(edit rng, tree)

    // Opening a file may answer as it did before.
    if step is :write(path, _, _) | :append(path, _) | :resize(path, _) {
      _ = logfs.open(path) catch _ { continue }
    }

    expect attempt(step) == :needs_mount
  }

  for _ in 0..5 {
    refusal = attempt_batch(random_batch(edit rng, tree, 3))
    expect refusal == Refusal { problem: :needs_mount, step: none }
  }

  for path in tree.items.keys() {
    expect logfs.load(path) fails :needs_mount
    file = logfs.open(path) catch _ { continue }
    var bytes = [u8(0); 8]
    expect file.read(0, edit bytes) fails :needs_mount
  }
}
