import logfs { Volume }
import random
import logfs/memory { Memory, page_size }
import ./model { Step }
import ./steps { attempt }

// The lines that some steps flush, in a volume that has a directory /d and a page-long file /d/f.
fn flushes(steps: [Step]) -> Int {
  var banks = memory.new(128)
  var volume = with Memory = edit banks {
    logfs.format()
    with Volume = logfs.mount() {
      logfs.make_directory("/d")
      logfs.create("/d/f", bytes(page_size))
    }

    logfs.mount()
  }

  before = memory.flushed_lines(banks)
  with Memory = edit banks, Volume = edit volume {
    for step in steps { expect attempt(step) is none }
  }

  memory.flushed_lines(banks) - before
}

fn bytes(count: Size) -> List<u8> { List.filled(count, 1) }

// Names and small writes that straddle a line cost one more than these.
test "each operation flushes only a few lines" {
  expect flushes([:write("/d/f", 100, bytes(8))]) == 2
  expect flushes([:save("/d/f", bytes(0))]) == 1
  expect flushes([:save("/d/f", bytes(48))]) == 2
  expect flushes([:resize("/d/f", 5)]) == 2
  expect flushes([:write("/d/f", 0, bytes(page_size))]) == 64 + 2
  expect flushes([:create("/d/g", [])]) == 3 + 1
  expect flushes([:create("/d/g", bytes(32))]) == 3 + 1
  expect flushes([:make_directory("/e")]) == 3 + 1
  expect flushes([:remove("/d/f")]) == 2 + 1
  expect flushes([:rename("/d/f", "/d/g")]) == 2 + 1
  expect flushes([:rename("/d/f", "/g")]) == 7 + 2
}

test "merging and compacting add little to the average" {
  count = 5000
  var rng = random.new(1)
  scattered = List.filled_by(count, _ => Step.write("/d/f", rng.below(512) * 8, bytes(8)))
  expect flushes(List.filled(count, Step.write("/d/f", 0, bytes(8)))) <= count * 26 / 10
  expect flushes(List.filled(count, Step.append("/d/f", bytes(64)))) <= count * 33 / 10
  expect flushes(scattered) <= count * 46 / 10
}
