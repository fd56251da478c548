import logfs { Refusal, Volume }
import random
import logfs/crashes { History }
import logfs/memory { Memory, PageCount, page_size }
import ./helpers/samples { set_up_records }
import ./helpers/steps { attempt, attempt_batch }
import ./model { Step }

// The lines that some steps flush, in a later mount than the one that takes the `setup`.
fn flushes_after(page_count: PageCount, setup: [Step], steps: [Step], is_batch: Bool) -> Int {
  var banks = memory.new(page_count)
  var volume = with Memory = edit banks {
    logfs.format()
    with Volume = logfs.mount() {
      for step in setup { expect attempt(step) is none }
    }

    logfs.mount()
  }

  before = memory.flushed_lines(banks)
  with Memory = edit banks, Volume = edit volume {
    if is_batch {
      logfs.batch(steps)
    } else {
      for step in steps { expect attempt(step) is none }
    }
  }

  memory.flushed_lines(banks) - before
}

// For single calls, in a volume that has a directory /d and a page-long file /d/f.
fn flushes(steps: [Step]) -> Int {
  setup: List<Step> = [:make_directory("/d"), :create("/d/f", bytes(page_size))]
  flushes_after(128, setup, steps, is_batch: false)
}

fn bytes(count: Size) -> List<u8> { List.filled(count, 1) }

// Names and small writes that straddle a line cost one more than these.
test "each operation flushes only a few lines" {
  expect flushes([:write("/d/f", 100, bytes(8))]) == 2
  expect flushes([:save("/d/f", bytes(0))]) == 1
  expect flushes([:save("/d/f", bytes(48))]) == 2
  expect flushes([:resize("/d/f", 5)]) == 2
  expect flushes([:write("/d/f", 0, bytes(page_size))]) == 64 + 2
  expect flushes([:create("/d/g", [])]) == 3 + 1
  expect flushes([:create("/d/g", bytes(32))]) == 3 + 1
  expect flushes([:make_directory("/e")]) == 3 + 1
  expect flushes([:remove("/d/f")]) == 2 + 1
  expect flushes([:remove_tree("/d")]) == 2 + 1
  expect flushes([:rename("/d/f", "/d/g")]) == 2 + 1
  expect flushes([:rename("/d/f", "/g")]) == 7 + 2
}

test "merging and compacting add little to the average" {
  count = 5000
  var rng = random.new(1)
  scattered = List.filled_by(count, _ => Step.write("/d/f", rng.below(512) * 8, bytes(8)))
  expect flushes(List.filled(count, Step.write("/d/f", 0, bytes(8)))) <= count * 26 / 10
  expect flushes(List.filled(count, Step.append("/d/f", bytes(64)))) <= count * 33 / 10
  expect flushes(scattered) <= count * 46 / 10
}

fn overwrites(count: Size, offset: Size) -> List<Step> {
  List.filled_by(count, n => Step.write("/{n}", offset, bytes(8)))
}

// The lines that the overwrites flush, in files of `size` bytes.
fn overwrite_flushes(count: Size, size: Size, offset: Size, is_batch: Bool) -> Int {
  setup = List.filled_by(count, n => Step.create("/{n}", bytes(size)))
  flushes_after(PageCount(20 + 4 * count), setup, overwrites(count, offset), is_batch)
}

test "a batch of 100 overwrites flushes little more than single calls do" {
  expect overwrite_flushes(100, size: 100, offset: 0, is_batch: false) == 200
  expect overwrite_flushes(100, size: 100, offset: 0, is_batch: true) == 200 + 26 + 3
}

// The sizes put the new entry at each place in a line, and the last write is in two blocks.
test "a batch of n overwrites flushes at most 4n + 4 lines, wherever its entries fall" {
  count = each(1, 2, 3, 4, 255, 256)
  (size, offset) = each((8, 0), (32, 5), (48, 5), (64, 5), (3936, 99), (8192, page_size - 4))
  expect overwrite_flushes(count, size, offset, is_batch: true) <= 4 * count + 4
}

test "a batch that only checks stores nothing, and nor does any through a replaced volume" {
  checks: List<List<Step>> = [[], [:check_size("/data", 4)], [:check_bytes("/index", 0, "4".bytes)]]
  with Memory, History = crashes.new(200) {
    set_up_records()
    with Volume = logfs.mount() {
      for n in 0..100 { logfs.create("/{n}", bytes(100)) }
      History.forget()
      for steps in checks { logfs.batch(steps) }
      expect History.steps() == 0

      _ = logfs.mount()
      History.forget()
      for steps in checks + [overwrites(100, 0)] {
        expect attempt_batch(steps) == Refusal { problem: :needs_mount, step: none }
      }

      expect History.steps() == 0
    }
  }
}
