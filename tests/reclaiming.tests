import logfs { Volume }
import random { Rng }
import logfs/crashes { History, Unflushed }
import logfs/memory { Memory, page_size }
import ./helpers/drawing { counting_from }
import ./helpers/recovery { check_mount, check_power_failure, recover_tree }
import ./helpers/steps { attempt, current_tree }
import ./model { Step, Tree }

with Memory = memory.new(2000)

data Cache { oldest: Int = 1_000_000, next: Int = 1_000_000 }

// Saves files, and drops the oldest whenever a save is refused.
fn Cache.save(edit self, count: Int) {
  end = @next + count
  while @next < end {
    logfs.save("/n{@next}", [u8(1); 200]) catch :no_space {
      expect @next - @oldest >= 1900
      logfs.remove("/n{@oldest}")
      @oldest += 1
      continue
    }

    @next += 1
  }
}

test "a cache that drops its oldest file when it's refused doesn't shrink" {
  var cache = Cache {}
  mounts = each(1, 4)
  logfs.format()
  for _ in 0..mounts {
    with Volume = logfs.mount() { cache.save(10_000 / mounts) }
  }
}

// Overwrites records that lie `stride` bytes apart, in a file that starts as `size` ones.
fn check_overwrites(size: Size, records: Size, stride: Size, record_size: Size, writes: Size) {
  var expected = List.filled(size, u8(1))
  logfs.format()
  with Volume = logfs.mount() {
    file = logfs.create("/f", expected)
    for i in 0..writes {
      (offset, record) = (7919 * i % records * stride, List.filled(record_size, u8(1 + i % 255)))
      file.write(offset, record)
      expected.grow_to(offset + record_size, 0)
      expected[offset..offset + record_size].copy_from(record)
    }

    expect logfs.load("/f") == expected
    check_mount()
  }
}

test "records of 1 KiB can be overwritten in a file that fills 70% of the memory" {
  check_overwrites(size: 5_734_400, records: 1400, stride: 4096, record_size: 1024, writes: 28_000)
}

test "records of 100 bytes that lie side by side can be overwritten without end" {
  check_overwrites(size: 5_000_000, records: 50_000, stride: 100, record_size: 100, writes: 200_000)
}

test "records with holes between them, which wouldn't fit in a page each, can be overwritten" {
  check_overwrites(size: 0, records: 2400, stride: 4096, record_size: 1024, writes: 48_000)
}

test "whole pages can be overwritten in a file that fills 95% of the memory" {
  check_overwrites(1900 * page_size, records: 1900, stride: 4096, record_size: 4096, writes: 38_000)
}

test "a memory of 11 pages takes a small file" {
  with Memory = memory.new(11) {
    logfs.format()
    with Volume = logfs.mount() {
      logfs.save("/f", [u8(1); 100])
      expect logfs.load("/f") == [u8(1); 100]
    }
  }
}

// Leaves every kind of waste: patches over pages and past their ends, blocks with no page that have
// many bytes or few, short logs that have left their homes, and dead names.
fn wasteful_steps(edit rng: Rng) -> List<Step> {
  name = "/d/{"n".repeat(255)}"
  var steps: List<Step> = [
    :create("/dense", counting_from(0, 3 * page_size + 1500)),
    :create("/sparse", []),
    :create("/small", []),
    :make_directory("/d"),
  ]

  for n in 0..rng.between(40, 120) {
    bytes = counting_from(n, [rng.between(1, 100), rng.between(1, 1024), 1024][rng.below(3)])
    steps.extend(match rng.below(20) {
      0..=4 => [Step.write("/dense", rng.below(4 * page_size - bytes.size), bytes)][..]
      5..=14 =>
        [Step.write("/sparse", rng.below(14) * 2 * page_size + rng.below(2) * 900, bytes)][..]
      15 => [Step.resize("/dense", rng.between(2 * page_size, 4 * page_size))][..]
      else => [Step.create(name, []), :remove(name)][..]
    })
  }

  steps + List.filled(4, Step.write("/small", 0, counting_from(0, 1024)))
}

// With no page free, each new file takes one that has been reclaimed, until there are none to have.
test "reclaiming never changes what's read, even through a crash at any step" (seed: u32) {
  var rng = random.new(seed), tree = Tree {}
  with Memory, History = crashes.new(72) {
    logfs.format()
    with Volume = logfs.mount() {
      for step in wasteful_steps(edit rng) { expect attempt(step) == tree.attempt(step) }
      for n in 0..72 {
        (step, before, is_full) = (Step.create("/{n}", []), tree, logfs.free_pages() == 0)
        History.forget()
        problem = attempt(step)
        if problem != :no_space { expect problem == tree.attempt(step) }
        if not is_full { continue }

        for at in 0..History.steps() {
          found = recover_tree(History.image_after(at, [Unflushed.kept, :torn(at)][rng.below(2)]))
          expect found == before or found == tree
        }

        expect current_tree() == tree
        check_power_failure()
        if problem == :no_space { break }
      }

      // Its log is back in its home, so that's all that it frees.
      logfs.remove("/small")
      expect logfs.free_pages() == 1
    }
  }
}

test "an idle file gives up its waste, but only to a call that could then fit" {
  with Memory = memory.new(100) {
    logfs.format()
    with Volume = logfs.mount() {
      idle = logfs.create("/idle", List.filled(40 * page_size, u8(1)))
      free = logfs.free_pages()
      for n in 0..40 { idle.write(n * page_size, [u8(2); 1024]) }
      expect logfs.save("/f", List.filled(60 * page_size, u8(1))) fails :no_space
      expect logfs.free_pages() == free - 13

      logfs.save("/f", List.filled((free - 1) * page_size, u8(1)))
    }
  }
}

// A filler leaves the records from no room to spare to half as much again as they take. Copying
// them all would flush 5,000 lines or more, and writing one flushes 18.
test "however short of room they are, writes flush only a few copies of their bytes" (seed: u32) {
  var rng = random.new(seed), banks = memory.new(700), written = 0
  (count, is_sparse) = (rng.between(300, 400), rng.chance(0.5))
  var volume = with Memory = edit banks {
    logfs.format()
    with Volume = logfs.mount() {
      file = logfs.create("/f", List.filled(if is_sparse { 0 } else { count * page_size }, u8(1)))
      for n in 0..count { file.write(n * page_size + 1, [u8(2); 1024]) }
      spare = min(rng.below(rng.between(1, count / 6)), logfs.free_pages() - 3)
      logfs.create("/filler", List.filled((logfs.free_pages() - 3 - spare) * page_size, u8(1)))
    }

    logfs.mount()
  }

  before = memory.flushed_lines(banks)
  with Memory = edit banks, Volume = edit volume {
    for _ in 0..3 * count {
      if attempt(:write("/f", rng.below(count) * page_size + 1, [u8(3); 1024])) is none {
        written += 1
      }
    }
  }

  expect memory.flushed_lines(banks) - before <= 100 * written + 20 * count
}
