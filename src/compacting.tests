import random
import ../crashes { History }
import ../tests/helpers/drawing { random_step }
import ../tests/helpers/recovery { check_power_failure, recover }
import ../tests/helpers/steps { attempt, current_tree }
import ../tests/model { Tree }

fn log_bytes(link: Link) -> Int {
  runs = logs.read(link.home, Memory.page_count(0)) else panic("the log is sound")
  runs.sum(run => run.at + run.bytes.size - max(run.at, logs.first_entry_at))
}

fn live_bytes(link: Link) -> Int {
  if link.kind == :file {
    return inspect(link, held => held.file.with_index(link.home).index.log_bytes())
  }

  Volume.live_entries(shard_of(link.home), link.home).size
}

// This compacts logs that aren't mostly dead too, so that it meets every kind of content.
test "compacting a log never changes what it describes, even in a crash" (seed: u32) {
  var rng = random.new(seed), tree = Tree {}
  with Memory, History = crashes.new(120) {
    format()
    with Volume = mount() {
      for _ in 0..60 {
        step = random_step(edit rng, tree)
        expect attempt(step) == tree.attempt(step)
      }

      for path in tree.items.keys() + ["/"] {
        History.forget()
        link = if kind_of(path) == :file { open(path).link } else { find_directory(path).directory }
        transact(change => change.rewrite(link, change.hold_either(link)))
        expect current_tree() == tree
        for at in 0..=History.steps() {
          expect recover(History.image_after(at, :torn(seed))).tree == tree
        }

        check_power_failure()
        expect log_bytes(link) <= 2 * live_bytes(link)
      }
    }
  }
}

// What's kept for a file that's 300 patches of 1 KiB.
const kept_for_patches = 95

// Three patches fit in a page, so the live ones need 100 pages. Their bytes alone would fit in 77.
test "a file whose compaction runs out of room partway isn't copied at each change" {
  count = 300
  with Memory = memory.new(10 + kept_for_patches + 299) {
    format()
    with Volume = mount() {
      file = create("/f")
      for n in 0..count * 3 - 10 { file.write(n % count * page_size + 1, [u8(1); 1024]) }
      expect Volume.is_mostly_dead(shard_of(file.link.home), file.link.home)
      expect Memory.load.calls.size <= 10 * count
    }
  }
}

test "a compaction that has run out of room partway is done once there's enough" {
  count = 300
  with Memory = memory.new(10 + kept_for_patches + 299 + 21) {
    format()
    with Volume = mount() {
      create("/filler", List.filled(20 * page_size, u8(1)))
      file = create("/f")
      for n in 0..count * 2 + 30 { file.write(n % count * page_size + 1, [u8(1); 1024]) }
      expect Volume.room_to_compact(shard_of(file.link.home), file.link.home).margin > 0

      remove("/filler")
      file.write(1, [u8(1); 1024])
      expect free_pages() == 299 + 21 - 1 - 100
      expect Volume.room_to_compact(shard_of(file.link.home), file.link.home).margin == 0
    }
  }
}
