import logfs { Volume }
import random
import sim
import logfs/memory { Memory, page_size }

with Memory = memory.new(64)

test "a huge file isn't loaded, and can still be read in parts" {
  logfs.format()
  with Volume = logfs.mount() {
    file = logfs.create("/sparse")
    file.resize(1_048_576)
    expect logfs.load("/sparse") == List.filled(1_048_576, u8(0))

    for size in [1 << 56, (1 << 30) + 1] {
      file.resize(size)
      expect logfs.load("/sparse") fails :too_large
      var end = [u8(1); 10]
      expect file.read(size - 10, edit end) == 10 and end == [0; 10]
    }
  }
}

// It only claims to be larger, since a test can't afford more than a GiB.
type Larger { size: Int }

Larger is Memory {
  forward load, store, flush

  fn page_count(self, _page: Int) -> memory.PageCount { memory.PageCount(@size / page_size) }
}

test "a file that's larger than a GiB and the memory is refused with nothing allocated" (
  seed: u32,
) {
  var rng = random.new(seed)
  memory_size = 1 << rng.between(18, 43)
  size = max(memory_size, 1 << 30) + (1 << rng.below(56))
  logfs.format()
  with Volume = logfs.mount() {
    file = logfs.create("/sparse", rng.bytes(rng.below(2 * page_size)))
    if rng.chance(0.5) { file.resize(size) } else { file.write(size - 1, "!") }
    with Memory = Larger { size: memory_size } {
      expect sim.bytes_allocated(() => expect logfs.load("/sparse") fails :too_large) < 100_000
    }
  }
}
