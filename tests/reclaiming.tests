import logfs { Volume }
import logfs/memory { Memory, page_size }
import ./steps { recover }

with Memory = memory.new(2000)

data Cache { oldest: Int = 1_000_000, next: Int = 1_000_000 }

// Saves files, and drops the oldest whenever a save is refused.
fn Cache.save(edit self, count: Int) {
  end = @next + count
  while @next < end {
    logfs.save("/n{@next}", [u8(1); 200]) catch :no_space {
      expect @next - @oldest >= 1900
      logfs.remove("/n{@oldest}")
      @oldest += 1
      continue
    }

    @next += 1
  }
}

test "a cache that drops its oldest file when it's refused doesn't shrink" {
  var cache = Cache {}
  mounts = each(1, 4)
  logfs.format()
  for _ in 0..mounts {
    with Volume = logfs.mount() { cache.save(10_000 / mounts) }
  }
}

// Overwrites records that lie `stride` bytes apart, in a file that starts as `size` ones.
fn check_overwrites(size: Size, records: Size, stride: Size, record_size: Size, writes: Size) {
  var expected = List.filled(size, u8(1))
  logfs.format()
  with Volume = logfs.mount() {
    file = logfs.create("/f", expected)
    for i in 0..writes {
      (offset, record) = (7919 * i % records * stride, List.filled(record_size, u8(1 + i % 255)))
      file.write(offset, record)
      expected.grow_to(offset + record_size, 0)
      expected[offset..offset + record_size].copy_from(record)
    }

    found = recover(memory.image())
    expect logfs.load("/f") == expected and found.tree.contents("/f") == expected
    expect found.free_pages == logfs.free_pages()
  }
}

test "records of 1 KiB can be overwritten in a file that fills 70% of the memory" {
  check_overwrites(size: 5_734_400, records: 1400, stride: 4096, record_size: 1024, writes: 28_000)
}

test "so can records of 100 bytes that lie side by side" {
  check_overwrites(size: 5_000_000, records: 50_000, stride: 100, record_size: 100, writes: 200_000)
}

test "so can records with holes between them, which wouldn't fit in a page each" {
  check_overwrites(size: 0, records: 2400, stride: 4096, record_size: 1024, writes: 48_000)
}

test "so can whole pages, in a file that fills 95% of the memory" {
  check_overwrites(1900 * page_size, records: 1900, stride: 4096, record_size: 4096, writes: 38_000)
}

test "a memory of 11 pages takes a small file" {
  with Memory = memory.new(11) {
    logfs.format()
    with Volume = logfs.mount() {
      logfs.save("/f", [u8(1); 100])
      expect logfs.load("/f") == [u8(1); 100]
    }
  }
}
