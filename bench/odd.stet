// Times uses that are unlike the working day, so that tuning for that can't make them slow unseen.

import cores
import logfs { Volume }
import random
import logfs/memory { Memory, page_size }

const record = [u8(2); 100]

table Case    | title: Str                                    | pages: Int | count: Int {
  tiny        | "format, mount, save and load in 20 pages"    | 20         | 2000
  small       | "create and remove 10 KB in 1,024 pages"      | 1024       | 100_000
  full        | "create and remove in a 98% full memory"      | 20_000     | 20_000
  wide        | "create in one directory, with long names"    | 250_000    | 200_000
  listing     | "add a name, and list 5,000"                  | 10_000     | 200
  directories | "make, use and remove a directory, 4 at once" | 20_000     | 100_000
  deep        | "load by a path of 1,000 names"               | 10_000     | 5000
  sparse      | "write 100 bytes anywhere in 1 TiB"           | 100_000    | 200_000
  growing     | "save, and then append"                       | 10_000     | 200_000
}

fn deep_path(depth: Int) -> Text { "/directory".repeat(depth) }

fn prepare(case: Case) {
  match case {
    :full => while logfs.free_pages() > 500 { logfs.create("/{logfs.free_pages()}") }
    :listing => for n in 0..5000 { logfs.create("/{n * 7919 % 5000}") }
    :deep => {
      for depth in 1..1000 { logfs.make_directory(deep_path(depth)) }
      logfs.create(deep_path(1000))
    }
    else => {}
  }
}

fn work(case: Case) {
  var rng = random.new(1)
  bytes = rng.bytes(10_000)
  path = deep_path(1000)
  file = logfs.create("/file")
  if case == :directories {
    return cores.each(
      4,
      thread => for n in 0..case.count / 4 {
        logfs.make_directory("/{thread}-{n}")
        logfs.save("/{thread}-{n}/file", record)
        logfs.remove("/{thread}-{n}/file")
        logfs.remove("/{thread}-{n}")
      },
    )
  }

  for n in 0..case.count {
    match case {
      :tiny => with Memory = memory.new(case.pages) {
        logfs.format()
        with Volume = logfs.mount() {
          logfs.save("/file", record)
          _ = logfs.load("/file")
        }
      }
      :small | :full => {
        logfs.create("/new", bytes)
        logfs.remove("/new")
      }
      :wide => _ = logfs.create("/{n}".pad_end(80, 'n'))
      :listing => {
        logfs.create("/new{n}")
        _ = logfs.list("/")
      }
      :deep => _ = logfs.load(path)
      :sparse => file.write(rng.below(1 << 28) * page_size, record)
      :growing => {
        logfs.save("/file", bytes[..rng.below(5000)])
        file.append(record)
      }
      :directories => {}
    }
  }
}

fn main() {
  for case in Case.all {
    with Memory = memory.new(case.pages) {
      logfs.format()
      with Volume = logfs.mount() {
        prepare(case)
        start = Clock.monotonic()
        work(case)
        micros = (Clock.monotonic() - start).float_seconds() * 1e6 / F64(case.count)
        Console.print("{case.title.pad_end(44)}{micros.to_fixed(2).pad_start(9)} us")
      }
    }
  }
}
