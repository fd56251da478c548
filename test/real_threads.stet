// The tests only simulate threads. This uses real ones, and sizes that the tests can't afford.

import cores
import logfs { Volume }
import random
import logfs/memory { Memory }
import ./checks { check, check_mount_finds, describe }

const threads = 4
const tokens = 8

// Each thread rewrites a file of its own, appends to a shared one, and moves tokens between two
// directories, while the others do the same.
fn work(thread: Int) {
  var rng = random.new(thread), expected = List.filled(50_000, u8(0))
  own = logfs.create("/own{thread}", expected)
  shared = logfs.open("/shared")
  for n in 0..30_000 {
    bytes = rng.bytes(if n % 50 == 0 { 9000 } else { 20 })
    at = rng.below(expected.size - bytes.size)
    own.write(at, bytes)
    expected[at..at + bytes.size].copy_from(bytes)
    shared.append([u8(thread); 10])

    logfs.save("/whole", List.filled(1 + rng.below(6000), u8.wrap(n)))
    whole = logfs.load("/whole")
    check(whole.all(byte => byte == whole[0]), "a load sees one save")

    token = rng.below(tokens)
    (from, to) = if rng.chance(0.5) { ("left", "right") } else { ("right", "left") }
    logfs.rename("/{from}/{token}", "/{to}/{token}") catch :missing {}
    check(logfs.list("/{to}").is_sorted(), "a directory that's changing is listed in order")
  }

  check(logfs.load("/own{thread}") == expected, "a thread's file has its writes")
}

fn race_and_recover() {
  logfs.format()
  before = with Volume = logfs.mount() {
    for path in ["/left", "/right", "/wide"] { logfs.make_directory(path) }
    for token in 0..tokens { logfs.create("/left/{token}") }
    logfs.create("/shared")
    cores.each(threads, work)
    cores.each(threads, thread => for n in 0..10_000 { logfs.create("/wide/{thread}-{n}", "{n}") })

    names = logfs.list("/left") + logfs.list("/right")
    check(names.sorted() == List.filled_by(tokens, n => "{n}"), "each token has one name")
    wide = logfs.list("/wide")
    check(wide.size == threads * 10_000 and wide.is_sorted(), "a wide directory is listed in order")
    shared = logfs.load("/shared")
    check(shared.size == threads * 300_000, "no append is lost")
    check(shared.chunks(10).all(record => record == [record[0]; 10]), "appends don't mix")
    describe()
  }

  for count in [1, 2, 3, 4, 16] { check_mount_finds(before, count) }
}

fn deep_and_large() {
  depth = 20_000
  var rng = random.new(1)
  contents = rng.bytes(100 << 20)
  path = "/d".repeat(depth) + "/large"
  logfs.format()
  with Volume = logfs.mount() {
    logfs.make_directory("/d")
    logfs.create("/d/large", contents)
    for _ in 1..depth {
      logfs.make_directory("/top")
      logfs.rename("/d", "/top/d")
      logfs.rename("/top", "/d")
    }
  }

  with Volume = logfs.mount() {
    check(logfs.load(path) == contents, "a deep, large file is kept")
  }
}

// This takes under a second, but half a minute if each call has to wake the thread that's next.
fn crowd_one_file() {
  logfs.format()
  with Volume = logfs.mount() {
    file = logfs.create("/f", [u8(1); 20_000])
    start = Clock.monotonic()
    cores.each(
      32,
      _ => for n in 0..6000 {
        if n % 4 == 0 { file.write(0, "abc") } else { _ = logfs.load("/f") }
      },
    )

    check(Clock.monotonic() - start < 15s, "a crowd of threads doesn't wait for wakes")
  }
}

fn main() {
  with Memory = memory.new(50_000) {
    race_and_recover()
    deep_and_large()
    crowd_one_file()
  }
}
