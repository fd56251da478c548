// Batches on real threads, and at sizes that the tests can't afford.

import cores
import logfs { Refusal, Step, Volume }
import random
import logfs/memory { Memory, PageCount, page_size }
import ./checks { check, check_mount_finds, describe }

fn refusal_of(steps: [Step]) -> Refusal? {
  logfs.batch(steps) catch refusal { return refusal }
  none
}

fn swap_directories() {
  for (path, version) in [("/live", "1"), ("/staged", "2")] {
    logfs.make_directory(path)
    logfs.create("{path}/v", version)
  }

  swap: List<Step> = [
    :rename("/live", "/tmp"),
    :rename("/staged", "/live"),
    :rename("/tmp", "/staged"),
  ]
  both: List<Step> = [
    :check_bytes("/live/v", 0, "1".bytes),
    :check_bytes("/staged/v", 0, "1".bytes),
  ]
  cores.each(3, thread => if thread == 0 {
    for _ in 0..10_000 { logfs.batch(swap) }
    logfs.create("/done")
  } else {
    while logfs.kind_of("/done") is none {
      if thread == 1 {
        check(logfs.load("/live/v").utf8() is some("1" | "2"), "one version is live")
      } else {
        check(refusal_of(both)?.problem == :changed, "no version is in both places")
      }
    }
  })

  check(logfs.load("/live/v") == "1".bytes, "the first version is back")
}

fn live_version() -> Int {
  logfs.load("/live/v").to_int() else panic("a version is a number")
}

// The readers' directory is moved by one batch, and removed by the next.
fn rotate_directories() {
  count = 20_000
  for path in ["/live", "/old"] {
    logfs.make_directory(path)
    logfs.create("{path}/v", "0")
  }

  cores.each(3, thread => if thread == 0 {
    for n in 1..=count {
      logfs.batch([
        :make_directory("/new"),
        :create("/new/v", "{n}".bytes),
        :remove_tree("/old"),
        :rename("/live", "/old"),
        :rename("/new", "/live"),
      ])

      check(live_version() == n, "the new version is live")
    }
  } else {
    var last = 0
    while last < count {
      found = live_version()
      check(found >= last, "no version comes back")
      last = found
    }
  })

  check(logfs.load("/old/v") == "19999".bytes, "the last version but one is kept")
}

fn encode(balance: Int) -> List<u8> { copy u64.wrap(balance).le_bytes()[..] }

fn balance_of(account: Int) -> Int { Int.wrap(logfs.load("/{account}").load_le64(0)) }

fn transfer(payer: Int, payee: Int) {
  loop {
    (from, to) = (balance_of(payer), balance_of(payee))
    logfs.batch([
      :check_bytes("/{payer}", 0, encode(from)),
      :check_bytes("/{payee}", 0, encode(to)),
      :write("/{payer}", 0, encode(from - 1)),
      :write("/{payee}", 0, encode(to + 1)),
    ]) catch Refusal { problem: :changed, .. } {
      continue
    }

    return
  }
}

fn make_transfers() {
  for account in 0..8 { logfs.create("/{account}", encode(1000)) }
  gains = cores.map([0, 1, 2, 3], thread => {
    var rng = random.new(thread), gained = [0; 8]
    for _ in 0..5000 {
      payer = rng.below(8)
      payee = (payer + rng.between(1, 7)) % 8
      transfer(payer, payee)
      gained[payer] -= 1
      gained[payee] += 1
    }

    gained
  })

  for account in 0..8 {
    check(balance_of(account) == 1000 + gains.sum(gained => gained[account]), "no transfer is lost")
  }
}

fn random_path(edit rng: random.Rng) -> Text {
  List.filled_by(rng.between(1, 3), _ => ["/a", "/b", "/c"][rng.below(3)]).join("")
}

fn random_step(edit rng: random.Rng) -> Step {
  path = random_path(edit rng)
  match rng.below(7) {
    0 => :make_directory(path)
    1 => :save(path, rng.bytes(rng.below(5000)))
    2 => :write(path, rng.below(5000), rng.bytes(900))
    3 => :remove(path)
    4 => :remove_tree(path)
    else => :rename(path, random_path(edit rng))
  }
}

fn take_alone(step: Step) {
  match step {
    :make_directory(path) => logfs.make_directory(path)
    :save(path, bytes) => logfs.save(path, bytes)
    :write(path, offset, bytes) => logfs.open(path).write(offset, bytes)
    :remove(path) => logfs.remove(path)
    :remove_tree(path) => logfs.remove_tree(path)
    :rename(from, to) => logfs.rename(from, to)
    else => panic("no other step is drawn")
  }
}

// This only ends if no threads wait for each other in a circle. The memory is often full.
fn mix_with_single_calls() {
  cores.each(4, thread => {
    var rng = random.new(thread)
    for _ in 0..100_000 {
      if rng.chance(0.4) {
        _ = refusal_of(List.filled_by(rng.between(1, 3), _ => random_step(edit rng)))
      } else {
        take_alone(random_step(edit rng)) catch problem {
          check(problem != :changed, "only a batch is refused with :changed")
        }
      }
    }
  })
}

fn make_and_remove_a_tree() {
  directories = List.filled_by(100, n => "/{n}")
  files = directories.flat_map(directory => List.filled_by(200, n => "{directory}/{n}"))
  making = directories.map(path => Step.make_directory(path))
    + files.map(path => Step.save(path, List.filled(200, 1)))

  refusal = refusal_of(making + [Step.create("/7/7", [])])
  check(refusal == Refusal { problem: :exists, step: 20_100 }, "the last step is refused")
  check(logfs.list("/").is_empty(), "a refused batch makes nothing")

  start = Clock.monotonic()
  logfs.batch(making)
  check(files.all(path => logfs.load(path) == [u8(1); 200]), "every file is saved")
  logfs.batch((files + directories).map(path => Step.remove(path)))
  check(Clock.monotonic() - start < 10s, "both take under ten seconds")
  check(logfs.list("/").is_empty(), "everything is removed")
}

// Each of these would take minutes if a step's time grew with the batch or with the file.
fn take_many_steps() {
  count = 200_000
  start = Clock.monotonic()
  logfs.batch(List.filled_by(count, n => Step.create("/{n}", encode(n))))
  logfs.batch(List.filled_by(count, n => Step.write("/{n}", 0, encode(-n))))
  logfs.batch(List.filled_by(count, n => Step.rename("/{n}", "/{n - 1}")))
  logfs.batch(List.filled_by(count, n => Step.append("/0", encode(n))))
  logfs.batch(List.filled_by(count, n => Step.write("/1", (count - n) * page_size, encode(n))))
  logfs.batch(List.filled_by(count, n => if n % 2 == 0 {
    Step.write("/2", n * page_size, encode(n))
  } else {
    Step.resize("/2", n * page_size)
  }))

  for n in 0..count { logfs.batch([:write("/1", page_size, encode(n))]) }
  check(Clock.monotonic() - start < 60s, "time grows with a batch's size")
  check(balance_of(count - 2) == 1 - count, "the last file has moved")
  for path in ["/1", "/2"] { logfs.remove(path) }
}

fn save_large_files() {
  var rng = random.new(1)
  for _ in 0..2 {
    contents = rng.bytes(128 << 20)
    logfs.batch([:save("/a", contents), :save("/b", contents), :check_bytes("/a", 0, contents)])
    check(logfs.load("/b") == contents, "a large file is saved")
  }
}

table Job   | pages: PageCount {
  swaps     | 200
  rotations | 200
  transfers | 200
  mixture   | 36
  tree      | 30_000
  steps     | 250_000
  bytes     | 140_000
}

fn main() {
  for job in Job.all {
    with Memory = memory.new(job.pages) {
      logfs.format()
      with Volume = logfs.mount() {
        start = Clock.monotonic()
        match job {
          :swaps => swap_directories()
          :rotations => rotate_directories()
          :transfers => make_transfers()
          :mixture => mix_with_single_calls()
          :tree => make_and_remove_a_tree()
          :steps => take_many_steps()
          :bytes => save_large_files()
        }

        Console.print("{job}: {(Clock.monotonic() - start).ms()} ms")
        check_mount_finds(describe())
      }
    }
  }
}
