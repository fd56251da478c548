// Each call has to get its turn beside threads that stay busy, on real threads and at large sizes.
// Give it the names of some jobs to run just those.

import cores
import logfs { Refusal, Step, Volume }
import random
import tasks
import logfs/memory { Memory, PageCount }
import ./checks { check, check_mount_finds, describe }

const head_start = 500ms
const time_limit = 5s

// The busy threads give up after this long, so that a call that's shut out is reported.
const longest_run = 12s

const large_size = 100 << 20
const record_size = 1024
const record_count = 40_000
const listed_count = 100_000

// What the busy threads do.
table Load      | pages: PageCount {
  reads         | 200_000
  saves         | 200_000
  records       | 32_000
  rebuilds      | 200_000
  new_names     | 200_000
  slow_rebuilds | 200_000
  own_rebuilds  | 200_000
  own_removals  | 200_000
  own_renames   | 200_000
}

table Job           | load: Load     | busy_threads: Size {
  write             | :reads         | 1
  write_among_three | :reads         | 3
  batched_write     | :reads         | 1
  remove            | :reads         | 1
  remove_tree       | :reads         | 1
  rename            | :reads         | 1
  read              | :saves         | 1
  large_save        | :records       | 1
  batched_save      | :records       | 1
  empty_files       | :records       | 1
  small_files       | :records       | 1
  unrelated_save    | :rebuilds      | 1
  larger_save       | :new_names     | 1
  listing           | :slow_rebuilds | 1
  replaced_save     | :own_rebuilds  | 1
  removed_save      | :own_removals  | 1
  renamed_save      | :own_renames   | 1
}

locked port Race = Progress { finish, is_on }

type Progress { start: MonotonicTime, is_finished: Bool = false }

fn Progress.finish(edit self) { @is_finished = true }

fn Progress.is_on(self, now: MonotonicTime) -> Bool {
  not @is_finished and now - @start < longest_run
}

fn is_racing() -> Bool { Race.is_on(Clock.monotonic()) }

fn filled(size: Size) -> List<u8> { List.filled(size, 1) }

fn Load.set_up(self) {
  match self {
    :reads | :saves => {
      logfs.make_directory("/d")
      logfs.create("/d/f", filled(large_size))
    }
    :records => {
      for path in ["/db", "/src"] { logfs.make_directory(path) }
      logfs.create("/db/0", filled(record_count * record_size))
      logfs.create("/src/out")
    }
    :rebuilds | :new_names | :slow_rebuilds => {
      for path in ["/a", "/a/build", "/b", "/b/build", "/b/j0"] { logfs.make_directory(path) }
      if self == :slow_rebuilds {
        for n in 0..listed_count { logfs.create("/a/build/{n}") }
      }
    }
    :own_rebuilds | :own_removals | :own_renames => logfs.make_directory("/d")
  }
}

fn Load.stay_busy(self) {
  match self {
    :reads => {
      file = logfs.open("/d/f")
      var into = filled(large_size)
      while is_racing() {
        _ = file.read(0, edit into) catch :missing { return }
      }
    }
    :saves => {
      contents = filled(large_size)
      while is_racing() { logfs.save("/d/f", contents) }
    }
    :records => overwrite_records()
    :rebuilds => while is_racing() { rebuild("/b/build", "/b/build") }
    :new_names => {
      var n = 0
      while is_racing() {
        rebuild("/b/j{n}", "/b/j{n + 1}")
        n += 1
      }
    }
    :slow_rebuilds => while is_racing() {
      rebuild("/b/build", "/b/build")
      _ = tasks.sleep(1ms)
    }
    :own_rebuilds => {
      while is_racing() { rebuild("/d", "/d") }
      rebuild("/d", "/d")
      check(logfs.list("/d").is_empty(), "one more batch leaves nothing")
    }
    :own_removals => remove_until_refused()
    :own_renames => while is_racing() {
      logfs.make_directory("/e")
      logfs.rename("/e", "/d") catch :not_empty { return }
    }
  }
}

fn rebuild(removed: Str, made: Str) { logfs.batch([:remove_tree(removed), :make_directory(made)]) }

// This doesn't stop when the race is won, since the next batch has to find the saved file.
fn remove_until_refused() {
  start = Clock.monotonic()
  while Clock.monotonic() - start < longest_run {
    logfs.batch([:remove("/d"), :make_directory("/d")]) catch refusal {
      return check(
        refusal == Refusal { problem: :not_empty, step: 0 },
        "the file stops the batches",
      )
    }
  }

  panic("expected that a batch is refused")
}

fn check_saved(path: Str, size: Size) {
  check(logfs.load(path) == filled(size), "the file loads back whole")
}

fn overwrite_records() {
  file = logfs.open("/db/0")
  var rng = random.new(1), expected = filled(record_count * record_size)
  while is_racing() {
    n = rng.below(record_count)
    expected.chunk(n, record_size).fill(u8(rng.below(256)))
    file.write(n * record_size, expected.chunk(n, record_size))
  }

  check(logfs.load("/db/0") == expected, "each record holds its last write")
}

fn creations(size: Size) -> List<Step> {
  List.filled_by(20_000, n => Step.create("/src/{n}", filled(size)))
}

fn Job.call(self) {
  match self {
    :write | :write_among_three => logfs.open("/d/f").write(0, "x")
    :batched_write => logfs.batch([:write("/d/f", 0, "x".bytes)])
    :remove => logfs.remove("/d/f")
    :remove_tree => logfs.remove_tree("/d")
    :rename => logfs.rename("/d/f", "/d/g")
    :read => {
      var byte = [u8(0)]
      check(logfs.open("/d/f").read(0, edit byte) == 1 and byte[0] == 1, "a byte is read")
    }
    :large_save => logfs.save("/src/out", filled(81_920_000))
    :batched_save => logfs.batch([:save("/src/out", filled(81_920_000))])
    :empty_files => logfs.batch(creations(0))
    :unrelated_save => logfs.save("/a/build/out", filled(large_size))
    :larger_save => logfs.save("/a/build/out", filled(3 * large_size))
    :listing => check(logfs.list("/a/build").size == listed_count, "every name is listed")
    :replaced_save | :removed_save | :renamed_save => logfs.save("/d/out", filled(large_size))

    // This one is beyond README.md's limit.
    :small_files => logfs.batch(creations(1)) catch Refusal { problem: :no_space, .. } {}
  }
}

fn Job.time<E>(self, delay: Duration, call: fn() fails E) fails E {
  _ = tasks.sleep(delay)
  start = Clock.monotonic()
  call()
  took = Clock.monotonic() - start
  Console.print("{self}: {took.ms()} ms")
  check(took < time_limit, "{self} returns within {time_limit}")
}

fn Job.race(self) {
  with Race = Progress { start: Clock.monotonic() } {
    cores.each(2 + @busy_threads, thread => match thread {
      0 => {
        @time(head_start, () => @call())
        Race.finish()
      }
      1 => if self == :rename { @time(head_start + 200ms, () => logfs.save("/d/new", "n")) }
      else => @load.stay_busy()
    })
  }

  if self == :unrelated_save { check_saved("/a/build/out", large_size) }
  if self == :larger_save { check_saved("/a/build/out", 3 * large_size) }
  if self == :removed_save { check_saved("/d/out", large_size) }
}

fn main() {
  names = Env.args()
  for job in Job.all.filter(job => names.is_empty() or names.any(name => name == job.name)) {
    with Memory = memory.new(job.load.pages) {
      logfs.format()
      before = with Volume = logfs.mount() {
        job.load.set_up()
        job.race()
        describe()
      }

      check_mount_finds(before)
    }
  }
}
