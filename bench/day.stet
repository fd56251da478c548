// Times a developer's working day on four threads, in 2 GiB of memory: a checkout, a million mixed
// calls on each thread, and then two recoveries that each load every file.
//
//     stet build bench/day.stet -o tmp/day && tmp/day [DAYS]

import cores
import logfs { Volume }
import random { Rng }
import logfs/memory { Bank, Memory, page_size }

const page_count = 1 << 19
const threads = 4
const directory_count = 5000
const file_count = 100_000
const busy_count = 300
const calls_per_thread = 1_000_000
const database_size = 16 << 20
const large_size = 1 << 20

// The names that come and go in the build directory.
const object_count = 1000

// `levels` has the directories by their depth, so that each one's parent comes before it.
type Project { levels: List<List<Text>>, files: List<Source>, busy: List<Int>, noise: List<u8> }
type Source { path: Text, size: Size }

fn Source.directory(self) -> Str { @path.cut_last('/').0 }

// The number at its end makes a name unique.
fn random_name(edit rng: Rng, number: Int) -> Text {
  var name = ""
  digits = "{number}"
  for _ in digits.size..rng.between(5, 40) { name.push(Ascii('a' + rng.below(26))) }
  name + digits
}

fn usual_size(edit rng: Rng) -> Size {
  if rng.below(10) < 7 { rng.below(2048) } else { rng.between(2048, 16_383) }
}

fn plan_project() -> Project {
  var rng = random.new(1), levels: List<List<Text>> = [[""]], number = 0
  for count in [10, 190, 900, 1600, 1400, 900] {
    above = levels[levels.size - 1]
    level = List.filled_by(count, n => {
      "{above[rng.below(above.size)]}/{random_name(edit rng, number + n)}"
    })

    levels.push(level)
    number += count
  }

  parents = levels[2..].flatten()
  files = List.filled_by(file_count, n => Source {
    path: "{parents[rng.below(parents.size)]}/{random_name(edit rng, directory_count + n)}",
    size: if n % 1000 == 999 { large_size } else { usual_size(edit rng) },
  })

  busy = List.filled_by(busy_count, _ => rng.below(file_count / 1000) * 1000 + rng.below(999))
  Project { levels: levels[1..], files, busy, noise: rng.bytes(large_size + page_size) }
}

fn Project.bytes(self, edit rng: Rng, size: Size) -> [u8] {
  from self

  start = rng.below(page_size)
  @noise[start..start + size]
}

fn Project.check_out(self) {
  for path in ["/build", "/scratch", "/var"] { logfs.make_directory(path) }
  for level in @levels {
    cores.each(threads, thread => {
      for n in thread..level.size by threads { logfs.make_directory(level[n]) }
    })
  }

  cores.each(threads, thread => {
    var rng = random.new(thread)
    for n in thread..file_count by threads {
      logfs.create(@files[n].path, @bytes(edit rng, @files[n].size))
    }

    logfs.create("/var/log{thread}")
    database = logfs.create("/var/database{thread}")
    for _ in 0..database_size / large_size { database.append(@bytes(edit rng, large_size)) }
  })
}

fn Project.work(self, thread: Int) {
  var rng = random.new(100 + thread), buffer = [u8(0); 4096]
  log = logfs.open("/var/log{thread}")
  database = logfs.open("/var/database{thread}")
  for _ in 0..calls_per_thread {
    file =
      @files[if rng.below(5) < 4 { @busy[rng.below(busy_count)] } else { rng.below(file_count) }]
    match rng.below(200) {
      0..70 => _ = logfs.load(file.path)
      70..85 => _ = logfs.kind_of(file.path)
      85..100 => _ = logfs.list(file.directory())
      100..130 => logfs.save(file.path, @bytes(edit rng, file.size))
      130..150 => log.append(@bytes(edit rng, rng.between(40, 200)))
      150..170 => {
        size = rng.between(16, 4096)
        offset = rng.below(database_size - size)
        if rng.chance(0.5) {
          _ = database.read(offset, edit buffer[..size])
        } else {
          database.write(offset, @bytes(edit rng, size))
        }
      }
      170..190 => {
        temporary = "{if rng.chance(0.5) { file.directory() } else { "/scratch" }}/.saving{thread}"
        logfs.create(temporary, @bytes(edit rng, file.size))
        logfs.rename(temporary, file.path)
      }
      else => {
        object = "/build/object{rng.below(object_count)}.o"
        logfs.remove(object) catch :missing {
          logfs.create(object, @bytes(edit rng, usual_size(edit rng))) catch :exists {}
        }
      }
    }
  }
}

fn Project.load_all(self) {
  cores.each(threads, thread => {
    for n in thread..file_count by threads {
      if logfs.load(@files[n].path).size != @files[n].size { panic("a file changed its size") }
    }
  })
}

table Phase    | title: Str {
  checkout     | "check out"
  calls        | "make the calls"
  mount_alone  | "mount, 1 thread"
  mount_shared | "mount, 4 threads"
  loads        | "load every file, twice"
}

type Stopwatch { last: MonotonicTime, totals: [Duration; 5] = [0s; 5] }

// Charges the time since the last lap to `phase`.
fn Stopwatch.lap(edit self, phase: Phase) {
  now = Clock.monotonic()
  @totals[Int(phase)] += now - replace(edit @last, now)
}

fn Project.spend_day(self, edit watch: Stopwatch) {
  logfs.format()
  with Volume = logfs.mount() {
    @check_out()
    watch.lap(:checkout)
    cores.each(threads, thread => @work(thread))
  }

  watch.lap(:calls)
  for (count, phase) in [(1, Phase.mount_alone), (threads, Phase.mount_shared)] {
    with Volume = logfs.mount(count) {
      watch.lap(phase)
      @load_all()
    }

    watch.lap(:loads)
  }
}

fn main() {
  days = Env.args().first()?.to_int() else 3
  project = plan_project()
  var watch = Stopwatch { last: Clock.monotonic() }
  var banks = memory.new(page_count)
  with Memory = edit banks {
    for _ in 0..days { project.spend_day(edit watch) }
  }

  for phase in Phase.all {
    Console.print("{phase.title.pad_end(24)}{(watch.totals[Int(phase)] / days).ms()} ms")
  }

  Console.print("{"a day".pad_end(24)}{watch.totals.sum(total => total.ms()) / days} ms")
  Console.print("{"lines flushed".pad_end(24)}{(memory.flushed_lines(banks) / days).with_commas()}")
}
