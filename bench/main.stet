// Times each operation on one thread and on all of them, and then recovery, in 2 GiB of memory.

import cores
import logfs { File, Problem, Volume }
import logfs/memory { Bank, Memory, page_size }

const page_count = 1 << 19
const small = [u8(1); 16]
const record = [u8(2); 64]
const page = [u8(3); page_size]

// Each thread works in a directory of its own, on a file of 16 MiB.
const file_pages = 4096

table Job       | title: Str           | count: Int {
  overwrite     | "overwrite 16 bytes" | 1_000_000
  scatter       | "scatter 16 bytes"   | 1_000_000
  append        | "append 64 bytes"    | 1_000_000
  write_page    | "write 4 KiB"        | 300_000
  read_page     | "read 4 KiB"         | 1_000_000
  save          | "save 64 bytes"      | 1_000_000
  create        | "create"             | 50_000
  create_shared | "create, one parent" | 50_000
  create_remove | "create and remove"  | 300_000
  rename        | "rename"             | 300_000
  move          | "rename across"      | 300_000
}

fn work(job: Job, thread: Int) {
  path = "/{thread}/file"
  other = if job == :move { "/{thread}/sub/file" } else { "/{thread}/other" }
  file = logfs.open(path)
  var buffer = page
  for n in 0..job.count {
    somewhere = n * 2_654_435_761 % (file_pages * 256) * 16
    match job {
      :overwrite => file.write(0, small)
      :scatter => file.write(somewhere, small)
      :append => file.append(record)
      :write_page => file.write(n * 61 % file_pages * page_size, page)
      :read_page => _ = file.read(n * 61 % file_pages * page_size, edit buffer)
      :save => logfs.save(other, record)
      :create => logfs.create("/{thread}/{n}")
      :create_shared => logfs.create("/{thread}-{n}")
      :create_remove => {
        logfs.create(other)
        logfs.remove(other)
      }
      :rename | :move => if n % 2 == 0 {
        logfs.rename(path, other)
      } else {
        logfs.rename(other, path)
      }
    }
  }
}

// Returns the operations done in a second, and the lines flushed for each.
fn measure(edit banks: List<Bank>, job: Job, threads: Int) -> (F64, F64) {
  var volume = with Memory = edit banks {
    logfs.format()
    with Volume = logfs.mount() {
      for thread in 0..threads {
        for path in ["/{thread}", "/{thread}/sub"] { logfs.make_directory(path) }
        logfs.create("/{thread}/file", List.filled(file_pages * page_size, u8(9)))
      }
    }

    logfs.mount()
  }

  before = memory.flushed_lines(banks)
  start = Clock.monotonic()
  with Memory = edit banks, Volume = edit volume {
    cores.each(threads, thread => work(job, thread))
  }

  seconds = (Clock.monotonic() - start).float_seconds()
  count = F64(job.count * threads)
  (count / seconds, F64(memory.flushed_lines(banks) - before) / count)
}

fn time_recovery(threads: Int) {
  logfs.format()
  with Volume = logfs.mount() {
    for directory in 0..400 {
      logfs.make_directory("/{directory}")
      for n in 0..500 {
        file = logfs.create("/{directory}/{n}", page)
        for patch in 0..10 { file.write(patch * 100, small) }
      }
    }
  }

  for count in [1, threads] {
    start = Clock.monotonic()
    with Volume = logfs.mount(count) {
      Console.print(
        "recover 200,000 files, threads = {count}: {(Clock.monotonic() - start).ms()} ms"
      )
    }
  }
}

fn column(number: F64) -> Text { number.to_fixed(2).pad_start(12) }

fn main() {
  threads = min(cores.count(), 8)  // More wouldn't all have room.
  var banks = memory.new(page_count)

  // The operating system only supplies a page when it's first written, and that isn't to be timed.
  with Memory = edit banks {
    for n in 0..page_count { Memory.store(n, 0, small) }
  }

  Console.print("millions a second       1 thread   {threads} threads     flushes")
  for job in Job.all {
    (alone, flushes) = measure(edit banks, job, 1)
    (together, _) = measure(edit banks, job, threads)
    Console.print(
      "{job.title.pad_end(20)}{column(alone / 1e6)}{column(together / 1e6)}{column(flushes)}"
    )
  }

  with Memory = edit banks { time_recovery(threads) }
}
