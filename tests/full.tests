import clock { FakeRandom }
import cores
import logfs { Volume }
import random
import sim
import logfs/memory { Memory, page_size }
import ./helpers/drawing { random_step }
import ./helpers/recovery { check_mount }
import ./helpers/steps { attempt, current_tree }
import ./model { Step, Tree }

with Memory = memory.new(300)

fn long_name(n: Int) -> Text { "{n}".pad_start(255, 'n') }

// Takes every free page, with empty files.
fn fill_up() {
  for n in logfs.list("/filler").size..1000 {
    logfs.create("/filler/{n}") catch :no_space { return }
  }
}

test "a file can be removed however full the memory is" {
  logfs.format()
  with Volume = logfs.mount() {
    logfs.make_directory("/filler")
    for n in 0..100 { logfs.create(long_name(n)) }
    for n in 0..100 {
      fill_up()
      logfs.remove(long_name(n))
    }

    expect logfs.list("/") == ["filler"]
  }
}

// The long names take the root's log onto new pages, which have to come from the reserve.
test "a tree can be removed however full the memory is" {
  logfs.format()
  with Volume = logfs.mount() {
    logfs.make_directory("/filler")
    for n in 0..60 {
      logfs.make_directory(long_name(n))
      logfs.make_directory("{long_name(n)}/d")
      logfs.create("{long_name(n)}/d/f")
    }

    for n in 0..60 {
      fill_up()
      logfs.remove_tree(long_name(n))
      check_mount()
    }

    expect logfs.list("/") == ["filler"]
  }
}

test "a file can be cut by a page however full the memory is" {
  logfs.format()
  with Volume = logfs.mount() {
    logfs.make_directory("/filler")
    file = logfs.create("/big", List.filled(200 * page_size, u8(1)))
    for pages in reverse 0..200 {
      fill_up()
      file.resize(pages * page_size)
    }

    expect file.size() == 0
  }
}

test "a step that finds no room changes nothing, and costs no space" (seed: u32) {
  var rng = random.new(seed), tree = Tree {}
  with Memory = memory.new(18) {
    logfs.format()
    with Volume = logfs.mount() {
      for _ in 0..150 {
        step = random_step(edit rng, tree)
        problem = attempt(step)
        if problem == :no_space {
          expect step is not (:remove(_) | :remove_tree(_))
        } else {
          expect problem == tree.attempt(step)
        }

        expect current_tree() == tree
        check_mount()
      }
    }
  }
}

// Its flushes are slow, so that many changes are under way at once.
type Slow {}

Slow is Memory {
  forward page_count, load, store

  fn flush(self, page: Int, at: Int, size: Int) {
    Sim.delay(1000)
    Memory.flush(page, at, size)
  }
}

// One more than the reserve has pages.
const remover_count = 9

// Each directory's log exactly fills its home page, so each removal needs a page of the reserve.
fn image_with_full_directories() -> List<u8> {
  with Memory = memory.new(2 * remover_count + 11), Random = FakeRandom.new() {
    logfs.format()
    with Volume = logfs.mount() {
      logfs.make_directory("/filler")
      for d in 0..remover_count {
        logfs.make_directory("/{d}")
        logfs.create("/{d}/{long_name(0)}")
        for n in 0..7 {
          logfs.rename("/{d}/{long_name(n)}", "/{d}/{long_name(n + 1)}")
        }
      }

      fill_up()
    }

    memory.image()
  }
}

test "a file can be removed while more threads are removing than the reserve has pages" {
  image = sim.cached("full directories", () => image_with_full_directories() catch problem {
    panic("{problem}")
  })

  with Memory = memory.from_image(image) else panic("an image is whole pages") {
    with Volume = logfs.mount() {
      with Memory = Slow {} {
        paths = List.filled_by(remover_count, d => "/{d}/{long_name(7)}")
        simulate(only: [], () => cores.each(remover_count, d => logfs.remove(paths[d])))
      }

      expect logfs.free_pages() == remover_count
      check_mount()
    }
  }
}

// Each shard has two or three pages, so the write gets some before it finds that it won't fit.
test "a write that's far too large costs no space" {
  with Memory = memory.new(700) {
    logfs.format()
    with Volume = logfs.mount() {
      file = logfs.create("/f")
      free = logfs.free_pages()
      expect file.write(0, List.filled(800 * page_size, u8(1))) fails :no_space
      expect logfs.free_pages() == free
    }
  }
}

// Seven patches would fit in two pages if they could be split, so compaction finds out late that it
// needs a third.
test "a compaction that runs out of room partway changes nothing, and costs no space" {
  var tree = Tree {}
  with Memory = memory.new(each(14..21)) {
    logfs.format()
    with Volume = logfs.mount() {
      for n in 0..24 {
        step: Step = if n == 0 {
          :create("/f", [])
        } else {
          :write("/f", n % 7 * 2 * page_size + 1, [u8(n); 1024])
        }

        problem = attempt(step)
        if problem != :no_space { expect problem == tree.attempt(step) }
        expect current_tree() == tree
        check_mount()
      }
    }
  }
}

const record_count = 400

// Records are names in the root, or else small writes that each have a block of one file.
data Records { are_names: Bool, size: Size }

fn Records.name(self, n: Int) -> Text { "{n}".pad_start(@size, 'n') }

// Each round replaces every record, and so adds about as much to the log as is live.
fn Records.step(self, n: Int) -> Step {
  if not @are_names {
    return :write("/f", n % record_count * page_size + 1, List.filled(@size, 1))
  }

  if n < record_count { :create(@name(n), []) } else { :rename(@name(n - record_count), @name(n)) }
}

// What three rounds allocate, in a memory whose logs can have `room` pages.
fn Records.cost(self, room: Size) -> Int {
  steps = List.filled_by(3 * record_count, n => @step(n))
  with Memory = memory.new(11 + room + if @are_names { record_count } else { 0 }) {
    logfs.format()
    with Volume = logfs.mount() {
      logfs.create("/f")
      sim.bytes_allocated(() => for step in steps { _ = attempt(step) })
    }
  }
}

// Copying a log allocates, so this counts the work. A log is due for compaction at twice its live
// size, and the rest of the room runs from none to enough.
test "changes take little more work however short of room their compaction is" (seed: u32) {
  var rng = random.new(seed)
  are_names = rng.chance(0.3)
  records = Records {
    are_names,
    size: if are_names { rng.between(4, 255) } else { rng.between(1, 1024) },
  }

  live_pages = (record_count * (16 + records.size)).ceil_div(page_size)
  room = rng.between(2 * live_pages, 4 * live_pages)
  expect records.cost(room) <= 3 * records.cost(8 * live_pages + 8)
}
