// Every call gets its turn, however long other threads stay busy.
//
// Tasks only switch when they wait. So a busy task here sleeps while it has something, and lets go
// and takes it again in one step, which is the worst that a real thread can do to a waiter.

import random { Rng }
import sim
import ../tests/helpers/races { Request }
import ../tests/helpers/recovery { check_mount }
import ../tests/helpers/samples { full_image, long_path, pages_for, pages_of_ones }
import ../tests/helpers/steps { attempt, attempt_batch }

// What a busy task has while it sleeps.
type Grip = reads(Text) | changes(Text) | hides(Text) | locks(Lock) | borrows

fn Grip.keep(self, time: Duration) fails Problem {
  match self {
    :reads(path) => inspect(link_at(path), _ => _ = tasks.sleep(time))
    :changes(path) | :hides(path) => {
      link = link_at(path)
      hold(link)
      if self is :hides(_) { Volume.hide(shard_of(link.home), link.home) }
      _ = tasks.sleep(time)
      release(link)
    }
    :locks(lock) => {
      take_lock(lock)
      _ = tasks.sleep(time)
      release_lock(lock)
    }
    :borrows => {
      pages = borrow_pages(reserved_pages)
      _ = tasks.sleep(time)
      settle(Surplus { pages, owed: reserved_pages })
    }
  }
}

// Returns why it was refused.
fn ask(request: Request) -> Problem? {
  {
    match request {
      :change(step) => return attempt(step)
      :batch(steps) => return attempt_batch(steps)?.problem
      :look_for(path) => _ = kind_of(path)
      :load(path) => _ = load(path)
      :list(path) => _ = list(path)
    }
  } catch problem {
    return problem
  }

  none
}

// In each round, a busy task keeps its grip for a while, and then goes through its routine.
data Busy { grip: Grip, routine: List<Request> = [] }

const most_rounds = 60

shared port Race = Progress { finish, is_finished }

type Progress { has_finished: Bool = false }

fn Progress.finish(edit self) { @has_finished = true }

fn Progress.is_finished(self) -> Bool { @has_finished }

fn Busy.go_on(self, time: Duration) {
  for _ in 0..most_rounds {
    if Race.is_finished() { return }
    @grip.keep(time) catch :missing { _ = tasks.sleep(time) }
    for request in @routine { expect ask(request) != :no_space }
  }

  expect Race.is_finished()
}

// The call has to succeed while the busy tasks are still going.
fn check_turn(busy: [Busy], call: Request) {
  with Race = Progress {} {
    tasks.each_index(busy.size + 1, n => if n < busy.size {
      busy[n].go_on(1s + 100ms * n)
    } else {
      _ = tasks.sleep(500ms)
      expect ask(call) is none
      Race.finish()
    })
  }

  check_mount()
}

fn set_up_files() {
  for path in ["/d", "/e"] { make_directory(path) }
  for path in ["/d/f", "/e/x"] { create(path, pages_of_ones(2)) }
}

fn random_grip(edit rng: Rng) -> Grip {
  directory: Text = ["/", "/d", "/e"][rng.below(3)]
  match rng.below(8) {
    0..2 => :reads("/d/f")
    2 => :changes("/d/f")
    3 => :changes(directory)
    4..6 => :hides(directory)
    else => :locks([Lock.journal, :tree, :gathering][rng.below(3)])
  }
}

fn random_call(edit rng: Rng) -> Request {
  match rng.below(13) {
    0 => :change(:write("/d/f", 0, [2]))
    1 => :change(:save("/d/f", pages_of_ones(30)))
    2 => :change(:resize("/d/f", 5))
    3 => :change(:save("/d/new", [2]))
    4 => :change(:remove("/d/f"))
    5 => :change(:remove_tree("/d"))
    6 => :change(:rename("/d/f", ["/d/g", "/e/g"][rng.below(2)]))
    7 => :change(:rename("/e/x", "/d/f"))
    8 => :change(:rename("/d", "/e/d"))
    9 => :batch([:append("/d/f", [2]), :remove("/e/x")])
    10 => :list("/d")
    11 => :look_for("/d/f")
    else => :load("/d/f")
  }
}

test "a call gets its turn at whatever busy threads keep using" (seed: u32) {
  var rng = random.new(seed)
  with Memory = memory.new(64) {
    format()
    with Volume = mount() {
      set_up_files()
      busy = List.filled_by(rng.between(1, 4), _ => Busy { grip: random_grip(edit rng) })
      check_turn(busy, random_call(edit rng))
    }
  }
}

test "a removal gets its turn at the reserve" {
  with Memory = memory.from_image(full_image()) else panic("whole pages") {
    with Volume = mount() {
      check_turn([Busy { grip: :borrows }], :change(:remove(long_path(0))))
    }
  }
}

// Lets go of a node and takes it again, so that the first in its queue wakes and finds it held.
fn pass_over(link: Link) {
  release(link)
  hold(link)
}

type Ending = canceled | stopped | abandoned | removed

test "a call that leaves a queue without its turn holds up nobody behind it" {
  ending = each(Ending.all)
  if ending == :stopped { sim.allow_panics(1) }
  with Memory = memory.new(20) {
    format()
    with Volume = mount() {
      file = create("/f")
      hold(file.link)
      tasks.each_index(3, n => match n {
        0 => match ending {
          :canceled => expect tasks.limit_waits(3s, () => file.size()) fails :canceled
          :stopped => expect tasks.isolated(
            () => tasks.all(
              () => file.size(),
              () => {
                _ = tasks.sleep(3s)
                panic("stopped")
              },
            )
          ) fails tasks.StopReport(_)
          :abandoned => expect file.size() fails :needs_mount
          :removed => remove("/f")
        }
        1 => {
          _ = tasks.sleep(1500ms)
          match ending {
            :canceled | :stopped => file.write(0, "x")
            :abandoned => expect file.write(0, "x") fails :needs_mount
            :removed => expect file.write(0, "x") fails :missing
          }
        }
        else => {
          _ = tasks.sleep(1s)
          pass_over(file.link)
          _ = tasks.sleep(3s)
          if ending == :abandoned { abandon_volume() } else { release(file.link) }
        }
      })
    }
  }
}

// The other task is first in the queue, and then keeps the directory as a long batch would.
test "a save that waits to look in a directory doesn't wait for its next holder" {
  with Memory = memory.new(20) {
    format()
    with Volume = mount() {
      create("/f")
      hold(root)
      Volume.hide(shard_of(root.home), root.home)
      tasks.each_index(3, n => match n {
        0 => Grip.changes("/").keep(1m)
        1 => {
          _ = tasks.sleep(1500ms)
          expect tasks.limit_waits(10s, () => save("/f", "saved")) succeeds
        }
        else => {
          _ = tasks.sleep(2s)
          pass_over(root)
          Volume.hide(shard_of(root.home), root.home)
          _ = tasks.sleep(1s)
          release(root)
        }
      })
    }
  }
}

const database_blocks = 80
const largest_change = 120

// A round of these uses up more room than a memory at its limit has to spare.
fn random_writer(edit rng: Rng, path: Str) -> Busy {
  routine = List.filled_by(rng.between(200, 300), _ => {
    Request.change(:write(path, rng.below(4 * database_blocks) * 1024, List.filled(1024, 2)))
  })

  Busy { grip: if rng.chance(0.5) { :changes(path) } else { :reads(path) }, routine }
}

// Each of these counts for no more than `largest_change`.
fn random_large_call(edit rng: Rng) -> Request {
  contents = pages_of_ones(largest_change - 4)
  match rng.below(5) {
    0 => :change(:save("/d/f", contents))
    1 => :change(:create("/d/new", contents))
    2 => :change(:append("/d/f", contents))
    3 => :batch([:save("/d/f", contents)])
    else => :batch(List.filled_by(90, n => Step.create("/d/{n.zero_pad(255)}", [1])))
  }
}

test "within the limit, a call gets its room however busy threads keep using it up" (seed: u32) {
  set_time_limit(120s)
  var rng = random.new(seed)
  paths = List.filled_by(rng.between(1, 3), n => "/db{n}")

  // Each writer counts for its file, its write, and 16 pages as a further thread.
  count = 10 + largest_change + paths.size * (1 + database_blocks + 1 + 16)
  with Memory = memory.new(pages_for(count)) {
    format()
    with Volume = mount() {
      set_up_files()
      for path in paths { create(path, pages_of_ones(database_blocks)) }
      var busy = paths.map(path => random_writer(edit rng, path))
      for request in busy.flat_map(writer => writer.routine) { expect ask(request) is none }
      if rng.chance(0.7) { busy.push(Busy { grip: random_grip(edit rng) }) }
      check_turn(busy, random_large_call(edit rng))
    }
  }
}

fn set_up_twins() {
  for top in ["/d", "/e"] {
    for path in [top, "{top}/sub"] { make_directory(path) }
    create("{top}/f", pages_of_ones(2))
  }

  create("/x")
}

// Each of these leaves a /d/f and a /d/sub at every moment, but not the same ones.
fn random_replacer(edit rng: Rng) -> Busy {
  path: Text = ["/d", "/d/f", "/d/sub"][rng.below(3)]
  routine: List<Request> = match rng.below(4) {
    0 => [:batch([:rename("/d", "/t"), :rename("/e", "/d"), :rename("/t", "/e")])]
    1 => [
      :batch([
        :remove_tree("/d"),
        :make_directory("/d"),
        :make_directory("/d/sub"),
        :create("/d/f", []),
      ]),
    ]
    2 => [:change(:make_directory("/new")), :change(:rename("/new", "/d/sub"))]
    else => [:change(:create("/next", [3])), :change(:rename("/next", "/d/f"))]
  }

  is_hidden = path != "/d/f" and rng.chance(0.3)
  Busy { grip: if is_hidden { :hides(path) } else { :changes(path) }, routine }
}

fn random_call_by_path(edit rng: Rng) -> Request {
  match rng.below(12) {
    0 => :change(:save("/d/f", pages_of_ones(3)))
    1 => :change(:save("/d/sub/new", pages_of_ones(3)))
    2 => :change(:make_directory("/d/sub/new"))
    3 => :change(:remove("/d/f"))
    4 => :change(:remove_tree("/d/sub"))
    5 => :change(:rename("/d/f", "/d/g"))
    6 => :change(:rename("/d/f", "/d/sub/g"))
    7 => :change(:rename("/x", "/d/sub/g"))
    8 => :change(:rename("/d/sub", "/g"))
    9 => :list("/d/sub")
    10 => :look_for("/d/sub/new")
    else => :load("/d/f")
  }
}

test "a call gets its turn however busy threads keep replacing what its path leads to" (seed: u32) {
  var rng = random.new(seed)
  with Memory = memory.new(64) {
    format()
    with Volume = mount() {
      set_up_twins()
      busy = List.filled_by(rng.between(1, 3), _ => random_replacer(edit rng))
      check_turn(busy, random_call_by_path(edit rng))
    }
  }
}

// These make, move and remove directories in /e, with the names that are on the call's path or with
// thousands of others.
fn take_names_elsewhere(seed: u32) {
  var rng = random.new(seed)
  if rng.chance(0.1) {
    batch([:make_directory("/e/0")])
    for n in 0..5000 { batch([:rename("/e/{n}", "/e/{n + 1}")]) }
  }

  for _ in 0..rng.between(1, 6) {
    (from, to) = (["d", "sub", "f"][rng.below(3)], ["d", "sub", "g"][rng.below(3)])
    _ = attempt_batch(match rng.below(3) {
      0 => [:rename("/e/{from}", "/e/{to}")]
      1 => [:remove_tree("/e/{from}"), :make_directory("/e/{to}")]
      else => [:make_directory("/e/{to}")]
    })
  }
}

// The call is kept waiting at its file or directory meanwhile. After that a batch keeps its turn.
test "batches that don't touch a call neither make it start again nor keep it waiting" (seed: u32) {
  (path, call) = [
    ("/d/f", Request.change(:save("/d/f", [2]))),
    ("/d/f", Request.load("/d/f")),
    ("/d/sub", Request.change(:create("/d/sub/new", pages_of_ones(3)))),
    ("/d/sub", Request.change(:rename("/d/f", "/d/sub/g"))),
    ("/d/sub", Request.list("/d/sub")),
    ("/d/sub", Request.look_for("/d/sub/new")),
  ][seed % 6]

  with Memory = memory.new(64) {
    format()
    with Volume = mount() {
      set_up_twins()
      link = link_at(path)
      hold(link)
      if call is :list(_) | :look_for(_) { Volume.hide(shard_of(link.home), link.home) }
      tasks.each_index(2, n => if n == 0 {
        expect tasks.limit_waits(1m, () => ask(call)) is none
      } else {
        _ = tasks.sleep(1s)
        take_names_elsewhere(seed)
        take_lock(:tree)
        hold(root)
        paths_followed = Volume.recall.calls.size
        release(link)
        _ = tasks.sleep(2m)
        expect Volume.recall.calls.size == paths_followed
      })
    }
  }
}
