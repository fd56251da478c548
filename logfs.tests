import cores
import random
import sim
import ./crashes { History }
import ./tests/helpers/drawing { random_batch, random_file_step, random_step }
import ./tests/helpers/recovery { check_mount, check_power_failure, recover }
import ./tests/helpers/samples { full_image, long_path }
import ./tests/helpers/steps { attempt, attempt_batch, current_tree }
import ./tests/model { Tree }
import ./tests/survey { survey }

test "only formatted memory can be mounted" {
  with Memory = memory.new(each(0, 1, 20)) { expect mount() fails :not_formatted }
  with Memory = memory.new(9) { expect format() fails :no_space }
  with Memory = memory.new(20) {
    format()
    with Volume = mount() { expect free_pages() == 10 }
  }
}

test "a crash while formatting leaves the old file system, the new one or none" {
  with Memory, History = crashes.new(20) {
    format()
    with Volume = mount() { create("/old") }
    before = memory.image()
    History.forget()
    format()
    for step in 0..=History.steps() {
      image = History.image_after(step, each(crashes.Unflushed.lost, :kept))
      with Memory = memory.from_image(image) else panic("whole pages") {
        with Volume = (mount() catch :not_formatted { continue }) {
          expect list("/") == if image == before { ["old"] } else { [] }
        }
      }
    }

    with Volume = mount() { expect list("/").is_empty() }
  }
}

fn allocated(shard: Int, count: Size) -> List<Page> fails Problem {
  var pages = List.filled(count, Page(0)), aside = List<Page>()
  allocate(shard, false, edit pages, edit aside)
  pages
}

test "one shard can take every page but the reserve, and none twice" (counts: List<u8>, shard: u8) {
  with Memory = memory.new(300) {
    format()
    with Volume = mount() {
      var taken = Set<Page>()
      for count in counts + [1] {
        free = free_pages()
        if count > free {
          expect allocated(shard, count) fails :no_space
        } else {
          taken.extend(allocated(shard, count))
          expect free_pages() == free - count
        }
      }

      taken.extend(allocated(shard, free_pages()))
      expect borrow_pages(reserved_pages + 1) fails :no_space
      taken.extend(borrow_pages(reserved_pages))
      expect taken == Set.of(List.filled_by(298, n => Page(n + 2)))
    }
  }
}

// Each page has to be free or in one node, and the nodes' pages have to be those of their logs.
fn check_owners(shards: [Shard]) {
  var used: List<Page> = [0], free = List<Page>()
  expect shards.all(shard => shard.queues.waiting.is_empty() and shard.contents is not :lock(:held))
  tables = shards[..shard_count].map(shard => shard.contents.as_nodes())
  reserve = shards[reserve_shard].contents.as_reserve()
  free.extend(reserve.free)
  for n, nodes in tables {
    expect nodes.hidden_names.is_empty() and nodes.slots.all(slot => slot.holders == 0)
    free.extend(nodes.pool.free + nodes.pool.borrowed)
    for place, slot in nodes.slots {
      if slot.node is not :vacant { used.push(Page(place * shard_count + n)) }
      slot.node.add_pages(edit used)
    }
  }

  expect used.map(page => Int(page)).sorted() == survey().pages.sorted()
  expect (used + free).sorted() == List.filled_by(Memory.page_count(0), n => Page(n))

  // The reserve and the counts of waste are just what the nodes call for.
  all = tables.flat_map(nodes => nodes.slots.map(slot => slot.node.upkeep()))
  expect reserve.free.size == reserved_pages + all.sum(node => node.kept)
  expect tables.sum(nodes => nodes.wasted) - reserve.recovered == all.sum(node => node.waste)
  expect tables.sum(nodes => nodes.wasteful.size) == all.count(node => node.waste > 0)
}

// The smaller memory is often full, so changes there fail partway, or use the reserve.
test "every page has exactly one owner, after each change and each mount" (seed: u32) {
  var rng = random.new(seed), tree = Tree {}
  with Memory = memory.new(if seed % 2 == 0 { 24 } else { 300 }) {
    format()
    for _ in 0..3 {
      var shards = mount()
      check_owners(shards)
      for n in 0..50 {
        step = if n % 2 == 0 {
          random_step(edit rng, tree)
        } else {
          random_file_step(edit rng, "/a")
        }

        problem = with Volume = edit shards { attempt(step) }
        if problem != :no_space { expect problem == tree.attempt(step) }
        check_owners(shards)
      }
    }
  }
}

test "and after each batch, even one that runs out of room partway" (seed: u32) {
  var rng = random.new(seed), tree = Tree {}
  with Memory = memory.new(if seed % 2 == 0 { 30 } else { 300 }) {
    format()
    var shards = mount()
    for _ in 0..40 {
      steps = random_batch(edit rng, tree, 10)
      refusal = with Volume = edit shards { attempt_batch(steps) }
      if refusal != (Refusal { problem: :no_space, step: none }) {
        expect refusal == tree.attempt_batch(steps)
      }

      check_owners(shards)
      expect survey().tree == tree
    }
  }
}

fn log_bytes(link: Link) -> Int {
  runs = logs.read(link.home, Memory.page_count(0)) else panic("the log is sound")
  runs.sum(run => run.at + run.bytes.size - max(run.at, logs.first_entry_at))
}

fn live_bytes(link: Link) -> Int {
  if link.kind == :file {
    return inspect(link, held => held.file.with_index(link.home).index.log_bytes())
  }

  Volume.live_entries(shard_of(link.home), link.home).size
}

// This compacts logs that aren't mostly dead too, so that it meets every kind of content.
test "compacting a log never changes what it describes, even in a crash" (seed: u32) {
  var rng = random.new(seed), tree = Tree {}
  with Memory, History = crashes.new(120) {
    format()
    with Volume = mount() {
      for _ in 0..60 {
        step = random_step(edit rng, tree)
        expect attempt(step) == tree.attempt(step)
      }

      for path in tree.items.keys() + ["/"] {
        History.forget()
        link = if kind_of(path) == :file { open(path).link } else { find_directory(path).directory }
        transact(change => change.rewrite(link, change.hold_either(link)))
        expect current_tree() == tree
        for at in 0..=History.steps() {
          expect recover(History.image_after(at, :torn(seed))).tree == tree
        }

        check_power_failure()
        expect log_bytes(link) <= 2 * live_bytes(link)
      }
    }
  }
}

test "a file that's being changed holds up only those who want that file" {
  with Memory = memory.new(20) {
    format()
    with Volume = mount() {
      busy = create("/busy", "old")
      create("/other")
      hold(busy.link)

      save("/other", "saved")
      create("/third")
      expect list("/") == ["busy", "other", "third"]
      expect tasks.limit_waits(1s, () => save("/busy", "new")) fails :canceled
      expect tasks.limit_waits(1s, () => rename("/busy", "/moved")) fails :canceled

      release(busy.link)
      rename("/busy", "/moved")
      expect load("/moved") == "old".bytes
    }
  }
}

test "readers share a file with each other, but not with a change, which they don't starve" {
  with Memory = memory.new(20) {
    format()
    with Volume = mount() {
      link = create("/f").link
      expect Volume.try_hold_file(shard_of(link.home), link, :reading, none) is :done(_)
      expect Volume.try_hold_file(shard_of(link.home), link, :reading, none) is :done(_)
      expect Volume.try_hold_file(shard_of(link.home), link, :changing, none) is :busy
      _waiter = join_queue(:node(link.home), :holder)
      expect Volume.try_hold_file(shard_of(link.home), link, :reading, none) is :busy
      for _ in 0..2 { release(link) }
      expect Volume.try_hold_file(shard_of(link.home), link, :changing, none) is :done(_)
      expect Volume.try_hold_file(shard_of(link.home), link, :reading, none) is :busy
    }
  }
}

test "the known paths don't grow without end" {
  (count, size) = each((300, 60_000), (max_path_count + 5, 6))
  var paths = KnownPaths {}
  for n in 0..count { paths.remember("{n}".pad_start(size), root, 0) }
  expect paths.links.size() < count and paths.links.live_bytes() < max_path_bytes + 2 * size
  expect paths.recall("{count - 1}".pad_start(size)) == :known(root, 0)
}

fn free_counts() -> List<Size> {
  List.filled_by(shard_count, shard => Volume.free_count(shard))
}

test "a large file is dealt out among the shards, and its pages go back to them" {
  with Memory = memory.new(shard_count * 50) {
    format()
    with Volume = mount() {
      before = free_counts()
      save("/large", List.filled(100 * page_size, u8(1)))
      expect free_counts().all(count => count >= 50 - 2 - run_size)
      remove("/large")
      expect free_counts() == before
    }
  }
}

// A node, or else the journal, is held for longer than anyone would spin.
test "calls that have gone to sleep are woken when their nodes are released" {
  with Memory = memory.new(20) {
    format()
    with Volume = mount() {
      for path in ["/a", "/b"] { make_directory(path) }
      file = create("/a/f", "old")
      node: Link? =
        each(some(find_directory("/a").directory), find_directory("/b").directory, file.link, none)
      if node is some(held) {
        hold(held)
        if held.kind == :directory { Volume.hide(shard_of(held.home), held.home) }
      } else {
        take_lock(:journal)
      }

      tasks.each_index(5, n => match n {
        0 => rename("/a/f", "/b/f")
        1 => _ = file.append("er")
        2 => _ = (kind_of("/a/f"), list("/b"))
        3 => _ = create("/b/g")
        else => {
          _ = tasks.sleep(1s)
          if node is some(held) { release(held) } else { release_lock(:journal) }
        }
      })

      expect list("/a").is_empty() and load("/b/f") == "older".bytes
    }
  }
}

test "overwriting a large file doesn't drain its shard" {
  with Memory = memory.new(shard_count * 20) {
    format()
    with Volume = mount() {
      file = create("/large", List.filled(100 * page_size, u8(1)))
      own = shard_of(file.link.home)
      before = Volume.free_count(own)
      for n in 0..100 {
        file.write(n * page_size, [u8(2); page_size])
        next = allocated(own, 1)
        expect shard_of(next[0]) == own
        give_back(next)
      }

      expect Volume.free_count(own) >= before - 1
    }
  }
}

// Tasks only switch when they wait, so the rename comes between the others' lookups and their
// holds.
test "a save or a load notices that its file was renamed while it waited" {
  with Memory = memory.new(20) {
    format()
    with Volume = mount() {
      file = create("/x", "old")
      for _ in 0..each(0, 127, 128) {
        rename("/x", "/y")
        rename("/y", "/x")
      }

      hold(file.link)
      tasks.each_index(3, n => match n {
        0 => save("/x", "new")
        1 => expect (load("/x") catch :missing { copy "new".bytes }) == "new".bytes
        else => {
          _ = tasks.sleep(1s)
          release(file.link)
          rename("/x", "/y")
        }
      })

      expect load("/x") == "new".bytes and load("/y") == "old".bytes and open("/y") == file
    }
  }
}

// The call finds the old /d and waits for it. If that's hidden, even a look in it has to wait.
test "a call whose directory is replaced while it waits acts in the new one" {
  is_hidden = each(true, false)
  step =
    each(Step.create("/d/x", []), :save("/d/x", []), :make_directory("/d/x"), :rename("/f", "/d/x"))
  with Memory = memory.new(20) {
    format()
    with Volume = mount() {
      for path in ["/d", "/new"] { make_directory(path) }
      create("/f")
      old_one = find_directory("/d").directory
      hold(old_one)
      if is_hidden { Volume.hide(shard_of(old_one.home), old_one.home) }
      tasks.each_index(3, n => match n {
        0 => expect attempt(step) is none
        1 => expect list("/d").all(name => name == "x")
        else => {
          _ = tasks.sleep(1s)
          release(old_one)
          rename("/new", "/d")
        }
      })

      expect list("/d") == ["x"]
      check_mount()
    }
  }
}

test "only a rename between directories waits for the journal" {
  with Memory = memory.new(20) {
    format()
    with Volume = mount() {
      make_directory("/d")
      create("/x")
      take_lock(:journal)
      rename("/x", "/y")
      expect tasks.limit_waits(1s, () => rename("/y", "/d/y")) fails :canceled
      release_lock(:journal)
      rename("/y", "/d/y")
    }
  }
}

// It has just the pages that are always kept, and none is lent.
fn check_reserve_is_whole() {
  expect Volume.try_borrow(reserve_shard, reserved_pages + 1, none) is :refused(:no_space)
  settle(Surplus {
    pages: tasks.limit_waits(0s, () => borrow_pages(reserved_pages)),
    owed: reserved_pages,
  })
}

// Some of the removals need a page for the root's log, while the others take any that's freed.
test "the reserve is made whole, however threads race for the last pages" {
  image = sim.cached("full", () => full_image() catch problem { panic("{problem}") })
  with Memory = memory.from_image(image) else panic("whole pages") {
    with Volume = mount() {
      simulate(
        only: [],
        () => cores.each(
          3,
          thread => for n in 0..3 {
            if thread < 2 {
              remove(long_path(thread * 3 + n))
            } else {
              create("/filler/late{n}") catch :no_space {}
            }
          },
        ),
      )

      check_reserve_is_whole()
      check_mount()
    }
  }
}

test "a removal that finds all of the reserve lent waits for a page, or for the volume's end" {
  is_repaid = each(true, false)
  with Memory = memory.from_image(full_image()) else panic("whole pages") {
    with Volume = mount() {
      lent = borrow_pages(reserved_pages)
      tasks.each_index(2, n => if n == 1 {
        _ = tasks.sleep(1s)
        if is_repaid {
          settle(Surplus { pages: lent, owed: reserved_pages })
        } else {
          abandon_volume()
        }
      } else if is_repaid {
        remove(long_path(0))
        check_reserve_is_whole()
      } else {
        expect remove(long_path(0)) fails :needs_mount
      })
    }
  }
}

// This is a cache that drops its oldest file whenever it runs out of room.
test "a directory in a full memory is reclaimed, and isn't copied at each change" {
  with Memory = memory.new(60) {
    format()
    with Volume = mount() {
      var next = 0, oldest = 0
      while next < 100 {
        create("{next}".pad_start(255, 'n')) catch :no_space {
          remove("{oldest}".pad_start(255, 'n'))
          oldest += 1
          continue
        }

        next += 1
      }

      expect not Volume.is_mostly_dead(shard_of(root.home), root.home)
      expect Volume.live_entries.calls.size <= 2
    }
  }
}

// What's kept for a file that's 300 patches of 1 KiB.
const kept_for_patches = 95

// Three patches fit in a page, so the live ones need 100 pages. Their bytes alone would fit in 77.
test "a file whose compaction runs out of room partway isn't copied at each change" {
  count = 300
  with Memory = memory.new(10 + kept_for_patches + 299) {
    format()
    with Volume = mount() {
      file = create("/f")
      for n in 0..count * 3 - 10 { file.write(n % count * page_size + 1, [u8(1); 1024]) }
      expect Volume.is_mostly_dead(shard_of(file.link.home), file.link.home)
      expect Memory.load.calls.size <= 10 * count
    }
  }
}

test "a compaction that has run out of room partway is done once there's enough" {
  count = 300
  with Memory = memory.new(10 + kept_for_patches + 299 + 21) {
    format()
    with Volume = mount() {
      create("/filler", List.filled(20 * page_size, u8(1)))
      file = create("/f")
      for n in 0..count * 2 + 30 { file.write(n % count * page_size + 1, [u8(1); 1024]) }
      expect Volume.room_to_compact(shard_of(file.link.home), file.link.home).margin > 0

      remove("/filler")
      file.write(1, [u8(1); 1024])
      expect free_pages() == 299 + 21 - 1 - 100
      expect Volume.room_to_compact(shard_of(file.link.home), file.link.home).margin == 0
    }
  }
}

test "a call that needs room only waits for a file in use if no other has any to give" {
  with Memory = memory.new(10 + 2 * 6) {
    format()
    with Volume = mount() {
      files = ["/busy", "/idle"].map(path => create(path, [u8(1); 4 * page_size]))
      for file in files {
        for n in 0..4 { file.write(n * page_size, [u8(2); 1024]) }
      }

      expect free_pages() == 0
      hold(files[0].link)
      create("/first")
      expect tasks.limit_waits(1s, () => create("/second")) fails :canceled
      release(files[0].link)
      create("/second")
      expect create("/third") fails :no_space
    }
  }
}

// Another thread could be refused while those pages were in the reserve.
test "a write that's far too large has no room kept for it, even for a moment" {
  with Memory = memory.new(20) {
    format()
    with Volume = mount() {
      expect create("/f", List.filled(2000 * page_size, u8(1))) fails :no_space
      expect Volume.keep.calls.is_empty()
    }
  }
}

test "a rehearsal refuses just what the model does, and stores nothing" (seed: u32) {
  var rng = random.new(seed), tree = Tree {}
  with Memory = memory.new(150) {
    format()
    with Volume = mount() {
      for _ in 0..30 {
        step = random_step(edit rng, tree)
        expect attempt(step) == tree.attempt(step)
      }

      before = memory.image()
      var overlay = Overlay {}
      overlay.begin()
      for step in random_batch(edit rng, tree, 60) {
        if tree.attempt(step) is some(problem) {
          expect overlay.take_step(step) fails problem
        } else {
          overlay.take_step(step)
        }
      }

      for path, item in tree.items {
        if item is :file(contents) {
          overlay.take_step(:check_size(path, contents.size))
          overlay.take_step(:check_bytes(path, 0, contents))
        }
      }

      overlay.release()
      expect memory.image() == before
      create("/afterward")
    }
  }
}

// The batch doesn't touch the file that the calls are waiting for.
test "a call whose directory a batch swaps while it waits acts in the new one" {
  with Memory = memory.new(20) {
    format()
    with Volume = mount() {
      for path in ["/live", "/staged"] { make_directory(path) }
      file = create("/live/v", "old")
      create("/staged/v", "new")
      hold(file.link)
      tasks.each_index(3, n => match n {
        0 => expect load("/live/v") != "old".bytes
        1 => save("/live/v", "saved")
        else => {
          _ = tasks.sleep(1s)
          batch([:rename("/live", "/old"), :rename("/staged", "/live")])
          release(file.link)
        }
      })

      expect load("/old/v") == "old".bytes and load("/live/v") == "saved".bytes
    }
  }
}

// Each call has found the old /live/d, and has to wait to look in it or to hold it.
test "so does every other kind of call" {
  step = each(
    Step.create("/live/d/x", []),
    :make_directory("/live/d/x"),
    :remove("/live/d/v"),
    :rename("/live/d/v", "/live/d/x"),
    :rename("/live/d/v", "/t/x"),
    :rename("/f", "/live/d/x"),
  )

  is_hidden = step is not :rename(_, "/t/x") and each(true, false)
  with Memory = memory.new(30) {
    format()
    with Volume = mount() {
      for path in ["/live", "/live/d", "/staged", "/staged/d", "/t"] { make_directory(path) }
      for path in ["/f", "/live/d/v", "/staged/d/v", "/staged/d/new"] { create(path) }
      swap: List<Step> = [:rename("/live", "/old"), :rename("/staged", "/live")]
      var tree = current_tree()
      expect tree.attempt_batch(swap + [step]) is none

      // A rename that waits for its source holds the tree, so that one waits for its target
      // instead.
      held = find_directory(if step is :rename(_, "/t/x") { "/t" } else { "/live/d" }).directory
      hold(held)
      if is_hidden { Volume.hide(shard_of(held.home), held.home) }
      tasks.each_index(4, n => match n {
        0 => expect attempt(step) is none
        1 => expect list("/live/d").has("new") == is_hidden
        2 => expect (kind_of("/live/d/new") == :file) == is_hidden
        else => {
          _ = tasks.sleep(1s)
          batch(swap)
          release(held)
        }
      })

      expect current_tree() == tree
    }
  }
}

test "a path is only stale once a batch has moved or removed one of its own directories" {
  with Memory = memory.new(20) {
    format()
    with Volume = mount() {
      for path in ["/a", "/a/live", "/a/live/b", "/a/lively", "/live"] { make_directory(path) }
      (lead, beside) = (find_directory("/a//live/b"), find_directory("/a/lively"))
      batch([:rename("/live", "/a/live/b/a")])
      expect not lead.is_stale()

      match each(0..3) {
        0 => batch([:rename("/a/live", "/live")])
        1 => batch([
          :remove_tree("/a/live"),
          :make_directory("/a/live"),
          :make_directory("/a/live/b"),
        ])
        else => {
          batch([:rename("/a/live", "/live")])
          batch([:rename("/live", "/a/live")])
          expect not find_directory("/a/live/b").is_stale()
        }
      }

      expect lead.is_stale() and not beside.is_stale()
    }
  }
}

// The batch has all of its nodes by the time that it waits for the journal.
test "a batch holds up no save to a file that it doesn't touch, and can be canceled" {
  with Memory = memory.new(30) {
    format()
    with Volume = mount() {
      make_directory("/d")
      for path in ["/d/touched", "/d/other", "/other"] { create(path, "old") }
      steps: List<Step> = [
        :save("/d/touched", "new".bytes),
        :create("/d/x", []),
        :rename("/d", "/e"),
      ]
      free = free_pages()
      take_lock(:journal)
      expect tasks.limit_waits(1s, () => batch(steps)) fails Refusal {
        problem: :canceled,
        step: none,
      }

      expect free_pages() == free

      tasks.each_index(2, n => if n == 0 {
        batch(steps)
      } else {
        _ = tasks.sleep(1s)
        for path in ["/d/other", "/other"] { save(path, "saved") }
        expect tasks.limit_waits(1s, () => load("/d/touched")) fails :canceled
        release_lock(:journal)
      })

      expect load("/e/touched") == "new".bytes and load("/e/other") == "saved".bytes
    }
  }
}

test "nor does it while it's being shown" {
  with Memory = memory.new(20) {
    format()
    with Volume = mount() {
      for path in ["/touched", "/other"] { create(path) }
      hold(root)
      Volume.hide_names(shard_of(root.home), root.home, Set.of(["touched"]))
      save("/other", "saved")
      expect tasks.limit_waits(1s, () => kind_of("/touched")) fails :canceled
      expect tasks.limit_waits(1s, () => list("/")) fails :canceled
    }
  }
}

// The journal is held as a batch would hold it, for longer than anyone would spin.
test "nor by way of a rename over that file, which is waiting for the journal" {
  is_canceled = each(false, true)
  with Memory = memory.new(20) {
    format()
    with Volume = mount() {
      make_directory("/d")
      for path in ["/new", "/d/f"] { create(path, path) }
      take_lock(:journal)
      tasks.each_index(2, n => if n == 1 {
        _ = tasks.sleep(1s)
        tasks.limit_waits(1s, () => save("/d/f", "saved"))
        _ = tasks.sleep(5s)
        release_lock(:journal)
      } else if is_canceled {
        expect tasks.limit_waits(3s, () => rename("/new", "/d/f")) fails :canceled
      } else {
        rename("/new", "/d/f")
      })

      expect load("/d/f").utf8() == if is_canceled { "saved" } else { "/new" }
      check_mount()
    }
  }
}

test "a batch that's far too large takes no pages, even for a moment" {
  with Memory = memory.new(200) {
    format()
    with Volume = mount() {
      steps = List.filled_by(40, n => Step.save("/{n}", List.filled(4 * page_size, u8(1))))
      expect batch(steps) fails Refusal { problem: :no_space, step: none }
      expect Volume.take_pages.calls.is_empty()
      batch(steps[..38])
      expect free_pages() == 0
    }
  }
}

test "a tree's removal waits for a file in use, holds up no save outside, and can be canceled" {
  steps: List<Step> = [:remove_tree("/t")]
  is_batch = each(false, true)
  with Memory = memory.new(30) {
    format()
    var shards = mount()
    with Volume = edit shards {
      for path in ["/t", "/t/d"] { make_directory(path) }
      for path in ["/other", "/t/f", "/t/d/busy"] { create(path, "old") }
      (busy, before) = (open("/t/d/busy").link, current_tree())
      hold(busy)
      expect tasks.limit_waits(1s, () => if is_batch {
        attempt_batch(steps)?.problem
      } else {
        attempt(steps[0])
      }) == :canceled

      release(busy)
      expect current_tree() == before
      hold(busy)
      tasks.each_index(2, n => if n == 1 {
        _ = tasks.sleep(1s)
        save("/other", "saved")
        expect list("/t/d") == ["busy"]
        release(busy)
      } else if is_batch {
        batch(steps)
      } else {
        remove_tree("/t")
      })

      expect list("/") == ["other"]
    }

    check_owners(shards)
  }
}

// The tree is held as a batch would hold it.
test "a save in a tree doesn't wait for a batch by way of the tree's removal" {
  with Memory = memory.new(20) {
    format()
    with Volume = mount() {
      make_directory("/t")
      file = create("/t/f")
      take_lock(:tree)
      tasks.each_index(2, n => if n == 0 {
        remove_tree("/t")
      } else {
        _ = tasks.sleep(1s)
        save("/t/f", "saved")
        expect file.size() == 5
        release_lock(:tree)
      })

      expect file.size() fails :missing
    }
  }
}

// It has found the old /live by the time that it waits for its turn.
test "a tree's removal follows its path again if a batch has swapped a directory on it" {
  with Memory = memory.new(20) {
    format()
    with Volume = mount() {
      for path in ["/live", "/live/d", "/staged", "/staged/d"] { make_directory(path) }
      take_lock(:tree)
      tasks.each_index(2, n => if n == 0 {
        remove_tree("/live/d")
      } else {
        _ = tasks.sleep(1s)
        release_lock(:tree)
        batch([:rename("/live", "/old"), :rename("/staged", "/live")])
      })

      expect list("/live").is_empty() and list("/old") == ["d"]
    }
  }
}

// The save followed its path before a single call moved the directory, so the batch takes none of
// that path's names.
test "a call in a directory that a batch removes doesn't reach a file that was moved out of it" {
  removal = each(Step.remove("/t/e"), :remove_tree("/t"))
  with Memory = memory.new(20) {
    format()
    with Volume = mount() {
      for path in ["/d", "/t"] { make_directory(path) }
      create("/d/f", "old")
      lead = find_directory("/d")
      rename("/d", "/t/e")
      is_done = simulate(only: [], () => cores.map([true, false], is_batch => {
        while not is_batch {
          return save_over(lead, "f", "saved") catch :from_directory { continue }
        }

        batch([:rename("/t/e/f", "/x"), :append("/x", "!".bytes), removal])
        true
      }))

      expect load("/x").utf8() == if is_done[1] { "saved!" } else { "old!" }
    }
  }
}

fn link_at(path: Str) -> Link fails Problem {
  if is_root(path) { root } else { lookup_path(path) else fail :missing }
}
