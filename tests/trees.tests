// Removing a directory with everything in it.

import logfs { Refusal, Volume }
import random { Rng }
import logfs/crashes { History }
import logfs/memory { Memory }
import ./helpers/drawing { counting_from, random_step }
import ./helpers/recovery {
  check_mount, check_power_failure, check_refusal, each_image, recover, recovery_now,
}
import ./helpers/steps { attempt, attempt_batch, current_tree }
import ./model { Step, Tree }
import ./survey { Watchful }

with Memory = memory.new(200)

// Formats the memory, with the tree /build and two files outside it. Returns how many pages were
// free before /build was made.
fn set_up_build() -> ignorable Size {
  logfs.format()
  with Volume = logfs.mount() {
    logfs.create("/keep", "k")
    logfs.make_directory("/build2")
    logfs.create("/build2/x", "k")
    free = logfs.free_pages()
    logfs.make_directory("/build")
    logfs.create("/build/a.o", counting_from(0, 50_000))
    logfs.make_directory("/build/sub")
    logfs.create("/build/sub/b.o", "b")
    logfs.make_directory("/build/sub/e")
    free
  }
}

test "removing a tree frees all of it, and leaves the rest" {
  free = set_up_build()
  with Volume = logfs.mount() {
    logfs.remove_tree("/build")
    expect logfs.list("/") == ["build2", "keep"] and logfs.free_pages() == free
    expect logfs.load("/keep") == "k".bytes and logfs.load("/build2/x") == "k".bytes
    check_mount()
  }
}

test "neither an open file nor a path that was used leads into a removed tree" {
  set_up_build()
  with Volume = logfs.mount() {
    file = logfs.open("/build/sub/b.o")
    expect logfs.load("/build/sub/b.o") == "b".bytes
    logfs.remove_tree("//build/")

    var bytes = [u8(0); 1]
    expect file.read(0, edit bytes) fails :missing
    expect file.write(0, "c") fails :missing
    expect file.size() fails :missing

    logfs.make_directory("/build")
    expect logfs.list("/build").is_empty()
    expect logfs.load("/build/sub/b.o") fails :missing
    expect logfs.save("/build/sub/b.o", "c") fails :missing

    // The path has to lead to the new directory, and not just nowhere.
    logfs.make_directory("/build/sub")
    logfs.save("/build/sub/b.o", "c")
    expect logfs.list("/build/sub") == ["b.o"]
    check_mount()
  }
}

test "a tree's removal is refused as a plain one is, but for not being empty" {
  set_up_build()
  with Volume = logfs.mount() {
    (before, free) = (memory.image(), logfs.free_pages())
    expect logfs.remove_tree("/nothing") fails :missing
    expect logfs.remove_tree("/keep/x") fails :not_a_directory
    expect logfs.remove_tree("/") fails :bad_path
    expect logfs.remove_tree("/build/..") fails :bad_path
    expect logfs.remove("/build") fails :not_empty
    expect memory.image() == before and logfs.free_pages() == free

    for path in ["/build/a.o", "/build/sub/e"] { logfs.remove_tree(path) }
    expect logfs.list("/build") == ["sub"] and logfs.list("/build/sub") == ["b.o"]
    check_mount()

    _ = logfs.mount()
    mounted = memory.image()
    expect logfs.remove_tree("/build") fails :needs_mount
    expect memory.image() == mounted
  }
}

test "a batch removes a tree as its earlier steps left it" {
  set_up_build()
  with Volume = logfs.mount() {
    (moved_in, moved_out) = (logfs.open("/keep"), logfs.open("/build/sub/b.o"))
    logfs.batch([
      :rename("/build/sub/b.o", "/b.o"),
      :rename("/keep", "/build/sub/keep"),
      :create("/build/sub/e/new", []),
      :remove_tree("/build"),
      :rename("/build2", "/build"),
    ])

    expect logfs.list("/") == ["b.o", "build"] and logfs.list("/build") == ["x"]
    var bytes = [u8(0); 1]
    expect moved_out.read(0, edit bytes) == 1 and bytes.utf8() == "b"
    expect moved_in.read(0, edit bytes) fails :missing
    check_mount()
  }
}

test "a later step finds a removed tree gone, and its refusal leaves the tree whole" {
  set_up_build()
  with Volume = logfs.mount() {
    check_refusal(
      [:save("/keep", "z".bytes), :remove_tree("/build"), :append("/build/sub/b.o", "!".bytes)],
      Refusal { problem: :missing, step: 2 },
    )
  }
}

test "after a crash, a tree is all there or all gone, and so are its pages" {
  var steps: List<Step> = [:remove_tree("/build")]
  if each(false, true) { steps.insert(0, :rename("/build/sub/b.o", "/build2/b.o")) }
  is_batch = steps.size > 1 or each(false, true)
  with Memory, History = crashes.new(40) {
    set_up_build()
    with Volume = logfs.mount() {
      before = recovery_now()
      History.forget()
      if is_batch { logfs.batch(steps) } else { expect attempt(steps[0]) is none }
      after = recovery_now()
      each_image(image => expect [before, after].has(recover(image)))
      check_power_failure()
    }
  }
}

fn random_place(edit rng: Rng, tree: Tree) -> Text {
  directories = tree.items.filter((_, item) => item is :directory).keys()
  parent = if rng.chance(0.85) and rng.choice(directories) is some(path) { path } else { "" }
  "{parent}/{["a", "a2", "b", "n".repeat(100)][rng.below(4)]}"
}

// `random_step` seldom leaves much in a directory. Here some names start with others, and some are
// too long for a cell of the table. Each file holds the path that it was made at.
fn grow_tree(edit rng: Rng) -> Tree {
  var tree = Tree {}
  for _ in 0..60 {
    path = random_place(edit rng, tree)
    step: Step = if rng.chance(0.5) { :make_directory(path) } else { :create(path, path.bytes) }
    expect attempt(step) == tree.attempt(step)
  }

  tree
}

// This goes by open files and by pages, without the model's removal.
test "removing a tree leaves nothing of it, and changes nothing outside it" (seed: u32) {
  var rng = random.new(seed)
  logfs.format()
  with Volume = logfs.mount() {
    before = grow_tree(edit rng)
    paths = before.items.keys()
    files = before.items.filter_map((path, item) => if item is :file(_) {
      some((copy path, logfs.open(path)))
    } else {
      none
    })

    (top, free) = (paths[rng.below(paths.size / 3 + 1)], logfs.free_pages())
    with Memory = Watchful {} {
      if rng.chance(0.5) { logfs.remove_tree(top) } else { logfs.batch([:remove_tree(top)]) }
    }

    outside = before.items.filter((path, _) => not "{path}/".starts_with("{top}/"))
    expect current_tree().items == outside
    expect logfs.free_pages() == free + paths.size - outside.size
    for (path, file) in files {
      if outside.has(path) {
        expect file.size() == path.size
      } else {
        expect file.size() fails :missing
      }
    }

    check_mount()
  }
}

test "a batch that moves things into and out of trees removes what its steps would" (seed: u32) {
  var rng = random.new(seed)
  logfs.format()
  with Volume = logfs.mount() {
    var tree = grow_tree(edit rng)
    for _ in 0..4 {
      var after = copy tree, steps = List<Step>()
      for _ in 0..12 {
        paths = after.items.keys()
        path = rng.choice(paths) else "/a"
        step: Step = match rng.below(6) {
          0 => :remove_tree(path)
          1 => :make_directory(random_place(edit rng, after))
          2 => random_step(edit rng, after)
          else => :rename(path, random_place(edit rng, after))
        }

        if after.attempt(step) is none or rng.chance(0.05) { steps.push(step) }
      }

      expect attempt_batch(steps) == tree.attempt_batch(steps)
      expect current_tree() == tree
      check_mount()
    }
  }
}
