// Calls whose file or directory loses its name while they wait.

import cores
import ../tests/helpers/recovery { check_mount }
import ../tests/helpers/steps { attempt, current_tree }

// Tasks only switch when they wait, so the rename comes between the others' lookups and their
// holds.
test "a save or a load notices that its file was renamed while it waited" {
  with Memory = memory.new(20) {
    format()
    with Volume = mount() {
      file = create("/x", "old")
      for _ in 0..each(0, 127, 128) {
        rename("/x", "/y")
        rename("/y", "/x")
      }

      hold(file.link)
      tasks.each_index(3, n => match n {
        0 => save("/x", "new")
        1 => expect (load("/x") catch :missing { copy "new".bytes }) == "new".bytes
        else => {
          _ = tasks.sleep(1s)
          release(file.link)
          rename("/x", "/y")
        }
      })

      expect load("/x") == "new".bytes and load("/y") == "old".bytes and open("/y") == file
    }
  }
}

// A single call moves the directory, so the save may stay in it.
test "a save whose file is replaced while it waits looks again in the same directory" {
  with Memory = memory.new(20) {
    format()
    with Volume = mount() {
      make_directory("/d")
      for path in ["/d/f", "/next"] { create(path) }
      held = link_at("/d/f")
      hold(held)
      tasks.each_index(2, n => if n == 0 {
        save("/d/f", "saved")
      } else {
        _ = tasks.sleep(1s)
        rename("/d", "/e")
        release(held)
        rename("/next", "/e/f")
      })

      expect load("/e/f") == "saved".bytes
    }
  }
}

// The call finds the old /d and waits for it. If that's hidden, even a look in it has to wait.
test "a call whose directory is replaced while it waits acts in the new one" {
  is_hidden = each(true, false)
  step =
    each(Step.create("/d/x", []), :save("/d/x", []), :make_directory("/d/x"), :rename("/f", "/d/x"))
  with Memory = memory.new(20) {
    format()
    with Volume = mount() {
      for path in ["/d", "/new"] { make_directory(path) }
      create("/f")
      old_one = find_directory("/d").directory
      hold(old_one)
      if is_hidden { Volume.hide(shard_of(old_one.home), old_one.home) }
      tasks.each_index(3, n => match n {
        0 => expect attempt(step) is none
        1 => expect list("/d").all(name => name == "x")
        else => {
          _ = tasks.sleep(1s)
          release(old_one)
          rename("/new", "/d")
        }
      })

      expect list("/d") == ["x"]
      check_mount()
    }
  }
}

test "a rename whose target directory is replaced while it waits keeps its source directory" {
  with Memory = memory.new(20) {
    format()
    with Volume = mount() {
      for path in ["/a", "/b", "/new"] { make_directory(path) }
      create("/a/f")
      held = link_at("/b")
      hold(held)
      tasks.each_index(2, n => if n == 0 {
        rename("/a/f", "/b/f")
      } else {
        _ = tasks.sleep(1s)
        rename("/a", "/c")
        release(held)
        rename("/new", "/b")
      })

      expect list("/b") == ["f"] and list("/c").is_empty()
    }
  }
}

// The batch doesn't touch the file that the calls are waiting for.
test "a save or a load whose directory a batch swaps while it waits acts in the new one" {
  with Memory = memory.new(20) {
    format()
    with Volume = mount() {
      for path in ["/live", "/staged"] { make_directory(path) }
      file = create("/live/v", "old")
      create("/staged/v", "new")
      hold(file.link)
      tasks.each_index(3, n => match n {
        0 => expect load("/live/v") != "old".bytes
        1 => save("/live/v", "saved")
        else => {
          _ = tasks.sleep(1s)
          batch([:rename("/live", "/old"), :rename("/staged", "/live")])
          release(file.link)
        }
      })

      expect load("/old/v") == "old".bytes and load("/live/v") == "saved".bytes
    }
  }
}

// Each call has found the old /live/d, and has to wait to look in it or to hold it.
test "a change of names or a look whose directory a batch swaps while it waits acts in the new one" {
  step = each(
    Step.create("/live/d/x", []),
    :make_directory("/live/d/x"),
    :remove("/live/d/v"),
    :rename("/live/d/v", "/live/d/x"),
    :rename("/live/d/v", "/t/x"),
    :rename("/f", "/live/d/x"),
  )

  is_hidden = step is not :rename(_, "/t/x") and each(true, false)
  with Memory = memory.new(30) {
    format()
    with Volume = mount() {
      for path in ["/live", "/live/d", "/staged", "/staged/d", "/t"] { make_directory(path) }
      for path in ["/f", "/live/d/v", "/staged/d/v", "/staged/d/new"] { create(path) }
      swap: List<Step> = [:rename("/live", "/old"), :rename("/staged", "/live")]
      var tree = current_tree()
      expect tree.attempt_batch(swap + [step]) is none

      // A rename that waits for its source holds the tree, so that one waits for its target
      // instead.
      held = find_directory(if step is :rename(_, "/t/x") { "/t" } else { "/live/d" }).directory
      hold(held)
      if is_hidden { Volume.hide(shard_of(held.home), held.home) }
      tasks.each_index(4, n => match n {
        0 => expect attempt(step) is none
        1 => expect list("/live/d").has("new") == is_hidden
        2 => expect (kind_of("/live/d/new") == :file) == is_hidden
        else => {
          _ = tasks.sleep(1s)
          batch(swap)
          release(held)
        }
      })

      expect current_tree() == tree
    }
  }
}

// It has found the old /live by the time that it waits for its turn.
test "a tree's removal follows its path again if a batch has swapped a directory on it" {
  with Memory = memory.new(20) {
    format()
    with Volume = mount() {
      for path in ["/live", "/live/d", "/staged", "/staged/d"] { make_directory(path) }
      take_lock(:tree)
      tasks.each_index(2, n => if n == 0 {
        remove_tree("/live/d")
      } else {
        _ = tasks.sleep(1s)
        release_lock(:tree)
        batch([:rename("/live", "/old"), :rename("/staged", "/live")])
      })

      expect list("/live").is_empty() and list("/old") == ["d"]
    }
  }
}

// The save followed its path before a single call moved the directory, so the batch takes none of
// that path's names.
test "a call in a directory that a batch removes doesn't reach a file that was moved out of it" {
  removal = each(Step.remove("/t/e"), :remove_tree("/t"))
  with Memory = memory.new(20) {
    format()
    with Volume = mount() {
      for path in ["/d", "/t"] { make_directory(path) }
      create("/d/f", "old")
      lead = find_directory("/d")
      rename("/d", "/t/e")
      is_done = simulate(only: [], () => cores.map([true, false], is_batch => {
        while not is_batch {
          return save_over(lead, "f", "saved") catch :from_directory { continue }
        }

        batch([:rename("/t/e/f", "/x"), :append("/x", "!".bytes), removal])
        true
      }))

      expect load("/x").utf8() == if is_done[1] { "saved!" } else { "old!" }
    }
  }
}

// Renames a new file over /f, and holds it before the call that waits for the old one can run.
fn replace_held_file(held: Link) -> Link fails Problem {
  create("/next")
  release(held)
  rename("/next", "/f")
  link = link_at("/f")
  hold(link)
  link
}

test "removals wait behind a save that has started again twice, and other saves don't" {
  removal = each(Step.remove("/x"), :remove_tree("/x"))
  with Memory = memory.new(100) {
    format()
    with Volume = mount() {
      for path in ["/f", "/x", "/y"] { create(path) }
      first = link_at("/f")
      hold(first)
      tasks.each_index(3, n => match n {
        0 => save("/f", "saved")
        1 => {
          _ = tasks.sleep(3s)
          expect attempt(removal) is none
        }
        else => {
          var held = first
          for _ in 0..2 {
            _ = tasks.sleep(1s)
            held = replace_held_file(held)
          }

          _ = tasks.sleep(1m)
          expect tasks.limit_waits(0s, () => save("/y", "other")) succeeds
          expect list("/") == ["f", "x", "y"]
          release(held)
        }
      })

      expect load("/f") == "saved".bytes and list("/") == ["f", "y"]
    }
  }
}
