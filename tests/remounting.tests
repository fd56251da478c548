import logfs { Volume }
import random { Rng }
import logfs/memory { Memory }
import ./helpers/drawing { random_step }
import ./helpers/replaced { Untouched, check_shut_out }
import ./helpers/steps { attempt, current_tree }
import ./model { Tree }

with Memory = memory.new(128)

test "the latest mount or format wins" {
  is_formatted = each(false, true)
  logfs.format()
  with Volume = logfs.mount() {
    logfs.save("/a", "first")
    file = logfs.open("/a")
    var bytes = [u8(0); 5]
    var later = if is_formatted { none } else { some(logfs.mount()) }
    if edit later is some(volume) {
      with Volume = edit volume { logfs.save("/b", "second") }
    } else {
      logfs.format()
    }

    before = memory.image()
    expect logfs.save("/c", "third") fails :needs_mount
    expect logfs.remove("/a") fails :needs_mount
    expect logfs.load("/a") fails :needs_mount
    expect file.write(0, "F") fails :needs_mount
    expect file.read(0, edit bytes) fails :needs_mount
    expect memory.image() == before

    if edit later is some(volume) {
      with Volume = edit volume {
        file.write(0, "F")
        expect file.read(0, edit bytes) == 5 and bytes.utf8() == "First"
      }
    }
  }

  with Volume = logfs.mount() {
    expect logfs.list("/") == if is_formatted { [] } else { ["a", "b"] }
  }
}

test "mounting a copy of the memory shuts nobody out" {
  logfs.format()
  with Volume = logfs.mount() {
    var other = memory.from_image(memory.image()) else panic("an image is whole pages")
    var volume = with Memory = edit other { logfs.mount() }
    for n in 0..2 {
      logfs.save("/f", "original {n}")
      with Memory = edit other, Volume = edit volume {
        logfs.save("/f", "copy {n}")
        expect logfs.load("/f") == "copy {n}".bytes
      }

      expect logfs.load("/f") == "original {n}".bytes
    }
  }
}

fn take_steps(edit rng: Rng, edit tree: Tree) {
  expect current_tree() == tree
  for _ in 0..rng.below(20) {
    step = random_step(edit rng, tree)
    expect attempt(step) == tree.attempt(step)
  }
}

test "a replaced volume neither changes the memory nor reads a file from it" (seed: u32) {
  var rng = random.new(seed), tree = Tree {}
  logfs.format()
  with Volume = logfs.mount() {
    take_steps(edit rng, edit tree)
    for _ in 0..3 {
      if rng.chance(0.3) {
        logfs.format()
        tree = Tree {}
      } else {
        with Volume = logfs.mount() { take_steps(edit rng, edit tree) }
      }

      with Memory = Untouched {} { check_shut_out(edit rng, tree) }
    }
  }
}

// The root's entry for /f is made to name a page beyond the memory.
test "a mount that fails shuts no volume out" {
  with Memory = memory.new(100) {
    logfs.format()
    with Volume = logfs.mount() {
      logfs.save("/f", "one")
      Memory.store(1, 20, [100, 0, 0, 0])
      Memory.flush(1, 20, 4)
      expect logfs.mount() fails :damaged
      logfs.save("/f", "two")
      expect logfs.load("/f") == "two".bytes
    }
  }
}

test "a replaced volume answers from what it knew, and refuses even a change that does nothing" {
  with Memory = memory.new(100) {
    logfs.format()
    with Volume = logfs.mount() {
      logfs.make_directory("/d")
      file = logfs.create("/d/f", "abc")
      with Volume = logfs.mount() {
        logfs.remove_tree("/d")
        logfs.save("/new", "new")
      }

      expect logfs.list("/") == ["d"] and logfs.kind_of("/d/f") == :file
      expect logfs.open("/d/f") == file and file.size() == 3 and logfs.free_pages() == 88
      expect file.write(0, "") fails :needs_mount
      expect file.resize(3) fails :needs_mount
      expect logfs.make_directory("/..") fails :needs_mount
    }
  }
}
