// Whom a batch keeps waiting. tests/batches.tests has what it does.

import ../tests/helpers/recovery { check_mount }

// The batch has all of its nodes by the time that it waits for the journal.
test "a batch holds up no save to a file that it doesn't touch, and can be canceled" {
  with Memory = memory.new(30) {
    format()
    with Volume = mount() {
      make_directory("/d")
      for path in ["/d/touched", "/d/other", "/other"] { create(path, "old") }
      steps: List<Step> = [
        :save("/d/touched", "new".bytes),
        :create("/d/x", []),
        :rename("/d", "/e"),
      ]
      free = free_pages()
      take_lock(:journal)
      expect tasks.limit_waits(1s, () => batch(steps)) fails Refusal {
        problem: :canceled,
        step: none,
      }

      expect free_pages() == free

      tasks.each_index(2, n => if n == 0 {
        batch(steps)
      } else {
        _ = tasks.sleep(1s)
        for path in ["/d/other", "/other"] { save(path, "saved") }
        expect tasks.limit_waits(1s, () => load("/d/touched")) fails :canceled
        release_lock(:journal)
      })

      expect load("/e/touched") == "new".bytes and load("/e/other") == "saved".bytes
    }
  }
}

test "a batch that's being shown holds up no save to a file that it doesn't touch" {
  with Memory = memory.new(20) {
    format()
    with Volume = mount() {
      for path in ["/touched", "/other"] { create(path) }
      hold(root)
      Volume.hide_names(shard_of(root.home), root.home, Set.of(["touched"]))
      save("/other", "saved")
      expect tasks.limit_waits(1s, () => kind_of("/touched")) fails :canceled
      expect tasks.limit_waits(1s, () => list("/")) fails :canceled
    }
  }
}

// The journal is held as a batch would hold it, for longer than anyone would spin.
test "a batch holds up no save by way of a rename over that file, which waits for the journal" {
  is_canceled = each(false, true)
  with Memory = memory.new(20) {
    format()
    with Volume = mount() {
      make_directory("/d")
      for path in ["/new", "/d/f"] { create(path, path) }
      take_lock(:journal)
      tasks.each_index(2, n => if n == 1 {
        _ = tasks.sleep(1s)
        tasks.limit_waits(1s, () => save("/d/f", "saved"))
        _ = tasks.sleep(5s)
        release_lock(:journal)
      } else if is_canceled {
        expect tasks.limit_waits(3s, () => rename("/new", "/d/f")) fails :canceled
      } else {
        rename("/new", "/d/f")
      })

      expect load("/d/f").utf8() == if is_canceled { "saved" } else { "/new" }
      check_mount()
    }
  }
}
