// Whom a tree's removal waits for. tests/trees.tests has what it does.

import ../tests/helpers/steps { attempt, attempt_batch, current_tree }

test "a tree's removal waits for a file in use, holds up no save outside, and can be canceled" {
  steps: List<Step> = [:remove_tree("/t")]
  is_batch = each(false, true)
  with Memory = memory.new(30) {
    format()
    var shards = mount()
    with Volume = edit shards {
      for path in ["/t", "/t/d"] { make_directory(path) }
      for path in ["/other", "/t/f", "/t/d/busy"] { create(path, "old") }
      (busy, before) = (open("/t/d/busy").link, current_tree())
      hold(busy)
      expect tasks.limit_waits(1s, () => if is_batch {
        attempt_batch(steps)?.problem
      } else {
        attempt(steps[0])
      }) == :canceled

      release(busy)
      expect current_tree() == before
      hold(busy)
      tasks.each_index(2, n => if n == 1 {
        _ = tasks.sleep(1s)
        save("/other", "saved")
        expect list("/t/d") == ["busy"]
        release(busy)
      } else if is_batch {
        batch(steps)
      } else {
        remove_tree("/t")
      })

      expect list("/") == ["other"]
    }

    check_owners(shards)
  }
}

// The tree is held as a batch would hold it.
test "a save in a tree doesn't wait for a batch by way of the tree's removal" {
  with Memory = memory.new(20) {
    format()
    with Volume = mount() {
      make_directory("/t")
      file = create("/t/f")
      take_lock(:tree)
      tasks.each_index(2, n => if n == 0 {
        remove_tree("/t")
      } else {
        _ = tasks.sleep(1s)
        save("/t/f", "saved")
        expect file.size() == 5
        release_lock(:tree)
      })

      expect file.size() fails :missing
    }
  }
}
