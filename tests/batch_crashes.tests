import logfs { Refusal, Volume }
import random
import sim
import tasks
import logfs/crashes { History }
import logfs/memory { Memory }
import ./helpers/drawing { random_batch }
import ./helpers/recovery { Recovery, check_power_failure, each_image, recover, recovery_now }
import ./helpers/samples { add_record, one_of_each, set_up_records }
import ./helpers/steps { attempt_batch, current_tree }
import ./helpers/stops { StopsAt }
import ./model { Step, Tree }

// A crash in the mount of `image` can't undo what that mount would have found.
fn check_second_crash(image: [u8], found: Recovery) {
  with Memory, History = crashes.from_image(image) else panic("an image is whole pages") {
    _ = logfs.mount(1)
    each_image(again => expect recover(again) == found)
  }
}

test "a batch is wholly there or wholly absent after a crash, and after another in the mount" {
  set_time_limit(120s)
  steps = each(add_record(), one_of_each(), [
    Step.append("/data", "bb".bytes),
    Step.save("/index", "6".bytes),
    Step.create("/new", []),
  ])

  with Memory, History = crashes.new(200) {
    set_up_records()
    with Volume = logfs.mount() {
      before = recovery_now()
      History.forget()
      logfs.batch(steps)
      after = recovery_now()
      each_image(image => {
        found = recover(image)
        expect found == before or found == after
        check_second_crash(image, found)
      })

      check_power_failure()
    }
  }
}

test "a drawn batch is wholly there or wholly absent after a crash" (seed: u32) {
  var rng = random.new(seed), tree = Tree {}
  with Memory, History = crashes.new(100) {
    logfs.format()
    with Volume = logfs.mount() {
      for _ in 0..5 {
        (before, steps) = (tree, random_batch(edit rng, tree, 8))
        History.forget()
        expect attempt_batch(steps) == tree.attempt_batch(steps)
        each_image(image => {
          found = recover(image).tree
          expect found == before or found == tree
        })

        expect current_tree() == tree
        check_power_failure()
      }
    }
  }
}

// There are three drafts, the list and its place, the commit, three markers and the journal's end.
test "a batch that's stopped counts as a crash" {
  sim.allow_panics(1)
  step = each(0..10) * 2 + 1
  with Memory, History = crashes.new(20) {
    logfs.format()
    paths: List<Text> = ["/a", "/b", "/c"]
    with Volume = logfs.mount() {
      for path in paths { logfs.create(path, "old") }
      History.forget()
      expect tasks.isolated(() => with Memory = StopsAt { step } {
        logfs.batch(paths.map(path => Step.save(path, "new".bytes)))
      }) fails tasks.StopReport(_)

      expect attempt_batch([]) == Refusal { problem: :needs_mount, step: none }
    }

    with Volume = logfs.mount() {
      expect paths.all(path => logfs.load(path) == logfs.load("/a"))
      check_power_failure()
    }
  }
}
