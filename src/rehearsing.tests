import random
import ../tests/helpers/drawing { random_batch, random_step }
import ../tests/helpers/steps { attempt }
import ../tests/model { Tree }

test "a rehearsal refuses just what the model does, and stores nothing" (seed: u32) {
  var rng = random.new(seed), tree = Tree {}
  with Memory = memory.new(150) {
    format()
    with Volume = mount() {
      for _ in 0..30 {
        step = random_step(edit rng, tree)
        expect attempt(step) == tree.attempt(step)
      }

      before = memory.image()
      var overlay = Overlay {}
      overlay.begin()
      for step in random_batch(edit rng, tree, 60) {
        if tree.attempt(step) is some(problem) {
          expect overlay.take_step(step) fails problem
        } else {
          overlay.take_step(step)
        }
      }

      for path, item in tree.items {
        if item is :file(contents) {
          overlay.take_step(:check_size(path, contents.size))
          overlay.take_step(:check_bytes(path, 0, contents))
        }
      }

      overlay.release()
      expect memory.image() == before
      create("/afterward")
    }
  }
}
