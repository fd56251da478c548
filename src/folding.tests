import random
import ./logs { Draft }

test "a folded log takes no more pages than it's said to need" (seed: u32) {
  var rng = random.new(seed), draft = Draft.replacing(1), folded = Folded {}
  for _ in 0..rng.below(200) {
    size = [0, rng.between(1, 1024), 992, 1024][rng.below(4)]
    entry: entries.Entry = if size == 0 { :resize(0) } else { :patch(0, [u8(1); 1024][..size]) }
    draft.add(entry, () => 2)
    folded.update(Folded {}, Folded.of_patches(entry.size()))
    expect folded.new_pages == 0 and draft.chain_size <= folded.need()
  }
}
