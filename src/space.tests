// Who has each page, and how the free ones are shared among the shards.

import random
import ../tests/helpers/drawing { random_batch, random_file_step, random_step }
import ../tests/helpers/steps { attempt, attempt_batch }
import ../tests/model { Tree }
import ../tests/survey { survey }

fn allocated(shard: Int, count: Size) -> List<Page> fails Problem {
  var pages = List.filled(count, Page(0)), aside = List<Page>()
  allocate(shard, false, edit pages, edit aside)
  pages
}

test "one shard can take every page but the reserve, and none twice" (counts: List<u8>, shard: u8) {
  with Memory = memory.new(300) {
    format()
    with Volume = mount() {
      var taken = Set<Page>()
      for count in counts + [1] {
        free = free_pages()
        if count > free {
          expect allocated(shard, count) fails :no_space
        } else {
          taken.extend(allocated(shard, count))
          expect free_pages() == free - count
        }
      }

      taken.extend(allocated(shard, free_pages()))
      expect borrow_pages(reserved_pages + 1) fails :no_space
      taken.extend(borrow_pages(reserved_pages))
      expect taken == Set.of(List.filled_by(298, n => Page(n + 2)))
    }
  }
}

// The smaller memory is often full, so changes there fail partway, or use the reserve.
test "every page has exactly one owner, after each change and each mount" (seed: u32) {
  var rng = random.new(seed), tree = Tree {}
  with Memory = memory.new(if seed % 2 == 0 { 24 } else { 300 }) {
    format()
    for _ in 0..3 {
      var shards = mount()
      check_owners(shards)
      for n in 0..50 {
        step = if n % 2 == 0 {
          random_step(edit rng, tree)
        } else {
          random_file_step(edit rng, "/a")
        }

        problem = with Volume = edit shards { attempt(step) }
        if problem != :no_space { expect problem == tree.attempt(step) }
        check_owners(shards)
      }
    }
  }
}

test "every page has exactly one owner after a batch, even one that runs out of room" (seed: u32) {
  var rng = random.new(seed), tree = Tree {}
  with Memory = memory.new(if seed % 2 == 0 { 30 } else { 300 }) {
    format()
    var shards = mount()
    for _ in 0..40 {
      steps = random_batch(edit rng, tree, 10)
      refusal = with Volume = edit shards { attempt_batch(steps) }
      if refusal != (Refusal { problem: :no_space, step: none }) {
        expect refusal == tree.attempt_batch(steps)
      }

      check_owners(shards)
      expect survey().tree == tree
    }
  }
}

fn free_counts() -> List<Size> {
  List.filled_by(shard_count, shard => Volume.free_count(shard))
}

test "a large file is dealt out among the shards, and its pages go back to them" {
  with Memory = memory.new(shard_count * 50) {
    format()
    with Volume = mount() {
      before = free_counts()
      save("/large", List.filled(100 * page_size, u8(1)))
      expect free_counts().all(count => count >= 50 - 2 - run_size)
      remove("/large")
      expect free_counts() == before
    }
  }
}

test "overwriting a large file doesn't drain its shard" {
  with Memory = memory.new(shard_count * 20) {
    format()
    with Volume = mount() {
      file = create("/large", List.filled(100 * page_size, u8(1)))
      own = shard_of(file.link.home)
      before = Volume.free_count(own)
      for n in 0..100 {
        file.write(n * page_size, [u8(2); page_size])
        next = allocated(own, 1)
        expect shard_of(next[0]) == own
        give_back(next)
      }

      expect Volume.free_count(own) >= before - 1
    }
  }
}

// Another thread could be refused while those pages were in the reserve.
test "a write that's far too large has no room kept for it, even for a moment" {
  with Memory = memory.new(20) {
    format()
    with Volume = mount() {
      expect create("/f", List.filled(2000 * page_size, u8(1))) fails :no_space
      expect Volume.keep.calls.is_empty()
    }
  }
}

test "a batch that's far too large takes no pages, even for a moment" {
  with Memory = memory.new(200) {
    format()
    with Volume = mount() {
      steps = List.filled_by(40, n => Step.save("/{n}", List.filled(4 * page_size, u8(1))))
      expect batch(steps) fails Refusal { problem: :no_space, step: none }
      expect Volume.take_pages.calls.is_empty()
      batch(steps[..38])
      expect free_pages() == 0
    }
  }
}
