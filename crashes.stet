// Memory that records every store and flush, so that it can show what a power failure would have
// left behind at any step. It's for tests, since it has a single lock and keeps its whole history.

pub module

import random
import ./memory { Memory, PageCount, line_size, page_size, word_size }

// What becomes of the words that were stored but not flushed. With `torn`, the seed picks for each
// word one of the values that it has had since it was last flushed.
pub type Unflushed = lost | kept | torn(Int)

// A step is one store or one flush, by any thread.
pub port History {
  // How many steps there have been so far.
  steps() readonly -> Size

  // What the memory would hold if the power had failed after that many steps.
  image_after(steps: Size, unflushed: Unflushed) readonly -> List<u8>

  // Drops the steps so far and counts from 0 again, which keeps `image_after` quick in a long test.
  forget()
}

// Provides both ports, as in `with Memory, History = crashes.new(page_count) { … }`.
pub locked type Recorder { bytes: List<u8>, start: Cache, steps: List<Step> = [] }

type Step = store(Int, List<u8>) | flush(Int, Int)

// The memory as a program sees it, with what's needed to take back each store that isn't safe yet.
type Cache { bytes: List<u8>, overwritten: List<OldWord> = [] }
type OldWord { address: Int, value: u64 }

// Returns zeroed memory.
pub fn new(page_count: PageCount) -> Recorder { holding(List.filled(page_count * page_size, 0)) }

// Returns memory that holds `image`, which has to be a whole number of pages.
pub fn from_image(take image: List<u8>) -> Recorder? {
  if image.size % page_size != 0 or PageCount.of(image.size / page_size) is none { return none }
  holding(image)
}

fn holding(take bytes: List<u8>) -> Recorder { Recorder { start: Cache { bytes }, bytes } }

pub Recorder is Memory {
  fn page_count(self, _page: Int) -> PageCount { PageCount(@bytes.size / page_size) }

  fn load(self, page: Int, at: Int, edit into: [u8]) {
    address = page * page_size + at
    into.copy_from(@bytes[address..address + into.size])
  }

  fn store(edit self, page: Int, at: Int, bytes: [u8]) {
    address = page * page_size + at
    @bytes[address..address + bytes.size].copy_from(bytes)
    @steps.push(:store(address, copy bytes))
  }

  fn flush(edit self, page: Int, at: Int, size: Int) {
    @steps.push(:flush(page * page_size + at, size))
  }
}

pub Recorder is History {
  fn steps(self) -> Size { @steps.size }

  fn image_after(self, steps: Size, unflushed: Unflushed) -> List<u8> {
    var cache = copy @start
    for step in @steps[..steps] { cache.replay(step) }
    cache.lose_power(unflushed)
  }

  fn forget(edit self) {
    for step in @steps { @start.replay(step) }
    @steps.clear()
  }
}

fn Cache.replay(edit self, step: Step) {
  match step {
    :store(address, bytes) => {
      for word in address / word_size * word_size..address + bytes.size by word_size {
        @overwritten.push(OldWord { address: word, value: @bytes.load_le64(word) })
      }

      @bytes[address..address + bytes.size].copy_from(bytes)
    }
    :flush(address, size) => {
      first = address / line_size
      last = (address + size - 1) / line_size
      @overwritten.retain(word => not (first <= word.address / line_size <= last))
    }
  }
}

// Goes from the newest store to the oldest, so that taking them all back leaves the flushed value.
fn Cache.lose_power(take self, unflushed: Unflushed) -> List<u8> {
  var bytes = take @bytes
  match unflushed {
    :kept => {}
    :lost => for word in reverse @overwritten { bytes.store_le64(word.address, word.value) }
    :torn(seed) => {
      var rng = random.new(seed)
      for word in reverse @overwritten {
        if rng.chance(0.5) { bytes.store_le64(word.address, word.value) }
      }
    }
  }

  bytes
}
