// What a mount finds in a copy of the memory, as it is now or as a crash would leave it.

import logfs { Refusal, Volume }
import logfs/crashes { History, Unflushed }
import logfs/memory { Memory }
import ../model { Step, Tree }
import ./steps { attempt, attempt_batch, current_tree }

pub data Recovery { tree: Tree, free_pages: Size }

pub fn recover(image: [u8], threads: Int = 1) -> Recovery {
  with Memory = memory.from_image(image) else panic("an image is whole pages") {
    with Volume = logfs.mount(threads) {
      Recovery { tree: current_tree(), free_pages: logfs.free_pages() }
    }
  }
}

// This is several times as quick as `recover`, since it visits no banks and counts no pages.
pub fn recover_tree(image: [u8]) -> Tree {
  with Memory = crashes.from_image(image) else panic("an image is whole pages") {
    with Volume = logfs.mount(1) { current_tree() }
  }
}

pub fn recovery_now() -> Recovery {
  Recovery { tree: current_tree(), free_pages: logfs.free_pages() }
}

// A mount has to find the same tree and the same number of free pages as the volume has.
pub fn check_mount() { expect recover(memory.image()) == recovery_now() }

// So it has to after a power failure now, which loses all that hasn't been flushed.
pub fn check_power_failure() {
  expect recover(History.image_after(History.steps(), :lost)) == recovery_now()
}

pub fn check_refusal(steps: [Step], refusal: Refusal) {
  (before, free) = (memory.image(), logfs.free_pages())
  expect attempt_batch(steps) == refusal
  expect memory.image() == before and logfs.free_pages() == free
  check_mount()
}

// Calls `check` with what a power failure after each step so far could have left, with unflushed
// words lost, kept, and mixed in this many ways.
pub fn each_image<E>(check: fn(List<u8>) fails E, mixtures: Size = 1) fails E {
  for at in 0..=History.steps() {
    torn = List.filled_by(mixtures, n => Unflushed.torn(at * mixtures + n))
    for unflushed in [Unflushed.lost, Unflushed.kept] + torn {
      check(History.image_after(at, unflushed))
    }
  }
}

// Takes a step on both file systems, and cuts the power after each of its stores and flushes.
pub fn check_every_crash(edit tree: Tree, step: Step) {
  before = tree
  History.forget()
  expect attempt(step) == tree.attempt(step)
  expect current_tree() == tree
  each_image(image => {
    found = recover(image).tree
    expect found == before or found == tree
  })

  check_power_failure()
}
