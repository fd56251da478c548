// Stops a task in the middle of a change.

import logfs/crashes { History }
import logfs/memory { Memory }

// Memory that panics in place of the flush that would be this step.
pub data StopsAt { step: Int }

pub StopsAt is Memory {
  forward page_count, load, store

  fn flush(self, page: Int, at: Int, size: Int) {
    if History.steps() == @step { panic("stopped") }
    Memory.flush(page, at, size)
  }
}
