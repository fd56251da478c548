// Moves two logs' markers as one change. The whole volume shares this journal, which is one line of
// page 0, and so it takes one change at a time:
//
//     word 0    1      2    3      4
//          set  home   end  home   end
//
// Storing 1 in the first word is the commit. From then on, recovery would move both markers.

import ../memory { line_size, word_size }
import ./entries { Page }
import ./logs { Position, load_settled_word, load_word, persist, persist_word, set_marker }

const set_at = line_size
const moves_at = set_at + word_size
const move_size = 2 * word_size

pub spec fn is_in_journal(page: Int, at: Int, size: Int) -> Bool {
  page == 0 and 64 <= at and at + size <= 128
}

// A log, and its new end. The entries up to there have to be safe already.
pub data Move { home: Page, end: Position }

pub fn commit(first: Move, second: Move) {
  // The moves are recorded before they count, and count before either is made. They stop counting
  // only when both have been made, and before either log can change again.
  claim before set() { record(first, second) returned _ }
  claim before set_marker(_, _) { set returned _ and clear never called }
  claim before clear() {
    set_marker(first.home, first.end) returned _ and set_marker(second.home, second.end) returned _
  }

  claim clear returned _

  record(first, second)
  set()
  set_marker(first.home, first.end)
  set_marker(second.home, second.end)
  clear()
}

spec fn has_move(bytes: [u8], at: Int, move: Move) -> Bool {
  bytes.load_le64(at) == move.home and bytes.load_le64(at + 8) == move.end.word()
}

fn record(first: Move, second: Move) {
  claim any persist(page, at, bytes) returned _ {
    (page, at, bytes.size) == (0, 72, 32)
      and has_move(bytes, 0, first)
      and has_move(bytes, 16, second)
  }

  var bytes = [u8(0); 2 * move_size]
  for n, move in [first, second] {
    bytes.store_le64(n * move_size, move.home)
    bytes.store_le64(n * move_size + word_size, move.end.word())
  }

  persist(0, moves_at, bytes)
}

fn set() {
  claim persist(0, 64, u64(1).le_bytes()) returned _ and persist.calls.size == 1

  persist_word(0, set_at, 1)
}

pub fn clear() {
  claim persist(0, 64, u64(0).le_bytes()) returned _ and persist.calls.size == 1

  persist_word(0, set_at, 0)
}

// Finishes a change that a crash interrupted. It's safe to crash in here too. Returns false if the
// journal is damaged.
pub fn recover(page_count: Int) -> Bool {
  match load_settled_word(0, set_at) {
    0 => return true
    1 => {}
    else => return false
  }

  first = recorded_move(0, page_count) else return false
  second = recorded_move(1, page_count) else return false
  set_marker(first.home, first.end)
  set_marker(second.home, second.end)
  clear()
  true
}

fn recorded_move(n: Int, page_count: Int) -> Move? {
  at = moves_at + n * move_size
  home = try Page.of(load_word(0, at))
  if not (0 < home < page_count) { return none }
  Move { home, end: Position.of_word(load_word(0, at + word_size)) }
}
