// Moves several logs' markers as one change. The whole volume shares this journal, which is one
// line of page 0, and so it takes one change at a time:
//
//     word 0    1      2    3      4
//          set  home   end  home   end
//
// Storing 1 in the first word is the commit. From then on, recovery would move both markers.
//
// More than two moves are listed in pages that are only needed until the journal is cleared. The
// commit then stores 2, and the second word names the first page. Each page has up to 255 moves:
//
//     word 0                         1          2    3     …
//          moves from this page on   next page  home end   …

import ../memory { line_size, page_size, word_size }
import ./entries { Page }
import ./logs { Position, load_settled_word, load_word, persist, persist_word, set_marker }

const set_at = line_size
const moves_at = set_at + word_size
const move_size = 2 * word_size
const moves_per_page = page_size / move_size - 1

// What the first word holds.
const is_clear = 0
const has_pair = 1
const has_list = 2

pub spec fn is_in_journal(page: Int, at: Int, size: Int) -> Bool {
  page == 0 and 64 <= at and at + size <= 128
}

// A log, and its new end. The entries up to there have to be safe already.
pub data Move { home: Page, end: Position }

// How many pages it takes to commit this many moves.
pub fn pages_for(move_count: Size) -> Size {
  if move_count <= 2 { 0 } else { move_count.ceil_div(moves_per_page) }
}

// Nothing else may be using `pages`.
pub fn commit(moves: [Move], pages: [Page] = []) {
  require moves.size >= 2, pages.size == pages_for(moves.size)

  // The moves are recorded before they count, and count before any is made. They stop counting only
  // when all have been made, and before any of the logs can change again.
  claim before set(state) {
    if moves.size == 2 {
      state == has_pair and record(moves[0], moves[1]) returned _
    } else {
      state == has_list and record_list(moves, pages) returned _
    }
  }

  claim before set_marker(_, _) { set returned _ and clear never called }
  claim before clear() {
    every move in moves { set_marker(move.home, move.end) returned _ }
  }

  claim clear returned _

  if moves is [first, second] {
    record(first, second)
    set(has_pair)
  } else {
    record_list(moves, pages)
    set(has_list)
  }

  for move in moves { set_marker(move.home, move.end) }
  clear()
}

spec fn has_move(bytes: [u8], at: Int, move: Move) -> Bool {
  bytes.load_le64(at) == move.home and bytes.load_le64(at + 8) == move.end.word()
}

fn record(first: Move, second: Move) {
  claim any persist(page, at, bytes) returned _ {
    (page, at, bytes.size) == (0, 72, 32)
      and has_move(bytes, 0, first)
      and has_move(bytes, 16, second)
  }

  var bytes = [u8(0); 2 * move_size]
  for n, move in [first, second] {
    bytes.store_le64(n * move_size, move.home)
    bytes.store_le64(n * move_size + word_size, move.end.word())
  }

  persist(0, moves_at, bytes)
}

fn record_list(moves: [Move], pages: [Page]) {
  claim before persist(page, at, bytes) { pages.has(page) or is_in_journal(page, at, bytes.size) }

  for n, page in pages {
    rest = moves[n * moves_per_page..]
    var bytes = List<u8>()
    bytes.put_le64(u64(rest.size))
    bytes.put_le64(pages.get(n + 1) else 0)
    for move in rest.first_items(moves_per_page) {
      bytes.put_le64(move.home)
      bytes.put_le64(move.end.word())
    }

    persist(page, 0, bytes)
  }

  persist_word(0, moves_at, pages[0])
}

fn set(state: u64) {
  claim persist(0, 64, state.le_bytes()) returned _ and persist.calls.size == 1

  persist_word(0, set_at, state)
}

pub fn clear() {
  claim persist(0, 64, u64(0).le_bytes()) returned _ and persist.calls.size == 1

  persist_word(0, set_at, is_clear)
}

// Finishes a change that a crash interrupted. It's safe to crash in here too. Returns false if the
// journal is damaged.
pub fn recover(page_count: Int) -> Bool {
  recorded = match load_settled_word(0, set_at) {
    journal.is_clear => return true
    journal.has_pair => recorded_moves(0, moves_at, 2, page_count)
    journal.has_list => recorded_list(page_count)
    else => none
  }

  moves = recorded else return false
  for move in moves { set_marker(move.home, move.end) }
  clear()
  true
}

// Each page has to count fewer moves than the one before, so a list that loops is refused.
fn recorded_list(page_count: Int) -> List<Move>? {
  var page = try recorded_page(0, moves_at, page_count), moves = List<Move>()
  var left = try Size.of(load_word(page, 0))
  loop {
    count = min(left, moves_per_page)
    moves.append(try recorded_moves(page, move_size, count, page_count))
    left -= count
    if left == 0 { return moves }
    page = try recorded_page(page, word_size, page_count)
    if load_word(page, 0) != left { return none }
  }
}

fn recorded_moves(page: Page, start: Int, count: Size, page_count: Int) -> List<Move>? {
  var moves = List<Move>()
  for at in start..start + count * move_size by move_size {
    home = try recorded_page(page, at, page_count)
    moves.push(Move { home, end: Position.of_word(load_word(page, at + word_size)) })
  }

  moves
}

fn recorded_page(page: Page, at: Int, page_count: Int) -> Page? {
  found = try Page.of(load_word(page, at))
  if 0 < found < page_count { found } else { none }
}
