import ../crashes { History }
import ../memory { Memory }
import ../tests/helpers/recovery { each_image }

with Memory, History = crashes.new(3)

fn move_both_to(at: u16) {
  commit([
    Move { home: 1, end: Position { page: 1, at } },
    Move { home: 2, end: Position { page: 2, at } },
  ])
}

fn markers() -> (u16, u16) {
  (Position.of_word(load_word(1, 0)).at, Position.of_word(load_word(2, 0)).at)
}

fn each_crash(check: fn(List<u8>)) { each_image(check, mixtures: 3) }

test "the journal moves both markers or neither, even if recovery crashes too" {
  move_both_to(32)
  History.forget()
  move_both_to(48)
  expect markers() == (48, 48)
  each_crash(image => {
    with Memory, History = crashes.from_image(image) else panic("whole pages") {
      expect recover(3)
      recovered = markers()
      expect recovered == (32, 32) or recovered == (48, 48)
      each_crash(again => {
        with Memory = memory.from_image(again) else panic("whole pages") {
          expect recover(3) and markers() == recovered
        }
      })
    }
  })
}

test "a journal that names a page that can't be a home is damaged" {
  move_both_to(32)
  set(has_pair)
  persist_word(0, moves_at, each(u64(0), 3, 1 << 32))
  expect not recover(3)
}

// The logs are in pages 1 to `count`, and the list is in the pages after those.
fn move_all_to(count: Size, at: u16) {
  commit(
    List.filled_by(count, n => Move { home: Page(n + 1), end: Position { page: Page(n + 1), at } }),
    List.filled_by(pages_for(count), n => Page(count + 1 + n)),
  )
}

fn distinct_markers(count: Size) -> Set<u16> {
  Set.of(List.filled_by(count, n => Position.of_word(load_word(Page(n + 1), 0)).at))
}

test "the journal moves all the markers in a list or none, even if recovery crashes too" {
  count = each(3, 5)
  with Memory, History = crashes.new(7) {
    move_all_to(count, 32)
    History.forget()
    move_all_to(count, 48)
    expect distinct_markers(count).keys() == [48]
    each_crash(image => {
      with Memory, History = crashes.from_image(image) else panic("whole pages") {
        expect recover(7)
        recovered = distinct_markers(count)
        expect recovered.size == 1
        each_crash(again => {
          with Memory = memory.from_image(again) else panic("whole pages") {
            expect recover(7) and distinct_markers(count) == recovered
          }
        })
      }
    })
  }
}

// Leaves the journal set, with every marker as it was before.
fn interrupt_list(count: Size) {
  move_all_to(count, 48)
  for home in 1..=count {
    set_marker(Page(home), Position { page: Page(home), at: 32 })
  }

  set(has_list)
}

test "the journal's list is recovered whole, however many pages it takes" {
  count = each(254, 255, 256, 510, 511)
  with Memory = memory.new(520) {
    interrupt_list(count)
    expect recover(520) and distinct_markers(count).keys() == [48]
  }
}

test "a list that loops, strays or names a page that can't be a home is damaged, and moves nothing" {
  (page, at, word) = each(
    (Page(0), moves_at, u64(310)),
    (301, 0, 1 << 60),
    (301, 0, 301),
    (301, word_size, 0),
    (301, word_size, 301),
    (302, move_size, 310),
  )

  with Memory = memory.new(310) {
    interrupt_list(300)
    persist_word(page, at, word)
    expect not recover(310) and distinct_markers(300).keys() == [32]
  }
}
