import ../crashes { History, Unflushed }
import ../memory { Memory }

with Memory, History = crashes.new(3)

fn move_both_to(at: u16) {
  commit(
    Move { home: 1, end: Position { page: 1, at } },
    Move { home: 2, end: Position { page: 2, at } },
  )
}

fn markers() -> (u16, u16) {
  (Position.of_word(load_word(1, 0)).at, Position.of_word(load_word(2, 0)).at)
}

// Calls `check` with what each crash so far could have left.
fn each_image(check: fn(List<u8>)) {
  for step in 0..=History.steps() {
    for unflushed in [Unflushed.lost, :kept, :torn(1), :torn(2), :torn(3)] {
      check(History.image_after(step, unflushed))
    }
  }
}

test "both markers move or neither does, even if recovery crashes too" {
  move_both_to(32)
  History.forget()
  move_both_to(48)
  expect markers() == (48, 48)
  each_image(image => {
    with Memory, History = crashes.from_image(image) else panic("whole pages") {
      expect recover(3)
      recovered = markers()
      expect recovered == (32, 32) or recovered == (48, 48)
      each_image(again => {
        with Memory = memory.from_image(again) else panic("whole pages") {
          expect recover(3) and markers() == recovered
        }
      })
    }
  })
}

test "a journal that names a page that can't be a home is damaged" {
  move_both_to(32)
  set()
  persist_word(0, moves_at, each(u64(0), 3, 1 << 32))
  expect not recover(3)
}
