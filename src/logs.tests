import ../crashes { History }

const pages = 8
const home: Page = 1

with Memory, History = crashes.new(pages)

// Commits `count` entries of 1 KiB, taking any new pages from the end of `spare`.
fn append(edit log: Log, count: Int, edit spare: List<Page>) {
  var draft = log.draft()
  for _ in 0..count {
    draft.add(:patch(0, [u8(7); 1008]), () => spare.pop() else panic("a page is spare"))
  }

  draft.stage()
  set_marker(home, draft.end)
  draft.each_run(run => log.extend(run))
}

fn read_back() -> Log? {
  var log = Log.empty(home)
  for run in try read(home, pages) { log.extend(run) }
  log
}

test "a log grows over several pages, and reads back" {
  var log = Log.empty(home), spare: List<Page> = [2, 7, 5]
  for count in [0, 2, 7] {
    append(edit log, count, edit spare)
    expect read_back() == log
  }

  expect log.pages == [5, 7] and log.entry_bytes == 9 * 1024
}

test "one word commits all the pages that a draft adds to a log" {
  var log = Log.empty(home), spare: List<Page> = [2, 7, 5]
  append(edit log, 2, edit spare)
  before = log
  History.forget()
  append(edit log, 7, edit spare)
  for step in 0..=History.steps() {
    for unflushed in [crashes.Unflushed.lost, :kept, :torn(step)] {
      image = History.image_after(step, unflushed)
      found = with Memory = crashes.from_image(image) else panic("whole pages") { read_back() }
      expect found == log or (found == before and step < History.steps())
    }
  }
}

test "a chain that loops, strays or leaves the memory is refused" {
  var log = Log.empty(home), spare: List<Page> = [2, 7, 5]
  append(edit log, 9, edit spare)
  (page, at) = each((5, 32), (7, 32), (3, 32), (pages, 32), (home, 8), (home, 4112))
  persist_word(5, 0, Position { page: Page(page), at: u16(at) }.word())
  expect read_back() is none
}

test "a chain that skips a page, or has another log's, is refused" {
  var log = Log.empty(home), spare: List<Page> = [2, 7, 5]
  append(edit log, 9, edit spare)
  if each(true, false) {
    persist_word(7, 0, load_word(5, 0))
  } else {
    persist(5, 8, (home + 1).le_bytes())
  }

  expect read_back() is none
}
