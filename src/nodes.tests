import ../memory { Memory }

with Memory = memory.new(4)

const file = Link { home: 1, serial: 5, kind: :file }
const directory = Link { home: 2, serial: 6, kind: :directory }

fn recovered_from(link: Link, entries: [Entry]) -> Node? {
  var draft = Log.empty(link.home).draft()
  for entry in entries { draft.add(entry, () => panic("the entries fit in one page")) }
  draft.stage()
  logs.set_marker(link.home, draft.end)
  from_runs(link, try logs.read(link.home, 4))
}

test "a directory has the names that its log leaves" {
  entries: List<Entry> = [:link("a", directory), :link("b", file), :link("a", file), :unlink("b")]
  node = recovered_from(directory, entries) else panic("the log is sound")
  names = node.as_directory().names
  expect names.list() == ["a"] and names.get("a") == file
  expect names.live_bytes() == 32
}

test "a file's patches are read from its log" {
  Memory.store(3, 0, "hello world")
  entries: List<Entry> = [:block(0, 3, 11), :patch(6, "there!!"), :resize(12)]
  node = recovered_from(file, entries) else panic("the log is sound")
  var bytes = [u8(0); 12], pages = List<Page>()
  :file(:indexed(found)) = node else panic("it's a file")
  found.index.read(0, edit bytes)
  node.add_pages(edit pages)
  expect bytes.utf8() == "hello there!" and found.index.size == 12 and pages == [3]
}

test "an entry that makes no sense in its log is damage" {
  expect recovered_from(file, [:link("a", file)]) is none
  expect recovered_from(directory, [:resize(1)]) is none
  expect recovered_from(directory, [:unlink("a")]) is none
  expect recovered_from(file, List.filled_by(33, n => Entry.patch(n, "x"))) is none
}
