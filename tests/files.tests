import clock { FakeRandom }
import logfs { Volume }
import logfs/memory { Memory, page_size }
import ./helpers/recovery { check_mount }

with Memory = memory.new(64)

fn text_of(path: Str) -> Text { logfs.load(path).replace([0], "_").utf8_lossy() }

test "a file can be written, extended and cut, and is there at the next mount" {
  logfs.format()
  file = with Volume = logfs.mount() {
    file = logfs.create("/greeting", "hello world")
    file.write(6, "there")
    file.resize(8)
    file.write(10, "!")
    expect file.append("?") == 11
    file
  }

  with Volume = logfs.mount() {
    expect text_of("/greeting") == "hello th__!?" and logfs.open("/greeting") == file
    var bytes = [u8('.'); 4]
    expect file.read(10, edit bytes) == 2 and bytes.utf8() == "!?.."
    expect file.read(99, edit bytes) == 0
  }
}

test "saving makes a file or replaces it, and a small one takes one page" {
  logfs.format()
  with Volume = logfs.mount() {
    free = logfs.free_pages()
    for contents in ["long ".repeat(5000), "", "short"] {
      logfs.save("/note", contents)
      expect text_of("/note") == contents
    }

    expect logfs.free_pages() == free - 1
  }
}

test "files and directories aren't mistaken for each other" {
  logfs.format()
  with Volume = logfs.mount() {
    logfs.make_directory("/d")
    logfs.create("/f")
    expect logfs.save("/d", "x") fails :is_a_directory
    expect logfs.load("/d") fails :is_a_directory
    expect logfs.list("/f") fails :not_a_directory
    expect logfs.kind_of("/f/g") fails :not_a_directory
    expect logfs.save("/f/g", "x") fails :not_a_directory
    expect logfs.save("/e/g", "x") fails :missing
    expect logfs.create("/f") fails :exists
  }
}

test "a file can reach 2^56 bytes, and its holes take no space" {
  logfs.format()
  with Volume = logfs.mount() {
    file = logfs.create("/sparse")
    file.write((1 << 56) - 3, "end")
    expect file.append("!") fails :too_large
  }

  with Volume = logfs.mount() {
    var bytes = [u8('.'); 5]
    expect logfs.open("/sparse").read((1 << 56) - 4, edit bytes) == 4
    expect bytes == [0, 'e', 'n', 'd', '.'] and logfs.free_pages() == 53
  }
}

test "one file can fill the memory, and a write that doesn't fit changes nothing" {
  logfs.format()
  with Volume = logfs.mount() {
    file = logfs.create("/big", "start")
    size = logfs.free_pages() * page_size
    expect file.write(0, "x".repeat(size + 2000)) fails :no_space
    expect text_of("/big") == "start"
    file.write(0, "x".repeat(size))
    expect text_of("/big") == "x".repeat(size) and logfs.free_pages() == 0
  }
}

test "a handle from before a format reaches nothing" {
  logfs.format()
  old_file = with Volume = logfs.mount() { logfs.create("/a") }
  logfs.format()
  with Volume = logfs.mount() {
    logfs.create("/a")
    expect old_file.size() fails :missing
  }
}

test "a removed file's handle doesn't reach the file that gets its page" {
  logfs.format()
  gone = with Volume = logfs.mount() {
    gone = logfs.create("/a", "old")
    logfs.remove("/a")
    logfs.create("/a", "new")
    expect gone.append("!") fails :missing
    gone
  }

  with Volume = logfs.mount() {
    logfs.remove("/a")
    logfs.create("/a", "newer")
    expect gone.size() fails :missing
  }
}

test "saves of every size agree with each other, and with the next mount" (sizes: List<u16>) {
  logfs.format()
  with Volume = logfs.mount() {
    for n, size in sizes.first_items(30) {
      var contents = List.filled_by(Int(size) * 37 % 33_000, at => u8((at + n) % 251))
      logfs.save("/f", contents)
      if size % 5 == 0 {
        logfs.open("/f").append("more")
        contents.extend("more")
      }

      expect logfs.load("/f") == contents
      check_mount()
    }
  }
}

// The two memories are filled alike, from the same random numbers, so the directory gets the file's
// page and serial.
test "a handle from other memory doesn't reach a directory" {
  file = with Memory = memory.new(64), Random = FakeRandom.new() {
    logfs.format()
    with Volume = logfs.mount() { logfs.create("/a") }
  }

  logfs.format()
  with Volume = (with Random = FakeRandom.new() { logfs.mount() }) {
    logfs.make_directory("/a")
    expect file.size() fails :missing
  }
}
