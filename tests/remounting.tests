import logfs { Volume }
import logfs/memory { Memory }

with Memory = memory.new(128)

test "the latest mount or format wins" {
  is_formatted = each(false, true)
  logfs.format()
  with Volume = logfs.mount() {
    logfs.save("/a", "first")
    file = logfs.open("/a")
    var bytes = [u8(0); 5]
    var later = if is_formatted { none } else { some(logfs.mount()) }
    if edit later is some(volume) {
      with Volume = edit volume { logfs.save("/b", "second") }
    } else {
      logfs.format()
    }

    before = memory.image()
    expect logfs.save("/c", "third") fails :needs_mount
    expect logfs.remove("/a") fails :needs_mount
    expect logfs.load("/a") fails :needs_mount
    expect file.write(0, "F") fails :needs_mount
    expect file.read(0, edit bytes) fails :needs_mount
    expect memory.image() == before

    if edit later is some(volume) {
      with Volume = edit volume {
        file.write(0, "F")
        expect file.read(0, edit bytes) == 5 and bytes.utf8() == "First"
      }
    }
  }

  with Volume = logfs.mount() {
    expect logfs.list("/") == if is_formatted { [] } else { ["a", "b"] }
  }
}

test "mounting a copy of the memory shuts nobody out" {
  logfs.format()
  with Volume = logfs.mount() {
    var other = memory.from_image(memory.image()) else panic("an image is whole pages")
    var volume = with Memory = edit other { logfs.mount() }
    for n in 0..2 {
      logfs.save("/f", "original {n}")
      with Memory = edit other, Volume = edit volume {
        logfs.save("/f", "copy {n}")
        expect logfs.load("/f") == "copy {n}".bytes
      }

      expect logfs.load("/f") == "original {n}".bytes
    }
  }
}
