import logfs { Volume }
import logfs/memory { Memory }

with Memory = memory.new(64)

test "a huge file isn't loaded, and can still be read in parts" {
  logfs.format()
  with Volume = logfs.mount() {
    file = logfs.create("/sparse")
    file.resize(1_048_576)
    expect logfs.load("/sparse") == List.filled(1_048_576, u8(0))

    for size in [1 << 56, (1 << 30) + 1] {
      file.resize(size)
      expect logfs.load("/sparse") fails :too_large
      var end = [u8(1); 10]
      expect file.read(size - 10, edit end) == 10 and end == [0; 10]
    }
  }
}
