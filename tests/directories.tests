import logfs { Volume }
import logfs/memory { Memory }

with Memory = memory.new(64)

test "directories nest, and are there at the next mount" {
  logfs.format()
  with Volume = logfs.mount() {
    for path in ["/b", "a", "/a//deep/", "/a/été"] { logfs.make_directory(path) }
  }

  with Volume = logfs.mount() {
    expect logfs.list("/") == ["a", "b"] and logfs.list("a") == ["deep", "été"]
    expect logfs.kind_of("/a/deep") == :directory and logfs.kind_of("/b/deep") is none
    expect logfs.free_pages() == 50
  }
}

test "a directory needs a good name that's free, and a parent" {
  logfs.format()
  with Volume = logfs.mount() {
    logfs.make_directory("/a")
    expect logfs.make_directory("/a") fails :exists
    expect logfs.make_directory("/b/c") fails :missing
    expect logfs.make_directory(each("", "/", "/a/..", "./b", "n".repeat(256))) fails :bad_path
  }
}

test "a directory's log grows until the memory is full" {
  logfs.format()
  with Volume = logfs.mount() {
    for n in 0..51 { logfs.make_directory("{n}".pad_start(255, 'n')) }
    expect logfs.make_directory("one more") fails :no_space
  }

  with Volume = logfs.mount() {
    expect logfs.list("/").size == 51 and logfs.free_pages() == 0
  }
}

test "a rename replaces only its own kind, and never cuts a directory off from the root" {
  logfs.format()
  with Volume = logfs.mount() {
    for path in ["/a", "/a/b", "/empty"] { logfs.make_directory(path) }
    file = logfs.create("/a/b/f", "kept")
    logfs.create("/g")
    expect logfs.rename("/a", "/a/b/c") fails :into_itself
    expect logfs.rename("/a/b", "/a") fails :not_empty
    expect logfs.rename("/empty", "/a") fails :not_empty
    expect logfs.rename("/g", "/empty") fails :is_a_directory
    expect logfs.rename("/empty", "/g") fails :not_a_directory
    expect logfs.rename("/", "/c") fails :bad_path

    logfs.rename("/a", "a/")
    logfs.rename("/a/b", "/empty")
    logfs.rename("/empty/f", "/g")
    expect logfs.list("/") == ["a", "empty", "g"] and logfs.open("/g") == file
  }
}
