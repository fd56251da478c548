// Removing a directory with everything in it.

import logfs { Refusal, Volume }
import logfs/memory { Memory }
import ./batches { check_mount, check_refusal }
import ./steps { counting_from }

with Memory = memory.new(200)

// Formats the memory, with the tree /build and two files outside it. Returns how many pages were
// free before /build was made.
pub fn set_up_build() -> ignorable Size {
  logfs.format()
  with Volume = logfs.mount() {
    logfs.create("/keep", "k")
    logfs.make_directory("/build2")
    logfs.create("/build2/x", "k")
    free = logfs.free_pages()
    logfs.make_directory("/build")
    logfs.create("/build/a.o", counting_from(0, 50_000))
    logfs.make_directory("/build/sub")
    logfs.create("/build/sub/b.o", "b")
    logfs.make_directory("/build/sub/e")
    free
  }
}

test "removing a tree frees all of it, and leaves the rest" {
  free = set_up_build()
  with Volume = logfs.mount() {
    logfs.remove_tree("/build")
    expect logfs.list("/") == ["build2", "keep"] and logfs.free_pages() == free
    expect logfs.load("/keep") == "k".bytes and logfs.load("/build2/x") == "k".bytes
    check_mount()
  }
}

test "neither an open file nor a path that was used leads into a removed tree" {
  set_up_build()
  with Volume = logfs.mount() {
    file = logfs.open("/build/sub/b.o")
    expect logfs.load("/build/sub/b.o") == "b".bytes
    logfs.remove_tree("//build/")

    var bytes = [u8(0); 1]
    expect file.read(0, edit bytes) fails :missing
    expect file.write(0, "c") fails :missing
    expect file.size() fails :missing

    logfs.make_directory("/build")
    expect logfs.list("/build").is_empty()
    expect logfs.load("/build/sub/b.o") fails :missing
    expect logfs.save("/build/sub/b.o", "c") fails :missing
    check_mount()
  }
}

test "a tree's removal is refused as a plain one is, but for not being empty" {
  set_up_build()
  with Volume = logfs.mount() {
    (before, free) = (memory.image(), logfs.free_pages())
    expect logfs.remove_tree("/nothing") fails :missing
    expect logfs.remove_tree("/keep/x") fails :not_a_directory
    expect logfs.remove_tree("/") fails :bad_path
    expect logfs.remove_tree("/build/..") fails :bad_path
    expect logfs.remove("/build") fails :not_empty
    expect memory.image() == before and logfs.free_pages() == free

    for path in ["/build/a.o", "/build/sub/e"] { logfs.remove_tree(path) }
    expect logfs.list("/build") == ["sub"] and logfs.list("/build/sub") == ["b.o"]
    check_mount()

    _ = logfs.mount()
    mounted = memory.image()
    expect logfs.remove_tree("/build") fails :needs_mount
    expect memory.image() == mounted
  }
}

test "a batch removes a tree as its earlier steps left it" {
  set_up_build()
  with Volume = logfs.mount() {
    (moved_in, moved_out) = (logfs.open("/keep"), logfs.open("/build/sub/b.o"))
    logfs.batch([
      :rename("/build/sub/b.o", "/b.o"),
      :rename("/keep", "/build/sub/keep"),
      :create("/build/sub/e/new", []),
      :remove_tree("/build"),
      :rename("/build2", "/build"),
    ])

    expect logfs.list("/") == ["b.o", "build"] and logfs.list("/build") == ["x"]
    var bytes = [u8(0); 1]
    expect moved_out.read(0, edit bytes) == 1 and bytes.utf8() == "b"
    expect moved_in.read(0, edit bytes) fails :missing
    check_mount()
  }
}

test "a later step finds the tree gone, and its refusal leaves the tree whole" {
  set_up_build()
  with Volume = logfs.mount() {
    check_refusal(
      [:save("/keep", "z".bytes), :remove_tree("/build"), :append("/build/sub/b.o", "!".bytes)],
      Refusal { problem: :missing, step: 2 },
    )
  }
}
