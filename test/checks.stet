// What the scripts in this folder share. It has no `main`, so it isn't run by itself.

import logfs { ThreadCount, Volume }

pub fn check(is_true: Bool, what: Str) {
  if not is_true { panic("expected that {what}") }
}

// Every path with its contents, and the number of free pages.
pub data Description { paths: List<(Text, List<u8>)>, free_pages: Size }

pub fn describe() -> Description {
  var paths = List<(Text, List<u8>)>(), directories: List<Text> = [""]
  while directories.pop() is some(directory) {
    for name in logfs.list(directory) {
      path = "{directory}/{name}"
      is_file = logfs.kind_of(path) == :file
      paths.push((path, if is_file { logfs.load(path) } else { [] }))
      if not is_file { directories.push(path) }
    }
  }

  Description { paths, free_pages: logfs.free_pages() }
}

// This mounts the memory itself, and so shuts out the volume that's in use.
pub fn check_mount_finds(before: Description, threads: ThreadCount? = none) {
  with Volume = logfs.mount(threads) {
    check(describe() == before, "a mount finds the same tree and free pages")
  }
}
