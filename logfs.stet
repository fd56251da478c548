// A file system for persistent memory, in which every file and directory has its own log.
//
//     with Memory = memory.new(1024) {
//       logfs.format()
//       with Volume = logfs.mount() { logfs.save("/hello.txt", "Hello") }
//     }
//
// Any thread may make any call. A change is safe once its call returns, and a crash before that
// leaves all of it or none. A call that fails has changed nothing.

pub module

part src/shards, src/space, src/mounting

import tasks
import ./memory { Memory }
import ./src/entries { Link, Page }
import ./src/logs { load_word, persist_word }
import ./src/nodes { Node }

pub table Problem | message: Str {
  no_space        | "the memory is full"
  not_formatted   | "the memory doesn't hold a file system"
  damaged         | "the file system is damaged"
}

Problem is Shown {
  fn text(self) -> Text { @message }
}
