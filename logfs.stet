// A file system for persistent memory, in which every file and directory has its own log.
//
//     with Memory = memory.new(1024) {
//       logfs.format()
//       with Volume = logfs.mount() { logfs.save("/hello.txt", "Hello") }
//     }
//
// Any thread may make any call. A change is safe once its call returns, and a crash before that
// leaves all of it or none. A call that fails has changed nothing. `batch` does the same for
// several changes at once.

pub module

part src/volume, src/shards, src/slots, src/locks, src/turns, src/space, src/reserve, src/paths
part src/mounting, src/changes, src/directories, src/files, src/renaming, src/compacting
part src/restarting, src/reclaiming, src/rehearsing, src/batches, src/proofs/space

import parallel
import tasks
import ./memory { Memory, page_size }
import ./src/blocks { FileIndex, Piece, each_part }
import ./src/edits { Edits, Original }
import ./src/entries { Entry, Link, Page, is_name, many_renames, max_file_size }
import ./src/folding { Folded, reserved_pages }
import ./src/journal { Move }
import ./src/logs { Draft, Log, Position, Room, Run, Span, Tail, load_word, persist, persist_word }
import ./src/names { Names }
import ./src/nodes { Directory, FileNode, IndexedFile, Node, Plan }
import ./src/packing { Packed }

pub type Kind = entries.Kind

pub table Problem | message: Str {
  bad_path        | "that path isn't allowed"
  missing         | "there's no such file or directory"
  exists          | "that name is taken"
  not_a_directory | "that isn't a directory"
  is_a_directory  | "that's a directory"
  not_empty       | "that directory isn't empty"
  into_itself     | "a directory can't be moved into itself"
  too_large       | "the file is too large to load whole, or would be larger than 2^56 bytes"
  canceled        | "the task was canceled while it waited for another thread"
  no_space        | "the memory is full"
  needs_mount     | "a later mount or format replaced the volume, or a change was stopped partway"
  not_formatted   | "the memory doesn't hold a file system"
  damaged         | "the file system is damaged"
  changed         | "a check in the batch doesn't hold"
}

Problem is Shown {
  fn text(self) -> Text { @message }
}
