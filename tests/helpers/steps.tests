// Runs the model's steps on the real file system.

import logfs { Problem, Refusal }
import ../model { Step, Tree }

// Takes a step, or returns why it couldn't be taken.
pub fn attempt(step: Step) -> Problem? {
  run(step) catch problem { return problem }
  none
}

pub fn attempt_batch(steps: [Step]) -> Refusal? {
  logfs.batch(steps) catch refusal { return refusal }
  none
}

fn run(step: Step) fails Problem {
  match step {
    :make_directory(path) => logfs.make_directory(path)
    :create(path, contents) => _ = logfs.create(path, contents)
    :save(path, contents) => logfs.save(path, contents)
    :write(path, offset, bytes) => logfs.open(path).write(offset, bytes)
    :append(path, bytes) => _ = logfs.open(path).append(bytes)
    :resize(path, size) => logfs.open(path).resize(size)
    :remove(path) => logfs.remove(path)
    :remove_tree(path) => logfs.remove_tree(path)
    :rename(from, to) => logfs.rename(from, to)
    :check_size(_, _) | :check_bytes(_, _, _) => panic("only a batch has checks")
  }
}

// All that the mounted volume holds.
pub fn current_tree() -> Tree {
  var tree = Tree {}, directories: List<Text> = [""]
  while directories.pop() is some(directory) {
    for name in logfs.list(directory) {
      path = "{directory}/{name}"
      if logfs.kind_of(path) == :directory {
        tree.items[path] = :directory
        directories.push(path)
      } else {
        tree.items[path] = :file(logfs.load(path))
      }
    }
  }

  tree
}
