// Makes up steps, batches and contents.

import random { Rng }
import logfs/memory { page_size }
import ../model { Step, Tree }

// Most of these steps suit `tree`, so that they get somewhere, and the rest try the refusals.
pub fn random_step(edit rng: Rng, tree: Tree) -> Step {
  file = random_path(edit rng, tree.items.filter((_, item) => item is :file(_)).keys())
  directories = tree.items.filter((_, item) => item is :directory).keys()
  parent = if rng.chance(0.4) { "" } else { random_path(edit rng, directories) }
  fresh = "{parent}/{random_name(edit rng)}"
  anything = random_path(edit rng, tree.items.keys())
  bytes = random_bytes(edit rng, random_size(edit rng))
  whole = random_bytes(edit rng, random_whole_size(edit rng, tree))
  match rng.below(17) {
    0..=1 => :make_directory(fresh)
    2 => :create(fresh, whole)
    3..=4 => :save(if rng.chance(0.5) { file } else { fresh }, whole)
    5..=8 => :write(file, random_size(edit rng), bytes)
    9..=10 => :append(file, bytes)
    11 => :resize(file, random_size(edit rng))
    12 => :remove(anything)
    13 => :remove_tree(anything)
    else => :rename(anything, fresh)
  }
}

// A check of one of the files, which usually holds.
fn random_check(edit rng: Rng, tree: Tree) -> Step {
  path = random_path(edit rng, tree.items.filter((_, item) => item is :file(_)).keys())
  contents = tree.contents(path) catch _ { return :check_size(path, 0) }
  is_wrong = rng.chance(0.2)
  if rng.chance(0.3) { return :check_size(path, contents.size + Int(is_wrong)) }
  offset = rng.below(contents.size + 1)
  var bytes = copy contents[offset..].first_items(random_size(edit rng))
  if is_wrong { bytes.push(0) }
  :check_bytes(path, offset, bytes)
}

// Each step is drawn for the tree that the earlier ones leave. Few of those that would be refused
// are kept, so that most batches succeed.
pub fn random_batch(edit rng: Rng, first: Tree, most_steps: Size) -> List<Step> {
  var tree = copy first, steps = List<Step>()
  for _ in 0..rng.between(1, most_steps) {
    step = if rng.chance(0.15) { random_check(edit rng, tree) } else { random_step(edit rng, tree) }

    if tree.attempt(step) is none or rng.chance(0.1) { steps.push(step) }
  }

  steps
}

// Most of these are small writes, which make the file's log grow.
pub fn random_file_step(edit rng: Rng, path: Str) -> Step {
  match rng.below(12) {
    0..=1 => :save(path, random_bytes(edit rng, random_whole_size(edit rng, Tree {})))
    2 => :resize(path, random_size(edit rng))
    3 => :write(path, random_size(edit rng), random_bytes(edit rng, random_size(edit rng)))
    4..=5 => :append(path, random_bytes(edit rng, rng.between(1, 1024)))
    else => :write(path, rng.below(3 * page_size), random_bytes(edit rng, rng.between(1, 1024)))
  }
}

fn random_path(edit rng: Rng, likely: [Text]) -> Text {
  if rng.chance(0.9) and rng.choice(likely) is some(path) { return path }
  "/{random_name(edit rng)}"
}

// A long name fills a directory's log quickly.
fn random_name(edit rng: Rng) -> Text {
  match rng.below(3) {
    0 => "a"
    1 => "b"
    else => "c".repeat(255)
  }
}

// Sizes at and around the edges of words, lines, patches, packed logs and pages.
fn random_size(edit rng: Rng) -> Size {
  edges = [0, 8, 8, 64, 64, 1000, 1024, 1024, 1984, 3936, 4096, 8192]
  max(edges[rng.below(edges.size)] + rng.between(-2, 2), 0)
}

// The largest file that's packed has six pages, and this much more in its log.
pub const largest_packed = 6 * page_size + 3840

// A whole file may also be near the limits of packing. A tree gets at most two that large, so that
// it fits in a small memory.
fn random_whole_size(edit rng: Rng, tree: Tree) -> Size {
  large_count = tree.items.count((_, item) => item is :file(bytes) and bytes.size > 5 * page_size)
  if large_count >= 2 or rng.chance(0.7) { return random_size(edit rng) }
  edges = [6 * page_size, 6 * page_size + 1024, largest_packed, largest_packed, 7 * page_size]
  edges[rng.below(edges.size)] + rng.between(-2, 2)
}

fn random_bytes(edit rng: Rng, size: Size) -> List<u8> { counting_from(rng.below(251), size) }

// The bytes count up, so that one in the wrong place shows.
pub fn counting_from(first: Size, size: Size) -> List<u8> {
  List.filled_by(size, n => u8((first + n) % 251 + 1))
}
