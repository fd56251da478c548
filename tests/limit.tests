// README.md's limit on how full a memory may be, tried on memories that are filled right up to it.

import logfs { Volume }
import random { Rng }
import logfs/memory { Memory, page_size }
import ./helpers/recovery { check_mount }
import ./helpers/samples { pages_for }
import ./helpers/steps { attempt }
import ./model { Step }

// A file that uses `blocks` blocks, and has a hole after each if it's sparse.
data Subject { path: Text, blocks: Size, is_sparse: Bool, contents: List<u8> = [] }

// No change writes to more than `widest` blocks.
data Workload { subjects: List<Subject>, directories: Size, name_size: Size, widest: Size }

// Counts pages as README.md says to.
fn Workload.count(self) -> Int {
  names = @subjects.size * (@name_size + 32) + @directories * (3 + 32)
  1 + @directories + @subjects.sum(file => 1 + file.blocks) + names.ceil_div(1000) + @widest
}

fn draw_workload(edit rng: Rng, files: Size, most_blocks: Size) -> Workload {
  var work = Workload {
    subjects: [],
    directories: 1 + rng.below(min(files, 8)),
    name_size: [6, 40, 255][rng.below(3)],
    widest: [2, 2, 9][rng.below(3)],
  }

  for _ in 0..files {
    work.subjects.push(Subject {
      path: work.new_path(edit rng),
      blocks: rng.between(most_blocks.ceil_div(4), most_blocks),
      is_sparse: rng.chance(0.3),
    })
  }

  work
}

fn Workload.new_path(self, edit rng: Rng) -> Text {
  loop {
    path = "/{rng.below(@directories)}/{rng.below(1_000_000).zero_pad(@name_size)}"
    if not @subjects.any(file => file.path == path) { return path }
  }
}

// A file that starts empty gets its blocks from the writes, which keeps their bytes in its log.
fn Workload.create(edit self, edit rng: Rng) {
  for n in 0..@directories { logfs.make_directory("/{n}") }
  for edit file in @subjects {
    if not file.is_sparse and rng.chance(0.6) { file.contents = rng.bytes(file.blocks * page_size) }
    logfs.create(file.path, file.contents)
  }
}

fn Subject.overwrite(edit self, edit rng: Rng, size: Size, is_aligned: Bool) {
  expect attempt(@draw_overwrite(edit rng, size, is_aligned)) is none
}

// The caller has to take the step.
fn Subject.draw_overwrite(edit self, edit rng: Rng, size: Size, is_aligned: Bool) -> Step {
  block = rng.below(@blocks)
  at = if is_aligned { 0 } else { rng.below(page_size) }
  (offset, room) = if @is_sparse {
    (2 * block * page_size + at, page_size - at)
  } else {
    (block * page_size + at, (@blocks - block) * page_size - at)
  }

  bytes = List.filled(min(size, room), u8(rng.between(1, 255)))
  @contents.grow_to(offset + bytes.size, 0)
  @contents[offset..offset + bytes.size].copy_from(bytes)
  :write(@path, offset, bytes)
}

// Changes a few neighboring files in one way, and leaves what that wastes for others to find.
fn Workload.churn(edit self, edit rng: Rng, changes: Size) {
  (first, count) = (rng.below(@subjects.size), [1, 3, @subjects.size][rng.below(3)])
  size = [rng.between(1, 200), rng.between(200, 1024), 1024, 1024, 3000][rng.below(5)]
  is_aligned = rng.chance(0.4)
  for _ in 0..changes {
    n = (first + rng.below(count)) % @subjects.size
    other_path = @new_path(edit rng)
    edit file = @subjects[n]
    match rng.below(40) {
      0 if file.blocks <= @widest and not file.is_sparse => {
        file.contents = rng.bytes(rng.below(file.blocks * page_size + 1))
        if rng.chance(0.5) { logfs.remove(file.path) }
        logfs.save(file.path, file.contents)
      }
      1..=4 => logfs.rename(replace(edit file.path, other_path), other_path)
      5 => file.overwrite(edit rng, rng.between(1, (@widest - 1) * page_size), is_aligned)
      else => file.overwrite(edit rng, size, is_aligned)
    }
  }
}

fn Workload.check(self) {
  for file in @subjects { expect logfs.load(file.path) == file.contents }
  check_mount()
}

fn check_limit(seed: u32, files: Size, most_blocks: Size) {
  var rng = random.new(seed)
  var work = draw_workload(edit rng, rng.between(1, files), rng.between(1, most_blocks))
  with Memory = memory.new(pages_for(work.count())) {
    logfs.format()
    with Volume = logfs.mount() { work.create(edit rng) }
    for _ in 0..3 {
      with Volume = logfs.mount() {
        for _ in 0..3 { work.churn(edit rng, work.count() + 100) }
        work.check()
      }
    }
  }
}

test "within the limit, one file can be changed without end" (seed: u32) {
  check_limit(seed, files: 1, most_blocks: 600)
}

test "within the limit, a few large files can be changed without end" (seed: u32) {
  check_limit(seed, files: 8, most_blocks: 100)
}

test "within the limit, many small files can be changed without end" (seed: u32) {
  check_limit(seed, files: 200, most_blocks: 4)
}

// What a batch counts for, as README.md says. Nodes are named by any path that they've had.
data Tally { nodes: Set<Text> = Set(), blocks: Set<(Text, Int)> = Set(), name_bytes: Int = 0 }

fn Tally.count(self) -> Int { @nodes.size + @blocks.size + @name_bytes.ceil_div(1000) }

fn Tally.add_name(edit self, path: Str) {
  (directory, name) = path.cut_last('/')
  @nodes.add(directory)
  @name_bytes += (name else panic("a path has a slash")).size + 32
}

fn Tally.add_bytes(edit self, path: Str, offset: Size, size: Size) {
  @nodes.add(path)
  for block in offset / page_size..(offset + size).ceil_div(page_size) {
    @blocks.add((path, block))
  }
}

fn Tally.add(edit self, step: Step) {
  match step {
    :write(path, offset, bytes) => @add_bytes(path, offset, bytes.size)
    :save(path, bytes) => @add_bytes(path, 0, bytes.size)
    :resize(path, _) => @nodes.add(path)
    :create(path, bytes) => {
      @add_name(path)
      @add_bytes(path, 0, bytes.size)
    }
    :make_directory(path) => {
      @add_name(path)
      @nodes.add(path)
    }
    :remove(path) | :remove_tree(path) => @add_name(path)
    :rename(from, to) => for path in [from, to] { @add_name(path) }
    :append(_, _) | :check_size(_, _) | :check_bytes(_, _, _) => panic("these aren't drawn")
  }
}

fn count_of(steps: [Step]) -> Int {
  var tally = Tally {}
  for step in steps { tally.add(step) }
  tally.count()
}

fn Subject.draw_steps(edit self, edit rng: Rng, size: Size, other_path: Str) -> List<Step> {
  match rng.below(20) {
    0 if not @is_sparse => {
      @contents = rng.bytes(rng.below(@blocks * page_size + 1))
      if rng.chance(0.5) { return [:save(@path, @contents)] }
      [:remove(@path), :create(@path, @contents)]
    }
    1 => {
      @contents.truncate(rng.between(@contents.size * 9 / 10, @contents.size))
      [:resize(@path, @contents.size)]
    }
    2..=3 => [:rename(replace(edit @path, other_path), other_path)]
    else => [@draw_overwrite(edit rng, size, rng.chance(0.4))]
  }
}

// Draws steps for as long as they count for no more than `widest`.
fn Workload.draw_batch(edit self, edit rng: Rng) -> List<Step> {
  var steps = List<Step>(), tally = Tally {}
  size = [8, rng.between(200, 1024), 1024, 3000, page_size][rng.below(5)]
  for _ in 0..2 * @widest {
    n = rng.below(@subjects.size)
    var file = copy @subjects[n]
    more = file.draw_steps(edit rng, size, @new_path(edit rng))
    for step in more { tally.add(step) }
    if tally.count() > @widest { break }
    @subjects[n] = file
    steps.extend(more)
  }

  steps
}

// The single calls leave waste that a batch has to reclaim.
fn check_batch_limit(seed: u32, files: Size, most_blocks: Size) {
  var rng = random.new(seed)
  var work = draw_workload(edit rng, rng.between(1, files), rng.between(1, most_blocks))
  work.widest = rng.between(4, work.count())
  with Memory = memory.new(pages_for(work.count())) {
    logfs.format()
    with Volume = logfs.mount() {
      work.create(edit rng)
      for _ in 0..12 {
        for _ in 0..rng.below(work.count()) {
          work.subjects[rng.below(work.subjects.size)].overwrite(edit rng, 1024, rng.chance(0.4))
        }

        logfs.batch(work.draw_batch(edit rng))
      }

      work.check()
    }
  }
}

test "within the limit, no batch is refused, in a few large files" (seed: u32) {
  check_batch_limit(seed, files: 3, most_blocks: 80)
}

test "within the limit, no batch is refused, in many small files" (seed: u32) {
  check_batch_limit(seed, files: 150, most_blocks: 3)
}

test "within the limit, no batch that makes or removes a whole tree is refused" (seed: u32) {
  var rng = random.new(seed)
  var work = draw_workload(edit rng, rng.between(1, 600), rng.between(1, 2))
  var making = List.filled_by(work.directories, n => Step.make_directory("/{n}"))
  for edit file in work.subjects {
    file.contents = rng.bytes(file.blocks * page_size)
    making.push(:create(file.path, file.contents))
  }

  removing = work.subjects.map(file => Step.remove(file.path))
  is_removed = rng.chance(0.5)
  work.widest = count_of(removing)
  with Memory =
      memory.new(pages_for(if is_removed { work.count() } else { 1 + count_of(making) })) {
    logfs.format()
    with Volume = logfs.mount() {
      logfs.batch(making)
      work.check()
      if is_removed { logfs.batch(removing) }
    }
  }
}

test "a step that removes a tree counts as one plain removal, however large that is" (seed: u32) {
  var rng = random.new(seed)
  var work = draw_workload(edit rng, rng.between(1, 300), rng.between(1, 2))
  removing = List.filled_by(work.directories, n => Step.remove_tree("/{n}"))
  work.widest = count_of(removing)
  with Memory = memory.new(pages_for(work.count())) {
    logfs.format()
    with Volume = logfs.mount() {
      empty = logfs.free_pages()
      work.create(edit rng)
      for _ in 0..work.count() {
        work.subjects[rng.below(work.subjects.size)].overwrite(edit rng, 1024, is_aligned: true)
      }

      logfs.batch(removing)
      expect logfs.free_pages() == empty
      check_mount()
    }
  }
}
