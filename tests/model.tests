// The plain version: a file system as a Map from paths to contents, with no logs, pages or locks.
// It calls nothing of the real one's. helpers/steps.tests runs the same steps on that.

import logfs { Problem, Refusal }

pub type Item = directory | file(List<u8>)

// Paths are spelled one way, as in "/a/b". The root isn't listed.
pub data Tree { items: Map<Text, Item> = Map() }

pub type Step = logfs.Step

// Takes a step, or returns why it can't be taken.
pub fn Tree.attempt(edit self, step: Step) -> Problem? {
  @apply(step) catch problem { return problem }
  none
}

// Takes all of the steps or none.
pub fn Tree.attempt_batch(edit self, steps: [Step]) -> Refusal? {
  var changed = copy self
  for n, step in steps {
    if changed.attempt(step) is some(problem) { return Refusal { problem, step: n } }
  }

  self = changed
  none
}

fn Tree.apply(edit self, step: Step) fails Problem {
  match step {
    :make_directory(path) => @add(path, :directory)
    :create(path, contents) => @add(path, :file(contents))
    :save(path, contents) => {
      if @item(path) is some(:directory) { fail :is_a_directory }
      @items[path] = :file(contents)
    }
    :write(path, offset, bytes) => {
      var contents = @contents(path)
      if bytes.is_empty() { return }
      contents.grow_to(offset + bytes.size, 0)
      contents[offset..offset + bytes.size].copy_from(bytes)
      @items[path] = :file(contents)
    }
    :append(path, bytes) => @items[path] = :file(@contents(path) + bytes)
    :resize(path, size) => {
      var contents = @contents(path)
      contents.truncate(size)
      contents.grow_to(size, 0)
      @items[path] = :file(contents)
    }
    :remove(path) => {
      if @item(path) is none { fail :missing }
      if @has_items_under(path) { fail :not_empty }
      @items.swap_remove(path)
    }
    :remove_tree(path) => {
      if @item(path) is none { fail :missing }
      @items.retain((other, _) => other != path and not other.starts_with("{path}/"))
    }
    :rename(from, to) => @rename(from, to)
    :check_size(path, size) => if @contents(path).size != size { fail :changed }
    :check_bytes(path, offset, bytes) => {
      if @contents(path).slice(offset, offset + bytes.size) != bytes { fail :changed }
    }
  }
}

fn Tree.rename(edit self, from: Str, to: Str) fails Problem {
  found = @item(from)
  replaced = @item(to)
  moved = found else fail :missing
  if from == to { return }
  if to.starts_with("{from}/") { fail :into_itself }
  if replaced is some(:directory) and moved is :file(_) { fail :is_a_directory }
  if replaced is some(:file(_)) and moved is :directory { fail :not_a_directory }
  if @has_items_under(to) { fail :not_empty }

  for path in @items.keys() {
    if path == from or path.starts_with("{from}/") {
      @items["{to}{path.trim_prefix(from)}"] = @items.swap_remove(path) else panic("it's a key")
    }
  }
}

fn Tree.has_items_under(self, path: Str) -> Bool {
  @items.any((other, _) => other.starts_with("{path}/"))
}

fn Tree.add(edit self, path: Str, take item: Item) fails Problem {
  if @item(path) is not none { fail :exists }
  @items[path] = item
}

// What's at a path. It fails unless everything above that is a directory.
fn Tree.item(self, path: Str) -> Item? fails Problem {
  (parent, name) = path.cut_last('/')
  if name is none { fail :bad_path }
  if not parent.is_empty() {
    above = @item(parent) else fail :missing
    if above is not :directory { fail :not_a_directory }
  }

  @items.get(path)
}

pub fn Tree.contents(self, path: Str) -> List<u8> fails Problem {
  item = @item(path) else fail :missing
  :file(contents) = item else fail :is_a_directory
  contents
}

// The names in a directory other than the root, in order.
pub fn Tree.names(self, path: Str) -> List<Text> fails Problem {
  item = @item(path) else fail :missing
  if item is not :directory { fail :not_a_directory }
  below = @items.filter_map((other, _) => other.strip_prefix("{path}/"))
  below.filter(name => not name.has('/')).map(name => copy name).sorted()
}
