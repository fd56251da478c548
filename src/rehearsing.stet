// A batch's steps are first rehearsed in ordinary memory, on an overlay of the nodes that they
// reach. That stores nothing and takes no pages, so there's nothing to undo if a step is refused.
//
// It locks the tree, and then holds each node as a path or a tree's removal first leads to it. So
// it only waits for a node whose directory it holds, which keeps to the order in turns.stet.

part of logfs

// Each does what the single call of that name does. A check that doesn't hold is refused with
// `:changed`.
pub type Step =
  | create(Text, List<u8>)
  | save(Text, List<u8>)
  | write(Text, Size, List<u8>)
  | append(Text, List<u8>)
  | resize(Text, Size)
  | make_directory(Text)
  | rename(Text, Text)
  | remove(Text)
  | remove_tree(Text)
  | check_size(Text, Size)
  | check_bytes(Text, Size, List<u8>)  // The file has these bytes at this offset.

// The first item is the root. `held` has each item that was there before.
type Overlay { items: List<Item> = [], held: List<Link> = [], has_tree: Bool = false }

// An item's place in the overlay.
type ItemId = Size

// A node that the batch makes has no link yet, but only a `shard` to look for its home in.
type Item { link: Link? = none, shard: Int = 0, body: Body, is_removed: Bool = false }
type Body = file(Edits) | directory(Folder)

fn Item.kind(self) -> Kind {
  if @body is :file(_) { :file } else { :directory }
}

// `names` has just those that the steps have looked up. A new directory has no `view`.
type Folder { view: View? = none, name_count: Size = 0, names: Map<Text, Naming> = Map() }

// What a name meant before the batch, and what it means now.
type Naming { before: ItemId?, now: ItemId? }

// A name in a directory, and what it means. `route` has the directories from the root to that one.
type Place { route: List<ItemId>, name: Str, found: ItemId? }

fn Place.parent(self) -> ItemId { @route[@route.size - 1] }

fn Overlay.begin(edit self) fails Problem {
  take_lock(:tree)
  @has_tree = true
  _ = @hold(root)
}

fn Overlay.take_step(edit self, step: Step) fails Problem {
  claim never uses Memory except [Memory.load]

  match step {
    :create(path, contents) => {
      id = @create(@place_of(split_path(path)), :file(Edits()))
      @write(id, 0, contents)
    }
    :save(path, contents) => {
      place = @place_of(split_path(path))
      id = place.found else @create(place, :file(Edits()))
      if @items[id].kind() != :file { fail :is_a_directory }
      @edits(id).resize(0)
      @write(id, 0, contents)
    }
    :write(path, offset, bytes) => @write(@open(path), offset, bytes)
    :append(path, bytes) => {
      id = @open(path)
      @write(id, @edits(id).size, bytes)
    }
    :resize(path, size) => {
      id = @open(path)
      @edits(id).resize(size)
    }
    :make_directory(path) => _ = @create(@place_of(split_path(path)), :directory(Folder {}))
    :rename(from, to) => @rename(split_path(from), split_path(to))
    :remove(path) => {
      place = @place_of(split_path(path))
      @remove(place.found else fail :missing)
      @set_name(place, none)
    }
    :remove_tree(path) => {
      place = @place_of(split_path(path))
      @remove_tree(place.found else fail :missing)
      @set_name(place, none)
    }
    :check_size(path, size) => {
      id = @open(path)
      if @edits(id).size != size { fail :changed }
    }
    :check_bytes(path, offset, bytes) => {
      id = @open(path)
      if not @edits(id).has(offset, bytes) { fail :changed }
    }
  }
}

fn Overlay.open(edit self, path: Str) -> ItemId fails Problem {
  id = @place_of(split_path(path)).found else fail :missing
  if @items[id].kind() != :file { fail :is_a_directory }
  id
}

fn Overlay.write(edit self, id: ItemId, offset: Size, bytes: [u8]) fails Problem {
  if bytes.size > max_file_size - offset { fail :too_large }
  @edits(id).write(offset, bytes)
}

fn Overlay.create(edit self, place: Place, take body: Body) -> ItemId fails Problem {
  if place.found is not none { fail :exists }
  end = (@folder(place.parent()).view?.tail else Log.empty(0).tail()).end
  id = @add(Item { shard: shard_for_child(end, place.name) + @items.size, body })
  @set_name(place, id)
  id
}

fn Overlay.remove(edit self, id: ItemId) fails Problem {
  if @items[id].body is :directory(folder) and folder.name_count > 0 { fail :not_empty }
  @items[id].is_removed = true
}

spec fn Overlay.has_removed(self, id: Int) -> Bool { @items.get(id)?.is_removed else false }

spec fn was_reached(id: Int) -> Bool {
  any Overlay.hold_children(_, _) returned children { children.has(id) }
}

fn Overlay.remove_tree(edit self, top: ItemId) fails Problem {
  // It removes the top and all that's found under it, and nothing else.
  claim if succeeds {
    every id: ItemId {
      @has_removed(id) == ((old self).has_removed(id) or id == top or was_reached(id))
    }
  }

  // It looks in every directory that it removes, and in no other.
  claim before Overlay.hold_children(_, id) { id == top or was_reached(id) }
  claim if succeeds {
    every id, item in @items {
      if item.kind() == :directory and (id == top or was_reached(id)) {
        Overlay.hold_children(_, id) returned _
      }
    }
  }

  var left: List<ItemId> = [top]
  while left.pop() is some(id) {
    invariant every other: ItemId {
      (@has_removed(other) or left.has(other))
        == ((old self).has_removed(other) or other == top or was_reached(other))
    }

    invariant every other: ItemId {
      if other == top or was_reached(other) {
        left.has(other)
          or @items.get(other)?.kind() == :file
          or Overlay.hold_children(_, other) returned _
      }
    }

    @items[id].is_removed = true
    if @items[id].kind() == :directory { left.append(@hold_children(id)) }
  }
}

// What a directory has in it now. The items that this adds get no names, so it's only for a
// directory that no later step can reach.
fn Overlay.hold_children(edit self, directory: ItemId) -> List<ItemId> fails Problem {
  claim every id: ItemId { @has_removed(id) == (old self).has_removed(id) }
  claim every id, item in old @items { @items.get(id)?.kind() == item.kind() }

  var children = List<ItemId>(), looked_up = Set<Link>()
  for _, naming in @folder(directory).names {
    if naming.now is some(id) { children.push(id) }
    if naming.before is some(id) and @items[id].link is some(link) { looked_up.add(link) }
  }

  parent = @items[directory].link else return children
  for link in Volume.children(shard_of(parent.home), parent.home) {
    if not looked_up.has(link) { children.push(@hold(link)) }
  }

  children
}

fn Overlay.rename(edit self, from: Split, to: Split) fails Problem {
  check_path(to.directory)
  (source, target) = (@place_of(from), @place_of(to))
  moved = source.found else fail :missing
  if target.route.has(moved) { fail :into_itself }
  if target.found is some(replaced) {
    if replaced == moved { return }
    check_same_kind(@items[moved].kind(), @items[replaced].kind())
    @remove(replaced)
  }

  @set_name(source, none)
  @set_name(target, moved)
}

fn Overlay.place_of(edit self, path: Split) -> Place fails Problem {
  from path

  check_path(path.directory)
  var route: List<ItemId> = [0], id: ItemId = 0
  for name in path.directory.split('/') {
    if name.is_empty() { continue }
    id = @lookup(id, name) else fail :missing
    if @items[id].kind() != :directory { fail :not_a_directory }
    route.push(id)
  }

  Place { route, name: path.name, found: @lookup(id, path.name) }
}

// A node has only one name, so it's only held once.
fn Overlay.lookup(edit self, directory: ItemId, name: Str) -> ItemId? fails Problem {
  if @folder(directory).names.get(name) is some(naming) { return naming.now }
  var found: ItemId? = none
  if @items[directory].link is some(parent) and lookup(parent, name) is some(link) {
    found = @hold(link)
  }

  @folder(directory).names[name] = Naming { before: found, now: found }
  found
}

fn Overlay.set_name(edit self, place: Place, id: ItemId?) {
  edit folder = @folder(place.parent())
  edit naming = folder.names.get(place.name) else panic("a place has been looked up")
  folder.name_count += Int(id is not none) - Int(naming.now is not none)
  naming.now = id
}

fn Overlay.hold(edit self, link: Link) -> ItemId fails Problem {
  body: Body = if link.kind == :file {
    :file(Edits.of(Original { home: link.home, file: hold_file(link, :changing).file }))
  } else {
    view = hold_directory(link, "", "")
    :directory(Folder { view, name_count: view.name_count })
  }

  @held.push(link)
  @add(Item { link, body })
}

fn Overlay.add(edit self, take item: Item) -> ItemId {
  @items.push(item)
  @items.size - 1
}

fn Overlay.edits(self, id: ItemId) -> edit Edits {
  :file(edits) = edit @items[id].body else panic("the caller checked the item's kind")
  edits
}

fn Overlay.folder(self, id: ItemId) -> edit Folder {
  :directory(folder) = edit @items[id].body else panic("the caller checked the item's kind")
  folder
}

// The files' indexes have to go before their holds do, or the next changes would copy them.
fn Overlay.release(edit self) {
  @items.clear()
  if replace(edit @has_tree, false) { release_lock(:tree) }
  for link in @held.take() { release(link) }
}
