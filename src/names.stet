// A hash table from names to links. A Map would do, but a lookup there waits for three cache lines
// in turn. Here a name of up to `width` bytes is in the same cell as its link.

part proofs/names

import ./entries { Kind, Link, Page, is_whole, link_after, stored_size }

// Only what it takes to find a name is outside the Box.
pub type Names<width> { cells: List<Cell<width>> = [], rest: Box<Rest> }
  claim every pub method {
    if (old self).is_sound() { @is_sound() }
  }

// A directory's cell is one cache line.
pub type DirectoryNames = Names<47>

// A cell is empty if its `size` is 0. `distance` is how far it's past the one that its hash picks.
type Cell<width> {
  serial: u64 = 0,
  home: Page = 0,
  kind: Kind = :file,
  renames: u8 = 0,
  size: u8 = 0,
  distance: u8 = 0,
  is_listed: Bool = false,
  name: [u8; width] = [0; width],
}

type Rest {
  size: Size = 0,
  live_bytes: Int = 0,

  // `listing` has the names in order, each followed by a slash. It's right unless one of them has
  // been removed, or others have been added. So a temporary file doesn't spoil it.
  unlisted_count: Size = 0,
  has_lost_listed: Bool = false,
  listing: Text = "",

  // The names that are too long for a cell, or found none free. Anyone can find names with the same
  // hash, and a Map's has a secret key, so such names can't make a lookup slow.
  others: Map<List<u8>, Other> = Map(),
}

type Other { link: Link, is_listed: Bool }

const max_distance = 31

// What a name means, by a search of every cell. This is the plain Map that the table stands for.
pub spec fn Names.meaning(self, name: [u8]) -> Link? {
  link_in(@cells, name) else @rest.others.get(name)?.link
}

spec fn link_in<width>(cells: [Cell<width>], name: [u8]) -> Link? {
  if position_in(cells, name) is some(n) { cells[n].link() } else { none }
}

spec fn position_in<width>(cells: [Cell<width>], name: [u8]) -> Int? {
  opaque

  claim if result is some(n) {
    0 <= n < cells.size and cells[n].size > 0 and cells[n].key() == name
  }

  claim if result is none {
    every cell in cells { cell.size == 0 or cell.key() != name }
  }

  cells.find_where(cell => cell.size > 0 and cell.key() == name)
}

spec fn Cell.key(self) -> [u8] { @name[..min(@size, width)] }

// No name is there twice, and a search from a name's hash reaches its cell.
pub spec fn Names.is_sound(self) -> Bool {
  are_reachable(@cells)
    and are_distinct(@cells)
    and every name, _ in @rest.others { position_in(@cells, name) is none }
}

// Whether this is `before`, but for what one name means.
pub spec fn Names.follows(self, before: Names<width>, name: [u8], link: Link?) -> Bool {
  @is_sound() and every other: List<u8> {
    @meaning(other) == if other == name { link } else { before.meaning(other) }
  }
}

pub spec fn Names.means_the_same_as(self, before: Names<width>) -> Bool {
  @is_sound() and every name: List<u8> { @meaning(name) == before.meaning(name) }
}

pub fn Names.new() -> Names<width> {
  claim result.is_sound()
    and result.size() == 0
    and every name: List<u8> { result.meaning(name) is none }

  Names { rest: Box.of(Rest {}) }
}

pub fn Names.size(self) -> Size { @rest.size }

// The size of the shortest log that describes these names.
pub fn Names.live_bytes(self) -> Int { @rest.live_bytes }

fn mix(a: u64, b: u64) -> u64 { (a *% b) ^ a.mul_high(b) }

pub inline fn hash_of(name: [u8]) -> u32 {
  claim never panics
  claim terminates

  var state = u64(name.size) ^ 0xa076_1d64_78bd_642f, low: u64 = 0, high: u64 = 0
  if name.size >= 8 {
    var at = 0
    while at + 16 < name.size {
      state = mix(name.load_le64(at) ^ 0xe703_7ed1_a0b4_28db, name.load_le64(at + 8) ^ state)
      at += 16
    }

    (low, high) = (name.load_le64(max(name.size - 16, 0)), name.load_le64(name.size - 8))
  } else {
    low = name.load_le64_padded()
  }

  u32.wrap(mix(mix(low ^ 0xe703_7ed1_a0b4_28db, high ^ state), 0x8ebc_6af0_9c88_c6e3))
}

fn Cell.link(self) -> Link {
  Link { home: @home, serial: @serial, kind: @kind, renames: @renames }
}

fn Cell.set_link(edit self, link: Link) {
  (@home, @serial, @kind, @renames) = (link.home, link.serial, link.kind, link.renames)
}

// The cell that's `distance` past another, or past a hash. The number of cells is a power of two.
fn Names.after(self, start: Int, distance: Int) -> Int {
  claim if @cells.size.is_power_of_two() and start >= 0 and distance >= 0 {
    result == wrapped(start + distance, @cells.size)
  }

  (start + distance) & (@cells.size - 1)
}

inline fn Names.find_cell(self, name: [u8], hash: u32) -> Int? {
  proved require hash == hash_of(name)
  claim if @is_sound() { result == position_in(@cells, name) }

  if @cells.is_empty() or name.size > width { return none }

  // This fetches all of a wide cell at once, and the one that's most likely to be needed next.
  @cells.prefetch(@after(hash, if width > 47 { 0 } else { 1 }))
  for distance in 0..=max_distance {
    invariant if @is_sound() and position_in(@cells, name) is some(found) {
      @cells[found].distance >= distance
    }

    n = @after(hash, distance)
    cell = @cells[n]
    if cell.size == 0 { return none }
    if cell.size == name.size and cell.name[..name.size] == name { return n }
  }

  none
}

pub fn Names.get(self, name: [u8]) -> Link? {
  claim if @is_sound() { result == @meaning(name) }

  if @find_cell(name, hash_of(name)) is some(n) { return @cells[n].link() }
  if @rest.others.is_empty() { none } else { @rest.others.get(name)?.link }
}

pub fn Names.put(edit self, name: [u8], link: Link) {
  require not name.is_empty()
  claim if (old self).is_sound() { @follows(old self, name, link) }
  claim if (old self).is_sound() {
    @size() == (old self).size() + Int((old self).meaning(name) is none)
  }

  hash = hash_of(name)
  if @find_cell(name, hash) is some(n) { return @cells[n].set_link(link) }
  if not @rest.others.is_empty() and edit @rest.others.get(name) is some(other) {
    other.link = link
    return
  }

  @reserve(1)
  @insert(name, hash, link, is_listed: false)
  @rest.size += 1
  @rest.unlisted_count += 1
  @rest.live_bytes += stored_size(name.size)
}

// Makes room for more names. At most half of the cells are ever in use.
pub fn Names.reserve(edit self, more: Size) {
  claim if (old self).is_sound() { @means_the_same_as(old self) }
  claim @size() == (old self).size()

  wanted = @rest.size - @rest.others.size + more
  if 2 * wanted > @cells.size { @rebuild(wanted) }
}

fn Names.rebuild(edit self, wanted: Size) {
  claim if (old self).is_sound() { @means_the_same_as(old self) }
  claim @size() == (old self).size()

  count = if wanted == 0 { 0 } else { 1 << (2 * wanted - 1).bit_width() }
  cells = replace(edit @cells, List.filled(count, Cell {}))
  for done, cell in cells {
    invariant @size() == (old self).size()
    invariant if (old self).is_sound() { @is_sound() }
    invariant if (old self).is_sound() {
      every name: List<u8> {
        @meaning(name)
          == if position_in(cells, name) is some(n) and n >= done {
            none
          } else {
            (old self).meaning(name)
          }
      }
    }

    name = cell.name[..cell.size]
    if cell.size > 0 { @insert(name, hash_of(name), cell.link(), cell.is_listed) }
  }
}

inline fn Names.insert(edit self, name: [u8], hash: u32, link: Link, is_listed: Bool) {
  proved require hash == hash_of(name) and not name.is_empty()
  claim if (old self).is_sound() and (old self).meaning(name) is none {
    @follows(old self, name, link)
  }

  claim @size() == (old self).size()

  if name.size <= width {
    for distance in 0..=max_distance {
      invariant if @is_sound() {
        every step in 0..distance { @cells[wrapped(hash + step, @cells.size)].size > 0 }
      }

      n = @after(hash, distance)
      edit cell = @cells[n]
      if cell.size > 0 { continue }
      cell.set_link(link)
      (cell.size, cell.distance, cell.is_listed) = (u8(name.size), u8(distance), is_listed)
      cell.name[..name.size].copy_from(name)
      return
    }
  }

  @rest.others[copy name] = Other { link, is_listed }
}

// Returns false if the name isn't there.
pub fn Names.remove(edit self, name: [u8]) -> Bool {
  claim if (old self).is_sound() { @follows(old self, name, none) }
  claim if (old self).is_sound() { result == ((old self).meaning(name) is not none) }
  claim @size() == (old self).size() - Int(result)

  was_listed = if @find_cell(name, hash_of(name)) is some(n) {
    @clear_cell(n)
  } else {
    other = @rest.others.swap_remove(name) else return false
    other.is_listed
  }

  if was_listed { @rest.has_lost_listed = true } else { @rest.unlisted_count -= 1 }
  @rest.size -= 1
  @rest.live_bytes -= stored_size(name.size)
  in_cells = @rest.size - @rest.others.size
  if @cells.size > 16 * (in_cells + 1) { @rebuild(2 * in_cells) }
  true
}

// Returns whether the cell's name was listed. Later cells move back, since a search stops at a gap.
fn Names.clear_cell(edit self, cleared: Int) -> Bool {
  claim if (old self).is_sound() and old @cells[cleared].size > 0 {
    @follows(old self, old @cells[cleared].key(), none)
  }

  claim identical(@rest, old @rest)

  was_listed = @cells[cleared].is_listed
  var gap = cleared, distance = 1
  spec is_sound = (old self).is_sound() and old @cells[cleared].size > 0
  while distance <= max_distance {
    invariant 0 <= gap < @cells.size and distance >= 1 and @cells.size == old @cells.size
    invariant if is_sound {
      are_reachable(@cells) and @cells[gap].size > 0 and stay_put(@cells, gap, distance)
    }

    invariant if is_sound { are_same_but_for(old @cells, cleared, @cells, gap) }

    n = @after(gap, distance)
    if @cells[n].size == 0 { break }
    if @cells[n].distance >= distance {
      spec before = @cells
      @cells[gap] = @cells[n]
      @cells[gap].distance -= u8(distance)
      proof if is_sound {
        moving_back_is_sound(before, @cells, gap, distance)
        moving_keeps_names(old @cells, cleared, before, @cells, gap, n)
      }

      (gap, distance) = (n, 0)
    }

    distance += 1
  }

  spec before = @cells
  @cells[gap].size = 0
  proof if is_sound { emptying_is_sound(before, @cells, gap, distance) }

  was_listed
}

pub inline fn Names.each(self, visit: fn([u8], Link)) {
  for cell in @cells {
    if cell.size > 0 { visit(cell.name[..cell.size], cell.link()) }
  }

  for name, other in @rest.others { visit(name, other.link) }
}

// What the names mean, in no order.
pub fn Names.links(self) -> List<Link> {
  claim every name: List<u8> {
    if @meaning(name) is some(link) { result.has(link) }
  }

  claim if @is_sound() {
    every link in result {
      any name: List<u8> { @meaning(name) == link }
    }
  }

  var links = List<Link>()
  for done, cell in @cells {
    invariant every seen in @cells[..done] { seen.size == 0 or links.has(seen.link()) }

    if cell.size > 0 { links.push(cell.link()) }
  }

  links + @rest.others.map((_, other) => other.link)
}

// The entries of the shortest log that describes these names.
pub fn Names.live_entries(self) -> List<u8> {
  claim if @is_sound() {
    every name: List<u8> { link_after(result, name, none) == @meaning(name) }
  }

  var stored = List<u8>()
  stored.reserve(@live_bytes() + entries.header_size)
  for done, cell in @cells {
    invariant if @is_sound() {
      every name: List<u8> {
        link_after(stored, name, none)
          == if position_in(@cells, name) is some(n) and n < done { @meaning(name) } else { none }
      }
    }

    if cell.size > 0 {
      entries.encode_link(cell.name[..cell.size], cell.link(), edit stored)
    }
  }

  for name, other in @rest.others {
    invariant if @is_sound() {
      every key: List<u8> {
        link_after(stored, key, none) == if _rest.has(key) { none } else { @meaning(key) }
      }
    }

    entries.encode_link(name, other.link, edit stored)
  }

  stored
}

// Whether `list` would give the names in the order of their bytes.
pub fn Names.is_sorted(self) -> Bool { @rest.unlisted_count == 0 and not @rest.has_lost_listed }

// How many names `sort` would have to sort.
pub fn Names.unlisted_count(self) -> Size { @rest.unlisted_count }

fn Names.is_listed(self, name: [u8]) -> Bool {
  if @find_cell(name, hash_of(name)) is some(n) { return @cells[n].is_listed }
  @rest.others.get(name)?.is_listed else false
}

// Makes listing quick, until the names change. They have to be text, with no slashes.
pub fn Names.sort(edit self) {
  claim if (old self).is_sound() { @means_the_same_as(old self) }
  claim @size() == (old self).size()

  var added = List<[u8]>()
  added.reserve(@rest.unlisted_count)
  for cell in @cells {
    if cell.size > 0 and not cell.is_listed { added.push(cell.name[..cell.size]) }
  }

  for name, other in @rest.others {
    if not other.is_listed { added.push(name) }
  }

  added.sort()
  var listing = List<u8>(), next = 0
  listing.reserve_exact(@rest.listing.size + added.sum(name => name.size + 1))
  for name in @rest.listing.bytes.split('/') {
    if name.is_empty() or (@rest.has_lost_listed and not @is_listed(name)) { continue }
    while next < added.size and added[next] < name {
      add_name(edit listing, added[next])
      next += 1
    }

    add_name(edit listing, name)
  }

  for name in added[next..] { add_name(edit listing, name) }
  @rest.listing = listing.into_text() else panic("a directory's names are text")
  (@rest.unlisted_count, @rest.has_lost_listed) = (0, false)
  for edit cell in @cells { cell.is_listed = true }
  for _, edit other in @rest.others { other.is_listed = true }
}

fn add_name(edit listing: List<u8>, name: [u8]) {
  listing.extend(name)
  listing.push('/')
}

pub fn Names.list(self) -> List<Text> {
  var names = List<Text>()
  names.reserve(@rest.size)
  if @is_sorted() {
    for name in @rest.listing.split('/') {
      if not name.is_empty() { names.push(name) }
    }
  } else {
    @each((name, _) => names.push(name.utf8() else panic("a directory's names are text")))
  }

  names
}
