// A hash table from names to links. A Map would do, but a lookup there waits for three cache lines
// in turn. Here a name of up to `width` bytes is in the same cell as its link.

import ./entries { Kind, Link, Page, stored_size }

// Only what it takes to find a name is outside the Box.
pub type Names<width> { cells: List<Cell<width>> = [], rest: Box<Rest> }

// A directory's cell is one cache line.
pub type DirectoryNames = Names<47>

// A cell is empty if its `size` is 0. `distance` is how far it's past the one that its hash picks.
type Cell<width> {
  serial: u64 = 0,
  home: Page = 0,
  kind: Kind = :file,
  renames: u8 = 0,
  size: u8 = 0,
  distance: u8 = 0,
  is_listed: Bool = false,
  name: [u8; width] = [0; width],
}

type Rest {
  size: Size = 0,
  live_bytes: Int = 0,

  // `listing` has the names in order, each followed by a slash. It's right unless one of them has
  // been removed, or others have been added. So a temporary file doesn't spoil it.
  unlisted_count: Size = 0,
  has_lost_listed: Bool = false,
  listing: Text = "",

  // The names that are too long for a cell, or found none free. Anyone can find names with the same
  // hash, and a Map's has a secret key, so such names can't make a lookup slow.
  others: Map<List<u8>, Other> = Map(),
}

type Other { link: Link, is_listed: Bool }

const max_distance = 31

pub fn Names.new() -> Names<width> { Names { rest: Box.of(Rest {}) } }

pub fn Names.size(self) -> Size { @rest.size }

// The size of the shortest log that describes these names.
pub fn Names.live_bytes(self) -> Int { @rest.live_bytes }

fn mix(a: u64, b: u64) -> u64 { (a *% b) ^ a.mul_high(b) }

pub inline fn hash_of(name: [u8]) -> u32 {
  var state = u64(name.size) ^ 0xa076_1d64_78bd_642f, low: u64 = 0, high: u64 = 0
  if name.size >= 8 {
    var at = 0
    while at + 16 < name.size {
      state = mix(name.load_le64(at) ^ 0xe703_7ed1_a0b4_28db, name.load_le64(at + 8) ^ state)
      at += 16
    }

    (low, high) = (name.load_le64(max(name.size - 16, 0)), name.load_le64(name.size - 8))
  } else {
    low = name.load_le64_padded()
  }

  u32.wrap(mix(mix(low ^ 0xe703_7ed1_a0b4_28db, high ^ state), 0x8ebc_6af0_9c88_c6e3))
}

fn Cell.link(self) -> Link {
  Link { home: @home, serial: @serial, kind: @kind, renames: @renames }
}

fn Cell.set_link(edit self, link: Link) {
  (@home, @serial, @kind, @renames) = (link.home, link.serial, link.kind, link.renames)
}

// The cell that's `distance` past another, or past a hash. The number of cells is a power of two.
fn Names.after(self, start: Int, distance: Int) -> Int { (start + distance) & (@cells.size - 1) }

inline fn Names.find_cell(self, name: [u8], hash: u32) -> Int? {
  if @cells.is_empty() or name.size > width { return none }

  // This fetches all of a wide cell at once, and the one that's most likely to be needed next.
  @cells.prefetch(@after(hash, if width > 47 { 0 } else { 1 }))
  for distance in 0..=max_distance {
    n = @after(hash, distance)
    cell = @cells[n]
    if cell.size == 0 { return none }
    if cell.size == name.size and cell.name[..name.size] == name { return n }
  }

  none
}

pub fn Names.get(self, name: [u8]) -> Link? {
  if @find_cell(name, hash_of(name)) is some(n) { return @cells[n].link() }
  if @rest.others.is_empty() { none } else { @rest.others.get(name)?.link }
}

pub fn Names.put(edit self, name: [u8], link: Link) {
  require not name.is_empty()

  hash = hash_of(name)
  if @find_cell(name, hash) is some(n) { return @cells[n].set_link(link) }
  if not @rest.others.is_empty() and edit @rest.others.get(name) is some(other) {
    other.link = link
    return
  }

  @reserve(1)
  @insert(name, hash, link, is_listed: false)
  @rest.size += 1
  @rest.unlisted_count += 1
  @rest.live_bytes += stored_size(name.size)
}

// Makes room for more names. At most half of the cells are ever in use.
pub fn Names.reserve(edit self, more: Size) {
  wanted = @rest.size - @rest.others.size + more
  if 2 * wanted > @cells.size { @rebuild(wanted) }
}

fn Names.rebuild(edit self, wanted: Size) {
  count = if wanted == 0 { 0 } else { 1 << (2 * wanted - 1).bit_width() }
  for cell in replace(edit @cells, List.filled(count, Cell {})) {
    name = cell.name[..cell.size]
    if cell.size > 0 { @insert(name, hash_of(name), cell.link(), cell.is_listed) }
  }
}

inline fn Names.insert(edit self, name: [u8], hash: u32, link: Link, is_listed: Bool) {
  if name.size <= width {
    for distance in 0..=max_distance {
      n = @after(hash, distance)
      edit cell = @cells[n]
      if cell.size > 0 { continue }
      cell.set_link(link)
      (cell.size, cell.distance, cell.is_listed) = (u8(name.size), u8(distance), is_listed)
      cell.name[..name.size].copy_from(name)
      return
    }
  }

  @rest.others[copy name] = Other { link, is_listed }
}

// Returns false if the name isn't there.
pub fn Names.remove(edit self, name: [u8]) -> Bool {
  was_listed = if @find_cell(name, hash_of(name)) is some(n) {
    @clear_cell(n)
  } else {
    other = @rest.others.swap_remove(name) else return false
    other.is_listed
  }

  if was_listed { @rest.has_lost_listed = true } else { @rest.unlisted_count -= 1 }
  @rest.size -= 1
  @rest.live_bytes -= stored_size(name.size)
  in_cells = @rest.size - @rest.others.size
  if @cells.size > 16 * (in_cells + 1) { @rebuild(2 * in_cells) }
  true
}

// Returns whether the cell's name was listed. Later cells move back, since a search stops at a gap.
fn Names.clear_cell(edit self, cleared: Int) -> Bool {
  was_listed = @cells[cleared].is_listed
  var gap = cleared, distance = 1
  while distance <= max_distance {
    n = @after(gap, distance)
    if @cells[n].size == 0 { break }
    if @cells[n].distance >= distance {
      @cells[gap] = @cells[n]
      @cells[gap].distance -= u8(distance)
      (gap, distance) = (n, 0)
    }

    distance += 1
  }

  @cells[gap].size = 0
  was_listed
}

pub inline fn Names.each(self, visit: fn([u8], Link)) {
  for cell in @cells {
    if cell.size > 0 { visit(cell.name[..cell.size], cell.link()) }
  }

  for name, other in @rest.others { visit(name, other.link) }
}

// Whether `list` would give the names in the order of their bytes.
pub fn Names.is_sorted(self) -> Bool { @rest.unlisted_count == 0 and not @rest.has_lost_listed }

// How many names `sort` would have to sort.
pub fn Names.unlisted_count(self) -> Size { @rest.unlisted_count }

fn Names.is_listed(self, name: [u8]) -> Bool {
  if @find_cell(name, hash_of(name)) is some(n) { return @cells[n].is_listed }
  @rest.others.get(name)?.is_listed else false
}

// Makes listing quick, until the names change. They have to be text, with no slashes.
pub fn Names.sort(edit self) {
  var added = List<[u8]>()
  added.reserve(@rest.unlisted_count)
  for cell in @cells {
    if cell.size > 0 and not cell.is_listed { added.push(cell.name[..cell.size]) }
  }

  for name, other in @rest.others {
    if not other.is_listed { added.push(name) }
  }

  added.sort()
  var listing = List<u8>(), next = 0
  listing.reserve_exact(@rest.listing.size + added.sum(name => name.size + 1))
  for name in @rest.listing.bytes.split('/') {
    if name.is_empty() or (@rest.has_lost_listed and not @is_listed(name)) { continue }
    while next < added.size and added[next] < name {
      add_name(edit listing, added[next])
      next += 1
    }

    add_name(edit listing, name)
  }

  for name in added[next..] { add_name(edit listing, name) }
  @rest.listing = listing.into_text() else panic("a directory's names are text")
  (@rest.unlisted_count, @rest.has_lost_listed) = (0, false)
  for edit cell in @cells { cell.is_listed = true }
  for _, edit other in @rest.others { other.is_listed = true }
}

fn add_name(edit listing: List<u8>, name: [u8]) {
  listing.extend(name)
  listing.push('/')
}

pub fn Names.list(self) -> List<Text> {
  var names = List<Text>()
  names.reserve(@rest.size)
  if @is_sorted() {
    for name in @rest.listing.split('/') {
      if not name.is_empty() { names.push(name) }
    }
  } else {
    @each((name, _) => names.push(name.utf8() else panic("a directory's names are text")))
  }

  names
}
