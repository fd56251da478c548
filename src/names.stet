// A hash table from names to links. A Map would do, but this has to fetch fewer cache lines, makes
// no allocation for a name, and can stay in order for listing.

import ./entries { Link, header_size, stored_link, stored_name, stored_size }

// `records` has a link entry for each name, just as a log would. A removed one has its tag cleared.
pub type Names {
  // Each slot is 0, or has a name's hash in its high half and its record's number in the low.
  slots: List<u64> = [],
  records: List<u8> = [],
  pub readonly size: Size = 0,
  pub readonly live_bytes: Int = 0,

  // The records before this are sorted by name.
  sorted_end: Int = 0,

  // The places of the records that have no slot. Anyone can find names with the same hash, and a
  // Map's has a secret key, so this keeps such names from making a lookup slow.
  crowded: Map<List<u8>, Int> = Map(),
}

pub fn Names.new() -> Names { Names {} }

// An entry has two bytes for the size of its name.
pub const max_key_size = 0xffff

// A name is never further than this from the slot that its hash picks.
const max_probes = 32

fn mix(a: u64, b: u64) -> u64 { (a *% b) ^ a.mul_high(b) }

pub inline fn hash_of(name: [u8]) -> u32 {
  var state = u64(name.size) ^ 0xa076_1d64_78bd_642f, low: u64 = 0, high: u64 = 0
  if name.size >= 8 {
    var at = 0
    while at + 16 < name.size {
      state = mix(name.load_le64(at) ^ 0xe703_7ed1_a0b4_28db, name.load_le64(at + 8) ^ state)
      at += 16
    }

    (low, high) = (name.load_le64(max(name.size - 16, 0)), name.load_le64(name.size - 8))
  } else {
    low = name.load_le64_padded()
  }

  u32.wrap(mix(mix(low ^ 0xe703_7ed1_a0b4_28db, high ^ state), 0x8ebc_6af0_9c88_c6e3))
}

// Records are numbered from 1, by where they start.
fn place_of(slot: u64) -> Int { (Int(u32.wrap(slot)) - 1) * header_size }

// The slot that's `steps` past the one that a hash picks. The number of slots is a power of two.
fn Names.probe(self, hash: u32, steps: Int) -> Int { (Int(hash) + steps) & (@slots.size - 1) }

inline fn Names.find_slot(self, name: [u8], hash: u32) -> Int? {
  if @slots.is_empty() { return none }
  for steps in 0..max_probes {
    n = @probe(hash, steps)
    slot = @slots[n]
    if slot == 0 { return none }
    if slot >> 32 == hash and stored_name(@records[place_of(slot)..]) == name { return n }
  }

  none
}

inline fn Names.find_record(self, name: [u8], hash: u32) -> Int? {
  if @find_slot(name, hash) is some(n) { return place_of(@slots[n]) }
  if @crowded.is_empty() { none } else { @crowded.get(name) }
}

pub fn Names.get(self, name: [u8]) -> Link? {
  at = try @find_record(name, hash_of(name))
  stored_link(@records[at..])
}

// Makes room for about as many names as a log of this size has, if it has been kept compact.
pub fn Names.reserve(edit self, log_bytes: Size) {
  @records.reserve_exact(log_bytes)
  if @slots.is_empty() and log_bytes > 0 { @resize_slots(1 << (log_bytes / 32 + 4).bit_width()) }
}

pub fn Names.put(edit self, name: [u8], link: Link) {
  require name.size <= max_key_size

  var record = List<u8>()
  entries.encode_link(name, link, edit record)
  @put_record(record)
}

// Does the same with a link entry.
pub fn Names.put_record(edit self, record: [u8]) {
  name = stored_name(record)
  hash = hash_of(name)
  if @find_record(name, hash) is some(at) {
    @records[at..at + header_size].copy_from(record[..header_size])
    return
  }

  if 2 * (@size + 1) > @slots.size { @resize_slots(max(2 * @slots.size, 8)) }
  at = @records.size
  @records.extend(record)
  @give_slot(at, hash)
  @size += 1
  @live_bytes += record.size
}

fn Names.give_slot(edit self, at: Int, hash: u32) {
  if u32.of(at / header_size + 1) is some(number) {
    for steps in 0..max_probes {
      n = @probe(hash, steps)
      if @slots[n] == 0 {
        @slots[n] = (u64(hash) << 32) | u64(number)
        return
      }
    }
  }

  @crowded[copy stored_name(@records[at..])] = at
}

fn Names.resize_slots(edit self, count: Size) {
  for slot in replace(edit @slots, List.filled(count, 0)) {
    if slot != 0 { @give_slot(place_of(slot), u32(slot >> 32)) }
  }
}

// Returns false if the name isn't there.
pub fn Names.remove(edit self, name: [u8]) -> Bool {
  at = if @find_slot(name, hash_of(name)) is some(n) {
    @clear_slot(n)
  } else {
    @crowded.swap_remove(name) else return false
  }

  size = stored_size(name.size)
  @size -= 1
  @live_bytes -= size

  // A temporary file's name is often the last, and then the rest are still in order.
  if at + size == @records.size {
    @records.truncate(at)
    @sorted_end = min(@sorted_end, at)
  } else {
    @records[at] = 0
  }

  if @records.size > 2 * @live_bytes + 256 { @keep_only(@places()) }
  true
}

// Returns the place of the slot's record. Later slots move back, since a search stops at a gap.
fn Names.clear_slot(edit self, cleared: Int) -> Int {
  at = place_of(@slots[cleared])
  mask = @slots.size - 1
  var gap = cleared, steps = 1
  while steps < max_probes {
    n = (gap + steps) & mask
    slot = @slots[n]
    if slot == 0 { break }
    if (n - Int(slot >> 32)) & mask >= steps {
      @slots[gap] = slot
      (gap, steps) = (n, 0)
    }

    steps += 1
  }

  @slots[gap] = 0
  at
}

// Calls `visit` with the place of each name's record, and the record.
pub inline fn Names.each_record(self, visit: fn(Int, [u8])) {
  var at = 0
  while at < @records.size {
    size = stored_size(stored_name(@records[at..]).size)
    if @records[at] != 0 { visit(at, @records[at..at + size]) }
    at += size
  }
}

fn Names.places(self) -> List<Int> {
  var places = List<Int>()
  places.reserve(@size)
  @each_record((at, _) => places.push(at))
  places
}

// Lays the records out again, in this order and with no gaps.
fn Names.keep_only(edit self, places: [Int]) {
  before = replace(edit @records, [])
  sorted_end = replace(edit @sorted_end, 0)
  @records.reserve(@live_bytes + 4 * header_size)
  @slots = List.filled(1 << (2 * @size + 1).bit_width(), 0)
  @crowded.clear()
  for from in places {
    name = stored_name(before[from..])
    at = @records.size
    @records.extend(before[from..from + stored_size(name.size)])
    @give_slot(at, hash_of(name))
    if from < sorted_end { @sorted_end = @records.size }
  }
}

// Whether `list` would give the names in the order of their bytes.
pub fn Names.is_sorted(self) -> Bool { @sorted_end == @records.size }

pub fn Names.sort(edit self) {
  var places = @places()
  places.sort_with((a, b) => stored_name(@records[a..]) < stored_name(@records[b..]))
  @keep_only(places)
  @sorted_end = @records.size
}

pub fn Names.list(self) -> List<Text> {
  var names = List<Text>()
  names.reserve(@size)
  @each_record((_, record) => {
    names.push(stored_name(record).utf8() else panic("a directory's names are text"))
  })

  names
}
