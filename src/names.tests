import random

// Names whose hashes all pick the same cell, in a table of up to 512.
fn colliding_names(count: Size) -> List<Text> {
  var names = List<Text>(), n = 0
  while names.size < count {
    if hash_of("name {n}") % 512 == 511 { names.push("name {n}") }
    n += 1
  }

  names
}

const colliding = colliding_names(100)

test "the table of names agrees with a Map" (seed: u32) {
  var rng = random.new(seed), names = Names<47>.new(), model = Map<Text, Link>()
  pool = if seed % 2 == 0 { colliding } else { List.filled_by(100, n => "{n}".repeat(1 + n % 40)) }
  for n in 0..600 {
    name = pool[rng.below(pool.size)]
    if rng.chance(if n < 300 { 0.8 } else { 0.2 }) {
      link = Link {
        home: u32(n),
        serial: rng.next(),
        renames: u8(n % 256),
        kind: if n % 3 == 0 { :file } else { :directory },
      }

      names.put(name, link)
      model[name] = link
    } else {
      expect names.remove(name) == (model.swap_remove(name) is not none)
    }

    if rng.chance(0.1) { names.sort() }
    if names.is_sorted() { expect names.list().is_sorted() }
    expect names.size() == model.size
    if n % 20 == 0 {
      expect pool.all(other => names.get(other) == model.get(other))
      expect names.list().sorted() == model.keys().sorted()
      expect names.live_bytes() == model.keys().sum(key => stored_size(key.size))
    }
  }
}

test "names with the same hash go in the Map" {
  var names = Names<47>.new()
  for name in colliding { names.put(name, Link { home: 1, serial: 2, kind: :file }) }
  expect names.rest.others.size == colliding.size - (max_distance + 1)
}

test "a name that comes and goes leaves the rest in order" {
  var names = Names<47>.new()
  for name in ["c", "a", "b"] { names.put(name, Link { home: 1, serial: 2, kind: :file }) }
  names.sort()
  names.put(".temporary", Link { home: 3, serial: 4, kind: :file })
  expect not names.is_sorted()
  expect names.remove(".temporary") and names.is_sorted() and names.list() == ["a", "b", "c"]
}
