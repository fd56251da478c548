// Why the table of names agrees with a Map.

part of names

spec fn wrapped(n: Int, count: Int) -> Int {
  opaque

  claim if count > 0 { 0 <= result < count }
  claim if 0 <= n < count { result == n }

  if count > 0 { n.floor_mod(count) } else { 0 }
}

proof fn wrapping_adds(a: Int, b: Int, c: Int, count: Int) {
  require count > 0
  claim (wrapped(a, count) == wrapped(b, count)) == (wrapped(a + c, count) == wrapped(b + c, count))

  wrapping_adds_one_way(a, b, c, count)
  wrapping_adds_one_way(a + c, b + c, -c, count)
}

proof fn wrapping_adds_one_way(a: Int, b: Int, c: Int, count: Int) {
  require count > 0
  claim if wrapped(a, count) == wrapped(b, count) { wrapped(a + c, count) == wrapped(b + c, count) }

  whole_turns_vanish(wrapped(a, count) + c, a.floor_div(count), count)
  whole_turns_vanish(wrapped(b, count) + c, b.floor_div(count), count)
}

proof fn whole_turns_vanish(n: Int, turns: Int, count: Int) {
  require count > 0
  claim wrapped(n + turns * count, count) == wrapped(n, count)
}

spec fn are_reachable<width>(cells: [Cell<width>]) -> Bool {
  (cells.is_empty() or Int.of(cells.size) is some(count) and count.is_power_of_two())
    and every n in 0..cells.size { cells[n].size == 0 or is_reachable(cells, n) }
}

spec fn start_of<width>(cell: Cell<width>) -> Int { hash_of(cell.key()) }

// A cell is its `distance` past its hash's, with no gap between them.
spec fn is_reachable<width>(cells: [Cell<width>], n: Int) -> Bool {
  0 <= n < cells.size
    and cells[n].size <= width
    and cells[n].distance <= max_distance
    and wrapped(start_of(cells[n]) + cells[n].distance, cells.size) == n
    and every step in 0..cells[n].distance {
      cells[wrapped(start_of(cells[n]) + step, cells.size)].size > 0
    }
}

spec fn are_distinct<width>(cells: [Cell<width>]) -> Bool {
  every n, cell in cells { cell.size == 0 or position_in(cells, cell.key()) == n }
}

// None of the cells before `distance` past the gap was reached through it.
spec fn stay_put<width>(cells: [Cell<width>], gap: Int, distance: Int) -> Bool {
  cells.size > 0
    and every step in 1..distance { cells[wrapped(gap + step, cells.size)].distance < step }
}

spec fn emptied<width>(cells: [Cell<width>], gap: Int) -> [Cell<width>] {
  if 0 <= gap < cells.size {
    cells.with_item_at(gap, Cell { ..cells[gap], size: 0 })
  } else {
    cells
  }
}

// Whether `cells` without its gap has the names that `first` has without `cleared`.
spec fn are_same_but_for<width>(
  first: [Cell<width>],
  cleared: Int,
  cells: [Cell<width>],
  gap: Int,
) -> Bool {
  0 <= cleared < first.size and are_distinct(emptied(cells, gap)) and every name: List<u8> {
    link_in(emptied(cells, gap), name)
      == if name == first[cleared].key() { none } else { link_in(first, name) }
  }
}

proof fn moving_back_is_sound<width>(
  before: [Cell<width>],
  after: [Cell<width>],
  gap: Int,
  distance: Int,
) {
  require 0 <= gap < before.size, distance >= 1, are_reachable(before), before[gap].size > 0

  spec moved = before[wrapped(gap + distance, before.size)]

  require moved.size > 0, moved.distance >= distance
  require after
    == before.with_item_at(gap, Cell { ..moved, distance: u8(moved.distance - distance) })

  claim are_reachable(after)

  wrapping_adds(start_of(moved) + moved.distance - distance, gap, distance, before.size)
}

proof fn moving_keeps_names<width>(
  first: [Cell<width>],
  cleared: Int,
  before: [Cell<width>],
  after: [Cell<width>],
  gap: Int,
  n: Int,
) {
  require 0 <= gap < before.size,
    0 <= n < before.size,
    after.size == before.size,
    before[n].size > 0
  require after == before.with_item_at(gap, Cell { ..before[n], distance: after[gap].distance })
  require are_same_but_for(first, cleared, before, gap)
  claim are_same_but_for(first, cleared, after, n)
}

proof fn emptying_is_sound<width>(
  before: [Cell<width>],
  after: [Cell<width>],
  gap: Int,
  distance: Int,
) {
  require 0 <= gap < before.size,
    distance >= 1,
    are_reachable(before),
    stay_put(before, gap, distance)
  require distance > max_distance or before[wrapped(gap + distance, before.size)].size == 0
  require after == emptied(before, gap)
  claim are_reachable(after)

  prove every n in 0..before.size { after[n].size == 0 or is_reachable(after, n) } by {
    if after[n].size > 0 {
      prove every step in 0..before[n].distance {
        wrapped(start_of(before[n]) + step, before.size) != gap
      } by {
        wrapping_adds(start_of(before[n]) + step, gap, before[n].distance - step, before.size)
        wrapping_adds(start_of(before[n]) + step, gap, distance, before.size)
      }
    }
  }
}
