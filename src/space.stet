// Hands out free pages. Which are free is never stored, since `mount` can tell from the logs.

part of logfs

// Removing a file takes an entry in a log, which may need a page. So other changes leave this many,
// and a change that uses one has to free one too.
const reserved_pages = 8

// Pages only move between shards while this is held, as if it were a node. No page has its number.
// Its holder waits for nothing else.
const balancing_link = Link { home: 0xffff_ffff, serial: 0, kind: :file }

// How many pages are free, apart from the few that are kept so that `remove` works when there are
// none.
pub fn free_pages() -> Size fails Problem uses Volume, tasks {
  inspect(balancing_link, _ => max(free_counts().sum() - reserved_pages, 0))
}

fn free_counts() -> List<Size> {
  List.filled_by(shard_count, shard => Volume.free_count(shard))
}

// Takes `count` pages from `shard`, unless fewer than `keep` would be left in the whole volume.
// Only when the shard runs low does this involve the others.
fn allocate(shard: Int, count: Size, keep: Size) -> List<Page> fails Problem {
  if Volume.take_pages(shard, count, keep) is some(pages) { return pages }

  _ = hold(balancing_link, :changing)
  _balancing = Holding { home: balancing_link.home }

  // This only goes round again if another thread has taken pages since they were counted.
  loop {
    refill(shard % shard_count, count + keep)
    if Volume.take_pages(shard, count, keep) is some(pages) { return pages }
  }
}

// Moves pages to `shard` from the others, so that it has `wanted`.
fn refill(shard: Int, wanted: Int) fails Problem {
  var free = free_counts()
  if free.sum() < wanted { fail :no_space }
  var shortfall = wanted - replace(edit free[shard], 0)
  while shortfall > 0 {
    // Taking half of the fullest shard's pages puts off the next visit.
    fullest = free.find_max_by(size => size) else panic("there are shards")
    moved = max(min(shortfall, free[fullest]), free[fullest] / 2)
    pages = Volume.take_pages(fullest, moved, 0) else return
    Volume.give_pages(shard, pages)
    free[fullest] -= moved
    shortfall -= moved
  }
}
