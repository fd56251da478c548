// Hands out free pages. Which are free is never stored, since `mount` can tell from the logs.

part of logfs

// Removing a file takes an entry in a log, which may need a page. So other changes leave this many,
// and a change that uses one has to free one too.
const reserved_pages = 8

// How many pages are free, apart from the few that are kept so that `remove` works when there are
// none.
pub fn free_pages() -> Size fails Problem uses Volume, tasks {
  _balancing = hold_balancing()
  max(free_counts().sum() - reserved_pages, 0)
}

// Pages only move between shards while this is held. Its holder waits for nothing else.
fn hold_balancing() -> Holding fails Problem {
  hold(balancing_link)
  Holding { link: balancing_link }
}

fn free_counts() -> List<Size> {
  List.filled_by(shard_count, shard => Volume.free_count(shard))
}

// Takes `count` pages from `near`'s shard, unless fewer than `keep` would be left in the whole
// volume. Only when the shard runs low does this involve the others.
fn allocate(near: Int, count: Size, keep: Size) -> List<Page> fails Problem {
  shard = near % shard_count
  if Volume.take_pages(shard, count, keep) is some(pages) { return pages }

  _balancing = hold_balancing()

  // This only goes round again if another thread has taken pages since they were counted.
  loop {
    refill(shard, count + keep)
    if Volume.take_pages(shard, count, keep) is some(pages) { return pages }
  }
}

// Moves pages to `shard` from the others, so that it has `wanted`.
fn refill(shard: Int, wanted: Int) fails Problem {
  var free = free_counts()
  if free.sum() < wanted { fail :no_space }
  var shortfall = wanted - replace(edit free[shard], 0)
  while shortfall > 0 {
    // Taking half of the fullest shard's pages puts off the next visit.
    fullest = free.find_max_by(size => size) else panic("there are shards")
    moved = max(min(shortfall, free[fullest]), free[fullest] / 2)
    pages = Volume.take_pages(fullest, moved, 0) else return
    Volume.give_pages(shard, pages)
    free[fullest] -= moved
    shortfall -= moved
  }
}
