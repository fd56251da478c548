// Hands out free pages. Which are free is never stored, since `mount` can tell from the logs.

part of logfs

// Removing a file takes an entry in a log, which may need a page. So other changes leave this many,
// and a change that uses one has to free one too.
const reserved_pages = 8

// How many pages are free, apart from the few that are kept so that `remove` works when there are
// none.
pub fn free_pages() -> Size fails Problem uses Volume, tasks {
  _balancing = hold_balancing()
  max(free_counts().sum() - reserved_pages, 0)
}

// Pages only move between shards while this is held. Its holder waits for nothing else.
fn hold_balancing() -> Holding fails Problem {
  hold(balancing_link)
  Holding { link: balancing_link }
}

fn free_counts() -> List<Size> {
  List.filled_by(shard_count, shard => Volume.free_count(shard))
}

// Large files are dealt out among the shards this many pages at a time. The shards then fill up
// evenly, so the pages in use stay together at the start of the memory.
const run_size = 16

// Fills `into` with free pages from `near`'s shard and those after it, unless fewer than `keep`
// would be left in the whole volume.
inline fn allocate(near: Int, keep: Size, edit into: [Page]) fails Problem {
  is_done = into.size <= run_size and Volume.take_pages(near % shard_count, keep, edit into)
  if not is_done { allocate_in_runs(near, keep, edit into) }
}

fn allocate_in_runs(near: Int, keep: Size, edit into: [Page]) fails Problem {
  share = max(run_size, into.size.ceil_div(shard_count))
  var done = 0, shard = near % shard_count
  while done < into.size {
    end = min(done + share, into.size)
    if not Volume.take_pages(shard, keep, edit into[done..end]) {
      give_back(into[..done])
      return allocate_from_all(near % shard_count, keep, edit into)
    }

    (done, shard) = (end, (shard + 1) % shard_count)
  }
}

fn allocate_from_all(shard: Int, keep: Size, edit into: [Page]) fails Problem {
  _balancing = hold_balancing()

  // This only goes round again if another thread has taken pages since they were counted.
  loop {
    refill(shard, into.size + keep)
    if Volume.take_pages(shard, keep, edit into) { return }
  }
}

// Returns pages to the shards that first had them.
fn give_back(pages: [Page]) {
  var sorted = copy pages
  sorted.sort_by_int(page => page % shard_count)
  for run in sorted.chunks_by(page => page % shard_count) {
    Volume.give_pages(run[0] % shard_count, run)
  }
}

// Moves pages to `shard` from the others, so that it has `wanted`.
fn refill(shard: Int, wanted: Int) fails Problem {
  var free = free_counts()
  if free.sum() < wanted { fail :no_space }
  var shortfall = wanted - replace(edit free[shard], 0)
  while shortfall > 0 {
    // Taking half of the fullest shard's pages puts off the next visit.
    fullest = free.find_max_by(size => size) else panic("there are shards")
    moved = max(min(shortfall, free[fullest]), free[fullest] / 2)
    var pages = List.filled(moved, Page(0))
    if not Volume.take_pages(fullest, 0, edit pages) { return }
    Volume.give_pages(shard, pages)
    free[fullest] -= moved
    shortfall -= moved
  }
}
