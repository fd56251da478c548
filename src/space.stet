// Hands out free pages. Which are free is never stored, since `mount` can tell from the logs.

part of logfs

// Removing a file takes an entry in a log, which may need a page. So other changes leave this many,
// and a change that uses one has to free one too.
const reserved_pages = 8

// How many pages are free, apart from the few that are kept so that `remove` works when there are
// none.
pub fn free_pages() -> Size uses Volume {
  free = atomic Volume { free_counts().sum() }
  max(free - reserved_pages, 0)
}

fn free_counts() -> List<Size> {
  List.filled_by(shard_count, shard => Volume.free_count(shard))
}

// Takes `count` pages from `shard`, or returns none if fewer than `keep` would be left in the whole
// volume. Only when the shard runs low does this hold up other threads.
fn allocate(shard: Int, count: Size, keep: Size) -> List<Page>? {
  if Volume.take_pages(shard, count, keep) is some(pages) { return pages }

  atomic Volume {
    var free = free_counts()
    if free.sum() - count < keep { return none }
    var shortfall = count + keep - free[shard % shard_count]
    free[shard % shard_count] = 0
    while shortfall > 0 {
      // Taking half of the fullest shard's pages puts off the next visit.
      fullest = free.find_max_by(size => size) else panic("there are shards")
      moved = max(min(shortfall, free[fullest]), free[fullest] / 2)
      Volume.give_pages(shard, Volume.take_pages(fullest, moved, 0) else panic("they were counted"))
      free[fullest] -= moved
      shortfall -= moved
    }

    Volume.take_pages(shard, count, keep)
  }
}
