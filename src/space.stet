// Hands out free pages. Which are free is never stored, since `mount` can tell from the logs.

part of logfs

// Removing a file takes an entry in a log, which may need a page. So other changes leave this many,
// and a change that uses one has to free one too.
const reserved_pages = 8

// How many pages are free, apart from the few that are kept so that `remove` works when there are
// none.
pub fn free_pages() -> Size fails Problem uses Volume, tasks {
  _balancing = hold_balancing()
  max(free_counts().sum() - reserved_pages, 0)
}

// Pages only move between shards while this is held. Its holder waits for nothing else.
fn hold_balancing() -> Holding fails Problem {
  hold(balancing_link)
  Holding { link: balancing_link }
}

fn free_counts() -> List<Size> {
  List.filled_by(shard_count, shard => Volume.free_count(shard))
}

// Large files are dealt out among the shards this many pages at a time. The shards then fill up
// evenly, so the pages in use stay together at the start of the memory.
const run_size = 8

// A shard's free pages. It starts with those whose numbers leave its own as their remainder.
type Pool {
  free: List<Page> = [],

  // Other shards' pages that a large file here has freed. Its next overwrite can use them, so that
  // needn't visit those shards, or drain this one.
  borrowed: List<Page> = [],
}

// At least `keep` pages have to be left.
data Request { keep: Size, is_overwrite: Bool = false }

fn Pool.size(self) -> Size { @free.size + @borrowed.size }

fn Pool.take_pages(edit self, request: Request, edit into: [Page]) -> Bool {
  if @size() - into.size < request.keep { return false }
  for edit page in into {
    borrows = @free.is_empty() or (request.is_overwrite and not @borrowed.is_empty())
    page = (if borrows { @borrowed.pop() } else { @free.pop() }) else panic("there are enough")
  }

  true
}

// Moves other shards' pages out of `free`, from `start` on. A few are kept, and more are surplus.
inline fn Pool.sort_out(edit self, shard: Int, start: Size, edit surplus: List<Page>) {
  for n in reverse start..@free.size {
    if @free[n] % shard_count != shard { @borrowed.push(@free.swap_remove(n)) }
  }

  if @borrowed.size > run_size { surplus.append(@borrowed.take()) }
}

// Fills `into` with free pages from `near`'s shard and those after it, unless the whole volume
// would have fewer left than the request keeps.
inline fn allocate(near: Int, request: Request, edit into: [Page]) fails Problem {
  is_done = into.size <= run_size and Volume.take_pages(near % shard_count, request, edit into)
  if not is_done { allocate_in_runs(near, request, edit into) }
}

fn allocate_in_runs(near: Int, request: Request, edit into: [Page]) fails Problem {
  share = max(run_size, into.size.ceil_div(shard_count))
  var done = 0, shard = near % shard_count
  while done < into.size {
    end = min(done + share, into.size)
    if not Volume.take_pages(shard, request, edit into[done..end]) {
      give_back(into[..done])
      return allocate_from_all(near % shard_count, request, edit into)
    }

    (done, shard) = (end, (shard + 1) % shard_count)
  }
}

fn allocate_from_all(shard: Int, request: Request, edit into: [Page]) fails Problem {
  _balancing = hold_balancing()

  // This only goes round again if another thread has taken pages since they were counted.
  loop {
    refill(shard, into.size + request.keep)
    if Volume.take_pages(shard, request, edit into) { return }
  }
}

// Returns pages to the shards that first had them.
fn give_back(pages: [Page]) {
  var sorted = copy pages
  sorted.sort_by_int(page => page % shard_count)
  for run in sorted.chunks_by(page => page % shard_count) {
    Volume.give_pages(run[0] % shard_count, run)
  }
}

// Moves pages to `shard` from the others, so that it has `wanted`.
fn refill(shard: Int, wanted: Int) fails Problem {
  var free = free_counts()
  if free.sum() < wanted { fail :no_space }
  var shortfall = wanted - replace(edit free[shard], 0)
  while shortfall > 0 {
    // Taking half of the fullest shard's pages puts off the next visit.
    fullest = free.find_max_by(size => size) else panic("there are shards")
    moved = max(min(shortfall, free[fullest]), free[fullest] / 2)
    var pages = List.filled(moved, Page(0))
    if not Volume.take_pages(fullest, Request { keep: 0 }, edit pages) { return }
    Volume.give_pages(shard, pages)
    free[fullest] -= moved
    shortfall -= moved
  }
}
