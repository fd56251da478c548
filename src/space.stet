// Hands out free pages. Which are free is never stored, since `mount` can tell from the logs.

part of logfs

// Removing a file takes an entry in a log, which may need a page. So this many are kept in a shard
// of their own, and a change that uses one has to put one back.
const reserved_pages = 8
const reserve_shard = shard_of(shortage_link)

// How many pages are free, apart from the few that are kept so that `remove` works when there are
// none.
pub fn free_pages() -> Size fails Problem uses Volume, tasks {
  _turn = hold_shortage()
  count_free()
}

// Threads that are short of pages take turns, so that they don't all fail with a part each.
fn hold_shortage() -> Holding fails Problem {
  hold(shortage_link)
  Holding { link: shortage_link }
}

// Takes a page of the reserve. If other changes have them all, it waits for one to be repaid. A
// borrower waits for nothing after this, so that won't be long.
fn borrow_page() -> Page fails Problem {
  wait_for(shortage_link, () => Volume.try_borrow(reserve_shard))
}

fn count_free() -> Size {
  var count = 0
  for shard in 0..shard_count { count += Volume.free_count(shard) }
  count
}

// Large files are dealt out among the shards this many pages at a time. The shards then fill up
// evenly, so the pages in use stay together at the start of the memory.
const run_size = 8

// A shard's free pages. It starts with those whose numbers leave its own as their remainder.
type Pool {
  free: List<Page> = [],

  // Other shards' pages that a large file here has freed. Its next overwrite can use them, so that
  // needn't visit those shards, or drain this one.
  borrowed: List<Page> = [],
}

// Pages that a change has freed, and has yet to give back. The first `owed` go to the reserve.
type Surplus { pages: List<Page> = [], owed: Size = 0 }

fn Pool.size(self) -> Size { @free.size + @borrowed.size }

spec fn Pool.count_of(self, page: Page) -> Int { @free.count_of(page) + @borrowed.count_of(page) }

// Fills as much of `into` as it can, and returns how many pages that was.
fn Pool.take_pages(edit self, is_overwrite: Bool, edit into: [Page]) -> Size {
  claim result == min((old self).size(), into.size)
  claim every page: Page {
    @count_of(page) + into[..result].count_of(page) == (old self).count_of(page)
  }

  count = min(@size(), into.size)
  for n in 0..count {
    invariant every page: Page {
      @count_of(page) + into[..n].count_of(page) == (old self).count_of(page)
    }

    borrows = @free.is_empty() or (is_overwrite and not @borrowed.is_empty())
    into[n] = (if borrows { @borrowed.pop() } else { @free.pop() }) else panic("there are enough")
  }

  count
}

// Moves other shards' pages out of `free`, from `start` on. A few are kept, and more are surplus.
inline fn Pool.sort_out(edit self, shard: Int, start: Size, edit surplus: Surplus) {
  claim every page: Page {
    @count_of(page) + surplus.pages.count_of(page)
      == (old self).count_of(page) + (old surplus.pages).count_of(page)
  }

  // In `free`, another thread could take the page that's owed.
  if surplus.owed > 0 { surplus.pages.append(@free.split_off(start)) }
  for n in reverse start..@free.size {
    if @free[n] % shard_count != shard { @borrowed.push(@free.swap_remove(n)) }
  }

  if @borrowed.size > run_size { surplus.pages.append(@borrowed.take()) }
}

// Fills `into` with free pages from `near`'s shard and those after it.
inline fn allocate(near: Int, is_overwrite: Bool, edit into: [Page]) fails Problem {
  shard = near % shard_count
  done = Volume.take_pages(shard, is_overwrite, edit into.first_items(run_size))
  if done < into.size { allocate_rest(shard, done, edit into) }
}

// If this fails, the `done` pages at the start of `into` are given back too.
fn allocate_rest(shard: Int, done: Size, edit into: [Page]) fails Problem {
  // A request that's far too large mustn't leave other threads without pages, even for a moment.
  if into.size - done > 64 and count_free() < into.size - done {
    give_back(into[..done])
  } else if gather(shard + 1, done, edit into) {
    return
  }

  _turn = hold_shortage()
  if count_free() < into.size or not gather(shard, 0, edit into) { fail :no_space }
}

// Fills the rest of `into` with a run from each shard in turn, or else gives it all back.
fn gather(first: Int, done: Size, edit into: [Page]) -> Bool {
  share = max(run_size, into.size.ceil_div(shard_count))
  var filled = done, shard = first, empty_in_a_row = 0
  while filled < into.size and empty_in_a_row < shard_count {
    count = Volume.take_pages(shard % shard_count, false, edit into[filled..].first_items(share))
    empty_in_a_row = if count == 0 { empty_in_a_row + 1 } else { 0 }
    filled += count
    shard += 1
  }

  if filled < into.size { give_back(into[..filled]) }
  filled == into.size
}

fn first_shard_of(page: Page) -> Int { page % shard_count }

// How often a page has been given back so far.
spec fn times_given(page: Page) -> Int {
  Volume.give_pages.calls.sum(call => call.args.pages.count_of(page))
    + Volume.repay.calls.sum(call => call.args.pages.count_of(page))
}

// Returns the first `owed` pages to the reserve, and the rest to the shards that first had them.
fn give_back(pages: [Page], owed: Size = 0) {
  claim every page: Page { times_given(page) == pages.count_of(page) }

  if owed > 0 { Volume.repay(reserve_shard, pages[..owed]) }
  var sorted = copy pages[owed..]
  sorted.sort_by_int(first_shard_of)

  runs = sorted.chunks_by(first_shard_of)
  for n, run in runs {
    invariant every page: Page {
      times_given(page) == pages[..owed].count_of(page) + count_in_runs(runs[..n], page)
    }

    Volume.give_pages(first_shard_of(run[0]), run)
  }

  prove every page: Page { count_in_runs(runs, page) == sorted.count_of(page) } by {
    runs_have_every_page(sorted, page)
  }
}
