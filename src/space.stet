// Hands out free pages. Which are free is never stored, since `mount` can tell from the logs.

part of logfs

// How many pages are free, apart from those that are kept for removing and reclaiming.
pub fn free_pages() -> Size fails Problem uses Volume, tasks {
  _gathering = start_gathering()
  count_free()
}

// Threads that are short of pages take turns, so that they don't all fail with a part each.
fn start_gathering() -> HeldLock fails Problem {
  take_lock(:gathering)
  HeldLock { lock: :gathering }
}

fn count_free() -> Size {
  var count = 0
  for shard in 0..shard_count { count += Volume.free_count(shard) }
  count
}

// Large files are dealt out among the shards this many pages at a time. The shards then fill up
// evenly, so the pages in use stay together at the start of the memory.
const run_size = 8

// A shard's free pages. It starts with those whose numbers leave its own as their remainder.
type Pool {
  free: List<Page> = [],

  // Other shards' pages that a large file here has freed. Its next overwrite can use them, so that
  // needn't visit those shards, or drain this one.
  borrowed: List<Page> = [],
}

// What a change has yet to settle.
type Surplus {
  pages: List<Page> = [],  // It has freed these, or didn't use them.
  owed: Size = 0,          // It borrowed this many of the reserve.
  kept: Int = 0,           // The reserve is to have this many more.
  recovered: Size = 0,     // Its nodes waste this many fewer.
  is_in_debt: Bool = false,
}

fn Pool.size(self) -> Size { @free.size + @borrowed.size }

spec fn Pool.count_of(self, page: Page) -> Int { @free.count_of(page) + @borrowed.count_of(page) }

// Fills as much of `into` as it can, and returns how many pages that was.
fn Pool.take_pages(edit self, is_overwrite: Bool, edit into: [Page]) -> Size {
  claim result == min((old self).size(), into.size)
  claim every page: Page {
    @count_of(page) + into[..result].count_of(page) == (old self).count_of(page)
  }

  count = min(@size(), into.size)
  for n in 0..count {
    invariant every page: Page {
      @count_of(page) + into[..n].count_of(page) == (old self).count_of(page)
    }

    borrows = @free.is_empty() or (is_overwrite and not @borrowed.is_empty())
    into[n] = (if borrows { @borrowed.pop() } else { @free.pop() }) else panic("there are enough")
  }

  count
}

// Moves other shards' pages out of `free`, from `start` on. A few are kept, and more are surplus.
inline fn Pool.sort_out(edit self, shard: Int, start: Size, edit surplus: Surplus) {
  claim every page: Page {
    @count_of(page) + surplus.pages.count_of(page)
      == (old self).count_of(page) + (old surplus.pages).count_of(page)
  }

  // In `free`, another thread could take the page that's owed.
  if surplus.owed > 0 or surplus.is_in_debt { surplus.pages.append(@free.split_off(start)) }
  for n in reverse start..@free.size {
    if shard_of(@free[n]) != shard { @borrowed.push(@free.swap_remove(n)) }
  }

  if @borrowed.size > run_size { surplus.pages.append(@borrowed.take()) }
}

// Fills `into` with pages that were set `aside`, or else with free ones from `near`'s shard and
// those after it.
inline fn allocate(near: Int, is_overwrite: Bool, edit into: [Page], edit aside: List<Page>)
    fails Problem {
  if not aside.is_empty() {
    if aside.size >= into.size {
      return into.copy_from(aside.split_off(aside.size - into.size))
    }

    // These are too few by themselves, but may be enough with those that are free. Only pages in
    // the shards are counted and gathered below, so kept here they could get the request refused.
    give_back(aside.take())
  }

  shard = shard_of(near)
  done = Volume.take_pages(shard, is_overwrite, edit into.first_items(run_size))
  if done < into.size { allocate_rest(shard, done, edit into) }
}

// A request that's far too large mustn't leave other threads without pages, even for a moment.
fn is_plainly_short(count: Int) -> Bool { count > 64 and count_free() < count }

// If this fails, the `done` pages at the start of `into` are given back too.
fn allocate_rest(shard: Int, done: Size, edit into: [Page]) fails Problem {
  if is_plainly_short(into.size - done) {
    give_back(into[..done])
  } else if gather(shard + 1, done, edit into) {
    return
  }

  _gathering = start_gathering()
  if count_free() < into.size or not gather(shard, 0, edit into) { fail :no_space }
}

// Fills the rest of `into`, or else gives it all back.
fn gather(first: Int, done: Size, edit into: [Page]) -> Bool {
  filled = take_runs(first, done, edit into)
  if filled < into.size { give_back(into[..filled]) }
  filled == into.size
}

// Takes free pages until `aside` has `count`, or there are no more.
fn set_aside(count: Size, edit aside: List<Page>) {
  done = aside.size
  aside.grow_to(count, 0)
  aside.truncate(take_runs(0, done, edit aside))
}

// Goes on filling `into` with a run from each shard in turn, and returns how far it got.
fn take_runs(first: Int, done: Size, edit into: [Page]) -> Size {
  share = max(run_size, into.size.ceil_div(shard_count))
  var filled = done, shard = shard_of(first), empty_in_a_row = 0
  while filled < into.size and empty_in_a_row < shard_count {
    count = Volume.take_pages(shard, false, edit into[filled..].first_items(share))
    empty_in_a_row = if count == 0 { empty_in_a_row + 1 } else { 0 }
    filled += count

    // In a full memory this visits every shard, and `shard_of` would take a tenth of the time.
    shard = if shard + 1 < shard_count { shard + 1 } else { 0 }
  }

  filled
}

// The reserve takes what it's short of, or gives up what it no longer needs, and the rest go back.
inline fn settle(take surplus: Surplus) {
  claim if Volume.repay never called {
    surplus.owed == 0 and every page: Page { times_given(page) == surplus.pages.count_of(page) }
  }

  claim every Volume.repay(_, rest) returned _ {
    every page: Page { times_given(page) == rest.pages.count_of(page) }
  }

  var left = surplus
  if left.owed > 0 or left.kept != 0 or left.is_in_debt {
    is_whole = Volume.repay(reserve_shard, edit left)
    if is_whole and left.is_in_debt {
      for shard in 0..shard_count { Volume.end_debt(shard) }
    }
  }

  if not left.pages.is_empty() { give_back(left.pages) }
  if left.recovered > 0 { Volume.note_recovered(reserve_shard, left.recovered) }
}

// How often a page has been given back so far.
spec fn times_given(page: Page) -> Int {
  Volume.give_pages.calls.sum(call => call.args.pages.count_of(page))
}

// Returns pages to the shards that first had them.
fn give_back(pages: [Page]) {
  claim every page: Page { times_given(page) == pages.count_of(page) }

  var sorted = copy pages
  sorted.sort_by_int(shard_of)

  runs = sorted.chunks_by(shard_of)
  for n, run in runs {
    invariant every page: Page { times_given(page) == count_in_runs(runs[..n], page) }

    Volume.give_pages(shard_of(run[0]), run)
  }

  prove every page: Page { count_in_runs(runs, page) == sorted.count_of(page) } by {
    runs_have_every_page(sorted, page)
  }
}
