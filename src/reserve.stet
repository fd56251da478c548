// Removing a file takes an entry in a log, which may need a page, and reclaiming a node takes pages
// before it frees any. So some are kept in a reserve, which only lends them.

part of logfs

// It should have `kept_count` pages, including those that are lent.
type Reserve {
  free: List<Page> = [],
  kept_count: Size = 0,
  lent_count: Size = 0,
  recovered: Int = 0,
}

// Takes pages of the reserve. If other changes have them, it waits for them to be repaid. A
// borrower waits for nothing after this, so that won't be long.
fn borrow_pages(count: Size) -> List<Page> fails Problem {
  claim if succeeds { result.size == count }

  pages = wait_for(:reserve, ticket => Volume.try_borrow(reserve_shard, count, ticket))
  if pages.size != count { panic("the reserve lends all or none") }
  pages
}

fn Reserve.try_lend(edit self, count: Size, is_kept_for_another: Bool) -> Attempt<List<Page>> {
  if count > @free.size + @lent_count { return :refused(:no_space) }
  if count > @free.size or is_kept_for_another { return :busy }
  @lent_count += count
  :done(@free.split_off(@free.size - count))
}

fn Reserve.keep(edit self, pages: [Page]) {
  @free.extend(pages)
  @kept_count += pages.size
}

fn Reserve.repay(edit self, edit surplus: Surplus) -> Bool {
  claim every page: Page {
    @free.count_of(page) + surplus.pages.count_of(page)
      == (old @free).count_of(page) + (old surplus.pages).count_of(page)
  }

  @lent_count -= surplus.owed
  @kept_count += surplus.kept
  due = @kept_count - @lent_count
  @free.append(surplus.pages.take())
  surplus.pages = @free.split_off(due.clamp(0, @free.size))
  @free.size >= due
}
