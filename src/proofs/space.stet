// Lemmas about who has each page.

part of logfs

spec fn count_in_runs(runs: [[Page]], page: Page) -> Int { runs.sum(run => run.count_of(page)) }

proof fn runs_have_every_page(pages: [Page], page: Page) {
  decreases pages.size
  claim count_in_runs(pages.chunks_by(shard_of), page) == pages.count_of(page)

  if pages.chunks_by(shard_of).first() is some(run) {
    runs_have_every_page(pages[run.size..], page)
  }
}

spec fn is_marked(is_used: [Bool], page: Page) -> Bool { is_used.get(page) == true }

spec fn uses_among(found: [(Link, Node)], page: Page) -> Int {
  found.sum(((_, node)) => node.uses(page))
}

// Whether each page has at most one owner, and is marked if it has. That counts the homes of a
// group, and the other pages of the nodes that are `waiting` to be installed.
spec fn are_accounted_for(
  tables: [NodeTable],
  is_used: [Bool],
  group: [Link],
  waiting: [(Link, Node)],
) -> Bool {
  every page: Page {
    is_to_be_home = not is_home_in(tables, page) and any link in group { link.home == page }
    owner_count(tables, page) + Int(is_to_be_home) + uses_among(waiting, page)
      <= Int(is_marked(is_used, page))
  }
}

// Whether these are some of a group's nodes, and `pages` has just the pages that they use.
spec fn Recovered.is_from(self, group: [Link]) -> Bool {
  (every (link, _) in @nodes { group.has(link) })
    and every page: Page { @pages.count_of(page) == uses_among(@nodes, page) }
}

spec fn NodeTable.is_bare(self) -> Bool {
  @pool.free.is_empty()
    and @pool.borrowed.is_empty()
    and every slot in @slots { slot.node is :vacant }
}

proof fn bare_tables_own_nothing(tables: [NodeTable], page: Page) {
  require every nodes in tables { nodes.is_bare() }
  claim owner_count(tables, page) == Int(page == 0)
}
