// Lemmas about who has each page.

part of logfs

spec fn count_in_runs(runs: [[Page]], page: Page) -> Int { runs.sum(run => run.count_of(page)) }

proof fn runs_have_every_page(pages: [Page], page: Page) {
  decreases pages.size
  claim count_in_runs(pages.chunks_by(shard_of), page) == pages.count_of(page)

  if pages.chunks_by(shard_of).first() is some(run) {
    runs_have_every_page(pages[run.size..], page)
  }
}

spec fn is_marked(is_used: [Bool], page: Page) -> Bool { is_used.get(page) == true }

spec fn uses_among(found: [(Link, Node)], page: Page) -> Int {
  found.sum(((_, node)) => node.uses(page))
}

// Whether each page has at most one owner, and is marked if it has. That counts the homes of a
// group, and the other pages of the nodes that are `waiting` to be installed.
spec fn are_accounted_for(
  shards: [Shard],
  is_used: [Bool],
  group: [Link],
  waiting: [(Link, Node)],
) -> Bool {
  every page: Page {
    is_to_be_home = not is_home_in(shards, page) and any link in group { link.home == page }
    owner_count(shards, page) + Int(is_to_be_home) + uses_among(waiting, page)
      <= Int(is_marked(is_used, page))
  }
}

// Whether these are some of a group's nodes, and `pages` has just the pages that they use.
spec fn Recovered.is_from(self, group: [Link]) -> Bool {
  (every (link, _) in @nodes { group.has(link) })
    and every page: Page { @pages.count_of(page) == uses_among(@nodes, page) }
}

spec fn Shard.is_bare(self) -> Bool {
  match @contents {
    :nodes(nodes) =>
      nodes.pool.free.is_empty() and nodes.pool.borrowed.is_empty() and nodes.slots.is_empty()
    :reserve(reserve) => reserve.free.is_empty()
    :paths(_) | :lock(_) => true
  }
}

proof fn bare_shards_own_nothing(shards: [Shard], page: Page) {
  require every shard in shards { shard.is_bare() }
  claim owner_count(shards, page) == Int(page == 0)
}
