// Helpers that look inside a volume, which the tests of every part in src/ can use. Those that only
// need the public calls are in tests/helpers/.

import ./tests/survey { survey }

// Each page has to be free or in one node, and the nodes' pages have to be those of their logs.
fn check_owners(shards: [Shard]) {
  var used: List<Page> = [0], free = List<Page>()
  expect shards.all(shard => shard.queues.waiting.is_empty() and shard.contents is not :lock(:held))
  tables = shards[..shard_count].map(shard => shard.contents.as_nodes())
  reserve = shards[reserve_shard].contents.as_reserve()
  free.extend(reserve.free)
  for n, nodes in tables {
    expect nodes.hidden_names.is_empty() and nodes.slots.all(slot => slot.holders == 0)
    free.extend(nodes.pool.free + nodes.pool.borrowed)
    for place, slot in nodes.slots {
      if slot.node is not :vacant { used.push(Page(place * shard_count + n)) }
      slot.node.add_pages(edit used)
    }
  }

  expect used.map(page => Int(page)).sorted() == survey().pages.sorted()
  expect (used + free).sorted() == List.filled_by(Memory.page_count(0), n => Page(n))

  // The reserve and the counts of waste are just what the nodes call for.
  all = tables.flat_map(nodes => nodes.slots.map(slot => slot.node.upkeep()))
  expect reserve.free.size == reserved_pages + all.sum(node => node.kept)
  expect tables.sum(nodes => nodes.wasted) - reserve.recovered == all.sum(node => node.waste)
  expect tables.sum(nodes => nodes.wasteful.size) == all.count(node => node.waste > 0)
}

fn link_at(path: Str) -> Link fails Problem {
  if is_root(path) { root } else { lookup_path(path) else fail :missing }
}
