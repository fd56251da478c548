// Lemmas about replaying a log.

part of nodes

proof fn leading_joins(first: Node, second: Node, third: Node, runs: [Run], run: Run) {
  claim if first.leads_to(second, runs) and second.leads_to(third, [run]) {
    first.leads_to(third, runs + [run])
  }

  if first is :file(:indexed(a)) and second is :file(:indexed(b)) and third is :file(:indexed(c)) {
    blocks.following_joins(a.index, b.index, c.index, runs.flat_map(pieces_of), pieces_of(run))
  }
}
