// Lemmas about replaying a log.

part of nodes

proof fn leading_joins(first: Node, second: Node, third: Node, runs: [Run], run: Run) {
  claim if first.leads_to(second, runs) and second.leads_to(third, [run]) {
    first.leads_to(third, runs + [run])
  }

  if first is :file(:indexed(a)) and second is :file(:indexed(b)) and third is :file(:indexed(c)) {
    blocks.following_joins(a.index, b.index, c.index, runs.flat_map(pieces_of), pieces_of(run))
  }
}

// What the entry for block `n` of a packed file says.
spec fn packed_piece(packed: Packed, home: Page, n: Int) -> Piece {
  length = u16.wrap(min(packed.size - n * page_size, page_size))
  offset = Size(n.clamp(0, 16) * page_size)
  if 0 <= n < min(packed.page_count, packing.max_pages) {
    return :block(offset, packed.pages[n], length)
  }

  :patch(offset, Patch {
    start: 0,
    end: length,
    page: home,
    at: u16.wrap(packed.log_start + (n + 1) * 16),
  })
}

spec fn packed_pieces(packed: Packed, home: Page, from: Int, to: Int) -> [Piece] {
  decreases to - from

  if from >= to {
    []
  } else {
    packed_pieces(packed, home, from, to - 1) + [packed_piece(packed, home, to - 1)]
  }
}

proof fn packed_pieces_mean(packed: Packed, home: Page, count: Int, position: Size) {
  require packed.is_sound(), 0 <= count <= packed.block_count()
  claim blocks.size_after(packed_pieces(packed, home, 0, count), 0)
    == min(count * page_size, packed.size)
  claim blocks.source_after(packed_pieces(packed, home, 0, count), position, none)
    == if position < count * page_size { packed.source(home, position) } else { none }

  if count > 0 { packed_pieces_mean(packed, home, count - 1, position) }
}

proof fn packed_entry_decodes(packed: Packed, contents: [u8], run: Run, n: Int) {
  require is_packed_run(packed, contents, run), 0 <= n < packed.block_count()
  claim entries.decode(run.bytes[n * 16..]) is some(entry)
    and piece_of(entry, run.page, run.at + n * 16) == packed_piece(packed, run.page, n)
    and n * 16 + entry.size()
      == if n + 1 < packed.block_count() { (n + 1) * 16 } else { run.bytes.size }

  offset = Size(n * page_size)
  entry = if n < packed.page_count {
    Entry.block(offset, packed.pages[n], u16(min(packed.size - offset, page_size)))
  } else {
    Entry.patch(offset, contents[offset..])
  }

  // This entry is the one that's stored there, so it's what `decode` returns.
  prove entries.has_header(run.bytes, n * 16, entry.header())
}

proof fn packed_run_decodes(packed: Packed, contents: [u8], run: Run, n: Int) {
  require is_packed_run(packed, contents, run), 0 <= n <= packed.block_count()
  claim pieces_of(run)
    == packed_pieces(packed, run.page, 0, n)
      + if n < packed.block_count() { pieces_from(run, run.at + n * 16) } else { [] }

  if n > 0 {
    packed_run_decodes(packed, contents, run, n - 1)
    packed_entry_decodes(packed, contents, run, n - 1)
  }
}
