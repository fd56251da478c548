// Compaction writes a log's live entries to new pages, and commits like any other change, by
// storing the marker. A file's data pages stay where they are.

part of logfs

// The change that called for this has been committed, so nothing here may make that fail. A log
// that's left as it is gets another try at its next change, so finding no room has to be quick.
fn compact_if_possible(link: Link) {
  var change = Change {}
  change.compact(link) catch problem {
    // There's no room, or the node has been removed, or we were canceled while waiting for it.
    ran_out_partway = problem == :no_space and not change.taken.is_empty()
    if ran_out_partway { Volume.note_shortfall(shard_of(link.home), link.home) }
    change.abort()
    return
  }

  _ = change.commit()
}

fn Change.compact(edit self, link: Link) fails Problem {
  file = @hold_either(link)

  // Another thread may have come first.
  if Volume.is_mostly_dead(shard_of(link.home), link.home) { @rewrite(link, file) }
}

// Returns none for a directory.
fn Change.hold_either(edit self, link: Link) -> Frozen<IndexedFile>? fails Problem {
  if link.kind == :file { return @hold_file(link).file.with_index(link.home) }
  @hold(link)
  none
}

fn Change.rewrite(edit self, link: Link, file: Frozen<IndexedFile>?) fails Problem {
  // A memory that's plainly too full is noticed before any of the log is copied.
  claim before Volume.live_entries { Change.take_pages returned _ }
  claim before FileIndex.live_pieces { Change.take_pages returned _ }

  // The old log may be using its home page.
  claim before Change.write_log(_, _, _, moves_home, _) { not moves_home }

  Room { fewest, margin } = Volume.room_to_compact(shard_of(link.home), link.home)
  if margin > 0 and count_free() < fewest + margin { fail :no_space }
  _ = @take_pages(link.home, fewest)
  var used = 0
  @write_log(link, file, moves_home: false, edit used)
}

// Plans a log of the live entries, in the pages that have been taken and aren't `used` yet.
fn Change.write_log(
  edit self,
  link: Link,
  file: Frozen<IndexedFile>?,
  moves_home: Bool,
  edit used: Int,
) fails Problem {
  // The old log is left as it is until the marker moves.
  claim before Change.submit(change, draft) {
    draft.home == link.home and (moves_home or draft.lies_in(change.taken))
  }

  claim before Change.submit(change, draft) {
    if moves_home {
      draft.lies_after(Position.of_span(link.home, logs.empty_span), change.taken)
    }
  }

  // Nothing that's live is left out of a file's new log.
  claim before Change.submit(_, _) {
    file is none
      or any FileIndex.live_pieces(index) returned pieces {
        file is some(found)
          and identical(index, found.index)
          and every piece in pieces { add_piece(piece: piece) returned _ }
      }
  }

  var draft = if moves_home { Log.empty(link.home).draft() } else { Draft.replacing(link.home) }
  if file is some(found) {
    var buffer = [u8(0); page_size]
    pieces = found.index.live_pieces()
    for n, piece in pieces {
      invariant every done in pieces[..n] { add_piece(piece: done) returned _ }

      add_piece(edit draft, piece, edit buffer, () => @next_page(link, edit used))
    }

    @effect = :compact(nodes.from_draft(link, draft))
  } else {
    names = Volume.live_entries(shard_of(link.home), link.home)
    draft.add_links(names, () => @next_page(link, edit used))
    @effect = :compact(none)
  }

  @submit(draft)
}

// Adds the entry that says what `piece` does. A patch's bytes pass through `buffer`.
inline fn add_piece(
  edit draft: Draft,
  piece: Piece,
  edit buffer: [u8],
  new_page: fn() -> Page fails Problem,
) fails Problem {
  claim if succeeds { Draft.add returned _ }
  claim before Draft.add(_, entry, _) {
    match piece {
      :block(offset, page, length) => entry == Entry.block(offset, page, length)
      :resize(size) => entry == Entry.resize(size)
      :patch(offset, patch) => entry is :patch(start, bytes)
        and start == offset + patch.start
        and bytes.size == patch.end - patch.start
        and any Memory.load(page, at, into) returned _ {
          page == patch.page and at == patch.at and into == bytes
        }
    }
  }

  match piece {
    :block(offset, page, length) => draft.add(:block(offset, page, length), new_page)
    :resize(size) => draft.add(:resize(size), new_page)
    :patch(offset, patch) => {
      Memory.load(patch.page, patch.at, edit buffer[..patch.size()])
      draft.add(:patch(offset + patch.start, buffer[..patch.size()]), new_page)
    }
  }
}

// `used` counts the pages that have been returned.
fn Change.next_page(edit self, link: Link, edit used: Int) -> Page fails Problem {
  used += 1
  @taken.get(used - 1) else @take_page(link.home)
}
