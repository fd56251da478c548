// Compaction writes a log's live entries to new pages, and commits like any other change, by
// storing the marker. A file's data pages stay where they are.

part of logfs

// The change that called for this has been committed, so nothing here may make that fail. A log
// that's left as it is gets another try at its next change.
fn compact_if_possible(link: Link) {
  var change = Change {}
  change.compact(link) catch _ {
    // There's no room, or the node has been removed, or we were canceled while waiting for it.
    change.abort()
    return
  }

  _ = change.commit()
}

fn Change.compact(edit self, link: Link) fails Problem {
  node = @hold(link)
  if node.is_mostly_dead() { @rewrite(node) }  // Another thread may have come first.
}

fn Change.rewrite(edit self, node: Node) fails Problem {
  // Taking enough pages first means that a full memory is noticed before any work is done.
  var pages = allocate(node.link.home, logs.most_pages_for(node.live_bytes()), reserved_pages)
  var draft = Draft.replacing(node.link.home)
  node.each_live_entry(entry => draft.add(entry, () => pages.pop() else panic("there were enough")))
  Volume.give_pages(node.link.home, pages)
  @compacted = Frozen.of(nodes.from_draft(node.link, draft))
  @drafts.push(draft)
}
