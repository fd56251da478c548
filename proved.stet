// Claims that span several calls. Each function here makes the real calls, and is proved for all of
// its arguments. Nothing runs them.

import ./src/entries { Entry, Page }
import ./src/logs { Span }
import ./src/packing { max_pages }

// An entry decodes to what was encoded, whatever comes before and after it.
pub fn entry_reads_back(entry: Entry, take before: List<u8>, after: [u8]) -> Bool {
  require entry.is_valid()
  claim result

  var bytes = before
  at = bytes.size
  entry.encode(edit bytes)
  bytes.extend(after)
  entries.decode(bytes[at..]) == entry
}

// A packed file's log takes just the span that was planned, and is recognized from its head as the
// layout that was written.
pub fn packed_log_reads_back(contents: [u8], used: Span, pages: [Page; max_pages]) -> Bool {
  claim result

  var packed = packing.plan(contents.size, used) else return true, log = List<u8>()
  packed.pages[..packed.page_count].copy_from(pages[..packed.page_count])
  packed.encode(contents, edit log)
  span = packed.span()
  log.size == span.end - span.start
    and packing.decode(span, log.first_items(packing.head_size)) == packed
}
