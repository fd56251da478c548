// Claims that span several calls. Each function here makes the real calls, and is proved for all of
// its arguments. Nothing runs them.

import ./src/entries { Entry }

// An entry decodes to what was encoded, whatever comes before and after it.
pub fn entry_reads_back(entry: Entry, take before: List<u8>, after: [u8]) -> Bool {
  require entry.is_valid()
  claim result

  var bytes = before
  at = bytes.size
  entry.encode(edit bytes)
  bytes.extend(after)
  entries.decode(bytes[at..]) == entry
}
