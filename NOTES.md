# Notes

## Open questions
SPEC.md is a short brief. Where it's silent, this is what was decided.

- **How big is a line, and what does a flush promise?** A line is 64 bytes. A flush returns once its
  lines are safe, so there's no separate fence. Until then each aligned word may keep any of the
  values that it has had since it was last flushed, whatever happens to the word beside it.
- **Which operations are there?** Those for files and directories, with no links, owners,
  permissions or times.
- **How low is "very low"?** Two flushes for a small write or a removal, three to create an empty
  file or a directory, and seven for a rename between directories.

## Rules that must always hold
1. After a crash, each operation is wholly there or wholly absent, and one that returned is there.
2. After a crash, a renamed file has exactly one of its two names.
3. Compacting a log never changes what I read.
4. Recovery gives me the same tree with any number of threads.
5. An operation that fails changes nothing, and no crash or failure costs me space for good.
6. Threads that work at once get what they'd have got by taking turns, and a save to one file
   doesn't wait for a save to another.
7. I can always remove a file, even when the memory is full.
