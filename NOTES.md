# Notes

## Open questions
SPEC.md is a short brief. Where it's silent, this is what was decided.

- **How big is a line, and what does a flush promise?** A line is 64 bytes. A flush returns once its
  lines are safe, so there's no separate fence. Until then each aligned word may keep any of the
  values that it has had since it was last flushed, whatever happens to the word beside it.
- **Which operations are there?** Those for files and directories, with no links, owners,
  permissions or times.
- **How low is "very low"?** Two flushes for a small write, a small save or a removal, three to
  create a small file or a directory, and seven for a rename between directories. An entry costs
  one more for each further line that it reaches into.
- **Does rule 15 cover files that an earlier version made?** Yes, with one exception. If that
  version made one file before a restore and another after it, it may have given both the same
  identity. Nothing in the two copies tells that from a file that was renamed and rewritten, whose
  `File` has to go on working.

## Rules that must always hold
1. After a crash, each operation is wholly there or wholly absent, and one that returned is there.
2. After a crash, a renamed file has exactly one of its two names.
3. Compacting a log never changes what I read.
4. Recovery gives me the same tree with any number of threads.
5. An operation that fails changes nothing, and no crash or failure costs me space for good.
6. Threads that work at once get what they'd have got by taking turns, and a save to one file
   doesn't wait for a save to another, or for a batch that doesn't touch it. But a call that would
   otherwise be refused for room may wait for any file that's in use.
7. I can always remove a file or a tree, even when the memory is full.
8. A volume that a later mount has replaced never changes the memory, whatever was put in the
   memory between the two mounts.
9. Within README.md's limit, data that doesn't grow goes on fitting, however long I keep changing
   it.
10. Reclaiming room never changes what I read, even through a crash.
11. After a crash, a batch is wholly there or wholly absent, and no thread ever sees part of one.
12. A batch that succeeds does just what its steps would do in order, and one that's refused changes
    nothing.
13. Batches and single calls never wait for each other in a circle.
14. Removing a tree leaves nothing of it, and changes nothing outside it.
15. On its own memory, and on any older or newer copy of it, an open file reaches the file that I
    opened or nothing.
16. Every call gets its turn, however long other threads stay busy.

## Other rules
- A name is 1 to 255 bytes of UTF-8, and can't be `.` or `..`. Every path starts at the root, and
  extra slashes are ignored. The root has no name, so only `list` and `kind_of` accept it.
- A path is followed one name at a time, as in Unix, and moving a directory doesn't wait for calls
  inside it. So rule 6 has an exception: if a directory on the path is renamed meanwhile, the call
  may act in that directory at its new place. That goes for both paths of a rename. If the directory
  is replaced instead, the call acts in the new one.
- A batch's own steps have no such exception. And if it's a batch that moves or removes the
  directory before a call has got to its file or name, the call follows its path again.
- A call that has had to start again twice, because its file or a directory on its path lost its
  name, goes first. Later renames and removals anywhere, and batches that have any, wait until it
  has returned.
- Batches take turns with each other, even those that only check. A call that makes, removes or
  renames something in a directory on one of a batch's paths waits for it too.
- Only what a batch leaves in the end is stored, so a file that it makes and removes takes no room.
  Its steps are all tried before it looks for room.
- A batch that writes twice in one block stores the bytes between as well, so it may take a page
  where the single calls would have used the log.
- Once a block has 32 small writes in the log, or a page's worth, the next one merges them into a
  page, which flushes up to 64 more lines. A batch does that just when a single call would, and it
  counts as compaction in the limit of 4n + 4 lines.
- Calls of `remove_tree` take turns with each other, with batches and with moving a directory to a
  new parent. One waits for every file and directory in its tree that's in use. A call that makes,
  removes or renames something in the tree's parent waits for it.
- A tree counts toward README.md's limit until the call that removes it has returned, though other
  threads may find it gone sooner.
- A check of no bytes holds at any offset up to the file's size.
- A rename whose paths change under it may be refused for what either path led to at some moment of
  the call.
- A file can have 2^56 bytes, and holes take no space. A write of no bytes doesn't extend a file.
- Every file and directory takes at least a page. The memory needs at least ten: two for the header
  and the root, and eight that are kept for reclaiming, for removing, and for a `resize` that frees
  a page.
- A file of up to 3,936 bytes is created in one page, and a larger one of up to about 28 KB keeps
  that much of its end there if it fits. A later save uses what room the old version leaves, so the
  same file can take a page more or less from one save to the next.
- A write, or a new name, is refused if the room that would then be kept for its file or directory
  isn't there.
- With no room for it, compaction is put off until a change to that log finds enough, or the log is
  reclaimed. Each time that it runs out partway, it waits for a sixteenth more room than its
  entries' bytes need.
- Calls that find no room take turns, so one may wait until another has returned, however large that
  is. What a call has set aside for itself isn't in `free_pages`.
- A call that's refused may have reclaimed room first, so `free_pages` can be higher after it.
- In memory that an earlier version left too full for the room that's kept, freed pages go to that
  first, and `free_pages` is 0 until it's whole. A large log there may not be reclaimed until
  something has been removed.
- Beyond README.md's limit, a call can be refused for pages that another thread has taken and is
  about to give back. A `remove`, a `remove_tree` or a `resize` that frees a page waits instead.
- Removing a file frees it at once, even if somebody has its `File`.
- Calls that wait for the same file or directory aren't served strictly in order. Those that have
  to sleep get in line, and a later call can only go ahead until the first in line has woken. So a
  task that never lets the others on its core run also holds up those in line behind them.
- A task that's canceled while it waits for another thread fails with `:canceled`.
- If a panic or a limit stops a task in the middle of a change, that counts as a crash. Calls then
  fail with `:needs_mount` until the volume is mounted again.
- `mount` flushes one line for each file and directory, in case a stopped change hadn't.
- `mount` refuses logs whose structure is wrong, with `:damaged`. It may finish an interrupted
  rename or batch before it refuses.
- There are no checksums, so damage that leaves a sound structure isn't noticed.
- A replaced volume says `:needs_mount` ahead of any other problem, even for a change that would
  have done nothing. `list`, `kind_of`, `open`, `File.size` and `free_pages` answer as they did
  before.
- A `mount` that fails shuts no volume out.
