# Notes

## Rules that must always hold
1. After a crash, each call or batch is wholly there or wholly absent, and one that returned is
   there. So a renamed file has exactly one of its two names.
2. Compacting a log or reclaiming room never changes what I read, even through a crash.
3. Recovery gives me the same tree with any number of threads.
4. A call or a batch that's refused changes nothing, and a batch that succeeds does just what its
   steps would do in order. No crash or refusal costs me space for good.
5. Threads that work at once get what they'd have got by taking turns, and none ever sees part of a
   batch. The exception is a single call whose path changes under it, as "Paths" says below.
6. I can always remove a file or a tree, even when the memory is full.
7. Removing a tree leaves nothing of it, and changes nothing outside it.
8. Within README.md's limit, data that doesn't grow goes on fitting, however long I keep changing
   it.
9. A volume that a later mount has replaced never changes the memory, whatever was put in the
   memory between the two mounts.
10. On its own memory, and on any older or newer copy of it, an open file reaches the file that I
    opened or nothing. The exception is two files that an earlier version made, one before a restore
    and one after it. They may have the same identity, and nothing tells that from one file that was
    renamed and rewritten.
11. Every call gets its turn, however long other threads stay busy, and no calls or batches wait for
    each other in a circle. This is who waits for whom:
    - **A save** to one file doesn't wait for a save to another, or for a batch that doesn't touch
      it, unless it finds no room.
    - **Calls on the same file or directory** take turns, though reads share. They aren't served
      strictly in order. Those that have to sleep join a queue, and a later call can only go ahead
      until the first in that has woken. So a task that never lets the others on its core run also
      holds up those in the queue behind them.
    - **Batches, calls of `remove_tree` and moves of a directory to a new parent** all take turns
      with each other. That includes batches that only check. `remove_tree` also waits for every
      file and directory in its tree that's in use.
    - **Renames between directories** take turns with each other, and with batches that change
      several files or directories.
    - **A call that makes, removes or renames something** waits for a batch that has that directory
      on one of its paths, and for a `remove_tree` of something in that directory.
    - **Renames and removals** anywhere, and batches that have any, wait for a call that has had to
      start again twice, until it has returned. A call starts again when its file, or a directory on
      its path, loses its name.
    - **Calls that find no room** take turns, so one may wait until another has returned, however
      large that is. One that would otherwise be refused may wait for any file that's in use.
    - **A `remove`, a `remove_tree` or a `resize` that frees a page** waits if other threads have
      borrowed all of the pages that are kept for it.

## Other rules

### Paths
- A name is 1 to 255 bytes of UTF-8, and can't be `.` or `..`. Every path starts at the root, and
  extra slashes are ignored. The root has no name, so only `list` and `kind_of` accept it.
- A single call follows its path one name at a time, as in Unix. If another single call renames a
  directory on the path meanwhile, it may act in that directory at its new place. That goes for both
  paths of a rename. If the directory is replaced instead, the call acts in the new one.
- If it's a batch that moves or removes the directory before the call has got to its file or name,
  the call follows its path again. A batch's own steps always act where their paths lead.
- A rename whose paths change under it may be refused for what either path led to at some moment of
  the call.

### Files and batches
- A file can have 2^56 bytes. A write of no bytes doesn't extend a file, and a check of no bytes
  holds at any offset up to the file's size.
- Removing a file frees it at once, even if somebody has its `File`.
- A batch's steps are all tried before it looks for room. Only what it leaves in the end is stored,
  so a file that it makes and removes takes no room.
- A batch that writes twice in one block stores the bytes between as well, so it may take a page
  where the single calls would have used the log.

### Flushes
- A flush returns once its lines are safe, so there's no separate fence. Until then each aligned
  word may keep any of the values that it has had since it was last flushed, whatever happens to the
  word beside it.
- A small write, a small save or a removal flushes two lines, making a small file or a directory
  three, and a rename between directories seven. An entry costs one more for each further line that
  it reaches into.
- Once a block has 32 small writes in the log, or a page's worth, the next one merges them into a
  page, which flushes up to 64 more lines. That's so in a batch too.
- `mount` flushes one line for each file and directory, in case a stopped change hadn't.

### Room
- Every file and directory takes at least a page. The memory needs at least ten: two for the header
  and the root, and eight that are kept for reclaiming, for removing, and for a `resize` that frees
  a page.
- A file of up to 3,936 bytes is created in one page, and a larger one of up to about 28 KB keeps
  that much of its end there if it fits. A later save uses what room the old version leaves, so the
  same file can take a page more or less from one save to the next.
- A write, or a new name, is refused if the room that would then be kept for its file or directory
  isn't there.
- With no room for it, compaction is put off until a change to that log finds enough, or the log is
  reclaimed. Each time that it runs out partway, it's put off until there's a sixteenth more room
  than its entries' bytes need.
- What a call has set aside for itself isn't in `free_pages`. A call that's refused may have
  reclaimed room first, so `free_pages` can be higher after it.
- A tree counts toward README.md's limit until the call that removes it has returned, though other
  threads may find it gone sooner.
- Beyond README.md's limit, a call can be refused for pages that another thread has taken and is
  about to give back. A `remove`, a `remove_tree` or a `resize` that frees a page never is.
- In memory that an earlier version left too full for the room that's kept, freed pages go to that
  first, and `free_pages` is 0 until it's whole. A large log there may not be reclaimed until
  something has been removed.

### Stopping and mounting
- A task that's canceled while it waits for another thread fails with `:canceled`.
- If a panic or a limit stops a task in the middle of a change, that counts as a crash. Calls then
  fail with `:needs_mount` until the volume is mounted again.
- `mount` refuses logs whose structure is wrong, with `:damaged`. It may finish an interrupted
  rename or batch before it refuses. A `mount` that fails shuts no volume out.
- A replaced volume says `:needs_mount` ahead of any other problem, even for a change that would
  have done nothing. But `list`, `kind_of`, `open`, `File.size` and `free_pages` go on answering
  from what it knew when it was replaced.
