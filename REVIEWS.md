# Reviews

## 2027-01-09, at f361c17
Two bugs were found, both with callers made by `stet build`. The program wasn't changed.

### Bugs
**1. A save doesn't finish while another thread runs batches that have nothing to do with it.**
- Input: a memory of 200,000 pages has /a/build and /b/build. One thread keeps running
  `batch([:remove_tree("/b/build"), :make_directory("/b/build")])`. Another saves 100 MiB to the new
  file /a/build/out.
- Right answer: the save returns in about 14 ms, as it does if the batches name /b/other instead,
  or if they're two single calls. They touch neither the file nor a directory that it's under,
  apart from passing through the root. Rule 6 says that a save doesn't wait for a batch that
  doesn't touch it.
- What it did: in five runs out of five, the save only returned when the batches were stopped after
  30 s. One of 300 MiB waited out two minutes of them. One of 16 MiB took from 11 ms to 5 s.
- The names needn't match. With batches that remove /b/j0 and make /b/j1, then /b/j2 and so on, a
  save of 300 MiB took 6.5 s in one run, and waited out all 30 s in another, against 56 ms.
- Listing is held up too. With 100,000 files in /a/build, and just one of the first batches each
  millisecond, `list("/a/build")` took 13 s, against 8 ms.

**2. A `File` overwrites another file in a restored copy of its own memory.**
- Input: format 100 pages, mount, save /keep, and take `memory.image()` as a backup. Mount again,
  and keep the `File` from `create("/draft", "scratch")`. Restore the backup with `from_image`, and
  mount it. Create /draft holding `precious`, and rename it to /final. Then write `XXXX` at 0
  through the old `File`.
- Right answer: `:missing`, which that `File` does give just after the restore. README.md and
  NOTES.md say that a `File` belongs to copies of its memory too, and only warn about others.
- What it did: the write succeeded, and /final held `XXXXious`. If they only mean copies that are
  made after the file is, it's their wording that's wrong.

### Known gaps, for the owner to decide
README.md or NOTES.md names each of these, and the first three have been kept as rules before.
- **No checksums.** After a rename between directories and a save of /later, the lowest bit of byte
  64 was flipped. The mount succeeded, and /later was gone without a warning.
- **A `File` on another memory** overwrote the file that had the same path there.
- **A save can land in a directory that has been renamed.** During a save of 100 MiB to /live/f,
  another thread renamed /live to /old, made /live again, and listed /old as empty. The save then
  succeeded, in /old. A caller who now clears out /old loses it.
- **A batch that only removes can be refused for room.** With 127 empty files, /0 to /126, in 137
  pages, `batch([:remove_tree("/0")])` was refused, and the single call worked.

### Tried, with no bug found
- 2,800 runs of 1,200 drawn calls and batches, in 10 to 110 pages, against the tests' model. They
  had torn crashes and remounts, and checked the free pages and README.md's limit.
- 600 rounds of six real threads in 20 to 1,000 pages, which renamed and removed each other's trees
  while batches kept one counter in three files. Nothing hung, leaked a page or went backward.
- Eight times the size, up to 400,000, for wide batches, many small trees, batches on a large file
  and trimming a sparse one. The times grew about in proportion.
- A thread that wants a file or a batch's turn which another keeps taking. The longest wait was
  0.3 s, for a write to a file of 4 MB that was being loaded over and over.
- Steps at 2^56 bytes, odd names, and bad paths for `remove_tree` as a call and as a step.

### What's called proved
Each of these slips, made in a scratch copy, passed `stet prove` and failed `stet test`. README.md
now calls those parts only tested.
- A batch writes over an existing file's first page, or puts the journal's list in one.
- `:remove_tree` leaves out what was already in the tree, or a batch frees nothing that it removes.
- A check of bytes that doesn't hold is ignored.
- A reader is let into a file that's being changed.

## 2027-01-09, second review, at 8215b43
This looked where the one above didn't, with callers made by `stet build`, and found three more
bugs. The program wasn't changed, so the two above are still open.

### Bugs
**3. Within README.md's limit, a large save or batch doesn't finish while another file is written.**
- Input: a memory of 32,000 pages has /db/0, of 10,000 blocks, and the empty file /src/out. One
  thread keeps overwriting a random aligned 1 KiB of /db/0. After half a second, another saves
  20,000 blocks (78 MiB) to /src/out. By README.md's count that's 94% of the memory.
- Right answer: the save returns promptly. It takes 15 ms alone, and 56 ms beside the writer in
  36,000 pages. README.md says that there's room for it. Rule 6 lets it wait for a file that's in
  use, but not through millions of other calls on that file.
- What it did: in five runs of five, it only returned when the writer was stopped. The longest was
  two minutes, in which 53 million writes succeeded. Unlike in bug 1, no batch was running.
- Batches stall with more room. The same save as a batch's one step, in 40,000 pages (75%), waited
  out the writer in four runs of five, once for two minutes. It takes about 0.1 s alone. In 31,000
  pages, a writer that paused for 10 µs after each write was enough.
- A batch that creates 20,000 files of one byte, in 32,000 pages, waited out the writer in four runs
  of four, against 24 ms alone.

**4. One thread that keeps reading a large file shuts out every change to it.**
- Input: /d/f has 100 MiB, in 200,000 pages. One thread keeps calling `file.read(0, edit into)`,
  with one buffer of that size. Another calls `file.write(0, "x")`.
- Right answer: the write goes in after the read that's under way, or one soon after. That's
  hundredths of a second, and with three such readers it took 0.6 s.
- What it did: in six runs it waited from 9 s to 30 s, and two of those only ended because the
  reader was stopped. With 300 MiB it waited out all of two minutes. With 32 MiB it took from 3 s to
  14 s.
- `remove` and `rename` of the file stall too, and then so do other files. While a rename to /d/g
  waited out 30 s of reads, a third thread's save of one byte to the new file /d/new took 29 s.

**5. A replaced volume still writes, and loses a saved file, if its memory was restored or wiped.**
- Input: format 100 pages, mount, save /keep, and take `memory.image()` as a backup. Mount again, as
  volume A. Put the backup back in the same memory, by `Memory.store` and `flush` of each page.
  Mount that as volume B, and save /new through it. Then save /stale through A, and mount once more.
- Right answer: A fails with `:needs_mount`, and the root lists keep and new. Rule 8 and README.md
  promise that once a later mount or format of the same memory has returned, with no exception.
- What it did: A's save succeeded, and the root listed keep and stale. /new was gone, with no error.
- It needs no backup. Format and mount as A, store zeros in every page, then format and mount as B,
  and go on as above. The root listed only stale.

### For the owner to decide
- **Cutting a long way off a file with many blocks is slow, and so are later mounts.** For i from 1
  to 200,000: extend a file to 1 GiB past block i, write that block, and cut the file just after it.
  That took 67 s and the next mount 7 s, against 0.9 s and 38 ms when it's extended by 1 MiB.
  Trimming a quarter of 200,000 blocks that lie 1 GiB apart, one at a time, made a mount take 15 s.
  Both grow about as the square. It isn't counted as a bug, since few programs would do either.

### Tried, with no bug found
- 3,500 rounds of four real threads in 30 to 150 pages, with 197,000 calls and batches canceled by
  deadlines and 520,000 refused for room. Those changed nothing and leaked no page. Each of 140,000
  torn crashes in those rounds kept every call that had returned, and no part of another.
- 300 workloads right at README.md's limit on one thread, with 3,000 to 40,000 pages of data, sparse
  files, long names and batches as large as the data. None was refused.
- 300 memories that three earlier versions filled, 222 of them with no page free. Each read the
  same, could be changed and emptied, and then had its room back.
- 9,000 copies of those with up to three bits flipped. Each was refused or could be used, with no
  panic.
- 80,000 reads, listings and calls of `free_pages` stopped by a CPU limit, and mounts in a canceled
  task. Nothing stayed held, and nothing was left out.
- README.md's two examples, in a new program that adds the package with just `may use tasks`. Four
  threads added 80,000 records by `add_indexed`, and the index was right.
