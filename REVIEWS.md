# Reviews

## 2027-01-09, at f361c17
Two bugs were found, both with callers made by `stet build`. The program wasn't changed.

### Bugs
**1. A save doesn't finish while another thread runs batches that have nothing to do with it.**
- Input: a memory of 200,000 pages has /a/build and /b/build. One thread keeps running
  `batch([:remove_tree("/b/build"), :make_directory("/b/build")])`. Another saves 100 MiB to the new
  file /a/build/out.
- Right answer: the save returns in about 14 ms, as it does if the batches name /b/other instead,
  or if they're two single calls. They touch neither the file nor a directory that it's under,
  apart from passing through the root. Rule 6 says that a save doesn't wait for a batch that
  doesn't touch it.
- What it did: in five runs out of five, the save only returned when the batches were stopped after
  30 s. One of 300 MiB waited out two minutes of them. One of 16 MiB took from 11 ms to 5 s.
- The names needn't match. With batches that remove /b/j0 and make /b/j1, then /b/j2 and so on, a
  save of 300 MiB took 6.5 s in one run, and waited out all 30 s in another, against 56 ms.
- Listing is held up too. With 100,000 files in /a/build, and just one of the first batches each
  millisecond, `list("/a/build")` took 13 s, against 8 ms.

**2. A `File` overwrites another file in a restored copy of its own memory.**
- Input: format 100 pages, mount, save /keep, and take `memory.image()` as a backup. Mount again,
  and keep the `File` from `create("/draft", "scratch")`. Restore the backup with `from_image`, and
  mount it. Create /draft holding `precious`, and rename it to /final. Then write `XXXX` at 0
  through the old `File`.
- Right answer: `:missing`, which that `File` does give just after the restore. README.md and
  NOTES.md say that a `File` belongs to copies of its memory too, and only warn about others.
- What it did: the write succeeded, and /final held `XXXXious`. If they only mean copies that are
  made after the file is, it's their wording that's wrong.

### Known gaps, for the owner to decide
README.md or NOTES.md names each of these, and the first three have been kept as rules before.
- **No checksums.** After a rename between directories and a save of /later, the lowest bit of byte
  64 was flipped. The mount succeeded, and /later was gone without a warning.
- **A `File` on another memory** overwrote the file that had the same path there.
- **A save can land in a directory that has been renamed.** During a save of 100 MiB to /live/f,
  another thread renamed /live to /old, made /live again, and listed /old as empty. The save then
  succeeded, in /old. A caller who now clears out /old loses it.
- **A batch that only removes can be refused for room.** With 127 empty files, /0 to /126, in 137
  pages, `batch([:remove_tree("/0")])` was refused, and the single call worked.

### Tried, with no bug found
- 2,800 runs of 1,200 drawn calls and batches, in 10 to 110 pages, against the tests' model. They
  had torn crashes and remounts, and checked the free pages and README.md's limit.
- 600 rounds of six real threads in 20 to 1,000 pages, which renamed and removed each other's trees
  while batches kept one counter in three files. Nothing hung, leaked a page or went backward.
- Eight times the size, up to 400,000, for wide batches, many small trees, batches on a large file
  and trimming a sparse one. The times grew about in proportion.
- A thread that wants a file or a batch's turn which another keeps taking. The longest wait was
  0.3 s, for a write to a file of 4 MB that was being loaded over and over.
- Steps at 2^56 bytes, odd names, and bad paths for `remove_tree` as a call and as a step.

### What's called proved
Each of these slips, made in a scratch copy, passed `stet prove` and failed `stet test`. README.md
now calls those parts only tested.
- A batch writes over an existing file's first page, or puts the journal's list in one.
- `:remove_tree` leaves out what was already in the tree, or a batch frees nothing that it removes.
- A check of bytes that doesn't hold is ignored.
- A reader is let into a file that's being changed.
