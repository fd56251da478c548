# logfs
A file system for simulated persistent memory, as a Stet package. Every file and directory has its
own linked log, so threads save independently, and a change commits by storing one word: its log's
end marker. After a crash, each operation is wholly there or wholly absent.

Add it with `stet add DIR local/logfs`, and put `may use Random, tasks` under its entry in
package.stet. `mount` needs random numbers to tell volumes and files apart, and any call may have to
wait for a file that another thread is using.

```stet
import cores
import local/logfs { Volume }
import local/logfs/memory { Memory }

fn main() {
  with Memory = memory.new(1024) {  // That's 1,024 pages of 4 KiB.
    logfs.format()
    with Volume = logfs.mount() {
      logfs.make_directory("/notes")
      cores.each(4, n => logfs.save("/notes/{n}", "from thread {n}"))
      logfs.open("/notes/3").append(", the last")
      logfs.rename("/notes/3", "/last")
    }

    // There's no unmount. Every mount recovers from the logs.
    with Volume = logfs.mount() { Console.print(logfs.load("/last").utf8_lossy()) }
  }
}
```

| Call | What it does |
|-|-|
| `format()`, `mount(threads)` | Makes an empty file system, and recovers one. `threads` is optional. |
| `save(path, bytes)`, `load(path)` | Makes or replaces a whole file, and reads one. |
| `create(path, bytes)`, `open(path)` | Return a `File`, which needn't be closed. Only use it on this memory. |
| `file.read(offset, edit into)`, `write(offset, bytes)`, `append(bytes)`, `resize(size)`, `size()` | Use part of a file. A write of any size is all or nothing. |
| `make_directory(path)`, `list(path)`, `kind_of(path)` | Make and look in directories. |
| `rename(from, to)`, `remove(path)` | Move a file or a directory, and remove a file or an empty directory. |
| `remove_tree(path)` | Removes a file, or a directory with everything under it, however deep. |
| `batch(steps)` | Makes several changes as one. |
| `free_pages()` | Says how much room is left, without what's kept. |

**A `File` belongs to the memory that it came from,** and to older and newer copies of that. In a
copy that lacks its file, it fails with `:missing`. The chance of mistaking another file for it is
1 in 2^64 for each file that's made, which is under one in a billion for ten billion of them. On any
other memory it may overwrite another file. So it may if an earlier version made both files, one
before a restore and one after.

`load` fails with `:too_large` if a file is larger than both 1 GiB and the whole memory, as one with
holes can be. Read such a file in parts, with `File.read`.

**The latest mount wins.** Once a later `mount` or `format` of the same memory has returned, a
change or a read of a file's bytes through the earlier volume fails with `:needs_mount`, and stores
nothing. It's your job to stop any calls that are under way during that mount or format.

**It's also your job to mount after a restore, before any other call.** That shuts out the earlier
volumes, whatever you put in the memory. Each mount draws 64 random bits, so the chance of mistaking
one volume for another is 1 in 2^64.

**There are no checksums.** The package guards against power failures, and not against flipped bits.

**Every call gets its turn,** however long other threads stay busy. A change to a file that's being
read goes in after the reads that are under way, or soon after.

A single call that's refused fails with a `Problem`, and changes nothing. NOTES.md has the finer
rules.

`Memory` is a port, so you can supply your own. `memory.new` is a fast simulation that counts line
flushes, and `memory.image` and `from_image` let you keep its bytes. `crashes.new` records every
store and flush, and shows what a power failure would leave after any of them. demo/main.stet uses
that to crash a save and a rename at each step.

## Batches
A batch takes its steps in order, as one change. A crash leaves all of it or none, and no thread
sees part of it. Checks let you read, decide and then change, with no locks of your own:

```stet
// Adds a record to /data, and the place where it starts to /index.
fn add_indexed(record: Str) {
  loop {
    size = logfs.open("/data").size()
    logfs.batch([
      :check_size("/data", size),
      :append("/data", record.bytes),
      :append("/index", "{size}\n".bytes),
    ]) catch logfs.Refusal { problem: :changed, .. } {
      continue  // Another thread came first, so look again.
    }

    return
  }
}
```

| `Step` | What it does |
|-|-|
| `:create(path, bytes)`, `:save(path, bytes)`, `:make_directory(path)`, `:rename(from, to)`, `:remove(path)` | The same as the call of that name. |
| `:remove_tree(path)` | Removes the tree as the earlier steps left it. What they put into it goes too, and what they moved out stays. |
| `:write(path, offset, bytes)`, `:append(path, bytes)`, `:resize(path, size)` | The same as opening the file and making that call. |
| `:check_size(path, size)`, `:check_bytes(path, offset, bytes)` | Is refused with `:changed` unless the file has that size, or those bytes there. Holes are zeros, and nothing lies past the end. |

If a step is refused, nothing has changed, and `batch` fails with a `Refusal`. That has the
`problem`, and the `step`'s number from 0, which is none for `:no_space`, `:needs_mount` and
`:canceled`.

Only room limits a batch's length. Until it returns, it keeps a copy of the bytes that it writes in
ordinary memory. Batches take turns with each other, but a save to an existing file that a batch
doesn't touch goes on meanwhile.

## Room
**Overwriting is never refused while your data counts for at most 98% of the memory's pages, less
16.** That's 1,944 of 2,000. Nor is a save or a rename, or making what you've removed. Count:
- a page for each file and directory, including the root
- a page for each block of 4 KiB that has been written to, so not for holes
- a page for each 1,000 bytes of names, with 32 bytes added to each name
- a page for each block that your largest write or save touches, since both versions are there for
  a moment

**Nor is a batch refused.** Count your data as it is beforehand, and in place of that write:
- a page for each file or directory that the batch makes
- a page for each other file whose bytes or size it changes, and each other directory whose names it
  changes
- a page for each block that it writes to
- a page for each 1,000 bytes of the names that it adds or removes, with 32 bytes added to each

`:remove_tree` counts as one `:remove` of its path does. So a batch that only removes can be refused
in a full memory, though a single `remove` or `remove_tree` never is.

With several threads, count each one's largest write or batch, and 16 more pages for each after the
first. Beyond the limit calls often still fit, since small files and small writes take less than
they count for.

A call that finds no room reclaims dead entries and overwritten bytes, from whichever files and
directories have enough to be worth it, and then goes on. So `free_pages` can be 0 while calls still
succeed. Such calls take turns, and each sets its room aside, so that busy threads can't use it up.

**Some room is kept for that,** which `free_pages` leaves out. Eight pages always are, and so is
whatever any one file or directory needs beyond eight:

| It has | It needs | So nothing more is kept for up to |
|-|-|-|
| Blocks that have their own pages | A page for every 191 | A file of 5.9 MiB |
| Names | A page for every 3,056 bytes of entries, which are 32 bytes for a short name | 764 short names |
| Blocks that only have small writes, which are in the log | About a third of a page for each with 1 KiB, and a page for each with more | 23 such blocks, or 7 |

That's 2 more pages for a file of 1,900, and 12 for a directory of 1,900 short names.

## How it works
- **Logs** (src/logs.stet). A file's first page holds its end marker and the start of its log. Later
  pages link backward, so the marker alone says what the log is.
- **Data** (src/blocks.stet). A small write goes in the log, an append continues its page, and any
  other write gets a new page. Nothing that a file uses is overwritten.
- **Packed files** (src/packing.stet). A file of up to about 28 KB that's written whole has its log,
  and usually its last block, in its first page. A save writes a new log beside the old one, and the
  marker swaps them. Such a file needs no index until part of it is changed.
- **Paths** (src/paths.stet). The volume remembers which directory a path led to, until any
  directory is moved or removed.
- **Turns** (src/turns.stet). Whoever asks for a free file or directory gets it at once. Those who
  have to sleep get in line, and once the first of them has woken, it's kept for that one.
  A call that keeps having to start again gets in a line that renames and removals have to pass.
- **The journal** (src/journal.stet) is one line. A rename between directories needs it, and so
  does a batch that changes several logs, so those take turns. So do changes to one file or one
  directory. For more than two logs, the line leads to a list in pages that are then freed.
- **Batches** (src/rehearsing.stet, src/batches.stet) hold each node on their paths, and rehearse
  their steps in ordinary memory. They then store what's left of each node, with at most one write
  for each block. A call that has passed through a directory that a batch moves starts again,
  and no other does.
- **Removing a tree** (src/directories.stet) holds every node in it, from the top down, and then
  removes only the top's name from a log. Nothing leads to the rest after that, so it's free.
- **Compaction** (src/compacting.stet) rewrites a log that's over half dead, and commits by the same
  marker. The change that tips it over does the work.
- **Reclaiming** (src/reclaiming.stet, src/folding.stet) copies a block's small writes into its
  page, under the entries that still hide those bytes, and then compacts the log. A short log moves
  back to its first page. A log is only copied if that frees over a quarter as much.
- **Recovery** (src/mounting.stet) follows the logs down from the root. One thread copies them out
  and recognizes the packed files, and all the threads build the indexes. Any page that no log leads
  to is free.

Memory that earlier versions wrote still mounts, however full it is. The first version refuses most
that this one has written, as damaged. Any earlier one may do that after a crash in a batch, until
this one has mounted it.

## Speed
These are in 2 GiB on a shared machine with four cores, and vary by a third or more between runs.

bench/day.stet is a developer's working day on four threads. It flushes 92 million lines. The
program peaks at about 1,150 MiB, of which about 1,030 is the simulated memory that has been
touched.

| Part of the day | Time |
|-|-:|
| Check out 100,000 files | 0.16 s |
| Make four million mixed calls | 2.2 s |
| Mount on one thread, and on four | 85 ms and 65 ms |
| Load every file, twice | 0.18 s |

bench/main.stet times each operation alone. A simulated flush takes no time, so on real memory the
last column would matter most. It includes compaction, and entries that straddle two lines.

| Operation | Millions a second, 1 thread | 4 threads | Lines flushed |
|-|-:|-:|-:|
| Overwrite 16 bytes | 2.8 | 6.5 | 3.0 |
| Write 16 bytes anywhere in 16 MiB | 1.8 | 4.4 | 4.8 |
| Append 64 bytes | 3.1 | 6.8 | 3.3 |
| Write 4 KiB | 1.4 | 3.4 | 66.3 |
| Read 4 KiB | 2.5 | 7.5 | 0 |
| Save 64 bytes by path | 4.3 | 8.6 | 3.0 |
| Create, each thread in its own directory | 1.2 | 2.0 | 3.5 |
| Create, all in one directory | 1.4 | 0.5 | 3.5 |
| Rename within a directory | 2.9 | 6.0 | 3.1 |
| Rename between directories | 1.9 | 0.6 | 8.0 |

Recovering 200,000 files of 11 entries each takes about 220 ms on one thread, and 155 ms on four.
bench/odd.stet times tiny and unusual uses.

A batch of 8-byte overwrites, one in each of n files, flushes at most 4n + 4 lines, apart from
reclaiming and compaction, which includes merging a block's small writes. For 100 small files it's
229. Making 20,000 files in one batch and removing them in another takes about 70 ms.

`remove_tree` flushes what one `remove` does, whatever the tree's size. It takes about 4 ms for
23,000 files and directories, and 75 ms for 300,000. As a batch's step it takes two or three times
as long.

Cutting a long way off a file with many blocks is slow, and so are later mounts. Doing it over and
over takes about quadratic time: 67 s for 200,000 blocks, and then 7 s to mount.

With the memory at its limit, overwriting 1 KiB flushes about 40 lines on average. The call that
reclaims does it for the whole volume, which took up to 135 ms in 2 GiB.

## What's proved, and what's tested
Each proof is about one step of the design, on one thread. That the calls use those steps rightly,
and so keep the rules in NOTES.md, is only tested. Most proofs say that a step does no harm, or is
right if it succeeds. That calls do succeed is only tested, and nothing proves that they finish.

### Proved
- **Where a change stores.** A single call only stores in pages that it has taken, past the end of a
  log or of a block's bytes, in a marker or in the journal. A save may also put its new log beside
  the old one, and never over it. Reclaiming may also store over bytes that a later write hides, and
  in a first page that holds no entries. A batch keeps to the same places when it writes data or
  adds to a log. That it only starts a new log, or the journal's list, in a fresh page is only
  tested. So is that a taken page is really free, and that the volume's record of each log matches
  the memory.
- **The order of a commit.** Every store is flushed. Entries are safe before their marker moves, and
  a block's bytes before its entry. Markers move before an index is updated or a page is freed.
- **New files and directories.** A node's own log and pages are safe before a single call commits
  its name. A packed file's are proved to hold its contents. For a larger one that's only tested,
  and so is that a batch does the same.
- **Renames.** The old name's removal and the new name are planned in one change. Two logs only move
  through the journal, which is filled in before it's set, set before either marker moves, and
  cleared only after both have. Recovering from the journal is only tested.
- **Removing a tree.** `remove_tree` holds the top and all that's listed under it, and nothing else.
  It plans to remove the top's name, and frees all of them as it commits. A directory's table lists
  just what its names mean. For the step `:remove_tree`, it's only proved that it marks what it
  finds as removed. That it finds the right things and frees them is only tested. So is that other
  threads and crashes never find part of a tree.
- **A batch's steps** are rehearsed in order, and nothing is stored if any is refused. A batch is
  committed once if it succeeds, and never if it's refused. In the rehearsal, a write or a resize
  changes just the bytes that it should, and comparing bytes gives the right answer. The rest is
  only tested: that a failed check refuses the batch, that each step gets the right file and offset,
  what steps do to names, and that what's stored is what was rehearsed.
- **A batch's commit.** All of its new entries are safe before any marker moves, and several markers
  only move together, through the journal. Other threads are shown nothing until then. The names
  that it has noted as changed, and the directories that it has noted as removed, are hidden first.
  That it notes them all, that the journal's list reads back, and so that no crash or thread finds
  part of a batch, is only tested.
- **Entries.** An entry decodes to what was encoded, and decoding never panics, whatever the bytes.
  Chaining entries over pages, and reading the chain back, is only tested.
- **Packed files.** The log that's encoded takes just the span that was planned, and is recognized
  as the same layout. That layout, the index that's made from it and a replay of the log all find
  each byte in the same place. `create` always packs a file of up to six pages.
- **Replay.** A file's index has the size and the bytes that its entries describe, and reading
  through it gives those bytes. A directory's names mean what their last entries say. That a write
  chooses entries that describe the caller's bytes is only tested.
- **Compaction.** The entries that it lists for a file or a directory describe just what the index
  does, and it writes them only to pages that it has taken, or to that empty first page. That they
  reach the new log whole and in order is only tested. So is that reclaiming copies the right bytes
  into a block's page.
- **The sums behind the limit.** A file or a directory that isn't worth reclaiming takes at most 2%
  more than it counts for, including what's kept for it. That the volume's figures for it are right,
  that the room is kept and reclaimed, and so the limit itself, are only tested.
- **The table of names** finds, adds and removes names as a Map would. Listing and sorting them is
  only tested.
- **Remembered paths.** A path is only recalled as what it was found to lead to. All are forgotten
  before a directory's move or removal is shown, and one that was being followed then isn't kept.
  Following a path is only tested, and so is that a batch notices each directory that it moves or
  removes.
- **One owner for each page.** No page has two owners after a mount, whatever the memory holds. An
  index frees just the pages that it drops, and replacing or removing a node frees just its own.
  Compaction frees just the old log's. A pool neither loses a page nor hands one out twice. That
  this holds from call to call, and that a mount loses no page, is only tested.
- **Loading.** `load` never returns more than 1 GiB, unless the memory is as large. That it refuses
  before it allocates is only tested.
- **Sharing.** The rule for who may use a file or a directory lets in one writer, or only readers.
  Nobody comes to hold one while it's kept for a waiter ahead of them. That every call obeys those,
  and that each waiter's turn comes, is only tested.

The claims are at the top of each function, and in proved.stet. Their lemmas are in src/proofs/.

### Checked at run time
A change panics if it encodes an invalid entry, if what it committed can't be replayed, if that
doesn't continue the log that the volume knows, or if it's lent the wrong number of pages. Many
indexes and sums keep their guards. Only decoding an entry and hashing a name are claimed never to
panic.

### Tested
These mostly compare with a plain model (tests/model.tests), or with a plain reader of the format
(tests/survey.tests).
- **Crashes.** Random operations are crashed after every store and flush, with unflushed words lost,
  kept or mixed. The tree has to be the one before or the one after, and a renamed file has one
  name. Whole files are tried on both sides of the limit of packing.
- **Stores.** With room to spare, no store touches a byte that a committed log or file is using.
- **Pages.** After each change and each mount, every page is free or has exactly one owner.
- **Compaction** leaves the tree as it was, through a crash at any step or a lack of room. Changes
  take little more work while it's put off.
- **The limit.** Drawn workloads of one file, a few or many are never refused in the smallest memory
  that has them within it. test/steady_use.stet comes near it on real threads.
- **Reclaiming** leaves the tree as it was, through a crash at any step, and flushes only a few
  copies of what was written. A mount keeps the same room.
- **Recovery** gives the same tree and free space with any number of threads. Simulated tests run
  the shares in turn, and test/real_threads.stet uses real threads.
- **Races.** Threads' answers, and what a crash leaves, have to be ones that taking turns could
  give, even as a directory that they use is removed or replaced. A simulation tries a sample of
  orders, from a few dozen up, and `stet test --for 5m` tries more.
- **Batches** are drawn at random, and compared with the model, crashed at every step, watched for
  where they store and run at the limit. A few are crashed again at every step of the next mount.
  They race with each other and with single calls, even as they swap directories, and never wait in
  a circle or hold up another file's save. test/large_batches.stet has real threads and large sizes.
- **Turns.** Drawn calls have to succeed beside tasks that keep holding what they need, using up
  their room or replacing their paths. Batches elsewhere may not make one start again.
  test/busy_threads.stet has real threads and large sizes.
- **Trees** are drawn and removed, and nothing outside them may change. Removals are crashed at
  every step, raced with calls in and around the tree, and made in a full memory.
  test/large_batches.stet removes 200,000 files in one directory, and a chain 100,000 deep.
- **A replaced volume** refuses every kind of change, batch and read, and stores nothing, even after
  drawn restores, wipes and formats.
- **An open file** reaches its own file or none, on drawn older and newer copies of its memory.
- **Memory from earlier versions** mounts, and can be changed, even if it was left with no page
  free.
- **Full and damaged memory,** stopped changes, and the number of flushes for each operation.
