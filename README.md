# logfs
logfs is a file system for persistent memory, as a package that Stet programs import. Persistent
memory keeps its contents when the power fails, but it only promises that one word of eight bytes
changes whole. logfs builds files and directories on that, so that after a crash each of your calls
is wholly there or wholly absent. Any thread may make any call, and threads that save different
files don't wait for each other.

The memory is simulated, unless you supply your own. There are only files and directories, with no
links, owners, permissions or times.

## Try it
With this folder at ./logfs, make a program beside it and add the package:

```sh
stet new notes tool empty
cd notes
stet add ../logfs local/logfs
echo '  may use Random, tasks' >> package.stet
```

The last command puts a grant under the package's entry in package.stet. `mount` needs random
numbers to tell volumes and files apart, and any call may have to wait for a file that another
thread is using.

Put this in src/main.stet:

```stet
import cores
import local/logfs { Volume }
import local/logfs/memory { Memory }

fn main() {
  with Memory = memory.new(1024) {  // That's 1,024 pages of 4 KiB.
    logfs.format()
    with Volume = logfs.mount() {
      logfs.make_directory("/notes")
      cores.each(4, n => logfs.save("/notes/{n}", "from thread {n}"))
      logfs.open("/notes/3").append(", the last")
      logfs.rename("/notes/3", "/last")
    }

    // There's no unmount. Every mount recovers from the logs, as it would after a crash.
    with Volume = logfs.mount() {
      Console.print("/notes has {logfs.list("/notes").join(", ")}")
      Console.print("/last says {logfs.load("/last").utf8_lossy()}")
    }
  }
}
```

`stet run` then prints:

```
/notes has 0, 1, 2
/last says from thread 3, the last
```

To watch a crash, run `stet run demo/main.stet` in this folder. It saves a file and renames it, cuts
the power after each of the 18 steps that those take, and prints what a mount then finds.

To check the package, run `stet prove --thorough` and `stet test --thorough --scripts` here. They
take about two minutes each.

## Words that are used here
- The memory is divided into **pages** of 4 KiB, and those into **lines** of 64 bytes. What's stored
  in a line is only sure to survive a power failure once that line has been **flushed**.
- A file is divided into **blocks**, each as large as a page. A **hole** is a part of a file that
  was never written. It reads as zeros and takes no space.
- Every file and directory has its own **log**, which is a list of **entries** such as "this name
  was added" or "these bytes were written". One word, the log's **marker**, says where it ends. A
  change adds entries past the end, and then **commits** by moving the marker.
- The **journal** is one shared line that lets a change move several logs' markers as one.
- **Mounting** reads the logs, and gives you a **volume** to make calls on. That keeps an **index**
  of each log in ordinary memory.
- **Compacting** a log rewrites it without the entries that later ones have made pointless.
  **Reclaiming** does that, and also merges small writes into their blocks, when room has run out.

## Calls
| Call | What it does |
|-|-|
| `format()`, `mount(threads)` | Makes an empty file system, and recovers one. `threads` is optional. |
| `save(path, bytes)`, `load(path)` | Makes or replaces a whole file, and reads one. |
| `create(path, bytes)`, `open(path)` | Return a `File`, which needn't be closed. Only use it on this memory. |
| `file.read(offset, edit into)`, `write(offset, bytes)`, `append(bytes)`, `resize(size)`, `size()` | Use part of a file. A write of any size is all or nothing. |
| `make_directory(path)`, `list(path)`, `kind_of(path)` | Make and look in directories. |
| `rename(from, to)`, `remove(path)` | Move a file or a directory, and remove a file or an empty directory. |
| `remove_tree(path)` | Removes a file, or a directory with everything under it, however deep. |
| `batch(steps)` | Makes several changes as one. |
| `free_pages()` | Says how much room is left, without what's kept. |

A single call that's refused fails with a `Problem`, and changes nothing. Every call gets its turn,
however long other threads stay busy. A change to a file that's being read goes in after the reads
that are under way, or soon after. NOTES.md says who waits for whom, and has the finer rules.

`Memory` is a port, so you can supply your own. `memory.new` is a fast simulation that counts line
flushes, and `memory.image` and `from_image` let you keep its bytes. `crashes.new` records every
store and flush, and can give you what a power failure would leave after any of them.

## What to watch for
**A `File` belongs to the memory that it came from,** and to older and newer copies of that. In a
copy that lacks its file, it fails with `:missing`. The chance of mistaking another file for it is
1 in 2^64 for each file that's made, which is under one in a billion for ten billion of them. On any
other memory it may overwrite another file. So it may if an earlier version made both files, one
before a restore and one after.

**`load` fails with `:too_large`** if a file is larger than both 1 GiB and the whole memory, as one
with holes can be. Read such a file in parts, with `File.read`.

**The latest mount wins.** Once a later `mount` or `format` of the same memory has returned, a
change or a read of a file's bytes through the earlier volume fails with `:needs_mount`, and stores
nothing. It's your job to stop any calls that are under way during that mount or format.

**It's also your job to mount after a restore, before any other call.** That shuts out the earlier
volumes, whatever you put in the memory. Each mount draws 64 random bits, so the chance of mistaking
one volume for another is 1 in 2^64.

**There are no checksums.** The package guards against power failures, and not against flipped bits.

**Don't go back to an earlier version.** Memory that earlier versions wrote still mounts, however
full it is. But the first version refuses most that this one has written, as damaged. Any earlier
one may do that after a crash in a batch, until this one has mounted it.

## Batches
A batch takes its steps in order, as one change. A crash leaves all of it or none, and no thread
sees part of it. Checks let you read, decide and then change, with no locks of your own:

```stet
// Adds a record to /data, and the place where it starts to /index.
fn add_indexed(record: Str) {
  loop {
    size = logfs.open("/data").size()
    logfs.batch([
      :check_size("/data", size),
      :append("/data", record.bytes),
      :append("/index", "{size}\n".bytes),
    ]) catch logfs.Refusal { problem: :changed, .. } {
      continue  // Another thread came first, so look again.
    }

    return
  }
}
```

| `Step` | What it does |
|-|-|
| `:create(path, bytes)`, `:save(path, bytes)`, `:make_directory(path)`, `:rename(from, to)`, `:remove(path)` | The same as the call of that name. |
| `:remove_tree(path)` | Removes the tree as the earlier steps left it. What they put into it goes too, and what they moved out stays. |
| `:write(path, offset, bytes)`, `:append(path, bytes)`, `:resize(path, size)` | The same as opening the file and making that call. |
| `:check_size(path, size)`, `:check_bytes(path, offset, bytes)` | Is refused with `:changed` unless the file has that size, or those bytes there. Holes are zeros, and nothing lies past the end. |

If a step is refused, nothing has changed, and `batch` fails with a `Refusal`. That has the
`problem`, and the `step`'s number from 0, which is none for `:no_space`, `:needs_mount` and
`:canceled`.

Only room limits a batch's length. Until it returns, it keeps a copy of the bytes that it writes in
ordinary memory. Batches take turns with each other, but a save to an existing file that a batch
doesn't touch goes on meanwhile.

## Room
The memory can't be filled to its last page, since a change writes its new bytes before it frees the
old ones. This is the limit up to which nothing is refused for room.

**Overwriting is never refused while your data counts for at most 98% of the memory's pages, less
16.** That's 1,944 of 2,000. Nor is a save or a rename, or making what you've removed. Count:
- a page for each file and directory, including the root
- a page for each block of 4 KiB that has been written to, so not for holes
- a page for each 1,000 bytes of names, with 32 bytes added to each name
- a page for each block that your largest write or save touches, since both versions are there for
  a moment

**Nor is a batch refused.** Count your data as it is beforehand, and in place of that write:
- a page for each file or directory that the batch makes
- a page for each other file whose bytes or size it changes, and each other directory whose names it
  changes
- a page for each block that it writes to
- a page for each 1,000 bytes of the names that it adds or removes, with 32 bytes added to each

`:remove_tree` counts as one `:remove` of its path does. So a batch that only removes can be refused
in a full memory, though a single `remove` or `remove_tree` never is.

With several threads, count each one's largest write or batch, and 16 more pages for each after the
first. Beyond the limit calls often still fit, since small files and small writes take less than
they count for.

A call that finds no room reclaims some, from whichever files and directories waste enough to be
worth it, and then goes on. So `free_pages` can be 0 while calls still succeed. Such calls take
turns, and each sets its room aside, so that busy threads can't use it up.

**Some room is kept for that,** which `free_pages` leaves out. Eight pages always are, and so is
whatever any one file or directory needs beyond eight:

| It has | It needs | So nothing more is kept for up to |
|-|-|-|
| Blocks that have their own pages | A page for every 191 | A file of 5.9 MiB |
| Names | A page for every 3,056 bytes of entries, which are 32 bytes for a short name | 764 short names |
| Blocks that only have small writes, which are in the log | About a third of a page for each with 1 KiB, and a page for each with more | 23 such blocks, or 7 |

That's 2 more pages for a file of 1,900, and 12 for a directory of 1,900 short names.

## Speed
These are in 2 GiB on a shared machine with four cores, and vary by a third or more between runs. To
run a benchmark, build it, as in `stet build bench/day.stet -o tmp/day && tmp/day`.

bench/day.stet is a developer's working day on four threads. It flushes 92 million lines. The
program peaks at about 1,150 MiB, of which about 1,030 is the simulated memory that has been
touched.

| Part of the day | Time |
|-|-:|
| Check out 100,000 files | 0.16 s |
| Make four million mixed calls | 2.2 s |
| Mount on one thread, and on four | 85 ms and 65 ms |
| Load every file, twice | 0.18 s |

bench/main.stet times each operation alone. A simulated flush takes no time, so on real memory the
last column would matter most. It includes compaction, and entries that straddle two lines.

| Operation | Millions a second, 1 thread | 4 threads | Lines flushed |
|-|-:|-:|-:|
| Overwrite 16 bytes | 2.8 | 6.5 | 3.0 |
| Write 16 bytes anywhere in 16 MiB | 1.8 | 4.4 | 4.8 |
| Append 64 bytes | 3.1 | 6.8 | 3.3 |
| Write 4 KiB | 1.4 | 3.4 | 66.3 |
| Read 4 KiB | 2.5 | 7.5 | 0 |
| Save 64 bytes by path | 4.3 | 8.6 | 3.0 |
| Create, each thread in its own directory | 1.2 | 2.0 | 3.5 |
| Create, all in one directory | 1.4 | 0.5 | 3.5 |
| Rename within a directory | 2.9 | 6.0 | 3.1 |
| Rename between directories | 1.9 | 0.6 | 8.0 |

Recovering 200,000 files of 11 entries each takes about 220 ms on one thread, and 155 ms on four.
bench/odd.stet times tiny and unusual uses.

A batch of 8-byte overwrites, one in each of n files, flushes at most 4n + 4 lines, apart from
reclaiming and compaction, which includes merging a block's small writes. For 100 small files it's
229. Making 20,000 files in one batch and removing them in another takes about 70 ms.

`remove_tree` flushes what one `remove` does, whatever the tree's size. It takes about 4 ms for
23,000 files and directories, and 75 ms for 300,000. As a batch's step it takes two or three times
as long.

Cutting a long way off a file with many blocks is slow, and so are later mounts. Doing it over and
over takes about quadratic time: 67 s for 200,000 blocks, and then 7 s to mount.

With the memory at its limit, overwriting 1 KiB flushes about 40 lines on average. The call that
reclaims does it for the whole volume, which took up to 135 ms in 2 GiB.

## What's proved, and what's only tested
These are the eleven rules that must always hold, as NOTES.md numbers them. **No rule is proved as a
whole.** Each proof is about one step of the design, on one thread, and that the calls use those
steps rightly is only tested. Most proofs say that a step does no harm, or is right if it succeeds.
That calls do succeed is only tested, and nothing proves that they finish.

| Rule | Where it stands |
|-|-|
| 1. A crash leaves all of a call or none | Partly proved, and tested |
| 2. Compacting and reclaiming change nothing that you read | Partly proved, and tested |
| 3. Any number of threads recover the same tree | Only tested |
| 4. A refusal changes nothing, a batch does what its steps would, and no space is lost | Partly proved, and tested |
| 5. Threads get what taking turns would give | Partly proved, and tested |
| 6. Removing works in a full memory | Only tested |
| 7. Removing a tree removes just that tree | Partly proved, and tested |
| 8. Data within the limit goes on fitting | Only tested, though its arithmetic is proved |
| 9. A replaced volume changes nothing | Only tested |
| 10. An open file reaches its own file or none | Only tested |
| 11. Every call gets its turn | Only tested, though one rule of the queues is proved |

The claims are at the top of each function, and in proved.stet. The tests mostly compare logfs with
a plain model (tests/model.tests), or with a plain reader of the stored format (tests/survey.tests).
The scripts in test/ use real threads and large sizes.

### 1. A crash leaves all of a call or none
**Proved:**
- Apart from reclaiming, a single call only stores in pages that it was given as free, past the end
  of a log or of a block's bytes, in a marker or in the journal. A save may also put its new log
  beside the old one, and never over it. A batch keeps to the same places when it writes data or
  adds to a log.
- Every store is flushed. A block's bytes are safe before its entry, and entries before their marker
  moves. Markers move before an index is updated or a page is freed.
- A new file's or directory's own log and pages are safe before a single call commits its name.
- A rename plans to remove the old name and add the new one in the same change.
- Several markers only move together, through the journal. That's filled in before it's switched on,
  switched on before any marker moves, and cleared only after all have.

**Only tested:**
- The pages that a call is given are really free, and the volume's record of each log matches the
  memory. With room to spare, the tests check every store against what's in use.
- A batch only starts a new log, or the journal's list of markers, in a fresh page. Its new files
  are safe before their names.
- A mount finishes what the journal says.
- The rule itself holds. Random calls and batches are crashed after every store and flush, with
  unflushed words lost, kept or mixed. A few are crashed again at every step of the next mount.

### 2. Compacting and reclaiming change nothing that you read
**Proved:** The entries that are chosen for a compacted log describe just what the index does. They
only go in pages that were given as free, or in a first page that holds no entries. Reclaiming only
stores there too, or over bytes that a later write has replaced.

**Only tested:** Those entries reach the new log whole and in order, and reclaiming copies the right
bytes. The tests crash both at every step, and leave them short of room.

### 3. Any number of threads recover the same tree
**Only tested.** Crashed and damaged memories are mounted with different numbers of threads, both
simulated and real.

### 4. A refusal changes nothing, a batch does what its steps would, and no space is lost
**Proved:**
- A batch tries its steps in order, in ordinary memory, and stores nothing if any is refused. It's
  committed once if it succeeds, and never if it's refused.
- In that trial, a write or a resize changes just the bytes that it should, and comparing bytes
  gives the right answer.
- No page has two owners after a mount, whatever the memory holds. An index frees just the pages
  that it drops, replacing or removing a file or a directory frees just its own, and compaction
  frees just the old log's. A list of free pages neither loses one nor hands one out twice.

**Only tested:**
- A single call that's refused changes nothing.
- A failed check refuses the batch, each step gets the right file and offset, steps do the right
  thing to names, and what's stored is what was tried. Random batches are compared with the model.
- After each change and each mount, every page is free or has exactly one owner.

### 5. Threads get what taking turns would give
**Proved:**
- The rule for who may use a file or a directory lets in one writer, or only readers.
- Other threads can't see a change or a batch until it would survive a crash.
- Before any of a batch can be seen, looking up the names that it has listed as changed is put off.
  So is looking in the directories that it has listed as removed.
- The volume remembers where paths led, and only recalls a path as what it was found to lead to. It
  forgets them all before a directory's move or removal can be seen, and doesn't keep one that was
  being followed then.

**Only tested:**
- Every call obeys the rule for sharing, and follows its path rightly.
- A batch lists every name that it changes, and every directory that it moves or removes.
- The rule itself holds. Calls and batches race on simulated threads, even as their directories are
  removed or swapped. Their answers, and what a crash leaves, have to be ones that taking turns
  could give. That tries a sample of orders, from a few dozen up, and `stet test --for 5m` tries
  more.

### 6. Removing works in a full memory
**Only tested.** Files and trees are removed with no page free, also by many threads at once, and in
memory that an earlier version filled.

### 7. Removing a tree removes just that tree
**Proved:** `remove_tree` finds the top and all that's listed under it, and nothing else. It plans
to remove the top's name, and frees all of them as it commits. What's listed in a directory is just
what its names mean. The step `:remove_tree` marks as removed just what it finds.

**Only tested:** That step finds the right things and frees them. Other threads and crashes never
find part of a tree. The largest trees tried have 200,000 files in one directory, or are 100,000
deep.

### 8. Data within the limit goes on fitting
**Proved:** A file or a directory that isn't worth reclaiming takes at most 2% more than it counts
for, including what's kept for it.

**Only tested:** The volume's figures for that are right, the room is kept and reclaimed, and so the
limit holds. Random workloads and batches are run in the smallest memory that has them within it.

### 9. A replaced volume changes nothing
**Only tested.** It has to refuse every kind of change, batch and read of a file's bytes, and store
nothing, even after random restores, wipes and formats.

### 10. An open file reaches its own file or none
**Only tested,** on random older and newer copies of its memory.

### 11. Every call gets its turn
**Proved:** Once a file or a directory is being kept for a waiter, nobody behind that one gets it.

**Only tested:** Each waiter's turn does come, no calls wait in a circle, and a save doesn't wait
for what it shouldn't. Random calls have to succeed beside tasks that keep using what they need,
using up their room or replacing their paths.

### Reading back what was written
**Proved:**
- An entry decodes to what was encoded, and decoding never panics, whatever the bytes.
- A file's index has the size and the bytes that its entries describe, and reading through it gives
  those bytes. A directory's names mean what their last entries say, and its table of names finds,
  adds and removes them as a Map would.
- A file of up to six pages that `create` makes is stored in a short form. That holds its contents,
  takes just the room that was planned, and is recognized again. Reading it directly, through an
  index or from its entries finds each byte in the same place.
- `load` never returns more than 1 GiB, unless the memory is as large.

**Only tested:**
- A log that goes on over several pages reads back, and so does a larger file.
- A write chooses entries that describe the caller's bytes.
- Names are listed completely and in order.
- `load` refuses a file before it allocates for it.
- Memory from earlier versions mounts, damaged memory is refused or works, a stopped change counts
  as a crash, and each call flushes as few lines as NOTES.md says.

### Checked as it runs
A change panics if it encodes an invalid entry, if what it committed can't be read back into the
index or doesn't continue the log that the volume knows, or if it's lent the wrong number of pages.
So does a call that asks the wrong part of the volume, or releases a lock that isn't held. Any of
those would be a bug in logfs. Many indexes and sums are checked too. Only decoding an entry and
hashing a name are proved never to panic.
