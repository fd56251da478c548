// A change that finds no room has it reclaimed from the nodes that waste some, and tries again.
// That borrows the pages that were kept for it, and commits as a compaction does.

part of logfs

// Calls that are short of room take turns, and each keeps its turn until it ends. So a busy thread
// can only use up the room that's free, and then has to wait, which it does holding nothing.
//
// A call only knows what would get it further, so it sets aside a `margin` too, if that's free.
type RoomTurn { lock: HeldLock? = none, margin: Size = 0 }

// One sweep finds a node, and a second moves it home. After a third, others must be using the room.
const patient_sweeps = 3

// Calls `attempt` with a new change. Whenever that finds no room, it's called again with one that
// has more set aside.
inline fn with_room<R: Owned, E>(attempt: fn(edit Change) -> R fails Problem | E) -> R
    fails Problem | E {
  var change = Change {}, turn = RoomTurn {}
  loop {
    return attempt(edit change) catch Problem.no_space {
      change = turn.next_change(change.wanted)
      continue
    }
  }
}

fn RoomTurn.next_change(edit self, wanted: Size) -> Change fails Problem {
  var change = Change {}
  @make_room(wanted, edit change.set_aside) catch problem {
    change.abort()
    fail problem
  }

  change
}

// Reclaims room until `wanted` pages have been set `aside`. If they plainly couldn't be, it leaves
// the nodes alone.
fn RoomTurn.make_room(edit self, wanted: Size, edit aside: List<Page>) fails Problem {
  claim if succeeds { aside.size >= wanted }

  if @lock is none { @lock = start_reclaiming(wanted) }
  var may_wait = false, sweeps = 0
  loop {
    // Read in this order, the counts can't miss pages that another thread is still giving back.
    recovered = wait_to_look(:reserve, () => Volume.try_recovered(reserve_shard))
    free = aside.size + count_free()
    if free < wanted and free + count_wasted() - recovered < wanted { fail :no_space }

    // At first it leaves the free pages to others, unless they're enough.
    is_overtaken = sweeps >= patient_sweeps
    if free >= wanted or is_overtaken {
      set_aside(min(wanted + wanted / 32 + @margin, free), edit aside)
    }

    if aside.size >= wanted {
      // The margin grows quickly, so that a change is never attempted more than a few times.
      @margin = 4 * (aside.size - wanted + 1)
      return
    }

    // It only waits for a node that's in use once the others have nothing left to give.
    sweep = reclaim_all(may_wait)
    if sweep == :lacked_room and may_wait { fail :no_space }
    may_wait = sweep != :reclaimed_some or is_overtaken
    sweeps += 1
  }
}

// If another call has the turn, this helps it to reclaim before it waits.
fn start_reclaiming(wanted: Size) -> HeldLock fails Problem {
  if outcome_of(Volume.try_lock(Lock.reclaiming.shard(), :reclaiming, none)) is none {
    if count_free() < wanted { _ = reclaim_all(may_wait: false) }
    take_lock(:reclaiming)
  }

  HeldLock { lock: :reclaiming }
}

fn count_wasted() -> Int {
  var count = 0
  for shard in 0..shard_count { count += Volume.wasted(shard) }
  count
}

// Room is only lacking in memory that an earlier version left too full.
type Sweep = found_none | lacked_room | reclaimed_some

fn reclaim_all(may_wait: Bool) -> Sweep fails Problem {
  var sweep = Sweep.found_none
  for shard in 0..shard_count {
    for link in Volume.wasteful_nodes(shard, may_wait) {
      var change = Change {}
      change.reclaim(link) catch problem {
        change.abort()
        if problem is not (:no_space | :missing) { fail problem }
        if problem == :no_space and sweep == :found_none { sweep = :lacked_room }
        continue
      }

      _ = change.commit()
      sweep = :reclaimed_some
    }
  }

  sweep
}

fn Change.reclaim(edit self, link: Link) fails Problem {
  // A log only moves to a home that the volume says is empty.
  claim before Change.write_log(_, _, _, moves_home, _) {
    any Volume.plan_reclaiming(_, home) returned found {
      home == link.home and found is some(plan) and moves_home == plan.moves_home
    }
  }

  file = @hold_either(link)

  // Another thread may have come first.
  plan = Volume.plan_reclaiming(shard_of(link.home), link.home) else return
  @taken = borrow_pages(plan.need)
  @owed_pages = plan.need

  var used = 0
  folded = file.map(found => Frozen.of(@fold(link, found, edit used)))
  @write_log(link, folded, plan.moves_home, edit used)
  @leftovers = @taken.split_off(used)
}

// Stores the patches' bytes in their blocks' pages, and returns the file that those describe. The
// old log still describes the same one, so a crash in here does no harm.
fn Change.fold(edit self, link: Link, file: IndexedFile, edit used: Int) -> IndexedFile
    fails Problem {
  claim every persist(page, at, bytes) returned _ {
    @taken.has(page) or file.index.hides(page, at, at + bytes.size)
  }

  var folded = copy file, buffer = [u8(0); page_size], freed = List<Page>()
  for offset in file.index.offsets_from(0) {
    fold = file.index.plan_fold(offset) else continue
    page = fold.page else @next_page(link, edit used)
    file.index.read(offset, edit buffer[..fold.length])
    for part in fold.parts { persist(page, part.start, buffer[part.start..part.end]) }
    folded.index.set_block(offset, page, fold.length, edit freed)
  }

  folded
}
