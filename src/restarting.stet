// A single call follows its path with nothing held, so another thread may take a name from its
// file, or from a directory on the way, before the call gets there. The call then starts again.

part of logfs

// Where a call has to start again. `in_directory` catches this, so no user ever sees it.
type Restart = from_root | from_directory

// Calls `act` with the directory that `path` leads to, and again for as long as that fails with a
// `Restart`. A call only does this once, so that all of its setbacks are counted together. For a
// second path it has `try_in_directory`.
inline fn in_directory<R: Owned>(path: Str, act: fn(Lead) -> R fails Problem | Restart) -> R
    fails Problem {
  var setbacks = Setbacks {}, kept: Lead? = none
  loop {
    {
      lead = kept else find_directory(path)
      kept = lead
      return lead.attempt(act)
    } catch Restart(restart) {
      if restart == :from_root { kept = none }
      setbacks.add()
    }
  }
}

// Calls `act` once, and leaves any `Restart` to the `in_directory` around it.
inline fn try_in_directory<R: Owned>(path: Str, act: fn(Lead) -> R fails Problem | Restart) -> R
    fails Problem | Restart {
  find_directory(path).attempt(act)
}

// A refusal only stands if `act` was in the right directory. A rename may have replaced that, and
// then the path was never missing.
inline fn Lead.attempt<R: Owned>(self, act: fn(Lead) -> R fails Problem | Restart) -> R
    fails Problem | Restart {
  act(self) catch Problem(problem) {
    @confirm()
    was_replaced = problem == :missing and find_directory(@path).directory != @directory
    if was_replaced { fail Restart.from_root }
    fail problem
  }
}

// A call that followed its path before a batch, and got to its node afterward, would see part of
// the batch. So it calls this once it has its answer, or holds what it will use.
inline fn Lead.confirm(self) fails Problem | Restart {
  if @is_stale() { fail Restart.from_root }
}

// Busy threads could make a call start again every time. So after this many setbacks it bars the
// `unnaming` lock until it ends. Only the calls that are ahead of it can then set it back.
const most_setbacks = 2

type Setbacks { count: Int = 0, in_queue: InQueue? = none }

fn Setbacks.add(edit self) {
  @count += 1
  if @count == most_setbacks { @in_queue = join_queue(:lock(:unnaming), :bar) }
}

// A call that may take a name from a file or a directory does this before it holds anything.
inline fn wait_to_unname() fails Problem {
  wait_for(:lock(:unnaming), ticket => Volume.try_pass(Lock.unnaming.shard(), :unnaming, ticket))
}
