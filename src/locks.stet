// The locks that belong to the whole volume, and not to one node. A case that's added to `Lock`
// gets a shard and a queue of its own. turns.stet says in which order a thread may wait for them.

part of logfs

type Lock =
  // Nobody holds this one. A call that may take a name from a node only has to pass it.
  | unnaming
  // A call that has found no room has this from when it starts to reclaim some until it ends.
  | reclaiming
  // While a thread has this, no other changes a directory's parent, removes a tree or runs a batch.
  | tree
  | journal
  // A thread has this just while it counts or collects the free pages of all the shards.
  | gathering

type LockState = free | held

fn Lock.shard(self) -> Int { first_lock_shard + Int(self) }

inline fn take_lock(lock: Lock) fails Problem {
  wait_for(:lock(lock), ticket => Volume.try_lock(lock.shard(), lock, ticket))
}

fn release_lock(lock: Lock) { Volume.unlock(lock.shard(), lock) }

// Releases a lock when it's dropped, even if its task is stopped. That won't do for the tree or the
// journal, which a stopped change has to keep until the volume is abandoned.
unique type HeldLock { lock: Lock } cleanup release_lock(lock)
