// Waiting for a turn. Whoever asks for a free node gets it at once, even if others are asleep in
// its queue, since waking one takes as long as a hundred calls. But once the first in the queue has
// woken, the node is kept for it. So each gets its turn, and the node is seldom kept for a thread
// that's asleep. The same goes for a lock, and for the reserve's pages.
//
// So that no threads wait for each other in a circle, they wait in this order:
//
// 1. To pass the `unnaming` lock, and then for the `reclaiming` lock, both with no node held.
// 2. For the `tree` lock.
// 3. For a directory before anything under it. Only the tree's holder may wait for a directory
//    while it has one that isn't above it.
// 4. For files, and then for the `journal` lock. But whoever holds a file's directory may wait for
//    that file at any time, since nobody else can be holding the file and waiting for another node.
//
// A thread may wait for the `gathering` lock or the reserve's pages whatever it holds, since those
// who have them wait for no node and no other lock.

part of logfs

// A node is seldom held for more than a few microseconds, and going to sleep takes as long.
const attempts_before_sleep = 20
const pause_length = 200

// Each of these has its own queue. A node is known by its home.
type Awaited = node(Page) | lock(Lock) | reserve

fn Awaited.shard(self) -> Int {
  match self {
    :node(home) => shard_of(home)
    :lock(lock) => lock.shard()
    :reserve => reserve_shard
  }
}

// A place in a queue. Its holder is woken through it.
type Ticket = tasks.Notify

// Those who wait to hold a node are woken one at a time. Those who only wait to look in it are all
// woken at each release, since they mustn't wait for its next holder. A `bar` only keeps others
// out.
type Role = holder | looker | bar

// While any of them is `due`, the node is kept for the first of those.
type Queue { holders: List<Ticket> = [], lookers: List<Ticket> = [], due: List<Ticket> = [] }

fn Queue.wake_first(self) {
  if @holders.first() is some(ticket) { ticket.wake_all() }
}

// A shard's queues. It only has those that somebody is in.
type Queues { waiting: Map<Awaited, Queue> = Map() }

inline fn Queues.get(self, awaited: Awaited) -> read Queue? {
  if @waiting.is_empty() { none } else { @waiting.get(awaited) }
}

fn Queues.join(edit self, awaited: Awaited, ticket: Ticket, role: Role) {
  edit queue = @waiting.get_or_insert(awaited, Queue {})
  match role {
    :holder => queue.holders.push(ticket)
    :looker => queue.lookers.push(ticket)
    :bar => queue.due.push(ticket)
  }
}

fn Queues.insist(edit self, awaited: Awaited, ticket: Ticket) {
  edit queue = @waiting.get(awaited) else return
  if queue.due.has(ticket) { return }
  if queue.holders.first() == ticket { queue.due.push(ticket) }
  if queue.lookers.has(ticket) { queue.due.insert(0, ticket) }
}

fn Queues.leave(edit self, awaited: Awaited, ticket: Ticket) {
  edit queue = @waiting.get(awaited) else return
  queue.holders.retain(other => other != ticket)
  queue.lookers.retain(other => other != ticket)
  queue.due.retain(other => other != ticket)
  queue.wake_first()
  is_empty = queue.holders.is_empty() and queue.lookers.is_empty() and queue.due.is_empty()
  if is_empty { @waiting.swap_remove(awaited) }
}

inline fn Queues.is_kept_from(self, awaited: Awaited, ticket: Ticket?) -> Bool {
  @get(awaited)?.due.first() is some(due) and due != ticket
}

spec fn Queues.has_none_due_before(self, awaited: Awaited, ticket: Ticket?) -> Bool {
  queue = @waiting.get(awaited) else return true
  queue.due.is_empty() or queue.due.first() == ticket
}

// A thread with no ticket is first only if nobody is waiting to hold it.
inline fn Queues.is_first(self, awaited: Awaited, ticket: Ticket?) -> Bool {
  @get(awaited)?.holders.first() == ticket
}

inline fn Queues.wake(self, awaited: Awaited) {
  queue = @get(awaited) else return
  for ticket in queue.lookers { ticket.wake_all() }
  queue.wake_first()
}

fn Queues.wake_all(self) {
  for awaited, _ in @waiting { @wake(awaited) }
}

// Makes an attempt until it isn't busy. It has to be busy while what's awaited is kept for another.
inline fn wait_for<T: Owned>(awaited: Awaited, attempt: nonblocking fn(Ticket?) -> Attempt<T>) -> T
    fails Problem {
  outcome_of(attempt(none)) else keep_trying(awaited, :holder, attempt)
}

// The same, for an attempt that holds nothing, and so needn't mind the queue.
inline fn wait_to_look<T: Owned>(awaited: Awaited, attempt: nonblocking fn() -> Attempt<T>) -> T
    fails Problem {
  outcome_of(attempt()) else keep_trying(awaited, :looker, _ => attempt())
}

inline fn outcome_of<T: Owned>(take attempt: Attempt<T>) -> T? fails Problem {
  match take attempt {
    :done(value) => some(value)
    :refused(problem) => fail problem
    :busy => none
  }
}

// Returns none if the attempt stays busy.
fn try_awhile<T: Owned>(attempt: nonblocking fn() -> Attempt<T>) -> T? fails Problem {
  for _ in 0..attempts_before_sleep {
    if outcome_of(attempt()) is some(value) { return some(value) }

    // This also leaves the shard's lock alone for a moment, since the holder needs that to finish.
    for _ in 0..pause_length {
      if tasks.is_canceled() { return none }
    }
  }

  none
}

fn keep_trying<T: Owned>(
  awaited: Awaited,
  role: Role,
  attempt: nonblocking fn(Ticket?) -> Attempt<T>,
) -> T fails Problem {
  if try_awhile(() => attempt(none)) is some(value) { return value }
  in_queue = join_queue(awaited, role)
  ticket = in_queue.ticket
  var has_slept = false
  outcome = ticket.wait_for_item(() => {
    if not replace(edit has_slept, true) { return outcome_of(attempt(ticket)) }
    Volume.insist(awaited.shard(), awaited, ticket)
    try_awhile(() => attempt(ticket))
  })

  :ok(value) = take outcome else fail :canceled
  value
}

// Leaves the queue when it's dropped, even if its task is stopped.
unique type InQueue { awaited: Awaited, ticket: Ticket } cleanup leave_queue(awaited, ticket)

fn join_queue(awaited: Awaited, role: Role) -> InQueue {
  in_queue = InQueue { awaited, ticket: tasks.Notify.new() }
  Volume.join_queue(awaited.shard(), awaited, in_queue.ticket, role)
  in_queue
}

fn leave_queue(awaited: Awaited, ticket: Ticket) {
  Volume.leave_queue(awaited.shard(), awaited, ticket)
}
