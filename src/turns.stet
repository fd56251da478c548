// Waiting for a turn. Whoever asks for a free node gets it at once, even if others are asleep in
// its queue, since waking one takes as long as a hundred calls. But once the first in the queue has
// woken, the node is kept for it. So each gets its turn, and the node is seldom kept for a thread
// that's asleep.

part of logfs

// A node is seldom held for more than a few microseconds, and going to sleep takes as long.
const attempts_before_sleep = 20
const pause_length = 200

// A place in a node's queue. Its holder is woken through it.
type Ticket = tasks.Notify

// Those who wait to hold a node are woken one at a time. Those who only wait to look in it are all
// woken at each release, since they mustn't wait for its next holder. A `bar` only keeps others
// out.
type Role = holder | looker | bar

// While any of them is `due`, the node is kept for the first of those.
type Queue { holders: List<Ticket> = [], lookers: List<Ticket> = [], due: List<Ticket> = [] }

fn Queue.join(edit self, ticket: Ticket, role: Role) {
  match role {
    :holder => @holders.push(ticket)
    :looker => @lookers.push(ticket)
    :bar => @due.push(ticket)
  }
}

fn Queue.insist(edit self, ticket: Ticket) {
  if @due.has(ticket) { return }
  if @holders.first() == ticket { @due.push(ticket) }
  if @lookers.has(ticket) { @due.insert(0, ticket) }
}

fn Queue.leave(edit self, ticket: Ticket) {
  @holders.retain(other => other != ticket)
  @lookers.retain(other => other != ticket)
  @due.retain(other => other != ticket)
  @wake_first()
}

fn Queue.is_empty(self) -> Bool {
  @holders.is_empty() and @lookers.is_empty() and @due.is_empty()
}

fn Queue.wake_first(self) {
  if @holders.first() is some(ticket) { ticket.wake_all() }
}

// Makes an attempt on a node until it isn't busy. It has to be busy while it's kept for another.
inline fn wait_for<T: Owned>(link: Link, attempt: nonblocking fn(Ticket?) -> Attempt<T>) -> T
    fails Problem {
  outcome_of(attempt(none)) else keep_trying(link, :holder, attempt)
}

// The same, for an attempt that holds nothing, and so needn't mind the queue.
inline fn wait_to_look<T: Owned>(link: Link, attempt: nonblocking fn() -> Attempt<T>) -> T
    fails Problem {
  outcome_of(attempt()) else keep_trying(link, :looker, _ => attempt())
}

inline fn outcome_of<T: Owned>(take attempt: Attempt<T>) -> T? fails Problem {
  match take attempt {
    :done(value) => some(value)
    :refused(problem) => fail problem
    :busy => none
  }
}

// Returns none if the node stays busy.
fn try_awhile<T: Owned>(attempt: nonblocking fn() -> Attempt<T>) -> T? fails Problem {
  for _ in 0..attempts_before_sleep {
    if outcome_of(attempt()) is some(value) { return some(value) }

    // This also leaves the shard's lock alone for a moment, since the holder needs that to finish.
    for _ in 0..pause_length {
      if tasks.is_canceled() { return none }
    }
  }

  none
}

fn keep_trying<T: Owned>(
  link: Link,
  role: Role,
  attempt: nonblocking fn(Ticket?) -> Attempt<T>,
) -> T fails Problem {
  if try_awhile(() => attempt(none)) is some(value) { return value }
  in_queue = join_queue(link, role)
  ticket = in_queue.ticket
  var has_slept = false
  outcome = ticket.wait_for_item(() => {
    if not replace(edit has_slept, true) { return outcome_of(attempt(ticket)) }
    Volume.insist(shard_of(link), link.home, ticket)
    try_awhile(() => attempt(ticket))
  })

  :ok(value) = take outcome else fail :canceled
  value
}

// Leaves the queue when it's dropped, even if its task is stopped.
unique type InQueue { link: Link, ticket: Ticket } cleanup leave_queue(link, ticket)

fn join_queue(link: Link, role: Role) -> InQueue {
  in_queue = InQueue { link, ticket: tasks.Notify.new() }
  Volume.join_queue(shard_of(link), link.home, in_queue.ticket, role)
  in_queue
}

fn leave_queue(link: Link, ticket: Ticket) { Volume.leave_queue(shard_of(link), link.home, ticket) }

// A call starts again if its file or a directory on its path loses its name, and busy threads could
// do that every time. So after this many setbacks it joins the queue for `unnaming_link`, and
// stays there until it ends. Only the calls that are ahead of it can then set it back.
const most_setbacks = 2

type Setbacks { count: Int = 0, in_queue: InQueue? = none }

fn Setbacks.add(edit self) {
  @count += 1
  if @count == most_setbacks { @in_queue = join_queue(unnaming_link, :bar) }
}

// A call that may take a name from a file or a directory does this before it holds anything.
inline fn wait_to_unname() fails Problem {
  wait_for(
    unnaming_link,
    ticket => Volume.try_pass(shard_of(unnaming_link), unnaming_link.home, ticket),
  )
}
