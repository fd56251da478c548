// Waiting for a turn. Whoever asks for a free node gets it at once, even if others are asleep for
// it, since waking one takes as long as many calls do. But a thread that has been passed over gets
// in line, and then nobody who comes later can go ahead of it.

part of logfs

// A node is seldom held for more than a few microseconds, and going to sleep takes as long.
const attempts_before_sleep = 20
const pause_length = 200

// A thread gets in line once it has woken this often to find its node still busy.
const most_times_passed_over = 1

// A place in a node's line. Its holder is woken through it.
type Ticket = tasks.Notify

// A thread that only looks in a directory is done at once, and mustn't wait for its next holders.
// So it goes to the front.
type LineEnd = front | back

// Makes an attempt on a node until it isn't busy. That has to be busy for all but the first in
// line.
inline fn wait_for<T: Owned>(link: Link, attempt: nonblocking fn(Ticket?) -> Attempt<T>) -> T
    fails Problem {
  outcome_of(attempt(none)) else keep_trying(link, :back, attempt)
}

// The same, for an attempt that holds nothing, and so needn't mind the line.
inline fn wait_to_look<T: Owned>(link: Link, attempt: nonblocking fn() -> Attempt<T>) -> T
    fails Problem {
  outcome_of(attempt()) else keep_trying(link, :front, _ => attempt())
}

inline fn outcome_of<T: Owned>(take attempt: Attempt<T>) -> T? fails Problem {
  match take attempt {
    :done(value) => some(value)
    :refused(problem) => fail problem
    :busy => none
  }
}

// Returns none if the node stays busy.
fn try_awhile<T: Owned>(attempt: nonblocking fn() -> Attempt<T>) -> T? fails Problem {
  for _ in 0..attempts_before_sleep {
    if outcome_of(attempt()) is some(value) { return some(value) }

    // This also leaves the shard's lock alone for a moment, since the holder needs that to finish.
    for _ in 0..pause_length {
      if tasks.is_canceled() { return none }
    }
  }

  none
}

fn keep_trying<T: Owned>(
  link: Link,
  end: LineEnd,
  attempt: nonblocking fn(Ticket?) -> Attempt<T>,
) -> T fails Problem {
  if try_awhile(() => attempt(none)) is some(value) { return value }
  if try_until_passed_over(link, () => attempt(none)) is some(value) { return value }

  in_line = get_in_line(link, end)
  ticket = in_line.ticket
  if try_awhile(() => attempt(ticket)) is some(value) { return value }
  :ok(value) = take ticket.wait_for_item(() => outcome_of(attempt(ticket))) else fail :canceled
  value
}

// Sleeps until the node is released, and tries again.
fn try_until_passed_over<T: Owned>(link: Link, attempt: nonblocking fn() -> Attempt<T>) -> T?
    fails Problem {
  var tries = 0
  outcome = Volume.note_waiter(shard_of(link), link.home).wait_for_item(() => {
    _ = Volume.note_waiter(shard_of(link), link.home)
    found = outcome_of(attempt())
    tries += 1
    if found is none and tries <= most_times_passed_over { none } else { some(found) }
  })

  :ok(found) = take outcome else fail :canceled
  found
}

// Leaves the line when it's dropped, even if its task is stopped.
unique type InLine { link: Link, ticket: Ticket } cleanup leave_line(link, ticket)

fn get_in_line(link: Link, end: LineEnd) -> InLine {
  in_line = InLine { link, ticket: tasks.Notify.new() }
  Volume.join_line(shard_of(link), link.home, in_line.ticket, end)
  in_line
}

fn leave_line(link: Link, ticket: Ticket) { Volume.leave_line(shard_of(link), link.home, ticket) }

// A call starts again if its file or a directory on its path loses its name, and busy threads could
// do that every time. So after this many setbacks it gets in the line for `unnaming_link`, and
// stays there until it ends. Only the calls that are ahead of it can then set it back.
const most_setbacks = 2

type Setbacks { count: Int = 0, in_line: InLine? = none }

fn Setbacks.add(edit self) {
  @count += 1
  if @count == most_setbacks { @in_line = get_in_line(unnaming_link, :back) }
}

// A call that may take a name from a file or a directory does this before it holds anything.
inline fn wait_to_unname() fails Problem {
  wait_for(
    unnaming_link,
    ticket => Volume.try_pass(shard_of(unnaming_link), unnaming_link.home, ticket),
  )
}
