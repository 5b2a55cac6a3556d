// How much trouble one run puts up with on one account. Without these limits, a server that
// misbehaves could keep the run going for hours, or forever.

// The third of either kind ends the account's work.
const max_failures_in_a_row = 3
const max_revocations_called_off = 3

pub type Patience {
  failures_in_a_row: Size = 0,
  revocations_called_off: Size = 0,
  moved_on: Set<(Text, Text?)> = Set(),  // a consumer, and a dead key that it was said to have left
}

pub fn Patience.new() -> Patience { Patience {} }

// Counts an assignment that failed, and returns whether the run may go on. So many in a row are the
// server's trouble, and not one consumer's.
pub fn Patience.bear_failed_assignment(edit self) -> Bool {
  bear(edit @failures_in_a_row, max_failures_in_a_row)
}

// The server answered an assignment, if only to refuse it.
pub fn Patience.end_row_of_failures(edit self) { @failures_in_a_row = 0 }

// Counts a revocation that a pause stopped, and returns whether the run may go on. A server's
// readings could take turns to show a pause and to hide it.
pub fn Patience.bear_called_off_revocation(edit self) -> Bool {
  bear(edit @revocations_called_off, max_revocations_called_off)
}

// Notes that the server says the consumer has left this dead key, and returns whether to believe
// it. A server that says so twice has shown the consumer on that key in between.
pub fn Patience.believe_moved_on(edit self, consumer: Str, dead_key_id: Text?) -> Bool {
  @moved_on.add((consumer, dead_key_id))
}

// Counts one more trouble, or returns false if it's the one that reaches the limit.
fn bear(edit count: Size, limit: Size) -> Bool {
  if count + 1 >= limit { return false }

  count += 1
  true
}
