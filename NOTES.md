# Notes

These are the rules and limits that SPEC.md and README.md leave out, after the ones that must always
hold. README.md explains the terms.

## Rules that must always hold
1. My old key is revoked only after every known consumer has used the new one, and no unknown caller
   remains.
2. My weekly job isn't cut off between runs: a key that anyone used in the last 8 days is never
   revoked.
3. An account never has more than two live keys.
4. Key values never appear in reports or logs.
5. While my program may be working on the old key, it gets the new one only after every less risky
   one has used it, and none of them has gone back.
6. A key that was lost in an unanswered call is cleared, but never one that a consumer has or uses.
7. When a rotation waits, the report says who or what it's waiting for.
8. A second key that I made by hand, without keyturn's label, is never written off or revoked while
   the first is live.
9. My program isn't left on a dead key while a stored, live key of its rotation could be given to it.
10. Once I've rolled back, and while both keys are live, no later run gives anyone the withdrawn key
    or revokes the old one.
11. The withdrawn key isn't revoked by a rollback while anyone has it, or has used it in the quiet
    period.
12. While I've paused, only a rollback moves a program that has a live key.
13. However runs overlap, a run for my team never moves another team's program off a live key.
14. One other program's failed assignment doesn't keep mine on a dead or withdrawn key. A 401 is about
    keyturn's token, and not about one program.
15. Each try at revoking my old key comes straight after a check that I haven't paused.

## Other rules

### Waiting for consumers
- A consumer is `overdue` if it hasn't used the new key within its allowance: 1 hour if it runs always,
  2 if hourly, 26 if daily, 8 days if weekly, 32 if monthly, 93 if quarterly and 367 if yearly. The
  quiet period is at least the longest allowance in the account.
- A consumer that used the old key later than its allowance is marked for as long as that use holds up
  the rotation, even once it's mended. It's `overdue` until it has used the new key, and then
  `still_on_old_key`.
- A consumer hasn't switched, and isn't back, if its latest uses of the two keys have the same time, or
  if its use is dated before its assignment. Coarse or skewed clocks can so cost it one more run.
- `not_given` goes by the new key's age, and not by how long the consumer's turn has lasted. So late in
  a slow rotation, `status` marks a consumer as soon as its turn comes, until a run gives it the key.
- No option forces a revocation. An unknown caller holds one up until it falls silent or is added to
  the inventory. To stop waiting for a retired consumer, remove it from both the inventory and the
  configuration server.
- Moving a consumer back to the old key by hand doesn't pause a rotation. The next run gives it the new
  key again, and the riskier ones follow once it has used that.

### Consumers with no live key
- If the only live key is stored, any consumer that lacks it gets it at once, whatever its risk.
- While a rotation's new key is stored, a consumer that has no live key, and whose turn hasn't come,
  gets the old key at once if that's stored. If it isn't, one that's assigned a dead key gets the new
  key at once, even if it has used the old one. That's the one exception to the order of risk, and it
  hastens nobody else's turn. One with no assignment waits and is marked, since it may have the old
  key from elsewhere. During a pause, nobody's turn has come.
- While the new key isn't stored, a consumer that's assigned a dead key gets the old one, if that's
  stored. One with no assignment waits until the new key is stored or cleared.

### Lost keys, and keys that a person makes or revokes
- A key counts as keyturn's if its label is `keyturn replaces ID`, where ID is the other live key's,
  whoever made it. If neither label names the other key, or both do, the account is reported, and
  isn't rotated until a person frees a place. It can still be paused and resumed.
- An account with no live key is reported. Its first key has to be made by hand.
- Once a new key is lost and cleared, or a person revokes it, a run makes another, as long as the old
  key is still due or `start` has asked for it, and the account isn't paused.
- If a lost key is the only live one, as when a person revokes the old key, it's replaced only when
  it's due, or by `start`.

### Refusals and failed calls
- A *refusal* is a 4xx answer to an assignment, other than 401, 408 or 429. An assignment that fails in
  another way may still have been carried out. Either way, that consumer isn't tried again in the run,
  with either key, but it's still waited for. The report gives the status and nothing else of the
  reply, in place of any other reason, and a later `status` doesn't show it.
- A row of failed assignments runs on from one step to the next, and ends when an assignment is
  accepted or refused.
- When a call fails the account, its report has a null `paused_since` even if it's paused, and names no
  key that `start` passed over.
- If two runs both ask for a key, the one that the issuer refuses reports a failure.
- If a store, write-off, revocation, pause, withdrawal or move of another team's consumer may have been
  carried out, and its retry finds it settled, the log's line ends with "unless another run got there
  first".

### Starting, pausing and resuming
- If a person's request can't be recorded, nothing else is done to that account. Repeating a pause or a
  rollback doesn't change its time. `resume` isn't retried even after a 429.
- `start` during a rotation only moves that one on, and says so in the log. It names a new key that
  isn't stored too, unless that run clears it. It doesn't lift a pause.
- The check before each try at revoking the old key also leaves it if a key has been withdrawn since the
  snapshot. If an earlier try may have been carried out, the log says so. If the pause is gone at the
  next reading, the run tries again, and the third time that it's stopped, the account fails.
- The time paused counts toward a rotation's waits, so `resume` may revoke the old key at once.

### Rolling back
- If there's no rotation, or either key isn't stored, `rollback` reports the reason and the time of its
  pause.
- Every command but `status` carries a rollback on, paused or not. Within a level of risk, consumers
  get the old key in the inventory's order.
- A rollback's holdups have a rotation's reasons, with the keys' roles swapped. `still_on_new_key`
  replaces `still_on_old_key`, and also marks a consumer in the inventory that still has the withdrawn
  key.
- `start` during a rollback asks for the old key to be replaced. Once the withdrawn key is gone and the
  pause is lifted, a fresh key replaces the old one, if that's due or `start` has asked.
- If the old key is revoked meanwhile, the withdrawn one is handed out like any only live key, and is
  due at once. It's the old key of the next rotation, and if that's rolled back too, everyone returns
  to it and it's due again.
- If a person removes either key's record from the configuration server, the rollback stops. Whoever
  has the withdrawn key is marked, and isn't given the old one. If it's the old key's record, neither key
  can be handed out, and whoever else lacks the old one is marked too.

### Running for one team
- A run is for one team. If `--owner` is repeated, the last one counts.
- Another team's consumer that's assigned a dead key gets the key that a run without `--owner` would
  give it, so that two teams' runs agree. One with no assignment is left alone.
- If the server says that such a consumer has left its dead key, nothing is logged, and the run goes on
  from a new reading. If it says so twice of one dead key, that's a refusal.
- Notes count the other teams' consumers that were refused, those whose calls failed, and those that
  the account waits for, and don't name them.
- The note "advance will …" gives the next step of a run for the same team. The other notes are about
  the whole account, so the one about a key's latest use may name another team's consumer.

### What's printed
- A key's id from the configuration server is printed only if the issuer lists it as live. Otherwise
  the report says "a key that isn't live".
- A field of the inventory that's missing, unknown or has a bad value is reported with its account, and
  its consumer if it has one. The bad value is never printed. An unknown field is given by its line,
  and is named only if it looks like a misspelling.

## Limits

### What can still cut a caller off
- A quiet period is long enough for a weekly job that nobody listed to show up. An unlisted monthly job
  can be cut off, even one that an earlier report named, unless `quiet_days` is raised.
- Usage that's up to 6 hours behind is recent enough to revoke on. So a caller that returns to the old
  key in those hours, after a whole quiet period, is cut off.
- One use of the new key by each consumer opens the next level at once, so a single run can pass
  through several levels, with no time to pause. Late usage doesn't hold that up, though a consumer may
  have gone back since.
- A hand-made key that copies keyturn's label is taken for a lost one, and is revoked after 10 minutes
  if nobody has it or has used it.

### Requests
- A `resume` whose one request reaches the server late lifts whatever pause is there by then.
- A `rollback` that only paused isn't remembered. Later runs leave everyone where they are, and can exit
  with 0. Nothing warns beforehand that a rotation can't be rolled back.
- `start` isn't recorded if a person has made a second key, so it has to be run again afterward.
- `start` during a rollback waits for that to end, which takes a year if a consumer runs yearly. Unless
  the account is paused, no report mentions the request.
- Requests are recorded 8 accounts at a time, each followed by that account's work. So a hung issuer
  delays the pauses by about 43 s for every 8 accounts.

### Work that stalls
- A consumer that another tool keeps putting back on the old key gets a new deadline each time, so
  `advance` can exit with 0 for good. If that happens faster than a run hands the key out, the run may
  never end.
- While the new key isn't stored, a consumer on a dead key isn't reported, unless its assignment was
  refused or failed. If another team's consumer has used that key, a team's run can exit with 0 for
  good.
- Three consumers in a row whose assignments always fail keep every run from reaching the ones after
  them.
- A run doesn't pace its calls, so a server's rate limit can fail accounts. A store isn't retried for
  longer than any other call, so it can lose a new key too.

### Names and sizes
- The name of an account or a consumer can't be empty, `.` or `..`, or have `/`, `\`, `%`, `;` or a
  control character, since it goes in a URL's path.
- A reading of one account fails if the reply is over 128 MiB.
