# Notes

## Rules that must always hold
1. My old key is revoked only after every known consumer has used the new one, and no unknown caller
   remains.
2. My weekly job isn't cut off between runs: a key that anyone used in the last 8 days is never
   revoked.
3. An account never has more than two live keys.
4. Key values never appear in reports or logs.
5. While my program may be working on the old key, it gets the new one only after every less risky
   one has used it, and none of them has gone back.
6. A key that was lost in an unanswered call is cleared, but never one that a consumer has or uses.
7. When a rotation waits, the report says who or what it's waiting for.
8. A second key that I made by hand, without keyturn's label, is never written off or revoked while
   the first is live.
9. My program isn't left on a dead key while a stored, live key of its rotation could be given to it.
10. Once I've rolled back, and while both keys are live, no later run gives anyone the withdrawn key
    or revokes the old one.
11. The withdrawn key isn't revoked by a rollback while anyone has it, or has used it in the quiet
    period.
12. While I've paused, only a rollback moves a program that has a live key.
13. However runs overlap, a run for my team never moves another team's program off a live key.
14. One other program's failed assignment doesn't keep mine on a dead or withdrawn key. A 401 is about
    keyturn's token, and not about one program.
15. Each try at revoking my old key comes straight after a check that I haven't paused.

## Other rules
- A consumer is overdue if it hasn't used the new key within its allowance: 1 hour if it runs always,
  2 if hourly, 26 if daily, 8 days if weekly, 32 if monthly, 93 if quarterly and 367 if yearly. The
  quiet period is at least the longest allowance in the account.
- A consumer that used the old key later than its allowance after being given the new one is marked
  as `still_on_old_key` for as long as that use holds up the rotation, even once it's mended. Until it
  has used the new key, it's marked as `overdue`.
- `not_given` goes by the new key's age, and not by how long the consumer's turn has lasted. So late in
  a slow rotation, `status` marks a consumer as soon as its turn comes, until a run gives it the key.
- A consumer hasn't switched if its latest uses of the two keys have the same time, or if its use of
  the new key is dated before its assignment. Coarse or skewed clocks can so cost it one more run.
- The quiet period starts no sooner than the new key's creation, and has to have passed by both the
  local clock and the issuer's usage.
- Nothing is revoked while the issuer's usage is more than 6 hours behind.
- No option forces a revocation. To stop waiting for a retired consumer, remove it from the inventory
  and from the configuration server, where an assignment to any key but the new one is a holdup too.
- A key counts as lost if it isn't stored within 10 minutes, and the issuer's usage covers that time.
  The next run then clears it, and makes another unless the account is paused.
- If the only live key is stored, any consumer that lacks it gets it at once, whatever its risk. That
  serves a new consumer, and mends things after a person has revoked a key by hand.
- While a rotation's new key is stored, a consumer that has no live key, and whose turn hasn't come,
  gets the old key at once if that's stored. If it isn't, one that's assigned a dead key gets the new
  key at once, even if it has used the old one. That's the one exception to the order of risk, and it
  hastens nobody else's turn. One with no assignment waits and is marked, since it may have the old
  key from elsewhere.
- While the new key isn't stored, a consumer that's assigned a dead key gets the old one, if that's
  stored. One with no assignment waits until the new key is stored or cleared.
- A key counts as keyturn's if its label is `keyturn replaces ID`, where ID is the other live key's,
  whoever made it. If each label names the other key, the account is reported and left alone.
- If a person revokes the new key, the next run starts the rotation again, as long as the old key is
  still due or `start` has asked for it, and the account isn't paused.
- Moving a consumer back to the old key doesn't pause a rotation. The next run gives it the new key
  again, and the riskier ones follow once it has used that. Use `pause` or `rollback` to stop that.
- `start` during a rotation only moves that one on, and says so in the log. It names a new key that
  isn't stored too, unless that run clears it. If the account fails, it names no key.
- If a lost key is the only live one, as when a person revokes the old key, its account's consumers
  are marked unless they have it. It's replaced when it's due, or by `start`.
- An unknown caller of either key holds up the old key's revocation, until it's added to the inventory
  or falls silent.
- If a person has made a second key, the account is reported, and isn't rotated until a person frees
  a place.
- An account with no live key is reported. Its first key has to be made by hand.
- A *refusal* is a 4xx answer to an assignment, other than 401, 408 or 429. That consumer isn't tried
  again in the run, with either key, but it's still waited for, and every other safe step is taken.
  In the account's usual report it's a marked holdup, with the reason `refused` in place of any other,
  and the status but nothing else of the reply. The exit code is 3. A later `status` doesn't show it.
- An assignment that fails in another way, after its retries, is treated like a refusal, with the reason
  `call_failed`. It may still have been carried out.
- A 401 to an assignment fails the account, and so does the third failed assignment in a row. The row
  runs on from one step to the next, and ends when an assignment is accepted or refused.
- Any other failed call fails the account too. That ends its work for the run, and the other accounts
  carry on. Its report then has just the failure, so use `status` for its holdups.
- If two runs both ask for a key, the one that the issuer refuses reports a failure.
- If a store, write-off, revocation, pause, withdrawal or move of another team's consumer may have been
  carried out, and its retry finds it settled, the log's line ends with "unless another run got there
  first".
- A key's id from the configuration server is printed only if the issuer lists it as live. Otherwise
  the report says "a key that isn't live".
- A field of the inventory that's missing, unknown or has a bad value is reported with its account, and
  its consumer if it has one. The bad value is never printed. An unknown field is given by its line,
  and is named only if it looks like a misspelling.

## Pausing
- `pause`, `resume` and `rollback` record their request on the configuration server, and then work
  like `advance`. Repeating a request doesn't change its time. A request that can't be recorded is a
  failure, and nothing else is done to that account. So is a pause that the next reading doesn't show.
- `resume` asks only once to lift a pause, and isn't retried even after a 429.
- The check before each try at revoking the old key also leaves it if a key has been withdrawn since the
  snapshot. If the check can't be made, the account fails. If an earlier try may have been carried out,
  the log says so.
- If a pause stops that revocation and is gone at the next reading, the run tries again. The third time
  that it's stopped, the account fails.
- While an account is paused, no key is created and the old key isn't revoked. A consumer with no live
  key is served as if its turn hadn't come, and lost keys are still cleared. `start` records its
  request, but doesn't lift the pause.
- A paused account needs attention once the pause is over 14 days old by the local clock, or while a
  key that `start` asked to replace is live. That holds during a rollback too.
- The time paused counts toward a rotation's waits, so `resume` may revoke the old key at once.
- When a call fails the account, the report's `paused_since` is null even if it's paused.

## Rolling back
- `rollback` pauses the account before it reads anything. If there's no rotation, or either key isn't
  stored, it does no more, and the account fails with the reason and the time of its pause.
- Every command but `status` carries a rollback on, paused or not. Every consumer in the inventory that
  lacks the old key gets it at once, riskiest first, and in the inventory's order within a level.
- A consumer is *back* once it has the old key, and has used it both since it was last given it and
  after any use of the new one. One that has had the old key since before the new one was made, and
  never used the new one, is back already. Equal times count as neither before nor after.
- The withdrawn key is revoked once every consumer in the inventory is back, nobody is assigned it,
  usage is recent, and a quiet period has passed by both clocks since the request and since any use of
  that key. Somebody who isn't in the inventory holds that up only by having or using that key.
- A rollback's holdups have a rotation's reasons and marks, with the keys' roles swapped.
  `still_on_new_key` replaces `still_on_old_key`, and also marks a consumer in the inventory that's
  still assigned the withdrawn key.
- `resume` doesn't undo a rollback, and `start` during one asks for the old key to be replaced. Once
  the withdrawn key is gone and the pause is lifted, a fresh key replaces the old one, if that's due or
  `start` has asked.
- If the old key is revoked meanwhile, the withdrawn one is handed out like any only live key, and is
  due at once. It's the old key of the next rotation, and if that's rolled back too, everyone returns
  to it and it's due again.
- If a person removes the old key's record from the configuration server during a rollback, neither key
  can be handed out, and whoever lacks the old one is marked.

## Running for one team
- The order of risk, the quiet period and every revocation are judged by the whole account (rules 1,
  2, 5, 6 and 11). So a team's consumer waits for less risky ones of other teams, and any team's run
  revokes a key once everyone's work is finished, or clears a lost one.
- Another team's consumer that's assigned a dead key gets the key that a run without `--owner` would
  give it (rule 9), so that two teams' runs agree. That's logged as usual. One with no assignment is
  left alone.
- The server makes that assignment only if the consumer still has that dead key. If it hasn't, nothing
  is logged, and the run goes on from a new reading. If the server says so twice of one dead key, that's
  a refusal.
- If that assignment is refused or fails, it's left out of the holdups, and doesn't need attention or
  affect the exit code. A note counts each kind. A 401 or a third failure in a row still fails the
  account.
- When other teams' consumers hold up a rotation, a rollback or the clearing of a lost key, a note says
  how many (rule 7), and doesn't name them.
- The note "advance will …" gives the next step of a run for the same team. The other notes are about
  the whole account, so the one about a key's latest use may name another team's consumer.
- A run is for one team. If `--owner` is repeated, the last one counts.

## Limits
- A consumer with no `owner` is moved off a live key only by a run without `--owner`. Until then it
  holds up its account, and any riskier consumer.
- A run that's already under way when a request is recorded may finish the step that it's on. It revokes
  the old key only if the request came after its last check.
- If that happens in a rollback, everyone gets the withdrawn key. The summary says that it was
  withdrawn, but that doesn't need attention.
- A `resume` whose one request reaches the server late lifts whatever pause is there by then.
- A `rollback` that only paused isn't remembered. Later runs leave everyone where they are, and can exit
  with 0. Nothing warns beforehand that a rotation can't be rolled back.
- If a person removes the withdrawn key's record from the configuration server, the rollback stops.
  Whoever has that key is marked, and isn't given the old one.
- `start` isn't recorded if a person has made a second key, so it has to be run again afterward.
- `start` during a rollback waits for that to end, which takes a year if a consumer runs yearly. Unless
  the account is paused, no report mentions the request.
- Requests are recorded 8 accounts at a time, each followed by that account's work. So a hung issuer
  delays the pauses by about 43 s for every 8 accounts.
- A consumer that another tool keeps putting back on the old key gets a new deadline each time, so
  `advance` can exit with 0 for good. If that happens faster than a run hands the key out, the run may
  never end.
- One use of the new key by each consumer opens the next level at once, so a single run can pass
  through several levels, with no time to pause. Late usage doesn't hold that up, though a consumer may
  have gone back since.
- While the new key isn't stored, a consumer on a dead key isn't reported, unless its assignment was
  refused or failed. If another team's consumer has used that key, a team's run can exit with 0 for
  good.
- A run doesn't pace its calls, so a server's rate limit can fail accounts. A store isn't retried for
  longer than any other call, so it can lose a new key too.
- Three consumers in a row whose assignments always fail keep every run from reaching the ones after
  them.
- The servers have to speak API.md. It relies on the issuer refusing a third key, and on the
  configuration server having a write that succeeds only once, and honoring `only_from`.
- A key is silent after the quiet period, which is long enough for a weekly job that nobody listed to
  show up. An unlisted monthly job can be cut off, even one that an earlier report named, unless
  `quiet_days` is raised.
- Usage that's up to 6 hours behind is recent enough to revoke on. So a caller that returns to the old
  key in those hours, after a whole quiet period, is cut off.
- A hand-made key that copies keyturn's label is taken for a lost one, and is revoked after 10 minutes
  if nobody has it or has used it.
- The name of an account or a consumer can't be empty, `.` or `..`, or have `/`, `\`, `%`, `;` or a
  control character, since it goes in a URL's path.
- A reading of one account fails if the reply is over 128 MiB.
