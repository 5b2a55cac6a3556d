# Notes

## Open questions
- **What do the two servers' APIs look like?** SPEC.md gives none, so API.md sets out the ones that
  the command speaks. It relies on the issuer refusing a third key, and on the configuration server
  having a write that succeeds only once.
- **Does an unknown caller of the *new* key "remain"?** Revoking the old key wouldn't hurt it. But a
  revocation can't be undone, so an unknown caller of either key holds it up, until it's added to
  the inventory or falls silent.
- **How long is "silent"?** At least 8 days, so that even a weekly job that nobody listed shows up.
- **What about a second key that a person made?** It's never revoked. The account is reported, and
  isn't rotated until a person frees a place.

## Rules that must always hold
1. My old key is revoked only after every known consumer has used the new one, and no unknown caller
   remains.
2. My weekly job isn't cut off between runs: a key that anyone used in the last 8 days is never
   revoked.
3. An account never has more than two live keys.
4. Key values never appear in reports or logs.
5. While the old key works, my program gets the new one only after every less risky one has used it,
   and none of them has gone back.
6. A key that was lost in an unanswered call is cleared, but never one that a consumer has or uses.
7. When a rotation waits, the report says who or what it's waiting for.
8. A second key that I made by hand is never written off or revoked while the first is live.

## Other rules
- A consumer is overdue if it hasn't used the new key within its allowance: 1 hour if it runs always,
  2 if hourly, 26 if daily, 8 days if weekly, 32 if monthly, 93 if quarterly and 367 if yearly. The
  quiet period is at least the longest allowance in the account.
- A consumer hasn't switched if its latest uses of the two keys have the same time, or if its use of
  the new key is dated before its assignment. Coarse or skewed clocks can so cost it one more run.
- The quiet period starts no sooner than the new key's creation, and has to have passed by both the
  local clock and the issuer's usage.
- Nothing is revoked while the issuer's usage is more than 6 hours behind.
- No option forces a revocation. To stop waiting for a retired consumer, remove it from the inventory
  and from the configuration server, where an assignment to any key but the new one is a holdup too.
- A key counts as lost if it isn't stored within 10 minutes, and the issuer's usage covers that time.
  The next run then clears it and makes another.
- If the only live key is stored, any consumer that lacks it gets it at once, whatever its risk. That
  serves a new consumer, and mends things after a person has revoked a key by hand.
- A key counts as keyturn's if its label is `keyturn replaces ID`, where ID is the other live key's,
  whoever made it. If each label names the other key, the account is reported and left alone.
- If a person revokes the new key, the next run starts the rotation again.
- An account with no live key is reported. Its first key has to be made by hand.
- A failed call ends that account's work for the run, and the other accounts carry on.
- The name of an account or a consumer can't be empty, `.` or `..`, or have `/`, `\`, `%`, `;` or a
  control character, since it goes in a URL's path.
- A reading of one account fails if the reply is over 128 MiB.
