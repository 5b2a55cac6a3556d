# Reviews

These are as they were written, and nothing in them is open. What wasn't mended is settled as built,
and is among the limits in NOTES.md.

## 2027-01-08, of 9ee57f6

**No bug was found.** I ran the built program against demo/servers.py, with faults added, and tried:
- Odd names, key ids, times and extra fields. Inventories that were cut short, doubled, mistaken,
  linked or piped in. Huge numbers of days, and a full disk for the report and for the log.
- Replies that were dropped, cut short, slow, redirected or refused, or that echoed a key's value.
- 150 random histories (6,732 runs, 885 revocations) of every command, two teams, failed writes and
  changes by hand. The servers checked each assignment and revocation, and every rotation ended.
- 60 rotations with three runs at once, one of them killed each time. Nobody was cut off.
- 10,000 accounts (`advance` took 37 s), and 500,000 consumers in one account (`status` took 11 s).

### For the owner to decide
README.md, NOTES.md or a claim allows each of these, but it could hurt a user. I saw each one, and
the worst come first. Unless it says otherwise, billing has web (low, shop), feed (low, data) and pay
(critical, shop), and k2 is replacing k1.

1. **A rotation can stall for good with exit 0.** Should a long wait need attention?
   - After `start billing`, only data runs `advance`. 60 days later k1 is still live, and `status`
     exits with 0 for shop, for data and without `--owner`. It shows pay as waiting its turn. A
     consumer with no `owner` does the same when only teams run `advance`.
   - Another tool puts a daily consumer back on k1 each day, before it runs. 40 daily runs each gave
     it k2 with a new deadline, and exited with 0.
2. **One consumer's failed call stops a whole rollback.** The configuration server answers 500 for pay
   alone. `rollback` and the next `advance` both stop there with exit 3, and web and feed keep the
   withdrawn key. If pay is on a dead key, it stops data's run too. Should the others still be moved?
3. **A rollback can be undone with exit 0.** `rollback` runs while another run is revoking k1. It gives
   everyone k1, which is then revoked, and the other run gives everyone the withdrawn k2. Both exit
   with 0, and so does the `status` that README.md advises, whose summary does say that k2 was
   withdrawn. Should a withdrawn key that's left as the only one need attention?
4. **An unknown caller that was reported can be cut off.** 10.0.0.9, say a monthly job, uses k1 once
   and is marked. Ten days after that use, `advance` revokes k1 and exits with 0. Should a person
   have to dismiss it first?
5. **`start` can succeed and leave a leaked key alone.** k2 leaks late in its rotation. `start billing`
   revokes k1, exits with 0, and leaves k2 as the only key until it's due. Only the log says that a
   rotation was under way. Should it replace k2 too, or exit with 1?
6. **A consumer that's down isn't reported while a new key is unstored.** k1 was never stored, and pay
   is assigned a dead key, so `status` marks pay and exits with 1. Once k2 is created and lost,
   `advance` doesn't name pay, and exits with 0. That usually lasts until the next run. But if feed
   has used k2, it's never cleared, and shop's run still exited with 0 after 30 days. Should pay be
   marked in every phase?
7. **A rollback that failed is forgotten.** If the issuer is down, or k1 was never stored (as in any
   first rotation), `rollback` only pauses and exits with 3. Later runs exit with 0 and leave web and
   feed on k2. Should the request be kept, or a rotation warn that it can't be rolled back?
8. **Removing the withdrawn key's record stops its rollback.** If a person deletes k2 from the
   configuration server while consumers have it, `advance` marks them but doesn't give them k1, which
   is live and stored. Another `rollback` exits with 3. Should they still be moved back?
9. **Late usage doesn't hold everything up.** With usage 4 days behind, pay was given k2, though web or
   feed could have gone back since (exit 1). With usage 5.9 hours behind, k1 was revoked, though
   anyone could have returned to it in those hours. Are both acceptable?

## 2027-01-08, of 0519187

**One bug was found.** I ran the built program against demo/servers.py, where the first review didn't:
- Runs that overlap while the account changes: two teams, a team and a rollback, a pause and a resume.
- Empty, misspelled and misplaced options. Odd URLs and tokens, and TLS with and without a trusted root.
- Rate limits, a hung issuer, and replies that were 204, chunked, or followed by a closed connection.
- Signals between creating and storing a key, closed outputs, and a log that went unread for 25 s.
- Key values of 3 MB or with control characters, which were stored exactly, and 35 odd inventories,
  for where each message puts the mistake.
- 80,000 consumers with as many unknown callers and unlisted consumers, and 10,000 refusals in a
  rollback (14 s). 20,000 accounts named at once (11 s).

### Bug: a team's run moves another team's program off a live key, if another run has just served it
**Input.** billing has web (low, shop) and feed (medium, data). k2 is replacing k1, and both are
stored. web has k2 but hasn't used it, and feed is assigned a dead key.
1. `--owner shop advance` starts. Its assignment of feed gets one 429, with `Retry-After: 2`.
2. In those two seconds web uses k2, `--owner data advance` gives k2 to feed, and feed uses it.

**Right answer.** feed keeps k2. TICKET.md and rule 13 in NOTES.md say that a team's run never moves
another team's program off a live key, and README.md says that runs may overlap. The servers kept to
API.md. Nobody made a request, so NOTES.md's limit on a run that's under way doesn't apply.

**What it did.** shop's run logged "gave k1 to feed" and left it there. Both runs exited with 0.
- It needs no failed call. With 100 consumers like feed, and 20 to 60 ms for each call, one try in five
  had shop's run move three of them from k2 to k1. That time, data's run gave them k2 again.
- It's worse with a rollback. Make feed low, and run `rollback billing` in step 2, which gives feed k1.
  shop's run then gives feed the withdrawn k2, sees the rollback, and leaves feed on k2. Both exit with
  0, and feed stays there until a run for data or for everyone. NOTES.md's limit allows that last
  step, but README.md says that the rollback then takes the key back.

### For the owner to decide
The documents allow each of these, or it needs a server that breaks API.md. I saw each one, and the
worst come first. The numbers go on from the first review's, and billing is as it was there.

10. **A pause can exit with 0 and not keep the old key.** In each case the rotation was ready to end,
    and k1 was revoked. Should a revocation look at the pause again just before it's sent?
    - `pause` finished while an `advance` waited for the issuer's reading. That run sent the revocation
      5 s later.
    - A `resume` lifted a pause, but its reply was lost. Somebody paused again, and the retry lifted
      that pause too.
    - The server answered 200 to the pause but didn't keep it, against API.md. `pause` itself logged
      "paused" and then "revoked k1". Should it check that the pause shows?
11. **`start` is forgotten if a person has made a second key.** It exits with 1, and says to revoke all
    but one by hand. Once the spare is gone, `advance` exits with 0 and leaves k1 until it's due, 85
    days later. Should it say that `start` has to be run again?
12. **`start` can wait a year behind a rollback, with exit 0.** billing also has a yearly job, which
    never had k2. After `rollback`, `resume` and `start`, everyone was back on k1, and 300 days later
    nothing had replaced it. No report mentions the request. Should it need attention, as in a pause?
13. **A run may never end if another tool keeps undoing it.** 300 low consumers are each put back on k1
    every 5 s, and each call takes 30 ms. `advance` made 5,797 calls and printed no report before I
    killed it at three minutes. Should a run give one consumer the same key only once?
14. **A hung issuer delays the recording of pauses.** It costs 43 s for every 8 accounts, so `pause` on
    17 accounts paused the last after 84 s. Should all the requests be recorded first?
15. **A rate limit fails accounts and loses keys.** With the configuration server allowing 20 calls a
    second, `advance` on 60 accounts of 40 consumers failed over half of them, and lost two new keys
    (exit 3). `Retry-After: 1` was little help. One `Retry-After: 60` on a store loses its key at once,
    though there are 10 minutes to store it. Should a store wait longer, and a run pace itself?
16. **One use of the new key opens the next level.** If web and feed use k2 at once, a single run gives
    it to pay too, in under a second, so there's no time to pause. pay also got k2 in a run that marked
    web for using k1 two seconds earlier. Should a level have to hold for a while first?
