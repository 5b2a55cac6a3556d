# Reviews

## 2027-01-08, of 9ee57f6

**No bug was found.** I ran the built program against demo/servers.py, with faults added, and tried:
- Odd names, key ids, times and extra fields. Inventories that were cut short, doubled, mistaken,
  linked or piped in. Huge numbers of days, and a full disk for the report and for the log.
- Replies that were dropped, cut short, slow, redirected or refused, or that echoed a key's value.
- 150 random histories (6,732 runs, 885 revocations) of every command, two teams, failed writes and
  changes by hand. The servers checked each assignment and revocation, and every rotation ended.
- 60 rotations with three runs at once, one of them killed each time. Nobody was cut off.
- 10,000 accounts (`advance` took 37 s), and 500,000 consumers in one account (`status` took 11 s).

### For the owner to decide
README.md, NOTES.md or a claim allows each of these, but it could hurt a user. I saw each one, and
the worst come first. Unless it says otherwise, billing has web (low, shop), feed (low, data) and pay
(critical, shop), and k2 is replacing k1.

1. **A rotation can stall for good with exit 0.** Should a long wait need attention?
   - After `start billing`, only data runs `advance`. 60 days later k1 is still live, and `status`
     exits with 0 for shop, for data and without `--owner`. It shows pay as waiting its turn. A
     consumer with no `owner` does the same when only teams run `advance`.
   - Another tool puts a daily consumer back on k1 each day, before it runs. 40 daily runs each gave
     it k2 with a new deadline, and exited with 0.
2. **One consumer's failed call stops a whole rollback.** The configuration server answers 500 for pay
   alone. `rollback` and the next `advance` both stop there with exit 3, and web and feed keep the
   withdrawn key. If pay is on a dead key, it stops data's run too. Should the others still be moved?
3. **A rollback can be undone with exit 0.** `rollback` runs while another run is revoking k1. It gives
   everyone k1, which is then revoked, and the other run gives everyone the withdrawn k2. Both exit
   with 0, and so does the `status` that README.md advises, whose summary does say that k2 was
   withdrawn. Should a withdrawn key that's left as the only one need attention?
4. **An unknown caller that was reported can be cut off.** 10.0.0.9, say a monthly job, uses k1 once
   and is marked. Ten days after that use, `advance` revokes k1 and exits with 0. Should a person
   have to dismiss it first?
5. **`start` can succeed and leave a leaked key alone.** k2 leaks late in its rotation. `start billing`
   revokes k1, exits with 0, and leaves k2 as the only key until it's due. Only the log says that a
   rotation was under way. Should it replace k2 too, or exit with 1?
6. **A consumer that's down isn't reported while a new key is unstored.** k1 was never stored, and pay
   is assigned a dead key, so `status` marks pay and exits with 1. Once k2 is created and lost,
   `advance` doesn't name pay, and exits with 0. That usually lasts until the next run. But if feed
   has used k2, it's never cleared, and shop's run still exited with 0 after 30 days. Should pay be
   marked in every phase?
7. **A rollback that failed is forgotten.** If the issuer is down, or k1 was never stored (as in any
   first rotation), `rollback` only pauses and exits with 3. Later runs exit with 0 and leave web and
   feed on k2. Should the request be kept, or a rotation warn that it can't be rolled back?
8. **Removing the withdrawn key's record stops its rollback.** If a person deletes k2 from the
   configuration server while consumers have it, `advance` marks them but doesn't give them k1, which
   is live and stored. Another `rollback` exits with 3. Should they still be moved back?
9. **Late usage doesn't hold everything up.** With usage 4 days behind, pay was given k2, though web or
   feed could have gone back since (exit 1). With usage 5.9 hours behind, k1 was revoked, though
   anyone could have returned to it in those hours. Are both acceptable?
