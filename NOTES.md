# Notes

## Open questions
- **What do the two servers' APIs look like?** SPEC.md gives none, so API.md sets out the ones that
  the command speaks. It relies on the issuer refusing a third key, and on the configuration server
  having a write that succeeds only once.
- **Does an unknown caller of the *new* key "remain"?** Revoking the old key wouldn't hurt it. But a
  revocation can't be undone, so an unknown caller of either key holds it up, until it's added to
  the inventory or falls silent.
- **How long is "silent"?** At least 8 days, so that even a weekly job that nobody listed shows up.
- **What about a second key that a person made?** It's never revoked. The account is reported, and
  isn't rotated until a person frees a place.

## Rules that must always hold
1. My old key is revoked only after every known consumer has used the new one, and no unknown caller
   remains.
2. My weekly job isn't cut off between runs: a key that anyone used in the last 8 days is never
   revoked.
3. An account never has more than two live keys.
4. Key values never appear in reports or logs.
5. While the old key works, my program gets the new one only after every less risky one has used it.
6. A key that was lost in an unanswered call is cleared, but never one that a consumer has or uses.
7. When a rotation waits, the report says who or what it's waiting for.
