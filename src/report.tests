import ./inventory { Cadence }
import ./output { as_json, as_text, exit_code }
import ./samples {
  all_back, all_switched, assign, before_rotation, days_ago, for_payments, now, use_key,
  with_new_key, with_unstored_key, with_withdrawn_key,
}
import ./snapshot { Fate }
import ./wording { shown }

fn printed(seen: Snapshot) -> List<Text> {
  text = as_text([of_snapshot("billing", seen)])
  text.lines().map(each_line => "{each_line}")
}

test "a consumer whose key is dead needs attention" {
  var seen = before_rotation()
  assign(edit seen, "docs", "k0", now)
  expect printed(seen) == [
    "billing: k1 is the only live key, and is due for rotation at 2027-01-30T00:00:00Z (needs attention)",
    "  ! docs (low) has no live key on the configuration server",
    "  advance will create a key to replace k1",
  ]
}

test "a key that wasn't stored needs attention only if it's in use" {
  var seen = with_unstored_key()
  expect printed(seen) == [
    "billing: k2 was created but not stored, and counts as lost from 2027-01-30T00:10:00Z",
    "  k2 has no recorded use",
    "  advance will write off k2 as lost",
  ]

  use_key(edit seen, "docs", "k2", now)
  expect printed(seen) == [
    "billing: k2 is in use, but the configuration server lacks its value (needs attention)",
    "  ! docs (low) used k2 at 2027-03-01T00:00:00Z, so it can't be cleared",
    "  k2 was last used by docs at 2027-03-01T00:00:00Z",
  ]
}

test "everyone who keeps a key that wasn't stored from being cleared is named" {
  var seen = with_unstored_key()
  assign(edit seen, "invoices", "k2", now)
  for caller in ["docs", "10.0.0.9"] { use_key(edit seen, caller, "k2", now) }
  expect of_snapshot("billing", seen).holdups.map(held => held.reason.name)
    == ["has_unstored_key", "used_unstored_key", "used_unstored_key"]
  expect printed(seen)[1..4] == [
    "  ! invoices (medium) has k2 on the configuration server, so it can't be cleared",
    "  ! docs (low) used k2 at 2027-03-01T00:00:00Z, so it can't be cleared",
    "  ! 10.0.0.9 used k2 at 2027-03-01T00:00:00Z, so it can't be cleared",
  ]
}

test "a second key that a person made is reported with the use of both" {
  var seen = all_switched()
  seen.issued.keys[1].label = none
  report = of_snapshot("billing", seen)
  expect report.phase is :unmanaged and report.notes.size == 2 and exit_code([report]) == 1
}

test "stale usage is given as the reason for waiting" {
  var seen = all_switched()
  seen.now += 7h
  expect printed(seen) == [
    "billing: replacing k1 with k2, 4 of 4 switched (needs attention)",
    "  k1 stays live until at least 2027-03-01T00:00:00Z",
    "  nothing can be revoked, since the issuer's usage stops at 2027-03-01T00:00:00Z",
  ]
}

test "a rotation that only waits for its new key to age says until when" {
  var seen = all_switched()
  seen.issued.keys[1].created_at = now - 24h
  expect printed(seen) == [
    "billing: replacing k1 with k2, 4 of 4 switched",
    "  k1 stays live until at least 2027-03-08T00:00:00Z",
  ]
}

test "a wait that's over by our clock, but not by the issuer's usage, says so" {
  var seen = each(all_switched(), with_unstored_key())
  seen.issued.keys[1].created_at = if stage.of(seen) is :rotating(_) {
    days_ago(8)
  } else {
    now - 1h
  }

  seen.issued.usage_through = now - 5h
  expect printed(seen)
    .has("  it waits for the issuer's usage, which has only reached 2027-02-28T19:00:00Z")
}

test "a pause is reported in any stage, and needs attention once it's over 14 days old" {
  var seen =
    each(before_rotation(), with_unstored_key(), with_new_key(), all_switched(), all_back())
  seen.configured.paused_since = days_ago(14)
  expect printed(seen)[0].ends_with(" (paused since 2027-02-15T00:00:00Z)")

  seen.now += 1s
  expect printed(seen)[0].ends_with(" (paused since 2027-02-15T00:00:00Z) (needs attention)")
  expect printed(seen).has("  the pause is over 14 days old")
}

test "a pause needs attention while a key that start asked to replace is live" {
  var seen = before_rotation()
  seen.configured.replace = "k1"
  expect not of_snapshot("billing", seen).needs_attention

  seen.configured.paused_since = now
  expect of_snapshot("billing", seen).needs_attention
  expect printed(seen)[1..] == ["  start asked for k1 to be replaced, which the pause holds up"]

  seen.configured.replace = "k0"
  expect not of_snapshot("billing", seen).needs_attention
}

test "a rollback's report swaps the keys' roles, and says how many are back and when it can end" {
  var seen = all_back()
  assign(edit seen, "checkout", "k2", now)
  assign(edit seen, "docs", "k1", now)
  use_key(edit seen, "invoices", "k2", days_ago(7))
  use_key(edit seen, "preview", "k2", days_ago(2))
  expect printed(seen) == [
    "billing: rolling back from k2 to k1, 2 of 4 back (needs attention)",
    "  ! preview (low) has used the old key, but was still using the new one at 2027-02-27T00:00:00Z",
    "  ! checkout (critical, payments) still has the withdrawn key on the configuration server",
    "  - docs (low) has the old key, and should switch by 2027-03-02T02:00:00Z",
    "  - invoices (medium) has switched, and last used the new key at 2027-02-22T00:00:00Z",
    "  k2 stays live until at least 2027-03-07T00:00:00Z",
    "  advance will give k1 to checkout",
  ]
  expect of_snapshot("billing", seen).holdups.map(held => held.reason.name)
    == ["still_on_new_key", "still_on_new_key", "switching", "recently_switched"]
}

test "a rollback that only waits for its request to age says until when" {
  var seen = all_back()
  seen.configured.withdrawn["k2"] = days_ago(1)
  expect printed(seen) == [
    "billing: rolling back from k2 to k1, 4 of 4 back",
    "  k2 stays live until at least 2027-03-08T00:00:00Z",
  ]
}

type Hours = Int where 0 <= it <= 12

// Each wait ends within 6 hours of now, on either side, and usage is up to 12 hours behind.
test "a report gives a next step, a time that's still to come, or late usage" (
  is_stored: Bool,
  created: Hours,
  used: Hours,
  lag: Hours,
) {
  var seen = if is_stored { all_switched() } else { with_unstored_key() }
  wait = if is_stored { 24h * 8 } else { 10m }
  var ends_at = now + 1h * (created - 6)
  seen.issued.keys[1].created_at = ends_at - wait
  seen.issued.usage_through = now - 1h * lag
  if is_stored {
    silent_at = now + 1h * (used - 6)
    (caller, key_id) = each(("docs", "k1"), ("10.0.0.9", "k1"), ("10.0.0.9", "k2"))
    seen.issued.keys[0].last_used.clear()
    use_key(edit seen, caller, key_id, silent_at - wait)
    ends_at = max(ends_at, silent_at)
  }

  text = printed(seen).join("\n")
  expect text.contains(shown(ends_at))
  if ends_at <= now {
    expect text.contains("advance will") != text.contains("the issuer's usage")
  }
}

type Minutes = Int where 0 <= it <= 60 * 24 * 800

// Unless it asks for a person, a rotation has an end that no later use of the old key can put off.
test "once an allowance and a quiet period have passed, a rotation ends or needs attention" (
  runs: Cadence,
  extra: Minutes,
  old_key_silence: Minutes,
  new_key_silence: Minutes,
) {
  var seen = all_switched()
  seen.account.consumers.retain((name, _) => name == "docs")
  seen.account.consumers["docs"].runs = runs
  for edit key in seen.issued.keys { key.last_used.clear() }

  given = now - seen.account.quiet_period() - runs.allowance - 1m * extra
  seen.issued.keys[1].created_at = given
  assign(edit seen, "docs", "k2", given)
  use_key(edit seen, "docs", "k1", now - 1m * old_key_silence)
  use_key(edit seen, "docs", "k2", now - 1m * new_key_silence)
  expect of_snapshot("billing", seen).needs_attention != (plan.next_step(seen) == :retire("k1"))
}

test "once an allowance and a quiet period have passed, a rollback ends or needs attention" (
  runs: Cadence,
  extra: Minutes,
  old_key_silence: Minutes,
  new_key_silence: Minutes,
) {
  var seen = all_back()
  seen.account.consumers.retain((name, _) => name == "docs")
  seen.account.consumers["docs"].runs = runs
  for edit key in seen.issued.keys { key.last_used.clear() }

  given = now - seen.account.quiet_period() - runs.allowance - 1m * extra
  seen.issued.keys[1].created_at = given - 24h
  seen.configured.withdrawn["k2"] = given
  assign(edit seen, "docs", "k1", given)
  use_key(edit seen, "docs", "k1", now - 1m * old_key_silence)
  use_key(edit seen, "docs", "k2", now - 1m * new_key_silence)
  expect of_snapshot("billing", seen).needs_attention != (plan.next_step(seen) == :discard("k2"))
}

test "a consumer that only one of the inventory and the configuration server has needs attention" {
  var seen = all_switched()
  _ = seen.configured.consumers.swap_remove("docs")
  assign(edit seen, "year-end", "k1", now)
  expect printed(seen)[1..3] == [
    "  ! year-end isn't in the inventory, and has k1 on the configuration server",
    "  ! docs (low) has no live key on the configuration server",
  ]
  report = of_snapshot("billing", seen)
  expect report.holdups.map(held => held.reason.name) == ["unlisted", "no_live_key"]
  expect exit_code([report]) == 1
}

test "a caller's name can't add a line or control the terminal" {
  var seen = all_switched()
  use_key(edit seen, "a\nb\u{1b}[2J", "k1", now)
  expect printed(seen)[1]
    == "  ! a?b?[2J isn't in the inventory, and used k1 at 2027-03-01T00:00:00Z"
}

type Holder = checkout | docs | ghost
type Place = assignment(Holder) | record(Fate) | request | pause | withdrawal

test "an id that only the configuration server has is never printed, in any stage" (
  places: List<Place>,
) {
  var seen =
    each(before_rotation(), with_unstored_key(), with_new_key(), all_switched(), all_back())
  if each(false, true) {
    for edit key in seen.issued.keys { key.label = none }
  }

  for place in places {
    match place {
      :assignment(holder) => assign(edit seen, holder.name, "s3cr3t", now)
      :record(fate) => seen.configured.keys["s3cr3t"] = fate
      :request => seen.configured.replace = "s3cr3t"
      :withdrawal => seen.configured.withdrawn["s3cr3t"] = now
      :pause => seen.configured.paused_since = now
    }
  }

  report = of_snapshot("billing", seen)
  expect not (as_text([report]) + as_json([report])).contains("s3cr3t")
}

test "any snapshot can be reported" (seen: Snapshot) {
  expect printed(seen)[0].starts_with("billing: ")
}

// ## One team

const waits_for_one = "  it waits for 1 consumer of other teams, which status lists without --owner"

test "a team's report counts and lists its own consumers, and says that it waits for others" {
  expect printed(for_payments(with_new_key())) == [
    "billing: replacing k1 with k2, 0 of 2 switched (needs attention)",
    "  ! preview (low, payments) hasn't been given the new key, though its turn has come and the key is over 14 days old",
    "  - checkout (critical, payments) waits its turn for the new key",
    "  it waits for 2 consumers of other teams, which status lists without --owner",
    "  k1 stays live until at least 2027-02-07T00:00:00Z",
    "  advance will give k2 to preview",
  ]
}

test "a rollback that's stuck on another team says so, and doesn't need attention" {
  var seen = for_payments(all_back())
  assign(edit seen, each("invoices", "docs"), "k2", now)
  expect printed(seen) == [
    "billing: rolling back from k2 to k1, 2 of 2 back",
    waits_for_one,
    "  k2 stays live until at least 2027-03-01T00:00:00Z",
  ]
}

test "another team's consumer that both has and has used an unstored key is counted once" {
  var seen = for_payments(with_unstored_key())
  assign(edit seen, "invoices", "k2", now)
  use_key(edit seen, "invoices", "k2", now)
  expect printed(seen) == [
    "billing: k2 is in use, but the configuration server lacks its value",
    waits_for_one,
    "  k2 was last used by invoices at 2027-03-01T00:00:00Z",
  ]
}

test "a setback of another team's consumer is only a note" {
  var seen = for_payments(before_rotation())
  seen.account.rotate_after_days = 121
  assign(edit seen, "invoices", "k0", now)
  seen.setbacks["invoices"] = :refused(403)
  expect printed(seen) == [
    "billing: k1 is the only live key, and is due for rotation at 2027-03-02T00:00:00Z",
    "  the configuration server refused a live key to 1 consumer of other teams",
  ]

  seen.setbacks["docs"] = :call_failed(500)
  expect printed(seen)[1..] == [
    "  the configuration server refused a live key to 1 consumer of other teams",
    "  a call failed to give a live key to 1 consumer of other teams",
  ]
}

test "other teams' setbacks are counted by kind, whatever their statuses, in the order they came" {
  var seen = for_payments(before_rotation())
  seen.account.consumers["preview"].owner = "web"
  seen.setbacks["docs"] = :call_failed(none)
  seen.setbacks["invoices"] = :refused(403)
  seen.setbacks["preview"] = :call_failed(500)
  expect printed(seen)[1..3] == [
    "  a call failed to give a live key to 2 consumers of other teams",
    "  the configuration server refused a live key to 1 consumer of other teams",
  ]
}

test "what could be anyone's needs every team's attention" {
  var seen = for_payments(all_switched())
  expect not of_snapshot("billing", seen).needs_attention
  match each(0..5) {
    0 => use_key(edit seen, "10.0.0.9", "k1", now)
    1 => assign(edit seen, "ghost", "k1", now)
    2 => seen.configured.paused_since = days_ago(15)
    3 => seen.now += 7h
    else => seen.issued.keys[1].label = none
  }

  expect of_snapshot("billing", seen).needs_attention
}

type KeyId = k0 | k1 | k2
type Age = Int where 0 <= it <= 10
type Event = given(Holder, KeyId, Age) | used(Holder, KeyId, Age)

test "in any stage, a team's holdups are the whole account's, less other teams' consumers" (
  events: List<Event>,
) {
  var seen = for_payments(
    each(before_rotation(), with_unstored_key(), all_switched(), with_withdrawn_key(), all_back())
  )
  for event in events {
    match event {
      :given(holder, key, age) => assign(edit seen, holder.name, key.name, days_ago(age))
      :used(holder, key, age) => if seen.is_live(key.name) {
        use_key(edit seen, holder.name, key.name, days_ago(age))
      }
    }
  }

  report = of_snapshot("billing", seen)
  whole = of_snapshot("billing", Snapshot { ..seen, team: none })
  kept = whole.holdups.filter(held => held.name is not "invoices" | "docs")
  expect report.phase == whole.phase and report.holdups == kept
  expect report.needs_attention == kept.any(held => held.needs_attention)
  expect report.notes.any(note => note.contains("of other teams"))
    == (kept != whole.holdups and whole.phase is not :settled)
}
