import ./samples { all_back, all_switched, assign, days_ago, now, use_key }

fn found_in(seen: Snapshot) -> List<(Text, Reason)> {
  found = match stage.of(seen) {
    :rotating(pair) => of(seen, pair)
    :rolling_back(pair, _) => of_rollback(seen, pair)
    else => panic("it has no two keys to move between")
  }

  found.map(holdup => (holdup.name, holdup.reason))
}

expect found_in(all_switched()).is_empty()

test "a weekly job isn't overdue until it has had the new key for 8 days" {
  var seen = all_switched()
  _ = seen.issued.keys[1].last_used.swap_remove("invoices")
  expect found_in(seen) == [("invoices", :overdue(:new_key, now))]

  assign(edit seen, "invoices", "k2", days_ago(8) + 1s)
  seen.now += 1h  // A run in this hour wouldn't have been counted yet.
  expect found_in(seen) == [("invoices", :switching(:new_key, now + 1s))]
}

test "a use from before a consumer was last given the new key isn't a switch" {
  var seen = all_switched()
  assign(edit seen, "checkout", "k2", now - 1h + 1s)
  expect found_in(seen) == [("checkout", :switching(:new_key, now + 1s))]
  assign(edit seen, "checkout", "k2", now - 1h)
  expect found_in(seen) == [("checkout", :overdue(:new_key, now))]
}

test "a consumer that went back, or that runs on both keys, is told from one that has let go" {
  var seen = all_switched()
  use_key(edit seen, "checkout", "k1", now - 1m)
  expect found_in(seen) == [("checkout", :still_on(:old_key, now - 1m))]
  use_key(edit seen, "checkout", "k2", now)
  expect found_in(seen) == [("checkout", :still_on(:old_key, now - 1m))]
  use_key(edit seen, "checkout", "k1", now - 1h)
  expect found_in(seen) == [("checkout", :still_on(:old_key, now - 1h))]

  due = days_ago(8) + 1h
  use_key(edit seen, "checkout", "k1", due + 1s)
  expect found_in(seen) == [("checkout", :still_on(:old_key, due + 1s))]
  use_key(edit seen, "checkout", "k1", due)
  expect found_in(seen) == [("checkout", :recently_switched(:old_key, due))]
}

test "a late use of the old key is marked even if it's dated after the issuer's usage" {
  var seen = all_switched()
  seen.now += 5h
  assign(edit seen, "checkout", "k2", now + 1h)
  use_key(edit seen, "checkout", "k1", now + 3h)
  expect found_in(seen) == [("checkout", :overdue(:new_key, now + 2h))]
  use_key(edit seen, "checkout", "k2", now + each(2h, 4h))
  expect found_in(seen) == [("checkout", :still_on(:old_key, now + 3h))]
}

test "a turn that has come is marked once the new key is over 14 days old, by our clock alone" {
  var seen = all_switched()
  assign(edit seen, "checkout", "k1", days_ago(100))
  seen.issued.keys[1].created_at = days_ago(14)
  seen.issued.usage_through += each(0s, 24h)
  expect found_in(seen) == [("checkout", :queued)]

  seen.now += 1s
  expect found_in(seen) == [("checkout", :not_given)]
  assign(edit seen, "checkout", "k0", now)
  expect found_in(seen) == [("checkout", :no_live_key)]
}

test "consumers without the new key, and callers that aren't listed, are all named" {
  var seen = all_switched()
  assign(edit seen, "checkout", "k1", days_ago(100))
  assign(edit seen, "docs", "k0", days_ago(100))
  assign(edit seen, "year-end", "k1", days_ago(100))
  use_key(edit seen, "10.0.0.7", "k1", days_ago(7))
  use_key(edit seen, "10.0.0.8", "k1", days_ago(8))
  use_key(edit seen, "10.0.0.9", "k2", now)
  expect found_in(seen) == [
    ("checkout", :queued),
    ("docs", :no_live_key),
    ("10.0.0.7", :unknown_caller("k1", days_ago(7))),
    ("10.0.0.9", :unknown_caller("k2", now)),
    ("year-end", :unlisted("k1")),
  ]
}

test "an unknown caller is named for each key that it used, even if that's dated in the future" {
  var seen = all_switched()
  used = each(days_ago(8) + 1s, days_ago(-9000))
  for key_id in ["k1", "k2"] { use_key(edit seen, "10.0.0.9", key_id, used) }
  expect found_in(seen)
    == [("10.0.0.9", :unknown_caller("k1", used)), ("10.0.0.9", :unknown_caller("k2", used))]
}

test "having the new key on the configuration server doesn't make a caller known" {
  var seen = all_switched()
  assign(edit seen, "year-end", "k2", days_ago(20))
  expect found_in(seen).is_empty()
  use_key(edit seen, "year-end", "k2", now)
  expect found_in(seen) == [("year-end", :unknown_caller("k2", now))]
}

expect found_in(all_back()).is_empty()

test "a consumer that the rotation never reached is back without running" {
  var seen = all_back()
  for edit key in seen.issued.keys { key.last_used.retain((name, _) => name != "checkout") }
  made = seen.issued.keys[1].created_at
  assign(edit seen, "checkout", "k1", made - 1s)
  expect found_in(seen).is_empty()

  if each(false, true) {
    assign(edit seen, "checkout", "k1", made)
    expect found_in(seen) == [("checkout", :overdue(:old_key, made + 1h))]
  } else {
    use_key(edit seen, "checkout", "k2", days_ago(20))
    expect found_in(seen) == [("checkout", :overdue(:old_key, made - 1s + 1h))]
  }
}

test "a consumer isn't back until it has used the old key after the new one" {
  var seen = all_back()
  assign(edit seen, "checkout", "k1", days_ago(21))
  use_key(edit seen, "checkout", "k2", days_ago(20))
  use_key(edit seen, "checkout", "k1", days_ago(20) - each(1s, 0s))
  expect found_in(seen) == [("checkout", :still_on(:new_key, days_ago(20)))]
  use_key(edit seen, "checkout", "k1", days_ago(20) + 1s)
  expect found_in(seen).is_empty()
}

test "somebody who isn't in the inventory holds up a rollback only by the withdrawn key" {
  var seen = all_back()
  for key_id in ["k0", "k1", "k2"] { assign(edit seen, "has {key_id}", key_id, now) }
  for key_id in ["k1", "k2"] { use_key(edit seen, "used {key_id}", key_id, now) }
  use_key(edit seen, "fell silent", "k2", days_ago(8))
  expect found_in(seen) == [("used k2", :unknown_caller("k2", now)), ("has k2", :unlisted("k2"))]
}
