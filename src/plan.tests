import ./samples {
  all_back, all_switched, assign, before_rotation, days_ago, for_payments, now, switch, use_key,
  with_new_key, with_unstored_key, with_withdrawn_key,
}

test "a key is replaced when it's due, or sooner if a person asks" {
  var seen = before_rotation()
  seen.account.rotate_after_days = 120
  expect next_step(seen) == :create("k1")

  seen.now -= 1s
  expect next_step(seen) is none
  seen.configured.replace = "k0"
  expect next_step(seen) is none
  seen.configured.replace = "k1"
  expect next_step(seen) == :create("k1")
}

test "each level of risk waits until all below it have switched" {
  var seen = with_new_key()
  expect next_step(seen) == :assign("k2", ["preview", "docs"])

  switch(edit seen, "preview")
  assign(edit seen, "docs", "k2", days_ago(8))
  expect next_step(seen) is none
  switch(edit seen, "docs")
  expect next_step(seen) == :assign("k2", ["invoices"])
  switch(edit seen, "invoices")
  expect next_step(seen) == :assign("k2", ["checkout"])

  use_key(edit seen, "preview", "k1", now)  // It went back, so the new key may be bad.
  expect next_step(seen) is none
}

type KeyId = k1 | k2
type Event = given(KeyId) | used(KeyId) | minute_passes

// The test knows the true order of events, and the issuer only gives the minute of each use.
test "whatever a consumer did, the next level waits unless the last thing was to use the new key" (
  events: List<Event>,
) {
  var seen = with_new_key(), at = days_ago(1), is_on_new_key = false
  switch(edit seen, "docs")
  for event in [Event.given(:k2)] + events {
    at += 1s
    match event {
      :given(key) => if seen.configured.consumers["preview"].key_id != key.name {
        assign(edit seen, "preview", key.name, at)
        is_on_new_key = false
      }
      :used(key) => {
        use_key(edit seen, "preview", key.name, at.round_down(1m))
        is_on_new_key = key is :k2
      }
      :minute_passes => at += 1m
    }

    expect is_on_new_key or next_step(seen) != :assign("k2", ["invoices"])
  }

  // No history holds things up for good.
  assign(edit seen, "preview", "k2", at)
  use_key(edit seen, "preview", "k2", (at + 1m).round_down(1m))
  expect next_step(seen) == :assign("k2", ["invoices"])
}

test "a consumer with no live key gets the new one in its turn, and the old one before that" {
  var seen = with_new_key()
  seen.configured.keys["k1"] = :stored
  if each(false, true) { seen.issued.keys.reverse() }
  for name in seen.account.consumers.keys() { use_key(edit seen, name, "k1", now) }
  for name in ["preview", "checkout"] {
    _ = seen.configured.consumers.swap_remove(name)
    if each(false, true) { assign(edit seen, name, "k0", now) }
  }

  expect next_step(seen) == :assign("k1", ["checkout"])
  assign(edit seen, "checkout", "k1", now)
  expect next_step(seen) == :assign("k2", ["preview", "docs"])

  for name in ["preview", "docs"] { assign(edit seen, name, "k2", now) }
  expect next_step(seen) is none
}

test "a consumer that gets the new key out of turn goes first, and hastens nobody else" {
  var seen = with_new_key()
  if each(false, true) { seen.configured.keys["k1"] = :lost }
  assign(edit seen, "invoices", "k0", now)
  expect next_step(seen) == :assign("k2", ["invoices", "preview", "docs"])

  for name in ["invoices", "preview"] { switch(edit seen, name) }
  assign(edit seen, "docs", "k2", now)
  expect next_step(seen) is none
}

test "a consumer on a dead key gets the old one without waiting for a lost key to be cleared" {
  var seen = with_unstored_key()
  assign(edit seen, "checkout", "k0", now)
  expect next_step(seen) == :write_off("k2")
  seen.configured.keys["k1"] = :stored
  expect next_step(seen) == :assign("k1", ["checkout"])
}

test "the old key is retired after 8 silent days, however the keys are listed or dated" {
  var seen = all_switched()
  if each(false, true) { seen.issued.keys.reverse() }
  if each(false, true) {
    for edit key in seen.issued.keys { key.created_at = days_ago(30) }
  }

  use_key(edit seen, "10.0.0.9", each("k1", "k2"), days_ago(8))
  expect next_step(seen) == :retire("k1")
}

test "a use in the last 8 days keeps the old key, and so does one that's dated in the future" {
  var seen = all_switched()
  (caller, key_id) = each(("invoices", "k1"), ("10.0.0.9", "k1"), ("10.0.0.9", "k2"))
  use_key(edit seen, caller, key_id, each(days_ago(8) + 1s, days_ago(-9000)))
  expect next_step(seen) is none
}

test "a consumer that has never used the new key keeps the old one, however silent that is" {
  var seen = all_switched()
  _ = seen.issued.keys[1].last_used.swap_remove("invoices")
  expect next_step(seen) is none
}

test "a consumer that went back keeps the old key, however long ago that was" {
  var seen = all_switched()
  assign(edit seen, "invoices", "k2", days_ago(21))
  use_key(edit seen, "invoices", "k1", days_ago(20))
  use_key(edit seen, "invoices", "k2", days_ago(20) - each(1s, 0s))
  expect next_step(seen) is none
  use_key(edit seen, "invoices", "k2", days_ago(20) + 1s)
  expect next_step(seen) == :retire("k1")
}

test "silence from before the new key was created doesn't count" {
  var seen = all_switched()
  seen.issued.keys[1].created_at = days_ago(8)
  expect next_step(seen) == :retire("k1")
  seen.issued.keys[1].created_at += each(1s, 24h * 9000)
  expect next_step(seen) is none
}

test "the old key stays if the new one isn't stored, or if each key's label names the other" {
  var seen = all_switched()
  match each(0..3) {
    0 => seen.configured.keys.clear()
    1 => seen.configured.keys["k2"] = :lost
    else => seen.issued.keys[0].label = "keyturn replaces k2"
  }

  expect next_step(seen) is none
}

test "a new key that nobody took up isn't retired as if it were the old one" {
  var seen = with_new_key()
  seen.configured.keys["k1"] = :stored
  if each(false, true) { seen.issued.keys.reverse() }
  for name in seen.account.consumers.keys() { use_key(edit seen, name, "k1", now) }
  expect next_step(seen) == :assign("k2", ["preview", "docs"])
}

test "a consumer that only the configuration server knows keeps the old key" {
  var seen = all_switched()
  assign(edit seen, "year-end", "k1", days_ago(100))
  expect next_step(seen) is none
}

test "one clock that runs ahead doesn't make a key silent" {
  var seen = all_switched()
  use_key(edit seen, "invoices", "k1", days_ago(8) + 1h)
  if each(false, true) { seen.now += 2h } else { seen.issued.usage_through += 24h * 400 }
  expect next_step(seen) is none
}

test "silence in usage that's over six hours behind doesn't count" {
  var seen = all_switched()
  seen.now += 6h
  expect next_step(seen) == :retire("k1")
  seen.now += 1s
  expect next_step(seen) is none
}

test "an account is left alone if it has no key, or a second one that we didn't make" {
  var seen = all_switched()
  seen.issued.keys[1].label = each("", "made by hand", "keyturn replaces k0")
  expect next_step(seen) is none
  seen.issued.keys.clear()
  expect next_step(seen) is none
}

test "if a person revokes the old key early, everyone gets the new one at once" {
  var seen = with_new_key()
  switch(edit seen, "preview")
  _ = seen.issued.keys.remove(0)
  expect next_step(seen) == :assign("k2", ["checkout", "invoices", "docs"])
}

test "a key that isn't stored within ten minutes is written off, and only then revoked" {
  var seen = with_unstored_key()
  seen.issued.keys[1].created_at = now - 10m + 1s
  expect next_step(seen) is none
  seen.issued.keys[1].created_at = now - 10m
  expect next_step(seen) == :write_off("k2")
  seen.configured.keys["k2"] = :lost
  expect next_step(seen) == :clear("k2")
}

test "a key isn't written off until both clocks have passed its ten minutes" {
  var seen = with_unstored_key()
  seen.issued.keys[1].created_at = now - 10m
  match each(0..3) {
    0 => seen.now -= 1s
    1 => seen.issued.usage_through -= 1s
    else => seen.issued.keys[1].created_at = days_ago(-9000)
  }

  expect next_step(seen) is none
}

test "a key isn't cleared if somebody has it, has used it or made it by hand" {
  var seen = with_unstored_key()
  if each(false, true) { seen.configured.keys["k2"] = :lost }
  match each(0..3) {
    0 => assign(edit seen, "invoices", "k2", days_ago(1))
    1 => use_key(edit seen, "10.0.0.9", "k2", days_ago(20))
    else => seen.issued.keys[1].label = none
  }

  expect next_step(seen) is none
}

test "a pause keeps a key from being created, handed on or retired" {
  var seen = each(before_rotation(), with_new_key(), all_switched())
  seen.configured.replace = "k1"
  expect next_step(seen) is not none
  seen.configured.paused_since = each(now, days_ago(9000), days_ago(-9000))
  expect next_step(seen) is none
}

test "during a pause, a consumer with no live key is served as if its turn hadn't come" {
  var seen = with_new_key()
  seen.configured.paused_since = now
  assign(edit seen, "preview", "k0", now)
  _ = seen.configured.consumers.swap_remove("docs")
  expect next_step(seen) == :assign("k2", ["preview"])
  seen.configured.keys["k1"] = :stored
  expect next_step(seen) == :assign("k1", ["preview", "docs"])
}

test "a rollback gives the old key to all who lack it, riskiest first, paused or not" {
  var seen = with_withdrawn_key()
  if each(false, true) { seen.configured.paused_since = now }
  if each(false, true) { seen.issued.keys.reverse() }
  assign(edit seen, "docs", "k0", now)
  assign(edit seen, "ghost", "k2", now)
  _ = seen.configured.consumers.swap_remove("preview")
  expect next_step(seen) == :assign("k1", ["checkout", "invoices", "preview", "docs"])

  seen.setbacks["checkout"] = each(:refused(403), :call_failed(500))
  assign(edit seen, "preview", "k1", now)
  expect next_step(seen) == :assign("k1", ["invoices", "docs"])
}

test "a withdrawn key isn't handed out, nor the old one retired, even if that's no longer stored" {
  var seen = all_switched()
  seen.configured.withdrawn["k2"] = now
  if each(false, true) { assign(edit seen, "docs", each("k0", "k1"), now) }
  expect next_step(seen) is none
}

test "a withdrawn key is revoked after 8 silent days, whoever else has or uses the old one" {
  var seen = all_back()
  if each(false, true) { seen.configured.paused_since = now }
  if each(false, true) { seen.issued.keys.reverse() }
  use_key(edit seen, "10.0.0.9", "k1", now)
  use_key(edit seen, "10.0.0.9", "k2", days_ago(8))
  assign(edit seen, "ghost", each("k0", "k1"), now)
  expect next_step(seen) == :discard("k2")
}

test "any one thing that's missing keeps a withdrawn key live" {
  var seen = all_back()
  too_recent = each(days_ago(8) + 1s, days_ago(-9000))
  match each(0..9) {
    0 => seen.configured.withdrawn["k2"] = too_recent
    1 => use_key(edit seen, each("docs", "10.0.0.9"), "k2", too_recent)
    2 => assign(edit seen, "ghost", "k2", days_ago(100))
    3 => assign(edit seen, "docs", "k1", now)
    4 => seen.account.quiet_days = 9
    5 => seen.account.consumers["docs"].runs = :monthly
    6 => seen.now -= 1s
    7 => seen.issued.usage_through -= 1s
    else => seen.now += 6h + 1s
  }

  expect next_step(seen) is none
}

// ## One team

test "a team's run moves only consumers whose owner is exactly that team" {
  var seen = for_payments(with_new_key())
  expect next_step(seen) == :assign("k2", ["preview"])
  seen.account.consumers["docs"].owner = each("Payments", "payments ", "pay", "")
  expect next_step(seen) == :assign("k2", ["preview"])
  seen.account.consumers["docs"].owner = "payments"
  expect next_step(seen) == :assign("k2", ["preview", "docs"])
}

test "a team's consumer waits for less risky ones of other teams" {
  var seen = for_payments(with_new_key())
  switch(edit seen, "preview")
  for name in ["docs", "invoices"] {
    expect next_step(seen) is none
    switch(edit seen, name)
  }

  expect next_step(seen) == :assign("k2", ["checkout"])
}

test "a team's run revokes a key only once the other teams have finished with it too" {
  (finished, step, from, to) = each(
    (all_switched(), Step.retire("k1"), "k1", "k2"),
    (all_back(), Step.discard("k2"), "k2", "k1"),
  )
  var seen = for_payments(finished)
  expect next_step(seen) == step

  other = each("invoices", "docs")
  match each(0..4) {
    0 => assign(edit seen, other, from, days_ago(20))
    1 => assign(edit seen, other, to, now)
    2 => use_key(edit seen, other, from, days_ago(8) + 1s)
    else => seen.account.consumers[other].runs = :monthly
  }

  expect next_step(seen) is none
}

test "a team's run clears a lost key, unless another team has used it" {
  var seen = for_payments(with_unstored_key())
  expect next_step(seen) == :write_off("k2")
  use_key(edit seen, "invoices", "k2", now)
  expect next_step(seen) is none
}

test "in any stage, another team's consumer is served if it's on a dead key, and not if it has none" {
  var seen = for_payments(each(before_rotation(), with_unstored_key(), with_new_key(), all_back()))
  seen.configured.keys["k1"] = :stored
  if each(false, true) { seen.configured.paused_since = now }
  assign(edit seen, "invoices", "k0", now)
  expect next_step(seen) == :assign("k1", ["invoices"])

  _ = seen.configured.consumers.swap_remove("invoices")
  expect not (next_step(seen) is some(:assign(_, names)) and names.has("invoices"))
}

test "another team's consumer on a dead key gets the key that its own team would give it" {
  var seen = for_payments(with_new_key())
  if each(false, true) { seen.configured.keys["k1"] = :stored }
  assign(edit seen, "docs", "k0", now)
  expect next_step(seen) == :assign("k2", ["docs", "preview"])
}

test "a team's run rolls back just its own consumers, riskiest first" {
  expect next_step(for_payments(with_withdrawn_key())) == :assign("k1", ["checkout", "preview"])
}
