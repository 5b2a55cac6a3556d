// Snapshots for tests to start from.
import ./inventory { Account, Consumer }
import ./snapshot { Assignment, Configured, Issued, Key, Snapshot }

pub const now = Moment.from_seconds(1_803_859_200)  // 2027-03-01

pub fn days_ago(days: Int) -> Moment { now - 24h * days }

// Everyone has k1, which is due for rotation, and whose value isn't stored.
pub fn before_rotation() -> Snapshot {
  consumers = Map<Text, Consumer>.of_pairs([
    ("checkout", Consumer { risk: :critical, runs: :always, owner: "payments" }),
    ("preview", Consumer { risk: :low, runs: :always }),
    ("invoices", Consumer { risk: :medium, runs: :weekly }),
    ("docs", Consumer { risk: :low, runs: :daily }),
  ])
  assigned =
    Map.of(consumers.keys(), name => (name, Assignment { key_id: "k1", since: days_ago(120) }))
  first_key = Key { id: "k1", created_at: days_ago(120), last_used: Map() }
  Snapshot {
    account: Account { consumers },
    issued: Issued { keys: [first_key], usage_through: now },
    configured: Configured { keys: Map(), consumers: assigned },
    now,
  }
}

// k2 was created and stored 30 days ago, and nobody has it yet.
pub fn with_new_key() -> Snapshot {
  var seen = before_rotation()
  seen.issued.keys.push(Key {
    id: "k2",
    label: "keyturn replaces k1",
    created_at: days_ago(30),
    last_used: Map(),
  })

  seen.configured.keys["k2"] = :stored
  seen
}

pub fn with_unstored_key() -> Snapshot {
  var seen = with_new_key()
  seen.configured.keys.clear()
  seen
}

// The run is for payments, which has checkout and preview. finance has invoices. docs has no owner.
pub fn for_payments(take seen: Snapshot) -> Snapshot {
  seen.team = "payments"
  seen.account.consumers["preview"].owner = "payments"
  seen.account.consumers["invoices"].owner = "finance"
  seen
}

pub fn assign(edit seen: Snapshot, consumer: Str, key_id: Str, since: Moment) {
  seen.configured.consumers[consumer] = Assignment { key_id, since }
}

pub fn use_key(edit seen: Snapshot, caller: Str, key_id: Str, at: Moment) {
  edit key = seen.issued.keys.first_where(key => key.id == key_id) else panic("it isn't live")
  key.last_used[caller] = at
}

// The consumer left k1 for k2 exactly 8 days ago.
pub fn switch(edit seen: Snapshot, consumer: Str) {
  use_key(edit seen, consumer, "k1", days_ago(8))
  assign(edit seen, consumer, "k2", days_ago(8))
  use_key(edit seen, consumer, "k2", days_ago(1))
}

// All that's left is to revoke k1.
pub fn all_switched() -> Snapshot {
  var seen = with_new_key()
  for name in seen.account.consumers.keys() { switch(edit seen, name) }
  seen
}

// k2 was withdrawn just as everyone had switched, 8 days ago, and nobody has been moved back.
pub fn with_withdrawn_key() -> Snapshot {
  var seen = with_new_key()
  seen.configured.keys["k1"] = :stored
  seen.configured.withdrawn["k2"] = days_ago(8)
  for name in seen.account.consumers.keys() {
    assign(edit seen, name, "k2", days_ago(20))
    use_key(edit seen, name, "k2", days_ago(8))
  }

  seen
}

// All that's left is to revoke k2.
pub fn all_back() -> Snapshot {
  var seen = with_withdrawn_key()
  for name in seen.account.consumers.keys() {
    assign(edit seen, name, "k1", days_ago(8))
    use_key(edit seen, name, "k1", days_ago(1))
  }

  seen
}
