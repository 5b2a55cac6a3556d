// Finds who an account is waiting for, and why.
import ./inventory { Consumer }
import ./plan
import ./rules
import ./snapshot { Key, Setback, Snapshot }
import ./stage { Pair, Stage }

// Consumers move to the new key in a rotation, and to the old one in a rollback.
pub table Role | word: Str {
  old_key      | "old"
  new_key      | "new"
}

pub fn Role.other(self) -> Role {
  if self is :old_key { :new_key } else { :old_key }
}

fn Role.key_in(self, pair: Pair) -> read Key {
  if self is :old_key { pair.old_key } else { pair.new_key }
}

pub type Reason =
  | queued                            // It hasn't been given the new key.
  | not_given                         // Its turn has come, but no run has served it in good time.
  | has_withdrawn_key                 // A rollback hasn't given it the old key yet.
  | switching(to: Role, due: Moment)  // It has that key, but may not have run since.
  | overdue(to: Role, due: Moment)
  | still_on(from: Role, used: Moment)  // It has used the other key, but went back or let go late.
  | recently_switched(from: Role, used: Moment)
  | no_live_key
  | setback(Setback)
  | unknown_caller(key_id: Text, used: Moment)
  | unlisted(live_key_id: Text?)  // Only the configuration server knows it.
  | has_unstored_key(key_id: Text)
  | used_unstored_key(key_id: Text, used: Moment)

// Time alone mends the others.
pub table needs_attention(reason: Reason) -> Bool {
  :queued or :switching(_, _) or :recently_switched(_, _) => false
  :overdue(_, _) or :still_on(_, _) or :no_live_key       => true
  :has_withdrawn_key or :not_given                        => true
  :unknown_caller(_, _) or :unlisted(_) or :setback(_)    => true
  :has_unstored_key(_) or :used_unstored_key(_, _)        => true
}

pub data Holdup { name: Text, reason: Reason }

pub fn of_stage(seen: Snapshot, current: Stage) -> List<Holdup> {
  proved require if current is :rolling_back(pair, _) { pair.old_key.id != pair.new_key.id }

  match current {
    :single(key) => of_single(seen, key)
    :unstored(pair) => of_unstored(seen, pair.new_key)
    :rotating(pair) => of(seen, pair)
    :rolling_back(pair, _) => of_rollback(seen, pair)
    :unmanaged => []
  }
}

// Those who lack the only live key.
fn of_single(seen: Snapshot, key: Key) -> List<Holdup> {
  seen.account.consumers.filter_map((name, _) => {
    if seen.is_assigned(name, key) { return none }
    Holdup { name, reason: :no_live_key }
  })
}

// Those who keep a rotation's old key from being revoked.
pub fn of(seen: Snapshot, pair: Pair) -> List<Holdup> {
  // Every unknown caller is named, with each key that it used and when.
  claim every key in [pair.old_key, pair.new_key] {
    every name, used in key.last_used {
      if rules.is_unknown_caller(seen, key, name) {
        any holdup in result {
          holdup.name == name and holdup.reason == :unknown_caller(key.id, used)
        }
      }
    }
  }

  // Whoever holds up the rotation is named, and nobody else. Just those who are stuck are marked.
  claim every name: Text {
    if rules.holds_up(seen, pair.old_key, pair.new_key, name) {
      any holdup in result { holdup.name == name }
    }
  }

  claim every holdup in result {
    rules.holds_up(seen, pair.old_key, pair.new_key, holdup.name)
      and holdup.reason is not :setback(_)
      and needs_attention(holdup.reason)
        == rules.is_stuck(seen, pair.old_key, pair.new_key, holdup.name)
  }

  // Apart from stale usage and a new key's age, a rotation waits exactly when somebody is named.
  claim plan.is_finished(seen, pair)
    == (result.is_empty()
      and not seen.is_usage_stale()
      and seen.watched_until() - pair.new_key.created_at >= seen.account.quiet_period())

  quiet_period = seen.account.quiet_period()
  known_consumers(seen, pair, quiet_period)
    + unknown_callers(seen, pair.old_key, quiet_period)
    + unknown_callers(seen, pair.new_key, quiet_period)
    + unlisted_consumers(seen, pair.new_key)
}

// Once the new key is older than this, a turn that isn't taken may never be.
pub const max_days_to_give = 14

fn known_consumers(seen: Snapshot, pair: Pair, quiet_period: Duration) -> List<Holdup> {
  is_late = seen.now - pair.new_key.created_at > 24h * max_days_to_give
  left_waiting = if is_late { plan.whose_turn(seen, pair) } else { Set<Text>() }
  seen.account.consumers.filter_map((name, consumer) => {
    reason = try reason_for(seen, pair, :new_key, quiet_period, name, consumer)
    Holdup {
      name,
      reason: if reason is :queued and left_waiting.has(name) { :not_given } else { reason },
    }
  })
}

// The consumer is to move to the key that has this role, from the other one.
fn reason_for(
  seen: Snapshot,
  pair: Pair,
  to: Role,
  quiet_period: Duration,
  name: Str,
  consumer: Consumer,
) -> Reason? {
  from = to.other()
  source = from.key_in(pair)
  target = to.key_in(pair)
  assigned = seen.configured.consumers.get(name) else return :no_live_key
  if assigned.key_id != target.id {
    if assigned.key_id != source.id { return :no_live_key }
    return if from is :old_key { :queued } else { :has_withdrawn_key }
  }

  watched = seen.watched_until()
  due = assigned.since + consumer.runs.allowance
  used_source = source.last_used.get(name)
  has_late_use = used_source is some(at) and at > due and watched - at < quiet_period
  has_moved = stage.has_moved(seen, source, target, name)
  if not has_moved and not has_late_use and watched < due { return :switching(to, due) }
  if not stage.has_taken_up(seen, target, name) { return :overdue(to, due) }

  used = try used_source
  if not has_moved or has_late_use { return :still_on(from, used) }
  if watched - used < quiet_period { :recently_switched(from, used) } else { none }
}

fn unknown_callers(seen: Snapshot, key: Key, quiet_period: Duration) -> List<Holdup> {
  key.last_used.filter_map((name, used) => {
    if seen.account.consumers.has(name) or seen.watched_until() - used >= quiet_period {
      return none
    }

    Holdup { name, reason: :unknown_caller(key.id, used) }
  })
}

fn unlisted_consumers(seen: Snapshot, new_key: Key) -> List<Holdup> {
  seen.configured.consumers.filter_map((name, assigned) => {
    if seen.account.consumers.has(name) or assigned.key_id == new_key.id { return none }

    // An id that the issuer doesn't list could be a key's value, pasted in the wrong place.
    live_key_id: Text? = if seen.is_live(assigned.key_id) { assigned.key_id } else { none }
    Holdup { name, reason: :unlisted(live_key_id) }
  })
}

// Those who keep a withdrawn key from being revoked.
pub fn of_rollback(seen: Snapshot, pair: Pair) -> List<Holdup> {
  proved require pair.old_key.id != pair.new_key.id

  // Whoever holds up the rollback is named, and nobody else. Just those who are stuck are marked.
  claim every name: Text {
    if rules.holds_up_rollback(seen, pair.old_key, pair.new_key, name) {
      any holdup in result { holdup.name == name }
    }
  }

  claim every holdup in result {
    rules.holds_up_rollback(seen, pair.old_key, pair.new_key, holdup.name)
      and holdup.reason is not :setback(_)
      and needs_attention(holdup.reason)
        == rules.is_stuck_in_rollback(seen, pair.old_key, pair.new_key, holdup.name)
  }

  // Apart from stale usage and the request's age, a rollback waits exactly when somebody is named.
  claim if seen.configured.withdrawn.get(pair.new_key.id) is some(requested) {
    plan.is_rolled_back(seen, pair, requested)
      == (result.is_empty()
        and not seen.is_usage_stale()
        and seen.watched_until() - requested >= seen.account.quiet_period())
  }

  quiet_period = seen.account.quiet_period()
  known = seen.account.consumers.filter_map((name, consumer) => {
    Holdup { name, reason: try reason_in_rollback(seen, pair, quiet_period, name, consumer) }
  })

  unlisted = seen.configured.consumers.filter_map((name, assigned) => {
    if seen.account.consumers.has(name) or assigned.key_id != pair.new_key.id { return none }
    Holdup { name, reason: :unlisted(pair.new_key.id) }
  })

  found = known + unknown_callers(seen, pair.new_key, quiet_period) + unlisted
  prove if found.first() is some(holdup) {
    rules.holds_up_rollback(seen, pair.old_key, pair.new_key, holdup.name)
      and not rules.is_undone(seen, pair.old_key, pair.new_key)
  }

  found
}

fn reason_in_rollback(
  seen: Snapshot,
  pair: Pair,
  quiet_period: Duration,
  name: Str,
  consumer: Consumer,
) -> Reason? {
  proved require pair.old_key.id != pair.new_key.id and quiet_period == seen.account.quiet_period()
  proved require seen.account.consumers.get(name) is some(listed) and identical(listed, consumer)
  claim (result is not none) == rules.holds_up_rollback(seen, pair.old_key, pair.new_key, name)
  claim if result is some(reason) {
    reason is not :setback(_)
      and needs_attention(reason)
        == rules.is_stuck_in_rollback(seen, pair.old_key, pair.new_key, name)
  }

  if stage.is_back(seen, pair, name) and not pair.new_key.last_used.has(name) { return none }
  reason_for(seen, pair, :old_key, quiet_period, name, consumer)
}

// Those who keep a new key that wasn't stored from being cleared.
pub fn of_unstored(seen: Snapshot, key: Key) -> List<Holdup> {
  // Whoever may depend on the key is named and marked, and nobody else.
  claim every name: Text {
    if rules.may_depend_on(seen, key, name) {
      any holdup in result { holdup.name == name }
    }
  }

  claim every holdup in result {
    rules.may_depend_on(seen, key, holdup.name)
      and holdup.reason is :has_unstored_key(_) | :used_unstored_key(_, _)
  }

  holders = seen.configured.consumers.filter_map((name, assigned) => {
    if assigned.key_id != key.id { return none }
    Holdup { name, reason: :has_unstored_key(key.id) }
  })

  holders
    + key.last_used.map((name, used) => Holdup { name, reason: :used_unstored_key(key.id, used) })
}
