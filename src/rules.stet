// The rules in NOTES.md, as conditions on a snapshot. Only claims use them. They call nothing of
// the program's, so that a slip in the code can't also be a slip here.
import ./inventory { Cadence, Inventory, Risk }
import ./snapshot { Key, Snapshot }

// These are the account's two live keys, and their labels leave no doubt about which is the new
// one.
pub spec fn is_rotation(seen: Snapshot, old_key: Key, new_key: Key) -> Bool {
  [first, second] = seen.issued.keys else return false
  ((identical(first, old_key) and identical(second, new_key))
      or (identical(first, new_key) and identical(second, old_key)))
    and old_key.id != new_key.id
    and was_made_to_replace(new_key, old_key)
    and not was_made_to_replace(old_key, new_key)
}

// The new key's value is stored too, and it hasn't been withdrawn, so it can be handed out.
pub spec fn is_rolling_out(seen: Snapshot, old_key: Key, new_key: Key) -> Bool {
  is_rotation(seen, old_key, new_key)
    and seen.configured.keys.get(new_key.id) == :stored
    and not seen.configured.withdrawn.has(new_key.id)
}

pub spec fn is_rolling_back(seen: Snapshot, old_key: Key, new_key: Key) -> Bool {
  is_rotation(seen, old_key, new_key)
    and seen.configured.keys.get(new_key.id) == :stored
    and seen.configured.withdrawn.has(new_key.id)
}

pub spec fn is_paused(seen: Snapshot) -> Bool { seen.configured.paused_since is not none }

pub spec fn was_made_to_replace(key: Key, other: Key) -> Bool {
  key.label is some(label) and is_label_for(label, other)
}

pub spec fn is_label_for(label: Str, replaced: Key) -> Bool {
  label == "keyturn replaces {replaced.id}"
}

// The key that `start` is about: the only live one, or a rotation's old one.
pub spec fn is_outgoing(seen: Snapshot, key: Key) -> Bool {
  if seen.issued.keys is [only] { return identical(only, key) }
  any new_key in seen.issued.keys { is_rotation(seen, key, new_key) }
}

// The key that `rollback` is about: the new one of a rotation whose two keys are both stored.
pub spec fn may_withdraw(seen: Snapshot, new_key: Key) -> Bool {
  any old_key in seen.issued.keys {
    is_rotation(seen, old_key, new_key)
      and seen.configured.keys.get(old_key.id) == :stored
      and seen.configured.keys.get(new_key.id) == :stored
  }
}

// There's no pause, and the key to replace is the only live one. It's due, it was withdrawn, or a
// person has asked to replace it.
pub spec fn may_create(seen: Snapshot, replaced_id: Str) -> Bool {
  [key] = seen.issued.keys else return false
  key.id == replaced_id
    and not is_paused(seen)
    and (seen.now - key.created_at >= 24h * seen.account.rotate_after_days
      or seen.configured.withdrawn.has(key.id)
      or seen.configured.replace == key.id)
}

// The consumer is known, has had no setback, and lacks the key, whose value is stored. It's the
// only live key, or else it's the one of a rotation's two that the consumer should have. Another
// team's consumer also has to be on a dead key.
pub spec fn may_assign(seen: Snapshot, name: Str, key_id: Str) -> Bool {
  consumer = seen.account.consumers.get(name) else return false
  if seen.setbacks.has(name) { return false }
  if is_in_other_team(seen, name) and not is_on_dead_key(seen, name) { return false }
  if has_key(seen, name, key_id) or seen.configured.keys.get(key_id) != :stored { return false }

  match seen.issued.keys {
    [key] => key.id == key_id
    [first, second] => should_get(seen, first, second, name, consumer.risk, key_id)
      or should_get(seen, second, first, name, consumer.risk, key_id)
    else => false
  }
}

spec fn has_key(seen: Snapshot, name: Str, key_id: Str) -> Bool {
  seen.configured.consumers.get(name) is some(assignment) and assignment.key_id == key_id
}

// Either of a rotation's keys can be handed out if it's stored, unless it's a withdrawn new one.
pub spec fn has_key_to_give(seen: Snapshot, old_key: Key, new_key: Key) -> Bool {
  is_rolling_out(seen, old_key, new_key)
    or (is_rotation(seen, old_key, new_key) and seen.configured.keys.get(old_key.id) == :stored)
}

// A consumer gets the new key in its turn. Before that, it only gets a key if it has no live one.
// Nobody's turn comes during a pause, and in a rollback everyone gets the old key.
spec fn should_get(
  seen: Snapshot,
  old_key: Key,
  new_key: Key,
  name: Str,
  risk: Risk,
  key_id: Str,
) -> Bool {
  if not is_rotation(seen, old_key, new_key) { return false }
  if is_rolling_back(seen, old_key, new_key) { return key_id == old_key.id }

  is_new_stored = seen.configured.keys.get(new_key.id) == :stored
  if is_new_stored and not is_paused(seen) and all_below_have_moved(seen, old_key, new_key, risk) {
    return key_id == new_key.id
  }

  if has_key(seen, name, old_key.id) or has_key(seen, name, new_key.id) { return false }
  if not seen.configured.consumers.has(name) { return is_new_stored and key_id == old_key.id }
  if seen.configured.keys.get(old_key.id) == :stored {
    key_id == old_key.id
  } else {
    key_id == new_key.id
  }
}

pub spec fn all_below_have_moved(seen: Snapshot, old_key: Key, new_key: Key, risk: Risk) -> Bool {
  every name, other in seen.account.consumers {
    if is_less_risky(other.risk, risk) { has_moved(seen, old_key, new_key, name) }
  }
}

spec fn is_less_risky(risk: Risk, than: Risk) -> Bool {
  match than {
    :low => false
    :medium => risk is :low
    :high => risk is :low | :medium
    :critical => risk is not :critical
  }
}

// Nothing is recorded of the key, and both our clock and the issuer's usage are 10 minutes past its
// creation.
pub spec fn may_write_off(seen: Snapshot, key_id: Str) -> Bool {
  not seen.configured.keys.has(key_id) and any key in seen.issued.keys {
    key.id == key_id
      and is_unused_new_key(seen, key)
      and seen.now - key.created_at >= 10m
      and seen.issued.usage_through - key.created_at >= 10m
  }
}

// The key has been written off, and is still unused.
pub spec fn may_clear(seen: Snapshot, key_id: Str) -> Bool {
  seen.configured.keys.get(key_id) == :lost
    and any key in seen.issued.keys { key.id == key_id and is_unused_new_key(seen, key) }
}

// We made the key to replace one that's still live, and nobody has it or has ever used it.
spec fn is_unused_new_key(seen: Snapshot, key: Key) -> Bool {
  (any old_key in seen.issued.keys { is_rotation(seen, old_key, key) })
    and is_unused(seen, key)
    and usage_is_recent(seen)
}

spec fn is_unused(seen: Snapshot, key: Key) -> Bool {
  key.last_used.is_empty()
    and every _, assignment in seen.configured.consumers { assignment.key_id != key.id }
}

// The key is the old one of a rotation that isn't paused, and the new one has taken its place.
pub spec fn may_retire(seen: Snapshot, key_id: Str) -> Bool {
  if is_paused(seen) { return false }

  [first, second] = seen.issued.keys else return false
  (first.id == key_id and is_rolling_out(seen, first, second) and is_replaced(seen, first, second))
    or (second.id == key_id
      and is_rolling_out(seen, second, first)
      and is_replaced(seen, second, first))
}

pub spec fn is_replaced(seen: Snapshot, old_key: Key, new_key: Key) -> Bool {
  everyone_has_moved(seen, old_key, new_key)
    and is_long_past(seen, new_key.created_at)
    and is_silent(seen, old_key)
    and has_no_unknown_caller(seen, new_key)
    and usage_is_recent(seen)
}

spec fn everyone_has_moved(seen: Snapshot, old_key: Key, new_key: Key) -> Bool {
  (every name, _ in seen.account.consumers { has_moved(seen, old_key, new_key, name) })
    and every _, assignment in seen.configured.consumers { assignment.key_id == new_key.id }
}

// The consumer has the new key, and has used it since it was last given it. That was later than any
// use of the old one, since equal times don't show which came first.
pub spec fn has_moved(seen: Snapshot, old_key: Key, new_key: Key, name: Str) -> Bool {
  assignment = seen.configured.consumers.get(name) else return false
  used_new = new_key.last_used.get(name) else return false
  assignment.key_id == new_key.id
    and assignment.since <= used_new
    and if old_key.last_used.get(name) is some(used_old) { used_old < used_new }
}

// The key is the withdrawn one of a rollback, and the old one has taken its place again.
pub spec fn may_discard(seen: Snapshot, key_id: Str) -> Bool {
  [first, second] = seen.issued.keys else return false
  (second.id == key_id and is_rolling_back(seen, first, second) and is_undone(seen, first, second))
    or (first.id == key_id
      and is_rolling_back(seen, second, first)
      and is_undone(seen, second, first))
}

pub spec fn is_undone(seen: Snapshot, old_key: Key, new_key: Key) -> Bool {
  requested = seen.configured.withdrawn.get(new_key.id) else return false
  (every name, _ in seen.account.consumers { is_back(seen, old_key, new_key, name) })
    and (every _, assignment in seen.configured.consumers { assignment.key_id != new_key.id })
    and is_long_past(seen, requested)
    and is_silent(seen, new_key)
    and usage_is_recent(seen)
}

// The consumer has the old key. Either it has used that since it was last given it and after any
// use of the new one, or it has had it since before the new one was made and never used that.
spec fn is_back(seen: Snapshot, old_key: Key, new_key: Key, name: Str) -> Bool {
  assignment = seen.configured.consumers.get(name) else return false
  if assignment.key_id != old_key.id { return false }
  if assignment.since < new_key.created_at and not new_key.last_used.has(name) { return true }

  used_old = old_key.last_used.get(name) else return false
  assignment.since <= used_old
    and if new_key.last_used.get(name) is some(used_new) { used_new < used_old }
}

// This covers known and unknown callers alike.
spec fn is_silent(seen: Snapshot, key: Key) -> Bool {
  every _, used in key.last_used { is_long_past(seen, used) }
}

spec fn has_no_unknown_caller(seen: Snapshot, key: Key) -> Bool {
  every caller, used in key.last_used {
    seen.account.consumers.has(caller) or is_long_past(seen, used)
  }
}

// It has to be so by the issuer's clock and by ours.
spec fn is_long_past(seen: Snapshot, used: Moment) -> Bool {
  silence = min(seen.now, seen.issued.usage_through) - used
  silence >= 24h * 8
    and silence >= 24h * seen.account.quiet_days
    and every _, consumer in seen.account.consumers {
      silence > longest_gap(consumer.runs) and silence >= allowance(consumer.runs)
    }
}

spec fn allowance(runs: Cadence) -> Duration {
  longest_gap(runs) + if runs is :always | :hourly | :daily { 1h } else { 24h }
}

spec fn longest_gap(runs: Cadence) -> Duration {
  match runs {
    :always => 0s
    :hourly => 1h
    :daily => 25h
    :weekly => 24h * 7
    :monthly => 24h * 31
    :quarterly => 24h * 92
    :yearly => 24h * 366
  }
}

spec fn usage_is_recent(seen: Snapshot) -> Bool { seen.now - seen.issued.usage_through <= 6h }

// ## Teams

// The account is in the inventory, and the team, if there is one, has a consumer in it.
pub spec fn concerns(known: Inventory, team: Text?, name: Str) -> Bool {
  account = known.accounts.get(name) else return false
  team is none or any _, consumer in account.consumers { consumer.owner == team }
}

// The run is for one team, and this is a consumer with another owner, or with none.
pub spec fn is_in_other_team(seen: Snapshot, name: Str) -> Bool {
  team = seen.team else return false
  consumer = seen.account.consumers.get(name) else return false
  owner = consumer.owner else return true
  owner != team
}

// ## Who a rotation waits for

// The caller isn't in the inventory, and has used this key within the quiet period.
pub spec fn is_unknown_caller(seen: Snapshot, key: Key, name: Str) -> Bool {
  not seen.account.consumers.has(name) and has_used_lately(seen, key, name)
}

spec fn has_used_lately(seen: Snapshot, key: Key, name: Str) -> Bool {
  key.last_used.get(name) is some(used) and not is_long_past(seen, used)
}

pub spec fn holds_up(seen: Snapshot, old_key: Key, new_key: Key, name: Str) -> Bool {
  if seen.account.consumers.has(name) {
    return not has_moved(seen, old_key, new_key, name) or has_used_lately(seen, old_key, name)
  }

  is_unknown_caller(seen, old_key, name)
    or is_unknown_caller(seen, new_key, name)
    or (seen.configured.consumers.get(name) is some(had) and had.key_id != new_key.id)
}

pub spec fn holds_up_rollback(seen: Snapshot, old_key: Key, new_key: Key, name: Str) -> Bool {
  has_key(seen, name, new_key.id)
    or has_used_lately(seen, new_key, name)
    or (seen.account.consumers.has(name) and not is_back(seen, old_key, new_key, name))
}

// Such a consumer or caller keeps a key that wasn't stored from being cleared.
pub spec fn may_depend_on(seen: Snapshot, key: Key, name: Str) -> Bool {
  has_key(seen, name, key.id) or key.last_used.has(name)
}

// Of somebody who holds up a rotation: time alone won't mend it. They aren't in the inventory, have
// no live key, were left waiting, used the old key after their allowance, or are past it and
// haven't moved.
pub spec fn is_stuck(seen: Snapshot, old_key: Key, new_key: Key, name: Str) -> Bool {
  consumer = seen.account.consumers.get(name) else return true
  had = seen.configured.consumers.get(name) else return true
  if had.key_id != new_key.id {
    return had.key_id != old_key.id or is_left_waiting(seen, old_key, new_key, consumer.risk)
  }

  watched = min(seen.now, seen.issued.usage_through)
  due = had.since + allowance(consumer.runs)
  (old_key.last_used.get(name) is some(used) and used > due)
    or (watched >= due and not has_moved(seen, old_key, new_key, name))
}

// The new key is over 14 days old by our clock, and this level's turn has come.
spec fn is_left_waiting(seen: Snapshot, old_key: Key, new_key: Key, risk: Risk) -> Bool {
  seen.now - new_key.created_at > 24h * 14
    and not is_paused(seen)
    and all_below_have_moved(seen, old_key, new_key, risk)
}

// The same as `is_stuck` for a rollback, with the keys' roles swapped. Nobody there has a turn to
// wait for.
pub spec fn is_stuck_in_rollback(seen: Snapshot, old_key: Key, new_key: Key, name: Str) -> Bool {
  has_key(seen, name, new_key.id) or is_stuck(seen, new_key, old_key, name)
}

// The pause is over 14 days old, or a key that `start` asked to replace is live.
pub spec fn is_pause_a_worry(seen: Snapshot) -> Bool {
  since = seen.configured.paused_since else return false
  seen.now - since > 24h * 14 or (seen.configured.replace is some(key_id) and is_live(seen, key_id))
}

// One of the keys that `start` passed over is still live, and hasn't been withdrawn.
pub spec fn needs_another_start(seen: Snapshot, passed_over: [Text]) -> Bool {
  any key_id in passed_over {
    is_live(seen, key_id) and not seen.configured.withdrawn.has(key_id)
  }
}

// A pause is a worry, usage is stale, a consumer had a setback, the live keys aren't one key or one
// rotation, or time alone won't mend something. Other teams' consumers don't count.
pub spec fn needs_a_person(seen: Snapshot) -> Bool {
  if is_pause_a_worry(seen) { return true }

  has_setback = any name, _ in seen.setbacks { not is_in_other_team(seen, name) }
  not usage_is_recent(seen) or has_setback or match seen.issued.keys {
    [key] => any name, _ in seen.account.consumers {
      not is_in_other_team(seen, name) and not has_key(seen, name, key.id)
    }
    [first, second] if is_rotation(seen, first, second) => is_stalled(seen, first, second)
    [first, second] if is_rotation(seen, second, first) => is_stalled(seen, second, first)
    else => true
  }
}

spec fn is_stalled(seen: Snapshot, old_key: Key, new_key: Key) -> Bool {
  if seen.configured.keys.get(new_key.id) != :stored { return has_dependent(seen, new_key) }
  if seen.configured.withdrawn.has(new_key.id) { return is_rollback_stuck(seen, old_key, new_key) }
  is_anyone_stuck(seen, old_key, new_key)
}

pub spec fn has_dependent(seen: Snapshot, key: Key) -> Bool {
  any name: Text {
    may_depend_on(seen, key, name) and not is_in_other_team(seen, name)
  }
}

pub spec fn is_rollback_stuck(seen: Snapshot, old_key: Key, new_key: Key) -> Bool {
  any name: Text {
    holds_up_rollback(seen, old_key, new_key, name)
      and is_stuck_in_rollback(seen, old_key, new_key, name)
      and not is_in_other_team(seen, name)
  }
}

pub spec fn is_anyone_stuck(seen: Snapshot, old_key: Key, new_key: Key) -> Bool {
  any name: Text {
    holds_up(seen, old_key, new_key, name)
      and is_stuck(seen, old_key, new_key, name)
      and not is_in_other_team(seen, name)
  }
}

// ## Harm
// These are worded from a user's side, and use none of the rules above.

// Without this key, my account still has one, and my program hasn't lost one that it depends on.
pub spec fn cuts_nobody_off(seen: Snapshot, key_id: Str) -> Bool {
  (any key in seen.issued.keys { key.id != key_id })
    and (every _, assignment in seen.configured.consumers { assignment.key_id != key_id })
    and every key in seen.issued.keys {
      key.id != key_id or every caller, used in key.last_used {
        seen.now - used >= 24h * 8
          and if seen.account.consumers.has(caller) { has_used_another(seen, caller, key_id, used) }
      }
    }
}

spec fn has_used_another(seen: Snapshot, caller: Str, key_id: Str, since: Moment) -> Bool {
  any key in seen.issued.keys {
    key.id != key_id and key.last_used.get(caller) is some(used) and used > since
  }
}

// I withdrew a key, and both it and the one that it was to replace are live.
spec fn have_rolled_back(seen: Snapshot, old_id: Str, new_id: Str) -> Bool {
  [first, second] = seen.issued.keys else return false
  seen.configured.withdrawn.has(new_id)
    and ((first.id == old_id and second.id == new_id and was_made_to_replace(second, first))
      or (second.id == old_id and first.id == new_id and was_made_to_replace(first, second)))
}

// I rolled back to this key, so it has to stay.
pub spec fn is_fallback(seen: Snapshot, key_id: Str) -> Bool {
  any key in seen.issued.keys { have_rolled_back(seen, key_id, key.id) }
}

// This isn't a key that I've rolled back from. And if I've paused, either my program has no live
// key or I'm rolling back to this one.
pub spec fn respects_my_requests(seen: Snapshot, name: Str, key_id: Str) -> Bool {
  has_live_key = seen.configured.consumers.get(name) is some(had) and is_live(seen, had.key_id)
  (every key in seen.issued.keys { not have_rolled_back(seen, key.id, key_id) })
    and (seen.configured.paused_since is none or not has_live_key or is_fallback(seen, key_id))
}

// If the run is for my team, this program is ours, or else it's already down.
pub spec fn disturbs_no_other_team(seen: Snapshot, name: Str) -> Bool {
  seen.team is none
    or (seen.account.consumers.get(name) is some(consumer) and consumer.owner == seen.team)
    or is_on_dead_key(seen, name)
}

// If the run is for my team, this program is ours, or else the server is told to move it only from
// a key that's dead. A dead key never comes back, so it doesn't matter what other runs do
// meanwhile.
pub spec fn is_safe_whenever_it_arrives(seen: Snapshot, name: Str, only_from: Text?) -> Bool {
  seen.team is none
    or (seen.account.consumers.get(name) is some(consumer) and consumer.owner == seen.team)
    or (is_on_dead_key(seen, name) and only_from == seen.configured.consumers.get(name)?.key_id)
}

// My program is assigned a key that the issuer doesn't list.
pub spec fn is_on_dead_key(seen: Snapshot, name: Str) -> Bool {
  seen.configured.consumers.get(name) is some(assignment) and not is_live(seen, assignment.key_id)
}

pub spec fn is_live(seen: Snapshot, key_id: Str) -> Bool {
  any key in seen.issued.keys { key.id == key_id }
}
