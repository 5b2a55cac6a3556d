// Chooses the next change to an account. Nothing here calls a server.
import ./rules
import ./snapshot { Key, Snapshot }
import ./stage { Pair, has_switched }

pub type Step =
  | create(replaces: Text)
  | assign(key_id: Text, consumers: List<Text>)
  | retire(key_id: Text)
  | write_off(key_id: Text)
  | clear(key_id: Text)
  | discard(key_id: Text)

pub Step is Shown {
  fn text(self) -> LogLine {
    match self {
      :create(replaces) => "create a key to replace {replaces}"
      :assign(key_id, [consumer]) => "give {key_id} to {consumer}"
      :assign(key_id, consumers) => "give {key_id} to {consumers.size} consumers"
      :retire(key_id) => "revoke the old key {key_id}"
      :write_off(key_id) => "write off {key_id} as lost"
      :clear(key_id) => "revoke the lost key {key_id}"
      :discard(key_id) => "revoke the withdrawn key {key_id}"
    }
  }
}

// Returns none if there's nothing to do but wait.
pub fn next_step(seen: Snapshot) -> Step? {
  claim if result is some(:create(key_id)) { rules.may_create(seen, key_id) }
  claim if result is some(:assign(key_id, names)) {
    every name in names { rules.may_assign(seen, name, key_id) }
  }

  claim if result is some(:assign(key_id, names)) {
    every name in names { rules.respects_my_requests(seen, name, key_id) }
  }

  claim if result is some(:assign(_, names)) {
    every name in names { rules.disturbs_no_other_team(seen, name) }
  }

  claim if result is some(:retire(key_id)) { rules.may_retire(seen, key_id) }
  claim if result is some(:write_off(key_id)) { rules.may_write_off(seen, key_id) }
  claim if result is some(:clear(key_id)) { rules.may_clear(seen, key_id) }
  claim if result is some(:discard(key_id)) { rules.may_discard(seen, key_id) }
  claim if result is some(:retire(key_id) | :clear(key_id) | :discard(key_id)) {
    rules.cuts_nobody_off(seen, key_id) and not rules.is_fallback(seen, key_id)
  }

  // A key that's due is replaced, once any consumer that lacks it has been given it.
  claim if seen.issued.keys is [key] and rules.may_create(seen, key.id) {
    result == :create(key.id) or (result is some(:assign(_, names)) and not names.is_empty())
  }

  // Assignments come before anything else, and one leaves out nobody who may be given its key.
  claim every key in seen.issued.keys {
    every name, _ in seen.account.consumers {
      if rules.may_assign(seen, name, key.id) {
        result is some(:assign(key_id, names))
          and not names.is_empty()
          and if key_id == key.id { names.has(name) }
      }
    }
  }

  // My program isn't left on a dead key while either key of its rotation could be given to it.
  claim if result is none
      and seen.issued.keys is [first, second]
      and (rules.has_key_to_give(seen, first, second)
        or rules.has_key_to_give(seen, second, first)) {
    every name, _ in seen.account.consumers {
      seen.setbacks.has(name) or not rules.is_on_dead_key(seen, name)
    }
  }

  // While my program may be working on the old key, it doesn't get the new one out of turn.
  claim if result is some(:assign(key_id, names)) {
    every old_key in seen.issued.keys {
      every new_key in seen.issued.keys {
        if rules.is_rotation(seen, old_key, new_key) and key_id == new_key.id {
          every name in names {
            rules.is_on_dead_key(seen, name)
              or (seen.account.consumers.get(name) is some(consumer)
                and rules.all_below_have_moved(seen, old_key, new_key, consumer.risk))
          }
        }
      }
    }
  }

  // A lost key is written off and cleared as soon as the rules allow, after any assignment.
  claim (result is some(:assign(_, names)) and not names.is_empty())
    or every key in seen.issued.keys {
      (if rules.may_write_off(seen, key.id) { result == :write_off(key.id) })
        and if rules.may_clear(seen, key.id) { result == :clear(key.id) }
    }

  // If I make a second key by hand, nothing in my account is touched.
  claim if seen.issued.keys is [first, second]
      and not rules.was_made_to_replace(first, second)
      and not rules.was_made_to_replace(second, first) {
    result is none
  }

  // A finished rotation doesn't leave its old key live.
  claim every key in seen.issued.keys {
    if rules.may_retire(seen, key.id) { result == :retire(key.id) }
  }

  // Nor does a finished rollback leave its withdrawn one.
  claim every key in seen.issued.keys {
    if rules.may_discard(seen, key.id) { result == :discard(key.id) }
  }

  match stage.of(seen) {
    :single(key) => step_for_single(seen, key)
    :rotating(pair) if not seen.is_paused() and is_finished(seen, pair) => :retire(pair.old_key.id)
    :rotating(pair) => step_for_rotating(seen, pair)
    :rolling_back(pair, requested) if is_rolled_back(seen, pair, requested) =>
      :discard(pair.new_key.id)
    :rolling_back(pair, _) => step_for_rolling_back(seen, pair)
    :unstored(pair) => step_for_unstored(seen, pair)
    :unmanaged => none
  }
}

// A consumer that has had a setback isn't tried again in the same run, with either key. Another
// team's is left to that team, unless it's down.
fn may_move(seen: Snapshot, name: Str) -> Bool {
  not seen.setbacks.has(name) and (not seen.is_in_other_team(name) or seen.is_on_dead_key(name))
}

fn assignment(seen: Snapshot, key: Key, candidates: [Text]) -> Step? {
  claim every name in candidates {
    not may_move(seen, name) or (result is some(:assign(_, names)) and names.has(name))
  }

  consumers = candidates.filter(name => may_move(seen, name))
  if consumers.is_empty() { none } else { :assign(key.id, consumers) }
}

// ## One live key

// A consumer with no working key has nothing to lose, so it doesn't wait for its turn.
fn step_for_single(seen: Snapshot, key: Key) -> Step? {
  if seen.is_stored(key) and assignment(seen, key, consumers_without(seen, key)) is some(step) {
    return step
  }

  if seen.is_paused() { return none }

  is_due =
    seen.is_withdrawn(key) or seen.now - key.created_at >= 24h * seen.account.rotate_after_days
  if is_due or seen.configured.replace == key.id { :create(key.id) } else { none }
}

pub fn due_at(seen: Snapshot, key: Key) -> Moment {
  key.created_at + 24h * seen.account.rotate_after_days
}

pub fn consumers_without(seen: Snapshot, key: Key) -> List<Text> {
  seen.account.consumers.keys().filter(name => not seen.is_assigned(name, key))
}

// ## A new key whose value wasn't stored

// A run that has just created a key gets this long to store it.
const time_to_store = 10m

// The write-off comes before the revocation, because only one of it and a late store can succeed.
// After it, nobody can be given the key.
fn step_for_unstored(seen: Snapshot, pair: Pair) -> Step? {
  if seen.is_stored(pair.old_key) {
    stranded = seen.account.consumers.keys().filter(name => seen.is_on_dead_key(name))
    if assignment(seen, pair.old_key, stranded) is some(step) { return step }
  }

  key = pair.new_key
  if is_in_use(seen, key) or seen.is_usage_stale() { return none }
  if seen.configured.keys.get(key.id) == :lost { return :clear(key.id) }
  if seen.watched_until() - key.created_at >= time_to_store { :write_off(key.id) } else { none }
}

pub fn lost_at(key: Key) -> Moment { key.created_at + time_to_store }

pub fn is_in_use(seen: Snapshot, key: Key) -> Bool {
  not key.last_used.is_empty()
    or seen.configured.consumers.any((_, assigned) => assigned.key_id == key.id)
}

// ## An old key and a new one

type Grant = old_key | new_key | nothing

// A consumer with no live key doesn't wait for its turn, unless it has no assignment and only the
// new key is stored. It may then be working on an old key that it got elsewhere.
fn grant_for(seen: Snapshot, pair: Pair, in_turn: Set<Text>, name: Str) -> Grant {
  if in_turn.has(name) { return :new_key }
  if seen.is_assigned(name, pair.old_key) or seen.is_assigned(name, pair.new_key) {
    return :nothing
  }

  if seen.is_stored(pair.old_key) { return :old_key }
  if seen.configured.consumers.has(name) { :new_key } else { :nothing }
}

fn step_for_rotating(seen: Snapshot, pair: Pair) -> Step? {
  proved require rules.is_rolling_out(seen, pair.old_key, pair.new_key)
  claim result is none
    or (result is some(:assign(key_id, names))
      and not names.is_empty()
      and every name in names { rules.may_assign(seen, name, key_id) })
  claim every key in [pair.old_key, pair.new_key] {
    every name, _ in seen.account.consumers {
      if rules.may_assign(seen, name, key.id) {
        result is some(:assign(key_id, names)) and if key_id == key.id { names.has(name) }
      }
    }
  }

  in_turn = whose_turn(seen, pair)
  known = seen.account.consumers.keys()
  for_old = known.filter(name => grant_for(seen, pair, in_turn, name) is :old_key)
  for_new = known.filter(name => grant_for(seen, pair, in_turn, name) is :new_key)

  // Those who are down go first, so that a failed call for another can't keep them down.
  assignment(seen, pair.old_key, for_old)
    else assignment(seen, pair.new_key, for_new.sorted_by(name => not seen.is_on_dead_key(name)))
}

// During a pause, nobody's turn has come.
pub fn whose_turn(seen: Snapshot, pair: Pair) -> Set<Text> {
  if seen.is_paused() { Set<Text>() } else { Set.of(next_wave(seen, pair)) }
}

// The consumers that lack the new key, and have no less risky one left to wait for.
fn next_wave(seen: Snapshot, pair: Pair) -> List<Text> {
  claim every name in result {
    seen.account.consumers.get(name) is some(consumer)
      and rules.all_below_have_moved(seen, pair.old_key, pair.new_key, consumer.risk)
  }

  claim every name, consumer in seen.account.consumers {
    result.has(name)
      == (not seen.is_assigned(name, pair.new_key)
        and rules.all_below_have_moved(seen, pair.old_key, pair.new_key, consumer.risk))
  }

  var open_rank = Int.max_value()
  for name, consumer in seen.account.consumers {
    invariant every done, other in seen.account.consumers {
      _rest.has(done) or has_switched(seen, pair, done) or open_rank <= other.risk.rank
    }

    invariant open_rank == Int.max_value() or any waiting, other in seen.account.consumers {
      not has_switched(seen, pair, waiting) and open_rank == other.risk.rank
    }

    if not has_switched(seen, pair, name) { open_rank = min(open_rank, consumer.risk.rank) }
  }

  consumers_without(seen, pair.new_key)
    .filter(name => seen.account.consumers[name].risk.rank <= open_rank)
}

pub fn is_finished(seen: Snapshot, pair: Pair) -> Bool {
  claim result == rules.is_replaced(seen, pair.old_key, pair.new_key)

  known = seen.account.consumers
  quiet_period = seen.account.quiet_period()
  watched = seen.watched_until()

  not seen.is_usage_stale()
    and known.all((name, _) => has_switched(seen, pair, name))
    and seen.configured.consumers.all((_, assigned) => assigned.key_id == pair.new_key.id)
    and watched - pair.new_key.created_at >= quiet_period
    and pair.old_key.last_used.all((_, used) => watched - used >= quiet_period)
    and pair.new_key.last_used.all(
      (caller, used) => known.has(caller) or watched - used >= quiet_period
    )
}

// ## A new key that has been withdrawn

fn step_for_rolling_back(seen: Snapshot, pair: Pair) -> Step? {
  if not seen.is_stored(pair.old_key) { return none }

  riskiest_first =
    consumers_without(seen, pair.old_key).sorted_by(name => -seen.account.consumers[name].risk.rank)
  assignment(seen, pair.old_key, riskiest_first)
}

pub fn is_rolled_back(seen: Snapshot, pair: Pair, requested: Moment) -> Bool {
  claim if seen.configured.withdrawn.get(pair.new_key.id) == requested {
    result == rules.is_undone(seen, pair.old_key, pair.new_key)
  }

  quiet_period = seen.account.quiet_period()
  watched = seen.watched_until()

  not seen.is_usage_stale()
    and seen.account.consumers.all((name, _) => stage.is_back(seen, pair, name))
    and seen.configured.consumers.all((_, assigned) => assigned.key_id != pair.new_key.id)
    and watched - requested >= quiet_period
    and pair.new_key.last_used.all((_, used) => watched - used >= quiet_period)
}
