// All that's known about one account at one time. Nothing is saved between runs: each decision is
// made from a new snapshot, so a run can be killed at any point.
import json { Json }
import ./inventory { Account }

// A live key. `last_used` has the latest use by each caller.
pub data Key { id: Text, label: Text? = none, created_at: Moment, last_used: Map<Text, Moment> }

// What the issuer says. Uses after `usage_through` may not have been counted yet.
pub data Issued { keys: List<Key>, usage_through: Moment }
pub Issued is Json

// What became of a key's value. The configuration server accepts one answer, once.
pub type Fate = stored | lost

pub data Assignment { key_id: Text, since: Moment }

// What the configuration server says. `replace` is a key that a person has asked to have replaced.
// `withdrawn` has each key that has been rolled back, and when that was asked for.
pub data Configured {
  keys: Map<Text, Fate>,
  consumers: Map<Text, Assignment>,
  replace: Text? = none,
  paused_since: Moment? = none,
  withdrawn: Map<Text, Moment> = Map(),
}

pub Configured is Json

// The status of an assignment that was refused. With any other status, it's the call that failed.
pub type Refusal = Int where 400 <= it <= 499 and it is not 401 | 408 | 429

// Why one consumer's assignment didn't go through. A call that failed may have had no reply, and
// may still have been carried out.
pub type Setback = refused(status: Refusal) | call_failed(status: Int?)

pub data Snapshot {
  account: Account,
  issued: Issued,
  configured: Configured,
  now: Moment,
  team: Text? = none,                    // the owner that this run is for, if it isn't for everyone
  setbacks: Map<Text, Setback> = Map(),  // those of this run, by consumer
}

// Somebody who isn't in the inventory could be anyone's, so doesn't count as another team's.
pub fn Snapshot.is_in_other_team(self, name: Str) -> Bool {
  @team is not none and @account.consumers.get(name) is some(consumer) and consumer.owner != @team
}

pub fn Snapshot.is_assigned(self, consumer: Str, key: Key) -> Bool {
  @configured.consumers.get(consumer) is some(assignment) and assignment.key_id == key.id
}

pub fn Snapshot.is_stored(self, key: Key) -> Bool { @configured.keys.get(key.id) == :stored }

pub fn Snapshot.is_withdrawn(self, key: Key) -> Bool { @configured.withdrawn.has(key.id) }

pub fn Snapshot.is_paused(self) -> Bool { @configured.paused_since is not none }

pub fn Snapshot.is_live(self, key_id: Str) -> Bool { @issued.keys.any(key => key.id == key_id) }

pub fn Snapshot.is_on_dead_key(self, consumer: Str) -> Bool {
  @configured.consumers.get(consumer) is some(assignment) and not @is_live(assignment.key_id)
}

// Silence is measured up to here. It's the earlier of two clocks, so that one which runs ahead
// can't make a key look silent.
pub fn Snapshot.watched_until(self) -> Moment { min(@now, @issued.usage_through) }

// If usage is further behind than this, a key that looks silent may be back in use.
const max_usage_lag = 6h

pub fn Snapshot.is_usage_stale(self) -> Bool { @now - @issued.usage_through > max_usage_lag }
