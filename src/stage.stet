// Works out from a snapshot how far an account's rotation has come.
import ./snapshot { Key, Snapshot }

pub data Pair { old_key: Key, new_key: Key }

pub type Stage =
  | single(Key)
  | unstored(Pair)  // A new key of ours is live, but the configuration server lacks its value.
  | rotating(Pair)
  | rolling_back(Pair, requested: Moment)  // The new key has been withdrawn.
  | unmanaged  // There's no live key, or there's an extra one that we didn't make.

// A new key's label names the key that it replaces. That tells it from a key that a person made,
// even if its creation was never answered, and tells new from old without comparing times.
pub fn label_replacing(key_id: Str) -> Text { "keyturn replaces {key_id}" }

fn replaces(key: Key, other: Key) -> Bool {
  key.id != other.id and key.label == label_replacing(other.id)
}

fn find_pair(keys: [Key]) -> Pair? {
  [first, second] = keys else return none
  match (replaces(first, second), replaces(second, first)) {
    (true, false) => Pair { old_key: second, new_key: first }
    (false, true) => Pair { old_key: first, new_key: second }
    else => none
  }
}

pub fn of(seen: Snapshot) -> Stage {
  if seen.issued.keys is [key] { return :single(key) }

  pair = find_pair(seen.issued.keys) else return :unmanaged
  if not seen.is_stored(pair.new_key) { return :unstored(pair) }

  requested = seen.configured.withdrawn.get(pair.new_key.id) else return :rotating(pair)
  :rolling_back(pair, requested)
}

// The consumer has this key, and has used it since it was last given it. An earlier use doesn't
// count, since that may be why the key was taken away.
pub fn has_taken_up(seen: Snapshot, key: Key, consumer: Str) -> Bool {
  assigned = seen.configured.consumers.get(consumer) else return false
  assigned.key_id == key.id and key.last_used.get(consumer) is some(used) and used >= assigned.since
}

// A consumer that tried one key and then returned to the other hasn't moved. Where the issuer's
// times are coarse, that can look like a tie.
pub fn has_moved(seen: Snapshot, from: Key, to: Key, consumer: Str) -> Bool {
  arrived = to.last_used.get(consumer) else return false
  has_returned = from.last_used.get(consumer) is some(used) and used >= arrived
  has_taken_up(seen, to, consumer) and not has_returned
}

pub fn has_switched(seen: Snapshot, pair: Pair, consumer: Str) -> Bool {
  has_moved(seen, pair.old_key, pair.new_key, consumer)
}

// A consumer that the rotation never reached has nothing to show by using the old key.
pub fn is_back(seen: Snapshot, pair: Pair, consumer: Str) -> Bool {
  assigned = seen.configured.consumers.get(consumer) else return false
  never_left = assigned.key_id == pair.old_key.id
    and assigned.since < pair.new_key.created_at
    and not pair.new_key.last_used.has(consumer)
  never_left or has_moved(seen, pair.new_key, pair.old_key, consumer)
}
