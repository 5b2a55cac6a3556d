// Works out from a snapshot how far an account's rotation has come.
import ./snapshot { Key, Snapshot }

pub data Pair { old_key: Key, new_key: Key }

pub type Stage =
  | single(Key)
  | unstored(Pair)  // A new key of ours is live, but the configuration server lacks its value.
  | rotating(Pair)
  | unmanaged  // There's no live key, or there's an extra one that we didn't make.

// A new key's label names the key that it replaces. That tells it from a key that a person made,
// even if its creation was never answered, and tells new from old without comparing times.
pub fn label_replacing(key_id: Str) -> Text { "keyturn replaces {key_id}" }

fn replaces(key: Key, other: Key) -> Bool {
  key.id != other.id and key.label == label_replacing(other.id)
}

fn find_pair(keys: [Key]) -> Pair? {
  [first, second] = keys else return none
  match (replaces(first, second), replaces(second, first)) {
    (true, false) => Pair { old_key: second, new_key: first }
    (false, true) => Pair { old_key: first, new_key: second }
    else => none
  }
}

pub fn of(seen: Snapshot) -> Stage {
  if seen.issued.keys is [key] { return :single(key) }

  pair = find_pair(seen.issued.keys) else return :unmanaged
  if seen.is_stored(pair.new_key) { :rotating(pair) } else { :unstored(pair) }
}

// The consumer has this key, and has used it since it was last given it. An earlier use doesn't
// count, since that may be why the key was taken away.
pub fn has_taken_up(seen: Snapshot, key: Key, consumer: Str) -> Bool {
  assigned = seen.configured.consumers.get(consumer) else return false
  assigned.key_id == key.id and key.last_used.get(consumer) is some(used) and used >= assigned.since
}

// A consumer that tried the new key and then went back to the old one hasn't switched. Where the
// issuer's times are coarse, that can look like a tie.
pub fn has_switched(seen: Snapshot, pair: Pair, consumer: Str) -> Bool {
  used_new = pair.new_key.last_used.get(consumer) else return false
  went_back = pair.old_key.last_used.get(consumer) is some(used_old) and used_old >= used_new
  has_taken_up(seen, pair.new_key, consumer) and not went_back
}
