// The operator's list of accounts, and of the programs that are known to use each one.
import json { Json }

// Consumers get a new key in this order.
pub table Risk | rank: Int {
  low          | 0
  medium       | 1
  high         | 2
  critical     | 3
}

// How often a consumer runs, and so how long it may rightly go without using its key. Each
// allowance is the longest gap between runs, and some slack for a late one.
pub table Cadence | allowance: Duration {
  always          | 1h
  hourly          | 2h
  daily           | 26h
  weekly          | 24h * 8
  monthly         | 24h * 32
  quarterly       | 24h * 93
  yearly          | 24h * 367
}

pub data Consumer { risk: Risk, runs: Cadence, owner: Text? = none }

pub type Days = Int where it >= 1, "must be at least 1"
pub type QuietDays = Int where it >= 8, "must be at least 8, to allow for weekly jobs"

pub data Account {
  consumers: Map<Text, Consumer>,
  rotate_after_days: Days = 90,
  quiet_days: QuietDays = 8,
}

pub data Inventory { accounts: Map<Text, Account> }
Inventory is Json

pub type BadName { name: Text }

pub BadName is Shown {
  fn text(self) -> LogLine {
    "{@name} can't be a name, since it isn't one part of a URL's path"
  }
}

fn check_name(name: Str) {
  has_bad_char = name.chars.any(char => char is '/' | '\\' | '%' | ';' or char.is_unsafe_to_print())
  if name is "" | "." | ".." or has_bad_char { fail BadName { name } }
}

pub type Mistake { account: Text, consumer: Text?, error: json.Error }

pub Mistake is Shown {
  fn text(self) -> LogLine {
    consumer = @consumer else return "account {@account}: {@error}"
    "account {@account}, consumer {consumer}: {@error}"
  }
}

// Returns none if the error isn't inside an account. Its own path won't do for a message, since
// that shortens long names, and has any unknown field's name, which could be a pasted key.
fn locate(source: [u8], error: json.Error) -> Mistake? {
  if error.cause is :not_json { return none }

  // Cut off at the rejected value, with a list in its place, the inventory ends with the mistake.
  earlier = try source.slice(0, try error.offset)?.utf8()
  cut_off = earlier.trim_prefix("\u{feff}") + "["
  closed = try json.complete_partial(cut_off)
  if not closed.starts_with(cut_off) { return none }  // The error is inside a name.

  document = json.parse_with(closed, json.Options { allow_duplicates: true }) catch _ {
    return none
  }

  account = try last_entry(document.root(), "accounts")
  Mistake { account: account.name, consumer: last_entry(account.value, "consumers")?.name, error }
}

// Returns none unless the record ends with this field.
fn last_entry(record: json.Node, field: Str) -> json.Member? {
  member = try record.as_object()?.last()
  if member.name == field { member.value.as_object()?.last() } else { none }
}

// This is strict, because a misspelled field or a repeated name could hide a consumer.
pub fn parse(source: [u8]) -> Inventory {
  inventory = json.decode_strict<Inventory>(source) catch e {
    mistake = locate(source, e) else fail e
    fail mistake
  }

  for name, account in inventory.accounts {
    check_name(name)
    for consumer, _ in account.consumers { check_name(consumer) }
  }

  inventory
}

pub fn Account.has_consumer_of(self, team: Str) -> Bool {
  @consumers.any((_, consumer) => consumer.owner == team)
}

// How long a key has to go unused before it counts as silent.
pub fn Account.quiet_period(self) -> Duration {
  claim result >= 24h * 8 and result >= 24h * @quiet_days
  claim every _, consumer in @consumers { result >= consumer.runs.allowance }
  claim result == 24h * @quiet_days
    or any _, consumer in @consumers { result == consumer.runs.allowance }

  var period = 24h * @quiet_days
  for _, consumer in @consumers { period = max(period, consumer.runs.allowance) }
  period
}
