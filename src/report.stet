// What a run tells the operator about each account.
import json { Json }
import ./holdups { Holdup, Reason }
import ./inventory { Risk }
import ./plan
import ./report_rules
import ./rules
import ./snapshot { Key, Snapshot }
import ./stage { Pair, Stage }

pub type Phase = settled | unstored | rotating | rolling_back | unmanaged | failed

pub data Report {
  account: Text,
  phase: Phase,
  needs_attention: Bool,
  paused_since: Moment? = none,
  summary: Text,
  holdups: List<Entry> = [],
  notes: List<Text> = [],
}

pub Report is Json { writes_null = true }

// Scripts match on these names, which the JSON gives as a holdup's reason.
pub type Code =
  | queued
  | not_given
  | switching
  | overdue
  | still_on_old_key
  | still_on_new_key
  | recently_switched
  | no_live_key
  | refused
  | call_failed
  | unknown_caller
  | unlisted
  | has_unstored_key
  | used_unstored_key

// A holdup, in words. Only a consumer in the inventory has a risk or an owner.
pub data Entry {
  name: Text,
  risk: Risk?,
  owner: Text?,
  needs_attention: Bool,
  reason: Code,
  detail: Text,
}

pub Entry is Json  // A missing risk or owner is left out, and isn't null.

// `passed_over` has the keys that this run's `start` found, and didn't ask to have replaced.
pub fn of_snapshot(account: Str, seen: Snapshot, passed_over: [Text] = []) -> Report {
  claim result.account == account and report_rules.describes(result, seen, passed_over)

  current = stage.of(seen)
  listing = list_holdups(seen, current)
  prove report_rules.covers_any_rotation(listing.entries, seen)
  prove (current is :unmanaged
      or has_mark(listing.entries)
      or seen.is_usage_stale()
      or (any name, _ in seen.setbacks { not rules.is_in_other_team(seen, name) })
      or rules.is_pause_a_worry(seen))
    == rules.needs_a_person(seen)
  entries = with_setbacks(seen, listing.entries)
  warnings = usage_warnings(seen) + pause_warnings(seen) + start_warnings(seen, passed_over)
  Report {
    account,
    phase: phase_of(current),
    needs_attention: current is :unmanaged or has_mark(entries) or not warnings.is_empty(),
    paused_since: seen.configured.paused_since,
    summary: summary(seen, current),
    holdups: entries,
    notes: stage_notes(seen, current, listing.left_out)
      + other_setback_notes(seen)
      + warnings
      + next_step_notes(seen),
  }
}

pub fn of_failure(account: Str, message: Str, paused_since: Moment? = none) -> Report {
  Report {
    account,
    phase: :failed,
    needs_attention: true,
    paused_since,
    summary: "failed: {message}",
  }
}

table phase_of(current: Stage) -> Phase {
  :single(_)          => :settled
  :unstored(_)        => :unstored
  :rotating(_)        => :rotating
  :rolling_back(_, _) => :rolling_back
  :unmanaged          => :unmanaged
}

// ## Holdups

type Listing {
  entries: List<Entry>,
  left_out: Int,  // how many consumers of other teams are holdups too
}

fn list_holdups(seen: Snapshot, current: Stage) -> Listing {
  proved require if current is :rolling_back(pair, _) { pair.old_key.id != pair.new_key.id }
  claim report_rules.omits_other_teams(result.entries, seen)
  claim every held in result.entries { not report_rules.tells_of_setback(held) }
  claim if current is :single(key) {
    has_mark(result.entries) == any name, _ in seen.account.consumers {
      not rules.is_in_other_team(seen, name) and not seen.is_assigned(name, key)
    }
  }

  claim if current is :unstored(pair) {
    report_rules.lists_dependents(result.entries, seen, pair.new_key)
      and has_mark(result.entries) == rules.has_dependent(seen, pair.new_key)
  }

  claim if current is :rotating(pair) {
    report_rules.lists_holdups(result.entries, seen, pair.old_key, pair.new_key)
      and has_mark(result.entries) == rules.is_anyone_stuck(seen, pair.old_key, pair.new_key)
  }

  claim if current is :rolling_back(pair, _) {
    report_rules.lists_rollback_holdups(result.entries, seen, pair.old_key, pair.new_key)
      and has_mark(result.entries) == rules.is_rollback_stuck(seen, pair.old_key, pair.new_key)
  }

  found = holdups.of_stage(seen, current)
  entries = entries_for_team(seen, found)
  others = found.filter(holdup => seen.is_in_other_team(holdup.name))
  Listing {
    entries: if current is :rotating(_) | :rolling_back(_, _) {
      marked_first(entries)
    } else {
      entries
    },
    left_out: Set.of(others.map(holdup => holdup.name)).size,
  }
}

fn has_mark(entries: [Entry]) -> Bool { entries.any(held => held.needs_attention) }

fn marked_first(entries: [Entry]) -> List<Entry> {
  entries.sorted_by(held => (not held.needs_attention, held.risk?.rank else -1))
}

// A setback takes the place of whatever else would be said of that consumer.
fn with_setbacks(seen: Snapshot, entries: [Entry]) -> List<Entry> {
  proved require every held in entries { not report_rules.tells_of_setback(held) }
  claim report_rules.lists_setbacks(result, seen)
  claim if report_rules.omits_other_teams(entries, seen) {
    has_mark(result)
      == (has_mark(entries)
        or any name, _ in seen.setbacks { not rules.is_in_other_team(seen, name) })
  }

  claim if report_rules.omits_other_teams(entries, seen) {
    report_rules.omits_other_teams(result, seen)
  }

  claim if report_rules.covers_any_rotation(entries, seen) {
    report_rules.covers_any_rotation(result, seen)
  }

  setbacks = seen.setbacks.map((name, setback) => Holdup { name, reason: :setback(setback) })
  entries_for_team(seen, setbacks) + entries.filter(held => not seen.setbacks.has(held.name))
}

fn entries_for_team(seen: Snapshot, found: [Holdup]) -> List<Entry> {
  found.filter_map(holdup => {
    if seen.is_in_other_team(holdup.name) { return none }
    entry(seen, holdup)
  })
}

fn entry(seen: Snapshot, holdup: Holdup) -> Entry {
  consumer = seen.account.consumers.get(holdup.name)
  Entry {
    name: holdup.name,
    risk: consumer?.risk,
    owner: consumer?.owner,
    needs_attention: holdups.needs_attention(holdup.reason),
    reason: code(holdup.reason),
    detail: explain(holdup.reason),
  }
}

table code(reason: Reason) -> Code {
  :queued                   => :queued
  :not_given                => :not_given
  :switching(_, _)          => :switching
  :overdue(_, _)            => :overdue
  :still_on(:old_key, _)    => :still_on_old_key
  :still_on(:new_key, _)    => :still_on_new_key
  :has_withdrawn_key        => :still_on_new_key
  :recently_switched(_, _)  => :recently_switched
  :no_live_key              => :no_live_key
  :setback(:refused(_))     => :refused
  :setback(:call_failed(_)) => :call_failed
  :unknown_caller(_, _)     => :unknown_caller
  :unlisted(_)              => :unlisted
  :has_unstored_key(_)      => :has_unstored_key
  :used_unstored_key(_, _)  => :used_unstored_key
}

// ## Warnings, which are the notes that need attention

fn usage_warnings(seen: Snapshot) -> List<Text> {
  if not seen.is_usage_stale() { return [] }
  ["nothing can be revoked, since the issuer's usage stops at {shown(seen.issued.usage_through)}"]
}

const max_pause_days = 14

// A pause may have been forgotten, or be keeping a leaked key live.
fn pause_warnings(seen: Snapshot) -> List<Text> {
  claim result.is_empty() != rules.is_pause_a_worry(seen)

  since = seen.configured.paused_since else return []
  var warnings = List<Text>()
  if seen.now - since > 24h * max_pause_days {
    warnings.push("the pause is over {max_pause_days} days old")
  }

  if seen.configured.replace is some(key_id) and seen.is_live(key_id) {
    warnings.push("start asked for {key_id} to be replaced, which the pause holds up")
  }

  warnings
}

// `start` can't know which key leaked, and nothing remembers that it passed these over.
fn start_warnings(seen: Snapshot, passed_over: [Text]) -> List<Text> {
  claim result.is_empty() != rules.needs_another_start(seen, passed_over)

  passed_over
    .filter(id => seen.is_live(id) and not seen.configured.withdrawn.has(id))
    .map(
      id => "{id} is still live, so if it has leaked, run start again once it's the only live key"
    )
}

// ## Other notes

fn stage_notes(seen: Snapshot, current: Stage, left_out: Int) -> List<Text> {
  match current {
    :single(_) => []
    :unstored(pair) => other_team_notes(left_out)
      + [usage_note(pair.new_key)]
      + lag_notes(seen, plan.lost_at(pair.new_key))
    :rotating(pair) => other_team_notes(left_out)
      + revocation_notes(seen, pair.old_key, earliest_quiet_start(seen, pair))
    :rolling_back(pair, requested) =>
      other_team_notes(left_out) + revocation_notes(seen, pair.new_key, requested)
    :unmanaged => seen.issued.keys.map(usage_note)
  }
}

// Without this, a team's report could show a wait and no reason for it.
fn other_team_notes(count: Int) -> List<Text> {
  if count == 0 { return [] }
  ["it waits for {count.with_noun("consumer")} of other teams, which status lists without --owner"]
}

// The old key's quiet period can't start before the new key's creation, or an unknown caller's use
// of that.
fn earliest_quiet_start(seen: Snapshot, pair: Pair) -> Moment {
  var since = pair.new_key.created_at
  for caller, used in pair.new_key.last_used {
    if not seen.account.consumers.has(caller) { since = max(since, used) }
  }

  since
}

// The key's quiet period starts with its latest use, but no sooner than `earliest_start`.
fn revocation_notes(seen: Snapshot, key: Key, earliest_start: Moment) -> List<Text> {
  var start = earliest_start
  for _, used in key.last_used { start = max(start, used) }

  end = start + seen.account.quiet_period()
  ["{key.id} stays live until at least {shown(end)}"] + lag_notes(seen, end)
}

// Says why a wait goes on after its end has come by our clock. Stale usage has a note of its own.
fn lag_notes(seen: Snapshot, wait_end: Moment) -> List<Text> {
  reached = seen.issued.usage_through
  if seen.is_usage_stale() or not (reached < wait_end <= seen.now) { return [] }
  ["it waits for the issuer's usage, which has only reached {shown(reached)}"]
}

fn usage_note(key: Key) -> Text {
  uses = key.last_used.entry_list()
  latest = uses.max_by(use => use.value) else return "{key.id} has no recorded use"
  "{key.id} was last used by {latest.key} at {shown(latest.value)}"
}

// These aren't among the holdups, and a later `status` can't show them.
fn other_setback_notes(seen: Snapshot) -> List<Text> {
  var counts = Map<Code, Int>()
  for name, setback in seen.setbacks {
    if seen.is_in_other_team(name) { counts.increment(code(:setback(setback))) }
  }

  counts.map((kind, count) => {
    others = "{count.with_noun("consumer")} of other teams"
    if kind is :refused {
      "the configuration server refused a live key to {others}"
    } else {
      "a call failed to give a live key to {others}"
    }
  })
}

fn next_step_notes(seen: Snapshot) -> List<Text> {
  step = plan.next_step(seen) else return []
  ["advance will {step}"]
}

// ## Words

fn summary(seen: Snapshot, current: Stage) -> Text {
  match current {
    :single(key) if seen.is_withdrawn(key) =>
      "{key.id} is the only live key, and is due for rotation now, because it was withdrawn"
    :single(key) =>
      "{key.id} is the only live key, and is due for rotation at {shown(plan.due_at(seen, key))}"
    :unstored(pair) if plan.is_in_use(seen, pair.new_key) =>
      "{pair.new_key.id} is in use, but the configuration server lacks its value"
    :unstored(pair) => "{pair.new_key.id} was created but not stored, and counts as lost from {shown(plan.lost_at(pair.new_key))}"
    :rotating(pair) => {
      switched = progress(seen, name => stage.has_switched(seen, pair, name))
      "replacing {pair.old_key.id} with {pair.new_key.id}, {switched} switched"
    }
    :rolling_back(pair, _) => {
      back = progress(seen, name => stage.is_back(seen, pair, name))
      "rolling back from {pair.new_key.id} to {pair.old_key.id}, {back} back"
    }
    :unmanaged if seen.issued.keys.is_empty() => "it has no live key to replace"
    :unmanaged => "it has {seen.issued.keys.size} live keys that aren't one of keyturn's rotations, so revoke all but one by hand"
  }
}

// How many of the team's consumers are done, as in "1 of 2".
fn progress(seen: Snapshot, is_done: fn(Str) -> Bool) -> Text {
  known = seen.account.consumers
  done = known.count((name, _) => not seen.is_in_other_team(name) and is_done(name))
  total = known.count((name, _) => not seen.is_in_other_team(name))
  "{done} of {total}"
}

fn explain(reason: Reason) -> Text {
  match reason {
    :queued => "waits its turn for the new key"
    :not_given => "hasn't been given the new key, though its turn has come and the key is over {holdups.max_days_to_give} days old"
    :switching(to, due) => "has the {to.word} key, and should switch by {shown(due)}"
    :overdue(to, due) =>
      "hasn't used the {to.word} key since it was assigned, and should have by {shown(due)}"
    :still_on(from, used) => "has used the {from.other().word} key, but was still using the {from.word} one at {shown(used)}"
    :has_withdrawn_key => "still has the withdrawn key on the configuration server"
    :recently_switched(from, used) =>
      "has switched, and last used the {from.word} key at {shown(used)}"
    :no_live_key => "has no live key on the configuration server"
    :setback(:refused(status)) =>
      "was refused a key by the configuration server, with status {status}"
    :setback(:call_failed(some(status))) =>
      "may not have been given a key, since the call failed with status {status}"
    :setback(:call_failed(none)) =>
      "may not have been given a key, since the call had no complete answer"
    :unknown_caller(key_id, used) => "isn't in the inventory, and used {key_id} at {shown(used)}"
    :unlisted(some(key_id)) =>
      "isn't in the inventory, and has {key_id} on the configuration server"
    :unlisted(none) =>
      "isn't in the inventory, and has a key that isn't live on the configuration server"
    :has_unstored_key(key_id) => "has {key_id} on the configuration server, so it can't be cleared"
    :used_unstored_key(key_id, used) => "used {key_id} at {shown(used)}, so it can't be cleared"
  }
}

pub fn shown(moment: Moment) -> Text { "{moment.round_down(1s)}".replace(".000Z", "Z") }
