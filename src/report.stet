// Builds what a run tells the operator about each account. wording.stet has its sentences, and
// report_rules.stet says what it has to cover.
import json { Json }
import ./holdups { Holdup, Reason }
import ./inventory { Risk }
import ./plan { Step }
import ./report_rules
import ./rules
import ./snapshot { Key, Snapshot }
import ./stage { Pair, Stage }
import ./wording

pub type Phase = settled | unstored | rotating | rolling_back | unmanaged | failed

pub data Report {
  account: Text,
  phase: Phase,
  needs_attention: Bool,
  paused_since: Moment? = none,
  summary: Text,
  holdups: List<Entry> = [],
  notes: List<Text> = [],
}

pub Report is Json { writes_null = true }

// Scripts match on these names, which the JSON gives as a holdup's reason.
pub type Code =
  | queued
  | not_given
  | switching
  | overdue
  | still_on_old_key
  | still_on_new_key
  | recently_switched
  | no_live_key
  | refused
  | call_failed
  | unknown_caller
  | unlisted
  | has_unstored_key
  | used_unstored_key

// A holdup, in words. Only a consumer in the inventory has a risk or an owner.
pub data Entry {
  name: Text,
  risk: Risk?,
  owner: Text?,
  needs_attention: Bool,
  reason: Code,
  detail: Text,
}

pub Entry is Json  // A missing risk or owner is left out, and isn't null.

// What a report says below its holdups.
pub type Note =
  | waits_for_other_teams(consumers: Int)
  | setbacks_of_other_teams(kind: Code, consumers: Int)
  | last_used(key_id: Text, caller: Text, at: Moment)
  | never_used(key_id: Text)
  | stays_live(key_id: Text, until: Moment)
  | usage_lags(reached: Moment)
  | usage_is_stale(reached: Moment)
  | pause_is_old
  | pause_holds_up_start(key_id: Text)
  | passed_over(key_id: Text)
  | next_step(Step)

// `passed_over` has the keys that this run's `start` found, and didn't ask to have replaced.
pub fn of_snapshot(account: Str, seen: Snapshot, passed_over: [Text] = []) -> Report {
  claim result.account == account and report_rules.describes(result, seen, passed_over)

  current = stage.of(seen)
  listing = list_holdups(seen, current)
  prove report_rules.covers_any_rotation(listing.entries, seen)
  prove (current is :unmanaged
      or has_mark(listing.entries)
      or seen.is_usage_stale()
      or (any name, _ in seen.setbacks { not rules.is_in_other_team(seen, name) })
      or rules.is_pause_a_worry(seen))
    == rules.needs_a_person(seen)
  entries = with_setbacks(seen, listing.entries)
  warnings = usage_warnings(seen) + pause_warnings(seen) + start_warnings(seen, passed_over)
  notes = stage_notes(seen, current, listing.left_out)
    + other_setback_notes(seen)
    + warnings
    + next_step_notes(seen)
  Report {
    account,
    phase: phase_of(current),
    needs_attention: current is :unmanaged or has_mark(entries) or not warnings.is_empty(),
    paused_since: seen.configured.paused_since,
    summary: wording.summary(seen, current),
    holdups: entries,
    notes: notes.map(note => wording.note(note)),
  }
}

pub fn of_failure(account: Str, message: Str, paused_since: Moment? = none) -> Report {
  Report {
    account,
    phase: :failed,
    needs_attention: true,
    paused_since,
    summary: wording.failure(message),
  }
}

table phase_of(current: Stage) -> Phase {
  :single(_)          => :settled
  :unstored(_)        => :unstored
  :rotating(_)        => :rotating
  :rolling_back(_, _) => :rolling_back
  :unmanaged          => :unmanaged
}

// ## Holdups

type Listing {
  entries: List<Entry>,
  left_out: Int,  // how many consumers of other teams are holdups too
}

fn list_holdups(seen: Snapshot, current: Stage) -> Listing {
  proved require if current is :rolling_back(pair, _) { pair.old_key.id != pair.new_key.id }
  claim report_rules.omits_other_teams(result.entries, seen)
  claim every held in result.entries { not report_rules.tells_of_setback(held) }
  claim if current is :single(key) {
    has_mark(result.entries) == any name, _ in seen.account.consumers {
      not rules.is_in_other_team(seen, name) and not seen.is_assigned(name, key)
    }
  }

  claim if current is :unstored(pair) {
    report_rules.lists_dependents(result.entries, seen, pair.new_key)
      and has_mark(result.entries) == rules.has_dependent(seen, pair.new_key)
  }

  claim if current is :rotating(pair) {
    report_rules.lists_holdups(result.entries, seen, pair.old_key, pair.new_key)
      and has_mark(result.entries) == rules.is_anyone_stuck(seen, pair.old_key, pair.new_key)
  }

  claim if current is :rolling_back(pair, _) {
    report_rules.lists_rollback_holdups(result.entries, seen, pair.old_key, pair.new_key)
      and has_mark(result.entries) == rules.is_rollback_stuck(seen, pair.old_key, pair.new_key)
  }

  found = holdups.of_stage(seen, current)
  entries = entries_for_team(seen, found)
  others = found.filter(holdup => seen.is_in_other_team(holdup.name))
  Listing {
    entries: if current is :rotating(_) | :rolling_back(_, _) {
      marked_first(entries)
    } else {
      entries
    },
    left_out: Set.of(others.map(holdup => holdup.name)).size,
  }
}

fn has_mark(entries: [Entry]) -> Bool { entries.any(held => held.needs_attention) }

fn marked_first(entries: [Entry]) -> List<Entry> {
  entries.sorted_by(held => (not held.needs_attention, held.risk?.rank else -1))
}

// A setback takes the place of whatever else would be said of that consumer.
fn with_setbacks(seen: Snapshot, entries: [Entry]) -> List<Entry> {
  proved require every held in entries { not report_rules.tells_of_setback(held) }
  claim report_rules.lists_setbacks(result, seen)
  claim if report_rules.omits_other_teams(entries, seen) {
    has_mark(result)
      == (has_mark(entries)
        or any name, _ in seen.setbacks { not rules.is_in_other_team(seen, name) })
  }

  claim if report_rules.omits_other_teams(entries, seen) {
    report_rules.omits_other_teams(result, seen)
  }

  claim if report_rules.covers_any_rotation(entries, seen) {
    report_rules.covers_any_rotation(result, seen)
  }

  setbacks = seen.setbacks.map((name, setback) => Holdup { name, reason: :setback(setback) })
  entries_for_team(seen, setbacks) + entries.filter(held => not seen.setbacks.has(held.name))
}

fn entries_for_team(seen: Snapshot, found: [Holdup]) -> List<Entry> {
  found.filter_map(holdup => {
    if seen.is_in_other_team(holdup.name) { return none }
    entry(seen, holdup)
  })
}

fn entry(seen: Snapshot, holdup: Holdup) -> Entry {
  consumer = seen.account.consumers.get(holdup.name)
  Entry {
    name: holdup.name,
    risk: consumer?.risk,
    owner: consumer?.owner,
    needs_attention: holdups.needs_attention(holdup.reason),
    reason: code(holdup.reason),
    detail: wording.detail(holdup.reason),
  }
}

table code(reason: Reason) -> Code {
  :queued                   => :queued
  :not_given                => :not_given
  :switching(_, _)          => :switching
  :overdue(_, _)            => :overdue
  :still_on(:old_key, _)    => :still_on_old_key
  :still_on(:new_key, _)    => :still_on_new_key
  :has_withdrawn_key        => :still_on_new_key
  :recently_switched(_, _)  => :recently_switched
  :no_live_key              => :no_live_key
  :setback(:refused(_))     => :refused
  :setback(:call_failed(_)) => :call_failed
  :unknown_caller(_, _)     => :unknown_caller
  :unlisted(_)              => :unlisted
  :has_unstored_key(_)      => :has_unstored_key
  :used_unstored_key(_, _)  => :used_unstored_key
}

// ## Warnings, which are the notes that need attention

fn usage_warnings(seen: Snapshot) -> List<Note> {
  if seen.is_usage_stale() { [:usage_is_stale(seen.issued.usage_through)] } else { [] }
}

pub const max_pause_days = 14

// A pause may have been forgotten, or be keeping a leaked key live.
fn pause_warnings(seen: Snapshot) -> List<Note> {
  claim result.is_empty() != rules.is_pause_a_worry(seen)

  since = seen.configured.paused_since else return []
  var warnings = List<Note>()
  if seen.now - since > 24h * max_pause_days { warnings.push(:pause_is_old) }
  if seen.configured.replace is some(key_id) and seen.is_live(key_id) {
    warnings.push(:pause_holds_up_start(key_id))
  }

  warnings
}

// `start` can't know which key leaked, and nothing remembers that it passed these over.
fn start_warnings(seen: Snapshot, passed_over: [Text]) -> List<Note> {
  claim result.is_empty() != rules.needs_another_start(seen, passed_over)

  passed_over
    .filter(id => seen.is_live(id) and not seen.configured.withdrawn.has(id))
    .map(id => Note.passed_over(id))
}

// ## Other notes

fn stage_notes(seen: Snapshot, current: Stage, left_out: Int) -> List<Note> {
  // Without this, a team's report could show a wait and no reason for it.
  others: List<Note> = if left_out > 0 { [:waits_for_other_teams(left_out)] } else { [] }
  match current {
    :single(_) => []
    :unstored(pair) =>
      others + [usage_note(pair.new_key)] + lag_notes(seen, plan.lost_at(pair.new_key))
    :rotating(pair) => others + revocation_notes(seen, pair.old_key, earliest_silence(seen, pair))
    :rolling_back(pair, requested) => others + revocation_notes(seen, pair.new_key, requested)
    :unmanaged => seen.issued.keys.map(usage_note)
  }
}

// The old key's silence doesn't count from before the new key's creation, or from before an unknown
// caller's use of that.
fn earliest_silence(seen: Snapshot, pair: Pair) -> Moment {
  var earliest = pair.new_key.created_at
  for caller, used in pair.new_key.last_used {
    if not seen.account.consumers.has(caller) { earliest = max(earliest, used) }
  }

  earliest
}

// The key's silence counts from its latest use, but not from before `earliest`.
fn revocation_notes(seen: Snapshot, key: Key, earliest: Moment) -> List<Note> {
  var silent_from = earliest
  for _, used in key.last_used { silent_from = max(silent_from, used) }

  until = silent_from + seen.account.quiet_period()
  [Note.stays_live(key.id, until)] + lag_notes(seen, until)
}

// Says why a wait goes on after its end has come by our clock. Stale usage has a note of its own.
fn lag_notes(seen: Snapshot, wait_end: Moment) -> List<Note> {
  reached = seen.issued.usage_through
  if seen.is_usage_stale() or not (reached < wait_end <= seen.now) { return [] }
  [:usage_lags(reached)]
}

fn usage_note(key: Key) -> Note {
  uses = key.last_used.entry_list()
  latest = uses.max_by(use => use.value) else return :never_used(key.id)
  :last_used(key.id, latest.key, latest.value)
}

// These aren't among the holdups, and a later `status` can't show them.
fn other_setback_notes(seen: Snapshot) -> List<Note> {
  var counts = Map<Code, Int>()
  for name, setback in seen.setbacks {
    if seen.is_in_other_team(name) { counts.increment(code(:setback(setback))) }
  }

  counts.map((kind, count) => Note.setbacks_of_other_teams(kind, count))
}

fn next_step_notes(seen: Snapshot) -> List<Note> {
  if plan.next_step(seen) is some(step) { [:next_step(step)] } else { [] }
}
