// What a report has to say of its snapshot. As with rules.stet, only claims use these, and they
// call nothing of the code that they judge.
import ./report { Entry, Report }
import ./rules
import ./snapshot { Key, Snapshot }

// The report asks for attention just when the account needs it, gives any pause, and lists any
// setbacks and any rotation's or rollback's holdups, apart from other teams' consumers.
pub spec fn describes(report: Report, seen: Snapshot, passed_over: [Text]) -> Bool {
  report.phase is not :failed
    and report.needs_attention
      == (rules.needs_a_person(seen) or rules.needs_another_start(seen, passed_over))
    and report.paused_since == seen.configured.paused_since
    and omits_other_teams(report.holdups, seen)
    and lists_setbacks(report.holdups, seen)
    and covers_any_rotation(report.holdups, seen)
}

pub spec fn omits_other_teams(entries: [Entry], seen: Snapshot) -> Bool {
  every held in entries { not rules.is_in_other_team(seen, held.name) }
}

// In the rules below, only another team's consumer may go without an entry.
spec fn accounts_for(entries: [Entry], seen: Snapshot, name: Str) -> Bool {
  rules.is_in_other_team(seen, name) or any held in entries { held.name == name }
}

// Whoever had a setback has a marked entry that says which, and nobody else has one.
pub spec fn lists_setbacks(entries: [Entry], seen: Snapshot) -> Bool {
  (every name, _ in seen.setbacks { accounts_for(entries, seen, name) }) and every held in entries {
    match seen.setbacks.get(held.name) {
      some(:refused(_)) => held.reason is :refused and held.needs_attention
      some(:call_failed(_)) => held.reason is :call_failed and held.needs_attention
      none => not tells_of_setback(held)
    }
  }
}

pub spec fn tells_of_setback(held: Entry) -> Bool {
  held.reason is :refused or held.reason is :call_failed
}

pub spec fn covers_any_rotation(entries: [Entry], seen: Snapshot) -> Bool {
  if seen.issued.keys is [first, second] {
    covers_rotation(entries, seen, first, second) and covers_rotation(entries, seen, second, first)
  }
}

spec fn covers_rotation(entries: [Entry], seen: Snapshot, old_key: Key, new_key: Key) -> Bool {
  if rules.is_rolling_out(seen, old_key, new_key) {
    return lists_holdups(entries, seen, old_key, new_key)
  }

  if rules.is_rolling_back(seen, old_key, new_key) {
    return lists_rollback_holdups(entries, seen, old_key, new_key)
  }

  if rules.is_rotation(seen, old_key, new_key) { lists_dependents(entries, seen, new_key) }
}

// Setbacks aside, whoever may depend on the key has a marked entry, and nobody else has one.
pub spec fn lists_dependents(entries: [Entry], seen: Snapshot, key: Key) -> Bool {
  (every name: Text {
    if rules.may_depend_on(seen, key, name) { accounts_for(entries, seen, name) }
  })
    and every held in entries {
      seen.setbacks.has(held.name)
        or (rules.may_depend_on(seen, key, held.name) and held.needs_attention)
    }
}

// Setbacks aside, whoever holds up the rotation has an entry, and nobody else. Just those who are
// stuck are marked.
pub spec fn lists_holdups(entries: [Entry], seen: Snapshot, old_key: Key, new_key: Key) -> Bool {
  (every name: Text {
    if rules.holds_up(seen, old_key, new_key, name) { accounts_for(entries, seen, name) }
  })
    and every held in entries {
      seen.setbacks.has(held.name)
        or (rules.holds_up(seen, old_key, new_key, held.name)
          and held.needs_attention == rules.is_stuck(seen, old_key, new_key, held.name))
    }
}

pub spec fn lists_rollback_holdups(
  entries: [Entry],
  seen: Snapshot,
  old_key: Key,
  new_key: Key,
) -> Bool {
  (every name: Text {
    if rules.holds_up_rollback(seen, old_key, new_key, name) { accounts_for(entries, seen, name) }
  })
    and every held in entries {
      seen.setbacks.has(held.name)
        or (rules.holds_up_rollback(seen, old_key, new_key, held.name)
          and held.needs_attention == rules.is_stuck_in_rollback(seen, old_key, new_key, held.name))
    }
}
