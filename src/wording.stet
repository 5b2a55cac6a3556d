// The sentences of a report.
import ./holdups { Reason }
import ./plan
import ./report { Note }
import ./snapshot { Snapshot }
import ./stage { Stage }

pub fn summary(seen: Snapshot, current: Stage) -> Text {
  match current {
    :single(key) if seen.is_withdrawn(key) =>
      "{key.id} is the only live key, and is due for rotation now, because it was withdrawn"
    :single(key) =>
      "{key.id} is the only live key, and is due for rotation at {shown(plan.due_at(seen, key))}"
    :unstored(pair) if plan.is_in_use(seen, pair.new_key) =>
      "{pair.new_key.id} is in use, but the configuration server lacks its value"
    :unstored(pair) => "{pair.new_key.id} was created but not stored, and counts as lost from {shown(plan.lost_at(pair.new_key))}"
    :rotating(pair) => {
      switched = progress(seen, name => stage.has_switched(seen, pair, name))
      "replacing {pair.old_key.id} with {pair.new_key.id}, {switched} switched"
    }
    :rolling_back(pair, _) => {
      back = progress(seen, name => stage.is_back(seen, pair, name))
      "rolling back from {pair.new_key.id} to {pair.old_key.id}, {back} back"
    }
    :unmanaged if seen.issued.keys.is_empty() => "it has no live key to replace"
    :unmanaged => "it has {seen.issued.keys.size} live keys that aren't one of keyturn's rotations, so revoke all but one by hand"
  }
}

pub fn failure(message: Str) -> Text { "failed: {message}" }

// How many of the team's consumers are done, as in "1 of 2".
fn progress(seen: Snapshot, is_done: fn(Str) -> Bool) -> Text {
  known = seen.account.consumers
  done = known.count((name, _) => not seen.is_in_other_team(name) and is_done(name))
  total = known.count((name, _) => not seen.is_in_other_team(name))
  "{done} of {total}"
}

// This follows the holdup's name.
pub fn detail(reason: Reason) -> Text {
  match reason {
    :queued => "waits its turn for the new key"
    :not_given => "hasn't been given the new key, though its turn has come and the key is over {holdups.max_days_to_give} days old"
    :switching(to, due) => "has the {to.word} key, and should switch by {shown(due)}"
    :overdue(to, due) =>
      "hasn't used the {to.word} key since it was assigned, and should have by {shown(due)}"
    :still_on(from, used) => "has used the {from.other().word} key, but was still using the {from.word} one at {shown(used)}"
    :has_withdrawn_key => "still has the withdrawn key on the configuration server"
    :recently_switched(from, used) =>
      "has switched, and last used the {from.word} key at {shown(used)}"
    :no_live_key => "has no live key on the configuration server"
    :setback(:refused(status)) =>
      "was refused a key by the configuration server, with status {status}"
    :setback(:call_failed(some(status))) =>
      "may not have been given a key, since the call failed with status {status}"
    :setback(:call_failed(none)) =>
      "may not have been given a key, since the call had no complete answer"
    :unknown_caller(key_id, used) => "isn't in the inventory, and used {key_id} at {shown(used)}"
    :unlisted(some(key_id)) =>
      "isn't in the inventory, and has {key_id} on the configuration server"
    :unlisted(none) =>
      "isn't in the inventory, and has a key that isn't live on the configuration server"
    :has_unstored_key(key_id) => "has {key_id} on the configuration server, so it can't be cleared"
    :used_unstored_key(key_id, used) => "used {key_id} at {shown(used)}, so it can't be cleared"
  }
}

pub fn note(said: Note) -> Text {
  match said {
    :waits_for_other_teams(count) =>
      "it waits for {of_other_teams(count)}, which status lists without --owner"
    :setbacks_of_other_teams(:refused, count) =>
      "the configuration server refused a live key to {of_other_teams(count)}"
    :setbacks_of_other_teams(_, count) =>
      "a call failed to give a live key to {of_other_teams(count)}"
    :last_used(key_id, caller, at) => "{key_id} was last used by {caller} at {shown(at)}"
    :never_used(key_id) => "{key_id} has no recorded use"
    :stays_live(key_id, until) => "{key_id} stays live until at least {shown(until)}"
    :usage_lags(reached) =>
      "it waits for the issuer's usage, which has only reached {shown(reached)}"
    :usage_is_stale(reached) =>
      "nothing can be revoked, since the issuer's usage stops at {shown(reached)}"
    :pause_is_old => "the pause is over {report.max_pause_days} days old"
    :pause_holds_up_start(key_id) =>
      "start asked for {key_id} to be replaced, which the pause holds up"
    :passed_over(key_id) =>
      "{key_id} is still live, so if it has leaked, run start again once it's the only live key"
    :next_step(step) => "advance will {step}"
  }
}

fn of_other_teams(count: Int) -> Text { "{count.with_noun("consumer")} of other teams" }

pub fn shown(moment: Moment) -> Text { "{moment.round_down(1s)}".replace(".000Z", "Z") }
