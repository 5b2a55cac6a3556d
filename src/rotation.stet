// Carries out one account's rotation on the two servers.
import error
import system
import ./config_server { ConfigServer }
import ./inventory { Account }
import ./issuer { Issuer, NewKey }
import ./patience { Patience }
import ./plan { Step }
import ./remote { Outcome }
import ./snapshot { Configured, Setback, Snapshot }
import ./stage
import ./rules

pub data Servers { issuer: Issuer, config: ConfigServer }

// The issuer is asked last. So usage is as recent as it can be, and a key that's assigned but isn't
// listed is really dead, and not one that another run has just created.
pub fn observe(
  servers: Servers,
  name: Str,
  account: Account,
  team: Text? = none,
  setbacks: Map<Text, Setback> = Map(),
) -> Snapshot {
  claim before ConfigServer.configuration { Issuer.live_keys never called }

  // The snapshot is just what the two servers said of this account, during this call.
  claim if succeeds {
    identical(result.account, account)
      and result.team == team
      and identical(result.setbacks, setbacks)
  }

  claim if succeeds {
    last ConfigServer.configuration(_, asked) returned reply
      and asked == name
      and identical(result.configured, reply)
  }

  claim if succeeds {
    last Issuer.live_keys(_, asked) returned reply
      and asked == name
      and identical(result.issued, reply)
  }

  // The clock is read after both, so a slow reply can't make stale usage look recent.
  claim if succeeds { last read_clock returned now and result.now == now }
  claim if succeeds {
    after Issuer.live_keys returned _ { read_clock called }
  }

  configured = read_configuration(servers, name)
  issued = servers.issuer.live_keys(name) catch e { fail error.other("can't read the issuer: {e}") }
  Snapshot { account, issued, configured, now: read_clock(), team, setbacks }
}

fn read_configuration(servers: Servers, name: Str) -> Configured {
  servers.config.configuration(name) catch e {
    fail error.other("can't read the configuration server: {e}")
  }
}

// The HTTP client reads the clock too, so claims need a name for this reading of it.
fn read_clock() -> Moment {
  claim last Clock.now returned now and result == now

  Clock.now()
}

// ## A person's requests

pub data Started { seen: Snapshot, passed_over: List<Text> }

// The request is recorded first, so that a later `advance` carries on if this run loses its key.
pub fn start(servers: Servers, name: Str, account: Account) -> Started {
  claim before advance {
    last observe(_, observed) returned seen and observed == name and every key in seen.issued.keys {
      if rules.is_outgoing(seen, key) {
        any ConfigServer.request_replacement(_, asked, key_id) returned _ {
          asked == name and key_id == key.id
        }
      }
    }
  }

  // The keys that were passed over are those of the run's first snapshot.
  claim before ask_to_replace(_, asked, found) {
    asked == name and advance never called and last observe returned seen and identical(found, seen)
  }

  claim if succeeds {
    last ask_to_replace returned ids and result.passed_over == ids
  }

  passed_over = ask_to_replace(servers, name, observe(servers, name, account))
  Started { seen: advance(servers, name, account), passed_over }
}

// Returns the ids of the live keys that it didn't ask to have replaced.
fn ask_to_replace(servers: Servers, name: Str, found: Snapshot) -> List<Text> {
  claim if succeeds {
    every id: Text {
      result.has(id)
        == (rules.is_live(found, id)
          and not any ConfigServer.request_replacement(_, _, key_id) returned _ { key_id == id })
    }
  }

  live_ids = found.issued.keys.map(key => key.id)
  (outgoing, obstacle): (Text, LogLine?) = match stage.of(found) {
    :single(key) => (key.id, none)
    :unstored(pair) | :rotating(pair) => (pair.old_key.id, "a rotation is under way already")
    :rolling_back(pair, _) => (pair.old_key.id, "a rollback has to finish first")
    :unmanaged => {
      log(name, "a rotation can't start")
      return live_ids
    }
  }

  servers.config.request_replacement(name, outgoing) catch e {
    fail error.other("can't record that {outgoing} is to be replaced: {e}")
  }

  if obstacle is some(line) { log(name, line) }
  live_ids.filter(id => id != outgoing)
}

pub fn pause(servers: Servers, name: Str, account: Account) -> Snapshot {
  record_pause(servers, name)
  advance(servers, name, account)
}

fn record_pause(servers: Servers, name: Str) {
  outcome = servers.config.pause(name) catch e { fail error.other("can't record the pause: {e}") }
  log_outcome(name, "paused", outcome)
  if read_configuration(servers, name).paused_since is none {
    fail error.other("the configuration server agreed to the pause, but doesn't show it")
  }
}

pub fn resume(servers: Servers, name: Str, account: Account) -> Snapshot {
  outcome = servers.config.resume(name) catch e { fail error.other("can't lift the pause: {e}") }
  log_outcome(name, "resumed", outcome)
  advance(servers, name, account)
}

pub data OnlyPaused { reason: Text, paused_since: Moment? }

// The pause comes first, so that it holds whatever else fails, and so that no later run can finish
// the rotation between the reading and the withdrawal.
pub fn roll_back(servers: Servers, name: Str, account: Account) -> Snapshot {
  record_pause(servers, name)
  key_id = key_to_withdraw(observe(servers, name, account))
  outcome = servers.config.withdraw(name, key_id) catch e {
    fail error.other("can't record that {key_id} is withdrawn: {e}")
  }

  log_outcome(name, "withdrew {key_id}", outcome)
  advance(servers, name, account)
}

fn key_to_withdraw(seen: Snapshot) -> Text {
  claim succeeds == any key in seen.issued.keys { rules.may_withdraw(seen, key) }

  reason: Text = match stage.of(seen) {
    :rotating(pair) | :rolling_back(pair, _) => {
      if seen.is_stored(pair.old_key) { return pair.new_key.id }
      "the old key {pair.old_key.id} isn't stored"
    }
    :unstored(pair) => "the new key {pair.new_key.id} isn't stored"
    :single(_) | :unmanaged => "there's no rotation"
  }

  fail OnlyPaused { reason, paused_since: seen.configured.paused_since }
}

// ## Taking steps

spec fn has_every_setback(setbacks: Map<Text, Setback>) -> Bool {
  (every ConfigServer.assign(_, _, consumer) failed _ { setbacks.has(consumer) })
    and every ConfigServer.assign(_, _, consumer) returned answer {
      answer is not :refused(_) or setbacks.has(consumer)
    }
}

spec fn has_happened(consumer: Str, setback: Setback) -> Bool {
  if setback is :refused(status) {
    any ConfigServer.assign(_, _, asked) returned answer {
      asked == consumer
        and (answer == :refused(status) or (answer is :moved_on(_) and status == 412))
    }
  } else {
    any ConfigServer.assign(_, _, asked) failed _ { asked == consumer }
  }
}

// Takes every step that's safe now, and returns how that leaves the account.
pub fn advance(servers: Servers, name: Str, account: Account, team: Text? = none) -> Snapshot {
  claim before observe(_, asked, listed, owner) {
    asked == name and identical(listed, account) and owner == team
  }

  claim if succeeds {
    last observe(_, observed) returned seen
      and observed == name
      and identical(seen.account, account)
      and seen.team == team
      and identical(result, seen)
  }

  claim if succeeds { plan.next_step(result) is none }

  // A change that fails isn't passed over.
  claim if succeeds {
    Issuer.create never failed
      and Issuer.revoke never failed
      and retire never failed
      and ConfigServer.store never failed
      and ConfigServer.write_off never failed
  }

  // An assignment that's refused or fails is kept as a setback, and none is made up.
  claim if succeeds { has_every_setback(result.setbacks) }
  claim if succeeds {
    every consumer, setback in result.setbacks { has_happened(consumer, setback) }
  }

  var taken = List<Step>(), setbacks = Map<Text, Setback>(), patience = Patience()
  loop {
    invariant has_every_setback(setbacks)
    invariant every consumer, setback in setbacks { has_happened(consumer, setback) }

    seen = observe(servers, name, account, team, setbacks)
    step = plan.next_step(seen) else return seen
    if taken.has(step) {
      fail error.other("the servers agreed to {step}, but don't show that they did")
    }

    ending = take_step(servers, name, seen, step, edit setbacks, edit patience)
    if ending is :taken { taken.push(step) }
  }
}

type Ending =
  | taken
  | overtaken  // Somebody changed the account first, so the step may rightly be planned again.

fn take_step(
  servers: Servers,
  name: Str,
  seen: Snapshot,
  step: Step,
  edit setbacks: Map<Text, Setback>,
  edit patience: Patience,
) -> Ending {
  // A value is shown only once, so it's never dropped without a try at storing it.
  claim after Issuer.create returned _ { ConfigServer.store called }
  claim every consumer, setback in setbacks {
    (old setbacks).get(consumer) == setback or has_happened(consumer, setback)
  }

  match step {
    :create(replaces) => {
      key = create(servers, name, replaces) catch e { fail step_error(step, e) }
      store(servers, name, key)
    }
    :assign(key_id, consumers) => hand_out(
      servers,
      name,
      seen,
      key_id,
      consumers,
      edit setbacks,
      edit patience,
    ) catch e {
      fail step_error(step, e)
    }
    :write_off(key_id) => write_off(servers, name, key_id) catch e { fail step_error(step, e) }
    :retire(key_id) => retire(servers, name, seen, key_id, edit patience) catch e {
      fail step_error(step, e)
    }
    :clear(key_id) | :discard(key_id) => revoke(servers, name, key_id) catch e {
      fail step_error(step, e)
    }
  }
}

fn step_error(step: Step, cause: error.Error) -> error.Error {
  error.other("can't {step}: {cause}")
}

fn create(servers: Servers, name: Str, replaces: Str) -> NewKey {
  key = servers.issuer.create(name, stage.label_replacing(replaces))
  log(name, "created {key.id} to replace {replaces}")
  key
}

fn store(servers: Servers, name: Str, key: NewKey) -> Ending {
  outcome = servers.config.store(name, key.id, key.value) catch e {
    fail error.other("can't store {key.id} on the configuration server: {e}")
  }

  log_outcome(name, "stored {key.id}", outcome)
  :taken
}

fn write_off(servers: Servers, name: Str, key_id: Str) -> Ending {
  log_outcome(name, "wrote off {key_id} as lost", servers.config.write_off(name, key_id))
  :taken
}

// This is for a lost or a withdrawn key, which a pause doesn't keep.
fn revoke(servers: Servers, name: Str, key_id: Str) -> Ending {
  log_outcome(name, "revoked {key_id}", servers.issuer.revoke(name, key_id))
  :taken
}

// ## Revoking the old key

type CalledOff {}

// Revokes the old key, unless a person has paused or rolled back since the snapshot.
fn retire(
  servers: Servers,
  name: Str,
  seen: Snapshot,
  key_id: Str,
  edit patience: Patience,
) -> Ending {
  var may_be_revoked = false
  outcome = remote.delete_by(() => {
    if is_called_off(seen, read_configuration(servers, name)) { fail CalledOff {} }

    sent = servers.issuer.try_to_revoke(name, key_id)
    if remote.may_have_worked(sent) { may_be_revoked = true }
    sent
  }) catch CalledOff(_) {
    if may_be_revoked {
      log(name, "stopped trying to revoke {key_id}, but may have done it")
    }

    if patience.bear_called_off_revocation() { return :overtaken }
    fail error.other("a pause keeps coming and going")
  }

  log_outcome(name, "revoked {key_id}", outcome)
  :taken
}

// A rollback pauses too, but its pause may have been lifted already.
fn is_called_off(seen: Snapshot, latest: Configured) -> Bool {
  latest.paused_since is not none
    or latest.withdrawn.any((id, _) => not seen.configured.withdrawn.has(id))
}

// ## Handing a key out

// How one consumer's assignment ended.
type Delivery = given | set_back(Setback) | overtaken

fn hand_out(
  servers: Servers,
  name: Str,
  seen: Snapshot,
  key_id: Str,
  consumers: [Text],
  edit setbacks: Map<Text, Setback>,
  edit patience: Patience,
) -> Ending {
  var ending = Ending.taken
  for consumer in consumers {
    invariant every other, setback in setbacks {
      (old setbacks).get(other) == setback or has_happened(other, setback)
    }

    delivery = give(servers, name, seen, consumer, key_id, edit patience) catch e {
      fail error.other("stopped at {consumer}, because {e}")
    }

    match delivery {
      :given => {}
      :set_back(setback) => setbacks[consumer] = setback
      :overtaken => ending = :overtaken
    }
  }

  ending
}

// Fails only if the trouble isn't just this consumer's: the token is bad, or too many calls in a
// row have failed.
fn give(
  servers: Servers,
  name: Str,
  seen: Snapshot,
  consumer: Str,
  key_id: Str,
  edit patience: Patience,
) -> Delivery {
  // Another team's consumer is on a dead key, but may be served before this call arrives.
  only_from: Text? = if seen.is_in_other_team(consumer) {
    seen.configured.consumers.get(consumer)?.key_id
  } else {
    none
  }

  answer = servers.config.assign(name, consumer, key_id, only_from) catch e {
    status = e.code.to_int()
    if status == 401 or not patience.bear_failed_assignment() { fail e }
    return :set_back(:call_failed(status))
  }

  patience.end_row_of_failures()
  match answer {
    :given => {
      log(name, "gave {key_id} to {consumer}")
      :given
    }
    :refused(status) => :set_back(:refused(status))
    :moved_on(outcome) => {
      log_outcome(name, "gave {key_id} to {consumer}", outcome)
      if patience.believe_moved_on(consumer, only_from) {
        :overtaken
      } else {
        :set_back(:refused(412))
      }
    }
  }
}

// ## The log

fn log_outcome(account: Str, change: LogLine, outcome: Outcome) {
  match outcome {
    :done => log(account, change)
    :perhaps_done => log(account, "{change}, unless another run got there first")
    :too_late => {}
  }
}

fn log(account: Str, change: LogLine) { Log.line("{system.unquoted_line(account)}: {change}") }
