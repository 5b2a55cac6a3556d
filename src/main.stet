// keyturn replaces the keys that many programs share. README.md says how to use it.

// A panic in one account's work would lose every account's report.
must only panic explicitly

import cli
import error
import io
import system
import tasks
import ./config_server
import ./inventory { Account, Inventory }
import ./issuer
import ./key_value
import ./output
import ./report { Report }
import ./report_rules
import ./rotation { Servers }
import ./rules

// Each change is allowed by the latest snapshot of that same account.
claim before issuer.Issuer.create(_, account, label) inside rotation.advance {
  last rotation.observe(_, observed) returned seen
    and observed == account
    and seen.issued.keys is [key]
    and rules.may_create(seen, key.id)
    and rules.is_label_for(label, key)
}

claim before config_server.ConfigServer.assign(
  _, account, consumer, key_id, only_from,
) inside rotation.advance {
  last rotation.observe(_, observed) returned seen
    and observed == account
    and rules.may_assign(seen, consumer, key_id)
    and rules.respects_my_requests(seen, consumer, key_id)
    and rules.disturbs_no_other_team(seen, consumer)
    and rules.is_safe_whenever_it_arrives(seen, consumer, only_from)
}

claim before config_server.ConfigServer.write_off(_, account, key_id) inside rotation.advance {
  last rotation.observe(_, observed) returned seen
    and observed == account
    and rules.may_write_off(seen, key_id)
}

claim before issuer.Issuer.revoke(_, account, key_id) inside rotation.advance {
  last rotation.observe(_, observed) returned seen
    and observed == account
    and (rules.may_clear(seen, key_id) or rules.may_discard(seen, key_id))
    and rules.cuts_nobody_off(seen, key_id)
    and not rules.is_fallback(seen, key_id)
}

claim before issuer.Issuer.try_to_revoke(_, account, key_id) inside rotation.advance {
  last rotation.observe(_, observed) returned seen
    and observed == account
    and rules.may_retire(seen, key_id)
    and rules.cuts_nobody_off(seen, key_id)
    and not rules.is_fallback(seen, key_id)
}

// Each try at revoking my old key comes straight after a check that I haven't paused. Nothing else
// is read in between, and no check serves for two tries.
claim before issuer.Issuer.try_to_revoke(_, account, _) inside rotation.advance {
  last config_server.ConfigServer.configuration(_, asked) returned latest
    and asked == account
    and latest.paused_since is none
    and (after issuer.Issuer.live_keys returned _ {
      config_server.ConfigServer.configuration called
    })
    and after issuer.Issuer.try_to_revoke returned _ {
      config_server.ConfigServer.configuration called
    }
}

// One free place isn't used twice, even after a call that may or may not have filled it.
claim before issuer.Issuer.create inside rotation.advance {
  issuer.Issuer.create never failed
    and after issuer.Issuer.create returned _ { rotation.observe called }
}

// A value is stored only under the account and the id that it was issued for.
claim before config_server.ConfigServer.store(_, account, key_id, value) inside rotation.advance {
  any issuer.Issuer.create(_, issued_for, _) returned key {
    issued_for == account and key.id == key_id and identical(key.value, value)
  }
}

// A replacement is asked for only by `start`, and never of a rotation's new key.
claim before config_server.ConfigServer.request_replacement(
  _, account, key_id,
) inside rotation.start {
  last rotation.observe(_, observed) returned seen
    and observed == account
    and any key in seen.issued.keys { key.id == key_id and rules.is_outgoing(seen, key) }
}

// A key is withdrawn only by `rollback`, and only if there's a stored old key to go back to.
claim before config_server.ConfigServer.withdraw(_, account, key_id) inside rotation.roll_back {
  last rotation.observe(_, observed) returned seen
    and observed == account
    and any key in seen.issued.keys { key.id == key_id and rules.may_withdraw(seen, key) }
}

// Apart from the two reads, the calls above are the only ones that reach a server.
claim never uses network except [
  config_server.ConfigServer.configuration,
  config_server.ConfigServer.assign,
  config_server.ConfigServer.pause,
  config_server.ConfigServer.request_replacement,
  config_server.ConfigServer.resume,
  config_server.ConfigServer.store,
  config_server.ConfigServer.withdraw,
  config_server.ConfigServer.write_off,
  issuer.Issuer.live_keys,
  issuer.Issuer.create,
  issuer.Issuer.revoke,
  issuer.Issuer.try_to_revoke,
]

// A key's value is opened only to store it.
claim never uses key_value.KeyValue.expose except [config_server.ConfigServer.store]

const accounts_at_once = 8

// Rotates shared service keys. Set ISSUER_URL, ISSUER_TOKEN, CONFIG_URL and CONFIG_TOKEN.
data Options {
  inventory: cli.File?,  // the accounts and their consumers (default: inventory.json)
  json: Bool,            // print the report as JSON
  owner: Text?,          // run status or advance for just this team's consumers
  command: Command,
}

type Command =
  | status(accounts: List<Text>)   // report on these accounts, or all, and change nothing
  | advance(accounts: List<Text>)  // take every step that's safe now, and then report
  | start(accounts: Names)         // rotate these accounts without waiting until they're due
  | pause(accounts: Names)         // hold these accounts' rotations where they are
  | resume(accounts: Names)        // let these accounts' rotations go on
  | rollback(accounts: Names)      // pause these accounts, and move everyone back to the old key

type Names = List<Text> where it.size > 0

Options is cli.Cli {
  inventory as "-i --inventory FILE", owner as "--owner NAME", command as "COMMAND"
}

fn load_inventory(path: Path) -> Inventory {
  source = io.read(path) catch e { fail error.other("can't read the inventory: {e}") }
  inventory.parse(source) catch e { fail error.other("the inventory isn't valid: {e}") }
}

// Returns each account that the command is about, once.
fn chosen_accounts(command: Command, team: Text?, known: Inventory) -> List<Text> {
  claim if succeeds {
    every name in result { rules.concerns(known, team, name) }
  }

  claim if succeeds { team is none or command is :status(_) | :advance(_) }
  claim if succeeds {
    every name: Text {
      result.has(name) == match command {
        :status([]) | :advance([]) => rules.concerns(known, team, name)
        :status(names) | :advance(names) => names.has(name)
        :start(names) | :pause(names) | :resume(names) | :rollback(names) => names.has(name)
      }
    }
  }

  named = match command {
    :status(names) | :advance(names) => names[..]
    :start(names) | :pause(names) | :resume(names) | :rollback(names) => names[..]
  }

  covered = if team is some(owner) {
    accounts_of_team(command, owner, known)
  } else {
    known.accounts.keys()
  }

  for name in named {
    account = known.accounts.get(name) else fail error.other("the inventory has no account {name}")
    if team is some(owner) and not account.has_consumer_of(owner) {
      fail error.other("account {name} has no consumer whose owner is {owner}")
    }
  }

  if named.is_empty() { covered } else { Set.of(named).keys() }
}

// Fails if the command can't be run for one team, or the team has no consumer.
fn accounts_of_team(command: Command, team: Str, known: Inventory) -> List<Text> {
  if whole_account_command(command) is some(word) {
    fail error.other("--owner can't be used with {word}, which is about a whole account")
  }

  names = known.accounts.keys().filter(name => known.accounts[name].has_consumer_of(team))
  if names.is_empty() {
    fail error.other("the inventory has no consumer whose owner is {team}")
  }

  names
}

table whole_account_command(command: Command) -> Str? {
  :status(_) or :advance(_) => none
  :start(_)                 => "start"
  :pause(_)                 => "pause"
  :resume(_)                => "resume"
  :rollback(_)              => "rollback"
}

spec fn has_seen_pause(name: Str) -> Bool {
  any config_server.ConfigServer.configuration(_, asked) returned reply {
    asked == name and reply.paused_since is not none
  }
}

fn handle(command: Command, servers: Servers, name: Str, account: Account, team: Text?) -> Report {
  proved require team is none or command is :status(_) | :advance(_)

  // `status` changes nothing, since every change is made inside one of these.
  claim before rotation.advance(_, asked, listed, owner) {
    command is not :status(_) and asked == name and identical(listed, account) and owner == team
  }

  claim before rotation.start(_, asked, _) { command is :start(_) and asked == name }
  claim before rotation.roll_back(_, asked, _) { command is :rollback(_) and asked == name }
  claim before config_server.ConfigServer.pause(_, asked) {
    command is :pause(_) | :rollback(_) and asked == name
  }

  claim before config_server.ConfigServer.resume(_, asked) {
    command is :resume(_) and asked == name
  }

  claim config_server.ConfigServer.resume.calls.size <= 1

  // A request is recorded before any step is taken, and a pause before anything is read.
  claim before rotation.observe {
    command is not :pause(_) | :rollback(_) or config_server.ConfigServer.pause returned _
  }

  claim before rotation.advance {
    (command is not :resume(_) or config_server.ConfigServer.resume returned _)
      and (command is not :rollback(_) or config_server.ConfigServer.withdraw returned _)
  }

  // Nothing more is done after a pause until the server has shown it.
  claim before rotation.advance {
    command is not :pause(_) | :rollback(_) or has_seen_pause(name)
  }

  claim before config_server.ConfigServer.withdraw { has_seen_pause(name) }

  claim command is :status(_) or if succeeds { rotation.advance returned _ }
  claim command is not :start(_) or if succeeds { rotation.start returned _ }

  // `status` tries no assignment, so it has no setback to report.
  claim before rotation.observe(_, _, _, _, setbacks) {
    command is not :status(_) or setbacks.is_empty()
  }

  // The report is of the latest snapshot, which has the consumers that the inventory lists.
  claim if succeeds {
    last rotation.observe(_, observed) returned seen
      and observed == name
      and identical(seen.account, account)
      and seen.team == team
      and result.account == name
      and if command is :start(_) {
        last rotation.start returned started
          and report_rules.describes(result, seen, started.passed_over)
      } else {
        report_rules.describes(result, seen, [])
      }
  }

  seen = match command {
    :status(_) => rotation.observe(servers, name, account, team)
    :advance(_) => rotation.advance(servers, name, account, team)
    :start(_) => {
      started = rotation.start(servers, name, account)
      return report.of_snapshot(name, started.seen, started.passed_over)
    }
    :pause(_) => rotation.pause(servers, name, account)
    :resume(_) => rotation.resume(servers, name, account)
    :rollback(_) => rotation.roll_back(servers, name, account)
  }

  report.of_snapshot(name, seen)
}

fn report_on(
  command: Command,
  servers: Servers,
  name: Str,
  account: Account,
  team: Text?,
) -> Report {
  proved require team is none or command is :status(_) | :advance(_)
  claim before handle(given, _, asked, listed, owner) {
    identical(given, command) and asked == name and identical(listed, account) and owner == team
  }

  claim every handle returned made { identical(result, made) }
  claim result.account == name
  claim (result.phase is :failed) == (handle failed _)

  handle(command, servers, name, account, team) catch e {
    match e {
      error.Error(cause) => report.of_failure(name, cause.operator_message())
      rotation.OnlyPaused(only) =>
        report.of_failure(name, "can't roll back, because {only.reason}", only.paused_since)
    }
  }
}

// Fails only before it has called a server. After that, one account's failure doesn't stop another.
fn run(options: Options) -> List<Report> {
  claim if fails { report_on never called }

  // The accounts are chosen by the command and the team that were given, from the whole inventory.
  claim before chosen_accounts(command, team, known) {
    identical(command, options.command)
      and team == options.owner
      and any load_inventory returned loaded { identical(known, loaded) }
  }

  // Each account gets the command and the team that were given, and its own entry in the inventory.
  claim before report_on(command, _, name, account, team) {
    identical(command, options.command)
      and team == options.owner
      and any load_inventory returned known {
        known.accounts.get(name) is some(listed) and identical(listed, account)
      }
  }

  // Each account that was chosen has its report in the result, which has nothing else.
  claim if succeeds {
    last chosen_accounts returned names
      and result.size == names.size
      and every i, name in names { result[i].account == name }
  }

  claim if succeeds {
    every listed in result {
      any report_on returned made { identical(listed, made) }
    }
  }

  known = load_inventory(options.inventory?.path() else "inventory.json")
  names = chosen_accounts(options.command, options.owner, known)
  servers = Servers { issuer: issuer.connect(), config: config_server.connect() }
  tasks.map(names, max_tasks: accounts_at_once, name => {
    account = known.accounts.get(name) else panic("only accounts in the inventory are chosen")
    report_on(options.command, servers, name, account, options.owner)
  })
}

fn main() -> u8 {
  // A valid command line is always run, and a run that can't start exits with 2.
  claim run called or cli.read<Options> failed _
  claim before run(options) {
    any cli.read<Options> returned asked { identical(options, asked) }
  }

  claim if run failed _ { result == 2 }

  // The reports are printed and decide the exit code, unless they can't be written.
  claim every run(options) returned reports {
    if io.write_stdout failed _ {
      result == 3
    } else {
      result == output.exit_code(reports)
        and io.printed()
          == if options.json {
            output.as_json(reports).bytes
          } else {
            output.as_text(reports).bytes
          }
    }
  }

  options = cli.read<Options>("keyturn") catch e { return cli.report(e) }
  reports = run(options) catch e { return io.report(2, "keyturn: {e}") }
  text = if options.json { output.as_json(reports) } else { output.as_text(reports) }
  io.write_stdout(text) catch e { return io.report(3, "keyturn: the report was lost: {e}") }

  output.exit_code(reports)
}
