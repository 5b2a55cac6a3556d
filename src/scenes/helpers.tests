// What the scenes share. A helper that only one subject needs is in that subject's file.
import json
import tasks
import server/scenarios { CommandResult, Peers, day, run_command, wait, write_file }
import ../fakes { FirstKey }
import ../inventory { Account, Cadence, Consumer, Inventory, Risk }

with scenarios
with Peers = fakes.Servers.new()

// ## Inventories

// Billing is the only account, and its consumers have no owner.
pub fn billing_with(rows: [(Str, Risk, Cadence)]) -> Inventory {
  var consumers = Map<Text, Consumer>()
  for (name, risk, runs) in rows { consumers[name] = Consumer { risk, runs } }
  Inventory { accounts: Map.of_pairs([("billing", Account { consumers })]) }
}

pub const batch_and_pay = billing_with([("batch", :low, :weekly), ("pay", :critical, :always)])

pub const web_batch_and_pay =
  billing_with([("web", :low, :always), ("batch", :medium, :weekly), ("pay", :critical, :always)])

pub const abc_and_pay = billing_with([
  ("a", :low, :always),
  ("b", :low, :always),
  ("c", :low, :always),
  ("pay", :critical, :always),
])

// In billing, shop has web and pay, and data has feed. In search, data has crawl.
pub fn shop_and_data(feed_risk: Risk = :low) -> Inventory {
  billing = Map<Text, Consumer>.of_pairs([
    ("web", Consumer { risk: :low, runs: :always, owner: "shop" }),
    ("feed", Consumer { risk: feed_risk, runs: :always, owner: "data" }),
    ("pay", Consumer { risk: :critical, runs: :always, owner: "shop" }),
  ])
  search =
    Map<Text, Consumer>.of_pairs([("crawl", Consumer { risk: :low, runs: :always, owner: "data" })])
  accounts = Map<Text, Account>.of_pairs([
    ("billing", Account { consumers: billing }),
    ("search", Account { consumers: search }),
  ])
  Inventory { accounts }
}

// ## Setting a scene

// These become the only accounts, on both servers and in inventory.json. Everyone has k1, which is
// due.
pub fn set_up(known: Inventory, first_key: FirstKey) {
  write_file("inventory.json", json.encode(known))
  Peers.start_over(known, first_key)
}

// From now on, a key of billing's is due only after ten years.
pub fn make_no_key_due() {
  patient = Account { consumers: Peers.accounts["billing"].listed, rotate_after_days: 3650 }
  write_file("inventory.json", json.encode(Inventory {
    accounts: Map.of_pairs([("billing", patient)]),
  }))
}

// Sets up shop and data, with a k2 of this age. Billing's consumers have switched, apart from
// these.
pub fn rotate_teams(age: Duration, left_on_k1: [Text] = []) {
  set_up(shop_and_data(), :k1_stored)
  Peers.rotate_by_hand(age, everyone().filter(name => not left_on_k1.has(name)), Clock.now())
}

// k2 is made, and each consumer gets it and uses it.
pub fn switch_everyone() {
  for name in everyone() {
    _ = run_command("advance")
    Peers.run_consumers([name], Clock.now())
  }
}

// web, batch and pay have been on k2 for 20 days, so `advance` would revoke k1.
pub fn settle_on_new_key() {
  set_up(web_batch_and_pay, :k1_stored)
  switch_everyone()
  wait(20 * day)
  run_everyone(ago: 1m)
  expect run_command("status").stdout.contains("advance will revoke the old key k1")
}

pub type Plight = only_key | unstored | rotating | paused | rolling_back

// Everyone in billing is put on a key that they have to leave. Returns that key's id.
pub fn strand_everyone(plight: Plight) -> Text {
  now = Clock.now()
  if plight is not :only_key { Peers.rotate_by_hand(1m, [], now) }
  match plight {
    :only_key => Peers.accounts["billing"].keys[0].created_at = now
    :unstored => _ = Peers.accounts["billing"].configured.keys.swap_remove("k2")
    :rotating => {}
    :paused => Peers.accounts["billing"].configured.paused_since = now
    :rolling_back => Peers.accounts["billing"].configured.withdrawn["k2"] = now
  }

  bad_id = if plight is :rolling_back { "k2" } else { "k0" }
  for name in everyone() { Peers.assign_by_hand(name, bad_id, now) }
  bad_id
}

// ## Consumers

// Billing's consumers, in order of risk.
pub fn everyone() -> List<Text> { Peers.everyone() }

// Each of them uses the key that it has.
pub fn run_everyone(ago: Duration = 0s) { Peers.run_consumers(everyone(), Clock.now() - ago) }

// ## Running the command

// Runs the command, and the other work once the command has been under way for a while.
pub fn run_with(command: Str, after: Duration, meanwhile: fn()) -> CommandResult {
  (_, ran) = tasks.all(
    () => {
      _ = tasks.sleep(after)
      meanwhile()
    },
    () => run_command(command),
  )
  ran
}

// A drawn time into a run, counted in the steps that its test chooses.
pub type Ticks = Int where 0 <= it <= 20

// Runs the rotation to its end, wherever it had got to. The fakes check the rules at each call.
pub fn expect_rotation_to_finish() {
  for days in [1, 1, 1, 9] {
    wait(days * day)
    run_everyone()
    expect run_command("advance billing").exit_code == 0
  }

  expect Peers.live_ids() is [id] and id != "k1" and Peers.assigned_ids() == [id, id, id]
}

// ## Reading what it did

// The first account's phase, and then each of its holdups, from the output of --json.
pub fn outline(ran: CommandResult) -> List<Text> {
  reports = json.parse(ran.stdout)
  first = reports.root().item(0)
  var lines: List<Text> = [first.at("phase").text()]
  for held in first.at("holdups").items() {
    mark = if held.at("needs_attention").bool() { "!" } else { "-" }
    lines.push("{mark} {held.at("name").text()} {held.at("reason").text()}")
  }

  lines
}

pub fn search_key_ids() -> List<Text> { Peers.accounts["search"].keys.map(key => key.id) }

// ## Drawn histories

pub type Request = advance | start | pause | resume | rollback
pub type Team = shop | data

pub type Action =
  | run(Request)
  | advance(Team)
  | withdraw  // A rollback is recorded, and left for the teams' runs to carry out.
  | consumers_run
  | day_passes
  | nine_days_pass

// These are for an account that's run as a whole.
pub type AccountAction = Action where it is not :advance(_) | :withdraw
pub type AccountActions = List<AccountAction> where it.size <= 16

// These are for one that only shop and data run.
pub type TeamAction = Action where it is not :run(_) | :day_passes
pub type TeamActions = List<TeamAction> where it.size <= 12

pub fn perform(action: Action) {
  now = Clock.now()
  match action {
    :run(request) => _ = run_command("{request.name} billing")
    :advance(team) => advance_for(team)
    :withdraw => if Peers.live_ids() is [_, id] {
      Peers.accounts["billing"].configured.withdrawn[id] = now
    }
    :consumers_run => run_everyone()
    :day_passes => wait(day)
    :nine_days_pass => wait(9 * day)
  }
}

// The team's run has to leave the other's consumers as they are.
pub fn advance_for(team: Team) {
  earlier = copy Peers.accounts["billing"].configured.consumers
  expect run_command("--owner {team.name} advance billing").exit_code is 0 | 1
  for name, assigned in earlier {
    is_own = (name == "feed") == (team is :data)
    expect is_own or Peers.accounts["billing"].configured.consumers[name] == assigned
  }
}
