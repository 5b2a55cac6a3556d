// These tests run the real main against the servers in fakes.tests.
import tasks
import server/scenarios {
  Behavior, CommandResult, FakeResponse, Peers, checkpoint, count_writes_containing, day,
  run_command, set_peer, set_peer_behavior, wait, write_file,
}
import ./fakes { Mishap, Trouble, assignment_of, lost_reply, rate_limit }
import ./inventory { Risk }
import ./scenes/helpers {
  Plight, Ticks, expect_rotation_to_finish, outline, run_everyone, run_with, search_key_ids, set_up,
  settle_on_new_key, shop_and_data, strand_everyone, switch_everyone, web_batch_and_pay,
}

with scenarios
with Peers = fakes.Servers.new()

// Runs the story with the real main, against the servers in fakes.tests.
pub fn scene(story: fn()) { fakes.run_scene(main, story) }

// ## Reading

test "a mistake in the command, the settings or the inventory stops it before any call" {
  scene(() => {
    write_file("bad.json", `{"accounts": {"a": {"consumers": {}, "quiet_days": 1}}}`)
    since = checkpoint()
    (command, message) = each(
      ("status billing nope", "the inventory has no account nope"),
      ("-i none.json status", "can't read the inventory"),
      ("-i bad.json status", "must be at least 8"),
      ("CONFIG_TOKEN= status", "CONFIG_TOKEN"),
    )
    ran = run_command(command)
    expect ran.exit_code == 2 and ran.stderr.contains(message)
    expect since.outgoing_calls("GET").is_empty()
  })
}

test "a mistake in the inventory is reported with its account and its consumer" {
  scene(() => {
    checkout = `{"consumers": {"checkout": {"risk": "critical", "runs": "always"}`
    (command, rest, place) = each(
      ("status", `, "invoices": {"risk": "lo", "runs": "weekly"}}}`, "billing, consumer invoices"),
      (
        "advance",
        `}}, "search": {"consumers": {"checkout": {"risk": "low"}}}`,
        "search, consumer checkout",
      ),
      ("status", `}}, "ledger": ` + checkout + `}, "quiet_days": 7}`, "ledger"),
      (
        "status",
        `, "exports": {"risk": "low", "runs": "daily", "onwer": "data"}}}`,
        "billing, consumer exports",
      ),
    )
    write_file("inventory.json", `{"accounts": {"billing": ` + checkout + rest + "}}")
    ran = run_command(command)
    expect ran.exit_code == 2 and ran.stdout == ""
    expect ran.stderr.starts_with("keyturn: the inventory isn't valid: account {place}: ")
  })
}

// Billing is the only account, with these consumers and any other fields.
fn billing_json(consumers: [Str], fields: Str = "") -> Text {
  `{"accounts": {"billing": {"consumers": {` + consumers.join(", ") + "}" + fields + "}}}"
}

const web_json = `"web": {"risk": "low", "runs": "always", "owner": "shop"}`
const pay_json = `"pay": {"risk": "critical", "runs": "always", "owner": "shop"}`

fn expect_no_start(command: Str, message: Str) {
  since = checkpoint()
  ran = run_command(command)
  expect ran.exit_code == 2 and ran.stdout == "" and ran.stderr.contains(message)
  expect since.outgoing_calls("").is_empty()
}

test "an inventory that's named is read in place of inventory.json, even if it's missing or bad" {
  scene(() => {
    write_file("inventory.json", billing_json([web_json, pay_json]))
    expect_no_start("--inventory fleet.json status", "can't read the inventory")

    close = `"close": {"risk": "high", "runs": "fortnightly"}`
    write_file("fleet.json", billing_json([web_json, close]))
    expect_no_start("-i fleet.json advance", "consumer close")
  })
}

test "an inventory with a bad name, a repeated one, a bad number or no end stops the run" {
  scene(() => {
    nightly = `"jobs/nightly": {"risk": "critical", "runs": "always", "owner": "shop"}`
    pay_twice: [Str] = [
      `"pay": {"risk": "critical", "runs": "always"}`,
      `"pay": {"risk": "low", "runs": "weekly"}`,
    ]
    (command, listed, message): (Str, Text, Str) = each(
      ("advance", billing_json([web_json, nightly]), "jobs/nightly"),
      ("status", billing_json(pay_twice), "account billing"),
      ("advance", billing_json([web_json], `, "rotate_after_days": 0`), "rotate_after_days"),
      ("--json status", "{billing_json([web_json, pay_json]).trim_suffix("}}}")}", "isn't valid"),
    )
    write_file("inventory.json", listed)
    expect_no_start(command, message)
  })
}

test "the last --owner counts, and there's no command that forces a revocation" {
  scene(() => {
    write_file("inventory.json", billing_json([web_json, pay_json]))
    expect_no_start("--owner shop --owner ledgers status", "ledgers")
    expect_no_start("revoke billing", "revoke")
  })
}

test "a key that another run hands out between the two reads isn't taken for a dead one" {
  scene(() => {
    Peers.set_fate("k1", :stored)
    earlier = copy Peers.accounts["billing"]
    _ = run_command("advance billing")
    Peers.rewind_until_read(earlier)

    ran = run_command(each("status billing", "advance billing"))
    expect ran.exit_code == 0 and ran.stderr == ""
    expect Peers.assigned_ids() == ["k2", "k1", "k1"]
  })
}

// ## Consumers with no live key

test "two runs at once give a consumer on a dead key the same one, and hasten nobody else" {
  scene(() => {
    _ = run_command("advance billing")
    expected = each("k1", "k2")
    Peers.set_fate(expected, :stored)
    Peers.assign_by_hand("invoices", "k0", Clock.now())
    runs = simulate(only: [], () => tasks.map_index(2, _ => run_command("advance billing")))
    expect Peers.assigned_ids() == ["k2", expected, "k1"] and runs.all(ran => ran.exit_code == 0)
  })
}

// ## Lost keys and other failures

test "two runs that clear a lost key at once make one key in its place" {
  scene(() => {
    Peers.set_fate("k1", :stored)
    Peers.mishaps = [lost_reply("issuer POST")]
    _ = run_command("advance billing")
    wait(10m)
    _ = simulate(only: [], () => tasks.map_index(2, _ => run_command("advance billing")))
    expect Peers.live_ids() == ["k1", "k3"] and Peers.assigned_ids() == ["k3", "k1", "k1"]
  })
}

test "three runs at once, against flaky servers, keep the rules" {
  scene(() => {
    for peer in ["issuer", "config"] { set_peer(peer, :flaky(25)) }
    simulate(
      only: [],
      () => for _ in 0..5 {
        _ = tasks.map_index(3, _ => run_command("advance billing"))
        run_everyone()
        wait(9 * day)
      },
    )

    for peer in ["issuer", "config"] { set_peer(peer, :ok) }
    expect_rotation_to_finish()
  })
}

// ## Starting early

test "two people who start at once make one key" {
  scene(() => {
    _ = simulate(only: [], () => tasks.map_index(2, _ => run_command("start search")))
    expect search_key_ids() == ["k1", "k2"]
    expect Peers.accounts["search"].configured.keys.get("k2") == :stored
  })
}

// ## Pausing

test "a request needs accounts that are in a valid inventory, or no call is made" {
  scene(() => {
    listed = `{"accounts": {"billing": {"consumers": {"web": {"risk": "low", "runs": "always"}, `
    (accounts, risk, message) = each(
      ("", "critical", "ACCOUNTS"),
      (" billing ledger", "critical", "ledger"),
      (" billing", "urgent", "pay"),
    )
    write_file("inventory.json", listed + `"pay": {"risk": "` + risk + `", "runs": "always"}}}}}`)
    since = checkpoint()
    ran = run_command(each("start", "pause", "resume", "rollback") + accounts)
    expect ran.exit_code == 2 and ran.stdout == "" and ran.stderr.contains(message)
    expect ["GET", "PUT", "DELETE"].all(method => since.outgoing_calls(method).is_empty())
  })
}

// ## Requests among other runs and faults

test "a rollback that races an advance, or another rollback, leaves everyone on the old key" {
  scene(() => {
    set_up(web_batch_and_pay, :k1_stored)
    switch_everyone()
    Peers.assign_by_hand("pay", "k1", Clock.now())
    commands: [Str] = ["rollback billing", each("advance", "rollback billing")]
    Peers.accounts["billing"].has_earlier_run = commands[1] == "advance"
    runs = simulate(only: [], () => tasks.map_index(2, i => run_command(commands[i])))
    expect Peers.assigned_ids() == ["k1", "k1", "k1"] and runs[0].exit_code == 0
    expect Peers.live_ids() == ["k1", "k2"] and Peers.withdrawn().keys() == ["k2"]
  })
}

test "a rollback that races the old key's revocation leaves everyone on a live key" {
  scene(() => {
    settle_on_new_key()
    Peers.accounts["billing"].has_earlier_run = true
    commands: [Str] = ["rollback billing", "advance"]
    _ = simulate(only: [], () => tasks.map_index(2, i => run_command(commands[i])))
    oldest = Peers.live_ids()[0]
    expect Peers.assigned_ids() == [oldest, oldest, oldest] and Peers.paused_since() is not none
  })
}

// ## One team

test "a mistake with --owner stops the run before the servers' settings are read" {
  scene(() => {
    set_up(shop_and_data(), :k1_stored)
    billing = `"billing": {"consumers": {` + web_json + "}}"
    search = `"search": {"consumers": {"crawl": {"risk": "lo", "runs": "always", "owner": "data"}}}`
    write_file("bad.json", `{"accounts": {` + billing + ", " + search + "}}")
    (arguments, message) = each(
      ("shop start billing", "used with start"),
      ("shop pause billing", "used with pause"),
      ("shop resume billing", "used with resume"),
      ("shop rollback billing", "used with rollback"),
      ("data pause billing", "used with pause"),
      ("data resume billing", "used with resume"),
      ("Shop rollback ledger", "used with rollback"),
      ("Shop status", "the inventory has no consumer whose owner is Shop"),
      ("Shop advance billing", "the inventory has no consumer whose owner is Shop"),
      ("'' advance", `the inventory has no consumer whose owner is ""`),
      ("shop advance billing search", "account search has no consumer whose owner is shop"),
      ("shop advance ledger", "the inventory has no account ledger"),
      ("shop -i bad.json status", "crawl"),
      ("shop -i bad.json rollback billing", "crawl"),
    )
    since = checkpoint()
    ran = run_command(each("", "CONFIG_TOKEN= ISSUER_TOKEN= ") + "--owner {arguments}")
    expect ran.exit_code == 2 and ran.stdout == "" and ran.stderr.contains(message)
    expect since.outgoing_calls("").is_empty()
  })
}

test "two teams that run at once agree on the key for a consumer that's on a dead one" {
  scene(() => {
    set_up(shop_and_data(), :k1_stored)
    _ = run_command("--owner shop advance")
    Peers.assign_by_hand(each("feed", "pay"), "k0", Clock.now())
    teams: [Str] = ["shop", "data"]
    runs = simulate(
      only: [],
      () => tasks.map_index(2, i => run_command("--owner {teams[i]} advance billing")),
    )
    expect Peers.assigned_ids() == ["k2", "k2", "k1"] and runs.all(ran => ran.exit_code == 0)
  })
}

// ## Overlapping runs

// k2 is an hour old. web got it 10 minutes ago, and hasn't used it. feed is on a dead key.
fn strand_feed(risk: Risk) {
  set_up(shop_and_data(feed_risk: risk), :k1_stored)
  now = Clock.now()
  Peers.rotate_by_hand(1h, [], now)
  Peers.assign_by_hand("web", "k2", now - 10m)
  Peers.assign_by_hand("feed", "k0", now - 1h)
  Peers.accounts["billing"].has_earlier_run = true
}

// shop's assignment of feed is held up, by a 429 or on its way, while the other work is done.
fn advance_shop_around(meanwhile: fn()) -> CommandResult {
  path = "/accounts/billing/consumers/feed"
  if each(false, true) {
    Peers.mishaps = [rate_limit(assignment_of("feed"))]
  } else {
    set_peer_behavior("config", Behavior { path, response: :slow(2s) })
  }

  run_with("--owner shop advance", 1s, () => {
    set_peer_behavior("config", Behavior { path }, optional: true)
    meanwhile()
  })
}

test "a team's run leaves another team's consumer on the key that a rollback has just given it" {
  scene(() => {
    strand_feed(:low)
    ran = advance_shop_around(() => expect run_command("rollback billing").exit_code == 0)
    expect Peers.assigned_ids() == ["k1", "k1", "k1"] and ran.exit_code == 0
    expect ran.stderr == "" and not ran.stdout.contains("a live key to")
  })
}

test "a team's run doesn't undo another team's move of its own consumer" {
  scene(() => {
    strand_feed(:medium)
    ran = advance_shop_around(() => {
      Peers.run_consumers(["web"], Clock.now())
      expect run_command("--owner data advance billing").exit_code == 0
    })

    expect Peers.assigned_ids() == ["k2", "k2", "k1"] and ran.exit_code == 0
    expect ran.stderr == "" and not ran.stdout.contains("a live key to")
  })
}

test "another team's consumer that's still on its dead key is served by an assignment that's late" {
  scene(() => {
    strand_feed(:low)
    ran = advance_shop_around(() => {})
    expect Peers.assigned_ids() == ["k2", "k2", "k1"] and ran.exit_code == 0
    expect ran.stderr == "billing: gave k2 to feed\n"
  })
}

test "another team's consumer that has gone to a second dead key is served, whatever that's called" {
  scene(() => {
    strand_feed(:low)
    ran = advance_shop_around(() => Peers.assign_by_hand("feed", "s3cr3t\n\"é", Clock.now()))
    expect Peers.assigned_ids() == ["k2", "k2", "k1"] and ran.exit_code == 0
    expect ran.stderr == "billing: gave k2 to feed\n" and not ran.stdout.contains("s3cr3t")
  })
}

test "a move of another team's consumer is logged even if its first reply was lost" {
  scene(() => {
    strand_feed(:low)
    Peers.mishaps = [lost_reply("config PUT")]
    ran = run_command("--owner shop advance")
    expect ran.stderr.ends_with("billing: gave k2 to feed, unless another run got there first\n")
    expect Peers.assigned_ids() == ["k2", "k2", "k1"] and ran.exit_code == 0
  })
}

type FewTroubles = List<Trouble> where it.size <= 3

test "whenever another team's consumer gets a live key, in any phase, a team's run leaves it there" (
  plight: Plight,
  on_readings: FewTroubles,
  on_assignment: FewTroubles,
  moved_after: Ticks,
  gets_newest: Bool,
) {
  scene(() => {
    set_up(shop_and_data(), :k1_stored)
    _ = strand_everyone(plight)
    Peers.assign_by_hand("feed", "k0", Clock.now())
    Peers.accounts["billing"].has_earlier_run = true
    Peers.mishaps = on_readings.map(trouble => trouble.strike("issuer GET"))
      + on_assignment.map(trouble => trouble.strike(assignment_of("feed")))

    live = Peers.live_ids()
    key_id = live[if gets_newest { live.size - 1 } else { 0 }]
    ran = run_with("--owner shop advance", 250ms * moved_after, () => {
      Peers.assign_by_hand("feed", key_id, Clock.now())
    })

    expect Peers.assigned_ids()[1] == key_id
    expect ran.exit_code == 0 and not ran.stdout.contains("a live key to")
  })
}

// ## Secrecy

test "a key's value goes to the configuration server and nowhere else" {
  scene(() => {
    since = checkpoint()
    expect_rotation_to_finish()
    expect since.places_reached(fakes.value_prefix) == [:peer("config")]
    expect not since.output().contains(fakes.value_prefix)
    expect count_writes_containing(fakes.value_prefix) == 0
  })
}

test "a value isn't printed even if a server repeats it in a bad reply" {
  scene(() => {
    body = each(
      `{"id": "k2", "value": "s3cr3t-k2`,
      `{"id": "k2", "value": ["s3cr3t-k2"]}`,
      `{"id": "k2", "s3cr3t-k2": ?}`,
      "s3cr3t-k2",
    )
    if each(false, true) {
      Peers.mishaps = [
        Mishap { call: "issuer POST", reply: FakeResponse { status: each(201, 400, 500), body } },
      ]
    } else {
      refusal = Behavior { path: "/accounts/billing/keys", response: :status(each(400, 500)), body }
      set_peer_behavior("config", refusal)
    }

    ran = run_command("advance billing")
    expect ran.exit_code == 3 and not (ran.stdout + ran.stderr).contains(fakes.value_prefix)
  })
}

test "a value isn't printed even if a server gives it back in a reading" {
  scene(() => {
    listed = `{"usage_through": "2027-03-01T09:00:00Z", "keys": [`
    key = listed + `{"id": "k1", "last_used": {}, `
    (peer, body, exit_code) = each(
      ("config", `{"keys": {}, "consumers": {}, "values": {"k1": "s3cr3t-k1"}}`, 0),
      ("config", `{"keys": {"k1": "s3cr3t-k1"}, "consumers": {}}`, 3),
      ("config", `{"keys": {"k1": {"state": "stored", "value": "s3cr3t-k1"}}, "consumers": {}}`, 3),
      ("config", `{"keys": {"k1": {"s3cr3t-k1": []}}, "consumers": {}}`, 3),
      ("config", `{"keys": {"s3cr3t-k1": true}, "consumers": {}}`, 3),
      ("config", `{"keys": {}, "consumers": {"preview": "s3cr3t-k1"}}`, 3),
      ("config", `{"keys": {}, "consumers": {}, "withdrawn": {"s3cr3t-k1": "s3cr3t-k1"}}`, 3),
      ("config", `{"keys": {}, "consumers": {}, "paused_since": "s3cr3t-k1"}`, 3),
      ("config", "s3cr3t-k1", 3),
      ("config", `{"keys": {"s3cr3t-k1": "lost", "s3cr3t-k1": "lost"}, "consumers": {}}`, 3),
      ("config", `{"keys": {}, "consumers": {"ghost": {"key_id": "s3cr3t-k1"}}}`, 3),
      ("issuer", key + `"created_at": "2026-01-01T00:00:00Z", "value": "s3cr3t-k1"}]}`, 0),
      ("issuer", key + `"created_at": "2026-01-01T00:00:00Z", "label": "s3cr3t-k1"}]}`, 0),
      ("issuer", key + `"created_at": "s3cr3t-k1"}]}`, 3),
      ("issuer", listed + `"s3cr3t-k1"]}`, 3),
    )
    set_peer_behavior(peer, Behavior { body })
    ran = run_command(each("status search", "status search --json"))
    expect ran.exit_code == exit_code
    expect not (ran.stdout + ran.stderr).contains(fakes.value_prefix)
  })
}

test "a value isn't printed even if a refusal has it as its code, its message or a header" {
  scene(() => {
    body = each(
      `{"error": {"code": "s3cr3t", "message": "s3cr3t-k2"}}`,
      `{"error": "s3cr3t-k2", "code": "s3cr3t", "title": "s3cr3t-k2", "detail": "s3cr3t-k2"}`,
    )
    set_peer_behavior("config", Behavior {
      path: "/accounts/billing/keys",
      response: :status(each(307, 422, 503)),
      headers: [("location", "/keys?value=s3cr3t-k2")],
      body,
    })

    ran = run_command("advance billing")
    expect ran.exit_code == 3 and not (ran.stdout + ran.stderr).contains(fakes.value_prefix)
  })
}

test "a value that was pasted as an unlisted consumer's key_id isn't printed" {
  scene(() => {
    _ = run_command("advance billing")
    (key_id, shown) = each(("s3cr3t-value", "a key that isn't live"), ("k1", "k1"))
    Peers.assign_by_hand("ghost", key_id, Clock.now())
    for flag in ["", " --json"] {
      ran = run_command("advance billing{flag}")
      expect ran.exit_code == 1 and not (ran.stdout + ran.stderr).contains("s3cr3t-value")
      expect ran.stdout.contains(
        "isn't in the inventory, and has {shown} on the configuration server"
      )
      if flag != "" { expect outline(ran).has("! ghost unlisted") }
    }
  })
}
