// These tests run the real main against the servers in fakes.tests.
import server/scenarios {
  Behavior, FakeResponse, Peers, checkpoint, count_writes_containing, run_command,
  set_peer_behavior, write_file,
}
import ./fakes { Mishap }
import ./scenes/helpers { expect_rotation_to_finish, outline, set_up, shop_and_data }

with scenarios
with Peers = fakes.Servers.new()

// Runs the story with the real main, against the servers in fakes.tests.
pub fn scene(story: fn()) { fakes.run_scene(main, story) }

// ## Reading

test "a mistake in the command, the settings or the inventory stops it before any call" {
  scene(() => {
    write_file("bad.json", `{"accounts": {"a": {"consumers": {}, "quiet_days": 1}}}`)
    since = checkpoint()
    (command, message) = each(
      ("status billing nope", "the inventory has no account nope"),
      ("-i none.json status", "can't read the inventory"),
      ("-i bad.json status", "must be at least 8"),
      ("CONFIG_TOKEN= status", "CONFIG_TOKEN"),
    )
    ran = run_command(command)
    expect ran.exit_code == 2 and ran.stderr.contains(message)
    expect since.outgoing_calls("GET").is_empty()
  })
}

test "a mistake in the inventory is reported with its account and its consumer" {
  scene(() => {
    checkout = `{"consumers": {"checkout": {"risk": "critical", "runs": "always"}`
    (command, rest, place) = each(
      ("status", `, "invoices": {"risk": "lo", "runs": "weekly"}}}`, "billing, consumer invoices"),
      (
        "advance",
        `}}, "search": {"consumers": {"checkout": {"risk": "low"}}}`,
        "search, consumer checkout",
      ),
      ("status", `}}, "ledger": ` + checkout + `}, "quiet_days": 7}`, "ledger"),
      (
        "status",
        `, "exports": {"risk": "low", "runs": "daily", "onwer": "data"}}}`,
        "billing, consumer exports",
      ),
    )
    write_file("inventory.json", `{"accounts": {"billing": ` + checkout + rest + "}}")
    ran = run_command(command)
    expect ran.exit_code == 2 and ran.stdout == ""
    expect ran.stderr.starts_with("keyturn: the inventory isn't valid: account {place}: ")
  })
}

// Billing is the only account, with these consumers and any other fields.
fn billing_json(consumers: [Str], fields: Str = "") -> Text {
  `{"accounts": {"billing": {"consumers": {` + consumers.join(", ") + "}" + fields + "}}}"
}

const web_json = `"web": {"risk": "low", "runs": "always", "owner": "shop"}`
const pay_json = `"pay": {"risk": "critical", "runs": "always", "owner": "shop"}`

fn expect_no_start(command: Str, message: Str) {
  since = checkpoint()
  ran = run_command(command)
  expect ran.exit_code == 2 and ran.stdout == "" and ran.stderr.contains(message)
  expect since.outgoing_calls("").is_empty()
}

test "an inventory that's named is read in place of inventory.json, even if it's missing or bad" {
  scene(() => {
    write_file("inventory.json", billing_json([web_json, pay_json]))
    expect_no_start("--inventory fleet.json status", "can't read the inventory")

    close = `"close": {"risk": "high", "runs": "fortnightly"}`
    write_file("fleet.json", billing_json([web_json, close]))
    expect_no_start("-i fleet.json advance", "consumer close")
  })
}

test "an inventory with a bad name, a repeated one, a bad number or no end stops the run" {
  scene(() => {
    nightly = `"jobs/nightly": {"risk": "critical", "runs": "always", "owner": "shop"}`
    pay_twice: [Str] = [
      `"pay": {"risk": "critical", "runs": "always"}`,
      `"pay": {"risk": "low", "runs": "weekly"}`,
    ]
    (command, listed, message): (Str, Text, Str) = each(
      ("advance", billing_json([web_json, nightly]), "jobs/nightly"),
      ("status", billing_json(pay_twice), "account billing"),
      ("advance", billing_json([web_json], `, "rotate_after_days": 0`), "rotate_after_days"),
      ("--json status", "{billing_json([web_json, pay_json]).trim_suffix("}}}")}", "isn't valid"),
    )
    write_file("inventory.json", listed)
    expect_no_start(command, message)
  })
}

test "the last --owner counts, and there's no command that forces a revocation" {
  scene(() => {
    write_file("inventory.json", billing_json([web_json, pay_json]))
    expect_no_start("--owner shop --owner ledgers status", "ledgers")
    expect_no_start("revoke billing", "revoke")
  })
}

// ## Pausing

test "a request needs accounts that are in a valid inventory, or no call is made" {
  scene(() => {
    listed = `{"accounts": {"billing": {"consumers": {"web": {"risk": "low", "runs": "always"}, `
    (accounts, risk, message) = each(
      ("", "critical", "ACCOUNTS"),
      (" billing ledger", "critical", "ledger"),
      (" billing", "urgent", "pay"),
    )
    write_file("inventory.json", listed + `"pay": {"risk": "` + risk + `", "runs": "always"}}}}}`)
    since = checkpoint()
    ran = run_command(each("start", "pause", "resume", "rollback") + accounts)
    expect ran.exit_code == 2 and ran.stdout == "" and ran.stderr.contains(message)
    expect ["GET", "PUT", "DELETE"].all(method => since.outgoing_calls(method).is_empty())
  })
}

// ## One team

test "a mistake with --owner stops the run before the servers' settings are read" {
  scene(() => {
    set_up(shop_and_data(), :k1_stored)
    billing = `"billing": {"consumers": {` + web_json + "}}"
    search = `"search": {"consumers": {"crawl": {"risk": "lo", "runs": "always", "owner": "data"}}}`
    write_file("bad.json", `{"accounts": {` + billing + ", " + search + "}}")
    (arguments, message) = each(
      ("shop start billing", "used with start"),
      ("shop pause billing", "used with pause"),
      ("shop resume billing", "used with resume"),
      ("shop rollback billing", "used with rollback"),
      ("data pause billing", "used with pause"),
      ("data resume billing", "used with resume"),
      ("Shop rollback ledger", "used with rollback"),
      ("Shop status", "the inventory has no consumer whose owner is Shop"),
      ("Shop advance billing", "the inventory has no consumer whose owner is Shop"),
      ("'' advance", `the inventory has no consumer whose owner is ""`),
      ("shop advance billing search", "account search has no consumer whose owner is shop"),
      ("shop advance ledger", "the inventory has no account ledger"),
      ("shop -i bad.json status", "crawl"),
      ("shop -i bad.json rollback billing", "crawl"),
    )
    since = checkpoint()
    ran = run_command(each("", "CONFIG_TOKEN= ISSUER_TOKEN= ") + "--owner {arguments}")
    expect ran.exit_code == 2 and ran.stdout == "" and ran.stderr.contains(message)
    expect since.outgoing_calls("").is_empty()
  })
}

// ## Secrecy

test "a key's value goes to the configuration server and nowhere else" {
  scene(() => {
    since = checkpoint()
    expect_rotation_to_finish()
    expect since.places_reached(fakes.value_prefix) == [:peer("config")]
    expect not since.output().contains(fakes.value_prefix)
    expect count_writes_containing(fakes.value_prefix) == 0
  })
}

test "a value isn't printed even if a server repeats it in a bad reply" {
  scene(() => {
    body = each(
      `{"id": "k2", "value": "s3cr3t-k2`,
      `{"id": "k2", "value": ["s3cr3t-k2"]}`,
      `{"id": "k2", "s3cr3t-k2": ?}`,
      "s3cr3t-k2",
    )
    if each(false, true) {
      Peers.mishaps = [
        Mishap { call: "issuer POST", reply: FakeResponse { status: each(201, 400, 500), body } },
      ]
    } else {
      refusal = Behavior { path: "/accounts/billing/keys", response: :status(each(400, 500)), body }
      set_peer_behavior("config", refusal)
    }

    ran = run_command("advance billing")
    expect ran.exit_code == 3 and not (ran.stdout + ran.stderr).contains(fakes.value_prefix)
  })
}

test "a value isn't printed even if a server gives it back in a reading" {
  scene(() => {
    listed = `{"usage_through": "2027-03-01T09:00:00Z", "keys": [`
    key = listed + `{"id": "k1", "last_used": {}, `
    (peer, body, exit_code) = each(
      ("config", `{"keys": {}, "consumers": {}, "values": {"k1": "s3cr3t-k1"}}`, 0),
      ("config", `{"keys": {"k1": "s3cr3t-k1"}, "consumers": {}}`, 3),
      ("config", `{"keys": {"k1": {"state": "stored", "value": "s3cr3t-k1"}}, "consumers": {}}`, 3),
      ("config", `{"keys": {"k1": {"s3cr3t-k1": []}}, "consumers": {}}`, 3),
      ("config", `{"keys": {"s3cr3t-k1": true}, "consumers": {}}`, 3),
      ("config", `{"keys": {}, "consumers": {"preview": "s3cr3t-k1"}}`, 3),
      ("config", `{"keys": {}, "consumers": {}, "withdrawn": {"s3cr3t-k1": "s3cr3t-k1"}}`, 3),
      ("config", `{"keys": {}, "consumers": {}, "paused_since": "s3cr3t-k1"}`, 3),
      ("config", "s3cr3t-k1", 3),
      ("config", `{"keys": {"s3cr3t-k1": "lost", "s3cr3t-k1": "lost"}, "consumers": {}}`, 3),
      ("config", `{"keys": {}, "consumers": {"ghost": {"key_id": "s3cr3t-k1"}}}`, 3),
      ("issuer", key + `"created_at": "2026-01-01T00:00:00Z", "value": "s3cr3t-k1"}]}`, 0),
      ("issuer", key + `"created_at": "2026-01-01T00:00:00Z", "label": "s3cr3t-k1"}]}`, 0),
      ("issuer", key + `"created_at": "s3cr3t-k1"}]}`, 3),
      ("issuer", listed + `"s3cr3t-k1"]}`, 3),
    )
    set_peer_behavior(peer, Behavior { body })
    ran = run_command(each("status search", "status search --json"))
    expect ran.exit_code == exit_code
    expect not (ran.stdout + ran.stderr).contains(fakes.value_prefix)
  })
}

test "a value isn't printed even if a refusal has it as its code, its message or a header" {
  scene(() => {
    body = each(
      `{"error": {"code": "s3cr3t", "message": "s3cr3t-k2"}}`,
      `{"error": "s3cr3t-k2", "code": "s3cr3t", "title": "s3cr3t-k2", "detail": "s3cr3t-k2"}`,
    )
    set_peer_behavior("config", Behavior {
      path: "/accounts/billing/keys",
      response: :status(each(307, 422, 503)),
      headers: [("location", "/keys?value=s3cr3t-k2")],
      body,
    })

    ran = run_command("advance billing")
    expect ran.exit_code == 3 and not (ran.stdout + ran.stderr).contains(fakes.value_prefix)
  })
}

test "a value that was pasted as an unlisted consumer's key_id isn't printed" {
  scene(() => {
    _ = run_command("advance billing")
    (key_id, shown) = each(("s3cr3t-value", "a key that isn't live"), ("k1", "k1"))
    Peers.assign_by_hand("ghost", key_id, Clock.now())
    for flag in ["", " --json"] {
      ran = run_command("advance billing{flag}")
      expect ran.exit_code == 1 and not (ran.stdout + ran.stderr).contains("s3cr3t-value")
      expect ran.stdout.contains(
        "isn't in the inventory, and has {shown} on the configuration server"
      )
      if flag != "" { expect outline(ran).has("! ghost unlisted") }
    }
  })
}
