// Mistakes that stop a run before it calls a server. scenes/ has the other tests of the whole
// command, in a file for each subject.
import server/scenarios { Peers, checkpoint, run_command, write_file }
import ./fakes
import ./scenes/helpers { set_up, shop_and_data }

with scenarios
with Peers = fakes.Servers.new()

// Runs the story with the real main, against the servers in fakes.tests.
pub fn scene(story: fn()) { fakes.run_scene(main, story) }

// Billing is the only account, with these consumers and any other fields.
fn billing_json(consumers: [Str], fields: Str = "") -> Text {
  `{"accounts": {"billing": {"consumers": {` + consumers.join(", ") + "}" + fields + "}}}"
}

const web_json = `"web": {"risk": "low", "runs": "always", "owner": "shop"}`
const pay_json = `"pay": {"risk": "critical", "runs": "always", "owner": "shop"}`

fn expect_no_start(command: Str, message: Str) {
  since = checkpoint()
  ran = run_command(command)
  expect ran.exit_code == 2 and ran.stdout == "" and ran.stderr.contains(message)
  expect since.outgoing_calls("").is_empty()
}

// ## The inventory and the settings

test "a mistake in the command, the settings or the inventory stops it before any call" {
  scene(() => {
    write_file("bad.json", `{"accounts": {"a": {"consumers": {}, "quiet_days": 1}}}`)
    since = checkpoint()
    (command, message) = each(
      ("status billing nope", "the inventory has no account nope"),
      ("-i none.json status", "can't read the inventory"),
      ("-i bad.json status", "must be at least 8"),
      ("CONFIG_TOKEN= status", "CONFIG_TOKEN"),
    )
    ran = run_command(command)
    expect ran.exit_code == 2 and ran.stderr.contains(message)
    expect since.outgoing_calls("GET").is_empty()
  })
}

test "a mistake in the inventory is reported with its account and its consumer" {
  scene(() => {
    checkout = `{"consumers": {"checkout": {"risk": "critical", "runs": "always"}`
    (command, rest, place) = each(
      ("status", `, "invoices": {"risk": "lo", "runs": "weekly"}}}`, "billing, consumer invoices"),
      (
        "advance",
        `}}, "search": {"consumers": {"checkout": {"risk": "low"}}}`,
        "search, consumer checkout",
      ),
      ("status", `}}, "ledger": ` + checkout + `}, "quiet_days": 7}`, "ledger"),
      (
        "status",
        `, "exports": {"risk": "low", "runs": "daily", "onwer": "data"}}}`,
        "billing, consumer exports",
      ),
    )
    write_file("inventory.json", `{"accounts": {"billing": ` + checkout + rest + "}}")
    ran = run_command(command)
    expect ran.exit_code == 2 and ran.stdout == ""
    expect ran.stderr.starts_with("keyturn: the inventory isn't valid: account {place}: ")
  })
}

test "an inventory that's named is read in place of inventory.json, even if it's missing or bad" {
  scene(() => {
    write_file("inventory.json", billing_json([web_json, pay_json]))
    expect_no_start("--inventory fleet.json status", "can't read the inventory")

    close = `"close": {"risk": "high", "runs": "fortnightly"}`
    write_file("fleet.json", billing_json([web_json, close]))
    expect_no_start("-i fleet.json advance", "consumer close")
  })
}

test "an inventory with a bad name, a repeated one, a bad number or no end stops the run" {
  scene(() => {
    nightly = `"jobs/nightly": {"risk": "critical", "runs": "always", "owner": "shop"}`
    pay_twice: [Str] = [
      `"pay": {"risk": "critical", "runs": "always"}`,
      `"pay": {"risk": "low", "runs": "weekly"}`,
    ]
    (command, listed, message): (Str, Text, Str) = each(
      ("advance", billing_json([web_json, nightly]), "jobs/nightly"),
      ("status", billing_json(pay_twice), "account billing"),
      ("advance", billing_json([web_json], `, "rotate_after_days": 0`), "rotate_after_days"),
      ("--json status", "{billing_json([web_json, pay_json]).trim_suffix("}}}")}", "isn't valid"),
    )
    write_file("inventory.json", listed)
    expect_no_start(command, message)
  })
}

// ## The command line

test "the last --owner counts, and there's no command that forces a revocation" {
  scene(() => {
    write_file("inventory.json", billing_json([web_json, pay_json]))
    expect_no_start("--owner shop --owner ledgers status", "ledgers")
    expect_no_start("revoke billing", "revoke")
  })
}

test "a request needs accounts that are in a valid inventory, or no call is made" {
  scene(() => {
    listed = `{"accounts": {"billing": {"consumers": {"web": {"risk": "low", "runs": "always"}, `
    (accounts, risk, message) = each(
      ("", "critical", "ACCOUNTS"),
      (" billing ledger", "critical", "ledger"),
      (" billing", "urgent", "pay"),
    )
    write_file("inventory.json", listed + `"pay": {"risk": "` + risk + `", "runs": "always"}}}}}`)
    since = checkpoint()
    ran = run_command(each("start", "pause", "resume", "rollback") + accounts)
    expect ran.exit_code == 2 and ran.stdout == "" and ran.stderr.contains(message)
    expect ["GET", "PUT", "DELETE"].all(method => since.outgoing_calls(method).is_empty())
  })
}

test "a mistake with --owner stops the run before the servers' settings are read" {
  scene(() => {
    set_up(shop_and_data(), :k1_stored)
    billing = `"billing": {"consumers": {` + web_json + "}}"
    search = `"search": {"consumers": {"crawl": {"risk": "lo", "runs": "always", "owner": "data"}}}`
    write_file("bad.json", `{"accounts": {` + billing + ", " + search + "}}")
    (arguments, message) = each(
      ("shop start billing", "used with start"),
      ("shop pause billing", "used with pause"),
      ("shop resume billing", "used with resume"),
      ("shop rollback billing", "used with rollback"),
      ("data pause billing", "used with pause"),
      ("data resume billing", "used with resume"),
      ("Shop rollback ledger", "used with rollback"),
      ("Shop status", "the inventory has no consumer whose owner is Shop"),
      ("Shop advance billing", "the inventory has no consumer whose owner is Shop"),
      ("'' advance", `the inventory has no consumer whose owner is ""`),
      ("shop advance billing search", "account search has no consumer whose owner is shop"),
      ("shop advance ledger", "the inventory has no account ledger"),
      ("shop -i bad.json status", "crawl"),
      ("shop -i bad.json rollback billing", "crawl"),
    )
    since = checkpoint()
    ran = run_command(each("", "CONFIG_TOKEN= ISSUER_TOKEN= ") + "--owner {arguments}")
    expect ran.exit_code == 2 and ran.stdout == "" and ran.stderr.contains(message)
    expect since.outgoing_calls("").is_empty()
  })
}
