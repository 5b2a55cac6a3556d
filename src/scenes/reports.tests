// What a report says, and what happens when an account can't be read.
import json
import server/scenarios {
  Behavior, CommandResult, Peers, checkpoint, day, run_command, set_peer_behavior, wait,
}
import ../fakes
import ../main { scene }
import ./helpers { run_everyone }

with scenarios
with Peers = fakes.Servers.new()

test "status reports on every account, or on those that are named" {
  scene(() => {
    expect run_command("status").stdout.lines() == [
      "billing: k1 is the only live key, and is due for rotation at 2026-04-01T00:00:00Z",
      "  advance will create a key to replace k1",
      "search: k1 is the only live key, and is due for rotation at 2035-12-30T00:00:00Z",
    ]
    expect run_command("status search search") == CommandResult {
      stdout: "search: k1 is the only live key, and is due for rotation at 2035-12-30T00:00:00Z\n",
    }
  })
}

test "status names who is holding up a rotation, worst first, and changes nothing" {
  scene(() => {
    for _ in 0..2 {
      run_everyone()
      _ = run_command("advance billing")
      wait(1h)
    }

    Peers.use_key("10.0.0.9", "k1", Clock.now())
    Peers.run_consumers(["invoices"], Clock.now())
    since = checkpoint()
    ran = run_command("status billing")
    expect ran.exit_code == 1
    expect ran.stdout.lines() == [
      "billing: replacing k1 with k2, 2 of 3 switched (needs attention)",
      "  ! 10.0.0.9 isn't in the inventory, and used k1 at 2027-03-01T11:00:00Z",
      "  - preview (low) has switched, and last used the old key at 2027-03-01T09:00:00Z",
      "  - invoices (medium, finance) has switched, and last used the old key at 2027-03-01T10:00:00Z",
      "  - checkout (critical, payments) waits its turn for the new key",
      "  k1 stays live until at least 2027-03-09T11:00:00Z",
      "  advance will give k2 to checkout",
    ]
    expect ["POST", "PUT", "DELETE"].all(method => since.outgoing_calls(method).is_empty())
  })
}

test "an unknown caller of either key reaches each command's output and exit code" {
  scene(() => {
    _ = run_command("advance billing")
    Peers.use_key("10.0.0.9", each("k1", "k2"), Clock.now())
    command = each("status", "advance", "start search billing") + each("", " --json")
    ran = run_command(command)
    expect ran.exit_code == 1 and ran.stdout.contains("10.0.0.9")

    // Another account's failure changes the code, and doesn't hide the caller.
    set_peer_behavior("config", Behavior { path: "/accounts/search", response: :status(404) })
    again = run_command(command)
    expect again.exit_code == 3 and again.stdout.contains("10.0.0.9")
  })
}

test "--json gives scripts each holdup's owner and reason" {
  scene(() => {
    for _ in 0..2 {
      run_everyone()
      _ = run_command("advance billing")
    }

    wait(8 * day)
    ran = run_command("status billing --json")
    billing = json.parse(ran.stdout)
    first = billing.root().item(0).at("holdups").item(0)
    expect ran.exit_code == 1 and first.at("needs_attention").bool()
    expect ["name", "risk", "owner", "reason"].map(field => "{first.at(field).text()}")
      == ["invoices", "medium", "finance", "overdue"]
  })
}

// ## Readings that fail

test "one account's failure doesn't stop the others" {
  scene(() => {
    set_peer_behavior("config", Behavior { path: "/accounts/billing", response: :status(404) })
    ran = run_command("status")
    expect ran.exit_code == 3
    expect ran.stdout.starts_with("billing: failed: can't read the configuration server")
    expect ran.stdout.ends_with(run_command("status search").stdout)
  })
}

test "usage that's missing or ambiguous is an error, and isn't taken for silence" {
  scene(() => {
    usage = each(
      "",
      `, "last_used": null`,
      `, "last_used": {"a": "2027-03-01T08:00:00Z", "a": "2026-01-01T00:00:00Z"}`,
    )
    key = `{"id": "k1", "created_at": "2026-01-01T00:00:00Z"` + usage + "}"
    body = `{"usage_through": "2027-03-01T09:00:00Z", "keys": [` + key + "]}"
    set_peer_behavior("issuer", Behavior { body })
    ran = run_command("status billing")
    expect ran.exit_code == 3 and ran.stdout.contains("its reply isn't valid")
  })
}
