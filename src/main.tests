// These tests run the real main against the servers in fakes.tests.
import server/scenarios {
  Behavior, CommandResult, Peers, checkpoint, day, run_command, set_peer_behavior, wait, write_file,
}
import ./fakes { in_order_of_risk, scene }

with scenarios
with Peers = fakes.Servers.new()

// ## Reading

test "status reports on every account, or on those that are named" {
  scene(main, () => {
    expect run_command("status").stdout.lines().map(line => line.cut(':').0)
      == ["billing", "search"]
    expect run_command("status search search")
      == CommandResult { stdout: "search: live keys: k1\n" }
  })
}

test "a mistake in the command, the settings or the inventory stops it before any call" {
  scene(main, () => {
    write_file("bad.json", `{"accounts": {"a": {"consumers": {}, "quiet_days": 1}}}`)
    since = checkpoint()
    (command, message) = each(
      ("status billing nope", "the inventory has no account nope"),
      ("-i none.json status", "can't read the inventory"),
      ("-i bad.json status", "must be at least 8"),
      ("CONFIG_TOKEN= status", "CONFIG_TOKEN"),
    )
    ran = run_command(command)
    expect ran.exit_code == 2 and ran.stderr.contains(message)
    expect since.outgoing_calls("GET").is_empty()
  })
}

test "one account's failure doesn't stop the others" {
  scene(main, () => {
    set_peer_behavior("config", Behavior { path: "/accounts/billing", response: :status(404) })
    ran = run_command("status")
    expect ran.exit_code == 3
    expect ran.stdout.starts_with("billing: failed: can't read the configuration server")
    expect ran.stdout.ends_with(run_command("status search").stdout)
  })
}

test "usage that's missing or ambiguous is an error, and isn't taken for silence" {
  scene(main, () => {
    usage = each(
      "",
      `, "last_used": null`,
      `, "last_used": {"a": "2027-03-01T08:00:00Z", "a": "2026-01-01T00:00:00Z"}`,
    )
    key = `{"id": "k1", "created_at": "2026-01-01T00:00:00Z"` + usage + "}"
    body = `{"usage_through": "2027-03-01T09:00:00Z", "keys": [` + key + "]}"
    set_peer_behavior("issuer", Behavior { body })
    ran = run_command("status billing")
    expect ran.exit_code == 3 and ran.stdout.contains("its reply isn't valid")
  })
}

// ## Rotating

fn run_everyone() { Peers.run_consumers(in_order_of_risk, Clock.now()) }

test "a rotation goes in order of risk, waits for a weekly job, and ends after 8 silent days" {
  scene(main, () => {
    var log = List<Text>()
    for today in 0..20 {
      Peers.run_consumers(["preview", "checkout"], Clock.now())
      if today % 7 == 0 { Peers.run_consumers(["invoices"], Clock.now()) }
      wait(1m)
      ran = run_command("advance")
      expect ran.exit_code == 0
      log += ran.stderr.lines().map(line => "day {today}: {line}")
      wait(day - 1m)
    }

    expect log == [
      "day 0: billing: created k2 to replace k1",
      "day 0: billing: stored k2",
      "day 0: billing: gave k2 to preview",
      "day 1: billing: gave k2 to invoices",
      "day 7: billing: gave k2 to checkout",
      "day 15: billing: revoked k1",
    ]
    expect Peers.live_ids() == ["k2"]
  })
}

test "a weekly job that nobody listed keeps the old key until it stops" {
  scene(main, () => {
    for today in 0..30 {
      run_everyone()
      if today is 0 | 7 | 14 | 21 { Peers.use_key("10.0.0.9", "k1", Clock.now()) }
      wait(1m)
      _ = run_command("advance billing")
      expect Peers.live_ids().has("k1") == (today < 21 + 8)
      wait(day - 1m)
    }
  })
}

test "a server that agrees to a change and doesn't make it is reported, and not asked forever" {
  scene(main, () => {
    set_peer_behavior("config", Behavior {
      path: "/accounts/billing/consumers",
      response: :status(204),
    })

    ran = run_command("advance billing")
    expect ran.exit_code == 3
      and ran.stdout.contains("agreed to give k2 to preview, but don't show")
  })
}
