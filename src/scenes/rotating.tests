// A rotation, from the new key's creation until the old one's revocation.
import server/scenarios { Peers, day, run_command, wait }
import ../fakes
import ../main { scene }
import ./helpers { batch_and_pay, billing_with, outline, rotate_teams, run_everyone, set_up }

with scenarios
with Peers = fakes.Servers.new()

test "a rotation goes in order of risk, waits for a weekly job, and ends after 8 silent days" {
  scene(() => {
    var log = List<Text>()
    for today in 0..20 {
      Peers.run_consumers(["preview", "checkout"], Clock.now())
      if today % 7 == 0 { Peers.run_consumers(["invoices"], Clock.now()) }
      wait(1m)
      ran = run_command("advance")
      expect ran.exit_code == 0
      log += ran.stderr.lines().map(line => "day {today}: {line}")
      wait(day - 1m)
    }

    expect log == [
      "day 0: billing: created k2 to replace k1",
      "day 0: billing: stored k2",
      "day 0: billing: gave k2 to preview",
      "day 1: billing: gave k2 to invoices",
      "day 7: billing: gave k2 to checkout",
      "day 15: billing: revoked k1",
    ]
    expect Peers.live_ids() == ["k2"]
  })
}

test "a consumer that goes back to the old key holds up the riskier ones until it returns" {
  scene(() => {
    _ = run_command("advance billing")
    run_everyone()
    wait(2h)
    Peers.use_key("preview", "k1", Clock.now())
    ran = run_command("advance billing")
    expect ran.exit_code == 1 and ran.stdout.contains("! preview (low) has used the new key, but")
    expect Peers.assigned_ids() == ["k2", "k1", "k1"]

    run_everyone()
    expect run_command("advance billing").stderr == "billing: gave k2 to invoices\n"
  })
}

test "a consumer that goes back within one tick of the issuer's clock holds up the riskier ones" {
  scene(() => {
    _ = run_command("advance billing")
    tick = Clock.now()
    for key_id in ["k2", "k1"] { Peers.use_key("preview", key_id, tick) }
    _ = run_command("advance billing")
    expect Peers.assigned_ids() == ["k2", "k1", "k1"]
  })
}

test "a consumer that a person moved back holds up the riskier ones until it runs again" {
  scene(() => {
    _ = run_command("advance billing")
    run_everyone()
    wait(1m)
    Peers.assign_by_hand("preview", "k1", Clock.now())
    wait(1m)
    expect run_command("advance billing").stderr == "billing: gave k2 to preview\n"

    run_everyone()
    expect run_command("advance billing").stderr == "billing: gave k2 to invoices\n"
  })
}

// ## Keeping the old key

test "a weekly job that nobody listed keeps the old key until it stops" {
  scene(() => {
    for today in 0..30 {
      run_everyone()
      if today is 0 | 7 | 14 | 21 { Peers.use_key("10.0.0.9", "k1", Clock.now()) }
      wait(1m)
      _ = run_command("advance billing")
      expect Peers.live_ids().has("k1") == (today < 21 + 8)
      wait(day - 1m)
    }
  })
}

test "while the issuer's usage is stale, the old key stays" {
  scene(() => {
    Peers.usage_lag = 7h
    for _ in 0..5 {
      expect run_command("advance billing").exit_code == 1
      run_everyone()
      wait(9 * day)
    }

    expect Peers.live_ids() == ["k1", "k2"]
    Peers.usage_lag = 5h
    expect run_command("advance billing").stderr == "billing: revoked k1\n"
  })
}

test "a consumer that has switched is marked while a late use of the old key holds things up" {
  scene(() => {
    (age, used_after, expected, exit_code) = each(
      (20 * day, 20 * day - 12h, "rotating, ! web still_on_old_key", 1),
      (2 * day, 30m, "rotating, - web recently_switched", 0),
      (20 * day, 11 * day, "settled", 0),
    )
    set_up(billing_with([("web", :low, :always)]), :k1_unstored)
    _ = run_command("advance")
    Peers.use_key("web", "k1", Clock.now() + used_after)
    wait(age)
    Peers.use_key("web", "k2", Clock.now() - 1m)

    ran = run_command("advance --json")
    expect outline(ran).join(", ") == expected and ran.exit_code == exit_code
    expect Peers.live_ids().has("k1") == (expected != "settled")
  })
}

// ## A turn that isn't taken

test "a consumer whose turn isn't taken needs its own team's attention, until it's given the key" {
  scene(() => {
    rotate_teams(15 * day, left_on_k1: ["pay"])
    ran = run_command(each("", "--owner shop ") + "status billing --json")
    expect outline(ran) == ["rotating", "! pay not_given"] and ran.exit_code == 1
    expect run_command("--owner data status billing").exit_code == 0

    served = run_command("--owner shop advance --json")
    expect outline(served) == ["rotating", "- pay switching"] and served.exit_code == 0
  })
}

test "a consumer is only queued while the new key is young, or the account is paused" {
  scene(() => {
    is_paused = each(false, true)
    rotate_teams(if is_paused { 15 * day } else { 13 * day }, left_on_k1: ["pay"])
    an_hour_ago = Clock.now() - 1h
    if is_paused {
      Peers.accounts["billing"].configured.paused_since = an_hour_ago
    }

    ran = run_command("status billing --json")
    expect outline(ran) == ["rotating", "- pay queued"] and ran.exit_code == 0
  })
}

test "a consumer that waits behind one whose turn isn't taken is only queued" {
  scene(() => {
    rotate_teams(15 * day, left_on_k1: ["feed", "pay"])
    ran = run_command("status billing --json")
    expect outline(ran) == ["rotating", "! feed not_given", "- pay queued"] and ran.exit_code == 1
  })
}

// ## Consumers with no live key

test "a consumer on a dead key gets the new one out of turn, if the old one isn't stored" {
  scene(() => {
    set_up(batch_and_pay, :k1_unstored)
    _ = run_command("advance")
    Peers.assign_by_hand("pay", "k2", Clock.now())
    Peers.revoke_by_hand("k2")

    ran = run_command("advance")
    expect Peers.assigned_ids() == ["k3", "k3"] and ran.exit_code == 0
  })
}

test "a consumer with no assignment gets the old key if that's stored, and otherwise waits" {
  scene(() => {
    set_up(batch_and_pay, :k1_unstored)
    _ = run_command("advance")
    Peers.unassign_by_hand("pay")
    wait(day)

    waiting = run_command("advance --json")
    expect Peers.assigned_ids() == ["k2"] and waiting.exit_code == 1
    expect outline(waiting) == ["rotating", "! pay no_live_key", "- batch switching"]

    Peers.set_fate("k1", :stored)
    served = run_command("advance --json")
    expect Peers.assigned_ids() == ["k2", "k1"] and served.exit_code == 0
    expect outline(served) == ["rotating", "- batch switching", "- pay queued"]
  })
}
