// Runs for one team, by `--owner`.
import server/scenarios { Peers, checkpoint, day, run_command, wait }
import ../fakes
import ../main { scene }
import ./helpers {
  Action, Team, TeamActions, advance_for, outline, perform, run_everyone, search_key_ids, set_up,
  shop_and_data,
}

with scenarios
with Peers = fakes.Servers.new()

// These consumers use k1, are given k2 by the command, and use that.
fn switch_by(command: Str, names: [Text]) {
  Peers.run_consumers(names, Clock.now())
  expect run_command(command).exit_code == 0
  wait(1m)
  Peers.run_consumers(names, Clock.now())
}

test "a team's run starts a rotation, moves its own consumers, and calls about no other account" {
  scene(() => {
    set_up(shop_and_data(), :k1_stored)
    since = checkpoint()
    ran = run_command("--owner shop advance")
    expect ran.exit_code == 0 and Peers.assigned_ids() == ["k2", "k1", "k1"]
    expect ran.stdout.lines() == [
      "billing: replacing k1 with k2, 0 of 2 switched",
      "  - web (low, shop) has the new key, and should switch by 2027-03-01T10:00:00Z",
      "  - pay (critical, shop) waits its turn for the new key",
      "  it waits for 1 consumer of other teams, which status lists without --owner",
      "  k1 stays live until at least 2027-03-09T09:00:00Z",
    ]
    expect since.outgoing_calls("").all(call => call.contains("/accounts/billing"))
  })
}

test "a team's run covers the accounts that are named, or else all of its own" {
  scene(() => {
    set_up(shop_and_data(), :k1_stored)
    (named, billing_keys) = each(("", 2), (" search search", 1))
    ran = run_command("--owner data advance{named}")
    expect ran.exit_code == 0 and ran.stdout.count("0 of 1 switched") == billing_keys
    expect Peers.live_ids().size == billing_keys and search_key_ids() == ["k1", "k2"]
  })
}

test "a consumer whose turn has come is left to its own team" {
  scene(() => {
    set_up(shop_and_data(), :k1_stored)
    switch_by("advance billing", ["web", "feed"])
    wait(2 * day)
    idle = run_command("--owner data advance billing --json")
    expect idle.exit_code == 0 and idle.stderr == "" and idle.stdout.contains("1 of 1 switched")
    expect outline(idle) == ["rotating", "- feed recently_switched"]
    expect not idle.stdout.contains("pay")

    ran = run_command("--owner shop advance")
    expect ran.exit_code == 0 and ran.stderr == "billing: gave k2 to pay\n"
    expect ran.stdout.contains("1 of 2 switched")
  })
}

test "an overdue consumer needs only its own team's attention" {
  scene(() => {
    set_up(shop_and_data(), :k1_stored)
    switch_by("advance billing", ["web", "feed"])
    wait(day)
    Peers.run_consumers(["pay"], Clock.now())
    _ = run_command("advance billing")
    wait(day)

    own = run_command("--owner shop --json status")
    expect outline(own) == ["rotating", "! pay overdue", "- web recently_switched"]
    expect own.exit_code == 1

    other = run_command("--owner data --json status billing")
    expect outline(other) == ["rotating", "- feed recently_switched"]
    expect other.exit_code == 0 and not other.stdout.contains(`"needs_attention": true`)
  })
}

test "a team's run rolls back just its own consumers" {
  scene(() => {
    set_up(shop_and_data(), :k1_stored)
    switch_by("advance billing", ["web", "feed"])
    switch_by("advance billing", ["pay"])
    now = Clock.now()
    Peers.accounts["billing"].configured.paused_since = now
    Peers.accounts["billing"].configured.withdrawn["k2"] = now
    wait(1h)

    ran = run_command("--owner shop --json advance")
    expect ran.stderr == "billing: gave k1 to pay\nbilling: gave k1 to web\n"
    expect Peers.assigned_ids() == ["k1", "k2", "k1"]
    expect outline(ran) == ["rolling_back", "- web switching", "- pay switching"]
    expect ran.exit_code == 0 and ran.stdout.contains("0 of 2 back")
  })
}

test "a team waits for another's less risky consumer, and either team's run ends the rotation" {
  scene(() => {
    set_up(shop_and_data(), :k1_stored)
    switch_by("--owner shop advance", ["web"])
    wait(9 * day)
    held = run_command("--owner shop advance")
    expect held.stderr == "" and held.stdout.contains("it waits for 1 consumer of other teams")

    switch_by("--owner data advance", ["feed"])
    wait(9 * day)
    expect run_command("--owner data advance billing").stderr == ""

    switch_by("--owner shop advance", ["pay"])
    wait(9 * day)
    team = each("shop", "data")
    expect run_command("--owner {team} advance billing").stderr == "billing: revoked k1\n"
  })
}

test "a team's run tries to serve another team's consumer that's on a dead key" {
  scene(() => {
    set_up(shop_and_data(), :k1_stored)
    Peers.assign_by_hand("feed", "k0", Clock.now())
    status: u16 = each(204, 403, 401)
    if status != 204 { Peers.block_assignments("feed", status) }

    ran = run_command("--owner shop advance")
    if status == 401 {
      expect ran.exit_code == 3 and ran.stdout.starts_with("billing: failed: can't give k1 to feed")
    } else {
      expect Peers.assigned_ids() == ["k2", if status == 204 { "k1" } else { "k0" }, "k1"]
      expect ran.exit_code == 0 and not ran.stdout.contains("feed")
      expect ran.stdout.contains("refused a live key to 1 consumer") == (status == 403)
    }
  })
}

test "a server that always answers 412 for another team's consumer has refused it" {
  scene(() => {
    set_up(shop_and_data(), :k1_stored)
    Peers.assign_by_hand("feed", "k0", Clock.now())
    Peers.block_assignments("feed", 412)
    ran = run_command("--owner shop advance")
    expect Peers.assigned_ids() == ["k2", "k0", "k1"] and ran.exit_code == 0
    expect Peers.blocked_assignments() == ["feed", "feed"]
    expect ran.stdout.contains("refused a live key to 1 consumer")
  })
}

// ## Drawn histories

// The fakes check the rules at each call.
test "in any order, teams move only their own consumers, and finish the work between them" (
  actions: TeamActions,
) {
  scene(() => {
    set_up(shop_and_data(), :k1_stored)
    for action in actions { perform(action) }

    for turn in 0..14 {
      wait(9 * day)
      run_everyone()
      advance_for(Team.all[turn % 2])
      if Peers.live_ids().size == 1 { break }
    }

    expect Peers.live_ids() is [id] and id != "k1" and not Peers.withdrawn().has(id)
  })
}

test "whenever one team stops running advance, the work still ends or its status asks for a person" (
  actions: TeamActions,
  busy: Team,
) {
  scene(() => {
    set_up(shop_and_data(), :k1_stored)
    for action in actions { perform(action) }
    advance_for(busy)
    earlier = Peers.live_ids()
    for _ in 0..5 {
      for action in [Action.nine_days_pass, :consumers_run, :advance(busy)] { perform(action) }
    }

    if earlier.size == 2 and Peers.live_ids() == earlier {
      idle = if busy is :shop { "data" } else { "shop" }
      expect run_command("status billing").exit_code == 1
      expect run_command("--owner {idle} status billing").exit_code == 1
    }
  })
}
