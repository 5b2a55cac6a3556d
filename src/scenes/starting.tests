// `start`, which replaces a key before it's due.
import server/scenarios {
  Behavior, CommandResult, Peers, day, run_command, set_peer_behavior, wait, write_file,
}
import ../fakes { lost_reply }
import ../main { scene }
import ./helpers {
  AccountActions, make_no_key_due, perform, rotate_teams, run_everyone, search_key_ids, set_up,
  shop_and_data, switch_everyone, web_batch_and_pay,
}

with scenarios
with Peers = fakes.Servers.new()

test "start rotates a key that isn't due, once" {
  scene(() => {
    expect run_command("start").exit_code == 2
    expect run_command("start search").exit_code == 0 and search_key_ids() == ["k1", "k2"]
    expect run_command("start search").stderr == "search: a rotation is under way already\n"
    wait(8 * day)
    expect run_command("advance search").exit_code == 0 and search_key_ids() == ["k2"]
  })
}

test "advance carries on from a start that lost its key" {
  scene(() => {
    Peers.mishaps = [lost_reply("issuer POST")]
    expect run_command("start search").exit_code == 3
    wait(10m)
    expect run_command("advance search").exit_code == 0 and search_key_ids() == ["k1", "k3"]
  })
}

test "a start that finds a lost key clears it, and still rotates" {
  scene(() => {
    write_file("eager.json", `{"accounts": {"search": {"consumers": {}}}}`)
    Peers.mishaps = [lost_reply("issuer POST")]
    expect run_command("-i eager.json advance").exit_code == 3
    wait(10m)
    expect run_command("start search").exit_code == 0 and search_key_ids() == ["k1", "k3"]
  })
}

test "a start that can't be recorded fails, and makes no key" {
  scene(() => {
    set_peer_behavior("config", Behavior {
      path: "/accounts/search/replace",
      response: :status(403),
    })

    ran = run_command("start search")
    expect ran.exit_code == 3 and ran.stdout.contains("can't record that k1 is to be replaced")
    expect search_key_ids() == ["k1"]
  })
}

// ## With two live keys

// The keys that are said to need another start.
fn passed_over(ran: CommandResult) -> List<Text> {
  advice = " is still live, so if it has leaked, run start again once it's the only live key"
  ran.stdout.lines().filter_map(line => "{(try line.strip_suffix(advice)).trim()}")
}

test "a start that ends a rotation asks, in that run alone, for another start for the new key" {
  scene(() => {
    rotate_teams(20 * day)
    ran = run_command("start billing")
    expect Peers.live_ids() == ["k2"] and ran.exit_code == 1 and passed_over(ran) == ["k2"]

    later = run_command(each("status", "advance") + " billing")
    expect later.exit_code == 0 and passed_over(later).is_empty()
    expect run_command("start billing").exit_code == 0 and Peers.live_ids() == ["k2", "k3"]
  })
}

test "a start in the middle of a rotation names the new key" {
  scene(() => {
    rotate_teams(2 * day)
    ran = run_command("start billing")
    expect Peers.live_ids() == ["k1", "k2"] and ran.exit_code == 1 and passed_over(ran) == ["k2"]
  })
}

test "a start that finds a key which a person made names both keys" {
  scene(() => {
    set_up(shop_and_data(), :k1_stored)
    Peers.make_key_by_hand("k9", Clock.now())
    ran = run_command("start billing")
    expect ran.exit_code == 1 and passed_over(ran) == ["k1", "k9"]
  })
}

test "a start doesn't name a key that it cleared or made, or one that's withdrawn" {
  scene(() => {
    rotate_teams(1h, left_on_k1: ["web", "feed", "pay"])
    now = Clock.now()
    is_withdrawn = each(false, true)
    if is_withdrawn {
      Peers.accounts["billing"].configured.withdrawn["k2"] = now
    } else {
      _ = Peers.accounts["billing"].configured.keys.swap_remove("k2")
    }

    ran = run_command("start billing")
    expect Peers.live_ids() == ["k1", if is_withdrawn { "k2" } else { "k3" }]
    expect ran.exit_code == 0 and passed_over(ran).is_empty()
  })
}

type Beginning = one_key | switched | lost_key | spare_key

test "after any history, a key that start finds is named, or else later runs get rid of it" (
  beginning: Beginning,
  actions: AccountActions,
) {
  scene(() => {
    set_up(web_batch_and_pay, :k1_stored)
    if beginning is :switched { switch_everyone() }
    if beginning is :spare_key { Peers.make_key_by_hand("spare", Clock.now()) }
    if beginning is :lost_key {
      Peers.mishaps = [lost_reply("issuer POST")]
      _ = run_command("advance")
    }

    for action in actions { perform(action) }
    make_no_key_due()
    Peers.mishaps.clear()
    found = Peers.live_ids()
    ran = run_command("start billing")
    named = passed_over(ran)
    expect named.all(id => found.has(id) and Peers.live_ids().has(id) and ran.exit_code == 1)

    // That's long enough for a rollback to end, and then a rotation.
    for _ in 0..7 {
      wait(9 * day)
      run_everyone()
      _ = run_command("resume billing")
    }

    expect found.all(id => named.has(id) or not Peers.live_ids().has(id))
  })
}
