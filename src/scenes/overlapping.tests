// Runs that overlap. pausing.tests has the pauses that arrive during a run.
import tasks
import server/scenarios {
  Behavior, CommandResult, Peers, day, run_command, set_peer, set_peer_behavior, wait,
}
import ../fakes { Trouble, assignment_of, lost_reply, rate_limit }
import ../inventory { Risk }
import ../main { scene }
import ./helpers {
  Plight, Ticks, expect_rotation_to_finish, run_everyone, run_with, search_key_ids, set_up,
  settle_on_new_key, shop_and_data, strand_everyone, switch_everyone, web_batch_and_pay,
}

with scenarios
with Peers = fakes.Servers.new()

// ## The same work twice

test "a key that another run hands out between the two reads isn't taken for a dead one" {
  scene(() => {
    Peers.set_fate("k1", :stored)
    earlier = copy Peers.accounts["billing"]
    _ = run_command("advance billing")
    Peers.rewind_until_read(earlier)

    ran = run_command(each("status billing", "advance billing"))
    expect ran.exit_code == 0 and ran.stderr == ""
    expect Peers.assigned_ids() == ["k2", "k1", "k1"]
  })
}

test "two runs at once give a consumer on a dead key the same one, and hasten nobody else" {
  scene(() => {
    _ = run_command("advance billing")
    expected = each("k1", "k2")
    Peers.set_fate(expected, :stored)
    Peers.assign_by_hand("invoices", "k0", Clock.now())
    runs = simulate(only: [], () => tasks.map_index(2, _ => run_command("advance billing")))
    expect Peers.assigned_ids() == ["k2", expected, "k1"] and runs.all(ran => ran.exit_code == 0)
  })
}

test "two runs that clear a lost key at once make one key in its place" {
  scene(() => {
    Peers.set_fate("k1", :stored)
    Peers.mishaps = [lost_reply("issuer POST")]
    _ = run_command("advance billing")
    wait(10m)
    _ = simulate(only: [], () => tasks.map_index(2, _ => run_command("advance billing")))
    expect Peers.live_ids() == ["k1", "k3"] and Peers.assigned_ids() == ["k3", "k1", "k1"]
  })
}

test "two people who start at once make one key" {
  scene(() => {
    _ = simulate(only: [], () => tasks.map_index(2, _ => run_command("start search")))
    expect search_key_ids() == ["k1", "k2"]
    expect Peers.accounts["search"].configured.keys.get("k2") == :stored
  })
}

test "two teams that run at once agree on the key for a consumer that's on a dead one" {
  scene(() => {
    set_up(shop_and_data(), :k1_stored)
    _ = run_command("--owner shop advance")
    Peers.assign_by_hand(each("feed", "pay"), "k0", Clock.now())
    teams: [Str] = ["shop", "data"]
    runs = simulate(
      only: [],
      () => tasks.map_index(2, i => run_command("--owner {teams[i]} advance billing")),
    )
    expect Peers.assigned_ids() == ["k2", "k2", "k1"] and runs.all(ran => ran.exit_code == 0)
  })
}

test "three runs at once, against flaky servers, keep the rules" {
  scene(() => {
    for peer in ["issuer", "config"] { set_peer(peer, :flaky(25)) }
    simulate(
      only: [],
      () => for _ in 0..5 {
        _ = tasks.map_index(3, _ => run_command("advance billing"))
        run_everyone()
        wait(9 * day)
      },
    )

    for peer in ["issuer", "config"] { set_peer(peer, :ok) }
    expect_rotation_to_finish()
  })
}

// ## A rollback during another run

test "a rollback that races an advance, or another rollback, leaves everyone on the old key" {
  scene(() => {
    set_up(web_batch_and_pay, :k1_stored)
    switch_everyone()
    Peers.assign_by_hand("pay", "k1", Clock.now())
    commands: [Str] = ["rollback billing", each("advance", "rollback billing")]
    Peers.accounts["billing"].has_earlier_run = commands[1] == "advance"
    runs = simulate(only: [], () => tasks.map_index(2, i => run_command(commands[i])))
    expect Peers.assigned_ids() == ["k1", "k1", "k1"] and runs[0].exit_code == 0
    expect Peers.live_ids() == ["k1", "k2"] and Peers.withdrawn().keys() == ["k2"]
  })
}

test "a rollback that races the old key's revocation leaves everyone on a live key" {
  scene(() => {
    settle_on_new_key()
    Peers.accounts["billing"].has_earlier_run = true
    commands: [Str] = ["rollback billing", "advance"]
    _ = simulate(only: [], () => tasks.map_index(2, i => run_command(commands[i])))
    oldest = Peers.live_ids()[0]
    expect Peers.assigned_ids() == [oldest, oldest, oldest] and Peers.paused_since() is not none
  })
}

// ## Another team's consumer that moves during a team's run

// k2 is an hour old. web got it 10 minutes ago, and hasn't used it. feed is on a dead key.
fn strand_feed(risk: Risk) {
  set_up(shop_and_data(feed_risk: risk), :k1_stored)
  now = Clock.now()
  Peers.rotate_by_hand(1h, [], now)
  Peers.assign_by_hand("web", "k2", now - 10m)
  Peers.assign_by_hand("feed", "k0", now - 1h)
  Peers.accounts["billing"].has_earlier_run = true
}

// shop's assignment of feed is held up, by a 429 or on its way, while the other work is done.
fn advance_shop_around(meanwhile: fn()) -> CommandResult {
  path = "/accounts/billing/consumers/feed"
  if each(false, true) {
    Peers.mishaps = [rate_limit(assignment_of("feed"))]
  } else {
    set_peer_behavior("config", Behavior { path, response: :slow(2s) })
  }

  run_with("--owner shop advance", 1s, () => {
    set_peer_behavior("config", Behavior { path }, optional: true)
    meanwhile()
  })
}

test "a team's run leaves another team's consumer on the key that a rollback has just given it" {
  scene(() => {
    strand_feed(:low)
    ran = advance_shop_around(() => expect run_command("rollback billing").exit_code == 0)
    expect Peers.assigned_ids() == ["k1", "k1", "k1"] and ran.exit_code == 0
    expect ran.stderr == "" and not ran.stdout.contains("a live key to")
  })
}

test "a team's run doesn't undo another team's move of its own consumer" {
  scene(() => {
    strand_feed(:medium)
    ran = advance_shop_around(() => {
      Peers.run_consumers(["web"], Clock.now())
      expect run_command("--owner data advance billing").exit_code == 0
    })

    expect Peers.assigned_ids() == ["k2", "k2", "k1"] and ran.exit_code == 0
    expect ran.stderr == "" and not ran.stdout.contains("a live key to")
  })
}

test "another team's consumer that's still on its dead key is served by an assignment that's late" {
  scene(() => {
    strand_feed(:low)
    ran = advance_shop_around(() => {})
    expect Peers.assigned_ids() == ["k2", "k2", "k1"] and ran.exit_code == 0
    expect ran.stderr == "billing: gave k2 to feed\n"
  })
}

test "another team's consumer that has gone to a second dead key is served, whatever that's called" {
  scene(() => {
    strand_feed(:low)
    ran = advance_shop_around(() => Peers.assign_by_hand("feed", "s3cr3t\n\"é", Clock.now()))
    expect Peers.assigned_ids() == ["k2", "k2", "k1"] and ran.exit_code == 0
    expect ran.stderr == "billing: gave k2 to feed\n" and not ran.stdout.contains("s3cr3t")
  })
}

test "a move of another team's consumer is logged even if its first reply was lost" {
  scene(() => {
    strand_feed(:low)
    Peers.mishaps = [lost_reply("config PUT")]
    ran = run_command("--owner shop advance")
    expect ran.stderr.ends_with("billing: gave k2 to feed, unless another run got there first\n")
    expect Peers.assigned_ids() == ["k2", "k2", "k1"] and ran.exit_code == 0
  })
}

type FewTroubles = List<Trouble> where it.size <= 3

test "whenever another team's consumer gets a live key, in any phase, a team's run leaves it there" (
  plight: Plight,
  on_readings: FewTroubles,
  on_assignment: FewTroubles,
  moved_after: Ticks,
  gets_newest: Bool,
) {
  scene(() => {
    set_up(shop_and_data(), :k1_stored)
    _ = strand_everyone(plight)
    Peers.assign_by_hand("feed", "k0", Clock.now())
    Peers.accounts["billing"].has_earlier_run = true
    Peers.mishaps = on_readings.map(trouble => trouble.strike("issuer GET"))
      + on_assignment.map(trouble => trouble.strike(assignment_of("feed")))

    live = Peers.live_ids()
    key_id = live[if gets_newest { live.size - 1 } else { 0 }]
    ran = run_with("--owner shop advance", 250ms * moved_after, () => {
      Peers.assign_by_hand("feed", key_id, Clock.now())
    })

    expect Peers.assigned_ids()[1] == key_id
    expect ran.exit_code == 0 and not ran.stdout.contains("a live key to")
  })
}
