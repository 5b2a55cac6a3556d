// `rollback`, and the runs that carry one on.
import server/scenarios { Behavior, Peers, day, run_command, set_peer_behavior, wait }
import ../fakes { lost_reply }
import ../main { scene }
import ./helpers { everyone, make_no_key_due, outline, run_everyone, settle_on_new_key }

with scenarios
with Peers = fakes.Servers.new()

test "a rollback moves everyone back, riskiest first, and resume doesn't undo it" {
  scene(() => {
    settle_on_new_key()
    ran = run_command("rollback billing --json")
    expect ran.stderr.lines() == [
      "billing: paused",
      "billing: withdrew k2",
      "billing: gave k1 to pay",
      "billing: gave k1 to batch",
      "billing: gave k1 to web",
    ]
    expect outline(ran)
      == ["rolling_back", "- web switching", "- batch switching", "- pay switching"]
    expect ran.exit_code == 0

    requested = (Peers.paused_since(), Peers.withdrawn())
    wait(7 * day)
    run_everyone()
    later = run_command(each("advance", "rollback") + " billing --json")
    expect outline(later) == ["rolling_back"] + everyone().map(name => "- {name} recently_switched")
    expect later.stderr == "" and later.exit_code == 0
    expect (Peers.paused_since(), Peers.withdrawn()) == requested

    expect run_command("resume billing").stderr == "billing: resumed\n"
    expect Peers.live_ids() == ["k1", "k2"] and Peers.assigned_ids() == ["k1", "k1", "k1"]
  })
}

test "a rollback only pauses if there's no rotation, or either key isn't stored" {
  scene(() => {
    (phase, reason) = each(
      ("settled", "there's no rotation"),
      ("unmanaged", "there's no rotation"),
      ("unstored", "the new key k2 isn't stored"),
      ("rotating", "the old key k1 isn't stored"),
    )
    if phase == "unmanaged" { Peers.make_key_by_hand("spare", Clock.now()) }
    if phase == "unstored" { Peers.mishaps = [lost_reply("issuer POST")] }
    if phase is "unstored" | "rotating" { _ = run_command("advance billing") }
    Peers.assign_by_hand("checkout", "k0", Clock.now())  // `advance` might mend this.

    ran = run_command("rollback billing")
    paused = "(paused since 2027-03-01T09:00:00Z)"
    expect ran.stdout
      == "billing: failed: can't roll back, because {reason} {paused} (needs attention)\n"
    expect ran.exit_code == 3 and ran.stderr == "billing: paused\n" and Peers.withdrawn().is_empty()
    expect outline(run_command("status billing --json"))[0] == phase
    expect run_command("status billing").stdout.contains(paused)
  })
}

test "a rollback that can't read the issuer, or withdraw the key, fails and leaves the pause" {
  scene(() => {
    settle_on_new_key()
    (peer, path, message) = each(
      ("issuer", "keys", "can't read the issuer"),
      ("config", "withdrawn", "can't record that k2 is withdrawn"),
    )
    set_peer_behavior(peer, Behavior { path: "/accounts/billing/{path}", response: :status(403) })
    ran = run_command("rollback billing")
    expect ran.exit_code == 3 and ran.stdout.contains(message) and ran.stderr == "billing: paused\n"
  })
}

test "whatever fails during a rollback, it's recorded or reported, and a second try finishes it" {
  scene(() => {
    settle_on_new_key()
    ran = simulate(() => run_command("rollback billing"))
    if ran.exit_code != 0 { expect run_command("rollback billing").exit_code == 0 }
    expect Peers.assigned_ids() == ["k1", "k1", "k1"]

    wait(9 * day)
    run_everyone()
    expect run_command("advance").exit_code == 0 and Peers.live_ids() == ["k1"]
  })
}

// ## How a rollback ends

// The rollback was 9 days ago, and all three used k1 a minute ago.
fn roll_everyone_back() {
  settle_on_new_key()
  _ = run_command("rollback billing")
  wait(9 * day)
  run_everyone(ago: 1m)
}

test "a finished rollback leaves the account paused, and resume starts afresh if the key is due" {
  scene(() => {
    roll_everyone_back()
    ran = run_command("advance --json")
    expect ran.stderr == "billing: revoked k2\n" and ran.exit_code == 0
    expect outline(ran) == ["settled"] and Peers.paused_since() is not none

    expect run_command("resume billing").exit_code == 0
    expect Peers.live_ids() == ["k1", "k3"] and Peers.assigned_ids() == ["k3", "k1", "k1"]
  })
}

test "a key that isn't due is replaced after a rollback only if start has asked" {
  scene(() => {
    roll_everyone_back()
    make_no_key_due()
    has_asked = each(false, true)
    if has_asked {
      expect run_command("start billing").stderr
        == "billing: a rollback has to finish first\nbilling: revoked k2\n"
    }

    expect run_command("resume billing").exit_code == 0
    expect Peers.live_ids().join(" ") == if has_asked { "k1 k3" } else { "k1" }
  })
}

test "only those who have or use the withdrawn key hold up a rollback's end" {
  scene(() => {
    roll_everyone_back()
    now = Clock.now()
    var holdup: Str? = none
    match each(0..5) {
      0 => Peers.use_key("10.0.0.9", "k1", now - 1h)
      1 => {
        Peers.assign_by_hand("batch", "k1", now - 100 * day)
        Peers.forget_uses("batch")
      }
      2 => {
        Peers.use_key("10.0.0.9", "k2", now - 3 * day)
        holdup = "! 10.0.0.9 unknown_caller"
      }
      3 => {
        Peers.use_key("web", "k2", now - 12h)
        holdup = "! web still_on_new_key"
      }
      else => {
        Peers.assign_by_hand("ghost", "k2", now)
        holdup = "! ghost unlisted"
      }
    }

    ran = run_command("advance --json")
    if holdup is some(expected) {
      expect outline(ran) == ["rolling_back", expected] and ran.stderr == "" and ran.exit_code == 1
    } else {
      expect ran.stderr == "billing: revoked k2\n" and ran.exit_code == 0
    }
  })
}

test "if the old key is revoked during a rollback, the withdrawn one is handed out and is due" {
  scene(() => {
    roll_everyone_back()
    Peers.revoke_by_hand("k1")
    ran = run_command("advance")
    expect Peers.live_ids() == ["k2"] and Peers.assigned_ids() == ["k2", "k2", "k2"]
    expect ran.exit_code == 0
      and ran.stdout.contains("due for rotation now, because it was withdrawn")

    expect run_command("resume billing").exit_code == 0
    expect Peers.live_ids() == ["k2", "k3"] and Peers.assigned_ids() == ["k3", "k2", "k2"]

    // A second rollback doesn't make the first one forgotten.
    expect run_command("rollback billing").exit_code == 0
    wait(9 * day)
    run_everyone()
    expect run_command("resume billing").exit_code == 0 and Peers.live_ids() == ["k2", "k4"]
  })
}
