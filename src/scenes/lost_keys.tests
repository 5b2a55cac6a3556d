// Keys that are lost in unanswered calls, and the other failures of a rotation's changes.
import server/scenarios {
  Behavior, FakeResponse, Peers, checkpoint, day, run_command, set_peer_behavior, wait,
}
import ../fakes { Mishap, assignment_of, blockage, lost_reply }
import ../main { scene }
import ./helpers { everyone, expect_rotation_to_finish, run_everyone }

with scenarios
with Peers = fakes.Servers.new()

// ## Lost keys

test "a key whose creation wasn't answered is cleared, and another is made" {
  scene(() => {
    Peers.mishaps = [
      Mishap { call: "issuer POST", reply: FakeResponse { status: each(0, 500, 504) } },
    ]
    expect run_command("advance billing").exit_code == 3
    expect run_command("advance billing").exit_code == 0
    expect Peers.live_ids() == ["k1", "k2"] and Peers.assigned_ids() == ["k1", "k1", "k1"]

    wait(10m)
    expect run_command("advance billing").stderr.lines() == [
      "billing: wrote off k2 as lost",
      "billing: revoked k2",
      "billing: created k3 to replace k1",
      "billing: stored k3",
      "billing: gave k3 to preview",
    ]
  })
}

test "a store that arrives after its key was cleared does nothing" {
  scene(() => {
    set_peer_behavior("config", Behavior { path: "/accounts/billing/keys", response: :late(12m) })
    expect run_command("advance billing").exit_code == 3
    set_peer_behavior("config", Behavior { path: "/accounts/billing/keys" })
    for _ in 0..2 {
      wait(11m)
      expect run_command("advance billing").exit_code == 0
      expect Peers.live_ids() == ["k1", "k3"] and Peers.assigned_ids() == ["k3", "k1", "k1"]
    }
  })
}

test "a key that's stored just before its write-off arrives is handed out, and not revoked" {
  scene(() => {
    Peers.mishaps = [lost_reply("issuer POST")]
    _ = run_command("advance billing")
    wait(10m)
    earlier = copy Peers.accounts["billing"]
    Peers.set_fate("k2", :stored)
    Peers.rewind_until_read(earlier)

    since = checkpoint()
    ran = run_command("advance billing")
    expect ran.exit_code == 0 and ran.stderr == "billing: gave k2 to preview\n"
    expect since.outgoing_calls("PUT").size == 2  // The write-off was tried.
  })
}

test "a second key that a person made is never taken for a lost one" {
  scene(() => {
    Peers.make_key_by_hand("spare", Clock.now())
    wait(30 * day)
    since = checkpoint()
    expect run_command(each("advance billing", "start billing")).exit_code == 1
    expect ["POST", "PUT", "DELETE"].all(method => since.outgoing_calls(method).is_empty())
  })
}

// ## Changes that are refused or unanswered

test "a write-off or a revocation that's refused is a failure, and isn't logged as done" {
  scene(() => {
    Peers.mishaps = [lost_reply("issuer POST")]
    _ = run_command("advance billing")
    wait(10m)
    (peer, message, log) = each(
      ("config", "can't write off k2", ""),
      ("issuer", "can't revoke the lost key k2", "billing: wrote off k2 as lost\n"),
    )
    set_peer_behavior(peer, Behavior { path: "/accounts/billing/keys/k2", response: :status(403) })
    ran = run_command("advance billing")
    expect ran.exit_code == 3 and ran.stdout.contains(message) and ran.stderr == log
  })
}

test "a write-off or a revocation is logged even if its first reply was lost" {
  scene(() => {
    Peers.mishaps = [lost_reply("issuer POST")]
    _ = run_command("advance billing")
    wait(10m)
    (call, change) = each(("issuer DELETE", "revoked k2"), ("config PUT", "wrote off k2 as lost"))
    Peers.mishaps = [lost_reply(call)]
    ran = run_command("advance billing")
    expect ran.exit_code == 0
    expect ran.stderr.contains("billing: {change}, unless another run got there first\n")
  })
}

test "a store that's refused isn't blamed on the key's creation" {
  scene(() => {
    set_peer_behavior("config", Behavior { path: "/accounts/billing/keys", response: :status(403) })
    ran = run_command("advance billing")
    expect ran.exit_code == 3
    expect ran.stdout.starts_with("billing: failed: can't store k2 on the configuration server: ")
  })
}

test "whichever change is refused, the report names that one, and the log has those before it" {
  scene(() => {
    Peers.mishaps = [lost_reply("issuer POST")]
    _ = run_command("advance billing")
    wait(10m)
    writes: List<(Text, Text?)> = [
      ("config PUT accounts billing keys k2", "write off k2"),
      ("issuer DELETE", "revoke the lost key k2"),
      ("issuer POST", "create a key"),
      ("config PUT accounts billing keys k3", "store k3"),
      (assignment_of("preview"), none),
    ]
    allowed = each(0..writes.size)
    Peers.mishaps = writes[allowed..].map(((call, _)) => blockage(call, 403))
    ran = run_command("advance billing")
    if writes[allowed].1 is some(change) {
      expect ran.stdout.starts_with("billing: failed: can't {change}")
    } else {
      expect ran.stdout.contains("! preview (low) was refused a key")
    }

    expect ran.exit_code == 3 and ran.stderr.lines().size == allowed
  })
}

// ## Simulated faults

// A run that gets past its faults has logged every change that the servers show.
fn advance_with_faults() {
  earlier = copy Peers.accounts["billing"]
  ran = simulate(() => run_command("advance billing"))
  for change in Peers.accounts["billing"].changes_since(earlier) {
    expect ran.exit_code != 0 or ran.stderr.contains("billing: {change}")
  }
}

test "whatever fails as a key is created, the rotation finishes" {
  scene(() => {
    advance_with_faults()
    expect_rotation_to_finish()
  })
}

test "whatever fails as a lost key is cleared, the rotation finishes" {
  scene(() => {
    Peers.mishaps = [lost_reply("issuer POST")]
    _ = run_command("advance billing")
    wait(10m)
    advance_with_faults()
    expect_rotation_to_finish()
  })
}

test "whatever fails as the old key is revoked, the rotation finishes" {
  scene(() => {
    for _ in everyone() {
      _ = run_command("advance billing")
      run_everyone()
    }

    wait(9 * day)
    advance_with_faults()
    expect_rotation_to_finish()
  })
}
