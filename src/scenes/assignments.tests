// Assignments that are refused, that fail, or that the server doesn't keep.
import server/scenarios { Behavior, Peers, checkpoint, day, run_command, set_peer_behavior }
import ../fakes
import ../inventory { Risk }
import ../main { scene }
import ./helpers {
  Plight, abc_and_pay, billing_with, everyone, outline, rotate_teams, set_up, settle_on_new_key,
  strand_everyone,
}

with scenarios
with Peers = fakes.Servers.new()

// ## Refused

test "a refused consumer doesn't block its level, and is still waited for" {
  scene(() => {
    set_up(abc_and_pay, :k1_stored)
    refusal = Behavior { path: "/accounts/billing/consumers/a", response: :status(403) }
    set_peer_behavior("config", refusal)
    ran = run_command("advance --json")
    expect Peers.assigned_ids() == ["k1", "k2", "k2", "k1"] and ran.exit_code == 3
    expect outline(ran)
      == ["rotating", "! a refused", "- b switching", "- c switching", "- pay queued"]

    Peers.run_consumers(["b", "c"], Clock.now())
    since = checkpoint()
    again = run_command("advance")
    expect Peers.assigned_ids() == ["k1", "k2", "k2", "k1"] and again.exit_code == 3
    expect since.outgoing_calls("PUT").size == 1
    expect again.stdout.lines() == [
      "billing: replacing k1 with k2, 2 of 4 switched (needs attention)",
      "  ! a (low) was refused a key by the configuration server, with status 403",
      "  - pay (critical) waits its turn for the new key",
      "  k1 stays live until at least 2027-03-09T09:00:00Z",
    ]
  })
}

test "whoever is refused is tried once and marked, and the others get what they would have" {
  scene(() => {
    set_up(abc_and_pay, :k1_stored)
    names: [Str] = ["a", "b", "c", "pay"]
    refused = names.filter(name => name != "b" and each(false, true))
    for name in refused { Peers.block_assignments(name, 403) }

    // Those on a dead key are tried before the new key is even created.
    had = each("k1", "k0")
    for name in names { Peers.assign_by_hand(name, had, Clock.now()) }

    ran = run_command(each("advance", "start") + " billing --json")
    for i, name in names {
      expected = if refused.has(name) { had } else if name == "pay" { "k1" } else { "k2" }
      expect Peers.assigned_ids()[i] == expected
      expect ran.stderr.contains("to {name}\n") == (expected != had)
    }

    tried = refused.filter(name => name != "pay" or had == "k0")
    expect Peers.blocked_assignments().join(" ") == tried.join(" ")
    expect outline(ran).filter(line => line.starts_with("!"))
      == tried.map(name => "! {name} refused")
    expect ran.exit_code == if tried.is_empty() { 0 } else { 3 }
  })
}

test "a refused consumer doesn't block a rollback, and every command but status carries it on" {
  scene(() => {
    settle_on_new_key()
    Peers.block_assignments("pay", 403)
    ran = run_command("rollback billing --json")
    expect outline(ran) == ["rolling_back", "! pay refused", "- web switching", "- batch switching"]
    expect ran.exit_code == 3 and Peers.blocked_assignments() == ["pay"]

    Peers.mishaps.clear()
    expect outline(run_command("status --json"))[1] == "! pay still_on_new_key"
    _ = run_command(each("advance", "start", "pause", "resume", "rollback") + " billing")
    expect Peers.assigned_ids() == ["k1", "k1", "k1"]
  })
}

test "any 4xx but 401, 408 and 429 is a refusal, and only a 401 ends the account's work at once" {
  scene(() => {
    set_up(abc_and_pay, :k1_stored)
    status: u16 =
      each(307, 400, 401, 402, 403, 404, 407, 408, 409, 412, 421, 425, 429, 499, 500, 503)
    Peers.block_assignments("a", status)
    ran = run_command("advance")
    expect ran.exit_code == 3 and ran.stdout.contains("{status}")
    expect not (ran.stdout + ran.stderr).contains(fakes.value_prefix)
    if status == 401 {
      expect ran.stdout.starts_with("billing: failed: can't give k2 to 3 consumers: stopped at a,")
      expect Peers.assigned_ids() == ["k1", "k1", "k1", "k1"]
    } else if status is 307 | 408 | 429 | 500 | 503 {
      expect ran.stdout.lines()[1]
        == "  ! a (low) may not have been given a key, since the call failed with status {status}"
      expect Peers.assigned_ids() == ["k1", "k2", "k2", "k1"]
    } else {
      expect Peers.blocked_assignments() == ["a"]
      expect Peers.assigned_ids() == ["k1", "k2", "k2", "k1"]
    }
  })
}

// ## Failed

test "an assignment that fails names its consumer" {
  scene(() => {
    refusal = Behavior { path: "/accounts/billing/consumers", response: :status(401) }
    set_peer_behavior("config", refusal)
    ran = run_command("advance billing")
    expect ran.exit_code == 3 and ran.stdout.contains("stopped at preview, because")
  })
}

test "one consumer's failed call doesn't stop a rollback, and a later run serves it" {
  scene(() => {
    rotate_teams(2 * day)
    Peers.block_assignments("pay", 500)
    ran = run_command("rollback billing --json")
    expect Peers.assigned_ids() == ["k1", "k1", "k2"] and ran.exit_code == 3
    expect outline(ran)
      == ["rolling_back", "! pay call_failed", "- web switching", "- feed switching"]

    Peers.mishaps.clear()
    mended = run_command("advance billing")
    expect mended.stderr == "billing: gave k1 to pay\n" and mended.exit_code == 0
  })
}

test "a 401, or a third failed assignment in a row, fails the account" {
  scene(() => {
    rotate_teams(2 * day)
    status: u16 = each(500, 401)
    for name in everyone() { Peers.block_assignments(name, status) }
    ran = run_command("rollback billing")
    tried: List<Text> = if status == 401 { ["pay"] } else { ["pay", "web", "feed"] }
    expect Set.of(Peers.blocked_assignments()).keys() == tried and ran.exit_code == 3
    expect ran.stdout.starts_with(
      "billing: failed: can't give k1 to 3 consumers: stopped at {tried[tried.size - 1]}, because"
    )
  })
}

test "one consumer's failed call doesn't strand another on a dead key, whichever team runs" {
  scene(() => {
    rotate_teams(2 * day, left_on_k1: ["web", "pay"])
    Peers.revoke_by_hand("k1")
    Peers.block_assignments("web", 500)
    if each(false, true) {
      ran = run_command("--owner data advance billing --json")
      expect outline(ran) == ["settled"] and ran.exit_code == 0
      expect ran.stdout.contains("a call failed to give a live key to 1 consumer of other teams")
    } else {
      ran = run_command("advance billing --json")
      expect outline(ran) == ["settled", "! web call_failed"] and ran.exit_code == 3
    }

    expect Peers.assigned_ids() == ["k1", "k2", "k2"]
  })
}

test "a consumer whose call failed is still waited for by the riskier ones" {
  scene(() => {
    rotate_teams(2 * day, left_on_k1: ["web", "pay"])
    Peers.block_assignments("web", 503)
    ran = run_command("advance billing --json")
    expect Peers.assigned_ids() == ["k1", "k2", "k1"] and ran.exit_code == 3
    expect outline(ran)
      == ["rotating", "! web call_failed", "- feed recently_switched", "- pay queued"]
  })
}

test "a server that agrees to a change and doesn't make it is reported, and not asked forever" {
  scene(() => {
    set_peer_behavior("config", Behavior {
      path: "/accounts/billing/consumers",
      response: :status(204),
    })

    ran = run_command("advance billing")
    expect ran.exit_code == 3
      and ran.stdout.contains("agreed to give k2 to preview, but don't show")
  })
}

// ## Any mix of answers

// Status 0 is a connection that's closed with no reply.
table Answer   | status: u16? | reason: Str {
  accepted     | none         | ""
  refusal      | 403          | "refused"
  server_error | 500          | "call_failed"
  too_busy     | 429          | "call_failed"
  no_reply     | 0            | "call_failed"
  bad_token    | 401          | ""
}

// They're tried in this order in every plight. In a rotation that takes two steps, one for each
// key.
test "whichever assignments fail, in any phase, the others leave a dead or withdrawn key" (
  plight: Plight,
  answers: [Answer; 5],
) {
  scene(() => {
    names: [Str] = ["a", "b", "c", "d", "e"]
    known =
      billing_with(names.map(name => (name, if name < "c" { Risk.high } else { :low }, :always)))
    set_up(known, :k1_stored)
    bad_id = strand_everyone(plight)
    for i, name in names {
      if answers[i].status is some(status) { Peers.block_assignments(name, status) }
    }

    ran = run_command("advance --json")
    var has_failed = false, marked = List<Text>()
    for i, name in names {
      has_left = Peers.accounts["billing"].configured.consumers[name].key_id != bad_id
      expect has_left == (answers[i] is :accepted and not has_failed)
      is_third = i >= 2 and answers[i - 2..=i].all(answer => answer.reason == "call_failed")
      if is_third or answers[i] is :bad_token { has_failed = true }
      if answers[i] is not :accepted { marked.push("! {name} {answers[i].reason}") }
    }

    expect (outline(ran) == ["failed"]) == has_failed
    expect has_failed or outline(ran).filter(line => line.starts_with("!")) == marked
    expect ran.exit_code == if marked.is_empty() { 0 } else { 3 }
    expect not (ran.stdout + ran.stderr).contains(fakes.value_prefix)
  })
}
