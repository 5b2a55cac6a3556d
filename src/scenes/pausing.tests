// `pause` and `resume`.
import json
import server/scenarios {
  Behavior, FakeResponse, Peers, checkpoint, day, run_command, set_peer_behavior, wait,
}
import ../fakes { Mishap, Trouble, lost_reply, rate_limit }
import ../main { scene }
import ../snapshot { Configured }
import ./helpers {
  AccountActions, Ticks, outline, perform, rotate_teams, run_everyone, run_with, set_up,
  switch_everyone, web_batch_and_pay,
}

with scenarios
with Peers = fakes.Servers.new()

test "a consumer that was put back by hand stays there from a pause until it's resumed" {
  scene(() => {
    set_up(web_batch_and_pay, :k1_stored)
    switch_everyone()
    wait(2 * day)
    Peers.assign_by_hand("pay", "k1", Clock.now())
    expect run_command("pause billing").stderr == "billing: paused\n"
    paused_at = Peers.paused_since() else panic("the pause wasn't recorded")
    held = run_command("advance --json")
    expect outline(held) == ["rotating", "- pay queued"] and held.exit_code == 0
    expect held.stdout.contains(`"paused_since": "2027-03-03T09:00:00`)

    wait(15 * day)
    again = run_command("pause billing --json")
    expect again.stderr == "" and Peers.paused_since() == paused_at
    expect again.stdout.contains(`"paused_since": "2027-03-03T09:00:00`) and again.exit_code == 1
    expect Peers.assigned_ids() == ["k2", "k2", "k1"]

    resumed = run_command("resume billing --json")
    expect resumed.stderr == "billing: resumed\nbilling: gave k2 to pay\n"
      and resumed.exit_code == 0
    expect resumed.stdout.contains(`"paused_since": null`) and not resumed.stdout.contains("owner")
  })
}

test "a pause before a rotation serves a new consumer, and outlasts a start" {
  scene(() => {
    set_up(web_batch_and_pay, :k1_stored)
    _ = run_command("pause billing")
    wait(1h)
    Peers.unassign_by_hand("pay")
    served = run_command("advance")
    expect served.stderr == "billing: gave k1 to pay\n" and served.exit_code == 0

    expect run_command("start billing").exit_code == 1
    expect Peers.live_ids() == ["k1"] and Peers.accounts["billing"].configured.replace == "k1"

    expect run_command("resume billing").exit_code == 0
    expect Peers.live_ids() == ["k1", "k2"] and Peers.assigned_ids() == ["k2", "k1", "k1"]
  })
}

test "the time paused counts toward the quiet period" {
  scene(() => {
    set_up(web_batch_and_pay, :k1_stored)
    switch_everyone()
    _ = run_command("pause billing")
    wait(9 * day)
    expect run_command("advance").stderr == ""
    expect run_command("resume billing").stderr == "billing: resumed\nbilling: revoked k1\n"
  })
}

test "a lost key is cleared during a pause, and no other is made" {
  scene(() => {
    Peers.mishaps = [lost_reply("issuer POST")]
    _ = run_command("advance billing")
    wait(10m)
    expect run_command("pause billing").stderr.lines()
      == ["billing: paused", "billing: wrote off k2 as lost", "billing: revoked k2"]
  })
}

test "resuming an account that isn't paused just advances it, and leaves the others paused" {
  scene(() => {
    _ = run_command("pause search")
    ran = run_command("resume billing")
    expect ran.exit_code == 0 and ran.stderr.starts_with("billing: created k2")
    expect Peers.accounts["search"].configured.paused_since is not none
  })
}

// The fakes check the rules at each call.
test "after any series of commands, a resumed account settles on a key that wasn't withdrawn" (
  actions: AccountActions,
) {
  scene(() => {
    set_up(web_batch_and_pay, :k1_stored)
    if each(false, true) { switch_everyone() }
    var is_paused = false
    for action in actions {
      perform(action)
      if action is :run(request) {
        is_paused = request is :pause | :rollback or (is_paused and request is not :resume)
      }

      expect (Peers.paused_since() is not none) == is_paused
    }

    for _ in 0..7 {
      wait(9 * day)
      run_everyone()
      expect run_command("resume billing").exit_code == 0
      if Peers.live_ids().size == 1 { break }
    }

    expect Peers.live_ids() is [id] and not Peers.withdrawn().has(id)
  })
}

// ## Requests that fail

test "a request that can't be recorded fails, and nothing else is done" {
  scene(() => {
    (command, message) = each(
      ("pause", "record the pause"),
      ("resume", "lift the pause"),
      ("rollback", "record the pause"),
    )
    set_peer_behavior("config", Behavior {
      path: "/accounts/billing/pause",
      response: :status(403),
    })

    ran = run_command("{command} billing")
    expect ran.exit_code == 3 and ran.stdout.starts_with("billing: failed: can't {message}: ")
    expect ran.stderr == "" and Peers.live_ids() == ["k1"]
  })
}

test "a pause that the server doesn't keep fails the account, and nothing more is done to it" {
  scene(() => {
    rotate_teams(20 * day)
    reply = FakeResponse { status: each(200, 412) }
    Peers.mishaps = [
      Mishap { call: "config PUT accounts billing pause", is_carried_out: false, reply },
    ]
    since = checkpoint()
    ran = run_command(each("pause", "rollback") + " billing")
    expect Peers.live_ids() == ["k1", "k2"] and Peers.withdrawn().is_empty()
    expect ran.exit_code == 3 and ran.stdout.contains("agreed to the pause, but doesn't show it")
    expect since.outgoing_calls("PUT").size == 1
  })
}

// ## A pause during a run

fn pause_billing() {
  ran = run_command("pause billing")
  expect ran.exit_code == 0 and ran.stdout.contains("paused since")
}

test "a run that read the account just before a pause finishes that step, and takes no other" {
  scene(() => {
    set_up(web_batch_and_pay, :k1_stored)
    earlier = copy Peers.accounts["billing"]
    _ = run_command("pause billing")
    Peers.accounts["billing"].has_earlier_run = true
    Peers.rewind_until_read(earlier)
    expect run_command("advance").stderr.lines()
      == ["billing: created k2 to replace k1", "billing: stored k2"]
  })
}

test "a resume whose reply is lost fails, and doesn't lift a later pause" {
  scene(() => {
    rotate_teams(20 * day)
    a_day_ago = Clock.now() - day
    Peers.accounts["billing"].configured.paused_since = a_day_ago
    Peers.mishaps = [Mishap { ..lost_reply("config DELETE"), delay: 2s }]
    ran = run_with("resume billing", 1s, () => pause_billing())
    expect Peers.paused_since() is not none and Peers.live_ids() == ["k1", "k2"]
    expect ran.exit_code == 3 and ran.stdout.starts_with("billing: failed: can't lift the pause: ")
  })
}

test "a pause keeps the old key from a run that waits for the issuer, or to try its revocation again" {
  scene(() => {
    rotate_teams(20 * day)
    Peers.mishaps = [each(Mishap { call: "issuer GET", delay: 2s }, rate_limit("issuer DELETE"))]
    has_paused = each(true, false)
    ran = run_with("advance billing", 1s, () => if has_paused { pause_billing() })
    expect Peers.live_ids().has("k1") == has_paused and ran.exit_code == 0
    expect ran.stdout.contains("paused since") == has_paused
    expect ran.stderr == if has_paused { "" } else { "billing: revoked k1\n" }
  })
}

test "a rollback keeps the old key from a run that's under way, even if it has been resumed" {
  scene(() => {
    rotate_teams(20 * day)
    Peers.mishaps = [rate_limit("issuer DELETE")]
    ran = run_with(
      "advance billing",
      1s,
      () => for command in ["rollback", "resume"] {
        expect run_command("{command} billing").exit_code == 0
      },
    )
    expect Peers.live_ids() == ["k1", "k2"] and ran.exit_code == 0
  })
}

test "a revocation goes ahead if the pause that stopped it is lifted, but isn't tried forever" {
  scene(() => {
    rotate_teams(20 * day)
    now = Clock.now()
    paused = json.encode(Configured { ..Peers.accounts["billing"].configured, paused_since: now })
    pauses = each(1..=3)
    for _ in 0..pauses {
      Peers.mishaps.push(Mishap { call: "config GET" })
      Peers.mishaps.push(Mishap { call: "config GET", reply: FakeResponse { body: paused } })
    }

    ran = run_command("advance billing")
    if pauses < 3 {
      expect ran.exit_code == 0 and ran.stderr == "billing: revoked k1\n"
    } else {
      expect ran.exit_code == 3 and ran.stdout.contains("a pause keeps coming and going")
    }
  })
}

test "the old key stays if the pause can't be checked, or the issuer keeps failing" {
  scene(() => {
    rotate_teams(20 * day)
    (call, message) = each(("config GET", "can't read the configuration"), ("issuer DELETE", "500"))
    Peers.mishaps =
      [Mishap { call: "config GET" }] + List.filled(4, Trouble.server_error.strike(call))
    ran = run_command("advance billing")
    expect ran.stdout.starts_with("billing: failed: can't revoke the old key k1: ")
    expect ran.exit_code == 3 and ran.stdout.contains(message) and Peers.live_ids() == ["k1", "k2"]
  })
}

test "an unanswered try at revoking the old key is logged, whether or not a pause stops the next" {
  scene(() => {
    rotate_teams(20 * day)
    Peers.mishaps = [Mishap { ..lost_reply("issuer DELETE"), delay: 2s }]
    (has_paused, logged) = each(
      (false, "revoked k1, unless another run got there first"),
      (true, "stopped trying to revoke k1, but may have done it"),
    )
    ran = run_with("advance billing", 1s, () => if has_paused { pause_billing() })
    expect ran.exit_code == 0 and ran.stderr.ends_with("billing: {logged}\n")
  })
}

test "a revocation that a pause stops is logged if any earlier try got a server error" {
  scene(() => {
    rotate_teams(20 * day)
    status: u16 = each(429, 500, 503, 507)
    first_try = Mishap {
      call: "issuer DELETE",
      is_carried_out: false,
      reply: FakeResponse { status, headers: [("retry-after", "1")] },
    }

    Peers.mishaps = [first_try, rate_limit("issuer DELETE")]
    ran = run_with("advance billing", 2s, () => pause_billing())
    expect ran.exit_code == 0 and Peers.live_ids() == ["k1", "k2"]
    expect ran.stderr.contains("stopped trying to revoke k1, but may have done it")
      == (status != 429)
  })
}

table Target     | call: Str {
  revocation     | "issuer DELETE"
  issuer_reading | "issuer GET"
  config_reading | "config GET"
  resumption     | "config DELETE"
}

type Troubles = List<(Target, Trouble)> where it.size <= 8

test "whatever goes wrong, a run checks for a pause before each revocation, and resumes at most once" (
  troubles: Troubles,
  pause_after: Ticks,
  is_resume: Bool,
) {
  scene(() => {
    rotate_teams(20 * day)
    Peers.mishaps = troubles.map(((target, trouble)) => trouble.strike(target.call))
    command = if is_resume { "resume billing" } else { "--owner shop advance" }
    ran = run_with(command, 500ms * pause_after, () => {
      now = Clock.now()
      Peers.accounts["billing"].configured.paused_since = now
    })

    calls = copy Peers.calls
    expect calls.count(call => call.words.starts_with("config DELETE")) <= 1
    for i, call in calls {
      if not call.words.starts_with("issuer DELETE") { continue }
      check = calls[i - 1]
      expect check.words == "config GET accounts billing" and check.status == 200
      expect not check.was_paused
    }

    // A run that succeeds has finished the rotation or reports the pause, and logs a revocation.
    expect ran.exit_code is 0 | 3
    if ran.exit_code == 0 and Peers.live_ids().has("k1") {
      expect ran.stdout.contains("paused since")
    } else if ran.exit_code == 0 {
      expect ran.stderr.contains("revoked k1") or ran.stderr.contains("but may have done it")
    }
  })
}
