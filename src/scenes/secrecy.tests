// No key's value is printed, logged or saved.
import server/scenarios {
  Behavior, FakeResponse, Peers, checkpoint, count_writes_containing, run_command,
  set_peer_behavior,
}
import ../fakes { Mishap }
import ../main { scene }
import ./helpers { expect_rotation_to_finish, outline }

with scenarios
with Peers = fakes.Servers.new()

test "a key's value goes to the configuration server and nowhere else" {
  scene(() => {
    since = checkpoint()
    expect_rotation_to_finish()
    expect since.places_reached(fakes.value_prefix) == [:peer("config")]
    expect not since.output().contains(fakes.value_prefix)
    expect count_writes_containing(fakes.value_prefix) == 0
  })
}

test "a value isn't printed even if a server repeats it in a bad reply" {
  scene(() => {
    body = each(
      `{"id": "k2", "value": "s3cr3t-k2`,
      `{"id": "k2", "value": ["s3cr3t-k2"]}`,
      `{"id": "k2", "s3cr3t-k2": ?}`,
      "s3cr3t-k2",
    )
    if each(false, true) {
      Peers.mishaps = [
        Mishap { call: "issuer POST", reply: FakeResponse { status: each(201, 400, 500), body } },
      ]
    } else {
      refusal = Behavior { path: "/accounts/billing/keys", response: :status(each(400, 500)), body }
      set_peer_behavior("config", refusal)
    }

    ran = run_command("advance billing")
    expect ran.exit_code == 3 and not (ran.stdout + ran.stderr).contains(fakes.value_prefix)
  })
}

test "a value isn't printed even if a server gives it back in a reading" {
  scene(() => {
    listed = `{"usage_through": "2027-03-01T09:00:00Z", "keys": [`
    key = listed + `{"id": "k1", "last_used": {}, `
    (peer, body, exit_code) = each(
      ("config", `{"keys": {}, "consumers": {}, "values": {"k1": "s3cr3t-k1"}}`, 0),
      ("config", `{"keys": {"k1": "s3cr3t-k1"}, "consumers": {}}`, 3),
      ("config", `{"keys": {"k1": {"state": "stored", "value": "s3cr3t-k1"}}, "consumers": {}}`, 3),
      ("config", `{"keys": {"k1": {"s3cr3t-k1": []}}, "consumers": {}}`, 3),
      ("config", `{"keys": {"s3cr3t-k1": true}, "consumers": {}}`, 3),
      ("config", `{"keys": {}, "consumers": {"preview": "s3cr3t-k1"}}`, 3),
      ("config", `{"keys": {}, "consumers": {}, "withdrawn": {"s3cr3t-k1": "s3cr3t-k1"}}`, 3),
      ("config", `{"keys": {}, "consumers": {}, "paused_since": "s3cr3t-k1"}`, 3),
      ("config", "s3cr3t-k1", 3),
      ("config", `{"keys": {"s3cr3t-k1": "lost", "s3cr3t-k1": "lost"}, "consumers": {}}`, 3),
      ("config", `{"keys": {}, "consumers": {"ghost": {"key_id": "s3cr3t-k1"}}}`, 3),
      ("issuer", key + `"created_at": "2026-01-01T00:00:00Z", "value": "s3cr3t-k1"}]}`, 0),
      ("issuer", key + `"created_at": "2026-01-01T00:00:00Z", "label": "s3cr3t-k1"}]}`, 0),
      ("issuer", key + `"created_at": "s3cr3t-k1"}]}`, 3),
      ("issuer", listed + `"s3cr3t-k1"]}`, 3),
    )
    set_peer_behavior(peer, Behavior { body })
    ran = run_command(each("status search", "status search --json"))
    expect ran.exit_code == exit_code
    expect not (ran.stdout + ran.stderr).contains(fakes.value_prefix)
  })
}

test "a value isn't printed even if a refusal has it as its code, its message or a header" {
  scene(() => {
    body = each(
      `{"error": {"code": "s3cr3t", "message": "s3cr3t-k2"}}`,
      `{"error": "s3cr3t-k2", "code": "s3cr3t", "title": "s3cr3t-k2", "detail": "s3cr3t-k2"}`,
    )
    set_peer_behavior("config", Behavior {
      path: "/accounts/billing/keys",
      response: :status(each(307, 422, 503)),
      headers: [("location", "/keys?value=s3cr3t-k2")],
      body,
    })

    ran = run_command("advance billing")
    expect ran.exit_code == 3 and not (ran.stdout + ran.stderr).contains(fakes.value_prefix)
  })
}

test "a value that was pasted as an unlisted consumer's key_id isn't printed" {
  scene(() => {
    _ = run_command("advance billing")
    (key_id, shown) = each(("s3cr3t-value", "a key that isn't live"), ("k1", "k1"))
    Peers.assign_by_hand("ghost", key_id, Clock.now())
    for flag in ["", " --json"] {
      ran = run_command("advance billing{flag}")
      expect ran.exit_code == 1 and not (ran.stdout + ran.stderr).contains("s3cr3t-value")
      expect ran.stdout.contains(
        "isn't in the inventory, and has {shown} on the configuration server"
      )
      if flag != "" { expect outline(ran).has("! ghost unlisted") }
    }
  })
}
