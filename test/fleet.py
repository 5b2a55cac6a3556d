#!/usr/bin/env python3
# Has the built program, $PROGRAM, rotate a large fleet over real sockets: 200 accounts with five
# consumers each, and one with 2,000.
import json
import os
import subprocess
import sys
import time
from pathlib import Path

sys.dont_write_bytecode = True
sys.path.insert(0, str(Path(__file__).resolve().parent.parent / "demo"))
import servers

RISKS = ["critical", "low", "high", "medium"]
CADENCES = ["always", "weekly", "daily"]


def account(size):
    return {"consumers": {f"app {i} é": {"risk": RISKS[i % 4], "runs": CADENCES[i % 3]} for i in range(size)}}


inventory = {"accounts": {"shared": account(2000), **{f"team-{i}": account(5) for i in range(200)}}}
Path("inventory.json").write_text(json.dumps(inventory))
accounts = servers.Servers(inventory, int(os.environ["PORT"])).accounts
url = f"http://127.0.0.1:{os.environ['PORT']}"
os.environ.update(ISSUER_URL=f"{url}/issuer", ISSUER_TOKEN="a", CONFIG_URL=f"{url}/config", CONFIG_TOKEN="b")


def keyturn(*arguments, exit_code):
    began = time.monotonic()
    ran = subprocess.run([os.environ["PROGRAM"], *arguments], capture_output=True, text=True, timeout=120)
    print(f"{' '.join(arguments)}: {time.monotonic() - began:.2f} s")
    assert ran.returncode == exit_code, (ran.returncode, ran.stdout[:2000], ran.stderr[-2000:])
    assert servers.VALUE_PREFIX not in ran.stdout + ran.stderr
    return ran.stdout


def pass_days(count):
    for each in accounts.values():
        for _ in range(count):
            each.pass_day()
        assert not each.cut_off, each.cut_off


# A weekly caller that nobody listed holds up its own account, and no other.
for week in range(6):
    accounts["team-7"].keys["k1"]["last_used"]["10.0.0.9"] = servers.now()
    keyturn("advance", exit_code=1)
    pass_days(7)

[held] = [each for each in json.loads(keyturn("status", "--json", exit_code=1)) if each["phase"] != "settled"]
assert held["account"] == "team-7"
assert [(each["name"], each["reason"]) for each in held["holdups"]] == [("10.0.0.9", "unknown_caller")]

pass_days(2)
keyturn("advance", exit_code=0)
assert all(list(each.keys) == ["k2"] for each in accounts.values())

keyturn("start", "shared", exit_code=0)
assert sum(each["key_id"] == "k3" for each in accounts["shared"].assigned.values()) == 500
pass_days(7)

# Everyone is put on a key that a person then revokes, and 400 of them are refused another.
shared = accounts["shared"]
for each in shared.assigned.values():
    each["key_id"] = "k3"
del shared.keys["k3"]
shared.refused = set(list(shared.consumers)[::5])
[held] = json.loads(keyturn("advance", "shared", "--json", exit_code=3))
assert {each["name"] for each in held["holdups"] if each["reason"] == "refused"} == shared.refused
for name, listed in shared.consumers.items():
    expected = "k3" if name in shared.refused else "k4" if listed["risk"] == "low" else "k2"
    assert shared.assigned[name]["key_id"] == expected, name

# That rotation is paused and rolled back. Its key is revoked, and another is made on resuming.
shared.refused = set()
assert "start asked for k2 to be replaced" in keyturn("pause", "shared", exit_code=1)
pass_days(7)
paused_since = shared.paused_since
[held] = json.loads(keyturn("rollback", "shared", "--json", exit_code=1))
assert held["phase"] == "rolling_back" and held["paused_since"] and shared.paused_since == paused_since
assert not any(each["needs_attention"] for each in held["holdups"])
assert all(each["key_id"] == "k2" for each in shared.assigned.values())
pass_days(9)
assert "the pause is over 14 days old" in keyturn("advance", "shared", exit_code=1)
assert list(shared.keys) == ["k2"]
keyturn("resume", "shared", "team-0", exit_code=0)
assert list(shared.keys) == ["k2", "k5"]


# A reply that claims to be huge is refused for its size, before any memory is set aside for it.
def claim_huge_reply(handler):
    handler.wfile.write(b"HTTP/1.1 200 OK\r\ncontent-length: 9999999999\r\n\r\n{")
    handler.close_connection = True


servers.Handler.do_GET = claim_huge_reply
report = keyturn("status", "team-0", exit_code=3)
assert "too large" in report, report
