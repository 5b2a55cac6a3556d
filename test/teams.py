#!/usr/bin/env python3
# Runs the built program, $PROGRAM, for one team of a fleet: 100 accounts with 300 consumers each,
# which 30 teams share.
import json
import os
import subprocess
import sys
import time
from pathlib import Path

sys.dont_write_bytecode = True
sys.path.insert(0, str(Path(__file__).resolve().parent.parent / "demo"))
import servers

# Each team has one consumer of low risk in each account, and nine of high.
consumers = {
    f"app-{i}": {"risk": "low" if i < 30 else "high", "runs": "always", "owner": f"Team {i % 30} é"}
    for i in range(300)
}
inventory = {"accounts": {f"account-{i}": {"consumers": consumers} for i in range(100)}}
accounts = servers.Servers(inventory, int(os.environ["PORT"])).accounts

# The servers lack this account, so any call about it fails.
inventory["accounts"]["elsewhere"] = {"consumers": {"app": {"risk": "low", "runs": "always"}}}
Path("inventory.json").write_text(json.dumps(inventory))
url = f"http://127.0.0.1:{os.environ['PORT']}"
os.environ.update(ISSUER_URL=f"{url}/issuer", ISSUER_TOKEN="a", CONFIG_URL=f"{url}/config", CONFIG_TOKEN="b")


def report_lines(*arguments, exit_code):
    began = time.monotonic()
    ran = subprocess.run([os.environ["PROGRAM"], *arguments], capture_output=True, text=True, timeout=120)
    print(f"{' '.join(arguments)}: {time.monotonic() - began:.2f} s")
    assert ran.returncode == exit_code, (ran.returncode, ran.stdout[:2000], ran.stderr[-2000:])
    return ran.stdout.splitlines()


lines = report_lines("--owner", "Team 7 é", "advance", exit_code=0)
assert len(lines) == 100 * (1 + 10 + 2), len(lines)  # a summary, the holdups and two notes
assert sum("Team 7 é" in line for line in lines) == 1000
assert sum("it waits for 290 consumers of other teams" in line for line in lines) == 100
for each in accounts.values():
    assert [name for name, assigned in each.assigned.items() if assigned["key_id"] == "k2"] == ["app-7"]

assert report_lines("status", "--owner", "Team 7 é", exit_code=0) == lines
assert len(report_lines("status", exit_code=3)) == 100 * (1 + 300 + 2) + 1

# Nobody else runs, so in 15 days every other team's low consumer is marked.
del inventory["accounts"]["elsewhere"]
Path("inventory.json").write_text(json.dumps(inventory))
for each in accounts.values():
    for _ in range(15):
        each.pass_day()
assert sum("hasn't been given the new key" in line for line in report_lines("status", exit_code=1)) == 100 * 29
report_lines("status", "--owner", "Team 7 é", exit_code=0)

# A whole account is on a dead key. Every other consumer gets a live one from elsewhere just before
# the team's assignment arrives, and the call for one of the rest always fails.
stranded = accounts["account-0"]
for assigned in stranded.assigned.values():
    assigned["key_id"] = "k0"
overtaken = {f"app-{i}" for i in range(0, 300, 2)}
answer = stranded.answer


def interfere(route, body):
    if route[-1] in overtaken:
        stranded.assigned[route[-1]]["key_id"] = "k1"
    return (500, {}) if route[-1] == "app-1" else answer(route, body)


stranded.answer = interfere
lines = report_lines("--owner", "Team 7 é", "advance", "account-0", exit_code=0)
assert "  a call failed to give a live key to 1 consumer of other teams" in lines
for name, assigned in stranded.assigned.items():
    assert assigned["key_id"] == ("k1" if name in overtaken else "k0" if name == "app-1" else "k2"), name
