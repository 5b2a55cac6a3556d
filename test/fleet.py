#!/usr/bin/env python3
# Has the built program rotate 200 accounts with five consumers each, and one with 2,000. That one is
# also started early, refused 400 assignments, and paused and rolled back. Last comes a reply that
# claims to be huge. Each part has new servers.
import json
import sys

sys.dont_write_bytecode = True
from harness import Fleet, servers

RISKS = ["critical", "low", "high", "medium"]
CADENCES = ["always", "weekly", "daily"]


def account(size):
    return {"consumers": {f"app {i} é": {"risk": RISKS[i % 4], "runs": CADENCES[i % 3]} for i in range(size)}}


ACCOUNTS = {"shared": account(2000), **{f"team-{i}": account(5) for i in range(200)}}


def renew_first_key(account):
    """k1 is stored, and isn't due."""
    account.keys["k1"]["created_at"] = servers.now()
    account.fates["k1"] = "stored"


def every_fifth_consumer(account):
    return set(list(account.consumers)[::5])


def an_unlisted_weekly_caller_holds_up_only_its_own_account(fleet):
    for week in range(6):
        fleet.accounts["team-7"].keys["k1"]["last_used"]["10.0.0.9"] = servers.now()
        fleet.keyturn("advance", exit_code=1)
        fleet.pass_days(7)

    reports = json.loads(fleet.keyturn("status", "--json", exit_code=1))
    [held] = [each for each in reports if each["phase"] != "settled"]
    assert held["account"] == "team-7"
    assert [(each["name"], each["reason"]) for each in held["holdups"]] == [("10.0.0.9", "unknown_caller")]

    fleet.pass_days(2)
    fleet.keyturn("advance", exit_code=0)
    assert all(list(each.keys) == ["k2"] for each in fleet.accounts.values())


def start_gives_a_new_key_to_the_least_risky(fleet):
    shared = fleet.accounts["shared"]
    renew_first_key(shared)
    fleet.keyturn("start", "shared", exit_code=0)
    assert sum(each["key_id"] == "k2" for each in shared.assigned.values()) == 500
    fleet.pass_days(7)


def everyone_leaves_a_dead_key_unless_they_are_refused(fleet):
    shared = fleet.accounts["shared"]
    renew_first_key(shared)
    shared.replace = "k1"
    for each in shared.assigned.values():
        each["key_id"] = "k0"
    shared.refused = every_fifth_consumer(shared)

    [held] = json.loads(fleet.keyturn("advance", "shared", "--json", exit_code=3))
    assert {each["name"] for each in held["holdups"] if each["reason"] == "refused"} == shared.refused
    for name, listed in shared.consumers.items():
        expected = "k0" if name in shared.refused else "k2" if listed["risk"] == "low" else "k1"
        assert shared.assigned[name]["key_id"] == expected, name


def a_rollback_ends_and_resuming_makes_another_key(fleet):
    shared = fleet.accounts["shared"]
    renew_first_key(shared)
    fleet.keyturn("start", "shared", exit_code=0)
    for name in every_fifth_consumer(shared):
        shared.assigned[name]["key_id"] = "k0"

    assert "start asked for k1 to be replaced" in fleet.keyturn("pause", "shared", exit_code=1)
    fleet.pass_days(7)
    paused_since = shared.paused_since
    [held] = json.loads(fleet.keyturn("rollback", "shared", "--json", exit_code=1))
    assert held["phase"] == "rolling_back" and held["paused_since"] and shared.paused_since == paused_since
    assert not any(each["needs_attention"] for each in held["holdups"])
    assert all(each["key_id"] == "k1" for each in shared.assigned.values())

    fleet.pass_days(9)
    assert "the pause is over 14 days old" in fleet.keyturn("advance", "shared", exit_code=1)
    assert list(shared.keys) == ["k1"]
    fleet.keyturn("resume", "shared", "team-0", exit_code=0)
    assert list(shared.keys) == ["k1", "k3"]


class HugeReply(servers.Handler):
    def do_GET(self):
        self.wfile.write(b"HTTP/1.1 200 OK\r\ncontent-length: 9999999999\r\n\r\n{")
        self.close_connection = True


def a_huge_reply_is_refused_before_memory_is_set_aside_for_it(fleet):
    fleet.servers.RequestHandlerClass = HugeReply
    report = fleet.keyturn("status", "team-0", exit_code=3)
    assert "too large" in report, report


for part in [
    an_unlisted_weekly_caller_holds_up_only_its_own_account,
    start_gives_a_new_key_to_the_least_risky,
    everyone_leaves_a_dead_key_unless_they_are_refused,
    a_rollback_ends_and_resuming_makes_another_key,
    a_huge_reply_is_refused_before_memory_is_set_aside_for_it,
]:
    with Fleet(ACCOUNTS) as fleet:
        part(fleet)
