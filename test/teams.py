#!/usr/bin/env python3
# Runs the built program for one team of a fleet: 100 accounts with 300 consumers each, which 30
# teams share. The team starts a rotation, the others don't take their turns, and its assignments of
# their consumers are overtaken or fail. Each part has new servers.
import sys

sys.dont_write_bytecode = True
from harness import Fleet, write_inventory

# Each team has one consumer of low risk in each account, and nine of high.
CONSUMERS = {
    f"app-{i}": {"risk": "low" if i < 30 else "high", "runs": "always", "owner": f"Team {i % 30} é"}
    for i in range(300)
}
ACCOUNTS = {f"account-{i}": {"consumers": CONSUMERS} for i in range(100)}
TEAM = "Team 7 é"


def a_team_moves_and_lists_only_its_own_consumers(fleet):
    # The servers lack this account, so any call about it fails.
    write_inventory(ACCOUNTS | {"elsewhere": {"consumers": {"app": {"risk": "low", "runs": "always"}}}})

    lines = fleet.keyturn("--owner", TEAM, "advance", exit_code=0).splitlines()
    assert len(lines) == 100 * (1 + 10 + 2), len(lines)  # a summary, the holdups and two notes
    assert sum(TEAM in line for line in lines) == 1000
    assert sum("it waits for 290 consumers of other teams" in line for line in lines) == 100
    for each in fleet.accounts.values():
        assert [name for name, assigned in each.assigned.items() if assigned["key_id"] == "k2"] == ["app-7"]

    assert fleet.keyturn("status", "--owner", TEAM, exit_code=0).splitlines() == lines
    assert len(fleet.keyturn("status", exit_code=3).splitlines()) == 100 * (1 + 300 + 2) + 1


def turns_that_other_teams_leave_for_15_days_are_marked(fleet):
    fleet.keyturn("--owner", TEAM, "advance", exit_code=0)
    fleet.pass_days(15)
    assert fleet.keyturn("status", exit_code=1).count("hasn't been given the new key") == 100 * 29
    fleet.keyturn("status", "--owner", TEAM, exit_code=0)


def a_team_serves_a_stranded_account_around_other_runs_and_a_failure(fleet):
    fleet.keyturn("--owner", TEAM, "advance", "account-0", exit_code=0)
    fleet.pass_days(15)
    stranded = fleet.accounts["account-0"]
    for assigned in stranded.assigned.values():
        assigned["key_id"] = "k0"

    # Every other consumer gets a live key from elsewhere just before the team's assignment arrives,
    # and the call for one of the rest always fails.
    overtaken = {f"app-{i}" for i in range(0, 300, 2)}
    answer = stranded.answer

    def interfere(route, body):
        if route[-1] in overtaken:
            stranded.assigned[route[-1]]["key_id"] = "k1"
        return (500, {}) if route[-1] == "app-1" else answer(route, body)

    stranded.answer = interfere
    lines = fleet.keyturn("--owner", TEAM, "advance", "account-0", exit_code=0).splitlines()
    assert "  a call failed to give a live key to 1 consumer of other teams" in lines
    for name, assigned in stranded.assigned.items():
        assert assigned["key_id"] == ("k1" if name in overtaken else "k0" if name == "app-1" else "k2"), name


for part in [
    a_team_moves_and_lists_only_its_own_consumers,
    turns_that_other_teams_leave_for_15_days_are_marked,
    a_team_serves_a_stranded_account_around_other_runs_and_a_failure,
]:
    with Fleet(ACCOUNTS) as fleet:
        part(fleet)
