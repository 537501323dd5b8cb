#!/usr/bin/env python3
"""Damages a trace of many slices on a real disk, as it's being read, and then mends it."""
import os
import time
from pathlib import Path

from service import Server, Team, goal, setting, single_burst

FOLDER = Path(os.environ.get("DATA", "data")) / "traces"
SIZE = 48 << 20


def check_damage_during_work(team):
    """The last packet's time changes after the sizing has compared the file with its upload."""
    chunks, count = single_burst("0,a,1\n", SIZE)
    trace = team.upload(chunks)
    [stored] = FOLDER.iterdir()
    settings, goals = {"a": setting(10**6, 1, 0)}, {"a": goal(0, 0, bytes_per_second=10**6)}
    sizing = team.size(trace, goals)
    time.sleep(0.5)
    with open(stored, "r+b") as file:
        file.seek(SIZE - len("0,a,1\n"))
        file.write(b"9")
    for path in (sizing, team.ask(trace, settings)):
        assert team.settled(path)["status"] == "trace_damaged"

    assert team.send(single_burst("0,a,1\n", SIZE)[0]) == trace
    assert list(FOLDER.iterdir()) == [stored]
    assert team.settled(team.ask(trace, settings))["report"][0]["passed"]["packets"] == 1
    assert team.settled(team.size(trace, goals))["result"]["settings"]["a"]["bucket_bytes"] == count
    return trace, stored


def check_other_fault(team, trace, stored):
    """A link to itself is neither missing nor different: it can't be opened."""
    stored.rename("aside")
    stored.symlink_to(stored.name)
    replay = team.ask(trace, {"a": setting(1, 1, 0)})
    time.sleep(1.5)
    assert team.call("GET", replay)["status"] == "pending"
    os.replace("aside", stored)
    assert team.settled(replay)["status"] == "done"


def main():
    with Server():
        team = Team("red")
        check_other_fault(team, *check_damage_during_work(team))


if __name__ == "__main__":
    main()
