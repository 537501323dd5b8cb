#!/usr/bin/env python3
"""Fills a team with all the rows that it may keep, at their largest, and then uses each route.

Run it in an empty folder, with the built server's path in PROGRAM and a free port in PORT.
"""
import gzip
import json
import sys
from concurrent.futures import ThreadPoolExecutor
from pathlib import Path

sys.path.append(str(Path(__file__).resolve().parent.parent / "test"))
from service import HEADER, MOST_CHANNELS, Server, Team, call, goal, setting

WIDEST_TRACE = HEADER + "".join(f"0,{name},1\n" for name in MOST_CHANNELS)


def fill_with_traces(team):
    """Returns the paths of 1,000 traces of 1,000 channels."""
    with ThreadPoolExecutor(4) as pool:
        return list(pool.map(lambda blanks: team.upload(WIDEST_TRACE + "\n" * blanks), range(1000)))


def fill_with_replays(team, trace):
    """Returns the paths of 5,000 reports of 1,000 channels, whose rates are 1 and up."""
    body = json.dumps({"settings": {name: setting("RATE", 1, 1) for name in MOST_CHANNELS}})
    headers = {**team.headers, "content-type": "application/json"}

    def ask(rate):
        asked = call("POST", f"{trace}/replays", body.replace('"RATE"', str(rate)), headers)
        return f"{trace}/replays/{asked['id']}"

    with ThreadPoolExecutor(4) as pool:
        replays = list(pool.map(ask, range(1, 5001)))
    assert all(team.settled(replay)["status"] == "done" for replay in replays[-8:])
    return replays


def fill_with_sizings(team, trace):
    """Returns the paths of 1,000 sizings of 1,000 channels, whose delays are 0 and up."""
    def size(delay):
        return team.size(trace, {name: goal(1, delay, bucket_bytes=1) for name in MOST_CHANNELS})

    with ThreadPoolExecutor(4) as pool:
        sizings = list(pool.map(size, range(1000)))
    assert all(team.settled(sizing)["status"] == "done" for sizing in sizings[-8:])
    return sizings


def listed(team, trace, kind):
    """A page of large rows has fewer than its limit."""
    page = {"next": ""}
    while "next" in page:
        page = team.call("GET", f"{trace}/{kind}?limit=50&from={page['next']}")
        yield from (row["id"] for row in page[kind])


def check_reads(team, trace, replay, sizing):
    assert len(team.call("GET", f"{team.path}/traces")["traces"]) == 1000
    assert len(team.call("GET", trace)["channels"]) == 1000
    assert team.call("GET", f"{trace}/file").decode() == WIDEST_TRACE
    assert len(set(listed(team, trace, "replays"))) == 5000
    assert len(set(listed(team, trace, "sizings"))) == 1000
    assert len(team.call("GET", sizing)["result"]["settings"]) == 1000
    assert len(team.call("GET", replay)["report"]) == 1000
    assert len(gzip.decompress(team.call("GET", f"{replay}/ledger")).splitlines()) == 1001


def check_writes(team, trace, replay, sizing):
    """What's kept is reused, and deleting makes room for more."""
    settings = {name: setting(1, 1, 1) for name in MOST_CHANNELS}
    assert team.send(WIDEST_TRACE) == trace and team.ask(trace, settings) == replay
    team.call("DELETE", replay)
    assert team.settled(team.ask(trace, settings))["status"] == "done"

    goals = {name: goal(1, 0, bucket_bytes=1) for name in MOST_CHANNELS}
    assert team.size(trace, goals) == sizing
    team.call("DELETE", sizing)
    assert team.settled(team.size(trace, goals))["status"] == "done"

    team.call("DELETE", trace)
    assert len(team.call("GET", f"{team.path}/traces")["traces"]) == 999
    assert team.settled(team.ask(team.upload(HEADER), {}))["status"] == "done"


def main():
    with Server() as server:
        team = Team("red")
        trace = fill_with_traces(team)[0]
        replay = fill_with_replays(team, trace)[0]
        sizing = fill_with_sizings(team, trace)[0]
        server.kill()
        server.start()
        check_reads(team, trace, replay, sizing)
        check_writes(team, trace, replay, sizing)


if __name__ == "__main__":
    main()
