#!/usr/bin/env python3
"""Fills a team with the largest replays that it may keep, and then empties it."""
import json
from concurrent.futures import ThreadPoolExecutor

from service import HEADER, Team, call, setting, start_server

NAMES = [f"c{number:063}" for number in range(1000)]
WIDEST_TRACE = HEADER + "".join(f"0,{name},1\n" for name in NAMES)


def fill_with_replays(team, trace):
    """Gives the trace 5,000 reports of 1,000 channels."""
    body = json.dumps({"settings": {name: setting("RATE", 1, 1) for name in NAMES}})
    headers = {**team.headers, "content-type": "application/json"}

    def ask(rate):
        asked = call("POST", f"{trace}/replays", body.replace('"RATE"', str(rate)), headers)
        return f"{trace}/replays/{asked['id']}"

    with ThreadPoolExecutor(4) as pool:
        replays = list(pool.map(ask, range(1, 5001)))
    assert all(team.settled(replay)["status"] == "done" for replay in replays[-8:])


def main():
    server = start_server()
    try:
        team = Team("red")
        trace = team.upload(WIDEST_TRACE)
        fill_with_replays(team, trace)
        team.call("DELETE", trace)
        assert team.call("GET", f"{team.path}/traces")["traces"] == []
    finally:
        server.kill()


if __name__ == "__main__":
    main()
