#!/usr/bin/env python3
"""Sizes the largest trace, with the longest queue, and has replays judge the answer.

Run it in an empty folder, with the built server's path in PROGRAM and a free port in PORT.
"""
import sys
import time
from pathlib import Path

sys.path.append(str(Path(__file__).resolve().parent.parent / "test"))
from service import Server, Team, goal, setting, single_burst


def main():
    with Server():
        team = Team("red")
        chunks, count = single_burst("1800000000000000,accelerometer,1\n", 1 << 30)
        trace = team.upload(chunks)

        # The queue fills, and its last packet has an hour to leave: 10^6 bytes in 3,600 seconds.
        wanted = goal(10**6, 3600 * 10**6, bucket_bytes=count - 10**6)
        began = time.monotonic()
        found = team.settled(team.size(trace, {"accelerometer": wanted}))["result"]["settings"]
        sized = time.monotonic()
        [enough] = team.settled(team.ask(trace, found))["report"]
        replays = (sized - began) / (time.monotonic() - sized)
        print(f"the sizing took {sized - began:.0f} s, or {replays:.0f} replays")
        assert found == {"accelerometer": setting(278, count - 10**6, 10**6)} and replays <= 40

        slower = {"accelerometer": setting(277, count - 10**6, 10**6)}
        [too_little] = team.settled(team.ask(trace, slower))["report"]
        assert enough["dropped"]["packets"] == 0
        assert enough["max_delay_us"] <= wanted["max_delay_us"] < too_little["max_delay_us"]


if __name__ == "__main__":
    main()
