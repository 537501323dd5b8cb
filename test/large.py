#!/usr/bin/env python3
"""Runs the built server at its real sizes, on real sockets and files."""
import collections
import gzip
import random
import time
from fractions import Fraction
from math import ceil

from service import HEADER, MOST_CHANNELS, Server, Team, setting, single_burst, wide_bursts

MAX_TRACE_BYTES = 1 << 30


def reference(packets, chosen):
    """The spec's bucket and queue, run an event at a time in exact fractions."""
    rate, size = Fraction(chosen["bytes_per_second"], 10**6), chosen["bucket_bytes"]
    tokens, clock, queue, fates = Fraction(size), 0, collections.deque(), {}

    def send_waiting(until):
        nonlocal tokens, clock
        while queue:
            line, arrived, length = queue[0]
            leaves = clock + (length - tokens) / rate
            if leaves > until:
                return
            queue.popleft()
            tokens, clock, fates[line] = 0, leaves, f"delayed,{ceil(leaves - arrived)}"

    for line, arrived, payload in packets:
        length = payload + chosen.get("overhead_bytes", 0)
        send_waiting(arrived)
        tokens, clock = min(size, tokens + (arrived - clock) * rate), arrived
        if length > size:
            fates[line] = "dropped_too_large,"
        elif not queue and length <= tokens:
            tokens, fates[line] = tokens - length, "passed,0"
        elif len(queue) < chosen["queue_packets"]:
            queue.append((line, arrived, length))
        else:
            fates[line] = "dropped_queue_full,"
    send_waiting(float("inf"))
    return fates


def check_most_channels(team):
    """1,000 channels with the longest names, in bursts that span slices, against the reference."""
    rng = random.Random(1)
    settings = {
        name: setting(rng.randint(1, 30_000), rng.randint(1, 2000), rng.randint(0, 20))
        for name in MOST_CHANNELS
    }
    text, packets = wide_bursts(rng)
    trace = team.upload(text)
    framed = {name: {**settings[name], "overhead_bytes": rng.randint(1, 300)} for name in settings}
    for chosen in (settings, framed):
        check_replay(team, trace, chosen, packets)


def check_replay(team, trace, settings, packets):
    by_channel = collections.defaultdict(list)
    for line, (at, name, size) in enumerate(packets):
        by_channel[name].append((line, at, size))

    replay, names = team.ask(trace, settings), list(settings)
    done = team.settled(replay)
    assert done["settings"] == settings
    report = done["report"]
    fates = {}
    for name in names:
        fates.update(reference(by_channel[name], settings[name]))
    ledger = gzip.decompress(team.call("GET", f"{replay}/ledger")).decode().splitlines()
    assert ledger[1:] == [f"{at},{name},{size},{fates[line]}"
                          for line, (at, name, size) in enumerate(packets)]

    assert [row["channel"] for row in report] == names
    for row in report:
        offered = by_channel[row["channel"]]
        for outcome in ("passed", "delayed", "dropped"):
            sizes = [size for line, _, size in offered if fates[line].startswith(outcome)]
            assert row[outcome] == {"packets": len(sizes), "bytes": sum(sizes)}


def check_turns(busy, quiet):
    """One team's long replays don't hold up another's short one."""
    long_trace = busy.upload(single_burst("0,a,1\n", 128 << 20)[0])
    short_trace = quiet.upload(HEADER + "0,a,1\n")
    long_replays = [busy.ask(long_trace, {"a": setting(rate, 1, 10)}) for rate in range(1, 13)]
    time.sleep(0.1)
    assert quiet.settled(quiet.ask(short_trace, {"a": setting(1, 1, 0)}))["status"] == "done"
    assert all(busy.call("GET", path)["status"] == "pending" for path in long_replays)
    busy.call("DELETE", long_trace)


def check_kill(server, team, trace, count):
    """The server is killed as it replays with the longest queue, and finishes when it's back."""
    replay = team.ask(trace, {"accelerometer": setting(1, 10**6, 10**6)})
    time.sleep(0.5)
    server.kill()
    server.start()
    [row] = team.settled(replay)["report"]
    packets = [row[kind]["packets"] for kind in ("offered", "passed", "delayed", "dropped")]
    assert packets == [count, 1, 10**6, count - 1 - 10**6] and row["max_delay_us"] == 10**18


def check_shutdown(server, team, trace):
    """A shutdown doesn't wait for a replay."""
    team.ask(trace, {"accelerometer": setting(2, 10**6, 10**6)})
    time.sleep(0.5)
    server.shut_down()


def main():
    with Server() as server:
        red, blue = Team("red"), Team("blue")
        check_most_channels(red)
        check_turns(red, blue)

        chunks, count = single_burst("1800000000000000,accelerometer,1000000\n", MAX_TRACE_BYTES)
        largest = red.upload(chunks)
        check_kill(server, red, largest, count)
        check_shutdown(server, red, largest)


if __name__ == "__main__":
    main()
