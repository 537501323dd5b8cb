#!/usr/bin/env python3
"""Runs the built server at its real sizes, on real sockets and files."""
import collections
import gzip
import random
import threading
import time
from concurrent.futures import ThreadPoolExecutor
from fractions import Fraction
from math import ceil

from service import HEADER, Team, setting, single_burst, start_server

MAX_TRACE_BYTES = 1 << 30


def reference(packets, chosen):
    """The spec's bucket and queue, run an event at a time in exact fractions."""
    rate, size = Fraction(chosen["bytes_per_second"], 10**6), chosen["bucket_bytes"]
    tokens, clock, queue, fates = Fraction(size), 0, collections.deque(), {}

    def send_waiting(until):
        nonlocal tokens, clock
        while queue:
            line, arrived, length = queue[0]
            leaves = clock + (length - tokens) / rate
            if leaves > until:
                return
            queue.popleft()
            tokens, clock, fates[line] = 0, leaves, f"delayed,{ceil(leaves - arrived)}"

    for line, arrived, payload in packets:
        length = payload + chosen.get("overhead_bytes", 0)
        send_waiting(arrived)
        tokens, clock = min(size, tokens + (arrived - clock) * rate), arrived
        if length > size:
            fates[line] = "dropped_too_large,"
        elif not queue and length <= tokens:
            tokens, fates[line] = tokens - length, "passed,0"
        elif len(queue) < chosen["queue_packets"]:
            queue.append((line, arrived, length))
        else:
            fates[line] = "dropped_queue_full,"
    send_waiting(float("inf"))
    return fates


def check_most_channels(team):
    """1,000 channels with the longest names, in bursts that span slices, against the reference."""
    rng = random.Random(1)
    names = [f"c{number:063}" for number in range(1000)]
    settings = {
        name: setting(rng.randint(1, 30_000), rng.randint(1, 2000), rng.randint(0, 20))
        for name in names
    }
    lines, by_channel, now = [], collections.defaultdict(list), 1_800_000_000_000_000
    for line in range(150_000):
        now += 2_000_000 if line % 20_000 == 0 else rng.randint(0, 20)
        name, length = rng.choice(names), rng.randint(1, 600)
        lines.append(f"{now},{name},{length}")
        by_channel[name].append((line, now, length))

    trace = team.upload(HEADER + "\n".join(lines))
    framed = {name: {**settings[name], "overhead_bytes": rng.randint(1, 300)} for name in names}
    for chosen in (settings, framed):
        check_replay(team, trace, chosen, lines, by_channel)


def check_replay(team, trace, settings, lines, by_channel):
    replay, names = team.ask(trace, settings), list(settings)
    done = team.settled(replay)
    assert done["settings"] == settings
    report = done["report"]
    fates = {}
    for name in names:
        fates.update(reference(by_channel[name], settings[name]))
    ledger = gzip.decompress(team.call("GET", f"{replay}/ledger")).decode().splitlines()
    assert ledger[1:] == [f"{text},{fates[line]}" for line, text in enumerate(lines)]

    assert [row["channel"] for row in report] == names
    for row in report:
        offered = by_channel[row["channel"]]
        for outcome in ("passed", "delayed", "dropped"):
            sizes = [size for line, _, size in offered if fates[line].startswith(outcome)]
            assert row[outcome] == {"packets": len(sizes), "bytes": sum(sizes)}


def check_turns(busy, quiet):
    """One team's long replays don't hold up another's short one."""
    long_trace = busy.upload(single_burst("0,a,1\n", 128 << 20)[0])
    short_trace = quiet.upload(HEADER + "0,a,1\n")
    long_replays = [busy.ask(long_trace, {"a": setting(rate, 1, 10)}) for rate in range(1, 13)]
    time.sleep(0.1)
    assert quiet.settled(quiet.ask(short_trace, {"a": setting(1, 1, 0)}))["status"] == "done"
    assert all(busy.call("GET", path)["status"] == "pending" for path in long_replays)
    busy.call("DELETE", long_trace)


def check_turns_among_many(busy, quiet):
    """The long checks and replays of 100 teams don't hold up another team's short ones."""
    teams = [busy] + [busy.another() for _ in range(99)]
    all_sent = threading.Barrier(len(teams), timeout=300)

    def long_trace():
        yield from single_burst("0,a,1\n", 16 << 20)[0]
        all_sent.wait()  # so that their checks begin together

    def unfinished(paths):
        return sum(busy.call("GET", path)["status"] in ("checking", "pending") for path in paths)

    # Long jobs that take turns end at about the same time. If the newcomer had to wait for a place,
    # most of them would end before its job did.
    with ThreadPoolExecutor(len(teams)) as pool:
        traces = list(pool.map(lambda team: team.send(long_trace()), teams))
    before = unfinished(traces)
    short_trace = quiet.upload(HEADER + "0,a,2\n")
    after = unfinished(traces)
    assert after >= before / 2, f"a short check waited for {before - after} of {before} long ones"

    assert all(busy.settled(trace)["status"] == "ready" for trace in traces)
    replays = [busy.ask(trace, {"a": setting(n, 1, 10)}) for trace in traces for n in range(1, 5)]
    before = unfinished(replays)
    assert quiet.settled(quiet.ask(short_trace, {"a": setting(1, 1, 0)}))["status"] == "done"
    after = unfinished(replays)
    assert after >= before * 0.9, f"a short replay waited for {before - after} of {before} long ones"
    for trace in traces:
        busy.call("DELETE", trace)


def main():
    server = start_server()
    try:
        red, blue = Team("red"), Team("blue")
        check_most_channels(red)
        check_turns(red, blue)
        check_turns_among_many(red, blue)

        # The largest trace, with the longest queue. The server is killed as it replays that, and
        # finishes the replay when it's back.
        chunks, count = single_burst("1800000000000000,accelerometer,1000000\n", MAX_TRACE_BYTES)
        trace = red.upload(chunks)
        replay = red.ask(trace, {"accelerometer": setting(1, 10**6, 10**6)})
        time.sleep(0.5)
        server.kill()
        server.wait()
        server = start_server()
        [row] = red.settled(replay)["report"]
        packets = [row[kind]["packets"] for kind in ("offered", "passed", "delayed", "dropped")]
        assert packets == [count, 1, 10**6, count - 1 - 10**6] and row["max_delay_us"] == 10**18

        # A shutdown doesn't wait for a replay.
        red.ask(trace, {"accelerometer": setting(2, 10**6, 10**6)})
        time.sleep(0.5)
        server.terminate()
        assert server.wait(30) == 0, "the server didn't stop cleanly"
    finally:
        server.kill()


if __name__ == "__main__":
    main()
