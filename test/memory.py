#!/usr/bin/env python3
"""Asks for more replays and sizings at once than the server has memory for."""
import time

from service import HEADER, Server, Team, goal, setting, single_burst

MEMORY_MIB = 512

# Each is a count of channels, and of packets in each one's queue. A queue's room comes in powers of
# two, so the second wastes the most. The last two are short enough to have other places.
SHAPES = [(1, 10**6), (975, 1025), (1, 300_000), (1000, 33)]


def filling_trace(channels, queue):
    """Fills each queue in one burst, and goes on for a while after that."""
    lines = "".join(f"0,{number},1\n" for number in range(channels))
    return HEADER + lines * (queue + queue // 8)


def check_long_queues(busy, quiet):
    """They're all finished, and another team is served meanwhile."""
    short_trace = quiet.upload(HEADER + "0,a,1\n")
    wanted, to_size = [], []
    for channels, queue in SHAPES:
        for count in range(10):
            trace = busy.another().upload(filling_trace(channels, queue))
            for rate in range(1, 5):
                settings = {str(number): setting(rate, 1, queue) for number in range(channels)}
                wanted.append((trace, settings))

            # Most of the rates that are tried for this goal fill the queues.
            filling = goal(queue, 10**15, bucket_bytes=queue // 8)
            if count < 5:
                to_size.append((trace, {str(number): filling for number in range(channels)}))

    pending = [busy.size(trace, goals) for trace, goals in to_size]
    pending += [busy.ask(trace, settings) for trace, settings in wanted]
    for rate in range(1, 3000):
        assert quiet.settled(quiet.ask(short_trace, {"a": setting(rate, 1, 0)}))["status"] == "done"
        while pending and busy.call("GET", pending[-1])["status"] == "done":
            pending.pop()
        if not pending:
            return
        time.sleep(0.1)
    raise AssertionError(f"{len(pending)} replays and sizings weren't finished")


def main():
    with Server(STET_MEMORY=f"{MEMORY_MIB}M") as server:
        check_long_queues(Team("busy"), Team("quiet"))

        # From three quarters of its limit, the server refuses writes and kills jobs.
        assert server.peak_mib() < MEMORY_MIB * 0.6, f"it took {server.peak_mib()} MiB"


if __name__ == "__main__":
    main()
