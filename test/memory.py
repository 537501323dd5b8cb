#!/usr/bin/env python3
"""Asks for more replays at once than the server has memory for."""
import time

from service import HEADER, Team, setting, single_burst, start_server


def check_long_queues(busy, quiet):
    """They're all finished, and another team is served meanwhile."""
    teams = [busy.another() for _ in range(20)]
    traces = [team.upload(single_burst("0,a,1\n", 8 << 20)[0]) for team in teams]
    short_trace = quiet.upload(HEADER + "0,a,1\n")
    pending = [busy.ask(trace, {"a": setting(rate, 1, 10**6)})
               for trace in traces for rate in range(1, 5)]
    for rate in range(1, 3000):
        assert quiet.settled(quiet.ask(short_trace, {"a": setting(rate, 1, 0)}))["status"] == "done"
        pending = [path for path in pending if busy.call("GET", path)["status"] != "done"]
        if not pending:
            return
        time.sleep(0.1)
    raise AssertionError(f"{len(pending)} replays weren't finished")


def main():
    server = start_server(STET_MEMORY="512M")
    try:
        check_long_queues(Team("busy"), Team("quiet"))
    finally:
        server.kill()


if __name__ == "__main__":
    main()
