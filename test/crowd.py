#!/usr/bin/env python3
"""Has many teams work at once, and checks that a team that arrives then is still served."""
import threading
from concurrent.futures import ThreadPoolExecutor

from service import HEADER, Team, setting, single_burst, start_server


def start_teams(count):
    """One person may be in 100 teams."""
    founders = [Team(f"busy{number}") for number in range(0, count, 100)]
    return [founders[number // 100].another() if number % 100 else founders[number // 100]
            for number in range(count)]


def send_together(teams, size):
    """Returns each team with the path of its trace. Their checks begin together."""
    all_sent = threading.Barrier(len(teams), timeout=300)

    def long_trace():
        yield from single_burst("0,a,1\n", size)[0]
        all_sent.wait()

    with ThreadPoolExecutor(len(teams)) as pool:
        return list(pool.map(lambda team: (team, team.send(long_trace())), teams))


def unfinished(jobs):
    return sum(team.call("GET", path)["status"] in ("checking", "pending") for team, path in jobs)


def check_newcomer():
    """A newcomer doesn't wait for long jobs to end, though there are more than can start."""
    quiet = Team("quiet")
    traces = send_together(start_teams(300), 8 << 20)
    before = unfinished(traces)
    short_trace = quiet.upload(HEADER + "0,a,1\n")
    after = unfinished(traces)
    assert after >= before * 0.75, f"a check waited for {before - after} of {before} long ones"

    assert all(team.settled(trace)["status"] == "ready" for team, trace in traces)
    replays = [(team, team.ask(trace, {"a": setting(rate, 1, 10)}))
               for team, trace in traces for rate in range(1, 5)]
    before = unfinished(replays)
    assert quiet.settled(quiet.ask(short_trace, {"a": setting(1, 1, 0)}))["status"] == "done"
    after = unfinished(replays)
    assert after >= before * 0.9, f"a replay waited for {before - after} of {before} long ones"


def main():
    server = start_server()
    try:
        check_newcomer()
    finally:
        server.kill()


if __name__ == "__main__":
    main()
