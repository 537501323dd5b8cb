#!/usr/bin/env python3
"""Has many teams work at once, and checks that a team that arrives then is still served."""
import threading
from concurrent.futures import ThreadPoolExecutor

from service import HEADER, Server, Team, goal, setting, single_burst


def start_teams(count):
    """One person may be in 100 teams."""
    founders = [Team(f"busy{number}") for number in range(0, count, 100)]
    return [founders[number // 100].another() if number % 100 else founders[number // 100]
            for number in range(count)]


def send_together(teams, size):
    """Returns each team with the path of its trace. Their checks begin together."""
    all_sent = threading.Barrier(len(teams), timeout=300)

    def long_trace():
        yield from single_burst("0,a,1\n", size)[0]
        all_sent.wait()

    with ThreadPoolExecutor(len(teams)) as pool:
        return list(pool.map(lambda team: (team, team.send(long_trace())), teams))


def unfinished(jobs):
    return sum(team.call("GET", path)["status"] in ("checking", "pending") for team, path in jobs)


def goes_ahead_of(long_jobs, newcomers, work):
    """Returns what `work` gives for each newcomer, who mustn't wait for the long jobs to end."""
    before = unfinished(long_jobs)
    with ThreadPoolExecutor(len(newcomers)) as pool:
        results = list(pool.map(lambda newcomer: work(*newcomer), newcomers))
    waited_for = before - unfinished(long_jobs)
    assert before > len(long_jobs) / 2, "the long jobs ended too soon to tell"
    assert waited_for <= before / 10, f"{work.__name__} waited for {waited_for} of {before} long jobs"
    return results


def check_newcomers():
    """No kind of short job waits for long ones to end, though there are more than can start."""
    def check(team, lines, queue):
        return team, team.upload(HEADER + "".join(lines)), queue

    def replay(team, trace, queue):
        channels = team.call("GET", trace)["channels"]
        settings = {total["channel"]: setting(1, 1, queue) for total in channels}
        assert team.settled(team.ask(trace, settings))["status"] == "done"

    def size(team, trace, queue):
        channels = team.call("GET", trace)["channels"]
        goals = {total["channel"]: goal(queue, 10**15, bucket_bytes=1) for total in channels}
        assert team.settled(team.size(trace, goals))["status"] == "done"

    newcomers = [
        (Team("empty"), [], 0),
        (Team("short"), ["0,a,1\n"], 0),
        (Team("wide"), [f"0,c{number},1\n" for number in range(1000)], 1000),
        (Team("bursty"), ["0,a,1\n"] * 170_000, 10**6),
    ]
    traces = send_together(start_teams(300), 8 << 20)
    newcomers = goes_ahead_of(traces, newcomers, check)

    assert all(team.settled(trace)["status"] == "ready" for team, trace in traces)
    sizings = [(team, team.size(trace, {"a": goal(10, delay, bucket_bytes=1)}))
               for team, trace in traces for delay in range(4)]
    goes_ahead_of(sizings, newcomers, size)

    # The sizings have taken every place for a trace of this length, and all of this team's four.
    goes_ahead_of(sizings, [(*traces[-1], 0)], replay)
    for team, path in sizings:
        team.call("DELETE", path)

    replays = [(team, team.ask(trace, {"a": setting(rate, 1, 10)}))
               for team, trace in traces for rate in range(1, 5)]
    goes_ahead_of(replays, newcomers, replay)


def main():
    with Server():
        check_newcomers()


if __name__ == "__main__":
    main()
