#!/usr/bin/env python3
"""Runs sizings on the built server, at their real sizes and beside other work."""
import random
import time

from service import HEADER, MOST_CHANNELS, Server, Team, goal, setting, single_burst, wide_bursts


def is_met(row, wanted):
    return row["dropped"]["packets"] == 0 and row["max_delay_us"] <= wanted["max_delay_us"]


def check_most_channels(team):
    """1,000 channels with the longest names, over several slices. Replays judge each answer."""
    rng = random.Random(1)
    text, _ = wide_bursts(rng)
    trace = team.upload(text + "\n")

    goals = {}
    for name in MOST_CHANNELS:
        given = rng.choice([{"bytes_per_second": rng.randint(1, 30_000)},
                            {"bucket_bytes": rng.randint(500, 2000)}])
        goals[name] = goal(rng.randint(0, 20), rng.randint(0, 10 ** rng.randint(0, 7)), **given)
    framed = {name: {**goals[name], "overhead_bytes": rng.randint(1, 300)} for name in goals}
    for chosen in (goals, framed):
        check_sizing(team, trace, chosen)


def check_sizing(team, trace, goals):
    result = team.settled(team.size(trace, goals))["result"]
    assert sorted([*result["settings"], *result["unmet"]]) == list(goals) and result["unmet"]

    # An unmet channel gets the most that's allowed.
    enough, too_little = {}, {}
    for name, wanted in goals.items():
        sought = "bucket_bytes" if "bytes_per_second" in wanted else "bytes_per_second"
        most = setting(wanted.get("bytes_per_second", 10**12), wanted.get("bucket_bytes", 10**10),
                       wanted["queue_packets"])
        if "overhead_bytes" in wanted:
            most["overhead_bytes"] = wanted["overhead_bytes"]
        found = result["settings"].get(name)
        enough[name] = {**most, sought: found[sought]} if found else most
        too_little[name] = {**most, sought: found[sought] - 1} if found else most
        assert found in (None, enough[name])

    for row in team.settled(team.ask(trace, enough))["report"]:
        assert is_met(row, goals[row["channel"]]) == (row["channel"] in result["settings"])
    for row in team.settled(team.ask(trace, too_little))["report"]:
        assert not is_met(row, goals[row["channel"]])


def check_cost(server, team):
    """Other scripts run beside this one, so it compares the server's CPU time."""
    def cost(path):
        before = server.cpu_ticks()
        found = team.settled(path())
        return server.cpu_ticks() - before, found

    rng = random.Random(2)
    lines = (f"{n * 100},c{rng.randrange(1000)},{rng.randint(1, 1500)}\n" for n in range(10**6))
    trace = team.upload(HEADER + "".join(lines))
    goals = {f"c{number}": goal(1000, 10**7, bucket_bytes=3000) for number in range(1000)}
    to_size, found = cost(lambda: team.size(trace, goals))
    to_replay, _ = cost(lambda: team.ask(trace, found["result"]["settings"]))
    assert to_size <= 40 * to_replay, f"a sizing took {to_size} ticks, and a replay {to_replay}"


def check_own_team(team):
    """A team's sizings hold up none of its checks or replays, and stop when they're deleted."""
    trace = team.upload(single_burst("0,a,1\n", 128 << 20)[0])
    sizings = [team.size(trace, {"a": goal(10**6, delay, bucket_bytes=10**8)}) for delay in range(8)]
    short_trace = team.upload(HEADER + "0,a,1\n")
    assert team.settled(team.ask(trace, {"a": setting(1, 1, 10**6)}))["status"] == "done"
    assert all(team.call("GET", path)["status"] == "pending" for path in sizings)

    # This waits for one of the team's four, which had over half a minute to go.
    waiting = team.size(short_trace, {"a": goal(0, 0, bucket_bytes=1)})
    for path in sizings:
        team.call("DELETE", path)
    deleted_at = time.monotonic()
    assert team.settled(waiting)["result"]["total_bytes_per_second"] == 1
    assert time.monotonic() - deleted_at < 10, "the deleted sizings went on"


def check_kill(server, team):
    """The server is killed as it sizes a trace, and finishes that when it's back."""
    chunks, count = single_burst("0,a,1\n", 8 << 20)
    sizing = team.size(team.upload(chunks), {"a": goal(10**6, 10**15, bytes_per_second=1)})
    time.sleep(0.3)
    server.kill()
    server.start()
    assert team.settled(sizing)["result"]["settings"] == {"a": setting(1, count - 10**6, 10**6)}


def check_shutdown(server, team):
    """A shutdown doesn't wait for a sizing."""
    trace = team.upload(single_burst("0,a,1\n", 256 << 20)[0])
    team.size(trace, {"a": goal(0, 0, bucket_bytes=10**9)})
    time.sleep(0.5)
    server.shut_down()


def main():
    with Server() as server:
        team = Team("red")
        check_most_channels(team)
        check_cost(server, team)
        check_own_team(team)
        check_kill(server, team)
        check_shutdown(server, team)


if __name__ == "__main__":
    main()
