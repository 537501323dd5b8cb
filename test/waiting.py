#!/usr/bin/env python3
"""Has work wait for memory, and checks that it holds up nothing that could start."""
import itertools
import random
import time

from service import HEADER, Server, Team, goal, setting, single_burst

PAIR = HEADER + "0,imu,100\n10000,imu,100\n"


def steady_trace(packets):
    return HEADER + "".join(f"{10**9 + number},imu,100\n" for number in range(packets))


def check_short_sizing(red, blue):
    """Blue's four sizings wait for red's, and its fifth doesn't."""
    def size(team, trace, delay):
        return team.size(trace, {"imu": goal(10**6, delay, bucket_bytes=1000)})

    red_trace, blue_trace = red.upload(steady_trace(7 * 10**6)), blue.upload(steady_trace(10**6))
    short_trace = blue.upload(PAIR)
    running = size(red, red_trace, 10**6)
    time.sleep(0.5)
    waiting = [size(blue, blue_trace, 10**6 + extra) for extra in range(4)]
    short = blue.size(short_trace, {"imu": goal(0, 0, bucket_bytes=100)})
    assert blue.settled(short)["result"]["total_bytes_per_second"] == 10_000
    assert red.call("GET", running)["status"] == "pending", "the short sizing waited for red's"

    assert red.settled(running)["status"] == "done"
    assert all(blue.settled(path)["status"] == "done" for path in waiting)


def replay(team, trace, queue, number):
    return team.ask(trace, {"a": setting(number + 1, 1, queue)})


def sizing(team, trace, queue, number):
    return team.size(trace, {"a": goal(queue, number, bucket_bytes=10**8)})


def burst_of(team, size):
    return team.upload(single_burst("0,a,1\n", size)[0])


def are_pending(team, paths):
    return all(team.call("GET", path)["status"] == "pending" for path in paths)


def check_any_that_fits(red, blue):
    """Whatever blue has waiting, work that there's memory for ends before any of that, or red's."""
    rng = random.Random(1)

    # Each is a trace and a queue. The last shares red's pool, and fits beside it.
    short, medium, long = (burst_of(blue, size) for size in (100, 7 << 20, 17 << 20))
    fitting = [(short, 0), (medium, 10**6), (long, 0), (long, 100_000)]
    for ask, (trace, queue) in itertools.product((replay, sizing), fitting):
        red_trace, blue_trace = burst_of(red, 128 << 20), burst_of(blue, 128 << 20)
        running = ask(red, red_trace, 10**6, 0)
        time.sleep(0.2)
        waiting = [ask(blue, blue_trace, rng.choice([500_000, 999_999, 10**6]), number)
                   for number in range(rng.randint(4, 20))]
        assert blue.settled(ask(blue, trace, queue, 0))["status"] == "done"
        assert are_pending(red, [running]) and are_pending(blue, waiting), \
            f"a {ask.__name__} with a queue of {queue} was held up by {len(waiting)} that waited"
        blue.call("DELETE", blue_trace)
        red.call("DELETE", red_trace)


def check_four_at_once(red, blue):
    """A team's fifth waits for its own four, in whichever pools, and holds up no other team."""
    long, longer = burst_of(blue, 128 << 20), burst_of(blue, 129 << 20)
    blue_trace, red_trace = burst_of(blue, 7 << 20), burst_of(red, 7 << 20)
    running = [sizing(blue, trace, 0, number) for trace in (long, longer) for number in range(2)]
    time.sleep(0.5)
    fifth = sizing(blue, blue_trace, 10**6, 1)
    for number in range(2):
        assert red.settled(sizing(red, red_trace, 10**6, number))["status"] == "done"
    assert are_pending(blue, [*running, fifth])

    blue.call("DELETE", running[0])
    assert blue.settled(fifth)["status"] == "done"
    for trace in (long, longer):
        blue.call("DELETE", trace)


def main():
    with Server(STET_MEMORY="1G"):
        red, blue = Team("red"), Team("blue")
        check_any_that_fits(red, blue)
        check_four_at_once(red, blue)
        check_short_sizing(red, blue)


if __name__ == "__main__":
    main()
