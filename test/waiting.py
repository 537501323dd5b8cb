#!/usr/bin/env python3
"""Has work wait for memory, and checks that it holds up nothing that could start."""
import time

from service import HEADER, Team, goal, start_server

PAIR = HEADER + "0,imu,100\n10000,imu,100\n"


def steady_trace(packets):
    return HEADER + "".join(f"{10**9 + number},imu,100\n" for number in range(packets))


def check_short_sizing(red, blue):
    """Blue's four sizings wait for red's, and its fifth doesn't."""
    def size(team, trace, delay):
        return team.size(trace, {"imu": goal(10**6, delay, bucket_bytes=1000)})

    red_trace, blue_trace = red.upload(steady_trace(7 * 10**6)), blue.upload(steady_trace(10**6))
    short_trace = blue.upload(PAIR)
    running = size(red, red_trace, 10**6)
    time.sleep(0.5)
    waiting = [size(blue, blue_trace, 10**6 + extra) for extra in range(4)]
    short = blue.size(short_trace, {"imu": goal(0, 0, bucket_bytes=100)})
    assert blue.settled(short)["result"]["total_bytes_per_second"] == 10_000
    assert red.call("GET", running)["status"] == "pending", "the short sizing waited for red's"

    assert red.settled(running)["status"] == "done"
    assert all(blue.settled(path)["status"] == "done" for path in waiting)


def main():
    server = start_server(STET_MEMORY="1G")
    try:
        red, blue = Team("red"), Team("blue")
        check_short_sizing(red, blue)
    finally:
        server.kill()


if __name__ == "__main__":
    main()
