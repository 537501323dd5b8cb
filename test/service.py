"""Starts the built server and calls it, for the scripts in this folder and in slow/."""
import copy
import http.client
import json
import os
import random
import subprocess
import time

HEADER = "time_us,channel,bytes\n"

# The most channels that a trace may have, with the longest names.
MOST_CHANNELS = [f"c{number:063}" for number in range(1000)]


class Server:
    """Runs for the length of a `with` block. `settings` are environment variables."""

    def __init__(self, **settings):
        self.environment = {**os.environ, **settings}

    def __enter__(self):
        self.start()
        return self

    def __exit__(self, *_):
        self.kill()

    def start(self):
        self.process = subprocess.Popen([os.environ["PROGRAM"]], stdout=subprocess.PIPE,
                                        env=self.environment)
        assert self.process.stdout.readline(), "the server didn't start"

    def kill(self):
        self.process.kill()
        self.process.wait()

    def shut_down(self):
        self.process.terminate()
        assert self.process.wait(30) == 0, "the server didn't stop cleanly"

    def cpu_ticks(self):
        with open(f"/proc/{self.process.pid}/stat") as stat:
            return sum(map(int, stat.read().rpartition(")")[2].split()[11:13]))

    def peak_mib(self):
        with open(f"/proc/{self.process.pid}/status") as status:
            return next(int(line.split()[1]) >> 10 for line in status if line.startswith("VmHWM"))


def call(method, path, body=None, headers={}):
    connection = http.client.HTTPConnection("127.0.0.1", int(os.environ["PORT"]), timeout=120)
    if isinstance(body, dict):
        body, headers = json.dumps(body), {**headers, "content-type": "application/json"}
    connection.request(method, path, body, headers)
    reply = connection.getresponse()
    data = reply.read()
    connection.close()
    assert reply.status < 300, (method, path, reply.status, data)
    return json.loads(data) if "json" in reply.getheader("content-type", "") else data


class Team:
    def __init__(self, name):
        token = call("POST", "/join", {"name": name, "password": "a long password"})["token"]
        self.headers = {"authorization": f"Bearer {token}"}
        self.path = "/teams/" + self.call("POST", "/teams", {"name": name})["id"]

    def call(self, method, path, body=None):
        return call(method, path, body, self.headers)

    def another(self):
        """A new team of the same person's."""
        team = copy.copy(self)
        team.path = "/teams/" + self.call("POST", "/teams", {"name": "another"})["id"]
        return team

    def settled(self, path):
        deadline = time.monotonic() + 600
        while (found := self.call("GET", path))["status"] in ("checking", "pending"):
            assert time.monotonic() < deadline, f"{path} wasn't finished"
            time.sleep(0.05)
        return found

    def send(self, body):
        uploaded = self.call("POST", f"{self.path}/traces?name=run", body)
        return f"{self.path}/traces/{uploaded['id']}"

    def upload(self, body):
        path = self.send(body)
        assert self.settled(path)["status"] == "ready"
        return path

    def ask(self, trace, settings):
        asked = self.call("POST", f"{trace}/replays", {"settings": settings})
        return f"{trace}/replays/{asked['id']}"

    def size(self, trace, goals):
        asked = self.call("POST", f"{trace}/sizings", {"goals": goals})
        return f"{trace}/sizings/{asked['id']}"


def goal(queue, delay, **given):
    return {"queue_packets": queue, "max_delay_us": delay, **given}


def setting(rate, bucket, queue):
    return {"bytes_per_second": rate, "bucket_bytes": bucket, "queue_packets": queue}


def single_burst(line, size):
    """A trace of exactly `size` bytes that repeats one line, and its count of packets."""
    count, spare = divmod(size - len(HEADER), len(line))

    def chunks():
        yield (HEADER + "\n" * spare).encode()
        for done in range(0, count, 100_000):
            yield line.encode() * min(100_000, count - done)

    return chunks(), count


def wide_bursts(rng):
    """A trace of MOST_CHANNELS whose bursts span slices, and each packet's time, channel and size."""
    packets, now = [], 1_800_000_000_000_000
    for line in range(150_000):
        now += 2_000_000 if line % 20_000 == 0 else rng.randint(0, 20)
        packets.append((now, rng.choice(MOST_CHANNELS), rng.randint(1, 600)))
    return HEADER + "\n".join(f"{at},{name},{size}" for at, name, size in packets), packets
