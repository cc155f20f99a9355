"""What the scripts in test/ and slow/ use to run the built broker over real sockets.

A scenario is a function that takes a Broker, and `run` starts a fresh one for it. PROGRAM names the
built program, and PORT a free port.
"""
import os
import resource
import socket
import subprocess
import time
from concurrent.futures import ThreadPoolExecutor

PORT = int(os.environ["PORT"])
TOKENS = {role: os.urandom(16).hex() for role in ("sensor", "tablet", "coach")}

threads = ThreadPoolExecutor(200)


def at_once(work, items):
    return list(threads.map(work, items))


def reps(start, count, gap=600, length=500, speeds=(0.8,) * 9 + (0.5,)):
    """Returns REP lines that start `gap` ms apart. By default, every tenth is slow."""
    times = range(start, start + gap * count, gap)
    return [f"REP {t} {t + length} {speeds[n % len(speeds)]}" for n, t in enumerate(times)]


class Client:
    def __init__(self, role, rack):
        self.socket = socket.create_connection(("127.0.0.1", PORT), timeout=60)
        self.input = self.socket.makefile()
        self.socket.sendall(f"{role.upper()} {rack} {TOKENS[role]}\n".encode())
        self.time = int(self.read(1)[0].removeprefix("OK "))

    def read(self, count):
        return [self.input.readline().rstrip("\n") for _ in range(count)]

    def replies(self, lines):
        self.socket.sendall("".join(line + "\n" for line in lines).encode())
        return self.read(len(lines))

    def send(self, *lines, reply="OK"):
        for first in range(0, len(lines), 1000):
            batch = lines[first : first + 1000]
            assert set(self.replies(batch)) == {reply}, batch[0]
        return self


class Broker:
    def __init__(self, process):
        self.process = process

    def sensor(self, rack):
        return Client("sensor", rack)

    def tablet(self, rack):
        return Client("tablet", rack)

    def coach(self):
        return Client("coach", "")

    def fill_rack(self, rack, start, count=5000):
        """Sends it repetitions so close together that one correction can cover them all."""
        self.sensor(rack).send(*reps(start, count, gap=100, length=50, speeds=[0.8]))

    def shut_down(self, within):
        """Sends SIGTERM, and checks that it exits cleanly within that many seconds."""
        self.process.terminate()
        assert self.process.wait(within) == 0


def run(scenario, *arguments, rest="15s", **settings):
    """Runs a scenario on a fresh broker, and prints how long it took."""
    _, most_files = resource.getrlimit(resource.RLIMIT_NOFILE)
    resource.setrlimit(resource.RLIMIT_NOFILE, (min(most_files, 8192), most_files))

    tokens = ",".join(f"{role}:{token}" for role, token in TOKENS.items())
    command = [os.environ["PROGRAM"], "--listen", f"127.0.0.1:{PORT}", "--rest", rest]
    with open("broker.log", "a") as log:
        env = {**os.environ, "TOKENS": tokens, **settings}
        process = subprocess.Popen(command, env=env, stdout=subprocess.PIPE, stderr=log)
    try:
        assert process.stdout.readline().startswith(b"listening on")
        broker, started = Broker(process), time.monotonic()
        scenario(broker, *arguments)
        print(f"{scenario.__name__}: {time.monotonic() - started:.1f} s")
        broker.shut_down(within=10)
    finally:
        process.kill()
