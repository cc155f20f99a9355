#!/usr/bin/env python3
"""Has the built broker make more lines at once than a coach may be behind, over real sockets."""
import sys
from concurrent.futures import ThreadPoolExecutor

sys.dont_write_bytecode = True
from full_size import Client, broker

threads = ThreadPoolExecutor(200)


class Listener:
    """A coach who reads all that comes, as soon as it comes."""

    def __init__(self, *requests):
        self.client = Client("coach").send(*requests)
        self.zero = self.client.time - 1_800_000
        self.chunks = []

    def expect(self, count):
        """Starts to read that many lines, or all of them if the connection ends first."""
        self.reading = threads.submit(self.read, count)
        return self

    def read(self, count):
        while count > 0 and (chunk := self.client.socket.recv(1 << 20)):
            self.chunks.append(chunk)
            count -= chunk.count(b"\n")

    def lines(self):
        self.reading.result()
        return b"".join(self.chunks).decode().splitlines()

    def check(self, **counts):
        """Checks how many lines of each kind came, and that the coach is still connected."""
        lines = self.lines()
        assert tally(lines) == counts, (tally(lines), lines[-1])
        self.client.send("UNFOLLOW nobody")


def tally(lines):
    kinds = [line.split()[0] for line in lines]
    return {kind: kinds.count(kind) for kind in set(kinds)}


def at_once(work, items):
    return list(threads.map(work, items))


def lift(rack, zero, count=5000, gap=100, length=50):
    times = range(zero, zero + gap * count, gap)
    Client("sensor", rack).send(*(f"REP {t} {t + length} 0.8" for t in times))


def sensors_with_no_stays(_):
    coach = Listener("UNASSIGNED on").expect(30_000)
    at_once(lambda n: lift(f"r{n}", coach.zero), range(6))
    coach.check(UNASSIGNED=30_000)


def sensors_and_a_shutdown(process):
    coach = Listener("UNASSIGNED on").expect(25_001)
    at_once(lambda n: lift(f"r{n}", coach.zero), range(5))
    process.terminate()
    assert process.wait(4) == 0
    *lines, goodbye = coach.lines()
    assert (tally(lines), goodbye) == ({"UNASSIGNED": 25_000}, "BYE shutdown"), len(lines)


def tablets_coming_back(_):
    coach = Listener(*(f"FOLLOW a{n} reps" for n in range(100))).expect(30_000)
    at_once(lambda n: lift(f"r{n}", coach.zero, 300, gap=3000, length=1000), range(100))
    tablets = [Client("tablet", f"r{n}") for n in range(100)]
    for n, tablet in enumerate(tablets):
        tablet.socket.sendall(f"STAY {coach.zero} {coach.zero + 900_000} a{n} 100\n".encode())
    assert [tablet.read(1) for tablet in tablets] == [["OK"]] * 100
    coach.check(REP=30_000)


def coaches_correcting(_, has_stalled_follower=False):
    correctors = [Client("coach") for _ in range(4)]
    zero = correctors[0].time - 1_800_000
    Client("tablet", "r1").send(f"STAY {zero} {zero + 590_000} ann 100")
    lift("r1", zero)
    follower = Listener("FOLLOW ann reps").expect(120_024)
    stalled = has_stalled_follower and Client("coach").send("FOLLOW ann reps")

    def correct(n):
        lines = [f"ASSIGN r1 {zero} {zero + 590_000} ann {6 * n + k + 1}" for k in range(6)]
        correctors[n].send(*lines, reply="OK 5000")

    at_once(correct, range(4))
    follower.check(VOID=24, REP=120_000)
    return follower, stalled


def coaches_correcting_with_one_stalled(process):
    coaches_correcting(process, has_stalled_follower=True)


if __name__ == "__main__":
    for scenario in (
        sensors_with_no_stays,
        sensors_and_a_shutdown,
        tablets_coming_back,
        coaches_correcting,
        coaches_correcting_with_one_stalled,
    ):
        with broker(scenario.__name__, rest="15s") as running:
            scenario(running)
