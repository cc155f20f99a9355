#!/usr/bin/env python3
"""Sends bursts of over 20,000 lines to prompt, slow and stalled coaches, over real sockets."""
import random
import re
import signal
import sys
import time

sys.dont_write_bytecode = True
from harness import at_once, reps, run, threads


class Listener:
    """A coach who reads all that comes, as soon as it comes."""

    def __init__(self, broker, *requests):
        self.client = broker.coach().send(*requests)
        self.zero = self.client.time - 1_800_000
        self.chunks = []

    def expect(self, count):
        """Starts to read that many lines, or all of them if the connection ends first."""
        self.reading = threads.submit(self.read, count)
        return self

    def read(self, count):
        while count > 0 and (chunk := self.client.socket.recv(1 << 20)):
            self.chunks.append(chunk)
            count -= chunk.count(b"\n")

    def lines(self):
        self.reading.result()
        return b"".join(self.chunks).decode().splitlines()

    def check(self, **counts):
        """Checks how many lines of each kind came, and that the coach is still connected."""
        lines = self.lines()
        assert tally(lines) == counts, (tally(lines), lines[-1])
        self.client.send("UNFOLLOW nobody")


def tally(lines):
    kinds = [line.split()[0] for line in lines]
    return {kind: kinds.count(kind) for kind in set(kinds)}


def sensors_with_no_stays(broker):
    coach = Listener(broker, "UNASSIGNED on").expect(30_000)
    at_once(lambda n: broker.fill_rack(f"r{n}", coach.zero), range(6))
    coach.check(UNASSIGNED=30_000)


def sensors_and_a_shutdown(broker):
    coach = Listener(broker, "UNASSIGNED on").expect(25_001)
    at_once(lambda n: broker.fill_rack(f"r{n}", coach.zero), range(5))
    broker.shut_down(within=4)
    *lines, goodbye = coach.lines()
    assert (tally(lines), goodbye) == ({"UNASSIGNED": 25_000}, "BYE shutdown"), len(lines)


def tablets_coming_back(broker):
    coach = Listener(broker, *(f"FOLLOW a{n} reps" for n in range(100))).expect(30_000)
    backlog = reps(coach.zero, 300, gap=3000, length=1000, speeds=[0.8])
    at_once(lambda n: broker.sensor(f"r{n}").send(*backlog), range(100))
    tablets = [broker.tablet(f"r{n}") for n in range(100)]
    for n, tablet in enumerate(tablets):
        tablet.socket.sendall(f"STAY {coach.zero} {coach.zero + 900_000} a{n} 100\n".encode())
    assert [tablet.read(1) for tablet in tablets] == [["OK"]] * 100
    coach.check(REP=30_000)


def burst_of_corrections(broker):
    """One coach's six corrections make 30,000 lines for another."""
    corrector, follower = broker.coach(), broker.coach().send("FOLLOW ann reps")
    start = corrector.time - 3_100_000
    broker.sensor("r1").send(*reps(start, 5000, gap=2, length=1, speeds=[1]))
    corrections = [f"ASSIGN r1 {start} {start + 10_000} ann {load}" for load in range(6)]
    burst = threads.submit(corrector.send, *corrections, reply="OK 5000")
    assert follower.read(6 * 5001 - 1)[-1].endswith("number=5000")
    burst.result()


def coaches_correcting(broker, has_stalled_follower=False):
    correctors = [broker.coach() for _ in range(4)]
    zero = correctors[0].time - 1_800_000
    broker.tablet("r1").send(f"STAY {zero} {zero + 590_000} ann 100")
    broker.fill_rack("r1", zero)
    follower = Listener(broker, "FOLLOW ann reps").expect(120_024)
    stalled = has_stalled_follower and broker.coach().send("FOLLOW ann reps")

    def correct(n):
        lines = [f"ASSIGN r1 {zero} {zero + 590_000} ann {6 * n + k + 1}" for k in range(6)]
        correctors[n].send(*lines, reply="OK 5000")

    at_once(correct, range(4))
    follower.check(VOID=24, REP=120_000)
    return follower, stalled


def coaches_correcting_with_one_stalled(broker):
    follower, stalled = coaches_correcting(broker, has_stalled_follower=True)
    time.sleep(0.5)
    *lines, goodbye = stalled.input.read().splitlines()
    assert goodbye == "BYE too_slow" and len(lines) >= 20_000, (len(lines), goodbye)
    assert lines == follower.lines()[: len(lines)]


def stalled_coach(broker):
    """The lines have to fill the system's buffers before any of them wait in the outbox."""
    athlete = "a" * 64
    stalled, reader = (broker.coach().send(f"FOLLOW {athlete} reps") for _ in range(2))
    rack_count, rep_count = 250, 400
    for n in range(rack_count):
        # The athlete is on one rack at a time, so the repetitions are only 2 ms long.
        start, rack = reader.time - 600_000 + 1000 * n, f"{n:064}"
        broker.tablet(rack).send(f"STAY {start} {start + 1000} {athlete} 100")
        broker.sensor(rack).send(*reps(start, rep_count, gap=2, length=2, speeds=[1]))
        assert reader.read(rep_count)[-1].endswith(f"number={rep_count}")

    *lines, goodbye = stalled.input.read().splitlines()
    assert goodbye == "BYE too_slow", goodbye
    assert all(line.endswith(f"number={n % rep_count + 1}") for n, line in enumerate(lines))


def one_who_reads_slowly(broker):
    """They never stop for long, and neither a corrector nor another rack waits for them."""
    corrector, tablet = broker.coach(), broker.tablet("r2")
    zero = corrector.time - 1_800_000
    broker.fill_rack("r1", zero)
    slow = broker.coach().send("FOLLOW ann reps")

    def read_slowly():
        for count, line in enumerate(slow.input):
            if count % 500 == 0:
                time.sleep(0.01)
        return line

    last_line = threads.submit(read_slowly)
    lines = [f"ASSIGN r1 {zero} {zero + 590_000} ann {load}" for load in range(200)]
    flood = threads.submit(corrector.send, *lines, reply="OK 5000")
    time.sleep(0.1)
    for n in range(3):
        tablet.send(f"STAY {zero} {zero + n} cy 100")
    assert not flood.done(), "the other rack had to wait for the whole burst"
    flood.result()
    assert last_line.result() == "BYE too_slow\n"


def any_mix(broker, seed):
    """Each rack draws a way to report its repetitions, and the broker finds all of it due at once.

    Every coach hears of every repetition, even the ones who are waiting to make a correction.
    """
    rng, rack_count, rep_count = random.Random(seed), 40, 2000
    causes = rng.sample(["STAY", "ASSIGN", "DISCARD", "timer"], rng.randint(1, 4))
    is_stopped = rng.random() < 0.5
    print(f"seed {seed}: {causes}{', and a shutdown' * is_stopped}")
    requests = [f"FOLLOW a{n} reps" for n in range(rack_count)]
    coaches = [Listener(broker, *requests) for _ in range(3)]
    zero, commands = coaches[0].zero, []
    for n in range(rack_count):
        cause, seat, span = rng.choice(causes), rng.randrange(3), f"{zero} {zero + 590_000}"
        if cause == "STAY":
            commands.append((broker.tablet(f"r{n}"), f"STAY {span} a{n} 100"))
        elif cause != "timer":
            owner = f"a{n} 100" if cause == "ASSIGN" else ""
            commands.append((coaches[seat].client, f"{cause} r{n} {span} {owner}"))

    # These may still be waiting for the burst when a shutdown begins.
    sensors = [broker.sensor(f"s{n}") for n in range(10)]
    commands += [(sensor, f"REP {zero} {zero + 50} 0.8") for sensor in sensors]
    for coach in coaches:
        coach.client.send("UNASSIGNED on")
        coach.expect(float("inf"))
    at_once(lambda n: broker.fill_rack(f"r{n}", zero, rep_count), range(rack_count))
    broker.process.send_signal(signal.SIGSTOP)
    for client, line in commands:
        client.socket.sendall(f"{line}\n".encode())
    time.sleep(0 if is_stopped else 2)
    broker.process.send_signal(signal.SIGCONT)
    time.sleep(0 if is_stopped else 2)
    broker.shut_down(within=4)

    replies = [sensor.read(1)[0] for sensor in sensors]
    assert set(replies) <= {"OK", "BYE shutdown"}, replies
    for coach in coaches:
        *lines, goodbye = coach.lines()
        assert goodbye == "BYE shutdown", (len(lines), goodbye)
        reported = set(re.findall(r"rack=(\w+) (?:load=\S+ )?start=(\d+)", "\n".join(lines)))
        assert len(reported) == rack_count * rep_count + replies.count("OK")


def one_request(broker):
    """A new threshold brings a warning for each of 24,000 unfinished sets."""
    coach = Listener(broker)
    zero = coach.client.time - 3_300_000
    for n in range(120):
        spans = range(zero, zero + 3_200_000, 400_000)
        coach.client.send(*(f"ASSIGN r{n} {t} {t + 400_000} ann 1" for t in spans), reply="OK 0")
    times = range(zero, zero + 3_200_000, 16_000)
    pairs = [f"REP {t + k} {t + k + 1} {2 - k}" for t in times for k in (0, 1)]
    at_once(lambda n: broker.sensor(f"r{n}").send(*pairs), range(120))
    coach.client.socket.sendall(b"FOLLOW ann drop=20%\n")
    coach.expect(24_001).check(OK=1, DROP=24_000)


for scenario in (
    sensors_with_no_stays,
    sensors_and_a_shutdown,
    tablets_coming_back,
    coaches_correcting,
    coaches_correcting_with_one_stalled,
    one_who_reads_slowly,
    one_request,
):
    run(scenario)
for scenario in (burst_of_corrections, stalled_coach):
    run(scenario, rest="1s")
for seed in range(6):
    run(any_mix, seed)
