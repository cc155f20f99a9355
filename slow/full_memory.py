#!/usr/bin/env python3
"""Runs the built broker until its memory is full. From an empty folder:

    PROGRAM=PROJECT/tmp/main PORT=9000 PROJECT/slow/full_memory.py
"""
import pathlib
import signal
import sys
import time

sys.dont_write_bytecode = True
sys.path.insert(0, str(pathlib.Path(__file__).parents[1] / "test"))
from harness import reps, run


def full_memory(broker):
    """Racks take turns to send until memory is full, and then their sets all fall due together."""
    rack_count = 200
    coach = broker.coach().send(*(f"FOLLOW a{n} sets" for n in range(rack_count)))
    start = coach.time - 3_100_000
    sensors = [broker.sensor(f"r{n}") for n in range(rack_count)]
    for n in range(rack_count):
        broker.tablet(f"r{n}").send(f"STAY {start} {coach.time} a{n} 100")

    accepted, lines, replies = [0] * rack_count, reps(start, 5000), []
    while "ERR full" not in replies:
        assert accepted[0] < 5000, "the quotas were reached before memory was full"
        for n, sensor in enumerate(sensors):
            replies = sensor.replies(lines[accepted[n] : accepted[n] + 20])
            accepted[n] += replies.count("OK")
            if "ERR full" in replies:
                break

    # A repetition's or a correction's other refusals come first.
    sensors[0].send(f"REP {start} {start + 600_001} 1", reply="ERR too_long")
    corrector = broker.coach().send(f"DISCARD r0 {start} {start + 600_001}", reply="ERR too_long")
    for n in range(rack_count):
        replies = corrector.replies([f"DISCARD r{n} {start - k} {start}" for k in range(1000)])
        if "ERR full" in replies:
            break
    assert set(replies) <= {"OK 0", "ERR full"} and "ERR full" in replies

    broker.process.send_signal(signal.SIGSTOP)
    time.sleep(3)
    broker.process.send_signal(signal.SIGCONT)

    # A set that finished early is sent again once it's whole.
    reported = [0] * rack_count
    while reported != accepted:
        fields = dict(word.split("=") for word in coach.read(1)[0].split()[1:])
        reported[int(fields["athlete"][1:])] = int(fields["reps"])


run(full_memory, rest="1s", STET_MEMORY="24M")
