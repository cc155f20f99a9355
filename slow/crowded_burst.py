#!/usr/bin/env python3
"""Sends a burst to all 500 coaches. It's timed, so run it on a quiet machine, from an empty folder:

    PROGRAM=PROJECT/tmp/main PORT=9000 PROJECT/slow/crowded_burst.py
"""
import pathlib
import selectors
import sys

sys.dont_write_bytecode = True
sys.path.insert(0, str(pathlib.Path(__file__).parents[1] / "test"))
from harness import at_once, run, threads


def read_to_the_end(coaches):
    """Returns how many lines each coach got, and the last of them."""
    heard, selector = {coach.socket: (0, b"") for coach in coaches}, selectors.DefaultSelector()
    for socket in heard:
        selector.register(socket, selectors.EVENT_READ)
    while selector.get_map():
        for key, _ in selector.select():
            count, ending = heard[key.fileobj]
            chunk = key.fileobj.recv(1 << 20)
            heard[key.fileobj] = count + chunk.count(b"\n"), (ending + chunk[-20:])[-20:]
            if not chunk:
                selector.unregister(key.fileobj)
    return [(count, ending.splitlines()[-1]) for count, ending in heard.values()]


def crowded_shutdown(broker):
    coaches = [broker.coach().send("UNASSIGNED on") for _ in range(500)]
    reading = threads.submit(read_to_the_end, coaches)
    at_once(lambda n: broker.fill_rack(f"r{n}", coaches[0].time - 1_800_000), range(5))
    broker.shut_down(within=4)
    assert set(reading.result()) == {(25_001, b"BYE shutdown")}, set(reading.result())


run(crowded_shutdown, rest="1s")
