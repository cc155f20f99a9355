#!/usr/bin/env python3
"""Runs the built broker over real sockets, at the sizes that its quotas allow."""
import sys
import threading
import time

sys.dont_write_bytecode = True
from harness import reps, run


def every_rack_at_once(broker):
    racks = [(broker.sensor(f"r{n}"), broker.tablet(f"r{n}")) for n in range(500)]
    coaches = [broker.coach().send(f"FOLLOW a{n} sets drop=20%") for n in range(500)]
    assert broker.coach().read(1) == ["BYE full"]
    start = coaches[0].time - 60_000

    def use_rack(n):
        sensor, tablet = racks[n]
        sensor.send(*reps(start, 10))
        tablet.send(f"STAY {start} {start + 6000} a{n} 100")

    threads = [threading.Thread(target=use_rack, args=(n,)) for n in range(500)]
    for thread in threads:
        thread.start()
    for thread in threads:
        thread.join()

    for n, coach in enumerate(coaches):
        drop, finished = coach.read(2)
        assert drop.startswith(f"DROP athlete=a{n} rack=r{n} "), drop
        assert finished == (
            f"SET athlete=a{n} rack=r{n} load=100.00 start={start} end={start + 5900} "
            f"reps=10 best=0.800 mean=0.770 last=0.500 revised=false turn={start}"
        ), finished
    broker.sensor("r500").send(*reps(start, 1), reply="ERR full")


def largest_backlog(broker):
    coach = broker.coach().send("FOLLOW ann reps sets drop=0.3")
    start = coach.time - 3_100_000
    sensor = broker.sensor("r1").send(*reversed(reps(start, 5000)))
    sensor.send(*reps(start - 1000, 1), reply="ERR full")
    broker.tablet("r1").send(f"STAY {start} {coach.time} ann 100")

    lines = coach.read(5002)
    assert lines.pop(10).startswith("DROP ")
    assert " reps=5000 " in lines.pop()
    assert [line.split()[-1] for line in lines] == [f"number={n + 1}" for n in range(5000)]


def most_turns(broker):
    coach = broker.coach().send("FOLLOW ann reps")
    start = coach.time - 3_100_000
    broker.sensor("r1").send(*reps(start, 4000, gap=750))
    stays = [f"STAY {start + 1500 * n} {start + 1500 * (n + 1)} ann {n}" for n in range(2001)]
    broker.tablet("r1").send(*stays[:2000]).send(stays[2000], reply="ERR full")
    loads = [line.split()[3] for line in coach.read(4000)]
    assert loads == [f"load={n // 2}.00" for n in range(4000)]


def most_stays_in_one_repetition(broker):
    """The gap that's closed last is in the middle."""
    coach = broker.coach().send("FOLLOW ann reps")
    start = coach.time - 3_100_000
    broker.sensor("r1").send(f"REP {start} {start + 600_000} 1")
    stays = [f"STAY {t} {t + 300} ann 100" for t in range(start, start + 600_000, 300)]
    tablet = broker.tablet("r1").send(*stays[:1000], *stays[1001:])
    coach.send("UNFOLLOW bob")
    tablet.send(stays[1000])
    assert coach.read(1)[0].startswith(f"REP athlete=ann rack=r1 load=100.00 start={start} ")


def most_hints(broker):
    """Each of a rack's 5,000 repetitions has its hint found among 2,000 step-ins."""
    follower = broker.coach().send("FOLLOW ann reps", "UNASSIGNED on")
    stranger = broker.coach().send("UNASSIGNED on")
    start = follower.time - 3_100_000
    turns = range(start, start + 3_000_000, 1500)
    broker.tablet("r1").send(*(f"STAY {t} {t} ann {n}" for n, t in enumerate(turns)))
    times = range(start, start + 3_000_000, 600)
    broker.sensor("r1").send(*(f"REP {t} {t + 1} 1" for t in times))

    lines = [f"UNASSIGNED rack=r1 start={t} end={t + 1} speed=1.000 reason=nobody" for t in times]
    assert stranger.read(5000) == lines
    assert follower.read(5000) == [
        f"{line} seen=ann seen_load={(t - start) // 1500}.00" for line, t in zip(lines, times)
    ]


def largest_correction(broker):
    coach = broker.coach().send("FOLLOW ann sets", "FOLLOW bob reps sets drop=0.3", "UNASSIGNED on")
    start = coach.time - 3_100_000
    span = f"r1 {start} {start + 600_000}"
    broker.tablet("r1").send(f"STAY {start} {start + 600_000} ann 100")
    times = range(start, start + 600_000, 120)
    broker.sensor("r1").send(*(f"REP {t} {t + 120} {1 if t == start else 0.5}" for t in times))
    assert " reps=5000 " in coach.read(1)[0]

    void, *lines, finished = coach.send(f"ASSIGN {span} bob 140", reply="OK 5000").read(5003)
    assert void == f"VOID athlete=ann rack=r1 load=100.00 start={start} end={start + 600_000}"
    assert lines.pop(2).startswith("DROP athlete=bob ")
    assert [line.split()[-1] for line in lines] == [f"number={n + 1}" for n in range(5000)]
    assert finished.startswith("SET athlete=bob ") and " reps=5000 " in finished

    void, *lines = coach.send(f"DISCARD {span}", reply="OK 5000").read(5001)
    assert void.startswith("VOID athlete=bob ")
    assert lines == [
        f"UNASSIGNED rack=r1 start={t} end={t + 120} speed={1 if t == start else 0.5:.3f} "
        "reason=discarded"
        for t in times
    ]

    more = [f"ASSIGN r1 {t} {t + 120} cy 100" for t in times[:999]]
    assert coach.replies(more[:998]) + coach.read(998) == [
        line for t in times[:998] for line in ("OK 1", f"SETTLED rack=r1 start={t} end={t + 120}")
    ]
    coach.send(more[998], reply="ERR full")


def broken_coach(broker):
    """Each of its corrections has 4,000 sets grouped again."""
    broken, other = broker.coach(), broker.tablet("r2")
    start = broken.time - 3_100_000
    turns = range(start, start + 3_000_000, 1500)
    broker.sensor("r1").send(*(f"REP {t + k} {t + k + 50} 1" for t in turns for k in (0, 1200)))
    broker.tablet("r1").send(*(f"STAY {t} {t + 1500} ann {n}" for n, t in enumerate(turns)))

    corrections = [f"ASSIGN r1 {start} {start + 600_000} b{n} 100" for n in range(40)]
    flood = threading.Thread(target=broken.send, args=corrections, kwargs={"reply": "OK 800"})
    flood.start()
    time.sleep(0.1)
    for n in range(3):
        other.send(f"STAY {start} {start + n} cy 100")
    assert flood.is_alive(), "the other rack had to wait for all of the broken coach's lines"
    flood.join()
    broken.send(corrections[-1], reply="OK 800")


def broken_rack(broker):
    """Each of its stays has 5,000 repetitions judged against 1,900 rivals, the worst case."""
    broken, other = broker.tablet("r1"), broker.tablet("r2")
    start, now = broken.time - 3_100_000, broken.time
    broken.send(*(f"STAY {start} {now} a{n} 100" for n in range(1900)))
    broker.sensor("r1").send(*reps(start, 5000))

    flood = threading.Thread(
        target=broken.send, args=[f"STAY {start} {now} b{n} 100" for n in range(20)]
    )
    flood.start()
    time.sleep(0.1)
    for n in range(3):
        other.send(f"STAY {start} {start + n} ann 100")
    assert flood.is_alive(), "the other rack had to wait for all of the broken one's lines"
    flood.join()


def largest_shutdown(broker):
    """There are up to 50,000 last reports, and one coach reads none of them."""
    stalled, reader = (broker.coach().send("UNASSIGNED on") for _ in range(2))
    sensors = [broker.sensor(f"{n:064}") for n in range(500)]
    lines = []
    listener = threading.Thread(target=lambda: lines.extend(reader.input))
    listener.start()
    for sensor in sensors:
        sensor.send(*reps(reader.time - 600_000, 100))

    broker.shut_down(within=5)
    listener.join()
    assert lines.pop() == "BYE shutdown\n"
    assert len(lines) == len(set(lines)) == 500 * 100


for scenario in (
    every_rack_at_once,
    largest_backlog,
    most_turns,
    most_stays_in_one_repetition,
    most_hints,
    largest_correction,
    broken_coach,
    broken_rack,
    largest_shutdown,
):
    run(scenario, rest="1s")
