// Scenes of whom a repetition is credited to, going by the tablets.
import tasks
import server/scenarios { close, wait }
import ./steps {
  ann, bob, follow_everything, open_coach, open_rack, sign_in, unassigned, with_session,
}

with scenarios

test "each coach follows their own athlete from rack to rack" {
  with_session(session => {
    open_rack("r2")
    open_coach("kim", ["FOLLOW ann reps"])
    open_coach("lee", ["FOLLOW bob reps"])
    session.stay(0, 10_000)
    session.stay(10_000, 20_000, "bob 140")
    session.stay(10_000, 20_000, "ann 62.5", "r2")
    session.lift(15_000, 16_000, "0.5")
    session.lift(15_000, 16_000, "0.9", "r2")
    session.lift(5000, 6000, "0.7")
    expect session.heard("kim") == [
      "REP athlete=ann rack=r2 load=62.50 start=15000 end=16000 speed=0.900 number=1",
      "REP {ann} start=5000 end=6000 speed=0.700 number=1",
    ]
    expect session.heard("lee") == ["REP {bob} start=15000 end=16000 speed=0.500 number=1"]
  })
}

test "a repetition across an athlete's own step-in is hers, and the drop after it is noticed" {
  stays = each([(0, 1600), (1400, 9000)][..], [(0, 1300), (1300, 1700), (1700, 9000)][..])
  with_session(session => {
    follow_everything("kim")
    for (from, until) in stays { session.stay(from, until) }
    session.lift(1000, 2000, "0.8")
    session.lift(4000, 5000, "0.6")
    wait(18s)
    expect session.heard("kim") == [
      "REP {ann} start=1000 end=2000 speed=0.800 number=1",
      "REP {ann} start=4000 end=5000 speed=0.600 number=2",
      "DROP {ann} start=4000 end=5000 speed=0.600 best=0.800 percent=25",
      "SET {ann} start=1000 end=5000 reps=2 best=0.800 mean=0.700 last=0.600 revised=false turn=0",
    ]
  })
}

test "stays don't cover a repetition together across a gap, a new load or another step-in" {
  cases: List<(List<(Int, Int, Text, Text)>, Text)> = [
    ([(0, 1500, "ann 100", "r1"), (1501, 9000, "ann 100", "r1")], "partial"),
    ([(0, 1600, "ann 100", "r1"), (1400, 9000, "ann 110", "r1")], "partial"),
    (
      [(0, 1600, "ann 100", "r1"), (1400, 9000, "ann 100", "r1"), (500, 600, "ann 100", "r2")],
      "elsewhere",
    ),
    (
      [(0, 1600, "ann 100", "r1"), (1400, 9000, "ann 100", "r1"), (200, 300, "bob 100", "r1")],
      "contested",
    ),
  ]
  (stays, reason) = cases[each(0..4)]
  with_session(session => {
    open_rack("r2")
    open_coach("unassigned", ["UNASSIGNED on"])
    for (from, until, who, rack) in stays { session.stay(from, until, who, rack) }
    expect session.lift_and_listen("unassigned", 1000) == [unassigned(1000, reason)]
  })
}

test "a repetition is credited once, however two sensors, a tablet and a leaving coach race" {
  with_session(session => {
    sign_in("spare sensor", "SENSOR r1")
    open_coach("kim", ["FOLLOW ann reps"])
    open_coach("lee", ["FOLLOW ann reps"])
    simulate(only: [], () => {
      _ = tasks.all(
        () => session.lift(0, 1000, "0.5"),
        () => session.lift(0, 1000, "0.5", rack: "spare"),
        () => session.stay(0, 5000),
        () => close("lee"),
      )
    })

    expect session.heard("kim") == ["REP {ann} start=0 end=1000 speed=0.500 number=1"]
  })
}
