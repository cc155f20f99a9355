// Scenes of whom a repetition is credited to, going by the tablets.
import server/scenarios { wait }
import ./steps { ann, follow_everything, open_coach, open_rack, unassigned, with_session }

with scenarios

test "a repetition across an athlete's own step-in is hers, and the drop after it is noticed" {
  stays = each([(0, 1600), (1400, 9000)][..], [(0, 1300), (1300, 1700), (1700, 9000)][..])
  with_session(session => {
    follow_everything("kim")
    for (from, until) in stays { session.stay(from, until) }
    session.lift(1000, 2000, "0.8")
    session.lift(4000, 5000, "0.6")
    wait(18s)
    expect session.heard("kim") == [
      "REP {ann} start=1000 end=2000 speed=0.800 number=1",
      "REP {ann} start=4000 end=5000 speed=0.600 number=2",
      "DROP {ann} start=4000 end=5000 speed=0.600 best=0.800 percent=25",
      "SET {ann} start=1000 end=5000 reps=2 best=0.800 mean=0.700 last=0.600 revised=false turn=0",
    ]
  })
}

test "stays don't cover a repetition together across a gap, a new load or another step-in" {
  cases: List<(List<(Int, Int, Text, Text)>, Text)> = [
    ([(0, 1500, "ann 100", "r1"), (1501, 9000, "ann 100", "r1")], "partial"),
    ([(0, 1600, "ann 100", "r1"), (1400, 9000, "ann 110", "r1")], "partial"),
    (
      [(0, 1600, "ann 100", "r1"), (1400, 9000, "ann 100", "r1"), (500, 600, "ann 100", "r2")],
      "elsewhere",
    ),
    (
      [(0, 1600, "ann 100", "r1"), (1400, 9000, "ann 100", "r1"), (200, 300, "bob 100", "r1")],
      "contested",
    ),
  ]
  (stays, reason) = cases[each(0..4)]
  with_session(session => {
    _ = open_rack("r2")
    open_coach("unassigned", ["UNASSIGNED on"])
    for (from, until, who, rack) in stays { session.stay(from, until, who, rack) }
    expect session.lift_and_listen("unassigned", 1000) == [unassigned(1000, reason)]
  })
}
