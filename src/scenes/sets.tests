// Scenes of where a set ends, and when it's reported or revised.
import server/scenarios { wait }
import ./steps { ann, follow_everything, open_coach, open_rack, sign_in, with_rest, with_session }

with scenarios

test "a coach who wants only sets gets one line when the athlete rests" {
  with_session(session => {
    open_coach("kim", ["FOLLOW ann reps", "FOLLOW ann sets"])
    session.stay(0, 20_000)
    for n, speed in ["0.7", "0.8", "0.65"] { session.lift(3000 * n, 3000 * n + 1000, speed) }
    wait(16s)
    expect session.heard("kim") == []
    wait(1500ms)
    expect session.heard("kim")
      == ["SET {ann} start=0 end=7000 reps=3 best=0.800 mean=0.717 last=0.650 revised=false turn=0"]
  })
}

test "a set ends after the rest that was set, from the shortest to the longest" {
  rest = each(1s, 10m)
  with_rest(rest, session => {
    open_coach("kim", ["FOLLOW ann sets"])
    session.stay(0, 1000)
    session.lift(0, 1000, "0.5")
    wait(rest + 1500ms)
    expect session.heard("kim") == []
    wait(500ms)
    expect session.heard("kim")[0].starts_with("SET athlete=ann ")
  })
}

test "a slow repetition after a pause of exactly the rest stays in its set, and brings a warning" {
  with_session(session => {
    follow_everything("kim")
    session.stay(0, 60_000)
    session.lift(1000, 2000, "0.5")
    session.lift(17_000, 21_000, "0.2")
    session.lift(36_001, 37_000, "0.45")
    wait(18s)
    expect session.heard("kim") == [
      "REP {ann} start=1000 end=2000 speed=0.500 number=1",
      "REP {ann} start=17000 end=21000 speed=0.200 number=2",
      "DROP {ann} start=17000 end=21000 speed=0.200 best=0.500 percent=60",
      "REP {ann} start=36001 end=37000 speed=0.450 number=1",
      "SET {ann} start=1000 end=21000 reps=2 best=0.500 mean=0.350 last=0.200 revised=false turn=0",
      "SET {ann} start=36001 end=37000 reps=1 best=0.450 mean=0.450 last=0.450 revised=false turn=0",
    ]
  })
}

test "a set goes on across a second step-in, and its drop is noticed" {
  with_session(session => {
    follow_everything("kim")
    session.stay(0, 5000)
    session.stay(5500, 20_000)
    session.lift(1000, 2000, "0.8")
    session.lift(3000, 4000, "0.78")
    session.lift(4500, 6000, "0.75")
    session.lift(7000, 8000, "0.7")
    session.lift(10_000, 11_000, "0.6")
    wait(18s)
    expect session.heard("kim") == [
      "REP {ann} start=1000 end=2000 speed=0.800 number=1",
      "REP {ann} start=3000 end=4000 speed=0.780 number=2",
      "REP {ann} start=7000 end=8000 speed=0.700 number=3",
      "REP {ann} start=10000 end=11000 speed=0.600 number=4",
      "DROP {ann} start=10000 end=11000 speed=0.600 best=0.800 percent=25",
      "UNASSIGNED rack=r1 start=4500 end=6000 speed=0.750 reason=partial seen=ann seen_load=100.00",
      "SET {ann} start=1000 end=11000 reps=4 best=0.800 mean=0.720 last=0.600 revised=false turn=0",
    ]
  })
}

test "a second step-in doesn't finish a set early" {
  with_session(session => {
    open_coach("kim", ["FOLLOW ann sets drop=20%"])
    session.stay(0, 5000)
    session.lift(1000, 2000, "0.8")
    session.lift(3000, 4000, "0.78")
    wait(1s)
    session.stay(5500, 20_000)
    wait(5s)
    session.lift(4500, 6000, "0.75")
    session.lift(7000, 8000, "0.7")
    session.lift(10_000, 11_000, "0.6")
    wait(18s)
    expect session.heard("kim") == [
      "DROP {ann} start=10000 end=11000 speed=0.600 best=0.800 percent=25",
      "SET {ann} start=1000 end=11000 reps=4 best=0.800 mean=0.720 last=0.600 revised=false turn=0",
    ]
  })
}

test "two tablets that show the same athlete don't split her set, or hide its drop" {
  with_session(session => {
    sign_in("spare tablet", "TABLET r1")
    open_coach("kim", ["FOLLOW ann sets drop=20%"])

    // They saw her step in 40 ms apart, and take turns to be the first to report a repetition.
    for n, speed in ["0.8", "0.75", "0.7", "0.64"] {
      start = 1000 + 3000 * n
      session.lift(start, start + 1000, speed)
      tablets = [("r1", 0), ("spare", 40)]
      for (tablet, from) in [tablets[n % 2], tablets[1 - n % 2]] {
        session.stay(from, start + 1100, rack: tablet)
      }
    }

    wait(20s)
    expect session.heard("kim") == [
      "DROP {ann} start=10000 end=11000 speed=0.640 best=0.800 percent=20",
      "SET {ann} start=1000 end=11000 reps=4 best=0.800 mean=0.723 last=0.640 revised=false turn=0",
    ]
  })
}

// Two tablets disagree on when Ann stepped in, so she has one turn inside another.
test "a revised set keeps its turn, and takes in a repetition from a turn that lies inside it" {
  with_session(session => {
    open_coach("kim", ["FOLLOW ann sets"])
    session.stay(0, 20_000)
    session.stay(4000, 8000)
    for start in [0, 5000] { session.lift(start, start + 1000, "0.5") }
    wait(20s)
    session.lift(10_000, 11_000, "0.5")
    wait(20s)

    speeds = "best=0.500 mean=0.500 last=0.500"
    expect session.heard("kim") == [
      "SET {ann} start=0 end=6000 reps=2 {speeds} revised=false turn=0",
      "SET {ann} start=0 end=11000 reps=3 {speeds} revised=true turn=0",
    ]
  })
}

test "a late repetition joins two finished sets that had different turns" {
  with_session(session => {
    follow_everything("kim")
    session.stay(0, 5000)
    session.stay(5500, 40_000)
    session.lift(1000, 2000, "0.8")
    session.lift(25_000, 26_000, "0.6")
    wait(18s)
    session.lift(12_000, 13_000, "0.7")
    wait(18s)
    expect session.heard("kim") == [
      "REP {ann} start=1000 end=2000 speed=0.800 number=1",
      "REP {ann} start=25000 end=26000 speed=0.600 number=1",
      "SET {ann} start=1000 end=2000 reps=1 best=0.800 mean=0.800 last=0.800 revised=false turn=0",
      "SET {ann} start=25000 end=26000 reps=1 best=0.600 mean=0.600 last=0.600 revised=false turn=5500",
      "REP {ann} start=12000 end=13000 speed=0.700 number=2",
      "DROP {ann} start=25000 end=26000 speed=0.600 best=0.800 percent=25",
      "SET {ann} start=1000 end=26000 reps=3 best=0.800 mean=0.700 last=0.600 revised=true turn=0",
    ]
  })
}

test "a set still ends where someone else stepped in, or its athlete stepped in elsewhere" {
  (from, until, who, rack) = each((5000, 5500, "bob 100", "r1"), (5200, 5300, "ann 100", "r2"))
  with_session(session => {
    open_rack("r2")
    open_coach("kim", ["FOLLOW ann sets drop=20%", "UNASSIGNED on"])
    session.stay(0, 5000)
    session.stay(5500, 20_000)
    session.stay(from, until, who, rack)
    session.lift(1000, 2000, "0.8")
    session.lift(3000, 4000, "0.78")
    session.lift(7000, 8000, "0.7")
    session.lift(10_000, 11_000, "0.6")
    wait(18s)
    expect session.heard("kim") == [
      "SET {ann} start=1000 end=4000 reps=2 best=0.800 mean=0.790 last=0.780 revised=false turn=0",
      "SET {ann} start=7000 end=11000 reps=2 best=0.700 mean=0.650 last=0.600 revised=false turn=5500",
    ]
  })
}
