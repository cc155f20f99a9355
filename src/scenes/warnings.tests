// Scenes of when a coach is warned of a drop in speed, and which fall the warning names.
import server/scenarios { wait }
import ./steps { ann, open_coach, with_rest, with_session }

with scenarios

test "each coach is warned at their own threshold, and a new load starts afresh" {
  with_session(session => {
    open_coach("kim", ["FOLLOW ann drop=10%"])
    open_coach("lee", ["FOLLOW ann drop=0.2"])
    session.stay(0, 10_000)
    session.stay(10_000, 20_000, "ann 120")
    for n, speed in ["0.8", "0.7", "0.6", "0.5", "0.4"] {
      session.lift(3000 * n, 3000 * n + 1000, speed)
    }

    expect session.heard("kim")
      == ["DROP {ann} start=3000 end=4000 speed=0.700 best=0.800 percent=12"]
    expect session.heard("lee")
      == ["DROP {ann} start=6000 end=7000 speed=0.600 best=0.800 percent=25"]
  })
}

test "a late best repetition reveals a drop that came after it" {
  with_session(session => {
    open_coach("kim", ["FOLLOW ann drop=20%"])
    session.stay(0, 10_000)
    session.lift(3000, 4000, "0.6")
    session.lift(0, 1000, "0.8")
    expect session.heard("kim")
      == ["DROP {ann} start=3000 end=4000 speed=0.600 best=0.800 percent=25"]
  })
}

test "a coach who follows in mid-set is warned once, and one who follows after it isn't" {
  with_session(session => {
    session.stay(0, 60_000)
    session.lift(1000, 2000, "0.8")
    session.lift(4000, 5000, "0.6")
    session.lift(7000, 8000, "0.62")
    open_coach("kim", [])
    expect session.ask("kim", "FOLLOW ann drop=20%")
      == ["OK", "DROP {ann} start=4000 end=5000 speed=0.600 best=0.800 percent=25"]
    expect session.ask("kim", "FOLLOW ann sets drop=20%") == ["OK"]

    session.lift(10_000, 11_000, "0.4")
    wait(18s)
    expect session.heard("kim") == [
      "SET {ann} start=1000 end=11000 reps=4 best=0.800 mean=0.605 last=0.400 revised=false turn=0",
    ]
    open_coach("lee", [])
    expect session.ask("lee", "FOLLOW ann drop=20%") == ["OK"]
  })
}

test "a coach who lowers their threshold is warned, and nobody else is" {
  with_session(session => {
    for coach in ["kim", "lee"] { open_coach(coach, ["FOLLOW ann drop=40%"]) }
    session.stay(0, 60_000)
    session.lift(1000, 2000, "0.8")
    session.lift(4000, 5000, "0.6")
    expect session.ask("kim", "FOLLOW ann drop=0.15")
      == ["OK", "DROP {ann} start=4000 end=5000 speed=0.600 best=0.800 percent=25"]
    expect session.heard("lee") == []

    session.lift(7000, 8000, "0.4")
    expect session.heard("lee")
      == ["DROP {ann} start=7000 end=8000 speed=0.400 best=0.800 percent=50"]
    expect session.heard("kim") == []
  })
}

// Two of the falls are 30% once they're rounded down.
test "a warning in mid-set names the deepest fall in the threshold's own measure" {
  with_session(session => {
    session.stay(0, 60_000)
    for n, speed in ["0.5", "0.35", "0.346", "2", "1.5"] {
      session.lift(2000 * n, 2000 * n + 1000, speed)
    }

    open_coach("kim", [])
    expect session.ask("kim", "FOLLOW ann drop=20%")
      == ["OK", "DROP {ann} start=4000 end=5000 speed=0.346 best=0.500 percent=30"]
    expect session.ask("kim", "FOLLOW ann drop=0.1")
      == ["OK", "DROP {ann} start=8000 end=9000 speed=1.500 best=2.000 percent=25"]
    expect session.ask("kim", "FOLLOW ann drop=31%") == ["OK"]
  })
}

// Both falls are 20% once they're rounded down, and the deepest in m/s is only 15%.
test "a late repetition's warning names the deepest fall in percent" {
  with_rest(1s, session => {
    open_coach("kim", ["FOLLOW ann drop=20%"])
    session.stay(20_000, 40_000)
    for n, speed in ["0.399", "0.396", "0.8", "0.68"] {
      session.lift(22_000 + 1000 * n, 22_500 + 1000 * n, speed)
    }

    expect session.heard("kim") == []
    session.lift(21_000, 21_500, "0.5")
    expect session.heard("kim")
      == ["DROP {ann} start=23000 end=23500 speed=0.396 best=0.500 percent=20"]
  })
}

// The last repetition is so slow that its set is reported while it's being lifted.
test "a coach who came after a set was reported is warned if the set goes on" {
  with_session(session => {
    open_coach("kim", ["FOLLOW ann drop=20%"])
    session.stay(0, 60_000)
    session.lift(1000, 2000, "0.8")
    session.lift(4000, 5000, "0.6")
    expect session.heard("kim").size == 1
    wait(18s)
    open_coach("lee", ["FOLLOW ann drop=20%"])
    session.lift(20_000, 24_000, "0.2")
    expect session.heard("lee")
      == ["DROP {ann} start=20000 end=24000 speed=0.200 best=0.800 percent=75"]
    expect session.heard("kim") == []
  })
}

test "a coach who unfollows and follows again is warned again, once" {
  with_session(session => {
    open_coach("kim", ["FOLLOW ann drop=20%"])
    session.stay(0, 9000)
    session.lift(1000, 2000, "0.8")
    session.lift(4000, 5000, "0.6")
    warning = "DROP {ann} start=4000 end=5000 speed=0.600 best=0.800 percent=25"
    expect session.heard("kim") == [warning]
    expect session.ask("kim", "UNFOLLOW ann") == ["OK"]
    expect session.ask("kim", "FOLLOW ann drop=20%") == ["OK", warning]
    session.lift(7000, 8000, "0.5")
    expect session.heard("kim") == []
  })
}

test "a late repetition that joins two sets, which have each warned, brings no third warning" {
  with_session(session => {
    open_coach("kim", ["FOLLOW ann sets drop=20%"])
    session.stay(0, 40_000)
    session.lift(1000, 2000, "0.8")
    session.lift(4000, 5000, "0.6")
    session.lift(25_000, 26_000, "0.8")
    session.lift(28_000, 29_000, "0.6")
    expect session.heard("kim") == [
      "DROP {ann} start=4000 end=5000 speed=0.600 best=0.800 percent=25",
      "DROP {ann} start=28000 end=29000 speed=0.600 best=0.800 percent=25",
    ]

    session.lift(14_000, 15_000, "0.7")
    wait(18s)
    expect session.heard("kim") == [
      "SET {ann} start=1000 end=29000 reps=5 best=0.800 mean=0.700 last=0.600 revised=false turn=0",
    ]
  })
}

test "a threshold with no percent sign is in m/s, however large it is" {
  with_session(session => {
    open_coach("kim", ["FOLLOW ann drop=20"])
    session.stay(0, 9000, "ann 10000")
    session.lift(1000, 2000, "50")
    session.lift(3000, 4000, "30.001")
    session.lift(5000, 6000, "30")
    wait(18s)
    expect session.heard("kim") == [
      "DROP athlete=ann rack=r1 load=10000.00 start=5000 end=6000 speed=30.000 best=50.000 percent=40",
    ]
  })
}
