// Scenes in which a coach assigns or discards repetitions.
import tasks
import server/scenarios { checkpoint, send_sigterm, wait }
import ./steps { Session, ann, bob, now, open_coach, open_rack, with_session }

with scenarios

fn with_coaches(scenario: fn(Session)) {
  with_session(session => {
    open_coach("ann's", ["FOLLOW ann reps sets drop=20%"])
    open_coach("bob's", ["FOLLOW bob reps sets drop=20%"])
    open_coach("corrector", ["UNASSIGNED on"])
    scenario(session)
  })
}

// Waits until everything has been reported, has each coach read it, and returns what Ann's heard.
fn Session.wait_for_reports(self) -> List<Text> {
  wait(18s)
  for coach in ["bob's", "corrector"] { _ = @heard(coach) }
  @heard("ann's")
}

fn Session.lift_two_pairs(self) {
  @stay(0, 30_000)
  @lift(1000, 2000, "0.8")
  @lift(4000, 5000, "0.78")
  @lift(12_000, 13_000, "0.5")
  @lift(15_000, 16_000, "0.48")
  expect @wait_for_reports().count(line => line.starts_with("DROP ")) == 1
}

test "a coach credits unassigned repetitions, and doing so again sends nothing" {
  with_coaches(session => {
    session.lift(1000, 2000, "0.8")
    session.lift(4000, 5000, "0.7")
    session.lift(7000, 8000, "0.6")
    expect session.wait_for_reports() == []
    expect session.assign("corrector", 1000, 8000, "ann 100") == [
      "OK 3",
      "SETTLED rack=r1 start=1000 end=2000",
      "SETTLED rack=r1 start=4000 end=5000",
      "SETTLED rack=r1 start=7000 end=8000",
    ]
    expect session.heard("ann's") == [
      "REP {ann} start=1000 end=2000 speed=0.800 number=1",
      "REP {ann} start=4000 end=5000 speed=0.700 number=2",
      "REP {ann} start=7000 end=8000 speed=0.600 number=3",
      "DROP {ann} start=7000 end=8000 speed=0.600 best=0.800 percent=25",
      "SET {ann} start=1000 end=8000 reps=3 best=0.800 mean=0.700 last=0.600 revised=false turn=1000",
    ]
    expect session.assign("corrector", 1000, 8000, "ann 100") == ["OK 3"]
    wait(18s)
    for coach in ["ann's", "bob's", "corrector"] { expect session.heard(coach) == [] }
  })
}

test "a coach gives the end of a set to another athlete" {
  with_coaches(session => {
    session.lift_two_pairs()
    expect session.assign("corrector", 10_000, 16_000, "bob 140") == ["OK 2"]
    expect session.heard("ann's") == [
      "VOID {ann} start=1000 end=16000",
      "REP {ann} start=1000 end=2000 speed=0.800 number=1",
      "REP {ann} start=4000 end=5000 speed=0.780 number=2",
      "SET {ann} start=1000 end=5000 reps=2 best=0.800 mean=0.790 last=0.780 revised=false turn=0",
    ]
    expect session.heard("bob's") == [
      "REP {bob} start=12000 end=13000 speed=0.500 number=1",
      "REP {bob} start=15000 end=16000 speed=0.480 number=2",
      "SET {bob} start=12000 end=16000 reps=2 best=0.500 mean=0.490 last=0.480 revised=false turn=10000",
    ]
  })
}

test "a correction leaves a repetition that it doesn't wholly cover, and its reply comes first" {
  with_coaches(session => {
    session.lift_two_pairs()
    expect session.assign("ann's", 10_000, 15_999, "bob 140") == [
      "OK 1",
      "VOID {ann} start=1000 end=16000",
      "REP {ann} start=1000 end=2000 speed=0.800 number=1",
      "REP {ann} start=4000 end=5000 speed=0.780 number=2",
      "REP {ann} start=15000 end=16000 speed=0.480 number=3",
      "DROP {ann} start=15000 end=16000 speed=0.480 best=0.800 percent=40",
      "SET {ann} start=1000 end=16000 reps=3 best=0.800 mean=0.687 last=0.480 revised=false turn=0",
    ]
  })
}

test "a discarded repetition stops being the set's best, until it's assigned again" {
  with_coaches(session => {
    session.stay(0, 30_000)
    session.lift(1000, 1500, "1.2")
    session.lift(4000, 5000, "0.8")
    session.lift(7000, 8000, "0.75")
    _ = session.wait_for_reports()
    expect session.discard("corrector", 1000, 1500)
      == ["OK 1", "UNASSIGNED rack=r1 start=1000 end=1500 speed=1.200 reason=discarded"]
    expect session.heard("ann's") == [
      "VOID {ann} start=1000 end=8000",
      "REP {ann} start=4000 end=5000 speed=0.800 number=1",
      "REP {ann} start=7000 end=8000 speed=0.750 number=2",
      "SET {ann} start=4000 end=8000 reps=2 best=0.800 mean=0.775 last=0.750 revised=false turn=0",
    ]

    session.lift(1000, 1500, "1.2")
    session.stay(0, 40_000)
    wait(18s)
    expect session.assign("corrector", 1000, 1500, "ann 100")
      == ["OK 1", "SETTLED rack=r1 start=1000 end=1500"]
    expect session.heard("ann's") == [
      "VOID {ann} start=4000 end=8000",
      "REP {ann} start=1000 end=1500 speed=1.200 number=1",
      "REP {ann} start=4000 end=5000 speed=0.800 number=2",
      "DROP {ann} start=4000 end=5000 speed=0.800 best=1.200 percent=33",
      "REP {ann} start=7000 end=8000 speed=0.750 number=3",
      "SET {ann} start=1000 end=8000 reps=3 best=1.200 mean=0.917 last=0.750 revised=false turn=0",
    ]
  })
}

test "correcting the load of a middle repetition leaves three sets" {
  with_coaches(session => {
    session.stay(0, 60_000)
    session.lift(1000, 2000, "0.8")
    session.lift(12_000, 13_000, "0.7")
    session.lift(23_000, 24_000, "0.6")
    _ = session.wait_for_reports()
    expect session.assign("corrector", 12_000, 13_000, "ann 102.5") == ["OK 1"]
    heavier = "athlete=ann rack=r1 load=102.50"
    expect session.heard("ann's") == [
      "VOID {ann} start=1000 end=24000",
      "REP {ann} start=1000 end=2000 speed=0.800 number=1",
      "REP {heavier} start=12000 end=13000 speed=0.700 number=1",
      "REP {ann} start=23000 end=24000 speed=0.600 number=1",
      "SET {ann} start=1000 end=2000 reps=1 best=0.800 mean=0.800 last=0.800 revised=false turn=0",
      "SET {heavier} start=12000 end=13000 reps=1 best=0.700 mean=0.700 last=0.700 revised=false turn=12000",
      "SET {ann} start=23000 end=24000 reps=1 best=0.600 mean=0.600 last=0.600 revised=false turn=0",
    ]
  })
}

test "an assignment joins two sets that a wrong step-in had parted" {
  with_coaches(session => {
    session.stay(0, 5000)
    session.stay(5500, 20_000)
    session.stay(5000, 5500, "bob 100")
    session.lift(1000, 2000, "0.8")
    session.lift(3000, 4000, "0.78")
    session.lift(7000, 8000, "0.7")
    session.lift(10_000, 11_000, "0.6")
    _ = session.wait_for_reports()
    expect session.assign("corrector", 7000, 11_000, "ann 100") == ["OK 2"]
    expect session.heard("ann's") == [
      "VOID {ann} start=1000 end=4000",
      "VOID {ann} start=7000 end=11000",
      "REP {ann} start=1000 end=2000 speed=0.800 number=1",
      "REP {ann} start=3000 end=4000 speed=0.780 number=2",
      "REP {ann} start=7000 end=8000 speed=0.700 number=3",
      "REP {ann} start=10000 end=11000 speed=0.600 number=4",
      "DROP {ann} start=10000 end=11000 speed=0.600 best=0.800 percent=25",
      "SET {ann} start=1000 end=11000 reps=4 best=0.800 mean=0.720 last=0.600 revised=false turn=0",
    ]
    expect session.heard("bob's") == []
  })
}

test "corrections that come before any report decide the repetitions, with nothing to void" {
  with_coaches(session => {
    open_coach("cy's", ["FOLLOW cy reps"])
    expect session.assign("corrector", 0, 20_000, "ann 100") == ["OK 0"]
    expect session.assign("corrector", 10_000, 20_000, "bob 140") == ["OK 0"]
    expect session.discard("corrector", 15_000, 17_000) == ["OK 0"]
    session.stay(0, 30_000, "cy 100")
    for start in [1000, 9500, 12_000, 19_500, 15_000] { session.lift(start, start + 1000, "0.8") }
    wait(500ms)
    expect session.heard("corrector")
      == ["UNASSIGNED rack=r1 start=15000 end=16000 speed=0.800 reason=discarded"]

    wait(18s)
    figures = "best=0.800 mean=0.800 last=0.800 revised=false"
    expect session.heard("ann's") == [
      "REP {ann} start=1000 end=2000 speed=0.800 number=1",
      "REP {ann} start=9500 end=10500 speed=0.800 number=2",
      "SET {ann} start=1000 end=10500 reps=2 {figures} turn=0",
    ]
    expect session.heard("bob's") == [
      "REP {bob} start=12000 end=13000 speed=0.800 number=1",
      "SET {bob} start=12000 end=13000 reps=1 {figures} turn=10000",
    ]
    expect session.heard("cy's")
      == ["REP athlete=cy rack=r1 load=100.00 start=19500 end=20500 speed=0.800 number=1"]
  })
}

test "a correction that's sent again after another coach's undoes theirs" {
  with_session(session => {
    open_coach("kim", ["FOLLOW ann sets drop=20%"])
    for coach in ["assigner", "discarder"] { open_coach(coach, []) }
    session.lift(1000, 2000, "1.2")
    session.lift(4000, 5000, "0.8")
    expect session.assign("assigner", 0, 9000, "ann 100") == ["OK 2"]
    expect session.discard("discarder", 1000, 2000) == ["OK 1"]
    _ = session.heard("kim")

    expect session.assign("assigner", 0, 9000, "ann 100") == ["OK 2"]
    expect session.heard("kim") == [
      "VOID {ann} start=4000 end=5000",
      "DROP {ann} start=4000 end=5000 speed=0.800 best=1.200 percent=33",
      "SET {ann} start=1000 end=5000 reps=2 best=1.200 mean=1.000 last=0.800 revised=false turn=0",
    ]
  })
}

test "a correction that's out of bounds is refused, and only one that's accepted is logged" {
  with_coaches(session => {
    since = checkpoint()
    expect session.discard("corrector", now, now + 60_000) == ["ERR future"]
    expect session.discard("corrector", now - 3_660_000, now - 3_600_000) == ["ERR too_old"]
    expect session.discard("corrector", 0, 600_001) == ["ERR too_long"]
    expect session.discard("corrector", 0, 600_000) == ["OK 0"]
    expect session.assign("ann's", 0, 1000, "ann 102.5") == ["OK 0"]
    expect session.discard("corrector", 2000, 1000) == ["ERR bad_line"]
    for device in ["r1 tablet", "r1 sensor"] {
      expect session.assign(device, 0, 1000, "ann 100") == ["ERR bad_line"]
    }

    zero = Moment.from_ms(session.zero)
    expect since.log_lines().count(line => line.contains("correction on")) == 2
    expect since.was_logged("from {zero} until {zero + 10m}: discarded")
    expect since.was_logged("from {zero} until {zero + 1s}: assigned to ann at 102.50")
  })
}

test "a rack that has had 1,000 corrections refuses a new one, which changes nothing" {
  with_coaches(session => {
    discards = List.filled_by(1000, n => "DISCARD r1 {session.span(0, 600_000 - n)}")
    expect session.ask("corrector", discards.join("\n")) == List.filled(1000, "OK 0")
    expect session.assign("corrector", 0, 2000, "ann 100") == ["ERR full"]
    expect session.discard("corrector", 0, 600_001) == ["ERR too_long"]
    expect session.discard("corrector", 0, 2000, "r2") == ["OK 0"]
    session.lift(1000, 2000, "0.8")
    expect session.wait_for_reports() == []
  })
}

test "an unfinished set that's corrected is never reported, and its successor waits its turn" {
  with_coaches(session => {
    session.stay(now - 10_000, now, "bob 140")
    session.lift(now - 4000, now - 3000, "0.8")
    session.lift(now - 1000, now, "0.7")
    expect session.heard("bob's").size == 2
    expect session.assign("corrector", now - 4000, now, "ann 100") == ["OK 2"]
    wait(5s)
    expect session.heard("ann's") == [
      "REP {ann} start={now - 4000} end={now - 3000} speed=0.800 number=1",
      "REP {ann} start={now - 1000} end={now} speed=0.700 number=2",
    ]

    send_sigterm()
    expect session.heard("ann's") == [
      "SET {ann} start={now - 4000} end={now} reps=2 best=0.800 mean=0.750 last=0.700 revised=false turn={now - 4000}",
      "BYE shutdown",
    ]
    expect session.heard("bob's") == ["VOID {bob} start={now - 4000} end={now}", "BYE shutdown"]
  })
}

test "a repetition is refused if it's too long to correct, and a discarded one keeps its time" {
  with_coaches(session => {
    open_rack("r2")
    cases = [
      ("r1", 60_000, 660_001, "ERR too_long"),
      ("r1", 61_000, 62_000, "OK"),
      ("r1", 60_000, 660_001, "ERR too_long"),
      ("r1", 60_000, now + 100_000, "ERR future"),
      ("r1", now - 3_700_000, 62_000, "ERR too_old"),
      ("r2", 60_000, 660_000, "OK"),
    ]
    for (rack, start, end, reply) in cases {
      expect session.send_rep(start, end, "0.1", rack) == [reply]
    }

    expect session.discard("corrector", 60_000, 660_000, "r2")[0] == "OK 1"
    expect session.send_rep(61_000, 62_000, "0.8", "r2") == ["ERR overlap"]
  })
}

test "however two corrections, a sensor and a tablet race, one athlete ends up with a repetition" {
  with_session(session => {
    open_coach("kim", ["FOLLOW ann reps", "FOLLOW bob reps", "FOLLOW cy reps"])
    for coach in ["for bob", "for cy"] { open_coach(coach, []) }
    since = checkpoint()
    simulate(only: [], () => {
      _ = tasks.all(
        () => session.lift(0, 1000, "0.5"),
        () => session.stay(0, 5000),
        () => expect session.assign("for bob", 0, 1000, "bob 100")[0].starts_with("OK "),
        () => expect session.assign("for cy", 0, 1000, "cy 100")[0].starts_with("OK "),
      )
    })

    var owners = List<Text>()
    for line in session.heard("kim") {
      [kind, athlete, ..] = line.words().list() else panic("not a notice")
      if kind == "VOID" { expect owners.pop() == athlete } else { owners.push(athlete) }
    }

    last = since.log_lines().filter(line => line.contains("correction on"))[1]
    expect owners == [if last.contains("bob") { "athlete=bob" } else { "athlete=cy" }]
  })
}
