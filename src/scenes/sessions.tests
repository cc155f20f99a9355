// Scenes of one athlete's session, as her coach sees it.
import server/scenarios { checkpoint, send_sigterm, wait }
import ./steps {
  Session, ann, bob, follow_everything, now, open_coach, open_rack, seen_ann, unassigned, with_rest,
  with_session,
}

with scenarios

test "a slow repetition after a pause of exactly the rest stays in its set, and brings a warning" {
  with_session(session => {
    follow_everything("kim")
    session.stay(0, 60_000)
    session.lift(1000, 2000, "0.5")
    session.lift(17_000, 21_000, "0.2")
    session.lift(36_001, 37_000, "0.45")
    wait(18s)
    expect session.heard("kim") == [
      "REP {ann} start=1000 end=2000 speed=0.500 number=1",
      "REP {ann} start=17000 end=21000 speed=0.200 number=2",
      "DROP {ann} start=17000 end=21000 speed=0.200 best=0.500 percent=60",
      "REP {ann} start=36001 end=37000 speed=0.450 number=1",
      "SET {ann} start=1000 end=21000 reps=2 best=0.500 mean=0.350 last=0.200 revised=false turn=0",
      "SET {ann} start=36001 end=37000 reps=1 best=0.450 mean=0.450 last=0.450 revised=false turn=0",
    ]
  })
}

test "a set goes on across a second step-in, and its drop is noticed" {
  with_session(session => {
    follow_everything("kim")
    session.stay(0, 5000)
    session.stay(5500, 20_000)
    session.lift(1000, 2000, "0.8")
    session.lift(3000, 4000, "0.78")
    session.lift(4500, 6000, "0.75")
    session.lift(7000, 8000, "0.7")
    session.lift(10_000, 11_000, "0.6")
    wait(18s)
    expect session.heard("kim") == [
      "REP {ann} start=1000 end=2000 speed=0.800 number=1",
      "REP {ann} start=3000 end=4000 speed=0.780 number=2",
      "REP {ann} start=7000 end=8000 speed=0.700 number=3",
      "REP {ann} start=10000 end=11000 speed=0.600 number=4",
      "DROP {ann} start=10000 end=11000 speed=0.600 best=0.800 percent=25",
      "UNASSIGNED rack=r1 start=4500 end=6000 speed=0.750 reason=partial seen=ann seen_load=100.00",
      "SET {ann} start=1000 end=11000 reps=4 best=0.800 mean=0.720 last=0.600 revised=false turn=0",
    ]
  })
}

test "a second step-in doesn't finish a set early" {
  with_session(session => {
    open_coach("kim", ["FOLLOW ann sets drop=20%"])
    session.stay(0, 5000)
    session.lift(1000, 2000, "0.8")
    session.lift(3000, 4000, "0.78")
    wait(1s)
    session.stay(5500, 20_000)
    wait(5s)
    session.lift(4500, 6000, "0.75")
    session.lift(7000, 8000, "0.7")
    session.lift(10_000, 11_000, "0.6")
    wait(18s)
    expect session.heard("kim") == [
      "DROP {ann} start=10000 end=11000 speed=0.600 best=0.800 percent=25",
      "SET {ann} start=1000 end=11000 reps=4 best=0.800 mean=0.720 last=0.600 revised=false turn=0",
    ]
  })
}

test "a late repetition joins two finished sets that had different turns" {
  with_session(session => {
    follow_everything("kim")
    session.stay(0, 5000)
    session.stay(5500, 40_000)
    session.lift(1000, 2000, "0.8")
    session.lift(25_000, 26_000, "0.6")
    wait(18s)
    session.lift(12_000, 13_000, "0.7")
    wait(18s)
    expect session.heard("kim") == [
      "REP {ann} start=1000 end=2000 speed=0.800 number=1",
      "REP {ann} start=25000 end=26000 speed=0.600 number=1",
      "SET {ann} start=1000 end=2000 reps=1 best=0.800 mean=0.800 last=0.800 revised=false turn=0",
      "SET {ann} start=25000 end=26000 reps=1 best=0.600 mean=0.600 last=0.600 revised=false turn=5500",
      "REP {ann} start=12000 end=13000 speed=0.700 number=2",
      "DROP {ann} start=25000 end=26000 speed=0.600 best=0.800 percent=25",
      "SET {ann} start=1000 end=26000 reps=3 best=0.800 mean=0.700 last=0.600 revised=true turn=0",
    ]
  })
}

test "a set still ends where someone else stepped in, or its athlete stepped in elsewhere" {
  (from, until, who, rack) = each((5000, 5500, "bob 100", "r1"), (5200, 5300, "ann 100", "r2"))
  with_session(session => {
    _ = open_rack("r2")
    open_coach("kim", ["FOLLOW ann sets drop=20%", "UNASSIGNED on"])
    session.stay(0, 5000)
    session.stay(5500, 20_000)
    session.stay(from, until, who, rack)
    session.lift(1000, 2000, "0.8")
    session.lift(3000, 4000, "0.78")
    session.lift(7000, 8000, "0.7")
    session.lift(10_000, 11_000, "0.6")
    wait(18s)
    expect session.heard("kim") == [
      "SET {ann} start=1000 end=4000 reps=2 best=0.800 mean=0.790 last=0.780 revised=false turn=0",
      "SET {ann} start=7000 end=11000 reps=2 best=0.700 mean=0.650 last=0.600 revised=false turn=5500",
    ]
  })
}

test "a coach who follows in mid-set is warned once, and one who follows after it isn't" {
  with_session(session => {
    session.stay(0, 60_000)
    session.lift(1000, 2000, "0.8")
    session.lift(4000, 5000, "0.6")
    session.lift(7000, 8000, "0.62")
    open_coach("kim", [])
    expect session.ask("kim", "FOLLOW ann drop=20%")
      == ["OK", "DROP {ann} start=4000 end=5000 speed=0.600 best=0.800 percent=25"]
    expect session.ask("kim", "FOLLOW ann sets drop=20%") == ["OK"]

    session.lift(10_000, 11_000, "0.4")
    wait(18s)
    expect session.heard("kim") == [
      "SET {ann} start=1000 end=11000 reps=4 best=0.800 mean=0.605 last=0.400 revised=false turn=0",
    ]
    open_coach("lee", [])
    expect session.ask("lee", "FOLLOW ann drop=20%") == ["OK"]
  })
}

test "a coach who lowers their threshold is warned, and nobody else is" {
  with_session(session => {
    for coach in ["kim", "lee"] { open_coach(coach, ["FOLLOW ann drop=40%"]) }
    session.stay(0, 60_000)
    session.lift(1000, 2000, "0.8")
    session.lift(4000, 5000, "0.6")
    expect session.ask("kim", "FOLLOW ann drop=0.15")
      == ["OK", "DROP {ann} start=4000 end=5000 speed=0.600 best=0.800 percent=25"]
    expect session.heard("lee") == []

    session.lift(7000, 8000, "0.4")
    expect session.heard("lee")
      == ["DROP {ann} start=7000 end=8000 speed=0.400 best=0.800 percent=50"]
    expect session.heard("kim") == []
  })
}

// Two of the falls are 30% once they're rounded down.
test "a warning in mid-set names the deepest fall in the threshold's own measure" {
  with_session(session => {
    session.stay(0, 60_000)
    for n, speed in ["0.5", "0.35", "0.346", "2", "1.5"] {
      session.lift(2000 * n, 2000 * n + 1000, speed)
    }

    open_coach("kim", [])
    expect session.ask("kim", "FOLLOW ann drop=20%")
      == ["OK", "DROP {ann} start=4000 end=5000 speed=0.346 best=0.500 percent=30"]
    expect session.ask("kim", "FOLLOW ann drop=0.1")
      == ["OK", "DROP {ann} start=8000 end=9000 speed=1.500 best=2.000 percent=25"]
    expect session.ask("kim", "FOLLOW ann drop=31%") == ["OK"]
  })
}

// Both falls are 20% once they're rounded down, and the deepest in m/s is only 15%.
test "a late repetition's warning names the deepest fall in percent" {
  with_rest(1s, session => {
    open_coach("kim", ["FOLLOW ann drop=20%"])
    session.stay(20_000, 40_000)
    for n, speed in ["0.399", "0.396", "0.8", "0.68"] {
      session.lift(22_000 + 1000 * n, 22_500 + 1000 * n, speed)
    }

    expect session.heard("kim") == []
    session.lift(21_000, 21_500, "0.5")
    expect session.heard("kim")
      == ["DROP {ann} start=23000 end=23500 speed=0.396 best=0.500 percent=20"]
  })
}

// The last repetition is so slow that its set is reported while it's being lifted.
test "a coach who came after a set was reported is warned if the set goes on" {
  with_session(session => {
    open_coach("kim", ["FOLLOW ann drop=20%"])
    session.stay(0, 60_000)
    session.lift(1000, 2000, "0.8")
    session.lift(4000, 5000, "0.6")
    expect session.heard("kim").size == 1
    wait(18s)
    open_coach("lee", ["FOLLOW ann drop=20%"])
    session.lift(20_000, 24_000, "0.2")
    expect session.heard("lee")
      == ["DROP {ann} start=20000 end=24000 speed=0.200 best=0.800 percent=75"]
    expect session.heard("kim") == []
  })
}

test "a shutdown first reports the unfinished set, and the repetition that's waiting" {
  with_session(session => {
    follow_everything("kim")
    session.stay(0, 10_000)
    session.lift(1000, 2000, "0.8")
    session.lift(4000, 5000, "0.7")
    session.lift(11_000, 12_000, "0.6")
    send_sigterm()
    expect session.heard("kim") == [
      "REP {ann} start=1000 end=2000 speed=0.800 number=1",
      "REP {ann} start=4000 end=5000 speed=0.700 number=2",
      "UNASSIGNED rack=r1 start=11000 end=12000 speed=0.600 reason=nobody seen=ann seen_load=100.00",
      "SET {ann} start=1000 end=5000 reps=2 best=0.800 mean=0.750 last=0.700 revised=false turn=0",
      "BYE shutdown",
    ]
  })
}

// ## Corrections

fn with_coaches(scenario: fn(Session)) {
  with_session(session => {
    open_coach("ann's", ["FOLLOW ann reps sets drop=20%"])
    open_coach("bob's", ["FOLLOW bob reps sets drop=20%"])
    open_coach("corrector", ["UNASSIGNED on"])
    scenario(session)
  })
}

// Waits until everything has been reported, has each coach read it, and returns what Ann's heard.
fn Session.wait_for_reports(self) -> List<Text> {
  wait(18s)
  for coach in ["bob's", "corrector"] { _ = @heard(coach) }
  @heard("ann's")
}

test "a coach credits unassigned repetitions, and doing so again sends nothing" {
  with_coaches(session => {
    session.lift(1000, 2000, "0.8")
    session.lift(4000, 5000, "0.7")
    session.lift(7000, 8000, "0.6")
    expect session.wait_for_reports() == []
    expect session.assign("corrector", 1000, 8000, "ann 100") == [
      "OK 3",
      "SETTLED rack=r1 start=1000 end=2000",
      "SETTLED rack=r1 start=4000 end=5000",
      "SETTLED rack=r1 start=7000 end=8000",
    ]
    expect session.heard("ann's") == [
      "REP {ann} start=1000 end=2000 speed=0.800 number=1",
      "REP {ann} start=4000 end=5000 speed=0.700 number=2",
      "REP {ann} start=7000 end=8000 speed=0.600 number=3",
      "DROP {ann} start=7000 end=8000 speed=0.600 best=0.800 percent=25",
      "SET {ann} start=1000 end=8000 reps=3 best=0.800 mean=0.700 last=0.600 revised=false turn=1000",
    ]
    expect session.assign("corrector", 1000, 8000, "ann 100") == ["OK 3"]
    wait(18s)
    for coach in ["ann's", "bob's", "corrector"] { expect session.heard(coach) == [] }
  })
}

fn Session.lift_two_pairs(self) {
  @stay(0, 30_000)
  @lift(1000, 2000, "0.8")
  @lift(4000, 5000, "0.78")
  @lift(12_000, 13_000, "0.5")
  @lift(15_000, 16_000, "0.48")
  expect @wait_for_reports().count(line => line.starts_with("DROP ")) == 1
}

test "a coach gives the end of a set to another athlete" {
  with_coaches(session => {
    session.lift_two_pairs()
    expect session.assign("corrector", 10_000, 16_000, "bob 140") == ["OK 2"]
    expect session.heard("ann's") == [
      "VOID {ann} start=1000 end=16000",
      "REP {ann} start=1000 end=2000 speed=0.800 number=1",
      "REP {ann} start=4000 end=5000 speed=0.780 number=2",
      "SET {ann} start=1000 end=5000 reps=2 best=0.800 mean=0.790 last=0.780 revised=false turn=0",
    ]
    expect session.heard("bob's") == [
      "REP {bob} start=12000 end=13000 speed=0.500 number=1",
      "REP {bob} start=15000 end=16000 speed=0.480 number=2",
      "SET {bob} start=12000 end=16000 reps=2 best=0.500 mean=0.490 last=0.480 revised=false turn=10000",
    ]
  })
}

test "a correction leaves a repetition that it doesn't wholly cover, and its reply comes first" {
  with_coaches(session => {
    session.lift_two_pairs()
    expect session.assign("ann's", 10_000, 15_999, "bob 140") == [
      "OK 1",
      "VOID {ann} start=1000 end=16000",
      "REP {ann} start=1000 end=2000 speed=0.800 number=1",
      "REP {ann} start=4000 end=5000 speed=0.780 number=2",
      "REP {ann} start=15000 end=16000 speed=0.480 number=3",
      "DROP {ann} start=15000 end=16000 speed=0.480 best=0.800 percent=40",
      "SET {ann} start=1000 end=16000 reps=3 best=0.800 mean=0.687 last=0.480 revised=false turn=0",
    ]
  })
}

test "a discarded repetition stops being the set's best, until it's assigned again" {
  with_coaches(session => {
    session.stay(0, 30_000)
    session.lift(1000, 1500, "1.2")
    session.lift(4000, 5000, "0.8")
    session.lift(7000, 8000, "0.75")
    _ = session.wait_for_reports()
    expect session.discard("corrector", 1000, 1500)
      == ["OK 1", "UNASSIGNED rack=r1 start=1000 end=1500 speed=1.200 reason=discarded"]
    expect session.heard("ann's") == [
      "VOID {ann} start=1000 end=8000",
      "REP {ann} start=4000 end=5000 speed=0.800 number=1",
      "REP {ann} start=7000 end=8000 speed=0.750 number=2",
      "SET {ann} start=4000 end=8000 reps=2 best=0.800 mean=0.775 last=0.750 revised=false turn=0",
    ]

    session.lift(1000, 1500, "1.2")
    session.stay(0, 40_000)
    wait(18s)
    expect session.assign("corrector", 1000, 1500, "ann 100")
      == ["OK 1", "SETTLED rack=r1 start=1000 end=1500"]
    expect session.heard("ann's") == [
      "VOID {ann} start=4000 end=8000",
      "REP {ann} start=1000 end=1500 speed=1.200 number=1",
      "REP {ann} start=4000 end=5000 speed=0.800 number=2",
      "DROP {ann} start=4000 end=5000 speed=0.800 best=1.200 percent=33",
      "REP {ann} start=7000 end=8000 speed=0.750 number=3",
      "SET {ann} start=1000 end=8000 reps=3 best=1.200 mean=0.917 last=0.750 revised=false turn=0",
    ]
  })
}

test "correcting the load of a middle repetition leaves three sets" {
  with_coaches(session => {
    session.stay(0, 60_000)
    session.lift(1000, 2000, "0.8")
    session.lift(12_000, 13_000, "0.7")
    session.lift(23_000, 24_000, "0.6")
    _ = session.wait_for_reports()
    expect session.assign("corrector", 12_000, 13_000, "ann 102.5") == ["OK 1"]
    heavier = "athlete=ann rack=r1 load=102.50"
    expect session.heard("ann's") == [
      "VOID {ann} start=1000 end=24000",
      "REP {ann} start=1000 end=2000 speed=0.800 number=1",
      "REP {heavier} start=12000 end=13000 speed=0.700 number=1",
      "REP {ann} start=23000 end=24000 speed=0.600 number=1",
      "SET {ann} start=1000 end=2000 reps=1 best=0.800 mean=0.800 last=0.800 revised=false turn=0",
      "SET {heavier} start=12000 end=13000 reps=1 best=0.700 mean=0.700 last=0.700 revised=false turn=12000",
      "SET {ann} start=23000 end=24000 reps=1 best=0.600 mean=0.600 last=0.600 revised=false turn=0",
    ]
  })
}

test "an assignment joins two sets that a wrong step-in had parted" {
  with_coaches(session => {
    session.stay(0, 5000)
    session.stay(5500, 20_000)
    session.stay(5000, 5500, "bob 100")
    session.lift(1000, 2000, "0.8")
    session.lift(3000, 4000, "0.78")
    session.lift(7000, 8000, "0.7")
    session.lift(10_000, 11_000, "0.6")
    _ = session.wait_for_reports()
    expect session.assign("corrector", 7000, 11_000, "ann 100") == ["OK 2"]
    expect session.heard("ann's") == [
      "VOID {ann} start=1000 end=4000",
      "VOID {ann} start=7000 end=11000",
      "REP {ann} start=1000 end=2000 speed=0.800 number=1",
      "REP {ann} start=3000 end=4000 speed=0.780 number=2",
      "REP {ann} start=7000 end=8000 speed=0.700 number=3",
      "REP {ann} start=10000 end=11000 speed=0.600 number=4",
      "DROP {ann} start=10000 end=11000 speed=0.600 best=0.800 percent=25",
      "SET {ann} start=1000 end=11000 reps=4 best=0.800 mean=0.720 last=0.600 revised=false turn=0",
    ]
    expect session.heard("bob's") == []
  })
}

test "corrections that come before any report decide the repetitions, with nothing to void" {
  with_coaches(session => {
    open_coach("cy's", ["FOLLOW cy reps"])
    expect session.assign("corrector", 0, 20_000, "ann 100") == ["OK 0"]
    expect session.assign("corrector", 10_000, 20_000, "bob 140") == ["OK 0"]
    expect session.discard("corrector", 15_000, 17_000) == ["OK 0"]
    session.stay(0, 30_000, "cy 100")
    for start in [1000, 9500, 12_000, 19_500, 15_000] { session.lift(start, start + 1000, "0.8") }
    wait(500ms)
    expect session.heard("corrector")
      == ["UNASSIGNED rack=r1 start=15000 end=16000 speed=0.800 reason=discarded"]

    wait(18s)
    figures = "best=0.800 mean=0.800 last=0.800 revised=false"
    expect session.heard("ann's") == [
      "REP {ann} start=1000 end=2000 speed=0.800 number=1",
      "REP {ann} start=9500 end=10500 speed=0.800 number=2",
      "SET {ann} start=1000 end=10500 reps=2 {figures} turn=0",
    ]
    expect session.heard("bob's") == [
      "REP {bob} start=12000 end=13000 speed=0.800 number=1",
      "SET {bob} start=12000 end=13000 reps=1 {figures} turn=10000",
    ]
    expect session.heard("cy's")
      == ["REP athlete=cy rack=r1 load=100.00 start=19500 end=20500 speed=0.800 number=1"]
  })
}

test "a correction that's out of bounds is refused, and only one that's accepted is logged" {
  with_coaches(session => {
    since = checkpoint()
    expect session.discard("corrector", now, now + 60_000) == ["ERR future"]
    expect session.discard("corrector", now - 3_660_000, now - 3_600_000) == ["ERR too_old"]
    expect session.discard("corrector", 0, 600_001) == ["ERR too_long"]
    expect session.discard("corrector", 0, 600_000) == ["OK 0"]
    expect session.assign("ann's", 0, 1000, "ann 102.5") == ["OK 0"]
    expect session.discard("corrector", 2000, 1000) == ["ERR bad_line"]
    for device in ["r1 tablet", "r1 sensor"] {
      expect session.assign(device, 0, 1000, "ann 100") == ["ERR bad_line"]
    }

    zero = Moment.from_ms(session.zero)
    expect since.log_lines().count(line => line.contains("correction on")) == 2
    expect since.was_logged("from {zero} until {zero + 10m}: discarded")
    expect since.was_logged("from {zero} until {zero + 1s}: assigned to ann at 102.50")
  })
}

test "a rack that has had 1,000 corrections refuses a new one, which changes nothing" {
  with_coaches(session => {
    discards = List.filled_by(1000, n => "DISCARD r1 {session.span(0, 600_000 - n)}")
    expect session.ask("corrector", discards.join("\n")) == List.filled(1000, "OK 0")
    expect session.assign("corrector", 0, 2000, "ann 100") == ["ERR full"]
    expect session.discard("corrector", 0, 600_001) == ["ERR too_long"]
    expect session.discard("corrector", 0, 2000, "r2") == ["OK 0"]
    session.lift(1000, 2000, "0.8")
    expect session.wait_for_reports() == []
  })
}

test "an unfinished set that's corrected is never reported, and its successor waits its turn" {
  with_coaches(session => {
    session.stay(now - 10_000, now, "bob 140")
    session.lift(now - 4000, now - 3000, "0.8")
    session.lift(now - 1000, now, "0.7")
    expect session.heard("bob's").size == 2
    expect session.assign("corrector", now - 4000, now, "ann 100") == ["OK 2"]
    wait(5s)
    expect session.heard("ann's") == [
      "REP {ann} start={now - 4000} end={now - 3000} speed=0.800 number=1",
      "REP {ann} start={now - 1000} end={now} speed=0.700 number=2",
    ]

    send_sigterm()
    expect session.heard("ann's") == [
      "SET {ann} start={now - 4000} end={now} reps=2 best=0.800 mean=0.750 last=0.700 revised=false turn={now - 4000}",
      "BYE shutdown",
    ]
    expect session.heard("bob's") == ["VOID {bob} start={now - 4000} end={now}", "BYE shutdown"]
  })
}

// ## Hints

fn with_squad_coach(scenario: fn(Session)) {
  with_session(session => {
    open_coach("squad", ["FOLLOW ann reps sets", "FOLLOW bob reps sets", "UNASSIGNED on"])
    scenario(session)
  })
}

test "a hint says who was last seen, and credits nobody until a coach assigns the repetition" {
  with_squad_coach(session => {
    session.stay(0, 10_000)
    session.lift(12_000, 13_000, "0.8")
    wait(20s)
    expect session.heard("squad") == [
      "UNASSIGNED rack=r1 start=12000 end=13000 speed=0.800 reason=nobody seen=ann seen_load=100.00",
    ]
    expect session.assign("squad", 12_000, 13_000, "ann 100") == [
      "OK 1",
      "REP {ann} start=12000 end=13000 speed=0.800 number=1",
      "SET {ann} start=12000 end=13000 reps=1 best=0.800 mean=0.800 last=0.800 revised=false turn=12000",
    ]
  })
}

test "a hint names an athlete only to the coaches who follow them when it's sent" {
  with_squad_coach(session => {
    open_coach("stranger", ["UNASSIGNED on"])
    open_coach("only bob", ["FOLLOW bob reps", "UNASSIGNED on"])
    for coach in ["joining", "leaving"] { open_coach(coach, ["UNASSIGNED on"]) }
    open_coach("uninterested", ["FOLLOW ann reps sets"])
    expect session.ask("leaving", "FOLLOW ann sets") == ["OK"]
    session.stay(0, 4000, "bob 140")
    session.stay(5000, 10_000)
    session.lift(12_000, 13_000, "0.8")
    expect session.ask("joining", "FOLLOW ann drop=20%") == ["OK"]
    expect session.ask("leaving", "UNFOLLOW ann") == ["OK"]
    wait(2500ms)
    for coach in ["squad", "joining"] {
      expect session.heard(coach) == [unassigned(12_000, "nobody {seen_ann}")]
    }

    for coach in ["stranger", "only bob", "leaving"] {
      expect session.heard(coach) == [unassigned(12_000, "nobody")]
    }

    expect session.heard("uninterested") == []
  })
}

test "a repetition that outlasts a stay has the hint of whoever was there as it began" {
  with_squad_coach(session => {
    session.stay(0, 20_000)
    session.stay(20_000, 30_000, "bob 142.5")
    expect session.lift_and_listen("squad", 19_500) == [unassigned(19_500, "partial {seen_ann}")]
    expect session.lift_and_listen("squad", 29_500)
      == [unassigned(29_500, "partial seen=bob seen_load=142.50")]
  })
}

test "a step-in on another rack, or after the repetition began, gives no hint" {
  with_squad_coach(session => {
    _ = open_rack("r2")
    session.stay(0, 10_000, rack: "r2")
    session.stay(1500, 9000, "bob 100")
    expect session.lift_and_listen("squad", 1000) == [unassigned(1000, "partial")]
  })
}

test "a step-in gives a hint for exactly ten minutes" {
  with_squad_coach(session => {
    session.stay(0, 10_000)
    expect session.lift_and_listen("squad", 600_000) == [unassigned(600_000, "nobody {seen_ann}")]
  })

  with_squad_coach(session => {
    session.stay(0, 10_000)
    session.lift(600_001, 601_000, "0.8")
    wait(2500ms)
    expect session.heard("squad")
      == ["UNASSIGNED rack=r1 start=600001 end=601000 speed=0.800 reason=nobody"]
  })
}

test "a contested repetition has a hint only if one athlete stepped in last" {
  (from, ending) = each((0, "contested"), (5000, "contested seen=bob seen_load=100.00"))
  with_squad_coach(session => {
    session.stay(0, 30_000)
    session.stay(from, 30_000, "bob 100")
    expect session.lift_and_listen("squad", 5000) == [unassigned(5000, ending)]
  })
}

test "a hint goes by the stays that came before its line, and a later one sends nothing" {
  with_squad_coach(session => {
    session.lift(12_000, 13_000, "0.8")
    wait(500ms)
    session.stay(0, 10_000)
    wait(2s)
    expect session.heard("squad") == [unassigned(12_000, "nobody {seen_ann}")]
    session.stay(11_000, 11_500, "bob 100")
    wait(20s)
    expect session.heard("squad") == []
  })
}

test "an assignment isn't a step-in, and a discarded repetition has no hint" {
  with_squad_coach(session => {
    session.stay(0, 10_000)
    expect session.assign("squad", 11_000, 11_500, "bob 140") == ["OK 0"]
    expect session.lift_and_listen("squad", 12_000) == [unassigned(12_000, "nobody {seen_ann}")]
    expect session.discard("squad", 12_000, 13_000) == ["OK 1", unassigned(12_000, "discarded")]
  })
}

test "a shutdown's last reports have hints, and the log has none" {
  with_squad_coach(session => {
    since = checkpoint()
    session.stay(0, 10_000)
    session.lift(12_000, 13_000, "0.8")
    send_sigterm()
    expect session.heard("squad") == [unassigned(12_000, "nobody {seen_ann}"), "BYE shutdown"]
    logged = "unassigned on r1 at {Moment.from_ms(session.zero + 12_000)}: nobody"
    expect since.log_lines().count(line => line.ends_with(logged)) == 1
  })
}

// ## Withdrawing an unassigned repetition

const settled = "SETTLED rack=r1 start=12000 end=13000"

// Ann's stay has ended before the repetition. Each coach is named for what they ask for.
fn with_stray_rep(scenario: fn(Session)) {
  with_session(session => {
    open_coach("unassigned", ["UNASSIGNED on"])
    open_coach("unassigned+sets", ["UNASSIGNED on", "FOLLOW ann sets"])
    open_coach("unassigned+reps", ["UNASSIGNED on", "FOLLOW ann reps"])
    open_coach("sets", ["FOLLOW ann sets"])
    session.stay(0, 10_000)
    session.lift(12_000, 13_000, "0.8")
    scenario(session)
  })
}

test "an unassigned repetition is withdrawn when a stay or an assignment credits it" {
  with_stray_rep(session => {
    wait(2500ms)
    expect session.heard("unassigned") == [unassigned(12_000, "nobody")]
    for coach in ["unassigned+sets", "unassigned+reps"] {
      expect session.heard(coach) == [unassigned(12_000, "nobody {seen_ann}")]
    }

    session.stay(0, 14_000)
    for coach in ["unassigned", "unassigned+sets"] { expect session.heard(coach) == [settled] }
    expect session.heard("unassigned+reps")
      == ["REP {ann} start=12000 end=13000 speed=0.800 number=1"]

    (void, discarded) = ("VOID {ann} start=12000 end=13000", unassigned(12_000, "discarded"))
    expect session.discard("unassigned+reps", 12_000, 13_000) == ["OK 1", void, discarded]
    expect session.heard("unassigned") == [discarded]
    expect session.heard("unassigned+sets") == [void, discarded]

    expect session.assign("unassigned+reps", 12_000, 13_000, "bob 100") == ["OK 1", settled]
    for coach in ["unassigned", "unassigned+sets"] { expect session.heard(coach) == [settled] }
    expect session.assign("unassigned+reps", 12_000, 13_000, "cat 100") == ["OK 1"]
    wait(18s)
    for coach in ["unassigned", "unassigned+sets", "unassigned+reps"] {
      expect session.heard(coach) == []
    }

    expect session.heard("sets") == [void]
  })
}

test "a repetition that's credited before it's reported brings nothing to withdraw" {
  is_assigned = each(false, true)
  with_stray_rep(session => {
    wait(500ms)
    if is_assigned {
      expect session.assign("unassigned", 12_000, 13_000, "ann 100") == ["OK 1"]
    } else {
      session.stay(0, 14_000)
    }

    wait(18s)
    expect session.heard("unassigned") == []
    expect session.heard("unassigned+sets").map(line => copy line.cut(' ').0) == ["SET"]
    expect session.heard("unassigned+reps")
      == ["REP {ann} start=12000 end=13000 speed=0.800 number=1"]
  })
}

test "a withdrawal comes where the repetition's own line would have, and isn't logged" {
  with_stray_rep(session => {
    session.lift(8000, 9000, "1")
    wait(2500ms)
    open_coach("unassigned+sets+drop", ["UNASSIGNED on", "FOLLOW ann sets drop=20%"])
    since = checkpoint()
    expect session.assign("unassigned+sets+drop", 12_000, 13_000, "ann 100") == [
      "OK 1",
      "VOID {ann} start=8000 end=9000",
      settled,
      "DROP {ann} start=12000 end=13000 speed=0.800 best=1.000 percent=20",
      "SET {ann} start=8000 end=13000 reps=2 best=1.000 mean=0.900 last=0.800 revised=false turn=0",
    ]
    expect since.log_lines().size == 1
  })
}

// ## Stays that cover a repetition together

test "a repetition across an athlete's own step-in is hers, and the drop after it is noticed" {
  stays = each([(0, 1600), (1400, 9000)][..], [(0, 1300), (1300, 1700), (1700, 9000)][..])
  with_session(session => {
    follow_everything("kim")
    for (from, until) in stays { session.stay(from, until) }
    session.lift(1000, 2000, "0.8")
    session.lift(4000, 5000, "0.6")
    wait(18s)
    expect session.heard("kim") == [
      "REP {ann} start=1000 end=2000 speed=0.800 number=1",
      "REP {ann} start=4000 end=5000 speed=0.600 number=2",
      "DROP {ann} start=4000 end=5000 speed=0.600 best=0.800 percent=25",
      "SET {ann} start=1000 end=5000 reps=2 best=0.800 mean=0.700 last=0.600 revised=false turn=0",
    ]
  })
}

test "stays don't cover a repetition together across a gap, a new load or another step-in" {
  cases: List<(List<(Int, Int, Text, Text)>, Text)> = [
    ([(0, 1500, "ann 100", "r1"), (1501, 9000, "ann 100", "r1")], "partial"),
    ([(0, 1600, "ann 100", "r1"), (1400, 9000, "ann 110", "r1")], "partial"),
    (
      [(0, 1600, "ann 100", "r1"), (1400, 9000, "ann 100", "r1"), (500, 600, "ann 100", "r2")],
      "elsewhere",
    ),
    (
      [(0, 1600, "ann 100", "r1"), (1400, 9000, "ann 100", "r1"), (200, 300, "bob 100", "r1")],
      "contested",
    ),
  ]
  (stays, reason) = cases[each(0..4)]
  with_session(session => {
    _ = open_rack("r2")
    open_coach("unassigned", ["UNASSIGNED on"])
    for (from, until, who, rack) in stays { session.stay(from, until, who, rack) }
    expect session.lift_and_listen("unassigned", 1000) == [unassigned(1000, reason)]
  })
}

test "a stay that closes the last gap settles a repetition" {
  with_session(session => {
    open_coach("unassigned", ["UNASSIGNED on"])
    session.stay(0, 1500)
    session.stay(1501, 9000)
    expect session.lift_and_listen("unassigned", 1000) == [unassigned(1000, "partial")]
    session.stay(0, 1501)
    expect session.heard("unassigned") == ["SETTLED rack=r1 start=1000 end=2000"]
  })
}

// ## False repetitions

test "a repetition is refused if it's too long to correct, and a discarded one keeps its time" {
  with_coaches(session => {
    _ = open_rack("r2")
    cases = [
      ("r1", 60_000, 660_001, "ERR too_long"),
      ("r1", 61_000, 62_000, "OK"),
      ("r1", 60_000, 660_001, "ERR too_long"),
      ("r1", 60_000, now + 100_000, "ERR future"),
      ("r1", now - 3_700_000, 62_000, "ERR too_old"),
      ("r2", 60_000, 660_000, "OK"),
    ]
    for (rack, start, end, reply) in cases {
      expect session.send_rep(start, end, "0.1", rack) == [reply]
    }

    expect session.discard("corrector", 60_000, 660_000, "r2")[0] == "OK 1"
    expect session.send_rep(61_000, 62_000, "0.8", "r2") == ["ERR overlap"]
  })
}
