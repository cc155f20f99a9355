import random
import ./drops { Threshold }
import ./lifting { Load, Speed }
import ./samples { assignment, at, discard, rep_at, stay_of }
import ./timer

// Describes each event in a few words, with the second at which its repetition began.
fn brief(news: [Event]) -> List<Text> {
  news.map(event => match event {
    :credited(credit, _) => "{credit.turn.athlete} {credit.rep.start.seconds()}"
    :finished(set) => {
      kind = if set.is_revised { "revised" } else { "set" }
      "{kind} {set.turn.athlete} {set.turn.load.units / 100}x{set.count} {set.start.seconds()}"
    }
    :voided(set) => "void {set.turn.athlete} {set.start.seconds()}-{set.end.seconds()}"
    :unassigned(_, rep, doubt, _) => "{doubt.name} {rep.start.seconds()}"
  })
}

fn Gym.lift(edit self, start: Int, now: Int) -> List<Text> {
  brief(@record_rep("r1", rep_at(start, start + 2), at(now)))
}

fn Gym.report(edit self, stay: Stay) -> List<Text> { brief(@record_stay(stay, stay.until)) }

fn Gym.tick(edit self, now: Int) -> List<Text> { brief(timer.tick(edit self, at(now))) }

test "a repetition waits until the tablet has vouched for all of it" {
  var gym = Gym(15s)
  expect gym.report(stay_of("ann", 0, 10)) == []
  expect gym.lift(10, now: 12) == []
  expect gym.report(stay_of("ann", 0, 11)) == []
  expect gym.report(stay_of("ann", 0, 12)) == ["ann 10"]
  expect gym.tick(14) == []
}

test "a late reading goes to the earlier athlete" {
  var gym = Gym(15s)
  _ = gym.report(stay_of("ann", 0, 20))
  _ = gym.report(stay_of("bob", 20, 600))
  expect gym.lift(590, now: 600) == ["bob 590"]
  expect gym.lift(10, now: 600) == ["ann 10"]
}

test "a silent tablet leaves repetitions unassigned, until it says who was there" {
  var gym = Gym(15s)
  _ = gym.report(stay_of("ann", 0, 10))
  expect gym.lift(24, now: 26) + gym.lift(20, now: 26) == []
  expect gym.tick(27) == []
  expect gym.tick(28) == ["nobody 20", "nobody 24"]
  expect gym.tick(29) == []
  expect gym.report(stay_of("bob", 15, 30)) == ["bob 20", "bob 24"]
}

test "a repetition across a handover is unassigned" {
  var gym = Gym(15s)
  expect gym.lift(9, now: 11) == []
  expect gym.report(stay_of("ann", 0, 10)) + gym.report(stay_of("bob", 10, 12)) == []
  expect gym.tick(13) == ["partial 9"]
}

test "an athlete who has gone to another rack isn't credited on the old one" {
  var gym = Gym(15s)
  _ = gym.report(stay_of("ann", 5, 6, rack: "r2"))
  _ = gym.report(stay_of("ann", 0, 20))
  expect gym.lift(10, now: 20) + gym.tick(22) == ["elsewhere 10"]
}

test "reports that are sent again change nothing" {
  var gym = Gym(15s)
  _ = gym.report(stay_of("ann", 0, 20))
  expect gym.report(stay_of("ann", 0, 5)) == []
  expect gym.lift(10, now: 20) + gym.lift(10, now: 20) == ["ann 10"]
  expect gym.lift(30, now: 32) + gym.lift(30, now: 33) + gym.tick(34) == ["nobody 30"]
  expect gym.lift(30, now: 35) + gym.tick(40) == ["set ann 100x1 10"]
  expect gym.lift(each(11, 31), now: 40) fails :overlap
}

test "a pause of more than the rest begins a new set" {
  var gym = Gym(15s)
  _ = gym.report(stay_of("ann", 0, 50))
  for start in [0, 17, 35] { _ = gym.lift(start, now: 50) }
  expect gym.tick(66) == []
  expect gym.tick(67) == ["set ann 100x2 0", "set ann 100x1 35"]
  expect gym.tick(99) == []
}

test "a new athlete or a new load ends a set without a rest" {
  var gym = Gym(15s)
  next = each(stay_of("bob", 5, 10), stay_of("ann", 5, 10, load: 80))
  _ = gym.report(stay_of("ann", 0, 5)) + gym.report(next)
  for start in [0, 3, 5] { _ = gym.lift(start, now: 10) }
  expect gym.tick(11) == []
  expect gym.tick(12) == ["set ann 100x2 0"]
  expect gym.tick(27) == ["set {next.turn.athlete} {next.turn.load.units / 100}x1 5"]
}

test "a tablet that still shows Ann doesn't join her sets across a break" {
  var gym = Gym(15s)
  between =
    each(stay_of("bob", 4, 5), stay_of("ann", 4, 5, load: 80), stay_of("ann", 4, 5, rack: "r2"))
  for stay in [stay_of("ann", 0, 20), between, stay_of("ann", 6, 20)] { _ = gym.report(stay) }
  for start in each([1, 7], [7, 1]) { _ = gym.lift(start, now: 20) }
  expect gym.tick(37).sorted() == ["set ann 100x1 1", "set ann 100x1 7"]
}

test "a set goes on if its tablet goes quiet and another begins a turn" {
  var gym = Gym(15s)
  for stay in [stay_of("ann", 0, 3), stay_of("ann", 4, 7)] { _ = gym.report(stay) }
  for start in [1, 5] { _ = gym.lift(start, now: 7) }
  _ = gym.report(stay_of("ann", 0, 11)) + gym.lift(9, now: 11)
  expect gym.tick(28) == ["set ann 100x3 1"]
}

test "a set is finished early by someone else's step-in, even if its athlete has come back" {
  var gym = Gym(15s)
  for stay in [stay_of("ann", 0, 5), stay_of("bob", 5, 6), stay_of("ann", 6, 9)] {
    _ = gym.report(stay)
  }

  expect gym.lift(1, now: 9) + gym.tick(11) == ["ann 1", "set ann 100x1 1"]
}

test "a later report doesn't split a set, even for a repetition that then falls inside it" {
  var gym = Gym(15s)
  _ = gym.report(stay_of("ann", 0, 20)) + gym.lift(1, now: 20) + gym.lift(12, now: 20)
  _ = gym.report(stay_of("bob", 4, 6)) + gym.report(stay_of("ann", 7, 20))
  for start in [4, 8, 15] { _ = gym.lift(start, now: 20) }
  expect gym.tick(37).sorted() == ["contested 4", "set ann 100x4 1"]
}

test "a set ends at a step-in that's reported late, and came during its last repetition" {
  var gym = Gym(15s)
  _ = gym.report(stay_of("ann", 0, 3)) + gym.lift(1, now: 3)
  _ = gym.report(stay_of("bob", 2, 9)) + gym.report(stay_of("ann", 9, 12)) + gym.lift(10, now: 12)
  expect gym.tick(29) == ["set ann 100x1 1", "set ann 100x1 10"]
}

test "a set can outlast its turn, and is kept for as long as a late repetition could join it" {
  var gym = Gym(10m)
  for n in 0..20 {
    start = 600 * n
    _ = gym.report(stay_of("ann", start, start + 2)) + gym.lift(start, now: start + 2)
  }

  expect gym.tick(12_004) == ["set ann 100x20 0"]
  timer.forget(edit gym, at(15_602))
  _ = gym.record_stay(stay_of("ann", 12_000, 12_010), at(15_602))
  expect gym.lift(12_002, now: 15_602) + gym.tick(16_204) == ["ann 12002", "revised ann 100x21 0"]
  timer.forget(edit gym, at(19_201))
  expect gym.racks.is_empty()
}

test "a late repetition revises a finished set, and can join two" {
  var gym = Gym(15s)
  _ = gym.report(stay_of("ann", 0, 50))
  for start in [10, 30] { _ = gym.lift(start, now: 50) }
  expect gym.tick(67) == ["set ann 100x1 10", "set ann 100x1 30"]
  _ = gym.lift(5, now: 70)
  expect gym.tick(87) == ["revised ann 100x2 5"]
  _ = gym.lift(20, now: 90)
  expect gym.tick(107) == ["revised ann 100x4 5"]
}

test "a reading may be an hour late, or two seconds early" {
  var gym = Gym(15s)
  _ = gym.report(stay_of("ann", 0, 3600))
  timer.forget(edit gym, at(7198))
  expect gym.lift(3598, now: 7198) == ["ann 3598"]
  expect gym.lift(3590, now: 7191) fails :too_old
  expect gym.lift(7200, now: 7200) == []
  expect gym.lift(7203, now: 7202) fails :future
}

test "a repetition whose stay came just too late isn't reported as having had none" {
  var gym = Gym(15s)
  expect gym.lift(10, now: 3610) == []
  expect gym.record_stay(stay_of("ann", 0, 20), at(3611)) == []
  expect gym.tick(3612) == ["too_old 10"]
}

test "a stay that's too early, too late or too long is refused" {
  var gym = Gym(15s)
  expect gym.record_stay(stay_of("ann", 0, 13), at(10)) fails :future
  expect gym.record_stay(stay_of("ann", 0, 10), at(7201)) fails :too_old
  expect gym.record_stay(stay_of("ann", 0, 3601), at(3601)) fails :too_long
  expect gym.racks.is_empty() and gym.turns.is_empty()
}

test "forgetting a rival's stay doesn't hand an old repetition to someone else" {
  var gym = Gym(15s)
  _ = gym.report(stay_of("bob", 0, 3600))
  _ = gym.report(stay_of("ann", 0, 3600))
  expect gym.lift(3599, now: 3601) + gym.tick(3603) == ["partial 3599"]
  timer.forget(edit gym, at(7201))
  expect gym.record_stay(stay_of("ann", 3000, 3700), at(7201)) == []
}

test "everything is forgotten in the end, but not before it's reported" {
  var gym = Gym(15s)
  _ = gym.report(stay_of("ann", 0, 10))
  _ = gym.lift(0, now: 30) + gym.lift(20, now: 30)
  timer.forget(edit gym, at(9000))
  expect gym.tick(9000) == ["nobody 20", "set ann 100x1 0"]
  timer.forget(edit gym, at(9000))
  expect gym.racks.is_empty() and gym.turns.is_empty()
}

test "a full gym refuses another rack, and carries on with those it has" {
  var gym = Gym(15s)
  for n in 1..=500 { _ = gym.record_rep("r{n}", rep_at(0, 1), at(9)) }
  expect gym.record_rep("r501", rep_at(0, 1), at(9)) fails :full
  expect gym.report(stay_of("ann", 0, 9, rack: "r501")) fails :full
  expect gym.report(stay_of("ann", 0, 9)) == ["ann 0"]
}

test "a rack or an athlete with too many turns is refused another, but can finish one" {
  var gym = Gym(15s)
  for n in 0..2000 { _ = gym.report(stay_of("ann", n, n)) }
  expect gym.report(stay_of("ann", 1999, 2005)) == []
  expect gym.report(stay_of("bob", 2005, 2006)) fails :full

  for n in 2005..4005 { _ = gym.report(stay_of("ann", n, n, rack: "r2")) }
  expect gym.report(stay_of("ann", 4004, 4010, rack: "r2")) == []
  expect gym.report(stay_of("ann", 4010, 4011, rack: "r3")) fails :full
}

fn warning_count(news: [Event], threshold: Threshold) -> Int {
  news.count(
    event => event is :credited(credit, _)
      and credit.slowdown.crossing(threshold, at(0)) is not none
  )
}

// Ann lifts one set. The rack's own tablet sees her step in, and reports at least every 0.75 s. Up
// to three more notice her at any time, and may be much slower. Readings come late, in any order.
test "a set is reported whole, with one warning, however many tablets watch it" (seed: u64) {
  var rng = random.new(seed), gym = Gym(15s), news = List<Event>()
  step = 250ms
  var tablets: List<(Int, Int)> = [(0, 1 + rng.below(3))]
  for _ in 0..rng.below(4) { tablets.push((rng.below(12_000), 1 + rng.below(20))) }

  var speeds: List<Speed> = [0.79, 0.78, 0.77, 0.6]
  rng.shuffle(edit speeds)
  speeds.insert(0, 0.8)
  reps = List.filled_by(5, n => rep_at(1 + 3 * n, 2 + 3 * n, speeds[n]))
  most_delay = 1 + 40 * rng.below(2)
  arrivals = reps.map(rep => rep.end + step * rng.below(most_delay))

  for n in 0..100 {
    now = at(0) + step * n
    for index, rep in reps {
      if arrivals[index] == now { news.append(gym.record_rep("r1", rep, now)) }
    }

    rng.shuffle(edit tablets)
    for (from_ms, period) in tablets {
      turn = Turn { athlete: "ann", rack: "r1", load: 100, from: Moment.from_ms(from_ms) }
      if turn.from <= now and n % period == 0 {
        news.append(gym.record_stay(Stay { turn, until: now }, now))
      }
    }
  }

  expect gym.tick(60) == ["set ann 100x5 1"]
  expect warning_count(news, :percent(25)) == 1
}

// Ann's tablet restarts between some of her repetitions. All the reports come in any order, and up
// to 1.5 s apart, so that the set never has to wait for a whole rest.
test "a set is reported whole, with one warning, however often its athlete steps in" (seed: u64) {
  var rng = random.new(seed), gym = Gym(15s), news = List<Event>()
  var stays: List<Stay> = [stay_of("ann", 0, 2)]
  for n in 1..5 {
    from = if rng.below(2) == 0 { 3 * n } else { stays[n - 1].turn.from.seconds() }
    stays.push(stay_of("ann", from, 3 * n + 2))
  }

  speeds: List<Speed> = [0.8, 0.79, 0.78, 0.77, 0.6]
  var order = List.filled_by(10, n => n), now = at(20)
  rng.shuffle(edit order)
  for n in order {
    news.append(
      if n < 5 {
        gym.record_rep("r1", rep_at(3 * n + 1, 3 * n + 2, speeds[n]), now)
      } else {
        gym.record_stay(stays[n - 5], now)
      }
    )
    now += 500ms * rng.below(4)
    news.append(timer.tick(edit gym, now))
  }

  news.append(timer.tick(edit gym, at(60)))
  expect brief(news.filter(event => event is :finished(_))) == ["set ann 100x5 1"]
  expect warning_count(news, :percent(25)) == 1
}

// The broken tablet mixes athletes, loads and times until it has sent twice what a rack may keep.
test "whatever one rack's tablet sends, its athletes can still lift on another" (seed: u64) {
  var rng = random.new(seed), gym = Gym(15s)
  athlete_count = 1 + rng.below(3)
  load_count = 1 + rng.below(3)
  for _ in 0..4000 {
    from = 3000 + rng.below(3000)
    stay =
      stay_of("a{rng.below(athlete_count)}", from, from + rng.below(9), Load(rng.below(load_count)))
    _ = gym.record_stay(stay, at(6010)) catch :full { [] }
  }

  for n in 0..athlete_count {
    start = 6010 + 10 * n
    _ = gym.report(stay_of("a{n}", start, start + 2, rack: "r2"))
    expect brief(gym.record_rep("r2", rep_at(start, start + 2), at(start))) == ["a{n} {start}"]
  }
}

test "a drop is found in each of an athlete's unfinished sets, on any rack, and in no other" {
  var gym = Gym(15s)
  sets: [(Name, Name, Int, Speed); 5] = [
    ("ann", "r1", 0, 0.5),
    ("ann", "r2", 100, 0.5),
    ("ann", "r3", 60, 0.5),
    ("ann", "r3", 80, 0.9),
    ("bob", "r1", 60, 0.5),
  ]
  for (athlete, rack, start, speed) in sets {
    _ = gym.report(stay_of(athlete, start, start + 3, rack: rack))
    for rep in [rep_at(start, start + 1), rep_at(start + 2, start + 3, speed)] {
      _ = gym.record_rep(rack, rep, at(if start == 0 { 3 } else { 103 }))
    }
  }

  expect gym.tick(103) == ["set ann 100x2 0"]
  found = gym.drops_so_far("ann", :percent(20))
  expect found.map(((turn, fall)) => "{turn.rack} {fall.rep.start.seconds()}")
    == ["r3 62", "r2 102"]

  // The finished set counts again once it has grown.
  _ = gym.report(stay_of("ann", 0, 9)) + gym.lift(4, now: 104)
  expect gym.drops_so_far("ann", :percent(20)).size == 3
}

// ## Corrections

fn Gym.amend(edit self, correction: Correction, now: Int) -> List<Text> {
  brief(@correct("r1", correction, at(now)))
}

test "a correction decides the repetitions that arrive after it, whatever the stays say" {
  var gym = Gym(15s)
  for correction in [assignment("ann", 0, 20), assignment("bob", 10, 20), discard(15, 17)] {
    _ = gym.correct("r1", correction, at(30))
  }

  _ = gym.report(stay_of("cy", 0, 30))
  expect [1, 9, 12, 15, 19].flat_map(start => gym.lift(start, now: 30))
    == ["ann 1", "ann 9", "bob 12", "cy 19"]
  expect gym.tick(30) == ["discarded 15"]
  expect gym.report(stay_of("cy", 14, 30)) + gym.lift(15, now: 30) == []
  expect gym.tick(47) == ["set ann 100x2 1", "set bob 100x1 12", "set cy 100x1 19"]
}

test "a step-in doesn't part an assigned repetition from its neighbors, in any order" {
  var gym = Gym(15s)
  _ = gym.correct("r1", assignment("ann", 5, 7), at(20))
  for stay in [stay_of("ann", 0, 3), stay_of("bob", 3, 9), stay_of("ann", 9, 20)] {
    _ = gym.report(stay)
  }

  for start in each([1, 5, 10], [10, 5, 1], [1, 10, 5], [5, 10, 1]) { _ = gym.lift(start, now: 20) }
  expect gym.tick(37) == ["set ann 100x3 1"]
}

test "an assigned repetition joins only the set next to it, though another is within a rest" {
  var gym = Gym(15s)
  _ = gym.correct("r1", assignment("ann", 9, 11), at(20))
  for stay in [stay_of("ann", 0, 3), stay_of("bob", 3, 4), stay_of("ann", 4, 8)] {
    _ = gym.report(stay)
  }

  for start in [1, 5, 9] { _ = gym.lift(start, now: 20) }
  expect gym.tick(37) == ["set ann 100x1 1", "set ann 100x2 5"]
}

test "a rack that has only had a correction takes a place in the gym, until it's forgotten" {
  var gym = Gym(15s)
  for n in 1..=500 { _ = gym.correct("r{n}", discard(0, 1), at(9)) }
  timer.forget(edit gym, at(7209))
  expect gym.correct("r501", discard(7000, 7001), at(7209)) fails :full
  timer.forget(edit gym, at(7210))
  expect gym.racks.is_empty()
}

test "a correction withdraws the sets that it changes, and sends their successors afresh" {
  var gym = Gym(15s)
  _ = gym.report(stay_of("ann", 0, 90))
  for start in [1, 12, 23, 60] { _ = gym.lift(start, now: 90) }
  expect gym.tick(107) == ["set ann 100x3 1", "set ann 100x1 60"]
  expect gym.amend(assignment("bob", 12, 14), now: 110)
    == ["void ann 1-25", "ann 1", "bob 12", "ann 23"]
  expect gym.tick(110) == ["set ann 100x1 1", "set bob 100x1 12", "set ann 100x1 23"]
  for same in [assignment("bob", 12, 14), assignment("ann", 20, 90), discard(2, 13)] {
    expect gym.amend(same, now: 110) + gym.tick(200) == []
  }
}

test "a discard replaces any other reason, is reported once, and is undone only by an assignment" {
  var gym = Gym(15s)
  expect gym.lift(1, now: 30) + gym.tick(32) + gym.lift(5, now: 32) == ["nobody 1"]
  expect gym.amend(discard(0, 9), now: 32) + gym.tick(32) == ["discarded 1", "discarded 5"]
  expect gym.amend(discard(0, 8), now: 32) + gym.report(stay_of("ann", 0, 32)) + gym.tick(40) == []
  expect gym.amend(assignment("bob", 0, 4), now: 40) + gym.tick(40) == ["bob 1", "set bob 100x1 1"]
}

test "a set that loses repetitions isn't split by a step-in that was reported late" {
  var gym = Gym(15s)
  _ = gym.report(stay_of("ann", 0, 20))
  for start in [1, 5, 10] { _ = gym.lift(start, now: 20) }
  _ = gym.report(stay_of("bob", 4, 8))
  expect gym.amend(discard(5, 7), now: 30) == ["void ann 1-12", "ann 1", "ann 10"]
  expect gym.tick(30) == ["discarded 5", "set ann 100x2 1"]
}

test "a discard joins two sets, if it leaves an assigned repetition next to a step-in" {
  var gym = Gym(15s)
  for stay in [stay_of("ann", 0, 7), stay_of("bob", 7, 8), stay_of("ann", 8, 20)] {
    _ = gym.report(stay)
  }

  for start in [1, 5, 10] { _ = gym.lift(start, now: 20) }
  expect gym.amend(assignment("ann", 1, 3), now: 30) == []
  expect gym.amend(discard(5, 7), now: 30) == ["void ann 1-7", "void ann 10-12", "ann 1", "ann 10"]
  expect gym.tick(30) == ["discarded 5", "set ann 100x2 1"]
}

test "a corrected set waits as usual, unless it ended over a rest and two seconds ago" {
  (now, due) = each((20, 37), (21, 21))
  var gym = Gym(15s)
  _ = gym.lift(1, now: 3) + gym.amend(assignment("ann", 0, 3), now)
  if now < due { expect gym.tick(due - 1) == [] }
  expect gym.tick(due) == ["set ann 100x1 1"]
}

test "a repetition that a late stay credits joins an assigned neighbor across a step-in" {
  var gym = Gym(15s)
  _ = gym.lift(1, now: 12) + gym.lift(10, now: 12) + gym.amend(assignment("ann", 1, 3), now: 12)
  expect gym.report(stay_of("bob", 4, 8)) + gym.report(stay_of("ann", 8, 12)) == ["ann 10"]
  expect gym.tick(29) == ["set ann 100x2 1"]
}

test "discarded repetitions are reported in the order they were measured, credited or not" {
  var gym = Gym(15s)
  _ = gym.report(stay_of("ann", 0, 4)) + gym.lift(1, now: 9) + gym.lift(5, now: 9)
  expect gym.amend(discard(0, 9), now: 9) + gym.tick(9)
    == ["void ann 1-3", "discarded 1", "discarded 5"]
}
