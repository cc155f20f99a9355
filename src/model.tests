// Runs the gym beside a slow, plain model of README.md's rules, on random reports that are late,
// repeated and contradictory. The model forgets nothing, and calls none of the program's rules.
import random
import ./drops { Threshold }
import ./events { Event }
import ./gym { Gym }
import ./lifting { Load, MetersPerSecond, Refusal, Rep, Speed, Stay, Turn }
import ./ownership { Doubt }
import ./sets { Summary }
import ./timer

// `was_missed` is whether a stay touched the repetition once it was over an hour old.
data Waiting {
  rack: Text,
  rep: Rep,
  arrived: Moment,
  was_missed: Bool = false,
  is_told: Bool = false,
}

// Credits with the same `set_id` make up a set. `is_told` is whether the repetition has been in a
// finished one.
data Credited { turn: Turn, rep: Rep, at: Moment, set_id: Int, is_told: Bool = false }

type Model {
  rest: Duration,
  reports: List<Stay> = [],
  waiting: List<Waiting> = [],
  credits: List<Credited> = [],
}

fn Model.add_rep(edit self, rack: Text, rep: Rep, now: Moment) -> Refusal? {
  if rep.end - now > 2s { return :future }
  if now - rep.start > 1h { return :too_old }
  known = @waiting.filter(each => each.rack == rack).map(each => each.rep)
    + @credits.filter(each => each.turn.rack == rack).map(each => each.rep)
  if known.has(rep) { return none }
  if known.any(each => max(each.start, rep.start) < min(each.end, rep.end)) { return :overlap }
  @waiting.push(Waiting { rack, rep, arrived: now })
  none
}

fn Model.add_stay(edit self, stay: Stay, now: Moment) -> Refusal? {
  from = stay.turn.from
  if stay.until - now > 2s { return :future }
  if now - from > 2h { return :too_old }
  if stay.until - from > 1h { return :too_long }
  @reports.push(stay)
  for edit each in @waiting {
    is_touched = each.rack == stay.turn.rack and from < each.rep.end and stay.until > each.rep.start
    if is_touched and now - each.rep.start > 1h { each.was_missed = true }
  }

  none
}

// The turns that a tablet has vouched for throughout the repetition, the latest first.
fn Model.candidates(self, rack: Str, rep: Rep) -> List<Turn> {
  @reports
    .filter(
      stay => stay.turn.rack == rack and stay.turn.from <= rep.start and stay.until >= rep.end
    )
    .map(stay => stay.turn)
    .sorted_by(turn => turn.from)
    .reversed()
}

fn Model.objections(self, turn: Turn, rep: Rep) -> List<Doubt> {
  var doubts = List<Doubt>()
  for other in @reports {
    if other.turn.from >= rep.end { continue }
    came_since = other.turn.from >= turn.from
    if other.turn.rack != turn.rack {
      if came_since and other.turn.athlete == turn.athlete { doubts.push(:elsewhere) }
    } else if (other.turn.athlete, other.turn.load) != (turn.athlete, turn.load) {
      if came_since or other.until > rep.start { doubts.push(:contested) }
    }
  }

  doubts
}

// All the reasons that apply, since README.md doesn't rank them.
fn Model.doubts(self, rack: Str, rep: Rep) -> List<Doubt> {
  if @candidates(rack, rep).first() is some(latest) { return @objections(latest, rep) }
  is_touched = @reports.any(
    stay => stay.turn.rack == rack and stay.turn.from < rep.end and stay.until > rep.start
  )

  if is_touched { [:partial] } else { [:nobody] }
}

// Each set has the earliest turn that any of its repetitions was credited to.
fn Model.sets(self) -> List<(Turn, List<Rep>)> {
  var sets = Map<Int, (Turn, List<Rep>)>()
  for credit in @credits.sorted_by(each => each.rep.end) {
    edit set = sets.get_or_insert(credit.set_id, (credit.turn, []))
    if credit.turn.from < set.0.from { set.0 = credit.turn }
    set.1.push(credit.rep)
  }

  sets.values()
}

fn are_alike(turn: Turn, other: Turn) -> Bool {
  (turn.athlete, turn.rack, turn.load) == (other.athlete, other.rack, other.load)
}

// Whether a set goes on from one of a turn's repetitions to a later one.
fn Model.goes_on(self, turn: Turn, earlier: Rep, later: Rep) -> Bool {
  later.start - earlier.end <= @rest
    and not @reports.any(
      stay => (stay.turn.rack == turn.rack or stay.turn.athlete == turn.athlete)
        and not are_alike(stay.turn, turn)
        and earlier.start < stay.turn.from <= later.start
    )
}

// Puts a repetition in a set with the one before it and the one after it, where the set goes on. If
// those two already share a set, it does.
fn Model.credit(edit self, turn: Turn, rep: Rep, now: Moment) {
  alike = @credits.filter(each => are_alike(each.turn, turn)).sorted_by(each => each.rep.end)
  previous = alike.last_where(each => each.rep.end < rep.end)
  next = alike.first_where(each => each.rep.end > rep.end)
  is_inside = previous?.set_id == next?.set_id

  var joined = List<Int>()
  if previous is some(each) and (is_inside or @goes_on(turn, each.rep, rep)) {
    joined.push(each.set_id)
  }

  if next is some(each) and @goes_on(turn, rep, each.rep) { joined.push(each.set_id) }
  set_id = @credits.size
  for edit each in @credits {
    if joined.has(each.set_id) { each.set_id = set_id }
  }

  @credits.push(Credited { turn, rep, at: now, set_id })
}

const thresholds: List<Threshold> = [:percent(20), :percent(50), :speed(0.2), :speed(0.5)]

fn has_dropped(reps: [Rep], threshold: Threshold) -> Bool {
  reps.any(
    fast => reps.any(
      slow => fast.end < slow.end and match threshold {
        :percent(percent) => slow.speed * 100 <= fast.speed * (100 - percent)
        :speed(amount) => slow.speed + amount <= fast.speed
      }
    )
  )
}

// Credits what it can, and describes each credit with its number and the warnings that it brings.
fn Model.settle(edit self, now: Moment) -> List<Text> {
  var news = List<Text>()
  for waiting in replace(edit @waiting, []).sorted_by(each => each.rep.end) {
    Waiting { rack, rep, .. } = waiting
    if now - rep.start > 1h {
      @waiting.push(waiting)
      continue
    }

    turn = @candidates(rack, rep).filter(each => @objections(each, rep).is_empty()).first() else {
      @waiting.push(waiting)
      continue
    }

    old_sets = @sets()
    @credit(turn, rep, now)

    (_, reps) = @sets().filter(set => set.0.rack == rack and set.1.has(rep))[0]
    parts = old_sets.filter(set => set.0.rack == rack and reps.has(set.1[0]))
    warnings = thresholds.map(
      each => has_dropped(reps, each) and not parts.any(part => has_dropped(part.1, each))
    )
    news.push("{turn} {rep} {(reps.find(rep) else panic("it's there")) + 1} {warnings}")
  }

  news
}

fn describe_credits(news: [Event]) -> List<Text> {
  news.filter_map(event => {
    :credited(credit) = event else return none
    warnings = thresholds.map(each => credit.slowdown.crossing(each, Moment.epoch()) is not none)
    "{credit.turn} {credit.rep} {credit.number} {warnings}"
  })
}

// Returns the sets that are finished now, and haven't been reported as they stand.
fn Model.finish_sets(edit self, now: Moment) -> List<Summary> {
  var finished = List<Summary>()
  for (turn, reps) in @sets() {
    members = @credits.filter(each => each.turn.rack == turn.rack and reps.has(each.rep))
    last = reps[reps.size - 1]
    is_over = @reports.any(
      stay => stay.turn.rack == turn.rack
        and not are_alike(stay.turn, turn)
        and stay.turn.from >= last.end
    )
    quiet = if is_over { 2s } else { @rest + 2s }
    if members.all(each => each.is_told) or members.any(each => now - each.at < quiet) { continue }

    total = reps.sum(rep => rep.speed.units)
    finished.push(Summary {
      turn,
      start: reps[0].start,
      end: last.end,
      count: reps.size,
      best: reps.sorted_by(rep => rep.speed)[reps.size - 1].speed,
      mean: MetersPerSecond.units((2 * total + reps.size) / (2 * reps.size)),
      last: last.speed,
      is_revised: members.any(each => each.is_told),
    })

    for edit credit in @credits {
      if members.has(credit) { credit.is_told = true }
    }
  }

  finished
}

// Checks that the gym has reported just what falls due at this time.
fn Model.check_reports(edit self, news: [Event], now: Moment) {
  var unassigned = List<(Text, Rep, Doubt)>(), finished = List<Summary>()
  for event in news {
    match event {
      :credited(_) | :voided(_) => {}
      :unassigned(rack, rep, doubt) => unassigned.push((rack, rep, doubt))
      :finished(set) => finished.push(set)
    }
  }

  expect finished.map(set => "{set}").sorted() == @finish_sets(now).map(set => "{set}").sorted()

  var due_count = 0
  for index, each in copy @waiting {
    if each.is_told or now - each.arrived < 2s { continue }
    var doubts = @doubts(each.rack, each.rep)
    if each.was_missed { doubts.push(:too_old) }
    expect doubts.any(doubt => unassigned.has((each.rack, each.rep, doubt)))
    @waiting[index].is_told = true
    due_count += 1
  }

  expect unassigned.size == due_count
}

// Checks what a coach who heard everything would know at the end, going by README.md's rules for
// which lines replace which.
fn Model.check_outcome(self, heard: [Event]) {
  var sets = List<(Turn, Moment, Moment, Int)>(), unassigned = List<(Text, Rep)>()
  for event in heard {
    match event {
      :credited(credit) => unassigned.retain(each => each != (copy credit.turn.rack, credit.rep))
      :voided(_) => panic("there were no corrections")
      :unassigned(rack, rep, _) => unassigned.push((rack, rep))
      :finished(set) => {
        count = sets.size
        sets.retain(
          ((turn, start, end, _)) => not are_alike(turn, set.turn)
            or start < set.start
            or end > set.end
        )
        expect set.is_revised == (sets.size < count)
        sets.push((set.turn, set.start, set.end, set.count))
      }
    }
  }

  expected =
    @sets().map(((turn, reps)) => (turn, reps[0].start, reps[reps.size - 1].end, Int(reps.size)))
  expect sets.map(set => "{set}").sorted() == expected.map(set => "{set}").sorted()
  expect unassigned.map(each => "{each}").sorted()
    == @waiting.map(each => "{(each.rack, each.rep)}").sorted()
}

const loads: List<Load> = [100, 100, 80]
const speeds: List<Speed> = [0.4, 0.5, 0.8, 0.801, 1]

// A long run lasts for hours, so the gym has to forget and to refuse. In a late one, repetitions
// pass the hour while they wait for their stays.
table Run | unit: Duration | lag: Duration {
  short   | 1s             | 0s
  long    | 4m             | 0s
  late    | 1s             | 3595s
}

test "the gym agrees with a plain model" (seed: u64, run: Run) {
  unit = run.unit
  var rng = random.new(seed), now = Moment.from_seconds(1_000_000)
  var gym = Gym(unit * 3), model = Model { rest: unit * 3 }, heard = List<Event>()
  for _ in 0..150 {
    rack = "r{rng.below(2)}"
    var news = List<Event>()
    match rng.below(16) {
      0..=6 => {
        start = now - run.lag - unit * rng.below(18)
        length = if rng.below(5) > 0 { 1 } else { 2 + rng.below(3) }
        rep = Rep { start, end: start + unit * length, speed: speeds[rng.below(5)] }
        refusal = refusal_of(() => news = gym.record_rep(rack, rep, now))
        expect refusal == model.add_rep(rack, rep, now)
      }
      7..=10 => {
        stay = random_stay(edit rng, model.reports, rack, unit, now - run.lag)
        refusal = refusal_of(() => news = gym.record_stay(stay, now))
        expect refusal == model.add_stay(stay, now)
      }
      else => {
        now += unit * (1 + rng.below(2))
        timer.forget(edit gym, now)
        news = timer.tick(edit gym, now)
        model.check_reports(news, now)
      }
    }

    expect describe_credits(news) == model.settle(now)
    heard.append(news)
  }

  model.check_outcome(heard + timer.tick(edit gym, now + 1h))
}

fn refusal_of(command: fn() fails Refusal) -> Refusal? {
  command() catch refusal { return refusal }
  none
}

// Usually lengthens the rack's newest turn, and sometimes begins another, now or in the past. Some
// of those are the same athlete and load again, as from a second tablet or one that has restarted.
fn random_stay(
  edit rng: random.Rng,
  reports: [Stay],
  rack: Str,
  unit: Duration,
  now: Moment,
) -> Stay {
  latest = reports.last_where(stay => stay.turn.rack == rack)
  if rng.below(4) > 0 and latest is some(newest) {
    return Stay { turn: newest.turn, until: max(newest.turn.from, now - unit * rng.below(3)) }
  }

  age = if rng.below(3) == 0 { rng.below(35) } else { 0 }
  from = now - unit * age
  turn = if rng.below(4) == 0 and latest is some(newest) {
    Turn { ..newest.turn, from }
  } else {
    Turn { athlete: "a{rng.below(3)}", rack, load: loads[rng.below(3)], from }
  }

  Stay { turn, until: from + unit * rng.below(age + 1) }
}
