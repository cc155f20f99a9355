// Runs the gym beside a slow, plain model of README.md's rules, on random reports that are late,
// repeated and contradictory. The model forgets nothing, and calls none of the program's rules.
import random
import ./drops { Threshold }
import ./events { Event }
import ./gym { Gym }
import ./lifting { Load, Rep, Speed, Stay, Turn }

type Model {
  rest: Duration,
  reports: List<Stay> = [],
  waiting: List<(Text, Rep)> = [],  // each with its rack
  credits: List<(Turn, Rep)> = [],
}

// Returns false if the repetition is refused.
fn Model.add_rep(edit self, rack: Text, rep: Rep, now: Moment) -> Bool {
  if now - rep.start > 1h or rep.end - now > 2s { return false }
  for (known_rack, known) in @waiting + @credits.map(((turn, each)) => (copy turn.rack, each)) {
    if known_rack == rack and max(known.start, rep.start) < min(known.end, rep.end) {
      return known == rep
    }
  }

  @waiting.push((rack, rep))
  true
}

fn Model.add_stay(edit self, stay: Stay, now: Moment) -> Bool {
  from = stay.turn.from
  if now - from > 2h or stay.until - now > 2s or stay.until - from > 1h { return false }
  @reports.push(stay)
  true
}

fn Model.owner(self, rack: Str, rep: Rep) -> Turn? {
  for stay in reverse @reports.sorted_by(each => each.turn.from) {
    turn = stay.turn
    if turn.rack != rack or turn.from > rep.start or stay.until < rep.end { continue }
    is_spoiled = @reports.any(other => {
      if other.turn.from >= rep.end { return false }
      came_since = other.turn.from >= turn.from
      if other.turn.rack != rack { return came_since and other.turn.athlete == turn.athlete }
      (other.turn.athlete, other.turn.load) != (turn.athlete, turn.load)
        and (came_since or other.until > rep.start)
    })

    if not is_spoiled { return turn }
  }

  none
}

fn Model.sets(self) -> List<(Turn, List<Rep>)> {
  var sets = List<(Turn, List<Rep>)>()
  for (turn, rep) in @credits.sorted_by(credit => credit.1.end) {
    if edit sets.last_where(set => set.0 == turn) is some(set)
        and set.1.any(earlier => rep.end - earlier.end <= @rest) {
      set.1.push(rep)
    } else {
      sets.push((turn, [rep]))
    }
  }

  sets
}

const thresholds: List<Threshold> = [:percent(20), :percent(50), :speed(0.2), :speed(0.5)]

fn has_dropped(reps: [Rep], threshold: Threshold) -> Bool {
  reps.any(
    fast => reps.any(
      slow => fast.end < slow.end and match threshold {
        :percent(percent) => slow.speed * 100 <= fast.speed * (100 - percent)
        :speed(amount) => slow.speed + amount <= fast.speed
      }
    )
  )
}

// Credits what it can, and describes each credit with its number and the warnings that it brings.
fn Model.settle(edit self, now: Moment) -> List<Text> {
  var news = List<Text>()
  for (rack, rep) in @waiting.sorted_by(each => each.1.end) {
    if now - rep.start > 1h { continue }
    turn = @owner(rack, rep) else continue
    old_sets = @sets()
    @waiting.retain(each => each != (rack, rep))
    @credits.push((turn, rep))

    (_, reps) = @sets().filter(set => set.0 == turn and set.1.has(rep))[0]
    parts = old_sets.filter(set => set.0 == turn and reps.has(set.1[0]))
    warnings = thresholds.map(
      each => has_dropped(reps, each) and not parts.any(part => has_dropped(part.1, each))
    )
    news.push("{turn} {rep} {(reps.find(rep) else panic("it's there")) + 1} {warnings}")
  }

  news
}

fn describe_credits(news: [Event]) -> List<Text> {
  news.filter_map(event => {
    :credited(credit) = event else return none
    warnings = thresholds.map(each => credit.slowdown.crossing(each) is not none)
    "{credit.turn} {credit.rep} {credit.number} {warnings}"
  })
}

// Checks what a coach who heard everything would know at the end.
fn Model.check_outcome(self, heard: [Event]) {
  var sets = List<(Turn, Moment, Moment, Int)>(), unassigned = List<(Text, Rep)>()
  for event in heard {
    match event {
      :credited(credit) => unassigned.retain(each => each != (copy credit.turn.rack, credit.rep))
      :unassigned(rack, rep, _) => unassigned.push((rack, rep))
      :finished(set) => {
        count = sets.size
        sets.retain(
          old_set => old_set.0 != set.turn or old_set.1 < set.start or old_set.2 > set.end
        )
        expect set.is_revised == (sets.size < count)
        sets.push((set.turn, set.start, set.end, set.count))
      }
    }
  }

  expected =
    @sets().map(((turn, reps)) => (turn, reps[0].start, reps[reps.size - 1].end, Int(reps.size)))
  expect sets.map(set => "{set}").sorted() == expected.map(set => "{set}").sorted()
  expect unassigned.map(each => "{each}").sorted() == @waiting.map(each => "{each}").sorted()
}

const loads: List<Load> = [100, 100, 80]
const speeds: List<Speed> = [0.4, 0.5, 0.8, 0.801, 1]

// With the longer unit, a run lasts for hours, so the gym has to forget and to refuse.
test "the gym agrees with a plain model" (seed: u64, is_long: Bool) {
  unit = if is_long { 4m } else { 1s }
  var rng = random.new(seed), now = Moment.from_seconds(1_000_000)
  var gym = Gym(unit * 3), model = Model { rest: unit * 3 }, heard = List<Event>()
  for _ in 0..150 {
    rack = "r{rng.below(2)}"
    var news = List<Event>()
    match rng.below(16) {
      0..=6 => {
        start = now - unit * rng.below(18)
        rep = Rep { start, end: start + unit * (1 + rng.below(5) / 4), speed: speeds[rng.below(5)] }
        is_accepted = model.add_rep(rack, rep, now)
        expect is_accepted
          == ({
            news = gym.record_rep(rack, rep, now)
            true
          } catch _ {
            false
          })
      }
      7..=10 => {
        stay = random_stay(edit rng, model.reports, rack, unit, now)
        is_accepted = model.add_stay(stay, now)
        expect is_accepted
          == ({
            news = gym.record_stay(stay, now)
            true
          } catch _ {
            false
          })
      }
      else => {
        now += unit * (1 + rng.below(2))
        gym.forget(now)
        news = gym.pass_time(now)
      }
    }

    expect describe_credits(news) == model.settle(now)
    heard.append(news)
  }

  model.check_outcome(heard + gym.pass_time(now + 1h))
}

// Usually lengthens the rack's newest turn, and sometimes begins another, now or in the past.
fn random_stay(
  edit rng: random.Rng,
  reports: [Stay],
  rack: Str,
  unit: Duration,
  now: Moment,
) -> Stay {
  if rng.below(4) > 0 and reports.last_where(stay => stay.turn.rack == rack) is some(newest) {
    return Stay { turn: newest.turn, until: max(newest.turn.from, now - unit * rng.below(3)) }
  }

  age = if rng.below(3) == 0 { rng.below(35) } else { 0 }
  from = now - unit * age
  turn = Turn { athlete: "a{rng.below(3)}", rack, load: loads[rng.below(3)], from }
  Stay { turn, until: from + unit * rng.below(age + 1) }
}
