// Runs the gym beside a slow, plain model of README.md's rules, on random reports that are late,
// repeated and contradictory. The model forgets nothing, and calls none of the program's rules.
import random
import ./drops { Threshold }
import ./events { Event }
import ./gym { Gym }
import ./hints { Hint }
import ./interests { Interest, Interests }
import ./lifting { Correction, Load, MetersPerSecond, Refusal, Rep, Ruling, Speed, Stay, Turn }
import ./lines
import ./ownership { Doubt }
import ./sets { Summary }
import ./timer

// `was_missed` is whether a stay touched the repetition once it was over an hour old.
data Waiting {
  rack: Text,
  rep: Rep,
  arrived: Moment,
  was_missed: Bool = false,
  is_told: Bool = false,
}

// Credits with the same `set_id` make up a set. `is_told` is whether the repetition has been in a
// finished one.
data Credited { turn: Turn, rep: Rep, at: Moment, set_id: Int, is_told: Bool = false }

type Model {
  rest: Duration,
  reports: List<Stay> = [],
  waiting: List<Waiting> = [],
  credits: List<Credited> = [],
  corrections: List<(Text, Correction)> = [],
  set_count: Int = 0,
}

fn is_within(start: Moment, end: Moment, from: Moment, until: Moment) -> Bool {
  start >= from and end <= until
}

fn Model.last_correction(self, rack: Str, rep: Rep) -> Correction? {
  @corrections
    .filter(((name, each)) => name == rack and is_within(rep.start, rep.end, each.from, each.until))
    .last()?.1
}

fn Model.is_assigned(self, rack: Str, rep: Rep) -> Bool {
  @last_correction(rack, rep) is some(correction) and correction.ruling is not :discard
}

fn Model.is_discarded(self, rack: Str, rep: Rep) -> Bool {
  @last_correction(rack, rep) is some(correction) and correction.ruling is :discard
}

fn Model.new_set_id(edit self) -> Int {
  @set_count += 1
  @set_count
}

fn Model.add_rep(edit self, rack: Text, rep: Rep, now: Moment) -> Refusal? {
  if rep.end - now > 2s { return :future }
  if now - rep.start > 1h { return :too_old }
  if rep.end - rep.start > 10m { return :too_long }
  known = @waiting.filter(each => each.rack == rack).map(each => each.rep)
    + @credits.filter(each => each.turn.rack == rack).map(each => each.rep)
  if known.has(rep) { return none }
  if known.any(each => max(each.start, rep.start) < min(each.end, rep.end)) { return :overlap }
  @waiting.push(Waiting { rack, rep, arrived: now })
  none
}

fn Model.add_stay(edit self, stay: Stay, now: Moment) -> Refusal? {
  from = stay.turn.from
  if stay.until - now > 2s { return :future }
  if now - from > 2h { return :too_old }
  if stay.until - from > 1h { return :too_long }
  @reports.push(stay)
  for edit each in @waiting {
    is_touched = each.rack == stay.turn.rack and from < each.rep.end and stay.until > each.rep.start
    if is_touched and now - each.rep.start > 1h { each.was_missed = true }
  }

  none
}

// The turns that a tablet has vouched for throughout the repetition, the latest first.
fn Model.candidates(self, rack: Str, rep: Rep) -> List<Turn> {
  @reports
    .filter(
      stay => stay.turn.rack == rack and stay.turn.from <= rep.start and stay.until >= rep.end
    )
    .map(stay => stay.turn)
    .sorted_by(turn => turn.from)
    .reversed()
}

// The latest turn that covers the repetition's first millisecond, among stays that are alike and
// leave no gap in it.
fn Model.joint_candidate(self, rack: Str, rep: Rep) -> Turn? {
  stays = @reports.filter(stay => stay.turn.rack == rack).sorted_by(stay => stay.turn.from)
  stays.last_where(first => {
    if not is_within(rep.start, rep.start + 1ms, first.turn.from, first.until) { return false }
    var reached = rep.start
    for stay in stays {
      if are_alike(stay.turn, first.turn) and stay.turn.from <= reached {
        reached = max(reached, stay.until)
      }
    }

    reached >= rep.end
  })?.turn
}

fn Model.objections(self, turn: Turn, rep: Rep) -> List<Doubt> {
  var doubts = List<Doubt>()
  for other in @reports {
    if other.turn.from >= rep.end { continue }
    came_since = other.turn.from >= turn.from
    if other.turn.rack != turn.rack {
      if came_since and other.turn.athlete == turn.athlete { doubts.push(:elsewhere) }
    } else if (other.turn.athlete, other.turn.load) != (turn.athlete, turn.load) {
      if came_since or other.until > rep.start { doubts.push(:contested) }
    }
  }

  doubts
}

// All the reasons that apply, since README.md doesn't rank them.
fn Model.doubts(self, rack: Str, rep: Rep) -> List<Doubt> {
  if @is_discarded(rack, rep) { return [:discarded] }
  if @joint_candidate(rack, rep) is some(turn) { return @objections(turn, rep) }
  is_touched = @reports.any(
    stay => stay.turn.rack == rack and stay.turn.from < rep.end and stay.until > rep.start
  )

  if is_touched { [:partial] } else { [:nobody] }
}

// Who stepped in last by the repetition's start, unless that was long before or is in doubt.
fn Model.hint(self, rack: Str, rep: Rep) -> Hint? {
  step_ins =
    @reports.map(stay => stay.turn).filter(turn => turn.rack == rack and turn.from <= rep.start)
  latest = step_ins.filter(turn => step_ins.all(other => other.from <= turn.from))
  turn = try latest.first()
  if @is_discarded(rack, rep) or turn.from + 600s < rep.start { return none }
  if not latest.all(other => are_alike(other, turn)) { return none }
  Hint { athlete: turn.athlete, load: turn.load }
}

// Each set has the earliest turn that any of its repetitions was credited to.
fn Model.sets(self) -> List<(Turn, List<Rep>)> {
  var sets = Map<Int, (Turn, List<Rep>)>()
  for credit in @credits.sorted_by(each => each.rep.end) {
    edit set = sets.get_or_insert(credit.set_id, (credit.turn, []))
    if credit.turn.from < set.0.from { set.0 = credit.turn }
    set.1.push(credit.rep)
  }

  sets.values()
}

fn are_alike(turn: Turn, other: Turn) -> Bool {
  (turn.athlete, turn.rack, turn.load) == (other.athlete, other.rack, other.load)
}

// Whether a set goes on from one of a turn's repetitions to a later one.
fn Model.goes_on(self, turn: Turn, earlier: Rep, later: Rep) -> Bool {
  if later.start - earlier.end > @rest { return false }
  if @is_assigned(turn.rack, earlier) or @is_assigned(turn.rack, later) { return true }
  not @reports.any(
    stay => (stay.turn.rack == turn.rack or stay.turn.athlete == turn.athlete)
      and not are_alike(stay.turn, turn)
      and earlier.start < stay.turn.from <= later.start
  )
}

// Puts a repetition in a set with the one before it and the one after it, where the set goes on. If
// those two already share a set, it does.
fn Model.credit(edit self, turn: Turn, rep: Rep, now: Moment) {
  alike = @credits.filter(each => are_alike(each.turn, turn)).sorted_by(each => each.rep.end)
  previous = alike.last_where(each => each.rep.end < rep.end)
  next = alike.first_where(each => each.rep.end > rep.end)
  is_inside = previous?.set_id == next?.set_id

  var joined = List<Int>()
  if previous is some(each) and (is_inside or @goes_on(turn, each.rep, rep)) {
    joined.push(each.set_id)
  }

  if next is some(each) and @goes_on(turn, rep, each.rep) { joined.push(each.set_id) }
  set_id = @new_set_id()
  for edit each in @credits {
    if joined.has(each.set_id) { each.set_id = set_id }
  }

  @credits.push(Credited { turn, rep, at: now, set_id })
}

const thresholds: List<Threshold> = [:percent(20), :percent(50), :speed(0.2), :speed(0.5)]

fn has_dropped(reps: [Rep], threshold: Threshold) -> Bool {
  reps.any(
    fast => reps.any(
      slow => fast.end < slow.end and match threshold {
        :percent(percent) => slow.speed * 100 <= fast.speed * (100 - percent)
        :speed(amount) => slow.speed + amount <= fast.speed
      }
    )
  )
}

fn Model.owner(self, rack: Text, rep: Rep) -> Turn? {
  if @last_correction(rack, rep) is some(correction) {
    :assign(athlete, load) = correction.ruling else return none
    return Turn { athlete, rack, load, from: correction.from }
  }

  var candidates = @candidates(rack, rep)
  if @joint_candidate(rack, rep) is some(turn) { candidates.push(turn) }
  candidates.filter(each => @objections(each, rep).is_empty()).first()
}

// Credits what it can, and describes each credit with its number and the warnings that it brings.
fn Model.credit_waiting(edit self, now: Moment) -> List<Text> {
  var news = List<Text>()
  for waiting in replace(edit @waiting, []).sorted_by(each => each.rep.end) {
    Waiting { rack, rep, .. } = waiting
    if now - rep.start > 1h {
      @waiting.push(waiting)
      continue
    }

    turn = @owner(rack, rep) else {
      @waiting.push(waiting)
      continue
    }

    old_sets = @sets()
    @credit(turn, rep, now)

    (_, reps) = @sets().filter(set => set.0.rack == rack and set.1.has(rep))[0]
    parts = old_sets.filter(set => set.0.rack == rack and reps.has(set.1[0]))
    warnings = thresholds.map(
      each => has_dropped(reps, each) and not parts.any(part => has_dropped(part.1, each))
    )
    news.push("{turn} {rep} {(reps.find(rep) else panic("it's there")) + 1} {warnings}")
  }

  news
}

fn refusal_for(correction: Correction, now: Moment) -> Refusal? {
  if correction.until - now > 2s { return :future }
  if now - correction.from > 1h { return :too_old }
  if correction.until - correction.from > 10m { return :too_long }
  none
}

// Gives the covered repetitions their new owner, or none, and returns how many there are.
fn Model.change_owners(edit self, rack: Text, correction: Correction, now: Moment) -> Int {
  Correction { from, until, .. } = correction
  var count = 0, covered = List<(Rep, Int)>()
  for each in replace(edit @waiting, []) {
    if each.rack != rack or not is_within(each.rep.start, each.rep.end, from, until) {
      @waiting.push(each)
    } else if correction.ruling is :discard and @is_discarded(rack, each.rep) {
      @waiting.push(each)
      count += 1
    } else {
      covered.push((each.rep, @new_set_id()))
    }
  }

  for each in replace(edit @credits, []) {
    if each.turn.rack == rack and is_within(each.rep.start, each.rep.end, from, until) {
      covered.push((each.rep, @new_set_id()))
    } else {
      @credits.push(each)
    }
  }

  @corrections.push((rack, correction))
  for (rep, set_id) in covered {
    match @owner(rack, rep) {
      some(turn) => @credits.push(Credited { turn, rep, at: now, set_id })
      none => @waiting.push(Waiting { rack, rep, arrived: now })
    }
  }

  count + covered.size
}

// Parts two neighbors at a long pause, joins them if either is assigned, and else leaves them be.
fn Model.regroup(edit self) {
  before = @credits.sorted_by(each => each.rep.end)
  @credits = copy before
  for index, each in before {
    var set_id = @new_set_id()
    if before[..index].find_last_where(other => are_alike(other.turn, each.turn)) is some(at) {
      previous = before[at]
      is_assigned = [previous.rep, each.rep].any(rep => @is_assigned(each.turn.rack, rep))
      if each.rep.start - previous.rep.end <= @rest
          and (is_assigned or previous.set_id == each.set_id) {
        set_id = @credits[at].set_id
      }
    }

    @credits[index].set_id = set_id
  }
}

// Returns how many repetitions the correction covers, and describes what it voids and credits.
fn Model.correct(edit self, rack: Text, correction: Correction, now: Moment) -> (Int, List<Text>) {
  old_sets = @sets().filter(set => set.0.rack == rack)
  old_credits = copy @credits
  for (turn, reps) in old_sets {
    for edit each in @credits {
      if each.turn.rack == rack and reps.has(each.rep) { each.turn = turn }
    }
  }

  count = @change_owners(rack, correction, now)
  @regroup()
  new_sets = @sets().filter(set => set.0.rack == rack)

  var news = List<Text>()
  for (turn, reps) in old_sets {
    if new_sets.any(set => are_alike(set.0, turn) and set.1 == reps) { continue }
    news.push("void {turn} {reps[0].start} {reps[reps.size - 1].end}")
  }

  for (turn, reps) in new_sets {
    is_same = old_sets.any(set => are_alike(set.0, turn) and set.1 == reps)
    is_long_over = now - reps[reps.size - 1].end > @rest + 2s
    for edit each in @credits {
      if each.turn.rack != rack or not reps.has(each.rep) { continue }
      each = if is_same {
        was = old_credits.filter(other => other.turn.rack == rack and other.rep == each.rep)[0]
        Credited { ..was, set_id: each.set_id }
      } else {
        Credited { ..each, at: if is_long_over { Moment.epoch() } else { now }, is_told: false }
      }
    }

    if is_same { continue }
    for index, rep in reps {
      warnings = thresholds.map(
        each => has_dropped(reps[..index + 1], each) and not has_dropped(reps[..index], each)
      )
      news.push("{turn} {rep} {index + 1} {warnings}")
    }
  }

  (count, news)
}

fn describe_credits(news: [Event]) -> List<Text> {
  news.filter_map(event => {
    if event is :voided(set) { return "void {set.turn} {set.start} {set.end}" }
    :credited(credit, _) = event else return none
    warnings = thresholds.map(each => credit.slowdown.crossing(each, Moment.epoch()) is not none)
    "{credit.turn} {credit.rep} {credit.number} {warnings}"
  })
}

// Returns the sets that are finished now, and haven't been reported as they stand.
fn Model.finish_sets(edit self, now: Moment) -> List<Summary> {
  var finished = List<Summary>()
  for (turn, reps) in @sets() {
    members = @credits.filter(each => each.turn.rack == turn.rack and reps.has(each.rep))
    last = reps[reps.size - 1]
    is_over = @reports.any(
      stay => stay.turn.rack == turn.rack
        and not are_alike(stay.turn, turn)
        and stay.turn.from >= last.end
    )
    quiet = if is_over { 2s } else { @rest + 2s }
    if members.all(each => each.is_told) or members.any(each => now - each.at < quiet) { continue }

    total = reps.sum(rep => rep.speed.units)
    finished.push(Summary {
      turn,
      start: reps[0].start,
      end: last.end,
      count: reps.size,
      best: reps.sorted_by(rep => rep.speed)[reps.size - 1].speed,
      mean: MetersPerSecond.units((2 * total + reps.size) / (2 * reps.size)),
      last: last.speed,
      is_revised: members.any(each => each.is_told),
    })

    for edit credit in @credits {
      if members.has(credit) { credit.is_told = true }
    }
  }

  finished
}

// Checks that the gym has reported just what falls due at this time.
fn Model.check_reports(edit self, news: [Event], now: Moment) {
  var unassigned = List<(Text, Rep, Doubt, Hint?)>(), finished = List<Summary>()
  for event in news {
    match event {
      :credited(_, _) | :voided(_) => {}
      :unassigned(rack, rep, doubt, hint) => unassigned.push((rack, rep, doubt, hint))
      :finished(set) => finished.push(set)
    }
  }

  expect finished.map(set => "{set}").sorted() == @finish_sets(now).map(set => "{set}").sorted()

  var due_count = 0
  for index, each in copy @waiting {
    is_discarded = @is_discarded(each.rack, each.rep)
    if each.is_told or (now - each.arrived < 2s and not is_discarded) { continue }
    var doubts = @doubts(each.rack, each.rep)
    if each.was_missed and not is_discarded { doubts.push(:too_old) }
    hint = @hint(each.rack, each.rep)
    expect doubts.any(doubt => unassigned.has((each.rack, each.rep, doubt, hint)))
    @waiting[index].is_told = true
    due_count += 1
  }

  expect unassigned.size == due_count
}

// Checks what a coach who heard everything would know at the end, going by README.md's rules for
// which lines replace which.
fn Model.check_outcome(self, heard: [Event]) {
  var sets = List<(Turn, Moment, Moment, Int)>(), unassigned = List<(Text, Rep)>()
  var credits = List<(Turn, Rep)>()
  for event in heard {
    match event {
      :credited(credit, _) => {
        unassigned.retain(each => each != (copy credit.turn.rack, credit.rep))
        credits.push((credit.turn, credit.rep))
      }
      :voided(set) => {
        credits.retain(
          ((turn, rep)) => not (are_alike(turn, set.turn)
            and is_within(rep.start, rep.end, set.start, set.end))
        )
        sets.retain(
          ((turn, start, end, _)) => not (are_alike(turn, set.turn)
            and is_within(start, end, set.start, set.end))
        )
      }
      :unassigned(rack, rep, doubt, _) => {
        if doubt is :discarded { unassigned.retain(each => each != (copy rack, rep)) }
        unassigned.push((rack, rep))
      }
      :finished(set) => {
        count = sets.size
        sets.retain(
          ((turn, start, end, _)) => not are_alike(turn, set.turn)
            or start < set.start
            or end > set.end
        )
        expect set.is_revised == (sets.size < count)
        sets.push((set.turn, set.start, set.end, set.count))
      }
    }
  }

  expected =
    @sets().map(((turn, reps)) => (turn, reps[0].start, reps[reps.size - 1].end, Int(reps.size)))
  expect sets.map(set => "{set}").sorted() == expected.map(set => "{set}").sorted()
  expect unassigned.map(each => "{each}").sorted()
    == @waiting.map(each => "{(each.rack, each.rep)}").sorted()
  expect credits.map(((turn, rep)) => describe_owner(turn, rep)).sorted()
    == @credits.map(each => describe_owner(each.turn, each.rep)).sorted()
}

// Checks that a coach who asked for unassigned repetitions is left with just those that have no
// owner, whomever they follow, and was never told to withdraw one that they didn't have.
fn Model.check_leftovers(self, heard: [Event], followed: [(Text, Interest)]) {
  var coach = Interests { unassigned: true }, leftovers = Set<Text>()
  for (athlete, interest) in followed { coach.apply(:follow(athlete, interest), Moment.epoch()) }
  for notice in heard.flat_map(event => coach.notices(event)) {
    line = lines.notice(notice)
    key = line.words().filter(word => word.cut('=').0 is "rack" | "start").join(" ")
    match line.cut(' ').0 {
      "UNASSIGNED" => _ = leftovers.add(key)
      "REP" => _ = leftovers.swap_remove(key)
      "SETTLED" => expect leftovers.swap_remove(key)
      else => {}
    }
  }

  expect leftovers == Set.of(@waiting.map(each => "rack={each.rack} start={each.rep.start.ms()}"))
}

fn describe_owner(turn: Turn, rep: Rep) -> Text { "{turn.athlete} {turn.rack} {turn.load} {rep}" }

const loads: List<Load> = [100, 100, 80]
const speeds: List<Speed> = [0.4, 0.5, 0.8, 0.801, 1]

// A long run lasts for hours, so the gym has to forget and to refuse. In a late one, repetitions
// pass the hour while they wait for their stays.
table Run | unit: Duration | lag: Duration {
  short   | 1s             | 0s
  long    | 4m             | 0s
  late    | 1s             | 3595s
}

test "the gym agrees with a plain model" (seed: u64, run: Run) { compare(seed, run, false) }

test "the gym agrees with a plain model while coaches correct it" (seed: u64, run: Run) {
  compare(seed, run, true)
}

// The runs above seldom have a repetition that needs several stays. Here most do.
test "the gym agrees with a plain model where stays are as short as repetitions" (seed: u64) {
  var rng = random.new(seed), gym = Gym(1s), model = Model { rest: 1s }, heard = List<Event>()
  zero = Moment.from_seconds(1_000_000)
  now = zero + 1s
  for _ in 0..40 {
    from = zero + 1ms * rng.below(40)
    until = from + 1ms * rng.below(8)
    var news = List<Event>()
    if from < until and rng.below(3) == 0 {
      rep = Rep { start: from, end: until, speed: 1 }
      expect refusal_of(() => news = gym.record_rep("r1", rep, now))
        == model.add_rep("r1", rep, now)
    } else {
      usual = Turn { athlete: "a0", rack: "r1", load: 100, from }
      turn = match rng.below(16) {
        0 => Turn { ..usual, athlete: "a1" }
        1 => Turn { ..usual, rack: "r0" }
        2 => Turn { ..usual, load: 80 }
        else => usual
      }

      news = gym.record_stay(Stay { turn, until }, now)
      expect model.add_stay(Stay { turn, until }, now) is none
    }

    expect describe_credits(news) == model.credit_waiting(now)
    heard.append(news)
  }

  news = timer.tick(edit gym, now + 3s)
  model.check_reports(news, now + 3s)
  model.check_outcome(heard + news)
}

fn compare(seed: u64, run: Run, has_corrections: Bool) {
  unit = run.unit
  var rng = random.new(seed), now = Moment.from_seconds(1_000_000)
  var gym = Gym(unit * 3), model = Model { rest: unit * 3 }, heard = List<Event>()
  for _ in 0..150 {
    rack = "r{rng.below(2)}"
    var news = List<Event>()
    match rng.below(if has_corrections { 19 } else { 16 }) {
      0..=6 => {
        start = now - run.lag - unit * rng.below(18)
        length = if rng.below(5) > 0 { 1 } else { 2 + rng.below(3) }
        rep = Rep { start, end: start + unit * length, speed: speeds[rng.below(5)] }
        refusal = refusal_of(() => news = gym.record_rep(rack, rep, now))
        expect refusal == model.add_rep(rack, rep, now)
      }
      7..=10 => {
        stay = random_stay(edit rng, model.reports, rack, unit, now - run.lag)
        refusal = refusal_of(() => news = gym.record_stay(stay, now))
        expect refusal == model.add_stay(stay, now)
      }
      16..=18 => {
        correction = random_correction(edit rng, unit, now - run.lag)
        refusal = refusal_of(() => news = gym.correct(rack, correction, now))
        expect refusal == refusal_for(correction, now)
        if refusal is not none { continue }
        expect (gym.count_covered(rack, correction), describe_credits(news))
          == model.correct(rack, correction, now)
        heard.append(news)
        news = timer.tick(edit gym, now)
        model.check_reports(news, now)
      }
      else => {
        now += unit * (1 + rng.below(2))
        timer.forget(edit gym, now)
        news = timer.tick(edit gym, now)
        model.check_reports(news, now)
      }
    }

    expect describe_credits(news) == model.credit_waiting(now)
    heard.append(news)
  }

  heard.append(timer.tick(edit gym, now + 1h))
  model.check_outcome(heard)
  model.check_leftovers(
    heard,
    List.filled_by(
      rng.below(4),
      n => (
        "a{n}",
        Interest { reps: rng.below(2) == 0, sets: rng.below(2) == 0, drop: :percent(20) },
      ),
    ),
  )
}

fn refusal_of(command: fn() fails Refusal) -> Refusal? {
  command() catch refusal { return refusal }
  none
}

// Usually lengthens the rack's newest turn, and sometimes begins another, now or in the past. Some
// of those are the same athlete and load again, as from a second tablet or one that has restarted.
fn random_stay(
  edit rng: random.Rng,
  reports: [Stay],
  rack: Str,
  unit: Duration,
  now: Moment,
) -> Stay {
  latest = reports.last_where(stay => stay.turn.rack == rack)
  if rng.below(4) > 0 and latest is some(newest) {
    return Stay { turn: newest.turn, until: max(newest.turn.from, now - unit * rng.below(3)) }
  }

  age = if rng.below(3) == 0 { rng.below(35) } else { 0 }
  from = now - unit * age
  turn = if rng.below(4) == 0 and latest is some(newest) {
    Turn { ..newest.turn, from }
  } else {
    Turn { athlete: "a{rng.below(3)}", rack, load: loads[rng.below(3)], from }
  }

  Stay { turn, until: from + unit * rng.below(age + 1) }
}

// Spans are mostly short, so that corrections leave most of what the stays decided.
fn random_correction(edit rng: random.Rng, unit: Duration, now: Moment) -> Correction {
  from = now - unit * rng.below(20)
  length = if rng.below(4) > 0 { 1 + rng.below(2) } else { rng.below(10) }
  ruling: Ruling = if rng.below(3) == 0 {
    :discard
  } else {
    :assign("a{rng.below(3)}", loads[rng.below(3)])
  }

  Correction { from, until: from + unit * length, ruling }
}
