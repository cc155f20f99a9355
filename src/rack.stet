// Joins one rack's two streams by time: the sensor's repetitions and the tablet's stays. Either may
// be late or out of order.
import ./events { Event }
import ./lifting { Name, Refusal, Rep, Stay, Turn }
import ./ownership { Doubt, TurnsByAthlete }
import ./quotas
import ./sets { LiftSet }
import ./window

// How long a repetition waits for the tablet before it's reported as unassigned.
const tablet_wait = 2s

// A repetition with no owner yet. `report_at` is none once it has been reported as unassigned, and
// it can still be credited after that.
data Unowned { rep: Rep, doubt: Doubt, report_at: Moment? }

pub type Rack {
  name: Name,
  rest: Duration,  // the pause that ends a set
  stays: List<Stay> = [],
  unowned: List<Unowned> = [],  // in the order they were measured
  sets: List<LiftSet> = [],
}
  claim sets.are_grouped(@sets, @rest)

pub fn Rack.new(name: Name, rest: Duration) -> Rack { Rack { name, rest } }

// Every credit among the events goes to the clear owner, going by this rack's stays.
spec fn Rack.justifies(self, news: [Event], turns: TurnsByAthlete) -> Bool {
  every event in news {
    if event is :credited(credit) {
      ownership.is_clear_owner(credit.turn, credit.rep, @stays, turns)
    }
  }
}

spec fn Rack.rep_total(self) -> Int { @unowned.size + sets.rep_total(@sets) }

spec fn Rack.knows(self, rep: Rep) -> Bool {
  (any waiting in @unowned { waiting.rep == rep }) or any set in @sets { set.reps.has(rep) }
}

// A sensor that reconnects may send a repetition again, which changes nothing.
pub fn Rack.record_rep(edit self, rep: Rep, turns: TurnsByAthlete, now: Moment) -> List<Event> {
  claim if succeeds { @justifies(result, turns) }

  // An accepted repetition is kept, and counted once however often it's sent.
  claim if succeeds { @knows(rep) }
  claim if succeeds and not (old self).knows(rep) {
    @rep_total() == (old self).rep_total() + 1
  } else {
    identical(self, old self)
  }

  if @any_rep(known => known == rep) { return [] }
  if @any_rep(known => known.overlaps(rep)) { fail Refusal.overlap }
  if @rep_count() >= quotas.max_reps_per_rack { fail Refusal.full }

  match ownership.judge(rep, @stays, turns) {
    :owned(turn) => [@credit(turn, rep, now)]
    :unclear(doubt) => {
      position = @unowned.partition_point(waiting => waiting.rep.end < rep.end)
      @unowned.insert(position, Unowned { rep, doubt, report_at: now + tablet_wait })
      []
    }
  }
}

fn Rack.rep_count(self) -> Int { @unowned.size + @sets.sum(set => set.reps.size) }

fn Rack.any_rep(self, matches: fn(Rep) -> Bool) -> Bool {
  @unowned.any(waiting => matches(waiting.rep))
    or @sets.any(set => set.reps.any(rep => matches(rep)))
}

fn Rack.credit(edit self, turn: Turn, rep: Rep, now: Moment) -> Event {
  :credited(sets.add(edit @sets, turn, rep, @rest, now))
}

// Records a new stay or lengthens a known one, and credits the repetitions that were waiting for
// it.
pub fn Rack.record_stay(edit self, stay: Stay, turns: TurnsByAthlete, now: Moment) -> List<Event> {
  claim if succeeds { @justifies(result, turns) }
  claim @rep_total() == (old self).rep_total()

  var news_from = stay.turn.from
  if edit @stays.first_where(known => known.turn == stay.turn) is some(known) {
    if stay.until <= known.until { return [] }
    news_from = replace(edit known, stay).until
  } else {
    if @stays.size >= quotas.max_turns_per_rack { fail Refusal.full }
    @stays.push(stay)
  }

  @judge_again(news_from, stay.until, turns, now)
}

// Looks again at the unowned repetitions that touch a span of time.
fn Rack.judge_again(
  edit self,
  from: Moment,
  until: Moment,
  turns: TurnsByAthlete,
  now: Moment,
) -> List<Event> {
  claim @justifies(result, turns)
  claim @rep_total() == (old self).rep_total()

  var news = List<Event>()
  for waiting in replace(edit @unowned, []) {
    rep = waiting.rep
    if rep.end <= from or until <= rep.start or not window.can_judge(rep, now) {
      @unowned.push(waiting)
      continue
    }

    match ownership.judge(rep, @stays, turns) {
      :owned(turn) => news.push(@credit(turn, rep, now))
      :unclear(doubt) => @unowned.push(Unowned { ..waiting, doubt })
    }
  }

  news
}

fn Unowned.is_due(self, now: Moment) -> Bool { @report_at is some(due) and due <= now }

fn Rack.latest_step_in(self) -> Moment? { @stays.max_by(stay => stay.turn.from)?.turn.from }

// Whether `pass_time` would report anything.
pub fn Rack.has_news(self, now: Moment) -> Bool {
  step_in = @latest_step_in()
  @unowned.any(waiting => waiting.is_due(now)) or @sets.any(set => set.is_due(step_in, @rest, now))
}

// Reports the repetitions that have waited long enough for an owner, and the sets that are
// finished.
pub fn Rack.pass_time(edit self, now: Moment) -> List<Event> {
  var news = List<Event>()
  for edit waiting in @unowned {
    if not waiting.is_due(now) { continue }
    waiting.report_at = none
    news.push(:unassigned(@name, waiting.rep, waiting.doubt))
  }

  for summary in sets.finish_due(edit @sets, @latest_step_in(), @rest, now) {
    news.push(:finished(summary))
  }

  news
}

// Drops what can no longer matter. Anything that's still to be reported is kept.
pub fn Rack.forget(edit self, now: Moment) {
  @stays.retain(stay => window.keeps_turn(stay.turn, now))
  @unowned.retain(waiting => waiting.report_at is not none or window.keeps_rep(waiting.rep, now))
  @sets.retain(set => set.grew_at is not none or window.keeps_turn(set.turn, now))
}

pub fn Rack.is_empty(self) -> Bool {
  @stays.is_empty() and @unowned.is_empty() and @sets.is_empty()
}
