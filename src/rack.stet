// Joins one rack's two streams by time: the sensor's repetitions and the tablet's stays. Either may
// be late or out of order.
part apply_correction, proofs/rack

import ./correction_history { CorrectionHistory }
import ./drops { Fall, Threshold }
import ./events { Event }
import ./hints
import ./lifting { Correction, Name, Refusal, Rep, Stay, Turn, latest_turn }
import ./ownership { Doubt, TurnsByAthlete, Verdict }
import ./quotas
import ./sets { Changes, Credit, LiftSet, Member, Scope }
import ./window

// How long a repetition waits for the tablet before it's reported as unassigned.
const tablet_wait = 2s

// A repetition with no owner yet, or one that was discarded. `report_at` is none once it has been
// reported as unassigned, and it can still be credited after that.
data Unowned { rep: Rep, doubt: Doubt, report_at: Moment? }

fn Unowned.is_reported(self) -> Bool { @report_at is none }

pub type Rack {
  pub readonly name: Name,
  rest: Duration,  // the longest pause between two repetitions in a set
  pub readonly stays: List<Stay> = [],
  unowned: List<Unowned> = [],  // in the order they were measured
  sets: List<LiftSet> = [],
  pub readonly corrections: CorrectionHistory = CorrectionHistory(),
} where rest > 0s
  claim sets.are_grouped(@sets, @rest)

  // No repetition is kept twice, whether in one set, in two, or in a set and among the unowned.
  claim every rep: Rep {
    times_unowned(@unowned, rep) + sets.times_held(@sets, rep) <= 1
  }

  // No two of them overlap.
  claim every rep: Rep {
    every other: Rep {
      if @knows(rep) and @knows(other) { rep.is_clear_of(other) }
    }
  }

  // No turn lasts over an hour, which is what makes it safe to forget one.
  claim every stay in @stays {
    stay.turn.rack == @name and stay.until - stay.turn.from <= 1h
  }
  claim every set in @sets { set.turn.rack == @name }

  // Each repetition has the owner that the last correction covering it gave.
  claim every set in @sets {
    every rep in set.reps {
      if @corrections.deciding(rep) is some(correction) { correction.names(set.turn) }
    }
  }
  claim every entry in @unowned {
    if @corrections.deciding(entry.rep) is some(correction) {
      correction.ruling is :discard and entry.doubt is :discarded
    }
  }

pub fn Rack.new(name: Name, rest: Duration) -> Rack { Rack { name, rest } }

// ## Terms for the claims

pub spec fn empty(name: Name, rest: Duration) -> Rack {
  require rest > 0s

  Rack { name, rest }
}

spec fn times_unowned(unowned: [Unowned], rep: Rep) -> Int {
  unowned.count(entry => entry.rep == rep)
}

pub spec fn Rack.rep_total(self) -> Int { @unowned.size + sets.rep_total(@sets) }

// The repetition is waiting for an owner, or has been discarded.
pub spec fn Rack.is_unowned(self, rep: Rep) -> Bool {
  any entry in @unowned { entry.rep == rep }
}

pub spec fn Rack.has_discarded(self, rep: Rep) -> Bool {
  any entry in @unowned { entry.rep == rep and entry.doubt is :discarded }
}

// The repetition's latest report was as unassigned, and no other is due.
spec fn was_reported(unowned: [Unowned], rep: Rep) -> Bool {
  any entry in unowned { entry.rep == rep and entry.report_at is none }
}

pub spec fn Rack.has_credited(self, turn: Turn, rep: Rep) -> Bool { sets.holds(@sets, turn, rep) }

pub spec fn Rack.knows(self, rep: Rep) -> Bool {
  @is_unowned(rep) or any set in @sets { set.reps.has(rep) }
}

// Coaches have still to be told of the repetition, as unassigned or as part of a finished set.
pub spec fn Rack.owes(self, rep: Rep) -> Bool {
  (any entry in @unowned { entry.rep == rep and entry.report_at is not none })
    or sets.is_open(@sets, rep)
}

pub spec fn Rack.owes_nothing(self) -> Bool {
  every rep: Rep { not @owes(rep) }
}

// The repetition isn't new, or else it overlaps no other and there's room for it.
pub spec fn Rack.has_place_for(self, rep: Rep) -> Bool {
  is_free = (every entry in @unowned { not entry.rep.overlaps(rep) }) and every set in @sets {
    every each in set.reps { not each.overlaps(rep) }
  }

  @knows(rep) or (is_free and @rep_total() < 5000)
}

// Every credit among the events goes to the owner that a correction gave, or else to the clear
// owner, going by this rack's stays. Of two turns that both cover the repetition, that's the later
// one.
spec fn Rack.justifies(self, news: [Event], turns: TurnsByAthlete) -> Bool {
  every event in news {
    if event is :credited(credit, _) {
      match @corrections.deciding(credit.rep) {
        some(correction) => correction.names(credit.turn) and credit.turn.rack == @name
        none => ownership.is_clear_owner(credit.turn, credit.rep, @stays, turns)
          and ownership.is_latest(credit.turn, credit.rep, @stays)
      }
    }
  }
}

// The events are just the credits that were made since `before`, once each, and say which of them
// stood unassigned. No earlier credit has been withdrawn or moved, and nothing that coaches were
// owed has been dropped.
pub spec fn Rack.announces(self, before: Rack, news: [Event]) -> Bool {
  (every event in news {
    event is :credited(credit, settles)
      and @has_credited(credit.turn, credit.rep)
      and @owes(credit.rep)
      and settles == was_reported(before.unowned, credit.rep)
  })
    and (every rep: Rep {
      sets.times_held(@sets, rep)
        == sets.times_held(before.sets, rep) + events.times_credited(news, rep)
    })
    and (every set in before.sets {
      every rep in set.reps { @has_credited(set.turn, rep) }
    })
    and every rep: Rep {
      if before.owes(rep) { @owes(rep) }
    }
}

pub spec fn Rack.has_parted(self, turn: Turn, rep: Rep, other: Rep) -> Bool {
  sets.are_parted(@sets, turn, rep, other, @rest)
}

// No set has been split since `before`. A new one has been begun within a rest of another that's
// like it only where a step-in came between them.
pub spec fn Rack.keeps_sets_whole(self, before: Rack, turns: TurnsByAthlete) -> Bool {
  every rep: Rep {
    every other: Rep {
      (sets.are_together(@sets, rep, other) or not sets.are_together(before.sets, rep, other))
        and every turn: Turn {
          if @has_parted(turn, rep, other) {
            before.has_parted(turn, rep, other)
              or ownership.is_interrupted(turn, rep, other, @stays, turns)
          }
        }
    }
  }
}

pub spec fn Rack.parts_no_more_than(self, before: Rack) -> Bool {
  every turn: Turn {
    every rep: Rep {
      every other: Rep {
        if @has_parted(turn, rep, other) { before.has_parted(turn, rep, other) }
      }
    }
  }
}

// If `before` had the repetition, so has this rack, and any credit or correction for it stands.
pub spec fn Rack.still_has(self, rep: Rep, before: Rack) -> Bool {
  (if before.knows(rep) {
    @knows(rep) and @has_discarded(rep) == before.has_discarded(rep)
  })
    and @corrections.deciding(rep) == before.corrections.deciding(rep)
    and every turn: Turn {
      if before.has_credited(turn, rep) { @has_credited(turn, rep) }
    }
}

// ## Recording

// A sensor that reconnects may send a repetition again, which changes nothing.
pub fn Rack.record_rep(edit self, rep: Rep, turns: TurnsByAthlete, now: Moment) -> List<Event> {
  claim succeeds == (old self).has_place_for(rep)
  claim if succeeds { @justifies(result, turns) and @announces(old self, result) }
  claim @keeps_sets_whole(old self, turns)
  claim @name == old @name and @stays == old @stays and @corrections == old @corrections

  // An accepted repetition is kept, and counted once however often it's sent.
  claim if succeeds { @knows(rep) }
  claim if succeeds and not (old self).knows(rep) {
    @rep_total() == (old self).rep_total() + 1
  } else {
    identical(self, old self)
  }

  // A new one that no correction covers is left waiting only if it has no clear owner, and the
  // others stay as they were.
  claim if succeeds and not (old self).knows(rep) {
    @owes(rep)
      and if @corrections.deciding(rep) is none {
        @is_unowned(rep) == not ownership.has_clear_owner(rep, @stays, turns)
          and not @has_discarded(rep)
      }
  }

  claim every other: Rep {
    other == rep
      or (@knows(other) == (old self).knows(other)
        and @is_unowned(other) == (old self).is_unowned(other)
        and @has_discarded(other) == (old self).has_discarded(other))
  }

  if @any_rep(known => known == rep) { return [] }
  if @any_rep(known => known.overlaps(rep)) { fail Refusal.overlap }
  if @rep_count() >= quotas.max_reps_per_rack { fail Refusal.full }

  match @judge(rep, turns) {
    :owned(turn) => [:credited(@credit(rep, turn, turns, now), settles: false)]
    :unclear(doubt) => {
      report_at = if doubt is :discarded { now } else { now + tablet_wait }
      position = @unowned.partition_point(entry => entry.rep.end < rep.end)
      @unowned.insert(position, Unowned { rep, doubt, report_at })
      []
    }
  }
}

fn Rack.judge(self, rep: Rep, turns: TurnsByAthlete) -> Verdict {
  correction = @corrections.deciding(rep) else return ownership.judge(rep, @stays, turns)
  ownership.verdict_of(correction, @name)
}

// Puts a repetition in its owner's set.
fn Rack.credit(edit self, rep: Rep, owner: Turn, turns: TurnsByAthlete, now: Moment) -> Credit {
  proved require owner.rack == @name
  proved require if @corrections.deciding(rep) is some(correction) { correction.names(owner) }
  proved require every other: Rep {
    if @knows(other) { other != rep and other.is_clear_of(rep) }
  }

  var visit = ownership.visit_around(rep, owner, @stays, turns)
  sets.stretch(edit visit, @sets, owner, rep, @corrections)
  sets.add(edit @sets, owner, rep, visit, @rest, now)
}

fn Rack.rep_count(self) -> Int { @unowned.size + @sets.sum(set => set.reps.size) }

fn Rack.any_rep(self, matches: fn(Rep) -> Bool) -> Bool {
  @unowned.any(entry => matches(entry.rep)) or @sets.any(set => set.reps.any(rep => matches(rep)))
}

// Records a new stay or lengthens a known one, and credits the repetitions that were waiting for
// it.
pub fn Rack.record_stay(edit self, stay: Stay, turns: TurnsByAthlete, now: Moment) -> List<Event> {
  proved require stay.turn.rack == @name and stay.until - stay.turn.from <= 1h
  claim succeeds
    == ((old @stays).size < 2000 or any known in old @stays { known.turn == stay.turn })
  claim if fails { identical(self, old self) }
  claim if succeeds { @justifies(result, turns) and @announces(old self, result) }
  claim @keeps_sets_whole(old self, turns)
  claim @name == old @name and @corrections == old @corrections

  // The stay is kept, along with all that was reported before, and nothing is made up.
  claim if succeeds { ownership.includes(@stays, stay) }
  claim every known in old @stays { ownership.includes(@stays, known) }
  claim every known in @stays { known == stay or (old @stays).has(known) }

  // The rack has the same repetitions.
  claim every rep: Rep { @has_discarded(rep) == (old self).has_discarded(rep) }
  claim @rep_total() == (old self).rep_total()
  claim every rep: Rep { @knows(rep) == (old self).knows(rep) }
  claim every rep: Rep {
    if @is_unowned(rep) { (old self).is_unowned(rep) }
  }

  // None that this stay gives a clear owner is left waiting, unless it's over an hour old or was
  // discarded.
  claim every rep: Rep {
    if @is_unowned(rep)
        and not @has_discarded(rep)
        and now - rep.start <= 1h
        and ownership.has_clear_owner(rep, @stays, turns) {
      ownership.has_clear_owner(rep, old @stays, turns)
    }
  }

  var news_from = stay.turn.from
  if edit @stays.first_where(known => known.turn == stay.turn) is some(known) {
    if stay.until <= known.until { return [] }
    news_from = replace(edit known, stay).until
  } else {
    if @stays.size >= quotas.max_turns_per_rack { fail Refusal.full }
    @stays.push(stay)
  }

  @judge_again(news_from, stay.until, turns, now)
}

// Looks again at the unowned repetitions that touch a span of time.
fn Rack.judge_again(
  edit self,
  from: Moment,
  until: Moment,
  turns: TurnsByAthlete,
  now: Moment,
) -> List<Event> {
  claim @justifies(result, turns) and @announces(old self, result)
  claim @keeps_sets_whole(old self, turns)
  claim @name == old @name and @stays == old @stays and @corrections == old @corrections
  claim every rep: Rep { @has_discarded(rep) == (old self).has_discarded(rep) }
  claim @rep_total() == (old self).rep_total()
  claim every rep: Rep { @knows(rep) == (old self).knows(rep) }
  claim every rep: Rep {
    if @is_unowned(rep) { (old self).is_unowned(rep) }
  }

  claim every entry in @unowned {
    rep = entry.rep
    if from < rep.end
        and rep.start < until
        and now - rep.start <= 1h
        and entry.doubt is not :discarded {
      not ownership.has_clear_owner(rep, @stays, turns)
    }
  }

  var news = List<Event>()
  spec before = self
  proof keeps_each_in_one_place(self)
  entries = replace(edit @unowned, [])
  for index, entry in entries {
    invariant every event in news {
      event is :credited(credit, settles)
        and sets.is_open(@sets, credit.rep)
        and settles == was_reported(before.unowned, credit.rep)
    }

    invariant every rep: Rep {
      times_unowned(@unowned, rep) + events.times_credited(news, rep)
        == times_unowned(entries[..index], rep)
    }

    invariant every rep: Rep {
      sets.times_held(@sets, rep)
        == sets.times_held(before.sets, rep) + events.times_credited(news, rep)
    }

    invariant every set in before.sets {
      every rep in set.reps { @has_credited(set.turn, rep) }
    }

    invariant @keeps_sets_whole(before, turns)
    invariant every done in entries[..index] {
      sets.is_open(@sets, done.rep)
        or any kept in @unowned { kept.rep == done.rep and kept.report_at == done.report_at }
    }

    invariant every kept in @unowned {
      any done in entries {
        done.rep == kept.rep and (done.doubt is :discarded) == (kept.doubt is :discarded)
      }
    }

    invariant every done in entries[..index] {
      if done.doubt is :discarded { @unowned.has(done) }
    }

    invariant every set in @sets {
      every rep in set.reps {
        if @corrections.deciding(rep) is some(correction) { correction.names(set.turn) }
      }
    }

    invariant every set in @sets {
      every rep in set.reps { before.knows(rep) }
    }

    rep = entry.rep
    if rep.end <= from or until <= rep.start or entry.doubt is :discarded {
      @unowned.push(entry)
      continue
    }

    if not window.can_judge(rep, now) {
      @unowned.push(Unowned { ..entry, doubt: :too_old })
      continue
    }

    match ownership.judge(rep, @stays, turns) {
      :owned(turn) =>
        news.push(:credited(@credit(rep, turn, turns, now), settles: entry.is_reported()))
      :unclear(doubt) => @unowned.push(Unowned { ..entry, doubt })
    }
  }

  news
}

// ## Catching a coach up

// Each of the athlete's unfinished sets that has reached the threshold has a warning.
pub spec fn Rack.has_every_drop_in(
  self,
  warnings: [(Turn, Fall)],
  athlete: Name,
  threshold: Threshold,
) -> Bool {
  every set in @sets {
    if set.calls_for_warning(athlete, threshold) {
      any warning in warnings { set.is_named_by(warning, threshold) }
    }
  }
}

pub spec fn Rack.calls_for(
  self,
  warning: (Turn, Fall),
  athlete: Name,
  threshold: Threshold,
) -> Bool {
  any set in @sets {
    set.calls_for_warning(athlete, threshold) and set.is_named_by(warning, threshold)
  }
}

pub fn Rack.drops_so_far(self, athlete: Name, threshold: Threshold) -> List<(Turn, Fall)> {
  claim @has_every_drop_in(result, athlete, threshold)
  claim every warning in result { @calls_for(warning, athlete, threshold) }

  sets.drops_so_far(@sets, athlete, threshold)
}

// ## Passing time

fn Unowned.is_due(self, now: Moment, scope: Scope) -> Bool {
  @report_at is some(due) and (scope is :everything or due <= now)
}

// The hint is found only now, so that it goes by the stays that came while the repetition waited.
fn Unowned.report(self, rack: Name, stays: [Stay]) -> Event {
  :unassigned(rack, @rep, @doubt, hints.for_rep(@rep, @doubt, stays))
}

// The latest turn, and the latest with another athlete or load. If a set has been followed by a
// turn that differs from its own, it has been followed by one of these that does.
fn Rack.latest_turns(self) -> List<Turn> {
  latest = latest_turn(@stays, _ => true) else return []
  other =
    latest_turn(@stays, stay => stay.turn.differs_in_athlete_or_load(latest)) else return [latest]
  [latest, other]
}

// Something has waited its full time, and still hasn't been reported.
pub spec fn Rack.is_overdue(self, now: Moment) -> Bool {
  (any entry in @unowned { entry.report_at is some(due) and due <= now })
    or any set in @sets { set.grew_at is some(grew_at) and now - grew_at >= @rest + 2s }
}

// The event is a true report of the repetition: as unassigned, or in the summary of its own set.
pub spec fn Rack.is_told_by(self, rep: Rep, event: Event) -> Bool {
  match event {
    :credited(_, _) | :voided(_) => false
    :unassigned(rack, told, _, _) => rack == @name and told == rep and @is_unowned(rep)
    :finished(summary) => any set in @sets { set.reps.has(rep) and summary.describes(set) }
  }
}

// The two racks have the repetition with the same owner, or both unowned, or neither has it.
pub spec fn Rack.agrees_on(self, rep: Rep, other: Rack) -> Bool {
  @knows(rep) == other.knows(rep)
    and @is_unowned(rep) == other.is_unowned(rep)
    and @has_discarded(rep) == other.has_discarded(rep)
    and every turn: Turn { @has_credited(turn, rep) == other.has_credited(turn, rep) }
}

// Whether `pass_time` would report anything.
pub fn Rack.has_news(self, now: Moment, scope: Scope) -> Bool {
  claim if @is_overdue(now) { result }
  claim if scope is :everything and not @owes_nothing() { result }

  latest = @latest_turns()
  @unowned.any(entry => entry.is_due(now, scope))
    or @sets.any(set => set.is_due(latest, @rest, now, scope))
}

// Nothing is overdue, and a repetition has stopped being owed only if an event reports it. The rack
// is otherwise as it was.
pub spec fn Rack.has_caught_up(self, before: Rack, news: [Event], now: Moment) -> Bool {
  @name == before.name
    and @stays == before.stays
    and @corrections == before.corrections
    and not @is_overdue(now)
    and (every rep: Rep { @agrees_on(rep, before) })
    and every rep: Rep {
      if before.owes(rep) {
        @owes(rep) or any event in news { before.is_told_by(rep, event) }
      } else {
        not @owes(rep)
      }
    }
}

// The event reports something that was owed and no longer is, and so won't be reported again.
pub spec fn Rack.has_reported(self, before: Rack, event: Event) -> Bool {
  (any rep: Rep { before.owes(rep) and before.is_told_by(rep, event) }) and every rep: Rep {
    if before.is_told_by(rep, event) { not @owes(rep) }
  }
}

// Reports the repetitions that have waited long enough for an owner, and the sets that are
// finished. For a shutdown, the scope is everything, and nothing waits any longer.
pub fn Rack.pass_time(edit self, now: Moment, scope: Scope) -> List<Event> {
  claim @has_caught_up(old self, result, now)
  claim @parts_no_more_than(old self)
  claim if scope is :everything { @owes_nothing() }
  claim every event in result { @has_reported(old self, event) }
  claim every event in result {
    if event is :unassigned(_, rep, doubt, hint) { hints.is_right(hint, @name, rep, doubt, @stays) }
  }

  proof keeps_each_in_one_place(self)
  proof summaries_differ(self)
  unassigned = report_due(edit @unowned, @name, @stays, now, scope)
  summaries = sets.finish_due(edit @sets, @latest_turns(), @rest, now, scope)

  // Taking one kind of event at a time keeps the proof quick.
  prove every event in unassigned { @has_reported(old self, event) }

  // A summary reports its set's first repetition, among others.
  prove every summary in summaries {
    any set in old @sets {
      set.grew_at is not none
        and (old self).owes(set.reps[0])
        and (old self).is_told_by(set.reps[0], :finished(summary))
    }
  }

  // No other set has the same summary, or any of the same repetitions.
  prove every summary in summaries { @has_reported(old self, :finished(summary)) }
  unassigned + summaries.map(summary => Event.finished(summary))
}

fn report_due(
  edit unowned: List<Unowned>,
  rack: Name,
  stays: [Stay],
  now: Moment,
  scope: Scope,
) -> List<Event> {
  claim unowned.size == (old unowned).size
  claim result.size == (old unowned).count(entry => entry.is_due(now, scope))
  claim every index, entry in old unowned {
    if entry.is_due(now, scope) {
      unowned[index] == Unowned { ..entry, report_at: none }
        and result.has(entry.report(rack, stays))
    } else {
      unowned[index] == entry
    }
  }

  claim every event in result {
    any entry in old unowned {
      entry.is_due(now, scope) and event == entry.report(rack, stays)
    }
  }

  var news = List<Event>()
  for edit entry in unowned {
    if not entry.is_due(now, scope) { continue }
    entry.report_at = none
    news.push(entry.report(rack, stays))
  }

  news
}

// Only stays over two hours old are gone. A repetition is gone only if it has been reported, and is
// too old to be accepted again or to overlap one that is. Corrections still decide all that's
// newer.
pub spec fn Rack.has_forgotten(self, before: Rack, now: Moment) -> Bool {
  @name == before.name
    and (every stay: Stay {
      @stays.has(stay) == (before.stays.has(stay) and now - stay.turn.from <= 2h)
    })
    and (every rep: Rep { @owes(rep) == before.owes(rep) })
    and (every rep: Rep {
      @corrections.deciding(rep) == before.corrections.deciding(rep) or now - rep.end > 1h
    })
    and every rep: Rep {
      @agrees_on(rep, before) or (not @knows(rep) and now - rep.end > 1h)
    }
}

// Drops what can no longer matter. Anything that's still to be reported is kept.
pub fn Rack.forget(edit self, now: Moment) {
  claim @has_forgotten(old self, now)
  claim @parts_no_more_than(old self)

  proof keeps_each_in_one_place(self)
  @corrections.forget(now)
  @stays.retain(stay => window.keeps_turn(stay.turn, now))
  @unowned.retain(entry => not entry.is_reported() or window.keeps_rep(entry.rep, now))
  @sets.retain(
    set => set.grew_at is not none or window.keeps_turn(set.turn, now) or set.can_grow(@rest, now)
  )
}

pub fn Rack.is_empty(self) -> Bool {
  @stays.is_empty() and @unowned.is_empty() and @sets.is_empty() and @corrections.is_empty()
}
