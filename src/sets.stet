// Groups credited repetitions into sets. The grouping goes by when they were measured, so a
// late one can lengthen a set, or fill the gap between two and join them.
part regrouping, proofs/sets

import ./correction_history { CorrectionHistory }
import ./drops { Fall, PastFall, Slowdown, Threshold }
import ./lifting { MetersPerSecond, Name, Rep, Speed, Turn }
import ./ownership { Visit }
import ./window

// A set's repetitions are credited to turns of one athlete, rack and load.
pub type LiftSet {
  pub readonly turn: Turn,        // the earliest of those
  pub readonly reps: List<Rep>,   // in the order they were measured
  pub readonly grew_at: Moment?,  // when its wait for more began, or none once it's reported
  // when coaches last heard of any part of it as a finished set
  pub readonly reported_at: Moment?,
} where not reps.is_empty()
  claim every later in 0..@reps.size {
    every earlier in 0..later { @reps[earlier].end <= @reps[later].end }
  }
  claim every rep in @reps {
    every other in @reps { rep.is_clear_of(other) }
  }

// What coaches are told of a finished set.
pub data Summary {
  turn: Turn,
  start: Moment,
  end: Moment,
  count: Size,
  best: Speed,
  mean: MetersPerSecond,
  last: Speed,
  is_revised: Bool,
}

fn LiftSet.last_rep(self) -> Rep { @reps[@reps.size - 1] }

fn LiftSet.finished_at(self) -> Moment? {
  if @grew_at is none { @reported_at } else { none }
}

// A coach who has had this threshold since then has been warned of the set.
spec fn LiftSet.has_warned(self, threshold: Threshold, since: Moment) -> Bool {
  drops.has_drop(@reps, threshold)
    and not (@grew_at is none and @reported_at is some(time) and time <= since)
}

// `rest` is the longest pause in a set, from the end of one repetition to the start of the next.
fn LiftSet.reaches(self, turn: Turn, rep: Rep, visit: Visit, rest: Duration) -> Bool {
  claim if visit.has(rep) and every each in @reps { each.is_clear_of(rep) } {
    result == @is_near(turn, rep, visit, rest)
  }

  first = @reps[0]
  last = @last_rep()
  is_close = if rep.end < first.end {
    first.start - rep.end <= rest and visit.has(first)
  } else if last.end < rep.end {
    rep.start - last.end <= rest and visit.has(last)
  } else {
    true  // Whoever has been reported to step in since, the set isn't split.
  }

  is_close and @turn.is_like(turn)
}

// The rule, for the claims: the set has this turn's athlete, rack and load, and either surrounds
// the repetition or has one that's within a rest of it, in the same visit.
pub spec fn LiftSet.is_near(self, turn: Turn, rep: Rep, visit: Visit, rest: Duration) -> Bool {
  surrounds = (any each in @reps { each.end <= rep.end })
    and any each in @reps { rep.end <= each.end }
  @turn.is_like(turn)
    and (surrounds or any each in @reps { are_within(each, rep, rest) and visit.has(each) })
}

spec fn are_within(rep: Rep, other: Rep, rest: Duration) -> Bool {
  starts_within(rep, other.end, rest) and starts_within(other, rep.end, rest)
}

spec fn starts_within(rep: Rep, time: Moment, rest: Duration) -> Bool {
  rep.start.micros() - time.micros() <= rest.micros()
}

// From any time between the first repetition and the last, the next one starts within a rest.
spec fn is_unbroken(reps: [Rep], rest: Duration) -> Bool {
  opaque
  every time: Moment {
    if (any rep in reps { rep.end <= time }) and any rep in reps { time < rep.end } {
      any rep in reps { time < rep.end and starts_within(rep, time, rest) }
    }
  }
}

// No set has a pause of more than the rest in it. Two with the same athlete, rack and load never
// interleave, so a set has all of their repetitions between its start and end.
pub spec fn are_grouped(sets: [LiftSet], rest: Duration) -> Bool {
  (every set in sets { is_unbroken(set.reps, rest) }) and every set in sets {
    every other in sets { set.reps == other.reps or are_apart(set, other) }
  }
}

spec fn are_apart(set: LiftSet, other: LiftSet) -> Bool {
  not set.turn.is_like(other.turn) or precedes(set, other) or precedes(other, set)
}

spec fn precedes(set: LiftSet, other: LiftSet) -> Bool {
  every rep in set.reps {
    every each in other.reps { rep.end <= each.start }
  }
}

// A repetition that has joined a set. `number` is its place among those that have arrived.
pub data Credit { turn: Turn, rep: Rep, number: Int, slowdown: Slowdown }

// The repetition is in a set that goes by this turn, or by an earlier one that's like it.
pub spec fn holds(sets: [LiftSet], turn: Turn, rep: Rep) -> Bool {
  any set in sets {
    set.turn.is_like(turn) and set.turn.from <= turn.from and set.reps.has(rep)
  }
}

// The repetition is in a set with this turn's athlete, rack and load.
pub spec fn owns(sets: [LiftSet], turn: Turn, rep: Rep) -> Bool {
  any set in sets { set.turn.is_like(turn) and set.reps.has(rep) }
}

// Of the repetitions with this turn's athlete, rack and load, `later` is the next after `rep`.
pub spec fn are_neighbors(sets: [LiftSet], turn: Turn, rep: Rep, later: Rep) -> Bool {
  owns(sets, turn, rep) and owns(sets, turn, later) and rep.end < later.end and every each: Rep {
    not (owns(sets, turn, each) and rep.end < each.end < later.end)
  }
}

pub spec fn are_together(sets: [LiftSet], rep: Rep, other: Rep) -> Bool {
  any set in sets { set.reps.has(rep) and set.reps.has(other) }
}

// Two repetitions with this turn's athlete, rack and load are within a rest, but in different sets.
pub spec fn are_parted(sets: [LiftSet], turn: Turn, rep: Rep, other: Rep, rest: Duration) -> Bool {
  are_within(rep, other, rest)
    and (any set in sets {
      set.turn.is_like(turn) and set.reps.has(rep) and not set.reps.has(other)
    })
    and any set in sets {
      set.turn.is_like(turn) and set.reps.has(other) and not set.reps.has(rep)
    }
}

// The repetition is in a set that has yet to be reported as it stands.
pub spec fn is_open(sets: [LiftSet], rep: Rep) -> Bool {
  any set in sets { set.reps.has(rep) and set.grew_at is not none }
}

pub spec fn rep_total(sets: [LiftSet]) -> Int { sets.sum(set => set.reps.size) }

pub spec fn times_held(sets: [LiftSet], rep: Rep) -> Int { sets.sum(set => set.reps.count_of(rep)) }

// Stretches a new repetition's visit to the previous or next one with the same athlete, rack and
// load, where a correction links the two.
pub fn stretch(
  edit visit: Visit,
  sets: [LiftSet],
  turn: Turn,
  rep: Rep,
  corrections: CorrectionHistory,
) {
  claim every other: Rep {
    if (old visit).has(other) { visit.has(other) }
  }

  if corrections.is_empty() { return }
  alike = sets.flat_map(set => if set.turn.is_like(turn) { set.reps } else { [] })
  previous = alike.filter(each => each.end < rep.end).max_by(each => each.end)
  next = alike.filter(each => each.end > rep.end).min_by(each => each.end)
  for neighbor in [previous, next] {
    if neighbor is some(other) and corrections.links(rep, other) { visit.take_in(other) }
  }
}

// Adds a repetition to a rack's sets.
pub fn add(
  edit sets: List<LiftSet>,
  turn: Turn,
  rep: Rep,
  visit: Visit,
  rest: Duration,
  now: Moment,
) -> Credit {
  proved require are_grouped(sets, rest) and visit.has(rep)
  proved require every each: Rep {
    if any set in sets { set.reps.has(each) } { each != rep and each.is_clear_of(rep) }
  }

  claim are_grouped(sets, rest)
  claim result.turn == turn and result.rep == rep

  // The repetition goes into a set of its own athlete and load, and no other is lost or passes to
  // another athlete or load.
  claim holds(sets, turn, rep)
  claim every set in old sets {
    every each in set.reps { holds(sets, set.turn, each) }
  }

  claim every set in sets {
    every each in set.reps {
      (set.turn.is_like(turn) and each == rep)
        or any was in old sets { was.turn.is_like(set.turn) and was.reps.has(each) }
    }
  }

  claim rep_total(sets) == rep_total(old sets) + 1
  claim every each: Rep {
    times_held(sets, each) == times_held(old sets, each) + if each == rep { 1 } else { 0 }
  }

  // The sets that are near it are joined, and the others are left alone.
  claim sets.last() is some(grown) and every each: Rep {
    grown.reps.has(each)
      == (each == rep
        or any set in old sets { set.is_near(turn, rep, visit, rest) and set.reps.has(each) })
  }

  claim every set in old sets { set.is_near(turn, rep, visit, rest) or sets.has(set) }
  claim every set in sets[..sets.size - 1] { (old sets).has(set) }

  // No set is split, and the repetition is parted only from those that are outside its visit.
  claim every one: Rep {
    every other: Rep {
      if are_together(old sets, one, other) { are_together(sets, one, other) }
    }
  }

  claim every owner: Turn {
    every one: Rep {
      every other: Rep {
        if are_parted(sets, owner, one, other, rest) {
          are_parted(old sets, owner, one, other, rest)
            or (owner.is_like(turn)
              and ((one == rep and not visit.has(other)) or (other == rep and not visit.has(one))))
        }
      }
    }
  }

  // The grown set has yet to be reported, and it's a revision if any part of it has been.
  claim is_open(sets, rep) and every each: Rep {
    if is_open(old sets, each) { is_open(sets, each) }
  }

  claim sets.last() is some(grown)
    and grown.grew_at == now
    and (grown.reported_at is not none) == any set in old sets {
      set.is_near(turn, rep, visit, rest) and set.reported_at is not none
    }

  // The set that grew comes last, with its repetitions in order.
  claim sets.last() is some(grown)
    and grown.reps.has(rep)
    and every index in 1..grown.reps.size { grown.reps[index - 1].end <= grown.reps[index].end }

  // Its turn is the earliest of the repetition's and its parts'.
  claim sets.last() is some(grown)
    and grown.turn.from <= turn.from
    and (every set in old sets {
      if set.is_near(turn, rep, visit, rest) { grown.turn.from <= set.turn.from }
    })
    and (grown.turn == turn or any set in old sets {
      set.is_near(turn, rep, visit, rest) and set.turn == grown.turn
    })

  // A coach is warned exactly when that set has their drop, and they were warned of none of its
  // parts.
  claim sets.last() is some(grown) and every threshold: Threshold {
    every since: Moment {
      is_new = every set in old sets {
        not (set.is_near(turn, rep, visit, rest) and set.has_warned(threshold, since))
      }

      (result.slowdown.crossing(threshold, since) is not none)
        == (is_new and drops.has_drop(grown.reps, threshold))
    }
  }

  joined = take_near(edit sets, turn, rep, visit, rest)
  reps = merge(joined, rep)
  proof merging_leaves_no_gap(joined, turn, rep, visit, reps, rest)
  number = reps.count(each => each.end <= rep.end)
  slowdown = slowdown_between(joined, reps)
  grown = LiftSet {
    turn: earliest_turn(joined, turn),
    reps,
    grew_at: now,
    reported_at: last_report(joined),
  }

  prove every set in sets { are_apart(grown, set) and are_apart(set, grown) } by {
    merging_keeps_apart(joined, turn, rep, visit, grown, set, rest)
  }

  sets.push(grown)
  Credit { turn, rep, number, slowdown }
}

fn earliest_turn(parts: [LiftSet], turn: Turn) -> Turn {
  claim result == turn or any part in parts { part.turn == result }
  claim result.from <= turn.from and every part in parts { result.from <= part.turn.from }

  earliest = parts.min_by(part => part.turn.from)?.turn else return turn
  if earliest.from < turn.from { earliest } else { turn }
}

fn last_report(parts: [LiftSet]) -> Moment? {
  claim (result is not none) == any part in parts { part.reported_at is not none }

  parts.filter_map(part => part.reported_at).max()
}

// Removes the sets that a repetition joins, and returns them.
fn take_near(
  edit sets: List<LiftSet>,
  turn: Turn,
  rep: Rep,
  visit: Visit,
  rest: Duration,
) -> List<LiftSet> {
  proved require visit.has(rep) and every set in sets {
    every each in set.reps { each.is_clear_of(rep) }
  }

  claim every set in result { (old sets).has(set) and set.is_near(turn, rep, visit, rest) }
  claim every set in sets {
    (old sets).has(set) and not set.is_near(turn, rep, visit, rest)
  }

  claim every set in old sets { result.has(set) or sets.has(set) }
  claim rep_total(result) + rep_total(sets) == rep_total(old sets)
  claim every each: Rep {
    times_held(result, each) + times_held(sets, each) == times_held(old sets, each)
  }

  near = sets.filter(set => set.reaches(turn, rep, visit, rest))
  sets.retain(set => not set.reaches(turn, rep, visit, rest))
  near
}

// Returns a new repetition and those of the parts, in the order they were measured.
fn merge(parts: [LiftSet], rep: Rep) -> List<Rep> {
  claim is_merged(result, parts, rep)
  claim result.size == rep_total(parts) + 1
  claim every each: Rep {
    result.count_of(each) == times_held(parts, each) + if each == rep { 1 } else { 0 }
  }

  claim every later in 0..result.size {
    every earlier in 0..later { result[earlier].end <= result[later].end }
  }

  var reps = parts.flat_map(part => part.reps)
  reps.push(rep)
  reps.sort_by(each => each.end)
  reps
}

spec fn is_merged(reps: [Rep], parts: [LiftSet], rep: Rep) -> Bool {
  reps.has(rep)
    and (every part in parts {
      every each in part.reps { reps.has(each) }
    })
    and every each in reps {
      each == rep or any part in parts { part.reps.has(each) }
    }
}

fn slowdown_between(parts: [LiftSet], whole: [Rep]) -> Slowdown {
  claim every threshold: Threshold {
    every since: Moment {
      is_new = every part in parts { not part.has_warned(threshold, since) }
      (result.crossing(threshold, since) is not none)
        == (is_new and drops.has_drop(whole, threshold))
    }
  }

  var before = List<PastFall>()
  for index, part in parts {
    invariant every threshold: Threshold {
      every since: Moment {
        (any done in parts[..index] { done.has_warned(threshold, since) }) == any past in before {
          drops.was_watched(past.finished_at, since)
            and drops.is_drop(past.fall.best, past.fall.rep.speed, threshold)
        }
      }
    }

    finished_at = part.finished_at()
    before.append(drops.deepest_falls(part.reps).map(fall => PastFall { fall, finished_at }))
  }

  Slowdown { before, after: drops.deepest_falls(whole) }
}

// The set is the athlete's, is unfinished, and has reached the threshold.
pub spec fn LiftSet.calls_for_warning(self, athlete: Name, threshold: Threshold) -> Bool {
  @turn.athlete == athlete and @grew_at is not none and drops.has_drop(@reps, threshold)
}

pub spec fn LiftSet.is_named_by(self, warning: (Turn, Fall), threshold: Threshold) -> Bool {
  (turn, fall) = warning
  turn == @turn and @reps.has(fall.rep) and drops.is_drop(fall.best, fall.rep.speed, threshold)
}

// Returns the deepest drop in each of an athlete's unfinished sets that has reached the threshold.
pub fn drops_so_far(sets: [LiftSet], athlete: Name, threshold: Threshold) -> List<(Turn, Fall)> {
  claim every set in sets {
    if set.calls_for_warning(athlete, threshold) {
      any found in result { set.is_named_by(found, threshold) }
    }
  }

  claim every found in result {
    any set in sets {
      set.calls_for_warning(athlete, threshold) and set.is_named_by(found, threshold)
    }
  }

  sets.filter_map(set => {
    if set.grew_at is none or set.turn.athlete != athlete { return none }
    fall = try drops.deepest_drop(set.reps, threshold)
    (copy set.turn, fall)
  })
}

// How long a set is held open for a repetition that's on its way.
const grace = 2s

// How much of what coaches are owed is to be reported. A shutdown reports everything.
pub type Scope = due | everything

// A set is finished when nothing has been added for a whole rest, or sooner if the rack has gone on
// to another athlete or load. Going by arrival keeps a slow sensor's set from being reported piece
// by piece.
pub fn LiftSet.is_due(
  self,
  latest_turns: [Turn],
  rest: Duration,
  now: Moment,
  scope: Scope,
) -> Bool {
  grew_at = @grew_at else return false
  is_over = latest_turns.any(
    turn => turn.from >= @last_rep().end and turn.differs_in_athlete_or_load(@turn)
  )
  scope is :everything or now >= grew_at + if is_over { grace } else { rest + grace }
}

// Whether a repetition that can still be judged could join the set.
pub fn LiftSet.can_grow(self, rest: Duration, now: Moment) -> Bool {
  window.keeps_rep(@last_rep(), now - rest)
}

// Reports the sets that are due.
pub fn finish_due(
  edit sets: List<LiftSet>,
  latest_turns: [Turn],
  rest: Duration,
  now: Moment,
  scope: Scope,
) -> List<Summary> {
  claim have_same_reps(sets, old sets)

  // Each set that's due gets one summary, and the others are left alone.
  claim result.size == (old sets).count(set => set.is_due(latest_turns, rest, now, scope))
  claim every summary in result {
    any set in old sets {
      set.is_due(latest_turns, rest, now, scope) and summary.describes(set)
    }
  }

  claim every index, set in old sets {
    if set.is_due(latest_turns, rest, now, scope) {
      sets[index].grew_at is none
        and sets[index].reported_at == now
        and any summary in result { summary.describes(set) }
    } else {
      sets[index] == set
    }
  }

  var summaries = List<Summary>()
  for edit set in sets {
    if set.is_due(latest_turns, rest, now, scope) { summaries.push(set.finish(now)) }
  }

  summaries
}

pub spec fn have_same_reps(sets: [LiftSet], others: [LiftSet]) -> Bool {
  sets.size == others.size and every index, set in sets {
    set.turn == others[index].turn and set.reps == others[index].reps
  }
}

// The summary has the set's own athlete, load and figures.
pub spec fn Summary.describes(self, set: LiftSet) -> Bool {
  first = set.reps[0]
  last = set.reps[set.reps.size - 1]
  is_best = (any rep in set.reps { rep.speed == @best })
    and every rep in set.reps { rep.speed <= @best }

  // The mean is rounded to the nearest unit, with halves going up.
  excess = @mean.units * @count - set.reps.sum(rep => rep.speed.units)
  is_mean = -@count < 2 * excess <= @count

  @turn == set.turn
    and @count == set.reps.size
    and @start == first.start
    and @end == last.end
    and @last == last.speed
    and @is_revised == (set.reported_at is not none)
    and is_best
    and is_mean
}

fn LiftSet.finish(edit self, now: Moment) -> Summary {
  claim result.describes(old self)
  claim @turn == old @turn and @reps == old @reps and @grew_at is none and @reported_at == now

  speeds = @reps.map(rep => rep.speed)
  summary = Summary {
    turn: @turn,
    start: @reps[0].start,
    end: @last_rep().end,
    count: @reps.size,
    best: speeds.max() else panic("a set is never empty"),
    mean: speeds.sum(speed => speed).div(speeds.size, :half_up),
    last: @last_rep().speed,
    is_revised: @reported_at is not none,
  }

  @grew_at = none
  @reported_at = now
  summary
}
