// Groups credited repetitions into sets. The grouping depends only on when they were measured, so a
// late one can lengthen a set, or fill the gap between two and join them.
part proofs/sets

import ./drops { Fall, Slowdown, Threshold }
import ./lifting { MetersPerSecond, Rep, Speed, Turn }
import ./ownership { Visit }
import ./window

// All of a set's repetitions are credited to one turn, which has one athlete and one load.
pub type LiftSet {
  pub readonly turn: Turn,
  pub readonly reps: List<Rep>,   // in the order they were measured
  pub readonly grew_at: Moment?,  // when its newest repetition arrived, or none once it's reported
  // whether coaches have heard of any part of it as a finished set
  pub readonly was_reported: Bool,
} where not reps.is_empty()
  claim every later in 0..@reps.size {
    every earlier in 0..later { @reps[earlier].end <= @reps[later].end }
  }

// What coaches are told of a finished set.
pub data Summary {
  turn: Turn,
  start: Moment,
  end: Moment,
  count: Size,
  best: Speed,
  mean: MetersPerSecond,
  last: Speed,
  is_revised: Bool,
}

fn LiftSet.last_rep(self) -> Rep { @reps[@reps.size - 1] }

// `rest` is the longest pause in a set, from the end of one repetition to the start of the next.
fn LiftSet.reaches(self, turn: Turn, rep: Rep, rest: Duration) -> Bool {
  claim if is_unbroken(@reps, rest) { result == @is_near(turn, rep, rest) }

  @turn == turn and @reps[0].start - rep.end <= rest and rep.start - @last_rep().end <= rest
}

// The rule, for the claims: the set is of this turn, and has a repetition within a rest of this
// one.
pub spec fn LiftSet.is_near(self, turn: Turn, rep: Rep, rest: Duration) -> Bool {
  @turn == turn and any each in @reps { are_within(each, rep, rest) }
}

spec fn are_within(rep: Rep, other: Rep, rest: Duration) -> Bool {
  starts_within(rep, other.end, rest) and starts_within(other, rep.end, rest)
}

spec fn starts_within(rep: Rep, time: Moment, rest: Duration) -> Bool {
  rep.start.micros() - time.micros() <= rest.micros()
}

// From any time between the first repetition and the last, the next one starts within a rest.
spec fn is_unbroken(reps: [Rep], rest: Duration) -> Bool {
  opaque
  every time: Moment {
    if (any rep in reps { rep.end <= time }) and any rep in reps { time < rep.end } {
      any rep in reps { time < rep.end and starts_within(rep, time, rest) }
    }
  }
}

// Sets split exactly where the athlete rests: none has a longer pause in it, and no two are closer.
pub spec fn are_grouped(sets: [LiftSet], rest: Duration) -> Bool {
  (every set in sets { is_unbroken(set.reps, rest) }) and every set in sets {
    every other in sets { set.reps == other.reps or are_apart(set, other, rest) }
  }
}

spec fn are_apart(set: LiftSet, other: LiftSet, rest: Duration) -> Bool {
  every rep in set.reps { not other.is_near(set.turn, rep, rest) }
}

// A repetition that has joined a set. `number` is its place among those that have arrived.
pub data Credit { turn: Turn, rep: Rep, number: Int, slowdown: Slowdown }

pub spec fn holds(sets: [LiftSet], turn: Turn, rep: Rep) -> Bool {
  any set in sets { set.turn == turn and set.reps.has(rep) }
}

// The repetition is in a set that has yet to be reported as it stands.
pub spec fn is_open(sets: [LiftSet], rep: Rep) -> Bool {
  any set in sets { set.reps.has(rep) and set.grew_at is not none }
}

pub spec fn rep_total(sets: [LiftSet]) -> Int { sets.sum(set => set.reps.size) }

pub spec fn times_held(sets: [LiftSet], rep: Rep) -> Int { sets.sum(set => set.reps.count_of(rep)) }

// Chooses the turn to credit a repetition to. A visit keeps the turn that its nearest set has, or
// its sets would be split by which tablet happened to report each repetition first.
pub fn turn_for(sets: [LiftSet], owner: Turn, rep: Rep, visit: Visit) -> Turn {
  claim result.athlete == owner.athlete and result.load == owner.load
  claim result == owner or (rep.end - result.from <= 1h and any set in sets { set.turn == result })

  choices = sets.filter_map(set => if set.can_continue(owner, rep, visit) {
    (set.distance_to(rep), copy set.turn)
  } else {
    none
  })

  (_, turn) = choices.min_by(((distance, each)) => (distance, each.from)) else return owner
  turn
}

fn LiftSet.can_continue(self, owner: Turn, rep: Rep, visit: Visit) -> Bool {
  is_in_visit = @reps[0].start < visit.until and visit.from < @last_rep().end
  is_in_visit and not @turn.differs_from(owner) and window.can_last(@turn, rep.end)
}

fn LiftSet.distance_to(self, rep: Rep) -> Duration {
  max(0s, max(@reps[0].end - rep.end, rep.end - @last_rep().end))
}

// Adds a repetition to a rack's sets.
pub fn add(edit sets: List<LiftSet>, turn: Turn, rep: Rep, rest: Duration, now: Moment) -> Credit {
  proved require are_grouped(sets, rest)
  claim are_grouped(sets, rest)
  claim result.turn == turn and result.rep == rep

  // The repetition goes into a set of its own turn, and no other is lost or passes to another turn.
  claim holds(sets, turn, rep)
  claim every set in old sets {
    every each in set.reps { holds(sets, set.turn, each) }
  }

  claim every set in sets {
    every each in set.reps {
      (set.turn == turn and each == rep) or holds(old sets, set.turn, each)
    }
  }

  claim rep_total(sets) == rep_total(old sets) + 1
  claim every each: Rep {
    times_held(sets, each) == times_held(old sets, each) + if each == rep { 1 } else { 0 }
  }

  // The sets that are near it are joined, and the others are left alone.
  claim sets.last() is some(grown) and every each: Rep {
    grown.reps.has(each)
      == (each == rep
        or any set in old sets { set.is_near(turn, rep, rest) and set.reps.has(each) })
  }

  claim every set in old sets { set.is_near(turn, rep, rest) or sets.has(set) }
  claim every set in sets[..sets.size - 1] { (old sets).has(set) }

  // The grown set has yet to be reported, and it's a revision if any part of it has been.
  claim is_open(sets, rep) and every each: Rep {
    if is_open(old sets, each) { is_open(sets, each) }
  }

  claim sets.last() is some(grown)
    and grown.grew_at == now
    and grown.was_reported
      == any set in old sets { set.is_near(turn, rep, rest) and set.was_reported }

  // The set that grew comes last, with its repetitions in order.
  claim sets.last() is some(grown)
    and grown.turn == turn
    and grown.reps.has(rep)
    and every index in 1..grown.reps.size { grown.reps[index - 1].end <= grown.reps[index].end }

  // A threshold is crossed exactly when that set has such a drop, and none of its parts had.
  claim sets.last() is some(grown) and every threshold: Threshold {
    is_new = every set in old sets {
      not (set.is_near(turn, rep, rest) and drops.has_drop(set.reps, threshold))
    }

    (result.slowdown.crossing(threshold) is not none)
      == (is_new and drops.has_drop(grown.reps, threshold))
  }

  joined = take_near(edit sets, turn, rep, rest)
  reps = merge(joined, rep)
  proof merging_leaves_no_gap(joined, turn, rep, reps, rest)
  number = reps.count(each => each.end <= rep.end)
  slowdown = slowdown_between(joined, reps)
  grown = LiftSet { turn, reps, grew_at: now, was_reported: joined.any(set => set.was_reported) }
  prove every set in sets { are_apart(grown, set, rest) and are_apart(set, grown, rest) } by {
    merging_keeps_apart(joined, rep, grown, set, rest)
  }

  sets.push(grown)
  Credit { turn, rep, number, slowdown }
}

// Removes the sets that a repetition joins, and returns them.
fn take_near(edit sets: List<LiftSet>, turn: Turn, rep: Rep, rest: Duration) -> List<LiftSet> {
  proved require every set in sets { is_unbroken(set.reps, rest) }
  claim every set in result { (old sets).has(set) and set.is_near(turn, rep, rest) }
  claim every set in sets { (old sets).has(set) and not set.is_near(turn, rep, rest) }
  claim every set in old sets { result.has(set) or sets.has(set) }
  claim rep_total(result) + rep_total(sets) == rep_total(old sets)
  claim every each: Rep {
    times_held(result, each) + times_held(sets, each) == times_held(old sets, each)
  }

  near = sets.filter(set => set.reaches(turn, rep, rest))
  sets.retain(set => not set.reaches(turn, rep, rest))
  near
}

// Returns a new repetition and those of the parts, in the order they were measured.
fn merge(parts: [LiftSet], rep: Rep) -> List<Rep> {
  claim is_merged(result, parts, rep)
  claim result.size == rep_total(parts) + 1
  claim every each: Rep {
    result.count_of(each) == times_held(parts, each) + if each == rep { 1 } else { 0 }
  }

  claim every later in 0..result.size {
    every earlier in 0..later { result[earlier].end <= result[later].end }
  }

  var reps = parts.flat_map(part => part.reps)
  reps.push(rep)
  reps.sort_by(each => each.end)
  reps
}

spec fn is_merged(reps: [Rep], parts: [LiftSet], rep: Rep) -> Bool {
  reps.has(rep)
    and (every part in parts {
      every each in part.reps { reps.has(each) }
    })
    and every each in reps {
      each == rep or any part in parts { part.reps.has(each) }
    }
}

fn slowdown_between(parts: [LiftSet], whole: [Rep]) -> Slowdown {
  claim every threshold: Threshold {
    is_new = every part in parts { not drops.has_drop(part.reps, threshold) }
    (result.crossing(threshold) is not none) == (is_new and drops.has_drop(whole, threshold))
  }

  var before = List<Fall>()
  for index, part in parts {
    invariant every threshold: Threshold {
      (any done in parts[..index] { drops.has_drop(done.reps, threshold) })
        == any fall in before { drops.is_drop(fall.best, fall.rep.speed, threshold) }
    }

    before.append(drops.deepest_falls(part.reps))
  }

  Slowdown { before, after: drops.deepest_falls(whole) }
}

// How long a set is held open for a repetition that's on its way.
const grace = 2s

// A set is finished when nothing has been added for a whole rest, or sooner if the rack has gone on
// to another turn. Going by arrival keeps a slow sensor's set from being reported piece by piece.
pub fn LiftSet.is_due(self, latest_step_in: Moment?, rest: Duration, now: Moment) -> Bool {
  grew_at = @grew_at else return false
  has_turn_ended = latest_step_in is some(step_in) and step_in >= @last_rep().end
  now >= grew_at + if has_turn_ended { grace } else { rest + grace }
}

// Reports the sets that are due.
pub fn finish_due(
  edit sets: List<LiftSet>,
  latest_step_in: Moment?,
  rest: Duration,
  now: Moment,
) -> List<Summary> {
  claim have_same_reps(sets, old sets)

  // Each set that's due gets one summary, and the others are left alone.
  claim result.size == (old sets).count(set => set.is_due(latest_step_in, rest, now))
  claim every summary in result {
    any set in old sets {
      set.is_due(latest_step_in, rest, now) and summary.describes(set)
    }
  }

  claim every index, set in old sets {
    if set.is_due(latest_step_in, rest, now) {
      sets[index].grew_at is none
        and sets[index].was_reported
        and any summary in result { summary.describes(set) }
    } else {
      sets[index] == set
    }
  }

  var summaries = List<Summary>()
  for edit set in sets {
    if set.is_due(latest_step_in, rest, now) { summaries.push(set.finish()) }
  }

  summaries
}

pub spec fn have_same_reps(sets: [LiftSet], others: [LiftSet]) -> Bool {
  sets.size == others.size and every index, set in sets {
    set.turn == others[index].turn and set.reps == others[index].reps
  }
}

// The summary has the set's own athlete, load and figures.
pub spec fn Summary.describes(self, set: LiftSet) -> Bool {
  first = set.reps[0]
  last = set.reps[set.reps.size - 1]
  is_best = (any rep in set.reps { rep.speed == @best })
    and every rep in set.reps { rep.speed <= @best }

  // The mean is rounded to the nearest unit, with halves going up.
  excess = @mean.units * @count - set.reps.sum(rep => rep.speed.units)
  is_mean = -@count < 2 * excess <= @count

  @turn == set.turn
    and @count == set.reps.size
    and @start == first.start
    and @end == last.end
    and @last == last.speed
    and @is_revised == set.was_reported
    and is_best
    and is_mean
}

fn LiftSet.finish(edit self) -> Summary {
  claim result.describes(old self)
  claim @turn == old @turn and @reps == old @reps and @grew_at is none and @was_reported

  speeds = @reps.map(rep => rep.speed)
  summary = Summary {
    turn: @turn,
    start: @reps[0].start,
    end: @last_rep().end,
    count: @reps.size,
    best: speeds.max() else panic("a set is never empty"),
    mean: speeds.sum(speed => speed).div(speeds.size, :half_up),
    last: @last_rep().speed,
    is_revised: @was_reported,
  }

  @grew_at = none
  @was_reported = true
  summary
}
