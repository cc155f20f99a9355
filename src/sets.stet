// Groups credited repetitions into sets. The grouping depends only on when they were measured, so a
// late one can lengthen a set, or fill the gap between two and join them.
import ./drops { Fall, Slowdown, Threshold }
import ./lifting { MetersPerSecond, Rep, Speed, Turn }

// All of a set's repetitions are from one turn, which has one athlete and one load.
pub type LiftSet {
  pub readonly turn: Turn,
  pub readonly reps: List<Rep>,   // in the order they were measured
  pub readonly grew_at: Moment?,  // when its newest repetition arrived, or none once it's reported
  // whether coaches have heard of any part of it as a finished set
  pub readonly was_reported: Bool,
} where not reps.is_empty()

// What coaches are told of a finished set.
pub data Summary {
  turn: Turn,
  start: Moment,
  end: Moment,
  count: Size,
  best: Speed,
  mean: MetersPerSecond,
  last: Speed,
  is_revised: Bool,
}

fn LiftSet.last_rep(self) -> Rep { @reps[@reps.size - 1] }

// `rest` is the longest time from the end of one repetition to the end of the next in the same set.
fn LiftSet.reaches(self, turn: Turn, rep: Rep, rest: Duration) -> Bool {
  @turn == turn and @reps[0].end - rest <= rep.end <= @last_rep().end + rest
}

// A repetition that has joined a set. `number` is its place among those that have arrived.
pub data Credit { turn: Turn, rep: Rep, number: Int, slowdown: Slowdown }

pub spec fn holds(sets: [LiftSet], turn: Turn, rep: Rep) -> Bool {
  any set in sets { set.turn == turn and set.reps.has(rep) }
}

pub spec fn rep_total(sets: [LiftSet]) -> Int { sets.sum(set => set.reps.size) }

// Adds a repetition to a rack's sets.
pub fn add(edit sets: List<LiftSet>, turn: Turn, rep: Rep, rest: Duration, now: Moment) -> Credit {
  claim result.turn == turn and result.rep == rep

  // The repetition goes into a set of its own turn, and no other is lost or passes to another turn.
  claim holds(sets, turn, rep)
  claim every set in old sets {
    every each in set.reps { holds(sets, set.turn, each) }
  }

  claim every set in sets {
    every each in set.reps {
      (set.turn == turn and each == rep) or holds(old sets, set.turn, each)
    }
  }

  claim rep_total(sets) == rep_total(old sets) + 1

  // The set that grew comes last, with its repetitions in order.
  claim sets.last() is some(grown)
    and grown.turn == turn
    and grown.reps.has(rep)
    and every index in 1..grown.reps.size { grown.reps[index - 1].end <= grown.reps[index].end }

  // A threshold is crossed exactly when that set has such a drop, and none of its parts had.
  claim sets.last() is some(grown) and every threshold: Threshold {
    is_new = every set in old sets {
      not (set.reaches(turn, rep, rest) and drops.has_drop(set.reps, threshold))
    }

    (result.slowdown.crossing(threshold) is not none)
      == (is_new and drops.has_drop(grown.reps, threshold))
  }

  joined = sets.filter(set => set.reaches(turn, rep, rest))
  sets.retain(set => not set.reaches(turn, rep, rest))

  var reps = joined.flat_map(set => set.reps)
  prove reps.size == rep_total(joined)
  prove every set in joined {
    every each in set.reps { reps.has(each) }
  }

  prove every each in reps { holds(old sets, turn, each) }
  reps.push(rep)
  reps.sort_by(each => each.end)
  number = reps.count(each => each.end <= rep.end)
  slowdown = slowdown_between(joined, reps)
  sets.push(LiftSet { turn, reps, grew_at: now, was_reported: joined.any(set => set.was_reported) })
  Credit { turn, rep, number, slowdown }
}

fn slowdown_between(parts: [LiftSet], whole: [Rep]) -> Slowdown {
  claim every threshold: Threshold {
    is_new = every part in parts { not drops.has_drop(part.reps, threshold) }
    (result.crossing(threshold) is not none) == (is_new and drops.has_drop(whole, threshold))
  }

  var before = List<Fall>()
  for index, part in parts {
    invariant every threshold: Threshold {
      (any done in parts[..index] { drops.has_drop(done.reps, threshold) })
        == any fall in before { drops.is_drop(fall.best, fall.rep.speed, threshold) }
    }

    before.append(drops.deepest_falls(part.reps))
  }

  Slowdown { before, after: drops.deepest_falls(whole) }
}

// How long a set is held open for a repetition that's on its way.
const grace = 2s

// A set is finished when nothing has been added for a whole rest, or sooner if the rack has gone on
// to another turn. Going by arrival keeps a slow sensor's set from being reported piece by piece.
pub fn LiftSet.is_due(self, latest_step_in: Moment?, rest: Duration, now: Moment) -> Bool {
  grew_at = @grew_at else return false
  has_turn_ended = latest_step_in is some(step_in) and step_in >= @last_rep().end
  now >= grew_at + if has_turn_ended { grace } else { rest + grace }
}

pub fn LiftSet.finish(edit self) -> Summary {
  speeds = @reps.map(rep => rep.speed)
  summary = Summary {
    turn: @turn,
    start: @reps[0].start,
    end: @last_rep().end,
    count: @reps.size,
    best: speeds.max() else panic("a set is never empty"),
    mean: speeds.sum(speed => speed).div(speeds.size, :half_up),
    last: @last_rep().speed,
    is_revised: @was_reported,
  }

  @grew_at = none
  @was_reported = true
  summary
}
