// Groups credited repetitions into sets. The grouping depends only on when they were measured, so a
// late one can lengthen a set, or fill the gap between two and join them.
import ./drops { Slowdown }
import ./lifting { MetersPerSecond, Rep, Speed, Turn }

// All of a set's repetitions are from one turn, which has one athlete and one load.
pub type LiftSet {
  pub readonly turn: Turn,
  pub readonly reps: List<Rep>,   // in the order they were measured
  pub readonly grew_at: Moment?,  // when its newest repetition arrived, or none once it's reported
  // whether coaches have heard of any part of it as a finished set
  pub readonly was_reported: Bool,
} where not reps.is_empty()

// What coaches are told of a finished set.
pub data Summary {
  turn: Turn,
  start: Moment,
  end: Moment,
  count: Size,
  best: Speed,
  mean: MetersPerSecond,
  last: Speed,
  is_revised: Bool,
}

fn LiftSet.last_rep(self) -> Rep { @reps[@reps.size - 1] }

// `rest` is the longest time from the end of one repetition to the end of the next in the same set.
fn LiftSet.reaches(self, turn: Turn, rep: Rep, rest: Duration) -> Bool {
  @turn == turn and @reps[0].end - rest <= rep.end <= @last_rep().end + rest
}

// A repetition that has joined a set. `number` is its place among those that have arrived.
pub data Credit { turn: Turn, rep: Rep, number: Int, slowdown: Slowdown }

// Adds a repetition to a rack's sets.
pub fn add(edit sets: List<LiftSet>, turn: Turn, rep: Rep, rest: Duration, now: Moment) -> Credit {
  joined = sets.filter(set => set.reaches(turn, rep, rest))
  sets.retain(set => not set.reaches(turn, rep, rest))

  var reps = joined.flat_map(set => set.reps)
  reps.push(rep)
  reps.sort_by(each => each.end)
  number = reps.count(each => each.end <= rep.end)
  slowdown = Slowdown {
    before: joined.flat_map(set => drops.deepest_falls(set.reps)),
    after: drops.deepest_falls(reps),
  }

  sets.push(LiftSet { turn, reps, grew_at: now, was_reported: joined.any(set => set.was_reported) })
  Credit { turn, rep, number, slowdown }
}

// How long a set is held open for a repetition that's on its way.
const grace = 2s

// A set is finished when nothing has been added for a whole rest, or sooner if the rack has gone on
// to another turn. Going by arrival keeps a slow sensor's set from being reported piece by piece.
pub fn LiftSet.is_due(self, latest_step_in: Moment?, rest: Duration, now: Moment) -> Bool {
  grew_at = @grew_at else return false
  has_turn_ended = latest_step_in is some(step_in) and step_in >= @last_rep().end
  now >= grew_at + if has_turn_ended { grace } else { rest + grace }
}

pub fn LiftSet.finish(edit self) -> Summary {
  speeds = @reps.map(rep => rep.speed)
  summary = Summary {
    turn: @turn,
    start: @reps[0].start,
    end: @last_rep().end,
    count: @reps.size,
    best: speeds.max() else panic("a set is never empty"),
    mean: speeds.sum(speed => speed).div(speeds.size, :half_up),
    last: @last_rep().speed,
    is_revised: @was_reported,
  }

  @grew_at = none
  @was_reported = true
  summary
}
