// Notices when a set's speed drops below its best. Each coach chooses their own threshold, so a set
// is boiled down to its deepest falls, which answer for every threshold.
import ./lifting { Rep, Speed }

pub type Percent = Int where 1 <= it <= 99
pub type Threshold = percent(Percent) | speed(Speed)

// A repetition, and the best speed of the set up to and including it.
pub data Fall { rep: Rep, best: Speed } where rep.speed <= best

fn Fall.speed_lost(self) -> Int { @best.units - @rep.speed.units }

// Rounded down, so that a coach is never warned of less than they chose.
pub fn Fall.percent_lost(self) -> Int { 100 * @speed_lost() / @best.units }

// Whether it's deeper in percent, with no rounding.
fn Fall.loses_larger_share(self, other: Fall) -> Bool {
  @speed_lost() * other.best.units > other.speed_lost() * @best.units
}

fn Fall.reaches(self, threshold: Threshold) -> Bool {
  claim result == is_drop(@best, @rep.speed, threshold)

  match threshold {
    :percent(percent) => @percent_lost() >= percent
    :speed(speed) => @speed_lost() >= speed.units
  }
}

// The rule, for the claims: going from one speed to the other loses at least the threshold.
pub spec fn is_drop(from: Speed, to: Speed, threshold: Threshold) -> Bool {
  match threshold {
    :percent(percent) => 100 * to.units <= (100 - percent) * from.units
    :speed(speed) => to.units + speed.units <= from.units
  }
}

pub spec fn has_drop(reps: [Rep], threshold: Threshold) -> Bool {
  any later in 0..reps.size {
    any earlier in 0..later { is_drop(reps[earlier].speed, reps[later].speed, threshold) }
  }
}

// The fall is none at all, or one that really happened between two of the repetitions.
spec fn is_fall_in(reps: [Rep], fall: Fall) -> Bool {
  fall.best == fall.rep.speed or any later in 0..reps.size {
    any earlier in 0..later { fall.best == reps[earlier].speed and fall.rep == reps[later] }
  }
}

spec fn percent_between(from: Speed, to: Speed) -> Int {
  100 * max(from.units - to.units, 0) / from.units
}

// By both measures, these falls are at least as deep as the one between the two speeds.
spec fn is_as_deep(by_speed: Fall, by_percent: Fall, from: Speed, to: Speed) -> Bool {
  from.units - to.units <= by_speed.speed_lost()
    and percent_between(from, to) <= by_percent.percent_lost()
}

proof fn best_falls_furthest(fall: Fall) {
  claim every from: Speed {
    if from <= fall.best { percent_between(from, fall.rep.speed) <= fall.percent_lost() }
  }
}

proof fn rounding_keeps_order(fall: Fall, other: Fall) {
  claim if not fall.loses_larger_share(other) { fall.percent_lost() <= other.percent_lost() }

  percent = fall.percent_lost()
  prove percent * fall.best.units * other.best.units <= 100 * fall.speed_lost() * other.best.units
}

proof fn smaller_loss_is_smaller_share(fall: Fall, other: Fall) {
  claim if other.best <= fall.best and fall.speed_lost() <= other.speed_lost() {
    not fall.loses_larger_share(other)
  }
}

proof fn deepest_reach_any_threshold(by_speed: Fall, by_percent: Fall) {
  claim every from: Speed {
    every to: Speed {
      every threshold: Threshold {
        if is_as_deep(by_speed, by_percent, from, to) and is_drop(from, to, threshold) {
          deepest = if threshold is :percent(_) { by_percent } else { by_speed }
          is_drop(deepest.best, deepest.rep.speed, threshold)
        }
      }
    }
  }
}

// A set's best speed and deepest falls so far, as its repetitions are gone through in order. Of
// several falls that are exactly as deep, it keeps the first.
data Deepest { best: Speed, by_speed: Fall, by_percent: Fall }

fn Deepest.new(first: Rep) -> Deepest {
  fall = Fall { rep: first, best: first.speed }
  Deepest { best: first.speed, by_speed: fall, by_percent: fall }
}

spec fn Deepest.sums_up(self, reps: [Rep], count: Int) -> Bool {
  0 <= count <= reps.size
    and not reps.is_empty()
    and (every earlier in 0..count { reps[earlier].speed <= @best })
    and (any earlier in 0..max(count, 1) { reps[earlier].speed == @best })
    and is_fall_in(reps[..count], @by_speed)
    and is_fall_in(reps[..count], @by_percent)
    and @by_percent.best <= @best
    and @by_percent.speed_lost() <= @by_speed.speed_lost()
    and every later in 0..count {
      every earlier in 0..later {
        is_as_deep(@by_speed, @by_percent, reps[earlier].speed, reps[later].speed)
      }
    }
}

// Returns the repetition's own fall.
fn Deepest.add(edit self, rep: Rep) -> Fall {
  @best = max(@best, rep.speed)
  fall = Fall { rep, best: @best }
  proof best_falls_furthest(fall)
  proof rounding_keeps_order(fall, @by_percent)
  proof rounding_keeps_order(@by_percent, fall)

  // The best never goes down, so a fall that loses no more speed is no deeper in either measure.
  proof smaller_loss_is_smaller_share(fall, @by_percent)
  if fall.speed_lost() <= @by_percent.speed_lost() { return fall }
  if fall.speed_lost() > @by_speed.speed_lost() { @by_speed = fall }
  if fall.loses_larger_share(@by_percent) { @by_percent = fall }
  fall
}

fn Deepest.falls(self) -> List<Fall> { [@by_speed, @by_percent] }

// `reps` are a set's, in order.
fn find_deepest(reps: [Rep]) -> Deepest? {
  claim if result is some(found) { found.sums_up(reps, reps.size) } else { reps.is_empty() }

  var deepest = Deepest(try reps.first())
  for index in 1..reps.size {
    invariant deepest.sums_up(reps, index)

    _ = deepest.add(reps[index])
  }

  deepest
}

// Returns a set's deepest fall in speed, and its deepest in percent.
pub fn deepest_falls(reps: [Rep]) -> List<Fall> {
  claim every fall in result { is_fall_in(reps, fall) }

  // For any threshold, one of these falls reaches it exactly if the set has such a drop.
  claim every threshold: Threshold {
    has_drop(reps, threshold)
      == any fall in result { is_drop(fall.best, fall.rep.speed, threshold) }
  }

  deepest = find_deepest(reps) else return []
  proof deepest_reach_any_threshold(deepest.by_speed, deepest.by_percent)
  deepest.falls()
}

// Returns a set's deepest fall in the threshold's own measure, if it reaches the threshold.
pub fn deepest_drop(reps: [Rep], threshold: Threshold) -> Fall? {
  claim (result is not none) == has_drop(reps, threshold)
  claim if result is some(fall) {
    reps.has(fall.rep) and is_fall_in(reps, fall) and is_drop(fall.best, fall.rep.speed, threshold)
  }

  deepest = try find_deepest(reps)
  fall = match threshold {
    :percent(_) => deepest.by_percent
    :speed(_) => deepest.by_speed
  }

  proof deepest_reach_any_threshold(deepest.by_speed, deepest.by_percent)
  if fall.reaches(threshold) { fall } else { none }
}

// A fall in a set that a repetition has joined, and when that set was finished, if it was.
pub data PastFall { fall: Fall, finished_at: Moment? = none }

// A coach who chose their threshold after a set was finished has had no warning of it.
pub fn was_watched(finished_at: Moment?, since: Moment) -> Bool {
  time = finished_at else return true
  since < time
}

// A set's deepest falls before and after it gained a repetition.
pub data Slowdown { before: List<PastFall> = [], after: List<Fall> = [] }

// Returns the fall to warn of, if the set is past the threshold and a coach who has had that
// threshold since then hasn't been warned of any part of it.
pub fn Slowdown.crossing(self, threshold: Threshold, since: Moment) -> Fall? {
  spec was_warned = any past in @before {
    was_watched(past.finished_at, since) and is_drop(past.fall.best, past.fall.rep.speed, threshold)
  }

  spec has_dropped = any fall in @after { is_drop(fall.best, fall.rep.speed, threshold) }
  claim (result is not none) == (has_dropped and not was_warned)
  claim if result is some(fall) {
    @after.has(fall) and is_drop(fall.best, fall.rep.speed, threshold)
  }

  if @before.any(past => was_watched(past.finished_at, since) and past.fall.reaches(threshold)) {
    return none
  }

  @after.first_where(fall => fall.reaches(threshold))
}

// It warns of the repetition at this index, exactly if that's the first to reach the threshold.
pub spec fn Slowdown.warns_in_order(self, reps: [Rep], index: Int) -> Bool {
  0 <= index < reps.size and every threshold: Threshold {
    every since: Moment {
      is_first = has_drop(reps[..index + 1], threshold) and not has_drop(reps[..index], threshold)
      match @crossing(threshold, since) {
        some(fall) => is_first and fall.rep == reps[index]
        none => not is_first
      }
    }
  }
}

// Returns the slowdown that each of a set's repetitions would bring if they arrived in order. Only
// its own fall can then be the first to reach a threshold.
pub fn replay(reps: [Rep]) -> List<Slowdown> {
  claim result.size == reps.size
  claim every index, slowdown in result { slowdown.warns_in_order(reps, index) }

  var deepest = Deepest(reps.first() else return []), slowdowns = List<Slowdown>()
  for index, rep in reps {
    invariant deepest.sums_up(reps, index) and slowdowns.size == index
    invariant every done, slowdown in slowdowns { slowdown.warns_in_order(reps, done) }

    proof deepest_reach_any_threshold(deepest.by_speed, deepest.by_percent)
    before = deepest.falls().map(fall => PastFall { fall })
    slowdowns.push(Slowdown { before, after: [deepest.add(rep)] })
  }

  slowdowns
}
