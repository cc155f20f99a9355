// Notices when a set's speed drops below its best. Each coach chooses their own threshold, so a set
// is boiled down to its deepest falls, which answer for every threshold.
import ./lifting { Rep, Speed }

pub type Percent = Int where 1 <= it <= 99
pub type Threshold = percent(Percent) | speed(Speed)

// A repetition, and the best speed of the set up to and including it.
pub data Fall { rep: Rep, best: Speed } where rep.speed <= best

fn Fall.speed_lost(self) -> Int { @best.units - @rep.speed.units }

// Rounded down, so that a coach is never warned of less than they chose.
pub fn Fall.percent_lost(self) -> Int { 100 * @speed_lost() / @best.units }

fn Fall.reaches(self, threshold: Threshold) -> Bool {
  match threshold {
    :percent(percent) => @percent_lost() >= percent
    :speed(speed) => @speed_lost() >= speed.units
  }
}

// Returns the deepest fall in speed and the deepest in percent. `reps` are a set's, in order.
pub fn deepest_falls(reps: [Rep]) -> List<Fall> {
  first = reps.first() else return []
  var best = first.speed
  var by_speed = Fall { rep: first, best }, by_percent = by_speed
  for rep in reps {
    best = max(best, rep.speed)
    fall = Fall { rep, best }
    if fall.speed_lost() > by_speed.speed_lost() { by_speed = fall }
    if fall.percent_lost() > by_percent.percent_lost() { by_percent = fall }
  }

  [by_speed, by_percent]
}

// A set's deepest falls before and after it gained a repetition.
pub data Slowdown { before: List<Fall> = [], after: List<Fall> = [] }

// Returns the fall to warn of, if the new repetition is what took the set past the threshold.
pub fn Slowdown.crossing(self, threshold: Threshold) -> Fall? {
  if @before.any(fall => fall.reaches(threshold)) { return none }
  @after.first_where(fall => fall.reaches(threshold))
}
