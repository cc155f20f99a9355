import random
import ./samples { at, rep_at }

// Lifts a set in order, and returns the number of each repetition that brings a warning.
fn warnings(speeds: [Speed], threshold: Threshold) -> List<Int> {
  var reps = List<Rep>(), numbers = List<Int>()
  for index, speed in speeds {
    before = deepest_falls(reps).map(fall => PastFall { fall })
    reps.push(rep_at(index, index + 1, speed))
    if Slowdown { before, after: deepest_falls(reps) }.crossing(threshold, at(0)) is some(fall) {
      expect fall.rep == reps[index]
      numbers.push(index + 1)
    }
  }

  numbers
}

test "the warning comes at exactly the chosen amount, and only once" {
  threshold = each(Threshold.percent(20), Threshold.speed(0.2))
  expect warnings([1, 0.801, 0.8, 0.7, 1, 0.5], threshold) == [3]
}

test "a drop is measured from the best so far, and not from the first or a later one" {
  expect warnings([0.5, 1, 0.75], :percent(20)) == [3]
  expect warnings([0.5, 0.6, 1], :percent(20)) == []
  expect warnings([0.5], :speed(0.001)) == []
}

test "the deepest fall in percent needn't be the deepest in speed" {
  expect warnings([0.5, 0.35, 2, 1.7], :percent(30)) == [2]
  expect warnings([0.5, 0.35, 2, 1.7], :speed(0.3)) == [4]
}

test "a replayed set warns at the first repetition that reaches a threshold, and at no other" {
  speeds: List<Speed> = [0.5, 0.4, 2, 1.7, 1.9, 1, 0.5]
  slowdowns = replay(List.filled_by(7, n => rep_at(n, n + 1, speeds[n])))
  cases: List<(Threshold, Int)> = [(:percent(20), 1), (:speed(0.3), 3), (:percent(21), 5)]
  for (threshold, first) in cases {
    warned = slowdowns.map(each => each.crossing(threshold, Moment.epoch())?.rep.start.seconds())
    expect warned == List.filled_by(7, n => if n == first { some(first) } else { none })
  }
}

// The first of the falls that are deepest by some measure, if it reaches the threshold.
fn plain_deepest(reps: [Rep], measure: Threshold, threshold: Threshold) -> Fall? {
  falls = List.filled_by(reps.size, n => Fall {
    rep: reps[n],
    best: reps[..n + 1].map(rep => rep.speed).max() else panic("there's one"),
  })

  deepest = falls.sorted_by(fall => -depth(fall, measure))[0]
  least = match threshold {
    :percent(percent) => percent * 10_000_000_000
    :speed(speed) => speed.units
  }

  if depth(deepest, threshold) >= least { deepest } else { none }
}

// A share of the best has enough digits to tell any two apart.
fn depth(fall: Fall, measure: Threshold) -> Int {
  lost = fall.best.units - fall.rep.speed.units
  if measure is :percent(_) { lost * 1_000_000_000_000 / fall.best.units } else { lost }
}

// The speeds come in clusters, so that many falls are nearly or exactly as deep as another.
test "a warning names the fall that the rules give, however close the others are" (seed: u64) {
  var rng = random.new(seed)
  for _ in 0..200 {
    reps = List.filled_by(1 + rng.below(8), n => {
      units = [396, 500, 680, 800][rng.below(4)] + rng.below(4)
      rep_at(n, n + 1, Speed(lifting.MetersPerSecond.units(units)))
    })

    for threshold in [Threshold.percent(14), :percent(20), :percent(41), :speed(0.104)] {
      by_speed = plain_deepest(reps, :speed(1), threshold)
      expect Slowdown { after: deepest_falls(reps) }.crossing(threshold, at(0))
        == (by_speed else plain_deepest(reps, :percent(1), threshold))
      expect deepest_drop(reps, threshold) == plain_deepest(reps, threshold, threshold)
    }
  }
}
