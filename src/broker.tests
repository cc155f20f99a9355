import random
import ./drops { Threshold }
import ./interests { Interest }
import ./lifting { Speed, Turn }

fn step_in(athlete: Name, rack: Name, from: Moment) -> Stay {
  Stay { turn: Turn { athlete, rack, load: 100, from }, until: from }
}

fn Coach.take_output(self) -> Text? { change_outboxes((outboxes, _) => outboxes.take_output(@id)) }

// Each athlete has used up their turns on two racks, and one of those is too new to forget. The gym
// is filled directly, since a scene would take too long.
test "every rack and athlete has room again the first time that their turns can be forgotten" {
  squad: [(Name, [Name; 3]); 2] = [("ann", ["r1", "r2", "r3"]), ("bob", ["r4", "r5", "r6"])]
  long_ago = Clock.now() - 2h
  later = long_ago + 1h
  var gym = Gym(15s)
  for (athlete, racks) in squad {
    for n in 0..3999 {
      from = long_ago + 10ms * n
      _ = gym.record_stay(step_in(athlete, racks[n / 2000], from), from)
    }

    _ = gym.record_stay(step_in(athlete, racks[1], later), later)
    expect gym.record_stay(step_in(athlete, racks[2], later), later) fails :full
  }

  with Shared = shared_state.new(Broker { gym, coaches: Coaches() }, Broker.visit_tables) {
    tasks.cancel_when(() => _ = tasks.sleep(61s), keep_time)
    for (athlete, racks) in squad {
      for rack in racks { record_stay(step_in(athlete, rack, Clock.now())) }
    }
  }
}

// A scene can't stop between a shutdown's steps.
test "a correction during a shutdown is reported in full, or else isn't accepted" {
  (phase, expected) = each((Phase.closing, "OK OK REP SET"), (Phase.closed, "OK"))
  with Shared = new(15s) {
    coach = join() else panic("there's room")
    coach.apply(:follow("ann", Interest { reps: true, sets: true }))
    (from, until) = (Clock.now() - 1s, Clock.now())
    record_rep("r1", Rep { start: from, end: until, speed: 1 })
    close()
    enter(phase)
    _ = coach.correct("r1", Correction { from, until, ruling: :assign("ann", 100) })
    text = coach.take_output() else panic("the outbox isn't full")
    expect text.lines().map(line => line.cut(' ').0).join(" ") == expected
  }
}

// ## Warnings, against a plain model

// A set of repetitions in consecutive slots. `warned` has the coaches who have been warned of it at
// their present threshold.
data Run { athlete: Name, first: Int, speeds: List<Speed>, grew_at: Moment, warned: Set<Int> }

fn Run.reaches(self, threshold: Threshold) -> Bool {
  var best = @speeds[0]
  for speed in @speeds {
    best = max(best, speed)
    is_reached = match threshold {
      :percent(percent) => speed * 100 <= best * (100 - percent)
      :speed(amount) => speed + amount <= best
    }

    if is_reached { return true }
  }

  false
}

// Joins a new run to those on either side of it.
fn add_run(edit runs: List<Run>, take run: Run) {
  for other in replace(edit runs, []) {
    if other.athlete == run.athlete and other.first + other.speeds.size == run.first {
      run.first = other.first
      run.speeds = other.speeds + run.speeds
    } else if other.athlete == run.athlete and other.first == run.first + run.speeds.size {
      run.speeds += other.speeds
    } else {
      runs.push(other)
      continue
    }

    run.warned.add_all(other.warned)
  }

  runs.push(run)
}

// Returns the athlete of each warning that the coach has been sent since they last looked.
fn Coach.warnings(self) -> List<Text> {
  text = @take_output() else panic("the outbox isn't full")
  text.lines().filter_map(line => copy (try line.strip_prefix("DROP athlete=")).cut(' ').0)
}

const choices: List<Threshold?> = [none, :percent(20), :percent(50), :speed(0.3)]
const speeds: List<Speed> = [0.4, 0.7, 0.8, 0.9]

// Two coaches change their minds while two athletes' repetitions come in any order. A slot is 2 s,
// so with a rest of 2 s, an empty one ends a set.
test "whenever a coach follows, they're warned once of each unfinished set that drops" (seed: u64) {
  with Shared = new(2s) {
    var rng = random.new(seed), runs = List<Run>(), chosen = Map<(Int, Name), Threshold?>()
    zero = Clock.now() - 1m
    squad: List<Name> = ["ann", "bob"]
    for name in squad {
      record_stay(Stay { ..step_in(name, name, zero), until: zero + 1m })
    }

    seats = List.filled_by(2, _ => join() else panic("there's room"))

    for _ in 0..50 {
      _ = tasks.sleep(1ms)
      athlete = squad[rng.below(2)]
      match rng.below(5) {
        0 | 1 => {
          slot = rng.below(10)
          if runs.any(run => run.athlete == athlete and 0 <= slot - run.first < run.speeds.size) {
            continue
          }

          (start, speed) = (zero + 2s * slot, speeds[rng.below(4)])
          record_rep(athlete, Rep { start, end: start + 1s, speed })
          add_run(edit runs, Run {
            athlete,
            first: slot,
            speeds: [speed],
            grew_at: Clock.now(),
            warned: Set(),
          })
        }
        2 | 3 => {
          (seat, drop) = (rng.below(2), choices[rng.below(4)])
          seats[seat].apply(:follow(athlete, Interest { reps: rng.below(2) == 0, drop }))
          for edit run in runs {
            is_changed = drop != (chosen.get((seat, athlete)) else none)
            if run.athlete == athlete and is_changed { run.warned.swap_remove(seat) }
          }

          chosen[(seat, athlete)] = drop
        }
        else => {
          _ = tasks.sleep(3s)
          pass_time()
        }
      }

      for seat, coach in seats {
        var expected = List<Text>()
        for edit run in runs {
          some(some(threshold)) = chosen.get((seat, run.athlete)) else continue
          is_unfinished = Clock.now() - run.grew_at < 4s
          if is_unfinished and run.reaches(threshold) and run.warned.add(seat) {
            expected.push(run.athlete)
          }
        }

        expect coach.warnings() == expected
      }
    }
  }
}
