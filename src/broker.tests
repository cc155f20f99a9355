import ./lifting { Turn }

fn step_in(athlete: Name, rack: Name, from: Moment) -> Stay {
  Stay { turn: Turn { athlete, rack, load: 100, from }, until: from }
}

// Each athlete has used up their turns on two racks, and one of those is too new to forget. The gym
// is filled directly, since a scene would take too long.
test "every rack and athlete has room again the first time that their turns can be forgotten" {
  squad: [(Name, [Name; 3]); 2] = [("ann", ["r1", "r2", "r3"]), ("bob", ["r4", "r5", "r6"])]
  long_ago = Clock.now() - 2h
  later = long_ago + 1h
  var gym = Gym(15s)
  for (athlete, racks) in squad {
    for n in 0..3999 {
      from = long_ago + 10ms * n
      _ = gym.record_stay(step_in(athlete, racks[n / 2000], from), from)
    }

    _ = gym.record_stay(step_in(athlete, racks[1], later), later)
    expect gym.record_stay(step_in(athlete, racks[2], later), later) fails :full
  }

  with Shared = shared_state.new(Broker { gym, coaches: Coaches() }, Broker.visit_tables) {
    tasks.cancel_when(() => _ = tasks.sleep(61s), keep_time)
    for (athlete, racks) in squad {
      for rack in racks { record_stay(step_in(athlete, rack, Clock.now())) }
    }
  }
}
