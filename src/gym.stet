// All of the racks. Each method takes the broker's time, and returns what coaches should be told.
part proofs/gym

import shared_state { Table, Visitor }
import ./events { Event }
import ./lifting { Name, Refusal, Rep, Stay, Turn }
import ./ownership { TurnsByAthlete }
import ./quotas
import ./rack { Rack }
import ./window

type Racks = Table<Name, Rack>

pub type Gym {
  rest: Duration,
  racks: Racks = Table(),
  turns: TurnsByAthlete = Table(),
  reports: ProofOnly<List<Stay>> = proof_only([]),  // every stay that was ever accepted
  // The latest time at which a stay was accepted or anything was forgotten. It's never ahead of the
  // broker's clock, unless that has been set back.
  latest: ProofOnly<Moment> = proof_only(Moment.epoch()),
}
  claim every name: Name {
    if @racks.get(name) is some(rack) { rack.name == name }
  }

  // The table of turns agrees with the racks' stays.
  claim every athlete: Name {
    if @turns.get(athlete) is some(own_turns) {
      every turn in own_turns { turn.athlete == athlete }
    }
  }
  claim every turn: Turn {
    ownership.is_listed(turn, @turns)
      == any stay in rack_in(@racks, turn.rack).stays { stay.turn == turn }
  }

  // The racks hold nothing that wasn't reported, and all that was in the last two hours.
  claim every name: Name {
    every stay in rack_in(@racks, name).stays { @reports.has(stay) }
  }
  claim every report in @reports {
    report.until - report.turn.from <= 1h
      and (@latest - report.turn.from > 2h
        or ownership.includes(rack_in(@racks, report.turn.rack).stays, report))
  }

  // No repetition from the last hour is left waiting once it has a clear owner.
  claim every name: Name {
    every rep: Rep {
      if @racks.get(name) is some(rack) and rack.is_waiting(rep) and @latest - rep.start <= 1h {
        not ownership.has_rightful_owner(name, rep, @reports)
      }
    }
  }

// A rack that the gym doesn't have counts as an empty one.
spec fn rack_in(racks: Racks, name: Name) -> Rack { racks.get(name) else rack.empty(name) }

spec fn turns_of(athlete: Name, turns: TurnsByAthlete) -> [Turn] {
  if turns.get(athlete) is some(own_turns) { own_turns } else { [] }
}

// Every event credits a repetition on this rack to its clear owner, going by all that tablets have
// ever reported.
spec fn Gym.justifies(self, rack: Name, news: [Event]) -> Bool {
  every event in news {
    event is :credited(credit)
      and credit.turn.rack == rack
      and (@latest - credit.rep.start > 1h
        or ownership.is_rightful_owner(credit.turn, credit.rep, @reports))
  }
}

// `rest` is the pause that ends a set.
pub fn Gym.new(rest: Duration) -> Gym { Gym { rest } }

pub fn Gym.visit_tables(edit self, edit visitor: Visitor) {
  @racks.visit(edit visitor)
  @turns.visit(edit visitor)
}

pub fn Gym.record_rep(edit self, rack: Name, rep: Rep, now: Moment) -> List<Event> {
  claim @reports == old @reports and @latest == old @latest
  claim if succeeds { @justifies(rack, result) }

  window.check_rep(rep, now)
  @ensure_rack(rack)
  proof judges_as_reports_do(rack, rack_in(@racks, rack).stays, @turns, @reports, @latest)
  @racks.at_to_edit(rack).record_rep(rep, @turns, now)
}

pub fn Gym.record_stay(edit self, stay: Stay, now: Moment) -> List<Event> {
  claim @reports == if succeeds { old @reports + [stay] } else { old @reports }
  claim @latest == if succeeds { max(old @latest, now) } else { old @latest }
  claim if succeeds { @justifies(stay.turn.rack, result) }

  turn = stay.turn
  window.check_stay(stay, now)
  @ensure_rack(turn.rack)
  is_new = @is_new_turn(turn)
  proof judges_as_reports_do(turn.rack, rack_in(@racks, turn.rack).stays, @turns, @reports, @latest)

  // The rack doesn't need this turn in the table, which only tells it about other racks.
  news = @racks.at_to_edit(turn.rack).record_stay(stay, @turns, now)
  @reports = proof_only(@reports + [stay])
  @latest = proof_only(max(@latest, now))
  proof judges_as_reports_do(turn.rack, rack_in(@racks, turn.rack).stays, @turns, @reports, @latest)
  if is_new { @turns.get_or_insert(turn.athlete, []).push(turn) }
  news
}

fn Gym.ensure_rack(edit self, name: Name) {
  if @racks.has(name) { return }
  if @racks.size() >= quotas.max_racks { fail Refusal.full }
  @racks.put(name, Rack(name, @rest))
}

// Fails if the turn is new and its athlete has no room for another.
fn Gym.is_new_turn(self, turn: Turn) -> Bool {
  own_turns = @turns.get(turn.athlete) else return true
  if own_turns.has(turn) { return false }
  if own_turns.size >= quotas.max_turns_per_athlete { fail Refusal.full }
  true
}

pub fn Gym.pass_time(edit self, now: Moment) -> List<Event> {
  var news = List<Event>()
  for name in @racks.keys_where((_, rack) => rack.has_news(now)).sorted() {
    news.append(@racks.at_to_edit(name).pass_time(now))
  }

  news
}

pub fn Gym.forget(edit self, now: Moment) {
  claim @reports == old @reports and @latest == max(old @latest, now)

  forget_in_racks(edit @racks, now)
  forget_turns(edit @turns, now)
  @latest = proof_only(max(@latest, now))
}

fn forget_in_racks(edit racks: Racks, now: Moment) {
  proved require every name: Name { rack_in(racks, name).name == name }
  claim every name: Name { has_forgotten(name, racks, old racks, now) }

  names = all_keys(racks)
  for index, name in names {
    invariant every each: Name {
      if names[..index].has(each) {
        has_forgotten(each, racks, old racks, now)
      } else {
        racks.get(each) == (old racks).get(each)
      }
    }

    racks.at_to_edit(name).forget(now)
    if racks.at(name).is_empty() { racks.remove(name) }
  }
}

spec fn has_forgotten(name: Name, racks: Racks, before: Racks, now: Moment) -> Bool {
  rack_in(racks, name).has_forgotten(rack_in(before, name), now)
}

fn forget_turns(edit turns: TurnsByAthlete, now: Moment) {
  claim every athlete: Name {
    every turn: Turn {
      turns_of(athlete, turns).has(turn)
        == (turns_of(athlete, old turns).has(turn) and now - turn.from <= 2h)
    }
  }

  athletes = all_keys(turns)
  for index, athlete in athletes {
    invariant every each: Name {
      every turn: Turn {
        turns_of(each, turns).has(turn)
          == (turns_of(each, old turns).has(turn)
            and (now - turn.from <= 2h or not athletes[..index].has(each)))
      }
    }

    turns.at_to_edit(athlete).retain(turn => window.keeps_turn(turn, now))
    if turns.at(athlete).is_empty() { turns.remove(athlete) }
  }
}

fn all_keys<V: Copy + Owned>(rows: Table<Name, V>) -> List<Name> {
  claim every name: Name { result.has(name) == rows.has(name) }
  claim every later in 0..result.size { not result[..later].has(result[later]) }

  rows.keys()
}
