// All of the racks. Each method takes the broker's time, and returns what coaches should be told.
part proofs/gym

import shared_state { Table, Visitor }
import ./drops { Fall, Threshold }
import ./events { Event }
import ./hints
import ./lifting { Correction, Name, Refusal, Rep, Stay, Turn }
import ./ownership { TurnsByAthlete }
import ./quotas
import ./rack { Rack }
import ./sets { Scope }
import ./window

type Racks = Table<Name, Rack>

pub type Gym {
  rest: Duration,
  racks: Racks = Table(),
  turns: TurnsByAthlete = Table(),
  reports: ProofOnly<List<Stay>> = proof_only([]),  // every stay that was ever accepted
  // The latest time at which a stay was accepted or anything was forgotten. It's never ahead of the
  // broker's clock, unless that has been set back.
  latest: ProofOnly<Moment> = proof_only(Moment.epoch()),
}
  claim every name: Name {
    if @racks.get(name) is some(rack) { rack.name == name }
  }

  // The racks and the table of turns hold nothing that wasn't reported, and all that was in the
  // last two hours.
  claim every name: Name {
    every stay in rack_in(@racks, name).stays { @reports.has(stay) }
  }
  claim every athlete: Name {
    every turn in turns_of(athlete, @turns) {
      turn.athlete == athlete and any report in @reports { report.turn == turn }
    }
  }
  claim every report in @reports {
    report.until - report.turn.from <= 1h
      and (@latest - report.turn.from > 2h
        or (ownership.includes(rack_in(@racks, report.turn.rack).stays, report)
          and ownership.is_listed(report.turn, @turns)))
  }

  // No repetition from the last hour is left waiting once it has a clear owner, unless it was
  // discarded.
  claim every name: Name {
    every rep: Rep {
      if @racks.get(name) is some(rack) and rack.is_unowned(rep) and @latest - rep.start <= 1h {
        rack.has_discarded(rep) or not ownership.has_rightful_owner(name, rep, @reports)
      }
    }
  }

  // Two sets of an athlete, rack and load are within a rest only where a step-in came between them.
  claim every name: Name { parts_only_at_step_ins(rack_in(@racks, name), @reports) }

  // Only a correction withdraws or moves a credit, or overrules another. No repetition is dropped
  // until it's over an hour old.
  claim every method except [correct] {
    every name: Name {
      before = rack_in((old self).racks, name)
      after = rack_in(@racks, name)
      every rep: Rep { @latest - rep.end > 1h or after.still_has(rep, before) }
    }
  }

  // A change holds a copy of each row that it edits until it ends. One that edited many could need
  // more memory than is left, and would then fail every time that it was tried.
  claim every method {
    differ_in_one_row(@racks, (old self).racks) and differ_in_one_row(@turns, (old self).turns)
  }

  // What coaches are owed stays owed, until `pass_time` reports it.
  claim every method except [pass_time] {
    every name: Name {
      every rep: Rep {
        if rack_in((old self).racks, name).owes(rep) { rack_in(@racks, name).owes(rep) }
      }
    }
  }

// `rest` is the longest pause between two repetitions in a set.
pub fn Gym.new(rest: Duration) -> Gym { Gym { rest } }

pub fn Gym.visit_tables(edit self, edit visitor: Visitor) {
  @racks.visit(edit visitor)
  @turns.visit(edit visitor)
}

// ## Terms for the claims

// A rack that the gym doesn't have counts as an empty one.
spec fn rack_in(racks: Racks, name: Name) -> Rack { racks.get(name) else rack.empty(name, 1s) }

spec fn turns_of(athlete: Name, turns: TurnsByAthlete) -> [Turn] {
  if turns.get(athlete) is some(own_turns) { own_turns } else { [] }
}

spec fn parts_only_at_step_ins(rack: Rack, reports: [Stay]) -> Bool {
  every turn: Turn {
    every rep: Rep {
      every other: Rep {
        if rack.has_parted(turn, rep, other) {
          any report in reports {
            ownership.interrupts(report.turn, turn)
              and ownership.lies_between(report.turn.from, rep, other)
          }
        }
      }
    }
  }
}

spec fn differ_in_one_row<V: Copy + Owned>(rows: Table<Name, V>, before: Table<Name, V>) -> Bool {
  every name: Name {
    every other: Name {
      name == other
        or identical(rows.get(name), before.get(name))
        or identical(rows.get(other), before.get(other))
    }
  }
}

spec fn has_room_for_rack(racks: Racks, name: Name) -> Bool {
  racks.has(name) or racks.size() < 500
}

spec fn Gym.has_room_for_turn(self, turn: Turn) -> Bool {
  stays = rack_in(@racks, turn.rack).stays
  (stays.size < 2000 or any stay in stays { stay.turn == turn })
    and (turns_of(turn.athlete, @turns).size < 4000 or ownership.is_listed(turn, @turns))
}

// Every event credits a repetition on this rack as the last correction that covers it says, or else
// to its clear owner's latest turn, going by all that tablets have ever reported.
spec fn Gym.justifies(self, rack: Name, news: [Event]) -> Bool {
  every event in news {
    event is :credited(credit, _)
      and credit.turn.rack == rack
      and match rack_in(@racks, rack).corrections.deciding(credit.rep) {
        some(correction) => correction.names(credit.turn)
        none => @latest - credit.rep.start > 1h
          or (ownership.is_rightful_owner(credit.turn, credit.rep, @reports)
            and ownership.is_latest(credit.turn, credit.rep, @reports))
      }
  }
}

spec fn Gym.differs_only_on(self, rack: Name, before: Gym) -> Bool {
  every name: Name { name == rack or @racks.get(name) == before.racks.get(name) }
}

// ## Recording

pub fn Gym.record_rep(edit self, rack: Name, rep: Rep, now: Moment) -> List<Event> {
  claim @reports == old @reports and @latest == old @latest
  claim if succeeds { @justifies(rack, result) }

  // A repetition is refused only for a reason that README.md gives.
  spec before = rack_in(old @racks, rack)
  claim succeeds
    == (window.allows_rep(rep, now)
      and has_room_for_rack(old @racks, rack)
      and before.has_place_for(rep))

  // A coach could discard whatever is accepted.
  claim if succeeds {
    window.allows_correction(Correction { from: rep.start, until: rep.end, ruling: :discard }, now)
  }

  // An accepted one is kept, and no other is made up. If it's new, coaches are owed word of it.
  claim if succeeds {
    rack_in(@racks, rack).announces(before, result)
      and (before.knows(rep) or rack_in(@racks, rack).owes(rep))
  }

  claim every name: Name {
    every each: Rep {
      rack_in(@racks, name).knows(each)
        == (rack_in(old @racks, name).knows(each) or (succeeds and name == rack and each == rep))
    }
  }

  claim @differs_only_on(rack, old self)

  window.check_rep(rep, now)
  ensure_rack(edit @racks, rack, @rest)
  proof judges_as_reports_do(rack, rack_in(@racks, rack).stays, @turns, @reports, @latest)
  @racks.at_to_edit(rack).record_rep(rep, @turns, now)
}

pub fn Gym.record_stay(edit self, stay: Stay, now: Moment) -> List<Event> {
  claim @reports == if succeeds { old @reports + [stay] } else { old @reports }
  claim @latest == if succeeds { max(old @latest, now) } else { old @latest }
  claim if succeeds { @justifies(stay.turn.rack, result) }

  // A stay is refused only for a reason that README.md gives.
  claim succeeds
    == (window.allows_stay(stay, now)
      and has_room_for_rack(old @racks, stay.turn.rack)
      and (old self).has_room_for_turn(stay.turn))

  // The gym has the same repetitions, and announces each credit that it makes.
  claim if succeeds {
    rack_in(@racks, stay.turn.rack).announces(rack_in(old @racks, stay.turn.rack), result)
  }

  claim every name: Name {
    every rep: Rep {
      rack_in(@racks, name).knows(rep) == rack_in(old @racks, name).knows(rep)
    }
  }

  claim @differs_only_on(stay.turn.rack, old self)

  turn = stay.turn
  window.check_stay(stay, now)
  ensure_rack(edit @racks, turn.rack, @rest)
  is_new = is_new_turn(@turns, turn)

  // The rack doesn't need this turn in the table, which only tells it about other racks.
  spec before = @racks
  news = @racks.at_to_edit(turn.rack).record_stay(stay, @turns, now)
  prove every name: Name { name == turn.rack or @racks.get(name) == before.get(name) }
  if is_new { list_turn(edit @turns, turn) }
  @reports = proof_only(@reports + [stay])
  @latest = proof_only(max(@latest, now))

  // Before this stay and after it, the rack judges just as all of the reports would.
  proof judges_as_reports_do(
    turn.rack,
    rack_in(old @racks, turn.rack).stays,
    old @turns,
    old @reports,
    old @latest,
  )
  proof judges_as_reports_do(
    turn.rack,
    rack_in(@racks, turn.rack).stays,
    old @turns,
    @reports,
    @latest,
  )
  proof vouches_only_on_its_rack(stay, old @reports)
  prove every name: Name { parts_only_at_step_ins(rack_in(@racks, name), @reports) } by {
    step_ins_were_reported(
      rack_in(@racks, name),
      rack_in(before, name),
      old @turns,
      old @reports,
      stay,
    )
  }

  news
}

pub fn Gym.correct(edit self, rack: Name, correction: Correction, now: Moment) -> List<Event> {
  claim @reports == old @reports and @latest == old @latest
  claim @differs_only_on(rack, old self)

  // A correction is refused only for a reason that README.md gives.
  spec before = rack_in(old @racks, rack)
  claim succeeds
    == (window.allows_correction(correction, now)
      and has_room_for_rack(old @racks, rack)
      and before.corrections.has_room_for(correction, now))
  claim if fails { @racks.get(rack) == (old @racks).get(rack) }

  claim if succeeds {
    after = rack_in(@racks, rack)
    after.has_taken(correction, before)
      and after.has_regrouped(before)
      and after.is_reached_by(result, before)
  }

  window.check_correction(correction, now)
  ensure_rack(edit @racks, rack, @rest)
  spec ensured = @racks
  news = @racks.at_to_edit(rack).correct(correction, now)
  prove every name: Name { name == rack or @racks.get(name) == ensured.get(name) }
  prove every name: Name { parts_only_at_step_ins(rack_in(@racks, name), @reports) } by {
    step_ins_still_part(rack_in(@racks, name), rack_in(ensured, name), @reports)
  }

  news
}

pub fn Gym.count_covered(self, rack: Name, correction: Correction) -> Int {
  @racks.get(rack)?.count_covered(correction) else 0
}

fn ensure_rack(edit racks: Racks, name: Name, rest: Duration) {
  require rest > 0s
  claim succeeds == has_room_for_rack(old racks, name)
  claim every other: Name {
    (succeeds and other == name) or racks.get(other) == (old racks).get(other)
  }

  claim if succeeds {
    racks.get(name) == ((old racks).get(name) else rack.empty(name, rest))
  }

  if racks.has(name) { return }
  if racks.size() >= quotas.max_racks { fail Refusal.full }
  racks.put(name, Rack(name, rest))
}

// Fails if the turn is new and its athlete has no room for another.
fn is_new_turn(turns: TurnsByAthlete, turn: Turn) -> Bool {
  claim succeeds == (ownership.is_listed(turn, turns) or turns_of(turn.athlete, turns).size < 4000)
  claim if succeeds { result == not ownership.is_listed(turn, turns) }

  own_turns = turns.get(turn.athlete) else return true
  if own_turns.has(turn) { return false }
  if own_turns.size >= quotas.max_turns_per_athlete { fail Refusal.full }
  true
}

fn list_turn(edit turns: TurnsByAthlete, turn: Turn) {
  claim turns.get(turn.athlete) is some(own_turns)
    and own_turns == turns_of(turn.athlete, old turns) + [turn]
  claim every other: Name {
    other == turn.athlete or turns.get(other) == (old turns).get(other)
  }

  turns.get_or_insert(turn.athlete, []).push(turn)
}

// ## Catching a coach up

// The deepest drop in each of the athlete's unfinished sets that has reached the threshold, in the
// order they were measured.
pub fn Gym.drops_so_far(self, athlete: Name, threshold: Threshold) -> List<(Turn, Fall)> {
  // No such set is missed, and there's no warning for any other.
  claim every name: Name {
    rack_in(@racks, name).has_every_drop_in(result, athlete, threshold)
  }

  claim every warning in result {
    any name: Name { rack_in(@racks, name).calls_for(warning, athlete, threshold) }
  }

  var found = List<(Turn, Fall)>()
  names = @rack_names()
  for index, name in names {
    invariant every done in names[..index] {
      rack_in(@racks, done).has_every_drop_in(found, athlete, threshold)
    }

    found.append(@racks.at(name).drops_so_far(athlete, threshold))
  }

  found.sort_by(((_, fall)) => fall.rep.start)
  found
}

// ## Passing time

// The racks for which `pass_time` has something to report.
pub fn Gym.racks_with_news(self, now: Moment, scope: Scope) -> List<Name> {
  claim every name: Name {
    if rack_in(@racks, name).is_overdue(now) { result.has(name) }
  }

  claim every name: Name {
    if scope is :everything and not rack_in(@racks, name).owes_nothing() { result.has(name) }
  }

  names = @racks.keys_where((_, rack) => rack.has_news(now, scope))
  prove every name: Name {
    if @racks.get(name) is some(rack) and rack.has_news(now, scope) { names.has(name) }
  }

  names
}

pub fn Gym.pass_time(edit self, rack: Name, now: Moment, scope: Scope) -> List<Event> {
  claim @reports == old @reports and @latest == old @latest
  claim @differs_only_on(rack, old self)
  spec before = rack_in(old @racks, rack)
  claim rack_in(@racks, rack).has_caught_up(before, result, now)
  claim if scope is :everything { rack_in(@racks, rack).owes_nothing() }

  // Only what was owed is reported, and it's then no longer owed.
  claim every event in result { rack_in(@racks, rack).has_reported(before, event) }

  // Forgetting makes no difference to a hint, unless the report is about 50 minutes overdue.
  claim every event in result {
    if event is :unassigned(_, rep, doubt, hint) and @latest - rep.start <= 110m {
      hints.is_right(hint, rack, rep, doubt, @reports)
    }
  }

  // Even then, a hint gives only an athlete and a load that were reported together on the rack.
  claim every event in result {
    if event is :unassigned(_, _, _, some(seen)) {
      any report in @reports { seen.is_from(report.turn, rack) }
    }
  }

  if not @racks.has(rack) { return [] }
  @racks.at_to_edit(rack).pass_time(now, scope)
}

// ## Forgetting

pub fn Gym.rack_names(self) -> List<Name> {
  claim every name: Name { result.has(name) == @racks.has(name) }

  @racks.keys()
}

pub fn Gym.forget_in_rack(edit self, rack: Name, now: Moment) {
  claim @reports == old @reports and @latest == max(old @latest, now)
  claim @differs_only_on(rack, old self)
  claim rack_in(@racks, rack).has_forgotten(rack_in(old @racks, rack), now)

  @latest = proof_only(max(@latest, now))
  if not @racks.has(rack) { return }
  @racks.at_to_edit(rack).forget(now)
  if @racks.at(rack).is_empty() { @racks.remove(rack) }
}

// The athletes for whom `forget_turns` has something to drop.
pub fn Gym.athletes_with_old_turns(self, now: Moment) -> List<Name> {
  claim every athlete: Name {
    every turn in turns_of(athlete, @turns) { now - turn.from <= 2h or result.has(athlete) }
  }

  athletes =
    @turns.keys_where((_, own_turns) => own_turns.any(turn => not window.keeps_turn(turn, now)))
  prove every athlete: Name {
    if @turns.get(athlete) is some(own_turns)
        and own_turns.any(turn => not window.keeps_turn(turn, now)) {
      athletes.has(athlete)
    }
  }

  athletes
}

pub fn Gym.forget_turns(edit self, athlete: Name, now: Moment) {
  claim @reports == old @reports and @latest == max(old @latest, now)
  claim every turn: Turn {
    turns_of(athlete, @turns).has(turn)
      == (turns_of(athlete, old @turns).has(turn) and now - turn.from <= 2h)
  }

  @latest = proof_only(max(@latest, now))
  if not @turns.has(athlete) { return }
  @turns.at_to_edit(athlete).retain(turn => window.keeps_turn(turn, now))
  if @turns.at(athlete).is_empty() { @turns.remove(athlete) }
}
