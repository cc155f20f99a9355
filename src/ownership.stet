// Decides whose a repetition is. Only the times at which things were measured count, and never the
// times at which they were reported.
part proofs/ownership

import shared_state { Table }
import ./lifting { Correction, Name, Rep, Stay, Turn, latest_turn }

// Each athlete's recent turns, on every rack.
pub type TurnsByAthlete = Table<Name, List<Turn>>

// Why a repetition has no clear owner. Coaches are sent the case's name.
pub type Doubt =
  | nobody     // No tablet report covers any of it.
  | partial    // Reports touch it, but no one athlete and load is shown for all of it.
  | contested  // Another athlete or load was reported on the rack.
  | elsewhere  // The athlete had stepped in to another rack.
  | too_old    // A report of it came when it was too old to be judged.
  | discarded  // A coach has said that it's nobody's.

pub type Verdict = owned(Turn) | unclear(Doubt)

// The verdict on a repetition that the correction decides. The turn only names the owner, and isn't
// a step-in.
pub fn verdict_of(correction: Correction, rack: Name) -> Verdict {
  match correction.ruling {
    :assign(athlete, load) => :owned(Turn { athlete, rack, load, from: correction.from })
    :discard => :unclear(:discarded)
  }
}

// The rule, for the claims: tablets have vouched for the turn throughout the repetition, and
// nothing that began before the repetition ended speaks against it.
pub spec fn is_clear_owner(turn: Turn, rep: Rep, stays: [Stay], turns: TurnsByAthlete) -> Bool {
  is_vouched_for(turn, rep, stays)
    and has_no_rival(turn, rep, stays)
    and has_stayed(turn, rep, turns)
}

pub spec fn has_clear_owner(rep: Rep, stays: [Stay], turns: TurnsByAthlete) -> Bool {
  any stay in stays { is_clear_owner(stay.turn, rep, stays, turns) }
}

// The stays say all that this report does.
pub spec fn includes(stays: [Stay], report: Stay) -> Bool {
  any stay in stays { stay.turn == report.turn and stay.until >= report.until }
}

// The turn was going on as the repetition began, and its athlete was shown for all of it.
spec fn is_vouched_for(turn: Turn, rep: Rep, stays: [Stay]) -> Bool {
  (any stay in stays { stay.turn == turn and turn.from <= rep.start < stay.until })
    and is_shown_throughout(turn, rep, stays)
}

// At each moment of the repetition, some tablet showed that athlete on that rack, at that load.
spec fn is_shown_throughout(turn: Turn, rep: Rep, stays: [Stay]) -> Bool {
  every time: Moment {
    if rep.start <= time < rep.end {
      any stay in stays {
        stay.turn.is_like(turn) and stay.turn.from <= time < stay.until
      }
    }
  }
}

spec fn covers_alone(turn: Turn, rep: Rep, stays: [Stay]) -> Bool {
  any stay in stays {
    stay.turn == turn and turn.from <= rep.start and stay.until >= rep.end
  }
}

// No later turn on its rack covers the repetition, or if this one doesn't do so alone, its
// beginning.
pub spec fn is_latest(turn: Turn, rep: Rep, stays: [Stay]) -> Bool {
  every stay in stays {
    if stay.turn.rack == turn.rack and turn.from < stay.turn.from <= rep.start < stay.until {
      stay.until < rep.end and covers_alone(turn, rep, stays)
    }
  }
}

spec fn has_no_rival(turn: Turn, rep: Rep, stays: [Stay]) -> Bool {
  every stay in stays {
    if stay.turn.from < rep.end and (stay.until > rep.start or stay.turn.from >= turn.from) {
      stay.turn.athlete == turn.athlete and stay.turn.load == turn.load
    }
  }
}

spec fn has_stayed(turn: Turn, rep: Rep, turns: TurnsByAthlete) -> Bool {
  own_turns = turns.get(turn.athlete) else return true
  every other in own_turns {
    other.rack == turn.rack or other.from < turn.from or other.from >= rep.end
  }
}

// The same rule, going by nothing but the tablets' reports, from every rack and of any age.
pub spec fn is_rightful_owner(turn: Turn, rep: Rep, reports: [Stay]) -> Bool {
  is_vouched_for(turn, rep, reports) and every report in reports {
    other = report.turn
    if other.from < rep.end {
      if other.rack == turn.rack {
        (other.athlete == turn.athlete and other.load == turn.load)
          or (report.until <= rep.start and other.from < turn.from)
      } else {
        other.athlete != turn.athlete or other.from < turn.from
      }
    }
  }
}

pub spec fn has_rightful_owner(rack: Name, rep: Rep, reports: [Stay]) -> Bool {
  any report in reports {
    report.turn.rack == rack and is_rightful_owner(report.turn, rep, reports)
  }
}

pub spec fn is_listed(turn: Turn, turns: TurnsByAthlete) -> Bool {
  turns.get(turn.athlete) is some(own_turns) and own_turns.has(turn)
}

// The reason is true, as README.md defines it.
spec fn Doubt.applies(self, rep: Rep, stays: [Stay], turns: TurnsByAthlete) -> Bool {
  is_touched = any stay in stays { stay.turn.from < rep.end and stay.until > rep.start }
  match self {
    :nobody => not is_touched
    :partial => is_touched and every stay in stays { not is_vouched_for(stay.turn, rep, stays) }
    :contested => any stay in stays {
      is_vouched_for(stay.turn, rep, stays) and not has_no_rival(stay.turn, rep, stays)
    }
    :elsewhere => any stay in stays {
      is_vouched_for(stay.turn, rep, stays) and not has_stayed(stay.turn, rep, turns)
    }
    :too_old | :discarded => false  // These take the place of `judge`, which never gives them.
  }
}

// `stays` are those of the rack that the repetition was measured on.
pub fn judge(rep: Rep, stays: [Stay], turns: TurnsByAthlete) -> Verdict {
  // Only a clear owner is credited, and a clear owner always is.
  claim if result is :owned(turn) { is_clear_owner(turn, rep, stays, turns) }
  claim every stay in stays {
    if stays.all(other => other.turn.rack == stay.turn.rack)
        and is_clear_owner(stay.turn, rep, stays, turns) {
      result is :owned(turn) and turn.athlete == stay.turn.athlete and turn.load == stay.turn.load
    }
  }

  // Of two turns that both cover it, it goes to the later one.
  claim if result is :owned(turn) { is_latest(turn, rep, stays) }

  // Stays count together only where none is enough alone.
  claim every stay in stays {
    if stays.all(other => other.turn.rack == stay.turn.rack)
        and covers_alone(stay.turn, rep, stays)
        and is_clear_owner(stay.turn, rep, stays, turns) {
      result is :owned(turn) and covers_alone(turn, rep, stays)
    }
  }

  claim if result is :unclear(doubt) { doubt.applies(rep, stays, turns) }

  // Nobody is given a repetition that was lifted, even in part, in someone else's reported time.
  claim if result is :owned(turn) {
    every stay in stays {
      stay.turn.athlete == turn.athlete
        or min(stay.until, rep.end) <= max(stay.turn.from, rep.start)
    }
  }

  if not stays.any(stay => touches(stay, rep)) { return :unclear(:nobody) }
  if latest_turn(stays, stay => covers(stay, rep)) is some(turn)
      and doubt_about(turn, rep, stays, turns) is none {
    return :owned(turn)
  }

  turn = joint_turn(rep, stays) else return :unclear(:partial)
  :unclear(doubt_about(turn, rep, stays, turns) else return :owned(turn))
}

fn doubt_about(turn: Turn, rep: Rep, stays: [Stay], turns: TurnsByAthlete) -> Doubt? {
  claim match result {
    some(:contested) => not has_no_rival(turn, rep, stays)
    some(doubt) => doubt is :elsewhere and not has_stayed(turn, rep, turns)
    none => has_no_rival(turn, rep, stays) and has_stayed(turn, rep, turns)
  }

  if stays.any(other => contests(other, turn, rep)) { return :contested }
  if has_moved_on(turn, rep, turns) { :elsewhere } else { none }
}

// The latest turn that covers the repetition's beginning, of those whose athlete and load are shown
// with no gap until its end.
fn joint_turn(rep: Rep, stays: [Stay]) -> Turn? {
  claim if result is some(turn) { is_vouched_for(turn, rep, stays) }
  claim every stay in stays {
    if is_vouched_for(stay.turn, rep, stays) {
      result is some(turn) and stay.turn.from <= turn.from
    }
  }

  proof gaps_follow_stays(rep, stays)
  before_gaps =
    stays.filter(stay => rep.start < stay.until < rep.end and not is_continued(stay, stays))
  latest_turn(
    stays,
    stay => shows_at(stay, rep.start) and not before_gaps.any(last => last.turn.is_like(stay.turn)),
  )
}

fn is_continued(stay: Stay, stays: [Stay]) -> Bool {
  stays.any(next => shows_at(next, stay.until) and next.turn.is_like(stay.turn))
}

fn shows_at(stay: Stay, time: Moment) -> Bool { stay.turn.from <= time < stay.until }

fn covers(stay: Stay, rep: Rep) -> Bool { stay.turn.from <= rep.start and rep.end <= stay.until }

fn touches(stay: Stay, rep: Rep) -> Bool { stay.turn.from < rep.end and rep.start < stay.until }

// A different athlete or load spoils a turn by being reported during the repetition, or by stepping
// in at any time since the turn began.
fn contests(other: Stay, turn: Turn, rep: Rep) -> Bool {
  other.turn.differs_in_athlete_or_load(turn)
    and (touches(other, rep) or turn.from <= other.turn.from < rep.end)
}

// An athlete who walks off without stepping out is still shown on the old rack's tablet, while
// someone else may be lifting there.
fn has_moved_on(turn: Turn, rep: Rep, turns: TurnsByAthlete) -> Bool {
  own_turns = turns.get(turn.athlete) else return false
  own_turns.any(other => other.rack != turn.rack and turn.from <= other.from < rep.end)
}

// An athlete's time on a rack with one load, however often they stepped in. It lies between two
// step-ins that end a set, and is open at an end where none has been reported.
pub data Visit { from: Moment? = none, until: Moment? = none }

pub fn Visit.has(self, rep: Rep) -> Bool {
  is_too_early = @from is some(from) and rep.start < from
  is_too_late = @until is some(until) and until <= rep.start
  not is_too_early and not is_too_late
}

// The rule, for the claims: between the starts of the two repetitions, another athlete or load
// stepped in on the rack, or the athlete stepped in on another.
pub spec fn is_interrupted(
  turn: Turn,
  rep: Rep,
  other: Rep,
  stays: [Stay],
  turns: TurnsByAthlete,
) -> Bool {
  (any stay in stays {
    (stay.turn.athlete != turn.athlete or stay.turn.load != turn.load)
      and lies_between(stay.turn.from, rep, other)
  })
    or (turns.get(turn.athlete) is some(own_turns)
      and any own in own_turns { own.rack != turn.rack and lies_between(own.from, rep, other) })
}

// Of a step-in on any rack: it has the turn's rack or its athlete, but isn't like it.
pub spec fn interrupts(step_in: Turn, turn: Turn) -> Bool {
  (step_in.rack == turn.rack or step_in.athlete == turn.athlete) and not step_in.is_like(turn)
}

pub spec fn lies_between(time: Moment, rep: Rep, other: Rep) -> Bool {
  (rep.start < time) != (other.start < time)
}

pub fn visit_around(rep: Rep, owner: Turn, stays: [Stay], turns: TurnsByAthlete) -> Visit {
  claim every other: Rep {
    result.has(other) == not is_interrupted(owner, rep, other, stays, turns)
  }

  var visit = Visit {}
  for stay in stays {
    if stay.turn.differs_in_athlete_or_load(owner) { visit.cut_at(stay.turn.from, rep) }
  }

  own_turns = turns.get(owner.athlete) else return visit
  for turn in own_turns {
    if turn.rack != owner.rack { visit.cut_at(turn.from, rep) }
  }

  visit
}

// Stretches the visit just far enough to have the repetition.
pub fn Visit.take_in(edit self, rep: Rep) {
  claim @has(rep) and every other: Rep {
    if (old self).has(other) { @has(other) }
  }

  if @from is some(from) and rep.start < from { @from = rep.start }
  if @until is some(until) and until <= rep.start { @until = rep.end }
}

// Keeps the side on which the repetition begins.
fn Visit.cut_at(edit self, time: Moment, rep: Rep) {
  if time <= rep.start {
    @from = max(@from else time, time)
  } else {
    @until = min(@until else time, time)
  }
}
