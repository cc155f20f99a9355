// Finds who was last seen on a rack before an unassigned repetition. That's only a help to the
// coach who writes the correction, and is never used to credit anyone.
import ./lifting { Load, Name, Rep, Stay, Turn, latest_turn }
import ./ownership { Doubt }

const max_age = 10m

pub data Hint { athlete: Name, load: Load }

// The turn began in the ten minutes up to the repetition's start, and every other on its rack began
// before it or after that start.
spec fn is_last_step_in(turn: Turn, rep: Rep, reports: [Stay]) -> Bool {
  0s <= rep.start - turn.from <= 10m and every report in reports {
    other = report.turn
    other == turn or other.rack != turn.rack or other.from < turn.from or other.from > rep.start
  }
}

// The rule, for the claims. The reports may be from any rack, and of any age.
pub spec fn is_right(hint: Hint?, rack: Name, rep: Rep, doubt: Doubt, reports: [Stay]) -> Bool {
  match hint {
    some(seen) => doubt is not :discarded and any report in reports {
      seen.is_from(report.turn, rack) and is_last_step_in(report.turn, rep, reports)
    }
    none => doubt is :discarded or every report in reports {
      report.turn.rack != rack or not is_last_step_in(report.turn, rep, reports)
    }
  }
}

pub spec fn Hint.is_from(self, turn: Turn, rack: Name) -> Bool {
  turn.rack == rack and turn.athlete == @athlete and turn.load == @load
}

// `stays` are those of the rack that the repetition was measured on.
pub fn for_rep(rep: Rep, doubt: Doubt, stays: [Stay]) -> Hint? {
  claim every rack: Name {
    if every stay in stays { stay.turn.rack == rack } { is_right(result, rack, rep, doubt, stays) }
  }

  if doubt is :discarded { return none }
  last = try latest_turn(stays, stay => stay.turn.from <= rep.start)
  if rep.start - last.from > max_age { return none }
  if stays.any(stay => stay.turn.from == last.from and stay.turn.differs_in_athlete_or_load(last)) {
    return none
  }

  Hint { athlete: last.athlete, load: last.load }
}
