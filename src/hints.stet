// Finds who was last seen on a rack before an unassigned repetition. That's only a help to the
// coach who writes the correction, and is never used to credit anyone.
import ./lifting { Load, Name, Rep, Stay }
import ./ownership { Doubt }

const max_age = 10m

pub data Hint { athlete: Name, load: Load }

// `stays` are those of the rack that the repetition was measured on.
pub fn for_rep(rep: Rep, doubt: Doubt, stays: [Stay]) -> Hint? {
  if doubt is :discarded { return none }

  // A filter would copy the stays for each repetition, and a shutdown has no time for that.
  last = try stays.max_by(stay => (stay.turn.from <= rep.start, stay.turn.from))?.turn
  if not (rep.start - max_age <= last.from <= rep.start) { return none }
  if stays.any(stay => stay.turn.from == last.from and stay.turn.differs_from(last)) { return none }
  Hint { athlete: last.athlete, load: last.load }
}
