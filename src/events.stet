// What the gym has to tell coaches.
import ./hints { Hint }
import ./lifting { Name, Rep }
import ./ownership { Doubt }
import ./sets { Changes, Credit, Extent, Summary }

// A credit `settles` a repetition whose latest report was as unassigned.
pub type Event =
  | credited(credit: Credit, settles: Bool)
  | finished(Summary)
  | voided(Extent)
  | unassigned(rack: Name, rep: Rep, doubt: Doubt, hint: Hint?)

// `unassigned` are the repetitions whose latest report was as that.
pub fn of(changes: Changes, unassigned: Set<Rep>) -> List<Event> {
  claim tell_of(result, changes)
  claim every event in result {
    if event is :credited(credit, settles) { settles == unassigned.has(credit.rep) }
  }

  changes.voided.map(set => Event.voided(set))
    + changes.credits.map(credit => Event.credited(credit, settles: unassigned.has(credit.rep)))
}

// The events are just these changes. The voids come first, since a coach has to remove the old
// sets' lines before they get the new ones'.
pub spec fn tell_of(news: [Event], changes: Changes) -> Bool {
  news.size == changes.voided.size + changes.credits.size
    and (every index, set in changes.voided { news[index] == :voided(set) })
    and every index, credit in changes.credits {
      news[changes.voided.size + index] is :credited(told, _) and told == credit
    }
}

pub spec fn times_credited(news: [Event], rep: Rep) -> Int {
  news.count(event => event is :credited(credit, _) and credit.rep == rep)
}
