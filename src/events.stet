// What the gym has to tell coaches.
import ./hints { Hint }
import ./lifting { Name, Rep }
import ./ownership { Doubt }
import ./sets { Changes, Credit, Extent, Summary }

pub type Event =
  | credited(Credit)
  | finished(Summary)
  | voided(Extent)
  | unassigned(rack: Name, rep: Rep, doubt: Doubt, hint: Hint?)

// A coach has to remove the old sets' lines before they get the new ones'.
pub fn of(changes: Changes) -> List<Event> {
  changes.voided.map(set => Event.voided(set))
    + changes.credits.map(credit => Event.credited(credit))
}

pub spec fn times_credited(news: [Event], rep: Rep) -> Int {
  news.count(event => event is :credited(credit) and credit.rep == rep)
}
