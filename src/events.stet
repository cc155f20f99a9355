// What the gym has to tell coaches.
import ./lifting { Name, Rep }
import ./ownership { Doubt }
import ./sets { Credit, Extent, Summary }

pub type Event =
  | credited(Credit)
  | finished(Summary)
  | voided(Extent)
  | unassigned(rack: Name, rep: Rep, doubt: Doubt)

pub spec fn times_credited(news: [Event], rep: Rep) -> Int {
  news.count(event => event is :credited(credit) and credit.rep == rep)
}
