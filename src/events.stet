// What the gym has to tell coaches.
import ./lifting { Name, Rep }
import ./ownership { Doubt }
import ./sets { Credit, Summary }

pub type Event =
  | credited(Credit)
  | finished(Summary)
  | unassigned(rack: Name, rep: Rep, doubt: Doubt)
