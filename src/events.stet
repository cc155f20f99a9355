// What the gym has to tell coaches.
import ./lifting { Name, Rep, Turn }
import ./ownership { Doubt }
import ./sets { Summary }

// `number` is the repetition's place in its set, among those that have arrived.
pub data Credit { turn: Turn, rep: Rep, number: Int }

pub type Event =
  | credited(Credit)
  | finished(Summary)
  | unassigned(rack: Name, rep: Rep, doubt: Doubt)
