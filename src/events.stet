// What the gym has to tell coaches.
import ./lifting { Name, Rep, Turn }
import ./ownership { Doubt }

pub data Credit { turn: Turn, rep: Rep }

pub type Event = credited(Credit) | unassigned(rack: Name, rep: Rep, doubt: Doubt)
