// All of the racks. Each method takes the broker's time, and returns what coaches should be told.
import shared_state { Table, Visitor }
import ./events { Event }
import ./lifting { Name, Rep, Stay }
import ./ownership { TurnsByAthlete }
import ./rack { Rack }
import ./window

pub type Gym { rest: Duration, racks: Table<Name, Rack> = Table(), turns: TurnsByAthlete = Table() }

// `rest` is the pause that ends a set.
pub fn Gym.new(rest: Duration) -> Gym { Gym { rest } }

pub fn Gym.visit_tables(edit self, edit visitor: Visitor) {
  @racks.visit(edit visitor)
  @turns.visit(edit visitor)
}

pub fn Gym.record_rep(edit self, rack: Name, rep: Rep, now: Moment) -> List<Event> {
  window.check_rep(rep, now)
  @racks.get_or_insert(rack, Rack(rack, @rest)).record_rep(rep, @turns, now)
}

pub fn Gym.record_stay(edit self, stay: Stay, now: Moment) -> List<Event> {
  window.check_stay(stay, now)
  turn = stay.turn
  @turns.get_or_insert(turn.athlete, []).push_unique(turn)
  @racks.get_or_insert(turn.rack, Rack(turn.rack, @rest)).record_stay(stay, @turns, now)
}

pub fn Gym.pass_time(edit self, now: Moment) -> List<Event> {
  var news = List<Event>()
  for name in @racks.keys_where((_, rack) => rack.has_news(now)).sorted() {
    news.append(@racks.at_to_edit(name).pass_time(now))
  }

  news
}

pub fn Gym.forget(edit self, now: Moment) {
  for name in @racks.keys() { @racks.at_to_edit(name).forget(now) }
  @racks.retain((_, rack) => not rack.is_empty())

  for athlete in @turns.keys() {
    @turns.at_to_edit(athlete).retain(turn => window.keeps_turn(turn, now))
  }

  @turns.retain((_, turns) => not turns.is_empty())
}
