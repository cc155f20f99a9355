// All of the racks. Each method takes the broker's time, and returns what coaches should be told.
import shared_state { Table, Visitor }
import ./events { Event }
import ./lifting { Name, Refusal, Rep, Stay, Turn }
import ./ownership { TurnsByAthlete }
import ./quotas
import ./rack { Rack }
import ./window

pub type Gym { rest: Duration, racks: Table<Name, Rack> = Table(), turns: TurnsByAthlete = Table() }
  claim every name: Name {
    if @racks.get(name) is some(rack) { rack.name == name }
  }

// `rest` is the pause that ends a set.
pub fn Gym.new(rest: Duration) -> Gym { Gym { rest } }

pub fn Gym.visit_tables(edit self, edit visitor: Visitor) {
  @racks.visit(edit visitor)
  @turns.visit(edit visitor)
}

pub fn Gym.record_rep(edit self, rack: Name, rep: Rep, now: Moment) -> List<Event> {
  window.check_rep(rep, now)
  @ensure_rack(rack)
  @racks.at_to_edit(rack).record_rep(rep, @turns, now)
}

// If this fails, discard the gym, since the turn may have been noted for the athlete.
pub fn Gym.record_stay(edit self, stay: Stay, now: Moment) -> List<Event> {
  window.check_stay(stay, now)
  @ensure_rack(stay.turn.rack)
  @note_turn(stay.turn)
  @racks.at_to_edit(stay.turn.rack).record_stay(stay, @turns, now)
}

fn Gym.ensure_rack(edit self, name: Name) {
  if @racks.has(name) { return }
  if @racks.size() >= quotas.max_racks { fail Refusal.full }
  @racks.put(name, Rack(name, @rest))
}

fn Gym.note_turn(edit self, turn: Turn) {
  edit turns = @turns.get_or_insert(turn.athlete, [])
  if turns.has(turn) { return }
  if turns.size >= quotas.max_turns_per_athlete { fail Refusal.full }
  turns.push(turn)
}

pub fn Gym.pass_time(edit self, now: Moment) -> List<Event> {
  var news = List<Event>()
  for name in @racks.keys_where((_, rack) => rack.has_news(now)).sorted() {
    news.append(@racks.at_to_edit(name).pass_time(now))
  }

  news
}

pub fn Gym.forget(edit self, now: Moment) {
  for name in @racks.keys() {
    @racks.at_to_edit(name).forget(now)
    if @racks.at(name).is_empty() { @racks.remove(name) }
  }

  for athlete in @turns.keys() {
    @turns.at_to_edit(athlete).retain(turn => window.keeps_turn(turn, now))
    if @turns.at(athlete).is_empty() { @turns.remove(athlete) }
  }
}
