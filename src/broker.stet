// The state that all connections share. A change runs on a draft, so one that's refused or that
// panics leaves the state as it was.
import shared_state { SharedState, Visitor }
import ./gym { Gym }
import ./lifting { Name, Rep }

pub shared port Shared = SharedState<Broker>

pub type Broker { gym: Gym }

fn Broker.visit_tables(edit self, edit visitor: Visitor) { @gym.visit_tables(edit visitor) }

pub fn new() -> SharedState<Broker> { shared_state.new(Broker { gym: Gym() }, Broker.visit_tables) }

pub fn record_rep(rack: Name, rep: Rep) {
  _ = shared_state.change(Shared, (broker, _) => broker.gym.record_rep(rack, rep, Clock.now()))
}
