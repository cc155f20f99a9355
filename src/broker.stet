// The state that all connections share. A change runs on a draft, so one that's refused or that
// panics leaves the state as it was.
import shared_state { SharedState, Table, Visitor }
import ./lifting { Name, Rep }
import ./rack { Rack }

pub shared port Shared = SharedState<Broker>

pub type Broker { racks: Table<Name, Rack> = Table() }

fn Broker.visit_tables(edit self, edit visitor: Visitor) { @racks.visit(edit visitor) }

pub fn new() -> SharedState<Broker> { shared_state.new(Broker {}, Broker.visit_tables) }

pub fn record_rep(rack: Name, rep: Rep) {
  shared_state.change(
    Shared,
    (broker, _) => broker.racks.get_or_insert(rack, Rack()).record_rep(rep),
  )
}
