// The state that all connections share. A change runs on a draft, so one that's refused or that
// panics leaves the state as it was.
import shared_state { SharedState, Tx, Visitor }
import tasks
import server/config
import ./coaches { Coaches }
import ./delivery
import ./events { Event }
import ./gym { Gym }
import ./interests { Request }
import ./lifting { CoachId, Correction, Name, Refusal, Rep, Stay }
import ./lines
import ./outboxes { Outboxes }
import ./sets { Scope }
import ./window

const tick_interval = 250ms
const forget_interval = 1m

pub shared port Shared = SharedState<Broker>

// While the broker is closing, it takes no more from devices, and reports all that's unfinished.
type Phase = open | closing | closed

pub type Broker { gym: Gym, coaches: Coaches, phase: Phase = :open }

fn Broker.visit_tables(edit self, edit visitor: Visitor) {
  @gym.visit_tables(edit visitor)
  @coaches.visit_tables(edit visitor)
}

pub fn new(rest: Duration) -> SharedState<Broker> {
  shared_state.new(Broker { gym: Gym(rest), coaches: Coaches() }, Broker.visit_tables)
}

// ## The gym

// Changes the gym and tells the coaches in one step, so that they all see the same order.
fn change_gym<E>(step: pure fn(edit Gym, Moment) -> List<Event> fails E) fails E {
  now = Clock.now()
  shared_state.change(Shared, (broker, tx) => {
    news = step(edit broker.gym, now)
    broker.publish(edit tx, news)
  })
}

fn Broker.publish(edit self, edit tx: Tx, news: [Event]) {
  @coaches.publish(edit tx, news)

  // These are logged as well, since there may be no coach who has asked for them.
  for event in news {
    if event is :unassigned(rack, rep, doubt, _) {
      tx.log_after_commit("unassigned on {rack} at {rep.start}: {doubt.name}")
    }
  }
}

pub fn record_rep(rack: Name, rep: Rep) {
  window.check_rep(rep, Clock.now())  // Its refusals come before the one for memory.
  check_memory()
  change_gym((gym, now) => gym.record_rep(rack, rep, now))
}

pub fn record_stay(stay: Stay) {
  check_memory()
  change_gym((gym, now) => gym.record_stay(stay, now))
}

fn check_memory() {
  if not config.has_memory_for_growth() { fail Refusal.full }
}

// Does the work that falls due without any input, until it's canceled.
pub fn keep_time() {
  _ = tasks.all(
    () => every_interval(tick_interval, pass_time),
    () => every_interval(forget_interval, forget),
    delivery.watch_coaches,
  )
}

fn every_interval(interval: Duration, work: concurrent fn()) {
  while tasks.sleep(interval) is :woke { isolate(work) }
}

pub fn isolate(work: concurrent fn()) {
  tasks.isolated(() => work()) catch why { Log.line("the timer's work failed: {why}") }
}

// Each rack or athlete gets a change of its own, so that the timer needs little memory, and a
// change that fails doesn't hold back the others.
fn pass_time() {
  for rack in pick((gym, now) => gym.racks_with_news(now, :due)) { report(rack, :due) }
}

fn report(rack: Name, scope: Scope) {
  isolate(() => {
    delivery.make_way(() => {})
    change_gym((gym, now) => gym.pass_time(rack, now, scope))
  })
}

fn forget() {
  // Both lists, of racks and of athletes, are gone through to the end.
  claim pick.calls.size == 2
  claim after pick() returned names { forget_each(names) called }

  forget_each(pick((gym, _) => gym.rack_names()), Gym.forget_in_rack)
  forget_each(pick(Gym.athletes_with_old_turns), Gym.forget_turns)
}

fn forget_each(names: [Name], step: pure fn(edit Gym, Name, Moment)) {
  claim every name in names { forget_one(name) called }

  for name in names { forget_one(name, step) }
}

fn forget_one(name: Name, step: pure fn(edit Gym, Name, Moment)) {
  isolate(
    () => shared_state.change(Shared, (broker, _) => step(edit broker.gym, name, Clock.now()))
  )
}

fn pick(names: pure fn(Gym, Moment) -> List<Name>) -> List<Name> {
  now = Clock.now()
  shared_state.read(Shared, broker => names(broker.gym, now))
}

// ## Outboxes

pub fn read_outboxes<R: Owned>(question: pure fn(Outboxes) -> R) -> R {
  shared_state.read(Shared, broker => question(broker.coaches.outboxes))
}

pub fn change_outboxes<R: Owned>(step: pure fn(edit Outboxes, edit Tx) -> R) -> R {
  shared_state.change(
    Shared,
    (broker, tx) => broker.coaches.change_outboxes(outboxes => step(edit outboxes, edit tx)),
  )
}

// ## Closing

// Reports every unfinished set and waiting repetition, and then lets the coaches go.
pub fn close() {
  enter(:closing)
  for rack in pick((gym, now) => gym.racks_with_news(now, :everything)) {
    report(rack, :everything)

    // Coaches are sent each rack's lines before the next, in case time runs out.
    if not tasks.yield_now() { break }
  }

  enter(:closed)
}

fn enter(phase: Phase) {
  isolate(() => shared_state.change(Shared, (broker, tx) => {
    broker.phase = phase
    broker.coaches.outboxes.wake_all(edit tx)
  }))
}

pub fn is_open() -> Bool { shared_state.read(Shared, broker => broker.phase is :open) }

pub fn is_closed() -> Bool { shared_state.read(Shared, broker => broker.phase is :closed) }

// ## Coaches

// However a coach's connection ends, dropping this removes their subscriptions and outbox.
pub unique type Coach { pub readonly id: CoachId } cleanup leave(id)

pub fn join() -> Coach? {
  Coach { id: try shared_state.change(Shared, (broker, _) => broker.coaches.join()) }
}

fn leave(id: CoachId) {
  shared_state.change(Shared, (broker, _) => broker.coaches.leave(id))
}

pub fn Coach.apply(self, request: Request) {
  shared_state.change(
    Shared,
    (broker, tx) => broker.coaches.apply(edit tx, @id, request, broker.gym, Clock.now()),
  )
}

pub fn Coach.correct(self, rack: Name, correction: Correction) {
  now = Clock.now()
  {
    window.check_correction(correction, now)  // Its refusals come before the one for memory.
    check_memory()
    shared_state.change(Shared, (broker, tx) => broker.correct(edit tx, @id, rack, correction, now))
  } catch refusal {
    shared_state.change(Shared, (broker, _) => broker.coaches.reply(@id, lines.refused(refusal)))
  }
}

fn Broker.correct(
  edit self,
  edit tx: Tx,
  id: CoachId,
  rack: Name,
  correction: Correction,
  now: Moment,
) {
  scope: Scope = match @phase {
    :open => :due
    :closing => :everything  // The shutdown may have been through this rack already.
    :closed => return        // Other coaches may have gone, so the goodbye is the only reply.
  }

  var news = @gym.correct(rack, correction, now)
  news.append(@gym.pass_time(rack, now, scope))
  @coaches.reply(id, lines.corrected(@gym.count_covered(rack, correction)))

  Correction { from, until, ruling } = correction
  tx.log_after_commit(match ruling {
    :assign(athlete, load) =>
      "correction on {rack} from {from} until {until}: assigned to {athlete} at {load}"
    :discard => "correction on {rack} from {from} until {until}: discarded"
  })

  @publish(edit tx, news)
}

// Whether the coach's connection has anything to send, if only its goodbye.
pub fn Coach.has_news(self) -> Bool { delivery.has_output(@id) or is_closed() }
