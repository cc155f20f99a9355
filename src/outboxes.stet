// The lines that are waiting for each coach, and the rules for one who falls behind. Only a coach's
// own connection empties their outbox, so a slow one delays nobody else. The top of delivery.stet
// explains how it all fits together.
import shared_state { Queue, Table, Tx, Visitor }
import tasks
import ./lifting { CoachId }

// A coach is behind while more lines than this are waiting. An outbox can hold any number.
const behind_after_lines = 20_000

// A burst outruns any network for a moment. So a coach who is behind is kept until their connection
// has been full for `max_stall`, or is still full after `max_lag`.
const max_stall = 100ms
const max_lag = 2s

// The broker pauses once this many events have left a coach behind, however many lines they made.
const pause_after_events = 1000

const lines_per_write = 100
const output_added = tasks.Notify.new()
pub const fell_behind = tasks.Notify.new()

// A Queue's items are costly, so each is a whole write's lines.
type Outbox {
  batches: Queue<List<Frozen<Text>>> = Queue(),
  newest: List<Frozen<Text>> = [],      // the lines that don't fill a batch yet
  full_since: MonotonicTime? = none,    // while the connection has no room for a write
  behind_since: MonotonicTime? = none,  // when it was first found both full and behind
  is_cut_off: Bool = false,
}

pub type Outboxes {
  by_coach: Table<CoachId, Outbox> = Table(),
  burst_events: Int = 0,  // how many events have left a coach behind, since the last `end_pause`
}
  // Nobody is cut off just because lines were queued for them, however many there are.
  claim every method except [visit_tables, cut_off_slow] { @cut_off_nobody_since(old self) }

pub spec fn Outboxes.cut_off_nobody_since(self, before: Outboxes) -> Bool {
  every id: CoachId {
    if @by_coach.get(id) is some(outbox) and outbox.is_cut_off {
      before.by_coach.get(id) is some(was) and was.is_cut_off
    }
  }
}

pub spec fn Outboxes.agree_on(self, id: CoachId, other: Outboxes) -> Bool {
  identical(@by_coach.get(id), other.by_coach.get(id))
}

pub fn Outboxes.new() -> Outboxes { Outboxes {} }

pub fn Outboxes.visit_tables(edit self, edit visitor: Visitor) {
  @by_coach.visit_with_rows(edit visitor, (outbox, inner) => outbox.batches.visit(edit inner))
}

pub fn Outboxes.open(edit self, id: CoachId) { @by_coach.put(id, Outbox {}) }

pub fn Outboxes.close(edit self, id: CoachId) { @by_coach.remove(id) }

// ## Queuing and taking lines

// Woken when the coach's outbox gains a line.
pub fn output_signal(id: CoachId) -> tasks.Notify { output_added.derive(Int(id)) }

pub fn Outboxes.wake_all(self, edit tx: Tx) {
  for id in @by_coach.keys() { tx.wake_all(output_signal(id)) }
}

pub fn Outboxes.add(edit self, id: CoachId, take line: Frozen<Text>) {
  claim every other: CoachId { other == id or @agree_on(other, old self) }

  @by_coach.at_to_edit(id).add(line)
}

// Adds a line for each item, and looks the outbox up only once.
pub fn Outboxes.add_each<T>(edit self, id: CoachId, items: [T], line_for: pure fn(T) -> Text) {
  edit outbox = @by_coach.at_to_edit(id)
  for item in items { outbox.add(Frozen.of(line_for(item))) }
}

fn Outbox.add(edit self, take line: Frozen<Text>) {
  if @is_cut_off { return }
  @newest.push(line)
  if @newest.size == lines_per_write { @batches.push_back(replace(edit @newest, [])) }
}

fn Outbox.line_count(self) -> Int { @batches.size() * lines_per_write + @newest.size }

pub fn Outboxes.has_output(self, id: CoachId) -> Bool {
  outbox = @by_coach.at(id)
  outbox.is_cut_off or outbox.line_count() > 0
}

// Removes the next few lines from an outbox. Returns none once a coach who was cut off has had all
// the lines that were kept.
pub fn Outboxes.take_output(edit self, id: CoachId) -> Text? {
  edit outbox = @by_coach.at_to_edit(id)
  if outbox.is_cut_off and outbox.line_count() == 0 { return none }

  var text = ""
  batch = outbox.batches.pop_front() else replace(edit outbox.newest, [])
  for line in batch { text.add(line) }
  if not outbox.is_behind() { outbox.behind_since = none }
  text
}

// ## Pausing in a burst

fn Outbox.is_behind(self) -> Bool { @line_count() > behind_after_lines }

pub fn Outboxes.is_behind(self, id: CoachId) -> Bool { @by_coach.at(id).is_behind() }

// Call this after queuing the lines for some events, if that has left a coach behind.
pub fn Outboxes.count_burst(edit self, edit tx: Tx, event_count: Int) {
  @burst_events += event_count
  tx.wake_all(fell_behind)
}

// Whether whatever would queue more lines should wait.
pub fn Outboxes.is_paused(self) -> Bool { @burst_events >= pause_after_events }

pub fn Outboxes.end_pause(edit self) { @burst_events = 0 }

// Whether `end_pause` or `cut_off_slow` may have anything to do.
pub fn Outboxes.need_watching(self) -> Bool {
  @burst_events > 0 or @by_coach.any((_, outbox) => outbox.is_behind())
}

// ## Cutting off a slow coach
// Lines may be waiting only because the broker hasn't got to them, so their number alone says
// nothing of the coach. It's the connection's being full that does.

// Records when the coach's connection became full, or with none, that it has room again.
pub fn Outboxes.set_full_since(edit self, id: CoachId, time: MonotonicTime?) {
  @by_coach.at_to_edit(id).full_since = time
}

spec fn Outboxes.is_at_risk(self, id: CoachId) -> Bool {
  @by_coach.get(id) is some(outbox)
    and outbox.line_count() > 20_000
    and outbox.full_since is not none
}

// Every connection that had room at `time` must have had its turn since. Without memory to spare,
// a coach gets no time to catch up.
pub fn Outboxes.cut_off_slow(edit self, time: MonotonicTime, has_memory: Bool) {
  // A coach is left alone unless over 20,000 lines are waiting, and their connection is full.
  claim every id: CoachId { (old self).is_at_risk(id) or @agree_on(id, old self) }

  for id in @by_coach.keys() {
    full_since = @by_coach.at(id).full_since else continue
    if not @is_behind(id) { continue }
    edit outbox = @by_coach.at_to_edit(id)
    behind_since = outbox.behind_since else time
    outbox.behind_since = behind_since
    if time - full_since >= max_stall or time - behind_since >= max_lag or not has_memory {
      outbox.cut_off()
    }
  }
}

// Keeps only the oldest lines, so the coach never misses one unawares.
fn Outbox.cut_off(edit self) {
  var kept = Queue<List<Frozen<Text>>>()
  for _ in 0..behind_after_lines / lines_per_write {
    kept.push_back(@batches.pop_front() else break)
  }

  @batches = kept
  @newest.clear()
  @is_cut_off = true
}
