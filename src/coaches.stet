// The connected coaches. Each has an outbox that only its own connection empties, so a slow one
// delays nobody else.
import shared_state { Queue, Table, Tx, Visitor }
import tasks
import ./events { Event }
import ./interests { Interests, Request }
import ./lines
import ./quotas { max_coaches, max_outbox_lines }

const lines_per_write = 100
const output_added = tasks.Notify.new()

pub type CoachId = distinct Int

type Outbox { lines: Queue<Text> = Queue(), has_overflowed: Bool = false }

pub type Coaches {
  interests: Table<CoachId, Interests> = Table(),
  outboxes: Table<CoachId, Outbox> = Table(),
  joined_count: Int = 0,
}

pub fn Coaches.new() -> Coaches { Coaches {} }

pub fn Coaches.visit_tables(edit self, edit visitor: Visitor) {
  @interests.visit(edit visitor)
  @outboxes.visit_with_rows(edit visitor, (outbox, inner) => outbox.lines.visit(edit inner))
}

// Woken when the coach's outbox gains a line.
pub fn output_signal(id: CoachId) -> tasks.Notify { output_added.derive(Int(id)) }

pub fn Coaches.join(edit self) -> CoachId? {
  if @interests.size() >= max_coaches { return none }
  @joined_count += 1
  id = CoachId(@joined_count)
  @interests.put(id, Interests {})
  @outboxes.put(id, Outbox {})
  id
}

pub fn Coaches.leave(edit self, id: CoachId) {
  @interests.remove(id)
  @outboxes.remove(id)
}

// The reply goes through the outbox too, so it marks the place where the request took effect.
pub fn Coaches.apply(edit self, id: CoachId, request: Request) {
  @outboxes.at_to_edit(id).add(lines.reply_to(() => @interests.at_to_edit(id).apply(request)))
}

pub fn Coaches.publish(edit self, edit tx: Tx, news: [Event]) {
  if news.is_empty() { return }
  for id in @interests.keys() {
    interests = @interests.at(id)
    notices = news.flat_map(event => interests.notices(event))
    if notices.is_empty() { continue }

    edit outbox = @outboxes.at_to_edit(id)
    for notice in notices { outbox.add(lines.notice(notice)) }
    tx.wake_all(output_signal(id))
  }
}

fn Outbox.add(edit self, take line: Text) {
  if @lines.size() >= max_outbox_lines { @has_overflowed = true }
  if not @has_overflowed { @lines.push_back(line) }
}

pub fn Coaches.has_output(self, id: CoachId) -> Bool {
  outbox = @outboxes.at(id)
  outbox.has_overflowed or not outbox.lines.is_empty()
}

// Removes the next few lines from an outbox. Returns none once a coach who fell too far behind has
// had all the lines that were kept.
pub fn Coaches.take_output(edit self, id: CoachId) -> Text? {
  edit outbox = @outboxes.at_to_edit(id)
  if outbox.has_overflowed and outbox.lines.is_empty() { return none }

  var text = ""
  for _ in 0..lines_per_write { text.add(outbox.lines.pop_front() else break) }
  text
}
