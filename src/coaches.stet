// The connected coaches. Each has an outbox that only its own connection empties, so a slow one
// delays nobody else.
import shared_state { Queue, Table, Tx, Visitor }
import tasks
import ./events { Event }
import ./gym { Gym }
import ./interests { Interests, Notice, Request }
import ./lines
import ./quotas { max_coaches, max_lag, max_outbox_lines, max_stall }

const lines_per_write = 100
const output_added = tasks.Notify.new()
pub const fell_behind = tasks.Notify.new()

// The surplus at which the broker pauses, so that the coaches' connections get a turn.
const max_surplus = 1000

pub type CoachId = distinct Int

// A Queue's items are costly, so each is a whole write's lines.
type Outbox {
  batches: Queue<List<Frozen<Text>>> = Queue(),
  newest: List<Frozen<Text>> = [],      // the lines that don't fill a batch yet
  full_since: MonotonicTime? = none,    // while the connection has no room for a write
  behind_since: MonotonicTime? = none,  // when it was first found full with too many lines waiting
  has_overflowed: Bool = false,
}

pub type Coaches {
  interests: Table<CoachId, Interests> = Table(),
  outboxes: Table<CoachId, Outbox> = Table(),
  joined_count: Int = 0,
  surplus: Int = 0,  // the events that have left a coach behind, since the last `cut_off_slow`
}
  // Nobody is cut off just because lines were queued for them, however many there are.
  claim every method except [visit_tables, cut_off_slow] {
    every id: CoachId {
      if is_cut_off(@outboxes, id) { is_cut_off((old self).outboxes, id) }
    }
  }

spec fn is_cut_off(outboxes: Table<CoachId, Outbox>, id: CoachId) -> Bool {
  outboxes.get(id) is some(outbox) and outbox.has_overflowed
}

pub fn Coaches.new() -> Coaches { Coaches {} }

pub fn Coaches.visit_tables(edit self, edit visitor: Visitor) {
  @interests.visit(edit visitor)
  @outboxes.visit_with_rows(edit visitor, (outbox, inner) => outbox.batches.visit(edit inner))
}

// Woken when the coach's outbox gains a line.
pub fn output_signal(id: CoachId) -> tasks.Notify { output_added.derive(Int(id)) }

pub fn Coaches.wake_all(self, edit tx: Tx) {
  for id in @outboxes.keys() { tx.wake_all(output_signal(id)) }
}

pub fn Coaches.join(edit self) -> CoachId? {
  if @interests.size() >= max_coaches { return none }
  @joined_count += 1
  id = CoachId(@joined_count)
  @interests.put(id, Interests {})
  @outboxes.put(id, Outbox {})
  id
}

pub fn Coaches.leave(edit self, id: CoachId) {
  @interests.remove(id)
  @outboxes.remove(id)
}

// The reply goes through the outbox too, so it marks the place where the request took effect. A new
// threshold's warnings for the sets that have already reached it come straight after.
pub fn Coaches.apply(edit self, edit tx: Tx, id: CoachId, request: Request, gym: Gym, now: Moment) {
  new_threshold = @interests.at(id).new_threshold(request)
  edit outbox = @outboxes.at_to_edit(id)
  @interests.at_to_edit(id).apply(request, now) catch refusal {
    return outbox.add(Frozen.of(lines.refused(refusal)))
  }

  outbox.add(Frozen.of(lines.ok))
  (athlete, threshold) = new_threshold else return
  warnings = gym.drops_so_far(athlete, threshold)
  for (turn, fall) in warnings { outbox.add(Frozen.of(lines.notice(:drop(turn, fall)))) }
  if outbox.is_behind() { @add_surplus(edit tx, warnings.size) }
}

// For a command that's carried out elsewhere.
pub fn Coaches.reply(edit self, id: CoachId, take line: Text) {
  @outboxes.at_to_edit(id).add(Frozen.of(line))
}

// The coach has asked for nothing about the event's athlete, or not for unassigned repetitions.
spec fn Coaches.ignores(self, id: CoachId, event: Event) -> Bool {
  interests = @interests.get(id) else return true
  match event {
    :credited(credit, settles) =>
      not interests.athletes.has(credit.turn.athlete) and not (settles and interests.unassigned)
    :finished(set) => not interests.athletes.has(set.turn.athlete)
    :voided(set) => not interests.athletes.has(set.turn.athlete)
    :unassigned(_, _, _, _) => not interests.unassigned
  }
}

pub fn Coaches.publish(edit self, edit tx: Tx, news: [Event]) {
  // A coach is sent nothing about athletes that they don't follow.
  claim every id: CoachId {
    if every event in news { (old self).ignores(id, event) } {
      identical(@outboxes.get(id), (old @outboxes).get(id))
    }
  }

  spec before = self
  var told = Set<CoachId>()
  for event in news {
    invariant every id: CoachId {
      if every each in news { before.ignores(id, each) } {
        identical(@outboxes.get(id), before.outboxes.get(id))
      }
    }

    // Coaches share each line, or a backlog would take its memory once for each follower.
    var written = Map<Notice, Frozen<Text>>()
    @interests.each((id, interests) => {
      invariant every other: CoachId {
        if every each in news { before.ignores(other, each) } {
          identical(@outboxes.get(other), before.outboxes.get(other))
        }
      }

      prove identical(before.interests.get(id), some(interests))
      for notice in interests.notices(event) {
        invariant every other: CoachId {
          if every each in news { before.ignores(other, each) } {
            identical(@outboxes.get(other), before.outboxes.get(other))
          }
        }

        @outboxes.at_to_edit(id)
          .add(written.get_or_insert_by(notice, () => Frozen.of(lines.notice(notice))))
        told.add(id)
      }
    })
  }

  for id in told { tx.wake_all(output_signal(id)) }
  if told.any(id => @outboxes.at(id).is_behind()) { @add_surplus(edit tx, news.size) }
}

fn Outbox.add(edit self, take line: Frozen<Text>) {
  if @has_overflowed { return }
  @newest.push(line)
  if @newest.size == lines_per_write { @batches.push_back(replace(edit @newest, [])) }
}

fn Outbox.line_count(self) -> Int { @batches.size() * lines_per_write + @newest.size }

pub fn Coaches.has_output(self, id: CoachId) -> Bool {
  outbox = @outboxes.at(id)
  outbox.has_overflowed or outbox.line_count() > 0
}

// Removes the next few lines from an outbox. Returns none once a coach who fell too far behind has
// had all the lines that were kept.
pub fn Coaches.take_output(edit self, id: CoachId) -> Text? {
  edit outbox = @outboxes.at_to_edit(id)
  if outbox.has_overflowed and outbox.line_count() == 0 { return none }

  var text = ""
  batch = outbox.batches.pop_front() else replace(edit outbox.newest, [])
  for line in batch { text.add(line) }
  if not outbox.is_behind() { outbox.behind_since = none }
  text
}

// ## Falling behind
// Lines may be waiting only because the broker hasn't got to them, so their number alone says
// nothing of the coach. It's the connection's being full that does.

fn Outbox.is_behind(self) -> Bool { @line_count() > max_outbox_lines }

fn Coaches.add_surplus(edit self, edit tx: Tx, count: Int) {
  @surplus += count
  tx.wake_all(fell_behind)
}

// Whether whatever would queue more lines should wait for the next `cut_off_slow`.
pub fn Coaches.is_paused(self) -> Bool { @surplus >= max_surplus }

pub fn Coaches.need_watching(self) -> Bool {
  @surplus > 0 or @outboxes.any((_, outbox) => outbox.is_behind())
}

// Records when the coach's connection became full, or with none, that it has room again.
pub fn Coaches.set_full_since(edit self, id: CoachId, time: MonotonicTime?) {
  @outboxes.at_to_edit(id).full_since = time
}

spec fn is_at_risk(outboxes: Table<CoachId, Outbox>, id: CoachId) -> Bool {
  outboxes.get(id) is some(outbox)
    and outbox.line_count() > 20_000
    and outbox.full_since is not none
}

// Every connection that had room at `time` must have had its turn since. Without memory to spare,
// a coach gets no time to catch up.
pub fn Coaches.cut_off_slow(edit self, time: MonotonicTime, has_memory: Bool) {
  // A coach is left alone unless over 20,000 lines are waiting, and their connection is full.
  claim every id: CoachId {
    is_at_risk(old @outboxes, id) or identical(@outboxes.get(id), (old @outboxes).get(id))
  }

  @surplus = 0
  for id in @outboxes.keys() {
    full_since = @outboxes.at(id).full_since else continue
    if not @outboxes.at(id).is_behind() { continue }
    edit outbox = @outboxes.at_to_edit(id)
    behind_since = outbox.behind_since else time
    outbox.behind_since = behind_since
    if time - full_since >= max_stall or time - behind_since >= max_lag or not has_memory {
      outbox.cut_off()
    }
  }
}

fn Outbox.cut_off(edit self) {
  var kept = Queue<List<Frozen<Text>>>()
  for _ in 0..max_outbox_lines / lines_per_write { kept.push_back(@batches.pop_front() else break) }
  @batches = kept
  @newest.clear()
  @has_overflowed = true
}
