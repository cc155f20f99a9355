// The connected coaches. Each event goes to the outboxes of those who have asked for it.
import shared_state { Table, Tx, Visitor }
import ./events { Event }
import ./gym { Gym }
import ./interests { Interests, Notice, Request }
import ./lifting { CoachId }
import ./lines
import ./outboxes { Outboxes, output_signal }
import ./quotas { max_coaches }

pub type Coaches {
  interests: Table<CoachId, Interests> = Table(),
  pub readonly outboxes: Outboxes = Outboxes(),
  joined_count: Int = 0,
}
  // Routing lines to a coach never cuts them off, however many there are.
  claim every method except [visit_tables, change_outboxes] {
    @outboxes.cut_off_nobody_since((old self).outboxes)
  }

pub fn Coaches.new() -> Coaches { Coaches {} }

pub fn Coaches.visit_tables(edit self, edit visitor: Visitor) {
  @interests.visit(edit visitor)
  @outboxes.visit_tables(edit visitor)
}

// For delivering the lines that have been routed.
pub fn Coaches.change_outboxes<R: Owned>(edit self, step: fn(edit Outboxes) -> R) -> R {
  step(edit @outboxes)
}

pub fn Coaches.join(edit self) -> CoachId? {
  if @interests.size() >= max_coaches { return none }
  @joined_count += 1
  id = CoachId(@joined_count)
  @interests.put(id, Interests {})
  @outboxes.open(id)
  id
}

pub fn Coaches.leave(edit self, id: CoachId) {
  @interests.remove(id)
  @outboxes.close(id)
}

// The reply goes through the outbox too, so it marks the place where the request took effect. A new
// threshold's warnings for the sets that have already reached it come straight after.
pub fn Coaches.apply(edit self, edit tx: Tx, id: CoachId, request: Request, gym: Gym, now: Moment) {
  new_threshold = @interests.at(id).new_threshold(request)
  @interests.at_to_edit(id).apply(request, now) catch refusal {
    return @reply(id, lines.refused(refusal))
  }

  @reply(id, lines.ok)
  (athlete, threshold) = new_threshold else return
  warnings = gym.drops_so_far(athlete, threshold)
  @outboxes.add_each(id, warnings, ((turn, fall)) => lines.notice(:drop(turn, fall)))
  if @outboxes.is_behind(id) { @outboxes.count_burst(edit tx, warnings.size) }
}

// This wakes nobody, since it's the coach's own connection that sent the command.
pub fn Coaches.reply(edit self, id: CoachId, take line: Text) { @outboxes.add(id, Frozen.of(line)) }

// The coach has asked for nothing about the event's athlete, or not for unassigned repetitions.
spec fn Coaches.ignores(self, id: CoachId, event: Event) -> Bool {
  interests = @interests.get(id) else return true
  match event {
    :credited(credit, settles) =>
      not interests.athletes.has(credit.turn.athlete) and not (settles and interests.unassigned)
    :finished(set) => not interests.athletes.has(set.turn.athlete)
    :voided(set) => not interests.athletes.has(set.turn.athlete)
    :unassigned(_, _, _, _) => not interests.unassigned
  }
}

pub fn Coaches.publish(edit self, edit tx: Tx, news: [Event]) {
  // A coach is sent nothing about athletes that they don't follow.
  claim every id: CoachId {
    if every event in news { (old self).ignores(id, event) } {
      @outboxes.agree_on(id, old @outboxes)
    }
  }

  spec before = self
  var told = Set<CoachId>()
  for event in news {
    invariant every id: CoachId {
      if every each in news { before.ignores(id, each) } { @outboxes.agree_on(id, before.outboxes) }
    }

    // Coaches share each line, or a backlog would take its memory once for each follower.
    var written = Map<Notice, Frozen<Text>>()
    @interests.each((id, interests) => {
      invariant every other: CoachId {
        if every each in news { before.ignores(other, each) } {
          @outboxes.agree_on(other, before.outboxes)
        }
      }

      prove identical(before.interests.get(id), some(interests))
      for notice in interests.notices(event) {
        invariant every other: CoachId {
          if every each in news { before.ignores(other, each) } {
            @outboxes.agree_on(other, before.outboxes)
          }
        }

        @outboxes.add(id, written.get_or_insert_by(notice, () => Frozen.of(lines.notice(notice))))
        told.add(id)
      }
    })
  }

  for id in told { tx.wake_all(output_signal(id)) }
  if told.any(id => @outboxes.is_behind(id)) { @outboxes.count_burst(edit tx, news.size) }
}
