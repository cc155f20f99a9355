// Applies a coach's correction to the repetitions that a rack already has.
part of rack

pub fn Rack.count_covered(self, correction: Correction) -> Int {
  @unowned.count(entry => correction.covers(entry.rep))
    + @sets.sum(set => set.reps.count(rep => correction.covers(rep)))
}

// The rack has the same repetitions as `before`, and those that the correction doesn't cover have
// the same owners. Coaches are owed word of any that it has newly discarded.
pub spec fn Rack.has_taken(self, correction: Correction, before: Rack) -> Bool {
  @name == before.name
    and @stays == before.stays
    and @corrections.end_with(correction, before.corrections)
    and (every rep: Rep { @knows(rep) == before.knows(rep) })
    and (every rep: Rep {
      if before.owes(rep) or (@has_discarded(rep) and not before.has_discarded(rep)) { @owes(rep) }
    })
    and every rep: Rep {
      correction.covers(rep)
        or (@is_unowned(rep) == before.is_unowned(rep)
          and @has_discarded(rep) == before.has_discarded(rep)
          and every turn: Turn {
            sets.owns(@sets, turn, rep) == sets.owns(before.sets, turn, rep)
          })
    }
}

// Two neighbors share a set exactly if they're within a rest, and either is assigned or they shared
// one `before`.
pub spec fn Rack.has_regrouped(self, before: Rack) -> Bool {
  every turn: Turn {
    every rep: Rep {
      every later: Rep {
        if sets.are_neighbors(@sets, turn, rep, later) {
          is_assigned =
            @corrections.deciding(rep) is not none or @corrections.deciding(later) is not none
          sets.are_together(@sets, rep, later)
            == (later.start - rep.end <= @rest
              and (is_assigned or sets.are_together(before.sets, rep, later)))
        }
      }
    }
  }
}

// Between any two repetitions that are parted, there were two that were parted `before`.
pub spec fn Rack.parts_only_where(self, before: Rack) -> Bool {
  every turn: Turn {
    every rep: Rep {
      every later: Rep {
        if @has_parted(turn, rep, later) and rep.start < later.start {
          any one: Rep {
            any other: Rep {
              before.has_parted(turn, one, other)
                and rep.start <= one.start < other.start <= later.start
            }
          }
        }
      }
    }
  }
}

// The events void and credit just what has changed since `before`, and say which credits are for
// repetitions that stood unassigned.
pub spec fn Rack.is_reached_by(self, news: [Event], before: Rack) -> Bool {
  (any changes: Changes {
    changes.lead_to(@sets, before.sets) and events.tell_of(news, changes)
  })
    and every event in news {
      if event is :credited(credit, settles) { settles == was_reported(before.unowned, credit.rep) }
    }
}

// Withdraws the sets that the correction changes, and credits the repetitions of those that take
// their place. `pass_time` reports the new sets, and what was discarded.
pub fn Rack.correct(edit self, correction: Correction, now: Moment) -> List<Event> {
  proved require correction.until - now <= 2s
  claim succeeds == (old @corrections).has_room_for(correction, now)
  claim if fails { identical(self, old self) }
  claim if succeeds {
    @has_taken(correction, old self) and @is_reached_by(result, old self)
  }

  claim if succeeds { @has_regrouped(old self) and @parts_only_where(old self) }

  proof keeps_each_in_one_place(self)
  @corrections.add(correction, now)
  unassigned = reported_reps(@unowned)
  var members = sets.members_of(@sets)
  spec listed = members
  match ownership.verdict_of(correction, @name) {
    :owned(turn) => assign(edit members, edit @unowned, correction, turn)
    :unclear(_) => discard(edit members, edit @unowned, correction, now)
  }

  prove every member in members { (old self).knows(member.rep) }
  prove every rep: Rep {
    sets.times_listed(members, rep) + times_unowned(@unowned, rep) <= 1
  }

  spec corrected = members
  changes = sets.regroup(edit @sets, members, @corrections, @rest, now)
  proof takes_correction(self, old self, correction, corrected, listed, changes)
  proof regroups_by_the_rule(self, old self, corrected)
  proof parts_nothing_new(self, old self, correction)
  events.of(changes, unassigned)
}

fn reported_reps(unowned: [Unowned]) -> Set<Rep> {
  claim every rep: Rep { result.has(rep) == was_reported(unowned, rep) }

  var reps = Set<Rep>()
  for entry in unowned {
    if entry.is_reported() { reps.add(entry.rep) }
  }

  reps
}

// No repetition is lost or doubled, and only those that the correction covers have changed hands.
spec fn are_corrected(
  members: [Member],
  unowned: [Unowned],
  old_members: [Member],
  old_unowned: [Unowned],
  correction: Correction,
) -> Bool {
  (every rep: Rep {
    sets.times_listed(members, rep) + times_unowned(unowned, rep)
      == sets.times_listed(old_members, rep) + times_unowned(old_unowned, rep)
  })
    and (every rep: Rep {
      is_in(members, unowned, rep) == is_in(old_members, old_unowned, rep)
    })
    and (every member in old_members { correction.covers(member.rep) or members.has(member) })
    and (every entry in old_unowned { correction.covers(entry.rep) or unowned.has(entry) })
    and (every member in members {
      if correction.covers(member.rep) {
        correction.names(member.turn)
      } else {
        old_members.has(member)
      }
    })
    and every entry in unowned {
      if correction.covers(entry.rep) {
        correction.ruling is :discard
          and entry.doubt is :discarded
          and (entry.report_at is not none or old_unowned.has(entry))
      } else {
        old_unowned.has(entry)
      }
    }
}

spec fn is_in(members: [Member], unowned: [Unowned], rep: Rep) -> Bool {
  (any member in members { member.rep == rep }) or any entry in unowned { entry.rep == rep }
}

fn assign(
  edit members: List<Member>,
  edit unowned: List<Unowned>,
  correction: Correction,
  turn: Turn,
) {
  proved require correction.names(turn)
  claim are_corrected(members, unowned, old members, old unowned, correction)
  claim every member in members { member.turn == turn or (old members).has(member) }

  for edit member in members {
    if correction.covers(member.rep) { member = Member(turn, member.rep) }
  }

  covered = unowned.filter(entry => correction.covers(entry.rep))
  unowned.retain(entry => not correction.covers(entry.rep))
  members.append(covered.map(entry => Member(turn, entry.rep)))
}

fn discard(
  edit members: List<Member>,
  edit unowned: List<Unowned>,
  correction: Correction,
  now: Moment,
) {
  proved require correction.ruling is :discard
  claim are_corrected(members, unowned, old members, old unowned, correction)

  for edit entry in unowned {
    if correction.covers(entry.rep) and entry.doubt is not :discarded {
      entry = discarded(entry.rep, now)
    }
  }

  covered = members.filter(member => correction.covers(member.rep))
  members.retain(member => not correction.covers(member.rep))
  unowned.append(covered.map(member => discarded(member.rep, now)))
  unowned.sort_by(entry => entry.rep.end)
}

fn discarded(rep: Rep, now: Moment) -> Unowned {
  Unowned { rep, doubt: :discarded, report_at: now }
}
