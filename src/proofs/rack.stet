part of rack

proof fn keeps_each_in_one_place(rack: Rack) {
  claim every index, entry in rack.unowned {
    every other_index, other in rack.unowned { index == other_index or entry.rep != other.rep }
  }

  claim every set in rack.sets {
    every rep in set.reps { not rack.is_unowned(rep) }
  }

  claim every index, set in rack.sets {
    every other_index, other in rack.sets {
      index == other_index or every rep in set.reps { not other.reps.has(rep) }
    }
  }
}

proof fn summaries_differ(rack: Rack) {
  claim every summary: sets.Summary {
    every set in rack.sets {
      every other in rack.sets {
        if summary.describes(set) and summary.describes(other) { set.reps == other.reps }
      }
    }
  }
}

proof fn takes_correction(
  rack: Rack,
  before: Rack,
  correction: Correction,
  members: [Member],
  old_members: [Member],
  changes: Changes,
) {
  require rack.name == before.name, rack.stays == before.stays
  require rack.corrections.end_with(correction, before.corrections)
  require sets.are_made_of(rack.sets, members), sets.are_made_of(before.sets, old_members)
  require are_corrected(members, rack.unowned, old_members, before.unowned, correction)
  require changes.lead_to(rack.sets, before.sets)
  claim rack.has_taken(correction, before)

  keeps_each_in_one_place(before)
  prove every rep: Rep { rack.knows(rep) == before.knows(rep) }

  prove every entry in rack.unowned { entry.report_at is not none or before.unowned.has(entry) }

  prove every entry in rack.unowned { entry.report_at is not none or not before.owes(entry.rep) }

  prove every rep: Rep {
    if before.owes(rep) { rack.owes(rep) }
  }
}

proof fn regroups_by_the_rule(rack: Rack, before: Rack, members: [Member]) {
  require sets.are_made_of(rack.sets, members)
  require sets.are_linked(rack.sets, members, rack.corrections, rack.rest)
  require every member in members {
    rack.corrections.deciding(member.rep) is not none or member.is_from(before.sets)
  }

  claim rack.has_regrouped(before)

  keeps_each_in_one_place(before)
  prove every member in members {
    rack.corrections.assigns(member.rep) == (rack.corrections.deciding(member.rep) is not none)
  }

  prove every member in members {
    every previous in members {
      if member.is_from(before.sets)
          and previous.is_from(before.sets)
          and member.turn.is_like(previous.turn)
          and previous.rep.end < member.rep.end {
        (member.set_start <= previous.rep.start)
          == sets.are_together(before.sets, previous.rep, member.rep)
      }
    }
  }
}

proof fn parts_nothing_new(rack: Rack, before: Rack, correction: Correction) {
  require rack.has_taken(correction, before), rack.has_regrouped(before), rack.rest == before.rest
  claim rack.parts_only_where(before)

  keeps_each_in_one_place(rack)
  prove every turn: Turn {
    every one: Rep {
      every other: Rep {
        if sets.are_neighbors(rack.sets, turn, one, other)
            and not sets.are_together(rack.sets, one, other)
            and other.start - one.end <= rack.rest {
          before.has_parted(turn, one, other)
        }
      }
    }
  }

  prove every turn: Turn {
    every rep: Rep {
      every later: Rep {
        if rack.has_parted(turn, rep, later) and rep.start < later.start {
          any one: Rep {
            any other: Rep {
              before.has_parted(turn, one, other)
                and rep.start <= one.start < other.start <= later.start
            }
          }
        }
      }
    }
  } by {
    sets.parting_is_between_neighbors(rack.sets, turn, rep, later, rack.rest)
  }
}
