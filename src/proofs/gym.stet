part of gym

// One rack's stays, and the other racks' turns, are all that was reported in the last two hours.
spec fn remembers(
  name: Name,
  stays: [Stay],
  turns: TurnsByAthlete,
  reports: [Stay],
  now: Moment,
) -> Bool {
  (every stay in stays { stay.turn.rack == name and reports.has(stay) })
    and (every athlete: Name {
      if turns.get(athlete) is some(own_turns) {
        every turn in own_turns {
          turn.athlete == athlete and any report in reports { report.turn == turn }
        }
      }
    })
    and every report in reports {
      report.until - report.turn.from <= 1h
        and if now - report.turn.from <= 2h {
          if report.turn.rack == name {
            ownership.includes(stays, report)
          } else {
            ownership.is_listed(report.turn, turns)
          }
        }
    }
}

// Forgetting makes no difference to who owns a repetition from the last hour. A stay that's over
// two hours old ended before that repetition, and began before any turn that could own it.
proof fn judges_as_reports_do(
  name: Name,
  stays: [Stay],
  turns: TurnsByAthlete,
  reports: [Stay],
  now: Moment,
) {
  require remembers(name, stays, turns, reports, now)
  claim every rep: Rep {
    every turn: Turn {
      if now - rep.start <= 1h {
        ownership.is_clear_owner(turn, rep, stays, turns)
          == (turn.rack == name and ownership.is_rightful_owner(turn, rep, reports))
      }
    }
  }

  claim every rep: Rep {
    every turn: Turn {
      if now - rep.start <= 1h and turn.rack == name and ownership.is_latest(turn, rep, stays) {
        ownership.is_latest(turn, rep, reports)
      }
    }
  }

  claim every rep: Rep {
    if now - rep.start <= 1h {
      ownership.has_clear_owner(rep, stays, turns)
        == ownership.has_rightful_owner(name, rep, reports)
    }
  }
}

// A stay gives no repetition on another rack an owner.
proof fn vouches_only_on_its_rack(stay: Stay, reports: [Stay]) {
  claim every name: Name {
    every rep: Rep {
      if name != stay.turn.rack and ownership.has_rightful_owner(name, rep, reports + [stay]) {
        ownership.has_rightful_owner(name, rep, reports)
      }
    }
  }
}

// A step-in that a rack goes by is one that a tablet reported.
proof fn step_ins_were_reported(
  rack: Rack,
  before: Rack,
  turns: TurnsByAthlete,
  reports: [Stay],
  stay: Stay,
) {
  require parts_only_at_step_ins(before, reports)
  require rack == before or rack.keeps_sets_whole(before, turns)
  require every each in rack.stays { each == stay or reports.has(each) }
  require every athlete: Name {
    every turn in turns_of(athlete, turns) {
      turn.athlete == athlete and any report in reports { report.turn == turn }
    }
  }

  claim parts_only_at_step_ins(rack, reports + [stay])
}

// A step-in that lay between two repetitions also lies between any two that are further out.
proof fn step_ins_still_part(rack: Rack, before: Rack, reports: [Stay]) {
  require parts_only_at_step_ins(before, reports)
  require rack == before or rack.parts_only_where(before)
  claim parts_only_at_step_ins(rack, reports)

  prove every turn: Turn {
    every rep: Rep {
      every other: Rep {
        if rack.has_parted(turn, rep, other) {
          rack.has_parted(turn, other, rep) and rep.start != other.start
        }
      }
    }
  }
}
