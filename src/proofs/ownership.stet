part of ownership

// The stay ends during the repetition, and nothing like it goes on from there.
spec fn leaves_gap(stay: Stay, rep: Rep, stays: [Stay]) -> Bool {
  rep.start < stay.until < rep.end and every next in stays {
    not (next.turn.is_like(stay.turn) and next.turn.from <= stay.until < next.until)
  }
}

// If an athlete is shown as a repetition begins, any gap in it begins where one of their stays
// ends.
proof fn gaps_follow_stays(rep: Rep, stays: [Stay]) {
  claim every first in stays {
    if first.turn.from <= rep.start < first.until {
      is_shown_throughout(first.turn, rep, stays) == every stay in stays {
        not (stay.turn.is_like(first.turn) and leaves_gap(stay, rep, stays))
      }
    }
  } by {
    gap_follows_stay(first, rep, stays)
  }
}

proof fn gap_follows_stay(first: Stay, rep: Rep, stays: [Stay]) {
  claim every time: Moment {
    if stays.has(first)
        and first.turn.from <= rep.start < first.until
        and rep.start <= time < rep.end {
      any stay in stays {
        stay.turn.is_like(first.turn)
          and (stay.turn.from <= time < stay.until or leaves_gap(stay, rep, stays))
      }
    }
  } by {
    furthest_reaches(first, time, rep, stays)
  }
}

proof fn furthest_reaches(first: Stay, time: Moment, rep: Rep, stays: [Stay]) {
  require stays.has(first), first.turn.from <= rep.start < first.until, rep.start <= time < rep.end
  claim any stay in stays {
    stay.turn.is_like(first.turn)
      and (stay.turn.from <= time < stay.until or leaves_gap(stay, rep, stays))
  }

  begun = stays.filter(stay => stay.turn.is_like(first.turn) and stay.turn.from <= time)
  prove begun.has(first)
  furthest = begun.max_by(stay => stay.until) else return
  prove stays.has(furthest) and (time < furthest.until or leaves_gap(furthest, rep, stays))
}
