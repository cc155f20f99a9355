// The corrections that coaches have made on one rack. They're kept, since a repetition that they
// cover may be yet to arrive.
import ./lifting { Correction, Refusal, Rep }
import ./quotas
import ./window

data Accepted { correction: Correction, at: Moment }

pub type CorrectionHistory { accepted: List<Accepted> = [] }  // in the order they were accepted
  claim every each in @accepted { each.correction.until - each.at <= 2s }

pub fn CorrectionHistory.new() -> CorrectionHistory { CorrectionHistory {} }

pub fn CorrectionHistory.is_empty(self) -> Bool { @accepted.is_empty() }

// Returns the last correction that covers the repetition.
pub fn CorrectionHistory.deciding(self, rep: Rep) -> Correction? {
  @accepted.last_where(each => each.correction.covers(rep))?.correction
}

pub fn CorrectionHistory.assigns(self, rep: Rep) -> Bool {
  @deciding(rep)?.ruling is some(:assign(_, _))
}

// Whether no step-in parts two repetitions that are next to each other among their owner's.
pub fn CorrectionHistory.links(self, rep: Rep, other: Rep) -> Bool {
  @assigns(rep) or @assigns(other)
}

pub spec fn CorrectionHistory.has_room_for(self, correction: Correction, now: Moment) -> Bool {
  @accepted.count(each => now - each.at <= 2h) < 1000
    or (@accepted.last() is some(last) and last.correction == correction)
}

// The correction decides all that it covers, and the others decide the rest as they did `before`.
pub spec fn CorrectionHistory.end_with(
  self,
  correction: Correction,
  before: CorrectionHistory,
) -> Bool {
  every rep: Rep {
    @deciding(rep) == if correction.covers(rep) { some(correction) } else { before.deciding(rep) }
  }
}

// A coach who reconnects may send their last correction again, which changes nothing.
pub fn CorrectionHistory.add(edit self, correction: Correction, now: Moment) {
  proved require correction.until - now <= 2s
  claim succeeds == (old self).has_room_for(correction, now)
  claim if succeeds { @end_with(correction, old self) } else { identical(self, old self) }

  if @accepted.last()?.correction == correction { return }
  recent_count = @accepted.count(each => window.keeps_correction(each.at, now))
  if recent_count >= quotas.max_corrections_per_rack { fail Refusal.full }
  @accepted.push(Accepted { correction, at: now })
}

// Only the first few go, so that none outlasts one that overruled it, even if the clock is set
// back.
pub fn CorrectionHistory.forget(edit self, now: Moment) {
  claim every rep: Rep {
    @deciding(rep) == (old self).deciding(rep) or (@deciding(rep) is none and now - rep.end > 1h)
  }

  first_kept = @accepted.find_where(each => window.keeps_correction(each.at, now))
  @accepted.remove_range(0, first_kept else @accepted.size)
}
