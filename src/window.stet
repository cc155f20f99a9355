// The span of time that the broker deals with. It forgets what's older, and so it has to refuse
// anything that it would need the forgotten part to judge.
import ./lifting { Correction, Refusal, Rep, Stay, Turn }

const max_lateness = 1h
const max_turn_length = 1h
const max_correction_length = 10m
const max_rep_length = max_correction_length  // so that a false one can be discarded

// A device whose clock is further ahead than this would vouch for what hasn't happened yet.
const max_clock_lead = 2s

pub fn can_judge(rep: Rep, now: Moment) -> Bool { rep.start >= now - max_lateness }

// Whether a repetition could overlap one that can still be judged.
pub fn keeps_rep(rep: Rep, now: Moment) -> Bool { rep.end >= now - max_lateness }

// Whether a turn could bear on a repetition that can still be judged.
pub fn keeps_turn(turn: Turn, now: Moment) -> Bool {
  turn.from >= now - (max_lateness + max_turn_length)
}

// Whether a correction still counts toward its rack's quota. By the time that it doesn't, no late
// repetition can be covered by it, or be within a rest of one that is.
pub fn keeps_correction(accepted_at: Moment, now: Moment) -> Bool { accepted_at >= now - 2h }

pub fn can_last(turn: Turn, until: Moment) -> Bool { until - turn.from <= max_turn_length }

// The limits as README.md gives them, for the claims.
pub spec fn allows_rep(rep: Rep, now: Moment) -> Bool {
  rep.end - now <= 2s and now - rep.start <= 1h and rep.end - rep.start <= 10m
}

pub spec fn allows_stay(stay: Stay, now: Moment) -> Bool {
  stay.until - now <= 2s and now - stay.turn.from <= 2h and stay.until - stay.turn.from <= 1h
}

pub spec fn allows_correction(correction: Correction, now: Moment) -> Bool {
  correction.until - now <= 2s
    and now - correction.from <= 1h
    and correction.until - correction.from <= 10m
}

pub fn check_rep(rep: Rep, now: Moment) {
  claim succeeds == allows_rep(rep, now)

  if rep.end > now + max_clock_lead { fail Refusal.future }
  if not can_judge(rep, now) { fail Refusal.too_old }
  if rep.end - rep.start > max_rep_length { fail Refusal.too_long }
}

pub fn check_stay(stay: Stay, now: Moment) {
  claim succeeds == allows_stay(stay, now)

  if stay.until > now + max_clock_lead { fail Refusal.future }
  if not keeps_turn(stay.turn, now) { fail Refusal.too_old }
  if not can_last(stay.turn, stay.until) { fail Refusal.too_long }
}

pub fn check_correction(correction: Correction, now: Moment) {
  claim succeeds == allows_correction(correction, now)

  if correction.until > now + max_clock_lead { fail Refusal.future }
  if correction.from < now - max_lateness { fail Refusal.too_old }
  if correction.until - correction.from > max_correction_length { fail Refusal.too_long }
}
