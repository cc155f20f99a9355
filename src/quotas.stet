// How much clients may have the broker keep. Each is far beyond what a real gym needs.

pub const max_racks = 500
pub const max_coaches = 500
pub const max_athletes_per_coach = 1000

// These count what hasn't been forgotten yet, which is up to two hours' worth, and all of any set
// that has gone on for longer.
pub const max_reps_per_rack = 5000
pub const max_turns_per_rack = 2000
pub const max_turns_per_athlete = 2 * max_turns_per_rack  // so that one rack can't use them all

pub const max_corrections_per_rack = 1000  // in any two hours

// A coach who stays more than this many lines behind is disconnected, and so never misses one
// unawares.
pub const max_outbox_lines = 20_000

// A burst outruns any network for a moment. So a coach who is that far behind is kept until their
// connection has been full for `max_stall`, or is still full after `max_lag`.
pub const max_stall = 100ms
pub const max_lag = 2s
