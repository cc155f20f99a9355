// How much clients may have the broker keep. Each is far beyond what a real gym needs.

pub const max_racks = 500
pub const max_coaches = 500
pub const max_athletes_per_coach = 1000

// These count what hasn't been forgotten yet, which is up to two hours' worth, and all of any set
// that has gone on for longer.
pub const max_reps_per_rack = 5000
pub const max_turns_per_rack = 2000
pub const max_turns_per_athlete = 2 * max_turns_per_rack  // so that one rack can't use them all

pub const max_corrections_per_rack = 1000  // in any two hours
