// The values that the rest of the program talks about.

// Names are lower case only, so that "Ann" and "ann" can't be taken for two people.
pub type Name = Text
  where 1 <= it.size <= 64 and it.bytes.all(byte => byte is 'a'..='z' | '0'..='9' | '-' | '_' | '.')

pub type MetersPerSecond = Decimal(3)
pub type Speed = MetersPerSecond where 0 < it <= 100

pub type Kilograms = Decimal(2)
pub type Load = Kilograms where 0 <= it <= 10_000

// One repetition, timed by the sensor's clock.
pub data Rep { start: Moment, end: Moment, speed: Speed } where start < end

pub fn Rep.overlaps(self, other: Rep) -> Bool {
  claim result == (max(@start, other.start) < min(@end, other.end))

  @start < other.end and other.start < @end
}

// For the claims: they're the same repetition, or one is over before the other begins.
pub spec fn Rep.is_clear_of(self, other: Rep) -> Bool {
  self == other or @end <= other.start or other.end <= @start
}

// An athlete stepped in to a rack with this load on the bar. Changing the load starts a new turn.
pub data Turn { athlete: Name, rack: Name, load: Load, from: Moment }

pub fn Turn.differs_in_athlete_or_load(self, other: Turn) -> Bool {
  @athlete != other.athlete or @load != other.load
}

// The turns have the same athlete, rack and load, and differ at most in their time.
pub fn Turn.is_like(self, other: Turn) -> Bool {
  claim result == (self == Turn { ..other, from: @from })

  not @differs_in_athlete_or_load(other) and @rack == other.rack
}

// A tablet's word that a turn went on at least until then. It says nothing about any later time.
pub data Stay { turn: Turn, until: Moment } where turn.from <= until

// Returns the turn that began last, among the stays that match. It doesn't use a filter, which
// would copy them, since it may be called for each of thousands of repetitions.
pub fn latest_turn(stays: [Stay], matches: pure fn(Stay) -> Bool) -> Turn? {
  claim if result is some(turn) {
    any stay in stays { stay.turn == turn and matches(stay) }
  }

  claim every stay in stays {
    if matches(stay) { result is some(turn) and stay.turn.from <= turn.from }
  }

  var latest = try stays.find_where(matches)
  for index, stay in stays {
    if matches(stay) and stay.turn.from > stays[latest].turn.from { latest = index }
  }

  stays[latest].turn
}

// Each connection that signs in as a coach gets a new one.
pub type CoachId = distinct Int

// A coach's word on the repetitions in a span of one rack's time. It outranks every stay.
pub data Correction { from: Moment, until: Moment, ruling: Ruling } where from <= until
pub type Ruling = assign(athlete: Name, load: Load) | discard

pub fn Correction.covers(self, rep: Rep) -> Bool {
  claim result == (@from <= rep.start < rep.end <= @until)

  @from <= rep.start and rep.end <= @until
}

// For the claims: it's an assignment to this turn's athlete and load.
pub spec fn Correction.names(self, turn: Turn) -> Bool {
  @ruling is :assign(athlete, load) and athlete == turn.athlete and load == turn.load
}

// Why a command wasn't carried out. The client is sent the case's name.
pub type Refusal =
  | overlap   // The rack already has a different repetition at that time.
  | future    // The time is ahead of the broker's clock.
  | too_old   // The broker has forgotten that time.
  | too_long  // The turn, the repetition or the correction spans too much time.
  | full      // A quota or the broker's memory is used up.
