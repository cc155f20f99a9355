// Parses the lines that clients send. Each parser returns none for a line that isn't valid.
import ./drops { Percent, Threshold }
import ./interests { Interest, Request }
import ./lifting {
  Correction, Kilograms, Load, MetersPerSecond, Name, Rep, Ruling, Speed, Stay, Turn,
}

pub type Caller = sensor(rack: Name) | tablet(rack: Name) | coach

// The name that this kind of caller's tokens have in the TOKENS setting.
pub table role(caller: Caller) -> Str {
  :sensor(_) => "sensor"
  :tablet(_) => "tablet"
  :coach     => "coach"
}

// A connection's first line says who is calling, and gives their token.
pub fn parse_greeting(line: Str) -> (Caller, Str)? {
  match line.words().list() {
    ["SENSOR", rack, token] => (:sensor(try Name.of(rack)), token)
    ["TABLET", rack, token] => (:tablet(try Name.of(rack)), token)
    ["COACH", token] => (:coach, token)
    else => none
  }
}

pub fn parse_rep(line: Str) -> Rep? {
  ["REP", start_word, end_word, speed] = line.words().list() else return none
  start = try parse_time(start_word)
  end = try parse_time(end_word)
  if end <= start { return none }
  Rep { start, end, speed: try parse_speed(speed) }
}

pub fn parse_stay(line: Str, rack: Name) -> Stay? {
  ["STAY", from, until_word, athlete, load] = line.words().list() else return none
  turn = Turn {
    athlete: try Name.of(athlete),
    rack,
    load: try parse_load(load),
    from: try parse_time(from),
  }

  until = try parse_time(until_word)
  if until < turn.from { return none }
  Stay { turn, until }
}

pub fn parse_request(line: Str) -> Request? {
  words = line.words().list()
  match words {
    ["FOLLOW", athlete, _, ..] => :follow(try Name.of(athlete), try parse_interest(words[2..]))
    ["UNFOLLOW", athlete] => :unfollow(try Name.of(athlete))
    ["UNASSIGNED", "on"] => :want_unassigned(true)
    ["UNASSIGNED", "off"] => :want_unassigned(false)
    else => none
  }
}

// Returns a correction and its rack.
pub fn parse_correction(line: Str) -> (Name, Correction)? {
  words = line.words().list()
  ruling: Ruling = match words {
    ["ASSIGN", _, _, _, athlete, load] => :assign(try Name.of(athlete), try parse_load(load))
    ["DISCARD", _, _, _] => :discard
    else => return none
  }

  from = try parse_time(words[2])
  until = try parse_time(words[3])
  if until < from { return none }
  (try Name.of(words[1]), Correction { from, until, ruling })
}

fn parse_interest(words: [Str]) -> Interest? {
  var interest = Interest {}
  for word in words {
    match word {
      "reps" => interest.reps = true
      "sets" => interest.sets = true
      else => {
        // A coach who gave two thresholds would expect two warnings.
        if interest.drop is not none { return none }
        interest.drop = try parse_threshold(try word.strip_prefix("drop="))
      }
    }
  }

  interest
}

// Reads "20%", or a speed such as "0.15".
fn parse_threshold(word: Str) -> Threshold? {
  digits = word.strip_suffix("%") else return :speed(try parse_speed(word))
  :percent(try Percent.of(try digits.parse_digits(10)))
}

fn parse_time(word: Str) -> Moment? { Moment.checked_from_ms(try Int.of(try word.to_u64())) }

fn parse_speed(word: Str) -> Speed? { Speed.of(try MetersPerSecond.read(word)) }

fn parse_load(word: Str) -> Load? { Load.of(try Kilograms.read(word)) }
