// Parses the lines that clients send. Each parser returns none for a line that isn't valid.
import ./lifting { MetersPerSecond, Name, Rep, Speed }

// A connection's first line says who is calling.
pub type Caller = sensor(rack: Name)

pub fn parse_caller(line: Str) -> Caller? {
  match line.words().list() {
    ["SENSOR", rack] => :sensor(try Name.of(rack))
    else => none
  }
}

pub fn parse_rep(line: Str) -> Rep? {
  ["REP", start_word, end_word, speed] = line.words().list() else return none
  start = try parse_time(start_word)
  end = try parse_time(end_word)
  if end <= start { return none }
  Rep { start, end, speed: try parse_speed(speed) }
}

fn parse_time(word: Str) -> Moment? { Moment.checked_from_ms(try Int.of(try word.to_u64())) }

fn parse_speed(word: Str) -> Speed? { Speed.of(try MetersPerSecond.read(word)) }
