// Short ways to write values in tests. Times are in seconds.
import ./lifting { Correction, Load, Name, Rep, Speed, Stay, Turn }

pub fn at(seconds: Int) -> Moment { Moment.from_seconds(seconds) }

pub fn rep_at(start: Int, end: Int, speed: Speed = 1) -> Rep {
  Rep { start: at(start), end: at(end), speed }
}

pub fn stay_of(athlete: Name, from: Int, until: Int, load: Load = 100, rack: Name = "r1") -> Stay {
  Stay { turn: Turn { athlete, rack, load, from: at(from) }, until: at(until) }
}

pub fn assignment(athlete: Name, from: Int, until: Int, load: Load = 100) -> Correction {
  Correction { from: at(from), until: at(until), ruling: :assign(athlete, load) }
}

pub fn discard(from: Int, until: Int) -> Correction {
  Correction { from: at(from), until: at(until), ruling: :discard }
}
