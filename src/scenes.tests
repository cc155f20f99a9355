// Steps for scenes, which run the real main on a simulated network and clock.
import server/scenarios { write_bytes }
import ./main

pub fn token(role: Str) -> Text { "the-token-of-a-{role}" }

pub fn tokens_setting() -> Text {
  "TOKENS=" + ["sensor", "tablet", "coach"].map(role => "{role}:{token(role)}").join(",")
}

pub fn with_server(scenario: fn()) {
  scenarios.run(main.main, settings: [tokens_setting(), "--listen", "127.0.0.1:8090"], scenario)
}

// Sends text on the named connection, which stays open, and returns what arrives straight away.
pub fn send(connection: Str, text: Str) -> Text {
  write_bytes(connection, text, 100ms).bytes().utf8_lossy()
}

pub fn receive(connection: Str) -> Text { send(connection, "") }

// Opens a connection, and returns the broker's time in milliseconds.
pub fn sign_in(connection: Str, line: Str) -> Int {
  role = line.cut(' ').0.lower_ascii()
  send(connection, "{line} {token(role)}\n").trim().strip_prefix("OK ")?.to_int()
    else panic("not signed in")
}

// Signs in "r1 sensor", "r1 tablet" and so on, and returns a time that's a minute ago.
pub fn open_rack(rack: Str) -> Int {
  _ = sign_in("{rack} sensor", "SENSOR {rack}")
  sign_in("{rack} tablet", "TABLET {rack}") - 60_000
}

pub fn open_coach(name: Str, requests: [Str]) {
  _ = sign_in(name, "COACH")
  for request in requests { expect send(name, "{request}\n") == "OK\n" }
}

pub fn report(rack: Str, from: Int, until: Int, athlete_and_load: Str) {
  expect send("{rack} tablet", "STAY {from} {until} {athlete_and_load}\n") == "OK\n"
}

// Publishes a repetition that lasts a second.
pub fn lift(rack: Str, start: Int, speed: Str) {
  expect send("{rack} sensor", "REP {start} {start + 1000} {speed}\n") == "OK\n"
}

pub fn timing(start: Int) -> Text { "start={start} end={start + 1000}" }
