// Steps for scenes, which run the real main on a simulated network and clock.
import server/scenarios { wait, write_bytes }
import ../main

pub fn token(role: Str) -> Text { "the-token-of-a-{role}" }

pub fn tokens_setting() -> Text {
  "TOKENS=" + ["sensor", "tablet", "coach"].map(role => "{role}:{token(role)}").join(",")
}

pub fn with_server(scenario: fn()) {
  scenarios.run(main.main, settings: [tokens_setting(), "--listen", "127.0.0.1:8090"], scenario)
}

// Sends text on the named connection, which stays open, and returns what arrives straight away.
pub fn send(connection: Str, text: Str) -> Text {
  write_bytes(connection, text, 100ms).bytes().utf8_lossy()
}

pub fn receive(connection: Str) -> Text { send(connection, "") }

// Opens a connection, and returns the broker's time in milliseconds.
pub fn sign_in(connection: Str, line: Str) -> ignorable Int {
  role = line.cut(' ').0.lower_ascii()
  send(connection, "{line} {token(role)}\n").trim().strip_prefix("OK ")?.to_int()
    else panic("not signed in")
}

// Signs in the connections "r1 sensor" and "r1 tablet", or another rack's, and returns the time.
pub fn open_rack(rack: Str) -> ignorable Int {
  sign_in("{rack} sensor", "SENSOR {rack}")
  sign_in("{rack} tablet", "TABLET {rack}")
}

pub fn open_coach(name: Str, requests: [Str]) {
  sign_in(name, "COACH")
  for request in requests { expect send(name, "{request}\n") == "OK\n" }
}

pub fn follow_everything(coach: Str) {
  open_coach(coach, ["FOLLOW ann reps sets drop=20%", "UNASSIGNED on"])
}

// ## Sessions

// A session's times are in milliseconds after `zero`, both in its steps and in the lines that are
// heard. Unless a step says otherwise, it's Ann who lifts 100 kg on rack r1.
pub data Session { zero: Int }

// The time at which a session begins. Its zero is half an hour before that.
pub const now = 1_800_000

pub fn begin_session(rack: Str = "r1") -> Session { Session { zero: open_rack(rack) - now } }

pub fn with_session(scenario: fn(Session)) { with_server(() => scenario(begin_session())) }

pub fn with_rest(rest: Duration, scenario: fn(Session)) {
  with_server(() => {
    scenarios.start(["--listen", "127.0.0.1:8090", "--rest", "{rest}"])
    scenario(begin_session())
  })
}

// Two times, as a command gives them.
pub fn Session.span(self, from: Int, until: Int) -> Text { "{@zero + from} {@zero + until}" }

pub fn Session.send_stay(
  self,
  from: Int,
  until: Int,
  who: Str = "ann 100",
  rack: Str = "r1",
) -> List<Text> {
  @ask("{rack} tablet", "STAY {@span(from, until)} {who}")
}

pub fn Session.stay(self, from: Int, until: Int, who: Str = "ann 100", rack: Str = "r1") {
  expect @send_stay(from, until, who, rack) == ["OK"]
}

pub fn Session.send_rep(self, start: Int, end: Int, speed: Str, rack: Str = "r1") -> List<Text> {
  @ask("{rack} sensor", "REP {@span(start, end)} {speed}")
}

pub fn Session.lift(self, start: Int, end: Int, speed: Str, rack: Str = "r1") {
  expect @send_rep(start, end, speed, rack) == ["OK"]
}

// Lifts for a second, and returns what the coach has heard once the wait for a tablet is over.
pub fn Session.lift_and_listen(self, coach: Str, start: Int) -> List<Text> {
  @lift(start, start + 1000, "0.8")
  wait(2500ms)
  @heard(coach)
}

pub fn Session.assign(self, coach: Str, from: Int, until: Int, who: Str) -> List<Text> {
  @ask(coach, "ASSIGN r1 {@span(from, until)} {who}")
}

pub fn Session.discard(self, coach: Str, from: Int, until: Int, rack: Str = "r1") -> List<Text> {
  @ask(coach, "DISCARD {rack} {@span(from, until)}")
}

// Sends a command, and returns all the lines that the connection then has.
pub fn Session.ask(self, connection: Str, command: Str) -> List<Text> {
  @lines_of(send(connection, "{command}\n"))
}

// Returns the lines that a coach has been sent since they last looked.
pub fn Session.heard(self, coach: Str) -> List<Text> { @lines_of(receive(coach)) }

// Only the times are changed, so a stray space or a wrong line ending still shows.
fn Session.lines_of(self, text: Str) -> List<Text> {
  var lines = text.split('\n').map(line => line.split(' ').map(word => @relative(word)).join(" "))
  expect lines.pop() == ""
  lines
}

fn Session.relative(self, word: Str) -> Text {
  (field, value) = word.cut('=')
  if field is not "start" | "end" | "turn" { return word }
  "{field}={(value?.to_int() else panic("not a time")) - @zero}"
}

// ## Lines that are often heard

pub const ann = "athlete=ann rack=r1 load=100.00"
pub const bob = "athlete=bob rack=r1 load=140.00"
pub const seen_ann = "seen=ann seen_load=100.00"

// The report of a repetition such as `lift_and_listen` makes.
pub fn unassigned(start: Int, ending: Str) -> Text {
  "UNASSIGNED rack=r1 start={start} end={start + 1000} speed=0.800 reason={ending}"
}
