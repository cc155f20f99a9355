// Scenes of one athlete's session, as her coach sees it. Times are in milliseconds after a moment
// ten minutes ago, both in the steps and in the lines that are heard.
import server/scenarios { wait }
import ./scenes { open_coach, open_rack, report, send, with_server }

with scenarios

const ann = "athlete=ann rack=r1 load=100.00"

data Session { zero: Int }

fn with_session(scenario: fn(Session)) {
  with_server(() => scenario(Session { zero: open_rack("r1") - 540_000 }))
}

fn follow_everything(coach: Str) {
  open_coach(coach, ["FOLLOW ann reps sets drop=20%", "UNASSIGNED on"])
}

fn Session.stay(self, from: Int, until: Int, who: Str = "ann 100", rack: Str = "r1") {
  report(rack, @zero + from, @zero + until, who)
}

fn Session.lift(self, start: Int, end: Int, speed: Str) {
  expect send("r1 sensor", "REP {@zero + start} {@zero + end} {speed}\n") == "OK\n"
}

// Returns the lines that a coach has been sent since they last looked.
fn Session.heard(self, coach: Str) -> List<Text> {
  send(coach, "").lines().map(line => line.words().map(word => @relative(word)).join(" "))
}

fn Session.relative(self, word: Str) -> Text {
  (field, value) = word.cut('=')
  if field is not "start" | "end" | "turn" { return word }
  "{field}={(value?.to_int() else panic("not a time")) - @zero}"
}

test "a slow repetition after a pause of exactly the rest stays in its set, and brings a warning" {
  with_session(session => {
    follow_everything("kim")
    session.stay(0, 60_000)
    session.lift(1000, 2000, "0.5")
    session.lift(17_000, 21_000, "0.2")
    session.lift(36_001, 37_000, "0.45")
    wait(18s)
    expect session.heard("kim") == [
      "REP {ann} start=1000 end=2000 speed=0.500 number=1",
      "REP {ann} start=17000 end=21000 speed=0.200 number=2",
      "DROP {ann} start=17000 end=21000 speed=0.200 best=0.500 percent=60",
      "REP {ann} start=36001 end=37000 speed=0.450 number=1",
      "SET {ann} start=1000 end=21000 reps=2 best=0.500 mean=0.350 last=0.200 revised=false turn=0",
      "SET {ann} start=36001 end=37000 reps=1 best=0.450 mean=0.450 last=0.450 revised=false turn=0",
    ]
  })
}
