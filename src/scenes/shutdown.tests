// Scenes in which the broker is stopped while it still has something to report.
import random
import tasks
import server/scenarios { checkpoint, close, send_sigterm, wait, write_bytes }
import ./steps {
  Session, ann, begin_session, follow_everything, open_coach, open_rack, receive, send, sign_in,
  with_server, with_session,
}

with scenarios

fn field(line: Str, name: Str) -> Int {
  line.words().filter_map(word => word.strip_prefix("{name}=")?.to_int())[0]
}

// How many repetitions the lines report, in sets or as unassigned. A rack has one set at most, so a
// later one replaces it.
fn reported_count(lines: [Str]) -> Int {
  var in_sets = Map<Int, Int>()
  for line in lines {
    if line.starts_with("SET ") { in_sets[field(line, "turn")] = field(line, "reps") }
  }

  in_sets.values().sum() + lines.count(line => line.starts_with("UNASSIGNED "))
}

// Sends up to six repetitions, and returns how many were accepted. It's always partway through a
// line, so that the broker doesn't take it to be idle and close it.
fn Session.lift_until_stopped(self, rack: Str, pause: Duration) -> Int {
  for n in 0..6 {
    _ = tasks.sleep(pause)
    start = 2000 * n
    line = "{if n == 0 { "REP" } else { "" }} {@span(start, start + 1000)} 0.5\nREP"
    if not send("{rack} sensor", line).starts_with("OK\n") { return n }
  }

  6
}

test "a shutdown first reports the unfinished set, and the repetition that's waiting" {
  with_session(session => {
    follow_everything("kim")
    session.stay(0, 10_000)
    session.lift(1000, 2000, "0.8")
    session.lift(4000, 5000, "0.7")
    session.lift(11_000, 12_000, "0.6")
    send_sigterm()
    expect session.heard("kim") == [
      "REP {ann} start=1000 end=2000 speed=0.800 number=1",
      "REP {ann} start=4000 end=5000 speed=0.700 number=2",
      "UNASSIGNED rack=r1 start=11000 end=12000 speed=0.600 reason=nobody seen=ann seen_load=100.00",
      "SET {ann} start=1000 end=5000 reps=2 best=0.800 mean=0.750 last=0.700 revised=false turn=0",
      "BYE shutdown",
    ]
  })
}

// Three sensors go on sending at their own pace, and their stays cover only some of it.
test "whenever the broker is stopped, it reports each repetition that it accepted" (seed: u64) {
  set_time_limit(120s)
  with_server(() => {
    var rng = random.new(seed)
    session = begin_session("r0")
    for n in 1..3 { open_rack("r{n}") }
    for n in 0..3 { session.stay(-n, 2000 * rng.below(6), "a{n} 100", "r{n}") }
    open_coach("kim", ["FOLLOW a0 sets", "FOLLOW a1 sets", "FOLLOW a2 sets", "UNASSIGNED on"])
    pauses = List.filled_by(3, _ => 1ms * rng.below(600))
    delay = 1ms * rng.below(3000)

    (accepted, _) = tasks.all(
      () => tasks.map_index(3, n => session.lift_until_stopped("r{n}", pauses[n])).sum(),
      () => {
        _ = tasks.sleep(delay)
        send_sigterm()
      },
    )

    heard = receive("kim")
    expect reported_count(heard.lines()) == accepted
    expect heard.ends_with("BYE shutdown\n")
  })
}

test "a coach who is stuck or in mid-line holds up neither the other coaches nor the exit" {
  with_session(session => {
    for coach in ["stuck", "halfway", "kim"] { open_coach(coach, ["FOLLOW ann sets"]) }
    open_coach("lee", ["FOLLOW bob sets"])
    expect write_bytes("stuck", "UNFOLLOW a\n".repeat(24_000), 0s).bytes().is_empty()
    expect send("halfway", "UNFOLLOW an") == ""
    session.stay(0, 1000)
    session.lift(0, 1000, "0.5")

    since = checkpoint()
    _ = tasks.all(send_sigterm, () => {
      _ = tasks.sleep(500ms)
      for coach in ["kim", "halfway"] {
        [set, "BYE shutdown"] = receive(coach).lines() else panic("{coach} missed the set")
        expect set.starts_with("SET athlete=ann ")
      }

      expect receive("lee") == "BYE shutdown\n"
    })

    expect since.exit_codes() == [0]
    expect checkpoint().at - since.at <= 4000
  })
}

test "a line that's finished early in a shutdown is accepted, and a later one gets no reply" {
  with_session(session => {
    expect send("r1 sensor", "REP {session.span(0, 1000)}") == ""
    since = checkpoint()
    _ = tasks.all(send_sigterm, () => {
      _ = tasks.sleep(100ms)
      expect send("r1 sensor", " 0.5\nREP {session.span(2000, 3000)}") == "OK\n"
      _ = tasks.sleep(500ms)
      expect send("r1 sensor", " 0.5\n") == "BYE shutdown\n"
    })

    expect since.log_lines().count(line => line.contains("unassigned on")) == 1
  })
}

test "a shutdown logs a waiting repetition, even if nobody is connected" {
  with_session(session => {
    session.lift(0, 1000, "0.5")
    for device in ["r1 sensor", "r1 tablet"] { close(device) }
    since = checkpoint()
    send_sigterm()
    expect since.was_logged("unassigned on r1 at {Moment.from_ms(session.zero)}: nobody")
  })
}

test "a quiet client stays connected, and doesn't delay a shutdown" {
  with_server(() => {
    sign_in("sensor", "SENSOR r1")
    wait(2m)
    since = checkpoint()
    send_sigterm()
    expect since.exit_codes() == [0]
    expect checkpoint().at - since.at < 1000
    expect receive("sensor") == "BYE shutdown\n"
  })
}

test "a coach who has been quiet for long stays connected, and doesn't delay a shutdown" {
  with_server(() => {
    open_coach("kim", ["FOLLOW ann sets"])
    wait(3m)
    expect send("kim", "UNFOLLOW an") == ""
    wait(55s)
    expect send("kim", "n\n") == "OK\n"
    since = checkpoint()
    send_sigterm()
    expect checkpoint().at - since.at < 1000
    expect receive("kim") == "BYE shutdown\n"
  })
}
