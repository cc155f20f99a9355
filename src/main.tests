// These tests run the real main on a simulated network and clock.
import tasks
import server/scenarios {
  checkpoint, close, move_clock, run_command, send_sigterm, start, wait, write_bytes,
}
import ./scenes/steps {
  lift, open_coach, open_rack, receive, report, send, sign_in, timing, token, tokens_setting,
  with_server,
}

with scenarios

test "each coach follows their own athlete from rack to rack" {
  with_server(() => {
    _ = open_rack("r1")
    t = open_rack("r2")
    open_coach("kim", ["FOLLOW ann reps"])
    open_coach("lee", ["FOLLOW bob reps"])
    report("r1", t, t + 10_000, "ann 100")
    report("r1", t + 10_000, t + 20_000, "bob 140")
    report("r2", t + 10_000, t + 20_000, "ann 62.5")
    lift("r1", t + 15_000, "0.5")
    lift("r2", t + 15_000, "0.9")
    lift("r1", t + 5000, "0.7")
    expect receive("kim").lines() == [
      "REP athlete=ann rack=r2 load=62.50 {timing(t + 15_000)} speed=0.900 number=1",
      "REP athlete=ann rack=r1 load=100.00 {timing(t + 5000)} speed=0.700 number=1",
    ]
    expect receive("lee")
      == "REP athlete=bob rack=r1 load=140.00 {timing(t + 15_000)} speed=0.500 number=1\n"
  })
}

test "a coach who wants only sets gets one line when the athlete rests" {
  with_server(() => {
    t = open_rack("r1")
    open_coach("kim", ["FOLLOW ann reps", "FOLLOW ann sets"])
    report("r1", t, t + 20_000, "ann 100")
    for i, speed in ["0.7", "0.8", "0.65"] { lift("r1", t + 3000 * i, speed) }
    wait(16s)
    expect receive("kim") == ""
    wait(1500ms)
    expect receive("kim")
      == "SET athlete=ann rack=r1 load=100.00 start={t} end={t + 7000} "
        + "reps=3 best=0.800 mean=0.717 last=0.650 revised=false turn={t}\n"
  })
}

test "two tablets that show the same athlete don't split her set, or hide its drop" {
  with_server(() => {
    t = open_rack("r1")
    _ = sign_in("spare tablet", "TABLET r1")
    open_coach("kim", ["FOLLOW ann sets drop=20%"])

    // They saw her step in 40 ms apart, and take turns to be the first to report a repetition.
    for i, speed in ["0.8", "0.75", "0.7", "0.64"] {
      start = t + 1000 + 3000 * i
      lift("r1", start, speed)
      tablets = [("r1", t), ("spare", t + 40)]
      for (tablet, from) in [tablets[i % 2], tablets[1 - i % 2]] {
        report(tablet, from, start + 1100, "ann 100")
      }
    }

    wait(20s)
    ann = "athlete=ann rack=r1 load=100.00"
    expect receive("kim").lines() == [
      "DROP {ann} {timing(t + 10_000)} speed=0.640 best=0.800 percent=20",
      "SET {ann} start={t + 1000} end={t + 11_000} "
        + "reps=4 best=0.800 mean=0.723 last=0.640 revised=false turn={t}",
    ]
  })
}

// Two tablets disagree on when Ann stepped in, so she has one turn inside another.
test "a revised set keeps its turn, and takes in a repetition from a turn that lies inside it" {
  with_server(() => {
    t = open_rack("r1")
    open_coach("kim", ["FOLLOW ann sets"])
    report("r1", t, t + 20_000, "ann 100")
    report("r1", t + 4000, t + 8000, "ann 100")
    for at in [0, 5000] { lift("r1", t + at, "0.5") }
    wait(20s)
    lift("r1", t + 10_000, "0.5")
    wait(20s)

    ann = "SET athlete=ann rack=r1 load=100.00"
    speeds = "best=0.500 mean=0.500 last=0.500"
    expect receive("kim").lines() == [
      "{ann} start={t} end={t + 6000} reps=2 {speeds} revised=false turn={t}",
      "{ann} start={t} end={t + 11_000} reps=3 {speeds} revised=true turn={t}",
    ]
  })
}

test "each coach is warned at their own threshold, and a new load starts afresh" {
  with_server(() => {
    t = open_rack("r1")
    open_coach("kim", ["FOLLOW ann drop=10%"])
    open_coach("lee", ["FOLLOW ann drop=0.2"])
    report("r1", t, t + 10_000, "ann 100")
    report("r1", t + 10_000, t + 20_000, "ann 120")
    for i, speed in ["0.8", "0.7", "0.6", "0.5", "0.4"] { lift("r1", t + 3000 * i, speed) }

    ann = "DROP athlete=ann rack=r1 load=100.00"
    expect receive("kim") == "{ann} {timing(t + 3000)} speed=0.700 best=0.800 percent=12\n"
    expect receive("lee") == "{ann} {timing(t + 6000)} speed=0.600 best=0.800 percent=25\n"
  })
}

test "a late best repetition reveals a drop that came after it" {
  with_server(() => {
    t = open_rack("r1")
    open_coach("kim", ["FOLLOW ann drop=20%"])
    report("r1", t, t + 10_000, "ann 100")
    lift("r1", t + 3000, "0.6")
    lift("r1", t, "0.8")
    expect receive("kim")
      == "DROP athlete=ann rack=r1 load=100.00 {timing(t + 3000)} speed=0.600 best=0.800 percent=25\n"
  })
}

test "a repetition after a tablet goes silent is unassigned, and not given to the last athlete" {
  with_server(() => {
    t = open_rack("r1")
    open_coach("kim", ["FOLLOW ann reps", "UNASSIGNED on"])
    report("r1", t, t + 10_000, "ann 100")
    close("r1 tablet")
    lift("r1", t + 11_000, "0.5")
    expect receive("kim") == ""
    wait(2500ms)
    expect receive("kim")
      == "UNASSIGNED rack=r1 {timing(t + 11_000)} speed=0.500 reason=nobody seen=ann seen_load=100.00\n"
  })
}

test "a repetition is credited once, however two sensors, a tablet and a leaving coach race" {
  with_server(() => {
    t = open_rack("r1")
    _ = sign_in("spare sensor", "SENSOR r1")
    open_coach("kim", ["FOLLOW ann reps"])
    open_coach("lee", ["FOLLOW ann reps"])
    simulate(only: [], () => {
      _ = tasks.all(
        () => lift("r1", t, "0.5"),
        () => lift("spare", t, "0.5"),
        () => report("r1", t, t + 5000, "ann 100"),
        () => close("lee"),
      )
    })

    expect receive("kim")
      == "REP athlete=ann rack=r1 load=100.00 {timing(t)} speed=0.500 number=1\n"
  })
}

test "however two corrections, a sensor and a tablet race, one athlete ends up with a repetition" {
  with_server(() => {
    t = open_rack("r1")
    open_coach("kim", ["FOLLOW ann reps", "FOLLOW bob reps", "FOLLOW cy reps"])
    for coach in ["bob", "cy"] { open_coach(coach, []) }
    since = checkpoint()
    simulate(only: [], () => {
      _ = tasks.all(
        () => lift("r1", t, "0.5"),
        () => report("r1", t, t + 5000, "ann 100"),
        () => expect send("bob", "ASSIGN r1 {t} {t + 1000} bob 100\n").starts_with("OK "),
        () => expect send("cy", "ASSIGN r1 {t} {t + 1000} cy 100\n").starts_with("OK "),
      )
    })

    var owners = List<Text>()
    for line in receive("kim").lines() {
      [kind, athlete, ..] = line.words().list() else panic("not a notice")
      if kind == "VOID" { expect owners.pop() == athlete } else { owners.push(athlete) }
    }

    last = since.log_lines().filter(line => line.contains("correction on"))[1]
    expect owners == [if last.contains("bob") { "athlete=bob" } else { "athlete=cy" }]
  })
}

test "a sensor may repeat a repetition, but not contradict it" {
  with_server(() => {
    t = sign_in("sensor", "SENSOR r1") - 60_000
    expect send("sensor", "REP {t} {t + 1000} 0.8\n") == "OK\n"
    expect send("sensor", "REP {t} {t + 1000} 0.8\n") == "OK\n"
    expect send("sensor", "REP {t} {t + 1000} 0.7\n") == "ERR overlap\n"
    expect send("sensor", "REP {t + 999} {t + 2000} 0.8\n") == "ERR overlap\n"
    expect send("sensor", "REP {t + 1000} {t + 2000} 0.8\n") == "OK\n"

    _ = sign_in("other", "SENSOR r2")
    expect send("other", "REP {t} {t + 1000} 0.7\n") == "OK\n"
  })
}

test "a wrong token, or another role's, closes the connection" {
  with_server(() => {
    for line in [
      "COACH guess",
      "COACH {token("tablet")}",
      "TABLET r1 {token("sensor")}",
      "SENSOR r1 {token("coach")}",
    ] {
      reply = write_bytes(line, "{line}\nFOLLOW ann reps\n", 1s)
      expect reply.bytes() == "ERR denied\n"
      expect reply.is_closed()
    }
  })
}

test "a sensor can't say who is lifting" {
  with_server(() => {
    t = open_rack("r1")
    expect send("r1 sensor", "STAY {t} {t} ann 100\n") == "ERR bad_line\n"
  })
}

test "a device with a wrong clock is told so" {
  with_server(() => {
    t = open_rack("r1")
    expect send("r1 sensor", "REP 1000 2000 0.8\n") == "ERR too_old\n"
    expect send("r1 tablet", "STAY {t} {t + 600_000} ann 100\n") == "ERR future\n"
  })
}

test "a line that isn't a command closes the connection" {
  with_server(() => {
    _ = sign_in("sensor", "SENSOR r1")
    _ = sign_in("wordy", "SENSOR r1")
    for (name, line) in [("new", "REP 1 2 3"), ("sensor", "REP"), ("wordy", "x".repeat(513)[..])] {
      reply = write_bytes(name, "{line}\nREP 1 2 3\n", 1s)
      expect reply.bytes() == "ERR bad_line\n"
      expect reply.is_closed()
    }
  })
}

test "a quiet client stays connected, and doesn't delay a shutdown" {
  with_server(() => {
    _ = sign_in("sensor", "SENSOR r1")
    wait(2m)
    since = checkpoint()
    send_sigterm()
    expect since.exit_codes() == [0]
    expect checkpoint().at - since.at < 1000
    expect receive("sensor") == "BYE shutdown\n"
  })
}

test "a set ends after the rest that was set, from the shortest to the longest" {
  rest = each(1s, 10m)
  with_server(() => {
    start(["--listen", "127.0.0.1:8090", "--rest", "{rest}"])
    t = open_rack("r1")
    open_coach("kim", ["FOLLOW ann sets"])
    report("r1", t, t + 1000, "ann 100")
    lift("r1", t, "0.5")
    wait(rest + 1500ms)
    expect receive("kim") == ""
    wait(500ms)
    expect receive("kim").starts_with("SET athlete=ann ")
  })
}

test "a rest that's out of range stops the broker from starting" {
  rest = each("0s", "999ms", "600001ms", "-1s", "soon")
  scenarios.run(main, autostart: false, settings: [tokens_setting()], () => {
    outcome = run_command("--listen 127.0.0.1:8090 --rest={rest}")
    expect outcome.exit_code == 2
    expect outcome.stderr.contains("--rest") and outcome.stdout == ""
  })
}

test "an unassigned repetition is logged once, even if no coach is listening" {
  with_server(() => {
    t = open_rack("r1")
    since = checkpoint()
    lift("r1", t, "0.5")
    wait(10s)
    expect since.log_lines().count(line => line.contains("unassigned on")) == 1
    expect since.was_logged("at {Moment.from_ms(t)}: nobody")
  })
}

test "no token is logged, whether it's right or wrong" {
  with_server(() => {
    since = checkpoint()
    _ = open_rack("r1")
    expect send("wrong role", "COACH {token("tablet")}\n") == "ERR denied\n"
    expect send("bad line", "COACH kim {token("coach")}\n") == "ERR bad_line\n"
    for role in ["sensor", "tablet", "coach"] { expect since.places_reached(token(role)) == [] }
  })
}

test "a rack that has used up its quota has room again two hours later" {
  with_server(() => {
    t = open_rack("r1")
    stays = List.filled_by(2000, n => "STAY {t + n} {t + n} ann 100\n")
    expect send("r1 tablet", stays.join("")) == "OK\n".repeat(2000)
    expect send("r1 tablet", "STAY {t} {t} bob 100\n") == "ERR full\n"

    move_clock(2h)
    wait(61s)
    later = t + 7_200_000
    report("r1", later, later, "bob 100")
  })
}
