// Scenes of who is named as last seen, when a repetition is unassigned.
import server/scenarios { checkpoint, send_sigterm, wait }
import ./steps { Session, ann, open_coach, open_rack, seen_ann, unassigned, with_session }

with scenarios

fn with_squad_coach(scenario: fn(Session)) {
  with_session(session => {
    open_coach("squad", ["FOLLOW ann reps sets", "FOLLOW bob reps sets", "UNASSIGNED on"])
    scenario(session)
  })
}

test "a hint says who was last seen, and credits nobody until a coach assigns the repetition" {
  with_squad_coach(session => {
    session.stay(0, 10_000)
    session.lift(12_000, 13_000, "0.8")
    wait(20s)
    expect session.heard("squad") == [
      "UNASSIGNED rack=r1 start=12000 end=13000 speed=0.800 reason=nobody seen=ann seen_load=100.00",
    ]
    expect session.assign("squad", 12_000, 13_000, "ann 100") == [
      "OK 1",
      "REP {ann} start=12000 end=13000 speed=0.800 number=1",
      "SET {ann} start=12000 end=13000 reps=1 best=0.800 mean=0.800 last=0.800 revised=false turn=12000",
    ]
  })
}

test "a hint names an athlete only to the coaches who follow them when it's sent" {
  with_squad_coach(session => {
    open_coach("stranger", ["UNASSIGNED on"])
    open_coach("only bob", ["FOLLOW bob reps", "UNASSIGNED on"])
    for coach in ["joining", "leaving"] { open_coach(coach, ["UNASSIGNED on"]) }
    open_coach("uninterested", ["FOLLOW ann reps sets"])
    expect session.ask("leaving", "FOLLOW ann sets") == ["OK"]
    session.stay(0, 4000, "bob 140")
    session.stay(5000, 10_000)
    session.lift(12_000, 13_000, "0.8")
    expect session.ask("joining", "FOLLOW ann drop=20%") == ["OK"]
    expect session.ask("leaving", "UNFOLLOW ann") == ["OK"]
    wait(2500ms)
    for coach in ["squad", "joining"] {
      expect session.heard(coach) == [unassigned(12_000, "nobody {seen_ann}")]
    }

    for coach in ["stranger", "only bob", "leaving"] {
      expect session.heard(coach) == [unassigned(12_000, "nobody")]
    }

    expect session.heard("uninterested") == []
  })
}

test "a repetition that outlasts a stay has the hint of whoever was there as it began" {
  with_squad_coach(session => {
    session.stay(0, 20_000)
    session.stay(20_000, 30_000, "bob 142.5")
    expect session.lift_and_listen("squad", 19_500) == [unassigned(19_500, "partial {seen_ann}")]
    expect session.lift_and_listen("squad", 29_500)
      == [unassigned(29_500, "partial seen=bob seen_load=142.50")]
  })
}

test "a step-in on another rack, or after the repetition began, gives no hint" {
  with_squad_coach(session => {
    open_rack("r2")
    session.stay(0, 10_000, rack: "r2")
    session.stay(1500, 9000, "bob 100")
    expect session.lift_and_listen("squad", 1000) == [unassigned(1000, "partial")]
  })
}

test "a step-in gives a hint for exactly ten minutes" {
  with_squad_coach(session => {
    session.stay(0, 10_000)
    expect session.lift_and_listen("squad", 600_000) == [unassigned(600_000, "nobody {seen_ann}")]
  })

  with_squad_coach(session => {
    session.stay(0, 10_000)
    session.lift(600_001, 601_000, "0.8")
    wait(2500ms)
    expect session.heard("squad")
      == ["UNASSIGNED rack=r1 start=600001 end=601000 speed=0.800 reason=nobody"]
  })
}

test "a contested repetition has a hint only if one athlete stepped in last" {
  (from, ending) = each((0, "contested"), (5000, "contested seen=bob seen_load=100.00"))
  with_squad_coach(session => {
    session.stay(0, 30_000)
    session.stay(from, 30_000, "bob 100")
    expect session.lift_and_listen("squad", 5000) == [unassigned(5000, ending)]
  })
}

test "a hint goes by the stays that came before its line, and a later one sends nothing" {
  with_squad_coach(session => {
    session.lift(12_000, 13_000, "0.8")
    wait(500ms)
    session.stay(0, 10_000)
    wait(2s)
    expect session.heard("squad") == [unassigned(12_000, "nobody {seen_ann}")]
    session.stay(11_000, 11_500, "bob 100")
    wait(20s)
    expect session.heard("squad") == []
  })
}

test "an assignment isn't a step-in, and a discarded repetition has no hint" {
  with_squad_coach(session => {
    session.stay(0, 10_000)
    expect session.assign("squad", 11_000, 11_500, "bob 140") == ["OK 0"]
    expect session.lift_and_listen("squad", 12_000) == [unassigned(12_000, "nobody {seen_ann}")]
    expect session.discard("squad", 12_000, 13_000) == ["OK 1", unassigned(12_000, "discarded")]
  })
}

test "a shutdown's last reports have hints, and the log has none" {
  with_squad_coach(session => {
    since = checkpoint()
    session.stay(0, 10_000)
    session.lift(12_000, 13_000, "0.8")
    send_sigterm()
    expect session.heard("squad") == [unassigned(12_000, "nobody {seen_ann}"), "BYE shutdown"]
    logged = "unassigned on r1 at {Moment.from_ms(session.zero + 12_000)}: nobody"
    expect since.log_lines().count(line => line.ends_with(logged)) == 1
  })
}
