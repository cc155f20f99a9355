// Scenes of how an unassigned repetition is reported, and how that's withdrawn.
import server/scenarios { checkpoint, close, wait }
import ./steps { Session, ann, open_coach, seen_ann, unassigned, with_session }

with scenarios

const settled = "SETTLED rack=r1 start=12000 end=13000"

// Ann's stay has ended before the repetition. Each coach is named for what they ask for.
fn with_stray_rep(scenario: fn(Session)) {
  with_session(session => {
    open_coach("unassigned", ["UNASSIGNED on"])
    open_coach("unassigned+sets", ["UNASSIGNED on", "FOLLOW ann sets"])
    open_coach("unassigned+reps", ["UNASSIGNED on", "FOLLOW ann reps"])
    open_coach("sets", ["FOLLOW ann sets"])
    session.stay(0, 10_000)
    session.lift(12_000, 13_000, "0.8")
    scenario(session)
  })
}

test "a repetition after a tablet goes silent is unassigned, and not given to the last athlete" {
  with_session(session => {
    open_coach("kim", ["FOLLOW ann reps", "UNASSIGNED on"])
    session.stay(0, 10_000)
    close("r1 tablet")
    session.lift(11_000, 12_000, "0.5")
    expect session.heard("kim") == []
    wait(2500ms)
    expect session.heard("kim")
      == ["UNASSIGNED rack=r1 start=11000 end=12000 speed=0.500 reason=nobody {seen_ann}"]
  })
}

test "an unassigned repetition is logged once, even if no coach is listening" {
  with_session(session => {
    since = checkpoint()
    session.lift(0, 1000, "0.5")
    wait(10s)
    expect since.log_lines().count(line => line.contains("unassigned on")) == 1
    expect since.was_logged("at {Moment.from_ms(session.zero)}: nobody")
  })
}

test "an unassigned repetition is withdrawn when a stay or an assignment credits it" {
  with_stray_rep(session => {
    wait(2500ms)
    expect session.heard("unassigned") == [unassigned(12_000, "nobody")]
    for coach in ["unassigned+sets", "unassigned+reps"] {
      expect session.heard(coach) == [unassigned(12_000, "nobody {seen_ann}")]
    }

    session.stay(0, 14_000)
    for coach in ["unassigned", "unassigned+sets"] { expect session.heard(coach) == [settled] }
    expect session.heard("unassigned+reps")
      == ["REP {ann} start=12000 end=13000 speed=0.800 number=1"]

    (void, discarded) = ("VOID {ann} start=12000 end=13000", unassigned(12_000, "discarded"))
    expect session.discard("unassigned+reps", 12_000, 13_000) == ["OK 1", void, discarded]
    expect session.heard("unassigned") == [discarded]
    expect session.heard("unassigned+sets") == [void, discarded]

    expect session.assign("unassigned+reps", 12_000, 13_000, "bob 100") == ["OK 1", settled]
    for coach in ["unassigned", "unassigned+sets"] { expect session.heard(coach) == [settled] }
    expect session.assign("unassigned+reps", 12_000, 13_000, "cat 100") == ["OK 1"]
    wait(18s)
    for coach in ["unassigned", "unassigned+sets", "unassigned+reps"] {
      expect session.heard(coach) == []
    }

    expect session.heard("sets") == [void]
  })
}

test "a repetition that's credited before it's reported brings nothing to withdraw" {
  is_assigned = each(false, true)
  with_stray_rep(session => {
    wait(500ms)
    if is_assigned {
      expect session.assign("unassigned", 12_000, 13_000, "ann 100") == ["OK 1"]
    } else {
      session.stay(0, 14_000)
    }

    wait(18s)
    expect session.heard("unassigned") == []
    expect session.heard("unassigned+sets").map(line => copy line.cut(' ').0) == ["SET"]
    expect session.heard("unassigned+reps")
      == ["REP {ann} start=12000 end=13000 speed=0.800 number=1"]
  })
}

test "a withdrawal comes where the repetition's own line would have, and isn't logged" {
  with_stray_rep(session => {
    session.lift(8000, 9000, "1")
    wait(2500ms)
    open_coach("unassigned+sets+drop", ["UNASSIGNED on", "FOLLOW ann sets drop=20%"])
    since = checkpoint()
    expect session.assign("unassigned+sets+drop", 12_000, 13_000, "ann 100") == [
      "OK 1",
      "VOID {ann} start=8000 end=9000",
      settled,
      "DROP {ann} start=12000 end=13000 speed=0.800 best=1.000 percent=20",
      "SET {ann} start=8000 end=13000 reps=2 best=1.000 mean=0.900 last=0.800 revised=false turn=0",
    ]
    expect since.log_lines().size == 1
  })
}

test "a stay that closes the last gap settles a repetition" {
  with_session(session => {
    open_coach("unassigned", ["UNASSIGNED on"])
    session.stay(0, 1500)
    session.stay(1501, 9000)
    expect session.lift_and_listen("unassigned", 1000) == [unassigned(1000, "partial")]
    session.stay(0, 1501)
    expect session.heard("unassigned") == ["SETTLED rack=r1 start=1000 end=2000"]
  })
}
