// Scenes of starting the broker, signing in, and what each role may say. The rest are in scenes/.
import server/scenarios { checkpoint, run_command, write_bytes }
import ./scenes/steps {
  open_coach, open_rack, send, sign_in, token, tokens_setting, unassigned, with_server,
  with_session,
}

with scenarios

test "a wrong token, or another role's, closes the connection" {
  with_server(() => {
    for line in [
      "COACH guess",
      "COACH {token("tablet")}",
      "TABLET r1 {token("sensor")}",
      "SENSOR r1 {token("coach")}",
    ] {
      reply = write_bytes(line, "{line}\nFOLLOW ann reps\n", 1s)
      expect reply.bytes() == "ERR denied\n"
      expect reply.is_closed()
    }
  })
}

test "a sensor can't say who is lifting" {
  with_session(session => {
    expect session.ask("r1 sensor", "STAY {session.span(0, 0)} ann 100") == ["ERR bad_line"]
  })
}

test "another role's command closes the connection, and has no effect" {
  with_session(session => {
    open_coach("kim", ["FOLLOW ann reps", "UNASSIGNED on"])
    cases: List<(Text, Text)> = [
      ("TABLET r1", "REP {session.span(1000, 2000)} 0.8"),
      ("COACH", "REP {session.span(1000, 2000)} 0.8"),
      ("COACH", "STAY {session.span(0, 9000)} ann 100"),
      ("SENSOR r1", "FOLLOW ann reps"),
    ]
    for n, (greeting, command) in cases {
      sign_in("client {n}", greeting)
      reply = write_bytes("client {n}", "{command}\n", 1s)
      expect reply.bytes() == "ERR bad_line\n"
      expect reply.is_closed()
    }

    expect session.lift_and_listen("kim", 4000) == [unassigned(4000, "nobody")]
  })
}

test "a line may have 512 bytes, not counting its ending" {
  ending = each("\n", "\r\n")
  with_server(() => {
    open_coach("kim", [])
    expect send("kim", "UNFOLLOW ann".pad_end(512) + ending) == "OK\n"
    expect send("kim", "UNFOLLOW ann".pad_end(513) + ending) == "ERR bad_line\n"
  })
}

test "a line that isn't a command closes the connection" {
  with_server(() => {
    sign_in("sensor", "SENSOR r1")
    sign_in("wordy", "SENSOR r1")
    for (name, line) in [("new", "REP 1 2 3"), ("sensor", "REP"), ("wordy", "x".repeat(513)[..])] {
      reply = write_bytes(name, "{line}\nREP 1 2 3\n", 1s)
      expect reply.bytes() == "ERR bad_line\n"
      expect reply.is_closed()
    }
  })
}

test "a rest that's out of range stops the broker from starting" {
  rest = each("0s", "999ms", "600001ms", "-1s", "soon")
  scenarios.run(main, autostart: false, settings: [tokens_setting()], () => {
    outcome = run_command("--listen 127.0.0.1:8090 --rest={rest}")
    expect outcome.exit_code == 2
    expect outcome.stderr.contains("--rest") and outcome.stdout == ""
  })
}

test "no token is logged, whether it's right or wrong" {
  with_server(() => {
    since = checkpoint()
    open_rack("r1")
    expect send("wrong role", "COACH {token("tablet")}\n") == "ERR denied\n"
    expect send("bad line", "COACH kim {token("coach")}\n") == "ERR bad_line\n"
    for role in ["sensor", "tablet", "coach"] { expect since.places_reached(token(role)) == [] }
  })
}
