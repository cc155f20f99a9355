// These tests run the real main on a simulated network and clock.
import server/scenarios { checkpoint, send_sigterm, wait, write_bytes }

with scenarios

fn with_server(scenario: fn()) {
  scenarios.run(main, settings: ["--listen", "127.0.0.1:8090"], scenario)
}

// Sends text on the named connection, which stays open, and returns what arrives straight away.
fn send(connection: Str, text: Str) -> Text {
  write_bytes(connection, text, 100ms).bytes().utf8_lossy()
}

fn receive(connection: Str) -> Text { send(connection, "") }

// Opens a connection, and returns the broker's time in milliseconds.
fn sign_in(connection: Str, line: Str) -> Int {
  send(connection, "{line}\n").trim().strip_prefix("OK ")?.to_int() else panic("not signed in")
}

test "a sensor may repeat a repetition, but not contradict it" {
  with_server(() => {
    t = sign_in("sensor", "SENSOR r1") - 60_000
    expect send("sensor", "REP {t} {t + 1000} 0.8\n") == "OK\n"
    expect send("sensor", "REP {t} {t + 1000} 0.8\n") == "OK\n"
    expect send("sensor", "REP {t} {t + 1000} 0.7\n") == "ERR overlap\n"
    expect send("sensor", "REP {t + 999} {t + 2000} 0.8\n") == "ERR overlap\n"
    expect send("sensor", "REP {t + 1000} {t + 2000} 0.8\n") == "OK\n"

    _ = sign_in("other", "SENSOR r2")
    expect send("other", "REP {t} {t + 1000} 0.7\n") == "OK\n"
  })
}

test "a line that isn't a command closes the connection" {
  with_server(() => {
    _ = sign_in("sensor", "SENSOR r1")
    _ = sign_in("wordy", "SENSOR r1")
    for (name, line) in [("new", "REP 1 2 3"), ("sensor", "REP"), ("wordy", "x".repeat(513)[..])] {
      reply = write_bytes(name, "{line}\nREP 1 2 3\n", 1s)
      expect reply.bytes() == "ERR bad_line\n"
      expect reply.is_closed()
    }
  })
}

test "a quiet client stays connected, and doesn't delay a shutdown" {
  with_server(() => {
    _ = sign_in("sensor", "SENSOR r1")
    wait(2m)
    since = checkpoint()
    send_sigterm()
    expect since.exit_codes() == [0]
    expect checkpoint().at - since.at < 1000
    expect receive("sensor") == "BYE shutdown\n"
  })
}
