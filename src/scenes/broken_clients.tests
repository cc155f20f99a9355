// Scenes in which one client is slow or broken, and the rest of the gym has to carry on.
import fake_net
import tasks
import server/scenarios { close, wait, write_bytes, write_bytes_until }
import ./steps {
  ann, begin_session, now, open_coach, open_rack, receive, send, sign_in, token, with_server,
  with_session,
}

with scenarios

// Checks that a new athlete's repetition, on a rack of that name, reaches a coach straight away.
fn expect_service(athlete: Str) {
  open_coach(athlete, ["FOLLOW {athlete} reps"])
  session = begin_session(athlete)
  session.stay(now - 1000, now, "{athlete} 100", rack: athlete)
  session.lift(now - 1000, now, "0.5", rack: athlete)
  who = "athlete={athlete} rack={athlete} load=100.00"
  expect session.heard(athlete) == ["REP {who} start={now - 1000} end={now} speed=0.500 number=1"]
}

table Client | greeting: Str | command: Str       | reply: Str {
  sensor     | "SENSOR r1"   | "REP 1 2 1\n"      | "ERR too_old\n"
  tablet     | "TABLET r1"   | "STAY 1 2 ann 1\n" | "ERR too_old\n"
  coach      | "COACH"       | "UNFOLLOW a\n"     | "OK\n"
}

// Sends commands and reads nothing. Their replies are more than the 64 KB that a scene buffers.
fn Client.flood(self) -> Int {
  sign_in("stuck", @greeting)
  count = 70_000 / @reply.size
  expect write_bytes("stuck", @command.repeat(count), 0s).bytes().is_empty()
  count
}

test "a client that stops reading delays nobody, and misses nothing if it reads within a minute" {
  client = each(Client.all)
  with_server(() => {
    count = client.flood()
    expect_service("bob")
    wait(55s)
    expect_service("cal")
    expect receive("stuck") == client.reply.repeat(count)
    expect send("stuck", client.command) == client.reply
  })
}

test "a client whose output is stuck for a minute is dropped without a word" {
  client = each(Client.all)
  with_server(() => {
    _ = client.flood()
    wait(65s)
    last = write_bytes("stuck", "", 1s)
    expect last.is_closed()
    expect not last.bytes().contains("BYE")
    expect_service("bob")
  })
}

test "a client that stops in mid-line delays nobody, and can finish the line within a minute" {
  client = each(Client.all)
  with_server(() => {
    sign_in("stuck", client.greeting)
    expect send("stuck", client.command.first_bytes(5)) == ""
    expect_service("bob")
    wait(55s)
    expect send("stuck", client.command[5..]) == client.reply
  })
}

test "a client that stops in mid-line for a minute is dropped" {
  client = each(Client.all)
  with_server(() => {
    sign_in("stuck", client.greeting)
    expect send("stuck", client.command.first_bytes(5)) == ""
    wait(65s)
    last = write_bytes("stuck", "", 1s)
    expect last.is_closed() and last.bytes().is_empty()
    expect_service("bob")
  })
}

test "a coach who stops in mid-line still hears of their athletes" {
  with_session(session => {
    open_coach("kim", ["FOLLOW ann reps"])
    expect send("kim", "UNFOLLOW an") == ""
    session.stay(0, 1000)
    session.lift(0, 1000, "0.5")
    expect session.heard("kim") == ["REP {ann} start=0 end=1000 speed=0.500 number=1"]
    expect send("kim", "n\n") == "OK\n"
  })
}

test "a coach who stops reading doesn't keep the lines from another who follows the same athlete" {
  with_session(session => {
    for coach in ["stuck", "kim"] { open_coach(coach, ["FOLLOW ann reps"]) }
    session.stay(0, 10_000)

    // These make more lines than a scene's connection buffers.
    reps = List.filled_by(800, n => "REP {session.span(10 * n, 10 * n + 5)} 1\n")
    expect send("r1 sensor", reps.join("")) == "OK\n".repeat(800)
    heard = receive("kim")
    expect heard.lines().size == 800 and heard.size > 70_000
    expect receive("stuck") == heard
  })
}

// Each coach has to go on sending while their own corrections wait for the others' lines.
test "coaches who correct at once each get the whole burst, while one who is stuck is cut off" {
  set_time_limit(120s)
  with_session(session => {
    reps = List.filled_by(1000, n => "REP {session.span(10 * n, 10 * n + 5)} 1\n")
    expect send("r1 sensor", reps.join("")) == "OK\n".repeat(1000)
    for coach in ["0", "1", "2", "stuck"] { open_coach(coach, ["FOLLOW ann reps"]) }

    heard = tasks.map_index(3, seat => {
      corrections =
        List.filled_by(10, n => "ASSIGN r1 {session.span(0, 10_000)} ann {10 * seat + n}\n")
      reply = write_bytes_until("{seat}", corrections.join(""), 5s, _ => false)
      lines = reply.bytes().utf8_lossy().lines().map(line => copy line)
      expect lines.count(line => line == "OK 1000") == 10 and not reply.is_closed()
      lines.filter(line => line != "OK 1000")
    })

    expect heard[0].size == 30 * 1001 - 1 and heard.all(lines => lines == heard[0])
    last = write_bytes_until("stuck", "", 5s, _ => false).bytes().utf8_lossy()
    kept = last.lines().size - 1
    expect kept >= 20_000 and last == heard[0][..kept].join("\n") + "\nBYE too_slow\n"
  })
}

test "a coach who hangs up, sends a bad line or gets stuck gives up their place" {
  ending = each("hangs up", "bad line", "stuck")
  with_server(() => {
    for n in 0..499 { sign_in("coach {n}", "COACH") }
    if ending == "stuck" { _ = Client.coach.flood() } else { sign_in("last", "COACH") }
    expect send("extra", "COACH {token("coach")}\n").ends_with("\nBYE full\n")
    match ending {
      "hangs up" => close("last")
      "bad line" => expect send("last", "HELLO\n") == "ERR bad_line\n"
      else => {}
    }

    wait(if ending == "stuck" { 65s } else { 1s })
    expect_service("bob")
  })
}

// Each of these would be a valid command, but with the wrong speed or the wrong load.
test "a line that's cut off by a lost connection isn't carried out" {
  with_session(session => {
    open_coach("kim", ["FOLLOW ann reps"])
    expect send("r1 sensor", "REP {session.span(0, 1000)} 0.5") == ""
    expect send("r1 tablet", "STAY {session.span(0, 1000)} ann 10") == ""
    close("r1 sensor")
    close("r1 tablet")

    open_rack("r1")
    session.lift(0, 1000, "0.55")
    session.stay(0, 1000)
    expect session.heard("kim") == ["REP {ann} start=0 end=1000 speed=0.550 number=1"]
  })
}

test "a bad line closes its connection, whatever the role, and what follows it is ignored" {
  client = each(Client.all)
  with_server(() => {
    sign_in("broken", client.greeting)
    reply = write_bytes("broken", "{client.command}HELLO\n{client.command}", 1s)
    expect reply.bytes() == "{client.reply}ERR bad_line\n"
    expect reply.is_closed()
    expect_service("bob")
  })
}

test "a tablet that begins a turn with every report doesn't lock its athlete out of other racks" {
  with_session(session => {
    stays = List.filled_by(2001, n => "STAY {session.span(200 * n, 200 * n)} ann 100\n")
    expect send("r1 tablet", stays.join("")) == "OK\n".repeat(2000) + "ERR full\n"
    expect_service("ann")
  })
}

// A scene's own connections are local, and so aren't limited. This one is from a public address.
fn greet_from_outside(line: Str) -> Text {
  fake_net.at("8.8.8.8")
  :ok(socket) = Net.connect("127.0.0.1", scenarios.port) else panic("the broker is listening")
  expect Net.write(socket, "{line}\n") is :sent
  var reply = List<u8>()
  _ = Net.read(socket, edit reply, 100)
  reply.utf8_lossy()
}

test "an address that keeps guessing is told to try later, but a right token still gets in" {
  with_server(() => {
    for _ in 0..30 { expect greet_from_outside("COACH guess") == "ERR denied\n" }
    expect greet_from_outside("COACH guess") == "ERR try_later\n"
    expect greet_from_outside("COACH {token("coach")}").starts_with("OK ")
    expect send("local", "COACH guess\n") == "ERR denied\n"
    wait(2s)
    expect greet_from_outside("COACH guess") == "ERR denied\n"
  })
}
