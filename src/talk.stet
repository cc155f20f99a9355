// Handles one connection: it reads each line, has the broker act on it, and replies.
import net
import server/auth_throttle
import server/config
import server/listener { Connection }
import ./broker
import ./coaches
import ./lifting { Name }
import ./lines
import ./requests

const max_line_size = 512

pub const options: listener.Options = listener.Options { shutdown_timeout: 4s, read_timeout: 60s }

pub fn handle_connection(edit connection: Connection, tokens: config.Tokens) {
  greeting = next_line(edit connection)
  (caller, token) = requests.parse_greeting(greeting) else return connection.send(lines.bad_line)
  match auth_throttle.verify_token_text(connection.socket, token, tokens) {
    :valid(role) if role == requests.role(caller) => {}
    :valid(_) | :invalid => return connection.send("ERR denied\n")
    :try_later => return connection.send("ERR try_later\n")
  }

  connection.send("OK {Clock.now().ms()}\n")

  // A rack may stand unused all night. TCP keepalive drops a client that's dead.
  connection.idle_timeout = forever
  match caller {
    :sensor(rack) => serve_sensor(edit connection, rack)
    :tablet(rack) => serve_tablet(edit connection, rack)
    :coach => serve_coach(edit connection)
  }
}

fn next_line(edit connection: Connection) -> Text {
  connection.mark_idle()
  connection.read_line(max_line_size).utf8_lossy()
}

fn serve_sensor(edit connection: Connection, rack: Name) {
  while requests.parse_rep(next_line(edit connection)) is some(rep) {
    connection.send(lines.reply_to(() => broker.record_rep(rack, rep)))
  }

  connection.send(lines.bad_line)
}

fn serve_tablet(edit connection: Connection, rack: Name) {
  while requests.parse_stay(next_line(edit connection), rack) is some(stay) {
    connection.send(lines.reply_to(() => broker.record_stay(stay)))
  }

  connection.send(lines.bad_line)
}

fn serve_coach(edit connection: Connection) {
  coach = broker.join() else return connection.send(lines.no_room)
  signal = coaches.output_signal(coach.id)
  loop {
    while coach.has_output() {
      connection.send(coach.take_output() else return connection.send(lines.too_slow))
    }

    connection.mark_idle()
    line = connection.read_line_or(max_line_size, signal, () => coach.has_output()) else continue
    request = requests.parse_request(line.utf8_lossy()) else return connection.send(lines.bad_line)
    coach.apply(request)
  }
}

pub fn send_goodbye(socket: net.Conn, reason: listener.EndReason) {
  match reason {
    :full => _ = Net.write(socket, lines.no_room)
    :draining => _ = Net.write(socket, lines.shutdown)
    :too_long => _ = Net.write(socket, lines.bad_line)
    :idle | :stopped(_) | :closed | :aborted => {}
  }
}
