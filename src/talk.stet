// Handles one connection: it reads each line, has the broker act on it, and replies.
import net
import tasks
import server/auth_throttle
import server/config
import server/http
import server/listener { Connection, EndReason }
import ./broker
import ./delivery
import ./lifting { Name }
import ./lines
import ./outboxes
import ./requests

const max_line_size = 512

pub const options: listener.Options = listener.Options { shutdown_timeout: 4s, read_timeout: 60s }

// How long a shutdown goes on answering what devices have already sent.
const last_call = 250ms

pub fn handle_connection(edit connection: Connection, tokens: config.Tokens) {
  greeting = next_line(edit connection)
  (caller, token) = requests.parse_greeting(greeting) else return connection.send(lines.bad_line)
  match auth_throttle.verify_token_text(connection.socket, token, tokens) {
    :valid(role) if role == requests.role(caller) => {}
    :valid(_) | :invalid => return connection.send("ERR denied\n")
    :try_later => return connection.send("ERR try_later\n")
  }

  connection.send("OK {Clock.now().ms()}\n")

  // A rack may stand unused all night. TCP keepalive drops a client that's dead.
  connection.idle_timeout = forever
  match caller {
    :sensor(rack) => serve_sensor(edit connection, rack)
    :tablet(rack) => serve_tablet(edit connection, rack)
    :coach => serve_coach(edit connection)
  }
}

fn next_line(edit connection: Connection) -> Text {
  connection.mark_idle()
  connection.read_line(max_line_size).utf8_lossy()
}

// Once the broker is closing, nobody would hear of what a device sends. So it gets no reply, which
// tells it to send that again.
fn next_report(edit connection: Connection) -> Text {
  line = next_line(edit connection)
  delivery.make_way(() => connection.flush())
  if not broker.is_open() { end_for_shutdown(edit connection) }
  line
}

fn end_for_shutdown(edit connection: Connection) {
  connection.flush()
  connection.mark_idle()
  fail EndReason.draining
}

fn serve_sensor(edit connection: Connection, rack: Name) {
  while requests.parse_rep(next_report(edit connection)) is some(rep) {
    connection.send(lines.reply_to(() => broker.record_rep(rack, rep)))
  }

  connection.send(lines.bad_line)
}

fn serve_tablet(edit connection: Connection, rack: Name) {
  while requests.parse_stay(next_report(edit connection), rack) is some(stay) {
    connection.send(lines.reply_to(() => broker.record_stay(stay)))
  }

  connection.send(lines.bad_line)
}

fn serve_coach(edit connection: Connection) {
  coach = broker.join() else return connection.send(lines.no_room)
  signal = outboxes.output_signal(coach.id)
  loop {
    if not delivery.send_output(edit connection, coach.id) {
      return connection.send(lines.too_slow)
    }

    if broker.is_closed() { end_for_shutdown(edit connection) }

    // A coach is never marked idle, or a shutdown would close them before the last reports.
    if connection.wait_for_input_or(signal, forever, () => coach.has_news()) is not :input {
      continue
    }

    line = connection.read_line_or(max_line_size, signal, () => coach.has_news()) else continue
    text = line.utf8_lossy()
    delivery.make_way(() => _ = delivery.send_output(edit connection, coach.id))
    if requests.parse_correction(text) is some((rack, correction)) {
      coach.correct(rack, correction)
    } else {
      coach.apply(requests.parse_request(text) else return connection.send(lines.bad_line))
    }
  }
}

// The shutdown waits for this even if no client is left, since unassigned repetitions are logged.
pub fn close_on_shutdown() {
  http.finish_before_shutdown(() => {
    while not listener.is_draining() and tasks.sleep(100ms) is :woke {}
    _ = tasks.sleep(last_call)
    broker.close()
  })
}

pub fn send_goodbye(socket: net.Conn, reason: EndReason) {
  match reason {
    :full => _ = Net.write(socket, lines.no_room)
    :draining => _ = Net.write(socket, lines.shutdown)
    :too_long => _ = Net.write(socket, lines.bad_line)
    :idle | :stopped(_) | :closed | :aborted => {}
  }
}
