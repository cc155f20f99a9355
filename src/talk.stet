// Handles one connection: it reads each line, has the broker act on it, and replies.
import net
import server/listener { Connection }
import ./broker
import ./lifting { Name, Refusal }
import ./requests

const max_line_size = 512

// Sent for a line that isn't a command. The connection then closes, since the client may be
// speaking some other protocol.
const bad_line = "ERR bad_line\n"

pub const options: listener.Options = listener.Options { shutdown_timeout: 4s, read_timeout: 60s }

pub fn handle_connection(edit connection: Connection) {
  caller = requests.parse_caller(next_line(edit connection)) else return connection.send(bad_line)
  connection.send("OK {Clock.now().ms()}\n")

  // A rack may stand unused all night. TCP keepalive drops a client that's dead.
  connection.idle_timeout = forever
  match caller {
    :sensor(rack) => serve_sensor(edit connection, rack)
  }
}

fn next_line(edit connection: Connection) -> Text {
  connection.mark_idle()
  connection.read_line(max_line_size).utf8_lossy()
}

fn serve_sensor(edit connection: Connection, rack: Name) {
  while requests.parse_rep(next_line(edit connection)) is some(rep) {
    connection.send(reply_to(() => broker.record_rep(rack, rep)))
  }

  connection.send(bad_line)
}

fn reply_to(command: fn() fails Refusal) -> Text {
  command() catch refusal { return "ERR {refusal.name}\n" }
  "OK\n"
}

pub fn send_goodbye(socket: net.Conn, reason: listener.EndReason) {
  match reason {
    :full => _ = Net.write(socket, "BYE full\n")
    :draining => _ = Net.write(socket, "BYE shutdown\n")
    :too_long => _ = Net.write(socket, bad_line)
    :idle | :stopped(_) | :closed | :aborted => {}
  }
}
