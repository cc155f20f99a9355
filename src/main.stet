// TOKENS=sensor:…,tablet:…,coach:… follow-the-lifter --listen HOST:PORT [--rest 15s]
//
// A broker between rack sensors, rack tablets and coaches. README.md describes the protocol.
import cli
import net
import tasks
import server/config
import server/listener
import server/rate
import ./broker { Shared }
import ./talk

type Rest = Duration where 1s <= it <= 10m

data Options is cli.Cli {
  listen: net.Address,  // where sensors, tablets and coaches connect
  rest: Rest = 15s,     // the longest pause between two repetitions in a set
}

// The exit code is 2 for a bad setting, and 1 for any other failure.
fn main() {
  Options { listen: address, rest } = cli.read<Options>("follow-the-lifter")
  tokens = config.tokens_from_env("TOKENS")
  with Shared = broker.new(rest), rate.Rates = rate.Meter.new() {
    has_listened = listener.serve(
      address.host,
      address.port,
      talk.options,
      port => Console.line("listening on {address.line_with_port(port)}"),
      connection => talk.handle_connection(edit connection, tokens),
      talk.send_goodbye,
      background: () => _ = tasks.all(broker.keep_time, talk.close_on_shutdown),
    )
    if not has_listened { tasks.quit(1) }
  }
}
