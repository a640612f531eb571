// sensor-bus --listen HOST:PORT [--sensors N] [--seed N]
//
// A gateway to simulated sensors on one wire. README.md describes its protocol.

// A panic resets a caller's connection, so no sum may overflow, however far the clock has run.
must only panic explicitly

import cli
import net
import shared_state { SharedState }
import tasks
import server/listener
import ./gateway { Gateway, Shared }
import ./stock
import ./talk

data Options is cli.Cli {
  listen: net.Address,        // where callers connect
  sensors: stock.Count = 36,  // how many sensors to start with
  seed: Int = 1,              // which made-up string they are
}

// The exit code is 2 for a bad option, and 1 for any other failure.
fn main() {
  Options { listen: address, sensors, seed } = cli.read<Options>("sensor-bus")
  serve(address, gateway.new(stock.build(sensors, seed)))
}

fn serve(address: net.Address, take state: SharedState<Gateway>) {
  with Shared = take state {
    has_listened = listener.serve(
      address.host,
      address.port,
      talk.options,
      port => Console.line("listening on {address.line_with_port(port)}"),
      connection => talk.handle_connection(edit connection),
      talk.send_goodbye,
    )
    if not has_listened { tasks.quit(1) }
  }
}
