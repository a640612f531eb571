// Handles one connection: it reads each line, runs it, and sends the reply.
import net
import tasks
import server/listener
import ./bus { Settings }
import ./gateway
import ./protocol { Command }
import ./report

const max_line_size = 1024

// Only a page of the trace can outgrow a connection's share. This is enough to build the largest.
const trace_page_memory = 2 << 20

pub const options: listener.Options = listener.Options {
  idle_timeout: 30m,  // A driver may be stopped in a debugger.
  read_timeout: 60s,
  shutdown_timeout: 4s,
  limits: tasks.Limits { cpu: :per_slice(10s), memory: 16 << 20 },

  // This decides how many callers are let in. One that's slow to read holds up to 64 KB of earlier
  // replies as well as its latest, and was measured at about 200 KB in all.
  memory_per_connection: 256 << 10,
}

pub fn handle_connection(edit connection: listener.Connection) {
  var settings = Settings {}
  loop {
    connection.mark_idle()  // A shutdown doesn't wait for a connection that is between requests.
    match protocol.parse(connection.read_line(max_line_size)) {
      :command(command) => {
        if command is :trace(_) { connection.reserve_memory(trace_page_memory) }
        connection.send(reply_to(command, edit settings))
      }
      :blank => {}
      :misused(verb) => connection.send("ERR usage {verb.usage}\n")
      // The client may be speaking some other protocol, so the connection is closed.
      :not_a_command => return connection.send("ERR unknown_command\n")
    }
  }
}

fn reply_to(command: Command, edit settings: Settings) -> Text {
  report.ok(gateway.run(command, edit settings)) catch rejection { "ERR {rejection.name}\n" }
}

pub fn send_goodbye(socket: net.Conn, reason: listener.EndReason) {
  match reason {
    :full => _ = Net.write(socket, "ERR too_many_callers\n")
    :too_long => _ = Net.write(socket, "ERR line_too_long\n")
    :draining | :idle | :stopped(_) | :closed | :aborted => {}
  }
}
