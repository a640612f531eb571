// What the scripts share: starting and stopping the built server, and calling it.
import exec
import net
import settings
import server/listener { Connection }

const max_line_size = 100_000  // The longest burst's line fits in this.

// Starts the server with this many sensors, runs the script, and expects a clean shutdown.
pub fn with_server<E>(
  sensor_count: Int,
  script: fn(net.Port) fails E,
  environment: [exec.EnvVar] = [],
) {
  program = Env.get("PROGRAM") else panic("PROGRAM isn't set")
  port = settings.port("PORT") else panic("PORT isn't set")
  arguments = ["--listen", "127.0.0.1:{port}", "--sensors", "{sensor_count}"]
  start = exec.Start { output: :pipe, error: :inherit, settings: environment }
  :started(server) =
    exec.start(exec.any_program(program, arguments), start) else panic("the server didn't start")

  // It prints a line once it's listening.
  if Exec.stream(server, :output)?.next() is none { panic("the server didn't start") }
  script(port)
  if exec.stop(server, :term, 10s) is not :exited(0) { panic("the server didn't stop cleanly") }
}

// One caller's connection to the server.
pub type Gateway { socket: net.Conn, connection: Connection }

pub fn connect(port: net.Port, timeout: Duration = 60s) -> Gateway {
  socket = net.connect("127.0.0.1", port)
  Gateway { connection: listener.wrap_outgoing(socket.id(), timeout), socket }
}

// Sends a command, and returns the lines that follow "OK n". Any other reply fails the script.
pub fn Gateway.ask(edit self, command: Str) -> List<Text> {
  @send("{command}\n")
  @read_reply(command)
}

pub fn Gateway.send(edit self, text: Str) {
  @connection.send(text)
  @connection.flush()
}

pub fn Gateway.read_reply(edit self, command: Str) -> List<Text> {
  status = @read_line()
  count = status.strip_prefix("OK ")?.to_int() else panic("{command}: {status}")
  var lines = List<Text>()
  for _ in 0..count { lines.push(@read_line()) }
  lines
}

pub fn Gateway.read_line(edit self) -> Text { @connection.read_line(max_line_size).utf8_lossy() }

// Closes the sending side, and returns all that the server says before it closes its own.
pub fn Gateway.hang_up(edit self) -> Text {
  Net.shutdown(@socket)
  var said = ""
  loop {
    bytes = @connection.read_some(max_line_size) catch :closed { return said }
    said.add(bytes.utf8_lossy())
  }
}
