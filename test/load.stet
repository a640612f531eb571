// Runs the largest sizes that the limits allow, and many callers at once, on the built server.
import exec
import net
import settings
import tasks
import server/listener { Connection }

const sensor_count = 247

// Returns the lines that follow "OK n".
fn ask(edit gateway: Connection, command: Str) -> List<Text> {
  gateway.send("{command}\n")
  status = gateway.read_line(100).utf8_lossy()
  count = status.strip_prefix("OK ")?.to_int() else panic("{command}: {status}")
  var lines = List<Text>()
  for _ in 0..count { lines.push(gateway.read_line(100_000).utf8_lossy()) }
  lines
}

fn labels(lines: [Text]) -> Text { lines.map(line => copy line.cut(' ').0).join(" ") }

// Every sensor's slow reply overlaps the next one's. The longest frame is sent into them, at the
// speed that turns them into the most bytes.
fn longest_burst(edit gateway: Connection) {
  for i in 1..=sensor_count {
    _ = ask(edit gateway, "PLUG {(0x5555_5500 + i).hex(8)} new 1200 {(i - 1) * 66}ms")
  }

  for command in ["SPEED 1200", "TIMEOUT 0s", "SEARCH *", "SPEED 115200"] {
    _ = ask(edit gateway, command)
  }

  heard = labels(ask(edit gateway, "RAW {"55 ".repeat(256)}"))
  if heard != "CLASH" { panic("the longest burst was {heard}") }
}

fn full_trace(edit gateway: Connection) {
  for _ in 0..10_000 { _ = ask(edit gateway, "SEND {"55".repeat(254)}") }
  page = ask(edit gateway, "TRACE")
  first_kept = 2 + sensor_count + 1
  if page.size != 1000 or not page[0].starts_with("{first_kept} ") { panic("wrong page") }
}

fn assign_own_sensor(port: net.Port, address: Int) {
  socket = net.connect("127.0.0.1", port)
  var gateway = listener.wrap_outgoing(socket.id(), 60s)
  serial = (0x5555_5500 + address).hex(8)
  for command in ["SPEED 1200", "TIMEOUT 3600s"] { _ = ask(edit gateway, command) }
  for _ in 0..20 {
    lines = ask(edit gateway, "ASSIGN {serial} {address}")
    if not lines[3].ends_with("from={address} assigned={serial}") { panic("not assigned") }
  }
}

fn main() {
  program = Env.get("PROGRAM") else panic("PROGRAM isn't set")
  port = settings.port("PORT") else panic("PORT isn't set")
  command = exec.any_program(program, ["--listen", "127.0.0.1:{port}", "--sensors", "0"])
  :started(server) = exec.start(command, exec.Start { output: :pipe, error: :inherit })
    else panic("the server didn't start")
  if Exec.stream(server, :output)?.next() is none { panic("the server didn't start") }

  socket = net.connect("127.0.0.1", port)
  var gateway = listener.wrap_outgoing(socket.id(), 60s)
  longest_burst(edit gateway)
  full_trace(edit gateway)
  _ = tasks.map_index(sensor_count, i => assign_own_sensor(port, i + 1))

  if exec.stop(server, :term, 10s) is not :exited(0) { panic("the server didn't stop cleanly") }
}
