// Fills the built server, which has little memory, with callers who are slow to read their replies.
// It has to refuse those that it has no room for, and serve all the rest.
import exec
import net
import settings
import tasks
import server/listener { Connection }

const sensor_count = 247

// The crowd grows until someone is refused, which has to happen between these sizes.
const min_crowd_size = 16
const max_crowd_size = 1000

// What each caller in the crowd sends before it reads. A hundred large replies are more than a
// socket holds, so the server is left holding the rest.
data Batch { command: Text, times: Size = 100 }

// Returns the lines that follow "OK n".
fn read_reply(edit gateway: Connection) -> List<Text> {
  status = gateway.read_line(100).utf8_lossy()
  count = status.strip_prefix("OK ")?.to_int() else panic("the reply was {status}")
  var lines = List<Text>()
  for _ in 0..count { lines.push(gateway.read_line(100_000).utf8_lossy()) }
  lines
}

fn ask(edit gateway: Connection, command: Str) -> List<Text> {
  gateway.send("{command}\n")
  read_reply(edit gateway)
}

type Caller { socket: net.Conn, gateway: Connection }

// Returns none if the server has no room.
fn join(port: net.Port) -> Caller? {
  socket = net.connect("127.0.0.1", port)
  var gateway = listener.wrap_outgoing(socket.id(), 60s)
  gateway.send("TIMEOUT 3600s\n")
  match gateway.read_line(100).utf8_lossy() {
    "OK 0" => Caller { socket, gateway }
    "ERR too_many_callers" => none
    else => panic("a new caller was neither served nor refused")
  }
}

fn gather_crowd(port: net.Port) -> List<Caller> {
  var crowd = List<Caller>()
  while join(port) is some(caller) {
    crowd.push(caller)
    if crowd.size > max_crowd_size { panic("nobody was refused") }
  }

  if crowd.size < min_crowd_size { panic("only {crowd.size} callers were let in") }
  crowd
}

// Everyone in the crowd asks, and reads nothing yet. That mustn't cost the driver its connection.
fn stall(edit driver: Connection, edit crowd: [Caller], batch: Batch) {
  for edit caller in crowd {
    caller.gateway.send("{batch.command}\n".repeat(batch.times))
    caller.gateway.flush()
  }

  _ = tasks.sleep(1s)
  if ask(edit driver, "SENSORS").size != sensor_count { panic("the driver got a wrong reply") }
}

fn expect_all_served(edit driver: Connection, edit crowd: [Caller], batch: Batch, line_count: Int) {
  stall(edit driver, edit crowd, batch)
  for edit caller in crowd {
    for _ in 0..batch.times {
      lines = read_reply(edit caller.gateway)
      if lines.size != line_count { panic("{batch.command} got {lines.size} lines") }
    }
  }
}

// Replaces the sensors with ones whose replies start this far apart. A reply takes over 8 ms.
fn space_replies(edit driver: Connection, gap_ms: Int) {
  for line in ask(edit driver, "SENSORS") { _ = ask(edit driver, "UNPLUG {line[..8]}") }
  for i in 0..sensor_count {
    _ = ask(edit driver, "PLUG {i.hex(8)} new 9600 {i * gap_ms}ms")
  }
}

// Orders the faults that take the most words to list.
fn order_most_faults(edit driver: Connection) {
  for line in ask(edit driver, "SENSORS") {
    _ = ask(edit driver, "FAULT {line[..8]} {"slow:3600s ".repeat(16)}repeat")
    _ = ask(edit driver, "DEAF {line[..8]} 255")
  }

  for _ in 0..16 { _ = ask(edit driver, "NOISE 3600s {"55".repeat(256)}") }
}

// Has the crowd ask for each kind of large reply.
fn try_large_replies(edit driver: Connection, edit crowd: [Caller]) {
  expect_all_served(edit driver, edit crowd, Batch { command: "SENSORS" }, sensor_count)

  order_most_faults(edit driver)
  expect_all_served(edit driver, edit crowd, Batch { command: "FAULTS" }, 2 * sensor_count + 16)
  _ = ask(edit driver, "NOISE none")

  space_replies(edit driver, gap_ms: 10)
  expect_all_served(edit driver, edit crowd, Batch { command: "SEARCH *" }, 1 + sensor_count)

  // These make one long burst, which takes the most work but has fewer bytes.
  space_replies(edit driver, gap_ms: 8)
  expect_all_served(edit driver, edit crowd, Batch { command: "SEARCH *", times: 2 }, 2)

  // There's no room for everyone's page at once, so those who don't read theirs may be turned away.
  for _ in 0..10_000 { _ = ask(edit driver, "SEND {"ff".repeat(254)}") }
  stall(edit driver, edit crowd, Batch { command: "TRACE" })
}

fn main() {
  program = Env.get("PROGRAM") else panic("PROGRAM isn't set")
  port = settings.port("PORT") else panic("PORT isn't set")
  command = exec.any_program(program, ["--listen", "127.0.0.1:{port}", "--sensors", "247"])
  memory = exec.EnvVar { name: "STET_MEMORY", value: "16M" }
  start = exec.Start { output: :pipe, error: :inherit, settings: [memory] }
  :started(server) = exec.start(command, start) else panic("the server didn't start")
  if Exec.stream(server, :output)?.next() is none { panic("the server didn't start") }

  var driver = join(port) else panic("the first caller was refused")
  var crowd = gather_crowd(port)
  try_large_replies(edit driver.gateway, edit crowd)

  if exec.stop(server, :term, 10s) is not :exited(0) { panic("the server didn't stop cleanly") }
}
