// Fills the built server, which has little memory, with callers who are slow to read their replies.
// It has to refuse those that it has no room for, and serve all the rest.
import exec
import net
import tasks
import ./harness { Gateway }

const sensor_count = 247

// The crowd grows until someone is refused, which has to happen between these sizes.
const min_crowd_size = 16
const max_crowd_size = 1000

// What each caller in the crowd sends before it reads. A hundred large replies are more than a
// socket holds, so the server is left holding the rest.
data Batch { command: Text, times: Size = 100 }

// Returns none if the server has no room.
fn join(port: net.Port) -> Gateway? {
  var gateway = harness.connect(port)
  gateway.send("TIMEOUT 3600s\n")
  match gateway.read_line() {
    "OK 0" => gateway
    "ERR too_many_callers" => none
    else => panic("a new caller was neither served nor refused")
  }
}

fn gather_crowd(port: net.Port) -> List<Gateway> {
  var crowd = List<Gateway>()
  while join(port) is some(caller) {
    crowd.push(caller)
    if crowd.size > max_crowd_size { panic("nobody was refused") }
  }

  if crowd.size < min_crowd_size { panic("only {crowd.size} callers were let in") }
  crowd
}

// Everyone in the crowd asks, and reads nothing yet. That mustn't cost the driver its connection.
fn stall(edit driver: Gateway, edit crowd: [Gateway], batch: Batch) {
  for edit caller in crowd { caller.send("{batch.command}\n".repeat(batch.times)) }
  _ = tasks.sleep(1s)
  if driver.ask("SENSORS").size != sensor_count { panic("the driver got a wrong reply") }
}

fn expect_all_served(edit driver: Gateway, edit crowd: [Gateway], batch: Batch, line_count: Int) {
  stall(edit driver, edit crowd, batch)
  for edit caller in crowd {
    for _ in 0..batch.times {
      lines = caller.read_reply(batch.command)
      if lines.size != line_count { panic("{batch.command} got {lines.size} lines") }
    }
  }
}

// Replaces the sensors with ones whose replies start this far apart. A reply takes over 8 ms.
fn space_replies(edit driver: Gateway, gap_ms: Int) {
  for line in driver.ask("SENSORS") { _ = driver.ask("UNPLUG {line[..8]}") }
  for i in 0..sensor_count { _ = driver.ask("PLUG {i.hex(8)} new 9600 {i * gap_ms}ms") }
}

// Orders the faults that take the most words to list.
fn order_most_faults(edit driver: Gateway) {
  for line in driver.ask("SENSORS") {
    _ = driver.ask("FAULT {line[..8]} {"slow:3600s ".repeat(16)}repeat")
    _ = driver.ask("DEAF {line[..8]} 255")
  }

  for _ in 0..16 { _ = driver.ask("NOISE 3600s {"55".repeat(256)}") }
}

// Has the crowd ask for each kind of large reply.
fn try_large_replies(edit driver: Gateway, edit crowd: [Gateway]) {
  expect_all_served(edit driver, edit crowd, Batch { command: "SENSORS" }, sensor_count)

  order_most_faults(edit driver)
  expect_all_served(edit driver, edit crowd, Batch { command: "FAULTS" }, 2 * sensor_count + 16)
  _ = driver.ask("NOISE none")

  space_replies(edit driver, gap_ms: 10)
  expect_all_served(edit driver, edit crowd, Batch { command: "SEARCH *" }, 1 + sensor_count)

  // These make one long burst, which takes the most work but has fewer bytes.
  space_replies(edit driver, gap_ms: 8)
  expect_all_served(edit driver, edit crowd, Batch { command: "SEARCH *", times: 2 }, 2)

  // There's no room for everyone's page at once, so those who don't read theirs may be turned away.
  for _ in 0..10_000 { _ = driver.ask("SEND {"ff".repeat(254)}") }
  stall(edit driver, edit crowd, Batch { command: "TRACE" })
}

fn main() {
  little_memory = exec.EnvVar { name: "STET_MEMORY", value: "16M" }
  harness.with_server(sensor_count, environment: [little_memory], port => {
    var driver = join(port) else panic("the first caller was refused")
    var crowd = gather_crowd(port)
    try_large_replies(edit driver, edit crowd)
  })
}
