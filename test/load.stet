// Runs the largest sizes that the limits allow, and many callers at once, on the built server.
import net
import tasks
import ./harness { Gateway }

const sensor_count = 247

fn labels(lines: [Text]) -> Text { lines.map(line => copy line.cut(' ').0).join(" ") }

// Every sensor's slow reply overlaps the next one's. The longest frame is sent into them, at the
// speed that turns them into the most bytes.
fn longest_burst(edit gateway: Gateway) {
  for i in 1..=sensor_count {
    _ = gateway.ask("PLUG {(0x5555_5500 + i).hex(8)} new 1200 {(i - 1) * 66}ms")
  }

  for command in ["SPEED 1200", "TIMEOUT 0s", "SEARCH *", "SPEED 115200"] {
    _ = gateway.ask(command)
  }

  heard = labels(gateway.ask("RAW {"55 ".repeat(256)}"))
  if heard != "CLASH" { panic("the longest burst was {heard}") }
}

fn full_trace(edit gateway: Gateway) {
  for _ in 0..10_000 { _ = gateway.ask("SEND {"55".repeat(254)}") }
  page = gateway.ask("TRACE")
  first_kept = 2 + sensor_count + 1
  if page.size != 1000 or not page[0].starts_with("{first_kept} ") { panic("wrong page") }
}

fn assign_own_sensor(port: net.Port, address: Int) {
  var gateway = harness.connect(port)
  serial = (0x5555_5500 + address).hex(8)
  for command in ["SPEED 1200", "TIMEOUT 3600s"] { _ = gateway.ask(command) }
  for _ in 0..20 {
    lines = gateway.ask("ASSIGN {serial} {address}")
    if not lines[3].ends_with("from={address} assigned={serial}") { panic("not assigned") }
  }
}

fn main() {
  harness.with_server(sensor_count: 0, port => {
    var gateway = harness.connect(port)
    longest_burst(edit gateway)
    full_trace(edit gateway)
    _ = tasks.map_index(sensor_count, i => assign_own_sensor(port, i + 1))
  })
}
