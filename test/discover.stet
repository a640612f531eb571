// A whole driver, run against the built server. It finds every newcomer by narrowing serial
// numbers, gives each an address, and then checks its work against SENSORS.
import ./harness { Gateway }

const sensor_count = 247

// The stock sensors have these speeds, reply within 400 ms, and are awake for at least one whole
// second in every five. So a dozen tries, half a second apart, reach each of them.
const bauds = [2400, 9600, 19_200, 115_200]
const timeout = "500ms"
const tries_per_cycle = 12

// Collects the serial numbers of the newcomers under this prefix. Silence only counts once it has
// lasted for a whole sleep cycle.
fn narrow(edit gateway: Gateway, edit found: Set<Text>, prefix: Int, bits: Int) {
  for _ in 0..tries_per_cycle {
    for line in gateway.ask("SEARCH {prefix.hex(8)}/{bits}") {
      if line.cut_text("serial=").1 is some(serial) { found.add(serial) }
      if line.starts_with("GARBLED") {
        if bits == 32 { panic("a whole serial number drew a collision") }
        narrow(edit gateway, edit found, prefix, bits + 1)
        return narrow(edit gateway, edit found, prefix | (1 << (31 - bits)), bits + 1)
      }
    }
  }
}

// It takes two frames, and the sensor has to be awake for both.
fn assign(edit gateway: Gateway, serial: Str, address: Int) {
  for _ in 0..100 {
    lines = gateway.ask("ASSIGN {serial} {address}")
    if lines.any(line => line.ends_with("from={address} assigned={serial}")) { return }
    _ = gateway.ask("LISTEN 300ms")  // so as not to keep in step with its sleep
  }

  panic("{serial} never took its address")
}

fn address_all_newcomers(edit gateway: Gateway) {
  var next_address = sensor_count.ceil_div(3) + 1  // Every third sensor comes with one.
  _ = gateway.ask("TIMEOUT {timeout}")
  for baud in bauds {
    _ = gateway.ask("SPEED {baud}")
    var found = Set<Text>()
    narrow(edit gateway, edit found, 0, 0)
    for serial in found {
      assign(edit gateway, serial, next_address)
      next_address += 1
    }
  }
}

fn main() {
  harness.with_server(sensor_count, port => {
    var gateway = harness.connect(port, timeout: 30s)
    address_all_newcomers(edit gateway)

    addresses = gateway.ask("SENSORS").filter_map(line => line.words().get(1)?.to_int())
    if addresses.sorted() != List.filled_by(sensor_count, i => i + 1) {
      panic("the sensors don't have one address each: {addresses}")
    }
  })
}
