// Has the built server chain a whole bus of replies into one burst, with and without noise, and
// searches it for a frame.
import codec
import ./harness { Gateway }

const sensor_count = 247

// This is a driver's own check, and not the server's: the CRC of a frame with its check is zero.
fn finds_frame(bytes: [u8]) -> Bool {
  for start in 0..bytes.size {
    var sum: u16 = 0xffff
    for index, byte in bytes[start..].first_items(if start == 0 { bytes.size } else { 256 }) {
      sum ^= u16(byte)
      for _ in 0..8 { sum = (sum >> 1) ^ ((sum & 1) * 0xa001) }
      size = index + 1
      if sum == 0 and (4 <= size <= 256 or size == bytes.size) { return true }
    }
  }

  false
}

// Each one's reply overlaps the next one's.
fn plug_chain(edit gateway: Gateway) {
  for i in 0..sensor_count {
    _ = gateway.ask("PLUG {(0x1a00_0001 + i).hex(8)} new 1200 {i * 60}ms")
  }
}

// All the noise that may wait carries the chain on, from just before the last reply ends.
fn add_noise_chain(edit gateway: Gateway) {
  _ = gateway.ask("SPEED 1200")
  for i in 0..16 {
    _ = gateway.ask("NOISE {14_800 + i * 2100}ms {"0101c1e0".repeat(64)}")
  }
}

fn hear_chain(edit gateway: Gateway, baud: Int, min_size: Int) {
  for command in ["SPEED 1200", "TIMEOUT 0us", "SEARCH *", "SPEED {baud}"] {
    _ = gateway.ask(command)
  }

  began = Clock.monotonic()
  lines = gateway.ask("LISTEN 100s")
  took = Clock.monotonic() - began
  if took > 1s { panic("the burst took {took}") }

  [line] = lines else panic("there were {lines.size} bursts")
  ["GARBLED", _, _, hex] = line.words().list() else panic("the burst wasn't garbled")
  bytes = codec.from_hex(hex) else panic("the burst wasn't hex")
  if bytes.size < min_size { panic("the burst had only {bytes.size} bytes") }
  if finds_frame(bytes) { panic("the burst holds a frame at {baud} baud") }
}

fn main() {
  harness.with_server(sensor_count: 0, port => {
    var gateway = harness.connect(port)
    plug_chain(edit gateway)
    hear_chain(edit gateway, 115_200, min_size: 2000)  // This gives the most bytes, but only zeros.
    hear_chain(edit gateway, 1200, min_size: 1000)
    for baud in [115_200, 1200] {
      add_noise_chain(edit gateway)
      hear_chain(edit gateway, baud, min_size: 5000)
    }
  })
}
