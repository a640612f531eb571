// Has the built server chain a whole bus of replies into one burst, with and without noise, and
// searches it for a frame.
import codec
import exec
import net
import settings
import server/listener { Connection }

const sensor_count = 247

// Returns the lines that follow "OK n".
fn ask(edit gateway: Connection, command: Str) -> List<Text> {
  gateway.send("{command}\n")
  status = gateway.read_line(100).utf8_lossy()
  count = status.strip_prefix("OK ")?.to_int() else panic("{command}: {status}")
  var lines = List<Text>()
  for _ in 0..count { lines.push(gateway.read_line(100_000).utf8_lossy()) }
  lines
}

// This is a driver's own check, and not the server's: the CRC of a frame with its check is zero.
fn finds_frame(bytes: [u8]) -> Bool {
  for start in 0..bytes.size {
    var sum: u16 = 0xffff
    for index, byte in bytes[start..].first_items(if start == 0 { bytes.size } else { 256 }) {
      sum ^= u16(byte)
      for _ in 0..8 { sum = (sum >> 1) ^ ((sum & 1) * 0xa001) }
      size = index + 1
      if sum == 0 and (4 <= size <= 256 or size == bytes.size) { return true }
    }
  }

  false
}

// Each one's reply overlaps the next one's.
fn plug_chain(edit gateway: Connection) {
  for i in 0..sensor_count {
    _ = ask(edit gateway, "PLUG {(0x1a00_0001 + i).hex(8)} new 1200 {i * 60}ms")
  }
}

// All the noise that may wait carries the chain on, from just before the last reply ends.
fn add_noise_chain(edit gateway: Connection) {
  _ = ask(edit gateway, "SPEED 1200")
  for i in 0..16 {
    _ = ask(edit gateway, "NOISE {14_800 + i * 2100}ms {"0101c1e0".repeat(64)}")
  }
}

fn hear_chain(edit gateway: Connection, baud: Int, min_size: Int) {
  for command in ["SPEED 1200", "TIMEOUT 0us", "SEARCH *", "SPEED {baud}"] {
    _ = ask(edit gateway, command)
  }

  began = Clock.monotonic()
  lines = ask(edit gateway, "LISTEN 100s")
  took = Clock.monotonic() - began
  if took > 1s { panic("the burst took {took}") }

  [line] = lines else panic("there were {lines.size} bursts")
  ["GARBLED", _, _, hex] = line.words().list() else panic("the burst wasn't garbled")
  bytes = codec.from_hex(hex) else panic("the burst wasn't hex")
  if bytes.size < min_size { panic("the burst had only {bytes.size} bytes") }
  if finds_frame(bytes) { panic("the burst holds a frame at {baud} baud") }
}

fn main() {
  program = Env.get("PROGRAM") else panic("PROGRAM isn't set")
  port = settings.port("PORT") else panic("PORT isn't set")
  command = exec.any_program(program, ["--listen", "127.0.0.1:{port}", "--sensors", "0"])
  :started(server) = exec.start(command, exec.Start { output: :pipe, error: :inherit })
    else panic("the server didn't start")
  if Exec.stream(server, :output)?.next() is none { panic("the server didn't start") }

  socket = net.connect("127.0.0.1", port)
  var gateway = listener.wrap_outgoing(socket.id(), 60s)
  plug_chain(edit gateway)
  hear_chain(edit gateway, 115_200, min_size: 2000)  // This gives the most bytes, but only zeros.
  hear_chain(edit gateway, 1200, min_size: 1000)
  for baud in [115_200, 1200] {
    add_noise_chain(edit gateway)
    hear_chain(edit gateway, baud, min_size: 5000)
  }

  if exec.stop(server, :term, 10s) is not :exited(0) { panic("the server didn't stop cleanly") }
}
