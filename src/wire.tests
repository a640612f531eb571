import ./driver

const valid = checksum.seal([5, 0x81])
const airtime = 4167  // Four bytes are 40 bits, at 9600 baud.

fn reply_at(start: Int, speed: Speed = :baud_9600) -> Transmission {
  Transmission(:sensor(Responder { serial: 1, delay: 0, is_late: false }), speed, valid, start)
}

fn wire_with(starts: [Int]) -> Wire {
  var wire = Wire.new()
  for start in starts { wire.schedule(reply_at(start)) }
  wire
}

fn outline(bursts: [Burst]) -> List<(Int, Int, Fate)> {
  bursts.map(burst => (burst.start, burst.end, burst.fate))
}

test "replies that only touch are both heard, and one microsecond of overlap ruins both" {
  var touching = wire_with([airtime, 0]), overlapping = wire_with([airtime - 1, 0])
  expect outline(touching.listen_until(10_000, :baud_9600))
    == [(0, airtime, :intact), (airtime, 2 * airtime, :intact)]
  expect outline(overlapping.listen_until(10_000, :baud_9600)) == [(0, 2 * airtime - 1, :collided)]
}

test "identical replies at the same instant are garbled too" {
  var wire = wire_with([0, 0])
  expect wire.listen_until(1, :baud_9600)[0].heard == [5, 0x81, valid[2], ~valid[3]]
}

test "a long reply ruins short ones that don't overlap each other" {
  var wire = wire_with([1000, 20_000])
  wire.schedule(reply_at(0, :baud_1200))
  expect outline(wire.listen_until(1, :baud_9600)) == [(0, 33_334, :collided)]
}

test "a burst that has started is heard out, and one that hasn't is left for later" {
  var wire = wire_with([999, 9000])
  expect outline(wire.listen_until(1000, :baud_9600)) == [(999, 999 + airtime, :intact)]
  expect wire.now == 999 + airtime
  expect wire.listen_until(9000, :baud_9600).is_empty()
  expect outline(wire.listen_until(9001, :baud_1200)) == [(9000, 9000 + airtime, :wrong_speed)]
}

test "the gateway's own frame can be run into" {
  var hit = wire_with([airtime - 1]), missed = wire_with([airtime])
  expect hit.send(:baud_9600, valid).fate == :collided
  expect missed.send(:baud_9600, valid).fate == :intact
}

// What's heard of single bytes that start together. They're too few to be spoiled.
fn heard_together(listener: Speed, sent: [(Speed, u8)]) -> List<u8> {
  var wire = Wire.new()
  for (speed, byte) in sent {
    wire.schedule(Transmission(reply_at(0).sender, speed, [byte], 0))
  }

  wire.listen_until(1, listener)[0].heard
}

test "every part of a burst pulls the wire low" (speed: Speed, a: u8, b: u8, c: u8) {
  expect heard_together(speed, [(speed, a), (speed, b), (speed, c)]) == [a & b & c]
}

test "each part is sent at its own speed, and read at the listener's" {
  // A start bit at half the listener's speed also covers the first data bit.
  expect heard_together(:baud_19200, [(:baud_9600, 0xff)]) == [0xfe]
  expect heard_together(:baud_19200, [(:baud_19200, 0x0f), (:baud_9600, 0xff)]) == [0x0e]
}

test "just the replies that overlap no other are valid" (plans: List<(u16, Speed)>) {
  replies = plans.map(((start, speed)) => reply_at(start, speed))
  var wire = Wire.new()
  for reply in replies { wire.schedule(reply) }

  clean = replies.filter(reply => {
    reply.speed == :baud_9600
      and replies.count(other => max(reply.start, other.start) < min(reply.end, other.end)) == 1
  })

  bursts = wire.listen_until(1 << 16, :baud_9600)
  expect bursts.filter(burst => checksum.is_valid(burst.heard)).map(burst => burst.start)
    == clean.map(reply => reply.start).sorted()
  expect bursts.sum(burst => burst.parts.size) == replies.size
}

// A short overlap leaves most of each reply readable.
type Overlap = Int where 1 <= it <= airtime
type Overlaps = List<Overlap> where 1 <= it.size <= 8

test "a driver finds no frame in a chain of replies" (overlaps: Overlaps, listener: Speed) {
  var starts: List<Int> = [0]
  for overlap in overlaps { starts.push(starts[starts.size - 1] + airtime - overlap) }
  for speed in [:baud_9600, listener] {
    var wire = wire_with(starts)
    expect not driver.finds_frame(wire.listen_until(1, speed)[0].heard)
  }
}
