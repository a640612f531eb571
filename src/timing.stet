// Time on the wire. It's simulated, and counted in whole microseconds.
import ./checksum { max_frame_size }

pub const millisecond = 1000
pub const second = 1_000_000
pub const hour = 3600 * second
pub const max_span = hour

// A length of time that a caller can give.
pub type Span = Int where 0 <= it <= max_span

pub table Speed | baud: Int {
  baud_1200     | 1200
  baud_2400     | 2400
  baud_4800     | 4800
  baud_9600     | 9600
  baud_19200    | 19_200
  baud_38400    | 38_400
  baud_57600    | 57_600
  baud_115200   | 115_200
}

// A byte is a start bit, eight data bits and a stop bit.
pub const bits_per_byte = 10

// How long this many bits take, rounded up.
pub fn Speed.time_for_bits(self, bits: Size) -> Int {
  proved require bits <= max_frame_size * bits_per_byte

  claim 0 <= result <= max_airtime

  (bits * second).ceil_div(@baud)
}

// ## Why no time overflows
// A command only begins to use the wire before `clock_end`, and then makes two exchanges at most.
// Each bound below leaves room for those above it, which the prover checks.

// The longest frame takes less than this, at the slowest speed.
pub const max_airtime = 3 * second

// Nothing that's still to come ends later than this from now. A slowed reply can wait two hours.
pub const max_wait = 3 * hour

// An exchange can wait three times: before a broadcast, through a clash, and for replies.
pub const max_exchange = 3 * max_wait

pub const clock_end = 2_500_000_000 * hour

// A command that begins before the end runs whole, and none takes a day.
pub const max_time = clock_end + 24 * hour

// When something happens on the wire. There's room in an Int to add any span to it.
pub type Time = Int where it <= max_time
