// The voltage on the wire, and what a receiver makes of it. The wire rests high, and is low
// whenever any transmitter pulls it low.
import ./checksum { max_frame_size }
import ./timing { Speed, Time, bits_per_byte, max_airtime, max_time }

// A time when a transmitter holds the wire low. The end isn't part of it.
data Pulse { start: Time, end: Int }

pub type Signal { pulses: List<Pulse> = [] }

pub fn Signal.new() -> Signal { Signal {} }

// Adds a transmitter's bytes, each with its lowest bit first.
pub fn Signal.add(edit self, start: Time, speed: Speed, bytes: [u8]) {
  proved require bytes.size <= max_frame_size and start + max_airtime <= max_time

  for index, byte in bytes {
    levels = (1 << 9) | (Int(byte) << 1)  // The start bit is low, and the stop bit is high.
    for bit in 0..bits_per_byte {
      if ((levels >> bit) & 1) == 1 { continue }
      position = index * bits_per_byte + bit
      @pulses.push(Pulse {
        start: start + speed.time_for_bits(position),
        end: start + speed.time_for_bits(position + 1),
      })
    }
  }
}

// Reads the signal as a UART does. It waits for a falling edge, samples the middle of each data bit
// by its own clock, and looks for the next edge from the middle of the stop bit on.
pub fn Signal.decode(self, speed: Speed) -> List<u8> {
  lows = merged(@pulses)
  var bytes = List<u8>(), ready_at = Int.min_value()
  for low in lows {
    if low.start < ready_at { continue }
    var byte: u8 = 0
    for bit in 0..8 {
      if not is_low(lows, low.start + middle_of_bit(speed, 1 + bit)) { byte |= 1 << bit }
    }

    bytes.push(byte)
    ready_at = low.start + middle_of_bit(speed, bits_per_byte - 1)
  }

  bytes
}

fn middle_of_bit(speed: Speed, bit: Size) -> Int {
  proved require bit < bits_per_byte

  speed.time_for_bits(2 * bit + 1) / 2
}

// Sorts the pulses and joins those that touch, so that each start is a falling edge.
fn merged(pulses: [Pulse]) -> List<Pulse> {
  var lows = List<Pulse>()
  for pulse in pulses.sorted_by(each => each.start) {
    if lows.last() is some(last) and pulse.start <= last.end {
      lows[lows.size - 1].end = max(last.end, pulse.end)
    } else {
      lows.push(pulse)
    }
  }

  lows
}

fn is_low(lows: [Pulse], time: Int) -> Bool {
  lows.get(lows.partition_point(low => low.end <= time)) is some(low) and low.start <= time
}
