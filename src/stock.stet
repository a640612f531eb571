// Makes up the string of sensors that the server starts with.
import random { Rng }
import ./bus { Bus, max_sensors }
import ./frame { Address, Serial }
import ./sensor { Cycle, Habit, Profile }
import ./timing { Span, Speed, millisecond, second }

pub type Count = Int where 0 <= it <= max_sensors

// Sensors come in production batches, whose serial numbers differ only in their last three hex
// digits. So a search has to go deep to separate them.
const batch_count = 4
const batch_size = 0x1000

// The same seed always gives the same string. Every third sensor already has an address.
pub fn build(count: Count, seed: Int) -> Bus {
  claim result.wire.history.is_empty()

  var rng = random.new(seed), bus = Bus.new()
  batches = List.filled_by(batch_count, _ => rng.below((1 << 32) / batch_size) * batch_size)
  while bus.sensors.size < count {
    serial = Serial(batches[rng.below(batch_count)] + rng.below(batch_size))
    index = bus.sensors.size
    address: Address? = if index % 3 == 0 { Address(u8(index / 3 + 1)) } else { none }
    bus.plug(draw_profile(edit rng, serial), address) catch rejection {
      // A serial number that came up twice is just drawn again.
      if rejection is not :duplicate_serial { panic("a Count fits on the bus") }
    }
  }

  bus
}

fn draw_profile(edit rng: Rng, serial: Serial) -> Profile {
  Profile {
    serial,
    speed: draw_speed(edit rng),
    delay: draw_delay(edit rng),
    habit: draw_habit(edit rng),
  }
}

fn draw_speed(edit rng: Rng) -> Speed {
  match rng.below(8) {
    0 => :baud_2400
    1 | 2 => :baud_19200
    3 => :baud_115200
    else => :baud_9600
  }
}

// One sensor in eight is too slow for a caller's default timeout.
fn draw_delay(edit rng: Rng) -> Span {
  if rng.below(8) == 0 { return (110 + rng.below(291)) * millisecond }
  500 + rng.below(19_501)
}

fn draw_habit(edit rng: Rng) -> Habit {
  match rng.below(8) {
    0 => :doze((1 + rng.below(5)) * second)
    1 => :cycle(Cycle { awake: second, period: (2 + rng.below(4)) * second })
    else => :always_awake
  }
}
