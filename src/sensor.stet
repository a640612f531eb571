// One simulated device.
import ./timing { Span, Speed }

pub type Serial = u32
pub type Address = u8 where 1 <= it <= 247

// What a sensor is built with, and never changes.
pub data Profile {
  serial: Serial,
  speed: Speed,
  delay: Span,  // from the end of a request to the start of the reply
}

pub type Sensor {
  pub readonly profile: Profile,
  pub readonly address: Address?,  // A newcomer has none.
}

pub fn Sensor.new(profile: Profile, address: Address?) -> Sensor { Sensor { profile, address } }
