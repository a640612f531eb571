// One simulated device.
import ./frame { Address, Serial }
import ./timing { Span, Speed }

// What a sensor is built with, and never changes.
pub data Profile {
  serial: Serial,
  speed: Speed,
  delay: Span,  // from the end of a request to the start of the reply
}

pub type Sensor {
  pub readonly profile: Profile,
  pub readonly address: Address?,  // A newcomer has none.
}

pub fn Sensor.new(profile: Profile, address: Address?) -> Sensor { Sensor { profile, address } }
