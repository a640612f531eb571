// The string of sensors.
import ./frame { Address, Serial }
import ./sensor { Profile, Sensor }

pub const max_sensors = 247  // There's an address for each.

pub type Rejection = duplicate_serial | bus_full | no_such_sensor

pub type Bus { pub readonly sensors: List<Sensor> = [] }
  // No two sensors have the same serial number.
  claim every i in 0..@sensors.size {
    every j in 0..i { @sensors[i].profile.serial != @sensors[j].profile.serial }
  }

pub fn Bus.new() -> Bus { Bus {} }

pub fn Bus.plug(edit self, profile: Profile, address: Address?) fails Rejection {
  if @sensors.any(each => each.profile.serial == profile.serial) { fail Rejection.duplicate_serial }
  if @sensors.size >= max_sensors { fail Rejection.bus_full }
  @sensors.push(Sensor.new(profile, address))
}

pub fn Bus.unplug(edit self, serial: Serial) fails Rejection {
  index =
    @sensors.find_where(each => each.profile.serial == serial) else fail Rejection.no_such_sensor
  _ = @sensors.remove(index)
}
