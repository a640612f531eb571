// Writes the lines that callers receive.
import ./frame { Address, Serial }
import ./sensor { Sensor }

// Every command that works is answered with the number of lines that follow.
pub fn ok(lines: [Text]) -> Text {
  var text = "OK {lines.size}\n"
  for line in lines { text.add("{line}\n") }
  text
}

pub fn sensor_line(sensor: Sensor) -> Text {
  profile = sensor.profile
  "{serial_text(profile.serial)} {address_text(sensor.address)} {profile.speed.baud} "
    + "{profile.delay}us"
}

fn serial_text(serial: Serial) -> Text { Int(serial).hex(8) }

fn address_text(address: Address?) -> Text {
  if address is some(number) { "{number}" } else { "new" }
}
