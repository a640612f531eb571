// Writes the lines that callers receive.
import codec
import ./fault { Script, Step }
import ./frame { Address, Reply, Serial }
import ./sensor { Habit, Profile, Sensor }
import ./trace { Entry }
import ./wire { Burst, Transmission }

// Every command that works is answered with the number of lines that follow.
pub fn ok(lines: [Text]) -> Text {
  var text = "OK {lines.size}\n"
  for line in lines { text.add("{line}\n") }
  text
}

pub fn burst_line(burst: Burst) -> Text {
  line = "{burst_label(burst)} {burst.start} {burst.end} {codec.hex(burst.heard)}"
  if burst.parts[0].sender is :sensor(_) and frame.parse_reply(burst.heard) is some(reply) {
    return "{line} {reply_text(reply)}"
  }

  line
}

// The gateway only starts to send between bursts, so its frame is always the first part of one.
fn burst_label(burst: Burst) -> Str {
  match (burst.parts[0].sender, burst.fate) {
    (:gateway, :intact) => "SENT"
    (:gateway, :damaged | :collided | :wrong_speed) => "CLASH"
    (:sensor(responder), :intact) => if responder.is_late { "LATE" } else { "REPLY" }
    (:sensor(_), :damaged | :collided | :wrong_speed) => "GARBLED"
    (:noise, _) => "GARBLED"
  }
}

fn reply_text(reply: Reply) -> Text {
  answer = match reply.answer {
    :identity(serial) => "serial={serial_text(serial)}"
    :reading(sample) => "tag={sample.tag} value={sample.value}"
    :assigned(serial) => "assigned={serial_text(serial)}"
    :refused(refusal) => "refused={refusal.name}"
  }

  "from={address_text(reply.from)} {answer}"
}

pub fn trace_line(entry: Entry) -> Text {
  Transmission { sender, speed, bytes, start, end } = entry.transmission
  line = "{entry.number} {start} {end} {speed.baud} {entry.fate.name} {codec.hex(bytes)}"
  match sender {
    :gateway => "{line} gateway"
    :noise => "{line} noise"
    :sensor(responder) => {
      lateness = if responder.is_late { " late" } else { "" }
      ending = fault_ending(responder.step)
      "{line} {serial_text(responder.serial)} delay={responder.delay}{lateness}{ending}"
    }
  }
}

table fault_ending(step: Step) -> Str {
  :ok or :drop => ""
  :slow(_)     => " fault=slow"
  :cut(_)      => " fault=cut"
  :flip(_)     => " fault=flip"
}

pub fn sensor_line(sensor: Sensor, now: Int) -> Text {
  Profile { serial, speed, delay, habit } = sensor.profile
  state = if sensor.is_awake(now) { "awake" } else { "asleep" }
  selection = if sensor.is_selected { " selected" } else { "" }
  "{serial_text(serial)} {address_text(sensor.address)} {speed.baud} {delay}us "
    + "{habit_text(habit)} {state}{selection}"
}

fn habit_text(habit: Habit) -> Text {
  match habit {
    :always_awake => "always"
    :cycle(cycle) => "cycle:{cycle.awake}us/{cycle.period}us"
    :doze(idle) => "doze:{idle}us"
  }
}

// A sensor with no steps left has no line.
pub fn script_line(serial: Serial, script: Script) -> Text? {
  Script { steps, repeats } = script
  if steps.is_empty() { return none }
  ending = if repeats { " repeat" } else { "" }
  "{serial_text(serial)} {steps.map(step_text).join(" ")}{ending}"
}

fn step_text(step: Step) -> Text {
  match step {
    :ok => "ok"
    :drop => "drop"
    :slow(span) => "slow:{span}us"
    :cut(size) => "cut:{size}"
    :flip(number) => "flip:{number}"
  }
}

// A sensor with no count left has no line.
pub fn deaf_line(sensor: Sensor) -> Text? {
  if sensor.deaf_count == 0 { return none }
  "deaf {serial_text(sensor.profile.serial)} {sensor.deaf_count}"
}

pub fn noise_line(noise: Transmission) -> Text {
  "noise {noise.start} {noise.end} {noise.speed.baud} {codec.hex(noise.bytes)}"
}

fn serial_text(serial: Serial) -> Text { Int(serial).hex(8) }

fn address_text(address: Address?) -> Text {
  if address is some(number) { "{number}" } else { "new" }
}
