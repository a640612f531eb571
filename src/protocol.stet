// Parses the lines that callers send.
import ./frame { Address, Serial }
import ./sensor { Profile }
import ./timing { Span, Speed, millisecond, second }

pub type Command = plug(Profile, Address?) | unplug(Serial) | sensors

pub table Verb | usage: Str {
  plug         | "PLUG serial address|new baud delay"
  unplug       | "UNPLUG serial"
  sensors      | "SENSORS"
}

pub type Line = command(Command) | blank | misused(Verb) | not_a_command

pub fn parse(line: [u8]) -> Line {
  text = (line.utf8() else return :not_a_command).lower_ascii()
  words = text.words().list()
  verb = Verb.from_name(words.first() else return :blank) else return :not_a_command
  :command(parse_command(verb, words[1..]) else return :misused(verb))
}

fn parse_command(verb: Verb, arguments: [Str]) -> Command? {
  match (verb, arguments) {
    (:plug, [serial, address, baud, delay]) => {
      profile = Profile {
        serial: try parse_serial(serial),
        speed: try parse_speed(baud),
        delay: try parse_span(delay),
      }

      if address == "new" { return :plug(profile, none) }
      :plug(profile, try parse_address(address))
    }
    (:unplug, [serial]) => :unplug(try parse_serial(serial))
    (:sensors, []) => :sensors
    else => none
  }
}

fn parse_serial(word: Str) -> Serial? {
  if word.size != 8 { return none }
  u32.of(try word.parse_digits(16))
}

fn parse_address(word: Str) -> Address? { Address.of(try u8.of(try word.parse_digits(10))) }

fn parse_speed(word: Str) -> Speed? {
  baud = try word.parse_digits(10)
  Speed.all.first_where(speed => speed.baud == baud)
}

fn parse_span(word: Str) -> Span? {
  if word.strip_suffix("us") is some(count) { return scaled_span(count, 1) }
  if word.strip_suffix("ms") is some(count) { return scaled_span(count, millisecond) }
  scaled_span(try word.strip_suffix("s"), second)
}

fn scaled_span(count: Str, unit: Int) -> Span? {
  Span.of(try (try count.parse_digits(10)).checked_mul(unit))
}
