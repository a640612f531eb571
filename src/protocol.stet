// Parses the lines that callers send.
import codec
import ./checksum { max_frame_size }
import ./fault { ByteNumber, CutSize, Script, Step, Steps }
import ./frame { Address, PrefixBits, Scope, Search, Serial }
import ./sensor { Cycle, DeafCount, Habit, Profile }
import ./timing { Span, Speed, millisecond, second }

pub type FrameBytes = List<u8> where 1 <= it.size <= max_frame_size

pub type Command =
  | set_speed(Speed)
  | set_timeout(Span)
  | send(FrameBytes)
  | search(Search)
  | assign(Serial, Address?)
  | listen(Span)
  | trace(after: Int)
  | plug(Profile, Address?)
  | unplug(Serial)
  | sensors
  | set_script(Serial, Script)
  | set_deaf_count(Serial, DeafCount)
  | add_noise(Span, FrameBytes)
  | cancel_noise
  | faults

pub table Verb | usage: Str {
  speed        | "SPEED baud"
  timeout      | "TIMEOUT span"
  send         | "SEND hex"
  raw          | "RAW hex"
  search       | "SEARCH *|prefix[/bits] [all]"
  assign       | "ASSIGN serial address|new"
  listen       | "LISTEN span"
  trace        | "TRACE [after]"
  plug         | "PLUG serial address|new baud delay [always|cycle:awake/period|doze:idle]"
  unplug       | "UNPLUG serial"
  sensors      | "SENSORS"
  fault        | "FAULT serial none|step... [repeat]"
  deaf         | "DEAF serial none|count"
  noise        | "NOISE none|span hex"
  faults       | "FAULTS"
}

pub type Line = command(Command) | blank | misused(Verb) | not_a_command

pub fn parse(line: [u8]) -> Line {
  text = (line.utf8() else return :not_a_command).lower_ascii()
  words = text.words().list()
  verb = Verb.from_name(words.first() else return :blank) else return :not_a_command
  :command(parse_command(verb, words[1..]) else return :misused(verb))
}

fn parse_command(verb: Verb, arguments: [Str]) -> Command? {
  match (verb, arguments) {
    (:speed, [baud]) => :set_speed(try parse_speed(baud))
    (:timeout, [span]) => :set_timeout(try parse_span(span))
    (:send, [_, ..]) => :send(try FrameBytes.of(checksum.seal(try parse_hex(arguments))))
    (:raw, [_, ..]) => :send(try FrameBytes.of(try parse_hex(arguments)))
    (:search, [prefix]) => :search(try parse_search(prefix, :newcomers))
    (:search, [prefix, "all"]) => :search(try parse_search(prefix, :any_sensor))
    (:assign, [serial, "new"]) => :assign(try parse_serial(serial), none)
    (:assign, [serial, address]) => :assign(try parse_serial(serial), try parse_address(address))
    (:listen, [span]) => :listen(try parse_span(span))
    (:plug, [serial, address, baud, delay]) => parse_plug(serial, address, baud, delay, "always")
    (:plug, [serial, address, baud, delay, habit]) =>
      parse_plug(serial, address, baud, delay, habit)
    (:trace, []) => :trace(0)
    (:trace, [after]) => :trace(try after.parse_digits(10))
    (:unplug, [serial]) => :unplug(try parse_serial(serial))
    (:sensors, []) => :sensors
    (:fault, [serial, ..]) =>
      :set_script(try parse_serial(serial), try parse_script(arguments[1..]))
    (:deaf, [serial, count]) =>
      :set_deaf_count(try parse_serial(serial), try parse_deaf_count(count))
    (:noise, ["none"]) => :cancel_noise
    (:noise, [span, ..]) =>
      :add_noise(try parse_span(span), try FrameBytes.of(try parse_hex(arguments[1..])))
    (:faults, []) => :faults
    else => none
  }
}

// A prefix is the first hex digits of a serial number. With "/bits", only that many bits count.
fn parse_search(word: Str, scope: Scope) -> Search? {
  if word == "*" { return Search { scope, bits: 0, prefix: 0 } }
  (digits, count) = word.cut('/')
  if digits.is_empty() { return none }
  prefix = try parse_serial(digits.pad_end(8, '0'))
  bits = if count is some(text) { try text.parse_digits(10) } else { 4 * digits.size }
  if bits > 4 * digits.size { return none }
  Search { scope, bits: PrefixBits(u8(bits)), prefix }
}

fn parse_plug(serial: Str, address: Str, baud: Str, delay: Str, habit: Str) -> Command? {
  profile = Profile {
    serial: try parse_serial(serial),
    speed: try parse_speed(baud),
    delay: try parse_span(delay),
    habit: try parse_habit(habit),
  }

  if address == "new" { return :plug(profile, none) }
  :plug(profile, try parse_address(address))
}

fn parse_habit(word: Str) -> Habit? {
  if word == "always" { return :always_awake }
  if word.strip_prefix("doze:") is some(idle) { return :doze(try parse_span(idle)) }
  (first, rest) = (try word.strip_prefix("cycle:")).cut('/')
  awake = try parse_span(first)
  period = try parse_span(try rest)
  if 0 < awake <= period { :cycle(Cycle { awake, period }) } else { none }
}

fn parse_script(words: [Str]) -> Script? {
  if words is ["none"] { return Script {} }
  repeats = words.last() == "repeat"
  var steps = List<Step>()
  for word in words[..words.size - Int(repeats)] { steps.push(try parse_step(word)) }
  if steps.is_empty() { return none }
  Script { steps: try Steps.of(steps), repeats }
}

fn parse_step(word: Str) -> Step? {
  match word.cut(':') {
    ("ok", none) => :ok
    ("drop", none) => :drop
    ("slow", some(span)) => :slow(try parse_span(span))
    ("cut", some(size)) => :cut(try CutSize.of(try size.parse_digits(10)))
    ("flip", some(number)) => :flip(try ByteNumber.of(try number.parse_digits(10)))
    else => none
  }
}

fn parse_deaf_count(word: Str) -> DeafCount? {
  if word == "none" { return 0 }
  count = try u8.of(try word.parse_digits(10))
  if count == 0 { none } else { count }
}

// There may be spaces between bytes.
fn parse_hex(words: [Str]) -> List<u8>? {
  var bytes = List<u8>()
  for word in words { bytes.append(try codec.from_hex(word)) }
  bytes
}

fn parse_serial(word: Str) -> Serial? {
  if word.size != 8 { return none }
  u32.of(try word.parse_digits(16))
}

fn parse_address(word: Str) -> Address? { Address.of(try u8.of(try word.parse_digits(10))) }

fn parse_speed(word: Str) -> Speed? {
  baud = try word.parse_digits(10)
  Speed.all.first_where(speed => speed.baud == baud)
}

fn parse_span(word: Str) -> Span? {
  if word.strip_suffix("us") is some(count) { return scaled_span(count, 1) }
  if word.strip_suffix("ms") is some(count) { return scaled_span(count, millisecond) }
  scaled_span(try word.strip_suffix("s"), second)
}

fn scaled_span(count: Str, unit: Int) -> Span? {
  Span.of(try (try count.parse_digits(10)).checked_mul(unit))
}
