expect parse("  ") == :blank
expect parse("GET / HTTP/1.1") == :not_a_command
expect parse([0xff]) == :not_a_command
expect parse("Unplug 00C0FFEE") == :command(:unplug(0xc0ffee))
expect parse("ASSIGN 00c0ffee 248") == :misused(:assign)
expect parse("TRACE -1") == :misused(:trace)
expect parse("SENSORS now") == :misused(:sensors)
expect parse("FAULTS 00c0ffee") == :misused(:faults)

test "SEND adds the check and RAW doesn't, up to the largest frame" {
  expect parse("SEND 01 03 0000 0001") == :command(:send([1, 3, 0, 0, 0, 1, 0x84, 0x0a]))
  expect parse("RAW 0A0b") == :command(:send([0x0a, 0x0b]))
  expect parse("SEND {"00".repeat(254)}") is :command(_)
  expect parse("SEND {each("", "0 5", "xy", "00".repeat(255))}") == :misused(:send)
  expect parse("RAW {"00".repeat(256)}") is :command(_)
  expect parse("RAW {"00".repeat(257)}") == :misused(:raw)
}

test "a prefix is hex digits, perhaps with a count of bits" {
  expect parse("SEARCH *") == :command(:search(Search { scope: :newcomers, bits: 0, prefix: 0 }))
  expect parse("SEARCH 1A2")
    == :command(:search(Search { scope: :newcomers, bits: 12, prefix: 0x1a20_0000 }))
  expect parse("SEARCH 1a8/9 ALL")
    == :command(:search(Search { scope: :any_sensor, bits: 9, prefix: 0x1a80_0000 }))
  expect parse("SEARCH {each("", "/0", "1a/", "1a/9", "123456789", "g", "é", "1a new")}")
    == :misused(:search)
}

test "a span has a unit, and is an hour at most" {
  expect parse_span("0us") == 0
  expect parse_span("15ms") == 15_000
  expect parse_span("3600s") == 3_600_000_000
  expect parse_span(each("5", "ms", "-1s", "1.5s", "3600000001us", "9223372036854775807s")) is none
}

test "a sensor's settings are checked" {
  arguments = each(
    "c0ffee new 9600 1ms",
    "00c0ffeg new 9600 1ms",
    "00c0ffee 0 9600 1ms",
    "00c0ffee 248 9600 1ms",
    "00c0ffee new 9601 1ms",
    "00c0ffee new 9600",
    "00c0ffee new 9600 1ms never",
    "00c0ffee new 9600 1ms doze:",
    "00c0ffee new 9600 1ms cycle:1s",
    "00c0ffee new 9600 1ms cycle:0s/0s",
    "00c0ffee new 9600 1ms cycle:2s/1s",
  )
  expect parse("PLUG {arguments}") == :misused(:plug)
}

test "a script is 1 to 16 steps, and perhaps repeats" {
  expect parse("Fault 00C0FFEE OK Drop REPEAT")
    == :command(:set_script(0xc0ffee, Script { steps: [:ok, :drop], repeats: true }))
  expect parse("FAULT 00c0ffee none") == :command(:set_script(0xc0ffee, Script {}))
  expect parse("FAULT 00c0ffee {"ok ".repeat(16)}{each("", "repeat")}") is :command(_)
  expect parse("FAULT {each("", "none", "c0ffee ok")}") == :misused(:fault)
}

test "a script's form is checked" {
  script = each(
    "",
    "repeat",
    "repeat ok",
    "ok repeat repeat",
    "none repeat",
    "ok none",
    "ok:",
    "drop:1",
    "slow",
    "slow:5",
    "slow:3601s",
    "cut",
    "cut:0",
    "cut:8",
    "cut:+1",
    "cut:1:1",
    "flip:",
    "flip:0",
    "flip:9",
    "flip:18446744073709551617",
    "ok ".repeat(17),
  )
  expect parse("FAULT 00c0ffee {script}") == :misused(:fault)
}

test "a deaf count is 1 to 255, or none" {
  expect parse("Deaf 00C0FFEE 1") == :command(:set_deaf_count(0xc0ffee, 1))
  expect parse("DEAF 00c0ffee 255") == :command(:set_deaf_count(0xc0ffee, 255))
  expect parse("DEAF 00c0ffee None") == :command(:set_deaf_count(0xc0ffee, 0))
  count = each("", "0", "256", "257", "-1", "+1", "ff", "1 1", "none 1", "18446744073709551617")
  expect parse("DEAF 00c0ffee {count}") == :misused(:deaf)
  expect parse("DEAF {each("", "none", "c0ffee 1")}") == :misused(:deaf)
}

test "noise is a span and 1 to 256 bytes" {
  expect parse("Noise 2MS 0A 0b0c") == :command(:add_noise(2000, [0x0a, 0x0b, 0x0c]))
  expect parse("NOISE None") == :command(:cancel_noise)
  expect parse("NOISE 3600s {"00".repeat(256)}") is :command(_)
  arguments = each("", "1s", "55", "55 55", "1s 5", "3601s 55", "none 55", "1s {"00".repeat(257)}")
  expect parse("NOISE {arguments}") == :misused(:noise)
}

test "no line makes the parser panic" (verb: Verb, rest: List<u8>) {
  _ = parse(concat([verb.name, " ", rest]))
}
