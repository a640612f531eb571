// These tests run the real main on a simulated network.
import tasks
import server/scenarios { checkpoint, send_sigterm, write_bytes }
import ./bus { Bus }
import ./scenes/caller { ask, drawn_by, expect_spoiled, heard, prepare }
import ./timing { hour }

pub fn with_options(options: [Text], scenario: fn()) {
  scenarios.run(main, settings: ["--listen", "127.0.0.1:8090"] + options, scenario)
}

// The server starts with no sensors, so that each test can plug in its own.
pub fn with_server(scenario: fn()) { with_options(["--sensors", "0"], scenario) }

pub fn with_one_sensor(scenario: fn()) {
  with_server(() => {
    prepare("a", ["PLUG 1a000001 1 9600 2ms"])
    scenario()
  })
}

test "an unplugged sensor takes its reply with it" with scenarios {
  with_server(() => {
    prepare("a", ["PLUG 000000a1 5 9600 150ms"])
    expect heard("a", "SEND 05 01") == ["SENT"]
    prepare("a", ["UNPLUG 000000a1", "LISTEN 1s"])
  })
}

test "unplugging a sensor leaves the others' replies to come" with scenarios {
  with_server(() => {
    prepare("a", ["PLUG 000000a1 5 9600 150ms", "PLUG 000000b2 5 9600 155ms"])
    prepare("a", ["PLUG 000000c3 5 9600 200ms"])
    expect heard("a", "SEND 05 01") == ["SENT"]
    prepare("b", ["UNPLUG 000000b2"])
    expect heard("a", "LISTEN 1s") == ["LATE from=5 serial=000000a1", "LATE from=5 serial=000000c3"]
  })
}

test "callers share one string of sensors" with scenarios {
  with_server(() => {
    prepare("a", ["PLUG 000000a1 5 9600 2ms", "PLUG 000000b2 new 1200 1s doze:2s"])
    dozer = "000000b2 new 1200 1000000us doze:2000000us asleep"
    expect ask("b", "SENSORS") == ["OK 2", "000000a1 5 9600 2000us always awake", dozer]
    prepare("b", ["UNPLUG 000000a1"])
    expect ask("a", "UNPLUG 000000a1") == ["ERR no_such_sensor"]
    expect ask("a", "SENSORS") == ["OK 1", dozer]
  })
}

test "of callers who plug in the same serial number at once, one succeeds" with scenarios {
  with_server(() => {
    replies = simulate(
      only: [],
      () => tasks.map_index(3, i => ask("caller-{i}", "PLUG 000000a1 new 9600 2ms")[0]),
    )
    expect replies.sorted() == ["ERR duplicate_serial", "ERR duplicate_serial", "OK 0"]
  })
}

test "a misused command keeps the connection, and a line that isn't one closes it" with scenarios {
  with_server(() => {
    expect ask("a", "UNPLUG\n\nSENSORS") == ["ERR usage UNPLUG serial", "OK 0"]

    unknown = write_bytes("a", "HELLO\nSENSORS\n", 1s)
    expect unknown.bytes() == "ERR unknown_command\n" and unknown.is_closed()

    long = write_bytes("b", "SENSORS{" ".repeat(1024)}\n", 1s)
    expect long.bytes() == "ERR line_too_long\n" and long.is_closed()
  })
}

test "a line may have 1,024 bytes, and no more" with scenarios {
  with_server(() => {
    expect ask("a", "SENSORS".pad_end(1024)) == ["OK 0"]
    expect ask("a", "SENSORS".pad_end(1025)) == ["ERR line_too_long"]
  })
}

test "a connection is closed once it has been idle for 30 minutes" with scenarios {
  with_server(() => {
    prepare("a", ["SENSORS"])
    expect not write_bytes("a", "", 29m).is_closed()
    expect write_bytes("a", "", 2m).is_closed()
  })
}

test "a connection is closed once it has paused for a minute inside a line" with scenarios {
  with_server(() => {
    expect not write_bytes("a", "SENS", 59s).is_closed()
    expect write_bytes("a", "", 2s).is_closed()
  })
}

test "by default, the server starts with three dozen sensors" with scenarios {
  with_options([], () => expect ask("a", "SENSORS")[0] == "OK 36")
}

test "the options choose the string of sensors" with scenarios {
  with_options(["--sensors", "3", "--seed", "2"], () => {
    expect ask("a", "SENSORS")[1..].map(line => line[..8].parse_digits(16) else panic("no serial"))
      == stock.build(3, 2).sensors.map(sensor => Int(sensor.profile.serial))
  })
}

test "a shutdown doesn't wait for an idle caller" with scenarios {
  with_server(() => {
    prepare("a", ["SENSORS"])
    since = checkpoint()
    send_sigterm()
    expect since.exit_codes() == [0]
    expect checkpoint().at - since.at < 1000
  })
}

// ## Ordered faults

// ## Deaf sensors

test "a request that's lost does nothing, and looks as usual on the wire" with scenarios {
  with_one_sensor(() => {
    _ = drawn_by("SEND 01 03 07")
    prepare("a", ["DEAF 1a000001 2"])
    expect ask("a", "SEND 01 03 08") == ["OK 1", "SENT 105209 110418 0103082136"]
    expect ask("a", "FAULTS") == ["OK 1", "deaf 1a000001 1"]
    expect drawn_by("SEND 01 03 09") == []
    expect ask("a", "FAULTS") == ["OK 0"]
    expect drawn_by("SEND 01 02") == ["REPLY 321794 329086 018207090d47ec from=1 tag=7 value=2317"]
    expect ask("a", "TRACE")[3] == "3 105209 110418 9600 intact 0103082136 gateway"
  })
}

test "a frame for another sensor counts, and a lost one spends no step" with scenarios {
  with_one_sensor(() => {
    prepare("a", ["PLUG 1a800002 2 9600 2ms", "FAULT 1a000001 drop", "DEAF 1a000001 3"])
    expect drawn_by("SEND 02 01") == ["REPLY 6167 14501 02811a800002bad6 from=2 serial=1a800002"]
    expect drawn_by("SEND 01 01") == []
    prepare("a", ["NOISE 1s 55"])
    expect ask("b", "FAULTS")
      == ["OK 3", "1a000001 drop", "deaf 1a000001 1", "noise 1208334 1209376 9600 55"]
  })
}

test "a frame that would be missed anyway doesn't count" with scenarios {
  with_one_sensor(() => {
    prepare("a", ["DEAF 1a000001 1"])
    expect drawn_by("RAW 01010000") == []
    prepare("a", ["SPEED 19200"])
    expect drawn_by("SEND 01 01") == []
    prepare("a", ["SPEED 9600", "NOISE 0us 55"])
    expect ask("a", "SEND 01 01") is ["OK 1", clash] and clash.starts_with("CLASH 206251 210418 ")
    expect ask("a", "FAULTS") == ["OK 1", "deaf 1a000001 1"]

    // Nor does a frame to an address that nobody can have, or a malformed search.
    for line in ["SEND 00 01", "SEND f8 01", "SEND fc 01", "SEND fe 06"] {
      expect drawn_by(line) == []
    }

    expect ask("a", "FAULTS") == ["OK 1", "deaf 1a000001 1"]
  })
}

test "a deaf sensor sends the reply that it owed, and is busy meanwhile" with scenarios {
  with_one_sensor(() => {
    prepare("a", ["FAULT 1a000001 slow:198ms"])
    expect drawn_by("SEND 01 01") == []
    prepare("a", ["DEAF 1a000001 1"])
    expect ask("a", "SEND 01 01") == [
      "OK 2",
      "SENT 104167 108334 0101c1e0",
      "LATE 204167 212501 01811a000001fb0c from=1 serial=1a000001",
    ]
    expect ask("a", "FAULTS") == ["OK 1", "deaf 1a000001 1"]
  })
}

test "DEAF doesn't deselect a sensor, but the frame that it loses does" with scenarios {
  with_one_sensor(() => {
    _ = drawn_by("SEARCH 1a all")
    prepare("a", ["DEAF 1a000001 1"])
    expect ask("a", "SENSORS") == ["OK 1", "1a000001 1 9600 2000us always awake selected"]
    expect ask("a", "SEND fd 04 05") == ["OK 1", "SENT 109375 114584 fd040522f3"]
    expect ask("a", "SENSORS") == ["OK 1", "1a000001 1 9600 2000us always awake"]
    expect drawn_by("SEND fd 04 05") == []
  })
}

test "the frame that wakes a dozer doesn't count, and a lost one keeps it awake" with scenarios {
  with_one_sensor(() => {
    prepare("a", ["PLUG 1a800002 2 9600 2ms doze:150ms", "DEAF 1a800002 1"])
    expect drawn_by("SEND 02 01") == []
    expect ask("a", "FAULTS") == ["OK 1", "deaf 1a800002 1"]
    expect drawn_by("SEND 02 01") == []
    expect ask("a", "FAULTS") == ["OK 0"]
    expect drawn_by("SEND 02 01") == ["REPLY 214501 222835 02811a800002bad6 from=2 serial=1a800002"]
  })
}

test "a count replaces the last, outlasts refusals, and goes with its sensor" with scenarios {
  with_one_sensor(() => {
    prepare("a", ["DEAF 1a000001 9", "DEAF 1a000001 255", "FAULT 1a000001 none"])
    listed: List<Text> = ["OK 1", "deaf 1a000001 255"]
    expect ask("a", "FAULTS") == listed

    for rest in ["1", "1 0", "1 256", "9 0"] {
      expect ask("a", "DEAF 1a00000{rest}") == ["ERR usage DEAF serial none|count"]
      expect ask("a", "FAULTS") == listed
    }

    for count in ["1", "none"] {
      expect ask("a", "DEAF 1a000009 {count}") == ["ERR no_such_sensor"]
      expect ask("a", "FAULTS") == listed
    }

    prepare("a", ["DEAF 1a000001 none"])
    expect ask("a", "FAULTS") == ["OK 0"]
    prepare("a", ["DEAF 1a000001 9", "UNPLUG 1a000001", "PLUG 1a000001 1 9600 2ms"])
    expect ask("a", "FAULTS") == ["OK 0"]
  })
}

test "callers who ask a deaf sensor at once each take one off its count" with scenarios {
  with_one_sensor(() => {
    prepare("a", ["DEAF 1a000001 2"])
    replies = simulate(only: [], () => tasks.map_index(3, i => heard("caller-{i}", "SEND 01 01")))
    expect replies.sorted() == [["SENT"], ["SENT"], ["SENT", "REPLY from=1 serial=1a000001"]]
    expect ask("a", "FAULTS") == ["OK 0"]
  })
}

// ## The clock's end

fn late_main(now: Int) -> u8 {
  serve(cli.read<Options>("sensor-bus").listen, gateway.new(Bus.new(now)))
  0
}

// The server starts with no sensors, and with its clock as this many of `LISTEN 3600s` leave it.
fn after_hours(hours: Int, scenario: fn()) {
  scenarios.run(() => late_main(hours * hour), settings: ["--listen", "127.0.0.1:8090"], scenario)
}

fn with_an_hour_left(scenario: fn()) { after_hours(2_499_999_999, scenario) }

const clock_ended: List<Text> = ["ERR clock_ended"]

test "no connection is lost with the clock 54 seconds short of overflowing" with scenarios {
  after_hours(2_562_047_788, () => {
    prepare("a", ["PLUG 1a000001 1 9600 2ms", "PLUG 1a000002 2 9600 2ms doze:3600s"])
    _ = ask("a", "SEND 01 01")
    expect ask("a", "SENSORS") is ["OK 2", _, _]
    for line in ["SEND 01 02", "NOISE 3600s 55"] { expect ask("a", line) == clock_ended }
  })
}

test "once the clock has ended, every caller is told, and can still look" with scenarios {
  with_an_hour_left(() => {
    prepare("a", ["PLUG 1a000001 1 9600 2ms", "PLUG 1a000002 2 9600 2ms doze:3600s"])
    _ = drawn_by("SEND 01 01")
    expect drawn_by("SEND 02 01")
      == ["REPLY 8999999996400110334 8999999996400118668 02811a000002bb3e from=2 serial=1a000002"]
    prepare("a", ["LISTEN 3600s"])
    for caller in ["a", "b"] {
      expect ask(caller, "SEND 01 01") == clock_ended
      expect ask(caller, "SENSORS") == [
        "OK 2",
        "1a000001 1 9600 2000us always awake",
        "1a000002 2 9600 2000us doze:3600000000us asleep",
      ]
      expect ask(caller, "TRACE") is ["OK 4", _, _, _, _]
    }
  })
}

test "an ASSIGN that begins before the clock's end sends both its frames" with scenarios {
  with_an_hour_left(() => {
    prepare("a", ["PLUG 1a000001 1 9600 2ms", "LISTEN 3599999999us"])
    expect ask("a", "ASSIGN 1a000001 5") is [
      "OK 4",
      "SENT 8999999999999999999 9000000000000009374 fe06201a00000143b6",
      _,
      _,
      "REPLY 9000000000000116583 9000000000000124917 05841a0000013688 from=5 assigned=1a000001",
    ]
    expect ask("a", "ASSIGN 1a000001 6") == clock_ended
    expect ask("a", "SENSORS") == ["OK 1", "1a000001 5 9600 2000us always awake selected"]
  })
}

test "at the clock's very end, just the commands that need time are refused" with scenarios {
  with_an_hour_left(() => {
    prepare("a", ["PLUG 1a000001 1 9600 2ms", "FAULT 1a000001 drop", "DEAF 1a000001 2"])
    for _ in 0..16 { prepare("a", ["NOISE 3600s 55"]) }
    prepare("a", ["LISTEN 3600s"])
    for line in [
      "SEND 01 01", "RAW 00", "SEARCH *", "ASSIGN 1a000001 5", "LISTEN 0us", "NOISE 1s 55",
    ] {
      expect ask("a", line) == clock_ended
    }

    expect ask("a", "LISTEN 3601s") == ["ERR usage LISTEN span"]
    expect ask("a", "TRACE") == ["OK 0"]
    faults = ask("a", "FAULTS")
    expect faults[..3] == ["OK 18", "1a000001 drop", "deaf 1a000001 2"]
    expect faults[3..] == List.filled(16, "noise 9000000000000000000 9000000000000001042 9600 55")
    prepare("a", ["NOISE none", "FAULT 1a000001 ok", "DEAF 1a000001 1", "SPEED 1200", "TIMEOUT 1s"])
    prepare("a", ["UNPLUG 1a000001", "FAULTS", "PLUG 1a000001 1 9600 2ms"])
  })
}

test "a broadcast that's held past the clock's end still goes out" with scenarios {
  with_an_hour_left(() => {
    prepare("a", ["PLUG 1a000001 1 9600 3600s", "FAULT 1a000001 slow:3600s"])
    expect drawn_by("SEND 01 01") == []
    expect ask("a", "SEND ff 03 07") == [
      "OK 2",
      "LATE 9000000003600004167 9000000003600012501 01811a000001fb0c from=1 serial=1a000001",
      "SENT 9000000003600012501 9000000003600017710 ff030700c2",
    ]
    expect ask("a", "LISTEN 1s") == clock_ended
  })
}

test "of callers who want the clock's last hour at once, one gets it" with scenarios {
  with_an_hour_left(() => {
    replies = simulate(only: [], () => tasks.map_index(3, i => ask("caller-{i}", "LISTEN 3600s")))
    expect replies.sorted() == [clock_ended, clock_ended, ["OK 0"]]
  })
}
