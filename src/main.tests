// Runs the real main on a simulated network. One whole session, the options and the shutdown are
// tested here. The protocol is tested in scenes/, which has a file for each subject.
import server/scenarios { checkpoint, send_sigterm }
import ./bus { Bus }
import ./scenes/caller { ask, prepare }
import ./timing { hour }

pub fn with_options(options: [Text], scenario: fn()) {
  scenarios.run(main, settings: ["--listen", "127.0.0.1:8090"] + options, scenario)
}

// The server starts with no sensors, so that each test can plug in its own.
pub fn with_server(scenario: fn()) { with_options(["--sensors", "0"], scenario) }

pub fn with_one_sensor(scenario: fn()) {
  with_server(() => {
    prepare("a", ["PLUG 1a000001 1 9600 2ms"])
    scenario()
  })
}

fn late_main(now: Int) -> u8 {
  serve(cli.read<Options>("sensor-bus").listen, gateway.new(Bus.new(now)))
  0
}

// The server starts with no sensors, and with its clock as this many of `LISTEN 3600s` leave it.
pub fn after_hours(hours: Int, scenario: fn()) {
  scenarios.run(() => late_main(hours * hour), settings: ["--listen", "127.0.0.1:8090"], scenario)
}

test "the session in README.md runs as shown" with scenarios {
  with_server(() => {
    expect ask("a", "PLUG 1a000001 new 9600 2ms") == ["OK 0"]
    expect ask("a", "PLUG 1a800002 new 9600 3ms") == ["OK 0"]
    expect ask("a", "SEARCH 1a")
      == ["OK 2", "SENT 0 9375 fe05081a000000e243", "GARBLED 11375 20709 000000000000029934"]
    expect ask("a", "SEARCH 1a8") == [
      "OK 2",
      "SENT 109375 118750 fe050c1a800000126b",
      "REPLY 121750 130084 00811a800002bb34 from=new serial=1a800002",
    ]
    expect ask("a", "ASSIGN 1a800002 5") == [
      "OK 4",
      "SENT 218750 228125 fe06201a800002025f",
      "REPLY 231125 239459 00811a800002bb34 from=new serial=1a800002",
      "SENT 328125 333334 fd040522f3",
      "REPLY 336334 344668 05841a8000027761 from=5 assigned=1a800002",
    ]
    expect ask("a", "SEND ff 03 07") == ["OK 1", "SENT 433334 438543 ff030700c2"]
    expect ask("a", "SEND 05 02") == [
      "OK 2",
      "SENT 538543 542710 05028321",
      "REPLY 545710 553002 058207084ef64d from=5 tag=7 value=2126",
    ]
    expect ask("a", "TRACE 10") == [
      "OK 2",
      "11 538543 542710 9600 intact 05028321 gateway",
      "12 545710 553002 9600 intact 058207084ef64d 1a800002 delay=3000",
    ]
  })
}

test "by default, the server starts with three dozen sensors" with scenarios {
  with_options([], () => expect ask("a", "SENSORS")[0] == "OK 36")
}

test "the options choose the string of sensors" with scenarios {
  with_options(["--sensors", "3", "--seed", "2"], () => {
    expect ask("a", "SENSORS")[1..].map(line => line[..8].parse_digits(16) else panic("no serial"))
      == stock.build(3, 2).sensors.map(sensor => Int(sensor.profile.serial))
  })
}

test "a shutdown doesn't wait for an idle caller" with scenarios {
  with_server(() => {
    prepare("a", ["SENSORS"])
    since = checkpoint()
    send_sigterm()
    expect since.exit_codes() == [0]
    expect checkpoint().at - since.at < 1000
  })
}
