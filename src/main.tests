// Runs the real main on a simulated network. Its options and its shutdown are tested here, and the
// protocol in scenes/, which has a file for each subject.
import server/scenarios { checkpoint, send_sigterm }
import ./bus { Bus }
import ./scenes/caller { ask, prepare }
import ./timing { hour }

pub fn with_options(options: [Text], scenario: fn()) {
  scenarios.run(main, settings: ["--listen", "127.0.0.1:8090"] + options, scenario)
}

// The server starts with no sensors, so that each test can plug in its own.
pub fn with_server(scenario: fn()) { with_options(["--sensors", "0"], scenario) }

pub fn with_one_sensor(scenario: fn()) {
  with_server(() => {
    prepare("a", ["PLUG 1a000001 1 9600 2ms"])
    scenario()
  })
}

fn late_main(now: Int) -> u8 {
  serve(cli.read<Options>("sensor-bus").listen, gateway.new(Bus.new(now)))
  0
}

// The server starts with no sensors, and with its clock as this many of `LISTEN 3600s` leave it.
pub fn after_hours(hours: Int, scenario: fn()) {
  scenarios.run(() => late_main(hours * hour), settings: ["--listen", "127.0.0.1:8090"], scenario)
}

test "by default, the server starts with three dozen sensors" with scenarios {
  with_options([], () => expect ask("a", "SENSORS")[0] == "OK 36")
}

test "the options choose the string of sensors" with scenarios {
  with_options(["--sensors", "3", "--seed", "2"], () => {
    expect ask("a", "SENSORS")[1..].map(line => line[..8].parse_digits(16) else panic("no serial"))
      == stock.build(3, 2).sensors.map(sensor => Int(sensor.profile.serial))
  })
}

test "a shutdown doesn't wait for an idle caller" with scenarios {
  with_server(() => {
    prepare("a", ["SENSORS"])
    since = checkpoint()
    send_sigterm()
    expect since.exit_codes() == [0]
    expect checkpoint().at - since.at < 1000
  })
}
