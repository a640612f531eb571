// These tests run the real main on a simulated network.
import tasks
import server/scenarios { checkpoint, send_sigterm, write_bytes }

fn with_server(scenario: fn()) {
  scenarios.run(main, settings: ["--listen", "127.0.0.1:8090"], scenario)
}

// Sends a line on the named connection, which stays open, and returns the reply's lines.
fn ask(caller: Str, line: Str) -> List<Text> {
  write_bytes(caller, "{line}\n", 1s).bytes().utf8_lossy().lines().map(each => copy each)
}

// Runs commands that have nothing to report.
fn prepare(caller: Str, lines: [Str]) {
  for line in lines { expect ask(caller, line) == ["OK 0"] }
}

test "callers share one string of sensors" with scenarios {
  with_server(() => {
    prepare("a", ["PLUG 000000a1 5 9600 2ms", "PLUG 000000b2 new 1200 1s"])
    expect ask("b", "SENSORS") == ["OK 2", "000000a1 5 9600 2000us", "000000b2 new 1200 1000000us"]
    prepare("b", ["UNPLUG 000000a1"])
    expect ask("a", "UNPLUG 000000a1") == ["ERR no_such_sensor"]
    expect ask("a", "SENSORS") == ["OK 1", "000000b2 new 1200 1000000us"]
  })
}

test "of callers who plug in the same serial number at once, one succeeds" with scenarios {
  with_server(() => {
    replies = simulate(
      only: [],
      () => tasks.map_index(3, i => ask("caller-{i}", "PLUG 000000a1 new 9600 2ms")[0]),
    )
    expect replies.sorted() == ["ERR duplicate_serial", "ERR duplicate_serial", "OK 0"]
  })
}

test "a misused command keeps the connection, and a line that isn't one closes it" with scenarios {
  with_server(() => {
    expect ask("a", "UNPLUG\n\nSENSORS") == ["ERR usage UNPLUG serial", "OK 0"]

    unknown = write_bytes("a", "HELLO\nSENSORS\n", 1s)
    expect unknown.bytes() == "ERR unknown_command\n" and unknown.is_closed()

    long = write_bytes("b", "SENSORS{" ".repeat(1024)}\n", 1s)
    expect long.bytes() == "ERR line_too_long\n" and long.is_closed()
  })
}

test "a shutdown doesn't wait for an idle caller" with scenarios {
  with_server(() => {
    prepare("a", ["SENSORS"])
    since = checkpoint()
    send_sigterm()
    expect since.exit_codes() == [0]
    expect checkpoint().at - since.at < 1000
  })
}
