// The clock's end. These start the clock late, where a caller would have to run it there.
import tasks
import server/scenarios
import ../main { after_hours }
import ./caller { ask, drawn_by, prepare }

fn with_an_hour_left(scenario: fn()) { after_hours(2_499_999_999, scenario) }

const clock_ended: List<Text> = ["ERR clock_ended"]

test "no connection is lost with the clock 54 seconds short of overflowing" with scenarios {
  after_hours(2_562_047_788, () => {
    prepare("a", ["PLUG 1a000001 1 9600 2ms", "PLUG 1a000002 2 9600 2ms doze:3600s"])
    _ = ask("a", "SEND 01 01")
    expect ask("a", "SENSORS") is ["OK 2", _, _]
    for line in ["SEND 01 02", "NOISE 3600s 55"] { expect ask("a", line) == clock_ended }
  })
}

test "once the clock has ended, every caller is told, and can still look" with scenarios {
  with_an_hour_left(() => {
    prepare("a", ["PLUG 1a000001 1 9600 2ms", "PLUG 1a000002 2 9600 2ms doze:3600s"])
    _ = drawn_by("SEND 01 01")
    expect drawn_by("SEND 02 01")
      == ["REPLY 8999999996400110334 8999999996400118668 02811a000002bb3e from=2 serial=1a000002"]
    prepare("a", ["LISTEN 3600s"])
    for caller in ["a", "b"] {
      expect ask(caller, "SEND 01 01") == clock_ended
      expect ask(caller, "SENSORS") == [
        "OK 2",
        "1a000001 1 9600 2000us always awake",
        "1a000002 2 9600 2000us doze:3600000000us asleep",
      ]
      expect ask(caller, "TRACE") is ["OK 4", _, _, _, _]
    }
  })
}

test "an ASSIGN that begins before the clock's end sends both its frames" with scenarios {
  with_an_hour_left(() => {
    prepare("a", ["PLUG 1a000001 1 9600 2ms", "LISTEN 3599999999us"])
    expect ask("a", "ASSIGN 1a000001 5") is [
      "OK 4",
      "SENT 8999999999999999999 9000000000000009374 fe06201a00000143b6",
      _,
      _,
      "REPLY 9000000000000116583 9000000000000124917 05841a0000013688 from=5 assigned=1a000001",
    ]
    expect ask("a", "ASSIGN 1a000001 6") == clock_ended
    expect ask("a", "SENSORS") == ["OK 1", "1a000001 5 9600 2000us always awake selected"]
  })
}

test "at the clock's very end, just the commands that need time are refused" with scenarios {
  with_an_hour_left(() => {
    prepare("a", ["PLUG 1a000001 1 9600 2ms", "FAULT 1a000001 drop", "DEAF 1a000001 2"])
    for _ in 0..16 { prepare("a", ["NOISE 3600s 55"]) }
    prepare("a", ["LISTEN 3600s"])
    for line in [
      "SEND 01 01", "RAW 00", "SEARCH *", "ASSIGN 1a000001 5", "LISTEN 0us", "NOISE 1s 55",
    ] {
      expect ask("a", line) == clock_ended
    }

    expect ask("a", "LISTEN 3601s") == ["ERR usage LISTEN span"]
    expect ask("a", "TRACE") == ["OK 0"]
    faults = ask("a", "FAULTS")
    expect faults[..3] == ["OK 18", "1a000001 drop", "deaf 1a000001 2"]
    expect faults[3..] == List.filled(16, "noise 9000000000000000000 9000000000000001042 9600 55")
    prepare("a", ["NOISE none", "FAULT 1a000001 ok", "DEAF 1a000001 1", "SPEED 1200", "TIMEOUT 1s"])
    prepare("a", ["UNPLUG 1a000001", "FAULTS", "PLUG 1a000001 1 9600 2ms"])
  })
}

test "a broadcast that's held past the clock's end still goes out" with scenarios {
  with_an_hour_left(() => {
    prepare("a", ["PLUG 1a000001 1 9600 3600s", "FAULT 1a000001 slow:3600s"])
    expect drawn_by("SEND 01 01") == []
    expect ask("a", "SEND ff 03 07") == [
      "OK 2",
      "LATE 9000000003600004167 9000000003600012501 01811a000001fb0c from=1 serial=1a000001",
      "SENT 9000000003600012501 9000000003600017710 ff030700c2",
    ]
    expect ask("a", "LISTEN 1s") == clock_ended
  })
}

test "noise past the clock's end is heard only by a command that began in time" with scenarios {
  with_an_hour_left(() => {
    prepare("a", ["LISTEN 3599s", "NOISE 2s 55", "NOISE 5s aa"])
    expect ask("a", "LISTEN 3s") == ["OK 1", "GARBLED 9000000000001000000 9000000000001001042 55"]
    expect ask("a", "LISTEN 3s") == clock_ended
    expect ask("a", "FAULTS") == ["OK 1", "noise 9000000000004000000 9000000000004001042 9600 aa"]
  })
}

test "of callers who want the clock's last hour at once, one gets it" with scenarios {
  with_an_hour_left(() => {
    replies = simulate(only: [], () => tasks.map_index(3, i => ask("caller-{i}", "LISTEN 3600s")))
    expect replies.sorted() == [clock_ended, clock_ended, ["OK 0"]]
  })
}
