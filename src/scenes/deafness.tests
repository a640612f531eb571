// DEAF, which makes a sensor miss requests.
import tasks
import server/scenarios
import ../main { with_one_sensor }
import ./caller { ask, drawn_by, heard, prepare }

test "a count replaces the last, outlasts refusals, and goes with its sensor" with scenarios {
  with_one_sensor(() => {
    prepare("a", ["DEAF 1a000001 9", "DEAF 1a000001 255", "FAULT 1a000001 none"])
    listed: List<Text> = ["OK 1", "deaf 1a000001 255"]
    expect ask("a", "FAULTS") == listed

    for line in ["DEAF 1a000001", "DEAF 1a000001 0", "DEAF 1a000001 256", "DEAF 1a000009 0"] {
      expect ask("a", line) == ["ERR usage DEAF serial none|count"]
      expect ask("a", "FAULTS") == listed
    }

    for count in ["1", "none"] {
      expect ask("a", "DEAF 1a000009 {count}") == ["ERR no_such_sensor"]
      expect ask("a", "FAULTS") == listed
    }

    prepare("a", ["DEAF 1a000001 none"])
    expect ask("a", "FAULTS") == ["OK 0"]
    prepare("a", ["DEAF 1a000001 9", "UNPLUG 1a000001", "PLUG 1a000001 1 9600 2ms"])
    expect ask("a", "FAULTS") == ["OK 0"]
  })
}

test "a request that's lost does nothing, and looks as usual on the wire" with scenarios {
  with_one_sensor(() => {
    _ = drawn_by("SEND 01 03 07")
    prepare("a", ["DEAF 1a000001 2"])
    expect ask("a", "SEND 01 03 08") == ["OK 1", "SENT 105209 110418 0103082136"]
    expect ask("a", "FAULTS") == ["OK 1", "deaf 1a000001 1"]
    expect drawn_by("SEND 01 03 09") == []
    expect ask("a", "FAULTS") == ["OK 0"]
    expect drawn_by("SEND 01 02") == ["REPLY 321794 329086 018207090d47ec from=1 tag=7 value=2317"]
    expect ask("a", "TRACE")[3] == "3 105209 110418 9600 intact 0103082136 gateway"
  })
}

test "a frame for another sensor counts, and a lost one spends no step" with scenarios {
  with_one_sensor(() => {
    prepare("a", ["PLUG 1a800002 2 9600 2ms", "FAULT 1a000001 drop", "DEAF 1a000001 3"])
    expect drawn_by("SEND 02 01") == ["REPLY 6167 14501 02811a800002bad6 from=2 serial=1a800002"]
    expect drawn_by("SEND 01 01") == []
    prepare("a", ["NOISE 1s 55"])
    expect ask("b", "FAULTS")
      == ["OK 3", "1a000001 drop", "deaf 1a000001 1", "noise 1208334 1209376 9600 55"]
  })
}

test "a frame that would be missed anyway doesn't count" with scenarios {
  with_one_sensor(() => {
    prepare("a", ["DEAF 1a000001 1"])
    expect drawn_by("RAW 01010000") == []
    prepare("a", ["SPEED 19200"])
    expect drawn_by("SEND 01 01") == []
    prepare("a", ["SPEED 9600", "NOISE 0us 55"])
    expect ask("a", "SEND 01 01") is ["OK 1", clash] and clash.starts_with("CLASH 206251 210418 ")
    expect ask("a", "FAULTS") == ["OK 1", "deaf 1a000001 1"]

    // Nor does a frame to an address that nobody can have, or a malformed search.
    for line in ["SEND 00 01", "SEND f8 01", "SEND fc 01", "SEND fe 06"] {
      expect drawn_by(line) == []
    }

    expect ask("a", "FAULTS") == ["OK 1", "deaf 1a000001 1"]
  })
}

test "a deaf sensor sends the reply that it owed, and is busy meanwhile" with scenarios {
  with_one_sensor(() => {
    prepare("a", ["FAULT 1a000001 slow:198ms"])
    expect drawn_by("SEND 01 01") == []
    prepare("a", ["DEAF 1a000001 1"])
    expect ask("a", "SEND 01 01") == [
      "OK 2",
      "SENT 104167 108334 0101c1e0",
      "LATE 204167 212501 01811a000001fb0c from=1 serial=1a000001",
    ]
    expect ask("a", "FAULTS") == ["OK 1", "deaf 1a000001 1"]
  })
}

test "DEAF doesn't deselect a sensor, but the frame that it loses does" with scenarios {
  with_one_sensor(() => {
    _ = drawn_by("SEARCH 1a all")
    prepare("a", ["DEAF 1a000001 1"])
    expect ask("a", "SENSORS") == ["OK 1", "1a000001 1 9600 2000us always awake selected"]
    expect ask("a", "SEND fd 04 05") == ["OK 1", "SENT 109375 114584 fd040522f3"]
    expect ask("a", "SENSORS") == ["OK 1", "1a000001 1 9600 2000us always awake"]
    expect drawn_by("SEND fd 04 05") == []
  })
}

test "the frame that wakes a dozer doesn't count, and a lost one keeps it awake" with scenarios {
  with_one_sensor(() => {
    prepare("a", ["PLUG 1a800002 2 9600 2ms doze:150ms", "DEAF 1a800002 1"])
    expect drawn_by("SEND 02 01") == []
    expect ask("a", "FAULTS") == ["OK 1", "deaf 1a800002 1"]
    expect drawn_by("SEND 02 01") == []
    expect ask("a", "FAULTS") == ["OK 0"]
    expect drawn_by("SEND 02 01") == ["REPLY 214501 222835 02811a800002bad6 from=2 serial=1a800002"]
  })
}

test "callers who ask a deaf sensor at once each take one off its count" with scenarios {
  with_one_sensor(() => {
    prepare("a", ["DEAF 1a000001 2"])
    replies = simulate(only: [], () => tasks.map_index(3, i => heard("caller-{i}", "SEND 01 01")))
    expect replies.sorted() == [["SENT"], ["SENT"], ["SENT", "REPLY from=1 serial=1a000001"]]
    expect ask("a", "FAULTS") == ["OK 0"]
  })
}
