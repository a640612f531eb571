// FAULT, whose scripts drop, slow, cut or flip a sensor's replies.
import tasks
import server/scenarios
import ../main { with_one_sensor, with_server }
import ./caller { ask, drawn_by, expect_spoiled, heard, prepare }

// ## Ordering and spending steps

test "a script replaces the last, and they're listed in the order of the sensors" with scenarios {
  with_one_sensor(() => {
    prepare("a", ["PLUG 00000002 2 9600 2ms", "FAULT 00000002 ok", "FAULT 1a000001 ok ok repeat"])
    prepare("b", ["FAULT 1a000001 drop"])
    expect ask("a", "FAULTS") == ["OK 2", "1a000001 drop", "00000002 ok"]
    prepare("b", ["FAULT 1a000001 none"])
    expect ask("b", "FAULT 1a000009 none") == ["ERR no_such_sensor"]
    expect ask("a", "FAULTS") == ["OK 1", "00000002 ok"]
  })
}

test "a script repeats, outlasts refused commands, and goes with its sensor" with scenarios {
  with_one_sensor(() => {
    prepare("a", ["FAULT 1a000001 drop slow:1ms ok repeat"])
    for line in ["SEND ff 03 07", "SEND 02 01", "SEND 01 01"] { expect drawn_by(line) == [] }
    listed: List<Text> = ["OK 1", "1a000001 slow:1000us ok drop repeat"]
    expect ask("b", "FAULTS") == listed

    for line in [
      "FAULT 1a000001 repeat",
      "FAULT 1a000001 ok cut:8",
      "FAULT 1a000009 flip:0",  // `usage` comes before `no_such_sensor`.
      "FAULT 1a000001{" ok".repeat(17)}",
    ] {
      expect ask("a", line) == ["ERR usage FAULT serial none|step... [repeat]"]
      expect ask("b", "FAULTS") == listed
    }

    expect ask("a", "FAULT 1a000009 drop") == ["ERR no_such_sensor"]
    expect ask("b", "FAULTS") == listed
    prepare("a", ["UNPLUG 1a000001", "PLUG 1a000001 1 9600 2ms"])
    expect ask("b", "FAULTS") == ["OK 0"]
  })
}

test "a search and a refusal each spend a step, and a missed frame doesn't" with scenarios {
  with_one_sensor(() => {
    prepare("a", ["FAULT 1a000001 drop drop ok"])
    for line in ["SEARCH 1a all", "SEND 01 77", "RAW 01 01 0000", "SEARCH 1b all", "SEARCH 1a"] {
      expect drawn_by(line) == []
    }

    expect ask("a", "FAULTS") == ["OK 1", "1a000001 ok"]
  })
}

test "callers who ask a flaky sensor at once each spend one step" with scenarios {
  with_one_sensor(() => {
    prepare("a", ["FAULT 1a000001 drop ok drop ok drop"])
    replies = simulate(only: [], () => tasks.map_index(3, i => heard("caller-{i}", "SEND 01 01")))
    expect replies.sorted() == [["SENT"], ["SENT"], ["SENT", "REPLY from=1 serial=1a000001"]]
    expect ask("a", "FAULTS") == ["OK 1", "1a000001 ok drop"]
  })
}

// ## Dropped and slowed replies

test "a drop frees its sensor at once, and slow:0us shows only in the trace" with scenarios {
  with_server(() => {
    prepare("a", ["PLUG 1a000001 1 9600 150ms", "FAULT 1a000001 drop slow:0us"])
    expect drawn_by("SEND 01 01") == []
    prepare("a", ["TIMEOUT 1s"])
    expect drawn_by("SEND 01 01") == ["REPLY 258334 266668 01811a000001fb0c from=1 serial=1a000001"]
    expect ask("a", "TRACE 2")
      == ["OK 1", "3 258334 266668 9600 intact 01811a000001fb0c 1a000001 delay=150000 fault=slow"]
  })
}

test "a slowed reply is late by the sum, and a new script doesn't change it" with scenarios {
  with_one_sensor(() => {
    prepare("a", ["FAULT 1a000001 slow:98ms"])
    expect drawn_by("SEND 01 01") == []
    prepare("a", ["FAULT 1a000001 drop"])
    expect ask("a", "LISTEN 1s")
      == ["OK 1", "LATE 104167 112501 01811a000001fb0c from=1 serial=1a000001"]
    expect ask("a", "TRACE 1") == [
      "OK 1",
      "2 104167 112501 9600 intact 01811a000001fb0c 1a000001 delay=100000 late fault=slow",
    ]
    expect ask("a", "FAULTS") == ["OK 1", "1a000001 drop"]
  })
}

test "a slowed sensor is busy meanwhile, even for more than an hour" with scenarios {
  with_server(() => {
    prepare("a", ["PLUG 1a000001 1 9600 3600s", "FAULT 1a000001 slow:3600s ok", "TIMEOUT 3600s"])
    expect drawn_by("SEND 01 01") == []
    expect drawn_by("SEND 01 02")
      == ["LATE 7200004167 7200012501 01811a000001fb0c from=1 serial=1a000001"]
    expect ask("a", "TRACE 2")[1].ends_with(" delay=7200000000 late fault=slow")
    expect ask("a", "FAULTS") == ["OK 1", "1a000001 ok"]
  })
}

// ## Cut and flipped replies

test "a flipped or cut reply is heard as it was sent, and traced as damaged" with scenarios {
  with_one_sensor(() => {
    prepare("a", ["FAULT 1a000001 flip:3 cut:3"])
    expect drawn_by("SEND 01 01") == ["GARBLED 6167 14501 0181e5000001fb0c"]
    expect drawn_by("SEND 01 01") == ["GARBLED 110334 113459 01811a"]
    lines = ask("a", "TRACE")
    expect lines[2] == "2 6167 14501 9600 damaged 0181e5000001fb0c 1a000001 delay=2000 fault=flip"
    expect lines[4] == "4 110334 113459 9600 damaged 01811a 1a000001 delay=2000 fault=cut"
  })
}

test "a cut reply that happens to pass the check is spoiled, but not in the trace" with scenarios {
  with_one_sensor(() => {
    prepare("a", ["PLUG 1a000054 2 9600 2ms", "FAULT 1a000054 cut:7"])
    lines = drawn_by("SEND 02 01")
    expect lines.size == 1 and lines[0].starts_with("GARBLED 6167 13459 02811a000054")
    expect_spoiled(lines[0], "GARBLED 6167 13459", 7)
    expect ask("a", "TRACE 1")
      == ["OK 1", "2 6167 13459 9600 damaged 02811a0000543b 1a000054 delay=2000 fault=cut"]
  })
}

test "only the bytes that a cut leaves can collide" with scenarios {
  with_one_sensor(() => {
    prepare("a", ["PLUG 1a800002 1 9600 5125us", "FAULT 1a000001 cut:3 cut:4"])
    expect drawn_by("SEND 01 01")
      == ["GARBLED 6167 9292 01811a", "REPLY 9292 17626 01811a800002bae5 from=1 serial=1a800002"]
    expect drawn_by("SEND 01 01") is [line] and line.starts_with("GARBLED 110334 121793 ")
    expect ask("a", "TRACE")[5]
      == "5 110334 114501 9600 collided 01811a00 1a000001 delay=2000 fault=cut"
  })
}

test "a flipped reply at another speed is traced as that, with its fault" with scenarios {
  with_one_sensor(() => {
    prepare("a", ["FAULT 1a000001 flip:8", "TIMEOUT 0s"])
    expect drawn_by("SEND 01 02") == []
    prepare("b", ["SPEED 19200"])
    expect heard("b", "LISTEN 1s") == ["GARBLED"]
    expect ask("a", "TRACE 1")
      == ["OK 1", "2 6167 11376 9600 wrong_speed 01ff02e0ce 1a000001 delay=2000 late fault=flip"]
  })
}
