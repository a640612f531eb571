// NOISE, which takes its turn on the wire as an owed reply does.
import tasks
import server/scenarios
import ../main { with_one_sensor, with_server }
import ./caller { ask, drawn_by, heard, prepare }

test "noise garbles a reply and clashes with a frame, and 16 may wait" with scenarios {
  with_one_sensor(() => {
    prepare("a", ["NOISE 8ms 55"])
    expect drawn_by("SEND 01 01") is [line] and line.starts_with("GARBLED 6167 14501 ")
    expect ask("a", "TRACE 2") == ["OK 1", "3 8000 9042 9600 collided 55 noise"]
    prepare("a", ["NOISE 0us 55"])
    expect ask("a", "SEND 01 01") is ["OK 1", clash] and clash.starts_with("CLASH 104167 108334 ")

    for _ in 0..16 { prepare("a", ["NOISE 1s 00"]) }
    expect ask("a", "NOISE 1s 00") == ["ERR too_much_noise"]
    expect ask("a", "NOISE 1s 0") == ["ERR usage NOISE none|span hex"]
    expect ask("a", "FAULTS")[0] == "OK 16"
    prepare("a", ["NOISE none", "LISTEN 2s"])
  })
}

test "noise alone neither wakes nor deselects a sensor, and spends no step" with scenarios {
  with_one_sensor(() => {
    _ = heard("a", "SEARCH * all")
    prepare("a", ["PLUG 00000002 2 9600 2ms doze:1s", "FAULT 1a000001 ok", "NOISE 0s 0101c1e0"])
    expect heard("a", "LISTEN 100ms") == ["GARBLED"]
    expect ask("a", "SENSORS")[1..] == [
      "1a000001 1 9600 2000us always awake selected",
      "00000002 2 9600 2000us doze:1000000us asleep",
    ]
    expect ask("a", "FAULTS") == ["OK 1", "1a000001 ok"]
  })
}

test "noise can hold a frame back until a dozer is asleep" with scenarios {
  with_server(() => {
    prepare("a", ["PLUG 1a000001 1 9600 2ms doze:200ms"])
    expect heard("a", "SEND 01 01") == ["SENT"]
    prepare("a", ["NOISE 50ms {"55".repeat(256)}"])
    expect heard("a", "ASSIGN 1a000001 5")
      == ["SENT", "REPLY from=1 serial=1a000001", "GARBLED", "SENT"]

    prepare("a", ["NOISE 1s 55"])
    expect heard("a", "SEND ff 03 07") == ["GARBLED", "SENT"]
    expect heard("a", "SEND 01 02") == ["SENT", "REPLY from=1 refused=no_sample"]
  })
}

test "canceling noise leaves scripts and replies, and unplugging leaves noise" with scenarios {
  with_one_sensor(() => {
    prepare("a", ["FAULT 1a000001 slow:1s drop"])
    expect drawn_by("SEND 01 01") == []
    for _ in 0..16 { prepare("a", ["NOISE 902ms 00"]) }
    prepare("b", ["NOISE none"])
    expect ask("a", "FAULTS") == ["OK 1", "1a000001 drop"]
    expect heard("a", "LISTEN 1s") == ["LATE from=1 serial=1a000001"]

    prepare("a", ["NOISE 1ms 00", "FAULT 1a000001 none", "UNPLUG 1a000001"])
    expect heard("a", "LISTEN 1s") == ["GARBLED"]
  })
}

test "of callers who order the sixteenth noise at once, one succeeds" with scenarios {
  with_server(() => {
    for i in 0..15 { prepare("a", ["NOISE {i}s 00"]) }
    replies = simulate(only: [], () => tasks.map_index(3, i => ask("caller-{i}", "NOISE 1s 55")[0]))
    expect replies.sorted() == ["ERR too_much_noise", "ERR too_much_noise", "OK 0"]

    // Noise that has been heard makes room.
    expect ask("a", "LISTEN 1ms") == ["OK 1", "GARBLED 0 1042 00"]
    prepare("a", ["NOISE 1s 55"])
  })
}
