// PLUG, UNPLUG and SENSORS.
import tasks
import server/scenarios
import ../main { with_server }
import ./caller { ask, heard, prepare }

test "callers share one string of sensors" with scenarios {
  with_server(() => {
    prepare("a", ["PLUG 000000a1 5 9600 2ms", "PLUG 000000b2 new 1200 1s doze:2s"])
    dozer = "000000b2 new 1200 1000000us doze:2000000us asleep"
    expect ask("b", "SENSORS") == ["OK 2", "000000a1 5 9600 2000us always awake", dozer]
    prepare("b", ["UNPLUG 000000a1"])
    expect ask("a", "UNPLUG 000000a1") == ["ERR no_such_sensor"]
    expect ask("a", "SENSORS") == ["OK 1", dozer]
  })
}

test "of callers who plug in the same serial number at once, one succeeds" with scenarios {
  with_server(() => {
    replies = simulate(
      only: [],
      () => tasks.map_index(3, i => ask("caller-{i}", "PLUG 000000a1 new 9600 2ms")[0]),
    )
    expect replies.sorted() == ["ERR duplicate_serial", "ERR duplicate_serial", "OK 0"]
  })
}

test "on a full bus, duplicate_serial comes before bus_full" with scenarios {
  with_server(() => {
    for serial in 0x01..=0xf7 { prepare("a", ["PLUG {serial.hex(8)} new 9600 2ms"]) }
    expect ask("a", "PLUG 000000f8 new 9600 2ms") == ["ERR bus_full"]
    expect ask("a", "PLUG 00000001 new 9600 2ms") == ["ERR duplicate_serial"]
  })
}

test "an unplugged sensor takes its reply with it" with scenarios {
  with_server(() => {
    prepare("a", ["PLUG 000000a1 5 9600 150ms"])
    expect heard("a", "SEND 05 01") == ["SENT"]
    prepare("a", ["UNPLUG 000000a1", "LISTEN 1s"])
  })
}

test "unplugging a sensor leaves the others' replies to come" with scenarios {
  with_server(() => {
    prepare("a", ["PLUG 000000a1 5 9600 150ms", "PLUG 000000b2 5 9600 155ms"])
    prepare("a", ["PLUG 000000c3 5 9600 200ms"])
    expect heard("a", "SEND 05 01") == ["SENT"]
    prepare("b", ["UNPLUG 000000b2"])
    expect heard("a", "LISTEN 1s") == ["LATE from=5 serial=000000a1", "LATE from=5 serial=000000c3"]
  })
}
