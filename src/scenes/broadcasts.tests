// A broadcast, which reaches every awake sensor at its speed and draws no reply.
import server/scenarios
import ../main { with_one_sensor, with_server }
import ./caller { ask, drawn_by, expect_spoiled, heard, prepare }

test "a broadcast reaches the awake sensors at its speed, and none replies" with scenarios {
  with_server(() => {
    prepare("a", ["PLUG 00000001 1 9600 2ms", "PLUG 00000002 2 9600 2ms"])
    prepare("a", ["PLUG 00000003 3 9600 2ms doze:1s", "PLUG 00000004 4 19200 2ms"])
    expect heard("a", "SEND ff 03 07") == ["SENT"]
    expect heard("a", "SEND 01 02") == ["SENT", "REPLY from=1 tag=7 value=1801"]
    expect heard("a", "SEND 02 02") == ["SENT", "REPLY from=2 tag=7 value=1802"]
    expect heard("a", "SEND 03 02") == ["SENT", "REPLY from=3 refused=no_sample"]
    for order in ["01", "02", "77"] { expect heard("a", "SEND ff {order}") == ["SENT"] }
    prepare("a", ["LISTEN 3600s", "SPEED 19200"])
    expect heard("a", "SEND 04 02") == ["SENT", "REPLY from=4 refused=no_sample"]
  })
}

test "a broadcast waits for a late answer that would have ruined it" with scenarios {
  with_server(() => {
    prepare("a", ["PLUG 00000001 1 9600 101ms"])
    expect heard("a", "SEND 01 01") == ["SENT"]
    expect heard("a", "SEND ff 03 07") == ["LATE from=1 serial=00000001", "SENT"]
    prepare("a", ["TIMEOUT 1s"])
    expect heard("a", "SEND 01 02") == ["SENT", "REPLY from=1 tag=7 value=1801"]
  })
}

test "a broadcast gives the lone choice an address, though it owed a reply" with scenarios {
  with_server(() => {
    prepare("a", ["PLUG 1a000001 new 9600 150ms", "PLUG 1b000001 new 9600 2ms"])
    expect heard("a", "SEARCH 1a") == ["SENT"]
    expect heard("a", "SEND ff 04 09") == ["LATE from=new serial=1a000001", "SENT"]
    prepare("a", ["LISTEN 1s", "TIMEOUT 1s"])
    expect heard("a", "SEND 09 01") == ["SENT", "REPLY from=9 serial=1a000001"]
  })
}

test "a broadcast waits for noise, and no sensor obeys noise that spells one" with scenarios {
  with_one_sensor(() => {
    prepare("a", ["NOISE 1ms ff030700c2"])
    expect ask("a", "FAULTS") == ["OK 1", "noise 1000 6209 9600 ff030700c2"]
    lines = ask("a", "SEND ff 01")
    expect lines[1].starts_with("GARBLED 1000 6209 ff030700")
    expect_spoiled(lines[1], "GARBLED 1000 6209", 5)
    expect lines[2..] == ["SENT 6209 10376 ff018180"]
    expect ask("a", "TRACE")[1] == "1 1000 6209 9600 damaged ff030700c2 noise"
    expect drawn_by("SEND 01 02") == ["REPLY 116543 121752 01ff02e031 from=1 refused=no_sample"]
  })
}

test "a deaf sensor obeys a broadcast, and keeps its whole count" with scenarios {
  (count, address) = each((1, 5), (5, 9))
  with_one_sensor(() => {
    _ = drawn_by("SEARCH 1a all")
    prepare("a", ["DEAF 1a000001 {count}"])
    for line in ["SEND ff 04 0{address}", "SEND ff 03 07"] {
      expect drawn_by(line) == []
      expect ask("a", "SENSORS") == ["OK 1", "1a000001 {address} 9600 2000us always awake selected"]
      expect ask("a", "FAULTS") == ["OK 1", "deaf 1a000001 {count}"]
    }

    for _ in 0..count { expect drawn_by("SEND 0{address} 02") == [] }
    expect heard("a", "SEND 0{address} 02") == ["SENT", "REPLY from={address} tag=7 value=2317"]
  })
}
