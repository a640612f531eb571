// ASSIGN, which gives its sensor the address just when that sensor hears both frames.
import tasks
import server/scenarios
import ../main { with_one_sensor, with_server }
import ./caller { ask, drawn_by, heard, prepare }

fn first_address() -> Text { copy ask("a", "SENSORS")[1].words().list()[1] }

test "ASSIGN selects a sensor, and gives it an address or takes it away" with scenarios {
  with_server(() => {
    prepare("a", ["PLUG 1a000001 new 9600 2ms"])
    expect heard("a", "ASSIGN 1a000001 9")
      == ["SENT", "REPLY from=new serial=1a000001", "SENT", "REPLY from=9 assigned=1a000001"]
    expect heard("a", "ASSIGN 1a000001 new")
      == ["SENT", "REPLY from=9 serial=1a000001", "SENT", "REPLY from=new assigned=1a000001"]
  })
}

test "callers who assign at once each reach their own sensor" with scenarios {
  with_server(() => {
    for i in 1..=3 { prepare("a", ["PLUG 0000000{i} new 9600 2ms"]) }
    replies = simulate(
      only: [],
      () => tasks.map_index(3, i => heard("caller-{i}", "ASSIGN 0000000{i + 1} {i + 1}")),
    )
    for i, reply in replies {
      expect reply[3] == "REPLY from={i + 1} assigned=0000000{i + 1}"
    }
  })
}

// ## With late answers

test "an ASSIGN whose search is ruined doesn't reach an earlier choice" with scenarios {
  with_server(() => {
    prepare("a", ["PLUG 1a000001 new 9600 2ms", "PLUG 1b000001 new 9600 2ms"])
    prepare("a", ["PLUG 1c000001 5 9600 101ms"])
    _ = heard("a", "SEARCH 1a")
    _ = heard("a", "SEND 05 01")
    expect heard("a", "ASSIGN 1b000001 9") == ["CLASH", "SENT"]
    expect heard("a", "SEND 09 01") == ["SENT"]
  })
}

test "an ASSIGN that fails can hear a late answer to an earlier order" with scenarios {
  with_server(() => {
    prepare("a", ["PLUG 1a000001 new 9600 150ms"])
    for command in ["SEARCH 1a", "LISTEN 1s", "SEND fd 04 05"] { _ = heard("a", command) }
    expect heard("a", "ASSIGN 1a000001 9") == ["SENT", "LATE from=5 assigned=1a000001", "SENT"]
    expect ask("a", "SENSORS") == ["OK 1", "1a000001 5 9600 150000us always awake"]
  })
}

test "a slow sensor takes its address unconfirmed if a burst holds the order back" with scenarios {
  with_server(() => {
    prepare("a", ["PLUG 1a000001 new 9600 101ms", "PLUG 000000b2 6 9600 205ms"])
    expect heard("a", "SEND 06 01") == ["SENT"]
    expect heard("a", "ASSIGN 1a000001 9") == ["SENT", "GARBLED", "SENT"]
    expect ask("a", "SENSORS")[1] == "1a000001 9 9600 101000us always awake selected"
  })
}

// ## With scripts

test "a sensor whose acknowledgement is lost has still taken its address" with scenarios {
  with_one_sensor(() => {
    prepare("a", ["FAULT 1a000001 ok drop"])
    expect ask("a", "ASSIGN 1a000001 5") == [
      "OK 3",
      "SENT 0 9375 fe06201a00000143b6",
      "REPLY 11375 19709 01811a000001fb0c from=1 serial=1a000001",
      "SENT 109375 114584 fd040522f3",
    ]
    expect ask("a", "TRACE")[0] == "OK 3"
    expect ask("a", "FAULTS") == ["OK 0"]
    expect drawn_by("SEND 05 01") == ["REPLY 220751 229085 05811a000001fa88 from=5 serial=1a000001"]
  })
}

test "ASSIGN works whatever its replies' steps, unless the sensor is still busy" with scenarios {
  with_one_sensor(() => {
    for index, step in ["drop", "cut:1", "flip:8", "slow:97999us"] {
      prepare("a", ["FAULT 1a000001 {step} slow:1s"])
      _ = heard("a", "ASSIGN 1a000001 {index + 2}")
      expect heard("a", "LISTEN 1s") == ["LATE from={index + 2} assigned=1a000001"]
    }

    prepare("a", ["FAULT 1a000001 slow:98ms"])
    expect heard("a", "ASSIGN 1a000001 9") == ["SENT", "CLASH"]
    expect ask("a", "SENSORS") == ["OK 1", "1a000001 5 9600 2000us always awake"]
  })
}

test "a drop or a cut can bring ASSIGN's second frame forward into a sleep" with scenarios {
  search = "SENT 0 9375 fe06201a00000143b6"
  early_order = "SENT 14375 19584 fd040522f3"
  step = each("drop", "cut:1", "none")
  with_server(() => {
    prepare("a", ["PLUG 1a000001 1 9600 2ms cycle:10ms/18ms", "TIMEOUT 5ms"])
    if step != "none" { prepare("a", ["FAULT 1a000001 {step}"]) }
    lines = ask("a", "ASSIGN 1a000001 5")
    match step {
      "drop" => expect lines == ["OK 2", search, early_order]
      "cut:1" => expect lines == ["OK 3", search, "GARBLED 11375 12417 01", early_order]
      else => expect lines[3] == "SENT 19709 24918 fd040522f3"
    }

    expect first_address() == if step == "none" { "5" } else { "1" }
  })
}

// ## With noise

test "ASSIGN works through noise that misses both its frames" with scenarios {
  with_one_sensor(() => {
    prepare("a", ["NOISE 12ms 00", "NOISE 120ms 00", "NOISE 325ms 00"])
    expect heard("a", "ASSIGN 1a000001 5") == ["SENT", "GARBLED", "SENT", "GARBLED"]
    expect heard("a", "ASSIGN 1a000001 9") == ["SENT", "REPLY from=5 serial=1a000001", "CLASH"]
    expect ask("a", "SENSORS") == ["OK 1", "1a000001 5 9600 2000us always awake"]
  })
}

test "noise can hold ASSIGN's second frame back into a late answer" with scenarios {
  is_noisy = each(true, false)
  with_one_sensor(() => {
    prepare("a", ["PLUG 1a800002 2 9600 232ms"])
    expect drawn_by("SEND 02 01") == []
    if is_noisy { prepare("a", ["NOISE 109ms {"55".repeat(20)}"]) }
    lines = ask("a", "ASSIGN 1a000001 5")
    if is_noisy {
      expect lines is ["OK 4", _, _, noise, order]
        and noise.starts_with("GARBLED 213167 234001 ")
        and order.starts_with("CLASH 234001 244501 ")
    } else {
      expect lines[3] == "SENT 213542 218751 fd040522f3"
    }

    expect first_address() == if is_noisy { "1" } else { "5" }
  })
}

// ## With a deaf sensor

test "an ASSIGN whose search is lost fails, and its retry works" with scenarios {
  with_one_sensor(() => {
    prepare("a", ["DEAF 1a000001 1"])
    expect ask("a", "ASSIGN 1a000001 5")
      == ["OK 2", "SENT 0 9375 fe06201a00000143b6", "SENT 109375 114584 fd040522f3"]
    expect ask("a", "SENSORS") == ["OK 1", "1a000001 1 9600 2000us always awake"]
    expect ask("a", "ASSIGN 1a000001 5")
      is ["OK 4", _, _, _, "REPLY 331168 339502 05841a0000013688 from=5 assigned=1a000001"]
  })
}
