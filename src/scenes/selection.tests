// Searches, and the address that only a lone selected sensor takes.
import server/scenarios
import ../main { with_server }
import ./caller { ask, drawn_by, heard, prepare }

fn selected() -> List<Text> {
  ask("observer", "SENSORS").filter(line => line.ends_with(" selected")).map(line => copy line[..8])
}

test "narrowing a search separates newcomers whose replies collide" with scenarios {
  with_server(() => {
    prepare("a", ["PLUG 1a000001 new 9600 2ms", "PLUG 1a800001 new 9600 3ms"])
    prepare("a", ["PLUG 1a800002 5 9600 20ms"])
    expect heard("a", "SEARCH *") == ["SENT", "GARBLED"]
    expect heard("a", "SEARCH 1a") == ["SENT", "GARBLED"]
    expect selected() == ["1a000001", "1a800001"]
    expect heard("a", "SEARCH 1a0/9") == ["SENT", "REPLY from=new serial=1a000001"]
    expect heard("a", "SEARCH 1a8/9") == ["SENT", "REPLY from=new serial=1a800001"]
    expect heard("a", "SEND fd 01") == ["SENT", "REPLY from=new serial=1a800001"]
    expect heard("a", "SEARCH 1a8 all")
      == ["SENT", "REPLY from=new serial=1a800001", "REPLY from=5 serial=1a800002"]
    expect heard("a", "SEARCH 1b") == ["SENT"]
    expect selected() == []
  })
}

test "a sensor stays selected until it misses a frame" with scenarios {
  with_server(() => {
    prepare("a", ["PLUG 1a000001 new 9600 2ms"])
    _ = heard("a", "SEARCH *")
    _ = heard("a", "SEND 07 01")
    expect selected() == ["1a000001"]
    prepare("a", ["SPEED 19200"])
    expect heard("a", "SEARCH *") == ["SENT"]
    expect selected() == []
  })
}

test "a sensor takes an address only while it alone is selected" with scenarios {
  with_server(() => {
    prepare("a", ["PLUG 1a000001 new 9600 2ms", "PLUG 1b000001 5 9600 20ms"])
    expect heard("a", "SEND 05 04 09") == ["SENT", "REPLY from=5 refused=not_alone"]

    _ = heard("a", "SEARCH 1 all")
    expect heard("a", "SEND fd 04 09")
      == ["SENT", "REPLY from=new refused=not_alone", "REPLY from=5 refused=not_alone"]
    expect heard("a", "SEND ff 04 09") == ["SENT"]

    _ = heard("a", "SEARCH 1a")
    expect heard("a", "SEND 05 04 09") == ["SENT", "REPLY from=5 refused=not_alone"]
    expect heard("a", "SEND fd 04 09") == ["SENT", "REPLY from=9 assigned=1a000001"]
    expect heard("a", "SEND 09 01") == ["SENT", "REPLY from=9 serial=1a000001"]
    expect heard("a", "SEARCH *") == ["SENT"]
  })
}

test "a selected sensor that has fallen asleep counts for one more frame" with scenarios {
  with_server(() => {
    prepare("a", ["PLUG 1a000001 new 9600 2ms", "PLUG 1a800002 new 9600 20ms cycle:50ms/1s"])
    _ = heard("a", "SEARCH 1a")
    expect drawn_by("SEND fd 04 05")
      == ["REPLY 116584 121793 00ff037031 from=new refused=not_alone"]
    expect drawn_by("SEND fd 04 05")
      == ["REPLY 221793 230127 05841a0000013688 from=5 assigned=1a000001"]
  })
}

test "callers share selection, but not their timeouts" with scenarios {
  with_server(() => {
    prepare("a", ["PLUG 1a000001 new 9600 2ms", "PLUG 1a800002 new 9600 3ms", "TIMEOUT 20ms"])
    _ = heard("a", "SEARCH 1a0")
    expect ask("b", "SEARCH 1a8")[1] == "SENT 29375 38750 fe050c1a800000126b"
    expect ask("a", "SEND fd 04 05") == [
      "OK 2",
      "SENT 138750 143959 fd040522f3",
      "REPLY 146959 155293 05841a8000027761 from=5 assigned=1a800002",
    ]
  })
}
