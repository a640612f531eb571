// Replies that overlap each other or the caller's frame, and how their bytes are spoiled.
import server/scenarios
import ../checksum
import ../main { with_options, with_server }
import ./caller { ask, expect_spoiled, heard, prepare }

// Returns the bursts that follow a search for two newcomers, the first of which waits 2ms.
fn search_for_pair(second_delay: Str) -> List<Text> {
  prepare("a", ["PLUG 1a000001 new 9600 2ms", "PLUG 1a800002 new 9600 {second_delay}"])
  lines = ask("a", "SEARCH 1a")
  expect lines[1] == "SENT 0 9375 fe05081a000000e243"
  copy lines[2..]
}

test "sensors with the same address garble each other" with scenarios {
  with_server(() => {
    prepare("a", ["PLUG 000000a1 5 9600 2ms", "PLUG 000000b2 5 9600 3ms"])
    expect heard("a", "SEND 05 01") == ["SENT", "GARBLED"]
  })
}

test "a collision doesn't begin with a whole reply" with scenarios {
  with_options([], () => {
    garbled = ask("a", "SEARCH 9").filter(line => line.starts_with("GARBLED"))
    expect_spoiled(garbled[0], "GARBLED 14062 30674", 15)
  })
}

test "a collision doesn't end in a whole reply" with scenarios {
  with_server(() => expect_spoiled(search_for_pair("8199us")[0], "GARBLED 11375 25908", 14))
}

test "replies that barely overlap are both spoiled, but not in the trace" with scenarios {
  with_server(() => {
    expect_spoiled(search_for_pair("10333us")[0], "GARBLED 11375 28042", 16)
    expect ask("a", "TRACE 1") == [
      "OK 2",
      "2 11375 19709 9600 collided 00811a000001fadd 1a000001 delay=2000",
      "3 19708 28042 9600 collided 00811a800002bb34 1a800002 delay=10333",
    ]
  })
}

test "replies that only touch both arrive unchanged" with scenarios {
  with_server(() => {
    expect search_for_pair("10334us") == [
      "REPLY 11375 19709 00811a000001fadd from=new serial=1a000001",
      "REPLY 19709 28043 00811a800002bb34 from=new serial=1a800002",
    ]
  })
}

test "a collision that holds no frame arrives as the UART read it" with scenarios {
  with_server(() => {
    expect search_for_pair("3ms") == ["GARBLED 11375 20709 000000000000029934"]
  })
}

test "readings that barely overlap are both spoiled" with scenarios {
  with_server(() => {
    prepare("a", ["PLUG 1a000001 7 9600 2ms", "PLUG 1a800002 7 9600 9291us"])
    lines = ask("a", "SEND 07 03 01")
    expect lines[..2] == ["OK 2", "SENT 0 5209 0703010131"]
    expect_spoiled(lines[2], "GARBLED 7209 21792", 14)
  })
}

test "a clash holds neither the caller's frame nor the reply" with scenarios {
  with_server(() => {
    prepare("a", ["PLUG 1a000001 1 9600 4166us", "TIMEOUT 0us"])
    expect heard("a", "SEND 01 01") == ["SENT"]
    expect_spoiled(ask("a", "SEND 01 01")[1], "CLASH 4167 16667", 12)
  })
}

test "spoiling covers one line, so two can join into a frame" with scenarios {
  with_server(() => {
    prepare("a", ["NOISE 0us 0101", "NOISE 2084us c1e0"])
    expect ask("a", "LISTEN 1s") == ["OK 2", "GARBLED 0 2084 0101", "GARBLED 2084 4168 c1e0"]
    expect checksum.is_valid([0x01, 0x01, 0xc1, 0xe0])
  })
}
