// Which sensors hear a request, and what they answer and when.
import tasks
import server/scenarios
import ../main { with_server }
import ./caller { ask, drawn_by, heard, prepare }

// ## Answers

test "a sensor answers its own address, after its delay" with scenarios {
  with_server(() => {
    prepare("a", ["PLUG 000000a1 5 9600 2ms", "PLUG 000000b2 6 9600 2ms"])
    expect ask("a", "SEND 05 01") == [
      "OK 2",
      "SENT 0 4167 0501c320",
      "REPLY 6167 14501 0581000000a1fde8 from=5 serial=000000a1",
    ]
    expect heard("a", "SEND 05 02") == ["SENT", "REPLY from=5 refused=no_sample"]
    expect heard("a", "SEND 05 03 07") == ["SENT", "REPLY from=5 tag=7 value=1961"]
    expect heard("a", "SEND 05 02") == ["SENT", "REPLY from=5 tag=7 value=1961"]
    expect heard("a", "SEND 05 77") == ["SENT", "REPLY from=5 refused=malformed"]
    expect heard("a", "SEND 07 01") == ["SENT"]
    expect heard("a", "RAW 05 01 0000") == ["SENT"]
  })
}

test "the caller's own frame is never spelled out as a reply" with scenarios {
  with_server(() => expect heard("a", "SEND 05 81 000000a1") == ["SENT"])
}

test "a temperature drifts up by three degrees and back every ten minutes" with scenarios {
  with_server(() => {
    prepare("a", ["PLUG 00000001 1 9600 2ms"])
    for value in [1801, 1951, 2101, 1951, 1801, 1951] {
      expect heard("a", "SEND 01 03 00") == ["SENT", "REPLY from=1 tag=0 value={value}"]
      prepare("a", ["LISTEN 150s"])
    }
  })
}

test "callers who ask at once each hear their own sensor" with scenarios {
  with_server(() => {
    for i in 1..=3 { prepare("a", ["PLUG 0000000{i} {i} 9600 2ms"]) }
    replies =
      simulate(only: [], () => tasks.map_index(3, i => heard("caller-{i}", "SEND 0{i + 1} 01")))
    for i, reply in replies {
      expect reply == ["SENT", "REPLY from={i + 1} serial=0000000{i + 1}"]
    }
  })
}

// ## Speeds

test "each caller has its own speed, and only sensors at that speed hear it" with scenarios {
  with_server(() => {
    prepare("fast", ["PLUG 000000a1 5 9600 2ms", "PLUG 000000b2 5 19200 2ms", "SPEED 19200"])
    expect heard("fast", "SEND 05 01") == ["SENT", "REPLY from=5 serial=000000b2"]
    expect heard("slow", "SEND 05 01") == ["SENT", "REPLY from=5 serial=000000a1"]
  })
}

test "a frame and its reply take 10 bits a byte, at each speed" with scenarios {
  with_server(() => {
    var now = 0
    for baud in [1200, 2400, 4800, 9600, 19_200, 38_400, 57_600, 115_200] {
      prepare("a", ["PLUG 000000a1 5 {baud} 2ms", "SPEED {baud}"])
      end = now + 40_000_000.ceil_div(baud)
      reply_end = end + 2000 + 80_000_000.ceil_div(baud)
      expect ask("a", "SEND 05 01") == [
        "OK 2",
        "SENT {now} {end} 0501c320",
        "REPLY {end + 2000} {reply_end} 0581000000a1fde8 from=5 serial=000000a1",
      ]
      prepare("a", ["UNPLUG 000000a1"])
      now = end + 100_000
    }
  })
}

// ## Late answers

test "a late answer arrives during the retry, which its sensor is too busy for" with scenarios {
  with_server(() => {
    prepare("a", ["PLUG 000000a1 5 9600 150ms"])
    expect heard("a", "SEND 05 01") == ["SENT"]
    expect heard("a", "SEND 05 02") == ["SENT", "LATE from=5 serial=000000a1"]
    expect heard("a", "LISTEN 1s") == []

    prepare("a", ["TIMEOUT 151ms"])
    expect heard("a", "SEND 05 01") == ["SENT", "REPLY from=5 serial=000000a1"]
  })
}

test "a late answer can ruin the next request, or be heard at the wrong speed" with scenarios {
  with_server(() => {
    prepare("a", ["PLUG 000000a1 5 9600 101ms", "PLUG 000000b2 6 9600 2ms"])
    expect heard("a", "SEND 05 01") == ["SENT"]
    expect heard("a", "SEND 06 01") == ["CLASH"]

    expect heard("a", "SEND 05 01") == ["SENT"]
    prepare("a", ["SPEED 1200"])
    expect heard("a", "LISTEN 1s") == ["GARBLED"]
  })
}

// ## Sleep

test "a dozing sensor misses the frame that wakes it" with scenarios {
  with_server(() => {
    prepare("a", ["PLUG 000000a1 5 9600 2ms doze:1s"])
    expect heard("a", "SEND 05 01") == ["SENT"]
    expect heard("a", "SEND 05 01") == ["SENT", "REPLY from=5 serial=000000a1"]
    prepare("a", ["LISTEN 900ms"])
    expect heard("a", "SEND 05 01") == ["SENT"]
  })
}

test "a garbled frame at another speed wakes a dozer" with scenarios {
  with_server(() => {
    prepare("a", ["PLUG 1a000001 1 9600 2ms doze:1s", "SPEED 19200", "NOISE 0us 55"])
    expect ask("a", "SEND 01 01") == ["OK 1", "CLASH 0 2084 0101c11f"]
    prepare("a", ["SPEED 9600"])
    expect drawn_by("SEND 01 01") == ["REPLY 108251 116585 01811a000001fb0c from=1 serial=1a000001"]
  })
}

test "a cycling sensor answers a frame that starts while it's awake" with scenarios {
  with_server(() => {
    prepare("a", ["PLUG 000000a1 5 9600 2ms cycle:1ms/1s", "LISTEN 999us"])
    expect heard("a", "SEND 05 01") == ["SENT", "REPLY from=5 serial=000000a1"]
    expect heard("a", "SEND 05 01") == ["SENT"]
  })
}
