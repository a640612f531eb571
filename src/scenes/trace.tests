// TRACE, which tells what was really on the wire.
import tasks
import server/scenarios
import ../main { with_server }
import ./caller { ask, drawn_by, heard, prepare }

test "the trace shows every caller what was inside a garbled burst" with scenarios {
  with_server(() => {
    prepare("a", ["PLUG 000000a1 5 9600 2ms", "PLUG 000000b2 5 9600 3ms"])
    prepare("a", ["PLUG 000000c3 5 9600 150ms"])
    expect heard("a", "SEND 05 01") == ["SENT", "GARBLED"]
    expect ask("b", "TRACE") == [
      "OK 3",
      "1 0 4167 9600 intact 0501c320 gateway",
      "2 6167 14501 9600 collided 0581000000a1fde8 000000a1 delay=2000",
      "3 7167 15501 9600 collided 0581000000b2bc25 000000b2 delay=3000",
    ]

    prepare("b", ["SPEED 19200"])
    expect heard("b", "LISTEN 1s") == ["GARBLED"]
    expect ask("b", "TRACE 3")
      == ["OK 1", "4 154167 162501 9600 wrong_speed 0581000000c37c01 000000c3 delay=150000 late"]
  })
}

test "the trace has both of ASSIGN's frames, and their replies" with scenarios {
  with_server(() => {
    prepare("a", ["PLUG 1a800002 new 9600 3ms"])
    _ = heard("a", "ASSIGN 1a800002 5")
    expect ask("b", "TRACE") == [
      "OK 4",
      "1 0 9375 9600 intact fe06201a800002025f gateway",
      "2 12375 20709 9600 intact 00811a800002bb34 1a800002 delay=3000",
      "3 109375 114584 9600 intact fd040522f3 gateway",
      "4 117584 125918 9600 intact 05841a8000027761 1a800002 delay=3000",
    ]
  })
}

test "of those that start together, the gateway is first and the rest keep order" with scenarios {
  with_server(() => {
    prepare("a", ["PLUG 1a000001 1 9600 0s", "TIMEOUT 0s", "NOISE 4167us bb"])
    expect drawn_by("SEND 01 01") == []
    prepare("b", ["SPEED 19200", "NOISE 0s aa", "SPEED 1200"])
    expect ask("b", "FAULTS") == ["OK 2", "noise 4167 5209 9600 bb", "noise 4167 4688 19200 aa"]
    expect heard("a", "RAW 00") == ["CLASH"]
    expect ask("a", "TRACE 1")[1..] == [
      "2 4167 5209 9600 collided 00 gateway",
      "3 4167 5209 9600 collided bb noise",
      "4 4167 12501 9600 collided 01811a000001fb0c 1a000001 delay=0 late",
      "5 4167 4688 19200 collided aa noise",
    ]
  })
}

test "callers who act at once hear each transmission once, as the trace has it" with scenarios {
  with_server(() => {
    for i in 1..=4 { prepare("a", ["PLUG 0000000{i} {i} 9600 {i}50ms"]) }
    prepare("a", ["TIMEOUT 0s"])
    var lines = List<Text>()
    for i in 1..=4 { lines.extend(ask("a", "SEND 0{i} 01")[1..]) }

    commands = ["UNPLUG 00000004", "LISTEN 200ms", "SEND 09 01"]
    replies = simulate(only: [], () => tasks.map_index(3, i => ask("caller-{i}", commands[i])))
    for reply in replies + [ask("a", "LISTEN 1s")] { lines.extend(reply[1..]) }

    // Both kinds of line have the start and the end as their second and third words.
    traced = ask("a", "TRACE")[1..].map(line => line.words().list()[1..3].join(" "))
    expect lines.map(line => line.words().list()[1..3].join(" ")).sorted() == traced.sorted()
    expect lines.filter_map(line => line.cut_text(" from=").1.map(rest => copy rest)).sorted()
      == ["1 serial=00000001", "2 serial=00000002", "3 serial=00000003"]
  })
}
