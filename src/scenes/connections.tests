// How lines are read, and when a connection is closed.
import server/scenarios { close, write_bytes }
import ../main { with_server }
import ./caller { ask, prepare }

test "a misused command keeps the connection, and a line that isn't one closes it" with scenarios {
  with_server(() => {
    expect ask("a", "UNPLUG\n\nSENSORS") == ["ERR usage UNPLUG serial", "OK 0"]

    unknown = write_bytes("a", "HELLO\nSENSORS\n", 1s)
    expect unknown.bytes() == "ERR unknown_command\n" and unknown.is_closed()

    long = write_bytes("b", "SENSORS{" ".repeat(1024)}\n", 1s)
    expect long.bytes() == "ERR line_too_long\n" and long.is_closed()
  })
}

test "a line may end in CRLF, and none is run without an ending or after HTTP" with scenarios {
  with_server(() => {
    expect write_bytes("a", "PLUG 1a000001 1 9600 2ms\r\n", 1s).bytes() == "OK 0\n"

    expect write_bytes("b", "UNPLUG 1a000001", 1s).bytes().is_empty()
    close("b")

    http = write_bytes("c", "GET / HTTP/1.1\r\nUNPLUG 1a000001\r\n", 1s)
    expect http.bytes().is_empty() and http.is_closed()
    expect ask("a", "SENSORS") == ["OK 1", "1a000001 1 9600 2000us always awake"]
  })
}

test "a line may have 1,024 bytes, and no more" with scenarios {
  with_server(() => {
    expect ask("a", "SENSORS".pad_end(1024)) == ["OK 0"]
    expect ask("a", "SENSORS".pad_end(1025)) == ["ERR line_too_long"]
  })
}

test "a connection is closed once it has been idle for 30 minutes" with scenarios {
  with_server(() => {
    prepare("a", ["SENSORS"])
    expect not write_bytes("a", "", 29m).is_closed()
    expect write_bytes("a", "", 2m).is_closed()
  })
}

test "a connection is closed once it has paused for a minute inside a line" with scenarios {
  with_server(() => {
    expect not write_bytes("a", "SENS", 59s).is_closed()
    expect write_bytes("a", "", 2s).is_closed()
  })
}
