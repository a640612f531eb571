// What the scenes use to talk to the server, as a caller would.
import codec
import server/scenarios { write_bytes }
import ../driver

// Sends a line on the named connection, which stays open, and returns the reply's lines.
pub fn ask(caller: Str, line: Str) -> List<Text> {
  write_bytes(caller, "{line}\n", 1s).bytes().utf8_lossy().lines().map(each => copy each)
}

// Runs commands that have nothing to report.
pub fn prepare(caller: Str, lines: [Str]) {
  for line in lines { expect ask(caller, line) == ["OK 0"] }
}

// Returns the bursts in a reply without their times and bytes, as in "REPLY from=5 tag=1 value=9".
pub fn heard(caller: Str, line: Str) -> List<Text> {
  lines = ask(caller, line)
  expect lines[0] == "OK {lines.size - 1}"
  lines[1..].map(each => {
    words = each.words().list()
    (words[..1] + words[4..]).join(" ")
  })
}

// Has the caller named "a" send a frame, and returns the lines that follow its own.
pub fn drawn_by(line: Str) -> List<Text> {
  lines = ask("a", line)
  expect lines[0] == "OK {lines.size - 1}" and lines[1].starts_with("SENT ")
  copy lines[2..]
}

// Expects a line with this label and these times, and this many bytes, which hold no frame.
pub fn expect_spoiled(line: Str, heading: Str, size: Int) {
  hex = line.strip_prefix("{heading} ") else panic("{line} doesn't begin with {heading}")
  bytes = codec.from_hex(hex) else panic("{line} doesn't end in bytes")
  expect bytes.size == size
  expect not driver.finds_frame(bytes)
}
