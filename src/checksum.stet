// The check at the end of every frame, which is Modbus's CRC-16, low byte first.

// A frame has at least an address and a code before its check.
const min_body_size = 2
pub const max_frame_size = 256
const max_body_size = max_frame_size - 2

// A run's CRC follows from that of the run one byte shorter, which `spoil` relies on.
spec fn running_crc(bytes: [u8]) -> u16 {
  last = bytes.last() else return 0xffff
  add_byte(running_crc(bytes[..bytes.size - 1]), last)
}

fn crc(bytes: [u8]) -> u16 {
  claim result == running_crc(bytes)

  var sum: u16 = 0xffff
  for byte in bytes { sum = add_byte(sum, byte) }
  sum
}

fn add_byte(before: u16, byte: u8) -> u16 {
  var sum = before ^ u16(byte)
  for _ in 0..8 {
    sum = if (sum & 1) == 1 { (sum >> 1) ^ 0xa001 } else { sum >> 1 }
  }

  sum
}

// Makes a frame by adding the check.
pub fn seal(body: [u8]) -> List<u8> {
  claim if body.size >= min_body_size { body_of(result) == body }

  var frame = copy body
  frame.put_le16(crc(body))
  frame
}

pub fn is_valid(frame: [u8]) -> Bool {
  frame.size >= min_body_size + 2 and frame.le16(frame.size - 2) == crc(frame[..frame.size - 2])
}

// Returns what comes before the check, if the frame is valid.
pub fn body_of(frame: [u8]) -> [u8]? {
  if is_valid(frame) { frame[..frame.size - 2] } else { none }
}

// Wherever a receiver starts and stops reading these bytes, it finds no frame. Nor do they pass as
// a whole, even if there are too many for a frame.
pub spec fn holds_no_frame(bytes: [u8]) -> Bool { no_run_is_frame(bytes) and not is_valid(bytes) }

spec fn no_run_is_frame(bytes: [u8]) -> Bool {
  every end in 0..=bytes.size {
    every start in 0..end {
      if 4 <= end - start <= 256 { not is_valid(bytes[start..end]) }
    }
  }
}

// Garbled bytes can pass the check by luck, and a short overlap leaves whole replies in them. This
// changes each byte that would end a frame, and no other. It goes forward, so a change can only
// make a frame that ends later, which is then found in its turn.
pub fn spoil(take garbled: List<u8>) -> List<u8> {
  claim holds_no_frame(result)
  claim result.size == (old garbled).size
  claim if holds_no_frame(old garbled) { result == old garbled }
  claim never panics

  // Each round looks at the runs whose check would be the two bytes from `at` on.
  var sums = List<u16>()
  for at in min_body_size..garbled.size - 1 {
    invariant if at < garbled.size - 1 { are_body_crcs(sums, garbled[..at - 1]) }
    invariant if at <= garbled.size - 1 { no_run_is_frame(garbled[..at + 1]) }
    invariant if at >= garbled.size - 1 { not is_valid(garbled) }

    advance(edit sums, garbled[..at])

    // The bytes mustn't pass as a whole either, however many they are.
    if at == garbled.size - 2 { sums.push(crc(garbled[..at])) }
    garbled[at + 1] = bad_high_byte(garbled[at], garbled[at + 1], sums)

    // No run that ends here was left out.
    prove every start in 0..at - 1 {
      if at - start <= max_body_size {
        sums[at - min_body_size - start] == running_crc(garbled[start..at])
      }
    }
  }

  garbled
}

// There's a CRC for each frame's body that could end where these bytes do, the shortest first.
spec fn are_body_crcs(sums: [u16], bytes: [u8]) -> Bool {
  sums.size == min(bytes.size, max_body_size) - 1
    and every i, sum in sums { sum == running_crc(bytes[bytes.size - min_body_size - i..]) }
}

// Brings the CRCs up to date with the last of these bytes.
fn advance(edit sums: List<u16>, bytes: [u8]) {
  proved require bytes.size >= min_body_size and are_body_crcs(sums, bytes[..bytes.size - 1])

  claim are_body_crcs(sums, bytes)

  sums.truncate(max_body_size - min_body_size)
  for edit sum in sums { sum = add_byte(sum, bytes[bytes.size - 1]) }
  sums.insert(0, crc(bytes[bytes.size - min_body_size..]))
}

// Returns a high byte with which `low` makes none of the good checks. That's `high` if it will do,
// and otherwise its inverse if that will. There are more bytes than checks, so there's always one.
fn bad_high_byte(low: u8, high: u8, good_checks: [u16]) -> u8 {
  require good_checks.size < 256

  claim not good_checks.has(check_of(low, result))
  claim if not good_checks.has(check_of(low, high)) { result == high }

  if not good_checks.has(check_of(low, high)) { return high }
  for step in 0..256 {
    other = ~high +% u8(step)
    if not good_checks.has(check_of(low, other)) { return other }
  }

  proof pigeonhole(range_list(0, 256), step => check_of(low, ~high +% u8.wrap(step)), good_checks)
  panic("every byte makes a good check")
}

fn check_of(low: u8, high: u8) -> u16 { u16(low) + u16(high) * 256 }
