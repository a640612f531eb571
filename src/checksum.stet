// The check at the end of every frame, which is Modbus's CRC-16, low byte first.

// A frame has at least an address and a code before its check.
const min_body_size = 2

fn crc(bytes: [u8]) -> u16 {
  var sum: u16 = 0xffff
  for byte in bytes {
    sum ^= u16(byte)
    for _ in 0..8 {
      sum = if (sum & 1) == 1 { (sum >> 1) ^ 0xa001 } else { sum >> 1 }
    }
  }

  sum
}

// Makes a frame by adding the check.
pub fn seal(body: [u8]) -> List<u8> {
  claim if body.size >= min_body_size { body_of(result) == body }

  var frame = copy body
  frame.put_le16(crc(body))
  frame
}

pub fn is_valid(frame: [u8]) -> Bool {
  frame.size >= min_body_size + 2 and frame.le16(frame.size - 2) == crc(frame[..frame.size - 2])
}

// Returns what comes before the check, if the frame is valid.
pub fn body_of(frame: [u8]) -> [u8]? {
  if is_valid(frame) { frame[..frame.size - 2] } else { none }
}

// Wherever a receiver starts and stops reading these bytes, it finds no frame. Nor do they pass as
// a whole, even if there are too many for a frame.
pub spec fn holds_no_frame(bytes: [u8]) -> Bool {
  not is_valid(bytes) and every end in 0..=bytes.size {
    every start in 0..end {
      if 4 <= end - start <= 256 { not is_valid(bytes[start..end]) }
    }
  }
}

// Noise can pass the check by luck, and two identical replies at the same instant always would.
// This changes the last byte of such noise, and leaves any other alone.
pub fn spoil(take noise: List<u8>) -> List<u8> {
  claim not is_valid(result)

  if is_valid(noise) { noise[noise.size - 1] ^= 0xff }
  noise
}
