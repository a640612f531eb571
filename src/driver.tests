// Reads bytes as a real driver does, with no label to say where a frame is.
import ./checksum

// Tries every place to start and stop reading: each run of 4 to 256 bytes, and all of them.
pub fn finds_frame(bytes: [u8]) -> Bool {
  for start in 0..bytes.size {
    for end in start + 4..=min(start + 256, bytes.size) {
      if checksum.is_valid(bytes[start..end]) { return true }
    }
  }

  checksum.is_valid(bytes)
}
