import sim
import ./driver

// The published check value of CRC-16/MODBUS, and a well-known Modbus request.
expect crc("123456789") == 0x4b37
expect seal([1, 3, 0, 0, 0, 1]) == [1, 3, 0, 0, 0, 1, 0x84, 0x0a]

expect not is_valid(seal([5]))
expect spoil([1, 2, 3]) == [1, 2, 3]

test "a sealed frame opens, unless a bit was flipped" (address: u8, code: u8, rest: List<u8>) {
  body = concat([[address, code], rest])
  var frame = seal(body)
  expect body_of(frame) == body
  expect not is_valid(spoil(frame))

  frame[Sim.below(frame.size)] ^= 1 << Sim.below(8)
  expect body_of(frame) is none
}

// Zeros never pass the check, so this has a frame only where it was put.
fn frame_of_size(size: Int) -> List<u8> { seal(List.filled(size - 2, u8(0))) }

test "a frame of any size is spoiled wherever it is, by its last byte" {
  frame = frame_of_size(each(4, 5, 255, 256))
  before = List.filled(each(0, 1, 300), u8(0))
  after = List.filled(each(0, 1), u8(0))
  var expected = before + frame + after
  expected[before.size + frame.size - 1] ^= 0xff
  expect spoil(before + frame + after) == expected
}

test "a run that's too long for a frame is only spoiled if it's the whole burst" {
  run = frame_of_size(each(257, 258, 1000))
  expect spoil(run) == run[..run.size - 1] + [~run[run.size - 1]]
  expect spoil(run + [1]) == run + [1]
  expect spoil([0] + run) == [0] + run
}

test "spoiling one frame doesn't make another" {
  // Inverting the last byte would leave a shorter frame there.
  frame = seal([0xad, 0x1a, 5, 0x81])
  expect is_valid(frame[2..5] + [~frame[5]])
  expect not driver.finds_frame(spoil(frame))
}

// Each piece either adds a byte, or seals the last few, so that frames nest and overlap.
type Piece = byte(u8) | check(body_size: u8)
type Pieces = List<Piece> where it.size <= 40

test "bytes that are full of frames are spoiled, and others are kept" (pieces: Pieces) {
  var garbled = List<u8>()
  for piece in pieces {
    match piece {
      :byte(byte) => garbled.push(byte)
      :check(body_size) => garbled.put_le16(crc(garbled.last_items(body_size)))
    }
  }

  spoiled = spoil(garbled)
  expect spoiled.size == garbled.size and not driver.finds_frame(spoiled)
  expect (spoiled == garbled) == not driver.finds_frame(garbled)
}
