import sim

// The published check value of CRC-16/MODBUS, and a well-known Modbus request.
expect crc("123456789") == 0x4b37
expect seal([1, 3, 0, 0, 0, 1]) == [1, 3, 0, 0, 0, 1, 0x84, 0x0a]

expect not is_valid(seal([5]))
expect spoil([1, 2, 3]) == [1, 2, 3]

test "a sealed frame opens, unless a bit was flipped" (address: u8, code: u8, rest: List<u8>) {
  body = concat([[address, code], rest])
  var frame = seal(body)
  expect body_of(frame) == body
  expect not is_valid(spoil(frame))

  frame[Sim.below(frame.size)] ^= 1 << Sim.below(8)
  expect body_of(frame) is none
}
