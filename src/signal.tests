fn decoded(listener: Speed, sent: [(Int, Speed, List<u8>)]) -> List<u8> {
  var signal = Signal.new()
  for (start, speed, bytes) in sent { signal.add(start, speed, bytes) }
  signal.decode(listener)
}

test "a lone transmitter is read exactly at its speed" (start: u32, speed: Speed, bytes: List<u8>) {
  expect decoded(speed, [(start, speed, bytes)]) == bytes
}

test "two that start together are read as the AND of their bits" (speed: Speed, a: u8, b: u8) {
  expect decoded(speed, [(0, speed, [a]), (0, speed, [b])]) == [a & b]
}

test "a start bit that lands in another's byte clears the bit there" {
  three_bits = Speed.baud_9600.time_for_bits(3)
  expect decoded(:baud_9600, [(0, :baud_9600, [0xff]), (three_bits, :baud_9600, [0xff])])
    == [0b1111_1011]
}

test "a receiver at the wrong speed reads other bytes" {
  // At twice the speed, the start bit also covers the first data bit.
  expect decoded(:baud_19200, [(0, :baud_9600, [0xff])]) == [0xfe]

  // At a third of the speed, the nine low bits of a zero cover the start bit and two data bits.
  expect decoded(:baud_19200, [(0, :baud_57600, [0x00])]) == [0xfc]
}
