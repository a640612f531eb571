fn request(body: [u8]) -> Request? { parse_request(checksum.seal(body)) }

expect request([5, 0x01]) == :order(:unit(5), :identify)
expect request([247, 0x02]) == :order(:unit(247), :read)
expect request([5, 0x03, 9]) == :order(:unit(5), :sample(9))
expect request([5, 0x03]) == :order(:unit(5), :malformed)
expect request([5, 0x04, 6]) == :order(:unit(5), :set_address(6))
expect request([5, 0x04, 0]) == :order(:unit(5), :set_address(none))
expect request([5, 0x04, 248]) == :order(:unit(5), :malformed)
expect request([5, 0x77]) == :order(:unit(5), :malformed)
expect request([0xff, 0x03, 9]) == :order(:everyone, :sample(9))
expect request([0, 0x01]) is none
expect request([248, 0x01]) is none
expect parse_request([5, 0x01, 0, 0]) is none

expect request([0xfd, 0x01]) == :order(:selected, :identify)

expect request([0xfe, 0x05, 9, 0x1a, 0x80, 0, 0])
  == :search(Search { scope: :newcomers, bits: 9, prefix: 0x1a80_0000 })

expect request([0xfe, 0x05, 33, 0, 0, 0, 0]) is none
expect request([0xfe, 0x01]) is none

test "a request with a byte too many isn't obeyed" (extra: u8) {
  order: List<u8> = each([0x01], [0x02], [0x03, 9], [0x04, 0], [0x04, 6])
  expect request(concat([[5], order, [extra]])) == :order(:unit(5), :malformed)
  expect request([0xfe, 0x05, 9, 0x1a, 0x80, 0, 0, extra]) is none
}

test "a search reads back the same" (search: Search) {
  expect parse_request(search.encode()) == :search(search)
}

test "a search looks at just the leading bits" (serial: Serial, bits: PrefixBits) {
  for flipped in 0..32 {
    search = Search { scope: :newcomers, bits, prefix: serial ^ (0x8000_0000 >> flipped) }
    expect search.matches(serial) == (flipped >= bits)
  }
}

test "replies have the documented layouts" {
  expect Reply { from: none, answer: :identity(0x1a2b3c4d) }.encode()
    == checksum.seal([0, 0x81, 0x1a, 0x2b, 0x3c, 0x4d])
  expect Reply { from: 5, answer: :reading(Sample { tag: 9, value: 0x0102 }) }.encode()
    == checksum.seal([5, 0x82, 9, 1, 2])
  expect Reply { from: 5, answer: :assigned(7) }.encode() == checksum.seal([5, 0x84, 0, 0, 0, 7])
  expect Reply { from: 5, answer: :refused(:no_sample) }.encode() == checksum.seal([5, 0xff, 2])
}

test "a reply reads back the same" (reply: Reply) { expect parse_reply(reply.encode()) == reply }

test "no body makes the parsers panic" (body: List<u8>) {
  _ = request(body)
  _ = parse_reply(checksum.seal(body))
}
