// What the bytes on the wire mean. A frame is an address, a code, the code's data and a check.
// README.md has the same layouts as a table.
import ./checksum

pub type Serial = u32
pub type Address = u8 where 1 <= it <= 247

// ## Requests

const selected_address: u8 = 0xfd
const search_address: u8 = 0xfe
const broadcast_address: u8 = 0xff

pub type Target = unit(Address) | selected | everyone
pub type Order = identify | read | sample(tag: u8) | set_address(Address?) | malformed
pub type Request = order(Target, Order) | search(Search)

pub table Scope | code: u8 {
  newcomers     | 0x05
  any_sensor    | 0x06
}

pub type PrefixBits = u8 where it <= 32

// It asks for the serial numbers whose highest `bits` bits are the same as the prefix's.
pub data Search { scope: Scope, bits: PrefixBits, prefix: Serial }

pub spec fn Search.is_prefix_of(self, serial: Serial) -> Bool {
  opaque
  every bit in 0..32 {
    if bit < @bits {
      (serial & (0x8000_0000 >> bit)) == (@prefix & (0x8000_0000 >> bit))
    }
  }
}

pub fn Search.matches(self, serial: Serial) -> Bool {
  claim result == @is_prefix_of(serial)

  ignored_bits = 32 - Int(@bits)
  Int(serial) >> ignored_bits == Int(@prefix) >> ignored_bits
}

// **Narrowing.** It starts with every serial number, and each further bit sends each match to just
// one of two searches. So none is dropped on the way to a whole prefix.
pub proof fn narrowing_drops_none(search: Search, low: Search, high: Search, serial: Serial) {
  require search.bits < 32 and low.bits == search.bits + 1 and high.bits == search.bits + 1
  require low.prefix == (search.prefix & ~(0x8000_0000 >> search.bits))
  require high.prefix == (search.prefix | (0x8000_0000 >> search.bits))

  claim if search.bits == 0 { search.is_prefix_of(serial) }
  claim Int(search.is_prefix_of(serial))
    == Int(low.is_prefix_of(serial)) + Int(high.is_prefix_of(serial))
}

// A search by all 32 bits seeks just one serial number.
pub proof fn whole_prefix_is_exact(search: Search) {
  require search.bits == 32

  claim every serial: Serial { search.is_prefix_of(serial) == (serial == search.prefix) }
}

pub fn Search.encode(self) -> List<u8> {
  claim parse_request(result) == :search(self)

  checksum.seal(concat([[search_address, @scope.code, @bits], @prefix.be_bytes()]))
}

// Returns none for a frame that's damaged, or that isn't meant for any sensor.
pub fn parse_request(frame: [u8]) -> Request? {
  body = try checksum.body_of(frame)
  if body[0] == search_address { return :search(try parse_search(body[1..])) }
  :order(try parse_target(body[0]), parse_order(body[1..]))
}

pub fn is_broadcast(frame: [u8]) -> Bool {
  claim result == (checksum.is_valid(frame) and frame[0] == 0xff)

  parse_request(frame) is some(:order(:everyone, _))
}

fn parse_target(address: u8) -> Target? {
  if address == broadcast_address { return :everyone }
  if address == selected_address { return :selected }
  :unit(try Address.of(address))
}

fn parse_search(bytes: [u8]) -> Search? {
  [code, bits, _, _, _, _] = bytes else return none
  Search {
    scope: try Scope.all.first_where(scope => scope.code == code),
    bits: try PrefixBits.of(bits),
    prefix: try bytes.be32(2),
  }
}

fn parse_order(bytes: [u8]) -> Order {
  match bytes {
    [0x01] => :identify
    [0x02] => :read
    [0x03, tag] => :sample(tag)
    [0x04, 0] => :set_address(none)
    [0x04, address] => :set_address(Address.of(address) else return :malformed)
    else => :malformed
  }
}

// Tells the selected sensor to take an address, or with none to become a newcomer again.
pub fn set_address_request(address: Address?) -> List<u8> {
  claim parse_request(result) == :order(:selected, :set_address(address))

  checksum.seal([selected_address, 0x04, address_byte(address)])
}

fn address_byte(address: Address?) -> u8 {
  if address is some(number) { number } else { 0 }
}

// ## Replies

// The tag is whatever the request for the sample gave, which shows who heard that request.
pub data Sample { tag: u8, value: u16 }

pub table Refusal | code: u8 {
  malformed       | 1
  no_sample       | 2
  not_alone       | 3
}

pub type Answer = identity(Serial) | reading(Sample) | assigned(Serial) | refused(Refusal)

pub data Reply { from: Address?, answer: Answer }

pub fn Reply.encode(self) -> List<u8> {
  claim parse_reply(result) == self

  var body: List<u8> = [address_byte(@from)]
  match @answer {
    :identity(serial) => {
      body.push(0x81)
      body.put_be32(serial)
    }
    :reading(sample) => {
      body.extend([0x82, sample.tag])
      body.put_be16(sample.value)
    }
    :assigned(serial) => {
      body.push(0x84)
      body.put_be32(serial)
    }
    :refused(refusal) => body.extend([0xff, refusal.code])
  }

  checksum.seal(body)
}

pub fn parse_reply(frame: [u8]) -> Reply? {
  body = try checksum.body_of(frame)
  from: Address? = if body[0] == 0 { none } else { try Address.of(body[0]) }
  answer: Answer = match body[1..] {
    [0x81, _, _, _, _] => :identity(try body.be32(2))
    [0x82, tag, _, _] => :reading(Sample { tag, value: try body.be16(3) })
    [0x84, _, _, _, _] => :assigned(try body.be32(2))
    [0xff, code] => :refused(try Refusal.all.first_where(refusal => refusal.code == code))
    else => return none
  }

  Reply { from, answer }
}
