// What the bytes on the wire mean. A frame is an address, a code, the code's data and a check.
// README.md has the same layouts as a table.
import ./checksum

pub type Serial = u32
pub type Address = u8 where 1 <= it <= 247

// ## Requests

pub type Target = unit(Address) | everyone
pub type Order = identify | read | sample(tag: u8) | malformed
pub type Request = order(Target, Order)

// Returns none for a frame that's damaged, or that isn't meant for any sensor.
pub fn parse_request(frame: [u8]) -> Request? {
  body = try checksum.body_of(frame)
  match body[0] {
    0xff => :order(:everyone, parse_order(body[1..]))
    else => :order(:unit(try Address.of(body[0])), parse_order(body[1..]))
  }
}

pub fn is_broadcast(frame: [u8]) -> Bool {
  claim result == (checksum.is_valid(frame) and frame[0] == 0xff)

  parse_request(frame) is some(:order(:everyone, _))
}

fn parse_order(bytes: [u8]) -> Order {
  match bytes {
    [0x01] => :identify
    [0x02] => :read
    [0x03, tag] => :sample(tag)
    else => :malformed
  }
}

// ## Replies

// The tag is whatever the request for the sample gave, which shows who heard that request.
pub data Sample { tag: u8, value: u16 }

pub table Refusal | code: u8 {
  malformed       | 1
  no_sample       | 2
}

pub type Answer = identity(Serial) | reading(Sample) | refused(Refusal)

pub data Reply { from: Address?, answer: Answer }

pub fn Reply.encode(self) -> List<u8> {
  var body: List<u8> = [if @from is some(address) { address } else { 0 }]
  match @answer {
    :identity(serial) => {
      body.push(0x81)
      body.put_be32(serial)
    }
    :reading(sample) => {
      body.extend([0x82, sample.tag])
      body.put_be16(sample.value)
    }
    :refused(refusal) => body.extend([0xff, refusal.code])
  }

  checksum.seal(body)
}

pub fn parse_reply(frame: [u8]) -> Reply? {
  body = try checksum.body_of(frame)
  from: Address? = if body[0] == 0 { none } else { try Address.of(body[0]) }
  answer: Answer = match body[1..] {
    [0x81, _, _, _, _] => :identity(try body.be32(2))
    [0x82, tag, _, _] => :reading(Sample { tag, value: try body.be16(3) })
    [0xff, code] => :refused(try Refusal.all.first_where(refusal => refusal.code == code))
    else => return none
  }

  Reply { from, answer }
}
