// The string of sensors on its wire. It decides who hears each frame, and when they reply.
import ./checksum
import ./frame { Address, Search, Serial }
import ./sensor { Profile, Sensor }
import ./timing { Span, Speed, millisecond }
import ./wire { Burst, Responder, Transmission, Wire, events_of, history_bears_out, parts_of }

pub const max_sensors = 247  // There's an address for each.

pub type Rejection = duplicate_serial | bus_full | no_such_sensor

// How a caller uses the wire. The timeout is how long the gateway listens after each frame.
pub data Settings { speed: Speed = :baud_9600, timeout: Span = 100 * millisecond }

pub type Bus { pub readonly sensors: List<Sensor> = [], pub readonly wire: Wire = Wire.new() }
  // No two sensors have the same serial number.
  claim every i in 0..@sensors.size {
    every j in 0..i { @sensors[i].profile.serial != @sensors[j].profile.serial }
  }

pub fn Bus.new() -> Bus { Bus {} }

spec fn Bus.has(self, serial: Serial) -> Bool {
  any sensor in @sensors { sensor.profile.serial == serial }
}

pub fn Bus.plug(edit self, profile: Profile, address: Address?) fails Rejection {
  claim succeeds == (not (old self).has(profile.serial) and old @sensors.size < 247)
  claim if succeeds { @sensors == old @sensors + [Sensor.new(profile, address)] }
  claim if fails { identical(self, old self) }
  claim identical(@wire, old @wire)

  if @sensors.any(each => each.profile.serial == profile.serial) { fail Rejection.duplicate_serial }
  if @sensors.size >= max_sensors { fail Rejection.bus_full }
  @sensors.push(Sensor.new(profile, address))
}

pub fn Bus.unplug(edit self, serial: Serial) fails Rejection {
  claim succeeds == (old self).has(serial)
  claim if fails { identical(self, old self) }

  // The sensor takes its own reply with it, and every other sensor and reply stays as it was.
  claim if succeeds {
    @sensors == (old @sensors).filter(sensor => sensor.profile.serial != serial)
      and @wire.pending == (old @wire.pending).filter(reply => not reply.is_from(serial))
      and @wire.now == old @wire.now
      and @wire.history == old @wire.history
  }

  index =
    @sensors.find_where(each => each.profile.serial == serial) else fail Rejection.no_such_sensor
  _ = @sensors.remove(index)
  @wire.cancel_reply(serial)
}

spec fn all_sampled(before: [Sensor], after: [Sensor], tag: u8, speed: Speed, now: Int) -> Bool {
  after.size == before.size and every i, sensor in before {
    if sensor.profile.speed == speed and sensor.is_awake(now) { after[i].sample?.tag == tag }
  }
}

// Any sensor whose address changed was selected, and no other was.
spec fn only_lone_choice_moved(before: [Sensor], after: [Sensor]) -> Bool {
  after.size == before.size and every i, sensor in before {
    if after[i].address != sensor.address {
      every j, other in before { other.is_selected == (j == i) }
    }
  }
}

// A search, even one that was garbled, changes no address and leaves only its matches selected.
spec fn only_narrowed(before: [Sensor], after: [Sensor], search: Search) -> Bool {
  after.size == before.size and every i, sensor in before {
    after[i].address == sensor.address
      and (not after[i].is_selected or search.matches(sensor.profile.serial))
  }
}

// Sends a frame and listens until the timeout. Returns all that was on the wire meanwhile.
pub fn Bus.exchange(edit self, bytes: [u8], settings: Settings) -> List<Burst> {
  require not bytes.is_empty()

  claim @wire.history == old @wire.history + events_of(result)

  // **Collisions.** Just what overlaps nothing else, and is at the caller's speed, is a frame.
  claim every burst in result { burst.was_heard_at(settings.speed) }
  claim @wire.bears_out(result, settings.speed) by {
    history_bears_out(@wire, old @wire.history, result, settings.speed)
  }

  // **Addresses.** Whatever is sent, a sensor only takes an address while it alone is selected.
  claim only_lone_choice_moved(old @sensors, @sensors)

  claim if frame.parse_request(bytes) is some(:search(search)) {
    only_narrowed(old @sensors, @sensors, search)
  }

  // **Broadcasts.** One always goes out intact. It draws no reply, either now or later: all that's
  // heard besides it was owed before.
  claim if frame.is_broadcast(bytes) {
    result.last() is some(sent)
      and sent.fate is :intact
      and sent.heard == bytes
      and parts_of(result[..result.size - 1]) == old @wire.pending
      and @wire.pending.is_empty()
  }

  // Every sensor that's awake at that speed takes the sample that a broadcast asks for.
  claim if checksum.body_of(bytes) is some([0xff, 0x03, tag]) and result.last() is some(sent) {
    all_sampled(old @sensors, @sensors, tag, settings.speed, sent.start)
  }

  // Nothing acknowledges a broadcast, so a caller couldn't tell who had missed one. The gateway
  // holds it until no reply can run into it, and no sensor is busy.
  earlier = if frame.is_broadcast(bytes) { @wire.drain(settings.speed) } else { [] }
  sent = @transmit(bytes, settings)

  // The timeout counts from the end of the frame itself, even if a clash went on for longer.
  deadline = sent.parts[0].end + settings.timeout
  earlier + [sent] + @wire.listen_until(deadline, settings.speed)
}

// Selects one sensor by its whole serial number, and tells it to take the address.
pub fn Bus.assign(edit self, serial: Serial, address: Address?, settings: Settings) -> List<Burst> {
  claim @wire.history == old @wire.history + events_of(result)

  claim @wire.bears_out(result, settings.speed) by {
    history_bears_out(@wire, old @wire.history, result, settings.speed)
  }

  // No other sensor's address changes, whatever was selected before and whatever is lost.
  claim every i, before in old @sensors {
    if before.profile.serial != serial { @sensors[i].address == before.address }
  }

  search = Search { scope: :any_sensor, bits: 32, prefix: serial }
  selecting = @exchange(search.encode(), settings)
  selecting + @exchange(frame.set_address_request(address), settings)
}

pub fn Bus.listen(edit self, span: Span, speed: Speed) -> List<Burst> {
  // Each reply that's owed is either heard, once, or still to come after that long.
  claim parts_of(result) + @wire.pending == old @wire.pending
  claim every reply in @wire.pending { old @wire.now + span <= reply.start }
  claim @wire.history == old @wire.history + events_of(result)
  claim identical(@sensors, old @sensors)
  claim @wire.bears_out(result, speed) by {
    history_bears_out(@wire, old @wire.history, result, speed)
  }

  @wire.listen_until(@wire.now + span, speed)
}

// Sends a frame, has the sensors that hear it act on it, and schedules their replies.
fn Bus.transmit(edit self, bytes: [u8], settings: Settings) -> Burst {
  require not bytes.is_empty()

  claim @wire.history == old @wire.history + result.events()
  claim result.was_heard_at(settings.speed)
  claim only_lone_choice_moved(old @sensors, @sensors)
  claim if frame.parse_request(bytes) is some(:search(search)) {
    only_narrowed(old @sensors, @sensors, search)
  }

  claim if old @wire.pending.is_empty() and frame.is_broadcast(bytes) {
    result.fate is :intact and result.heard == bytes and @wire.pending.is_empty()
  }

  claim if old @wire.pending.is_empty() and checksum.body_of(bytes) is some([0xff, 0x03, tag]) {
    all_sampled(old @sensors, @sensors, tag, settings.speed, result.start)
  }

  burst = @wire.send(settings.speed, bytes)
  for reply in deliver(edit @sensors, @wire, burst, settings) { @wire.schedule(reply) }
  burst
}

// Has each sensor that hears the gateway's frame act on it, and returns their replies.
fn deliver(
  edit sensors: [Sensor],
  wire: Wire,
  burst: Burst,
  settings: Settings,
) -> List<Transmission> {
  // **Deaf sensors.** One that's asleep or at another speed neither obeys nor answers.
  claim every i, before in old sensors {
    if not before.is_listening(settings.speed, burst.start) {
      sensors[i].address == before.address and sensors[i].sample == before.sample
    }
  }

  claim every reply in result {
    any before in old sensors {
      reply.is_from(before.profile.serial) and before.is_listening(settings.speed, burst.start)
    }
  }

  // **Searches.** One selects just the sensors that hear it and are sought by it.
  claim if frame.parse_request(burst.heard) is some(:search(search)) {
    every i, before in old sensors {
      sensors[i].is_selected
        == (before.is_listening(settings.speed, burst.start)
          and not wire.is_owed_reply_by(before.profile.serial)
          and before.is_sought_by(search))
    }
  }

  claim every i, sensor in sensors { sensor.profile == (old sensors)[i].profile }
  claim only_lone_choice_moved(old sensors, sensors)
  claim if frame.parse_request(burst.heard) is none {
    every i, sensor in sensors {
      not sensor.is_selected and sensor.address == (old sensors)[i].address
    }
  }

  claim if frame.parse_request(burst.heard) is some(:search(search)) {
    only_narrowed(old sensors, sensors, search)
  }

  claim if frame.is_broadcast(burst.heard) { result.is_empty() }
  claim if wire.pending.is_empty() and checksum.body_of(burst.heard) is some([0xff, 0x03, tag]) {
    all_sampled(old sensors, sensors, tag, settings.speed, burst.start)
  }

  request = frame.parse_request(burst.heard)
  frame_end = burst.parts[0].end
  selected_count = sensors.count(sensor => sensor.is_selected)
  var replies = List<Transmission>()
  for edit sensor in sensors {
    Profile { serial, speed, delay, .. } = sensor.profile
    can_hear =
      sensor.is_listening(settings.speed, burst.start) and not wire.is_owed_reply_by(serial)
    heard = if can_hear { request } else { none }
    reply = sensor.receive(heard, frame_end, selected_count) else continue
    responder = Responder { serial, delay, is_late: delay >= settings.timeout }
    replies.push(Transmission(:sensor(responder), speed, reply.encode(), frame_end + delay))
  }

  replies
}
