// The string of sensors on its wire. It decides who hears each frame, and when they reply.
import ./frame { Address, Request, Serial }
import ./sensor { Profile, Sensor }
import ./timing { Span, Speed, millisecond }
import ./wire { Burst, Responder, Transmission, Wire }

pub const max_sensors = 247  // There's an address for each.

pub type Rejection = duplicate_serial | bus_full | no_such_sensor

// How a caller uses the wire. The timeout is how long the gateway listens after each frame.
pub data Settings { speed: Speed = :baud_9600, timeout: Span = 100 * millisecond }

pub type Bus { pub readonly sensors: List<Sensor> = [], pub readonly wire: Wire = Wire.new() }
  // No two sensors have the same serial number.
  claim every i in 0..@sensors.size {
    every j in 0..i { @sensors[i].profile.serial != @sensors[j].profile.serial }
  }

pub fn Bus.new() -> Bus { Bus {} }

pub fn Bus.plug(edit self, profile: Profile, address: Address?) fails Rejection {
  if @sensors.any(each => each.profile.serial == profile.serial) { fail Rejection.duplicate_serial }
  if @sensors.size >= max_sensors { fail Rejection.bus_full }
  @sensors.push(Sensor.new(profile, address))
}

pub fn Bus.unplug(edit self, serial: Serial) fails Rejection {
  index =
    @sensors.find_where(each => each.profile.serial == serial) else fail Rejection.no_such_sensor
  _ = @sensors.remove(index)
  @wire.cancel_reply(serial)
}

// Sends a frame and listens until the timeout. Returns all that was on the wire meanwhile.
pub fn Bus.exchange(edit self, bytes: [u8], settings: Settings) -> List<Burst> {
  require not bytes.is_empty()

  sent = @transmit(bytes, settings)
  [sent] + @wire.listen_until(sent.end + settings.timeout, settings.speed)
}

pub fn Bus.listen(edit self, span: Span, speed: Speed) -> List<Burst> {
  @wire.listen_until(@wire.now + span, speed)
}

// Sends a frame, has the sensors that hear it act on it, and schedules their replies.
fn Bus.transmit(edit self, bytes: [u8], settings: Settings) -> Burst {
  require not bytes.is_empty()

  burst = @wire.send(settings.speed, bytes)
  for reply in deliver(edit @sensors, @wire, burst, settings) { @wire.schedule(reply) }
  burst
}

// Has each sensor that hears the gateway's frame act on it, and returns their replies.
fn deliver(
  edit sensors: [Sensor],
  wire: Wire,
  burst: Burst,
  settings: Settings,
) -> List<Transmission> {
  request = frame.parse_request(burst.heard)
  var replies = List<Transmission>()
  for edit sensor in sensors {
    Profile { serial, speed, delay, .. } = sensor.profile
    is_listening =
      speed == settings.speed and sensor.is_awake(burst.start) and not wire.is_owed_reply_by(serial)
    sensor.notice_frame(burst.end)
    if not is_listening { continue }
    reply = sensor.receive(request else continue, burst.end) else continue
    responder = Responder { serial, delay, is_late: delay >= settings.timeout }
    replies.push(Transmission(:sensor(responder), speed, reply.encode(), burst.end + delay))
  }

  replies
}
