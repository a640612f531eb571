test "a clash extends neither the timeout nor a dozer's idle time" {
  var bus = Bus.new()
  bus.plug(Profile { serial: 2, speed: :baud_9600, delay: 0, habit: :doze(10_000) }, 2)
  bus.plug(Profile { serial: 1, speed: :baud_9600, delay: 0 }, 1)
  _ = bus.exchange(checksum.seal([1, 1]), Settings { timeout: 0 })
  bursts = bus.exchange(checksum.seal([1, 1]), Settings { timeout: 10_000 })
  expect bursts.map(burst => (burst.start, burst.end, burst.fate)) == [(4167, 12_501, :collided)]
  expect bus.wire.now == 2 * 4167 + 10_000
  expect not bus.sensors[0].is_awake(bus.wire.now)
}

test "the bus is full once every address could be taken" {
  var bus = Bus.new()
  profile = Profile { serial: 0, speed: :baud_9600, delay: 0 }
  for serial in 1..=247 {
    bus.plug(Profile { ..profile, serial: Serial(serial) }, none)
  }

  expect bus.plug(profile, none) fails :bus_full
  bus.unplug(1)
  bus.plug(profile, none)
}
