test "any seed gives that many sensors, with no address used twice" (count: Count, seed: Int) {
  sensors = build(count, seed).sensors
  expect sensors.size == count
  addresses = sensors.filter_map(sensor => sensor.address)
  expect Set.of(addresses).size == count.ceil_div(3)
}

test "a seed always gives the same string, and another gives another" {
  expect build(36, 1).sensors == build(36, 1).sensors
  expect build(36, 1).sensors != build(36, 2).sensors
}

test "the default string has every kind of trouble" {
  profiles = build(36, 1).sensors.map(sensor => sensor.profile)
  expect Set.of(profiles.map(profile => profile.speed.baud)).size == 4
  expect profiles.any(profile => profile.delay > bus.Settings {}.timeout)
  expect profiles.any(profile => profile.habit is :doze(_))
  expect profiles.any(profile => profile.habit is :cycle(_))
}
