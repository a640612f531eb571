fn sensor_with(habit: Habit) -> Sensor {
  Sensor(Profile { serial: 1, speed: :baud_9600, delay: 0, habit }, none)
}

test "a cycle is awake for the start of each period" {
  sensor = sensor_with(:cycle(Cycle { awake: 10, period: 100 }))
  expect sensor.is_awake(each(0, 9, 100, 109, 1_000_000_000_000))
  expect not sensor.is_awake(each(10, 99, 110))
}

test "a dozer starts asleep, and stays awake for its idle time after a frame" {
  var sensor = sensor_with(:doze(10))
  expect not sensor.is_awake(0)
  _ = sensor.receive(none, 50, 0)
  expect sensor.is_awake(50) and sensor.is_awake(59) and not sensor.is_awake(60)
}
