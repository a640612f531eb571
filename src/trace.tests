import ./wire { Wire }

fn trace_of(count: Int) -> Trace {
  var trace = Trace.new(), wire = Wire.new()
  for _ in 0..count { trace.record(wire.send(:baud_9600, [0])) }
  trace
}

fn numbers(page: [Entry]) -> List<Int> { page.map(entry => entry.number) }

test "a page starts after the given number" {
  trace = trace_of(3)
  expect numbers(trace.page(0)) == [1, 2, 3]
  expect numbers(trace.page(2)) == [3]
  expect trace.page(each(3, 4, Int.max_value())).is_empty()
}

test "a full trace drops its oldest entries, and keeps counting" {
  trace = trace_of(10_005)
  expect numbers(trace.page(each(0, 5))) == List.filled_by(1000, i => 6 + i)
  expect numbers(trace.page(10_003)) == [10_004, 10_005]
}
