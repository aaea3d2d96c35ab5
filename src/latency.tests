expect delay_for([], 100ms) == 2
expect delay_for([99ms], 100ms) == 2
expect delay_for([100ms], 100ms) == 3
expect delay_for([20ms, 350ms, 5ms], 100ms) == 5
expect delay_for([1h], 100ms) == 50

test "a link is pinged once a second, and not while a ping is out" {
  start = Clock.monotonic()
  var link = Link.new()
  expect not link.finish_ping(start)
  expect link.start_ping(start)
  expect link.finish_ping(start + 30ms)
  expect link.round_trip() == 30ms
  expect not link.start_ping(start + 999ms)
  expect link.start_ping(start + 1s)
  expect not link.start_ping(start + 9s)
}
