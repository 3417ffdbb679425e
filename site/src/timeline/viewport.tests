const whole = Viewport.whole(1000, 400)

expect whole.position(1100) == 0.25
expect whole.round_ticks(5) == [1000, 1100, 1200, 1300, 1400]
expect whole.ticks_to_label(5, 0.19) == [1000, 1100, 1200, 1300, 1400]
expect whole.ticks_to_label(5, 0.21) == [1000, 1200, 1400]
expect whole.ticks_to_label(5, each(0.6, 3.0)) == [1000]
expect Viewport.whole(1013, 130).round_ticks(4) == [1050, 1100]
expect Viewport.whole(7, 0).round_ticks(8) == [7, 8, 9, 10, 11]

test "zooming keeps the tick under the pointer where it is" {
  closer = whole.zoomed(4.0, 0.25)
  expect closer.position(1100) == 0.25 and closer.position(1175) == 1.0
}

test "the log can't be dragged or zoomed out of sight" {
  closer = whole.zoomed(2.0, 0.5)
  expect closer.dragged(0.25).position(1050) == 0.0
  expect closer.dragged(9.0).position(1000) == 0.0
  expect closer.dragged(-9.0).position(1400) == 1.0
  expect closer.zoomed(0.0, 0.5) == whole
  expect closer.zoomed(1e9, 0.5).is_closest()
}

test "single ticks are told apart in a log of nanoseconds since 1970" {
  first = 1_799_395_200_000_000_001
  near = Viewport.whole(first, 1_000_000).around(first + 100, first + 108)
  expect near.position(first + 101) == 0.25
}
