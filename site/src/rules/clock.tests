fn ticks(readings: [Tick], period: Period?, silence: Silence? = none) -> List<Int> {
  unwrap(readings, period, longest_silence: silence).map(stamp => stamp.tick)
}

fn steps(readings: [Tick], period: Period?, silence: Silence? = none) -> List<Step> {
  unwrap(readings, period, longest_silence: silence).map(stamp => stamp.step)
}

expect ticks([], 256).is_empty()

test "each wrap adds a period" {
  expect ticks([250, 255, 0, 200, 10], 256, silence: 200) == [250, 255, 256, 456, 522]
  expect steps([250, 255, 0, 200, 10], 256, silence: 200)
    == [:steady, :steady, :wrapped, :steady, :wrapped]
}

test "the same reading twice is the same tick, and not a whole turn" {
  expect ticks([7, 7], 256) == [7, 7]
}

test "a counter that doesn't wrap jumps when it goes back, and later steps keep their size" {
  expect ticks([900, 5, 25], none) == [900, 900, 920]
  expect steps([900, 5, 25], none) == [:steady, :jumped, :steady]
}

test "a fall of less than a sixteenth of the period is a jump, whatever the longest silence" {
  expect steps([100, 85], 256, silence: each(none, some(1), some(1000))) == [:steady, :jumped]
  expect steps([100, 84], 256, silence: 1000) == [:steady, :wrapped]
}

test "two lines that are out of order across a wrap make a jump, and not a whole turn" {
  expect steps([250, 1, 255, 4], 256) == [:steady, :wrapped, :jumped, :wrapped]
  expect steps([0, 241], 256, silence: 1000) == [:steady, :jumped]
  expect steps([0, 240], 256, silence: 1000) == [:steady, :steady]
}

test "by default a step has to be under half the period, even if that's odd" {
  expect steps([0, 49, 99, 48, 98], 100)
    == [:steady, :steady, :too_long(50), :wrapped, :too_long(50)]
  expect steps([0, 50, 0], 101) == [:steady, :steady, :too_long(51)]
  expect steps([1, 1, 0], 2) == [:steady, :steady, :too_long(1)]
}

test "a tick that's too large to count is a jump" {
  expect steps([Int.max_value(), 0, 1], none) == [:steady, :jumped, :jumped]
}

test "the true times come back from a 10-bit counter" (delays: List<u8>) {
  var times: List<Tick> = [0]
  for i, delay in delays { times.push(times[i] + 3 * Int(delay)) }
  readings: List<Tick> = times.map(time => time % 1024)
  expect ticks(readings, 1024, silence: 3 * 255) == times
}
