import ../testing/pasting { plain }

fn skipped_lines(numbers: [Int]) -> List<Int> {
  log = numbers.map(number => "5 - ignore {number}").join("\n")
  plain(log, more: [:sequence]).signs().map(((_, line)) => line)
}

test "sequence numbers may only go up by one, or start over from a round highest one" {
  expect skipped_lines([254, 255, 0, 1]).is_empty()
  expect skipped_lines([98, 99, 0, 1]).is_empty()
  expect skipped_lines([4, 6, 7, 7]) == [2, 4]
  expect skipped_lines([253, 254, 0]) == [3]
  expect skipped_lines([255, 1]) == [2]
  expect skipped_lines([255, 0, 1, 0]) == [4]
}

expect List.filled_by(1100, n => n).filter(n => is_round(n))
  == [1, 3, 7, 9, 15, 31, 63, 99, 127, 255, 511, 999, 1023]

test "sequence numbers that are all 0 aren't trusted" {
  zeros =
    plain("100 nav start 0\n105 nav finish 0\n110 nav start 0\n130 nav finish 0", more: [:sequence])
  expect zeros.gaps() == [(1, 2), (2, 3), (3, 4)]
  expect zeros.jobs("running") == ["", ""]
  wrapping = plain(
    "100 nav start 254\n105 nav finish 255\n110 nav start 0\n130 nav finish 1",
    more: [:sequence],
  )
  expect wrapping.gaps().is_empty() and wrapping.jobs("running") == ["5", "20"]
}
