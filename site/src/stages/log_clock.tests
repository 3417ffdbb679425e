import ../testing/pasting { plain }

test "the longest step that's believed is the first such, and never a jump" {
  log = "boot\n5 a start\n12 - ignore\n\n19 a finish\n90 a start"
  steps =
    [70, 71, 6].map(limit => plain(log).with_clock(none, limit).converted().clock.longest_step())
  expect steps == [Stride { ticks: 7, line: 3 }, Stride { ticks: 71, line: 6 }, none]
  expect plain(each("", "5 a start")).converted().clock.longest_step() is none
}
