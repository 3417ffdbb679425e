fn gap(from: Int, to: Int) -> Gap {
  Gap {
    from: Place { line: from, tick: 0 },
    to: Place { line: to, tick: 0 },
    loss: Loss { sign: :reported, line: to },
  }
}

expect not Gaps().any_between(1, 9)

test "lines that only touch a gap's edge are clear of it, even if the gap takes no ticks" {
  var gaps = Gaps()
  gaps.add(gap(3, 5))
  gaps.add(gap(8, 9))
  expect not gaps.any_between(1, 3)
  expect not gaps.any_between(5, 8)
  expect not gaps.any_between(9, 12)
  expect gaps.any_between(3, 5)
  expect gaps.any_between(1, 4)
  expect gaps.any_between(6, 12)
}
