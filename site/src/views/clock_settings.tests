import test_tabs { css }
import ../testing/logs { lost_digit_log, nav_log, silent_log }
import ../testing/visits { enter, tab_with, table_rows }

with test_tabs

const log = "0 nav start\n90 nav pause\n5 nav resume\n80 nav finish"

test "the chart shows the readings and the ticks made of them" {
  tab = tab_with(log)
  enter(tab, "Longest silence", "90")
  expect tab.value("Wraps at") == "100" and tab.is_visible("in 180 ticks")
  expect tab.attribute(css("polyline.logged"), "points")
    == "0.0,100.0 33.3,50.0 66.7,97.2 100.0,55.6"
  expect tab.attribute(css("polyline.unwrapped"), "points")
    == "0.0,100.0 33.3,50.0 66.7,41.7 100.0,0.0"
}

test "the period can be typed, and one that can't be is refused" {
  tab = tab_with(log)
  enter(tab, "Longest silence", "90")
  for typed in ["120", "0", "abc"] {
    enter(tab, "Wraps at", typed)
    expect tab.is_visible("in 200 ticks")
  }
}

test "an unlikely period is pointed out, and with none, a fall of the clock is a gap" {
  tab = tab_with(log)
  tab.click("16-bit")
  expect tab.is_visible("The counter starts over without passing 90, so this looks too high.")
  tab.click("Never")
  expect tab.is_visible("0 wraps") and tab.is_visible("1 gap") and tab.value("Wraps at") == ""
}

test "a counter can run down, or be in hexadecimal" {
  tab = tab_with(log)
  enter(tab, "Longest silence", "90")
  tab.click("The counter runs down")
  expect tab.is_visible("in 120 ticks")
  tab.paste(css("h1"), "10 a start\n30 a finish")
  tab.type("Times are", "Hexadecimal ticks")
  expect tab.is_visible("in 32 ticks")
}

test "a step that's longer than the longest silence is a gap, whose reason says so" {
  tab = tab_with(silent_log)
  expect tab.value("Longest silence") == "" and tab.is_visible("3 complete")
  enter(tab, "Longest silence", "100")
  expect tab.is_visible("1 complete")
  tab.click("Gaps")
  expect table_rows(tab)
    == ["The clock jumps by 101 ticks, which is more than “Longest silence” allows|3|100|100"]
  enter(tab, "Longest silence", "")
  expect tab.is_visible("3 complete")
}

test "a longest silence that isn't a whole number of 1 or more is refused" {
  tab = tab_with(silent_log)
  enter(tab, "Longest silence", "100")
  for typed in ["0", "soon", "-200", "200.5", "99999999999999999999"] {
    enter(tab, "Longest silence", typed)
    tab.click("Jobs")
    expect tab.value("Longest silence") == "100" and tab.is_visible("1 complete")
  }
}

test "a step that's too long stays inside the chart, and isn't taken for the counter starting over" {
  tab = tab_with("0 a start\n10 a finish\n1000 a start")
  tab.click("16-bit")
  enter(tab, "Longest silence", "100")
  expect tab.attribute(css("polyline.logged"), "points") == "0.0,100.0 50.0,99.0 100.0,0.0"
  expect tab.is_visible(
    "Check this with the customer. A silence of 65,536 ticks or more would hide a wrap."
  )
}

test "the step shows the limit in force, and the longest step that it believed" {
  tab = tab_with(lost_digit_log)
  tab.click("16-bit")
  for (typed, shown) in [
    (
      "1000",
      "A step of over 1,000 ticks is a gap. The longest step believed is 300 ticks, to line 2.",
    ),
    (
      "50000",
      "A step of over 50,000 ticks is a gap. The longest step believed is 47,116 ticks, to line 4.",
    ),
    ("1", "A step of over 1 tick is a gap."),
    (
      "",
      "A step of over 32,767 ticks is a gap. The longest step believed is 18,920 ticks, to line 5.",
    ),
  ] {
    enter(tab, "Longest silence", typed)
    expect tab.texts(css(".step-limit")) == [shown]
  }

  tab.click("Never")
  expect tab.texts(css(".step-limit"))
    == ["A step has no limit. The longest step believed is 18,920 ticks, to line 5."]
}

test "the rate is a whole number of 1 or more, or blank, and outlasts a reload" {
  set_time_limit(120s)
  tab = tab_with(nav_log)
  enter(tab, "Ticks per second", "1,000")
  for typed in ["0", "2.5", "fast", "-1"] {
    enter(tab, "Ticks per second", typed)
    expect tab.value("Ticks per second") == "1000"
    expect tab.is_visible("Ticks per second: type a whole number, 1 or more, or leave it blank.")
  }

  tab.reload()
  expect tab.value("Ticks per second") == "1000"
  for typed in ["1", "9223372036854775807", ""] {
    enter(tab, "Ticks per second", typed)
    tab.reload()
    expect tab.value("Ticks per second") == typed
  }
}

test "a sample has a rate, but none is guessed, even for times in seconds" {
  tab = tab_with("0.001000 a start\n0.002500 a finish")
  expect tab.is_visible("in 1,500 ticks") and tab.value("Ticks per second") == ""
  tab.click("Samples")
  tab.click("Brake unit")
  expect tab.value("Ticks per second") == "1000000"
  tab.paste(css("h1"), nav_log)
  tab.type("Times are", "Seconds, in ticks of 1 ms")
  expect tab.value("Ticks per second") == ""
}
