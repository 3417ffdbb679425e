import test_tabs { css }
import ../visits { tab_with }

with test_tabs

const log = "0 nav start\n90 nav pause\n5 nav resume\n80 nav finish"

test "the chart shows the readings and the ticks made of them" {
  tab = tab_with(log)
  expect tab.value("Wraps at") == "100" and tab.is_visible("in 180 ticks")
  expect tab.attribute(css("polyline.logged"), "points")
    == "0.0,100.0 33.3,50.0 66.7,97.2 100.0,55.6"
  expect tab.attribute(css("polyline.unwrapped"), "points")
    == "0.0,100.0 33.3,50.0 66.7,41.7 100.0,0.0"
}

test "the period can be typed, and one that can't be is refused" {
  tab = tab_with(log)
  for typed in ["120", "0", "abc"] {
    tab.type("Wraps at", typed)
    tab.press("enter")
    expect tab.is_visible("in 200 ticks")
  }
}

test "an unlikely period is pointed out, and with none, a fall of the clock is a gap" {
  tab = tab_with(log)
  tab.click("16-bit")
  expect tab.is_visible("The counter starts over without passing 90, so this looks too high.")
  tab.click("Never")
  expect tab.is_visible("0 wraps") and tab.is_visible("1 gap") and tab.value("Wraps at") == ""
}

test "a counter can run down, or be in hexadecimal" {
  tab = tab_with(log)
  tab.click("The counter runs down")
  expect tab.is_visible("in 120 ticks")
  tab.paste(css("h1"), "10 a start\n30 a finish")
  tab.type("Times are", "Hexadecimal ticks")
  expect tab.is_visible("in 32 ticks")
}
