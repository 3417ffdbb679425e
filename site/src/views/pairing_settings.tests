import test_tabs { css }
import ../visits { tab_with }

with test_tabs

test "some slack lets a pause be logged just after the interruption that caused it" {
  tab = tab_with(
    "0 nav start\n10 irq start\n12 nav pause\n20 irq finish\n22 nav resume\n30 nav finish"
  )
  expect tab.is_visible("0 complete")
  tab.type("Slack, in ticks", "2")
  tab.press("enter")
  expect tab.is_visible("2 complete")
}

test "each processor can have its own task of the same name" {
  tab = tab_with("0 cpu0 idle start\n2 cpu1 idle start\n5 cpu0 idle finish\n9 cpu1 idle finish")
  expect tab.is_visible("0 complete")
  tab.click("One name on two processors is one task")
  expect tab.texts(css(".lane.label")) == ["cpu0", "cpu1", "idle@cpu0", "idle@cpu1"]
  expect tab.is_visible("2 complete")
}
