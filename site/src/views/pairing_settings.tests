import test_tabs { css }
import ../testing/visits { enter, tab_with }

with test_tabs

test "some slack lets a pause be logged just after the interruption that caused it" {
  tab = tab_with(
    "0 nav start\n10 irq start\n12 nav pause\n20 irq finish\n22 nav resume\n30 nav finish"
  )
  expect tab.is_visible("0 complete")
  enter(tab, "Slack, in ticks", "2")
  expect tab.is_visible("2 complete")
}

test "each processor can have its own task of the same name" {
  tab = tab_with("0 cpu0 idle start\n2 cpu1 idle start\n5 cpu0 idle finish\n9 cpu1 idle finish")
  expect tab.is_visible("0 complete")
  tab.click("One name on two processors is one task")
  expect tab.texts(css(".lane.label")) == ["cpu0", "cpu1", "idle@cpu0", "idle@cpu1"]
  expect tab.is_visible("2 complete")
}

test "a resume with no pause is a gap, until the engineer says that this log has those" {
  tab = tab_with("0 nav start\n5 irq start\n8 irq finish\n8 nav resume\n10 nav finish")
  caution = "A lost pause can then go unseen, unless the lines are numbered."
  expect tab.is_visible("0 complete") and not tab.is_visible(caution)
  tab.click("An interrupted task may resume without a pause")
  expect tab.is_visible("2 complete") and tab.is_visible(caution)
}
