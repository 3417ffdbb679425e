import test_tabs { BrowserTab, css }
import ../responses { log_with_loss, nav_log }
import ../visits { set_deadline, small_log, tab_with }

with test_tabs

// The small log runs from tick 60 to 260, and its lanes are the processor's, nav's and irq's.
fn click_at(tab: BrowserTab, tick: F64, lane: F64) {
  width = tab.bounding_box(css(".plot")).width
  tab.point_at(css(".plot"), width * (tick - 60.0) / 200.0, 28.0 * lane + 14.0)
  tab.pointer_down()
  tab.pointer_up()
}

fn facts(tab: BrowserTab) -> List<Text> { tab.texts(css(".facts > :is(h2, p)")) }

test "a click on a job shows how its ticks add up, and its lines" {
  tab = tab_with(small_log)
  click_at(tab, 90.0, 1.0)
  expect facts(tab) == [
    "nav #1",
    "Ticks 60 to 110",
    "24 running + 6 interrupted + 20 paused = 50 in all",
    "It has no response, since no ready line asked for it.",
  ]
  expect tab.is_visible("Lines 2 to 7")
  expect tab.has_text(css(".source"), "60 nav start")
    and tab.has_text(css(".source"), "10 nav finish")
  expect not tab.has_text(css(".source"), "40 nav start")
  click_at(tab, 73.0, 0.0)
  expect facts(tab)[0] == "irq #1"
  expect tab.count(css(".plot rect:not(.dimmed)")) == 2
  click_at(tab, 210.0, 2.0)
  expect facts(tab).is_empty()
}

test "a click on a gap says what gave it away" {
  tab = tab_with(small_log)
  click_at(tab, 175.0, 2.0)
  expect facts(tab)[1..] == [
    "Somewhere in ticks 160 to 190",
    "Line 11: The log reports lost events.",
    "It overlaps 1 job.",
  ]
}

test "the tables lead to a task's longest job, to any job and to a gap" {
  tab = tab_with(small_log)
  tab.click("Show the longest job of irq")
  expect facts(tab)[0] == "irq #2"
  expect tab.texts(css(".axis span")).join(" ") == "148 150 152 154 156 158 160 162"
  tab.click("Jobs")
  tab.click("Show nav #2")
  expect facts(tab) == [
    "nav #2",
    "Ticks 140 to 190",
    "Incomplete: spans lost events. It's left out of the summary.",
    "It has no response, since it's incomplete.",
  ]
  tab.click("Gaps")
  tab.click("The log reports lost events")
  expect facts(tab)[0] == "Events were lost"
}

test "another log starts with nothing chosen, and all of it in view" {
  tab = tab_with(small_log)
  tab.click("Show the longest job of irq")
  tab.paste(css("h1"), small_log.replace("irq", "adc"))
  expect facts(tab).is_empty() and tab.is_disabled("Show all")
}

test "a job's response adds up, and its lines begin with its ready" {
  tab = tab_with(nav_log)
  tab.click("Show the worst response of nav")
  expect facts(tab)[3..]
    == ["Ready at tick 0, on line 1", "4 delay + 6 running + 2 waiting = 12 response"]
  expect tab.is_visible("Lines 1 to 5")
  set_deadline(tab, "nav", "12")
  expect facts(tab)[5..] == ["Met Its response is within the deadline of 12 ticks."]
  set_deadline(tab, "nav", "11")
  expect facts(tab)[5..] == ["Missed Its response is over the deadline of 11 ticks."]
}

test "a job after a gap says why it has no response, and how it was judged" {
  tab = tab_with(log_with_loss())
  tab.click("Jobs")
  tab.click("Show a #2")
  set_deadline(tab, "a", "4")
  expect facts(tab)[3..] == [
    "It has no response, since a gap before its start may hide its ready, or an earlier one.",
    "Unknown It may or may not have kept to the deadline of 4 ticks.",
  ]
  set_deadline(tab, "a", "2")
  expect facts(tab)[4..] == ["Missed Its length alone is over the deadline of 2 ticks."]
}
