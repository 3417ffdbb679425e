import test_tabs { BrowserTab, css }
import ../testing/logs { small_log, zephyr_log }
import ../testing/visits { downloaded, enter, tab_with }

with test_tabs

fn mark(tab: BrowserTab, field: Str, role: Str) {
  tab.click(field)
  tab.click(css("[role=menuitemradio]", text: role))
}

test "a wrong guess is corrected by clicking the right fields" {
  tab = tab_with(
    "10 A msg1 nav start\n14 B msg2 irq start\n19 A msg3 nav finish\n25 B msg4 irq finish"
  )
  expect tab.texts(css(".marks li")) == ["Time field 1", "Task field 3", "Event field 5"]
  mark(tab, "irq in line 2", "Task")
  mark(tab, "A in line 1", "Processor")
  expect tab.texts(css(".field[data-role=task]")) == ["nav", "irq", "nav", "irq"]
  expect tab.texts(css(".lane.label")) == ["A", "B", "nav", "irq"]
  expect tab.is_visible("2 complete")
}

test "the page says which field is still to be marked" {
  tab = tab_with(small_log)
  mark(tab, "nav in line 2", "None of these")
  expect tab.is_visible("In step 1, click the field that holds the task.")
  tab.click("Later lines")
  mark(tab, "irq in line 9", "Task")
  expect tab.is_visible("4 complete")
}

test "another separator finds the fields afresh" {
  tab = tab_with("10:main loop:start\n30:main loop:finish")
  tab.type("Split lines at", "Colons")
  expect tab.texts(css(".lane.label")) == ["Processor", "main loop"]
}

test "a shorter log takes the excerpt back to its top" {
  tab = tab_with(small_log)
  tab.click("Later lines")
  tab.paste(css("h1"), "1 a start\n5 a finish")
  expect tab.texts(css(".line-number")) == ["1", "2"] and tab.is_disabled("Later lines")
}

test "the last field that shows of a very long line can be marked" {
  // The line is cut in the middle of 12:30, which is one field when it's whole.
  tab = tab_with("1 a start {"x".repeat(985)} 12:30\n2 a finish")
  mark(tab, "3 in line 1", "Task")
  expect tab.texts(css(".marks li")).has("Task field 6")
}

test "a field that has a name is marked by it" {
  tab = tab_with("t=1 task=a ev=start unit=u1\nt=5 unit=u1 task=a ev=end")
  mark(tab, "u1 in line 1", "Processor")
  expect tab.texts(css(".marks li")).has("Processor after “unit”") and tab.is_visible("1 complete")
}

test "a time of Zephyr's is highlighted whole, and exported in its own microseconds" {
  tab = tab_with(zephyr_log)
  expect tab.texts(css(".field[data-role=time]"))
    == ["00:00:01.234,100", "00:00:01.234,900", "00:00:01.244,950", "00:00:01.245,010"]
  expect tab.is_visible("0 gaps")
  enter(tab, "Ticks per second", "1000000")
  expect downloaded(tab, "Jobs in microseconds (CSV)").lines()[1..]
    == ["nav,1,complete,800,800,0,0,0,,,,1,2,", "irq,1,complete,60,60,0,0,0,,,,3,4,"]
  tab.type("Times are", "Seconds, in ticks of 1 ms")
  expect tab.is_visible("0 complete")
}

test "the page says why there's no job if every line has a marked name twice" {
  tab = tab_with("t=1 task=a ev=start task=b\nt=5 task=a ev=end task=b")
  expect tab.texts(css(".empty p")) == [
    "The events have a marked field's name twice, so they count as damaged. Check the marks in step 1.",
  ]
}
