import test_tabs { css }
import ../testing/logs { nav_log, small_log }
import ../testing/visits { enter, tab_with, table_rows }

with test_tabs

test "the summary has responses and verdicts where there are some to show" {
  tab = tab_with(nav_log)
  expect table_rows(tab, within: ".responses") == ["nav|4|12"]
  enter(tab, "Deadline of nav", "11")
  enter(tab, "Deadline of irq", "2")
  expect tab.texts(css(".responses th"))
    == ["Task", "Max delay", "Max response", "Deadline", "Met", "Missed", "Unknown"]
  expect table_rows(tab, within: ".responses") == ["nav|4|12|11|1|1|0", "irq|||2|0|0|1"]
  tab.paste(css("h1"), small_log)
  expect tab.count(css(".responses")) == 0
  enter(tab, "Deadline of nav", "30")
  expect table_rows(tab, within: ".responses") == ["nav|30|0|1|2"]
}

test "a task's worst response leads to its job, which needn't be its longest" {
  tab = tab_with(
    "0 b ready\n0 b start\n35 b finish\n"
      + "40 a ready\n41 a start\n60 a finish\n"
      + "60 a ready\n92 a start\n95 a finish"
  )
  tab.click("Show the worst response of a")
  expect tab.texts(css(".facts h2")) == ["a #2"] and tab.is_visible("Lines 7 to 9")
  expect tab.texts(css(".axis span")) == ["50", "60", "70", "80", "90"]
}
