import test_tabs { css }
import ../testing/logs { cut_off_log, nav_log, overrun_log, small_log }
import ../testing/visits { enter, tab_with, table_rows }

with test_tabs

test "the summary has responses and verdicts where there are some to show" {
  tab = tab_with(nav_log)
  expect table_rows(tab, within: ".responses") == ["nav|4|12"]
  enter(tab, "Deadline of nav", "11")
  enter(tab, "Deadline of irq", "2")
  expect tab.texts(css(".responses th"))
    == ["Task", "Max delay", "Max response", "Deadline", "Met", "Missed", "Unknown"]
  expect table_rows(tab, within: ".responses") == ["nav|4|12|11|1|1|0", "irq|||2|0|0|1"]
  tab.paste(css("h1"), small_log)
  expect tab.count(css(".responses")) == 0
  enter(tab, "Deadline of nav", "30")
  expect table_rows(tab, within: ".responses") == ["nav|30|0|1|2"]
}

test "a task's worst response leads to its job, which needn't be its longest" {
  tab = tab_with(
    "0 b ready\n0 b start\n35 b finish\n"
      + "40 a ready\n41 a start\n60 a finish\n"
      + "60 a ready\n92 a start\n95 a finish"
  )
  tab.click("Show the worst response of a")
  expect tab.texts(css(".facts h2")) == ["a #2"] and tab.is_visible("Lines 7 to 9")
  expect tab.texts(css(".axis span")) == ["50", "60", "70", "80", "90"]
}

test "a ready that's still waiting is named, even if the log has no job" {
  tab = tab_with(cut_off_log)
  expect tab.texts(css(".still-ready li"))
    == ["b has been ready since line 7, with no start after it."]
  tab.paste(css("h1"), "1 b ready\n2 a ready\n3 b ready")
  expect tab.texts(css(".still-ready li")) == [
    "b has been ready since line 1, with no start after it.",
    "a has been ready since line 2, with no start after it.",
  ]
  tab.paste(css("h1"), overrun_log)
  expect tab.count(css(".still-ready")) == 0
}
