import test_tabs { css }
import ../testing/logs { cut_off_log, overrun_log }
import ../testing/visits { tab_with }

with test_tabs

test "a ready that's still waiting is named, even if the log has no job" {
  tab = tab_with(cut_off_log)
  expect tab.texts(css(".still-ready li"))
    == ["b has been ready since line 7, with no start after it."]
  tab.paste(css("h1"), "1 b ready\n2 a ready\n3 b ready")
  expect tab.texts(css(".still-ready li")) == [
    "b has been ready since line 1, with no start after it.",
    "a has been ready since line 2, with no start after it.",
  ]
  tab.paste(css("h1"), overrun_log)
  expect tab.count(css(".still-ready")) == 0
}
