import test_tabs { BrowserTab, css, open_tab }
import ../testing/logs { cut_off_log, nav_log, overrun_log }
import ../testing/visits { set_deadline, tab_with }

with test_tabs

fn verdicts(tab: BrowserTab) -> List<Text> {
  tab.click("Export")
  tab.click("Copy the jobs")
  (tab.copied() else "").lines()[1..].map(line => "{line.cut_last(',').1 else "?"}")
}

fn save(tab: BrowserTab) {
  tab.click("Formats")
  tab.type("Name for this format", "Acme")
  tab.click("Save")
  tab.press("escape")
}

fn use_saved_on(tab: BrowserTab, log: Str) {
  tab.paste(css("h1"), log)
  tab.click("Formats")
  tab.click("Use Acme")
}

test "a deadline is a whole number of 1 or more, or blank, and outlasts a reload" {
  set_time_limit(120s)
  tab = tab_with(nav_log)
  set_deadline(tab, "nav", "11")
  for typed in ["0", "2.5", "soon"] {
    set_deadline(tab, "nav", typed)
    expect tab.value("Deadline of nav") == "11"
    expect tab.is_visible("Deadline of nav: type a whole number, 1 or more, or leave it blank.")
  }

  tab.reload()
  expect tab.value("Deadline of nav") == "11" and verdicts(tab) == ["missed", "", "met"]
  set_deadline(tab, "nav", "")
  expect verdicts(tab) == ["", "", ""]
}

test "a saved format keeps the deadlines of tasks that the open log lacks" {
  set_time_limit(120s)
  tab = tab_with(nav_log)
  set_deadline(tab, "nav", "11")
  save(tab)
  use_saved_on(tab, overrun_log)
  set_deadline(tab, "a", "20")
  tab.reload()
  expect tab.texts(css(".deadline > span")) == ["a", "nav not in this log"]
  expect verdicts(tab) == ["missed", "met", "unknown"]
  save(tab)
  use_saved_on(tab, nav_log)
  expect verdicts(tab) == ["missed", "", "met"] and tab.value("Deadline of a") == "20"
}

test "a task that's only ready can have a deadline, and so can one of any name" {
  tab = tab_with(cut_off_log.replace(" b ", " __proto__ "))
  expect tab.texts(css(".deadline > span")) == ["a", "__proto__"]
  set_deadline(tab, "__proto__", "9223372036854775807")
  tab.reload()
  expect tab.value("Deadline of __proto__") == "9223372036854775807"
}

test "a sample opens with a deadline and a missed job, and the next log has neither" {
  tab = open_tab("/")
  tab.click("Samples")
  tab.click("Brake unit")
  expect tab.value("Deadline of brake_loop") == "2500" and tab.is_visible("0 gaps")
  expect verdicts(tab).count(verdict => verdict == "missed") == 1
  tab.paste(css("h1"), nav_log)
  expect tab.texts(css(".deadline > span")) == ["nav", "irq"]
}
