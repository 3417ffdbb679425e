import test_tabs { BrowserTab, css, open_tab }
import ../testing/logs { cut_off_log, nav_log, overrun_log }
import ../testing/sheets { rows_of }
import ../testing/visits { copied_jobs, enter, save_format, tab_with, use_format }

with test_tabs

fn verdicts(tab: BrowserTab) -> List<Text> {
  rows_of(copied_jobs(tab)).map(row => row.text("verdict"))
}

// Carries the open log's format over to another log.
fn carry_format_to(tab: BrowserTab, log: Str) {
  save_format(tab, "Acme")
  tab.press("escape")
  tab.paste(css("h1"), log)
  use_format(tab, "Acme")
}

test "a deadline is a whole number of 1 or more, or blank, and outlasts a reload" {
  set_time_limit(120s)
  tab = tab_with(nav_log)
  enter(tab, "Deadline of nav", "11")
  for typed in ["0", "2.5", "soon"] {
    enter(tab, "Deadline of nav", typed)
    expect tab.value("Deadline of nav") == "11"
    expect tab.is_visible("Deadline of nav: type a whole number, 1 or more, or leave it blank.")
  }

  tab.reload()
  expect tab.value("Deadline of nav") == "11" and verdicts(tab) == ["missed", "", "met"]
  enter(tab, "Deadline of nav", "")
  expect verdicts(tab) == ["", "", ""]
}

test "a saved format keeps the deadlines of tasks that the open log lacks" {
  set_time_limit(120s)
  tab = tab_with(nav_log)
  enter(tab, "Deadline of nav", "11")
  carry_format_to(tab, overrun_log)
  enter(tab, "Deadline of a", "20")
  tab.reload()
  expect tab.texts(css(".deadline > span")) == ["a", "nav not in this log"]
  expect verdicts(tab) == ["missed", "met", "unknown"]
  carry_format_to(tab, nav_log)
  expect verdicts(tab) == ["missed", "", "met"] and tab.value("Deadline of a") == "20"
}

test "a task that's only ready can have a deadline, and so can one of any name" {
  tab = tab_with(cut_off_log.replace(" b ", " __proto__ "))
  expect tab.texts(css(".deadline > span")) == ["a", "__proto__"]
  enter(tab, "Deadline of __proto__", "9223372036854775807")
  tab.reload()
  expect tab.value("Deadline of __proto__") == "9223372036854775807"
}

test "a sample opens with a deadline and a missed job, and the next log has neither" {
  tab = open_tab("/")
  tab.click("Samples")
  tab.click("Brake unit")
  expect tab.value("Deadline of brake_loop") == "2500" and tab.is_visible("0 gaps")
  expect verdicts(tab).count(verdict => verdict == "missed") == 1
  tab.paste(css("h1"), nav_log)
  expect tab.texts(css(".deadline > span")) == ["nav", "irq"]
}
