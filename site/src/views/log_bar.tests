import test_tabs { css, open_tab }
import ../testing/logs { small_log }
import ../testing/sheets { rows_of }
import ../testing/visits { downloaded, enter, tab_with }

with test_tabs

test "a pasted log goes through every stage" {
  set_time_limit(120s)
  tab = open_tab("/")
  tab.click("Paste a log")
  tab.type("Log text", small_log)
  tab.click("Convert")
  expect tab.texts(css(".stages dd")) == [
    "12 events", "from 14 lines", "2 wraps", "in 200 ticks", "5 jobs", "4 complete", "6",
    "interrupted ticks", "1 gap", "1 job incomplete",
  ]
}

test "a huge log is converted as soon as it's pasted in the dialog" {
  tab = open_tab("/")
  tab.click("Paste a log")
  jobs = List.filled_by(9000, job => "{job * 10} nav start\n{job * 10 + 4} nav finish")
  tab.paste("Log text", jobs.join("\n"))
  expect tab.is_visible("9,000 complete") and not tab.is_visible("Convert")
}

test "a blank log can't be converted, and a canceled one changes nothing" {
  tab = open_tab("/")
  before = tab.screen()
  tab.click("Paste a log")
  expect tab.is_disabled("Convert")
  tab.type("Log text", "1 a start")
  tab.click("Cancel")
  expect tab.screen() == before
}

test "editing a log keeps its format" {
  tab = tab_with(small_log)
  enter(tab, "Longest silence", "90")
  tab.click("Edit log")
  expect tab.value("Log text") == small_log

  // By itself, this wouldn't be guessed to wrap at 100.
  tab.type("Log text", "15 a start\n1 a finish")
  tab.click("Apply")
  expect tab.is_visible("in 86 ticks")
}

test "Undo brings back the log that a sample replaced" {
  tab = tab_with(small_log)
  tab.click("Samples")
  tab.click("Flight computer")
  expect tab.is_visible("208 events") and tab.is_visible("2 gaps")
  tab.click("Undo")
  expect tab.is_visible("12 events") and tab.is_visible("Pasted log")
}

test "a dropped file is read despite noise and bare carriage returns, unless it's empty" {
  tab = open_tab("/")
  tab.add_file("uart.txt", "text/plain", concat(["1 a start\r", [0xff], "\r5 a finish\r"]))
  tab.add_file("none.txt", "text/plain", [])
  tab.drop_files(css("h1"), ["uart.txt"])
  expect tab.is_visible("uart.txt") and tab.is_visible("from 3 lines")
  tab.drop_files(css("h1"), ["none.txt"])
  expect tab.is_visible("none.txt is empty.") and tab.is_visible("uart.txt")
}

test "a log can be typed and converted with the keyboard alone" {
  tab = open_tab("/")
  tab.click("Paste a log")
  tab.type("Log text", "1 a start\n5 a finish")
  for key in ["escape", "tab", "tab", "enter"] { tab.press(key) }
  expect tab.is_visible("in 4 ticks")
}

test "in either dialog, keys reach each button and keep the text, and Escape on a button closes it" {
  set_time_limit(120s)
  (opener, accept) = each(("Paste a log", "Convert"), ("Edit log", "Apply"))
  tab = open_tab("/")
  tab.click(opener)
  tab.type("Log text", small_log)
  tab.press("escape")
  for button in ["Cancel", accept] {
    tab.press("tab")
    expect tab.is_focused(button) and tab.value("Log text") == small_log
  }

  tab.press("escape")
  expect not tab.is_visible(accept) and tab.is_focused(opener)
}

test "Undo brings back a log after two stray pastes" {
  tab = tab_with(small_log)
  for _ in 0..2 {
    tab.paste(css("h1"), "Dear support,\nplease see the log attached.")
  }

  for _ in 0..2 { tab.click("Undo") }
  expect tab.is_visible("12 events")
}

test "a file that's dropped during an edit doesn't give the edited log its name and format" {
  tab = tab_with(small_log)
  tab.add_file("uart.txt", "text/plain", "1 b start\n5 b finish".bytes)
  tab.click("Edit log")
  tab.drop_files("Log text", ["uart.txt"])
  tab.click("Apply")
  expect tab.texts(css(".log-title")) == ["Pasted log"] and tab.is_visible("2 wraps")
}

test "a file from Windows keeps its lines' numbers, and the downloads are named after it" {
  set_time_limit(120s)
  tab = open_tab("/")
  log = "\u{feff}10 nav start\r\n14 nav finish\r\n20 irq start\r\n21 irq finish\r\n"
  tab.add_file("run 2.final.log", "text/plain", log.bytes)
  tab.drop_files(css("h1"), ["run 2.final.log"])
  enter(tab, "Ticks per second", "1,000")
  sheets = ["Jobs", "Running intervals", "Summary by task", "Jobs in microseconds"].map(
    label => downloaded(tab, "{label} (CSV)")
  )
  expect rows_of(sheets[3]).map(row => row.text("task,status,first_line,last_line,length_us"))
    == ["nav,complete,1,2,4000", "irq,complete,3,4,1000"]
  expect tab.downloads().map(file => file.name) == [
    "run-2.final-jobs.csv",
    "run-2.final-intervals.csv",
    "run-2.final-summary.csv",
    "run-2.final-jobs-in-microseconds.csv",
  ]
}
