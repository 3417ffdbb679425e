import test_tabs { css, open_tab }
import ./testing/visits { enter }

with test_tabs

// Each round has a job of one of a dozen tasks, with an interruption and a pause.
fn long_log(rounds: Int) -> Text {
  var log = "", tick = 0
  for round in 0..rounds {
    task = "task{round % 12}"
    for event in [
      "{task} start",
      "irq start",
      "irq finish",
      "{task} pause",
      "{task} resume",
      "{task} finish",
    ] {
      log.add("[{tick % 65_536}] {event}\n")
      tick += 100
    }
  }

  log
}

test "a long log is converted in full, and draws only about a bar to a pixel" {
  set_time_limit(120s)
  tab = open_tab("/")
  tab.paste(css("h1"), long_log(16_000))
  expect tab.is_visible("32,000 complete")
  tab.click("Zoom in")
  expect tab.count(css(".plot rect")) < 14 * 700
  tab.click("Show the longest job of irq")
  expect tab.is_visible("irq #1")
  tab.click("Jobs")
  expect tab.is_visible("task0 #1")
  tab.type("Meaning of pause", "Ignore")
  expect tab.is_visible("16,000 gaps")
}

test "the page fits a phone" {
  tab = open_tab("/")
  tab.resize(390, 800)
  for name in ["Jobs", "Gaps", "Lines", "Summary"] {
    tab.click(name)
    expect not tab.overflows_horizontally(css("html"))
  }
}

test "on a phone, a job's timings and verdict are in sight, and its start isn't" {
  tab = open_tab("/")
  tab.paste(css("h1"), "700 current_loop ready\n704 current_loop start\n717 current_loop finish")
  enter(tab, "Deadline of current_loop", "16")
  tab.click("Jobs")
  expect tab.is_visible(css("td", text: "704"))
  tab.resize(390, 800)
  expect tab.is_visible("Missed") and not tab.is_visible(css("td", text: "704"))
  expect tab.texts(css("td"))
    == ["current_loop #1", "Complete", "Missed", "13", "13", "0", "4", "17", "16"]
  expect not tab.overflows_horizontally(css(".jobs"))

  // The dot and the name are on one line.
  expect tab.bounding_box(css("td .task-name")).height < 20.0
}

test "random clicking and typing breaks nothing" {
  set_time_limit(120s)
  open_tab("/").run_random_steps(60)
}

test "odd logs are drawn and listed without a panic" {
  set_time_limit(120s)
  tab = open_tab("/")
  for (log, complete) in [
    ("7 a start\n7 a finish\n8 a start", 1),
    ("0 a start\n9223372036854775807 a finish", 1),
    ("9223372036854775806 a start\n9223372036854775807 a finish", 1),
    ("lost\n1 größe finish\n2 größe pause\nlost", 0),
  ] {
    tab.paste(css("h1"), log)
    expect tab.is_visible("{complete} complete")
    tab.press_in(css(".plot"), "+")
    for name in ["Jobs", "Gaps", "Lines", "Summary"] { tab.click(name) }
  }

  tab.paste(css("h1"), "Dear support,\nplease see the log attached.")
  expect tab.is_visible("In step 1, click the field that holds the time.")
}
