import test_tabs { BrowserTab, css }
import ../testing/logs { log_with_loss, nav_log, small_log }
import ../testing/pasting { unfolded }
import ../testing/sheets { rows_of }
import ../testing/visits { downloaded, enter, tab_with }

with test_tabs

// The small log runs from tick 60 to 260, and its lanes are the processor's, nav's and irq's.
fn click_at(tab: BrowserTab, tick: F64, lane: F64) {
  width = tab.bounding_box(css(".plot")).width
  tab.point_at(css(".plot"), width * (tick - 60.0) / 200.0, 28.0 * lane + 14.0)
  tab.pointer_down()
  tab.pointer_up()
}

fn facts(tab: BrowserTab) -> List<Text> { tab.texts(css(".facts > :is(h2, p)")) }

test "a click on a job shows how its ticks add up, and its lines" {
  tab = tab_with(small_log)
  click_at(tab, 90.0, 1.0)
  expect facts(tab) == [
    "nav #1",
    "Ticks 60 to 110",
    "24 running + 6 interrupted + 20 paused = 50 in all",
    "It has no response, since no ready line asked for it.",
  ]
  expect tab.is_visible("Lines 2 to 7")
  expect tab.has_text(css(".source"), "60 nav start")
    and tab.has_text(css(".source"), "10 nav finish")
  expect not tab.has_text(css(".source"), "40 nav start")
  click_at(tab, 73.0, 0.0)
  expect facts(tab)[0] == "irq #1"
  expect tab.count(css(".plot rect:not(.dimmed)")) == 2
  click_at(tab, 210.0, 2.0)
  expect facts(tab).is_empty()
}

test "a click on a gap says what gave it away" {
  tab = tab_with(small_log)
  click_at(tab, 175.0, 2.0)
  expect facts(tab)[1..] == [
    "Somewhere in ticks 160 to 190",
    "Line 11: The log reports lost events.",
    "It overlaps 1 job.",
  ]
}

test "the tables lead to a task's longest job, to any job and to a gap" {
  tab = tab_with(small_log)
  tab.click("Show the longest job of irq")
  expect facts(tab)[0] == "irq #2"
  expect tab.texts(css(".axis span")).join(" ") == "148 150 152 154 156 158 160 162"
  tab.click("Jobs")
  tab.click("Show nav #2")
  expect facts(tab) == [
    "nav #2",
    "Ticks 140 to 190",
    "Incomplete: spans lost events. It's left out of the summary.",
    "It has no response, since it's incomplete.",
  ]
  tab.click("Gaps")
  tab.click("The log reports lost events")
  expect facts(tab)[0] == "Events were lost"
}

test "another log starts with nothing chosen, and all of it in view" {
  tab = tab_with(small_log)
  tab.click("Show the longest job of irq")
  tab.paste(css("h1"), small_log.replace("irq", "adc"))
  expect facts(tab).is_empty() and tab.is_disabled("Show all")
}

test "a job's response adds up, and its lines begin with its ready" {
  tab = tab_with(nav_log)
  tab.click("Show the worst response of nav")
  expect facts(tab)[3..]
    == ["Ready at tick 0, on line 1", "4 delay + 6 running + 2 waiting = 12 response"]
  expect tab.is_visible("Lines 1 to 5")
  enter(tab, "Deadline of nav", "12")
  expect facts(tab)[5..] == ["Met Its response is within the deadline of 12 ticks."]
  enter(tab, "Deadline of nav", "11")
  expect facts(tab)[5..] == ["Missed Its response is over the deadline of 11 ticks."]
}

test "a job after a gap says why it has no response, and how it was judged" {
  tab = tab_with(log_with_loss())
  tab.click("Jobs")
  tab.click("Show a #2")
  enter(tab, "Deadline of a", "4")
  expect facts(tab)[3..] == [
    "It has no response, since a gap before its start may hide its ready, or an earlier one.",
    "Unknown It may or may not have kept to the deadline of 4 ticks.",
  ]
  enter(tab, "Deadline of a", "2")
  expect facts(tab)[4..] == ["Missed Its length alone is over the deadline of 2 ticks."]
}

fn figures(tab: BrowserTab) -> List<Text> { tab.texts(css(".microseconds > *")) }

test "with a rate, a job shows its figures in microseconds as well as its ticks" {
  set_time_limit(120s)
  tab = tab_with(nav_log)
  enter(tab, "Deadline of nav", "11")
  tab.click("Jobs")
  tab.click("Show nav #1")
  in_ticks = facts(tab)
  expect figures(tab).is_empty()
  enter(tab, "Ticks per second", "250000")
  expect facts(tab) == in_ticks and in_ticks[5].starts_with("Missed")
  expect figures(tab) == [
    "At 250,000 ticks per second",
    "32 µs in all",
    "24 µs running",
    "8 µs waiting",
    "0 µs paused",
    "8 µs interrupted",
    "16 µs delay",
    "48 µs response",
  ]
  tab.click("Show nav #2")
  expect figures(tab)[7] == "24 µs response" and facts(tab)[5].starts_with("Met")
  enter(tab, "Ticks per second", "")
  expect figures(tab).is_empty() and facts(tab)[0] == "nav #2"
}

test "a job's figures are rounded as in the export, and it has none where its ticks are blank" {
  tab = tab_with(small_log)
  enter(tab, "Ticks per second", "32768")
  tab.click("Jobs")
  tab.click("Show nav #1")

  // By itself, the waiting would round to 793 and the pause to 610.
  expect figures(tab)[1..] == [
    "1,526 µs in all", "732 µs running", "794 µs waiting", "611 µs paused", "183 µs interrupted",
  ]
  tab.click("Show nav #2")
  expect figures(tab).is_empty() and facts(tab)[0] == "nav #2"
}

test "a job that's too long to convert says so, and still shows its ticks" {
  tab = tab_with("0 a start\n168000000000000 a finish")
  tab.click("Show the longest job of a")
  enter(tab, "Ticks per second", "168000")
  expect figures(tab)[1] == "1,000,000,000,000,000 µs in all"
  enter(tab, "Ticks per second", "167999")
  expect figures(tab) == ["At 167,999 ticks per second, it's too long to convert to microseconds."]
  expect facts(tab)[2].starts_with("168,000,000,000,000 running")
}

test "the longest figures fit on a phone, each on one line" {
  set_time_limit(120s)
  tab = tab_with(
    [
      "0 a ready", "2Z a start", "4Z a pause", "6Z a resume", "7Z b start", "9Z b finish",
      "10Z a finish",
    ].join("\n").replace("Z", "00000000000000000")
  )
  enter(tab, "Ticks per second", "1000000000")
  tab.click("Show the longest job of a")
  tab.resize(each(320, 390), 800)
  expect figures(tab)[7] == "1,000,000,000,000,000 µs response"
  expect not tab.overflows_horizontally(css("html"))
    and not tab.overflows_horizontally(css(".facts"))
  for at in 1..=7 {
    expect tab.bounding_box(css(".microseconds > span:nth-of-type({at}) b")).height < 30.0
  }
}

test "of several jobs that are as long, the summary leads to the first that's complete" {
  log = "0 nav ready / 2 nav start / 3 events lost / 12 nav finish / 20 nav start / "
    + "22 nav finish / 30 nav ready / 31 nav start / 41 nav finish / 50 nav ready / "
    + "51 nav start / 61 nav finish"
  tab = tab_with(unfolded(log))
  tab.click(each("Show the longest job of nav", "Show the worst response of nav"))
  expect facts(tab)[0] == "nav #3"
  expect rows_of(downloaded(tab, "Running intervals (CSV)")).map(row => row.number("job"))
    == [2, 3, 4]
}
