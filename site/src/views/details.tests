import test_tabs { BrowserTab, css }
import ../testing/logs { nav_log, small_log }
import ../testing/visits { copied_jobs, downloaded, enter, tab_with, table_rows }

with test_tabs

test "the summary leaves out the job that spans the loss" {
  tab = tab_with(small_log)
  expect table_rows(tab) == ["nav|2|1|24|27.0|30|13.0|26|50", "irq|2|0|6|8.0|10|0.0|0|10"]
}

test "a task with no complete job has no timings" {
  tab = tab_with("5 nav start\n9 nav pause")
  expect table_rows(tab) == ["nav|0|1||||||"]
}

test "the jobs' table has each one's running and waiting ticks" {
  tab = tab_with(small_log)
  tab.click("Jobs")
  expect table_rows(tab) == [
    "nav #1|Complete|60|50|24|26",
    "irq #1|Complete|70|6|6|0",
    "nav #2|Incomplete: spans lost events|140|||",
    "irq #2|Complete|150|10|10|0",
    "nav #3|Complete|230|30|30|0",
  ]
}

test "the jobs' table gains responses, and then verdicts that it can be filtered by" {
  tab = tab_with(nav_log)
  tab.click("Jobs")
  expect table_rows(tab)
    == ["nav #1|Complete|4|8|6|2|4|12", "irq #1|Complete|6|2|2|0||", "nav #2|Complete|21|5|5|0|1|6"]
  enter(tab, "Deadline of nav", "11")
  expect table_rows(tab) == [
    "nav #1|Complete|Missed|4|8|6|2|4|12|11",
    "irq #1|Complete||6|2|2|0|||",
    "nav #2|Complete|Met|21|5|5|0|1|6|11",
  ]
  tab.click("Filter by Verdict")
  tab.click(css("label", text: "Missed 1"))
  tab.press("escape")
  expect table_rows(tab) == ["nav #1|Complete|Missed|4|8|6|2|4|12|11"]

  // The filter goes with its column.
  enter(tab, "Deadline of nav", "")
  expect table_rows(tab).size == 3
}

test "the downloads have the deadlines that are set" {
  tab = tab_with(nav_log)
  enter(tab, "Deadline of nav", "11")
  expect downloaded(tab, "Jobs (CSV)").lines()[1]
    == "nav,1,complete,4,12,8,6,2,0,2,2,5,,0,4,12,11,missed"
  expect downloaded(tab, "Summary by task (CSV)").lines()[1]
    == "nav,2,0,11,5,5.5,6,1,2,8,4,12,11,1,1,0"
}

test "the jobs are downloaded or copied as CSV" {
  tab = tab_with(small_log)
  rows = [
    "task,job,status,start,end,length,running,waiting,paused,interrupted,first_line,last_line,reason"
      + ",ready,delay,response,deadline,verdict",
    "nav,1,complete,60,110,50,24,26,20,6,2,7,,,,,,",
    "irq,1,complete,70,76,6,6,0,0,0,3,4,,,,,,",
    "nav,2,incomplete,140,190,,,,,,8,12,spans lost events,,,,,",
    "irq,2,complete,150,160,10,10,0,0,0,9,10,,,,,,",
    "nav,3,complete,230,260,30,30,0,0,0,13,14,,,,,,",
    "",
  ].join("\r\n")
  expect downloaded(tab, "Jobs (CSV)") == rows and copied_jobs(tab) == rows
  expect tab.downloads().map(file => file.name) == ["Pasted-log-jobs.csv"]
}

test "the intervals and the summary are downloaded too" {
  tab = tab_with(small_log)
  expect downloaded(tab, "Running intervals (CSV)").lines()[1] == ",60,70,10,nav,1,complete"
  expect downloaded(tab, "Summary by task (CSV)").lines()[1] == "nav,2,1,54,24,27,30,13,26,50,,,,,,"
}

const in_microseconds = "Jobs in microseconds (CSV)"

fn offers_microseconds(tab: BrowserTab) -> Bool {
  tab.click("Export")
  is_offered = tab.is_visible(in_microseconds)
  tab.press("escape")
  is_offered
}

test "with a rate, the jobs can be downloaded in microseconds" {
  set_time_limit(120s)
  tab = tab_with(nav_log)
  expect tab.value("Ticks per second") == "" and not offers_microseconds(tab)
  enter(tab, "Ticks per second", "1000")
  expect offers_microseconds(tab)
  expect downloaded(tab, in_microseconds).lines() == [
    "task,job,status,length_us,running_us,waiting_us,paused_us,interrupted_us,delay_us,response_us"
      + ",verdict,first_line,last_line,reason",
    "nav,1,complete,8000,6000,2000,0,2000,4000,12000,,2,5,",
    "irq,1,complete,2000,2000,0,0,0,,,,3,4,",
    "nav,2,complete,5000,5000,0,0,0,1000,6000,,7,8,",
  ]
  expect tab.downloads().map(file => file.name) == ["Pasted-log-jobs-in-microseconds.csv"]
  enter(tab, "Ticks per second", "250000")
  enter(tab, "Deadline of nav", "11")
  expect downloaded(tab, in_microseconds).lines()[1]
    == "nav,1,complete,32,24,8,0,8,16,48,missed,2,5,"
  enter(tab, "Ticks per second", "")
  expect not offers_microseconds(tab)
}

test "a rate changes none of the other exports, even for a job that's too long to convert" {
  set_time_limit(120s)
  (log, rate) = each((nav_log, "1000"), ("0 nav start\n168000000000000 nav finish", "1"))
  tab = tab_with(log)
  enter(tab, "Deadline of nav", "11")
  items = exports_at(none).map(kind => "{label_of(kind)} (CSV)")
  before = items.map(item => downloaded(tab, item))
  enter(tab, "Ticks per second", rate)
  expect offers_microseconds(tab) and items.map(item => downloaded(tab, item)) == before
}

test "each gap is listed with what gave it away" {
  tab = tab_with(
    "10 a start\n20 a start\n25 a finish\noverflow!\n40 a start\n45 a nap\n50 a finish"
  )
  tab.click("Gaps")
  expect table_rows(tab) == [
    "a starts again without having finished|2|10|20",
    "The log reports lost events|4|25|40",
    "The word “nap” isn't mapped|6|40|50",
  ]
  tab.paste(css("h1"), "1 a start\n5 a finish")
  expect tab.is_visible("There's no sign that any events were lost.")
}

test "each line is listed with how it was read" {
  tab = tab_with(small_log)
  tab.click("Lines")
  rows = table_rows(tab)
  expect rows.size == 14
  expect [rows[0], rows[5], rows[10], rows[11]] == [
    "1|boot v1|Skipped: no time|",
    "6|0 nav resume|Event: resume|100",
    "11|3 events lost|Lost: reported|",
    "12|90 nav finish|Event: finish|190",
  ]
}

test "lines that ran together are listed as damaged" {
  tab = tab_with(
    "10 nav start 12 irq start 18 irq finish\n30 nav finish\n40 nav start\n50 nav finish"
  )
  expect table_rows(tab) == ["nav|1|1|10|10.0|10|0.0|0|10"]
  tab.click("Gaps")
  expect table_rows(tab) == ["An event's line is damaged|1|30|30"]
  tab.click("Lines")
  expect table_rows(tab)[0]
    == "1|10 nav start 12 irq start 18 irq finish|Lost: damaged by a second event|"
}

test "so is one that has a marked name twice" {
  tab = tab_with(
    "t=0 task=nav ev=ready\nt=10 task=nav ev=start\nt=20 task=nav t=95 task=nav ev=finish"
  )
  tab.click("Gaps")
  expect table_rows(tab) == ["An event's line is damaged|3|10|10"]
  tab.click("Lines")
  expect table_rows(tab)[2]
    == "3|t=20 task=nav t=95 task=nav ev=finish|Lost: damaged, with a second time|"
}
