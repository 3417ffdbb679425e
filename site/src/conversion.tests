import ./rules/gaps { Loss, Sign }
import ./samples { Sample }
import ./testing/logs { lost_digit_log, silent_log }
import ./testing/pasting { pasted, plain }

expect plain("").converted().trace.jobs.is_empty()
expect plain("events lost").signs().is_empty()

test "a job is measured across wraps, which ignored lines help to count" {
  converted = plain("90 a start\n60 - ignore\n20 a finish").with_clock(100, 70).converted()
  expect converted.trace.jobs.map(job => job.running) == [130]
  expect converted.clock.wraps() == [100, 200]
}

test "an ignored line loses no event, even if its time can't be read" {
  expect plain("0 a start\n250 a ignore\n0 a finish").with_clock(250, none).signs().is_empty()
}

test "every sign of loss spoils the job that's open, and not the next" {
  (middle, sign) = each(
    ("3 events lost", Sign.reported),
    ("15 a sleep", Sign.unknown_word),
    ("1x5 b start", Sign.damaged_line),
    ("5 - ignore", Sign.clock_jump),
  )
  log = "10 a start\n{middle}\n20 a finish\n30 a start\n40 a finish"
  expect plain(log).signs() == [(sign, 2)]
  expect plain(log).converted().trace.jobs.map(job => job.status) == [:spans_loss, :complete]
}

test "losses at the ends are marked, and several in a row make one gap" {
  expect plain("lost\n1 a start\n2 a finish\n3 a what\nlost").signs()
    == [(:reported, 1), (:unknown_word, 4)]
}

test "a lost pause is noticed when an interrupt wakes the task on the tick that it ends" {
  log = Sample.motor.text.replace("[0x6EFE] speed_loop: BLOCK", "")
  trace = pasted(log).converted().trace
  expect trace.jobs.first_where(job => job.start.line == 7)?.status == :spans_loss
  expect trace.gaps[0].loss == Loss { sign: :resumed_unpaused, line: 15 }
}

test "a job isn't timed by a reading that a fall of the clock puts in doubt" {
  // The second line should say 1110, and then the third should say 1120.
  log = each(
    "1100 a start\n9110 a finish\n1120 b start\n1130 b finish",
    "1100 a start\n1110 a finish\n120 b start\n1130 b finish",
  )
  jobs = plain("{log}\n1140 c start\n1150 c finish").converted().trace.jobs
  expect jobs.filter(job => job.is_complete()).map(job => job.running) == [10]
}

test "a time's date counts" {
  log = "2027-01-08T10:00:00Z a start\n2027-01-09T11:00:00Z a finish\n2027-01-09T12:00:00Z b start"
  expect pasted(log).jobs("running") == ["90000000", ""]
}

test "so do its milliseconds after a comma" {
  log = "12:30:05,123 a start\n12:30:05,900 a finish\n12:30:06,100 b start"
  expect pasted(log).jobs("running") == ["777", ""]
}

test "milliseconds aren't taken from microseconds" {
  expect pasted("5us a start\n7ms a finish\n8ms b start\n9ms b finish").jobs("running") == ["", "1"]
}

test "a time that has lost a digit doesn't pass for a wrap" {
  page = plain(lost_digit_log).with_clock(65_536, none)
  expect page.jobs("running") == ["300", "", "300"]
  expect page.gaps() == [(3, 4)]
  expect page.signs() == [(:long_step(47_116), 4)]
}

test "the longest silence can be under half the period, or over it" {
  strict = plain(lost_digit_log).with_clock(65_536, 1000)
  expect strict.gaps() == [(3, 4), (4, 5)] and strict.jobs("running") == ["300", "", ""]
  lenient = plain(lost_digit_log).with_clock(65_536, 50_000)
  expect lenient.gaps().is_empty() and lenient.jobs("running") == ["300", "47116", "300"]
}

test "without one, half the period is a jump, and a clock that never wraps has no limit" {
  expect plain("0 a start\n32767 a finish").with_clock(65_536, none).jobs("running") == ["32767"]
  log = "0 a start\n32768 a finish"
  expect plain(log).with_clock(65_536, none).gaps() == [(1, 2)]
  expect plain(log).with_clock(65_536, none).jobs("running") == [""]
  expect plain(log).with_clock(none, none).jobs("running") == ["32768"]
}

test "a step that's too long takes no ticks, and costs the jobs on both of its lines" {
  page = plain(silent_log).with_clock(none, 100)
  expect page.gaps() == [(2, 3)]
  complete = page.converted().trace.jobs.filter(job => job.is_complete())
  expect complete.map(job => (job.start.tick, job.end.tick)) == [(119, 129)]
}

test "an ignored line ends a silence, and a skipped one doesn't" {
  (middle, running) = each(("100 - ignore", "200"), ("hello", ""))
  page = plain("0 a start\n{middle}\n200 a finish").with_clock(none, 100)
  expect page.jobs("running") == [running]
}

test "a job isn't complete if its interruption ran into one of its lines" {
  rest = "30 nav finish\n40 nav start\n50 nav finish"
  joined = "10 nav start 12 irq start 18 irq finish\n{rest}"
  expect pasted(joined).jobs("running") == ["", "10"]
  expect plain(joined).signs() == [(:damaged_line, 1)]
  expect pasted("10 nav start prio 3\n{rest}").jobs("running") == ["20", "10"]
  expect plain("10 nav start prio 3\n{rest}").signs().is_empty()
}

test "a log whose first task is called tick or core has its jobs" {
  (heading, task) = each(("", "tick"), ("tick task event\n", "tick"), ("", "core"))
  log = "{heading}100 {task} start\n105 {task} finish\n110 nav start\n130 nav finish"
  expect pasted(log).jobs("running") == ["5", "20"]
  expect pasted(log).converted().tasks == [task, "nav"]
}
