import ./reading/guessing { guess_format }
import ./samples { Sample }
import ./testing/formats { plain_format }
import ./testing/logs { lost_digit_log, silent_log }

fn signs(log: Str, format: LogFormat = plain_format()) -> List<(Sign, Int)> {
  convert(log, format).trace.gaps.map(gap => (gap.loss.sign, gap.loss.line))
}

expect convert("", plain_format()).trace.jobs.is_empty()
expect signs("events lost").is_empty()

test "a job is measured across wraps, which ignored lines help to count" {
  format = LogFormat { ..plain_format(), period: 100, longest_silence: 70 }
  converted = convert("90 a start\n60 - ignore\n20 a finish", format)
  expect converted.trace.jobs.map(job => job.running) == [130]
  expect converted.wraps() == [100, 200]
}

test "an ignored line loses no event, even if its time can't be read" {
  format = LogFormat { ..plain_format(), period: 250 }
  expect signs("0 a start\n250 a ignore\n0 a finish", format: format).is_empty()
}

test "every sign of loss spoils the job that's open, and not the next" {
  (middle, sign) = each(
    ("3 events lost", Sign.reported),
    ("15 a sleep", Sign.unknown_word),
    ("1x5 b start", Sign.damaged_line),
    ("5 - ignore", Sign.clock_jump),
  )
  log = "10 a start\n{middle}\n20 a finish\n30 a start\n40 a finish"
  expect signs(log) == [(sign, 2)]
  expect convert(log, plain_format()).trace.jobs.map(job => job.status) == [:spans_loss, :complete]
}

test "losses at the ends are marked, and several in a row make one gap" {
  expect signs("lost\n1 a start\n2 a finish\n3 a what\nlost")
    == [(:reported, 1), (:unknown_word, 4)]
}

fn skipped_lines(numbers: [Int]) -> List<Int> {
  log = numbers.map(number => "5 - ignore {number}").join("\n")
  signs(log, format: plain_format(more: [:sequence])).map(((_, line)) => line)
}

test "sequence numbers may only go up by one, or start over from a round highest one" {
  expect skipped_lines([254, 255, 0, 1]).is_empty()
  expect skipped_lines([98, 99, 0, 1]).is_empty()
  expect skipped_lines([4, 6, 7, 7]) == [2, 4]
  expect skipped_lines([253, 254, 0]) == [3]
  expect skipped_lines([255, 1]) == [2]
  expect skipped_lines([255, 0, 1, 0]) == [4]
}

expect List.filled_by(1100, n => n).filter(n => is_round(n))
  == [1, 3, 7, 9, 15, 31, 63, 99, 127, 255, 511, 999, 1023]

test "one name on two processors is one task or two, as the format says" {
  log = "0 idle start 0\n1 idle start 1\n5 idle finish 0\n9 idle finish 1"
  format = plain_format(more: [:processor])
  expect not signs(log, format: format).is_empty()
  pinned = convert(log, LogFormat { ..format, tasks_migrate: false })
  expect pinned.tasks == ["idle@0", "idle@1"]
  expect pinned.trace.jobs.map(job => job.running) == [5, 8]
}

test "a lost pause is noticed when an interrupt wakes the task on the tick that it ends" {
  log = Sample.motor.text.replace("[0x6EFE] speed_loop: BLOCK", "")
  trace = convert(log, guess_format(log)).trace
  expect trace.jobs.first_where(job => job.start.line == 7)?.status == :spans_loss
  expect trace.gaps[0].loss == Loss { sign: :resumed_unpaused, line: 15 }
}

test "a job isn't timed by a reading that a fall of the clock puts in doubt" {
  // The second line should say 1110, and then the third should say 1120.
  log = each(
    "1100 a start\n9110 a finish\n1120 b start\n1130 b finish",
    "1100 a start\n1110 a finish\n120 b start\n1130 b finish",
  )
  jobs = convert("{log}\n1140 c start\n1150 c finish", plain_format()).trace.jobs
  expect jobs.filter(job => job.is_complete()).map(job => job.running) == [10]
}

// Each job's running ticks, if it's complete.
fn running(log: Str, format: LogFormat) -> List<Int?> {
  convert(log, format).trace.jobs.map(job => {
    if job.is_complete() { Int(job.running) } else { none }
  })
}

fn guessed_running(log: Str) -> List<Int?> { running(log, guess_format(log)) }

test "a time's date counts" {
  log = "2027-01-08T10:00:00Z a start\n2027-01-09T11:00:00Z a finish\n2027-01-09T12:00:00Z b start"
  expect guessed_running(log) == [25 * 3_600_000, none]
}

test "so do its milliseconds after a comma" {
  log = "12:30:05,123 a start\n12:30:05,900 a finish\n12:30:06,100 b start"
  expect guessed_running(log) == [777, none]
}

test "milliseconds aren't taken from microseconds" {
  expect guessed_running("5us a start\n7ms a finish\n8ms b start\n9ms b finish") == [none, 1]
}

fn clocked(period: Int?, longest_silence: Int?) -> LogFormat {
  LogFormat { ..plain_format(), period, longest_silence }
}

fn gap_lines(log: Str, format: LogFormat) -> List<(Int, Int)> {
  convert(log, format).trace.gaps.map(gap => (gap.from.line, gap.to.line))
}

test "a time that has lost a digit doesn't pass for a wrap" {
  format = clocked(65_536, none)
  expect running(lost_digit_log, format) == [300, none, 300]
  expect gap_lines(lost_digit_log, format) == [(3, 4)]
  expect signs(lost_digit_log, format: format) == [(:long_step(47_116), 4)]
}

test "the longest silence can be under half the period, or over it" {
  expect gap_lines(lost_digit_log, clocked(65_536, 1000)) == [(3, 4), (4, 5)]
  expect running(lost_digit_log, clocked(65_536, 1000)) == [300, none, none]
  expect gap_lines(lost_digit_log, clocked(65_536, 50_000)).is_empty()
  expect running(lost_digit_log, clocked(65_536, 50_000)) == [300, 47_116, 300]
}

test "without one, half the period is a jump, and a clock that never wraps has no limit" {
  expect running("0 a start\n32767 a finish", clocked(65_536, none)) == [32_767]
  log = "0 a start\n32768 a finish"
  expect gap_lines(log, clocked(65_536, none)) == [(1, 2)]
  expect running(log, clocked(65_536, none)) == [none]
  expect running(log, clocked(none, none)) == [32_768]
}

test "a step that's too long takes no ticks, and costs the jobs on both of its lines" {
  expect gap_lines(silent_log, clocked(none, 100)) == [(2, 3)]
  complete = convert(silent_log, clocked(none, 100)).trace.jobs.filter(job => job.is_complete())
  expect complete.map(job => (job.start.tick, job.end.tick)) == [(119, 129)]
}

test "an ignored line ends a silence, and a skipped one doesn't" {
  expect running("0 a start\n100 - ignore\n200 a finish", clocked(none, 100)) == [200]
  expect running("0 a start\nhello\n200 a finish", clocked(none, 100)) == [none]
}

test "the longest step that's believed is the first such, and never a jump" {
  log = "boot\n5 a start\n12 - ignore\n\n19 a finish\n90 a start"
  expect convert(log, clocked(none, 70)).longest_step() == Stride { ticks: 7, line: 3 }
  expect convert(log, clocked(none, 71)).longest_step() == Stride { ticks: 71, line: 6 }
  expect convert(log, clocked(none, 6)).longest_step() is none
  expect convert(each("", "5 a start"), plain_format()).longest_step() is none
}

test "a job isn't complete if its interruption ran into one of its lines" {
  rest = "30 nav finish\n40 nav start\n50 nav finish"
  joined = "10 nav start 12 irq start 18 irq finish\n{rest}"
  expect guessed_running(joined) == [none, 10]
  expect signs(joined) == [(:damaged_line, 1)]
  expect guessed_running("10 nav start prio 3\n{rest}") == [20, 10]
  expect signs("10 nav start prio 3\n{rest}").is_empty()
}

test "sequence numbers that are all 0 aren't trusted" {
  format = plain_format(more: [:sequence])
  zeros = "100 nav start 0\n105 nav finish 0\n110 nav start 0\n130 nav finish 0"
  expect gap_lines(zeros, format) == [(1, 2), (2, 3), (3, 4)]
  expect running(zeros, format) == [none, none]
  wrapping = "100 nav start 254\n105 nav finish 255\n110 nav start 0\n130 nav finish 1"
  expect gap_lines(wrapping, format).is_empty() and running(wrapping, format) == [5, 20]
}

test "a log whose first task is called tick or core has its jobs" {
  (heading, task) = each(("", "tick"), ("tick task event\n", "tick"), ("", "core"))
  log = "{heading}100 {task} start\n105 {task} finish\n110 nav start\n130 nav finish"
  expect guessed_running(log) == [5, 20]
  expect convert(log, guess_format(log)).tasks == [task, "nav"]
}
