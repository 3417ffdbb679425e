// Converts lines in any order. No scheduler wrote them, so the exports are checked against the
// lines themselves, and against each other.
import ./conversion { Conversion, convert }
import ./explanations { explain_loss }
import ./reading/log_format { LogFormat }
import ./rules/clock { Silence }
import ./rules/deadlines { Deadlines }
import ./rules/requests { StillReady }
import ./testing/formats { plain_format }
import ./testing/sheets { Row, exported }
import ./timeline/lanes { lanes_of }

const period = 250

type Pick = Int where 0 <= it <= 5
type Word = start | pause | resume | finish | ignore | lost | ready
data Scrap { time: u8, task: Pick, word: Word, core: Bool }

fn Scrap.name(self) -> Text { "t{@task % 3}" }

fn log_of(jumble: [Scrap]) -> Text {
  jumble.map(line => "{line.time} {line.name()} {line.word.name} {line.core}").join("\n")
}

fn expect_borne_out(job: Row, jumble: [Scrap], format: LogFormat) {
  // A line with neither a time nor an event word is skipped.
  lines = jumble[job.number("first_line") - 1..job.number("last_line")].filter(
    line => line.word != :ignore or line.time < period
  )
  task = job.text("task")
  expect lines.all(line => line.word != :lost and line.time < period)
  expect lines[0].name() == task and lines[0].word == :start
  var latest = Word.start, length = 0, paused = 0
  for at in 1..lines.size {
    line = lines[at]
    step = (Int(line.time) - lines[at - 1].time).floor_mod(period)
    expect step <= 235 and step <= (format.longest_silence else 124) and latest != :finish
    length += step
    if latest is :pause { paused += step }
    if line.name() == task and line.word is not :ignore | :ready {
      expect line.word != :start and (latest != :pause or line.word == :resume)
      expect format.resumes_unpaused or latest == :pause or line.word != :resume
      latest = line.word
    }
  }

  expect latest == :finish
  expect (job.number("length"), job.number("paused")) == (length, paused)
  expect job.number("running") + job.number("interrupted") == length - paused
}

fn expect_exports_agree(converted: Conversion) {
  (jobs, intervals) = (exported(:jobs, converted), exported(:intervals, converted))
  var busy_until = Map<Text, Int>()
  for interval in intervals {
    expect interval.number("from") >= (busy_until.get(interval.text("processor")) else 0)
    busy_until[interval.text("processor")] = interval.number("to")
  }

  complete = jobs.filter(job => job.is_complete())
  for job in complete {
    own = intervals.filter(interval => interval.text("task,job") == job.text("task,job"))
    expect own.sum(interval => interval.number("ticks")) == job.number("running")
  }

  summary = exported(:summary, converted)
  expect summary.sum(task => task.number("complete")) == complete.size
  expect summary.sum(task => task.number("left_out")) == jobs.size - complete.size
}

const timings = ["length", "running", "waiting", "paused", "interrupted", "delay", "response"]

fn expect_microseconds_agree(converted: Conversion, format: LogFormat, log: Str) {
  rate = 32_768
  var deadlines: Deadlines = Map()
  deadlines["t0"] = 6
  jobs = exported(:jobs, converted, deadlines: deadlines)
  at_rate = convert(log, LogFormat { ..format, rate })
  rows = exported(:microseconds(rate), at_rate, deadlines: deadlines)
  same = "task,job,status,verdict,first_line,last_line,reason"
  expect rows.map(row => row.text(same)) == jobs.map(job => job.text(same))
  for at, row in rows {
    for timing in timings {
      if jobs[at].text(timing).to_int() is some(ticks) {
        expect (row.number("{timing}_us") * rate - ticks * 1_000_000).abs() < rate
      } else {
        expect row.text("{timing}_us") == ""
      }
    }

    if not row.is_complete() { continue }
    expect row.number("paused_us") + row.number("interrupted_us") == row.number("waiting_us")
    expect row.number("running_us") + row.number("waiting_us") == row.number("length_us")
    if row.text("delay_us").to_int() is some(delay) {
      expect delay + row.number("length_us") == row.number("response_us")
    }
  }
}

// The timeline finds what's in view by binary search, so it relies on this order.
fn expect_drawable(converted: Conversion) {
  var deadlines: Deadlines = Map()
  for task in converted.tasks { deadlines[task] = 3 }
  for lane in lanes_of(converted, deadlines) {
    for pieces in [lane.pieces, lane.delays, lane.misses] {
      for at in 1..pieces.size { expect pieces[at - 1].to <= pieces[at].from }
    }
  }

  expect converted.clock.wraps() == converted.clock.wraps().sorted()
  expect converted.trace.gaps.all(gap => not explain_loss(gap.loss, converted).is_empty())
}

fn expect_paired_as_if_ignored(jumble: [Scrap], format: LogFormat, converted: Conversion) {
  plain = jumble.map(line => {
    if line.word is :ready and line.time < period { Scrap { ..line, word: :ignore } } else { line }
  })

  other = convert(log_of(plain), format)
  expect (converted.tasks, converted.processors) == (other.tasks, other.processors)
  expect converted.trace.gaps == other.trace.gaps
  expect converted.trace.jobs.map(job => (job.task, job.start, job.end, job.status, job.spans))
    == other.trace.jobs.map(job => (job.task, job.start, job.end, job.status, job.spans))
}

// The numbers of the lines between two, on which the task has this word and a time that can be
// read.
fn lines_with(jumble: [Scrap], task: Str, words: [Word], after: Int, before: Int) -> List<Int> {
  List.filled_by(jumble.size, at => at + 1).filter(number => {
    line = jumble[number - 1]
    after < number < before and line.name() == task and words.has(line.word) and line.time < period
  })
}

// A slow model of README.md's rule: the task's first ready since its previous job's first line,
// other than a wake-up.
fn modeled_ready(jumble: [Scrap], converted: Conversion, task: Str, before: Int) -> Int? {
  previous = converted.trace.jobs.last_where(
    job => converted.tasks[job.task] == task and job.start.line < before
  )
  lines_with(jumble, task, [:ready], previous?.start.line else 0, before).first_where(ready => {
    latest = lines_with(jumble, task, [:start, :pause, :resume, :finish], 0, ready).last()
    not (latest is some(number) and jumble[number - 1].word is :pause)
  })
}

fn expect_readies_as_modeled(jumble: [Scrap], converted: Conversion) {
  ticks = converted.clock.by_line.map(stamp => stamp?.tick)
  for job in converted.trace.jobs {
    task = converted.tasks[job.task]
    since = lines_with(jumble, task, [:start], 0, job.start.line).last() else 0
    is_sure = job.is_complete()
      and converted.trace.gaps.all(gap => gap.to.line <= since or job.end.line <= gap.from.line)
    ready = if is_sure { modeled_ready(jumble, converted, task, job.start.line) } else { none }
    expect job.ready()?.line == ready
    if ready is some(line) { expect job.ready()?.tick == ticks[line - 1] }
  }

  waiting = ["t0", "t1", "t2"].filter_map(task => StillReady {
    task,
    line: try modeled_ready(jumble, converted, task, jumble.size + 1),
  })

  expect converted.still_ready == waiting.sorted_by(one => one.line)
}

fn expect_sound(jumble: [Scrap], slack: Size, resumes_unpaused: Bool, longest_silence: Silence?) {
  format = LogFormat {
    ..plain_format(more: [:processor]),
    period,
    longest_silence,
    slack,
    resumes_unpaused,
  }

  converted = convert(log_of(jumble), format)
  expect converted.lines.size == jumble.size
  jobs = exported(:jobs, converted)
  ticks = converted.clock.by_line.map(stamp => stamp?.tick)
  for at, line in jumble {
    if line.word is :ignore | :lost | :ready or line.time >= period { continue }
    own = jobs.filter(job => job.text("task") == line.name())
    expect own.count(job => job.number("first_line") <= at + 1 <= job.number("last_line")) > 0
    if line.word is :start {
      expect own.filter(job => job.number("first_line") == at + 1).map(job => job.text("start"))
        == ["{ticks[at] else -1}"]
    }
  }

  for job in jobs {
    if job.is_complete() { expect_borne_out(job, jumble, format) }
  }

  expect_exports_agree(converted)
  expect_microseconds_agree(converted, format, log_of(jumble))
  expect_drawable(converted)
  expect_paired_as_if_ignored(jumble, format, converted)
  expect_readies_as_modeled(jumble, converted)
}

test "any jumble of events has exports that its lines bear out" (
  jumble: List<Scrap>,
  slack: Pick,
  silence: u8,
) {
  set_time_limit(120s)
  expect_sound(
    jumble,
    slack * 40,
    each(false, true),
    each(none, some(Int(silence) + 1), some(period)),
  )
}

// A wild clock leaves few jobs complete, so this one goes forward, and losses are rare.
test "so has a jumble with a steady clock" (jumble: [Scrap; 60], slack: Pick) {
  set_time_limit(120s)
  var lines = List<Scrap>(), time = 230
  for line in jumble {
    time = (time + line.time % 4) % period
    word = if line.word is :lost and line.time % 8 != 7 { Word.finish } else { line.word }
    lines.push(Scrap { ..line, time: u8(time), word, core: line.core and line.task == 5 })
  }

  expect_sound(lines, slack, each(false, true), none)
}

// Contradictions leave few jobs a response, so here each task only does what it may, on a processor
// of its own, between readies that come at any time.
test "so have two tasks that keep to their turns" (jumble: [Scrap; 60]) {
  set_time_limit(120s)
  var lines = List<Scrap>(), time = 230, latest = [Word.finish, Word.pause]
  for line in jumble {
    time = (time + line.time % 4) % period
    task = line.task % 2
    word: Word = match (line.word, latest[task]) {
      (:ready | :ignore, _) => :ready
      (:lost, _) if line.time % 8 == 7 => :lost
      (_, :finish) => :start
      (_, :pause) => :resume
      (:pause | :resume, _) => :pause
      else => :finish
    }

    if word is not :ready | :lost { latest[task] = word }
    core = if word is :ready { line.core } else { task == 1 }
    lines.push(Scrap { time: u8(time), task, word, core })
  }

  expect_sound(lines, 0, false, none)
}
