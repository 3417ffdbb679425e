// Writes a scheduler's log as a customer might, with a counter and sequence numbers that wrap, and
// compares the three exports with what the scheduler really did.
import ./conversion { Conversion, convert }
import ./reading/log_format { LogFormat, Role }
import ./rules/gaps { Sign }
import ./rules/scheduler { Scheduler, Small, Switch, Truth, event_in, switched }
import ./testing/formats { plain_format }
import ./testing/sheets { exported }

table Layout       | period: Int | numbers: Int {
  spaces           | 50          | 100
  commas_in_hex    | 32          | 16
  names_in_seconds | 1000        | 256
}

// The counter and the numbers begin this far before they first wrap.
data Customer { layout: Layout, counts_down: Bool, ticks_to_wrap: u8, lines_to_wrap: u8 }

fn Customer.first_tick(self) -> Int { @layout.period - 1 - @ticks_to_wrap % 30 }

fn Customer.format(self, slack: Size) -> LogFormat {
  var format = plain_format(more: [:processor, :sequence])
  (format.period, format.counts_down, format.slack) = (@layout.period, @counts_down, slack)
  format.resumes_unpaused = true
  match @layout {
    :spaces => format
    :commas_in_hex => LogFormat {
      ..format,
      separator: :comma,
      notation: :hex,
      sequence_is_hex: true,
    }
    :names_in_seconds => {
      for role in Role.all { format.marks[role] = :named(role.name) }
      LogFormat { ..format, notation: :milliseconds }
    }
  }
}

// Some lines go missing, and the log shows that in just one way.
table Mishap     | sign: Sign {
  numbers_skip   | :skipped_number
  reported       | :reported
  time_damaged   | :damaged_line
  word_damaged   | :unknown_word
  clock_set_back | :clock_jump
  lines_joined   | :damaged_line
}

// The log's entries from `from` up to `to` are lost, which may be none of them.
data Story {
  scheduler: Scheduler,
  customer: Customer,
  mishap: Mishap = :numbers_skip,
  from: Int = 0,
  to: Int = 0,
}

// The tick that the exports should give for one of the scheduler's. A jump takes no ticks.
fn Story.tick(self, true_tick: Int) -> Int {
  tick = @customer.first_tick() + true_tick - @scheduler.log[0].place.tick
  if @mishap is not :clock_set_back { return tick }
  (before, after) = (@scheduler.log[@from - 1].place.tick, @scheduler.log[@to].place.tick)
  if true_tick >= after { tick - (after - before) } else { tick }
}

fn Story.tick_on(self, line: Int) -> Int { @tick(@scheduler.log[line - 1].place.tick) }

fn Story.task_on(self, line: Int) -> Text { "t{event_in(@scheduler.log[line - 1]).task}" }

fn Story.line(self, at: Size) -> Text {
  layout = @customer.layout
  mishap = if @from <= at < @to { some(@mishap) } else { none }
  if mishap is some(:numbers_skip | :clock_set_back) { return "" }
  if mishap is some(:reported) { return "*** buffer overflow ***" }
  if mishap is some(:lines_joined) {
    if at > @from { return "" }
    whole = Story { ..self, to: @from }
    return List.filled_by(@to - @from, offset => whole.line(at + offset)).join(" ")
  }

  set_back = if @mishap is :clock_set_back and at >= @to { 1 } else { 0 }
  count = (@tick_on(at + 1) - set_back).floor_mod(layout.period)
  reading = if @customer.counts_down { layout.period - 1 - count } else { count }
  number = (at - Int(@customer.lines_to_wrap) % 30).floor_mod(layout.numbers)
  event = event_in(@scheduler.log[at])
  noise = if mishap is some(:time_damaged) { "?" } else { "" }
  word = if mishap is some(:word_damaged) { "~~" } else { event.verb.name }
  (task, core) = (@task_on(at + 1), "c{event.processor}")
  match layout {
    :spaces => "[{noise}{reading}] {task}: {word} {core} {number}"
    :commas_in_hex => "0x{noise}{reading.hex(2)}, \"{task}\", {word}, {core}, {number.hex(1)}"
    :names_in_seconds => "sequence={number} processor={core} event={word} task={task} "
      + "time=0.{noise}{reading.zero_pad(3)}"
  }
}

fn Story.converted(self) -> Conversion {
  var format = @customer.format(@scheduler.needed_slack)
  if @mishap is not :numbers_skip { _ = format.marks.swap_remove(:sequence) }
  convert(List.filled_by(@scheduler.log.size, at => @line(at)).join("\n"), format)
}

fn Story.sound_jobs(self) -> List<Truth> {
  // Neither of the readings beside a jump can be trusted.
  margin = if @mishap is :clock_set_back { 1 } else { 0 }
  @scheduler.finished.filter(
    job => job.last_line <= @from - margin or job.first_line > @to + margin
  )
}

fn Story.length(self, job: Truth) -> Int { @tick_on(job.last_line) - @tick_on(job.first_line) }

fn expect_true_jobs(story: Story, converted: Conversion) {
  rows = exported(:jobs, converted)
  columns = "task,first_line,last_line,start,end,length,running,waiting,paused,interrupted"
  expected = story.sound_jobs().map(job => {
    (first, last) = (job.first_line, job.last_line)
    "{story.task_on(first)},{first},{last},{story.tick_on(first)},{story.tick_on(last)},"
      + "{story.length(job)},{job.running},"
      + "{job.paused + job.interrupted},{job.paused},{job.interrupted}"
  })

  expect rows.filter(row => row.is_complete()).map(row => row.text(columns)) == expected
  expect rows.all(
    row => row.is_complete() or row.text("length,running,waiting,paused,interrupted") == ",,,,"
  )
}

// Even an incomplete job is credited only with ticks in which its task ran.
fn expect_true_intervals(story: Story, converted: Conversion) {
  var all = List<Text>(), sound = List<Text>()
  sound_lines = story.sound_jobs().map(job => job.first_line)
  for credit in story.scheduler.credits {
    tick = "c{credit.processor},{story.task_on(credit.first_line)} at {story.tick(credit.tick)}"
    all.push(tick)
    if sound_lines.has(credit.first_line) { sound.push("{tick} for line {credit.first_line}") }
  }

  first_lines =
    Map.of(exported(:jobs, converted), row => (row.text("task,job"), row.number("first_line")))
  var found = List<Text>()
  for row in exported(:intervals, converted) {
    (from, to) = (row.number("from"), row.number("to"))
    expect row.text("ticks") == if row.is_complete() { "{to - from}" } else { "" }
    for at in from..to {
      tick = "{row.text("processor,task")} at {at}"
      expect all.has(tick)
      if row.is_complete() {
        found.push("{tick} for line {first_lines[row.text("task,job")]}")
      }
    }
  }

  expect found.sorted() == sound.sorted()
}

fn cell(number: Int?) -> Text { "{number else return ""}" }

fn mean(values: [Int]) -> F64? {
  if values.is_empty() { none } else { F64(values.sum()) / F64(values.size) }
}

fn expect_true_summary(story: Story, converted: Conversion) {
  (rows, listed) = (exported(:summary, converted), exported(:jobs, converted))
  expect Set.of(rows.map(row => row.text("task"))) == Set.of(listed.map(row => row.text("task")))
  for row in rows {
    task = row.text("task")
    jobs = story.sound_jobs().filter(job => story.task_on(job.first_line) == task)
    running = jobs.map(job => job.running)
    waiting = jobs.map(job => job.paused + job.interrupted)
    expect row.number("complete") == jobs.size
    expect row.number("left_out") == listed.count(job => job.text("task") == task) - jobs.size
    expect row.text("total_running") == if jobs.is_empty() { "" } else { "{running.sum()}" }
    expect row.text("least_running") == cell(running.min())
    expect row.text("mean_running").to_float() == mean(running)
    expect row.text("most_running") == cell(running.max())
    expect row.text("mean_waiting").to_float() == mean(waiting)
    expect row.text("most_waiting") == cell(waiting.max())
    expect row.text("longest") == cell(jobs.map(job => story.length(job)).max())
  }
}

fn expect_true_exports(story: Story, converted: Conversion) {
  expect_true_jobs(story, converted)
  expect_true_intervals(story, converted)
  expect_true_summary(story, converted)
}

test "a whole log's exports tell the truth" (switches: [Switch; 40], customer: Customer) {
  story = Story { scheduler: switched(switches), customer }
  converted = story.converted()
  expect converted.trace.gaps.is_empty()
  expect exported(:jobs, converted).all(row => row.is_complete())
  expect_true_exports(story, converted)
}

test "a loss costs the exports just the jobs that span it" (
  switches: [Switch; 30],
  customer: Customer,
  place: u16,
  extra: Small,
) {
  scheduler = switched(switches)
  size = scheduler.log.size

  // A loss in the middle of a switch may cost more, as pairing.tests shows.
  places = List.filled_by(size - 2, at => at + 1).filter(at => not scheduler.second_halves.has(at))
  from = places[place % places.size]
  to = min(from + 1 + extra, size - 1)
  for mishap in Mishap.all {
    // It takes two lines to run together.
    if mishap is :lines_joined and to - from < 2 { continue }
    story = Story { scheduler, customer, mishap, from, to }
    converted = story.converted()
    expect converted.trace.gaps.map(gap => (gap.loss.sign, gap.from.line, gap.to.line))
      == [(mishap.sign, from, to + 1)]
    expect_true_exports(story, converted)
  }
}

fn log_with_times(scheduler: Scheduler, times: [Int]) -> Text {
  lines = List.filled_by(times.size, at => {
    event = event_in(scheduler.log[at])
    "{times[at]} t{event.task} {event.verb.name} c{event.processor}"
  })

  lines.join("\n")
}

test "a wrong time that makes the clock fall gives no complete job wrong ticks" (
  switches: [Switch; 12],
  wrong_time: u8,
) {
  scheduler = switched(switches)
  format = LogFormat {
    ..plain_format(more: [:processor]),
    slack: scheduler.needed_slack,
    resumes_unpaused: true,
  }

  truths =
    scheduler.finished.map(job => "{job.first_line},{job.running},{job.paused},{job.interrupted}")
  for damaged in 0..scheduler.log.size {
    var times = scheduler.log.map(entry => entry.place.tick + 100)
    times[damaged] = wrong_time
    if times == times.sorted() { continue }
    for row in exported(:jobs, convert(log_with_times(scheduler, times), format)) {
      if row.is_complete() {
        expect truths.has(row.text("first_line,running,paused,interrupted"))
      }
    }
  }
}

test "one wrong time on a wrapping counter adds no period to a complete job" (
  switches: [Switch; 12],
  first_reading: u8,
  wrong_reading: u8,
) {
  scheduler = switched(switches)
  format = LogFormat {
    ..plain_format(more: [:processor]),
    period: 256,
    slack: scheduler.needed_slack,
    resumes_unpaused: true,
  }

  times = scheduler.log.map(entry => entry.place.tick + first_reading)
  for damaged in 0..times.size {
    var readings = times.map(time => time % 256)
    readings[damaged] = wrong_reading
    for job in convert(log_with_times(scheduler, readings), format).trace.jobs {
      if not job.is_complete() { continue }
      (first, last) = (job.start.line - 1, job.end.line - 1)
      error = job.length() - (times[last] - times[first])

      // A job that starts or finishes on that line can still be out, by under half a period.
      expect if damaged == first or damaged == last { error.abs() < 128 } else { error == 0 }
    }
  }
}
