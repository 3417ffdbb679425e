// The rows that the page's tables show and its exports write. An incomplete job's timings are
// blank, so that a spreadsheet can't add them up by mistake.
import csv
import fields
import ./conversion { Conversion }
import ./rules/clock { Rate }
import ./rules/deadlines { Deadline, Deadlines, Verdict, deserves, judge }
import ./rules/job { Job, Span, Status, spans_are_in_order }
import ./rules/microseconds { in_microseconds, is_near, is_too_long }
import ./rules/summary { by_task, summarize }

pub table why_incomplete(status: Status) -> Str {
  :complete      => ""
  :spans_loss    => "spans lost events"
  :no_start      => "start not in log"
  :no_finish     => "finish not in log"
  :doubtful_time => "next to a clock jump"
}

// A job's `first_line` tells it from all the others, and `job` counts those of its task.
pub data JobRow {
  task: Text,
  job: Int,
  status: Text,
  start: Int,
  end: Int,
  length: Int?,
  running: Int?,
  waiting: Int?,
  paused: Int?,
  interrupted: Int?,
  first_line: Int,
  last_line: Int,
  reason: Text,
  ready: Int?,
  delay: Int?,
  response: Int?,
  deadline: Deadline?,
  verdict: Verdict?,
}

JobRow is csv.Csv
pub JobRow is fields.Fields

spec fn is_row_of(row: JobRow, job: Job) -> Bool {
  has_its_ends = row.start == job.start.tick
    and row.end == job.end.tick
    and row.first_line == job.start.line
    and row.last_line == job.end.line
  has_its_ends
    and if job.status == :complete {
      row.status == "complete"
        and row.reason.is_empty()
        and row.length == some(row.end - row.start)
        and row.running == some(Int(job.running))
        and row.waiting == some(row.end - row.start - job.running)
        and row.paused == some(Int(job.paused))
        and row.interrupted == some(Int(job.interrupted))
    } else {
      row.status == "incomplete"
        and not row.reason.is_empty()
        and row.length is none
        and row.running is none
        and row.waiting is none
        and row.paused is none
        and row.interrupted is none
    }
}

spec fn has_response_of(row: JobRow, job: Job) -> Bool {
  if job.status == :complete and job.request is :seen(ready) {
    row.ready == some(Int(ready.tick))
      and row.delay == some(row.start - ready.tick)
      and row.response == some(row.end - ready.tick)
  } else {
    row.ready is none and row.delay is none and row.response is none
  }
}

spec fn has_verdict_of(row: JobRow, job: Job) -> Bool {
  deadline = row.deadline else return row.verdict is none
  row.verdict is some(verdict) and deserves(job, deadline, verdict)
}

// Whoever reads a row finds that its response adds up, and that it's only met by one that's in
// time.
spec fn bears_itself_out(row: JobRow) -> Bool {
  response = row.response else return row.verdict != some(Verdict.met)
  (some(delay), some(running), some(waiting)) =
    (row.delay, row.running, row.waiting) else return false
  delay + running + waiting == response
    and (row.verdict == some(Verdict.met))
      == (row.deadline is some(deadline) and response <= deadline)
}

spec fn number_of(jobs: [Job], at: Int) -> Int {
  require 0 <= at < jobs.size

  jobs[..at].count(earlier => earlier.task == jobs[at].task) + 1
}

pub fn job_rows(converted: Conversion, deadlines: Deadlines) -> List<JobRow> {
  spec jobs = converted.trace.jobs
  claim result.size == jobs.size
  claim every at, row in result {
    is_row_of(row, jobs[at])
      and converted.tasks.get(jobs[at].task) == row.task
      and row.job == number_of(jobs, at)
  }

  claim every at, row in result {
    has_response_of(row, jobs[at])
      and row.deadline == deadlines.get(row.task)
      and has_verdict_of(row, jobs[at])
  }

  claim every row in result { bears_itself_out(row) }

  var counts = List.filled(converted.tasks.size, 0), rows = List<JobRow>()
  for at, job in converted.trace.jobs {
    invariant every task, count in counts {
      count == jobs[..at].count(earlier => earlier.task == task)
    }

    counts[job.task] += 1
    name = converted.tasks[job.task]
    rows.push(job_row(job, name, counts[job.task], deadlines.get(name)))
  }

  rows
}

fn job_row(job: Job, task: Str, number: Int, deadline: Deadline?) -> JobRow {
  claim is_row_of(result, job) and result.task == task and result.job == number
  claim has_response_of(result, job) and result.deadline == deadline and has_verdict_of(result, job)
  claim bears_itself_out(result)

  JobRow {
    task,
    job: number,
    status: if job.is_complete() { "complete" } else { "incomplete" },
    start: job.start.tick,
    end: job.end.tick,
    length: if_complete(job, job.length()),
    running: if_complete(job, job.running),
    waiting: if_complete(job, job.waiting()),
    paused: if_complete(job, job.paused),
    interrupted: if_complete(job, job.interrupted),
    first_line: job.start.line,
    last_line: job.end.line,
    reason: why_incomplete(job.status),
    ready: job.ready()?.tick,
    delay: job.delay(),
    response: job.response(),
    deadline,
    verdict: deadline.map(ticks => judge(job, ticks)),
  }
}

fn if_complete(job: Job, ticks: Int) -> Int? {
  if job.is_complete() { ticks } else { none }
}

data MicrosecondRow {
  task: Text,
  job: Int,
  status: Text,
  length_us: Int?,
  running_us: Int?,
  waiting_us: Int?,
  paused_us: Int?,
  interrupted_us: Int?,
  delay_us: Int?,
  response_us: Int?,
  verdict: Verdict?,
  first_line: Int,
  last_line: Int,
  reason: Text,
}

MicrosecondRow is csv.Csv

// Whether the row says in microseconds what one of the jobs' export says in ticks.
spec fn is_conversion_of(row: MicrosecondRow, source: JobRow, rate: Rate) -> Bool {
  cells = [
    (row.length_us, source.length),
    (row.running_us, source.running),
    (row.waiting_us, source.waiting),
    (row.paused_us, source.paused),
    (row.interrupted_us, source.interrupted),
    (row.delay_us, source.delay),
    (row.response_us, source.response),
  ]

  (row.task, row.job, row.status, row.verdict)
      == (source.task, source.job, source.status, source.verdict)
    and (row.first_line, row.last_line) == (source.first_line, source.last_line)
    and if any cell in cells { is_too_long(cell.1, rate) } {
      row.reason == "too long to convert" and every cell in cells { cell.0 is none }
    } else {
      row.reason == source.reason and every cell in cells { is_near(cell.0, cell.1, rate) }
    }
}

spec fn adds_up(row: MicrosecondRow) -> Bool {
  length = row.length_us else return true
  (some(running), some(waiting), some(paused), some(interrupted)) =
    (row.running_us, row.waiting_us, row.paused_us, row.interrupted_us) else return false
  paused + interrupted == waiting
    and running + waiting == length
    and if row.response_us is some(response) { row.delay_us == some(response - length) }
}

fn microsecond_rows(
  converted: Conversion,
  deadlines: Deadlines,
  rate: Rate,
) -> List<MicrosecondRow> {
  spec sources = job_rows(converted, deadlines)
  claim result.size == sources.size
  claim every at, row in result { is_conversion_of(row, sources[at], rate) and adds_up(row) }

  rows = job_rows(converted, deadlines)
  List.filled_by(rows.size, at => microsecond_row(rows[at], converted.trace.jobs[at], rate))
}

fn microsecond_row(row: JobRow, job: Job, rate: Rate) -> MicrosecondRow {
  proved require is_row_of(row, job) and has_response_of(row, job)
  claim is_conversion_of(result, row, rate) and adds_up(result)

  timings = in_microseconds(job, rate)
  figures = timings.figures()
  MicrosecondRow {
    task: row.task,
    job: row.job,
    status: row.status,
    length_us: figures?.length,
    running_us: figures?.running,
    waiting_us: figures?.waiting,
    paused_us: figures?.paused,
    interrupted_us: figures?.interrupted,
    delay_us: figures?.delay,
    response_us: figures?.response,
    verdict: row.verdict,
    first_line: row.first_line,
    last_line: row.last_line,
    reason: if timings is :too_long { "too long to convert" } else { row.reason },
  }
}

data IntervalRow {
  processor: Text,
  from: Int,
  to: Int,
  ticks: Int?,
  task: Text,
  job: Int,
  status: Text,
}

IntervalRow is csv.Csv

// Whether the row gives this running span of the job at `at`.
spec fn is_interval_of(row: IntervalRow, span: Span, at: Int, converted: Conversion) -> Bool {
  job = converted.trace.jobs.get(at) else return false
  :running(processor) = span.state else return false
  converted.processors.get(processor) == row.processor
    and (row.from, row.to) == (span.from, span.to)
    and converted.tasks.get(job.task) == row.task
    and row.job == number_of(converted.trace.jobs, at)
    and if job.status == :complete {
      row.status == "complete" and row.ticks == some(row.to - row.from)
    } else {
      row.status == "incomplete" and row.ticks is none
    }
}

spec fn share_a_tick(one: IntervalRow, other: IntervalRow) -> Bool {
  one.processor == other.processor and one.from < other.to and other.from < one.to
}

fn interval_rows(converted: Conversion) -> List<IntervalRow> {
  spec jobs = converted.trace.jobs

  // The rows are the running spans, all of them and nothing else, in order of time.
  claim every row in result {
    any at, job in jobs {
      any span in job.spans { is_interval_of(row, span, at, converted) }
    }
  }

  claim every at, job in jobs {
    every span in job.spans {
      if span.state is :running(_) {
        any row in result { is_interval_of(row, span, at, converted) }
      }
    }
  }

  claim every i in 1..result.size { result[i - 1].from <= result[i].from }

  // Whoever reads the export finds no tick of a processor in two rows.
  claim every i, one in result {
    every j, other in result { i == j or not share_a_tick(one, other) }
  }

  var intervals = List<IntervalRow>()
  for at, row in job_rows(converted, Map()) {
    invariant lists_up_to(intervals, at, 0, converted)

    job = converted.trace.jobs[at]
    for next, span in job.spans {
      invariant lists_up_to(intervals, at, next, converted)

      :running(processor) = span.state else continue
      proof spans_are_in_order(job, next)
      intervals.push(IntervalRow {
        processor: converted.processors[processor],
        from: span.from,
        to: span.to,
        ticks: if_complete(job, span.to - span.from),
        task: row.task,
        job: row.job,
        status: row.status,
      })
    }
  }

  intervals.sort_by(interval => interval.from)
  intervals
}

// Whether the rows are those of the jobs before `at`, and of that job's spans before `next`.
spec fn lists_up_to(rows: [IntervalRow], at: Int, next: Int, converted: Conversion) -> Bool {
  jobs = converted.trace.jobs
  are_spans = every row in rows {
    any id, job in jobs {
      any i, span in job.spans {
        (id < at or (id == at and i < next)) and is_interval_of(row, span, id, converted)
      }
    }
  }

  are_all = every id, job in jobs {
    every i, span in job.spans {
      if (id < at or (id == at and i < next)) and span.state is :running(_) {
        any row in rows { is_interval_of(row, span, id, converted) }
      }
    }
  }

  are_apart = every i, one in rows {
    every j, other in rows { i == j or not share_a_tick(one, other) }
  }

  are_spans and are_all and are_apart
}

pub data TaskRow {
  task: Text,
  complete: Int,
  left_out: Int,
  total_running: Int?,
  least_running: Int?,
  mean_running: F64?,
  most_running: Int?,
  mean_waiting: F64?,
  most_waiting: Int?,
  longest: Int?,
  most_delay: Int?,
  most_response: Int?,
  deadline: Deadline?,
  met: Int?,
  missed: Int?,
  unknown: Int?,
}

TaskRow is csv.Csv
pub TaskRow is fields.Fields

// Whether the row counts these jobs, and takes its figures from the complete ones alone.
spec fn sums_up(row: TaskRow, jobs: [Job]) -> Bool {
  whole = jobs.filter(job => job.status == :complete)
  running = whole.map(job => Int(job.running))
  waiting = whole.map(job => job.paused + job.interrupted)
  row.complete == whole.size
    and row.left_out == jobs.size - whole.size
    and row.total_running == (if whole.is_empty() { none } else { some(running.sum()) })
    and is_least(row.least_running, running)
    and is_mean(row.mean_running, running)
    and is_most(row.most_running, running)
    and is_mean(row.mean_waiting, waiting)
    and is_most(row.most_waiting, waiting)
    and is_most(row.longest, whole.map(job => job.end.tick - job.start.tick))
    and is_most(row.most_delay, jobs.filter_map(job => job.delay()))
    and is_most(row.most_response, jobs.filter_map(job => job.response()))
}

spec fn counts_verdicts(row: TaskRow, jobs: [Job]) -> Bool {
  deadline = row.deadline else return row.met is none and row.missed is none and row.unknown is none
  row.met == some(jobs.count(job => deserves(job, deadline, :met)))
    and row.missed == some(jobs.count(job => deserves(job, deadline, :missed)))
    and row.unknown == some(jobs.count(job => deserves(job, deadline, :unknown)))
}

spec fn is_least(cell: Int?, values: [Int]) -> Bool {
  least = cell else return values.is_empty()
  values.has(least) and every value in values { least <= value }
}

spec fn is_most(cell: Int?, values: [Int]) -> Bool {
  most = cell else return values.is_empty()
  values.has(most) and every value in values { value <= most }
}

spec fn is_mean(cell: F64?, values: [Int]) -> Bool {
  mean = cell else return values.is_empty()
  total = values.sum()
  not values.is_empty()
    and Int.min_value() <= total <= Int.max_value()
    and identical(mean, F64(total) / F64(values.size))
}

pub fn task_rows(converted: Conversion, deadlines: Deadlines) -> List<TaskRow> {
  claim result.size == converted.tasks.size
  claim every job in converted.trace.jobs { job.task < result.size }
  claim every task, row in result {
    row.task == converted.tasks[task]
      and sums_up(row, converted.trace.jobs.filter(job => job.task == task))
      and row.deadline == deadlines.get(row.task)
      and counts_verdicts(row, converted.trace.jobs.filter(job => job.task == task))
  }

  groups = by_task(converted.trace.jobs, converted.tasks.size)
  List.filled_by(groups.size, task => {
    name = converted.tasks[task]
    task_row(groups[task], name, deadlines.get(name))
  })
}

fn task_row(jobs: [Job], task: Str, deadline: Deadline?) -> TaskRow {
  claim sums_up(result, jobs) and result.task == task
  claim result.deadline == deadline and counts_verdicts(result, jobs)

  summed = summarize(jobs)
  TaskRow {
    task,
    complete: summed.complete,
    left_out: summed.left_out,
    total_running: summed.running?.total,
    least_running: summed.running?.least,
    mean_running: summed.running?.mean(),
    most_running: summed.running?.most,
    mean_waiting: summed.waiting?.mean(),
    most_waiting: summed.waiting?.most,
    longest: summed.length?.most,
    most_delay: summed.delay?.most,
    most_response: summed.response?.most,
    deadline,
    met: count_of(:met, jobs, deadline),
    missed: count_of(:missed, jobs, deadline),
    unknown: count_of(:unknown, jobs, deadline),
  }
}

fn count_of(verdict: Verdict, jobs: [Job], deadline: Deadline?) -> Int? {
  ticks = try deadline
  jobs.count(job => judge(job, ticks) == verdict)
}

pub table Export | label: Str {
  jobs           | "Jobs"
  intervals      | "Running intervals"
  summary        | "Summary by task"
}

pub fn Export.write(self, converted: Conversion, deadlines: Deadlines) -> Text {
  match self {
    :jobs => as_csv(job_rows(converted, deadlines))
    :intervals => as_csv(interval_rows(converted))
    :summary => as_csv(task_rows(converted, deadlines))
  }
}

// This export is apart from the others, since it only exists with a rate.
pub fn write_microseconds(converted: Conversion, deadlines: Deadlines, rate: Rate) -> Text {
  // Left to itself, the writer puts a ' before a number of 16 digits, which a spreadsheet might
  // round. The only such figure is the limit, which it wouldn't.
  columns = csv.column_names<MicrosecondRow>().map(name => {
    if name.ends_with("_us") { csv.ColumnFormat.general } else { csv.ColumnFormat.words }
  })

  as_csv(microsecond_rows(converted, deadlines, rate), columns: columns)
}

// Task names come from a customer, so the writer keeps a spreadsheet from running one as a formula.
fn as_csv<Row: csv.Csv>(rows: [Row], columns: List<csv.ColumnFormat> = []) -> Text {
  var writer = csv.Writer.for_people(',', columns: columns)
  writer.write_header<Row>()
  for row in rows {
    writer.write_record(row) catch _ { panic("every field of a row fits in a cell") }
  }

  writer.take_text()
}
