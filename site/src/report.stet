// The rows that the page's tables show and its exports write. An incomplete job's timings are
// blank, so that a spreadsheet can't add them up by mistake.
import csv
import fields
import ./conversion { Conversion }
import ./rules/job { Job, Status }
import ./rules/summary { by_task, summarize }

pub table why_incomplete(status: Status) -> Str {
  :complete   => ""
  :spans_loss => "spans lost events"
  :no_start   => "start not in log"
  :no_finish  => "finish not in log"
}

// A job's `first_line` tells it from all the others, and `job` counts those of its task.
pub data JobRow {
  task: Text,
  job: Int,
  status: Text,
  start: Int,
  end: Int,
  length: Int?,
  running: Int?,
  waiting: Int?,
  paused: Int?,
  interrupted: Int?,
  first_line: Int,
  last_line: Int,
  reason: Text,
}

JobRow is csv.Csv
pub JobRow is fields.Fields

pub fn job_rows(converted: Conversion) -> List<JobRow> {
  var counts = List.filled(converted.tasks.size, 0), rows = List<JobRow>()
  for job in converted.trace.jobs {
    counts[job.task] += 1
    rows.push(job_row(job, converted.tasks[job.task], counts[job.task]))
  }

  rows
}

fn job_row(job: Job, task: Str, number: Int) -> JobRow {
  claim if job.status == :complete {
    result.running == some(Int(job.running))
      and result.length == some(result.end - result.start)
      and result.waiting == some(result.end - result.start - job.running)
  } else {
    result.length is none
      and result.running is none
      and result.waiting is none
      and result.paused is none
      and result.interrupted is none
  }

  JobRow {
    task,
    job: number,
    status: if job.is_complete() { "complete" } else { "incomplete" },
    start: job.start.tick,
    end: job.end.tick,
    length: if_complete(job, job.length()),
    running: if_complete(job, job.running),
    waiting: if_complete(job, job.waiting()),
    paused: if_complete(job, job.paused),
    interrupted: if_complete(job, job.interrupted),
    first_line: job.start.line,
    last_line: job.end.line,
    reason: why_incomplete(job.status),
  }
}

fn if_complete(job: Job, ticks: Int) -> Int? {
  if job.is_complete() { ticks } else { none }
}

data IntervalRow {
  processor: Text,
  from: Int,
  to: Int,
  ticks: Int?,
  task: Text,
  job: Int,
  status: Text,
}

IntervalRow is csv.Csv

fn interval_rows(converted: Conversion) -> List<IntervalRow> {
  var intervals = List<IntervalRow>()
  for at, row in job_rows(converted) {
    job = converted.trace.jobs[at]
    for span in job.spans {
      :running(processor) = span.state else continue
      intervals.push(IntervalRow {
        processor: converted.processors[processor],
        from: span.from,
        to: span.to,
        ticks: if_complete(job, span.to - span.from),
        task: row.task,
        job: row.job,
        status: row.status,
      })
    }
  }

  intervals.sort_by(interval => interval.from)
  intervals
}

pub data TaskRow {
  task: Text,
  complete: Int,
  left_out: Int,
  total_running: Int?,
  least_running: Int?,
  mean_running: F64?,
  most_running: Int?,
  mean_waiting: F64?,
  most_waiting: Int?,
  longest: Int?,
}

TaskRow is csv.Csv
pub TaskRow is fields.Fields

pub fn task_rows(converted: Conversion) -> List<TaskRow> {
  groups = by_task(converted.trace.jobs, converted.tasks.size)
  List.filled_by(groups.size, task => {
    summed = summarize(groups[task])
    TaskRow {
      task: converted.tasks[task],
      complete: summed.complete,
      left_out: summed.left_out,
      total_running: summed.running?.total,
      least_running: summed.running?.least,
      mean_running: summed.running?.mean(),
      most_running: summed.running?.most,
      mean_waiting: summed.waiting?.mean(),
      most_waiting: summed.waiting?.most,
      longest: summed.length?.most,
    }
  })
}

pub table Export | label: Str {
  jobs           | "Jobs"
  intervals      | "Running intervals"
  summary        | "Summary by task"
}

pub fn Export.write(self, converted: Conversion) -> Text {
  match self {
    :jobs => as_csv(job_rows(converted))
    :intervals => as_csv(interval_rows(converted))
    :summary => as_csv(task_rows(converted))
  }
}

// Task names come from a customer, so the writer keeps a spreadsheet from running one as a formula.
fn as_csv<Row: csv.Csv>(rows: [Row]) -> Text {
  var writer = csv.Writer.for_people(',')
  writer.write_header<Row>()
  for row in rows {
    writer.write_record(row) catch _ { panic("every field of a row fits in a cell") }
  }

  writer.take_text()
}
