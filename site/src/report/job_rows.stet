// The rows of the jobs' table and export. An incomplete job's timings are blank, so that a
// spreadsheet can't add them up by mistake.
import csv
import fields
import ../conversion { Conversion }
import ../rules/deadlines { Deadline, Deadlines, Verdict, deserves, judge }
import ../rules/job { Job, Status }

pub table why_incomplete(status: Status) -> Str {
  :complete      => ""
  :spans_loss    => "spans lost events"
  :no_start      => "start not in log"
  :no_finish     => "finish not in log"
  :doubtful_time => "next to a clock jump"
}

// A job's `first_line` tells it from all the others, and `job` counts those of its task.
pub data JobRow {
  task: Text,
  job: Int,
  status: Text,
  start: Int,
  end: Int,
  length: Int?,
  running: Int?,
  waiting: Int?,
  paused: Int?,
  interrupted: Int?,
  first_line: Int,
  last_line: Int,
  reason: Text,
  ready: Int?,
  delay: Int?,
  response: Int?,
  deadline: Deadline?,
  verdict: Verdict?,
}

pub JobRow is csv.Csv
pub JobRow is fields.Fields

pub spec fn is_row_of(row: JobRow, job: Job) -> Bool {
  has_its_ends = row.start == job.start.tick
    and row.end == job.end.tick
    and row.first_line == job.start.line
    and row.last_line == job.end.line
  has_its_ends
    and if job.status == :complete {
      row.status == "complete"
        and row.reason.is_empty()
        and row.length == some(row.end - row.start)
        and row.running == some(Int(job.running))
        and row.waiting == some(row.end - row.start - job.running)
        and row.paused == some(Int(job.paused))
        and row.interrupted == some(Int(job.interrupted))
    } else {
      row.status == "incomplete"
        and not row.reason.is_empty()
        and row.length is none
        and row.running is none
        and row.waiting is none
        and row.paused is none
        and row.interrupted is none
    }
}

pub spec fn has_response_of(row: JobRow, job: Job) -> Bool {
  if job.status == :complete and job.request is :seen(ready) {
    row.ready == some(Int(ready.tick))
      and row.delay == some(row.start - ready.tick)
      and row.response == some(row.end - ready.tick)
  } else {
    row.ready is none and row.delay is none and row.response is none
  }
}

spec fn has_verdict_of(row: JobRow, job: Job) -> Bool {
  deadline = row.deadline else return row.verdict is none
  row.verdict is some(verdict) and deserves(job, deadline, verdict)
}

// Whoever reads a row finds that its response adds up, and that it's only met by one that's in
// time.
spec fn bears_itself_out(row: JobRow) -> Bool {
  response = row.response else return row.verdict != some(Verdict.met)
  (some(delay), some(running), some(waiting)) =
    (row.delay, row.running, row.waiting) else return false
  delay + running + waiting == response
    and (row.verdict == some(Verdict.met))
      == (row.deadline is some(deadline) and response <= deadline)
}

pub spec fn number_of(jobs: [Job], at: Int) -> Int {
  require 0 <= at < jobs.size

  jobs[..at].count(earlier => earlier.task == jobs[at].task) + 1
}

pub fn job_rows(converted: Conversion, deadlines: Deadlines) -> List<JobRow> {
  spec jobs = converted.trace.jobs
  claim result.size == jobs.size
  claim every at, row in result {
    is_row_of(row, jobs[at])
      and converted.tasks.get(jobs[at].task) == row.task
      and row.job == number_of(jobs, at)
  }

  claim every at, row in result {
    has_response_of(row, jobs[at])
      and row.deadline == deadlines.get(row.task)
      and has_verdict_of(row, jobs[at])
  }

  claim every row in result { bears_itself_out(row) }

  numbers = job_numbers(converted)
  List.filled_by(numbers.size, at => {
    job = converted.trace.jobs[at]
    name = converted.tasks[job.task]
    job_row(job, name, numbers[at], deadlines.get(name))
  })
}

// Each job's number among those of its task, from 1.
pub fn job_numbers(converted: Conversion) -> List<Int> {
  spec jobs = converted.trace.jobs
  claim result.size == jobs.size and every at, number in result { number == number_of(jobs, at) }

  var counts = List.filled(converted.tasks.size, 0), numbers = List<Int>()
  for at, job in converted.trace.jobs {
    invariant every task, count in counts {
      count == jobs[..at].count(earlier => earlier.task == task)
    }

    counts[job.task] += 1
    numbers.push(counts[job.task])
  }

  numbers
}

fn job_row(job: Job, task: Str, number: Int, deadline: Deadline?) -> JobRow {
  claim is_row_of(result, job) and result.task == task and result.job == number
  claim has_response_of(result, job) and result.deadline == deadline and has_verdict_of(result, job)
  claim bears_itself_out(result)

  JobRow {
    task,
    job: number,
    status: status_of(job),
    start: job.start.tick,
    end: job.end.tick,
    length: if_complete(job, job.length()),
    running: if_complete(job, job.running),
    waiting: if_complete(job, job.waiting()),
    paused: if_complete(job, job.paused),
    interrupted: if_complete(job, job.interrupted),
    first_line: job.start.line,
    last_line: job.end.line,
    reason: why_incomplete(job.status),
    ready: job.ready()?.tick,
    delay: job.delay(),
    response: job.response(),
    deadline,
    verdict: deadline.map(ticks => judge(job, ticks)),
  }
}

pub fn status_of(job: Job) -> Str {
  if job.is_complete() { "complete" } else { "incomplete" }
}

pub fn if_complete(job: Job, ticks: Int) -> Int? {
  if job.is_complete() { ticks } else { none }
}
