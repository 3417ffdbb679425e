// The rows of the summary's table and export, one for each task.
import csv
import fields
import ../conversion { Conversion }
import ../rules/deadlines { Deadline, Deadlines, Verdict, deserves, judge }
import ../rules/job { Job }
import ../rules/summary { by_task, summarize }

pub data TaskRow {
  task: Text,
  complete: Int,
  left_out: Int,
  total_running: Int?,
  least_running: Int?,
  mean_running: F64?,
  most_running: Int?,
  mean_waiting: F64?,
  most_waiting: Int?,
  longest: Int?,
  most_delay: Int?,
  most_response: Int?,
  deadline: Deadline?,
  met: Int?,
  missed: Int?,
  unknown: Int?,
}

pub TaskRow is csv.Csv
pub TaskRow is fields.Fields

// Whether the row counts these jobs, and takes its figures from the complete ones alone.
spec fn sums_up(row: TaskRow, jobs: [Job]) -> Bool {
  whole = jobs.filter(job => job.status == :complete)
  running = whole.map(job => Int(job.running))
  waiting = whole.map(job => job.paused + job.interrupted)
  row.complete == whole.size
    and row.left_out == jobs.size - whole.size
    and row.total_running == (if whole.is_empty() { none } else { some(running.sum()) })
    and is_least(row.least_running, running)
    and is_mean(row.mean_running, running)
    and is_most(row.most_running, running)
    and is_mean(row.mean_waiting, waiting)
    and is_most(row.most_waiting, waiting)
    and is_most(row.longest, whole.map(job => job.end.tick - job.start.tick))
    and is_most(row.most_delay, jobs.filter_map(job => job.delay()))
    and is_most(row.most_response, jobs.filter_map(job => job.response()))
}

spec fn counts_verdicts(row: TaskRow, jobs: [Job]) -> Bool {
  deadline = row.deadline else return row.met is none and row.missed is none and row.unknown is none
  row.met == some(jobs.count(job => deserves(job, deadline, :met)))
    and row.missed == some(jobs.count(job => deserves(job, deadline, :missed)))
    and row.unknown == some(jobs.count(job => deserves(job, deadline, :unknown)))
}

spec fn is_least(cell: Int?, values: [Int]) -> Bool {
  least = cell else return values.is_empty()
  values.has(least) and every value in values { least <= value }
}

spec fn is_most(cell: Int?, values: [Int]) -> Bool {
  most = cell else return values.is_empty()
  values.has(most) and every value in values { value <= most }
}

spec fn is_mean(cell: F64?, values: [Int]) -> Bool {
  mean = cell else return values.is_empty()
  total = values.sum()
  not values.is_empty()
    and Int.min_value() <= total <= Int.max_value()
    and identical(mean, F64(total) / F64(values.size))
}

pub fn task_rows(converted: Conversion, deadlines: Deadlines) -> List<TaskRow> {
  claim result.size == converted.tasks.size
  claim every job in converted.trace.jobs { job.task < result.size }
  claim every task, row in result {
    row.task == converted.tasks[task]
      and sums_up(row, converted.trace.jobs.filter(job => job.task == task))
      and row.deadline == deadlines.get(row.task)
      and counts_verdicts(row, converted.trace.jobs.filter(job => job.task == task))
  }

  groups = by_task(converted.trace.jobs, converted.tasks.size)
  List.filled_by(groups.size, task => {
    name = converted.tasks[task]
    task_row(groups[task], name, deadlines.get(name))
  })
}

fn task_row(jobs: [Job], task: Str, deadline: Deadline?) -> TaskRow {
  claim sums_up(result, jobs) and result.task == task
  claim result.deadline == deadline and counts_verdicts(result, jobs)

  summed = summarize(jobs)
  TaskRow {
    task,
    complete: summed.complete,
    left_out: summed.left_out,
    total_running: summed.running?.total,
    least_running: summed.running?.least,
    mean_running: summed.running?.mean(),
    most_running: summed.running?.most,
    mean_waiting: summed.waiting?.mean(),
    most_waiting: summed.waiting?.most,
    longest: summed.length?.most,
    most_delay: summed.delay?.most,
    most_response: summed.response?.most,
    deadline,
    met: count_of(:met, jobs, deadline),
    missed: count_of(:missed, jobs, deadline),
    unknown: count_of(:unknown, jobs, deadline),
  }
}

fn count_of(verdict: Verdict, jobs: [Job], deadline: Deadline?) -> Int? {
  ticks = try deadline
  jobs.count(job => judge(job, ticks) == verdict)
}
