// The rows of the intervals' export, each of which is a stretch in which a job ran.
import csv
import ../conversion { Conversion }
import ../rules/job { Span, spans_are_in_order }
import ./job_rows { if_complete, job_numbers, number_of, status_of }

pub data IntervalRow {
  processor: Text,
  from: Int,
  to: Int,
  ticks: Int?,
  task: Text,
  job: Int,
  status: Text,
}

pub IntervalRow is csv.Csv

// Whether the row gives this running span of the job at `at`.
spec fn is_interval_of(row: IntervalRow, span: Span, at: Int, converted: Conversion) -> Bool {
  job = converted.trace.jobs.get(at) else return false
  :running(processor) = span.state else return false
  converted.processors.get(processor) == row.processor
    and (row.from, row.to) == (span.from, span.to)
    and converted.tasks.get(job.task) == row.task
    and row.job == number_of(converted.trace.jobs, at)
    and if job.status == :complete {
      row.status == "complete" and row.ticks == some(row.to - row.from)
    } else {
      row.status == "incomplete" and row.ticks is none
    }
}

spec fn share_a_tick(one: IntervalRow, other: IntervalRow) -> Bool {
  one.processor == other.processor and one.from < other.to and other.from < one.to
}

pub fn interval_rows(converted: Conversion) -> List<IntervalRow> {
  spec jobs = converted.trace.jobs

  // The rows are the running spans, all of them and nothing else, in order of time.
  claim every row in result {
    any at, job in jobs {
      any span in job.spans { is_interval_of(row, span, at, converted) }
    }
  }

  claim every at, job in jobs {
    every span in job.spans {
      if span.state is :running(_) {
        any row in result { is_interval_of(row, span, at, converted) }
      }
    }
  }

  claim every i in 1..result.size { result[i - 1].from <= result[i].from }

  // Whoever reads the export finds no tick of a processor in two rows.
  claim every i, one in result {
    every j, other in result { i == j or not share_a_tick(one, other) }
  }

  var intervals = List<IntervalRow>()
  for at, number in job_numbers(converted) {
    invariant lists_up_to(intervals, at, 0, converted)

    job = converted.trace.jobs[at]
    for next, span in job.spans {
      invariant lists_up_to(intervals, at, next, converted)

      :running(processor) = span.state else continue
      proof spans_are_in_order(job, next)
      intervals.push(IntervalRow {
        processor: converted.processors[processor],
        from: span.from,
        to: span.to,
        ticks: if_complete(job, span.to - span.from),
        task: converted.tasks[job.task],
        job: number,
        status: status_of(job),
      })
    }
  }

  intervals.sort_by(interval => interval.from)
  intervals
}

// Whether the rows are those of the jobs before `at`, and of that job's spans before `next`.
spec fn lists_up_to(rows: [IntervalRow], at: Int, next: Int, converted: Conversion) -> Bool {
  jobs = converted.trace.jobs
  are_spans = every row in rows {
    any id, job in jobs {
      any i, span in job.spans {
        (id < at or (id == at and i < next)) and is_interval_of(row, span, id, converted)
      }
    }
  }

  are_all = every id, job in jobs {
    every i, span in job.spans {
      if (id < at or (id == at and i < next)) and span.state is :running(_) {
        any row in rows { is_interval_of(row, span, id, converted) }
      }
    }
  }

  are_apart = every i, one in rows {
    every j, other in rows { i == j or not share_a_tick(one, other) }
  }

  are_spans and are_all and are_apart
}
