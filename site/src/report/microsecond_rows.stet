// The rows of "Jobs in microseconds", which are those of the jobs' export at a rate.
import csv
import ../conversion { Conversion }
import ../rules/clock { Rate }
import ../rules/deadlines { Deadlines, Verdict }
import ../rules/job { Job }
import ../rules/microseconds { in_microseconds, is_near, is_too_long }
import ./job_rows { JobRow, has_response_of, is_row_of, job_rows }

pub data MicrosecondRow {
  task: Text,
  job: Int,
  status: Text,
  length_us: Int?,
  running_us: Int?,
  waiting_us: Int?,
  paused_us: Int?,
  interrupted_us: Int?,
  delay_us: Int?,
  response_us: Int?,
  verdict: Verdict?,
  first_line: Int,
  last_line: Int,
  reason: Text,
}

pub MicrosecondRow is csv.Csv

// Whether the row says in microseconds what one of the jobs' export says in ticks.
spec fn is_conversion_of(row: MicrosecondRow, source: JobRow, rate: Rate) -> Bool {
  cells = [
    (row.length_us, source.length),
    (row.running_us, source.running),
    (row.waiting_us, source.waiting),
    (row.paused_us, source.paused),
    (row.interrupted_us, source.interrupted),
    (row.delay_us, source.delay),
    (row.response_us, source.response),
  ]

  (row.task, row.job, row.status, row.verdict)
      == (source.task, source.job, source.status, source.verdict)
    and (row.first_line, row.last_line) == (source.first_line, source.last_line)
    and if any cell in cells { is_too_long(cell.1, rate) } {
      row.reason == "too long to convert" and every cell in cells { cell.0 is none }
    } else {
      row.reason == source.reason and every cell in cells { is_near(cell.0, cell.1, rate) }
    }
}

spec fn adds_up(row: MicrosecondRow) -> Bool {
  length = row.length_us else return true
  (some(running), some(waiting), some(paused), some(interrupted)) =
    (row.running_us, row.waiting_us, row.paused_us, row.interrupted_us) else return false
  paused + interrupted == waiting
    and running + waiting == length
    and if row.response_us is some(response) { row.delay_us == some(response - length) }
}

pub fn microsecond_rows(
  converted: Conversion,
  deadlines: Deadlines,
  rate: Rate,
) -> List<MicrosecondRow> {
  spec sources = job_rows(converted, deadlines)
  claim result.size == sources.size
  claim every at, row in result { is_conversion_of(row, sources[at], rate) and adds_up(row) }

  rows = job_rows(converted, deadlines)
  List.filled_by(rows.size, at => microsecond_row(rows[at], converted.trace.jobs[at], rate))
}

fn microsecond_row(row: JobRow, job: Job, rate: Rate) -> MicrosecondRow {
  proved require is_row_of(row, job) and has_response_of(row, job)
  claim is_conversion_of(result, row, rate) and adds_up(result)

  timings = in_microseconds(job, rate)
  figures = timings.figures()
  MicrosecondRow {
    task: row.task,
    job: row.job,
    status: row.status,
    length_us: figures?.length,
    running_us: figures?.running,
    waiting_us: figures?.waiting,
    paused_us: figures?.paused,
    interrupted_us: figures?.interrupted,
    delay_us: figures?.delay,
    response_us: figures?.response,
    verdict: row.verdict,
    first_line: row.first_line,
    last_line: row.last_line,
    reason: if timings is :too_long { "too long to convert" } else { row.reason },
  }
}
