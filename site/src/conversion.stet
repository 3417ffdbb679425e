// Runs the stages in order: read the lines, unwrap the clock, find what's lost, pair the events,
// and find each job's ready.
import ./reading/lines { Line, must_be_damaged, read_lines }
import ./reading/log_format { LogFormat }
import ./rules/clock { Rate }
import ./rules/pairing { pair }
import ./rules/requests { StillReady, find_requests }
import ./rules/trace { Trace }
import ./stages/entries { cues_of, entries_of }
import ./stages/log_clock { LogClock }
import ./stages/names { Names }
import ./stages/signs { clock_jumps, is_loss, number_skips }

pub type Conversion {
  pub readonly lines: List<Line>,
  pub readonly clock: LogClock,
  // The trace refers to tasks and processors by their positions in these.
  pub readonly tasks: List<Text>,
  pub readonly processors: List<Text>,
  pub readonly trace: Trace,
  pub readonly still_ready: List<StillReady>,
}
  // The exports tell tasks and processors apart by name alone.
  claim are_distinct(@tasks) and are_distinct(@processors)

spec fn are_distinct(names: [Text]) -> Bool {
  every later in 0..names.size {
    every earlier in 0..later { names[earlier] != names[later] }
  }
}

pub fn convert(log: Str, format: LogFormat) -> Conversion {
  claim result.lines == read_lines(log, format)

  // A line that has to count as damaged is a sign of loss.
  claim every at, text in log.lines() {
    if format.missing_roles().is_empty() and must_be_damaged(text, format) {
      is_loss(result.lines[at])
    }
  }

  // No complete job reaches across a sign of loss: it ends before that line, or starts on it or
  // later.
  claim every at, line in result.lines {
    if is_loss(line) or number_skips(result.lines, at) or clock_jumps(result.lines, at, format) {
      every job in result.trace.jobs {
        if job.status == :complete { job.end.line < at + 1 or at + 1 <= job.start.line }
      }
    }
  }

  // Nor does a response.
  claim every at, line in result.lines {
    if is_loss(line) or number_skips(result.lines, at) or clock_jumps(result.lines, at, format) {
      every job in result.trace.jobs {
        if job.ready() is some(ready) { job.end.line < at + 1 or at + 1 <= ready.line }
      }
    }
  }

  lines = read_lines(log, format)
  clock = LogClock(lines, format)
  var names = Names(format.tasks_migrate)
  entries = entries_of(lines, clock.by_line, edit names)
  var trace = pair(entries, format.slack, resumes_unpaused: format.resumes_unpaused)
  trace.doubt_times(clock.lines_beside_jumps())
  requests = find_requests(cues_of(entries, lines, format.tasks_migrate))
  trace.note_requests(requests.leads)
  Conversion {
    lines,
    clock,
    tasks: names.tasks.keys(),
    processors: names.processors.keys(),
    trace,
    still_ready: requests.still_ready,
  }
}

// As the page calls it, the conversion is the same at any rate: every job, tick, status and gap.
pub proof fn rate_changes_nothing(log: Str, format: LogFormat, rate: Rate?) {
  claim identical(
    convert(log, LogFormat { ..format, rate }.for_conversion()),
    convert(log, format.for_conversion()),
  )
}
