// Runs the stages in order: read the lines, unwrap the clock, find what's lost, pair the events,
// and find each job's ready.
import ./reading/lines { Line, must_be_damaged, read_lines }
import ./reading/log_format { LogFormat }
import ./rules/clock { Rate, Stamp, Tick }
import ./rules/pairing { Entry, pair }
import ./rules/requests { StillReady, find_requests }
import ./rules/trace { Trace }
import ./stages/entries { cues_of, entries_of, shows_loss }
import ./stages/names { Names }
import ./stages/signs { clock_jumps, is_loss, number_skips, time_in }

pub type Conversion {
  pub readonly lines: List<Line>,
  // The counter's value in each line that tells the time, and what that was unwrapped to.
  pub readonly readings: List<Tick>,
  pub readonly stamps: List<Stamp>,
  // The trace refers to tasks and processors by their positions in these.
  pub readonly tasks: List<Text>,
  pub readonly processors: List<Text>,
  pub readonly trace: Trace,
  pub readonly still_ready: List<StillReady>,
}
  // The exports tell tasks and processors apart by name alone.
  claim are_distinct(@tasks) and are_distinct(@processors)

spec fn are_distinct(names: [Text]) -> Bool {
  every later in 0..names.size {
    every earlier in 0..later { names[earlier] != names[later] }
  }
}

pub fn convert(log: Str, format: LogFormat) -> Conversion {
  claim result.lines == read_lines(log, format)

  // A line that has to count as damaged is a sign of loss.
  claim every at, text in log.lines() {
    if format.missing_roles().is_empty() and must_be_damaged(text, format) {
      is_loss(result.lines[at])
    }
  }

  // No complete job reaches across a sign of loss: it ends before that line, or starts on it or
  // later.
  claim every at, line in result.lines {
    if is_loss(line) or number_skips(result.lines, at) or clock_jumps(result.lines, at, format) {
      every job in result.trace.jobs {
        if job.status == :complete { job.end.line < at + 1 or at + 1 <= job.start.line }
      }
    }
  }

  // Nor does a response.
  claim every at, line in result.lines {
    if is_loss(line) or number_skips(result.lines, at) or clock_jumps(result.lines, at, format) {
      every job in result.trace.jobs {
        if job.ready() is some(ready) { job.end.line < at + 1 or at + 1 <= ready.line }
      }
    }
  }

  lines = read_lines(log, format)
  readings = lines.filter_map(line => line.trusted_time())
  stamps = clock.unwrap(readings, format.period, longest_silence: format.longest_silence)
  prove readings == lines.filter_map(time_in)
  prove every at in 0..lines.size {
    if clock_jumps(lines, at, format) { shows_loss(lines, stamps, at) }
  } by {
    reading_of_line(lines, at)
  }

  var names = Names(format.tasks_migrate)
  entries = entries_of(lines, stamps, edit names)
  var trace = pair(entries, format.slack, resumes_unpaused: format.resumes_unpaused)
  trace.doubt_times(lines_beside_jumps(entries, stamps))
  requests = find_requests(cues_of(entries, lines, format.tasks_migrate))
  trace.note_requests(requests.leads)
  Conversion {
    lines,
    readings,
    stamps,
    tasks: names.tasks.keys(),
    processors: names.processors.keys(),
    trace,
    still_ready: requests.still_ready,
  }
}

// As the page calls it, the conversion is the same at any rate: every job, tick, status and gap.
pub proof fn rate_changes_nothing(log: Str, format: LogFormat, rate: Rate?) {
  claim identical(
    convert(log, LogFormat { ..format, rate }.for_conversion()),
    convert(log, format.for_conversion()),
  )
}

pub fn Conversion.first_tick(self) -> Tick { @stamps.first()?.tick else 0 }

pub fn Conversion.duration(self) -> Tick { (@stamps.last()?.tick else 0) - @first_tick() }

// The ticks at which the counter started over.
pub fn Conversion.wraps(self) -> List<Tick> {
  var ticks = List<Tick>()
  for at, stamp in @stamps {
    if stamp.step is :wrapped { ticks.push(stamp.tick - @readings[at]) }
  }

  ticks
}

// A step of the clock, and the line that it ends on.
pub data Stride { ticks: Tick, line: Int }

// The longest step that wasn't taken for a jump, or the first of several.
pub fn Conversion.longest_step(self) -> Stride? {
  var longest: Stride? = none, next = 0
  for index, line in @lines {
    if line.trusted_time() is none { continue }
    if next > 0 and not @stamps[next].step.is_jump() {
      ticks = @stamps[next].tick - @stamps[next - 1].tick
      if ticks > (longest?.ticks else -1) { longest = Stride { ticks, line: index + 1 } }
    }

    next += 1
  }

  longest
}

// Each line's unwrapped tick, if it has one.
pub fn Conversion.line_ticks(self) -> List<Tick?> {
  var ticks = List<Tick?>(), next = 0
  for line in @lines {
    if line.trusted_time() is none {
      ticks.push(none)
    } else {
      ticks.push(@stamps[next].tick)
      next += 1
    }
  }

  ticks
}

// A line's reading comes right after those of the lines before it.
proof fn reading_of_line(lines: [Line], at: Int) {
  require 0 <= at < lines.size and time_in(lines[at]) is not none

  spec earlier = lines[..at].filter_map(time_in)
  claim lines.filter_map(time_in).get(earlier.size) == time_in(lines[at])
  claim lines.filter_map(time_in).get(earlier.size - 1) == earlier.last()
}

// When the clock jumps, the reading before may be too high, or the one after too low.
fn lines_beside_jumps(entries: [Entry], stamps: [Stamp]) -> Set<Int> {
  var lines = Set<Int>()
  for at, stamp in stamps {
    if not stamp.step.is_jump() { continue }
    for entry in entries[at - 1..=at] { lines.add(entry.place.line) }
  }

  lines
}
