// Runs the stages in order: read the lines, unwrap the clock, find what's lost, pair the events,
// and find each job's ready.
import ./reading/lines { Line, must_be_damaged, read_lines }
import ./reading/log_format { LogFormat }
import ./rules/clock { Place, Rate, Stamp, Tick, must_jump }
import ./rules/gaps { Loss, Sign }
import ./rules/pairing { Entry, Event, line_before, pair }
import ./rules/requests { Cue, StillReady, find_requests }
import ./rules/trace { Trace }

pub type Conversion {
  pub readonly lines: List<Line>,
  // The counter's value in each line that tells the time, and what that was unwrapped to.
  pub readonly readings: List<Tick>,
  pub readonly stamps: List<Stamp>,
  // The trace refers to tasks and processors by their positions in these.
  pub readonly tasks: List<Text>,
  pub readonly processors: List<Text>,
  pub readonly trace: Trace,
  pub readonly still_ready: List<StillReady>,
}
  // The exports tell tasks and processors apart by name alone.
  claim are_distinct(@tasks) and are_distinct(@processors)

spec fn are_distinct(names: [Text]) -> Bool {
  every later in 0..names.size {
    every earlier in 0..later { names[earlier] != names[later] }
  }
}

pub fn convert(log: Str, format: LogFormat) -> Conversion {
  claim result.lines == read_lines(log, format)

  // A line that has to count as damaged is a sign of loss.
  claim every at, text in log.lines() {
    if format.missing_roles().is_empty() and must_be_damaged(text, format) {
      is_loss(result.lines[at])
    }
  }

  // No complete job reaches across a sign of loss: it ends before that line, or starts on it or
  // later.
  claim every at, line in result.lines {
    if is_loss(line) or number_skips(result.lines, at) or clock_jumps(result.lines, at, format) {
      every job in result.trace.jobs {
        if job.status == :complete { job.end.line < at + 1 or at + 1 <= job.start.line }
      }
    }
  }

  // Nor does a response.
  claim every at, line in result.lines {
    if is_loss(line) or number_skips(result.lines, at) or clock_jumps(result.lines, at, format) {
      every job in result.trace.jobs {
        if job.ready() is some(ready) { job.end.line < at + 1 or at + 1 <= ready.line }
      }
    }
  }

  lines = read_lines(log, format)
  readings = lines.filter_map(trusted_time)
  stamps = clock.unwrap(readings, format.period, longest_silence: format.longest_silence)
  prove readings == lines.filter_map(time_in)
  prove every at in 0..lines.size {
    if clock_jumps(lines, at, format) { shows_loss(lines, stamps, at) }
  } by {
    reading_of_line(lines, at)
  }

  var names = Names { tasks_migrate: format.tasks_migrate }
  entries = entries_of(lines, stamps, edit names)
  var trace = pair(entries, format.slack, resumes_unpaused: format.resumes_unpaused)
  trace.doubt_times(lines_beside_jumps(entries, stamps))
  requests = find_requests(cues_of(entries, lines, format.tasks_migrate))
  trace.note_requests(requests.leads)
  Conversion {
    lines,
    readings,
    stamps,
    tasks: names.tasks.keys(),
    processors: names.processors.keys(),
    trace,
    still_ready: requests.still_ready,
  }
}

// As the page calls it, the conversion is the same at any rate: every job, tick, status and gap.
pub proof fn rate_changes_nothing(log: Str, format: LogFormat, rate: Rate?) {
  claim identical(
    convert(log, LogFormat { ..format, rate }.for_conversion()),
    convert(log, format.for_conversion()),
  )
}

// These say what the signs of loss are, as README.md does. Of the code, they only use `is_round`.
spec fn is_loss(line: Line) -> Bool { line.kind is :loss_report | :unknown_word | :damaged(_) }

spec fn time_in(line: Line) -> Tick? {
  if line.kind is :event(_) | :ready | :ignored { line.time } else { none }
}

spec fn number_in(line: Line) -> Tick? {
  if time_in(line) is none { none } else { line.sequence }
}

spec fn clock_jumps(lines: [Line], at: Int, format: LogFormat) -> Bool {
  require 0 <= at < lines.size

  before = lines[..at].filter_map(time_in).last() else return false
  time_in(lines[at]) is some(after)
    and must_jump(before, after, format.period, format.longest_silence)
}

spec fn number_skips(lines: [Line], at: Int) -> Bool {
  require 0 <= at < lines.size

  before = lines[..at].filter_map(number_in).last() else return false
  after = number_in(lines[at]) else return false
  is_highest = every number in lines.filter_map(number_in) { number <= before }
  starts_over = after == 0 and after != before and is_highest and is_round(before)
  after != before + 1 and not starts_over
}

pub fn Conversion.first_tick(self) -> Tick { @stamps.first()?.tick else 0 }

pub fn Conversion.duration(self) -> Tick { (@stamps.last()?.tick else 0) - @first_tick() }

// The ticks at which the counter started over.
pub fn Conversion.wraps(self) -> List<Tick> {
  var ticks = List<Tick>()
  for at, stamp in @stamps {
    if stamp.step is :wrapped { ticks.push(stamp.tick - @readings[at]) }
  }

  ticks
}

// A step of the clock, and the line that it ends on.
pub data Stride { ticks: Tick, line: Int }

// The longest step that wasn't taken for a jump, or the first of several.
pub fn Conversion.longest_step(self) -> Stride? {
  var longest: Stride? = none, next = 0
  for index, line in @lines {
    if trusted_time(line) is none { continue }
    if next > 0 and not @stamps[next].step.is_jump() {
      ticks = @stamps[next].tick - @stamps[next - 1].tick
      if ticks > (longest?.ticks else -1) { longest = Stride { ticks, line: index + 1 } }
    }

    next += 1
  }

  longest
}

// Each line's unwrapped tick, if it has one.
pub fn Conversion.line_ticks(self) -> List<Tick?> {
  var ticks = List<Tick?>(), next = 0
  for line in @lines {
    if trusted_time(line) is none {
      ticks.push(none)
    } else {
      ticks.push(@stamps[next].tick)
      next += 1
    }
  }

  ticks
}

fn trusted_time(line: Line) -> Tick? {
  if line.kind is :event(_) | :ready | :ignored { line.time } else { none }
}

// A line's reading comes right after those of the lines before it.
proof fn reading_of_line(lines: [Line], at: Int) {
  require 0 <= at < lines.size and time_in(lines[at]) is not none

  spec earlier = lines[..at].filter_map(time_in)
  claim lines.filter_map(time_in).get(earlier.size) == time_in(lines[at])
  claim lines.filter_map(time_in).get(earlier.size - 1) == earlier.last()
}

// Whether the first entry on this line or after it has a loss.
spec fn tells_of_loss(entries: [Entry], line: Int) -> Bool {
  any at, entry in entries {
    entry.loss is not none and line_before(entries, at) < line <= entry.place.line
  }
}

// The same signs, once the clock's jumps have been stamped.
spec fn shows_loss(lines: [Line], stamps: [Stamp], at: Int) -> Bool {
  require 0 <= at < lines.size

  stamp = stamps.get(lines[..at].filter_map(time_in).size)
  is_jump = time_in(lines[at]) is not none and stamp?.step is some(:jumped | :too_long(_))
  is_loss(lines[at]) or number_skips(lines, at) or is_jump
}

// Makes an entry of each line that tells the time, with the first sign of loss since the one
// before.
fn entries_of(lines: [Line], stamps: [Stamp], edit names: Names) -> List<Entry> {
  // The pairing is told of each sign, unless it comes after the last entry.
  claim every at in 0..lines.size {
    if shows_loss(lines, stamps, at) {
      tells_of_loss(result, at + 1) or line_before(result, result.size) <= at
    }
  }

  // The pairing gets no event from a ready line, just as from an ignored one.
  claim every entry in result {
    entry.event is none or lines.get(entry.place.line - 1)?.kind is some(:event(_))
  }

  var entries = List<Entry>(), loss: Loss? = none, numbering = Numbering(lines)
  for index, line in lines {
    invariant entries.size == lines[..index].filter_map(time_in).size
    invariant numbering.previous == lines[..index].filter_map(number_in).last()
    invariant every number in lines.filter_map(number_in) { number <= numbering.highest }
    invariant line_before(entries, entries.size) <= index
    invariant every at in 0..index {
      if shows_loss(lines, stamps, at) {
        tells_of_loss(entries, at + 1)
          or (loss is not none and line_before(entries, entries.size) <= at)
      }
    }

    if trusted_time(line) is none {
      loss = loss else loss_at(index, line.kind.sign_of_loss())
      continue
    }

    stamp = stamps[entries.size]
    if numbering.skips_to(line.sequence) { loss = loss else loss_at(index, :skipped_number) }
    if stamp.step is :jumped { loss = loss else loss_at(index, :clock_jump) }
    if stamp.step is :too_long(ticks) { loss = loss else loss_at(index, :long_step(ticks)) }
    place = Place { line: index + 1, tick: stamp.tick }
    entries.push(Entry { place, event: names.event_of(line), loss: loss.take() })
  }

  if loss is some(last) and stamps.last() is some(stamp) {
    entries.push(Entry { place: Place { line: last.line, tick: stamp.tick }, event: none, loss })
  }

  entries
}

// When the clock jumps, the reading before may be too high, or the one after too low.
fn lines_beside_jumps(entries: [Entry], stamps: [Stamp]) -> Set<Int> {
  var lines = Set<Int>()
  for at, stamp in stamps {
    if not stamp.step.is_jump() { continue }
    for entry in entries[at - 1..=at] { lines.add(entry.place.line) }
  }

  lines
}

fn cues_of(entries: [Entry], lines: [Line], tasks_migrate: Bool) -> List<Cue> {
  // Many logs have no ready lines, and then there's nothing to look for.
  if not lines.any(line => line.kind is :ready) { return [] }
  entries.filter_map(entry => {
    line = lines[entry.place.line - 1]
    if not line.kind.is_event() { return none }
    Cue { place: entry.place, task: task_name(line, tasks_migrate), verb: entry.event?.verb }
  })
}

fn loss_at(index: Size, sign: Sign?) -> Loss? { Loss { sign: try sign, line: index + 1 } }

// Follows the lines' sequence numbers.
type Numbering { previous: Tick? = none, highest: Tick }

fn Numbering.new(lines: [Line]) -> Numbering {
  numbers = lines.filter_map(line => if trusted_time(line) is none { none } else { line.sequence })
  Numbering { highest: numbers.max() else 0 }
}

// Numbers may start over at 0, but only after the log's highest, and only if that's like 255
// or 999.
fn Numbering.skips_to(edit self, next: Tick?) -> Bool {
  number = next else return false
  previous = replace(edit @previous, number) else return false
  starts_over = number == 0 and previous == @highest and is_round(previous)
  number - 1 != previous and not starts_over
}

fn is_round(number: Tick) -> Bool {
  if number == 0 { return false }
  number.count_ones() == number.bit_width() or "{number}".bytes.all(digit => digit == '9')
}

// Numbers the tasks and the processors in the order that they appear.
type Names {
  tasks_migrate: Bool,
  tasks: Map<Text, Size> = Map(),
  processors: Map<Text, Size> = Map(),
}

fn Names.event_of(edit self, line: Line) -> Event? {
  :event(verb) = line.kind else return none
  task = task_name(line, @tasks_migrate)
  Event { task: id_of(edit @tasks, task), verb, processor: id_of(edit @processors, line.processor) }
}

fn task_name(line: Line, tasks_migrate: Bool) -> Text {
  if tasks_migrate or line.processor.is_empty() {
    line.task
  } else {
    "{line.task}@{line.processor}"
  }
}

fn id_of(edit ids: Map<Text, Size>, name: Str) -> Size {
  next = ids.size
  ids.get_or_insert(name, next)
}
