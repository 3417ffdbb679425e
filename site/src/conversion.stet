// Runs the stages in order: read the lines, unwrap the clock, find what's lost, and pair the
// events.
import ./reading/lines { Line, read_lines }
import ./reading/log_format { LogFormat }
import ./rules/clock { Place, Stamp, Tick }
import ./rules/gaps { Loss, Sign }
import ./rules/pairing { Entry, Event, pair }
import ./rules/trace { Trace }

pub data Conversion {
  lines: List<Line>,
  // The counter's value in each line that tells the time, and what that was unwrapped to.
  readings: List<Tick>,
  stamps: List<Stamp>,
  // The trace refers to tasks and processors by their positions in these.
  tasks: List<Text>,
  processors: List<Text>,
  trace: Trace,
}

pub fn convert(log: Str, format: LogFormat) -> Conversion {
  lines = read_lines(log, format)
  readings = lines.filter_map(trusted_time)
  stamps = clock.unwrap(readings, format.period)
  var names = Names { tasks_migrate: format.tasks_migrate }
  trace = pair(entries_of(lines, stamps, edit names), format.slack)
  Conversion {
    lines,
    readings,
    stamps,
    tasks: names.tasks.keys(),
    processors: names.processors.keys(),
    trace,
  }
}

pub fn Conversion.first_tick(self) -> Tick { @stamps.first()?.tick else 0 }

pub fn Conversion.duration(self) -> Tick { (@stamps.last()?.tick else 0) - @first_tick() }

// The ticks at which the counter started over.
pub fn Conversion.wraps(self) -> List<Tick> {
  var ticks = List<Tick>()
  for at, stamp in @stamps {
    if stamp.step is :wrapped { ticks.push(stamp.tick - @readings[at]) }
  }

  ticks
}

// Each line's unwrapped tick, if it has one.
pub fn Conversion.line_ticks(self) -> List<Tick?> {
  var ticks = List<Tick?>(), next = 0
  for line in @lines {
    if trusted_time(line) is none {
      ticks.push(none)
    } else {
      ticks.push(@stamps[next].tick)
      next += 1
    }
  }

  ticks
}

fn trusted_time(line: Line) -> Tick? {
  if line.kind is :event(_) | :ignored { line.time } else { none }
}

// Makes an entry of each line that tells the time, with the first sign of loss since the one
// before.
fn entries_of(lines: [Line], stamps: [Stamp], edit names: Names) -> List<Entry> {
  var entries = List<Entry>(), loss: Loss? = none, numbering = Numbering(lines)
  for index, line in lines {
    if trusted_time(line) is none {
      loss = loss else loss_at(index, line.kind.sign_of_loss())
      continue
    }

    stamp = stamps[entries.size]
    if numbering.skips_to(line.sequence) { loss = loss else loss_at(index, :skipped_number) }
    if stamp.step is :jumped { loss = loss else loss_at(index, :clock_jump) }
    place = Place { line: index + 1, tick: stamp.tick }
    entries.push(Entry { place, event: names.event_of(line), loss: loss.take() })
  }

  if loss is some(last) and stamps.last() is some(stamp) {
    entries.push(Entry { place: Place { line: last.line, tick: stamp.tick }, event: none, loss })
  }

  entries
}

fn loss_at(index: Size, sign: Sign?) -> Loss? { Loss { sign: try sign, line: index + 1 } }

// Follows the lines' sequence numbers.
type Numbering { previous: Tick? = none, highest: Tick }

fn Numbering.new(lines: [Line]) -> Numbering {
  numbers = lines.filter_map(line => if trusted_time(line) is none { none } else { line.sequence })
  Numbering { highest: numbers.max() else 0 }
}

// Numbers may start over at 0, but only after the log's highest, and only if that's like 255
// or 999.
fn Numbering.skips_to(edit self, next: Tick?) -> Bool {
  number = next else return false
  previous = replace(edit @previous, number) else return false
  is_round =
    previous.count_ones() == previous.bit_width() or "{previous}".bytes.all(digit => digit == '9')
  starts_over = number == 0 and previous == @highest and is_round
  number - 1 != previous and not starts_over
}

// Numbers the tasks and the processors in the order that they appear.
type Names {
  tasks_migrate: Bool,
  tasks: Map<Text, Size> = Map(),
  processors: Map<Text, Size> = Map(),
}

fn Names.event_of(edit self, line: Line) -> Event? {
  :event(verb) = line.kind else return none
  task = if @tasks_migrate or line.processor.is_empty() {
    line.task
  } else {
    "{line.task}@{line.processor}"
  }

  Event { task: id_of(edit @tasks, task), verb, processor: id_of(edit @processors, line.processor) }
}

fn id_of(edit ids: Map<Text, Size>, name: Str) -> Size {
  next = ids.size
  ids.get_or_insert(name, next)
}
