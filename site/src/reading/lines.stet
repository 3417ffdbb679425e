// Decides what each line of a log says. When in doubt it says that an event was lost, since that
// leaves a job out, where skipping the line would give the job wrong timings.
import ../rules/clock { Tick }
import ../rules/gaps { Sign }
import ../rules/pairing { Verb }
import ./log_format { LogFormat, Role }
import ./notation { unit_of }
import ./splitting { Field, split }

// An `ignored` line still tells the time. A `skipped` one has neither a time nor an event word.
// A `joined` one is an event's line that's damaged by having another run into it. A `named_twice`
// one has that role's name twice, so its marked fields may come from two lines. One with a
// `stray_word` would be ignored, but has an event's word or a loss's in an unmarked field.
pub type Kind =
  | event(Verb)
  | ready
  | ignored
  | skipped
  | loss_report
  | unknown_word
  | damaged(Role)
  | joined
  | named_twice(Role)
  | stray_word

pub data Line {
  kind: Kind = :skipped,
  time: Tick? = none,
  sequence: Tick? = none,
  task: Text = "",
  word: Text = "",
  processor: Text = "",
  field_count: Size = 0,
}

pub fn Kind.is_event(self) -> Bool { self is :event(_) | :ready }

pub fn Kind.sign_of_loss(self) -> Sign? {
  match self {
    :loss_report => :reported
    :unknown_word => :unknown_word
    :damaged(_) | :joined | :named_twice(_) | :stray_word => :damaged_line
    :event(_) | :ready | :ignored | :skipped => none
  }
}

// A line that has a time or a mapped word is an event or a loss, unless its word is to be ignored.
spec fn is_accounted_for(line: Line, format: LogFormat) -> Bool {
  meaning = format.words.get(line.word)
  match line.kind {
    :event(verb) => meaning?.verb == verb and line.time is not none
    :ready => meaning is some(:ready) and line.time is not none
    :ignored => meaning is some(:ignore) and line.time is not none
    :skipped => line.time is none and (line.word.is_empty() or meaning is none | some(:ignore))
    :loss_report | :unknown_word | :damaged(_) | :joined | :named_twice(_) | :stray_word => true
  }
}

// These say which lines are damaged whatever their marked fields hold, as README.md does.
pub spec fn must_be_damaged(text: Str, format: LogFormat) -> Bool {
  fields = split(text, format.separator)
  is_ignored = format.words.get(format.text_of(:event, fields)) is some(:ignore)
  not text.is_blank()
    and (repeats_a_name(fields, format) or (is_ignored and has_unmarked_word(fields, format)))
}

spec fn repeats_a_name(fields: [Field], format: LogFormat) -> Bool {
  has_word = any field in fields { is_event_or_loss(field.text, format) }
  has_name_twice = any at, field in fields {
    is_marked(at, fields, format)
      and field.name is not none
      and (any other in 0..fields.size { other != at and fields[other].name == field.name })
  }

  has_word and has_name_twice
}

spec fn has_unmarked_word(fields: [Field], format: LogFormat) -> Bool {
  any at, field in fields {
    is_event_or_loss(field.text, format) and not is_marked(at, fields, format)
  }
}

spec fn is_marked(at: Int, fields: [Field], format: LogFormat) -> Bool {
  any role: Role { format.position_of(role, fields) == at }
}

spec fn is_event_or_loss(word: Str, format: LogFormat) -> Bool {
  not word.is_empty()
    and format.words.get(word) is some(:ready | :start | :pause | :resume | :finish | :lost)
}

pub fn read_lines(log: Str, format: LogFormat) -> List<Line> {
  claim result.size == log.lines().size
  claim every line in result { is_accounted_for(line, format) }
  claim every at, text in log.lines() {
    if format.missing_roles().is_empty() and must_be_damaged(text, format) {
      result[at].kind.sign_of_loss() is not none
    }
  }

  if not format.missing_roles().is_empty() { return log.lines().map(_ => Line {}) }
  (phrases, unit) = (format.phrases(), usual_unit(log, format))
  texts = log.lines()
  var lines = texts.map(text => read_line(text, format, phrases, unit))
  usual = usual_field_count(lines)
  for at, text in texts {
    if not lines[at].kind.is_event() or lines[at].field_count <= usual { continue }
    if has_extra_event(text, usual, format) { lines[at].kind = :joined }
  }

  lines
}

const sampled_times = 300
const sampled_events = 300

// The commonest among the first events' lines, and the smaller on a tie. Ready lines don't count,
// or a sound one could change how another line is read, and so how the jobs are paired.
fn usual_field_count(lines: [Line]) -> Size {
  events = lines.filter_map(line => if line.kind is :event(_) { line.field_count } else { none })
  sample = events[..min(events.size, sampled_events)]
  sample.max_by(count => (sample.count(other => other == count), -count)) else 0
}

// Whether a field past the usual ones, other than a marked one, is an event's word.
fn has_extra_event(text: Str, usual: Size, format: LogFormat) -> Bool {
  fields = split(text, format.separator)
  for at in usual..fields.size {
    if format.words.get(fields[at].text)?.is_event() != true { continue }
    if not format.marks_position(at, fields) { return true }
  }

  false
}

// The unit that most of the log's first times have, which is often none at all.
fn usual_unit(log: Str, format: LogFormat) -> Text {
  var counts = Map<Text, Int>(), sampled = 0
  for text in log.lines() {
    time = format.text_of(:time, split(text, format.separator))
    if format.read_time(time) is none { continue }
    counts.get_or_insert(unit_of(time), 0) += 1
    sampled += 1
    if sampled == sampled_times { break }
  }

  counts.keys().max_by(unit => counts[unit]) else ""
}

fn read_line(text: Str, format: LogFormat, phrases: [Text], unit: Str) -> Line {
  claim is_accounted_for(result, format)
  claim if must_be_damaged(text, format) { result.kind.sign_of_loss() is not none }

  if text.is_blank() { return Line {} }
  fields = split(text, format.separator)
  time = format.text_of(:time, fields)
  var line = Line {
    time: if unit_of(time) == unit { format.read_time(time) } else { none },
    sequence: format.read_sequence(format.text_of(:sequence, fields)),
    task: format.text_of(:task, fields),
    word: format.text_of(:event, fields),
    processor: format.text_of(:processor, fields),
    field_count: fields.size,
  }

  line.kind = kind_of(line, format)

  // A line that has lost a field has its event word in the wrong place.
  if line.kind is :skipped or (line.kind is :ignored and line.word.is_empty()) {
    meanings = fields.filter_map(field => format.words.get(field.text))
    if meanings.has(:lost) {
      line.kind = :loss_report
    } else if meanings.any(meaning => meaning.is_event()) {
      line.kind = :damaged(if line.time is none { :time } else { :event })
    }
  }

  // A task may well be called overflow_isr.
  remarks = if line.kind.is_event() and format.position_of(:task, fields) is some(at) {
    task = fields[at]
    "{text[..task.start]} {text[task.start + task.text.size..]}".lower_ascii()
  } else {
    text.lower_ascii()
  }

  if phrases.any(phrase => remarks.contains(phrase)) { line.kind = :loss_report }
  if line.kind is not :loss_report and doubled_role(fields, format) is some(role) {
    line.kind = :named_twice(role)
  }

  if line.kind is :ignored and has_stray_word(fields, format) { line.kind = :stray_word }
  line
}

// A role whose name comes twice, in a line that has a word that matters.
fn doubled_role(fields: [Field], format: LogFormat) -> Role? {
  claim (result is not none) == repeats_a_name(fields, format)

  role = try Role.all.first_where(role => is_named_twice(role, fields, format))
  if fields.any(field => matters(field.text, format)) { role } else { none }
}

fn is_named_twice(role: Role, fields: [Field], format: LogFormat) -> Bool {
  at = format.position_of(role, fields) else return false
  name = fields[at].name else return false
  fields.count(field => field.name == name) > 1
}

fn has_stray_word(fields: [Field], format: LogFormat) -> Bool {
  claim result == has_unmarked_word(fields, format)

  for at, field in fields {
    if matters(field.text, format) and not format.marks_position(at, fields) { return true }
  }

  false
}

// Whether it's mapped to an event or a loss. An empty field is no word, even if that's mapped.
fn matters(word: Str, format: LogFormat) -> Bool {
  not word.is_empty() and format.words.get(word) is some(meaning) and meaning is not :ignore
}

fn kind_of(line: Line, format: LogFormat) -> Kind {
  meaning = format.words.get(line.word)
  if meaning is some(:lost) { return :loss_report }
  if meaning is some(:ready) {
    return :damaged(unreadable_role(line, format) else return :ready)
  }

  if meaning?.verb is some(verb) {
    return :damaged(unreadable_role(line, format) else return :event(verb))
  }

  if line.time is none { :skipped } else if meaning is none { :unknown_word } else { :ignored }
}

fn unreadable_role(line: Line, format: LogFormat) -> Role? {
  if line.time is none { return :time }
  if line.task.is_empty() { return :task }
  if format.marks.has(:processor) and line.processor.is_empty() { return :processor }
  if format.marks.has(:sequence) and line.sequence is none { return :sequence }
  none
}

// The words in the event field, in the order that they first appear, and how often each does.
pub fn count_words(lines: [Line], format: LogFormat) -> Map<Text, Int> {
  var counts = Map<Text, Int>()
  for line in lines {
    if line.kind is :skipped { continue }
    if line.kind is :unknown_word or format.words.has(line.word) {
      counts.get_or_insert(line.word, 0) += 1
    }
  }

  counts
}
