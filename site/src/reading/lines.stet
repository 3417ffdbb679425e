// Decides what each line of a log says. When in doubt it says that an event was lost, since that
// leaves a job out, where skipping the line would give the job wrong timings.
import ../rules/clock { Tick }
import ../rules/gaps { Sign }
import ../rules/pairing { Verb }
import ./log_format { LogFormat, Meaning, Role }
import ./notation { unit_of }
import ./splitting { Field, split }

// An `ignored` line still tells the time. A `skipped` one has neither a time nor an event word.
pub type Kind =
  | event(Verb)
  | ready
  | ignored
  | skipped
  | loss_report
  | unknown_word
  | damaged(Damage)

pub type Damage =
  // The line has an event's word, but this role's field is missing or can't be read.
  | unreadable(Role)
  // It has this role's name twice, so its marked fields may come from two lines.
  | named_twice(Role)
  // It's an event's line that another has run into.
  | second_event
  // It would be ignored, but has an event's word or a loss's in an unmarked field.
  | stray_word

pub data Line {
  kind: Kind = :skipped,
  time: Tick? = none,
  sequence: Tick? = none,
  task: Text = "",
  word: Text = "",
  processor: Text = "",
  field_count: Size = 0,
}

// The time that the clock may be unwrapped by. A loss's line has none, even if its time was read.
pub fn Line.trusted_time(self) -> Tick? {
  if @kind is :event(_) | :ready | :ignored { @time } else { none }
}

pub fn Kind.is_event(self) -> Bool { self is :event(_) | :ready }

pub fn Kind.sign_of_loss(self) -> Sign? {
  match self {
    :loss_report => :reported
    :unknown_word => :unknown_word
    :damaged(_) => :damaged_line
    :event(_) | :ready | :ignored | :skipped => none
  }
}

// A line that has a time or a mapped word is an event or a loss, unless its word is to be ignored.
spec fn is_accounted_for(line: Line, format: LogFormat) -> Bool {
  meaning = format.words.get(line.word)
  match line.kind {
    :event(verb) => meaning?.verb == verb and line.time is not none
    :ready => meaning is some(:ready) and line.time is not none
    :ignored => meaning is some(:ignore) and line.time is not none
    :skipped => line.time is none and (line.word.is_empty() or meaning is none | some(:ignore))
    :loss_report | :unknown_word | :damaged(_) => true
  }
}

// These say which lines are damaged whatever their marked fields hold, as README.md does.
pub spec fn must_be_damaged(text: Str, format: LogFormat) -> Bool {
  fields = split(text, format.separator)
  not text.is_blank() and has_damage(format.text_of(:event, fields), fields, format)
}

spec fn has_damage(word: Str, fields: [Field], format: LogFormat) -> Bool {
  is_ignored = format.words.get(word) is some(:ignore)
  repeats_a_name(fields, format) or (is_ignored and has_unmarked_word(fields, format))
}

spec fn repeats_a_name(fields: [Field], format: LogFormat) -> Bool {
  has_word = any field in fields { is_event_or_loss(field.text, format) }
  has_name_twice = any at, field in fields {
    is_marked(at, fields, format)
      and field.name is not none
      and (any other in 0..fields.size { other != at and fields[other].name == field.name })
  }

  has_word and has_name_twice
}

spec fn has_unmarked_word(fields: [Field], format: LogFormat) -> Bool {
  any at, field in fields {
    is_event_or_loss(field.text, format) and not is_marked(at, fields, format)
  }
}

spec fn is_marked(at: Int, fields: [Field], format: LogFormat) -> Bool {
  any role: Role { format.position_of(role, fields) == at }
}

spec fn is_event_or_loss(word: Str, format: LogFormat) -> Bool {
  not word.is_empty()
    and format.words.get(word) is some(:ready | :start | :pause | :resume | :finish | :lost)
}

pub fn read_lines(log: Str, format: LogFormat) -> List<Line> {
  claim result.size == log.lines().size
  claim every line in result { is_accounted_for(line, format) }
  claim every at, text in log.lines() {
    if format.missing_roles().is_empty() and must_be_damaged(text, format) {
      result[at].kind.sign_of_loss() is not none
    }
  }

  if not format.missing_roles().is_empty() { return log.lines().map(_ => Line {}) }
  texts = log.lines()
  var habits = Habits { phrases: format.phrases(), unit: usual_unit(texts, format) }
  sample = read_sample(texts, format, habits)
  habits.field_count = usual_field_count(sample)

  // Only an event's line is judged by that number. The sample's others are kept, which saves
  // reading a log twice when it has few events.
  List.filled_by(texts.size, at => {
    if sample.get(at) is some(line) and not line.kind.is_event() { return line }
    read_line(texts[at], format, habits)
  })
}

// What each line is compared with: the loss phrases, and the log's usual unit and number of fields.
// That number is none until a sample has been read.
data Habits { phrases: List<Text>, unit: Text, field_count: Size? = none }

const sampled_times = 300
const sampled_events = 300

// The unit that most of the log's first times have, which is often none at all.
fn usual_unit(texts: [Str], format: LogFormat) -> Text {
  var counts = Map<Text, Int>(), sampled = 0
  for text in texts {
    time = format.time_text(split(text, format.separator))
    if format.read_time(time) is none { continue }
    counts.get_or_insert(unit_of(time), 0) += 1
    sampled += 1
    if sampled == sampled_times { break }
  }

  counts.keys().max_by(unit => counts[unit]) else ""
}

// Reads the log's first lines, until it has enough events to tell how many fields are usual.
fn read_sample(texts: [Str], format: LogFormat, habits: Habits) -> List<Line> {
  claim result.size <= texts.size
  claim every at, line in result {
    is_accounted_for(line, format)
      and if must_be_damaged(texts[at], format) { line.kind.sign_of_loss() is not none }
  }

  // Until a word is mapped to start, pause, resume or finish, the search would find none.
  if format.words.all((_, meaning) => meaning.verb is none) { return [] }
  var lines = List<Line>(), events = 0
  for text in texts {
    line = read_line(text, format, habits)
    if line.kind is :event(_) { events += 1 }
    lines.push(line)
    if events == sampled_events { break }
  }

  lines
}

// The commonest among the events' lines, and the smaller on a tie. Ready lines don't count, or a
// sound one could change how another line is read, and so how the jobs are paired.
fn usual_field_count(sample: [Line]) -> Size {
  counts = sample.filter_map(line => if line.kind is :event(_) { line.field_count } else { none })
  counts.max_by(count => (counts.count(other => other == count), -count)) else 0
}

fn read_line(text: Str, format: LogFormat, habits: Habits) -> Line {
  claim is_accounted_for(result, format)
  claim if must_be_damaged(text, format) { result.kind.sign_of_loss() is not none }

  if text.is_blank() { return Line {} }
  fields = split(text, format.separator)
  time = format.time_text(fields)
  var line = Line {
    time: if unit_of(time) == habits.unit { format.read_time(time) } else { none },
    sequence: format.read_sequence(format.text_of(:sequence, fields)),
    task: format.text_of(:task, fields),
    word: format.text_of(:event, fields),
    processor: format.text_of(:processor, fields),
    field_count: fields.size,
  }

  line.kind = kind_of(line, text, fields, format, habits)
  line
}

// These are all of the rules, and the first one that fits wins.
fn kind_of(line: Line, text: Str, fields: [Field], format: LogFormat, habits: Habits) -> Kind {
  claim is_accounted_for(Line { ..line, kind: result }, format)
  claim if has_damage(line.word, fields, format) { result.sign_of_loss() is not none }

  meaning = format.words.get(line.word)
  has_event = meaning?.is_event() == true
  unreadable = if has_event { unreadable_role(line, format) } else { none }

  // A line that has lost a field has its word in the wrong place. So if it has no time, or no word
  // where that's ignored, a mapped word in any field shows that it was cut.
  has_no_word = line.word.is_empty() and meaning is some(:ignore)
  may_be_cut = not has_event and (line.time is none or has_no_word)
  is_cut = may_be_cut and has_word(fields, format, _ => true)

  // An event's task may well be called overflow_isr, so no loss phrase is looked for there.
  task = if has_event and unreadable is none { format.position_of(:task, fields) } else { none }

  if meaning is some(:lost) { return :loss_report }
  if is_cut and has_word(fields, format, word => word.meaning is :lost) { return :loss_report }
  if has_phrase(text, habits.phrases, task.map(at => fields[at])) { return :loss_report }
  if role_named_twice(fields, format) is some(role) { return :damaged(:named_twice(role)) }

  if has_event {
    if unreadable is some(role) { return :damaged(:unreadable(role)) }
    if has_second_event(fields, format, habits) { return :damaged(:second_event) }
    return if meaning?.verb is some(verb) { :event(verb) } else { :ready }
  }

  if is_cut {
    return :damaged(:unreadable(if line.time is none { :time } else { :event }))
  }

  if line.time is none { return :skipped }
  if meaning is none { return :unknown_word }
  if has_stray_word(fields, format) { return :damaged(:stray_word) }
  :ignored
}

fn unreadable_role(line: Line, format: LogFormat) -> Role? {
  if line.time is none { return :time }
  if line.task.is_empty() { return :task }
  if format.marks.has(:processor) and line.processor.is_empty() { return :processor }
  if format.marks.has(:sequence) and line.sequence is none { return :sequence }
  none
}

// Whether the line has one of the phrases, other than in that field.
fn has_phrase(text: Str, phrases: [Text], except: Field?) -> Bool {
  remarks = if except is some(field) {
    "{text[..field.start]} {text[field.start + field.text.size..]}".lower_ascii()
  } else {
    text.lower_ascii()
  }

  phrases.any(phrase => remarks.contains(phrase))
}

// A name that comes twice only counts in a line that has an event's word or a loss's.
fn role_named_twice(fields: [Field], format: LogFormat) -> Role? {
  claim (result is not none) == repeats_a_name(fields, format)

  role = try Role.all.first_where(role => is_named_twice(role, fields, format))
  if has_word(fields, format, word => not word.is_empty) { role } else { none }
}

fn is_named_twice(role: Role, fields: [Field], format: LogFormat) -> Bool {
  at = format.position_of(role, fields) else return false
  name = fields[at].name else return false
  fields.count(field => field.name == name) > 1
}

fn has_second_event(fields: [Field], format: LogFormat, habits: Habits) -> Bool {
  usual = habits.field_count else return false
  fields.size > usual and has_word(fields, format, word => {
    word.at >= usual and word.meaning.is_event() and not format.marks_position(word.at, fields)
  })
}

fn has_stray_word(fields: [Field], format: LogFormat) -> Bool {
  claim result == has_unmarked_word(fields, format)

  has_word(fields, format, word => not word.is_empty and not format.marks_position(word.at, fields))
}

// A field that's mapped to an event or a loss. It may be empty, since "no word" can be mapped too.
data Word { at: Size, meaning: Meaning, is_empty: Bool }

// The one search of a line's fields for mapped words.
fn has_word(fields: [Field], format: LogFormat, fits: fn(Word) -> Bool) -> Bool {
  claim result
    == any at in 0..fields.size { word_at(at, fields, format) is some(word) and fits(word) }

  for at in 0..fields.size {
    if word_at(at, fields, format) is some(word) and fits(word) { return true }
  }

  false
}

fn word_at(at: Size, fields: [Field], format: LogFormat) -> Word? {
  meaning = try format.words.get(fields[at].text)
  if meaning is :ignore { none } else { Word { at, meaning, is_empty: fields[at].text.is_empty() } }
}

// The words in the event field, in the order that they first appear, and how often each does.
pub fn count_words(lines: [Line], format: LogFormat) -> Map<Text, Int> {
  var counts = Map<Text, Int>()
  for line in lines {
    if line.kind is :skipped { continue }
    if line.kind is :unknown_word or format.words.has(line.word) {
      counts.get_or_insert(line.word, 0) += 1
    }
  }

  counts
}
