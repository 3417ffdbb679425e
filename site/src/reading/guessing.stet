// Makes a first guess at a log's format, for the engineer to check and correct.
import ../rules/clock { Period, Tick }
import ./log_format { LogFormat, Role }
import ./notation { Notation }
import ./splitting { Field, Locator, Separator, split }
import ./time_shapes { is_long_time }
import ./vocabulary { guess_meaning, looks_like_event }

const sampled_lines = 300
const sampled_fields = 40

// One field's values in the sampled lines. Its `hint` is its name, or else its heading if it has
// one.
data Column { locator: Locator, hint: Text, values: List<Text> }

pub fn guess_format(log: Str) -> LogFormat {
  lines = sample_of(log)
  delimiters = [Separator.tab, Separator.semicolon, Separator.comma, Separator.bar]
  separator =
    delimiters.first_where(delimiter => mostly(lines, line => is_delimited(line, delimiter)))
  var format = LogFormat {}
  separate_by(edit format, separator else :punctuation, log)
  format
}

// Fields move when the separator changes, so this marks them all afresh.
pub fn separate_by(edit format: LogFormat, separator: Separator, log: Str) {
  format.separator = separator
  format.marks.clear()
  var columns = columns_of(sample_of(log), separator)
  for role in [Role.processor, Role.sequence, Role.time, Role.event, Role.task] {
    locator = likeliest(role, columns)?.locator else continue
    mark(edit format, role, locator, log)
    columns.retain(column => column.locator != locator)
  }
}

// Gives a field its role, in place of any other, and guesses how its values are written.
pub fn mark(edit format: LogFormat, role: Role, locator: Locator, log: Str) {
  format.marks.retain((_, other) => other != locator)
  format.marks[role] = locator
  match role {
    :time => {
      values = log.lines().map(line => format.time_text(split(line, format.separator)))
      notation = notation_of(values)
      format.notation = notation
      format.period = period_of(values.filter_map(value => notation.read(value)))
    }
    :sequence => format.sequence_is_hex = notation_of(values_of(role, format, log)) is :hex
    :event => for word in Set.of(values_of(role, format, log)) {
      if not format.words.has(word) and guess_meaning(word) is some(meaning) {
        format.words[word] = meaning
      }
    }
    :task | :processor => {}
  }
}

// A field is found by its name if most lines have that name, and otherwise by its position.
pub fn locator_for(at: Size, name: Text?, separator: Separator, log: Str) -> Locator {
  named = Locator.named(name else return :position(at))
  is_common = mostly(sample_of(log), line => named.find(split(line, separator)) is not none)
  if is_common { named } else { :position(at) }
}

fn sample_of(log: Str) -> List<Str> {
  var lines = log.lines().filter(line => not line.is_blank())
  lines.truncate(sampled_lines)
  lines
}

fn values_of(role: Role, format: LogFormat, log: Str) -> List<Text> {
  log.lines().map(line => format.text_of(role, split(line, format.separator)))
}

fn mostly<T>(items: [T], holds: fn(T) -> Bool) -> Bool {
  items.count(item => holds(item)) * 2 > items.size
}

fn is_delimited(line: Str, delimiter: Separator) -> Bool {
  split(line, delimiter).size >= 3 and not line.has('=') and not line.has('{')
}

fn columns_of(lines: [Str], separator: Separator) -> List<Column> {
  var named = Map<Text, List<Text>>(), placed = Map<Size, List<Text>>(), headed = Set<Size>()
  rows = lines.map(line => split(line, separator)).filter(fields => fields.size >= 3)
  for fields in rows {
    for at, field in fields[..min(fields.size, sampled_fields)] {
      if field.name is some(name) {
        named.get_or_insert(name, []).push(field.text)
      } else if fields.get(at + 1)?.name is none {
        if not placed.has(at) and is_heading(fields) { headed.add(at) }
        placed.get_or_insert(at, []).push(field.text)
      }
    }
  }

  columns = placed.map((at, values) => Column {
    locator: :position(at),
    hint: if headed.has(at) { values[0].lower_ascii() } else { "" },
    values,
  })
    + named.map((name, values) => Column {
      locator: :named(name),
      hint: name.lower_ascii(),
      values,
    })

  columns.filter(column => column.values.size * 2 > rows.size)
}

// A task may well be called tick, so a line is only taken for a heading if it has no number in it.
// Headings such as a0 and cnt read as hexadecimal, so those only count beside an event's word.
fn is_heading(fields: [Field]) -> Bool {
  has_event = fields.any(field => looks_like_event(field.text))
  not fields.any(field => {
    is_number = Notation.all.any(notation => notation.read(field.text) is not none)
    is_number and (has_event or field.text[0] is not 'a'..='z' | 'A'..='Z')
  })
}

table role_hinted(hint: Str) -> Role? {
  "t" or "ts" or "time" or "tick" or "ticks" or "timestamp" => :time
  "task" or "thread" or "name" => :task
  "ev" or "evt" or "event"     => :event
  "cpu" or "core" or "cpu0" or "core0" or "cpu1" or "core1" or "processor" => :processor
  "seq" or "sequence"          => :sequence
  else                         => none
}

fn likeliest(role: Role, columns: [Column]) -> Column? {
  if columns.first_where(column => role_hinted(column.hint) == role) is some(hinted) {
    return hinted
  }

  rising = columns.filter(column => column.rises())
  match role {
    // The time, the task and the event need a column each.
    :processor => columns.first_where(column => columns.size > 3 and column.begins_as_processors())
    // If only one column rises, it's the time.
    :sequence => rising.first_where(column => rising.size > 1 and column.counts_lines())
    :time => rising.max_by(column => column.variety())
    // If no word is known, the event more often comes after the task than before it.
    :event => columns.reversed().max_by(column => (column.known_words(), column.is_wordy()))
    :task => columns.max_by(column => (column.is_wordy(), column.variety()))
  }
}

fn Column.variety(self) -> Int { Set.of(@values).size }

fn Column.known_words(self) -> Int { @values.count(value => looks_like_event(value)) }

fn Column.begins_as_processors(self) -> Bool {
  @locator is :position(_) and @values[0].lower_ascii() is "cpu0" | "core0" | "cpu1" | "core1"
}

fn Column.is_wordy(self) -> Bool {
  @variety() > 1 and mostly(@values, value => value.to_float() is none)
}

// It asks for digits, since tasks called a, b and c would rise too, in hexadecimal.
fn Column.rises(self) -> Bool {
  has_digits = mostly(@values, value => value.bytes.any(byte => byte.is_digit()))
  if not has_digits or @variety() <= 1 { return false }

  // Long times may be unreadable, but a sequence number mustn't be guessed in their place.
  @mostly_steps(step => step >= 0) or mostly(@values, value => is_long_time(value))
}

fn Column.counts_lines(self) -> Bool { @mostly_steps(step => step == 1) }

// Whether most values are numbers, and most of those differ from the one before by such a step.
fn Column.mostly_steps(self, holds: fn(Int) -> Bool) -> Bool {
  notation = notation_of(@values)
  numbers = @values.filter_map(value => notation.read(value))
  var count = 0
  for at in 1..numbers.size {
    if holds(numbers[at] - numbers[at - 1]) { count += 1 }
  }

  numbers.size * 2 > @values.size and count * 2 >= numbers.size
}

// The first notation that reads nearly as many values as any does, so that one damaged digit
// doesn't turn a decimal log into a hexadecimal one.
fn notation_of(values: [Text]) -> Notation {
  sample = values[..min(values.size, sampled_lines)]
  counts = Notation.all.map(notation => sample.count(value => notation.read(value) is not none))
  best = counts.max() else 0
  Notation.all[
    counts.find_where(count => count * 10 >= best * 9) else panic("the best is among them")
  ]
}

// The lowest round number above all the readings, if wrapping there makes some fall an ordinary
// step. Otherwise the fall may be a reset, and it's safer to leave it as a gap.
fn period_of(readings: [Tick]) -> Period? {
  period = try round_above(try readings.max())
  steps = List.filled_by(readings.size - 1, at => readings[at + 1] - readings[at]).sorted()
  deepest_fall = try steps.first()

  // The very longest step may be to a damaged reading.
  long_step = try steps.get(steps.size - 2)
  if deepest_fall < 0 and (period + deepest_fall) / 4 <= long_step { period } else { none }
}

fn round_above(highest: Tick) -> Period? {
  days = [86_400, 86_400_000, 86_400_000_000, 86_400_000_000_000]
  powers = List.filled_by(63, bits => 2.pow(bits)) + List.filled_by(19, digits => 10.pow(digits))
  Period.of(try (powers + days).filter(round => round > highest).min())
}
