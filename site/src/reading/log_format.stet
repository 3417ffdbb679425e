// All that an engineer tells the page about one customer's way of writing a log.
import json { Json }
import ../rules/clock { Period, Rate, Silence, Tick }
import ../rules/deadlines { Deadlines }
import ../rules/pairing { Verb }
import ./notation { Notation }
import ./splitting { Field, Locator, Separator }
import ./time_shapes { whole_time }

pub table Role | label: Str  | is_required: Bool {
  time         | "Time"      | true
  task         | "Task"      | true
  event        | "Event"     | true
  processor    | "Processor" | false
  sequence     | "Sequence"  | false
}

pub Role is Json

pub table Meaning | label: Str         | verb: Verb? {
  ready           | "Ready"            | none
  start           | "Start"            | :start
  pause           | "Pause"            | :pause
  resume          | "Resume"           | :resume
  finish          | "Finish"           | :finish
  lost            | "Events were lost" | none
  ignore          | "Ignore"           | none
}

pub Meaning is Json

// A ready is an event too, but it has no verb, since the pairing takes nothing from it.
pub fn Meaning.is_event(self) -> Bool { self is :ready or @verb is not none }

pub data LogFormat {
  separator: Separator = :punctuation,
  marks: Map<Role, Locator> = Map(),
  words: Map<Text, Meaning> = Map(),
  // A line that has one of these, which are separated by commas, reports lost events.
  loss_phrases: Text = "lost, dropped, overflow",
  notation: Notation = :decimal,
  period: Period? = none,
  counts_down: Bool = false,
  // A longer step of the clock is a jump. Without this, so is one of half the period or more.
  longest_silence: Silence? = none,
  // Only the engineer sets this, since a wrong guess would go to the customer unnoticed.
  rate: Rate? = none,
  sequence_is_hex: Bool = false,
  // If this is false, the same name on two processors means two tasks.
  tasks_migrate: Bool = true,
  slack: Tick = 0,
  // Whether a resume may confirm the return from an interruption, or move an interrupted task.
  // A lost pause can then pass for either.
  resumes_unpaused: Bool = false,
  // These may be for tasks that the open log lacks.
  deadlines: Deadlines = Map(),
}

pub LogFormat is Json

// Leaves out the settings that only apply to jobs that are already paired.
pub fn LogFormat.for_conversion(self) -> LogFormat {
  LogFormat { ..self, rate: none, deadlines: Map() }
}

pub fn LogFormat.missing_roles(self) -> List<Role> {
  Role.all.filter(role => role.is_required and not @marks.has(role))
}

pub fn LogFormat.position_of(self, role: Role, fields: [Field]) -> Size? {
  @marks.get(role)?.find(fields)
}

pub fn LogFormat.marks_position(self, at: Size, fields: [Field]) -> Bool {
  Role.all.any(role => @position_of(role, fields) == at)
}

// These two return "" if the role isn't marked, or the line lacks its field.
pub fn LogFormat.text_of(self, role: Role, fields: [Field]) -> Text {
  fields[@position_of(role, fields) else return ""].text
}

pub fn LogFormat.time_text(self, fields: [Field]) -> Text {
  whole_time(fields[@position_of(:time, fields) else return ""])
}

pub fn LogFormat.phrases(self) -> List<Text> {
  @loss_phrases.split(',')
    .list()
    .map(phrase => phrase.trim().lower_ascii())
    .filter(phrase => not phrase.is_empty())
}

// Reads a time as if the counter went up. Returns none for one that the counter couldn't show.
pub fn LogFormat.read_time(self, field: Str) -> Tick? {
  claim if result is some(reading) and @period is some(turn) { reading < turn }

  value = try @notation.read(field)
  period = @period else return value
  if value >= period { return none }
  if @counts_down { period - 1 - value } else { value }
}

pub fn LogFormat.read_sequence(self, field: Str) -> Tick? {
  notation = if @sequence_is_hex { Notation.hex } else { Notation.decimal }
  notation.read(field)
}
