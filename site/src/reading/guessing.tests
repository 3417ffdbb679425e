import ../samples { Sample }
import ./log_format { Meaning }

// Where the time, the task, the event, the processor and the sequence number are.
fn marks(format: LogFormat) -> Text {
  Role.all.map(role => format.marks.get(role)?.label() else "-").join(", ")
}

test "a console log with a hexadecimal counter" {
  format = guess_format(Sample.motor.text)
  expect marks(format) == "field 1, field 2, field 3, -, -"
  expect format.notation == :hex and format.period == 65_536
  expect format.words.get("BLOCK") == :pause and format.words.size == 4
}

test "named fields, with a sequence number that isn't taken for the time" {
  format = guess_format(Sample.drone.text)
  expect marks(format) == "after “t”, after “task”, after “ev”, after “cpu”, after “seq”"
  expect format.period == 4_294_967_296
}

test "semicolons, with words that it doesn't know" {
  format = guess_format(Sample.pump.text)
  expect format.separator == :semicolon and format.words.is_empty() and format.period == 10_000
  expect marks(format) == "field 1, field 2, field 3, -, -"
}

test "JSON lines in seconds" {
  format = guess_format(
    `{"who":"a","at":1.00025,"what":"begin"}` + "\n" + `{"who":"b","at":1.0005,"what":"end"}`
  )
  expect marks(format) == "after “at”, after “who”, after “what”, -, -"
  expect format.notation == :microseconds and format.period is none
}

test "bare numbers, where one counts the lines" {
  format = guess_format("1 A0 7 start\n2 A9 3 start\n3 B4 3 end\n4 C0 7 end")
  expect marks(format) == "field 2, field 3, field 4, -, field 1"
  expect format.notation == :hex
}

test "neither a reset nor one damaged time is taken for a wrap" {
  expect period_of([960, 975, 990, 5, 20]) == 1000
  expect period_of([660, 675, 690, 5, 20]) is none
  expect period_of([10, 20, 9030, 40, 50]) is none
}

test "a field has one role at a time" {
  var format = guess_format(Sample.motor.text)
  mark(edit format, :processor, :position(1), Sample.motor.text)
  expect marks(format) == "field 1, -, field 3, field 2, -"
}

test "a name that differs from line to line doesn't locate a field" {
  log = "t=1 a=start\nt=2 b=start\nt=3 c=start"
  expect locator_for(1, "t", :punctuation, log) == :named("t")
  expect locator_for(3, "a", :punctuation, log) == :position(3)
}

test "any text gets a guess" (log: Text) { _ = guess_format(log) }

const headings =
  "t ts time tick ticks timestamp task thread name ev evt event cpu core processor seq sequence"

// Each has TASK for its first task.
const layouts = [
  "100 TASK start\n105 TASK finish\n110 nav start\n130 nav finish",
  "TASK;100;Anfang\nnav;105;Anfang\nnav;110;Ende\nTASK;130;Ende",
  "[0x3A00] TASK: AN\n[0x3A10] TASK: AUS\n[0x3B00] nav: AN\n[0x3B10] nav: AUS",
  "FFAB TASK start\nFFB0 TASK finish\nFFC1 nav start\nFFD2 nav finish",
  "12:30:05.100 TASK start\n12:30:05.200 TASK finish\n12:30:06.000 nav start",
  "#1 <100> TASK start\n#2 <105> TASK finish\n#3 <110> nav start\n#4 <130> nav finish",
  "t=100 TASK start\nt=105 TASK finish\nt=110 nav start\nt=130 nav finish",
  "100 cpu0 TASK start\n105 cpu1 nav start\n110 cpu0 TASK finish\n130 cpu1 imu finish",
  "90 TASK start\n85 TASK finish\n70 nav start\n60 nav finish",
  "tick task event\n100 TASK start\n105 TASK finish\n110 nav start\n130 nav finish",
  "booting up now\n100 7 start TASK\n105 7 finish TASK\n110 7 start nav\n130 7 finish nav",
]

test "a first task that's called like a heading is guessed as any other would be" {
  (layout, task) = (each(layouts), each(headings.words().list()))
  usual = guess_format(layout.replace("TASK", "logger"))
  expect guess_format(layout.replace("TASK", each(task, task.upper_ascii()[..]))) == usual
}

test "a heading marks its columns, even if some of it would read as a number" {
  (more, cell) = each(("", ""), (" a0", " 7"), (" cnt", " 7"), (" wait", " 7"), ("", " 7"))
  log = "core task tick event{more}\n0 1 100 go{cell}\n0 2 100 go{cell}\n1 1 100 go{cell}"
  expect marks(guess_format(log)) == "field 3, field 2, field 4, field 1, -"
}

test "a first value such as core0 is a processor, unless that would leave no task" {
  name = each("cpu0", "CPU1", "core0", "core1")
  expect marks(guess_format("100 {name} nav start\n105 dsp imu start\n110 dsp imu finish"))
    == "field 1, field 3, field 4, field 2, -"
  expect marks(guess_format("100 {name} start\n105 {name} finish\n110 nav start"))
    == "field 1, field 2, field 3, -, -"
}

// The first eight only say whose event it is. Any other may change what the last part means.
const parts = "task job thread isr irq ev evt event not no un wait dma sleep lock subtask os"

test "a word in parts is only mapped if the one before its last says whose event it is" {
  (at, joiner) = (each(0..parts.words().list().size), each("_", "-", "."))
  (last, meaning) = each(
    ("ready", Meaning.ready),
    ("begin", Meaning.start),
    ("wait", Meaning.pause),
    ("wake", Meaning.resume),
    ("done", Meaning.finish),
  )
  lower = "{each("", "os_", "task_")}{parts.words().list()[at]}{joiner}{last}"
  word = each(lower, lower.upper_ascii())
  format = guess_format("10 nav {word}\n20 irq {word}\n30 nav {word}")
  expect format.words.get(word) == if at < 8 { some(meaning) } else { none }
}

test "words that aren't mapped can still show which field has the events" {
  format = guess_format("10 OS_START nav\n20 OS_END nav\n30 OS_START irq\n40 OS_END irq")
  expect marks(format) == "field 1, field 3, field 2, -, -" and format.words.is_empty()
}

test "a format keeps a word that wouldn't be guessed, even when its field is marked again" {
  log = "10 nav OS_START\n20 nav OS_END"
  var format = guess_format(log)
  format.words["OS_START"] = :start
  separate_by(edit format, :punctuation, log)
  expect format.words.get("OS_START") == :start
}
