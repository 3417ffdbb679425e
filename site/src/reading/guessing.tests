import ../samples { Sample }

// Where the time, the task, the event, the processor and the sequence number are.
fn marks(format: LogFormat) -> Text {
  Role.all.map(role => format.marks.get(role)?.label() else "-").join(", ")
}

test "a console log with a hexadecimal counter" {
  format = guess_format(Sample.motor.text)
  expect marks(format) == "field 1, field 2, field 3, -, -"
  expect format.notation == :hex and format.period == 65_536
  expect format.words.get("BLOCK") == :pause and format.words.size == 4
}

test "named fields, with a sequence number that isn't taken for the time" {
  format = guess_format(Sample.drone.text)
  expect marks(format) == "after “t”, after “task”, after “ev”, after “cpu”, after “seq”"
  expect format.period == 4_294_967_296
}

test "semicolons, with words that it doesn't know" {
  format = guess_format(Sample.pump.text)
  expect format.separator == :semicolon and format.words.is_empty() and format.period == 10_000
  expect marks(format) == "field 1, field 2, field 3, -, -"
}

test "JSON lines in seconds" {
  format = guess_format(
    `{"who":"a","at":1.00025,"what":"begin"}` + "\n" + `{"who":"b","at":1.0005,"what":"end"}`
  )
  expect marks(format) == "after “at”, after “who”, after “what”, -, -"
  expect format.notation == :microseconds and format.period is none
}

test "bare numbers, where one counts the lines" {
  format = guess_format("1 A0 7 start\n2 A9 3 start\n3 B4 3 end\n4 C0 7 end")
  expect marks(format) == "field 2, field 3, field 4, -, field 1"
  expect format.notation == :hex
}

test "neither a reset nor one damaged time is taken for a wrap" {
  expect period_of([960, 975, 990, 5, 20]) == 1000
  expect period_of([660, 675, 690, 5, 20]) is none
  expect period_of([10, 20, 9030, 40, 50]) is none
}

test "a field has one role at a time" {
  var format = guess_format(Sample.motor.text)
  mark(edit format, :processor, :position(1), Sample.motor.text)
  expect marks(format) == "field 1, -, field 3, field 2, -"
}

test "a name that differs from line to line doesn't locate a field" {
  log = "t=1 a=start\nt=2 b=start\nt=3 c=start"
  expect locator_for(1, "t", :punctuation, log) == :named("t")
  expect locator_for(3, "a", :punctuation, log) == :position(3)
}

test "any text gets a guess" (log: Text) { _ = guess_format(log) }
