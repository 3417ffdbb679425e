fn texts(line: Str, separator: Separator = :punctuation) -> List<Text> {
  split(line, separator).map(field => "{field.text}")
}

expect texts("[0x1F20] nav: START (prio 3)") == ["0x1F20", "nav", "START", "prio", "3"]
expect texts("12:30:05.250 -> Motor::step") == ["12:30:05.250", "->", "Motor::step"]
expect texts("12:30:05,250,nav,7,250") == ["12:30:05,250", "nav", "7", "250"]
expect texts(`7 "main loop" größe "open`) == ["7", "main loop", "größe", "open"]
expect texts(`7; main loop ;;"a;b"`, separator: :semicolon) == ["7", "main loop", "", "a;b"]
expect texts("").is_empty()

test "a named field is found wherever it is in the line" {
  task = Locator.named("task")
  expect task.find(split("t=5 task=nav", :punctuation)) == 3
  expect task.find(split(`{"task": "nav", "t": 5}`, :punctuation)) == 1
  expect task.find(split("5 task nav", :punctuation)) is none
}

test "each field is where it says it is, and they don't overlap" (
  line: Text,
  separator: Separator,
) {
  var end = 0
  for field in split(line, separator) {
    expect field.start >= end
    end = field.start + field.text.size
    expect line[field.start..end] == field.text
  }
}
