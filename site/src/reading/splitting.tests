fn texts(line: Str, separator: Separator = :punctuation) -> List<Text> {
  split(line, separator).map(field => "{field.text}")
}

expect texts("[0x1F20] nav: START (prio 3)") == ["0x1F20", "nav", "START", "prio", "3"]
expect texts("12:30:05.250 -> Motor::step") == ["12:30:05.250", "->", "Motor::step"]
expect texts("12:30:05,250,nav,7,250") == ["12:30:05,250", "nav", "7", "250"]
expect texts("[00:00:01.234,100] 12:30:05:100:nav") == ["00:00:01.234,100", "12:30:05:100", "nav"]
expect texts("00:00:01.234,10 30:05:100") == ["00:00:01.234", "10", "30:05", "100"]
expect texts(`7 "main loop" größe "open`) == ["7", "main loop", "größe", "open"]
expect texts(`7; main loop ;;"a;b"`, separator: :semicolon) == ["7", "main loop", "", "a;b"]
expect texts("").is_empty()

test "a named field is found wherever it is in the line" {
  task = Locator.named("task")
  expect task.find(split("t=5 task=nav", :punctuation)) == 3
  expect task.find(split(`{"task": "nav", "t": 5}`, :punctuation)) == 1
  expect task.find(split("5 task nav", :punctuation)) is none
}

test "each field is where it says it is, and they don't overlap" (
  line: Text,
  separator: Separator,
) {
  var end = 0
  for field in split(line, separator) {
    expect field.start >= end
    end = field.start + field.text.size
    expect line[field.start..end] == field.text
  }
}

fn named_values(line: Str) -> Text {
  split(line, :punctuation).filter_map(field => "{try field.name}:{field.text}").join(" ")
}

test named_values {
  "a= b=1 c="           => "a: b:1 c:"
  `a="" b=1 c=""`       => "a: b:1 c:"
  "a=b=1 [c = ] d =\t"  => "a: b:1 c: d:"
  "a=   1 b = 2"        => "a:1 b:2"
  "task=nav => start"   => "task:nav nav:>"
  "cpu= ev=>"           => "cpu: ev:>"
  "=== ev=start ==="    => "ev:start"
  `task="nav": start`   => "task:nav nav:start"
  `{"a": ,"b":{"c":1}}` => "a: b:c c:1"
}

test "an empty value takes a position, as one in quotes does" {
  expect texts(each("a= b=1 nav c=", `a="" b=1 nav c=""`)) == ["a", "", "b", "1", "nav", "c", ""]
}
