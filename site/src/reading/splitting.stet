// Splits a line into fields, and finds the one that an engineer has marked.
import json { Json }

pub table Separator | label: Str               | byte: u8? {
  punctuation       | "Spaces and punctuation" | none
  comma             | "Commas"                 | ','
  semicolon         | "Semicolons"             | ';'
  tab               | "Tabs"                   | '\t'
  bar               | "Bars"                   | '|'
  colon             | "Colons"                 | ':'
}

pub Separator is Json

// `start` is the field's offset in its line. It has a name if it's the value in name=value or in
// JSON's "name": value.
pub data Field { text: Str, start: Size, name: Str? }

// How to find the same field in every line.
pub type Locator = position(Size) | named(Text)
pub Locator is Json

pub fn Locator.find(self, fields: [Field]) -> Size? {
  match self {
    :position(at) => if at < fields.size { at } else { none }
    :named(name) => fields.find_where(field => field.name == name)
  }
}

pub fn Locator.label(self) -> Text {
  match self {
    :position(at) => "field {at + 1}"
    :named(name) => "after “{name}”"
  }
}

const punctuation = ascii_set(" \t,;|=[]()\{}\"")

pub fn split(line: Str, separator: Separator) -> List<Field> {
  if separator.byte is some(byte) { split_at(line, byte) } else { split_words(line) }
}

// Splits at each `byte` that's outside quotes. An empty field keeps its position.
fn split_at(line: Str, byte: u8) -> List<Field> {
  var fields = List<Field>(), start = 0, is_quoted = false
  for at in 0..=line.size {
    if at == line.size or (line[at] == byte and not is_quoted) {
      fields.push(unpadded(line[start..at], start))
      start = at + 1
    } else if line[at] == '"' {
      is_quoted = not is_quoted
    }
  }

  fields
}

fn unpadded(cell: Str, offset: Size) -> Field {
  start = offset + cell.size - cell.trim_start().size
  if cell.trim().strip_prefix("\"")?.strip_suffix("\"") is some(text) {
    return Field { text, start: start + 1, name: none }
  }

  Field { text: cell.trim(), start, name: none }
}

fn split_words(line: Str) -> List<Field> {
  var fields = List<Field>(), at = 0
  while at < line.size {
    is_quoted = line[at] == '"'
    if not is_quoted and ends_word(line, at) {
      at += 1
      continue
    }

    start = if is_quoted { at + 1 } else { at }
    end = if is_quoted { start + line[start..].cut('"').0.size } else { word_end(line, start) }
    fields.push(Field {
      text: line[start..end],
      start,
      name: name_before(line, fields.last(), start),
    })

    at = if is_quoted { end + 1 } else { end }
  }

  fields
}

fn word_end(line: Str, start: Size) -> Size {
  var end = start
  while end < line.size and not ends_word(line, end) { end += 1 }
  end
}

// A colon separates words, except in a time such as 12:30:05 or a name such as Motor::step.
fn ends_word(line: Str, at: Size) -> Bool {
  if line[at] == ',' { return not is_decimal_comma(line, at) }
  if line[at] != ':' { return punctuation.has(line[at]) }
  is_doubled = line.get(at - 1) == ':' or line.get(at + 1) == ':'
  has_two_digits_after =
    is_digit_at(line, at + 1) and is_digit_at(line, at + 2) and not is_digit_at(line, at + 3)
  not (is_doubled or (is_digit_at(line, at - 1) and has_two_digits_after))
}

// As in 12:30:05,250.
fn is_decimal_comma(line: Str, at: Size) -> Bool {
  line.get(at - 3) == ':' and [-4, -2, -1, 1, 2, 3].all(offset => is_digit_at(line, at + offset))
}

fn is_digit_at(line: Str, at: Int) -> Bool { line.get(at)?.is_digit() else false }

fn name_before(line: Str, previous: Field?, start: Size) -> Str? {
  word = try previous
  after_word = word.start + word.text.size
  link = line[after_word..start]
  if link.has('=') or link.starts_with("\":") { line[word.start..after_word] } else { none }
}
