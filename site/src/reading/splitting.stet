// Splits a line into fields, and finds the one that an engineer has marked.
import json { Json }
import ./time_shapes { is_inside_time, note_fragments }

pub table Separator | label: Str               | byte: u8? {
  punctuation       | "Spaces and punctuation" | none
  comma             | "Commas"                 | ','
  semicolon         | "Semicolons"             | ';'
  tab               | "Tabs"                   | '\t'
  bar               | "Bars"                   | '|'
  colon             | "Colons"                 | ':'
}

pub Separator is Json

// `start` is the field's offset in its line. It has a name if it's the value in name=value or in
// JSON's "name": value. A fragment may be just a part of a number, as 6 and 100 are in 6,100.
pub data Field { text: Str, start: Size, name: Str?, is_fragment: Bool = false }

pub fn Field.end(self) -> Int { @start + @text.size }

// How to find the same field in every line.
pub type Locator = position(Size) | named(Text)
pub Locator is Json

pub fn Locator.find(self, fields: [Field]) -> Size? {
  match self {
    :position(at) => if at < fields.size { at } else { none }
    :named(name) => fields.find_where(field => field.name == name)
  }
}

pub fn Locator.label(self) -> Text {
  match self {
    :position(at) => "field {at + 1}"
    :named(name) => "after “{name}”"
  }
}

const punctuation = ascii_set(" \t,;|=[]()\{}\"")

pub fn split(line: Str, separator: Separator) -> List<Field> {
  if separator.byte is some(byte) { split_at(line, byte) } else { split_words(line) }
}

// Splits at each `byte` that's outside quotes. An empty field keeps its position.
fn split_at(line: Str, byte: u8) -> List<Field> {
  var fields = List<Field>(), start = 0, is_quoted = false
  for at in 0..=line.size {
    if at == line.size or (line[at] == byte and not is_quoted) {
      fields.push(unpadded(line[start..at], start))
      start = at + 1
    } else if line[at] == '"' {
      is_quoted = not is_quoted
    }
  }

  fields
}

fn unpadded(cell: Str, offset: Size) -> Field {
  start = offset + cell.size - cell.trim_start().size
  if cell.trim().strip_prefix("\"")?.strip_suffix("\"") is some(text) {
    return Field { text, start: start + 1, name: none }
  }

  Field { text: cell.trim(), start, name: none }
}

fn split_words(line: Str) -> List<Field> {
  // Many logs have no names, and then there's no need to look for them around each word.
  has_names = line.has('=') or line.has('"')
  var fields = List<Field>(), next = next_word(line, 0)
  while next is some(word) {
    text = line[word.start..word.end]
    name = if has_names { name_before(line, fields, word.start) } else { none }
    fields.push(Field { text, start: word.start, name })
    following = next_word(line, word.after)
    if has_names and empty_value_of(word, line, following) is some(start) {
      fields.push(Field { text: "", start, name: text })
    }

    next = following
  }

  note_fragments(line, edit fields)
  fields
}

// Where a word's text starts and ends, and where the line goes on after any closing quote.
data Word { start: Size, end: Size, after: Size, is_quoted: Bool }

// A quote that's left open runs to the end of the line.
fn next_word(line: Str, from: Size) -> Word? {
  for at in from..line.size {
    if line[at] == '"' {
      end = at + 1 + line[at + 1..].cut('"').0.size
      return Word { start: at + 1, end, after: min(end + 1, line.size), is_quoted: true }
    }

    if not ends_word(line, at) {
      end = word_end(line, at)
      return Word { start: at, end, after: end, is_quoted: false }
    }
  }

  none
}

fn word_end(line: Str, start: Size) -> Size {
  var end = start + 1
  while end < line.size and not ends_word(line, end) { end += 1 }
  end
}

// A colon or a comma separates words, except in a time, or in a name such as Motor::step.
fn ends_word(line: Str, at: Size) -> Bool {
  match line[at] {
    ',' => not is_inside_time(line, at)
    ':' => not (line.get(at - 1) == ':' or line.get(at + 1) == ':' or is_inside_time(line, at))
    byte => punctuation.has(byte)
  }
}

// The field before is this one's name if an = or JSON's ": stands between them.
fn name_before(line: Str, earlier: [Field], start: Size) -> Str? {
  if earlier.is_empty() { return none }
  last = earlier[earlier.size - 1]
  link = line[last.end()..start]
  if link.has('=') or link.starts_with("\":") { last.text } else { none }
}

// If the word is a name that has no value, returns where the value would start. That's so for a
// `name=` that's followed by another or by nothing, and for JSON's "name": before a comma.
fn empty_value_of(word: Word, line: Str, following: Word?) -> Size? {
  if word.is_quoted and lacks_json_value(line, word.after) { return word.after + 1 }
  sign = try equals_after(line, word.after)
  has_value = following is some(value) and equals_after(line, value.after) is none
  if has_value { none } else { sign + 1 }
}

const padding = ascii_set(" \t")

// The = that makes a name of the word that ends at `at`. A => or a == that stands apart doesn't, so
// that task=nav => start keeps its task.
fn equals_after(line: Str, at: Size) -> Size? {
  sign = line.bytes.skip(at, padding)
  is_arrow = sign > at and line.get(sign + 1) is some('=' | '>')
  if line.get(sign) == '=' and not is_arrow { sign } else { none }
}

// As after "cpu" in {"cpu":,"task":"irq"}.
fn lacks_json_value(line: Str, at: Size) -> Bool {
  line.get(at) == ':' and line.get(line.bytes.skip(at + 1, padding)) == ','
}
