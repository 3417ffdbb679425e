// The shapes of a time that has several parts. Such a time has to be read whole or not at all,
// since a part of it would give wrong timings and no other sign. So these have to agree:
//
// - `is_inside_time` keeps a time of a known shape in one field.
// - `cut_fraction` takes that field apart to be read, and refuses any other shape.
// - `note_fragments` finds the pieces of a time that was split, and `whole_time` refuses them.
// - `is_long_time` lets the guess find the times' field, even if they're refused.
//
// To add a shape, give it a row in `Shape` and a case in `cut_fraction`. time_shapes.tests checks
// that each row's example is kept whole, guessed to be the time, and read exactly.
import ./splitting { Field }

// A mark is inside a time if it follows `before`, in which 0 stands for any digit, and has so many
// digits after it.
table Shape     | example: Str       | before: Str | mark: u8 | digits: Int | may_have_more: Bool {
  clock         | "12:30:05"         | "0"         | ':'      | 2           | false
  third_colon   | "12:30:05:250"     | "0:00:00"   | ':'      | 3           | false
  decimal_comma | "12:30:05,250"     | "0:00"      | ','      | 3           | true
  zephyr        | "00:00:01.234,100" | "0:00.000"  | ','      | 3           | false
}

pub fn is_inside_time(line: Str, at: Size) -> Bool {
  // Every shape has a digit just before its mark, and most marks in a log have none.
  if at == 0 or not line[at - 1].is_digit() { return false }
  (mark, digits) = (line[at], digits_after(line, at))
  for shape in Shape.all {
    if mark != shape.mark or digits < shape.digits { continue }
    if (digits == shape.digits or shape.may_have_more) and follows(line, at, shape.before) {
      return true
    }
  }

  false
}

// Returns the whole seconds, in at most three parts, and the digits of their fraction.
pub fn cut_fraction(text: Str) -> (Str, Text)? {
  colons = text.count(":")
  if colons >= 3 {
    // Only 12:30:05:100 is plain. In any other, the first part may be days, or the last hundredths.
    (whole, last) = text.cut_last(':')
    return if colons == 3 and last?.size == 3 { (whole, "{try last}") } else { none }
  }

  // In a plain number, a comma may as well mark the thousands.
  point: u8 = if colons > 0 and not text.has('.') { ',' } else { '.' }
  (whole, decimals) = text.cut(point)
  fraction = decimals else ""
  is_zephyr = colons > 0 and fraction.size == 7 and fraction[3] == ','
  (whole, if is_zephyr { fraction.replace_first(",", "") } else { "{fraction}" })
}

// Digits in thousands, or in four or more parts between colons, may be one number or several.
pub fn note_fragments(line: Str, edit fields: List<Field>) {
  // The first of the fields that colons tie to this one.
  var first = 0
  for at in 0..fields.size {
    end = fields[at].end()
    tie = tie_after(line, fields[at])
    if tie == ',' and digits_after(line, end) == 3 and not follows(line, end, "0000") {
      for edit field in fields[at..=at + 1] { field.is_fragment = true }
    }

    if tie == ':' { continue }
    if first < at and line[fields[first].start..end].count(":") >= 3 {
      for edit field in fields[first..=at] { field.is_fragment = true }
    }

    first = at + 1
  }
}

// A time may have a T, as in T12:30:05.
const name_letters = ascii_set_where(byte => byte is 'a'..='z' | 'A'..='Z' and byte != 'T')

// The comma or the colon that stands between this field's digits and more of them, unless the field
// is a name such as cpu0.
fn tie_after(line: Str, field: Field) -> u8? {
  end = field.end()
  if end >= line.size or line[end] is not ',' | ':' { return none }
  if not follows(line, end, "0") or digits_after(line, end) == 0 { return none }
  if field.text.bytes.find_in(name_letters) is none { line[end] } else { none }
}

// A fragment can have any other role, but there's no time to read in it.
pub fn whole_time(field: Field) -> Str {
  if field.is_fragment { "" } else { field.text }
}

// Whether it's four or more numbers between colons.
pub fn is_long_time(text: Str) -> Bool {
  text.count(":") >= 3 and text.split(':').list().all(part => part.to_float() is not none)
}

const digit = ascii_set("0123456789")

fn digits_after(line: Str, at: Size) -> Int { line.bytes.skip(at + 1, digit) - (at + 1) }

// Whether the text just before `at` has this pattern, in which 0 stands for any digit.
fn follows(line: Str, at: Size, pattern: Str) -> Bool {
  if at < pattern.size { return false }
  for offset, wanted in pattern.bytes {
    byte = line[at - pattern.size + offset]
    if (if byte.is_digit() { '0' } else { byte }) != wanted { return false }
  }

  true
}
