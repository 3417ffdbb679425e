// The ways in which a log writes its times.
import json { Json }
import time
import ../rules/clock { Tick }
import ./time_shapes { cut_fraction }

// In the last three, a time is in seconds or hh:mm:ss, and a tick is its last decimal place.
pub table Notation | label: Str                  | places: Int {
  decimal          | "Decimal ticks"             | 0
  hex              | "Hexadecimal ticks"         | 0
  milliseconds     | "Seconds, in ticks of 1 ms" | 3
  microseconds     | "Seconds, in ticks of 1 µs" | 6
  nanoseconds      | "Seconds, in ticks of 1 ns" | 9
}

pub Notation is Json

const decoration = ascii_set("#@<>")
const unit_letters = ascii_set("mnust")

// Returns none for anything that isn't an exact number of ticks, since rounding would hide damage.
pub fn Notation.read(self, field: Str) -> Tick? {
  text = field.trim_chars(decoration).trim_end_chars(unit_letters)
  match self {
    :decimal => text.parse_digits(10)
    :hex => text.trim_prefix("0x").trim_prefix("0X").parse_digits(16)
    else => read_seconds(text, @places)
  }
}

// The letters after a number, such as "us". `read` leaves them out, so only numbers that have the
// same ones can be compared.
pub fn unit_of(field: Str) -> Str {
  text = field.trim_chars(decoration)
  text[text.trim_end_chars(unit_letters).size..]
}

// A time with a date, such as 2027-01-08T12:30:05Z, counts from the beginning of 1970.
fn read_seconds(text: Str, places: Int) -> Tick? {
  (date, some(time_of_day)) = text.cut('T') else return read_clock(text, places)
  days = if date.is_empty() { 0 } else { (try time.Date.parse(date)).day_number() }
  midnight = try (Int(days) * 86_400).checked_mul(10.pow(places))
  Tick.of(try midnight.checked_add(try read_clock(time_of_day, places)))
}

fn read_clock(text: Str, places: Int) -> Tick? {
  (whole, fraction) = try cut_fraction(text.trim_suffix("Z"))
  if fraction.size > places { return none }
  var seconds = 0
  for part in whole.split(':') {
    seconds = try (try seconds.checked_mul(60)).checked_add(try part.parse_digits(10))
  }

  "{seconds}{fraction.pad_end(places, fill: '0')}".parse_digits(10)
}
