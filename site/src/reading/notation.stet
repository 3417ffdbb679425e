// The ways in which a log writes its times.
import json { Json }
import ../rules/clock { Tick }

// In the last three, a time is in seconds or hh:mm:ss, and a tick is its last decimal place.
pub table Notation | label: Str                  | places: Int {
  decimal          | "Decimal ticks"             | 0
  hex              | "Hexadecimal ticks"         | 0
  milliseconds     | "Seconds, in ticks of 1 ms" | 3
  microseconds     | "Seconds, in ticks of 1 µs" | 6
  nanoseconds      | "Seconds, in ticks of 1 ns" | 9
}

pub Notation is Json

const decoration = ascii_set("#@<>")
const unit_letters = ascii_set("mnust")

// Returns none for anything that isn't an exact number of ticks, since rounding would hide damage.
pub fn Notation.read(self, field: Str) -> Tick? {
  text = field.trim_chars(decoration).trim_end_chars(unit_letters)
  match self {
    :decimal => text.parse_digits(10)
    :hex => text.trim_prefix("0x").trim_prefix("0X").parse_digits(16)
    else => read_seconds(text, @places)
  }
}

// The date in 2027-01-08T12:30:05Z is dropped, which leaves a counter that wraps each day.
fn read_seconds(text: Str, places: Int) -> Tick? {
  (whole, decimals) = (text.cut('T').1 else text).trim_suffix("Z").cut('.')
  fraction = decimals else ""
  if fraction.size > places { return none }
  var seconds = 0
  for part in whole.split(':') {
    seconds = try (try seconds.checked_mul(60)).checked_add(try part.parse_digits(10))
  }

  "{seconds}{fraction.pad_end(places, fill: '0')}".parse_digits(10)
}
