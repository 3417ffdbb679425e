// Follows the lines' sequence numbers, to find where some were skipped.
import ../reading/lines { Line }
import ../rules/clock { Tick }

pub type Numbering { pub readonly previous: Tick? = none, pub readonly highest: Tick }

pub fn Numbering.new(lines: [Line]) -> Numbering {
  numbers = lines.filter_map(line => if line.trusted_time() is none { none } else { line.sequence })
  Numbering { highest: numbers.max() else 0 }
}

// Numbers may start over at 0, but only after the log's highest, and only if that's like 255
// or 999.
pub fn Numbering.skips_to(edit self, next: Tick?) -> Bool {
  number = next else return false
  previous = replace(edit @previous, number) else return false
  starts_over = number == 0 and previous == @highest and is_round(previous)
  number - 1 != previous and not starts_over
}

pub fn is_round(number: Tick) -> Bool {
  if number == 0 { return false }
  number.count_ones() == number.bit_width() or "{number}".bytes.all(digit => digit == '9')
}
