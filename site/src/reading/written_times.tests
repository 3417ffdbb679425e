// Writes true times in the ways that logs do. Whatever is read of them has to be as far apart as
// they were.
import time
import ./formats { plain_format }
import ./guessing { mark }
import ./lines { read_lines }

const new_year = 1_798_761_600_000

type Style = ticks | one_unit | largest_unit | seconds | clock | clock_with_comma | dated

// `ms` counts from the new year. A time of day begins at noon, so that it doesn't wrap.
fn Style.write(self, ms: Int) -> Text {
  noon = time.format_ms(Moment.from_ms(new_year + 43_200_000 + ms))
  match self {
    :ticks => "{ms}"
    :one_unit => "{ms}ms"
    :largest_unit => if ms % 1000 == 0 { "{ms / 1000}s" } else { "{ms}ms" }
    :seconds => "{ms / 1000}.{(ms % 1000).zero_pad(3)}"
    :clock => noon[11..23]
    :clock_with_comma => noon[11..23].replace(".", ",")
    :dated => time.format_ms(Moment.from_ms(new_year + ms))
  }
}

test "the times that are read are as far apart as the true ones" (delays: [u16; 8]) {
  style = each(Style.all)
  var truths = List<Int>(), now = 0
  for delay in delays {
    scale = if style is :dated { 100_003 } else if delay % 2 == 0 { 1 } else { 25 }
    now += 1 + Int(delay) * scale
    if delay % 3 == 0 { now = now.ceil_div(1000) * 1000 }
    truths.push(now)
  }

  log = List
    .filled_by(truths.size, at => "[{style.write(truths[at])}] nav {["start", "finish"][at % 2]}")
    .join("\n")
  var format = plain_format()
  mark(edit format, :time, :position(0), log)
  var offsets = Set<Int>(), units = Set<Bool>()
  for at, line in read_lines(log, format) {
    if line.time is some(reading) {
      // A log in whole seconds has ticks of a second.
      is_in_seconds = style is :largest_unit and truths[at] % 1000 == 0
      offsets.add(truths[at] - reading * if is_in_seconds { 1000 } else { 1 })
      units.add(is_in_seconds)
    } else {
      expect style is :largest_unit and line.kind == :damaged(:time)
    }
  }

  expect offsets.size == 1 and units.size == 1
}
