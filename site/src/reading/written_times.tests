// Writes true times in the ways that logs do. Whatever is read of them has to be as far apart as
// they were.
import time
import ../testing/formats { plain_format }
import ./guessing { mark }
import ./lines { read_lines }
import ./log_format { LogFormat }
import ./notation { Notation }
import ./splitting { Separator, split }

const new_year = 1_798_761_600_000

type Style = ticks | one_unit | largest_unit | seconds | clock | clock_with_comma | dated

// `ms` counts from the new year. A time of day begins at noon, so that it doesn't wrap.
fn Style.write(self, ms: Int) -> Text {
  noon = time.format_ms(Moment.from_ms(new_year + 43_200_000 + ms))
  match self {
    :ticks => "{ms}"
    :one_unit => "{ms}ms"
    :largest_unit => if ms % 1000 == 0 { "{ms / 1000}s" } else { "{ms}ms" }
    :seconds => "{ms / 1000}.{(ms % 1000).zero_pad(3)}"
    :clock => noon[11..23]
    :clock_with_comma => noon[11..23].replace(".", ",")
    :dated => time.format_ms(Moment.from_ms(new_year + ms))
  }
}

test "the times that are read are as far apart as the true ones" (delays: [u16; 8]) {
  style = each(Style.all)
  var truths = List<Int>(), now = 0
  for delay in delays {
    scale = if style is :dated { 100_003 } else if delay % 2 == 0 { 1 } else { 25 }
    now += 1 + Int(delay) * scale
    if delay % 3 == 0 { now = now.ceil_div(1000) * 1000 }
    truths.push(now)
  }

  log = List
    .filled_by(truths.size, at => "[{style.write(truths[at])}] nav {["start", "finish"][at % 2]}")
    .join("\n")
  var format = plain_format()
  mark(edit format, :time, :position(0), log)
  var offsets = Set<Int>(), units = Set<Bool>()
  for at, line in read_lines(log, format) {
    if line.time is some(reading) {
      // A log in whole seconds has ticks of a second.
      is_in_seconds = style is :largest_unit and truths[at] % 1000 == 0
      offsets.add(truths[at] - reading * if is_in_seconds { 1000 } else { 1 })
      units.add(is_in_seconds)
    } else {
      expect style is :largest_unit and line.kind == :damaged(:unreadable(:time))
    }
  }

  expect offsets.size == 1 and units.size == 1
}

// Ways to write a time in several parts. `places` is how many decimal places it takes to read one,
// and is none if it can't be read.
table Form                 | places: Int? {
  zephyr                   | 6
  milliseconds_after_colon | 3
  milliseconds_after_comma | 3
  thousands                | none
  thousands_with_unit      | none
  thousands_with_decimals  | none
  days                     | none
  days_in_colons           | none
  tenths_after_colon       | none
  hundredths_after_colon   | none
  microseconds_after_colon | none
  five_parts               | none
  zephyr_with_nanoseconds  | none
  unpadded                 | none
}

data Uptime { days: u8, seconds: u32, micros: u32 }

fn Uptime.second(self) -> Int { @seconds % 360_000 }

fn Uptime.micro(self) -> Int { @micros % 1_000_000 }

fn Form.write(self, at: Uptime) -> Text {
  (hours, minutes, seconds) = (at.second() / 3600, at.second() / 60 % 60, at.second() % 60)
  clock = "{hours.zero_pad(2)}:{minutes.zero_pad(2)}:{seconds.zero_pad(2)}"
  (ms, us) = ((at.micro() / 1000).zero_pad(3), (at.micro() % 1000).zero_pad(3))
  grouped = (1000 + Int(at.seconds)).with_commas()
  match self {
    :zephyr => "{clock}.{ms},{us}"
    :milliseconds_after_colon => "{clock}:{ms}"
    :milliseconds_after_comma => "{clock},{ms}"
    :thousands => grouped
    :thousands_with_unit => "{grouped}us"
    :thousands_with_decimals => "{grouped}.{ms}"
    :days => "{at.days}:{clock}.{ms}"
    :days_in_colons => "{at.days}:{clock}:{ms}"
    :tenths_after_colon => "{clock}:{ms[..1]}"
    :hundredths_after_colon => "{clock}:{ms[..2]}"
    :microseconds_after_colon => "{clock}:{ms}{us}"
    :five_parts => "{clock}:{ms}:{us}"
    :zephyr_with_nanoseconds => "{clock}.{ms},{us},{at.days.zero_pad(3)}"
    :unpadded => "{at.days}:{hours}:{minutes}:{seconds}"
  }
}

// The ticks that were written, or none if the notation can't give them exactly.
fn Form.ticks(self, at: Uptime, notation: Notation) -> Int? {
  places = try @places
  if notation.places < places { return none }
  written = at.second() * 10.pow(places) + at.micro() / 10.pow(6 - places)
  written * 10.pow(notation.places - places)
}

// In each, TIME is the only number.
const layouts: List<(Separator, Text)> = [
  (:punctuation, "TIME nav start"),
  (:punctuation, "[TIME] <inf> nav: start"),
  (:punctuation, "nav start @TIME"),
  (:punctuation, "t=TIME,task=nav,what=start"),
  (:punctuation, "nav:TIME:start"),
  (:semicolon, "TIME;nav;start"),
  (:tab, "nav\tTIME\tstart"),
  (:bar, "nav | start | TIME"),
  (:comma, `"TIME",nav,start`),
  (:colon, `"TIME":nav:start`),
]

// The times that are read in a line, with each of its fields marked in turn.
fn readings(line: Str, separator: Separator, notation: Notation) -> List<Int> {
  var format = LogFormat { ..plain_format(), separator, notation }, found = List<Int>()
  for at in 0..split(line, separator).size {
    format.marks[:time] = :position(at)
    if read_lines(line, format)[0].time is some(reading) { found.push(reading) }
  }

  found
}

test "a time in several parts is read whole and exactly, or no part of it is" (
  at: Uptime,
  form: Form,
) {
  for (separator, layout) in layouts {
    line = layout.replace("TIME", form.write(at))
    for notation in Notation.all {
      expected: List<Int> = if form.ticks(at, notation) is some(ticks) { [ticks] } else { [] }
      expect (line, readings(line, separator, notation)) == (line, expected)
    }
  }
}

test "if it can be read, it's guessed to be in ticks of its last digit" (at: Uptime) {
  form = each(Form.all.filter(one => one.places is not none))
  var format = plain_format()
  mark(edit format, :time, :position(0), "{form.write(at)} nav start")
  expect format.notation.places == form.places
}
