import ./guessing { guess_format }
import ./lines { read_lines }
import ./splitting { split }

// What each shape's example stands for. A new shape needs a row here too.
table microseconds_in(shape: Shape) -> Int {
  :clock                         => 45_005_000_000
  :third_colon or :decimal_comma => 45_005_250_000
  :zephyr                        => 1_234_100
}

test "each shape is kept in one field, guessed to be the time, and read exactly" {
  shape = each(Shape.all)
  later = "2{shape.example[1..]}"
  log = "#1 {shape.example} nav start\n#2 {later} nav finish"
  expect split(log.lines()[0], :punctuation)[1].text == shape.example
  format = guess_format(log)
  expect format.marks[:time] == :position(1)
  ticks = microseconds_in(shape) / 10.pow(6 - format.notation.places)
  expect read_lines(log, format)[0].time == ticks
}

fn fragments(line: Str) -> Text {
  split(line, :punctuation).filter(field => field.is_fragment).map(field => field.text).join(" ")
}

test fragments {
  "7 6,100 nav 12,345,678,9"      => "6 100 12 345 678"
  "6,10 6,1000 1234,567 6, 100"   => ""
  "cpu0,100 cpu0:1:2:3"           => ""
  "12:30:05,250,nav,7,250"        => "7 250"
  "1:2:3 12:30:05:1000 nav"       => "12:30:05 1000"
  "2027-01-08T12:30:05:1 T6,100"  => "2027-01-08T12:30:05 1 T6 100"
  "00:00:01.234,100 12:30:05:100" => ""
}
