expect Notation.decimal.read("0120") == 120
expect Notation.decimal.read("<120us>") == 120
expect Notation.hex.read("0x1f") == 31
expect Notation.hex.read("0120") == 288
expect Notation.milliseconds.read("01:02:03.5") == 3_723_500
expect Notation.milliseconds.read("01:02:03,500") == 3_723_500
expect Notation.milliseconds.read("2027-01-08T00:01:00.250Z") == 1_799_366_460_250
expect Notation.microseconds.read("12") == 12_000_000
expect Notation.nanoseconds.read("1799395200.123456789") == 1_799_395_200_123_456_789

test "what isn't an exact number of ticks is refused" {
  expect Notation.decimal.read(each("", "-4", "1f", "1.5", "12?4", "99999999999999999999")) is none
  expect Notation.milliseconds.read(each("", "1.2345", "1.-2", "1::2", "9223372036854775807"))
    is none
}

test "so is a date that doesn't exist or can't be counted, and a comma that may mark thousands" {
  field =
    each("2027-02-30T00:00:00", "12.5T3", "1969-12-31T23:59:59", "9999-01-01T00:00:00", "1,500")
  expect Notation.nanoseconds.read(field) is none
}
