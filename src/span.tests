import ./fixtures/samples { at, between }

test "a time may have any offset, and is written in UTC" {
  span = json.decode<Span>(`{"start":"2027-01-08T01:00:00+01:00","end":"2027-01-08T00:10:00.0Z"}`)
  expect span == between(0, 600)
  expect json.encode(span) == `{"start":"2027-01-08T00:00:00Z","end":"2027-01-08T00:10:00Z"}`
}

test "every time reads back" (instant: Instant) {
  expect json.decode<Instant>(json.encode(instant)) == instant
}

test "a span is refused if it's empty, backward or not in whole seconds" {
  end = each("2027-01-08T00:00:00Z", "2027-01-07T00:00:00Z", "2027-01-08T00:10:00.5Z", "soon")
  expect json.try_decode<Span>(`{"start":"2027-01-08T00:00:00Z","end":"` + end + `"}`) is none
}

test "a fraction of a second is refused however small it is, unless it's zero" {
  zeros = "0".repeat(each(0..12))
  expect json.try_decode<Instant>("\"2027-01-08T00:01:00.{zeros}1Z\"") is none
  expect json.try_decode<Instant>("\"2027-01-08T01:01:00.{zeros}0+01:00\"") == at(60)
}

test "a shift is measured at the end that moved further" {
  expect between(0, 600).shift_to(between(10, 630)) == 30
  expect between(0, 600).shift_to(between(-40, 600)) == 40
  expect between(0, 600).shift_to(between(0, 1)) == 599
}

test "months are in UTC" {
  february = 24 * 86_400
  expect "{at(february - 1).month()} {at(february).month()}" == "2027-01 2027-02"
}

test "a month runs from its first second to its last, in any year" {
  (written, month) = each(
    ("0000-01-01T00:00:00Z", "0000-01"),
    ("1969-12-31T23:59:59Z", "1969-12"),
    ("2027-12-31T23:59:59Z", "2027-12"),
    ("2028-01-01T00:00:00Z", "2028-01"),
    ("2028-02-29T23:59:59Z", "2028-02"),
    ("2028-03-01T00:59:59+01:00", "2028-02"),
    ("9999-12-31T23:59:59Z", "9999-12"),
  )
  expect "{json.decode<Instant>(json.encode(written)).month()}" == month
}

test "a time is in the month that it's written with" (instant: Instant) {
  expect "{instant}".starts_with("{instant.month()}-")
}
