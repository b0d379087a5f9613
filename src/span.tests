import ./samples { at, between }

test "a time may have any offset, and is written in UTC" {
  span = json.decode<Span>(`{"start":"2027-01-08T01:00:00+01:00","end":"2027-01-08T00:10:00.0Z"}`)
  expect span == between(0, 600)
  expect json.encode(span) == `{"start":"2027-01-08T00:00:00Z","end":"2027-01-08T00:10:00Z"}`
}

test "every time reads back" (instant: Instant) {
  expect json.decode<Instant>(json.encode(instant)) == instant
}

test "a span is refused if it's empty, backward or not in whole seconds" {
  end = each("2027-01-08T00:00:00Z", "2027-01-07T00:00:00Z", "2027-01-08T00:10:00.5Z", "soon")
  expect json.try_decode<Span>(`{"start":"2027-01-08T00:00:00Z","end":"` + end + `"}`) is none
}

test "a shift is measured at the end that moved further" {
  expect between(0, 600).shift_to(between(10, 630)) == 30
  expect between(0, 600).shift_to(between(-40, 600)) == 40
  expect between(0, 600).shift_to(between(0, 1)) == 599
}

test "months are in UTC" {
  february = 24 * 86_400
  expect "{at(february - 1).month()} {at(february).month()}" == "2027-01 2027-02"
}
