test "each problem names what's at fault" {
  (problem, message) = each(
    (Problem.repeated_antenna("a"), "antenna a is listed twice"),
    (Problem.repeated_customer("c"), "customer c has two contracts"),
    (Problem.repeated_contact("b"), "two bookings or reservations have the id b"),
    (Problem.repeated_pass("p"), "two passes have the id p"),
    (
      Problem.repeated_month("c", YearMonth { year: 2027, month: 1 }),
      "earlier time for c in 2027-01 is listed twice",
    ),
    (Problem.unknown_antenna("a"), "there's no antenna a"),
    (Problem.unknown_customer("c"), "customer c has no contract"),
    (
      Problem.bookings_overlap("b1", "b2"),
      "bookings b1 and b2 overlap, so they aren't separate passes",
    ),
    (Problem.passes_overlap("p1", "p2"), "passes p1 and p2 overlap"),
    (Problem.outside_whole_time("b"), "the whole_time of b doesn't contain its time"),
    (Problem.settled_too_large("b"), "the settled_seconds of b would be too large"),
  )
  expect "{problem}" == message
}
