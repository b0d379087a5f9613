import ./fixtures/samples { between }

fn contact(id: Id, start: Int, end: Int) -> Contact {
  Contact { id, customer: "polar", antenna: "north", time: between(start, end) }
}

fn two_contacts() -> Timeline {
  var timeline = Timeline(Antenna { id: "north", turnaround_seconds: 60 })
  expect timeline.book(contact("late", 1000, 1500))
  expect timeline.book(contact("early", 0, 500))
  timeline
}

test "a contact needs exactly the turnaround on each side" {
  var timeline = two_contacts()
  expect not timeline.book(contact("new", 559, 940))
  expect not timeline.book(contact("new", 560, 941))
  expect timeline.book(contact("new", 560, 940))
  expect timeline.contacts.map(booked => booked.id) == ["early", "new", "late"]
}

test "clearing removes just what's in the way" {
  var timeline = two_contacts()
  expect timeline.in_the_way(between(559, 941)).size == 2
  expect timeline.clear(between(560, 940)).is_empty()
  expect timeline.clear(between(560, 941)) == [contact("late", 1000, 1500)]
  expect timeline.contacts == [contact("early", 0, 500)]
}

test "a free stretch leaves a turnaround on each side" {
  timeline = two_contacts()
  expect timeline.free_stretches(between(-100, 1600))
    == [between(-100, -60), between(560, 940), between(1560, 1600)]
  expect timeline.free_stretches(between(-60, 1560)) == [between(560, 940)]
  expect timeline.free_stretches(between(600, 700)) == [between(600, 700)]
  expect timeline.free_stretches(between(940, 1560)).is_empty()
}

test "a turnaround that's longer than the calendar leaves nothing free" {
  var timeline = Timeline(Antenna { id: "north", turnaround_seconds: 315_569_519_999 })
  expect timeline.book(contact("only", 0, 500))
  expect timeline.free_stretches(between(-9000, 9000)).is_empty()
}
