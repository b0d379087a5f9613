import ./fixtures/samples { antennas, between, reservation }

test "a contact goes on the first antenna that has room" {
  held = reservation("held", "other", "north", 0, 600)
  wanted = reservation("wanted", "polar", "north", 659, 900)
  var station = Station(antennas(), [held])
  expect station.place(wanted, ["north"]) is none
  expect station.place(wanted, ["north", "south", "west"]) == "south"
  expect station.timelines.map(line => line.contacts)
    == [[held], [Contact { ..wanted, antenna: "south" }], []]
}

test "releasing a contact leaves its neighbors" {
  contacts = [0, 1, 2].map(n => reservation("r{n}", "other", "north", n * 660, n * 660 + 600))
  var station = Station(antennas(), contacts)
  station.release(contacts[1])
  expect station.timelines[0].contacts == [contacts[0], contacts[2]]
}

test "a schedule that's already wrong is refused" {
  contacts = [
    reservation("b", "other", "north", 659, 900),
    reservation("a", "other", "north", 0, 600),
  ]
  expect Station(antennas(), contacts) fails :contacts_too_close("a", "b")
  expect Station([], contacts) fails :unknown_antenna("north")
  expect Station(antennas() + antennas(), []) fails :repeated_antenna("north")
}

test "each antenna has its own free stretches" {
  station = Station(antennas(), [reservation("held", "other", "north", 0, 600)])
  expect station.free_stretches("north", between(300, 900)) == [between(660, 900)]
  expect station.free_stretches("south", between(300, 900)) == [between(300, 900)]
}
