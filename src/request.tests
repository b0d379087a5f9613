import ./fixtures/samples { at, between, reservation, revising, terms }

test "the lists may be in any order, and passes may touch" {
  request = revising([6000, 0], [600, 0])
  request.validate()
  expect request.revision.contacts_in_order().map(contact => contact.id) == ["b0", "b6000"]
  expect request.revision.passes_in_order().map(pass => pass.id) == ["p0", "p600"]
}

test "one satellite's passes can't overlap" {
  expect revising([599, 0], []).validate() fails :bookings_overlap("b0", "b599")
  expect revising([], [599, 6000, 0]).validate() fails :passes_overlap("p0", "p599")
}

test "a whole time has to contain its contact's time, and may overlap anything" {
  var request = revising([0, 660], [], [reservation("r", "low", "north", 1320, 1920)])
  request.revision.bookings[0].whole_time = each(between(0, 600), between(-1, 9000))
  request.reservations[0].whole_time = each(between(1320, 1920), between(0, 9000))
  request.validate()

  request.revision.bookings[0].whole_time = each(between(1, 600), between(0, 599))
  expect request.validate() fails :outside_whole_time("b0")

  request.revision.bookings[0].whole_time = none
  request.reservations[0].whole_time = each(between(1321, 9000), between(0, 1919))
  expect request.validate() fails :outside_whole_time("r")
}

test "an id can't be used twice" {
  expect revising([], [0, 0]).validate() fails :repeated_pass("p0")
  expect revising([0], [], [reservation("b0", "low", "west", 0, 9)])
    .validate() fails :repeated_contact("b0")

  var request = revising([], [])
  request.contracts.push(terms("low"))
  expect request.validate() fails :repeated_customer("low")
}

test "every customer needs a contract, and its antennas have to exist" {
  expect revising([], [], [reservation("r", "nobody", "west", 0, 9)])
    .validate() fails :unknown_customer("nobody")
  expect Request { ..revising([], []), contracts: [] }.validate() fails :unknown_customer("polar")

  var request = revising([], [])
  request.contracts[1].antennas = ["east"]
  expect request.validate() fails :unknown_antenna("east")
}

test "a revision's window is 45 minutes, and earlier time is nothing, unless they're given" {
  request = json.decode_strict<Request>("""
    \{"antennas": [], "contracts": [], "reservations": [],
     "revision": \{"customer": "c", "received_at": "2027-01-08T00:00:00Z",
                   "bookings": [], "passes": []}}
    """)
  expect request.earlier.is_empty()
  expect request.revision == Revision {
    customer: "c",
    received_at: at(0),
    bookings: [],
    passes: [],
    pairing_window_seconds: 45 * 60,
  }

  row = json.decode_strict<EarlierTime>(`{"customer": "c", "month": "2027-01"}`)
  expect row.paid_seconds == 0 and row.waived_seconds == 0
}

test "the reservations can't be left out" {
  fields = json.encode(revising([], []))
  expect json.try_decode<Request>(fields) is not none
  expect json.try_decode<Request>(fields.replace(`"reservations"`, `"other"`)) is none
}
