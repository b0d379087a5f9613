// Which part of its time a contact gets, if there's no room for all of it.
import ./change { Change, Slot }
import ./request { Request }
import ./station { Station }
import ./timeline { Id }

// Chooses the longest free stretch that the contract allows. A tie goes to the first of these
// antennas, and then to the earlier stretch.
pub fn choose_stretch(
  request: Request,
  schedule: Station,
  change: Change,
  antennas: [Id],
) -> Slot? {
  shortest = try request.contract_of(change.booked.customer).shortest_contact_seconds
  wanted = change.wanted_time()

  // A contact counts in the month in which it starts, so a later one would add to a shortfall.
  last_month = max(change.booked.time.start.month(), wanted.start.month())

  var best: Slot? = none
  for antenna in antennas {
    for time in schedule.free_stretches(antenna, wanted) {
      if time.seconds() < shortest or time.start.month() > last_month { continue }
      if best is some(longest) and time.seconds() <= longest.time.seconds() { continue }
      best = Slot { antenna, time }
    }
  }

  best
}
