// Which part of its time a contact gets, if there's no room for all of it.
import ./change { Change, Slot }
import ./promises { contains }
import ./promises/fairness { may_shorten_to }
import ./promises/room { is_busy }
import ./request { Request }
import ./span { Span, months_are_in_order }
import ./station { Station }
import ./timeline { Id }

// Chooses the longest free stretch that the contract allows. A tie goes to the first of these
// antennas, and then to the earlier stretch.
pub fn choose_stretch(
  request: Request,
  schedule: Station,
  change: Change,
  antennas: [Id],
) -> Slot? {
  proved require schedule.has_antennas(request.antennas)

  claim if succeeds and result is some(slot) {
    antennas.has(slot.antenna) and may_shorten_to(request, change, slot.time)
  }

  claim if succeeds and result is none {
    every antenna in antennas {
      every part: Span {
        if may_shorten_to(request, change, part) {
          is_busy(request.antennas, schedule, antenna, part)
        }
      }
    }
  }

  shortest = try request.contract_of(change.booked.customer).shortest_contact_seconds
  wanted = change.wanted_time()

  // A contact counts in the month in which it starts, so a later one would add to a shortfall.
  last_month = max(change.booked.time.start.month(), wanted.start.month())

  var best: Slot? = none
  for at, antenna in antennas {
    invariant if best is none {
      every tried in antennas[..at] {
        every part: Span {
          if may_shorten_to(request, change, part) {
            is_busy(request.antennas, schedule, tried, part)
          }
        }
      }
    }

    stretches = schedule.free_stretches(antenna, wanted)

    // If a part of a stretch would do, so would all of it.
    prove every stretch in stretches {
      every part: Span {
        if contains(stretch, part) and may_shorten_to(request, change, part) {
          may_shorten_to(request, change, stretch)
        }
      }
    } by {
      // The stretch starts no later, and so in no later month.
      months_are_in_order(stretch.start, part.start)
    }

    spec before = best
    for index, time in stretches {
      invariant if best is none {
        before is none
          and every tried in stretches[..index] { not may_shorten_to(request, change, tried) }
      }

      if time.seconds() < shortest or time.start.month() > last_month { continue }
      if best is some(longest) and time.seconds() <= longest.time.seconds() { continue }
      best = Slot { antenna, time }
    }
  }

  best
}
