// Who may be displaced to make room for a revised pass.
import ./promises/fairness { must_give_way }
import ./promises/room { is_held, obstructs }
import ./request { Request }
import ./span { Span, seconds_between }
import ./station { Station }
import ./timeline { Contact, Id }

// The contacts that have to leave an antenna.
pub data Clearance { antenna: Id, contacts: List<Contact> }

// A contact that has begun is protected under every contract.
pub fn may_displace(request: Request, contact: Contact) -> Bool {
  claim if succeeds { result == must_give_way(request, contact) }

  holder = request.contract_of(contact.customer)
  holder.priority < request.contract_of(request.revision.customer).priority
    and seconds_between(request.revision.received_at, contact.time.start)
      > holder.protection_seconds
}

// Chooses which of these antennas to clear: the one whose most important contact has the lowest
// priority, then the one with the fewest seconds in the way, and then the first.
pub fn choose_clearance(
  request: Request,
  schedule: Station,
  time: Span,
  antennas: [Id],
) -> Clearance? {
  proved require schedule.has_antennas(request.antennas)

  claim if succeeds and result is none {
    every antenna in antennas { is_held(request, schedule, antenna, time) }
  }

  claim if succeeds and result is some(chosen) { antennas.has(chosen.antenna) }
  claim if succeeds and result is some(chosen) {
    every contact in chosen.contacts {
      must_give_way(request, contact) and obstructs(request.antennas, contact, chosen.antenna, time)
    }
  }

  claim if succeeds and result is some(chosen) {
    every contact: Contact {
      chosen.contacts.count_of(contact) <= schedule.count_of(contact)
    }
  }

  var best: Clearance? = none, least_harm = (0, 0)
  for at, antenna in antennas {
    invariant if best is none {
      every tried in antennas[..at] { is_held(request, schedule, tried, time) }
    }

    contacts = schedule.in_the_way(antenna, time)
    if not contacts.all(contact => may_displace(request, contact)) { continue }

    top_priority = contacts.map(contact => request.contract_of(contact.customer).priority).max()
      else panic("an antenna is only cleared if none is free")
    harm = (top_priority, contacts.sum(contact => contact.time.seconds()))
    if best is none or harm < least_harm {
      best = Clearance { antenna, contacts: copy contacts }
      least_harm = harm
    }
  }

  best
}
