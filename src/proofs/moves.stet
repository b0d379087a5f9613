// Why a reservation that found no antenna needn't look again.
part of moves

proof fn no_room_appears(request: Request, before: Station, after: Station) {
  require every contact: Contact { after.count_of(contact) >= before.count_of(contact) }

  claim every contact: Contact {
    if has_nowhere_to_go(request, before, contact) { has_nowhere_to_go(request, after, contact) }
  }
}
