// Why the claims about pairing outlast the moves.
part of reconciliation

// The bookings keep their passes, and the changes after them are to other customers' reservations.
proof fn pairs_still_hold(request: Request, paired: [Change], all: [Change]) {
  require names_passes_in_order(request, paired), misses_no_free_shift(request, paired)
  require paired.size <= all.size
  require every index, change in all {
    if index < paired.size {
      change.booked == paired[index].booked and change.pass == paired[index].pass
    } else {
      change.pass is none and change.booked.customer != request.revision.customer
    }
  }

  claim names_passes_in_order(request, all) and misses_no_free_shift(request, all)
}
