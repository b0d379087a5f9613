// Why `pair` misses no free shift. Its table has as many as `most_free`, and no pairing has more,
// even one whose bookings with no whole time are out of order. So there can't be one more to add.
part of pairing

spec data Sky { booked: [Contact], revised: [Span], tolerance: Int, now: Instant }

spec fn Sky.is_free(self, booking: Int, pass: Int) -> Bool {
  0 <= booking < @booked.size
    and 0 <= pass < @revised.size
    and is_free_pair(@booked[booking], @revised[pass], @tolerance, @now)
}

spec fn are_apart(spans: [Span]) -> Bool {
  every later in 0..spans.size {
    every earlier in 0..later { spans[earlier].end <= spans[later].start }
  }
}

proof fn all_in_order(spans: [Span]) {
  require every index in 1..spans.size { spans[index - 1].end <= spans[index].start }

  claim are_apart(spans)
}

// The most free shifts that the first few bookings can have, in order, with the first few passes.
spec fn most_free(sky: Sky, bookings: Int, passes: Int) -> Int {
  decreases bookings + passes
  claim result >= 0

  if bookings <= 0 or passes <= 0 { return 0 }
  max(
    max(most_free(sky, bookings - 1, passes), most_free(sky, bookings, passes - 1)),
    most_free(sky, bookings - 1, passes - 1) + Int(sky.is_free(bookings - 1, passes - 1)),
  )
}

spec fn free_pairs_to(links: [Link], last: Size?) -> Int {
  if last is some(index) and index < links.size { links[index].free_pairs } else { 0 }
}

// The chain that ends at `last` uses only the first few bookings and passes.
spec fn ends_before(links: [Link], last: Size?, bookings: Int, passes: Int) -> Bool {
  if last is some(index) {
    index < links.size and links[index].booking < bookings and links[index].pass < passes
  }
}

spec fn is_within(chain: Chain, links: [Link], bookings: Int, passes: Int) -> Bool {
  ends_before(links, chain.last, bookings, passes)
    and chain.free_pairs == free_pairs_to(links, chain.last)
}

spec fn are_linked(sky: Sky, links: [Link]) -> Bool {
  every link in links {
    link.booking < sky.booked.size
      and link.pass < sky.revised.size
      and not is_out_of_reach(sky.booked[link.booking].time, sky.revised[link.pass], sky.now)
      and ends_before(links, link.previous, link.booking, link.pass)
      and link.free_pairs
        == free_pairs_to(links, link.previous) + Int(sky.is_free(link.booking, link.pass))
  }
}

spec fn is_rising(best: [Chain]) -> Bool {
  every n in 1..best.size { best[n - 1].free_pairs <= best[n].free_pairs }
}

// The table's last chain stands for all the passes that it hasn't reached yet.
spec fn free_with(best: [Chain], passes: Int) -> Int {
  best.get(min(passes, best.size - 1))?.free_pairs else 0
}

// free[booking] is its pass if that's a free shift, and otherwise -1.
spec fn lists_free_pairs(sky: Sky, partners: [Size?], free: [Int]) -> Bool {
  free.size == partners.size and every booking, partner in partners {
    free[booking] == if partner is some(pass) and sky.is_free(booking, pass) { pass } else { -1 }
  }
}

// These are free shifts to the first few passes, in any order, and no pass is used twice.
spec fn are_free_pairs(sky: Sky, free: [Int], passes: Int) -> Bool {
  every booking, pass in free {
    if pass >= 0 {
      pass < passes
        and sky.is_free(booking, pass)
        and every other in 0..booking { free[other] != pass }
    }
  }
}

spec fn is_tangled(sky: Sky, free: [Int], booking: Int, pass: Int) -> Bool {
  sky.is_free(booking, pass) and any other, partner in free {
    sky.is_free(other, partner)
      and are_tangled(
        sky.booked[booking],
        sky.revised[pass],
        sky.booked[other],
        sky.revised[partner],
      )
  }
}

// Only bookings with no whole time have their passes out of order.
spec fn is_untangled(sky: Sky, free: [Int]) -> Bool {
  free.size <= sky.booked.size and every later, pass in free {
    every earlier in 0..later {
      if 0 <= pass < free[earlier] {
        sky.booked[earlier].whole_time is none and sky.booked[later].whole_time is none
      }
    }
  }
}

proof fn no_pairing_has_more(sky: Sky, free: [Int], passes: Int) {
  decreases free.size + passes
  require are_apart(sky.booked.map(contact => contact.time)),
    are_apart(sky.revised),
    passes >= 0,
    are_free_pairs(sky, free, passes),
    is_untangled(sky, free)

  claim free.count(pass => pass >= 0) <= most_free(sky, free.size, passes)

  if free.last() is some(last) and passes > 0 {
    others = free[..free.size - 1]
    if last < 0 {
      no_pairing_has_more(sky, others, passes)
    } else if last == passes - 1 {
      no_pairing_has_more(sky, others, passes - 1)
    } else if others.find(passes - 1) is some(rival) {
      // Two free shifts that cross are still free if they trade passes.
      prove sky.is_free(rival, last) and sky.is_free(free.size - 1, passes - 1)
      no_pairing_has_more(sky, others.with_item_at(rival, last), passes - 1)
    } else {
      no_pairing_has_more(sky, free, passes - 1)
    }
  }
}

proof fn none_is_missed(sky: Sky, free: [Int]) {
  require are_apart(sky.booked.map(contact => contact.time)),
    are_apart(sky.revised),
    free.size == sky.booked.size
  require are_free_pairs(sky, free, sky.revised.size), is_untangled(sky, free)
  require free.count(pass => pass >= 0) >= most_free(sky, sky.booked.size, sky.revised.size)

  claim every booking in 0..sky.booked.size {
    every pass in 0..sky.revised.size {
      if sky.is_free(booking, pass) {
        free[booking] >= 0 or free.has(pass) or is_tangled(sky, free, booking, pass)
      }
    }
  } by {
    if free[booking] < 0 and not free.has(pass) and not is_tangled(sky, free, booking, pass) {
      no_pairing_has_more(sky, free.with_item_at(booking, pass), sky.revised.size)
    }
  }
}
