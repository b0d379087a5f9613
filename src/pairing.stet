// Works out which revised pass is which booked one.
//
// Passes of one satellite never overtake each other, so this is an alignment of two sequences.
// Pairing the nearest first would be simpler, but could charge a fee that another reading avoids.
part proofs/pairing

import ./promises/pairs { are_tangled, is_free_pair, is_out_of_reach }
import ./span { Instant, Seconds, Span, seconds_between }
import ./timeline { Contact }

// Some pairs, in order. `last` is an index into the list of links, and each link records the free
// pairs of the chain that it ends.
type Chain { free_pairs: Int = 0, pairs: Int = 0, total_shift: Int = 0, last: Size? = none }
type Link { booking: Size, pass: Size, previous: Size?, free_pairs: ProofOnly<Int> }

fn Chain.beats(self, other: Chain) -> Bool {
  (@free_pairs, @pairs, -@total_shift) > (other.free_pairs, other.pairs, -other.total_shift)
}

// Returns the index of each booking's revised pass, if it has one. It finds the most pairs within
// `tolerance`, then the most within `window`, and then the least shift in all. A tie goes to the
// earlier booking or pass. The work grows with the number of pairs that are near enough to
// consider.
pub fn pair(
  booked: [Contact],
  revised: [Span],
  tolerance: Seconds,
  window: Seconds,
  now: Instant,
) -> List<Size?> {
  require are_in_order(booked.map(contact => contact.time)), are_in_order(revised)
  require every contact in booked { (contact.whole_time else contact.time).covers(contact.time) }

  claim result.size == booked.size
  claim pairs_in_order(result, revised.size)
  claim every booking, partner in result {
    if partner is some(pass) {
      not is_out_of_reach(booked[booking].time, revised[pass], now)
    }
  }

  // If a booking and a pass would make a free pair, one of them is in such a pair, or such a
  // pair is out of order with them.
  claim every booking, contact in booked {
    every pass, revised_time in revised {
      if is_free_pair(contact, revised_time, tolerance, now) {
        (result[booking] is some(partner)
            and is_free_pair(contact, revised[partner], tolerance, now))
          or any other, other_contact in booked {
            result[other] == pass and is_free_pair(other_contact, revised_time, tolerance, now)
          }
          or any other, other_contact in booked {
            result[other] is some(partner)
              and is_free_pair(other_contact, revised[partner], tolerance, now)
              and are_tangled(contact, revised_time, other_contact, revised[partner])
          }
      }
    }
  }

  spec sky = Sky { booked, revised, tolerance, now }
  proof all_in_order(revised)

  // A narrow window mustn't turn a free shift into a cancellation.
  reach = max(window, tolerance)

  // best[n] is the best chain of the bookings so far with the first n passes. It grows as the
  // bookings come within reach of more passes.
  var best: List<Chain> = [Chain {}], links = List<Link>()
  for booking, contact in booked {
    invariant 1 <= best.size <= revised.size + 1 and are_linked(sky, links) and is_rising(best)
    invariant every n, chain in best { is_within(chain, links, booking, n) }

    // No chain in the table could have had more free shifts.
    invariant every n in 0..=revised.size { free_with(best, n) >= most_free(sky, booking, n) }

    // The table hasn't grown past this booking's reach.
    invariant best.size == 1
      or (booking > 0
        and Int(revised[best.size - 2].start) <= Int(booked[booking - 1].time.start) + reach)

    spec last_row = best
    time = contact.time
    earliest = (contact.whole_time else time).start
    first = revised.partition_point(pass => seconds_between(pass.start, earliest) > reach)
    end = revised.partition_point(pass => seconds_between(time.start, pass.start) <= reach)

    // The search runs forward, and the table only has to grow for it.
    prove first <= end and best.size <= end + 1

    // The search skips no free shift.
    prove every pass, revised_time in revised {
      if is_free_pair(contact, revised_time, tolerance, now) { first <= pass < end }
    }

    best.grow_to(end + 1, best[best.size - 1])
    spec grown = best
    prove every n in 0..=revised.size { free_with(grown, n) == free_with(last_row, n) }

    // Going backward, each pair extends a chain that doesn't have this booking yet.
    for pass in reverse first..end {
      invariant best.size == end + 1 and are_linked(sky, links)
      invariant every n in 0..=pass {
        best[n] == grown[n] and is_within(grown[n], links, booking, n)
      }

      invariant every n, chain in best {
        is_within(chain, links, booking + 1, n) and chain.free_pairs >= grown[n].free_pairs
      }

      invariant every n in pass..end {
        if is_free_pair(contact, revised[n], tolerance, now) {
          best[n + 1].free_pairs > grown[n].free_pairs
        }
      }

      shift = contact.shift_to(revised[pass])
      if shift > reach or not may_pair(time, revised[pass], now) { continue }

      before = best[pass]
      extended = Chain {
        free_pairs: before.free_pairs + if shift <= tolerance { 1 } else { 0 },
        pairs: before.pairs + 1,
        total_shift: before.total_shift + shift,
        last: links.size,
      }

      if extended.beats(best[pass + 1]) {
        links.push(Link {
          booking,
          pass,
          previous: before.last,
          free_pairs: proof_only(extended.free_pairs),
        })

        best[pass + 1] = extended
      }
    }

    spec extended_row = best
    for pass in first..end {
      invariant every n, chain in best {
        is_within(chain, links, booking + 1, n) and chain.free_pairs >= extended_row[n].free_pairs
      }

      invariant every n in 0..pass { best[n].free_pairs <= best[n + 1].free_pairs }

      if not best[pass + 1].beats(best[pass]) { best[pass + 1] = best[pass] }
    }
  }

  var partners = List<Size?>.filled(booked.size, none), next = best[best.size - 1].last
  spec var free = range_list(0, booked.size).map(_ => -1)
  while next is some(index) {
    invariant lists_free_pairs(sky, partners, free)
    invariant if next is some(at) {
      at < links.size and every booking, partner in partners {
        if partner is some(pass) { booking > links[at].booking and pass > links[at].pass }
      }
    }

    // Each free shift of the best chain has been written out, or is still to come.
    invariant free.count(pass => pass >= 0) + free_pairs_to(links, next)
      >= most_free(sky, booked.size, revised.size)

    link = links[index]
    partners[link.booking] = link.pass
    spec free = free.with_item_at(
      link.booking,
      if is_free_pair(booked[link.booking], revised[link.pass], tolerance, now) {
        link.pass
      } else {
        -1
      },
    )
    next = link.previous
  }

  prove every booking in 0..booked.size {
    every pass in 0..revised.size {
      if is_free_pair(booked[booking], revised[pass], tolerance, now) {
        free[booking] >= 0 or free.has(pass) or is_tangled(sky, free, booking, pass)
      }
    }
  } by {
    none_is_missed(sky, free)
  }

  partners
}

// A booking that has begun can't move. If it took a pass that's still to come and starts after it
// ends, that pass would be neither booked nor offered.
fn may_pair(booked: Span, pass: Span, now: Instant) -> Bool {
  booked.start > now or pass.start <= now or pass.start < booked.end
}

fn are_in_order(spans: [Span]) -> Bool {
  every index in 1..spans.size { spans[index - 1].end <= spans[index].start }
}

// Each partner is one of the passes, and a later booking has a later one.
pub spec fn pairs_in_order(partners: [Size?], passes: Int) -> Bool {
  every later, partner in partners {
    if partner is some(pass) {
      pass < passes and every earlier in 0..later {
        if partners[earlier] is some(other) { other < pass }
      }
    }
  }
}
