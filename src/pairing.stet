// Works out which revised pass is which booked one.
//
// Passes of one satellite never overtake each other, so this is an alignment of two sequences.
// Pairing the nearest first would be simpler, but could charge a fee that another reading avoids.
import ./span { Seconds, Span, seconds_between }

// Some pairs, in order. `last` is an index into the list of links.
type Chain { free_pairs: Int = 0, pairs: Int = 0, total_shift: Int = 0, last: Size? = none }
type Link { booking: Size, pass: Size, previous: Size? }

fn Chain.beats(self, other: Chain) -> Bool {
  (@free_pairs, @pairs, -@total_shift) > (other.free_pairs, other.pairs, -other.total_shift)
}

// Returns the index of each booking's revised pass, if it has one. It finds the most pairs within
// `tolerance`, then the most within `window`, and then the least shift in all. A tie goes to the
// earlier booking or pass. The work grows with the number of pairs that are near enough to
// consider.
pub fn pair(booked: [Span], revised: [Span], tolerance: Seconds, window: Seconds) -> List<Size?> {
  require booked.map(span => span.start).is_sorted(), revised.map(span => span.start).is_sorted()

  claim result.size == booked.size

  // A narrow window mustn't turn a free shift into a cancellation.
  reach = max(window, tolerance)

  // best[n] is the best chain of the bookings so far with the first n passes. It grows as the
  // bookings come within reach of more passes.
  var best: List<Chain> = [Chain {}], links = List<Link>()
  for booking, time in booked {
    first = revised.partition_point(pass => seconds_between(pass.start, time.start) > reach)
    end = revised.partition_point(pass => seconds_between(time.start, pass.start) <= reach)
    best.grow_to(end + 1, best[best.size - 1])

    // Going backward, each pair extends a chain that doesn't have this booking yet.
    for pass in reverse first..end {
      shift = time.shift_to(revised[pass])
      if shift > reach { continue }

      before = best[pass]
      extended = Chain {
        free_pairs: before.free_pairs + if shift <= tolerance { 1 } else { 0 },
        pairs: before.pairs + 1,
        total_shift: before.total_shift + shift,
        last: links.size,
      }

      if extended.beats(best[pass + 1]) {
        links.push(Link { booking, pass, previous: before.last })
        best[pass + 1] = extended
      }
    }

    for pass in first..end {
      if not best[pass + 1].beats(best[pass]) { best[pass + 1] = best[pass] }
    }
  }

  var partners = List<Size?>.filled(booked.size, none), next = best[best.size - 1].last
  while next is some(index) {
    link = links[index]
    partners[link.booking] = link.pass
    next = link.previous
  }

  partners
}
