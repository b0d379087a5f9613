// One antenna's contacts. Only this module can change them, and it's proved to keep them apart.
import json { Json }
import ./promises { contains }
import ./promises/room { are_too_close }
import ./span { Instant, Seconds, Span }

pub type Id = Text where not it.is_empty(), "can't be empty"

// Seconds that a contact has lost, and that were paid for or waived. They come off its least billed
// length.
pub type SettledSeconds = Int where it >= 0, "can't be negative"

// `turnaround_seconds` is the least time that it needs between one contact and the next.
pub data Antenna is Json { id: Id, turnaround_seconds: Seconds }

// Time on an antenna that's reserved for a customer.
pub data Contact is Json {
  id: Id,
  customer: Id,
  antenna: Id,
  time: Span,
  whole_time: Span? = none,                 // what it had no room for, which holds no antenna
  settled_seconds: SettledSeconds? = none,  // if it's left out, what it lacks of its whole_time
}

internal fn Contact.settled(self) -> Int {
  @settled_seconds else ((@whole_time else @time).seconds() - @time.seconds())
}

// How far a pass is from this booking. The station's own cut mustn't look like a shift, so the
// whole time counts too.
internal fn Contact.shift_to(self, pass: Span) -> Seconds {
  shift = @time.shift_to(pass)
  if @whole_time is some(whole) { min(shift, whole.shift_to(pass)) } else { shift }
}

pub type Timeline { pub readonly antenna: Antenna, pub readonly contacts: List<Contact> = [] }
  claim every contact in @contacts { contact.antenna == @antenna.id }

  // Each contact ends, and the antenna turns around, before any later one starts.
  // allow(slow-guard): a Timeline is written as JSON, but never read.
  claim every later in 0..@contacts.size {
    every earlier in 0..later {
      Int(@contacts[earlier].time.end) + @antenna.turnaround_seconds
        <= Int(@contacts[later].time.start)
    }
  }
  claim every method { @antenna == old @antenna }

pub Timeline is Json

internal fn Timeline.new(antenna: Antenna) -> Timeline { Timeline { antenna } }

// Returns the contacts that would have to go to make room for one at `time`.
internal fn Timeline.in_the_way(self, time: Span) -> [Contact] {
  claim every contact in result { @contacts.has(contact) }
  claim every contact in result {
    are_too_close(contact.time, time, @antenna.turnaround_seconds)
  }

  claim result.all_distinct(contact => contact)

  // A contact is alone in its own time.
  claim every contact in @contacts {
    if contact.time == time { result == [contact] }
  }

  first = @count_before(time)
  rest = @contacts[first..]
  rest[..rest.partition_point(other => not time.precedes(other.time, @antenna.turnaround_seconds))]
}

// Returns each part of `time` that a contact could have, as long as it can be, in order of time.
internal fn Timeline.free_stretches(self, time: Span) -> List<Span> {
  claim every stretch in result { contains(time, stretch) }

  // Any part that nothing is in the way of lies within one of them.
  claim every part: Span {
    if contains(time, part) {
      (any stretch in result { contains(stretch, part) })
        or any other in @contacts { are_too_close(other.time, part, @antenna.turnaround_seconds) }
    }
  }

  // These are Ints, since a turnaround may reach past the first or the last Instant.
  var stretches = List<Span>(), free_from = Int(time.start)
  for other in @in_the_way(time) {
    invariant free_from >= Int(time.start)
    invariant every part: Span {
      if contains(time, part) and Int(part.start) < free_from {
        (any stretch in stretches { contains(stretch, part) }) or any contact in @contacts {
          are_too_close(contact.time, part, @antenna.turnaround_seconds)
        }
      }
    }

    free_until = Int(other.time.start) - @antenna.turnaround_seconds
    if free_from < free_until {
      stretches.push(Span { start: Instant(free_from), end: Instant(free_until) })
    }

    free_from = Int(other.time.end) + @antenna.turnaround_seconds
  }

  if free_from < Int(time.end) {
    stretches.push(Span { start: Instant(free_from), end: time.end })
  }

  stretches
}

// Books the contact on this antenna, whichever one it names now, or returns false if there's no
// room.
internal fn Timeline.book(edit self, contact: Contact) -> Bool {
  // It's refused only if something really is in the way, and it pushes nothing out.
  claim result == every other in old @contacts {
    Int(other.time.end) + @antenna.turnaround_seconds <= Int(contact.time.start)
      or Int(contact.time.end) + @antenna.turnaround_seconds <= Int(other.time.start)
  }

  claim every other in old @contacts { @contacts.has(other) }
  claim if result { @contacts.has(Contact { ..contact, antenna: @antenna.id }) }
  claim every other: Contact {
    @contacts.count_of(other)
      == (old @contacts).count_of(other)
        + Int(result and other == Contact { ..contact, antenna: @antenna.id })
  }

  position = @count_before(contact.time)
  if @contacts.get(position) is some(next)
      and not contact.time.precedes(next.time, @antenna.turnaround_seconds) {
    return false
  }

  @contacts.insert(position, Contact { ..contact, antenna: @antenna.id })
  true
}

// Removes the contacts that are in the way of one at `time`, and returns them.
internal fn Timeline.clear(edit self, time: Span) -> List<Contact> {
  claim result == (old self).in_the_way(time)
  claim every other: Contact {
    @contacts.count_of(other) == (old @contacts).count_of(other) - result.count_of(other)
  }

  first = @count_before(time)
  removed = copy @in_the_way(time)
  @contacts.remove_range(first, first + removed.size)
  removed
}

// Counts the contacts that end early enough for one at `time` to follow them.
fn Timeline.count_before(self, time: Span) -> Size {
  @contacts.partition_point(other => other.time.precedes(time, @antenna.turnaround_seconds))
}
