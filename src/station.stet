// The schedule of all the antennas.
import json { Json }
import ./problem { Problem }
import ./promises { contains }
import ./promises/room { is_busy, obstructs }
import ./span { Span }
import ./timeline { Antenna, Contact, Id, Timeline }

// Each antenna has one timeline, so contacts that are apart there are apart on the antenna.
pub type Station { pub readonly timelines: List<Timeline> }
  // allow(slow-guard): a Station is written as JSON, but never read.
  claim every later in 0..@timelines.size {
    every earlier in 0..later {
      @timelines[earlier].antenna.id != @timelines[later].antenna.id
    }
  }
  claim every method { @has_antennas((old @timelines).map(line => line.antenna)) }

pub Station is Json

pub spec fn Station.antennas(self) -> [Antenna] { @timelines.map(line => line.antenna) }

pub spec fn Station.has_antennas(self, antennas: [Antenna]) -> Bool {
  @timelines.size == antennas.size
    and every index in 0..antennas.size { @timelines[index].antenna == antennas[index] }
}

// How many times the contact is on the schedule, with every one of its fields the same.
pub spec fn Station.count_of(self, contact: Contact) -> Int {
  @timelines.sum(line => line.contacts.count_of(contact))
}

// Fails if the contacts already break the rule, since no revision could be blamed for that.
internal fn Station.new(antennas: [Antenna], contacts: [Contact]) -> Station {
  claim if succeeds { result.has_antennas(antennas) }
  claim if succeeds {
    every contact: Contact { result.count_of(contact) == contacts.count_of(contact) }
  }

  var timelines = List<Timeline>()
  for antenna in antennas {
    if timelines.any(line => line.antenna.id == antenna.id) {
      fail Problem.repeated_antenna(antenna.id)
    }

    timelines.push(Timeline(antenna))
  }

  var station = Station { timelines }
  in_order = contacts.sorted_by(contact => contact.time.start)
  for at, contact in in_order {
    invariant every other: Contact { station.count_of(other) == in_order[..at].count_of(other) }

    station.load(contact)
  }

  station
}

fn Station.load(edit self, contact: Contact) {
  claim if succeeds {
    every other: Contact {
      @count_of(other) == (old self).count_of(other) + Int(other == contact)
    }
  }

  index = @index_of(contact.antenna)
  if not @timelines[index].book(contact) {
    other = @timelines[index].in_the_way(contact.time)[0]
    fail Problem.contacts_too_close(other.id, contact.id)
  }
}

internal fn Station.in_the_way(self, antenna: Id, time: Span) -> [Contact] {
  claim if succeeds {
    every contact: Contact { result.count_of(contact) <= @count_of(contact) }
  }

  claim if succeeds {
    every contact in result { obstructs(@antennas(), contact, antenna, time) }
  }

  @timelines[@index_of(antenna)].in_the_way(time)
}

internal fn Station.free_stretches(self, antenna: Id, time: Span) -> List<Span> {
  claim if succeeds {
    every stretch in result { contains(time, stretch) }
  }

  claim if succeeds {
    every part: Span {
      if contains(time, part) {
        (any stretch in result { contains(stretch, part) })
          or is_busy(@antennas(), self, antenna, part)
      }
    }
  }

  @timelines[@index_of(antenna)].free_stretches(time)
}

// Frees the time of a contact that's on the schedule.
internal fn Station.release(edit self, contact: Contact) {
  proved require @count_of(contact) > 0

  claim if succeeds {
    every other: Contact {
      @count_of(other) == (old self).count_of(other) - Int(other == contact)
    }
  }

  _ = @timelines[@index_of(contact.antenna)].clear(contact.time)
}

// Books the contact on the first of these antennas that has room, and returns that antenna.
internal fn Station.place(edit self, contact: Contact, antennas: [Id]) -> Id? {
  claim if succeeds and result is some(antenna) { antennas.has(antenna) }
  claim if succeeds and result is none {
    every antenna in antennas { is_busy(@antennas(), self, antenna, contact.time) }
  }

  claim if succeeds {
    every other: Contact {
      @count_of(other)
        == (old self).count_of(other)
          + Int(result is some(antenna) and other == Contact { ..contact, antenna })
    }
  }

  for at, antenna in antennas {
    invariant every tried in antennas[..at] { is_busy(@antennas(), self, tried, contact.time) }

    index = @index_of(antenna)
    spec before = self
    if @timelines[index].book(contact) { return antenna }

    prove every other in before.timelines[index].contacts { before.count_of(other) > 0 }
  }

  none
}

fn Station.index_of(self, antenna: Id) -> Size {
  @timelines.find_where(line => line.antenna.id == antenna)
    else fail Problem.unknown_antenna(antenna)
}
