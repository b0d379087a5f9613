// Compares `reconcile` with a slow, plain model, on small and crowded stations. The model takes the
// pairs from the real answer, since pairing.tests compares those with every alternative.
import random
import time { YearMonth }
import ./billing { Charges }
import ./change { Cancellation, Change, Displacement, Outcome, Reassignment, Shortening, Slot }
import ./contract { CancellationTier, Contract, Money }
import ./pairing
import ./reconciliation { Reconciliation, reconcile }
import ./request { Booking, EarlierTime, Pass, Request, Revision }
import ./samples { at, between }
import ./span { Instant, Span }
import ./statement { Statement }
import ./timeline { Antenna, Contact, Id }

// Times run from 100 seconds before February, so that they fall in two months.
pub const origin = 24 * 86_400 - 100
pub const months = [1, 2, 3].map(month => YearMonth { year: 2027, month })

pub fn month_of(instant: Instant) -> YearMonth {
  months[if instant < at(origin + 100) { 0 } else { 1 }]
}

pub fn random_request(seed: u64) -> Request {
  var rng = random.new(seed)
  var antennas = List<Antenna>(), contracts = List<Contract>()
  for n in 0..3 {
    antennas.push(Antenna { id: "a{n}", turnaround_seconds: rng.below(5) })
  }

  for n in 0..4 { contracts.push(random_contract(edit rng, "c{n}")) }

  var revision = Revision {
    customer: "c0",
    received_at: at(origin + rng.below(40)),
    bookings: [],
    passes: [],
    pairing_window_seconds: rng.below(30),
  }

  for n, time in random_spans(edit rng, 5, 30) {
    if rng.below(4) == 0 { continue }
    revision.bookings.push(Booking { id: "b{n}", antenna: "a{rng.below(3)}", time })
  }

  for n, time in random_spans(edit rng, 0, 30) { revision.passes.push(Pass { id: "p{n}", time }) }
  var request = Request { antennas, contracts, revision, reservations: [] }
  for antenna in antennas {
    for n, time in random_spans(edit rng, 5, 8) {
      if not in_the_way(request, booked(request), antenna.id, time).is_empty() { continue }
      request.reservations.push(Contact {
        id: "{antenna.id}r{n}",
        customer: "c{rng.below(4)}",
        antenna: antenna.id,
        time,
      })
    }
  }

  for terms in contracts {
    for month in months {
      if rng.below(3) != 0 { continue }
      request.earlier.push(EarlierTime {
        customer: terms.customer,
        month,
        paid_seconds: rng.below(20),
        waived_seconds: rng.below(20),
      })
    }
  }

  for edit booking in request.revision.bookings {
    booking.whole_time = random_whole_time(edit rng, booking.time)
  }

  for edit contact in request.reservations {
    contact.whole_time = random_whole_time(edit rng, contact.time)
  }

  rng.shuffle(edit request.contracts)
  rng.shuffle(edit request.earlier)
  rng.shuffle(edit request.revision.bookings)
  rng.shuffle(edit request.revision.passes)
  rng.shuffle(edit request.reservations)
  for edit terms in request.contracts {
    if rng.below(3) != 0 { terms.least_billed_seconds = rng.below(25) }
  }

  for edit booking in request.revision.bookings {
    if rng.below(3) == 0 { booking.settled_seconds = rng.below(15) }
  }

  for edit contact in request.reservations {
    if rng.below(3) == 0 { contact.settled_seconds = rng.below(15) }
  }

  request
}

fn random_contract(edit rng: random.Rng, customer: Id) -> Contract {
  var antennas = List<Id>(), cancellation = List<CancellationTier>()
  for _ in 0..rng.below(4) { antennas.push("a{rng.below(3)}") }
  for _ in 0..rng.below(3) {
    cancellation.push(CancellationTier {
      notice_under_seconds: rng.below(200),
      percent: rng.below(101),
    })
  }

  Contract {
    customer,
    priority: if customer == "c0" { 2 } else { rng.below(4) },
    rate_per_minute: Money.units(rng.below(999)),
    tolerance_seconds: rng.below(12),
    change_fee: Money.units(rng.below(99)),
    cancellation,
    displacement_credit_percent: rng.below(200),
    protection_seconds: rng.below(40),
    monthly_minimum_seconds: rng.below(150),
    antennas,
    shortest_contact_seconds: if rng.below(3) == 0 { none } else { 1 + rng.below(6) },
  }
}

// Some reach well past their neighbors.
fn random_whole_time(edit rng: random.Rng, time: Span) -> Span? {
  if rng.below(3) != 0 { return none }
  reach = if rng.below(4) == 0 { 60 } else { 12 }
  Span {
    start: Instant(Int(time.start) - rng.below(reach)),
    end: Instant(Int(time.end) + rng.below(reach)),
  }
}

fn random_spans(edit rng: random.Rng, least_gap: Int, extra_gap: Int) -> List<Span> {
  var spans = List<Span>(), end = origin
  while end < origin + 200 {
    start = end + least_gap + rng.below(extra_gap)
    end = start + 1 + rng.below(15)
    spans.push(between(start, end))
  }

  spans
}

pub fn booked(request: Request) -> List<Contact> {
  request.revision.bookings.map(b => Contact {
    id: b.id,
    customer: request.revision.customer,
    antenna: b.antenna,
    time: b.time,
    whole_time: b.whole_time,
    settled_seconds: b.settled_seconds,
  })
}

fn terms_of(request: Request, contact: Contact) -> Contract {
  request.contracts.filter(terms => terms.customer == contact.customer)[0]
}

fn reviser(request: Request) -> Contract {
  request.contracts.filter(terms => terms.customer == request.revision.customer)[0]
}

pub fn length(time: Span) -> Int { Int(time.end) - Int(time.start) }

pub fn settled(contact: Contact) -> Int {
  if contact.settled_seconds is some(seconds) { return seconds }
  if contact.whole_time is some(whole) { length(whole) - length(contact.time) } else { 0 }
}

fn settled_after(was: Contact, now: Contact, charges: Charges) -> Int {
  grew_by = max(0, length(now.time) - length(was.time))
  max(0, settled(was) + charges.paid_seconds + charges.waived_seconds - grew_by)
}

fn covers(outer: Span, inner: Span) -> Bool {
  outer.start <= inner.start and outer.end >= inner.end
}

fn notice(request: Request, time: Span) -> Int {
  Int(time.start) - Int(request.revision.received_at)
}

pub fn in_the_way(request: Request, contacts: [Contact], antenna: Id, time: Span) -> List<Contact> {
  gap = request.antennas.filter(found => found.id == antenna)[0].turnaround_seconds
  contacts.filter(
    other => other.antenna == antenna
      and Int(other.time.start) < Int(time.end) + gap
      and Int(time.start) < Int(other.time.end) + gap
  )
}

fn is_free_shift(request: Request, booking: Contact, now: Span) -> Bool {
  tolerance = reviser(request).tolerance_seconds
  [booking.time, booking.whole_time else booking.time].any(
    was => (Int(was.start) - Int(now.start)).abs() <= tolerance
      and (Int(was.end) - Int(now.end)).abs() <= tolerance
  )
}

type Model {
  pairs: Map<Id, Span>,
  contacts: List<Contact>,
  outcomes: Map<Id, Outcome> = Map(),
  bumped: List<(Contact, Id)> = [],
}

// An empty antenna has no priority in the way, and so sorts first.
fn Model.book(edit self, request: Request, contact: Contact, may_displace: Bool) -> Id? {
  antennas = ([contact.antenna] + terms_of(request, contact).antennas).filter(
    antenna => in_the_way(request, @contacts, antenna, contact.time).all(
      other => may_displace
        and terms_of(request, other).priority < reviser(request).priority
        and notice(request, other.time) > terms_of(request, other).protection_seconds
    )
  )
  antenna = try antennas.min_by(antenna => {
    others = in_the_way(request, @contacts, antenna, contact.time)
    (
      others.map(other => terms_of(request, other).priority).max() else -1,
      others.sum(other => length(other.time)),
    )
  })

  for other in in_the_way(request, @contacts, antenna, contact.time)
      .sorted_by(other => other.time.start) {
    @contacts.retain(kept => kept.id != other.id)
    @bumped.push((other, contact.id))
  }

  @contacts.push(Contact { ..contact, antenna })
  antenna
}

// Tries every part of the wanted time.
fn Model.shorten(
  edit self,
  request: Request,
  was: Contact,
  wanted: Span,
  whole_time: Span,
) -> Slot? {
  shortest = try terms_of(request, was).shortest_contact_seconds
  var slots = List<Slot>()
  for antenna in [was.antenna] + terms_of(request, was).antennas {
    near = in_the_way(request, @contacts, antenna, wanted)
    for start in Int(wanted.start)..Int(wanted.end) {
      month = month_of(Instant(start))
      if month > month_of(was.time.start) and month > month_of(wanted.start) { continue }
      for end in start + shortest..=Int(wanted.end) {
        time = Span { start: Instant(start), end: Instant(end) }
        if not in_the_way(request, near, antenna, time).is_empty() { break }
        slots.push(Slot { antenna, time })
      }
    }
  }

  slot = try slots.min_by(slot => -length(slot.time))
  @contacts.push(Contact { ..was, antenna: slot.antenna, time: slot.time, whole_time })
  slot
}

fn run_model(request: Request, pairs: Map<Id, Span>) -> Model {
  var model = Model { pairs, contacts: request.reservations }, movers = List<(Bool, Contact)>()
  for booking in booked(request) {
    pass = pairs.get(booking.id)
    is_free = pass is some(time) and is_free_shift(request, booking, time)
    has_begun = pass is some(time) and notice(request, time) <= 0
    is_covered = pass is some(time) and covers(time, booking.time)
    is_too_late = notice(request, booking.time) <= 0 or (has_begun and (is_free or is_covered))
    if pass == booking.time or is_too_late {
      model.contacts.push(booking)
      model.outcomes[booking.id] = if pass == booking.time { :unchanged } else { :too_late }
    } else if pass is some(time) and not has_begun {
      movers.push((is_free, Contact { ..booking, time, whole_time: none }))
    } else {
      model.outcomes[booking.id] =
        :canceled(Cancellation { reason: if has_begun { :pass_has_begun } else { :no_pass } })
    }
  }

  movers.sort_by(((is_free, contact)) => (not is_free, contact.time.start))
  for (is_free, contact) in movers {
    slot = model.book(request, contact, true).map(antenna => Slot { antenna, time: contact.time })
    model.outcomes[contact.id] = match slot {
      some(found) => if is_free { :free_shift(found) } else { :paid_move(found) }
      none => if is_free { :refused } else { :canceled(Cancellation { reason: :no_room }) }
    }
  }

  for booking in booked(request) {
    if pairs.get(booking.id) is some(time)
        and covers(time, booking.time)
        and not model.contacts.any(contact => contact.id == booking.id)
        and in_the_way(request, model.contacts, booking.antenna, booking.time).is_empty() {
      var kept = copy booking
      if is_free_shift(request, booking, time) { kept.whole_time = time }
      model.contacts.push(kept)
      model.outcomes[booking.id] = :kept
    }
  }

  for (_, mover) in movers {
    if model.contacts.any(contact => contact.id == mover.id) { continue }
    was = booked(request).filter(booking => booking.id == mover.id)[0]
    Slot { antenna, time } = model.shorten(request, was, mover.time, mover.time) else continue
    model.outcomes[was.id] = :shortened(Shortening { antenna, time })
  }

  bumped = model.bumped.sorted_by(
    ((contact, _)) => (-terms_of(request, contact).priority, contact.time.start)
  )
  for (contact, by) in bumped {
    model.outcomes[contact.id] = match model.book(request, contact, false) {
      some(antenna) => :reassigned(Reassignment { by, antenna })
      none => :displaced(Displacement { by })
    }
  }

  for (was, by) in bumped {
    if model.contacts.any(contact => contact.id == was.id) { continue }
    Slot { antenna, time } =
      model.shorten(request, was, was.time, was.whole_time else was.time) else continue
    model.outcomes[was.id] = :shortened(Shortening { antenna, time, by })
  }

  model
}

fn cost(terms: Contract, seconds: Int, percent: Int) -> Money {
  Money.units((terms.rate_per_minute.units * seconds * percent + 3000) / 6000)
}

fn Model.charges(self, request: Request, was: Contact) -> Charges {
  terms = terms_of(request, was)
  seconds = length(was.time)
  outcome = @outcomes[was.id]
  var charges = Charges {}
  if outcome is :refused | :displaced(_) { charges.waived_seconds = seconds }
  if outcome is :displaced(_) {
    charges.credit = cost(terms, seconds, terms.displacement_credit_percent)
  }

  tiers = terms.cancellation.filter(tier => notice(request, was.time) < tier.notice_under_seconds)
  percent = tiers.map(tier => tier.percent).max() else 0
  var moved_to: Span? = if outcome is :paid_move(slot) { slot.time } else { none }
  if outcome is :shortened(part) and request.reservations.has(was) {
    charges.waived_seconds = seconds - length(part.time)
    charges.credit = cost(terms, charges.waived_seconds, terms.displacement_credit_percent)
  } else if outcome is :shortened(part) {
    pass = @pairs[was.id]
    if is_free_shift(request, was, pass) {
      charges.waived_seconds = max(0, min(seconds, length(pass)) - length(part.time))
    } else {
      moved_to = part.time
    }
  }

  if moved_to is some(time) {
    cut = seconds - length(time)
    if cut <= 0 or terms.change_fee > cost(terms, cut, percent) {
      charges.change_fee = terms.change_fee
    } else {
      charges.cancellation_fee = cost(terms, cut, percent)
      charges.paid_seconds = (cut * percent + 99) / 100
    }
  }

  if outcome is :canceled(_) {
    charges.cancellation_fee = cost(terms, seconds, percent)
    charges.paid_seconds = (seconds * percent + 99) / 100
  }

  for now in @contacts.filter(contact => contact.id == was.id) {
    least = terms.least_billed_seconds - settled_after(was, now, charges)
    charges.airtime = cost(terms, max(length(now.time), least), 100)
  }

  charges
}

// The new schedule, with every contact's settled seconds written out.
fn Model.schedule(self, request: Request) -> List<Contact> {
  before = Map.of(booked(request) + request.reservations, was => (was.id, was))
  @contacts.map(now => {
    was = before[now.id]
    charges = if @outcomes.has(was.id) { @charges(request, was) } else { Charges {} }
    Contact { ..now, settled_seconds: settled_after(was, now, charges) }
  })
}

pub fn is_in(contact: Contact, customer: Id, month: YearMonth) -> Bool {
  contact.customer == customer and month_of(contact.time.start) == month
}

fn Model.statement(self, request: Request, terms: Contract, month: YearMonth) -> Statement {
  customer = terms.customer
  charges = (booked(request) + request.reservations)
    .filter(was => is_in(was, customer, month) and @outcomes.has(was.id))
    .map(was => @charges(request, was))
  earlier = request.earlier.first_where(row => row.customer == customer and row.month == month)
  scheduled = @contacts.filter(now => is_in(now, customer, month)).sum(now => length(now.time))
  paid = (earlier?.paid_seconds else 0) + charges.sum(one => one.paid_seconds)
  waived = (earlier?.waived_seconds else 0) + charges.sum(one => one.waived_seconds)
  Statement {
    customer,
    month,
    minimum_seconds: terms.monthly_minimum_seconds,
    scheduled_seconds: scheduled,
    paid_seconds: paid,
    waived_seconds: waived,
    shortfall_seconds: max(terms.monthly_minimum_seconds - scheduled - paid - waived, 0),
    fees: charges.sum(one => one.change_fee + one.cancellation_fee),
    credits: charges.sum(one => one.credit),
  }
}

fn Model.statements(self, request: Request) -> List<Statement> {
  changed = (booked(request) + request.reservations + @contacts).filter(
    contact => @outcomes.has(contact.id)
  )
  reported = months.filter(
    month => month == month_of(request.revision.received_at)
      or request.earlier.any(row => row.month == month)
      or changed.any(contact => month == month_of(contact.time.start))
  )
  request.contracts.flat_map(terms => reported.map(month => @statement(request, terms, month)))
}

pub fn check_against_model(request: Request) -> Reconciliation {
  result = reconcile(request)
  pairs = Map.of_pairs(
    result.lines.filter_map(
      line => line.change.pass.map(pass => (line.change.booked.id, pass.time))
    )
  )
  model = run_model(request, pairs)
  before = booked(request) + request.reservations
  after = result.schedule.timelines.flat_map(timeline => timeline.contacts)

  expect after.map(now => Contact { ..now, settled_seconds: settled(now) }).sorted_by(now => now.id)
    == model.schedule(request).sorted_by(now => now.id)
  expect Map.of(result.lines, line => (line.change.booked.id, line.change.outcome))
    == model.outcomes
  expect result.lines.size == model.outcomes.size
  expect result.unpaired_passes.size + pairs.size == request.revision.passes.size
  expect result.unpaired_passes
    == request.revision.passes
      .filter(pass => not pairs.values().has(pass.time))
      .sorted_by(pass => pass.time.start)

  // The bookings' lines come first, in order of time.
  bookings = booked(request).sorted_by(contact => contact.time.start)
  expect result.lines[..bookings.size].map(line => line.change.booked) == bookings

  // They're paired by the reviser's own tolerance and the revision's window.
  times = request.revision.passes.map(pass => pass.time).sorted_by(time => time.start)
  partners = pairing.pair(
    bookings,
    times,
    reviser(request).tolerance_seconds,
    request.revision.pairing_window_seconds,
    request.revision.received_at,
  )
  for index, booking in bookings {
    expect pairs.get(booking.id) == partners[index].map(partner => times[partner])
  }

  for line in result.lines {
    expect before.has(line.change.booked)
    expect line.charges == model.charges(request, line.change.booked)
  }

  // No booking vanishes, whatever the model says.
  for contact in before {
    expect after.has(contact) or result.lines.any(line => line.change.booked == contact)
  }

  expect result.statements == model.statements(request)
  expect result.statements.sum(row => row.credits) == result.lines.sum(line => line.charges.credit)
  result
}

test "reconcile agrees with the model" (seed: u64) { _ = check_against_model(random_request(seed)) }

test "bookings that are over make no difference to passes that are still to come" (seed: u64) {
  var request = random_request(seed)
  now = at(origin + 100)
  request.revision.received_at = now
  request.revision.passes.retain(pass => pass.time.start > now)
  listed = check_against_model(request)

  request.reservations += booked(request).filter(contact => contact.time.end <= now)
  request.revision.bookings.retain(booking => booking.time.end > now)
  unlisted = check_against_model(request)
  expect listed.lines.filter(line => line.change.booked.time.end > now) == unlisted.lines
  expect listed.unpaired_passes == unlisted.unpaired_passes
}

// Each booking's pass is a little longer at one end or both, or has slipped toward a neighbor.
pub fn widened_request(seed: u64, may_shorten: Bool) -> Request {
  var rng = random.new(seed), request = random_request(seed)
  var passes = List<Pass>(), free_from = at(origin - 100)
  for booking in booked(request).sorted_by(contact => contact.time.start) {
    start = max(Instant(Int(booking.time.start) + 2 - rng.below(15)), free_from)
    end = Instant(max(Int(booking.time.end) + rng.below(15), Int(start) + 1))
    passes.push(Pass { id: booking.id, time: Span { start, end } })
    free_from = end
  }

  request.revision.passes = passes
  if not may_shorten {
    for edit terms in request.contracts { terms.shortest_contact_seconds = none }
  }

  request
}

test "a covered booking only loses time to another of the revised passes" (seed: u64) {
  request = widened_request(seed, each(false, true))
  result = check_against_model(request)
  after = result.schedule.timelines.flat_map(timeline => timeline.contacts)
  before = booked(request)
  moved = after.filter(now => before.any(was => was.id == now.id and was.time != now.time))
  for line in result.lines {
    was = line.change.booked
    if line.change.pass is some(pass) and covers(pass.time, was.time) {
      expect after.any(now => now.id == was.id and covers(now.time, was.time))
        or not in_the_way(request, moved, was.antenna, was.time).is_empty()
    }
  }
}

test "a paid move costs no less than canceling would have, but for a cent" (seed: u64) {
  request = random_request(seed)
  var canceling = copy request
  canceling.revision.passes = []
  canceled = reconcile(canceling).lines
  for index, line in reconcile(request).lines {
    if line.change.outcome is not :paid_move(_) { continue }
    Charges { airtime, change_fee, cancellation_fee, .. } = line.charges
    expect airtime + change_fee + cancellation_fee + 0.01
      >= canceled[index].charges.cancellation_fee
  }
}

fn kind(outcome: Outcome) -> Text {
  match outcome {
    :unchanged | :too_late | :kept | :refused | :canceled(_) => "{outcome}"
    :free_shift(_) => "free shift"
    :paid_move(_) => "paid move"
    :reassigned(_) => "reassigned"
    :displaced(_) => "displaced"
    :shortened(part) => if part.by is none { "shortened" } else { "shortened reservation" }
  }
}

test "the random stations reach every outcome and every reason" {
  var seen = Set<Text>()
  for seed in 0..500 {
    for line in check_against_model(random_request(u64(seed))).lines {
      seen.add(kind(line.change.outcome))
    }
  }

  expect seen.size == 13
}

test "the widened passes reach every outcome of a covered booking" {
  var seen = Set<Text>()
  for seed in 0..500 {
    lines = [false, true].flat_map(
      may_shorten => check_against_model(widened_request(u64(seed), may_shorten)).lines
    )
    for line in lines {
      if line.change.pass is some(pass) and covers(pass.time, line.change.booked.time) {
        seen.add(kind(line.change.outcome))
      }
    }
  }

  no_room = kind(:canceled(Cancellation { reason: :no_room }))
  expect seen == Set.of([
    "unchanged",
    "too_late",
    "kept",
    "free shift",
    "paid move",
    "refused",
    "shortened",
    no_room,
  ])
}
