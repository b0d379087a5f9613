// What a revision does to a contact.
import json { Json }
import ./request { Pass }
import ./span { Instant, Seconds, Span }
import ./timeline { Contact, Id }

// Where and when a contact is now.
pub data Slot { antenna: Id, time: Span }

pub type Reason = no_pass | pass_has_begun | no_room
pub data Cancellation { reason: Reason }

// `by` is the booking that needed the time.
pub data Displacement { by: Id }
pub data Reassignment { by: Id, antenna: Id }
pub data Shortening { antenna: Id, time: Span, by: Id? = none }  // only a reservation has a `by`

pub type Outcome =
  | unchanged
  | too_late                  // the booking stands, because it or its pass had begun
  | kept                      // the booking stands, because its longer pass has no room
  | free_shift(Slot)          // moved within tolerance
  | paid_move(Slot)           // moved beyond tolerance
  | canceled(Cancellation)    // the customer's doing, so it's billable
  | refused                   // the station has no room for a shift within tolerance
  | reassigned(Reassignment)  // a reservation keeps its time, on another antenna
  | displaced(Displacement)   // a reservation loses its time
  | shortened(Shortening)     // there's only room for a part of the pass or the reserved time

pub Outcome is Json { tag = :member("kind") }

// `booked` is the contact as it was, and `pass` is the revised pass that it was paired with.
pub data Change { booked: Contact, pass: Pass?, outcome: Outcome }

// Decides what becomes of a booking unless room is found for it at its new time.
internal fn Change.new(booked: Contact, pass: Pass?, tolerance: Seconds, now: Instant) -> Change {
  Change { booked, pass, outcome: outcome_without_room(booked, pass?.time, tolerance, now) }
}

fn outcome_without_room(
  booked: Contact,
  revised: Span?,
  tolerance: Seconds,
  now: Instant,
) -> Outcome {
  if revised == booked.time { return :unchanged }
  if booked.time.start <= now { return :too_late }

  time = revised else return :canceled(Cancellation { reason: :no_pass })
  is_free = booked.shift_to(time) <= tolerance
  if time.start <= now {
    if is_free or time.covers(booked.time) { return :too_late }
    :canceled(Cancellation { reason: :pass_has_begun })
  } else {
    if is_free { :refused } else { :canceled(Cancellation { reason: :no_room }) }
  }
}

internal fn Change.is_within(self, tolerance: Seconds) -> Bool {
  @pass is some(pass) and @booked.shift_to(pass.time) <= tolerance
}

// The outcome of moving a booking to all of its pass, on this antenna.
internal fn Change.move_to(self, antenna: Id, tolerance: Seconds) -> Outcome {
  slot = Slot { antenna, time: @wanted_time() }
  if @is_within(tolerance) { :free_shift(slot) } else { :paid_move(slot) }
}

// Whether the satellite is still overhead for all of the booked time.
internal fn Change.is_covered(self) -> Bool {
  @pass is some(pass) and pass.time.covers(@booked.time)
}

// The time that the contact would have if there were room.
internal fn Change.wanted_time(self) -> Span { @pass?.time else @booked.time }

// Returns where the contact is after the change, or none if it's off the schedule.
pub fn Change.slot(self) -> Slot? {
  match @outcome {
    :unchanged | :too_late | :kept => Slot { antenna: @booked.antenna, time: @booked.time }
    :free_shift(slot) | :paid_move(slot) => slot
    :reassigned(Reassignment { antenna, .. }) => Slot { antenna, time: @booked.time }
    :shortened(Shortening { antenna, time, .. }) => Slot { antenna, time }
    :canceled(_) | :refused | :displaced(_) => none
  }
}
