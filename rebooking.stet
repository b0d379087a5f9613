// Reconciles booked antenna time with a satellite's revised pass times. This is all that a caller
// imports.
pub module

import ./src/billing
import ./src/change
import ./src/contract
import ./src/problem
import ./src/reconciliation
import ./src/request
import ./src/span
import ./src/statement
import ./src/station
import ./src/timeline

// Returns the new schedule, the fees and credits, and progress toward monthly minimums. It fails
// with a Problem if the request contradicts itself. The same request always gets the same answer.
pub fn reconcile(request: Request) -> Reconciliation fails Problem | AmountTooLarge uses nothing {
  claim same as reconciliation.reconcile

  reconciliation.reconcile(request)
}

// Times, amounts and ids.
pub type Instant = span.Instant
pub type Seconds = span.Seconds
pub type ShortestSeconds = contract.ShortestSeconds
pub type SettledSeconds = timeline.SettledSeconds
pub type Span = span.Span
pub type Money = contract.Money
pub type Price = contract.Price
pub type Percent = contract.Percent
pub type CreditPercent = contract.CreditPercent
pub type Id = timeline.Id

// What the scheduler supplies.
pub type Request = request.Request
pub type Antenna = timeline.Antenna
pub type Contact = timeline.Contact
pub type Contract = contract.Contract
pub type CancellationTier = contract.CancellationTier
pub type Revision = request.Revision
pub type Booking = request.Booking
pub type Pass = request.Pass
pub type EarlierTime = request.EarlierTime

// What it gets back.
pub type Reconciliation = reconciliation.Reconciliation
pub type Line = billing.Line
pub type Charges = billing.Charges
pub type Change = change.Change
pub type Outcome = change.Outcome
pub type Slot = change.Slot
pub type Cancellation = change.Cancellation
pub type Reason = change.Reason
pub type Reassignment = change.Reassignment
pub type Displacement = change.Displacement
pub type Shortening = change.Shortening
pub type Statement = statement.Statement
pub type Station = station.Station
pub type Timeline = timeline.Timeline

// Why a request is refused.
pub type Problem = problem.Problem
pub type AmountTooLarge = contract.AmountTooLarge
