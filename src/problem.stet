// The ways in which a request can contradict itself.
import time { YearMonth }
import ./timeline { Id }

pub type Problem =
  | repeated_antenna(Id)
  | repeated_customer(Id)
  | repeated_contact(Id)
  | repeated_pass(Id)
  | repeated_month(Id, YearMonth)
  | unknown_antenna(Id)
  | unknown_customer(Id)
  | contacts_too_close(Id, Id)
  | bookings_overlap(Id, Id)
  | passes_overlap(Id, Id)
  | outside_whole_time(Id)
  | settled_too_large(Id)

pub Problem is Shown {
  fn text(self) -> Text {
    match self {
      :repeated_antenna(id) => "antenna {id} is listed twice"
      :repeated_customer(id) => "customer {id} has two contracts"
      :repeated_contact(id) => "two bookings or reservations have the id {id}"
      :repeated_pass(id) => "two passes have the id {id}"
      :repeated_month(id, month) => "earlier time for {id} in {month} is listed twice"
      :unknown_antenna(id) => "there's no antenna {id}"
      :unknown_customer(id) => "customer {id} has no contract"
      :contacts_too_close(a, b) =>
        "{a} and {b} already overlap, counting their antenna's turnaround"
      :bookings_overlap(a, b) => "bookings {a} and {b} overlap, so they aren't separate passes"
      :passes_overlap(a, b) => "passes {a} and {b} overlap"
      :outside_whole_time(id) => "the whole_time of {id} doesn't contain its time"
      :settled_too_large(id) => "the settled_seconds of {id} would be too large"
    }
  }
}
