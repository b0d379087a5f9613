// A Reconciliation as tables for a person to read.
import rebooking {
  Cancellation, Change, Displacement, Line, Pass, Reassignment, Reconciliation, Shortening,
  Statement,
}
import unicode

pub fn render(result: Reconciliation) -> Text {
  var tables: List<Text> = [lines_table(result.lines)]
  if not result.unpaired_passes.is_empty() { tables.push(passes_table(result.unpaired_passes)) }
  tables.push(statements_table(result.statements))
  tables.join("\n")
}

fn lines_table(lines: [Line]) -> Text {
  var rows: List<List<Text>> = [["contact", "customer", "airtime", "fee", "credit", "outcome"]]
  for Line { change, charges } in lines {
    fee = charges.change_fee + charges.cancellation_fee  // A line never has both.
    rows.push([
      change.booked.id,
      change.booked.customer,
      "{charges.airtime}",
      "{fee}",
      "{charges.credit}",
      describe(change),
    ])
  }

  unicode.format_table(rows, [:left, :left, :right, :right, :right])
}

fn describe(change: Change) -> Text {
  match change.outcome {
    :unchanged => "unchanged"
    :too_late => "stands: too late to change"
    :kept => "stands: no room for the longer pass"
    :free_shift(slot) => "free shift to {slot.time.start} on {slot.antenna}"
    :paid_move(slot) => "paid move to {slot.time.start} on {slot.antenna}"
    :canceled(Cancellation { reason: :no_pass }) => "canceled: no revised pass"
    :canceled(Cancellation { reason: :pass_has_begun }) => "canceled: its pass has begun"
    :canceled(Cancellation { reason: :no_room }) => "canceled: no room beyond tolerance"
    :refused => "refused: no room within tolerance"
    :reassigned(Reassignment { by, antenna }) => "reassigned to {antenna} by {by}"
    :displaced(Displacement { by }) => "displaced by {by}"
    :shortened(Shortening {
      antenna,
      time,
      by,
    }) => "shortened to {time.seconds()} s from {time.start} on {antenna}"
      + if by is some(id) { " by {id}" } else { "" }
  }
}

fn passes_table(passes: [Pass]) -> Text {
  var rows: List<List<Text>> = [["unpaired pass", "start", "end"]]
  for pass in passes { rows.push([pass.id, "{pass.time.start}", "{pass.time.end}"]) }
  unicode.format_table(rows, [])
}

fn statements_table(statements: [Statement]) -> Text {
  var rows: List<List<Text>> = [
    ["customer", "month", "minimum", "scheduled", "paid", "waived", "shortfall", "fees", "credits"],
  ]
  for row in statements {
    rows.push([
      row.customer,
      "{row.month}",
      minutes(row.minimum_seconds),
      minutes(row.scheduled_seconds),
      minutes(row.paid_seconds),
      minutes(row.waived_seconds),
      minutes(row.shortfall_seconds),
      "{row.fees}",
      "{row.credits}",
    ])
  }

  unicode.format_table(rows, [:left, :left, :right, :right, :right, :right, :right, :right, :right])
}

fn minutes(seconds: Int) -> Text { "{seconds / 60}m{(seconds % 60).zero_pad(2)}s" }
