// What can add to a shortfall.
part of guarantees

// Rule 14. A shortfall only changes by what the customer's own moves and cancellations give up.
pub proof fn taken_time_never_counts(request: Request, row: Statement) {
  claim if reconcile(request) returns result and result.statements.has(row) {
    contract_for(request, row.customer) is some(terms)
      and row.shortfall_seconds == max(
        0,
        old_shortfall(request, terms, row.month)
          + result.lines.sum(line => seconds_given_up(line, row.customer, row.month)),
      )
  }

  if reconcile(request) returns result
      and result.statements.has(row)
      and contract_for(request, row.customer) is some(terms) {
    seconds_are_conserved(
      request,
      changes_of(result.lines),
      result.schedule,
      row.customer,
      row.month,
    )
    prove every line in result.lines { is_explained(line, terms, row.month) } by {
      line_is_explained(request, line, terms, row.month)
    }

    lost_seconds_are_explained(result.lines, terms, row.month)
  }
}

// Rule 14. So another customer's revision leaves it just as it was.
pub proof fn a_bystander_keeps_its_progress(request: Request, row: Statement) {
  require row.customer != request.revision.customer

  claim if reconcile(request) returns result and result.statements.has(row) {
    contract_for(request, row.customer) is some(terms)
      and row.shortfall_seconds == max(0, old_shortfall(request, terms, row.month))
  }

  taken_time_never_counts(request, row)
  if reconcile(request) returns result {
    prove every line in result.lines { seconds_given_up(line, row.customer, row.month) == 0 }
  }
}

// Rule 14. Within tolerance, being shortened adds no more to any month's shortfall than the whole
// move would.
pub proof fn a_cut_adds_to_no_shortfall(request: Request, line: Line, month: YearMonth) {
  require line.change.outcome is :shortened(_), is_within_tolerance(request, line.change)

  claim if reconcile(request) returns result and result.lines.has(line) {
    booked = line.change.booked
    whole = Contact { ..booked, time: wanted_time(line.change) }
    seconds_given_up(line, booked.customer, month) <= max(
      seconds_for(booked, booked.customer, month) - seconds_for(whole, booked.customer, month),
      0,
    )
  }

  if line.change.outcome is :shortened(part) and wanted_time(line.change).start <= part.time.start {
    months_are_in_order(wanted_time(line.change).start, part.time.start)
  }
}
