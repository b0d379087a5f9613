// The command that drives the library in rebooking.stet.
import cli
import io
import json
import rebooking { AmountTooLarge, Problem, Request }
import system
import ./report

// Reconciles booked antenna time with a satellite's revised passes.
data Options {
  file: cli.File?,  // the request, as JSON (default: standard input)
  json: Bool,       // print the whole result as JSON, with the new schedule
}

Options is cli.Cli { file as "FILE" }

// An unknown field is refused, since a misspelled term would otherwise take its default.
fn answer(input: [u8], as_json: Bool) -> Text {
  result = rebooking.reconcile(json.decode_strict<Request>(input))
  if as_json { json.encode(result) + "\n" } else { report.render(result) }
}

fn complain(exit_code: u8, message: Str) -> u8 {
  io.report(exit_code, "rebook: {system.unquoted_line(message)}")
}

fn main() -> u8 {
  options = cli.read<Options>("rebook") catch e { return cli.report(e) }
  input = io.reader_or_stdin(options.file?.path()).read_all() catch e { return complain(2, "{e}") }
  output = answer(input, options.json) catch e {
    return match e {
      json.Error(malformed) => complain(1, "{malformed}")
      Problem(problem) => complain(1, "{problem}")
      AmountTooLarge(_) => complain(1, "an amount of money is too large")
    }
  }

  io.with_stdout(add => add(output)) catch e { return complain(3, "the output is incomplete: {e}") }
  0
}
