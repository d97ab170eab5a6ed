// best-price [--statement] [--json] [FILE]
//
// Reads the contracts and a new deal as JSON, and prints what the deal costs, or what to pay back.
import cli
import io
import json { Json }
import system
import time { Date }
import ./best_price
import ./contract { Terms }
import ./report

// Finds the refunds and lost revenue that a new deal causes under best-price clauses.
data Options {
  file: cli.FileOrDash?,  // the contracts and the deal, as JSON (default: standard input)
  is_statement: Bool,     // print what to pay back on every contract, and when (needs no deal)
  is_json: Bool,          // print the assessment or the statement as JSON
}

Options is cli.Cli {
  file as "FILE", is_statement as "--statement", is_json as "--json"
}

data Input is Json { as_of: Date, deal: Terms, contracts: List<Terms> }
data StatementInput is Json { as_of: Date, deal: Terms?, contracts: List<Terms> }

const invalid_input: u8 = 1
const unreadable_input: u8 = 2
const lost_output: u8 = 3

// Prints the message on standard error, with any control characters escaped, and returns the code.
fn report_error(exit_code: u8, message: Str) -> u8 {
  io.report(exit_code, "best-price: {system.unquoted_line(message)}")
}

fn assessment_of(source: [u8], is_json: Bool) -> Text {
  // A misspelled field is refused, since skipping a credit or a clause would hide a refund.
  input = json.decode_strict<Input>(source)
  assessment = best_price.assess(input.contracts, input.deal, input.as_of)
  if is_json {
    json.pretty(json.encode(assessment)) + "\n"
  } else {
    report.assessment_text(assessment)
  }
}

fn statement_of(source: [u8], is_json: Bool) -> Text {
  var input = json.decode_strict<StatementInput>(source)
  if input.deal is some(deal) { input.contracts.push(deal) }
  statement = best_price.statement(input.contracts, input.as_of)
  if is_json {
    json.pretty(json.encode(statement)) + "\n"
  } else {
    report.statement_text(statement)
  }
}

fn main() -> u8 {
  options = cli.read<Options>("best-price") catch e { return cli.report(e) }
  source = io.reader_or_stdin(options.file?.path()).read_all() catch e {
    return report_error(unreadable_input, "{e}")
  }

  output = (if options.is_statement {
    statement_of(source, options.is_json)
  } else {
    assessment_of(source, options.is_json)
  }) catch e {
    return match e {
      json.Error(mistake) => report_error(invalid_input, "{mistake}")
      best_price.Refusal(refusal) => report_error(invalid_input, refusal.message())
    }
  }

  io.with_stdout(add => add(output)) catch e {
    return report_error(lost_output, "the output is incomplete: {e}")
  }

  0
}
