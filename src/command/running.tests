// Runs the command on written contracts, and reads what it prints. The tests that call these run
// inside `with_tool`.
import json { Json }
import server/scenarios { CommandResult, run_command }
import ./written { Written }

data Input is Json { as_of: Text, deal: json.Tree?, contracts: List<json.Tree> }

pub fn run_on(
  deal: Written?,
  contracts: [Written],
  options: Str = "",
  as_of: Str = "2027-04-01",
) -> CommandResult {
  input = Input {
    as_of,
    deal: deal?.as_json(),
    contracts: contracts.map(contract => contract.as_json()),
  }

  run_command(options, input: json.encode(input))
}

pub fn refused(message: Str) -> CommandResult {
  CommandResult { exit_code: 1, stderr: "best-price: {message}\n" }
}

// The whole of a report, which mustn't be refused.
pub fn report_on(
  deal: Written?,
  contracts: [Written],
  options: Str = "",
  as_of: Str = "2027-04-01",
) -> Text {
  outcome = run_on(deal, contracts, options, as_of)
  expect outcome.exit_code == 0 and outcome.stderr == ""
  outcome.stdout
}

// The lines of an assessment that give the totals, and what each holder gets.
pub fn findings(deal: Written, contracts: [Written], as_of: Str = "2027-04-01") -> List<Text> {
  report_on(deal, contracts, "", as_of)
    .lines()
    .filter(line => line.starts_with("As of") or line.starts_with(" "))
    .map(line => Text(line))
}

// The lines of a statement that say what to pay back, and when.
pub fn payments(deal: Written, contracts: [Written], as_of: Str = "2027-04-01") -> List<Text> {
  report_on(deal, contracts, "--statement", as_of)
    .lines()[2..]
    .filter(line => line != "" and not line.contains("signed at") and not line.contains("cut from"))
    .map(line => Text(line.trim()))
}

// The lines of a statement that give each account and its cuts.
pub fn cuts(deal: Written, contracts: [Written], as_of: Str = "2027-04-01") -> List<Text> {
  report_on(deal, contracts, "--statement", as_of)
    .lines()
    .filter(line => line.contains("signed at") or line.contains("cut from"))
    .map(line => Text(line.trim()))
}

pub const costs_nothing: Text = "As of 2027-04-01: refund $0.00, future revenue lost $0.00"

// The findings when `delta` cuts Acme to $50.
pub const usual_findings: List<Text> = [
  "As of 2027-04-01: refund $3,000.00, future revenue lost $9,000.00",
  "  A (Acme), signed at $60.00: refund $3,000.00, future revenue lost $9,000.00",
  "    2027-01-01 to 2027-12-31: cut from $60.00 to $50.00, by D -> A",
]

// All four of `acme`'s invoices, after that cut.
pub const rebated_quarters: List<Text> = [
  "invoice 2027-01-01 to 2027-03-31: $18,000.00, rebate $3,000.00, to pay $15,000.00",
  "invoice 2027-04-01 to 2027-06-30: $18,000.00, rebate $3,000.00, to pay $15,000.00",
  "invoice 2027-07-01 to 2027-09-30: $18,000.00, rebate $3,000.00, to pay $15,000.00",
  "invoice 2027-10-01 to 2027-12-31: $18,000.00, rebate $3,000.00, to pay $15,000.00",
]

// Its payments, since it has paid the first of them.
pub const usual_payments: List<Text> = [Text("refund now $3,000.00")] + rebated_quarters[1..]

pub const needs_paid_through: Text =
  "paid_through is needed for each contract that has a cut and starts before as_of"
