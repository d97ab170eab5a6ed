// These tests run the real main on a simulated machine.
import server/scenarios { CommandResult, run_command }
import ./best_price { Assessment }
import ./pricing { Rate }

const example_bytes: [u8] = embed "../examples/deal.json"

pub fn example_deal() -> Text { example_bytes.utf8_lossy() }

pub fn with_tool(scene: fn()) {
  scenarios.run(main, autostart: false, files: [("deal.json", example_deal())], scene)
}

test "the example is assessed, from a file or standard input" with scenarios {
  with_tool(() => {
    outcome = run_command("--json deal.json")
    expect outcome.exit_code == 0
      and run_command(each("--json", "--json -"), input: example_deal()) == outcome

    // Acme drops $8 on 150 seats and Birch $5 on 200, from February to December. Acme has paid for
    // two of those months, and Birch for five.
    assessment = json.decode<Assessment>(outcome.stdout)
    expect assessment.deal.effective_price == 50
    expect assessment.refunds == 7400 and assessment.future_revenue_lost == 16_800
  })
}

const example_report: [u8] = embed "../examples/deal.txt"

test "the report is for people unless JSON is asked for" with scenarios {
  with_tool(() => {
    expect run_command("deal.json") == CommandResult { stdout: example_report.utf8_lossy() }
  })
}

const example_assessment: [u8] = embed "../examples/assessment.json"

test "the JSON keeps the names that other programs read" with scenarios {
  with_tool(() => {
    expect run_command("--json deal.json")
      == CommandResult { stdout: example_assessment.utf8_lossy() }

    // At this price Acme undercuts Birch without the deal, which undercuts neither.
    outcome =
      run_command("--json", input: example_deal().replace(`"unit_price": 58`, `"unit_price": 45`))
    printed = json.parse(outcome.stdout)
    expect printed.at("untriggered").item(0).at("reason").at("kind").text() == "not_cheaper"
    earlier = printed.at("earlier_cuts").item(0)
    expect earlier.at("holder").at("contract").text() == "BIRCH-26"
    expect earlier.at("cut").at("first_day").text() == "2027-02-01"
  })
}

// A contract for 100 units for 12 months, as JSON. It's written out as text, since a Clause would
// tidy its values before the command saw them.
fn written(
  id: Str,
  customer: Str,
  unit_price: Rate,
  product: Str = "Team Seats",
  attributes: [(Str, Str)] = [],
  tests: Str? = none,
) -> Text {
  var stated = json.object()
  for (name, value) in attributes { stated = stated.put(name, value) }
  promise = if tests is some(listed) { ", \"clause\": \{\"tests\": [{listed}]}" } else { "" }
  """
    \{"id": "{id}", "customer": {json.quote(customer)}, "product": {json.quote(product)},
    "attributes": {stated.finish()}, "start": "2027-01-01",
    "ramp": [\{"months": 12, "quantity": 100, "unit_price": {unit_price}}]{promise}}
    """
}

// Birch Bank pays $60 and has a clause, and Delta signs at $50.
fn birch(tests: Str = "", product: Str = "Team Seats", attributes: [(Str, Str)] = []) -> Text {
  written("A", "Birch Bank", 60, product, attributes, tests)
}

fn delta(product: Str = "Team Seats", attributes: [(Str, Str)] = []) -> Text {
  written("D", "Delta", 50, product, attributes)
}

fn run_on(
  deal: Str,
  contracts: [Text],
  options: Str = "",
  as_of: Str = "2027-04-01",
) -> CommandResult {
  input = "\{\"as_of\": \"{as_of}\", \"deal\": {deal}, \"contracts\": [{contracts.join(", ")}]}"
  run_command(options, input: input)
}

// The lines of the report that give the totals, and what each holder gets.
fn findings(deal: Str, contracts: [Text]) -> List<Text> {
  outcome = run_on(deal, contracts)
  expect outcome.exit_code == 0 and outcome.stderr == ""
  outcome.stdout.lines()
    .filter(line => line.starts_with("As of") or line.starts_with(" "))
    .map(line => Text(line))
}

// Adds these fields to a contract that `written` returned.
fn with_fields(contract: Str, fields: Str) -> Text {
  contract.replace(`"start"`, "{fields}, \"start\"")
}

fn paid_through(last_day: Str, contract: Str) -> Text {
  with_fields(contract, "\"paid_through\": \"{last_day}\"")
}

// Acme pays $60 a quarter at a time, has a clause, and gets three months free.
fn acme() -> Text { paid_through("2027-03-31", quarterly(`, "free_months": 3`)) }

fn run_without_deal(contracts: [Text], options: Str) -> CommandResult {
  run_command(
    options,
    input: "\{\"as_of\": \"2027-04-01\", \"contracts\": [{contracts.join(", ")}]}",
  )
}

test "in a statement, the deal is just one more contract" with scenarios {
  with_tool(() => {
    deal = written("D", "Delta", 30)
    outcome = run_on(deal, [acme()], "--statement")
    expect run_without_deal([acme(), deal], "--statement") == outcome
    expect outcome.exit_code == 0 and outcome.stderr == ""
    expect outcome.stdout == """
      Statement as of 2027-04-01: refund now $0.00, due later $18,000.00, overpaid $0.00
      Prices are effective prices, for one unit for one month.

      A (Acme), signed at $45.00: owed $18,000.00, given back $0.00
        2027-01-01 to 2027-12-31: cut from $45.00 to $30.00, by D -> A
        refund now $0.00
        invoice 2027-04-01 to 2027-06-30: $18,000.00, rebate $9,000.00, to pay $9,000.00
        invoice 2027-07-01 to 2027-09-30: $18,000.00, rebate $4,500.00, to pay $13,500.00
        invoice 2027-10-01 to 2027-12-31: $18,000.00, rebate $4,500.00, to pay $13,500.00

      """

    expect findings(deal, [acme()])[0]
      == "As of 2027-04-01: refund $4,500.00, future revenue lost $13,500.00"
    expect run_without_deal([acme(), deal], "")
      == CommandResult { exit_code: 1, stderr: "best-price: \"deal\": is needed\n" }
  })
}

test "a statement with no accounts says that nothing is owed" with scenarios {
  with_tool(() => {
    expect run_on(written("D", "Delta", 60), [acme()], "--statement").stdout == """
      Statement as of 2027-04-01: refund now $0.00, due later $0.00, overpaid $0.00
      Prices are effective prices, for one unit for one month.

      Nothing is owed.

      """
  })
}

// Acme pays $60 a quarter at a time, has a clause, and has these other fields.
fn quarterly(fields: Str) -> Text {
  with_fields(written("A", "Acme", 60, tests: ""), "\"invoice_months\": 3{fields}")
}

test "a lump sum is all refunded now, and its unpaid invoices are still listed" with scenarios {
  with_tool(() => {
    holder = paid_through("2027-03-31", quarterly(`, "lump_sum": true`))
    outcome = run_on(delta(), [holder], "--statement")
    expect run_on(holder, [delta()], "--statement") == outcome
    expect outcome.exit_code == 0 and outcome.stderr == ""
    expect outcome.stdout == """
      Statement as of 2027-04-01: refund now $12,000.00, due later $0.00, overpaid $0.00
      Prices are effective prices, for one unit for one month.

      A (Acme), signed at $60.00: owed $12,000.00, given back $0.00
        2027-01-01 to 2027-12-31: cut from $60.00 to $50.00, by D -> A
        refund now $12,000.00
        invoice 2027-04-01 to 2027-06-30: $18,000.00, rebate $0.00, to pay $18,000.00
        invoice 2027-07-01 to 2027-09-30: $18,000.00, rebate $0.00, to pay $18,000.00
        invoice 2027-10-01 to 2027-12-31: $18,000.00, rebate $0.00, to pay $18,000.00

      """

    usual = paid_through("2027-03-31", quarterly(each("", `, "lump_sum": false`)))
    spread = run_on(delta(), [usual], "--statement").stdout
    expect spread.contains("\n  refund now $3,000.00\n") and spread.count("rebate $3,000.00") == 3
  })
}

test "lump_sum doesn't give a contract an account" with scenarios {
  with_tool(() => {
    deal = with_fields(written("D", "Delta", 60), `"lump_sum": true`)
    expect run_on(deal, [quarterly(`, "lump_sum": true`)], "--statement").stdout
      .ends_with("\n\nNothing is owed.\n")
  })
}

fn refused(message: Str) -> CommandResult {
  CommandResult { exit_code: 1, stderr: "best-price: {message}\n" }
}

// The lines of a statement that say what to pay back, and when.
fn payments(deal: Str, contracts: [Text], as_of: Str = "2027-04-01") -> List<Text> {
  outcome = run_on(deal, contracts, "--statement", as_of)
  expect outcome.exit_code == 0 and outcome.stderr == ""
  outcome.stdout.lines()[2..]
    .filter(line => line != "" and not line.contains("signed at") and not line.contains("cut from"))
    .map(line => Text(line.trim()))
}

// Acme's quarterly invoices, once it's cut to $50.
const rebated_quarters: List<Text> = [
  "invoice 2027-01-01 to 2027-03-31: $18,000.00, rebate $3,000.00, to pay $15,000.00",
  "invoice 2027-04-01 to 2027-06-30: $18,000.00, rebate $3,000.00, to pay $15,000.00",
  "invoice 2027-07-01 to 2027-09-30: $18,000.00, rebate $3,000.00, to pay $15,000.00",
  "invoice 2027-10-01 to 2027-12-31: $18,000.00, rebate $3,000.00, to pay $15,000.00",
]

const no_refund: List<Text> = ["refund now $0.00"]

const needs_paid_through: Text =
  "paid_through is needed for each contract that has a cut and starts before as_of"

test "a rebate on an invoice that's still unpaid doesn't come back as a refund" with scenarios {
  with_tool(() => {
    holder = quarterly(`, "given_back": [3000]`)
    expect run_on(delta(), [holder], "--statement", "2027-04-02")
      == refused("{needs_paid_through}: A")
    expect payments(delta(), [paid_through("2027-03-31", holder)], "2027-04-02")
      == no_refund + rebated_quarters[1..]

    rebated = paid_through("2027-06-30", quarterly(`, "given_back": [3000, 3000]`))
    expect payments(delta(), [rebated], "2027-04-02") == no_refund + rebated_quarters[2..]
  })
}

test "each contract that needs paid_through is named, in order of id" with scenarios {
  with_tool(() => {
    expect run_on(delta(), [written("B", "Birch", 55, tests: ""), quarterly("")], "--statement")
      == refused("{needs_paid_through}: A, B")
  })
}

test "paid_through isn't needed before the start, with no cut, or in an assessment" with scenarios {
  with_tool(() => {
    expect payments(delta(), [quarterly("")], "2027-01-01") == no_refund + rebated_quarters
    expect payments(written("D", "Delta", 60), [quarterly("")]) == ["Nothing is owed."]
    expect findings(delta(), [quarterly("")])[0]
      == "As of 2027-04-01: refund $3,000.00, future revenue lost $9,000.00"
  })
}

test "a lump sum isn't refunded on a guess that its invoice was paid" with scenarios {
  with_tool(() => {
    holder = with_fields(birch(), `"invoice_months": 12, "lump_sum": true`)
    expect run_on(delta(), [holder], "--statement", "2027-01-02")
      == refused("{needs_paid_through}: A")
    expect payments(delta(), [paid_through("2026-12-31", holder)], "2027-01-02") == [
      "refund now $0.00",
      "invoice 2027-01-01 to 2027-12-31: $72,000.00, rebate $12,000.00, to pay $60,000.00",
    ]
  })
}

// Replaces the ramp of a contract that `written` returned. A step is its months, quantity and
// price.
fn with_ramp(contract: Str, steps: [(Int, Int, Rate)]) -> Text {
  (head, some(ramp_on)) = contract.cut_text(`"ramp": [`) else panic("a contract has a ramp")
  (_, some(tail)) = ramp_on.cut(']') else panic("a ramp ends")
  ramp = steps.map(((months, quantity, price)) => {
    "\{\"months\": {months}, \"quantity\": {quantity}, \"unit_price\": {price}}"
  })

  "{head}\"ramp\": [{ramp.join(", ")}]{tail}"
}

// Acme has paid its first quarter, so a deal at $50 gives it `usual_payments`.
fn paid_up() -> Text { paid_through("2027-03-31", quarterly("")) }

fn usual_payments() -> List<Text> { [Text("refund now $3,000.00")] + rebated_quarters[1..] }

test "a cut lasts for just the months that have units, even at a price of 0" with scenarios {
  with_tool(() => {
    expect run_on(with_ramp(delta(), [(1, 1, 50)]), [paid_up()], "--statement").stdout
      .starts_with("Statement as of 2027-04-01: refund now $1,000.00, due later $0.00,")
    expect payments(with_ramp(delta(), [(2, 100, 0), (10, 100, 60)]), [paid_up()])
      == usual_payments()
  })
}

// It's invoiced monthly, and its last three months cost nothing. A deal at $30 saves it $18,000.
fn ends_free(last_paid_day: Str) -> Text {
  paid_through(last_paid_day, with_ramp(birch(), [(9, 100, 60), (3, 100, 0)]))
}

const free_invoices: List<Text> = [
  "invoice 2027-10-01 to 2027-10-31: $0.00, rebate $0.00, to pay $0.00",
  "invoice 2027-11-01 to 2027-11-30: $0.00, rebate $0.00, to pay $0.00",
  "invoice 2027-12-01 to 2027-12-31: $0.00, rebate $0.00, to pay $0.00",
]

test "a closing refund is released as the invoices for $0 begin" with scenarios {
  with_tool(() => {
    (deal, holder) = (written("D", "Delta", 30), ends_free("2027-09-30"))
    expect payments(deal, [holder], "2030-01-01") == ["refund now $18,000.00"]
    expect payments(deal, [holder], "2027-11-01")
      == ["refund now $15,000.00", free_invoices[1], free_invoices[2], "closing refund $3,000.00"]
    expect payments(deal, [holder], "2027-11-02")
      == ["refund now $16,500.00", free_invoices[2], "closing refund $1,500.00"]
    expect run_on(deal, [holder], as_of: "2030-01-01").stdout
      .contains("As of 2030-01-01: refund $13,500.00, future revenue lost $4,500.00")
  })
}

test "an invoice for $0 isn't paid while an earlier one is unpaid" with scenarios {
  with_tool(() => {
    expect payments(written("D", "Delta", 30), [ends_free("2027-08-31")], "2030-01-01") == [
      "refund now $12,000.00",
      "invoice 2027-09-01 to 2027-09-30: $6,000.00, rebate $1,500.00, to pay $4,500.00",
      free_invoices[0],
      free_invoices[1],
      free_invoices[2],
      "closing refund $4,500.00",
    ]
  })
}

const example_book: [u8] = embed "../examples/book.json"
const example_statement: [u8] = embed "../examples/statement.json"

test "a statement's JSON keeps the names that other programs read" with scenarios {
  with_tool(() => {
    expect run_command("--statement --json", input: example_book.utf8_lossy())
      == CommandResult { stdout: example_statement.utf8_lossy() }
  })
}

test "a missing file exits with 2" with scenarios {
  with_tool(() => {
    expect run_command("x")
      == CommandResult { exit_code: 2, stderr: "best-price: \"x\": no such file or folder\n" }
  })
}

test "damaged input is assessed or refused, and never panics" (position: u16, new_byte: u8?) {
  var source = copy example_bytes
  index = Int(position) % source.size
  if new_byte is some(byte) { source[index] = byte } else { source.truncate(index) }
  input = json.decode_strict<Input>(source) catch _ { return }
  _ = best_price.assess(input.contracts, input.deal, input.as_of) catch _ { return }
}

test "a damaged book gets a statement or is refused, and never panics" (
  position: u16,
  new_byte: u8?,
) {
  var source = copy example_book
  index = Int(position) % source.size
  if new_byte is some(byte) { source[index] = byte } else { source.truncate(index) }
  _ = statement_of(source, false) catch _ { return }
}
