// Runs the real main on a simulated machine, with the files in examples/. The tests in command/ run
// it on other contracts, a subject to a file.
import server/scenarios { CommandResult, run_command }
import ./best_price { Assessment }

const example_bytes: [u8] = embed "../examples/deal.json"
const example_report: [u8] = embed "../examples/deal.txt"
const example_assessment: [u8] = embed "../examples/assessment.json"
const example_book: [u8] = embed "../examples/book.json"
const example_statement: [u8] = embed "../examples/statement.json"

pub fn example_deal() -> Text { example_bytes.utf8_lossy() }

pub fn with_tool(scene: fn()) {
  scenarios.run(main, autostart: false, files: [("deal.json", example_deal())], scene)
}

test "the example is assessed, from a file or standard input" with scenarios {
  with_tool(() => {
    outcome = run_command("--json deal.json")
    expect outcome.exit_code == 0
      and run_command(each("--json", "--json -"), input: example_deal()) == outcome

    // Acme drops $8 on 150 seats and Birch $5 on 200, from February to December. Acme has paid for
    // two of those months, and Birch for five.
    assessment = json.decode<Assessment>(outcome.stdout)
    expect assessment.deal.effective_price == 50
    expect assessment.refunds == 7400 and assessment.future_revenue_lost == 16_800
  })
}

test "the report is for people unless JSON is asked for" with scenarios {
  with_tool(() => {
    expect run_command("deal.json") == CommandResult { stdout: example_report.utf8_lossy() }
  })
}

test "the JSON keeps the names that other programs read" with scenarios {
  with_tool(() => {
    expect run_command("--json deal.json")
      == CommandResult { stdout: example_assessment.utf8_lossy() }

    // At this price Acme undercuts Birch without the deal, which undercuts neither.
    outcome =
      run_command("--json", input: example_deal().replace(`"unit_price": 58`, `"unit_price": 45`))
    printed = json.parse(outcome.stdout)
    expect printed.at("untriggered").item(0).at("reason").at("kind").text() == "not_cheaper"
    earlier = printed.at("earlier_cuts").item(0)
    expect earlier.at("holder").at("contract").text() == "BIRCH-26"
    expect earlier.at("cut").at("first_day").text() == "2027-02-01"
  })
}

test "a statement's JSON keeps the names that other programs read" with scenarios {
  with_tool(() => {
    expect run_command("--statement --json", input: example_book.utf8_lossy())
      == CommandResult { stdout: example_statement.utf8_lossy() }
  })
}

test "a missing file exits with 2" with scenarios {
  with_tool(() => {
    expect run_command("x")
      == CommandResult { exit_code: 2, stderr: "best-price: \"x\": no such file or folder\n" }
  })
}

test "damaged input is assessed or refused, and never panics" (position: u16, new_byte: u8?) {
  var source = copy example_bytes
  index = Int(position) % source.size
  if new_byte is some(byte) { source[index] = byte } else { source.truncate(index) }
  input = json.decode_strict<Input>(source) catch _ { return }
  _ = best_price.assess(input.contracts, input.deal, input.as_of) catch _ { return }
}

test "a damaged book gets a statement or is refused, and never panics" (
  position: u16,
  new_byte: u8?,
) {
  var source = copy example_book
  index = Int(position) % source.size
  if new_byte is some(byte) { source[index] = byte } else { source.truncate(index) }
  _ = statement_of(source, false) catch _ { return }
}
