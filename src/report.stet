// Writes an assessment or a statement for people to read.
import printf
import ./best_price { Account, Assessment, Party, PriceCut, Reason, Statement }
import ./clause { Band, Name, Test }
import ./price { FineUsd, Usd }

const about_prices: Text = "Prices are effective prices, for one unit for one month."

pub fn assessment_text(assessment: Assessment) -> Text {
  var lines: List<Text> = [
    "Deal {party(assessment.deal)}",
    "As of {assessment.as_of}: {amounts(assessment.refunds, assessment.future_revenue_lost)}",
    about_prices,
    "",
    if assessment.triggered.is_empty() { "No promise is triggered." } else { "Triggered" },
  ]
  for promise in assessment.triggered {
    lines.push("  {party(promise.holder)}: {amounts(promise.refund, promise.future_revenue_lost)}")
    for reduction in promise.reductions {
      lines.push("    {price_cut(reduction.cut)}")
      if promise.reductions.size > 1 {
        lines.push("      {amounts(reduction.refund, reduction.future_revenue_lost)}")
      }
    }
  }

  if not assessment.untriggered.is_empty() { lines.extend(["", "Not triggered"]) }
  for promise in assessment.untriggered {
    lines.push("  {party(promise.holder)}: {reason(promise.reason)}")
  }

  if not assessment.earlier_cuts.is_empty() {
    lines.extend(["", "Already due without this deal, and not counted above"])
  }

  for earlier in assessment.earlier_cuts {
    lines.push("  {party(earlier.holder)}: {price_cut(earlier.cut)}")
  }

  joined(lines)
}

pub fn statement_text(statement: Statement) -> Text {
  heading: List<Text> = [
    "Statement as of {statement.as_of}: refund now {dollars(statement.refund_now)}, "
      + "due later {dollars(statement.due_later)}, overpaid {dollars(statement.overpaid)}",
    about_prices,
  ]
  if statement.accounts.is_empty() { return joined(heading + ["", "Nothing is owed."]) }
  var output = joined(heading)
  for account in statement.accounts { output += joined(account_lines(account)) }
  output
}

fn account_lines(account: Account) -> List<Text> {
  var lines: List<Text> = [
    "",
    "{party(account.holder)}: owed {dollars(account.owed)}, given back {dollars(account.given_back)}",
  ]
  for cut in account.cuts { lines.push("  {price_cut(cut)}") }
  lines.push("  refund now {dollars(account.refund_now)}")
  for invoice in account.invoices {
    lines.push(
      "  invoice {invoice.first_day} to {invoice.last_day}: {dollars(invoice.amount)}, "
        + "rebate {dollars(invoice.rebate)}, to pay {dollars(invoice.to_pay)}"
    )
  }

  if account.closing_refund != 0 {
    lines.push("  closing refund {dollars(account.closing_refund)}")
  }

  if account.overpaid != 0 { lines.push("  overpaid {dollars(account.overpaid)}") }
  lines
}

// Names come from the input, and mustn't be able to add a line or control the terminal.
fn joined(lines: [Text]) -> Text {
  lines.map(line => printf.replace_control_chars(line) + "\n").join("")
}

fn party(party: Party) -> Text {
  "{party.contract} ({party.customer}), signed at {unit_price(party.effective_price)}"
}

fn amounts(refund: Usd, lost: Usd) -> Text {
  "refund {dollars(refund)}, future revenue lost {dollars(lost)}"
}

fn dollars(amount: Usd) -> Text { "${amount.text().with_commas()}" }

fn price_cut(cut: PriceCut) -> Text {
  prices = "{unit_price(cut.price_before)} to {unit_price(cut.price_after)}"
  "{cut.first_day} to {cut.last_day}: cut from {prices}, by {cut.chain.join(" -> ")}"
}

// Shows two places, or all six if it needs more.
fn unit_price(price: FineUsd) -> Text {
  digits = price.text()
  "${digits.trim_suffix("0000").with_commas()}"
}

fn reason(reason: Reason) -> Text {
  match reason {
    :other_product(products) => "the deal is for another product "
      + "(\"{products.deal_product}\", not \"{products.holder_product}\")"
    :same_customer => "the deal is with the same customer"
    :no_shared_days => "the deal is never in force at the same time"
    :not_comparable(tests) => "the clause needs {tests.failed.map(requirement).join(", and ")}"
    :not_cheaper => "the deal is comparable, but no cheaper than what this customer already gets"
  }
}

fn requirement(comparison: Test) -> Text {
  match comparison {
    :same(same) => "the same {same.attribute}"
    :one_of(allowed) => "{allowed.attribute} to be one of {list(allowed.values)}"
    :none_of(excluded) => "{excluded.attribute} to be none of {list(excluded.values)}"
    :volume(band) => "a volume of {percentages(band)} of this contract's"
    :term(band) => "a term of {percentages(band)} of this contract's"
  }
}

fn list(values: [Name]) -> Text { "[{values.map(value => "{value}").join(", ")}]" }

fn percentages(band: Band) -> Text {
  limit = band.max_percent else return "at least {band.min_percent}%"
  if band.min_percent == 0 { "at most {limit}%" } else { "{band.min_percent}% to {limit}%" }
}
