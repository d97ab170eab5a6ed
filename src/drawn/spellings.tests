// What the spelling of a name, or leaving an attribute out, must never change.
import random
import ../best_price { Account, Party, Reduction, statement }
import ../contract { Terms }
import ../samples { date }
import ./books { assess_last, random_billed_book, random_book, random_day, regions }
import ./respelling { respaced, respell_names, spelled, with_invisibles }

// Who is triggered, with their cuts and amounts. The deal is the last of the book.
fn reductions_in(book: [Terms]) -> List<(Text, List<Reduction>)> {
  assess_last(book, date("2028-03-01")).triggered
    .map(promise => (promise.holder.contract, promise.reductions))
}

// The accounts, without their customers' names.
fn accounts_in(book: [Terms]) -> List<Account> {
  statement(book, date("2028-03-01")).accounts
    .map(account => Account { ..account, holder: Party { ..account.holder, customer: "" } })
}

test "doubling or swapping spaces never changes an amount or who is triggered" (seed: u64) {
  var rng = random.new(seed)
  var book = random_book(edit rng)
  reductions = reductions_in(book)
  respell_names(edit book, name => respaced(edit rng, name))
  expect reductions_in(book) == reductions
}

test "adding invisible characters never changes an amount in either report" (seed: u64) {
  var rng = random.new(seed)
  var book = random_billed_book(edit rng, date("2028-03-01"))
  (reductions, accounts) = (reductions_in(book), accounts_in(book))
  respell_names(edit book, name => with_invisibles(edit rng, name))
  expect reductions_in(book) == reductions and accounts_in(book) == accounts
}

test "respelling an id never gets a repeat accepted" (seed: u64) {
  var rng = random.new(seed)
  as_of = random_day(edit rng)
  var book = random_billed_book(edit rng, as_of)
  for edit terms in book { terms.id = spelled(edit rng, "order {terms.id}") }
  ids = book.map(terms => terms.id)
  expect statement(book, as_of).accounts.all(account => ids.has(account.holder.contract))

  var repeat = copy book[rng.below(book.size)]
  repeat.id = respaced(edit rng, repeat.id)
  if rng.below(2) == 0 { repeat.id = repeat.id.upper_ascii() }
  if rng.below(2) == 0 { repeat.id = " {repeat.id} " }
  if rng.below(2) == 0 { repeat.id = with_invisibles(edit rng, repeat.id) }
  book.insert(rng.below(book.size + 1), repeat)
  expect statement(book, as_of) fails :repeated_id(_, _)
  expect assess_last(book, as_of) fails :repeated_id(_, _)
}

test "a missing or blank attribute is refused, or else its value couldn't have mattered" {
  var accepted = 0, refused = 0
  for seed in 0..400 {
    var rng = random.new(u64(seed))
    var book = random_book(edit rng)
    bare = rng.below(book.size)
    book[bare].attributes = match rng.below(4) {
      0 => Map()
      1 => Map.of_pairs([("region", Text(""))])
      2 => Map.of_pairs([("region", with_invisibles(edit rng, " "))])
      else => Map.of_pairs([("region", Text(" "))])
    }

    assessment = assess_last(book, date("2028-03-01")) catch refusal {
      expect refusal is :missing_attribute(id, "region", _) and id == book[bare].id
      refused += 1
      continue
    }

    accepted += 1
    for guess in regions {
      book[bare].attributes["region"] = guess
      expect assess_last(book, date("2028-03-01")) == assessment
    }
  }

  expect accepted >= 100 and refused >= 100
}
