import ./samples { invisibles, wide_spaces }

fn profile(customer: Str, region: Str = "EMEA", seats: Int = 100, months: Int = 12) -> Profile {
  Profile {
    customer: Name(customer),
    product: Name("Seats"),
    attributes: Map.of_pairs([("region", Name(region))]),
    months,
    unit_months: seats * months,
  }
}

// The holder has 100 seats in EMEA for 12 months.
fn is_covered(buyer: Profile, tests: [Test]) -> Bool {
  Clause { tests }.covers(profile("Acme"), buyer)
}

const same_region = Test.same(Attribute { attribute: "region" })
const half_to_double = Band { min_percent: 50, max_percent: 200 }

test "a clause with no tests covers every other buyer of the product" {
  expect is_covered(profile("Birch", "APAC", 1, 1), [])
  expect not is_covered(profile(" ACME"), [])
  expect not is_covered(Profile { ..profile("Birch"), product: Name("Storage") }, [])
}

test "attributes are compared whatever their case" {
  west = Allowed { attribute: "region", values: [Name("emea"), Name("Americas")] }
  excluded = Excluded { attribute: "region", values: west.values }
  expect is_covered(profile("Birch", "emea "), [same_region])
  expect not is_covered(profile("Birch", "APAC"), [same_region])
  expect is_covered(profile("Birch", "AMERICAS"), [:one_of(west)])
  expect not is_covered(profile("Birch", "APAC"), [:one_of(west)])
  expect is_covered(profile("Birch", "APAC"), [:none_of(excluded)])
  expect not is_covered(profile("Birch", "EMEA"), [:none_of(excluded)])
}

test "a character around a name is ignored just if it would count as a blank" {
  for code in 0..=0xffff {
    padding = "{Char.of(u32(code)) else continue}"
    for written in ["{padding}emea", "emea{padding}", " {padding} emea {padding} "] {
      expect (Name(written) == Name("EMEA")) == (Name.read(padding) is none)
    }
  }
}

test "a character inside a name is a space, or nothing, just if it's ignored around one" {
  for code in 0..=0xffff {
    char = Char.of(u32(code)) else continue
    (is_wide, is_unseen) = (wide_spaces.has(char), invisibles.has(char))
    expect (Name.read("{char}") is none) == (is_wide or is_unseen)
    expect (Name("mid{char}market") == Name("mid market")) == is_wide
    expect (Name("mid{char}{char}market") == Name("mid market")) == is_wide
    expect (Name("mid{char}market") == Name("midmarket")) == is_unseen
    expect (Name("mid {char} market") == Name("mid market")) == (is_wide or is_unseen)
  }
}

test "an invisible character doesn't part a letter from its accent" {
  expect Name("Cafe{each(invisibles)}\u{301} Bar") == Name("CAF\u{c9} BAR")
}

test "a letter whose capital is two letters counts as those two" {
  expect Name("Wei\u{df}") == Name(each("WEISS", "Weiss"))
  expect Name("\u{fb01}r") == Name(each("FIR", "Fir"))
}

test "names that differ in a letter or a digit are the same only if it's in its case" {
  var first_with_name = Map<Text, Char>()
  for code in 0..=0x10ffff {
    char = Char.of(u32(code)) else continue
    if not unicode.is_letter(char) and not unicode.is_digit(char) { continue }
    name = Name("plan {char} x")
    expect name != Name("plan x") and name != Name("plan {char}{char} x")
    expect capitals(first_with_name.get_or_insert(name.key, char)) == capitals(char)
  }
}

fn capitals(char: Char) -> Text { unicode.nfd(unicode.upper(unicode.lower("{char}"))) }

test "a band of volumes includes its ends, and goes by the monthly average" {
  seats = each(49, 50, 200, 201)
  buyer = profile("Birch", seats: seats, months: each(1, 12, 36))
  expect is_covered(buyer, [:volume(half_to_double)]) == (seats is 50 | 200)
  expect is_covered(buyer, [:volume(Band { min_percent: 50 })]) == (seats != 49)
}

test "a band of terms includes its ends" {
  months = each(5, 6, 24, 25)
  expect is_covered(profile("Birch", months: months), [:term(half_to_double)]) == (months is 6 | 24)
}

test "one failed test is enough to rule a buyer out" {
  tests: List<Test> = [same_region, :volume(half_to_double), :term(half_to_double)]
  expect is_covered(profile("Birch"), tests)
  expect not is_covered(profile("Birch", region: "APAC"), tests)
  expect not is_covered(profile("Birch", seats: 500), tests)
  expect not is_covered(profile("Birch", months: 36), tests)
}

test "the largest figures can be compared" {
  huge = Profile { ..profile("Birch"), months: 120_000, unit_months: Int.max_value() }
  expect Test.volume(Band { min_percent: 100, max_percent: u32.max_value() }).is_met(huge, huge)
}
