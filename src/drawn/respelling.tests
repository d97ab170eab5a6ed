// Ways to spell a name differently, without making it another name.
import random
import ../clause { Allowed, Excluded, Name, Test }
import ../contract { Terms }
import ../model/matching { region }
import ../samples { invisibles, wide_spaces }

// Returns the name as it is, or with one change of case, spaces or invisible characters.
pub fn spelled(edit rng: random.Rng, name: Str) -> Text {
  wide = wide_spaces[rng.below(wide_spaces.size)]
  unseen = invisibles[rng.below(invisibles.size)]
  at = rng.below(name.size + 1)
  match rng.below(8) {
    0 => name.upper_ascii()
    1 => " {name} "
    2 => name.replace(" ", "  ")
    3 => name.replace(" ", "{wide}")
    4 => name.replace(" ", "{wide}{unseen} ")
    5 => "{name[..at]}{unseen}{name[at..]}"
    else => name
  }
}

// Swaps each space that has a width for one or two of any kind.
pub fn respaced(edit rng: random.Rng, name: Str) -> Text {
  var changed = ""
  for char in name.chars {
    if wide_spaces.has(char) {
      changed.add("{wide_spaces[rng.below(wide_spaces.size)]}".repeat(1 + rng.below(2)))
    } else {
      changed.push_char(char)
    }
  }

  changed
}

// Adds from one to three invisible characters, anywhere.
pub fn with_invisibles(edit rng: random.Rng, name: Str) -> Text {
  var chars = name.char_list()
  for _ in 0..=rng.below(3) {
    chars.insert(rng.below(chars.size + 1), invisibles[rng.below(invisibles.size)])
  }

  chars.map(char => "{char}").join("")
}

// Changes the spelling of every customer, product and value.
pub fn respell_names(edit book: List<Terms>, respelled: fn(Str) -> Text) {
  for edit terms in book {
    terms.customer = respelled(terms.customer)
    terms.product = respelled(terms.product)
    terms.attributes["region"] = respelled(region(terms))
    if edit terms.clause is some(promise) {
      promise.tests = promise.tests.map(comparison => match comparison {
        :one_of(allowed) =>
          Test.one_of(Allowed { ..allowed, values: all_respelled(allowed.values, respelled) })
        :none_of(excluded) =>
          :none_of(Excluded { ..excluded, values: all_respelled(excluded.values, respelled) })
        else => comparison
      })
    }
  }
}

fn all_respelled(values: [Name], respelled: fn(Str) -> Text) -> List<Name> {
  values.map(value => Name.read(respelled("{value}")) else panic("a value stays visible"))
}
