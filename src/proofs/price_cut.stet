// Lemmas about a cut as both reports show it.
part of best_price

// `shown` is `cut`, with dates for days and ids for positions.
spec fn copies_cut(shown: PriceCut, contracts: [Contract], holder: Contract, cut: Cut) -> Bool {
  opaque
  chain = cut.after.chain
  cut_spec.shows_drop(shown, drop_of(cut))
    and shown.chain.size == chain.size + 1
    and shown.chain[chain.size] == holder.terms.id
    and every at, link in chain {
      0 <= link < contracts.size and shown.chain[at] == contracts[link].terms.id
    }
}

proof fn chain_is_true(
  shown: PriceCut,
  book: [Contract],
  contracts: [Contract],
  at: Int,
  cut: Cut,
  term: Days,
) {
  require 0 <= at < contracts.size, every each in contracts { is_among(book, each) }
  require copies_cut(shown, contracts, contracts[at], cut),
    timeline.is_sound(contracts, at, cut, term)

  claim cut_spec.is_true_chain(shown.chain, contracts[at], drop_of(cut), book)

  links = cut.after.chain + [at]
  prove every step, link in links {
    0 <= link < contracts.size
      and shown.chain[step] == contracts[link].terms.id
      and is_among(book, contracts[link])
      and contracts[link].days.covers(cut.days)
  }

  prove every step in 1..links.size {
    cut_spec.is_link(shown.chain[step - 1], shown.chain[step], cut.days, book)
  }
}
